# Mall Escalator Chain

A TCP server on which a mall's control room rehearses with simulated shoppers. You describe the floors, landings and escalators, inject crowds and work the controls. The server carries the riders, stops the escalators upstream before a landing overfills, and traces each stop to its original cause.

    stet build
    tmp/main --listen 127.0.0.1:9000

All callers share one rehearsal, which is kept in memory. There's no sign-in, so listen only where every caller is trusted.

## A first rehearsal
Any client that sends lines will do. In bash, this loads a small mall and then lets you type:

    exec 3<>/dev/tcp/127.0.0.1/9000; cat <&3 & cat examples/evening.txt - >&3

Type what follows each `>`.

    > arrive ground 500 cinema
    ok
    > step 60
    ok time=60
    > stop up2
    ok
    > step 10
    ok time=70
    > why up1
    ok state=held landing=turn capacity=12 predicted=14 cause=emergency_stop source=up2 since=60 chain=up1
    > start up2
    error occupied escalator up2 has 18 on it
    > direction down2 up
    error no_way_out floor cinema would have no way to an exit
    > count
    ok time=70 arrived=500 on_floors=439 on_landings=21 riding=40 departed=0

## The protocol
A request is one line of up to 256 bytes. The reply is `ok` with any `key=value` pairs, or `ok lines=N` followed by N lines, or `error CODE message`. A refused request changes nothing. Blank lines, and those that begin with `#`, get no reply. An unknown command or an overlong line closes the connection.

| Request | What it does |
|-|-|
| `floor NAME LEVEL [exit]` | Adds a floor at a level from -200 to 200. A floor has room for any crowd. |
| `landing NAME FLOOR CAPACITY DOORWAY` | Adds a landing that safely holds 2 to 100. Its doorway to the floor passes 1 to 20 shoppers a second. |
| `escalator NAME FROM TO STEPS` | Adds a running escalator of 4 to 200 steps, between landings on different levels. Escalators that share a landing form a chain. |
| `arrive FLOOR COUNT GOAL` | Puts 1 to 1,000,000 new shoppers on a floor. GOAL is `exit`, or the floor where they'll stay and shop. |
| `send FLOOR COUNT GOAL` | Gives a new goal to some who are shopping on a floor. |
| `stop ESCALATOR`, `start ESCALATOR` | Presses the emergency stop, or starts a stopped escalator once its riders have walked off. |
| `close ESCALATOR`, `open ESCALATOR` | Puts up or takes down a barrier. A closed escalator runs on until it's empty, ready to be reversed. |
| `speed ESCALATOR SPEED` | Sets 1, 2 or 3 steps a second. It begins at 2, and a step holds one rider. |
| `direction ESCALATOR up\|down` | Reverses it, unless it has riders or an occupied floor would lose its way out. |
| `step SECONDS` | Runs 1 to 600 seconds. Nothing else moves time. |
| `forecast SECONDS` | Predicts each landing's peak over 1 to 600 seconds, and then lists each escalator's first hold. |
| `why ESCALATOR` | Explains why it's stopped. |
| `events [AFTER]` | Lists up to 100 changes to escalators, after the event with that number. The latest 1,000 are kept. |
| `floors`, `landings`, `escalators`, `count` | Show the state, and where the shoppers are. |
| `reset`, `help` | Clear everything, or list the requests. |

A mall may have 32 floors, 512 landings and 256 escalators. At that size, `step 600` takes about a third of a second, while other callers wait. The error codes are in src/refusal.stet.

## Holds and their causes
Each second, the server predicts every landing's crowd five seconds ahead. If it would pass the capacity, the escalators that feed it are *held*, busiest first, until it wouldn't. A held escalator no longer drains the landing behind it, so holds spread upstream. One restarts by itself once it's empty and the landing ahead is at most half full.

An explanation gives the `landing` at risk and the crowd that was `predicted`, the original `cause`, its `source`, the time it began (`since`), and the `chain` of escalators that were held in turn.

| `cause` | `source` |
|-|-|
| `emergency_stop`, `closure` | The escalator that staff stopped or closed |
| `slow_escalator` | An escalator that takes shoppers away more slowly than they come |
| `narrow_doorway` | A landing whose doorway does |
| `small_landing` | A landing that can't hold even one second's riders |

## What's proved and what's tested
Proved, for every mall and every order of commands:
- No landing ever holds more than its capacity. Escalators are always held in time for the riders of those still running to fit.
- An escalator never starts or reverses with anyone on it, and staff can always start an empty one.
- The shoppers on floors, on landings and on escalators, with those who have departed, add up to exactly those who arrived.
- An escalator never refuses an emergency stop. Only `start` ends one, and the passing of time never does.

Only tested, on examples and random rehearsals:
- A reversal is refused exactly when it has riders or would cut off an occupied floor. That's compared with a plain model.
- Each stop is given the right cause, and shoppers keep their goals.
- Riders get off a stopped escalator, and with everything in service, everyone who has a route gets there.

Only tested on examples: how early escalators are held and that they aren't held needlessly, routes, forecasts, the parsing of requests, the wording of replies, callers who act at once, and the largest mall.
