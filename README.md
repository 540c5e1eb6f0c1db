# Mall Escalator Chain

This is a TCP server on which a mall's control room can rehearse an evening with simulated shoppers, and see what a stop or a reversal would do to the crowd.

You describe the floors, the escalators, and the small landings at their ends. Then you bring in crowds and work the controls, at once or by a timetable. The server carries the riders a second at a time. Before a landing can overfill, it *holds* the escalators that feed it, which means that it stops them until they can run again. It traces each hold to its original cause.

## A first rehearsal
Build the server and start it, from the project's top folder:

    stet build
    tmp/main --listen 127.0.0.1:9000

All callers share one rehearsal, which is kept in memory. There's no sign-in, so listen only where every caller is trusted.

Any client that sends lines will do. Open bash in a second terminal, in the same folder, and run these commands. They connect, load a small mall and then pass on what you type.

    exec 3<>/dev/tcp/127.0.0.1/9000
    cat <&3 &
    cat examples/evening.txt - >&3

You'll see `ok` eleven times, once for each floor, landing and escalator. In this mall, up1 and up2 lead from the ground floor to the cinema by way of a small landing called turn, and down2 and down1 lead back. Now type what follows each `>`.

    > arrive ground 500 cinema
    ok
    > step 60
    ok time=60
    > stop up2
    ok
    > step 10
    ok time=70
    > why up1
    ok state=held landing=turn capacity=12 predicted=14 cause=emergency_stop source=up2 since=60 chain=up1
    > start up2
    error occupied escalator up2 has 18 on it
    > direction down2 up
    error no_way_out floor cinema would have no way to an exit
    > count
    ok time=70 arrived=500 on_floors=439 on_landings=21 riding=40 departed=0

The emergency stop on up2 would have put 14 shoppers on a landing that's safe for 12, so the server held up1. It refused to start up2 with riders on it, and to reverse the cinema's only way down.

## A planned evening
To begin again, press Ctrl-D, and then clear the mall and load a fresh copy:

    echo reset >&3
    cat examples/evening.txt - >&3

This plan brings a crowd to the cinema, turns the way up into a second way down, and sends the crowd home. The forecast shows that the last `send` is one too many.

    > every 1 1 200 arrive ground 2 cinema
    ok entry=1
    > at 300 changeover up2 down
    ok entry=2
    > at 300 changeover up1 down
    ok entry=3
    > every 10 310 410 send cinema 40 exit
    ok entry=4
    > step 100
    ok time=100
    > timetable
    ok lines=4
    entry=1 next=101 every=1 last=200 request=arrive,ground,2,cinema
    entry=2 next=300 request=changeover,up2,down
    entry=3 next=300 request=changeover,up1,down
    entry=4 next=310 every=10 last=410 request=send,cinema,40,exit
    > forecast 350
    ok lines=5
    landing=atrium capacity=20 shoppers=2 peak=4 peak_time=341
    landing=turn capacity=12 shoppers=2 peak=2 peak_time=100
    landing=balcony capacity=12 shoppers=0 peak=2 peak_time=326
    landing=foyer capacity=20 shoppers=2 peak=10 peak_time=313
    time=410 entry=4 refused=too_few
    > step 350
    ok time=450
    > count
    ok time=450 arrived=400 on_floors=0 on_landings=0 riding=0 departed=400

When you've finished, press Ctrl-C in both terminals.

## Terms
An escalator *feeds* the landing that it leads to. It's *stopped* by its emergency stop, *closed* by a barrier that keeps new riders off, and *held* by the server. It's *in service* unless it's stopped or closed, so a held one is still in service.

A shopper's *goal* is the exit, or a floor to shop on, and their *route* is how they would get there. The next three terms say how a stop or a closure spreads. In them, half of a landing is half its capacity, rounded down.

- A shopper is *blocked* if they have a route to their goal, but every route uses an escalator that's stopped, closed or stuck.
- An escalator is *stuck* while it's held and blocked shoppers fill more than half of the landing that it leads to. One stuck escalator can make another stuck, through any number of landings, but it must begin with a stop or closure.
- An escalator is *jammed* while blocked shoppers fill at least half of the landing that it leaves, or more than half of the one that it leads to.

A *way out* is a series of escalators that leads from a floor to one that has an exit. It's *clear* if all of them are in service and none is jammed.

A floor is *occupied* while anyone is on it, on one of its landings or riding toward one, or has it as their goal, with or without a route to it. It's also occupied while a blocked shopper's route, from where they are to their goal, passes through it or one of its landings. That's the route they would take as the mall stands, and where routes tie, each counts.

A *changeover* reverses a busy escalator once it has emptied, and an *entry* is a request that the timetable will run later.

## The protocol
A request is one line of up to 256 bytes. The reply is `ok` with any `key=value` pairs, or `ok lines=N` followed by N lines, or `error CODE message`. A refused request changes nothing. Blank lines, and those that begin with `#`, get no reply.

| Request | What it does |
|-|-|
| `floor NAME LEVEL [exit]` | Adds a floor at a level from -200 to 200. A floor has room for any crowd. |
| `landing NAME FLOOR CAPACITY DOORWAY` | Adds a landing that safely holds 2 to 100. Its doorway to the floor passes 1 to 20 shoppers a second. |
| `escalator NAME FROM TO STEPS` | Adds a running escalator of 4 to 200 steps, between landings on different levels. Escalators that share a landing form a chain. |
| `arrive FLOOR COUNT GOAL` | Puts 1 to 1,000,000 new shoppers on a floor. GOAL is `exit`, or the floor where they'll stay and shop. |
| `send FLOOR COUNT GOAL` | Gives a new goal to some who are shopping on a floor. |
| `stop ESCALATOR`, `start ESCALATOR` | Presses the emergency stop, or starts a stopped or held escalator once its riders have walked off. |
| `close ESCALATOR`, `open ESCALATOR` | Puts up or takes down a barrier. A closed escalator runs on until it's empty, ready to be reversed. |
| `speed ESCALATOR SPEED` | Sets 1, 2 or 3 steps a second. It begins at 2, and a step holds one rider. |
| `direction ESCALATOR up\|down` | Reverses it, unless it has riders or an occupied floor would lose its last way out, or its last clear one. |
| `changeover ESCALATOR up\|down` | Closes it, and reverses and opens it once it's empty. |
| `resize LANDING CAPACITY DOORWAY` | Gives a landing new numbers, with the same limits as `landing`, unless more shoppers are on it than the new capacity. |
| `at TIME REQUEST` | Plans one `arrive`, `send`, `stop`, `close`, `open`, `speed`, `direction`, `changeover` or `resize`. |
| `every SECONDS FIRST LAST REQUEST` | Plans an `arrive` or `send` at time FIRST, and every 1 to 86,400 SECONDS after that, up to and including LAST. |
| `timetable`, `cancel N` | List the waiting entries, or remove one. That undoes nothing that has begun. |
| `step SECONDS` | Runs 1 to 600 seconds. Nothing else moves time. |
| `forecast SECONDS` | Predicts each landing's peak over 1 to 600 seconds, and then lists each escalator's first hold, the refusals and failed changeovers that would be recorded, and last the occupied floors that would end with no clear way out. |
| `why ESCALATOR` | Explains why it's stopped or held. |
| `events [AFTER]` | Lists up to 100 changes to escalators and landings, and refusals of entries, after the event with that number. The latest 1,000 are kept. |
| `floors`, `landings`, `escalators`, `count` | Show the state, and where the shoppers are. |
| `reset`, `help` | Clear everything, or list the requests. |

A name is 1 to 32 ASCII letters, digits, `-` or `_`, and isn't `exit`. Case matters, and floors, landings and escalators each have their own names. A mall may have 32 floors, 512 landings and 256 escalators.

### Errors
The code is for programs, and the message after it is for people.

| Code | What it means |
|-|-|
| `usage` | The request has the wrong form, or it plans a request that can't be planned. |
| `bad_name` | A name breaks the rule above. |
| `bad_number` | A number or a time isn't a whole number, or is out of its range. |
| `duplicate` | A floor, landing or escalator already has that name. |
| `not_found` | There's no such floor, landing, escalator or waiting entry. |
| `too_many` | The mall or the timetable has no room for another. |
| `same_level` | The escalator's two landings are on the same level. |
| `too_few` | `send` asked for more than are shopping on that floor. |
| `occupied` | The escalator has riders, or the landing has more shoppers than its new capacity. |
| `no_way_out` | The reversal would take away a way out that an occupied floor depends on. |
| `unknown_command` | The first word isn't a request. The server closes the connection. |
| `too_long` | The line has more than 256 bytes. The server closes the connection. |
| `busy` | The server has too many callers, and closes the connection. |

### Several lines, and several callers
Whole lines that are sent together are carried out in order, whether or not the caller stays for the replies, for at least the first 4,000 bytes. An unknown command or an overlong line still ends them. A caller has to stay and read its replies if it sends more than that, or needs to know that nothing was refused. One that stays but reads nothing can hold up its own later lines, until it's disconnected after about a minute.

In the largest mall, `step 600` takes about a third of a second, or two seconds if every escalator changes over in it, while other callers wait. Callers take turns between requests, whatever they asked for before, so a stop waits for no more than a few of another caller's steps.

## Holds and their causes
Each second, the server predicts every landing's crowd five seconds ahead. If it would pass the capacity, the escalators that feed it are held, busiest first, until it wouldn't. A held escalator no longer drains the landing behind it, so holds spread upstream. One restarts by itself once it's empty and the landing ahead is at most half full.

An explanation gives the `landing` at risk and the crowd that was `predicted`, the original `cause`, its `source`, the time it began (`since`), and the `chain` of escalators that were held in turn.

| `cause` | `source` |
|-|-|
| `emergency_stop`, `closure` | The escalator that staff stopped or closed |
| `slow_escalator` | An escalator that takes shoppers away more slowly than they come |
| `narrow_doorway` | A landing whose doorway does |
| `small_landing` | A landing that can't hold even one second's riders |

A stop or closure is blamed only at its own landing, and up the chain of holds from there. If it diverts a crowd to some other landing, the holds there blame that landing's bottleneck.

Feeders take turns. Once an escalator has been held and empty for 30 seconds, it also restarts at the end of any second in which another, running escalator carried a rider onto the landing ahead. Riders who walk off don't count, and it gets no such turn while more than half of that landing is filled by shoppers whose every route uses a stopped or closed escalator. Stuck escalators don't count here. The busiest feeder is still the next to be held, even if it has only just restarted.

Shoppers on the floor get no turn: they step onto a landing only if that leaves it at most half full. So everyone gets through once the crowd ahead of them has, but there's no limit on the wait.

## Ways out
`floors` says `way_out=yes` if a floor has a clear way out, `jammed` if it has some in service but none is clear, and otherwise `no`.

A reversal is refused with `no_way_out` if it takes away an occupied floor's last way out, its last one in service, or its last clear one. The escalator that's being reversed counts as in service and not jammed. That has limits:
- Jams are judged as the mall stands at the request. One that forms later isn't foreseen, even if it's the reversal that leaves those shoppers blocked.
- Shoppers who only become blocked later aren't foreseen. So a reversal may take the way out from a floor that they're about to pass through, and a later stop, or the reversal itself, may then strand them there.
- Shoppers don't go around a jam. If the clear way out is longer than a jammed one, they wait for the jammed one, unless staff close it. Nor do they go around a stuck escalator, and those who could aren't blocked, so their queue jams nothing.
- `arrive` and `send` are never refused for lack of a way out, so a floor that has none can still fill up.
- Planned shoppers aren't counted, and make no floor occupied, until they arrive. So a reversal may take away the way out of a floor that an entry will fill later, and only a forecast warns of that.

A forecast ends with a line for each floor that would be occupied at its end and wouldn't then have `way_out=yes`, in the order that floors were added: `time=T floor=NAME shoppers=N way_out=no`, or `way_out=jammed`. T is the forecast's end, and the rest is what `floors` would show then. Only the end is judged, so a floor that's trapped for a while before it, or only after it, isn't listed.

## Changeovers
A changeover is refused with `no_way_out` whenever `direction` would be, but never for riders. It finishes at once if the escalator is empty, or else at the end of the second that empties it. Ties go in the order that escalators were added. While it waits, the escalator's line in `escalators` ends with `changeover=up` or `changeover=down`.

- Finishing reverses it as `direction` would, judging ways out afresh. If that's refused, it keeps its direction, and the event is `change=changeover_failed floor=NAME`. Either way it's then opened, unless it was closed before the changeover.
- An emergency stop doesn't call it off, and stays in place afterward.
- `open` or `close` calls it off, and leaves the barrier as asked. A changeover to the present direction calls it off, and restores the barrier. Repeating a waiting one does nothing.

## Resizing a landing
`landings` shows the new numbers at once, and from then on shoppers, predictions, holds, restarts and jams go by them. The event is `event=K time=T landing=NAME change=resized capacity=C doorway=D`, and none is recorded if the landing had those numbers already.

- A landing never holds more than its capacity, so it can't shrink below the crowd that's on it. That's refused with `occupied`, whether typed or planned, and a planned one isn't tried again. To cordon off a busy landing, close its feeders and let it empty first. A crowd that's waiting for a stopped escalator won't leave until that's started.
- A resize is never refused for a way out, even if it jams a floor's last clear one.
- A hold that came before keeps its explanation, with the `capacity` that the landing had then.
- `forecast` follows a planned resize, and a landing's line there gives the `capacity` that it has at its `peak_time`.

## The timetable
`at` and `every` reply `ok entry=N`, with numbers that aren't used again until `reset`. Times must be 1 to 86,400 seconds after the present, and up to 256 entries may wait. The floors, the escalator or the landing that an entry names must already exist.

Entries run at the end of the second that brings the clock to their time, after that second's changeovers finish, in order of number. Shoppers follow the changed mall from the next second. A refused run changes nothing, and doesn't stop the step, other entries or its own repeats. Only an entry's first refusal is recorded, as `event=K time=T entry=N refused=CODE`.

## What's proved
`stet prove` shows that these rules hold for every mall and every order of requests. The next section says where the proofs stop.

**Landings.** No landing ever holds more than its capacity. Escalators are held in time, so a running one always has room to set its riders down.

**Starts and stops.** An escalator never starts or reverses with anyone on it, and staff can always start an empty one. `stop NAME` always puts that escalator in an emergency stop, and only `start NAME` or `reset` ends it.

**Ways out.** No reversal or changeover takes away an occupied floor's last way out, its last one in service, or its last clear one. A stop, a closure, a resize or a later jam still can. The search for trapped floors, with which a forecast ends, finds just the occupied floors that have no clear way out.

**Reversals.** Only `direction` or a changeover reverses an escalator, whether typed or planned. `direction` gives the escalator that direction, unless it has riders or an occupied floor depends on it for a way out, and then nothing changes. A changeover is refused only for such a floor. When one finishes, the escalator is reversed unless such a floor depends on it then, and either way its barrier is put back.

**Shoppers.** Those on floors, landings and escalators, with those who have departed, add up to exactly those whom `arrive` has let in since the last reset. Shoppers depart only from a floor that has an exit, and only if they want to. A step adds nobody, and doesn't change how many have each goal, unless an `arrive` or `send` falls due in it.

**Resizes.** `resize` gives the landing those numbers, changes no other landing and no escalator, and moves nobody. It's refused only if more shoppers are on the landing than the new capacity, and then nothing changes. Apart from `reset`, a landing's numbers change only by a resize that names it, which is typed or falls due in a step.

**What's left alone.** Apart from `reset`, no request, entry or changeover changes the speed, direction, barrier or emergency stop of an escalator that it doesn't name. A step changes them only where a changeover is waiting or an entry falls due. A refused run of an entry changes no shopper, landing or escalator.

### Where the proofs stop
The proofs about ways out take as given how many blocked shoppers are on each landing, and which floors their routes pass through. They treat a way out only as a series of escalators, and don't say that shoppers get out by it.

The proofs begin with a request that has been understood, and end at the mall. Of the words themselves, it's only proved that `stop NAME` always means that stop, and that no other line is taken for `start` or `reset`.

They're about requests that finish, and don't rule out a panic or an endless loop. A command runs on a draft of the mall, so a panic ends that caller's connection and changes nothing. The program checks as it runs that a name or a number is in its range, that no entry is a `start`, that an id is in its list, and that counts don't overflow.

The exact wording is in the claims, and in the files that they use. src/commands_spec.stet says what a request may do, src/simulation_spec.stet says what a step may change, and src/exits_spec.stet defines "occupied", "jammed" and "way out".

## What's only tested
Nothing below is proved. `stet test --scripts` tries it on examples and, unless it says otherwise, on random rehearsals in malls of four floors. Many tests compare the program with a slow, plain model of these pages, in the files src/plain_*.tests.

**Moves and holds.** The routes, and each second's moves, holds, restarts and turns, match the plain model. That covers that a stopped or held escalator carries nobody, that nobody boards one of those or a closed one, and that holds come only when they're needed and then end. A long step does what as many short ones do.

**Getting through.** Riders walk off a stopped or held escalator even while a crowd lasts, and working its controls doesn't delay them. With everything in service and no more arrivals, everyone who has a route gets there in the end. No feeder that's owed a turn is passed over, which is also tried on random merges of two to four feeders.

**Causes.** Each hold's cause, time and chain match the plain model. A mistake in the rules would be in the model too, so other tests look for false blame, going by a landing's numbers when the cause began. A doorway that can empty its landing every second is never called narrow, and a landing with room for all that its escalators can bring in a second is never called small. On random junctions with one feeder and up to four goals, holds that wouldn't happen but for a stop or closure at that landing blame it.

**Blocked shoppers and jams.** Finding who is blocked, their routes, and which escalators are stuck or jammed is only tested. `way_out` in `floors`, and which reversals are refused, match a model that finds all of those for itself. That's also tried on random backlogs and blocked parties in malls of seven floors, where no reversal cuts off a floor on which a party was going to be stranded. In those with just one route between any two floors, once the queues have formed, a shopper gets out of every floor that has `way_out=yes`.

**Changeovers and the timetable.** An evening leaves the same shoppers, landings, escalators and events as staff would by typing each request at its time, and doing each changeover by hand. That covers that an entry runs once at each of its times and in its turn. It also covers that `changeover` begins one, that it remembers the right direction and barrier, when it finishes, and what calls it off.

**Resizes and reports.** A landing that's resized before any shopper arrives behaves just as one that was described with those numbers. A forecast says what stepping for as long would show, with or without plans, including the floors that would be trapped. Every stop and restart is in the events, and `count` agrees with the listings.

**Callers.** Reading lines, sharing the mall and printing replies are only tested. Random batches of up to 4,000 bytes leave the mall the same whether or not their caller stays for the replies.

**On examples alone.** The tests have only fixed examples for the limits on names and numbers, the wording of replies, a resize's event, the order of changeovers that finish together, callers who act at once or take turns, the idle timeout, and the largest mall and timetable. They also replay the two rehearsals on this page.
