# Notes
README.md explains the terms that are used here.

## Rules that must always hold
They hold whatever makes the change: a typed request, an entry, a changeover or a feeder's turn.

1. No landing ever holds more shoppers than its safe capacity.
2. An escalator never starts or reverses with anyone on it.
3. A reversal never takes away the last way out, or the last clear one, from a floor that shoppers are on, have as their goal, or must pass through while they're blocked.
4. Every shopper is counted in exactly one place.
5. Every stop or hold is explained by its original cause.
6. An emergency stop always works, and only staff can undo it, by typing `start` or `reset`.
7. Nobody is stuck for good: riders always get off a stopped or held escalator, and while every escalator is in service, every shopper who has a route gets there.
8. An escalator that has been held and empty for 30 seconds isn't passed over while others carry riders onto its landing, unless more than half of that landing is filled by shoppers whose every route uses a stopped or closed escalator.
9. A timetable leaves the shoppers, landings and escalators exactly as typing its requests at those times would, however time is divided into steps.
10. A changeover, an entry or a resize changes only what it names. Every other escalator keeps its speed, direction, barrier and emergency stop, and every other landing keeps its numbers.
11. A landing that's resized before any shopper arrives behaves just as one that was described with those numbers.
12. A forecast lists exactly the occupied floors that stepping for as long would leave without a clear way out.

## Other rules
These are the ones that neither SPEC.md nor README.md gives.

### How shoppers move
- Shoppers take the fewest rides, and then the fewest doorways. Length, speed and holds don't change their route.
- They go around an escalator that staff have stopped or closed. With no way around they go as far as it and wait, and with no route at all they wait on their floor, as `no_route`.
- Shoppers step from a floor onto a landing only if an escalator of theirs is taking riders, so a floor between two landings ends a chain of holds. A queue on a shared landing can keep them from its other escalators.
- Riders on a stopped or held escalator walk forward a step a second. The escalator that came to a halt first empties first, even if its emergency stop is pressed later, and the last shopper to reach a full landing steps onto the floor to make way.

### Staff's controls
- Asking for what's already so replies `ok` and records no event.
- Speed may change with riders aboard. Stopping or closing is never refused, even for a floor's last way out.
- Reversing a held escalator ends its hold. A reversal leaves an emergency stop or a barrier in place.

### Holds
- The five-second prediction counts those on the landing and the riders of its running feeders. Shoppers who will come in from the floor or walk off a stopped or held escalator count only once they're there.
- Held escalators that wait for each other's landings in a ring restart as soon as they're empty, since those landings would never clear.

### Causes
- A hold blames the way off its landing that most shoppers would be waiting for. In a tie, an escalator is blamed ahead of the doorway, and the one with the latest stop or hold (or closure, if it's running) is blamed ahead of the others.
- A stopped, closed or held escalator is blamed for those it diverts to an open way off its own landing, unless that way would fall behind without them, and need more than six seconds for the next five seconds' other riders.
- Riders who have just walked off a stopped or held escalator count among that second's arrivals, and not as a queue. So if they and those being carried wouldn't fit on the empty landing, the cause is `small_landing`.
- For a slow escalator, a narrow doorway or a small landing, `since` is the time of the first hold in that chain.
- A hold's explanation, in `why` and in `events`, is fixed when the hold begins, even if its cause later ends. It passes that cause upstream for as long as it lasts, so a new hold may blame a doorway or a landing that has since been enlarged.

### Ways out
- A floor that's already cut off doesn't prevent a reversal.
- Shoppers who are waiting for a stopped, closed or stuck escalator count as blocked even when that's the one being reversed.
- A rider's route begins on the landing ahead, so being on a stopped, closed or stuck escalator doesn't itself make them blocked.
- A refused reversal names the first floor that would lose its last way out in service, or else its last of all, or else its last clear one.

### Changeovers
- A changeover is judged again with its escalator closed, even when it finishes at once. So it can reply `ok` and fail straight away, if those who wait for that escalator jam the other way out.
- Repeating a waiting changeover replies `ok` even if a new one would be refused. `direction` never calls one off.
- Of changeovers that finish in the same second, each is reversed and opened before the next is judged.

### Resizes
- A resize holds or restarts nothing until the next second. Riders on their way to the landing don't count against it, since their escalators are held in time.
- A planned resize is judged by the crowd at its time, and not when it's entered. If a landing peaks in that same second, a forecast gives the new capacity.

### The timetable
- `at` and `every` check the form, then how the numbers and names are written, then the times, then that the names exist, and last that there's room. One that's refused uses up no number.
- `timetable` shows LAST as it was given, even if no run falls on it. It writes numbers plainly, so `+02` is shown as `2`.
- `cancel` replies `not_found` for any whole number of 64 bits that isn't a waiting entry's, and `bad_number` for any other word.

### Describing the mall
- Parts can be added at any time, but only `reset` removes them, and it also restarts the time and the event numbers.

### Connections
- When a caller hangs up, the whole lines that have already reached the server are carried out, up to about 64 KB, still taking turns with other callers. A last line with no newline isn't.
- A caller who is silent for 30 minutes is disconnected.
