# Notes

## Open questions
- **Does a floor that's already cut off block every reversal?** Here it doesn't: a reversal is refused only if it *takes away* an occupied floor's way out. Otherwise a mall that needs two reversals to mend could never be mended.
- **Is a stopped escalator a way out?** Here one that staff have stopped or closed can't be relied on, so the last working way out can't be reversed. Nor can the last way out that restarting would bring back.
- **When is a floor occupied?** Here, when anyone is on it, on one of its landings, or riding toward one. Shoppers who only plan to go there don't count, and arrivals aren't refused, so a floor with no way out can fill up later. `floors` shows it as `way_out=no`.
- **Who may call, and must a rehearsal outlive the server?** The spec names no accounts and no storage. Here every caller may do everything to one shared rehearsal, which is kept in memory.

## Rules that must always hold
1. No landing ever holds more shoppers than its safe capacity.
2. An escalator never starts or reverses with anyone on it.
3. A reversal never takes away an occupied floor's way to an exit.
4. Every shopper is counted in exactly one place.
5. Every stop is explained by its original cause.
6. An emergency stop always works, and only staff can undo it.
7. Nobody is stuck for good: riders always get off a stopped escalator, and while every escalator is in service, every shopper who has a route gets there.
