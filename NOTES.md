# Notes

## Rules that must always hold
1. A prediction never promises more bytes or more time than any entry that I logged for its pair,
   even one that has since been forgotten.
2. Unless I make a marked call, my route uses only contacts that an operator confirmed. With one, it
   uses a prediction only if confirmed contacts alone would arrive later, or not at all.
3. My route is in time order: no hop starts before the bundle was created, and a relay that I
   haven't declared as storing always starts sending before the contact that brought the bundle
   ends. A storing node may send at any later time, which is the one exception to SPEC.md's rule,
   but my route never comes back to one that it has left.
4. My route can be flown: it leads from the source to the destination, no node sends the bundle
   before it has all of it, and each hop fits in its contact's time and volume.
5. If any route keeps those rules, counting waits at storing nodes, I get one, and none arrives
   sooner. With the marked call, that counts every prediction that's listed for my options, even
   one that's under way.
6. A pair with exactly one ground station is predicted only from a series that's steady by my
   options and hasn't lapsed, centred a whole number of periods after that series' latest middle.
   Any other pair is predicted only if it's steady by my options, a whole number of periods after
   its last pass.
7. No two predictions of a pair overlap.
8. No dropout that's within my option splits a pass.
9. Forgetting takes out every entry that ended by the moment I gave, and nothing else.
10. A network that I rebuild from all that another lists gives the same patterns, predictions and
    routes.
11. A program that uses the package as README.md shows can be released.

## Other rules
Input:
- Node names are compared exactly. CSV cells and column names lose the spaces around them, but a
  space outside a cell's quotes is refused.
- A CSV text is refused if it repeats one of the five columns that are read. Others may repeat.
- A lone CR counts as a line break, for the limit on a cell's commas. That error gives the line on
  which the cell's row starts.
- A contact runs up to, but not including, its end.
- A contact or a record is refused for the first of these that it has: an unnamed node, the same
  node twice, no length, a negative volume. Before those, a CSV row is refused for a start, an end
  or a number of bytes that can't be read, in that order.
- A node may be declared before or after its contacts are added, or have none. Only an empty name is
  refused.

Passes and predictions:
- A pass runs from its first entry's start to its entries' last end, dropouts and all. A dropout
  counts from the end of the pass so far, so entries that overlap or touch are always one pass.
- A pair's gaps are between its passes' starts, and its period is rounded down to a microsecond. A
  pattern's `passes` counts the whole steady run.
- A prediction may start just as its pair's last pass ends. It's dropped if it would run past the
  last `Moment`, in the year 20237. One that's dropped for any reason still counts toward
  `passes_ahead` or `days_ahead`.
- Confirmed contacts don't affect periods or caps. An operator may confirm a prediction, and it's
  then a confirmed contact like any other.
- The package never reads the clock. Predictions follow the log, and routes the bundle's creation.

For a pair with exactly one ground station:
- A pass's middle is halfway from its start to its end, rounded down to a microsecond.
- Of two passes that are as near to being a pass's forerunner, it's the earlier.
- A series ends at each pass that is no pass's forerunner, and runs back through forerunners as far
  as they go. Two series may share earlier passes. Lapsing doesn't depend on `days_ahead`.
- The pair's patterns are listed together at its place, earliest latest pass first, and `last_start`
  is that pass's start, not its middle.
- A prediction starts half its duration, rounded down to a microsecond, before its predicted middle.
  That duration is the whole pair's cap, so a forgotten entry can decide if a series has lapsed.
- Two predictions that would overlap are both dropped, even if one would be dropped anyway, for a
  confirmed contact or for running past the last `Moment`. Touching isn't overlapping.

Routes:
- A bundle has at least 1 byte and is never split. A transfer's time is rounded up to a
  microsecond, and there's no allowance for light time.
- A bundle that's created at its destination gets a route with no hops. Otherwise an unknown node
  has no route.

Forgetting:
- Each entry is judged and counted by itself, even if it overlaps or repeats another, or is part of
  a longer pass. One that's still under way stays whole.
- A pair's place among the patterns goes by the first of its entries that remain.
- The moment isn't remembered. An entry that's logged later is kept however old it is, so a
  prediction may then start at or before the time of one that was forgotten.
- Records are listed in the order their pairs first got one, even if a pair has no log. Pairs that
  get their first in one call are listed by their first entries that it forgot.
