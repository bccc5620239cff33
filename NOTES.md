# Notes

## Open questions
- Should a line break in a column's name be refused? A stray quote in the header that closes in an
  earlier column of a later row turns the rest of that row into more column names. If no row is
  left to be refused as too narrow, the rows are lost with no warning. The cell has too few commas
  for the limit, and other cells of several lines are to stay accepted, so for now it's accepted.

## Rules that must always hold
1. A predicted pass never promises more bytes than the worst pass that I logged for that pair, even
   one that has since been forgotten.
2. A predicted pass never lasts longer than the shortest pass that I logged for that pair, even one
   that has since been forgotten.
3. Unless I make a marked call, my route uses only contacts that an operator confirmed.
4. My route is in time order: no hop starts before the bundle was created, and a relay that I
   haven't declared as storing always starts sending before the contact that brought the bundle
   ends. A storing node may send at any later time, which is the one exception to SPEC.md's rule.
5. My route can be flown: it leads from the source to the destination, no node sends the bundle
   before it has all of it, and each hop fits in its contact's time and volume.
6. If any route keeps those rules, counting waits at storing nodes, I get one, and none arrives
   sooner. With the marked call, that counts every prediction that's listed for my options, even
   one that's under way.
7. Between a ground station and any other kind of node, a pass is predicted only from a series
   that's steady by my options and hasn't lapsed, and it's centred a whole number of periods after
   that series' latest middle. Any other pair is predicted only if it's steady by my options, a
   whole number of periods after its last pass.
8. My route uses a prediction only if confirmed contacts alone would arrive later, or not at all.
9. My route never comes back to a storing node that it has left.
10. No two predictions of a pair overlap.
11. Declaring a ground station changes no route over confirmed contacts, and no pattern or
    prediction of a pair without it.
12. Forgetting takes out of the log every entry that ended by the moment I gave, and no other.
13. Forgetting changes no confirmed contact, no declaration and no route over confirmed contacts.
14. A program that uses the package as README.md shows can be released.
15. A network that I rebuild from all that another lists gives the same patterns, predictions and
    routes.
16. No dropout that's within my option splits a pass.

## Other rules
- Node names are compared exactly. CSV cells and column names lose the spaces around them, but a
  space outside a cell's quotes is refused.
- A CSV text is refused if it repeats one of the five columns that are read. Others may repeat.
- The limit on a cell's commas and line breaks covers the header's cells too, and a lone CR counts
  as a line break. The error gives the line on which the cell's row starts.
- A contact runs up to, but not including, its end. One with no length, a negative volume, an
  unnamed node or the same node twice is refused.
- A logged pass that moved 0 bytes counts, so from then on its pair's predictions carry nothing.
- An entry that starts no more than `longest_dropout` after its pair's pass so far has ended is part
  of that pass. So entries that overlap or touch always are, as when both nodes log one. A pass runs
  from its first entry's start to its entries' last end, dropouts and all. Each entry still counts
  by itself for the smallest volume and shortest duration, and for forgetting.
- A pair's steady run is the longest one that ends at its latest pass. So a missed or extra pass
  stops the pair's predictions until a new run is long enough. A pair with exactly one ground
  station has daily series instead, whose rules are below.
- The period is the mean of that run's latest 24 gaps between starts, or of all its gaps if it has
  fewer, rounded down to a microsecond. A pattern's `passes` counts the whole run.
- A prediction is dropped if it starts before the pair's last logged pass ends, though it may start
  just as that ends. It's also dropped if it would run past the last `Moment`, in the year 20237.
  One that's dropped still counts toward `passes_ahead`.
- A prediction that overlaps a confirmed contact of its pair is dropped.
- Confirmed contacts don't affect periods or caps, and observed ones are never routed over.
- An operator may confirm a prediction, and it's then a confirmed contact like any other.
- The package never reads the clock. Predictions follow the log, and routes the bundle's creation.
- A bundle has at least 1 byte and is never split. A transfer's time is rounded up to a
  microsecond, and there's no allowance for light time.
- A node stores only if it's declared to, and then any amount for any time, in both route calls.
- A node may be declared as storing, or as a ground station, before or after its contacts are added,
  or have none. Declaring it twice is the same as once, and an empty name is refused. Each kind is
  listed in the order they were first declared, and neither declaration implies the other.
- Declaring a storing node changes no pattern and no prediction.
- A route may return to a relay that doesn't store, if that's how it keeps rule 4 until a later
  contact opens.
- Among routes that arrive together, one with no inferred hop is preferred. Fewer hops aren't, and
  nor are fewer predictions once any is needed.
- A bundle that's created at its destination gets a route with no hops. Otherwise an unknown node
  has no route.

After forgetting:
- Each entry was judged and counted by itself, even if it overlapped or repeated another. One that
  was still under way stays whole, and those that remain keep their order.
- Passes, steady runs, series and a pair's "last logged pass" come from the entries that remain. A
  pair's place among the patterns goes by the first of them.
- A pair keeps its smallest volume and shortest duration, even if none of its entries remain. That
  duration is also the one that centres a daily prediction, and so decides if a series has lapsed.
- The moment isn't remembered. An entry that's logged later is kept however old it is, so a pass may
  then be predicted at or before the time of one that was forgotten.
- A pair's record has the smallest volume and the shortest duration of its forgotten entries alone.
  Pairs that get their first records in one call are listed by their first entries that it forgot.
- A record that's given counts, and is listed, like a forgotten entry, even if its pair has no log.
  It's refused as a contact would be, with the same errors.

For a pair with exactly one ground station:
- A pass's middle is halfway from its start to its end, rounded down to a microsecond.
- A pass's forerunner is the pair's pass whose middle is nearest to 23 h 45 min before its own, and
  no more than an hour from that. Of two as near, it's the earlier. There may be none.
- A series ends at each pass that is no pass's forerunner, and runs back through forerunners as far
  as they go. Two series may share earlier passes.
- A series gets its steady run and its period as another pair does, but from the gaps between its
  middles.
- A series has lapsed if its first prediction would start before the pair's last logged pass ends,
  whatever `days_ahead` is. It then gives no pattern and no predictions.
- The pair has a pattern for each steady series that hasn't lapsed. They're listed together at the
  pair's place, earliest latest pass first, and `last_start` is that pass's start, not its middle.
- Each such series is predicted for 1 to `days_ahead` periods after its latest middle, and
  `passes_ahead` doesn't apply. A prediction that's dropped still counts toward `days_ahead`.
- A prediction has the whole pair's smallest volume and shortest duration. It starts half that
  duration, rounded down to a microsecond, before its predicted middle.
- Two predictions that would overlap are both dropped, even if one would be dropped anyway, for a
  confirmed contact or for running past the last `Moment`. Touching isn't overlapping.
