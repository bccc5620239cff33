# Notes

## Open questions
None.

## Rules that must always hold
1. A predicted pass never promises more bytes than the worst pass that I logged for that pair.
2. A predicted pass never lasts longer than the shortest pass that I logged for that pair.
3. Unless I make a marked call, my route uses only contacts that an operator confirmed.
4. My route is in time order: no hop starts before the bundle was created, and a relay that I
   haven't declared as storing always starts sending before the contact that brought the bundle
   ends. A storing node may send at any later time, which is the one exception to SPEC.md's rule.
5. My route can be flown: it leads from the source to the destination, no node sends the bundle
   before it has all of it, and each hop fits in its contact's time and volume.
6. If any route keeps those rules, counting waits at storing nodes, I get one, and none arrives
   sooner. With the marked call, that counts every prediction that's listed for my options, even
   one that's under way.
7. Only a pair that's steady by my options is predicted, and each prediction is a whole number of
   periods after its last pass.
8. My route uses a prediction only if confirmed contacts alone would arrive later, or not at all.
9. My route never comes back to a storing node that it has left.

## Other rules
- Node names are compared exactly. CSV cells and column names lose the spaces around them, but a
  space outside a cell's quotes is refused.
- A CSV text is refused if it repeats one of the five columns that are read. Others may repeat.
- A contact runs up to, but not including, its end. One with no length, a negative volume, an
  unnamed node or the same node twice is refused.
- A logged pass that moved 0 bytes counts, so from then on its pair's predictions carry nothing.
- Log entries of a pair that overlap or touch are one pass when finding the period, as when both
  nodes log it. Each entry still counts by itself for the smallest volume and shortest duration.
- A pair's steady run is the longest one that ends at its latest pass. So a missed or extra pass
  stops the pair's predictions until a new run is long enough.
- The period is the mean of that run's latest 24 gaps between starts, or of all its gaps if it has
  fewer, rounded down to a microsecond. A pattern's `passes` counts the whole run.
- A prediction is dropped if it starts before the pair's last logged pass ends, though it may start
  just as that ends. It's also dropped if it would run past the last `Moment`, in the year 20237.
  One that's dropped still counts toward `passes_ahead`.
- A prediction that overlaps a confirmed contact of its pair is dropped.
- Confirmed contacts don't affect periods or caps, and observed ones are never routed over.
- An operator may confirm a prediction, and it's then a confirmed contact like any other.
- The package never reads the clock. Predictions follow the log, and routes the bundle's creation.
- A bundle has at least 1 byte and is never split. A transfer's time is rounded up to a
  microsecond, and there's no allowance for light time.
- A node stores only if it's declared to, and then any amount for any time, in both route calls.
- A node may be declared as storing before or after its contacts are added, or have none. Declaring
  it twice is the same as once, and an empty name is refused. Storing nodes are listed in the order
  they were first declared.
- Declaring a storing node changes no pattern and no prediction.
- A route may return to a relay that doesn't store, if that's how it keeps rule 4 until a later
  contact opens.
- Among routes that arrive together, one with no inferred hop is preferred. Fewer hops aren't, and
  nor are fewer predictions once any is needed.
- A bundle that's created at its destination gets a route with no hops. Otherwise an unknown node
  has no route.
