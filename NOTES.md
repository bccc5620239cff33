# Notes

## Open questions
1. **May a relay hold a bundle between two passes?** SPEC.md says that "each hop starts before the
   previous contact ends", and the package does just that. So if a ground station reaches a
   satellite from 10:00 to 10:10, and the satellite reaches another station from 10:40, there's no
   route. That rules out the store-and-forward that delay-tolerant networks usually rely on, so the
   sentence may have meant "before *its own* contact ends". The rule as written was kept because
   its routes are right under both readings.
2. **Does a contact have a direction?** SPEC.md speaks of contacts "between node pairs", so a
   contact carries bundles either way, and a pair's smallest volume is taken over both ways. A link
   that only works one way can't be described.
3. **Should the marked call avoid predictions that gain nothing?** It only looks for the soonest
   arrival. If two routes both end up waiting for the same last contact, it may pick the one over
   two predicted passes, though `route` arrives at the same moment on confirmed contacts alone. The
   alternative is to return the confirmed route whenever it's as soon, which takes a second search.
4. **Should recent passes count for more in the period?** It's the mean over the whole steady run,
   so a change that's within the tolerance is hardly noticed. After a year at 5,700 s and then 100
   passes at 5,790 s, the period is 5,702 s, and from the seventh on, the predictions miss the real
   10-minute passes altogether. The mean of just the latest gaps would follow such a change, but
   would be thrown further by jitter. For now, a `tolerance_percent` of 1 finds the new period.
5. **Should a route reserve what it uses?** It doesn't, so any number of bundles can be planned onto
   a contact that only has room for one. Reserving would need a call that changes the network.
6. **Should `passes_ahead` have a limit?** SPEC.md gives none. Both marked calls make every
   prediction before they use any, so 100,000 passes ahead for 40 pairs takes 1.3 GB.

## Rules that must always hold
1. A predicted pass never promises more bytes than the worst pass that I logged for that pair.
2. A predicted pass never lasts longer than the shortest pass that I logged for that pair.
3. Unless I make a marked call, my route uses only contacts that an operator confirmed.
4. My route is in time order: each hop starts before the previous contact ends, and never before
   the bundle was created.
5. My route can be flown: it leads from the source to the destination, no node sends the bundle
   before it has all of it, and each hop fits in its contact's time and volume.
6. If there's a route that keeps those rules, I get one, and none arrives sooner. With the marked
   call, that counts every prediction that's listed for my options, even one that's under way.
7. Only a pair that's steady by my options is predicted, and each prediction is a whole number of
   periods after its last pass.

## Other rules
- Node names are compared exactly. CSV cells and column names lose the spaces around them, but a
  space outside a cell's quotes is refused.
- A CSV text is refused if it repeats one of the five columns that are read. Others may repeat.
- A contact runs up to, but not including, its end. One with no length, a negative volume, an
  unnamed node or the same node twice is refused.
- A logged pass that moved 0 bytes counts, so from then on its pair's predictions carry nothing.
- Log entries of a pair that overlap or touch are one pass when finding the period, as when both
  nodes log it. Each entry still counts by itself for the smallest volume and shortest duration.
- The period is the mean gap between starts, over the longest steady run that ends at the latest
  pass. So a missed or extra pass stops a pair's predictions until a new run is long enough.
- A prediction is dropped if it starts before the pair's last logged pass ends, though it may start
  just as that ends. It's also dropped if it would run past the last `Moment`, in the year 20237.
  One that's dropped still counts toward `passes_ahead`.
- A prediction that overlaps a confirmed contact of its pair is dropped.
- Confirmed contacts don't affect periods or caps, and observed ones are never routed over.
- An operator may confirm a prediction, and it's then a confirmed contact like any other.
- The package never reads the clock. Predictions follow the log, and routes the bundle's creation.
- A bundle has at least 1 byte and is never split. A transfer's time is rounded up to a
  microsecond, and there's no allowance for light time.
- A route may return to a relay, if that's how it keeps rule 4 until a later contact opens.
- Among routes that arrive together, neither fewer hops nor confirmed contacts are preferred.
- A bundle that's created at its destination gets a route with no hops. Otherwise an unknown node
  has no route.
