# Notes

## Open questions
1. **May a relay hold a bundle between two passes?** SPEC.md says that "each hop starts before the
   previous contact ends", and the package does just that. So if a ground station reaches a
   satellite from 10:00 to 10:10, and the satellite reaches another station from 10:40, there's no
   route. That rules out the store-and-forward that delay-tolerant networks usually rely on, so the
   sentence may have meant "before *its own* contact ends". The rule as written was kept because
   its routes are right under both readings.
2. **Does a contact have a direction?** SPEC.md speaks of contacts "between node pairs", so a
   contact carries bundles either way, and a pair's smallest volume is taken over both ways. A link
   that only works one way can't be described.

## Rules that must always hold
1. A predicted pass never promises more bytes than the worst pass that I logged for that pair.
2. A predicted pass never lasts longer than the shortest pass that I logged for that pair.
3. Unless I make a marked call, my route uses only contacts that an operator confirmed.
4. My route is in time order: each hop starts before the previous contact ends, and never before
   the bundle was created.
5. My route can be flown: it leads from the source to the destination, no node sends the bundle
   before it has all of it, and each hop fits in its contact's time and volume.
6. If there's a route that keeps those rules, I get one, and none arrives sooner.
