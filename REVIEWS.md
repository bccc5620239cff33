# Reviews

## 2027-01-07, at db1286e
**No bug found in the code.** One piece of advice in README.md failed on a contrived log (8 below).

### What I tried
All of it went through callers that aren't committed.
- 1,500 random networks against a model written from NOTES.md, each with four rounds of logging,
  confirming, declaring and forgetting. They had ties, repeats, overlaps, times before 1970, and
  moments 1 µs either side of an entry's end. The log, patterns, predictions and both calls'
  arrivals all agreed.
- About 45 odd CSV texts: line endings, quotes, a repeated header, offsets, leap seconds and odd
  numbers. Also the same text twice, and one cut short.
- The first and last `Moment`, and the largest volume, bundle and `min_passes`. Nothing panicked.
- 100 days of passes from each of six simulated circular orbits. At 556 points in those logs,
  keeping 26 days moved no prediction, and keeping 5 days left as many series.
- Logs of 233,600 and 934,400 entries, which load, and forget, in about 0.2 s or less. Logging a
  year with a forget after each orbit takes 8 s. Logging and forgetting a year 30 times in one
  network peaks at 79 MB, against 76 MB for once.
- README.md's two examples in an importer, and six ways round the ban or the package's privacy.
  All six were refused.

### For the owner to decide
Each follows the rules as they're written, but could hurt a user. The *base log* is north–sat every
95 min from 00:00 to 07:55 on 7 January, with 6,000,000 bytes in 10 min each time.

1. **Forgotten caps don't survive a restart.** A network can't be saved, and no call lists its
   caps. Log a pass of 500,000 bytes in 2 min, then the base log, and forget that pass. Predictions
   have 500,000 bytes in 2 min. A new network with just the remaining entries predicts 6,000,000
   bytes in 10 min, with no warning. So a program that saves `observed_contacts()` promises more
   than the worst pass ever observed. Should the caps be something that it can save and restore?
2. **One bad entry caps a pair for good.** If the base log's CSV is cut inside its last number, so
   that it ends in `600`, it's accepted, and predictions carry 600 bytes. They still do after the
   whole file is loaded, and after forgetting everything and loading it again. A forgotten pass of
   0 bytes likewise leaves no inferred route. Real passes do it too: in each simulated orbit, a
   grazing pass of 10 to 80 s set the cap, where the median pass was 6 to 9 min. The only cure, a
   new network, drops every other pair's forgotten caps. Should there be a way to clear one pair's?
3. **An entry that's dated far ahead stops its pair's predictions.** Add one in 2072, a slip for
   2027, to the base log. There are no predictions, even after six more good passes, and forgetting
   it takes every pair's whole log with it. Should there be a way to take out one entry?
4. **Daily predictions are mostly wrong for some orbits.** With the default options, 716 of 945
   overlapped no real pass for a satellite at 700 km and 98.2° seen from 60° N, and 167 of 222 for
   800 km and 98.6° seen from the equator. For 550 km and 97.6° from 52° N, it was 50 of 858. The
   station saw passes above 10°, and logged them all. A pattern gives no hint of which kind it is.
5. **A detour lets a relay that doesn't store hold a bundle for hours.** Confirm north–sat at
   00:00–00:10 and sat–south at 05:00–05:10, and there's no route from north to south. Also confirm
   sat–x at 00:00–06:00, and 300,000 bytes go north, sat, x, sat, south. Sat holds them from 00:36:30
   to 05:00. Should a route be allowed to come back to such a relay?
6. **Routes promise the same bytes twice, and take any gain.** One contact of 6,000,000 bytes was
   given to three bundles of that size, one of them going the other way. And the marked call chose
   a prediction over a confirmed route that was 1 µs later.
7. **A forgotten pass can come back as a prediction.** Forget all of the base log, and log its
   first four passes again, as a replayed file would. Then 06:20 and 07:55 are predicted.
8. **Five days of log don't always keep a station's predictions going,** as README.md's table
   says. North is a station. Log 10 min at 10:00 on 1 to 6 January, then at 09:54, 09:48, 09:42 and
   09:36 on the 7th to the 10th, and a long pass at 06:31–09:31 on the 11th. There are three
   predictions, from 09:33:20 on the 11th. After forgetting at 09:31 on the 6th there are none, since
   the series lapses by its new period. That's right by NOTES.md, and README.md now warns of it.
9. **Two costs can surprise.** A `passes_ahead` of 100,000 for 40 pairs takes 540 MB. And in a
   development build, forgetting one day of a 233,600-entry year takes 35 s, as long as loading it,
   though forgetting all but a month takes 0.25 s.
