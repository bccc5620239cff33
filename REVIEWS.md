# Reviews

## 2027-01-07, at db1286e
**No bug found in the code.** One piece of advice in README.md failed on a contrived log (8 below).

### What I tried
All of it went through callers that aren't committed.
- 1,500 random networks against a model written from NOTES.md, each with four rounds of logging,
  confirming, declaring and forgetting. They had ties, repeats, overlaps, times before 1970, and
  moments 1 µs either side of an entry's end. The log, patterns, predictions and both calls'
  arrivals all agreed.
- About 45 odd CSV texts: line endings, quotes, a repeated header, offsets, leap seconds and odd
  numbers. Also the same text twice, and one cut short.
- The first and last `Moment`, and the largest volume, bundle and `min_passes`. Nothing panicked.
- 100 days of passes from each of six simulated circular orbits. At 556 points in those logs,
  keeping 26 days moved no prediction, and keeping 5 days left as many series.
- Logs of 233,600 and 934,400 entries, which load, and forget, in about 0.2 s or less. Logging a
  year with a forget after each orbit takes 8 s. Logging and forgetting a year 30 times in one
  network peaks at 79 MB, against 76 MB for once.
- README.md's two examples in an importer, and six ways round the ban or the package's privacy.
  All six were refused.

### For the owner to decide
Each follows the rules as they're written, but could hurt a user. The *base log* is north–sat every
95 min from 00:00 to 07:55 on 7 January, with 6,000,000 bytes in 10 min each time.

1. **Forgotten caps don't survive a restart.** A network can't be saved, and no call lists its
   caps. Log a pass of 500,000 bytes in 2 min, then the base log, and forget that pass. Predictions
   have 500,000 bytes in 2 min. A new network with just the remaining entries predicts 6,000,000
   bytes in 10 min, with no warning. So a program that saves `observed_contacts()` promises more
   than the worst pass ever observed. Should the caps be something that it can save and restore?
2. **One bad entry caps a pair for good.** If the base log's CSV is cut inside its last number, so
   that it ends in `600`, it's accepted, and predictions carry 600 bytes. They still do after the
   whole file is loaded, and after forgetting everything and loading it again. A forgotten pass of
   0 bytes likewise leaves no inferred route. Real passes do it too: in each simulated orbit, a
   grazing pass of 10 to 80 s set the cap, where the median pass was 6 to 9 min. The only cure, a
   new network, drops every other pair's forgotten caps. Should there be a way to clear one pair's?
3. **An entry that's dated far ahead stops its pair's predictions.** Add one in 2072, a slip for
   2027, to the base log. There are no predictions, even after six more good passes, and forgetting
   it takes every pair's whole log with it. Should there be a way to take out one entry?
4. **Daily predictions are mostly wrong for some orbits.** With the default options, 716 of 945
   overlapped no real pass for a satellite at 700 km and 98.2° seen from 60° N, and 167 of 222 for
   800 km and 98.6° seen from the equator. For 550 km and 97.6° from 52° N, it was 50 of 858. The
   station saw passes above 10°, and logged them all. A pattern gives no hint of which kind it is.
5. **A detour lets a relay that doesn't store hold a bundle for hours.** Confirm north–sat at
   00:00–00:10 and sat–south at 05:00–05:10, and there's no route from north to south. Also confirm
   sat–x at 00:00–06:00, and 300,000 bytes go north, sat, x, sat, south. Sat holds them from 00:36:30
   to 05:00. Should a route be allowed to come back to such a relay?
6. **Routes promise the same bytes twice, and take any gain.** One contact of 6,000,000 bytes was
   given to three bundles of that size, one of them going the other way. And the marked call chose
   a prediction over a confirmed route that was 1 µs later.
7. **A forgotten pass can come back as a prediction.** Forget all of the base log, and log its
   first four passes again, as a replayed file would. Then 06:20 and 07:55 are predicted.
8. **Five days of log don't always keep a station's predictions going,** as README.md's table
   says. North is a station. Log 10 min at 10:00 on 1 to 6 January, then at 09:54, 09:48, 09:42 and
   09:36 on the 7th to the 10th, and a long pass at 06:31–09:31 on the 11th. There are three
   predictions, from 09:33:20 on the 11th. After forgetting at 09:31 on the 6th there are none, since
   the series lapses by its new period. That's right by NOTES.md, and README.md now warns of it.
9. **Two costs can surprise.** A `passes_ahead` of 100,000 for 40 pairs takes 540 MB. And in a
   development build, forgetting one day of a 233,600-entry year takes 35 s, as long as loading it,
   though forgetting all but a month takes 0.25 s.

## 2027-01-07, second review, at 394b352
**One bug: a program that makes either marked call can't be released.** I saw no answer that breaks
SPEC.md, README.md or NOTES.md.

### Bug
**Input.** In a new project, run `stet add DIR dtn/contacts`, as README.md says. Save this as
src/main.stet, and run `stet release`.

```stet
import dtn/contacts { Network }

fn main() { Console.print("{Network().inferred_contacts().size}") }
```

**Right answer.** It's released as out/main, which prints 0. SPEC.md asks for a package that other
programs import, and that gives inferred contacts to an importer who makes the marked call. This
importer has no ban, and no claim or `must` line of its own.

**What happened.** It exits with 1, and builds nothing:

    release: FAILED: the claim at deps/dtn.contacts/contacts.stet:230 isn't proved.

It lists four things that it couldn't prove, at periods.stet:53, 61 and 155, and inference.stet:107.
- `route_with_inferred` fails the same way, and so does README.md's own example under Ground
  stations. That example's `stet prove` fails too, with or without `--thorough`.
- It still fails with `--no-tests`, after `stet prove deps` (which passes), with the package marked
  `trusted`, and with the archive that `stet publish` writes. Another package that wraps the call is
  installed as "NOT PROVED".
- `stet build` works, and prints the right answers, but that build isn't for shipping. A program
  that makes only unmarked calls is released, even with the ban. So is the package itself.
- It isn't new with forgetting or ground stations. It fails at bb972d0 and 3e34b05 too, on other
  lines.

### What else I tried
All of it went through importers that aren't committed.
- Releasing importers with `must` lines and with claims of their own. The ban holds when the marked
  call is inside a second package.
- CSV content that looks like something else: ditto marks, a row inside a note, a `#` line, rows of
  bare commas and invisible characters. Also line numbers after multi-line cells, and a clock change.
- Feeding a network its own log and predictions, changing a copy, and 200 tasks that route over one
  network. About 20 small cases gave the same answers in optimized and development builds.
- 230,000 rows, shuffled or in one `observe_csv` call each; 300,000 identical rows; 100,000 columns;
  a full mesh of 700 nodes; and forgetting 200,000 pairs. No call took more than about 0.3 s.

### For the owner to decide
These go on from the list above, and use its base log.

10. **A pass with regular dropouts is taken for a fast orbit.** After the base log, log the 09:30
    pass as five entries of 119 s, one every 2 min. The period becomes 2 min, and predictions fill
    nearly all of 09:40 to 11:16. A bundle created at 10:00 is told that it arrives at 10:00:30,
    though the next pass is at 11:05. A single dropout of 1 s stops predictions for four passes.
    Should entries a few seconds apart be one pass?
11. **A confirmed contact can't be withdrawn.** Confirm north–sat at 10:00, and then the same times
    with 0 bytes, as a revised schedule might. `route` still sends 300,000 bytes at 10:00, as
    confirmed. The only cure is a new network, which loses the forgotten caps (1 above).
12. **Two ditto marks hide a row.** With a `note` column, end two adjacent rows with `,"`. That's
    valid CSV, in which the second row is part of the first one's note, so it's lost with no warning.
    When that row had 500,000 bytes, predictions still had 6,000,000. Should a note that holds a
    whole row be refused? Likewise `#north,…`, or `sat` with a no-break space after it, is read as
    a new node.
13. **Declaring a station can end a steady pair's predictions for good.** 30 days of passes exactly
    150 min apart give 48 predictions, and none once north is declared, since no pass is within an
    hour of 23 h 45 min before another. It's the same for 5 h. Should such a pair keep its period?
14. **Confirming a second of a pass removes all of it.** With the base log, 300,000 bytes created at
    08:20 arrive at 09:30:30. After 1,000 bytes at 09:39:59–09:40 are confirmed, it's 11:05:30.
15. **A bundle that just fills a contact can't pass a relay that doesn't store.** Confirm north–sat
    at 00:00–00:10 with 6,000,000 bytes, and sat–south at 00:00–01:00 with 36,000,000. There's a
    route for 5,999,999 bytes and none for 6,000,000, though the onward link is open throughout.
16. **An importer with `must terminate` or `must not panic` can't release a call of `route`,** though
    README.md says that it always ends and never panics. The first is refused at routing.stet:88 and
    345, and the second at routing.stet:226. `must only panic explicitly` is accepted.
17. **Each route pays for the whole future schedule.** With 230,000 confirmed contacts ahead, 100
    two-hop routes took 8 s, or 15 s by the marked call with a log as large. There's no call that
    plans many bundles at once.
