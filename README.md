# contacts

This Stet package is for small delay-tolerant radio networks, such as ground stations and low
satellites, whose operators log what they see but rarely get a full schedule. It reads that log,
finds the pairs of nodes that meet with a steady period, predicts their next contacts, and plans
routes for bundles. A route uses only contacts that an operator has confirmed, unless you make a
call that's marked as weaker.

## Planning a route
Add the package to your project with `stet add DIR dtn/contacts`, where DIR is this folder. Then
save this as src/main.stet, and run it with `stet run`.

```stet
import dtn/contacts { Bundle, Network }
import time

const log = """
  node_a,node_b,start,end,bytes
  ground,sat,2027-01-07T00:00:00Z,2027-01-07T00:10:00Z,6000000
  ground,sat,2027-01-07T01:35:00Z,2027-01-07T01:44:00Z,5400000
  ground,sat,2027-01-07T03:10:00Z,2027-01-07T03:20:00Z,6200000
  ground,sat,2027-01-07T04:45:00Z,2027-01-07T04:55:00Z,5900000
  """

const schedule = """
  node_a,node_b,start,end,bytes
  ground,sat,2027-01-07T11:05:00Z,2027-01-07T11:15:00Z,6000000
  """

fn main() {
  var network = Network()
  network.observe_csv(log)
  network.confirm_csv(schedule)

  created = time.parse("2027-01-07T06:00:00Z") else panic("that's a valid time")
  bundle = Bundle { source: "ground", destination: "sat", created, size: 300_000 }
  if network.route(bundle) is some(route) {
    Console.print("{route.arrival}")  // 2027-01-07T11:05:30.000Z
  }
}
```

With `route_with_inferred` in place of `route`, the bundle takes a prediction and arrives at
06:20:30. demo/main.stet is a longer example, and contacts.stet describes every call.

| Call on a `Network` | What it does |
|-|-|
| `observe`, `observe_csv` | Logs what was seen, in any order. |
| `confirm`, `confirm_csv` | Records contacts that an operator has confirmed. |
| `declare_storing` | Lets a node hold any bundle for any time. It affects only routes. |
| `patterns` | Lists the steady pairs and their periods. |
| `route` | Returns the route over confirmed contacts that arrives soonest, or none. |
| `inferred_contacts` (marked) | Lists the predictions, in time order. |
| `route_with_inferred` (marked) | Routes over both kinds. Each hop's `basis` says which it's on. |

A contact works in both directions, at a rate of its volume over its duration. In CSV, columns are
found by name, others are ignored, and times are in RFC 3339. A bad row fails with its line and the
reason. To ban the two marked calls from your program, and no others, put this in its package.stet:

    limits src/main.stet
      nobody may use other opt-outs

## How contacts are predicted
An *entry* is one contact in the log. A pair's entries make one *pass* if they overlap, or have only
short dropouts between them. Its *steady run* is the longest stretch of evenly spaced passes that
ends at the latest one, and its period is the mean of that run's gaps, or of the latest 24. Its
*predictions* go on from the last pass, a period apart. They have the pair's *caps*, which are the
smallest volume and the shortest duration of any entry that was ever logged for it.

`patterns` takes a `Steadiness`, and the marked calls take an `Inference`, which has one as its
`steadiness`. You can leave them out.

| Option | Default | Meaning |
|-|-|-|
| `Steadiness.min_passes` | 4 | How many passes a steady run needs, from 3 up. |
| `Steadiness.tolerance_percent` | 2 | How much longer its longest gap may be than its shortest. |
| `Steadiness.longest_dropout` | 10 s | The longest break that's still inside one pass, from 0 up. |
| `Inference.passes_ahead` | 48 | How many periods ahead a pair is predicted. |
| `Inference.days_ahead` | 3 | The same for a ground station's series, in place of `passes_ahead`. |

## Ground stations
A station sees a low satellite for a few orbits and then not for hours, so its passes have no single
period. If you declare it, they're predicted from one day to the next.

```stet
import dtn/contacts { Inference, Network }

const log = """
  node_a,node_b,start,end,bytes
  north,sat,2027-01-01T10:00:00Z,2027-01-01T10:10:00Z,6000000
  north,sat,2027-01-01T11:36:00Z,2027-01-01T11:46:00Z,6000000
  north,sat,2027-01-02T09:54:00Z,2027-01-02T10:04:00Z,6000000
  north,sat,2027-01-02T11:30:00Z,2027-01-02T11:40:00Z,6000000
  north,sat,2027-01-03T09:48:00Z,2027-01-03T09:58:00Z,6000000
  north,sat,2027-01-03T11:24:00Z,2027-01-03T11:34:00Z,6000000
  north,sat,2027-01-04T09:42:00Z,2027-01-04T09:52:00Z,6000000
  north,sat,2027-01-04T11:18:00Z,2027-01-04T11:28:00Z,6000000
  """

fn main() {
  var network = Network()
  network.declare_ground_station("north")
  network.observe_csv(log)
  for next in network.inferred_contacts(Inference { days_ahead: 1 }) {
    Console.print("{next.start}")  // 2027-01-05T09:36:00.000Z, and then 2027-01-05T11:12:00.000Z
  }
}
```

That applies to each pair with exactly one ground station. A pass's *forerunner* is the one whose
middle is nearest to 23 h 45 min before its own, if that's within an hour, and those links make a
*series*. A series gets its run and period from the middles of its passes, and its predictions are
centred on the middles that are due. It has *lapsed*, and gives nothing, if its first prediction
would start before the pair's last pass ends.

## Forgetting, saving and rebuilding
To keep just the last month of the log, call `network.forget_ended_by(now - 30 * 24h)` from time to
time. Patterns then come from the entries that remain, and the caps of those that were forgotten
stay in one record for each pair.

To survive a restart, save all five of a network's lists, and give them to a new one in the order
they were listed. A record that you give counts like a forgotten entry.

```stet
import dtn/contacts { Contact, Network, Node }
import json { Json }

data Entry { a: Text, b: Text, start: Moment, end: Moment, volume: Int }
data Record { a: Text, b: Text, volume: Int, micros: Int }

data Saved is Json {
  observed: List<Entry>,
  confirmed: List<Entry>,
  records: List<Record>,
  storing: List<Node>,
  stations: List<Node>,
}

fn entry_for(contact: Contact) -> Entry {
  Contact { pair, start, end, volume } = contact
  Entry { a: pair.first, b: pair.second, start, end, volume }
}

fn Entry.contact(self) -> Contact { Contact(@a, @b, @start, @end, @volume) }

fn save(network: Network) -> Text {
  json.encode(Saved {
    observed: network.observed_contacts().map(entry_for),
    confirmed: network.confirmed_contacts().map(entry_for),
    records: network.cap_records().map(record => Record {
      a: record.pair.first,
      b: record.pair.second,
      volume: record.volume,
      micros: record.duration.micros(),
    }),
    storing: network.storing_nodes(),
    stations: network.ground_stations(),
  })
}

fn rebuild(text: Str) -> Network {
  saved = json.decode<Saved>(text)
  var network = Network()
  for entry in saved.observed { network.observe(entry.contact()) }
  for entry in saved.confirmed { network.confirm(entry.contact()) }
  for one in saved.records { network.add_cap_record(one.a, one.b, one.volume, one.micros * 1us) }
  for node in saved.storing { network.declare_storing(node) }
  for node in saved.stations { network.declare_ground_station(node) }
  network
}

fn main() {
  start = Moment.epoch()
  var network = Network()
  network.observe(Contact("north", "sat", start, start + 2m, 500_000))
  for n in 1..=4 {
    network.observe(Contact("north", "sat", start + 95m * n, start + 95m * n + 10m, 6_000_000))
  }

  _ = network.forget_ended_by(start + 2m)
  restarted = rebuild(save(network))
  Console.print("{restarted.inferred_contacts()[0].volume}")  // 500000
}
```

## Limits
**Predictions**
- No prediction is sure to happen. Daily ones are mostly wrong for some orbits, and a pattern
  doesn't show it. In one simulation, 340 of 582 overlapped no real pass for a satellite at 700 km
  seen from 60° N, against 41 of 603 at 550 km from 52° N. Compare a few days' predictions with your
  log first.
- Declaring a ground station can end a steady pair's predictions. A pair that meets every 150
  minutes has none once just one of its nodes is declared, since no pass then has a forerunner.
- A missed or extra pass stops a pair's predictions until a new run is long enough. A series needs
  four days of log by default, and as many again after one unlogged pass.
- A break that's longer than `longest_dropout` splits a pass, which stops predictions or, if such
  breaks are regular, gives a false period. Real passes that are no further apart are taken for one.
- One poor entry caps its pair for good, even if it moved 0 bytes, is a short piece of a pass, or
  has been forgotten.

**Forgetting and rebuilding**
- Keep enough of each pair's log, counting back from its latest pass. For predictions to go on,
  that's 4 passes, or 5 days with exactly one ground station. For them not to move, it's 25 passes
  or 26 days, and with less, a series that had nearly lapsed may do so. For a larger `min_passes`,
  keep that many passes, or 25 hours for each.
- A network that's rebuilt without its records may promise too much.
- The only way to drop a wrong entry, a wrong record or a cancelled contact is to rebuild without
  it. A wrong entry that was forgotten lives on in its pair's record, so drop or correct that.

**Routes**
- A bundle can wait at its source, but a relay has to start sending before the contact that brought
  the bundle ends, unless it's declared as storing. A ground station doesn't store by itself.
- A route reserves nothing, so two bundles may be given the same part of a contact.
- A route may not have the fewest hops. It may even leave a relay that doesn't store and come back,
  to wait there for a later contact.
- The marked call uses predictions for a gain of even a microsecond, and maybe not the fewest.

**CSV**
- No cell may hold both a line break and as many commas as the header has between its columns, or
  more, even if it's quoted properly. That's how two stray quotes, such as ditto marks, hide a row.
- Within that limit, even a column's name may have a line break. So a stray quote in the header can
  still, rarely, turn rows into column names with no warning.

**Your program**
- It can be released with `must terminate` or `must not panic`, but `must not panic` refuses the two
  CSV calls. Under it, make each contact with `Contact(a, b, start, end, bytes)`.
- Use `stet build` for a large log. That build loads 230,000 entries, predicts and routes in about
  0.2 s. Under `stet run` or in a test, loading takes about 40 s, and four times as long for twice
  as many.
- Each marked call works through the whole log again. `passes_ahead` and `days_ahead` have no limit,
  and memory grows with them.

## What's proved
These hold for any network and any options. The exact claims are on the calls in contacts.stet.

- `patterns` lists every steady pair, or with one ground station every steady series that hasn't
  lapsed, and nothing else. Passes, runs and periods are as described above.
- `inferred_contacts` lists just the predictions that are due from those patterns, with their pair's
  caps, in time order. It leaves out any that would start before the pair's last pass ends, or would
  overlap a confirmed contact or another prediction of the pair.
- `route` uses only confirmed contacts. `route_with_inferred` also uses those predictions, labels
  each hop truly, and uses one only if confirmed contacts alone would arrive later, or not at all.
- A route leads from the source to the destination, and no hop starts before the bundle was created.
  Each hop fits in its contact's time and volume, no node sends the bundle before it has all of it,
  and only a storing relay waits past the end of the contact that brought it.
- If any such route exists, the call returns one, none arrives sooner, and it never comes back to a
  storing node that it has left.
- A contact or a declaration that's added goes in its own list and no other, and none is lost.
  Declared nodes are listed once each, in the order they were first declared. A call that fails adds
  nothing, even for the good rows of a CSV text.
- Declaring a ground station changes nothing that `route` returns, and no pattern or prediction of a
  pair without it.
- Forgetting takes out just the entries that ended by the moment, says how many, and keeps the rest
  in order. It changes no confirmed contact, no declaration and nothing that `route` returns.
- `cap_records` lists one record for each pair that has had an entry forgotten or a record given,
  with the smallest volume and the shortest duration among those. Giving one changes no other list.
- Two networks that list the same entries, records, confirmed contacts and ground stations have the
  same patterns and predictions. Their order is only tested.
- `patterns`, `inferred_contacts`, both route calls and `forget_ended_by` always end, and never
  panic. Nothing is proved of their time or memory.

## What's only tested
- CSV is read correctly, bad rows are refused, stray quotes below the header hide none, and reading
  doesn't panic. The proofs start from the contacts that were read.
- The options have those defaults, and a bundle that's created at its destination gets no hops.
- `patterns` lists each pattern once, by its pair's first entry in the log. Predictions that start
  together come in that order too, and records in the order that NOTES.md gives.
- A rebuilt network gives the same answers in the same order, and the same routes.
- Predictions keep up with a period that shrinks by 30 s over a year, and the amounts of log under
  Limits are enough with the default options.
- The examples here run as shown and can be released, as can a program with a `must` line, within
  the limit above. The ban refuses both marked calls, and allows declaring, forgetting and records.
- A year of log, 200,000 contacts of each kind or a route of 50,000 hops takes seconds at most, and
  forgotten entries no longer slow the marked calls.

Patterns, predictions and routes are also compared with slow models, in tests/. NOTES.md has the
finer rules, and RELEASING.md has what to know before you change the package.
