# contacts

A Stet package for small delay-tolerant radio networks. It reads a log of past contacts, finds the
pairs of nodes that meet with a steady period, predicts their next passes, and plans routes for
bundles. Routes use only confirmed contacts, unless you make a call that's marked as weaker.

## Using it
Add it to your project with `stet add DIR dtn/contacts`, where DIR is this folder.

```stet
import dtn/contacts { Bundle, Network }
import time

const log = """
  node_a,node_b,start,end,bytes
  ground,sat,2027-01-07T00:00:00Z,2027-01-07T00:10:00Z,6000000
  ground,sat,2027-01-07T01:35:00Z,2027-01-07T01:44:00Z,5400000
  ground,sat,2027-01-07T03:10:00Z,2027-01-07T03:20:00Z,6200000
  ground,sat,2027-01-07T04:45:00Z,2027-01-07T04:55:00Z,5900000
  """

const schedule = """
  node_a,node_b,start,end,bytes
  ground,sat,2027-01-07T11:05:00Z,2027-01-07T11:15:00Z,6000000
  """

fn main() {
  var network = Network()
  network.observe_csv(log)
  network.confirm_csv(schedule)

  created = time.parse("2027-01-07T06:00:00Z") else panic("that's a valid time")
  bundle = Bundle { source: "ground", destination: "sat", created, size: 300_000 }
  if network.route(bundle) is some(route) {
    Console.print("{route.arrival}")  // 2027-01-07T11:05:30.000Z
  }
}
```

With `route_with_inferred` in place of `route`, the bundle takes a predicted pass and arrives at
06:20:30. demo/main.stet is a longer example, with a crosslink. Build it with
`stet build demo/main.stet -o tmp/demo`, and run tmp/demo.

| Call on a `Network` | What it does |
|-|-|
| `observe(contact)`, `observe_csv(text)` | Logs passes that were seen, in any order. Make a contact with `Contact(a, b, start, end, bytes)`. |
| `confirm(contact)`, `confirm_csv(text)` | Records contacts that an operator has confirmed. |
| `forget_ended_by(moment)` | Forgets each log entry that ended at or before the moment, and returns how many. It never fails. |
| `cap_records()` | Lists a `CapRecord` for each pair that has had entries forgotten, with their smallest volume and shortest duration. Pairs come in the order they first got one. |
| `add_cap_record(a, b, volume, duration)` | Gives a pair a record, which counts like a forgotten entry and never raises a cap. It refuses what `Contact` would. |
| `declare_storing(name)` | Declares that a node stores bundles. It fails if the name is empty. |
| `declare_ground_station(name)` | Declares that a node is a ground station. It fails if the name is empty. |
| `observed_contacts()`, `confirmed_contacts()`, `storing_nodes()`, `ground_stations()` | Lists what was added, and hasn't been forgotten. |
| `patterns(steadiness)` | Lists the steady pairs and their periods. A pair with one ground station has a pattern for each daily series. |
| `route(bundle)` | Returns the route over confirmed contacts that arrives soonest, or none. |
| `inferred_contacts(inference)` | **Marked.** Lists the predicted passes, in time order. |
| `route_with_inferred(bundle, inference)` | **Marked.** Like `route`, over both kinds. Each hop's `basis` is `:confirmed` or `:inferred`. |

To ban both marked calls from your program, put this in its package.stet:

    limits src/main.stet
      nobody may use other opt-outs

A program that begins with `must terminate` or `must not panic` can be released, with one limit:
`must not panic` refuses `observe_csv` and `confirm_csv`, so add contacts one by one under it.

**CSV.** Columns are found by name, and others are ignored. Times are in RFC 3339. A bad row fails
with its line and the reason, and then nothing is added. **No cell may hold both a line break and as
many commas as the header has between its columns, or more**, even if it's quoted properly, since
that's how two stray quotes, such as ditto marks, hide a row. Other cells may have several lines,
so a stray quote in the header itself can still, rarely, turn rows into column names.

**Predictions.** A pair is steady if its latest passes are evenly spaced. Its predictions go on from
the last one, with the smallest volume and the shortest duration ever logged for it. Its period is
the mean of the steady run's latest 24 gaps, so that it keeps up with a decaying orbit. The options
can be left out.

| Option | Default | Meaning |
|-|-|-|
| `Steadiness.min_passes` | 4 | How many of the latest passes have to be evenly spaced. It's at least 3. |
| `Steadiness.tolerance_percent` | 2 | How much longer their longest gap may be than their shortest. |
| `Steadiness.longest_dropout` | 10 s | The longest break in the log that's still inside one pass. It can't be negative. |
| `Inference.steadiness` | the above | Which pairs are predicted. |
| `Inference.passes_ahead` | 48 | How many periods after its last logged pass a pair is predicted for. It has no limit, and memory grows with it. |
| `Inference.days_ahead` | 3 | The same for each daily series, in place of `passes_ahead`, if a pair has exactly one ground station. It may be 0. |

**Dropouts.** An entry that starts no more than `longest_dropout` after its pair's pass so far has
ended is part of that pass, for daily series too. That's the whole rule, so **a longer break still
splits a pass**, which stops its pair's predictions or, if the breaks are regular, gives a false
period. And real passes that are no further apart than the option are taken for one. Each entry
still counts by itself for the caps and for forgetting, so a short piece shortens every prediction.

**Ground stations.** A station sees a low satellite for a few orbits and then not for hours, so its
passes have no single period. Declare it, and they're predicted from one day to the next:

```stet
import dtn/contacts { Inference, Network }

const log = """
  node_a,node_b,start,end,bytes
  north,sat,2027-01-01T10:00:00Z,2027-01-01T10:10:00Z,6000000
  north,sat,2027-01-01T11:36:00Z,2027-01-01T11:46:00Z,6000000
  north,sat,2027-01-02T09:54:00Z,2027-01-02T10:04:00Z,6000000
  north,sat,2027-01-02T11:30:00Z,2027-01-02T11:40:00Z,6000000
  north,sat,2027-01-03T09:48:00Z,2027-01-03T09:58:00Z,6000000
  north,sat,2027-01-03T11:24:00Z,2027-01-03T11:34:00Z,6000000
  north,sat,2027-01-04T09:42:00Z,2027-01-04T09:52:00Z,6000000
  north,sat,2027-01-04T11:18:00Z,2027-01-04T11:28:00Z,6000000
  """

fn main() {
  var network = Network()
  network.declare_ground_station("north")
  network.observe_csv(log)
  for next in network.inferred_contacts(Inference { days_ahead: 1 }) {
    Console.print("{next.start}")  // 2027-01-05T09:36:00.000Z, and then 2027-01-05T11:12:00.000Z
  }
}
```

That applies to each pair with exactly one ground station. Each pass is linked to the one whose
middle is nearest to 23 h 45 min before its own, if that's within an hour, and those links make a
*series*. A series is judged as another pair is, on the gaps between its middles, and its
predictions are centred a whole number of periods after its latest middle. It has *lapsed*, and
gives nothing, if its first prediction would start before the pair's last logged pass ends. Two
predictions that would overlap are both left out. NOTES.md has the exact rules.

**This needs several days of log**, four by default, and **one unlogged pass restarts its series**,
which then needs as many days again. A ban on the marked calls doesn't stop you declaring a station,
and declaring one doesn't make it store.

**Forgetting.** To keep just the last month, call `network.forget_ended_by(now - 30 * 24h)` from
time to time. Confirmed contacts and declarations stay, and a ban on the marked calls doesn't stop
it. Patterns then come from the entries that remain, so keep enough of each pair's log, counting
back from its latest pass. With the default options, that's:

| Pair | For predictions to go on | For them not to move |
|-|-|-|
| With no ground station, or two | 4 passes | 25 passes |
| With exactly one | 5 days | 26 days |

For a larger `min_passes`, keep at least that many passes, or 25 hours for each of them if the pair
has one ground station. A pair with too few left has no predictions until more are logged. With
under 26 days, a series' period can change, so a series that had nearly lapsed may do so.
**Forgetting a poor pass doesn't lift its cap**: a pair keeps its smallest volume and shortest
duration even when all its entries are gone, in the record that `cap_records` lists.

**Saving and rebuilding.** To survive a restart, save all five lists, and give them to a new network
in the order they were listed. It then has the same patterns, predictions and routes. **Without the
records, its predictions may promise too much.** A ban on the marked calls stops none of this.

```stet
import dtn/contacts { Contact, Network, Node }
import json { Json }

data Entry { a: Text, b: Text, start: Moment, end: Moment, volume: Int }
data Record { a: Text, b: Text, volume: Int, micros: Int }

data Saved is Json {
  observed: List<Entry>,
  confirmed: List<Entry>,
  records: List<Record>,
  storing: List<Node>,
  stations: List<Node>,
}

fn entry_for(contact: Contact) -> Entry {
  Contact { pair, start, end, volume } = contact
  Entry { a: pair.first, b: pair.second, start, end, volume }
}

fn Entry.contact(self) -> Contact { Contact(@a, @b, @start, @end, @volume) }

fn save(network: Network) -> Text {
  json.encode(Saved {
    observed: network.observed_contacts().map(entry_for),
    confirmed: network.confirmed_contacts().map(entry_for),
    records: network.cap_records().map(record => Record {
      a: record.pair.first,
      b: record.pair.second,
      volume: record.volume,
      micros: record.duration.micros(),
    }),
    storing: network.storing_nodes(),
    stations: network.ground_stations(),
  })
}

fn rebuild(text: Str) -> Network {
  saved = json.decode<Saved>(text)
  var network = Network()
  for entry in saved.observed { network.observe(entry.contact()) }
  for entry in saved.confirmed { network.confirm(entry.contact()) }
  for one in saved.records { network.add_cap_record(one.a, one.b, one.volume, one.micros * 1us) }
  for node in saved.storing { network.declare_storing(node) }
  for node in saved.stations { network.declare_ground_station(node) }
  network
}

fn main() {
  start = Moment.epoch()
  var network = Network()
  network.observe(Contact("north", "sat", start, start + 2m, 500_000))
  for n in 1..=4 {
    network.observe(Contact("north", "sat", start + 95m * n, start + 95m * n + 10m, 6_000_000))
  }

  _ = network.forget_ended_by(start + 2m)
  restarted = rebuild(save(network))
  Console.print("{restarted.inferred_contacts()[0].volume}")  // 500000
}
```

**To drop a wrong entry, a wrong record or a cancelled contact, rebuild without it.** A wrong entry
that was already forgotten lives on in its pair's record, so drop that, or give a corrected one.

**Routes.** A contact works in both directions, at a rate of its volume over its duration. A bundle
can wait at its source, but **a relay has to start sending before the contact that brought the
bundle ends, unless you've declared that it stores**. After `network.declare_storing("sat")`, both
route calls let sat hold any bundle for any time. That's no weaker a guarantee, so a ban on the
marked calls doesn't stop it. A route reserves nothing, so two bundles may be given the same part of
a contact. `route_with_inferred` uses predictions only if they arrive sooner than confirmed contacts
alone would, even by a microsecond, and then it may not use the fewest.

**Size.** An optimized build loads 230,000 passes, predicts and routes in about 0.2 s. Each
marked call works through the whole log again, which is about 25 ms of that, and
`route_with_inferred` searches twice if the first route that it finds has a prediction. In a
development build, such as `stet run` makes, loading takes about 40 s, and four times as long for
twice as many. So use `stet build` for a large log, and keep the logs in your tests small.
Forgetting all but a month of those passes takes about 20 ms. After that, a network holds only the
remaining entries and one small record for each pair that lost any.

## What's proved
These hold for any network, and for whatever options you pass. Passes come from the entries that are
still in the log. A pair's entries are one pass just if they overlap, or are joined by breaks of no
more than `longest_dropout`. A *steady run* is the longest stretch of evenly spaced passes that ends
at the latest one.

**Predictions for a pair with no ground station, or two**
- `patterns` lists the pair if it's steady, and not otherwise. The pattern counts the passes in its
  steady run. Its period is the mean of that run's latest 24 gaps, or of all its gaps if fewer.
- The pair is predicted only if it's steady. Each prediction starts a whole number of periods, from
  1 to `passes_ahead`, after the start of the pair's last pass.

**Predictions for a pair with exactly one ground station**
- `patterns` lists every steady series that hasn't lapsed, and no other. A series' run and period
  are found as above, but from the middles of its passes.
- The pair is predicted only from those series. Each prediction is centred a whole number of
  periods, from 1 to `days_ahead`, after its series' latest middle. Two that would overlap are both
  left out.

**All predictions**
- A prediction's volume is the smallest, and its duration the shortest, of any entry that this
  network has logged for the pair, even a forgotten one, and of any record that it was given.
- No prediction starts until all of its pair's passes that are still in the log have ended.
- `inferred_contacts` lists every pass that keeps these rules and doesn't overlap a confirmed
  contact of its pair, and nothing else. They're in time order, and no two of one pair overlap.

**Routes**
- Every hop that `route` returns is on a confirmed contact. So is every hop that
  `route_with_inferred` labels as confirmed, and its other hops are on contacts that
  `inferred_contacts` lists for the same options.
- Every route is in time order. No hop starts before the bundle was created, and a relay that isn't
  declared as storing starts sending before the contact that brought the bundle ends.
- Every route leads from the source to the destination. No node sends the bundle before it has all
  of it, and each hop fits in its contact's time and volume.
- If any route keeps those rules, counting waits at storing nodes, the call returns one, and none of
  them arrives sooner. For `route` that's among the routes over confirmed contacts, and for
  `route_with_inferred`, over both kinds.
- `route_with_inferred` uses a prediction only if every route over confirmed contacts alone arrives
  later, or there's none.
- No route comes back to a storing node that it has left.

**Calls**
- `patterns`, `inferred_contacts`, `route`, `route_with_inferred` and `forget_ended_by` always end,
  and never panic.
- Adding contacts loses none, and observing never confirms one. A CSV text that fails adds nothing.
- `storing_nodes` and `ground_stations` each list exactly the nodes that were declared so, once
  each, in the order they were first declared. Only an empty name is refused.
- A declaration changes no logged or confirmed contact, and no declaration of the other kind. Adding
  contacts changes no declaration.
- Declaring a ground station changes nothing that `route` returns. Nor does it add, remove or change
  a pattern or a prediction of a pair without it.
- Forgetting takes out of the log every entry that ended by the moment, and no other, and says how
  many. The rest keep their order. If it says 0, it has changed nothing.
- Forgetting changes no confirmed contact, no declaration and nothing that `route` returns.
- `cap_records` lists one record for each pair that has had an entry forgotten or a record given,
  and no other. It has the smallest volume and the shortest duration among those.
- Giving a record changes no logged or confirmed contact and no declaration. Only an empty name, the
  same node twice, a negative volume or no length is refused, and that changes nothing.
- Two networks that list the same entries, records, confirmed contacts and ground stations have the
  same patterns and predictions. That a rebuild gives those lists, and answers in the same order
  and with the same routes, is only tested.

**Where the proofs stop**
- The proofs start from the contacts that were read. That a CSV text is read correctly, with no row
  missed, is only tested.
- The smallest volume and shortest duration are those that this `Network` has logged or been given.
  One that you rebuild without `cap_records()` knows nothing of the forgotten entries.
- Each route is judged alone, so two routes may need the same bytes of a contact.
- A route may not have the fewest hops, or the fewest predictions if it needs any. It may even leave
  a relay that doesn't store and come back over a longer contact, to wait there for a later one.
- Nothing is proved of time or memory, and a huge `passes_ahead` or `days_ahead` can use up both.
- No proof can say that a predicted pass will happen.

## What's only tested
- That CSV rows are read correctly, that bad ones are refused, that stray quotes below the header
  hide none, and that reading doesn't panic.
- That the options' defaults are those in the table.
- That `patterns` lists each pattern once, with pairs in the order of their first entries in the
  log, and a pair's series earliest latest pass first.
- That a bundle that's created at its destination gets a route with no hops.
- That predictions keep up with a period that shrinks by 30 s over a year.
- That an importer can release each example here, and a program that makes every call. Also that one
  with `must terminate` or `must not panic` can be released, within the limit above. Most of that is
  in slow/, whose scripts take over a minute each, and have to be run by hand.
- That an importer's ban refuses both marked calls, and allows storing nodes, ground stations,
  forgetting and records.
- That a rebuilt network gives the same patterns, predictions and routes, and that `cap_records`
  lists pairs in the order they first got a record.
- That the amounts of log in the table under Forgetting are enough.
- That most of a year's log is forgotten in seconds, and that the marked calls then don't work
  through what was forgotten. That its memory is given back was only measured by hand.
- That a year of passes can be handled in seconds. So can a route of 50,000 hops, and 200,000 each
  of logged, confirmed and predicted contacts, with or without storing nodes. So can a year of 100
  ground stations, and one station's 200,000 passes, spread over a year or crowded into one day.
  So can rebuilding a network with 50,000 records.

Patterns, predictions and both kinds of route are also compared with slow models, in tests/.

## What's checked at run time
The CSV reader refuses a header that lacks a needed column, and a row that isn't as wide as the
header. It relies on both when it looks up a cell, and would panic if either had been missed.
