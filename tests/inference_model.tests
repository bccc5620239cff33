// Compares predictions with a slow model, on logs that mix steady passes with stray ones.

import contacts { Contact, Inference, Network }

type Jitter = Int where 0 <= it <= 3
type Length = Int where 1 <= it <= 60
type Second = Int where 0 <= it <= 700

// Every pass is between "sat" and either "ground" or "relay".
type Pass { is_relay: Bool, start: Second, length: Length, volume: u8 }

fn contact_for(is_relay: Bool, start: Moment, length: Int, volume: Int) -> Contact {
  Contact(if is_relay { "relay" } else { "ground" }, "sat", start, start + length * 1s, volume)
}

// Returns the next three passes, with the default steadiness.
fn model(log: [Pass], is_relay: Bool) -> List<Contact> {
  own = log.filter(pass => pass.is_relay == is_relay)
  var starts = List<Int>()
  for second in 0..=700 {
    continues = own.any(pass => pass.start < second <= pass.start + pass.length)
    if own.any(pass => pass.start == second) and not continues { starts.push(second) }
  }

  while starts.size >= 4 and not is_steady(starts) { _ = starts.remove(0) }
  if starts.size < 4 { return [] }

  last = starts[starts.size - 1]
  period = (last - starts[0]) * 1s / (starts.size - 1)
  length = own.map(pass => Int(pass.length)).sorted()[0]
  volume = own.map(pass => pass.volume).sorted()[0]
  [1, 2, 3]
    .map(n => contact_for(is_relay, Moment.from_seconds(last) + period * n, length, volume))
    .filter(next => own.all(pass => next.start >= Moment.from_seconds(pass.start + pass.length)))
}

fn is_steady(starts: [Int]) -> Bool {
  gaps = List.filled_by(starts.size - 1, at => starts[at + 1] - starts[at])
  gaps.all(a => gaps.all(b => (a - b) * 100 <= 2 * b))
}

test "predictions match the model" (regular: [(Jitter, Length, u8); 6], strays: [Pass?; 3]) {
  var log = strays.filter_map(stray => stray)
  for n, (jitter, length, volume) in regular {
    log.push(Pass { is_relay: false, start: 600 - n * 100 + jitter, length, volume })
  }

  var network = Network()
  for pass in log {
    start = Moment.from_seconds(pass.start)
    network.observe(contact_for(pass.is_relay, start, pass.length, pass.volume))
  }

  expected = model(log, false) + model(log, true)
  expect network.inferred_contacts(Inference { passes_ahead: 3 }) == expected
}
