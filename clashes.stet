// Leaves out predictions that clash with a confirmed contact, since the operator knows better.

import ./contact { Contact, are_apart, are_in_start_order }

// Returns the predictions that overlap no confirmed contact. All are of one pair, and the
// predictions are in time order, so one sweep through both lists is enough.
pub fn clear_of(predictions: [Contact], confirmed: [Contact]) -> List<Contact> {
  proved require every predicted in predictions {
    every promised in confirmed { predicted.pair == promised.pair }
  }

  proved require are_in_start_order(predictions)
  claim every predicted: Contact {
    result.has(predicted)
      == (predictions.has(predicted)
        and not confirmed.any(promised => predicted.overlaps(promised)))
  }

  claim if are_apart(predictions) { are_apart(result) }

  by_start = confirmed.sorted_by(promised => promised.start)
  var clear = List<Contact>(), next = 0
  for at, predicted in predictions {
    invariant every over in by_start[..next] { at > 0 and over.end <= predictions[at - 1].start }

    while next < by_start.size and by_start[next].end <= predicted.start { next += 1 }

    // Of the contacts that aren't over, this one starts first. If it's clear, they all are.
    if next == by_start.size or not predicted.overlaps(by_start[next]) { clear.push(predicted) }
  }

  clear
}
