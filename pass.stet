// Joins a pair's log entries into passes. A history is all of one pair's entries, in any order.

import ./contact { Contact }

pub type Dropout = Duration where it >= 0s

// One log entry, or several that overlap or have only dropouts between them.
pub data Pass { start: Moment, end: Moment } where start < end

// Halfway from the start to the end, rounded down to a microsecond.
pub fn Pass.middle(self) -> Moment { @start + (@end - @start) / 2 }

// Returns the passes in order. Entries that overlap are one pass, as when both nodes log it. So are
// those with no more than a dropout between them.
pub fn merge_entries(history: [Contact], longest_dropout: Dropout) -> List<Pass> {
  claim result.map(pass => pass.start) == logged_starts(history, longest_dropout)
  claim result.map(pass => pass.end) == logged_ends(history, longest_dropout)
  claim every seen in history { result.last() is some(latest) and seen.end <= latest.end }

  // No dropout splits a pass: each entry is inside one, and any two are further apart than that.
  claim every seen in history {
    any pass in result { pass.start <= seen.start and seen.end <= pass.end }
  }

  claim are_separate(result, longest_dropout)

  spans = history.map(seen => (seen.start, seen.end)).sorted()
  var passes = List<Pass>()
  for at, (start, end) in spans {
    invariant passes.is_empty() == (at == 0)
    invariant are_separate(passes, longest_dropout)
    invariant if passes.last() is some(latest) {
      (every i in 0..at { spans[i].1 <= latest.end })
        and any i in 0..at { spans[i].1 == latest.end }
    }

    invariant every i in 0..at {
      any pass in passes { pass.start <= spans[i].0 and spans[i].1 <= pass.end }
    }

    invariant every pass in passes {
      starts_a_pass(history, longest_dropout, pass.start)
        and any i in 0..at { spans[i].0 == pass.start }
    }

    invariant every i in 0..passes.size - 1 { ends_a_pass(history, longest_dropout, passes[i].end) }
    invariant every i in 0..at {
      if starts_a_pass(history, longest_dropout, spans[i].0) {
        any pass in passes { pass.start == spans[i].0 }
      }
    }

    invariant every i in 0..at {
      if ends_a_pass(history, longest_dropout, spans[i].1) {
        any pass in passes { pass.end == spans[i].1 }
      }
    }

    if edit passes.last() is some(latest) and start - latest.end <= longest_dropout {
      latest.end = max(latest.end, end)
    } else {
      passes.push(Pass { start, end })
    }
  }

  proof only_one_list_of_starts(passes.map(pass => pass.start), history, longest_dropout)
  proof only_one_list_of_ends(passes.map(pass => pass.end), history, longest_dropout)
  passes
}

// Whether a pass of the history's pair starts at this time. An entry that starts during an earlier
// one, or within the longest dropout of its end, belongs to that one's pass.
pub spec fn starts_a_pass(history: [Contact], longest_dropout: Dropout, time: Moment) -> Bool {
  (any seen in history { seen.start == time })
    and not any seen in history { seen.start < time and time - seen.end <= longest_dropout }
}

// Whether a pass of the history's pair ends at this time, with no entry to carry it on.
spec fn ends_a_pass(history: [Contact], longest_dropout: Dropout, time: Moment) -> Bool {
  (any seen in history { seen.end == time })
    and not any seen in history { time < seen.end and seen.start - time <= longest_dropout }
}

pub spec fn are_rising(times: [Moment]) -> Bool {
  every j in 0..times.size {
    every i in 0..j { times[i] < times[j] }
  }
}

// Each of these times once, from first to last. Calling `sorted` here would stop an importer's
// release. See RELEASING.md.
spec fn in_rising_order(times: [Moment]) -> [Moment] {
  claim are_rising(result)
  claim every time: Moment { result.has(time) == times.has(time) }

  last = times.last() else return []
  rest = in_rising_order(times[..times.size - 1])
  rest.filter(time => time < last) + [last] + rest.filter(time => time > last)
}

// When each of the history's passes started, from first to last.
pub spec fn logged_starts(history: [Contact], longest_dropout: Dropout) -> [Moment] {
  claim are_rising(result)
  claim every time: Moment {
    result.has(time) == starts_a_pass(history, longest_dropout, time)
  }

  in_rising_order(
    history.map(seen => seen.start).filter(time => starts_a_pass(history, longest_dropout, time))
  )
}

// When each of the history's passes ended, from first to last.
pub spec fn logged_ends(history: [Contact], longest_dropout: Dropout) -> [Moment] {
  claim are_rising(result)
  claim every time: Moment {
    result.has(time) == ends_a_pass(history, longest_dropout, time)
  }

  in_rising_order(
    history.map(seen => seen.end).filter(time => ends_a_pass(history, longest_dropout, time))
  )
}

spec fn are_separate(passes: [Pass], longest_dropout: Dropout) -> Bool {
  every j in 0..passes.size {
    every i in 0..j { passes[j].start - passes[i].end > longest_dropout }
  }
}

proof fn only_one_list_of_starts(starts: [Moment], history: [Contact], longest_dropout: Dropout) {
  require are_rising(starts)
  require every time: Moment {
    starts.has(time) == starts_a_pass(history, longest_dropout, time)
  }

  claim starts == logged_starts(history, longest_dropout)

  same_members_sorted(starts, logged_starts(history, longest_dropout), (a, b) => a < b)
}

proof fn only_one_list_of_ends(ends: [Moment], history: [Contact], longest_dropout: Dropout) {
  require are_rising(ends)
  require every time: Moment {
    ends.has(time) == ends_a_pass(history, longest_dropout, time)
  }

  claim ends == logged_ends(history, longest_dropout)

  same_members_sorted(ends, logged_ends(history, longest_dropout), (a, b) => a < b)
}

// The order of a history doesn't matter, and nor do repeats.
pub proof fn same_entries_same_passes(one: [Contact], other: [Contact], longest_dropout: Dropout) {
  require every seen in one { other.has(seen) }
  require every seen in other { one.has(seen) }
  claim logged_starts(one, longest_dropout) == logged_starts(other, longest_dropout)
    and logged_ends(one, longest_dropout) == logged_ends(other, longest_dropout)

  only_one_list_of_starts(logged_starts(one, longest_dropout), other, longest_dropout)
  only_one_list_of_ends(logged_ends(one, longest_dropout), other, longest_dropout)
}
