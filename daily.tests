import ./helpers { at_second, caps_over, contacts_from, last_second }
import ./periods { Run }

const day = 86_400

fn next_daily(history: [Contact], days_ahead: Size) -> List<Contact> {
  daily_predictions(history, caps_over(history), Inference { days_ahead })
}

// Returns the four latest passes of a series whose next one is due to start at this time.
fn series_due(start: Int, period: Int) -> List<Contact> {
  contacts_from([1, 2, 3, 4].map(n => start - n * period))
}

test "a daily prediction starts half the shortest duration, rounded down, before its middle" {
  brief = Contact("ground", "sat", at_second(-9 * day), at_second(-9 * day) + 3us, 7)
  [next] = next_daily(series_due(0, day) + [brief], 1) else panic("there's one series")
  expect next.start == at_second(50) - 1us and next.end == at_second(50) + 2us and next.volume == 7
}

test "two daily predictions that overlap are both left out, but not two that touch" {
  apart = each(-100, -99, 0, 99, 100)
  history = series_due(0, day) + series_due(apart, day - 1200)
  expected = if apart.abs() == 100 { contacts_from([0, apart].sorted()) } else { [] }
  expect next_daily(history, 1) == expected
}

test "a daily prediction that's left out for one overlap still rules out another" {
  series = Series {
    last_start: at_second(-day),
    last_middle: at_second(50 - day),
    run: Run { passes: 4, period: 24h },
  }

  dues = [0, 90, 180].map(start => Due { series, start: at_second(start) })
  history = contacts_from([-day])
  limits = limits_of(history, caps_over(history)) else panic("the history isn't empty")
  expect lone_predictions([dues[0], dues[2]], limits) == contacts_from([0, 180])
  expect lone_predictions(dues, limits) == []
}

test "daily predictions stop at the end of time, however many are asked for" {
  (room, count) = each((100, 2), (99, 1), (-1, 1))
  first = last_second - day - room
  expect next_daily(series_due(first, day), 1 << 56) == contacts_from([first, first + day][..count])
}

test "a daily prediction that runs past the end of time still rules out one that it overlaps" {
  (early, count) = each((149, 0), (150, 1))
  history = series_due(last_second - 50, day) + series_due(last_second - early, day - 1200)
  expect next_daily(history, 1) == contacts_from([last_second - early][..count])
}
