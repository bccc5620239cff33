test "no moment comes before the first, or after the last" {
  expect Moment.checked_from_micros(first_moment.micros() - 1) is none
  expect Moment.checked_from_micros(last_moment.micros() + 1) is none
}
