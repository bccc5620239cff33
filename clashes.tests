import ./helpers { contact_between, contacts_from }

test "confirmed contacts may be in any order, and one may lie inside another" {
  confirmed = [(5100, 6000), (2010, 2020), (1050, 3001), (1200, 1300), (-500, 0)].map(
    ((start, end)) => contact_between("ground", "sat", start, end)
  )

  predictions = contacts_from([0, 1000, 2000, 3000, 4000, 5000, 6000])
  expect clear_of(predictions, confirmed) == contacts_from([0, 4000, 5000, 6000])
}
