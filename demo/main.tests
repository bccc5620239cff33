import system { FakeLog, FakeStdout }

test "the demo finds a sooner route once it allows inferred contacts" {
  var stdout = FakeStdout.new()
  code = with Console = edit stdout, Log = FakeLog.new() { main() }
  expect code == 0
  expect stdout.out.utf8_lossy() == """
    Steady pairs:
      sat-1 and svalbard, every 5700s
      sat-1 and sat-2, every 5700s
    Next passes:
      2027-01-07T06:20:00.000Z sat-1 and svalbard, 5400000 bytes in 540s
      2027-01-07T06:24:00.000Z sat-1 and sat-2, 1800000 bytes in 600s
    Confirmed contacts only: arrives at 2027-01-07T11:12:30.000Z
      2027-01-07T11:05:00.000Z svalbard to sat-1 (confirmed)
      2027-01-07T11:12:00.000Z sat-1 to nairobi (confirmed)
    With inferred contacts: arrives at 2027-01-07T06:30:30.000Z
      2027-01-07T06:20:00.000Z svalbard to sat-1 (inferred)
      2027-01-07T06:24:00.000Z sat-1 to sat-2 (inferred)
      2027-01-07T06:30:00.000Z sat-2 to nairobi (confirmed)

    """
}
