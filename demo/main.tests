import system { FakeLog, FakeStdout }

test "each payment is booked at most once" {
  var stdout = FakeStdout.new()
  code = with Console = edit stdout, Log = FakeLog.new() { main() }
  expect code == 0
  expect stdout.out.utf8_lossy().lines() == [
    "till 7, receipt 1: booked",
    "till 7, receipt 1: dropped as a duplicate",
    "till 7, receipt 3: booked",
    "till 7, receipt 2: booked",
    "till 9, receipt 801: booked",
    "till 9, receipt 803: booked",
    "till 9, receipt 802: too old to tell, so set aside to check against the books",
    "till 7, receipt 3: dropped as a duplicate",
    "3090 cents booked",
  ]
}
