import system { FakeLog, FakeStdout }

test "the demo reports on the hall" {
  var stdout = FakeStdout.new()
  code = with Console = edit stdout, Log = FakeLog.new() { main() }
  expect code == 0
  expect stdout.out.utf8_lossy().lines() == [
    "28 bay-hours are booked, and 4 are free",
    "88% covered",
    "  21 with 1 booking",
    "  6 with 2 bookings",
    "  1 with 3 bookings",
    "Canceling choir would free 9",
    "Canceling chess would free 7",
    "Canceling yoga would free 5",
    "Canceling quiz would free 0",
    "Bay 2 is free at 15:00",
    "Clashes:",
    "  11:00 to 12:00 in bays 1 to 3: choir, yoga",
    "  12:00 to 13:00 in bay 1: chess, yoga",
    "  13:00 to 14:00 in bay 1: chess, yoga, quiz",
    "  13:00 to 14:00 in bay 2: yoga, quiz",
    "  14:00 to 15:00 in bay 1: chess, yoga",
    "Free:",
    "  15:00 to 17:00 in bays 2 to 3",
  ]
}
