import system { FakeLog, FakeStdout }

test "the demo tells its story" {
  var stdout = FakeStdout.new()
  code = with Console = edit stdout, Log = FakeLog.new() { main() }
  expect code == 0
  expect stdout.out.utf8_lossy().lines() == [
    "AS64496 joins: 192.0.2.1 2001:db8::6:4496:1",
    "AS4200012345 joins: 192.0.2.2 2001:db8::42:1:2345:1",
    "2001:db8::42:1:2345:1 is connection 1 of AS4200012345",
    "AS64496 leaves: 192.0.2.1 2001:db8::6:4496:1",
    "192.0.2.1 is held until 2027-04-15T08:00:00.000Z",
    "AS64500 joins after 30 days: 192.0.2.3 2001:db8::6:4500:1",
    "AS64501 joins after 90 days: 192.0.2.1 2001:db8::6:4501:1",
    "AS4200012345 is cut off: 192.0.2.2 2001:db8::42:1:2345:1",
    "AS4200012345 is reconnected: 192.0.2.2 2001:db8::42:1:2345:1",
  ]
}
