import system { FakeLog, FakeStdout }

test "the oven heats through every change, except while it has no thermometer or needs a reset" {
  var stdout = FakeStdout.new()
  code = with Console = edit stdout, Log = FakeLog.new() { main() }
  expect code == 0
  expect stdout.out.utf8_lossy().lines().filter(line => line.starts_with("  ")) == [
    "  door 1, temperature 180, heater 1, fault lamp 0",
    "  door 1, temperature 180, heater 1, fault lamp 0",
    "  door 1, temperature invalid, heater 0, fault lamp 1",
    "  output 0 of module 30 is driven by both address 64 and address 65",
    "  door 1, temperature 175, heater 1, fault lamp 0",
    "  door 1, temperature 175, heater 0, fault lamp 1",
    "  the relays' status is waiting",
    "  door 1, temperature 175, heater 1, fault lamp 0",
    "  heater 0, fault lamp 1",
    "  door 1, temperature 175, heater 0, fault lamp 1",
    "  the relays' status is timed_out",
    "  door 1, temperature 175, heater 0, fault lamp 1",
    "  the relays' status is waiting",
    "  door 1, temperature 175, heater 1, fault lamp 0",
  ]
}
