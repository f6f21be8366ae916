import system { FakeLog, FakeStdout }

test "the watchdog stays locked, and only moves to a host that can take it" {
  var stdout = FakeStdout.new()
  code = with Console = edit stdout, Log = FakeLog.new() { main() }
  expect code == 0
  expect stdout.out.utf8_lossy().lines() == [
    "enable with no timeout: the write contains a forbidden value",
    "enable for 90 s, and lock: 0x01005a03, triggering control.enable",
    "try to turn it off: 0x03",
    "kick: 0x00, triggering kick.now",
    "read the status: 0x00000301",
    "read it again: 0x00000001",
    "acknowledge: 0x00, triggering status.expired",
    "move to a host that allows 60 s: control.seconds can't hold its saved value in this layout",
    "move to a host that allows 255 s: 0x01005a03",
  ]
}
