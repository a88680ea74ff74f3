import system { FakeLog, FakeStdout }

test "the demo prints the cascade and each starting set" {
  var stdout = FakeStdout.new()
  code = with Console = edit stdout, Log = FakeLog.new() { main() }
  expect code == 0
  expect stdout.out.utf8_lossy().lines() == [
    "If platform moves first:",
    "  round 0: platform",
    "  round 1: api",
    "  round 2: web",
    "  round 3: mobile",
    "  api was tipped by platform",
    "  billing fell short by 3",
    "  data fell short by 2",
    "  mobile was tipped by web",
    "  security fell short by 9",
    "  web was tipped by api",
    "To move billing, data, mobile, start with billing and platform.",
    "Of the volunteers, it takes platform and security.",
    "With them, mobile would be late.",
    "To be on time, it takes platform, security, web.",
  ]
}
