import system { FakeStdout }

test "the demo drops the flickers, and finds both unattended outages" {
  var stdout = FakeStdout.new()
  with Console = edit stdout { main() }
  expect stdout.out.utf8_lossy().lines() == [
    "Recorded: 31,536,000 seconds in 9 runs",
    "Without flickers: [up x 3506400, down x 68400, up x 13705200, down x 7200, up x 14248800]",
    "Longest stretch: up from day 200 to 365",
    "Hours up: 8739",
    "Hours down: 21",
    "Hours down in February: 19",
    "Next outage from March: 2 hours on day 200",
    "Last outage: 2 hours on day 200",
    "Longest outage: 19 hours on day 40",
    "Down for a whole shift or more: 19 hours on day 40",
    "Down with nobody on shift for 16 hours",
    "Down with nobody on shift for 2 hours",
  ]
}
