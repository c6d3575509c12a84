// A program that uses the package. It keeps a year of a machine's status, with an item for each
// second, and finds out when the machine was down with nobody on shift.
import runlist { RunList }

const minute = 60
const hour = 60 * minute
const day = 24 * hour
const year = 365 * day

type Status = up | down

// Somebody is on shift from 08:00 to 16:00 each day.
fn staffed_seconds() -> RunList<Bool> {
  var staffed = RunList.filled(year, false)
  for midnight in 0..year by day {
    staffed.fill(midnight + 8 * hour, midnight + 16 * hour, true)
  }

  staffed
}

fn main() {
  var history = RunList.filled(year, Status.up)
  history.fill(40 * day + 14 * hour, 41 * day + 9 * hour, :down)
  history.fill(200 * day, 200 * day + 2 * hour, :down)

  // The sensor flickers twice, once in the middle of an outage.
  history.set(41 * day, :up)
  history.fill(90 * day, 90 * day + 3, :down)
  Console.print("Recorded: {history.size().with_commas()} seconds in {history.run_count()} runs")

  history.absorb_short_runs(minute)
  Console.print("Without flickers: {history}")

  if history.longest_run() is some(span) {
    Console.print("Longest stretch: {span.value} from day {span.start / day} to {span.end / day}")
  }

  unattended = history.zip(staffed_seconds(), (status, staffed) => status is :down and not staffed)
  for run in unattended.runs() {
    if run.value {
      Console.print("Down with nobody on shift for {run.count / hour} hours")
    }
  }
}
