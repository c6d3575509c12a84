// A program that uses the package. It keeps a year of a machine's status, with an item for each
// second, asks about its outages, and finds out when it was down with nobody on shift.
import runlist { Match, RunList }

const minute = 60
const hour = 60 * minute
const day = 24 * hour
const year = 365 * day

type Status = up | down

// Somebody is on shift from 08:00 to 16:00 each day.
fn staffed_seconds() -> RunList<Bool> {
  var staffed = RunList.filled(year, false)
  for midnight in 0..year by day {
    staffed.fill(midnight + 8 * hour, midnight + 16 * hour, true)
  }

  staffed
}

fn is_down(status: Status) -> Bool { status is :down }

fn described(outage: Match?) -> Text {
  found = outage else return "none"
  "{found.length() / hour} hours on day {found.start / day}"
}

fn report_outages(history: RunList<Status>) {
  for total in history.totals(0, year) {
    Console.print("Hours {total.value}: {total.count / hour}")
  }

  (february, march) = (31 * day, 59 * day)
  Console.print("Hours down in February: {history.count(february, march, is_down) / hour}")
  Console.print("Next outage from March: {described(history.first_match(march, year, is_down))}")
  Console.print("Last outage: {described(history.last_match(0, year, is_down))}")
  Console.print("Longest outage: {described(history.longest_match(0, year, is_down))}")
  for outage in history.all_matches(0, year, is_down, min_length: 8 * hour) {
    Console.print("Down for a whole shift or more: {described(outage)}")
  }
}

fn main() {
  var history = RunList.filled(year, Status.up)
  history.fill(40 * day + 14 * hour, 41 * day + 9 * hour, :down)
  history.fill(200 * day, 200 * day + 2 * hour, :down)

  // The sensor flickers twice, once in the middle of an outage.
  history.set(41 * day, :up)
  history.fill(90 * day, 90 * day + 3, :down)
  Console.print("Recorded: {history.size().with_commas()} seconds in {history.run_count()} runs")

  history.absorb_short_runs(minute)
  Console.print("Without flickers: {history}")

  if history.longest_run() is some(span) {
    Console.print("Longest stretch: {span.value} from day {span.start / day} to {span.end / day}")
  }

  report_outages(history)

  unattended = history.zip(staffed_seconds(), (status, staffed) => status is :down and not staffed)
  for run in unattended.runs() {
    if run.value {
      Console.print("Down with nobody on shift for {run.count / hour} hours")
    }
  }
}
