// Claims about the package as an importer calls it. Nothing here is part of an importer's program.
//
// Generic code is only proved for the types that it's used with. So this file makes every call on a
// list of records that own memory, which has all of the package's claims proved for those too.
import ./runlist { Count, Match, Run, RunList, run_end, run_start, verdicts }

pub data Format { font: Text, points: Int, is_bold: Bool }

pub type Sheet = RunList<Format>

pub fn making_a_list_returns(items: [Format], runs: [Run<Format>], value: Format, count: Count) {
  claim never panics except ["deep recursion"]
  claim terminates

  _ = Sheet.new()
  _ = Sheet.filled(count, value)
  _ = Sheet.of(items)
  _ = Sheet.of_runs(runs) catch _ { return }
}

pub fn reading_a_list_returns(list: Sheet, other: Sheet, start: Int, end: Int) {
  claim never panics except ["deep recursion"]
  claim terminates

  _ = (list.size(), list.is_empty(), list.run_count(), list == other)
  _ = (list.get(start), list.run_at(start), list.longest_run())
  _ = (list.runs(), list.to_list())
  if 0 <= start <= end <= list.size() { _ = list.slice(start, end) }
}

pub fn mapping_and_zipping_return(list: Sheet, other: Sheet) {
  claim never panics except ["deep recursion"]
  claim terminates

  _ = list.map(format => Format { ..format, is_bold: false })
  if list.size() == other.size() {
    _ = list.zip(other, (own, theirs) => Format { ..own, font: theirs.font })
  }
}

pub data NoFont {}

fn is_large(format: Format) -> Bool {
  if format.font.is_empty() { fail NoFont {} }
  format.points > 12
}

// These tests may fail, where those of the demo and the benchmarks can't.
pub fn asking_a_question_returns(list: Sheet, start: Int, end: Int, min_length: Int) fails NoFont {
  proved require 0 <= start <= end <= list.size()
  claim never panics
  claim terminates

  _ = list.totals(start, end)
  _ = list.count(start, end, is_large)
  _ = list.all_matches(start, end, is_large, min_length)
  _ = list.first_match(start, end, is_large, min_length)
  _ = list.last_match(start, end, is_large, min_length)
  _ = list.longest_match(start, end, is_large)
}

fn is_bold(format: Format) -> Bool { format.is_bold }

// This says that "none" can be trusted, without relying on how a match is defined. If a range has a
// row of passing items, then every search for that many finds some.
pub fn no_row_is_missed(list: Sheet, start: Int, end: Int, row: Match) -> Bool {
  proved require 0 <= start <= row.start < row.end <= end <= list.size()
  proved require every at in row.start..row.end { list.items()[at].is_bold }
  claim result

  spec passes = verdicts(list.items(), is_bold)
  spec whole = Match {
    start: max(run_start(passes, row.start), start),
    end: min(run_end(passes, row.start), end),
  }

  prove whole.start <= row.start and row.end <= whole.end
  prove whole.is_match(passes, start, end, row.length()) and whole.is_match(passes, start, end, 1)

  all = list.all_matches(start, end, is_bold, row.length())
  prove all.has(whole)
  all.any(found => found.start <= row.start and row.end <= found.end)
    and list.first_match(start, end, is_bold, row.length()) is some(first)
    and first.start <= row.start
    and list.last_match(start, end, is_bold, row.length()) is some(last)
    and row.end <= last.end
    and list.longest_match(start, end, is_bold) is some(longest)
    and longest.length() >= row.length()
}

pub type Edit =
  | splice(Int, Int, Sheet)
  | insert(Int, Format, Count)
  | push(Format, Count)
  | append(Sheet)
  | fill(Int, Int, Format)
  | set(Int, Format)
  | remove_range(Int, Int)
  | remove(Int)
  | absorb_run_at(Int)
  | absorb_short_runs(Int)
  | absorb_short_runs_in(Int, Int, Int)

// An edit is valid if it lies inside the list, and an Int can count the items afterward.
pub spec fn Edit.is_valid(self, size: Int) -> Bool {
  room = Int.max_value() - size
  match self {
    :splice(start, end, other) => 0 <= start <= end <= size and other.size() <= room + end - start
    :insert(at, _, count) => 0 <= at <= size and count <= room
    :push(_, count) => count <= room
    :append(other) => other.size() <= room
    :fill(start, end, _) | :remove_range(start, end) | :absorb_short_runs_in(start, end, _) =>
      0 <= start <= end <= size
    :set(at, _) | :remove(at) | :absorb_run_at(at) => 0 <= at < size
    :absorb_short_runs(_) => true
  }
}

pub fn a_valid_edit_returns(edit list: Sheet, change: Edit) {
  proved require change.is_valid(list.size())
  claim never panics except ["deep recursion"]
  claim terminates

  match change {
    :splice(start, end, other) => list.splice(start, end, other)
    :insert(at, value, count) => list.insert(at, value, count)
    :push(value, count) => list.push(value, count)
    :append(other) => list.append(other)
    :fill(start, end, value) => list.fill(start, end, value)
    :set(at, value) => list.set(at, value)
    :remove_range(start, end) => list.remove_range(start, end)
    :remove(at) => list.remove(at)
    :absorb_run_at(at) => list.absorb_run_at(at)
    :absorb_short_runs(min_count) => list.absorb_short_runs(min_count)
    :absorb_short_runs_in(start, end, min_count) => list.absorb_short_runs_in(start, end, min_count)
  }
}
