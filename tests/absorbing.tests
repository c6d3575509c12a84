// Examples of absorbing short runs, first in a whole list and then in a range. Those with NaNs are
// in missing.tests.
import runlist { RunList }
import sim
import tasks
import ./helpers { letters, partly_pushed, pushed, spelled }

fn absorbed(text: Str, min_count: Int) -> Text {
  var list = letters(text)
  list.absorb_short_runs(min_count)
  spelled(list)
}

test "a short run goes to its longer neighbor, and to the earlier on a tie" {
  expect absorbed("aaaxbb", 2) == "a4 b2"
  expect absorbed("aaxbbb", 2) == "a2 b4"
  expect absorbed("aaxbb", 2) == "a3 b2"
}

test "a short run at an end goes to its only neighbor" { expect absorbed("xaabby", 2) == "a3 b3" }

test "absorbing a run merges the equal runs on its two sides" {
  expect absorbed("aaxaabbbb", 3) == "a5 b4"
}

test "the shortest run is absorbed first, and the earliest of those" {
  expect absorbed("aabccccc", 3) == "c8"
  expect absorbed("abccc", 2) == "b2 c3"
  expect absorbed("ab", 2) == "b2"
}

test "the only run is kept, however short it is" {
  expect absorbed("aa", 5) == "a2"
  expect absorbed("aabbbc", Int.max_value()) == "b6"
  expect absorbed("", 5) == ""
}

test "no run is too short for a minimum of 1 or less" {
  expect absorbed("abc", each(Int.min_value(), 0, 1)) == "a1 b1 c1"
}

test "a run that's named by its position is absorbed, even if it's the longest" {
  var list = pushed([(1, 2), (2, 5), (3, 2)])
  list.absorb_run_at(4)
  expect "{list}" == "[1 x 7, 3 x 2]"
}

type Status = up | down | service | slow

// It has 30 items.
fn history() -> RunList<Status> {
  runs: List<(Status, Int)> = [
    (:up, 6),
    (:down, 1),
    (:up, 5),
    (:slow, 2),
    (:down, 4),
    (:service, 1),
    (:up, 7),
    (:slow, 1),
    (:up, 3),
  ]

  partly_pushed(runs, each(0..=runs.size))
}

test "short runs outside the range stay, and a copy keeps what it had" {
  var list = history()
  (before, items) = (copy list, list.to_list())
  list.absorb_short_runs_in(7, 26, 3)
  expect "{list}" == "[up x 6, down x 1, up x 7, down x 4, up x 8, slow x 1, up x 3]"
  expect before.to_list() == items
}

test "a range can start where the list does" {
  var list = history()
  list.absorb_short_runs_in(0, 12, 2)
  expect "{list}" == "[up x 12, slow x 2, down x 4, service x 1, up x 7, slow x 1, up x 3]"
}

test "a range of the whole list gives what absorb_short_runs does" {
  var list = history(), whole = copy list
  list.absorb_short_runs_in(0, 30, 3)
  whole.absorb_short_runs(3)
  expect "{list}" == "[up x 14, down x 4, up x 12]" and list == whole
}

test "runs that were just pushed are absorbed" {
  var list = history()
  before = list.slice(0, 27)
  list.push(:down)
  for _ in 0..4 { list.push(:up) }
  list.absorb_short_runs_in(27, 35, 3)
  expect list.slice(0, 27) == before and "{list.slice(26, list.size())}" == "[slow x 1, up x 8]"
}

test "an empty range, or a minimum of 1 or less, changes nothing" {
  original = history()
  (start, end, min_count) = each((12, 12, 9), (30, 30, 9), (0, 30, 1), (0, 30, 0), (0, 30, -3))
  var list = copy original
  list.absorb_short_runs_in(start, end, min_count)
  expect list == original
}

test "an empty list stays empty" {
  var list = RunList<Status>.new()
  list.absorb_short_runs_in(0, 0, each(0, 9, Int.max_value()))
  expect list.is_empty()
}

test "a range that's backward or outside the list panics, whatever the minimum" {
  original = history()
  (start, end) = each((9, 8), (-1, 3), (0, 31))
  min_count = each(1, 3)
  sim.allow_panics(1)
  expect tasks.isolated(() => {
    var list = copy original
    list.absorb_short_runs_in(start, end, min_count)
  }) fails tasks.StopReport { reason: :panic, .. }
}

// These write a list as a string, with a letter for each item and a bar at each end of the range.
fn absorbed_in(text: Str, min_count: Int) -> Text {
  [earlier, inside, later] = text.split('|').list() else panic("a range has two ends")
  (start, end) = (earlier.size, earlier.size + inside.size)
  var list = letters("{earlier}{inside}{later}")
  list.absorb_short_runs_in(start, end, min_count)
  items = list.to_list().map(letter => "{letter}")
  [items[..start].join(""), items[start..end].join(""), items[end..].join("")].join("|")
}

test "the shortest run goes first, and the lengths are looked at again after each" {
  expect absorbed_in("z|aaaaabbcddeeeee|z", 3) == "z|aaaaabbbeeeeeee|z"
}

test "a long run is kept, however little of it is in the range" {
  expect absorbed_in("aaa|abbbbc|ccc", 3) == "aaa|abbbbc|ccc"
}

test "a neighbor's items outside the range count toward its length" {
  expect absorbed_in("aaaa|axbbb|", 2) == "aaaa|aabbb|"
  expect absorbed_in("|aaaxb|bbb", 2) == "|aaabb|bbb"
}

test "a short run at an end of the range can go to a neighbor outside it" {
  expect absorbed_in("aaaa|xbbby|cccc", 2) == "aaaa|abbbc|cccc"
  expect absorbed_in("aaa|x|bbb", 2) == "aaa|a|bbb"
  expect absorbed_in("aa|xbbby|cc", 2) == "aa|bbbbb|cc"
}

test "a short run across an end of the range is kept whole" {
  expect absorbed_in("aaax|xbbby|yccc", 3) == "aaax|xbbby|yccc"
  expect absorbed_in("aaax|x|xbbb", 4) == "aaax|x|xbbb"
}

test "a short run outside the range can take one in, which then stays" {
  expect absorbed_in("aaaax|yy|zbbbb", 4) == "aaaax|xx|zbbbb"
  expect absorbed_in("x|yzbbbb|", 3) == "x|xbbbbb|"
}

test "a short run outside the range can grow long enough to stay" {
  expect absorbed_in("uuuuud|uu|", 3) == "uuuuud|dd|"
}

test "a run that has just begun is only kept if the range ends before the last item" {
  expect absorbed_in("|uuuudd|", 3) == "|uuuuuu|"
  expect absorbed_in("|uuuud|d", 3) == "|uuuud|d" and absorbed_in("|uuuu|d", 3) == "|uuuu|d"
}

test "the only run is kept in a range too, however short it is" {
  expect absorbed_in("|aabbbc|", Int.max_value()) == "|bbbbbb|"
}
