// Compares a RunList with a plain list. The plain side calls nothing of the package's.
import runlist { Run, RunList }

// With only three values, neighbors are often equal.
type Shift = day | night | off

fn plain_runs(items: [Shift]) -> List<Run<Shift>> {
  items.chunks_by(item => item).map(chunk => Run { value: chunk[0], count: chunk.size })
}

fn expect_same(list: RunList<Shift>, plain: [Shift]) {
  runs = plain_runs(plain)
  expect list.to_list() == plain and list.size() == plain.size
  expect list.runs() == runs and list.run_count() == runs.size
  for index in -1..=plain.size { expect list.get(index) == plain.get(index) }
}

test "a list holds the items that it was made of" (items: List<Shift>) {
  expect_same(RunList.of(items), items)
}

// Turns two generated numbers into a range of a list.
fn range_in(size: Size, a: u8, b: u8) -> (Int, Int) {
  start = Int(a) % (size + 1)
  (start, start + Int(b) % (size - start + 1))
}

test "a slice holds the items of its range" (items: List<Shift>, a: u8, b: u8) {
  (start, end) = range_in(items.size, a, b)
  expect_same(RunList.of(items).slice(start, end), items[start..end])
}
