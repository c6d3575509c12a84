// Facts about reading a tree a leaf at a time.

part of runlist

spec fn items_in<T: Owned + Equal + Copy>(leaves: [read Leaf<T>]) -> [T] {
  last = leaves.last() else return []
  items_in(leaves[..leaves.size - 1]) + last.items()
}

spec fn Leaf.stretches(self) -> [Stretch<T>] {
  opaque

  claim result.size == @values.size
  claim every run in 0..@values.size {
    result[run].value == @values[run] and result[run].count == @edges()[run + 1] - @edges()[run]
  }

  range_list(0, @values.size)
    .map(run => Stretch { value: @values[run], count: @edges()[run + 1] - @edges()[run] })
}

spec fn stretches_in<T: Owned + Equal + Copy>(leaves: [read Leaf<T>]) -> [Stretch<T>] {
  last = leaves.last() else return []
  stretches_in(leaves[..leaves.size - 1]) + last.stretches()
}

proof fn Leaf.unrolls(self, count: Int) {
  require 0 <= count <= @values.size
  claim unrolled(@stretches()[..count]) == @items()[..@edges()[count]]

  if count > 0 {
    @unrolls(count - 1)
    @has_run(count - 1)
  }
}

proof fn leaves_unroll<T: Owned + Equal + Copy>(leaves: [read Leaf<T>]) {
  claim unrolled(stretches_in(leaves)) == items_in(leaves) and none_is_empty(stretches_in(leaves))

  if leaves.last() is some(last) {
    leaves_unroll(leaves[..leaves.size - 1])
    last.unrolls(last.values.size)
    unrolled_in_parts(stretches_in(leaves[..leaves.size - 1]), last.stretches())
  }
}

proof fn leaf_comes_next<T: Owned + Equal + Copy>(leaves: [read Leaf<T>], number: Int) {
  require 0 <= number < leaves.size

  spec start = items_in(leaves[..number]).size
  spec end = items_in(leaves[..number + 1]).size
  claim start + leaves[number].summary.size == end <= items_in(leaves).size
  claim items_in(leaves)[start..end] == leaves[number].items()
}

proof fn leaf_comes_first<T: Owned + Equal + Copy>(leaves: [read Leaf<T>], number: Int) {
  require 0 <= number < leaves.size
  claim stretches_in(leaves[number..])
    == leaves[number].stretches() + stretches_in(leaves[number + 1..])
}
