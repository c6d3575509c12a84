// What a sweep knows about the whole list, of which it only holds some pieces.

part of runlist

spec fn stretches_of<T: Owned + Equal + Copy>(pieces: [Piece<T>]) -> [Stretch<T>] {
  opaque

  claim result.size == pieces.size
  claim every at in 0..pieces.size {
    result[at].value == pieces[at].value and result[at].count == pieces[at].count()
  }

  pieces.map(piece => Stretch<T> { value: piece.value, count: piece.count() })
}

// The pieces on each side of the gap.
spec fn Gap.around<T: Owned + Equal + Copy>(self, pieces: [Piece<T>]) -> [Piece<T>] {
  require 0 <= @passed <= @next <= pieces.size

  pieces[..@passed] + pieces[@next..]
}

// A sweep's rule, the runs that it has passed on, and those that it hasn't read yet.
spec data Outside<T: Owned + Equal + Copy> {
  rule: Rule,
  earlier: List<Stretch<T>>,
  later: List<Stretch<T>>,
}

// All the runs, given the pieces that the sweep holds.
spec fn Outside.around(self, pieces: [Piece<T>]) -> [Stretch<T>] {
  @earlier + stretches_of(pieces) + @later
}

// The pieces that are kept are just those that the rule keeps.
spec fn Outside.marks(self, pieces: [Piece<T>]) -> Bool {
  size = @earlier.size + pieces.size + @later.size
  every at in 0..pieces.size {
    pieces[at].is_kept() == not (@rule.start() <= @earlier.size + at < @rule.end(size))
  }
}

// A sweep can hold these pieces, once it has passed the first `checked` of them.
spec fn Outside.fits(self, pieces: [Piece<T>], checked: Int) -> Bool {
  @marks(pieces) and is_swept(@around(pieces), @earlier.size, @earlier.size + checked, @rule)
}

// None of the runs before `checked` is due. The first `done` are long, and so is the one after
// them.
spec fn is_swept<T: Owned>(runs: [Stretch<T>], done: Int, checked: Int, rule: Rule) -> Bool {
  are_merged(runs)
    and (every run in 0..checked { not is_due(runs, run, rule) })
    and (done == 0
      or (done < runs.size and every run in 0..done + 1 { runs[run].count >= rule.min_count }))
}

// Absorbing a run that's due can only make those near it due.
proof fn sweep_absorbs<T: Owned>(runs: [Stretch<T>], done: Int, run: Int, rule: Rule) {
  require is_swept(runs, done, run, rule), is_due(runs, run, rule), done >= 0

  spec after = without_run(runs, run)
  claim is_swept(after, done, max(run - reach - 1, done), rule)
  claim outcome(after, rule) == outcome(runs, rule)
  claim joined(runs, run).count <= outcome(runs, rule).size

  due_run_can_go(runs, run, rule)
  unrolled_around(after, first_joined(runs, run))
  outcome_keeps_size(after, rule)
}

proof fn outcome_keeps_size<T: Owned>(runs: [Stretch<T>], rule: Rule) {
  claim outcome(runs, rule).size == unrolled(runs).size

  smoothing_in_is_safe(unrolled(runs), rule.start(), rule.end(unrolled(runs).size), rule.min_count)
}

// If no run is due, the rule has nothing left to do.
proof fn sweep_ends<T: Owned>(runs: [Stretch<T>], done: Int, rule: Rule) {
  require is_swept(runs, done, runs.size, rule)
  claim outcome(runs, rule) == unrolled(runs)

  fewest_are_merged(runs)
  if runs.size > 1 { takes_a_turn(runs, rule) }
}
