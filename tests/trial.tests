test "it agrees with the plain version on lists of hundreds of runs" (seed: u64, lengths: Lengths) {
  var trial = Trial.new(seed, lengths, Int(seed % 400))
  for _ in 0..20 { trial.step() }
}
