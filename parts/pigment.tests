// A rate is rounded up, so that the slightest fade still ends in a clean rim.
test level_of {
  0.0  => 0
  1e-9 => 1
  0.5  => 500_000
  1.0  => 1_000_000
}
