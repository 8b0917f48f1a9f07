test spread {
  [900, 0, 0, 0], full     => [300, 300, 0, 300]
  [0, 0, 0, 900], full / 2 => [150, 0, 150, 600]
  [7, 7, 7], full          => [7, 7, 7]
}

test faded {
  1000, full / 4 => 750
  1, 1           => 0
  full, full     => 0
}
