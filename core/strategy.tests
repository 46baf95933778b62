test should_sort {
  1000, 0, Span { from: 0, to: 1000 } => true
  1000, 0, Span { from: 0, to: 50 }   => false
  1000, 5, Span { from: 0, to: 50 }   => true
  12, 0, Span { from: 3, to: 4 }      => true
}

test pivot_position {
  100, 10_000, 0, Span { from: 0, to: 50 }        => 2
  100, 10_000, 0, Span { from: 9950, to: 10_000 } => 97
  100, 10_000, 0, Span { from: 4800, to: 4850 }   => 50
  100, 10_000, 2, Span { from: 0, to: 50 }        => 50
}

test "a sample's positions are different and in range" {
  size = each(1..200)
  positions = sample_positions(size)
  expect Set.of(positions).size == size.isqrt() and positions.all(at => at < size)
}

test middle_cut {
  [0, 10, 20, 30, 40], 0, 3      => 2
  [0, 10, 20, 30, 1000], 0, 3    => 3
  [0, 970, 980, 990, 1000], 0, 3 => 1
  [0, 10, 20, 30, 1000], 1, 2    => 2
}

test should_regroup {
  0, 2          => false
  1, 2          => true
  1, 1          => false
  34, 1024      => false
  35, 1024      => true
  1960, 100_000 => false
  1961, 100_000 => true
}
