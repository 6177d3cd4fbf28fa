import ./meters

expect figure(4399) == "4.3" and figure(0) == "0.0" and figure(20_999) == "20.9"
expect figure(21_499) == "21.0" and figure(30_999) == "30.5"
expect figure(31_999) == "31" and figure(10_935_500) == "10935"

// A drying height is rounded up, since that's the shallower way.
expect figure(-1) == "-0.1" and figure(-1210) == "-1.3"

test "every figure reads as its charted depth, and has the size that's kept free for it" {
  // A figure only changes at a tenth of a meter, so this tries both ends of each one's range.
  for tenth in -9_000_000..12_000_000 by 100 {
    for depth in [Depth(tenth), Depth(tenth + 99)] {
      expect meters.parse(figure(depth)) == charted(depth)
      expect figure(depth).size == figure_size(depth)
    }
  }
}

test "the distance across the widest survey is exact" {
  a = Sounding { line: 2, x: -100_000_000_000, y: -100_000_000_000, depth: 0 }
  b = Sounding { line: 3, x: 100_000_000_000, y: 100_000_000_000, depth: 0 }
  expect squared_distance(a, b) == 80_000_000_000_000_000_000_000
}
