import ./meters
import ./samples { Point, survey_of }

expect figure_in_meters(4399) == "4.3"
  and figure_in_meters(0) == "0.0"
  and figure_in_meters(20_999) == "20.9"

expect figure_in_meters(21_499) == "21.0" and figure_in_meters(30_999) == "30.5"
expect figure_in_meters(31_999) == "31" and figure_in_meters(10_935_500) == "10935"

// A drying height is rounded up, since that's the shallower way.
expect figure_in_meters(-1) == "-0.1" and figure_in_meters(-1210) == "-1.3"

test "every figure reads as its charted depth, and has the size that's kept free for it" {
  // A figure only changes at a tenth of a meter, so this tries both ends of each one's range.
  for tenth in -9_000_000..12_000_000 by 100 {
    for depth in [Depth(tenth), Depth(tenth + 99)] {
      expect meters.parse(figure(depth, :meters)) == charted(depth)
      expect figure(depth, :meters).size == figure_size(depth, :meters)
    }
  }
}

fn in_feet(depths: [Depth]) -> Text { depths.map(depth => figure(depth, :feet)).join(" ") }

expect in_feet([3048, 3047, 304, 0, -1, -1524, 45_720]) == "10 9 0 0 -1 -5 150"
expect in_feet([12_000_000, -9_000_000]) == "39370 -29528"

test "every figure in feet is its whole number, and has the size that's kept free for it" {
  // This tries the shallowest and the deepest measurement that give each one.
  for feet in -29_528..=39_370 {
    for end in [(feet * 3048).ceil_div(10), ((feet + 1) * 3048).ceil_div(10) - 1] {
      depth = Depth(end.clamp(-9_000_000, 12_000_000))
      expect figure(depth, :feet) == "{feet}" and figure_size(depth, :feet) == "{feet}".size
    }
  }
}

test "the distance across the widest survey is exact" {
  a = Sounding { line: 2, x: -100_000_000_000, y: -100_000_000_000, depth: 0 }
  b = Sounding { line: 3, x: 100_000_000_000, y: 100_000_000_000, depth: 0 }
  expect squared_distance(a, b) == 80_000_000_000_000_000_000_000
}

test "sorting puts soundings in their turn, whatever order they come in" (points: List<Point>) {
  soundings = survey_of(points)
  sorted = shallowest_first(each(soundings, soundings.reversed()))
  expect sorted.sorted_by(point => point.line) == soundings
  for at in 1..sorted.size { expect comes_before(sorted[at - 1], sorted[at]) }
}
