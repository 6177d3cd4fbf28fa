import ./samples { Point, seabed_with, sounding_at, survey_of }

fn check_nearest(labels: [Sounding], points: [Sounding]) {
  finder = Finder.new(labels)
  for each in points {
    expect finder.nearest(each)
      == labels.min_by(label => (squared_distance(each, label), -label.depth, label.line))
  }
}

test "searching by halves finds what searching everything does" (
  labels: List<Point>,
  points: List<Point>,
) {
  check_nearest(survey_of(labels), survey_of(points))
}

test "a tie across a border goes to the deeper label" {
  labels = seabed_with([]).filter(each => each.x % 20_000 == 0 and each.y % 20_000 == 0)
  sign = each(-1, 1)
  check_nearest(labels.map(each => Sounding { ..each, depth: sign * each.line }), seabed_with([]))
}

test "labels may be spread from a millimeter apart to the ends of the map" {
  origin = sounding_at(0, 0, 0, 1)
  var labels = List<Sounding>()
  for power in 0..=36 {
    labels.push(Sounding { ..origin, line: labels.size, x: -(2.pow(power)) })
    labels.push(Sounding { ..origin, line: labels.size, y: 2.pow(power) })
  }

  check_nearest(labels, labels + [origin])
}
