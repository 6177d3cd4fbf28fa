import ./meters { Meters }
import ./samples { Point, sounding_at, survey_of }

test "labels may come up to a character apart, and no closer" {
  // "4.2" and "12.5" have 3.5 characters between their centers and their ends.
  first = sounding_at(2, 0, 0, 4.2)
  expect overlap(first, sounding_at(3, each(-67, 67), each(-29, 0, 29), 12.5), 10_000, :meters)
  expect not overlap(first, sounding_at(3, each(-68, 68), 0, 12.5), 10_000, :meters)
  expect not overlap(first, sounding_at(3, 0, each(-30, 30), 12.5), 10_000, :meters)
}

test "a label takes the room of its figure in the chart's unit" {
  // "40" and "41" are wider as "131" and "134", and "4.0" and "5.0" narrower as "13" and "16".
  deep = (sounding_at(2, 0, 0, 40), sounding_at(3, each(45, 59), 0, 41))
  expect overlap(deep.0, deep.1, 10_000, :feet) and not overlap(deep.0, deep.1, 10_000, :meters)

  shoal = (sounding_at(2, 0, 0, 4), sounding_at(3, each(45, 59), 0, 5))
  expect overlap(shoal.0, shoal.1, 10_000, :meters) and not overlap(shoal.0, shoal.1, 10_000, :feet)
}

test "a label is refused until what's in its way is removed" {
  (first, second) = (sounding_at(2, 0, 0, 4.2), sounding_at(3, 20, 10, 3.1))
  var labels = Labels.new(10_000, :meters)
  expect labels.add(first) and not labels.add(second)
  expect labels.in_the_way(second) == [first]
  labels.remove([first])
  expect labels.add(second) and labels.printed == [second]
}

test "of two labels that are equally near, the deeper is the neighbor" {
  (west, east) = each((4, 9), (9, 4))
  var labels = Labels.new(10_000, :meters)
  expect labels.add(sounding_at(2, -100, 0, Meters.units(west * 1000)))
  expect labels.add(sounding_at(3, 100, 0, Meters.units(east * 1000)))
  expect labels.nearest(sounding_at(4, 0, 0, 5)).depth == 9000
}

test "searching a strip finds what searching everything does" (points: List<Point>, unit: Unit) {
  soundings = survey_of(points)
  var labels = Labels.new(10_000, unit)
  for each in soundings {
    expect labels.in_the_way(each)
      == labels.printed.filter(label => overlap(label, each, 10_000, unit))
    _ = labels.add(each)
  }

  for each in soundings {
    expect labels.nearest(each)
      == labels.printed.min_by(label => (squared_distance(each, label), -label.depth, label.line))
  }
}

test "labels in one column have the same order however they were added" {
  (south, north) = (sounding_at(2, 0, 0, 4), sounding_at(3, 0, 100, 4))
  var labels = Labels.new(10_000, :meters)
  for label in each([south, north], [north, south]) { expect labels.add(label) }
  expect labels.printed == [south, north]
}
