import ./samples { Point, Setup, survey_of }

test "collisions are settled as if each label were added in its turn" (
  points: List<Point>,
  setup: Setup,
  unit: Unit,
  is_widest: Bool,
) {
  drying = if is_widest { 2_000_000 } else { 0 }
  proposed = survey_of(points).map(each => Sounding { ..each, depth: each.depth - drying })
  var placed = Labels.new(setup.rules.scale, unit)
  var chosen = List<Sounding>()
  var crowded = List<Line>()
  for each in proposed {
    if placed.add(each) { chosen.push(each) } else { crowded.push(each.line) }
  }

  expect settle_collisions(proposed, setup.rules.scale, unit) == (chosen, crowded)
}
