import ./decisions { Decision, decide }
import ./samples { Point, seabed_with, slope, sounding_at, survey_of }
import ./sounding { figure }

fn twin_rocks() -> Draft {
  Draft.new(seabed_with([(100, 100, 3), (140, 100, 2)]), Rules {})
}

fn slope_draft() -> Draft { Draft.new(survey.parse(slope), Rules {}) }

fn figures(current: Draft) -> List<Text> {
  current.chart.labels.printed
    .sorted_by(label => label.depth)
    .map(label => figure(label.depth, current.unit()))
}

test "adding a hidden shallow keeps its neighbor, and swapping replaces it" {
  var added = slope_draft(), swapped = slope_draft()
  wanted = added.spots()[0].shallowest()
  added.add(wanted)
  swapped.swap(wanted)
  expect figures(added) == ["2.0", "5.0", "9.0"] and added.spots().is_empty()
  expect figures(swapped) == ["2.0", "5.0"] and swapped.spots().is_empty()
  expect added.swap(wanted) fails :already_printed
}

test "swapping out a shallower rock flags it" {
  var current = twin_rocks()
  wanted = current.spots()[0].shallowest()
  expect current.add(wanted) fails :no_room
  current.swap(wanted)
  expect current.concerns().map(each => (each.sounding.depth, each.kind))
    == [(2000, :hidden_shallow)]
}

test "a crowded spot can be kept, but a hidden shallow can't" {
  var crowded = twin_rocks(), hidden = slope_draft()
  crowded.keep(crowded.spots()[0])
  expect crowded.spots().is_empty()
  expect hidden.keep(hidden.spots()[0]) fails :still_flagged
}

test "a referral stays listed until it's withdrawn, even once its sounding is printed" {
  var current = slope_draft()
  expect current.withdraw(current.spots()[0]) fails :not_referred
  current.refer(current.spots()[0], "wreck?")
  expect current.refer(current.spots()[0], "") fails :already_referred
  current.add(current.spots()[0].shallowest())
  expect current.concerns().map(each => (each.kind, each.referral)) == [(:cleared, some(0))]
  current.withdraw(current.spots()[0])
  expect current.concerns().is_empty()
}

test "a switch displaces the deeper of two labels, and only going straight back prints it again" {
  soundings = [sounding_at(2, 0, 0, 41), sounding_at(3, 45, 0, 40)]
  var current = Draft.new(soundings, Rules { spacing: 1 })
  current.switch_unit()
  expect figures(current) == ["131"]
  expect current.concerns().map(each => (each.sounding.line, each.kind)) == [(2, :crowded)]

  if each(true, false) {
    if each(true, false) { current.switch_unit() } else { _ = current.undo() }
    expect figures(current) == ["40", "41"] and current.concerns().is_empty()
  } else {
    current.refer(current.spots()[0], "")
    current.switch_unit()
    expect figures(current) == ["40"] and current.crowded.keys() == [2]
  }
}

test "a label that was added in feet is displaced if it has no room in meters" {
  var current = Draft.new(seabed_with([(100, 100, 3.5), (150, 100, 3.1)]), Rules {})
  rock = current.spots()[0].shallowest()
  expect current.add(rock) fails :no_room
  current.switch_unit()
  current.add(rock)
  current.switch_unit()
  expect not current.is_printed(rock) and current.crowded.has(rock.line)
}

test "undo goes back through every state" (points: List<Point>, decisions: List<Decision>) {
  var current = Draft.new(survey_of(points), Rules {}), earlier = List<Draft>()
  for decision in decisions {
    if decision.action is :undo { continue }
    before = current
    if decide(edit current, decision) { earlier.push(before) } else { expect current == before }
  }

  while earlier.pop() is some(before) {
    _ = current.undo()
    expect current == before
  }

  expect current.undo() fails :nothing_to_undo
}

// The spec's rule, worked out the slow way.
fn hidden_lines(soundings: [Sounding], printed: [Sounding], tolerance: Int) -> List<Line> {
  var lines = List<Line>()
  for point in soundings {
    distances = printed.map(label => (label.x - point.x).pow(2) + (label.y - point.y).pow(2))
    for at, label in printed {
      if distances[at] == distances.min() and label.depth - point.depth > tolerance {
        lines.push_unique(point.line)
      }
    }
  }

  lines
}

test "the flags are the spec's after any decisions" (
  points: List<Point>,
  decisions: List<Decision>,
) {
  soundings = survey_of(points)
  var current = Draft.new(soundings, Rules {})
  for decision in decisions {
    _ = decide(edit current, decision)
    queued = current.spots().flat_map(spot => spot.concerns)
    flagged = queued.filter(each => each.kind is :hidden_shallow).map(each => each.sounding.line)
    expect flagged.sorted() == hidden_lines(soundings, current.chart.labels.printed, 500)
  }
}
