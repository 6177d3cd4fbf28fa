import ./labels { Labels }
import ./samples { sounding_at }

// Returns a chart that prints the first few soundings.
fn chart_of(survey: [Sounding], printed: Size) -> Chart {
  var placed = Labels.new(10_000, :meters)
  for each in survey[..printed] { expect placed.add(each) }
  Chart.new(survey, placed)
}

test "a point is flagged a millimeter past the tolerance, and not at it" {
  survey = [sounding_at(2, 0, 0, 10), sounding_at(3, 5, 0, 9.5), sounding_at(4, 0, 5, 9.499)]
  expect find(chart_of(survey, 1), 500, Set(), [])
    == [Concern { sounding: survey[2], neighbor: survey[0], kind: :hidden_shallow, referral: none }]
}

test "a point is flagged if it's midway between a safe label and a deep one, or right under one" {
  survey = [
    sounding_at(2, 0, 0, 3),
    sounding_at(3, 200, 0, 9),
    sounding_at(4, 99, 0, 4),
    sounding_at(5, 100, 0, 4),
    sounding_at(6, 0, 0, 1),
  ]

  expect find(chart_of(survey, 2), 500, Set(), []).map(concern => concern.sounding.line) == [5, 6]
}

test "the queue has the worst hidden shallow first, then crowded spots, then referrals" {
  survey = [
    sounding_at(2, 0, 0, 5),
    sounding_at(3, 500, 0, 20),
    sounding_at(4, 10, 0, 4),
    sounding_at(5, 510, 0, 18),
    sounding_at(6, 490, 0, 12),
    sounding_at(7, 20, 0, 5.2),
    sounding_at(8, 480, 0, 1),
    sounding_at(9, 470, 0, 25),
  ]

  spots = gather(find(chart_of(survey, 2), 500, Set.of([Size(7), 4]), [
    Referral { note: "", lines: [8, 9] },
  ]))
  expect spots.map(spot => spot.topic)
    == [:hidden_by(3), :hidden_by(2), :crowded_by(2), :referred(0)]

  expect spots.map(spot => spot.lines()) == [[6, 5], [4], [7], [8, 9]]
  expect spots[3].concerns.map(concern => concern.kind) == [:hidden_shallow, :cleared]
}
