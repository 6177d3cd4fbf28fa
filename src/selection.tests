import ./rules { Spacing }
import ./samples { Point, seabed_with, sounding_at, survey_of }
import ./sounding { Depth, squared_distance }

fn shoals(selection: Selection) -> List<Depth> {
  selection.labels.printed.map(label => label.depth).filter(depth => depth < 10_000)
}

test "a flat seabed is thinned to the spacing, with nothing to ask" {
  selection = first_selection(seabed_with([]), Rules {})
  expect selection.labels.printed.size == 9 and selection.crowded.is_empty()
}

test "a second rock within the spacing is printed if its label has room" {
  selection = first_selection(seabed_with([(100, 100, 3), (100, 160, 2)]), Rules {})
  expect shoals(selection).sorted() == [2000, 3000] and selection.crowded.is_empty()
}

test "of two rocks whose labels collide, the deeper is crowded out" {
  survey = seabed_with([(100, 100, 3), (140, 100, 2)])
  selection = first_selection(survey, Rules {})
  expect shoals(selection) == [2000]
  expect selection.crowded == survey.filter(each => each.depth == 3000).map(each => each.line)
}

test "the shallowest point of all keeps its room" {
  rocks = [sounding_at(2, 0, 0, 2), sounding_at(3, 40, 0, 3), sounding_at(4, 50, 0, 10)]
  selection = first_selection(rocks, Rules {})
  expect selection.labels.printed == [rocks[0]] and selection.crowded == [3]
}

test "a bump within the tolerance isn't a shoal" {
  expect shoals(first_selection(seabed_with([(100, 100, 9.5), (100, 160, 2)]), Rules {})) == [2000]
}

test "each sounding is covered by a proposal that's no deeper" (
  points: List<Point>,
  spacing: Spacing,
) {
  survey = survey_of(points)
  selection = first_selection(survey, Rules { spacing })
  (printed, crowded) = (selection.labels.printed, selection.crowded)
  proposed = survey.filter(each => printed.has(each) or crowded.has(each.line))
  expect proposed.size == printed.size + crowded.size

  radius = i128(spacing * 10_000)
  for each in survey {
    expect proposed.any(other => {
      other.depth <= each.depth and squared_distance(each, other) < radius * radius
    })

    if crowded.has(each.line) {
      expect selection.labels.in_the_way(each).any(label => label.depth <= each.depth)
    }
  }
}
