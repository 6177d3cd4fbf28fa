import ./samples { sounding_at }

test "a successor is at the same place to the millimeter, whatever its line or depth" {
  earlier = [sounding_at(2, 0, 0, 5), sounding_at(3, 10, 0, 5), sounding_at(4, 20, 0, 5)]
  later = [Sounding { ..earlier[1], line: 2, y: 1 }, sounding_at(3, 0, 0, 40)]
  matching = Matching.new(earlier, later)
  expect earlier.map(each => matching.successor(each)?.line) == [some(3), none, none]
  expect later.map(each => matching.predecessor(each)?.line) == [none, some(2)]
  expect matching.has_any_pair() and not Matching.new(earlier[1..], later).has_any_pair()
}

test "soundings at one place pair off shallowest first, and then by line" {
  earlier = [sounding_at(2, 0, 0, 9), sounding_at(3, 0, 0, 5), sounding_at(4, 0, 0, 5)]
  later = [sounding_at(2, 0, 0, 9), sounding_at(3, 0, 0, 7)]
  matching = Matching.new(earlier, later)
  expect earlier.map(each => matching.successor(each)?.line) == [none, some(3), some(2)]
  expect later.map(each => matching.predecessor(each)?.line) == [some(4), some(3)]
}

test "a sounding is fresh if it's new, or shallower by more than the tolerance" {
  before = sounding_at(2, 0, 0, 7)
  expect is_fresh(before, none, 500) and is_fresh(sounding_at(2, 0, 0, 6.499), before, 500)
  expect not is_fresh(Sounding { ..before, depth: each(6500, 7000, 90_000) }, before, 500)
}
