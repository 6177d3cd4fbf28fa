// Which sounding of a new survey succeeds which of an old one.
import ./rules { Tolerance }
import ./sounding { Sounding }

// Both surveys, by place, and at each place from the shallowest down.
pub type Matching { earlier: List<Sounding>, pub readonly later: List<Sounding> }

fn place(point: Sounding) -> (Int, Int) { (point.x, point.y) }

fn order(point: Sounding) -> (Int, Int, Int, Int) { (point.x, point.y, point.depth, point.line) }

pub fn Matching.new(earlier: [Sounding], later: [Sounding]) -> Matching {
  claim every each in result.later { later.has(each) }

  Matching { earlier: earlier.sorted_by(order), later: later.sorted_by(order) }
}

// Returns the sounding of the other survey that has the same turn at the same place.
fn partner(point: Sounding, own: [Sounding], other: [Sounding]) -> Sounding? {
  turn = own.partition_point(each => order(each) < order(point)) - first_at(point, own)
  found = try other.get(first_at(point, other) + turn)
  if place(found) == place(point) { found } else { none }
}

fn first_at(point: Sounding, soundings: [Sounding]) -> Size {
  soundings.partition_point(each => place(each) < place(point))
}

pub fn Matching.successor(self, before: Sounding) -> Sounding? {
  claim if result is some(now) { @later.has(now) and now.x == before.x and now.y == before.y }

  partner(before, @earlier, @later)
}

pub fn Matching.predecessor(self, now: Sounding) -> Sounding? { partner(now, @later, @earlier) }

pub fn Matching.has_any_pair(self) -> Bool { @earlier.any(each => @successor(each) is not none) }

// Whether a new sounding tells of something that the old survey didn't.
pub fn is_fresh(now: Sounding, predecessor: Sounding?, tolerance: Tolerance) -> Bool {
  before = predecessor else return true
  before.depth - now.depth > tolerance
}
