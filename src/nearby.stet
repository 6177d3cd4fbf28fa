// A grid of squares, for finding the soundings that are near one without trying them all.
import ./rules { Rules }
import ./sounding { Sounding, squared_distance }

// A square of a grid, by its column and row.
pub type Square = (Int, Int)

pub fn square_of(point: Sounding, side: Int) -> Square {
  (point.x.floor_div(side), point.y.floor_div(side))
}

// A square and the eight that touch it. Its own comes first, since a search often ends there.
pub fn block_around(square: Square) -> [Square; 9] {
  (column, row) = square
  [
    (column, row),
    (column - 1, row),
    (column + 1, row),
    (column, row - 1),
    (column, row + 1),
    (column - 1, row - 1),
    (column - 1, row + 1),
    (column + 1, row - 1),
    (column + 1, row + 1),
  ]
}

// Soundings, filed under squares as wide as the radius.
pub type Nearby { pub readonly radius: Int, squares: Map<Square, List<Sounding>> = Map() }

pub fn Nearby.new(radius: Int) -> Nearby { Nearby { radius } }

pub fn Nearby.within_spacing(rules: Rules) -> Nearby { Nearby.new(rules.spacing * rules.scale) }

pub spec fn Nearby.holds(self, point: Sounding) -> Bool {
  @radius > 0 and @squares.get(square_of(point, @radius)) is some(filed) and filed.has(point)
}

pub spec fn Nearby.holds_only(self, points: [Sounding]) -> Bool {
  every square: Square {
    if @squares.get(square) is some(filed) {
      every each in filed { points.has(each) }
    }
  }
}

pub fn Nearby.add(edit self, point: Sounding) {
  @squares.get_or_insert(square_of(point, @radius), []).push(point)
}

// Tries each sounding that's within the radius, both east and north, and some that are farther.
pub fn Nearby.any_around(self, point: Sounding, is_wanted: fn(Sounding) -> Bool) -> Bool {
  block_around(square_of(point, @radius))
    .any(square => { @squares.get(square) is some(filed) and filed.any(is_wanted) })
}

// Returns true if a sounding that was added is less than the radius away.
pub fn Nearby.has_any(self, point: Sounding) -> Bool {
  limit = i128(@radius) * i128(@radius)
  @any_around(point, each => squared_distance(point, each) < limit)
}

// A block holds all that's within a square's width of any point in its middle square.
pub proof fn is_in_block(other: Sounding, point: Sounding, side: Int) {
  require side > 0
  claim if (other.x - point.x).abs() <= side and (other.y - point.y).abs() <= side {
    block_around(square_of(point, side)).has(square_of(other, side))
  }

  is_next_to(other.x, point.x, side)
  is_next_to(other.y, point.y, side)
}

proof fn is_next_to(a: Int, b: Int, side: Int) {
  require side > 0
  claim if (a - b).abs() <= side { (a.floor_div(side) - b.floor_div(side)).abs() <= 1 }
}
