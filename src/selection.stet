// The first selection. Soundings are proposed and then placed, both from the shallowest down, so
// when two want the same room the shallower one gets it.
import ./labels { Labels, Scale, character_width, overlap, reach }
import ./rules { Rules }
import ./sounding { Depth, Line, Sounding, Unit, squared_distance }

// `crowded` has the soundings that were proposed, but whose labels collided with shallower ones.
pub data Selection { labels: Labels, crowded: List<Line> }

pub fn first_selection(survey: [Sounding], rules: Rules) -> Selection {
  require survey.size > 0
  claim every label in result.labels.printed { survey.has(label) }
  claim result.labels.scale == rules.scale and result.labels.unit is :meters

  // **The shallowest point is printed.**
  claim any label in result.labels.printed {
    every each in survey { label.depth <= each.depth }
  }

  place(proposals(survey, rules), rules.scale, :meters)
}

// Whether a label that's no deeper than this one is in its way.
pub spec fn is_displaced(point: Sounding, printed: [Sounding], scale: Scale, unit: Unit) -> Bool {
  any label in printed {
    label.depth <= point.depth and overlap(label, point, scale, unit)
  }
}

spec fn is_shallowest_first(proposed: [Sounding]) -> Bool {
  every j in 0..proposed.size {
    every i in 0..j { proposed[i].depth <= proposed[j].depth }
  }
}

// Prints each proposal in its turn, if its label has room.
pub fn place(proposed: [Sounding], scale: Scale, unit: Unit) -> Selection {
  require proposed.size > 0
  claim result.labels.scale == scale and result.labels.unit == unit
  claim result.labels.printed.has(proposed[0])
  claim every label in result.labels.printed { proposed.has(label) }
  claim if is_shallowest_first(proposed) {
    every each in proposed {
      result.labels.printed.has(each)
        or (result.crowded.has(each.line)
          and is_displaced(each, result.labels.printed, scale, unit))
    }
  }

  (chosen, crowded) = settle_collisions(proposed, scale, unit)

  // In the order that Labels keeps them, so that none has to be moved to make way for another.
  var placed = Labels.new(scale, unit)
  in_order = chosen.sorted_by(label => (label.x, label.y))
  for at, label in in_order {
    invariant every done in in_order[..at] { placed.printed.has(done) }
    invariant every each in placed.printed { in_order.has(each) }

    // It's proved to be printed, since the chosen labels leave each other room.
    _ = placed.add(label)
  }

  Selection { labels: placed, crowded }
}

spec fn leave_room(chosen: [Sounding], scale: Scale, unit: Unit) -> Bool {
  every a in chosen {
    every b in chosen { a == b or not overlap(a, b, scale, unit) }
  }
}

// Gives each proposal room in its turn. Returns those that got it, and the lines of the others.
fn settle_collisions(
  proposed: [Sounding],
  scale: Scale,
  unit: Unit,
) -> (List<Sounding>, List<Line>) {
  require proposed.size > 0
  claim result.0.has(proposed[0]) and every label in result.0 { proposed.has(label) }
  claim leave_room(result.0, scale, unit)
  claim if is_shallowest_first(proposed) {
    every each in proposed {
      result.0.has(each) or (result.1.has(each.line) and is_displaced(each, result.0, scale, unit))
    }
  }

  var chosen: List<Sounding> = [proposed[0]], crowded = List<Line>()
  var nearby = Nearby { radius: reach(scale) }
  nearby.add(proposed[0])
  for at, each in proposed[1..] {
    invariant nearby.radius == reach(scale) and every label in chosen { nearby.holds(label) }
    invariant leave_room(chosen, scale, unit)
    invariant nearby.holds_only(chosen) and every label in chosen { proposed[..at + 1].has(label) }
    invariant if is_shallowest_first(proposed) {
      every done in proposed[..at + 1] {
        chosen.has(done) or (crowded.has(done.line) and is_displaced(done, chosen, scale, unit))
      }
    }

    if nearby.any_around(each, label => overlap(label, each, scale, unit)) {
      crowded.push(each.line)
    } else {
      prove every label in chosen { not overlap(label, each, scale, unit) } by {
        is_in_block(label, each, reach(scale))
      }

      chosen.push(each)
      nearby.add(each)
    }
  }

  (chosen, crowded)
}

// Returns the top of each shoal, and each sounding that has no shallower proposal within the
// spacing. The shallowest comes first.
fn proposals(survey: [Sounding], rules: Rules) -> List<Sounding> {
  require survey.size > 0
  claim result.size > 0 and every each in survey { result[0].depth <= each.depth }
  claim every proposal in result { survey.has(proposal) }

  tops = shoal_tops(survey, rules)
  by_depth = survey.sorted_by(each => each.depth)
  var proposed: List<Sounding> = [by_depth[0]]
  var nearby = Nearby.within_spacing(rules)
  nearby.add(by_depth[0])
  for each in by_depth[1..] {
    if tops.has(each.line) or not nearby.has_any(each) {
      proposed.push(each)
      nearby.add(each)
    }
  }

  proposed
}

// A square of a grid, by its column and row.
type Square = (Int, Int)

fn square_of(point: Sounding, side: Int) -> Square {
  (point.x.floor_div(side), point.y.floor_div(side))
}

// A square and the eight that touch it. Its own comes first, since a search often ends there.
fn block_around(square: Square) -> [Square; 9] {
  (column, row) = square
  [
    (column, row),
    (column - 1, row),
    (column + 1, row),
    (column, row - 1),
    (column, row + 1),
    (column - 1, row - 1),
    (column - 1, row + 1),
    (column + 1, row - 1),
    (column + 1, row + 1),
  ]
}

// A block holds all that's within a square's width of any point in its middle square.
proof fn is_in_block(other: Sounding, point: Sounding, side: Int) {
  require side > 0
  claim if (other.x - point.x).abs() <= side and (other.y - point.y).abs() <= side {
    block_around(square_of(point, side)).has(square_of(other, side))
  }

  is_next_to(other.x, point.x, side)
  is_next_to(other.y, point.y, side)
}

proof fn is_next_to(a: Int, b: Int, side: Int) {
  require side > 0
  claim if (a - b).abs() <= side { (a.floor_div(side) - b.floor_div(side)).abs() <= 1 }
}

// Soundings, filed under squares as wide as the radius.
pub type Nearby { radius: Int, squares: Map<Square, List<Sounding>> = Map() }

pub fn Nearby.within_spacing(rules: Rules) -> Nearby {
  Nearby { radius: rules.spacing * rules.scale }
}

spec fn Nearby.holds(self, point: Sounding) -> Bool {
  @radius > 0 and @squares.get(square_of(point, @radius)) is some(filed) and filed.has(point)
}

spec fn Nearby.holds_only(self, points: [Sounding]) -> Bool {
  every square: Square {
    if @squares.get(square) is some(filed) {
      every each in filed { points.has(each) }
    }
  }
}

pub fn Nearby.add(edit self, point: Sounding) {
  @squares.get_or_insert(square_of(point, @radius), []).push(point)
}

// Tries each sounding that's within the radius, both east and north, and some that are farther.
fn Nearby.any_around(self, point: Sounding, is_wanted: fn(Sounding) -> Bool) -> Bool {
  block_around(square_of(point, @radius))
    .any(square => { @squares.get(square) is some(filed) and filed.any(is_wanted) })
}

// Returns true if a sounding that was added is less than the radius away.
pub fn Nearby.has_any(self, point: Sounding) -> Bool {
  limit = i128(@radius) * i128(@radius)
  @any_around(point, each => squared_distance(point, each) < limit)
}

type Relief { shallowest: Sounding, deepest: Depth }

fn is_shallower(a: Sounding, b: Sounding) -> Bool { (a.depth, a.line) < (b.depth, b.line) }

// A top is the shallowest sounding in a block of squares, each a character wide. It has to stand
// more than the tolerance above some other sounding there, or every ripple would be one.
pub fn shoal_tops(survey: [Sounding], rules: Rules) -> Set<Line> {
  var squares = Map<Square, Relief>()
  for each in survey {
    square = square_of(each, character_width(rules.scale))
    edit relief = squares.get_or_insert(square, Relief { shallowest: each, deepest: each.depth })
    if is_shallower(each, relief.shallowest) { relief.shallowest = each }
    relief.deepest = max(relief.deepest, each.depth)
  }

  var tops = Set<Line>()
  for square, relief in squares {
    top = relief.shallowest
    around = block_around(square).filter_map(each => squares.get(each))
    if around.any(each => is_shallower(each.shallowest, top)) { continue }
    if around.any(each => each.deepest - top.depth > rules.tolerance) { tops.add(top.line) }
  }

  tops
}
