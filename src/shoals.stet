// The tops of shoals, which are proposed even within the spacing.
import ./labels { character_width }
import ./nearby { Square, block_around, square_of }
import ./rules { Rules }
import ./sounding { Depth, Line, Sounding, comes_before }

type Relief { shallowest: Sounding, deepest: Depth }

// A top is the shallowest sounding in a block of squares, each a character wide. It has to stand
// more than the tolerance above some other sounding there, or every ripple would be one.
pub fn shoal_tops(survey: [Sounding], rules: Rules) -> Set<Line> {
  var squares = Map<Square, Relief>()
  for each in survey {
    square = square_of(each, character_width(rules.scale))
    edit relief = squares.get_or_insert(square, Relief { shallowest: each, deepest: each.depth })
    if comes_before(each, relief.shallowest) { relief.shallowest = each }
    relief.deepest = max(relief.deepest, each.depth)
  }

  var tops = Set<Line>()
  for square, relief in squares {
    top = relief.shallowest
    around = block_around(square).filter_map(each => squares.get(each))
    if around.any(each => comes_before(each.shallowest, top)) { continue }
    if around.any(each => each.deepest - top.depth > rules.tolerance) { tops.add(top.line) }
  }

  tops
}
