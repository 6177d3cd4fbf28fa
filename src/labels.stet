// The labels that are printed on a chart, and the room that each one takes.
import ./sounding { Sounding, Unit, figure_size, squared_distance }

// The 10,000 of a chart at 1:10,000.
pub type Scale = Int where 1 <= it <= 100_000_000

// A character is 1.5 by 3 mm on paper. These return the millimeters of sea that it covers.
pub fn character_width(scale: Scale) -> Int { (3 * scale + 1) / 2 }
pub fn character_height(scale: Scale) -> Int { 3 * scale }

// A label is centered on its sounding. It has half a character of margin at each end, so that two
// figures side by side can't be read as one.
pub fn overlap(a: Sounding, b: Sounding, scale: Scale, unit: Unit) -> Bool {
  // Labels that are allowed together don't touch on paper, whatever the rounding above.
  claim result or are_apart_on_paper(a, b, scale, unit)

  // Most pairs that are tried are in other rows, so this comes before their sizes are looked up.
  if (a.y - b.y).abs() >= character_height(scale) { return false }
  characters = figure_size(a.depth, unit) + figure_size(b.depth, unit) + 2
  2 * (a.x - b.x).abs() < characters * character_width(scale)
}

// Whether one figure is wholly above or beside the other. A figure of n characters reaches
// 0.75 n mm to each side, and 1.5 mm up and down.
pub spec fn are_apart_on_paper(a: Sounding, b: Sounding, scale: Scale, unit: Unit) -> Bool {
  a.y - b.y >= 3 * scale
    or b.y - a.y >= 3 * scale
    or 4 * (a.x - b.x) > 3 * scale * (figure_size(a.depth, unit) + figure_size(b.depth, unit))
    or 4 * (b.x - a.x) > 3 * scale * (figure_size(a.depth, unit) + figure_size(b.depth, unit))
}

// The most characters that a label takes, with its margins.
const widest_label = 8

// No two labels overlap if they're farther apart than this, either east or north.
pub fn reach(scale: Scale) -> Int { widest_label * character_width(scale) }

// `printed` runs from west to east, so a search only has to look at a narrow strip of the chart.
pub type Labels {
  pub readonly scale: Scale,
  pub readonly unit: Unit,
  pub readonly printed: List<Sounding> = [],
}
  // **Selected labels never overlap.**
  claim every j in 0..@printed.size {
    every i in 0..j { are_apart_on_paper(@printed[i], @printed[j], @scale, @unit) }
  }

  claim every j in 0..@printed.size {
    every i in 0..j { @printed[i].x <= @printed[j].x }
  }

pub fn Labels.new(scale: Scale, unit: Unit) -> Labels { Labels { scale, unit } }

// Returns the printed soundings whose labels are in the way of this one's.
pub fn Labels.in_the_way(self, wanted: Sounding) -> List<Sounding> {
  claim every label in @printed { result.has(label) == overlap(label, wanted, @scale, @unit) }
  claim every label in result { @printed.has(label) }

  first = @printed.partition_point(label => label.x < wanted.x - reach(@scale))
  end = @printed.partition_point(label => label.x <= wanted.x + reach(@scale))
  @printed[first..end].filter(label => overlap(label, wanted, @scale, @unit))
}

// Returns false, and changes nothing, if the label has no room.
pub fn Labels.add(edit self, wanted: Sounding) -> Bool {
  claim result == every label in old @printed { not overlap(label, wanted, @scale, @unit) }
  claim every each: Sounding {
    @printed.has(each) == ((old @printed).has(each) or (result and each == wanted))
  }

  claim @scale == old @scale and @unit == old @unit

  if not @in_the_way(wanted).is_empty() { return false }

  // Ties go from south to north, so that the order doesn't depend on that of the edits.
  at = @printed.partition_point(label => (label.x, label.y) < (wanted.x, wanted.y))
  @printed.insert(at, wanted)
  true
}

pub fn Labels.remove(edit self, dropped: [Sounding]) {
  claim every each: Sounding {
    @printed.has(each) == ((old @printed).has(each) and not dropped.has(each))
  }

  claim @scale == old @scale and @unit == old @unit

  @printed.retain(label => not dropped.has(label))
}

// Of two labels that are equally near, a reader might believe either, so the deeper one counts.
// The line settles what's left, so that the answer doesn't depend on the order of the edits.
pub fn is_nearer(point: Sounding, a: Sounding, b: Sounding) -> Bool {
  to_a = squared_distance(point, a)
  to_b = squared_distance(point, b)
  if to_a != to_b { return to_a < to_b }
  if a.depth != b.depth { a.depth > b.depth } else { a.line < b.line }
}

pub spec fn is_nearest(point: Sounding, neighbor: Sounding, printed: [Sounding]) -> Bool {
  printed.has(neighbor) and every other in printed { not is_nearer(point, other, neighbor) }
}

// Returns the printed sounding that's nearest to a point. For many points, use a Finder.
pub fn Labels.nearest(self, point: Sounding) -> Sounding {
  require @printed.size > 0
  claim is_nearest(point, result, @printed)

  var best = @printed[0]
  for label in @printed {
    if is_nearer(point, label, best) { best = label }
  }

  best
}
