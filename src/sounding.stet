// One depth measurement, and the figure that a chart prints for it. Lengths are whole millimeters.

// 100,000 km each way, which holds any map projection's false origin.
pub type Coordinate = Int where -100_000_000_000 <= it <= 100_000_000_000

// Positive below the chart datum, and negative where the seabed dries. No place on Earth is
// outside this range, so it keeps out the -9999 that some programs write for "no data".
pub type Depth = Int where -9_000_000 <= it <= 12_000_000

// A line of the survey file, counted from 1. It's what tells two soundings apart.
pub type Line = Size

// x runs east, and y north.
pub data Sounding { line: Line, x: Coordinate, y: Coordinate, depth: Depth }

// Soundings get their turn from the shallowest down, and among equal depths by their lines.
pub fn comes_before(a: Sounding, b: Sounding) -> Bool { (a.depth, a.line) < (b.depth, b.line) }

// Returns them in that order. Two stable sorts by an Int are quicker than one by the pair.
pub fn shallowest_first(soundings: [Sounding]) -> List<Sounding> {
  var sorted = copy soundings
  sorted.sort_by_int(each => each.line)
  sorted.sort_by_int(each => each.depth)
  sorted
}

// What a chart's labels are in. Everything else is in meters.
pub type Unit = meters | feet

pub fn Unit.other(self) -> Unit {
  if self is :meters { :feet } else { :meters }
}

// Charts give tenths of a meter down to 21 m, halves down to 31 m, and whole meters below that.
const tenths_end = 21_000
const halves_end = 31_000

// Returns the depth that a chart in meters shows for a measured one.
pub fn charted(depth: Depth) -> Depth {
  // Nobody is told of more water than there is, and little of it is given away.
  claim depth - 1000 < result <= depth
  claim if depth < 31_000 { depth - result < 500 }
  claim if depth < 21_000 { depth - result < 100 }

  // Nothing is left for `figure_in_meters` to round.
  claim result % 100 == 0 and (result < 31_000 or result % 1000 == 0)

  if depth < tenths_end {
    depth - depth.floor_mod(100)
  } else if depth < halves_end {
    depth - depth % 500
  } else {
    depth - depth % 1000
  }
}

// Returns the whole feet that a chart in feet shows for a measured depth. A foot is 304.8 mm.
pub fn charted_feet(depth: Depth) -> Int {
  // **It's never deeper than was measured, and is less than a foot shallower.**
  claim 0 <= 10 * depth - 3048 * result < 3048

  (10 * depth).floor_div(3048)
}

// Returns the text of a sounding's label.
pub fn figure(depth: Depth, unit: Unit) -> Text {
  match unit {
    :meters => figure_in_meters(depth)
    :feet => "{charted_feet(depth)}"
  }
}

fn figure_in_meters(depth: Depth) -> Text {
  shown = charted(depth)
  if shown >= halves_end { return "{shown / 1000}" }
  tenths = shown.abs() / 100
  sign = if shown < 0 { "-" } else { "" }
  "{sign}{tenths / 10}.{tenths % 10}"
}

// Returns how many characters `figure` has, without building it.
pub fn figure_size(depth: Depth, unit: Unit) -> Int {
  match unit {
    :meters => size_in_meters(depth)
    :feet => size_in_feet(depth)
  }
}

table size_in_meters(depth: Depth) -> Int {
  -9_000_000..=-999_901 => 7
  -999_900..=-99_901    => 6
  -99_900..=-9901       => 5
  -9900..=-1            => 4
  0..=9999              => 3
  10_000..=30_999       => 4
  31_000..=99_999       => 2
  100_000..=999_999     => 3
  1_000_000..=9_999_999 => 4
  else                  => 5
}

table size_in_feet(depth: Depth) -> Int {
  -9_000_000..=-3_047_696 => 6
  -3_047_695..=-304_496   => 5
  -304_495..=-30_176      => 4
  -30_175..=-2744         => 3
  -2743..=-1              => 2
  0..=3047                => 1
  3048..=30_479           => 2
  30_480..=304_799        => 3
  304_800..=3_047_999     => 4
  else                    => 5
}

// Returns the square of the distance between two soundings, exactly.
pub fn squared_distance(a: Sounding, b: Sounding) -> i128 {
  claim result == (a.x - b.x) * (a.x - b.x) + (a.y - b.y) * (a.y - b.y)

  east = i128(a.x - b.x)
  north = i128(a.y - b.y)
  east * east + north * north
}
