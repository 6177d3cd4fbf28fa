// Reads a survey: a CSV file with the columns x, y and depth, in meters.
import csv
import ./meters
import ./sounding { Coordinate, Depth, Line, Sounding }

pub type Problem =
  | not_csv(csv.ParseError)
  | no_column(Text)
  | not_a_number(line: Line, column: Text)
  | out_of_range(line: Line, column: Text)
  | empty

pub Problem is Shown {
  fn text(self) -> LogLine {
    match self {
      :not_csv(reason) => "{reason}"
      :no_column(name) => "the first line has to name the columns x, y and depth, but has no {name}"
      :not_a_number(line, column) => "line {line}: {column} isn't a number of meters"
      :out_of_range(line, column) => "line {line}: no place on Earth has that {column}"
      :empty => "it has no soundings"
    }
  }
}

// Returns the soundings in the order of their lines. One bad row fails the whole survey, since a
// row that was skipped could be the rock.
pub fn parse(text: Str) -> List<Sounding> {
  claim if succeeds { result.size > 0 }

  soundings = parse_rows(text) catch csv.ParseError(reason) { fail Problem.not_csv(reason) }
  if soundings.is_empty() { fail Problem.empty }
  soundings
}

fn parse_rows(text: Str) -> List<Sounding> {
  var rows = csv.named_reader(text, ','), soundings = List<Sounding>()
  rows.rename_columns(name => name.trim().lower_ascii())
  for name in ["x", "y", "depth"] {
    if not rows.names.has(name) { fail Problem.no_column(name) }
  }

  while rows.next() {
    line = rows.line
    x = Coordinate.of(length_in(rows, "x")) else fail Problem.out_of_range(line, "x")
    y = Coordinate.of(length_in(rows, "y")) else fail Problem.out_of_range(line, "y")
    depth = Depth.of(length_in(rows, "depth")) else fail Problem.out_of_range(line, "depth")
    soundings.push(Sounding { line, x, y, depth })
  }

  soundings
}

fn length_in(rows: csv.Reader, column: Str) -> Int {
  cell = rows.get(column) else panic("the header was checked")
  meters.parse(cell.trim()) else fail Problem.not_a_number(rows.line, column)
}

// True of what `parse` returns, though that's only tested, since csv claims nothing of its lines.
pub spec fn has_distinct_lines(soundings: [Sounding]) -> Bool {
  every a in soundings {
    every b in soundings { a.line != b.line or a == b }
  }
}

// Finds a sounding in what `parse` returned.
pub fn at_line(soundings: [Sounding], line: Line) -> Sounding? {
  claim if result is some(found) { soundings.has(found) and found.line == line }

  found = try soundings.get(soundings.partition_point(each => each.line < line))
  if found.line == line { found } else { none }
}
