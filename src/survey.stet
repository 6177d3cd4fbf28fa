// Reads a survey: a CSV file with the columns x, y and depth, in meters.
import csv
import ./meters
import ./sounding { Coordinate, Depth, Line, Sounding }

pub type Problem =
  | not_csv(csv.ParseError)
  | line_break(line: Line)
  | no_column(Text)
  | repeated_column(Text)
  | not_a_number(line: Line, column: Text)
  | out_of_range(line: Line, column: Text)
  | no_data_mark(line: Line)
  | empty

pub Problem is Shown {
  fn text(self) -> LogLine {
    match self {
      :not_csv(reason) => "{reason}"
      :line_break(line) => "line {line}: a cell has a line break in it. Is there a ditto mark?"
      :no_column(name) => "the first line has to name the columns x, y and depth, but has no {name}"
      :repeated_column(name) => "the first line names more than one column {name}"
      :not_a_number(line, column) => "line {line}: {column} isn't a number of meters"
      :out_of_range(line, column) => "line {line}: no place on Earth has that {column}"
      :no_data_mark(line) => "line {line}: that depth looks like a \"no data\" mark"
      :empty => "it has no soundings"
    }
  }
}

// CSV lets a quoted cell run over several lines, so two stray quotes can hide the rows between.
pub type LineBreaks = refused | allowed

// Returns the soundings in the order of their lines. One bad row fails the whole survey, since a
// row that was skipped could be the rock.
pub fn parse(text: Str, line_breaks: LineBreaks = :refused) -> List<Sounding> {
  claim if succeeds { result.size > 0 }

  // **No "no data" mark is taken for a measurement.**
  claim if succeeds {
    every each in result { each.depth != -999_000 and each.depth != 9_999_000 }
  }

  soundings = parse_rows(text, line_breaks)
  if soundings.is_empty() { fail Problem.empty }
  soundings
}

// What some programs write where they have no depth, in millimeters.
const no_data_marks = [-999_000, 9_999_000]

// The header is read as a plain row, since a named reader would refuse any name that's repeated.
fn parse_rows(text: Str, line_breaks: LineBreaks) -> List<Sounding> {
  var rows = csv.reader(text, ','), soundings = List<Sounding>()
  _ = next_row(edit rows, line_breaks)
  names: List<Text> = rows.row.map(name => name.trim().lower_ascii())
  (east, north, down) = (column_of(names, "x"), column_of(names, "y"), column_of(names, "depth"))

  while next_row(edit rows, line_breaks) {
    line = rows.line
    if rows.row.size != names.size {
      fail Problem.not_csv(csv.ParseError { line, kind: :wrong_cell_count })
    }

    x = Coordinate.of(length_in(rows, east, meters.parse_position))
      else fail Problem.out_of_range(line, "x")
    y = Coordinate.of(length_in(rows, north, meters.parse_position))
      else fail Problem.out_of_range(line, "y")
    depth =
      Depth.of(length_in(rows, down, meters.parse)) else fail Problem.out_of_range(line, "depth")
    if no_data_marks.has(depth) { fail Problem.no_data_mark(line) }
    soundings.push(Sounding { line, x, y, depth })
  }

  soundings
}

const line_ends = ascii_set("\r\n")

// Returns false if no rows are left.
fn next_row(edit rows: csv.Reader, line_breaks: LineBreaks) -> Bool {
  has_row = rows.next() catch reason {
    // If the row has run on past its own line, that's where the mistake is.
    if line_breaks is :refused and reason.line > rows.line { fail Problem.line_break(rows.line) }
    fail Problem.not_csv(reason)
  }

  if line_breaks is :refused and rows.row.any(cell => cell.bytes.find_in(line_ends) is not none) {
    fail Problem.line_break(rows.line)
  }

  has_row
}

data Column { name: Str, position: Size }

fn column_of(names: [Text], name: Str) -> Column {
  position = names.find(name) else fail Problem.no_column(name)
  if names[position + 1..].has(name) { fail Problem.repeated_column(name) }
  Column { name, position }
}

fn length_in(rows: csv.Reader, column: Column, read: fn(Str) -> Int?) -> Int {
  cell = rows.row[column.position]
  read(cell.trim()) else fail Problem.not_a_number(rows.line, column.name)
}

// True of what `parse` returns, though that's only tested, since csv claims nothing of its lines.
pub spec fn has_distinct_lines(soundings: [Sounding]) -> Bool {
  every a in soundings {
    every b in soundings { a.line != b.line or a == b }
  }
}

// Finds a sounding in what `parse` returned.
pub fn at_line(soundings: [Sounding], line: Line) -> Sounding? {
  claim if result is some(found) { soundings.has(found) and found.line == line }

  found = try soundings.get(soundings.partition_point(each => each.line < line))
  if found.line == line { found } else { none }
}
