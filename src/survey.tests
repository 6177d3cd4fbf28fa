import ./samples { with_full_digits }

test "columns are found by name, and lines are counted as an editor counts them" {
  soundings = parse("\u{feff}Depth, boat, Y, X\r\n4.25,Tern, 20 ,10\r\n\r\n-0.5,Tern,-2,1.5\r\n")
  expect soundings == [
    Sounding { line: 2, x: 10_000, y: 20_000, depth: 4250 },
    Sounding { line: 4, x: 1500, y: -2000, depth: -500 },
  ]

  expect at_line(soundings, 4) == soundings[1]
  expect at_line(soundings, each(0, 3, 5)) is none
}

// A saved draft names soundings by their lines, and `at_line` needs those in order.
test "each sounding has a line of its own, and is found by it" (breaks: List<(Bool, Bool)>) {
  var text = "x,y,depth,remark\n0,0,1,", lines: List<Line> = [2]
  for (is_after_blank, has_long_remark) in breaks {
    text.add(if is_after_blank { "\r\n\r\n" } else { "\n" })
    lines.push(text.count("\n") + 1)
    text.add(if has_long_remark { "0,0,1,\"weed\nkelp\"" } else { "0,0,1," })
  }

  soundings = parse(text, :allowed)
  expect soundings.map(each => each.line) == lines
  for each in soundings { expect at_line(soundings, each.line) == each }

  if breaks.find_where(((_, has_long_remark)) => has_long_remark) is some(at) {
    expect parse(text) fails Problem.line_break(line) and line == lines[at + 1]
  } else {
    expect parse(text) == soundings
  }
}

test "a survey with a bad row is refused" {
  expect parse("x,y,depth\n1,2,3\n1,2,\n") fails Problem.not_a_number(3, "depth")
  expect parse("x,y,depth\n1,2,-9999\n") fails Problem.out_of_range(2, "depth")
  expect parse("x,y,depth\n1e9,2,3\n") fails Problem.out_of_range(2, "x")
  expect parse("x,y,depth\n2,-1e9,3\n") fails Problem.out_of_range(2, "y")
  expect parse("x,y,depth\n1,2\n") fails Problem.not_csv(_)
  expect parse("x,y,depth\n1,2,3,5\n") fails Problem.not_csv(_)  // It may be a decimal comma.

  // These two would share a line.
  expect parse("x,y,depth\n1,2,3\r4,5,6\n") fails Problem.not_csv(_)
  expect parse("x,y,depth\n1,2,3\n\n\r4,5,6\n") fails Problem.not_csv(csv.ParseError {
    line: 4,
    ..,
  })
}

test "any line break is refused, even in the header or around a number" {
  ending = each("\n", "\r\n", "\r")
  expect parse("\nx,y,depth,\"sea{ending}bed\"\n1,2,3,\n") fails Problem.line_break(2)
  expect parse("x,y,\"depth{ending}\"\n1,2,3\n") fails Problem.line_break(1)
  expect parse("x,y,depth\n1,2,\"3{ending}\"\n") fails Problem.line_break(2)
}

// A z column is often a height, whose sign is the other way around.
expect parse("x,y,z\n1,2,-3\n") fails Problem.no_column("depth")
expect parse("") fails Problem.no_column("x")
expect parse("x,y,depth,Depth\n1,2,3,4\n") fails Problem.repeated_column("depth")
expect parse("x,y,depth\n") fails Problem.empty

// A depth is judged as it's kept, to the millimeter.
expect parse(
  "x,y,depth\n1,2,{each("-999", "9999", "9999.0004", "-998.9996")}\n"
) fails Problem.no_data_mark(2)

test "any soundings read back as they were written" (first: Sounding, rest: List<Sounding>) {
  var text = "x,y,depth\n", expected = List<Sounding>()
  for index, each in [first] + rest {
    text.add("{meters.text(each.x)},{meters.text(each.y)},{meters.text(each.depth)}\n")
    expected.push(Sounding { ..each, line: index + 2 })
  }

  if expected.first_where(each => each.depth is -999_000 | 9_999_000) is some(marked) {
    expect parse(text) fails Problem.no_data_mark(line) and line == marked.line
  } else {
    expect parse(text) == expected
  }
}

test "no text makes the reader panic" (body: Text) {
  _ = parse("x,y,depth\n{body}") catch _ { [] }
}

type Shift = Int where 0 <= it <= 5

test "a mark is refused however it's spelled, and a depth a millimeter from it isn't" (
  shift: Shift,
  zeros: Shift,
) {
  (mark, offset) = (each(-999_000, 9_999_000), each(-1, 0, 1))
  sign = if mark < 0 { "-" } else { each("", "+") }
  (digits, padding) = ("{(mark + offset).abs()}", "0".repeat(zeros))
  number =
    "{sign}{padding}{digits[..digits.size - shift]}.{digits[digits.size - shift..]}{padding}0"
  text = "x,y,depth\n0,0,1\n0,0,{each("", " ")}{number}e{shift - 3}\n"
  outcome = ("{parse(text)[1].depth}") catch e { "{e}" }
  if offset == 0 {
    expect outcome.starts_with("line 3: ") and outcome.contains("\"no data\" mark")
  } else {
    expect outcome == "{mark + offset}"
  }
}

// What a hand may put in a remark, knowing nothing of CSV.
table Scribble | text: Str {
  word         | "rock"
  ditto        | "\""
  opened       | "\"rock"
  closed       | "6\""
  quoted       | `"rock, 6"" ledge"`
}

fn line_named_in(message: Str) -> Int? {
  rest = try message.cut_text("line ").1
  rest[..rest.bytes.find_where(byte => not byte.is_digit()) else rest.size].to_int()
}

// Each row gets a line, and its remark goes in the same column as the header's.
test "whatever the remarks are, every row is read, or the first that can't be is named" (
  heading: Scribble,
  remarks: List<Scribble>,
) {
  (column, ending) = (each(0..=3), each("\n", "\r\n"))
  var text = ""
  for at, remark in [heading] + remarks + [:word] {
    var cells: List<Text> = if at == 0 { ["x", "y", "depth"] } else { ["{at}", "0", "5"] }
    cells.insert(column, remark.text)
    text.add(cells.join(",") + ending)
  }

  outcome = ("{parse(text).size} soundings") catch e { "{e}" }
  if text.lines().find_where(line => line.count("\"") % 2 == 1) is some(at) {
    expect line_named_in(outcome) == at + 1
  } else {
    expect outcome == "{remarks.size + 1} soundings"
  }
}

type SixPlaces = Decimal(6)
type NinePlaces = Decimal(9)

fn place_of(number: Str) -> (Int, Int) {
  read = parse("x,y,depth\n{number},{number},5\n")[0]
  (read.x, read.y)
}

test "a position with up to six decimals is the same place with full floating-point digits" (
  millimeters: Coordinate,
) {
  // Those at a millimeter's edge, or next to it, are the ones that could cross it.
  micrometers = millimeters * 1000 + each(0, 1, 500, 999)
  number = SixPlaces.units(micrometers).text()
  expect place_of(number) == (millimeters, millimeters)
  expect place_of(with_full_digits(number)) == (millimeters, millimeters)
}

test "a position reaches a millimeter from half a millionth below it" (millimeters: Depth) {
  (nanometers_below, is_reached) =
    each((1, true), (499, true), (500, true), (501, false), (1000, false))
  nanometers = millimeters * 1_000_000 - nanometers_below
  number = each(NinePlaces.units(nanometers).text(), "{nanometers}e-9")
  expected = if is_reached { millimeters } else { millimeters - 1 }
  expect place_of(number) == (expected, expected)
}

// A position that's too far out for so many places is still a number.
expect parse("x,y,depth\n{each("1e13", "-9999999999999.00001")},2,3\n") fails Problem.out_of_range(
  2,
  "x",
)
