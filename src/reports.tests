import ./decisions { Action, Decision, decide }
import ./model { Model, compare }
import ./rules { Rules }
import ./samples { Point, Setup, deep_survey_of, sounding_at, survey_of }
import ./survey

// The top of the bank dries, and the 5.25 is a hidden shallow.
fn drying_bank() -> Draft {
  soundings = [
    sounding_at(2, -10, 130, 9.87),
    sounding_at(3, -10, 90, 5.25),
    sounding_at(4, -10, 0, -0.41),
  ]

  Draft.new(soundings, Rules {})
}

expect selection_table(drying_bank())
  == "line,x,y,depth,label\n2,-10,130,9.87,9.8\n4,-10,0,-0.41,-0.5\n"

expect concerns_table(drying_bank()).lines() == [
  "line,x,y,depth,concern,neighbor_line,neighbor_depth,shallower_by,spot,status,note",
  `"3","-10","90","5.25","hidden shallow","2","9.87","4.62","1","open",""`,
]

test "a referred shallow is still listed, and its note can't run as a formula" {
  var current = drying_bank()
  current.refer(current.spots()[0], "=wreck, maybe")
  expect concerns_table(current).lines()[1]
    == `"3","-10","90","5.25","hidden shallow","2","9.87","4.62","1","referred","'=wreck, maybe"`
}

fn measurements(soundings: [Sounding]) -> List<(Int, Int, Int)> {
  soundings.map(each => (Int(each.x), Int(each.y), Int(each.depth))).sorted()
}

test "the tables hold just what the draft does" (points: List<Point>, decisions: List<Decision>) {
  var current = Draft.new(survey_of(points), Rules {})
  for decision in decisions { _ = decide(edit current, decision) }

  expect measurements(survey.parse(selection_table(current)))
    == measurements(current.chart.labels.printed)

  listed = survey.parse(concerns_table(current), :allowed) catch :empty { [] }
  expect measurements(listed) == measurements(current.concerns().map(each => each.sounding))
}

// Returns the rows below the header.
fn rows_of(text: Str) -> List<List<Text>> {
  {
    var reader = csv.named_reader(text, ',')
    reader.read_all()
  } catch e {
    panic("the table isn't CSV: {e}")
  }
}

fn in_meters(millimeters: Int) -> Text { "{F64(millimeters) / 1000.0}" }

fn measured(point: Sounding) -> List<Text> {
  ["{point.line}", in_meters(point.x), in_meters(point.y), in_meters(point.depth)]
}

fn check_selection(current: Draft, expected: Model) {
  printed = expected.survey.filter(point => expected.printed.has(point))
  column = if expected.is_in_feet { "label_ft" } else { "label" }
  expect selection_table(current).starts_with("line,x,y,depth,{column}\n")
  expect rows_of(selection_table(current))
    == printed.map(point => measured(point) + [expected.label_text(point)])
}

// A spot that ranks lower comes first.
fn rank_of(expected: Model, shallowest: Sounding) -> (Int, Int) {
  if expected.referral(shallowest) is some(position) { return (2, position) }
  if expected.kind(shallowest) == "crowded" { return (1, shallowest.depth) }
  (0, shallowest.depth - expected.neighbor(shallowest).depth)
}

fn check_concerns(current: Draft, expected: Model) {
  var spots = List<List<Sounding>>()
  for row in rows_of(concerns_table(current)) {
    point = expected.survey.first_where(each => "{each.line}" == row[0]) else panic("no such line")
    if row[8] != "{spots.size}" { spots.push([]) }
    spots[spots.size - 1].push(point)

    neighbor = expected.neighbor(point)
    note = expected.referral(point).map(position => expected.referrals[position].note)
    expect row[..10]
      == measured(point) + [
        expected.kind(point),
        "{neighbor.line}",
        in_meters(neighbor.depth),
        in_meters(neighbor.depth - point.depth),
        "{spots.size}",
        if note is none { "open" } else { "referred" },
      ]

    expect csv.unescape_formula(row[10]) == (note else "")
  }

  expect spots.flat_map(spot => spot).sorted_by(point => point.line) == expected.listed()
  expect spots.map(spot => rank_of(expected, spot[0])).is_sorted()
  for spot in spots {
    expect spot.sorted_by(point => point.line) == expected.spot_of(spot[0])
    expect spot.map(point => point.depth).is_sorted()
  }
}

fn check_tables(current: Draft, expected: Model) {
  check_selection(current, expected)
  check_concerns(current, expected)
}

test "every cell of both tables is the model's" (
  points: List<Point>,
  setup: Setup,
  decisions: List<Decision>,
) {
  compare(survey_of(points), setup.rules, decisions, check_tables)
}

// Generated decisions seldom follow up on one spot, so this tries every short run of them on a
// survey that has each kind of concern.
test "every cell is the model's after any three decisions" {
  soundings = [
    sounding_at(2, 0, 0, -0.41),
    sounding_at(3, 0, 90, 21.75),
    sounding_at(4, 30, 110, 26.25),
    sounding_at(5, 0, 130, 31.9),
    sounding_at(6, 1000, 0, 1),
    sounding_at(7, 1045, 0, 1.8),
    sounding_at(8, 1045, 10, 4),
  ]

  actions: List<Action> = [:add, :swap, :keep, :refer("-wreck, \"old\""), :withdraw, :undo]
  choices =
    actions.flat_map(action => [u8(0), 1].map(spot => Decision { action, spot, sounding: 0 }))
  first = each(0..12)
  for second in choices {
    for third in choices {
      compare(soundings, Rules {}, [choices[first], second, third], check_tables)
    }
  }
}

// Goes by the table alone, so that it shares no mistake about a figure's size.
fn check_labels_are_apart(current: Draft) {
  text = selection_table(current)
  points = survey.parse(text) catch e { panic("the table isn't a survey: {e}") }
  sizes = rows_of(text).map(row => row[4].size)
  scale = current.rules.scale
  for j, b in points {
    for i, a in points[..j] {
      expect (a.y - b.y).abs() >= 3 * scale
        or 4 * (a.x - b.x).abs() >= 3 * scale * (sizes[i] + sizes[j] + 2)
    }
  }
}

fn check_switching(current: Draft, expected: Model) {
  check_tables(current, expected)
  check_labels_are_apart(current)
}

test "in deep water too, the tables are the model's and the labels stay a character apart" (
  points: List<Point>,
  setup: Setup,
  decisions: List<Decision>,
) {
  to_feet = Decision { action: :switch_unit, spot: 0, sounding: 0 }
  compare(deep_survey_of(points), setup.rules, [to_feet] + decisions, check_switching)
}

// The 40 and the 41 have room together only in meters, and the 4 and the 5 only in feet. Without
// the 41, the 45 hides the 42.
test "so they are after any four decisions about labels that have room in just one unit" {
  soundings = [
    sounding_at(2, 0, 0, 40),
    sounding_at(3, 50, 0, 41),
    sounding_at(4, 70, 0, 42),
    sounding_at(5, 100, 35, 45),
    sounding_at(6, 1000, 0, 4),
    sounding_at(7, 1050, 0, 5),
  ]

  actions: List<Action> = [:add, :swap, :keep, :refer("")]
  choices = actions.flat_map(action => [u8(0), 1].map(spot => Decision {
    action,
    spot,
    sounding: 0,
  })) + [Action.switch_unit, :undo].map(action => Decision { action, spot: 0, sounding: 0 })

  first = each(0..10)
  for second in choices {
    for third in choices {
      for fourth in choices {
        decisions = [choices[first], second, third, fourth]
        compare(soundings, Rules { spacing: 1 }, decisions, check_switching)
      }
    }
  }
}
