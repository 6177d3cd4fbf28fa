import csv
import ./carrying_model { carried_model, change_rows, is_fresh_among, pairs_of }
import ./decisions { Action, Decision, decide }
import ./draft { Choices }
import ./meters { Meters }
import ./model { Model }
import ./reports { changes_table }
import ./samples { Point, Setup, seabed_with, sounding_at, survey_of }
import ./sounding { Unit }

// What a surveyor may do to a survey. Depths change in steps of 25 mm, as tolerances do.
type Steps = Int where -60 <= it <= 60

type Correction =
  | removed(u8)
  | deepened(u8, Steps)
  | sounded_again(u8, Steps)
  | moved(u8)
  | added(Point)
  | reversed

fn deeper(point: Sounding, steps: Steps) -> Sounding {
  Sounding { ..point, depth: point.depth + steps * 25 }
}

fn corrected(soundings: [Sounding], corrections: [Correction]) -> List<Sounding> {
  var rows = copy soundings
  for correction in corrections {
    size = rows.size
    match correction {
      :removed(at) => if size > 1 { _ = rows.remove(at % size) }
      :deepened(at, steps) => rows[at % size] = deeper(rows[at % size], steps)
      :sounded_again(at, steps) => rows.push(deeper(rows[at % size], steps))
      :moved(at) => rows[at % size].x += 1
      :added(point) => rows.push(survey_of([point])[1])
      :reversed => rows.reverse()
    }
  }

  for at in 0..rows.size { rows[at].line = at + 2 }
  rows
}

fn model_of(current: Draft) -> Model {
  Choices { rules, printed, crowded, referrals, .. } = current.choices()
  survey = current.chart.survey.value
  Model {
    survey,
    rules,
    printed: survey.filter(each => printed.has(each.line)),
    crowded,
    referrals,
    is_in_feet: current.unit() is :feet,
  }
}

// Some work on a draft, and then the survey and the rules that it's carried over to.
data Round { decisions: List<Decision>, corrections: List<Correction>, setup: Setup? }

// Calls `check` with the old draft and what it became, in each round.
fn play(soundings: [Sounding], rules: Rules, rounds: [Round], check: fn(Draft, Carried)) {
  var current = Draft.new(soundings, rules)
  for round in rounds {
    listed = changes_table(current)
    for decision in round.decisions { _ = decide(edit current, decision) }
    expect changes_table(current) == listed

    later = corrected(current.chart.survey.value, round.corrections)
    outcome = carry_over(current, later, round.setup?.rules else current.rules)
    expect (outcome is none) == pairs_of(current.chart.survey.value, later).is_empty()
    carried = outcome else return
    check(current, carried)
    current = copy carried.draft
  }
}

// Returns the rows of changes.csv, with each note as it was typed.
fn listed_changes(current: Draft) -> List<List<Text>> {
  text = changes_table(current) else panic("it was carried over")
  var reader = csv.named_reader(text, ',') catch e { panic("the table isn't CSV: {e}") }
  rows = reader.read_all() catch e { panic("the table isn't CSV: {e}") }
  rows.map(row => row[..7] + [csv.unescape_formula(row[7])])
}

fn check_against_model(earlier: Draft, carried: Carried) {
  (before, now) = (model_of(earlier), model_of(carried.draft))
  expected = carried_model(before, now.survey, now.rules)
  expect now.is_in_feet == expected.is_in_feet
  expect now.printed == expected.printed.sorted_by(label => label.line)
  expect now.crowded == expected.crowded.sorted() and now.referrals == expected.referrals
  expect listed_changes(carried.draft) == change_rows(before, expected)

  pairs = pairs_of(before.survey, now.survey)
  expect carried.labels
    == pairs.count(pair => before.printed.has(pair.before) and now.printed.has(pair.now))
}

// What must hold, whatever the rules of carrying say.
fn check_no_harm(earlier: Draft, carried: Carried) {
  (before, now) = (model_of(earlier), model_of(carried.draft))
  pairs = pairs_of(before.survey, now.survey)
  for point in now.survey {
    expect now.printed.any(label => label.depth <= point.depth)
    expect now.referral(point) is none or not is_fresh_among(pairs, point, now.rules)
  }

  listed = listed_changes(carried.draft).map(row => row[4])
  for point in before.survey {
    if listed.has("{point.line}") { continue }
    same = pairs.first_where(pair => pair.before == point and pair.now.depth == point.depth)?.now
    if before.printed.has(point) { expect same is some(kept) and now.printed.has(kept) }
    if before.referral(point) is not none {
      expect same is some(kept) and now.referral(kept) is not none
    }
  }

  // So it has nothing to undo, too.
  expect Draft.resume(now.survey, carried.draft.choices()) == carried.draft
}

fn check_carried(earlier: Draft, carried: Carried) {
  check_against_model(earlier, carried)
  check_no_harm(earlier, carried)
}

test "a draft that's carried over, and over again, is the model's" (
  points: List<Point>,
  setup: Setup,
  first: Round,
  second: Round,
) {
  play(survey_of(points), setup.rules, [first, second], check_carried)
}

// Generated corrections seldom meet the soundings that were decided about.
test "so is one with each kind of concern, after any two decisions and any one correction" {
  soundings = [
    sounding_at(2, 0, 0, 2),
    sounding_at(3, 0, 90, 5),
    sounding_at(4, 30, 110, 6.25),
    sounding_at(5, 0, 130, 9),
    sounding_at(6, 1000, 0, 1),
    sounding_at(7, 1045, 0, 1.8),
    sounding_at(8, 1045, 10, 4),
    sounding_at(9, 1150, 0, 5),
    sounding_at(10, 0, 250, 9.5),
  ]

  actions: List<Action> = [:add, :swap, :keep, :refer("=wreck, \"old\"")]
  choices =
    actions.flat_map(action => [u8(0), 1].map(spot => Decision { action, spot, sounding: 0 }))
  at = u8(each(0..9))
  corrections: List<Correction> = [
    :removed(at),
    :deepened(at, -21),
    :deepened(at, -20),
    :deepened(at, 40),
    :sounded_again(at, -40),
    :sounded_again(at, 0),
  ]

  setup: Setup? = each(none, :close, :packed)
  for first in choices {
    for second in choices {
      for correction in corrections {
        round = Round { decisions: [first, second], corrections: [correction, :reversed], setup }
        play(soundings, Rules {}, [round], check_carried)
      }
    }
  }
}

test "a first selection that's carried over to its own survey stays as it is" (
  points: List<Point>,
  setup: Setup,
) {
  earlier = Draft.new(survey_of(points), setup.rules)
  carried = carry_over(earlier, survey_of(points), setup.rules) else panic("all have successors")
  expect model_of(carried.draft) == model_of(earlier)
  expect changes_table(earlier) is none
  expect changes_table(carried.draft) == "line,x,y,depth,old_line,old_depth,change,note\n"
}

test "a rock that was kept isn't asked about again, unless it has risen" {
  var earlier = Draft.new(seabed_with([(100, 100, 3), (140, 100, 2)]), Rules {})
  earlier.keep(earlier.spots()[0])
  (depth, spots) = each((Meters.units(2500), 0), (Meters.units(2499), 1))
  carried = carry_over(earlier, seabed_with([(100, 100, depth), (140, 100, 2)]), Rules {})
  expect carried?.draft.spots().size == spots
}

test "an old note can't run as a formula" {
  soundings = [sounding_at(2, 0, 0, 2), sounding_at(3, 0, 130, 9), sounding_at(4, 0, 90, 5)]
  var earlier = Draft.new(soundings, Rules {})
  earlier.refer(earlier.spots()[0], "=wreck")
  carried = carry_over(earlier, soundings[..2], Rules {}) else panic("two have successors")
  expect changes_table(carried.draft) is some(text) and text.contains("'=wreck")
}

test "a draft keeps its unit, and its labels need room in that" {
  soundings = [sounding_at(2, 0, 0, 40), sounding_at(3, 100, 0, 41)]
  unit = each(Unit.all)
  choices = Choices { rules: Rules {}, printed: [2, 3], crowded: [], referrals: [], unit }
  earlier = Draft.resume(soundings, choices) else panic("both have room")
  carried = carry_over(earlier, soundings, Rules { scale: 20_000 }) else panic("both are there")
  expect carried.draft.unit() == unit
  expect listed_changes(carried.draft).map(row => row.join(","))
    == if unit is :feet { ["3,100,0,41,3,41,displaced,"] } else { [] }
}
