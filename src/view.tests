// A Session runs the view with no terminal.
import io
import system { FakeDisk }
import ./decisions { Decision }
import ./draft { Draft }
import ./model { Model, compare }
import ./reports
import ./rules { Rules }
import ./samples { Point, Setup, deep_survey_of, seabed_with, sounding_at, survey_of }
import ./sounding { Sounding }

with Fs, Disk, FileInfo, FileControl = FakeDisk.new()

const right = "\x1b[C"
const left = "\x1b[D"
const down = "\x1b[B"

// Its queue has two shallows hidden by the 9, and then a rock that's crowded out by the 1.
fn inlet() -> App {
  soundings = [
    sounding_at(2, 0, 0, 2),
    sounding_at(3, 0, 90, 5),
    sounding_at(4, 30, 110, 6.25),
    sounding_at(5, 0, 130, 9),
    sounding_at(6, 1000, 0, 1),
    sounding_at(7, 1045, 0, 1.8),
    sounding_at(8, 1045, 10, 4),
  ]

  App.new(Draft.new(soundings, Rules {}))
}

fn render_with(edit session: ui.Session, edit app: App, edit folder: Storage) -> Text {
  session
    .render((edit provider) => with ui.View = edit provider { show(edit app, edit folder) })
    .text()
}

fn render(edit session: ui.Session, edit app: App) -> Text {
  var folder = Storage.new(".", "")
  render_with(edit session, edit app, edit folder)
}

// Types the keys, and returns the text on the screen.
fn press(edit app: App, keys: Str) -> Text {
  var session = ui.Session.new((80, 24))
  session.send_keys(keys, uses_alt: false)
  render(edit session, edit app)
}

fn screen_after(keys: Str) -> Text {
  var app = inlet()
  press(edit app, keys)
}

test "the queue opens on the worst hidden shallow" {
  screen = screen_after("")
  expect screen.contains("2 open, 0 referred  3 of 7 printed")
  expect screen.contains("Spot 1 of 2: hidden shallow") and screen.contains("[5.0]")
  expect screen.contains("5 m lies 40 m south of the printed 9.0, and is 4 m shallower.")
}

test "the arrows choose a sounding, and go around the queue" {
  expect screen_after(down).contains("6.25 m lies 36 m southeast of the printed 9.0")
  expect screen_after(down + each(right, left, "n", "p"))
    .contains("1.8 m lies 45 m east of the printed 1.0. Its label collides with 1.0.")

  expect screen_after(right + right) == screen_after("")
}

test "the zoom stops at each end" {
  expect screen_after("+++++").contains("zoom 16x") and screen_after("---").contains("zoom 1x")
}

test "a survey with nothing wrong says so" {
  var app = App.new(Draft.new([sounding_at(2, 0, 0, 3)], Rules {}))
  screen = press(edit app, right + down)
  expect screen.contains("Nothing is left to ask about.") and screen.contains("[3.0]")
}

test "a screen of any size can be drawn" (columns: u8, rows: u8) {
  var app = inlet(), session = ui.Session.new((Int(columns), Int(rows)))
  _ = render(edit session, edit app)
}

test "a adds the chosen sounding, and the next spot comes up" {
  expect screen_after("").contains("Add prints 5.0 too. Swap drops 9.0.")
  screen = screen_after("a")
  expect screen.contains("Added 5.0.") and screen.contains("4 of 7 printed")
  expect screen.contains("Spot 1 of 2: hidden shallow") and screen.contains("6.25 m lies")
}

test "s swaps in the chosen sounding, which needn't be the shallowest" {
  screen = screen_after(down + "s")
  expect screen.contains("Swapped 6.2 in for 9.0.") and screen.contains("3 of 7 printed")
  expect screen.contains("5 m lies 36 m southwest of the printed 6.2")
}

test "a swap that loses a shallower depth comes with a warning, and then a flag" {
  expect screen_after("n")
    .contains("No room to add it. Swap drops 1.0, and loses a shallower depth.")
  expect screen_after("ns")
    .contains("1 m lies 45 m west of the printed 1.8, and is 0.8 m shallower.")
}

test "a refusal says why, and changes nothing" {
  (keys, reason) = each(
    ("na", "would overlap"),
    ("k", "can't be dismissed"),
    ("x", "hasn't been referred"),
    ("u", "nothing to undo"),
  )

  var app = inlet()
  expect press(edit app, keys).contains(reason) and app.draft == inlet().draft
}

test "k settles a crowded spot" {
  expect screen_after("nk").contains("Spot 1 of 1: hidden shallow")
}

test "r refers a spot with a note, whose letters aren't taken as commands" {
  expect screen_after("rask a quay\r").contains("1 open, 1 referred  3 of 7 printed")
  screen = screen_after("rask a quay\rn")
  expect screen.contains("Spot 2 of 2: referred") and screen.contains("Note: ask a quay")
  expect screen_after("r\rnr").contains("already been referred")
  expect screen_after("r\rnx").contains("2 open, 0 referred")
  expect screen_after("roops\x1b") == screen_after("")
}

test "u goes back to the sounding that was decided" {
  var app = inlet()
  screen = press(edit app, down + "snu")
  expect screen.contains("Undid the decision about 6.2.") and screen.contains("6.25 m lies")
  expect app.draft == inlet().draft
}

test "the screen lists f, and says the unit, even when it's narrow or a dialog is open" {
  (keys, unit) = each(("", "meters"), ("f", "feet"), ("ff", "meters"), ("fu", "meters"))
  var app = inlet(), session = ui.Session.new((each(30, 80), 24))
  session.send_keys(keys + each("", "r", "q"), uses_alt: false)
  expect render(edit session, edit app).contains("Labels in {unit}  f switch")
}

test "in feet, every sentence has the labels' figures in feet, and the rest in meters" {
  (keys, expected) = each(
    ("", "Switched the labels to feet."),
    ("", "5 m lies 40 m south of the printed 29, and is 4 m shallower."),
    ("", "Add prints 16 too. Swap drops 29."),
    ("a", "Added 16."),
    ("au", "Undid the decision about 16."),
    (down + "s", "Swapped 20 in for 29."),
    ("n", "1.8 m lies 45 m east of the printed 3. Its label now has room."),
    ("u", "Switched the labels to meters."),
  )

  expect screen_after("f" + keys).contains(expected)
}

test "f, and undoing it, stay on the chosen sounding" {
  expect screen_after(down + each("f", "ff", "fu")).contains("6.25 m lies")
  expect screen_after(each("nf", "fnu")).contains("Spot 2 of 2: crowded")
}

test "f isn't taken as a command while she's asked about saving" {
  expect screen_after("qf\x1b") == screen_after("")
}

test "f says when it displaces a label, and stays on a spot that has moved down the queue" {
  soundings = [
    sounding_at(2, 0, 0, 40),
    sounding_at(3, 50, 0, 41),
    sounding_at(4, 1000, 0, 50),
    sounding_at(5, 1030, 0, 51),
  ]

  var app = App.new(Draft.new(soundings, Rules { spacing: 1 }))
  expect press(edit app, "").contains("Spot 1 of 1")
  screen = press(edit app, "f")
  expect screen.contains("Switched the labels to feet. 1 had no room, and went to the queue.")
  expect screen.contains("Spot 2 of 2") and screen.contains("2 of 4 printed")
  expect screen.contains("51 m lies 30 m east of the printed 164. Its label collides with 164.")

  back = press(edit app, each("f", "u"))
  expect back.contains("Switched the labels to meters. 1 came back from the queue.")
  expect back.contains("Spot 1 of 1") and back.contains("3 of 4 printed")
}

test "f leaves a sounding only if that's no longer a concern, and f again restores the tables" (
  points: List<Point>,
  setup: Setup,
  steps: u8,
  row: u8,
) {
  var app = App.new(Draft.new(deep_survey_of(points), setup.rules))
  app.move(steps)
  app.choose(row % 3)
  before = copy app
  app.switch_unit()
  chosen = before.chosen()?.sounding
  if app.draft.concerns().any(concern => concern.sounding == chosen) {
    expect app.chosen()?.sounding == chosen
  }

  app.switch_unit()
  expect reports.selection_table(app.draft.value) == reports.selection_table(before.draft.value)
  expect reports.concerns_table(app.draft.value) == reports.concerns_table(before.draft.value)
}

test "whatever is pressed, the queue is the draft's and the choice is in it" (choices: List<u8>) {
  var app = inlet(), session = ui.Session.new((80, 24))
  _ = render(edit session, edit app)
  for choice in choices.first_items(60) {
    events = session.active_events()
    session.send_event(events[choice % events.size])
    screen = render(edit session, edit app)
    expect screen.contains("Labels in {app.draft.unit().name}")
    expect app.spots.value == app.draft.spots()
    expect app.spots.is_empty() or app.chosen() is not none
  }
}

// Returns the rows that say what's wrong and where. Only the second can hold a note's free text.
fn question_rows(edit session: ui.Session, edit app: App) -> (Text, Text) {
  screen = render(edit session, edit app)
  rows = screen.lines()
  legend = rows.find_where(row => row.contains("north is up")) else panic("there's no legend")
  (rows[legend + 1].trim(), rows[legend + 3].trim())
}

fn check_whole_queue(current: Draft, expected: Model) {
  var app = App.new(current), session = ui.Session.new((120, 24)), seen = List<Sounding>()
  listed = expected.listed()
  while seen.size < listed.size {
    (explanation, source) = question_rows(edit session, edit app)
    point = listed.first_where(each => source.starts_with("Line {each.line},"))
      else panic("no concern is shown")

    (neighbor, kind) = (expected.neighbor(point), expected.kind(point))
    expect neighbor == point or explanation.contains("the printed {expected.label_text(neighbor)}")
    expect explanation.ends_with("m shallower.") == (kind == "hidden shallow")
    expect explanation.ends_with("no longer flagged.") == (kind == "cleared" and neighbor != point)

    seen.push(point)
    is_spot_done = expected.spot_of(point).all(each => seen.has(each))
    session.send_keys(if is_spot_done { right } else { down })
  }

  expect seen.sorted_by(point => point.line) == listed
  expect question_rows(edit session, edit app).0.starts_with("Nothing is left") == seen.is_empty()
}

test "the arrows bring each concern onto the screen, and say what it is" (
  points: List<Point>,
  setup: Setup,
  decisions: List<Decision>,
) {
  soundings = survey_of(points.first_items(12))
  compare(soundings, setup.rules, decisions.first_items(4), check_whole_queue)
}

test "a note may repeat the program's own words" {
  points = [Point { east: -4, north: 6, level: 0 }, Point { east: 5, north: -4, level: 21 }]
  note = each("Nothing is left", "m shallower.", "Line 2,")
  decision = Decision { action: :refer(note), spot: 0, sounding: 0 }
  compare(survey_of(points), Setup.close.rules, [decision], check_whole_queue)
}

fn quits_after(keys: Str) -> Bool {
  var app = inlet(), session = ui.Session.new((80, 24))
  session.send_keys(keys, uses_alt: false)
  _ = render(edit session, edit app)
  session.has_quit()
}

test "q asks first, unless everything is saved" {
  expect not quits_after(each("q", "qn", "q\x1bd", "waq"))
  expect quits_after("wq")
}

test "y saves before it quits, and d doesn't" {
  expect quits_after("aqd") and not io.exists("selection.csv")
  expect quits_after("aqy") and io.read_text("selection.csv").contains("3,0,90,5,5.0")
}

test "w says how much remains" {
  expect screen_after("w").contains("Saved the selection, with 3 concerns remaining.")
}

test "a save that fails says so, and doesn't quit" {
  Fs.free_bytes = 0
  expect screen_after(each("aw", "aqy")).contains("Not saved: ") and not quits_after("aqy")
}

test "a save that fails is offered again at quitting, even with no new decision" {
  var app = inlet(), session = ui.Session.new((80, 24)), folder = Storage.new(".", "")
  for (key, expected) in [
    ("w", "Saved"),
    ("w", "Not saved: "),
    ("q", "Save the draft before quitting?"),
  ] {
    session.send_keys(key)
    expect render_with(edit session, edit app, edit folder).contains(expected)
    Fs.free_bytes = 0
  }
}

test "q says when the saved draft is gone, and it shows as not saved until it's saved again" {
  var app = inlet(), session = ui.Session.new((80, 24)), folder = Storage.new(".", "")
  session.send_keys("w")
  _ = render_with(edit session, edit app, edit folder)
  io.remove("draft.json")
  session.send_keys("q")
  screen = render_with(edit session, edit app, edit folder)
  expect screen.contains("has been moved, changed or deleted") and screen.contains("not saved")

  session.send_keys("\x1bwq", uses_alt: false)
  _ = render_with(edit session, edit app, edit folder)
  expect session.has_quit()
}

// Returns the screen's text as if it had no line breaks.
fn unwrapped(screen: Str) -> Text { screen.words().list().join(" ") }

test "the warning about a swap, and a referral's note, can be read to the end" {
  soundings = [
    sounding_at(2, 0, 0, 13),
    sounding_at(3, -40, 20, 10.1),
    sounding_at(4, 40, 20, 10.2),
    sounding_at(5, -40, -20, 10.3),
    sounding_at(6, 40, -20, 10.4),
  ]

  note = "Possible wreck on the side scan, so run line 14 again before we print"
  var app = App.new(Draft.new(soundings, Rules { spacing: 1 }))
  screen = unwrapped(press(edit app, "r{note}\r"))
  expect screen.contains(each("and loses a shallower depth.", note))
}

type Columns = Int where 50 <= it <= 120
type Words = Int where 0 <= it <= 20

test "every sentence about a sounding is shown whole" (
  points: List<Point>,
  setup: Setup,
  columns: Columns,
  note_words: Words,
) {
  var app = App.new(Draft.new(survey_of(points), setup.rules))
  app.decide(:refer("wreck ".repeat(note_words)))
  app.decide(:swap)
  for _ in 0..min(app.spots.size, 6) {
    var session = ui.Session.new((columns, 24))
    screen = unwrapped(render(edit session, edit app))
    concern = app.chosen() else panic("the queue isn't empty")
    sentences = [
      wording.explanation(app.draft.value, concern),
      wording.offer(app.draft.value, concern.sounding),
      wording.source(app.draft.value, concern),
    ]

    for sentence in sentences { expect screen.contains(unwrapped(sentence)) }
    if app.notice is some(:done(text) | :refused(text)) { expect screen.contains(text) }
    expect screen.contains("u undo")  // The keys keep their place.
    app.move(-1)
  }
}

test "a very long note leaves room for the map, the notice and the keys" {
  screen = screen_after("r{"wreck ".repeat(200)}\rpk")
  expect screen.contains("[5.0]") and screen.contains("already been") and screen.contains("u undo")
}

type ScreenColumns = Int where 1 <= it <= 100
type ScreenRows = Int where 1 <= it <= 30

test "the counts, the scale and the tolerance are whole, or on a small screen may be left out" (
  rules: Rules,
  columns: ScreenColumns,
  rows: ScreenRows,
) {
  soundings = each(inlet().draft.chart.survey.value, seabed_with([(100, 100, 2), (140, 100, 3)]))
  var app = App.new(Draft.new(soundings, rules))
  size = each((columns, rows), (max(columns, 60), max(rows, 24)))
  var session = ui.Session.new(size)
  keys = each("", "r", "q")
  session.send_keys(keys, uses_alt: false)
  screen = render(edit session, edit app)
  parts: List<Text> = [
    "{app.spots.size} open, 0 referred",
    "{app.draft.chart.labels.printed.size} of {soundings.size} printed",
    "1:{rules.scale.with_commas()}",
    "tolerance {meters.text(rules.tolerance)} m",
  ]

  // Any number at the top is one of those, even where a dialog reaches it.
  top = screen.cut('\n').0.trim_suffix("…").split_text("  ").map(part => part.trim())
  for part in top {
    expect parts.has(part) or not part.bytes.any(byte => byte.is_digit())
  }

  if size.0 >= 60 and size.1 >= 24 {
    header = screen.cut_text("Labels in").0
    expect unwrapped(header) == parts.join(" ") and parts.all(part => header.contains(part))
    expect screen.contains("u undo")
  }

  // If they fit on one row with the usual gaps, the rules are at its far end.
  (counts, settings) = (parts[..2].join("  "), parts[2..].join("  "))
  if counts.size + settings.size + 6 <= size.0 and (keys == "" or size.1 > 5) {
    expect screen.lines()[0].trim_suffix("…")
      == " {counts}{settings.pad_start(size.0 - counts.size - 2)}"
  }
}
