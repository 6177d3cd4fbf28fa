// A Session runs the view with no terminal.
import ./draft { Draft }
import ./rules { Rules }
import ./samples { sounding_at }

const right = "\x1b[C"
const left = "\x1b[D"
const down = "\x1b[B"

// Its queue has two shallows hidden by the 9, and then a rock that's crowded out by the 1.
fn bay() -> App {
  soundings = [
    sounding_at(2, 0, 0, 2),
    sounding_at(3, 0, 90, 5),
    sounding_at(4, 30, 110, 6.25),
    sounding_at(5, 0, 130, 9),
    sounding_at(6, 1000, 0, 1),
    sounding_at(7, 1045, 0, 1.8),
    sounding_at(8, 1045, 10, 4),
  ]

  App.new(Draft.new(soundings, Rules {}))
}

fn render(edit session: ui.Session, edit app: App) -> Text {
  session.render((edit provider) => with ui.View = edit provider { show(edit app) }).text()
}

// Types the keys, and returns the text on the screen.
fn press(edit app: App, keys: Str) -> Text {
  var session = ui.Session.new((80, 24))
  session.send_keys(keys, uses_alt: false)
  render(edit session, edit app)
}

fn screen_after(keys: Str) -> Text {
  var app = bay()
  press(edit app, keys)
}

test "the queue opens on the worst hidden shallow" {
  screen = screen_after("")
  expect screen.contains("2 open, 0 referred  3 of 7 printed")
  expect screen.contains("Spot 1 of 2: hidden shallow") and screen.contains("[5.0]")
  expect screen.contains("5 m lies 40 m south of the printed 9.0, and is 4 m shallower.")
}

test "the arrows choose a sounding, and go around the queue" {
  expect screen_after(down).contains("6.25 m lies 36 m southeast of the printed 9.0")
  expect screen_after(down + each(right, left, "n", "p"))
    .contains("1.8 m lies 45 m east of the printed 1.0. Its label collides with 1.0.")

  expect screen_after(right + right) == screen_after("")
}

test "the zoom stops at each end" {
  expect screen_after("+++++").contains("zoom 16x") and screen_after("---").contains("zoom 1x")
}

test "a survey with nothing wrong says so" {
  var app = App.new(Draft.new([sounding_at(2, 0, 0, 3)], Rules {}))
  screen = press(edit app, right + down)
  expect screen.contains("Nothing is left to ask about.") and screen.contains("[3.0]")
}

test "a screen of any size can be drawn" (columns: u8, rows: u8) {
  var app = bay(), session = ui.Session.new((Int(columns), Int(rows)))
  _ = render(edit session, edit app)
}
