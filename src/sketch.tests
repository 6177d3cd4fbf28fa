import extra/term_ui as ui
import ./draft { Choices, Draft }
import ./rules { Rules }
import ./samples { Point, seabed_with, sounding_at, survey_of }

fn sketched(current: Draft, center: Sounding, size: (Int, Int), zoom: Zoom) -> Frame {
  var frame = Frame.new(size)
  draw(edit frame, current.chart, current.spots(), Choice { sounding: center }, zoom)
  frame
}

fn rows_of(frame: Frame) -> List<Text> { frame.text().lines().map(line => "{line.trim_end()}") }

test "north is up, east is right, and each kind of point has its mark" {
  soundings = [
    sounding_at(2, -60, 60, 2),
    sounding_at(3, 75, -60, 19.99),
    sounding_at(4, 15, 0, 5),
    sounding_at(5, 30, -30, 6),
    sounding_at(6, -90, 30, 7),
  ]

  choices = Choices { rules: Rules {}, printed: [2, 3], crowded: [], referrals: [] }
  current = Draft.resume(soundings, choices) else panic("the labels are far apart")
  expect rows_of(sketched(current, soundings[2], (17, 5), 1))
    == ["  2.0", " ·", "      [5.0]", "         !", "           19.9"]
}

test "a hidden shallow's mark isn't covered by that of a crowded one in its cell" {
  (hidden, crowded) = each((3, 4), (4, 3))
  soundings = [
    sounding_at(2, 75, -60, 19.99),
    sounding_at(hidden, 30, -30, 6),
    sounding_at(crowded, 31, -30, 19.9),
    sounding_at(5, 15, 0, 19.8),
  ].sorted_by(point => point.line)

  choices = Choices { rules: Rules {}, printed: [2], crowded: [3, 4], referrals: [] }
  current = Draft.resume(soundings, choices) else panic("there's one label")
  expect rows_of(sketched(current, soundings[3], (17, 5), 1))[3].trim() == "!"
}

test "the chosen sounding never spoils another figure" {
  current = Draft.new(seabed_with([(100, 100, 3), (140, 100, 2)]), Rules {})
  rock = current.spots()[0].shallowest()
  expect rows_of(sketched(current, rock, (15, 1), 2))[0].contains("[3.0] 2.0")
  expect rows_of(sketched(current, rock, (15, 1), 1))[0].contains("@ 2.0")

  under = sketched(current, sounding_at(0, 150, 100, 10), (15, 1), 1)
  expect under.text().contains(" 2.0 ") and ui.highlighted_text(under).trim() == "0"
}

test "every figure on a map is a whole printed one" (
  points: List<Point>,
  columns: u8,
  zoom: Zoom,
  is_in_feet: Bool,
) {
  var current = Draft.new(survey_of(points), Rules { spacing: 1 })
  if is_in_feet { current.switch_unit() }
  printed = current.chart.labels.printed
  text = sketched(current, printed[0], (Int(columns) + 9, 15), zoom).text().replace("·", " ")
  for word in text.split_in(ascii_set(" \n!*@[]")) {
    expect word.is_empty() or printed.any(label => figure(label.depth, current.unit()) == word)
  }
}
