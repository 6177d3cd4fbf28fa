// The character map: the part of the chart around one sounding, with north at the top.
import extra/tui { Color, Frame, Style }
import ./chart { Chart }
import ./concerns { Concern, Spot, Topic }
import ./labels { Labels, character_height, character_width }
import ./sounding { Depth, Sounding, Unit, figure }

// At 1, a cell of the terminal is a character on the paper chart.
pub type Zoom = Int where 1 <= it <= 16

// Which part of the sea a frame shows. `width` and `height` are those of a cell at a zoom of 1.
type Window { center: Sounding, zoom: Zoom, width: Int, height: Int, columns: Size, rows: Size }

// Returns the first column of a text that's centered on a point.
fn Window.column(self, point: Sounding, characters: Int = 1) -> Int {
  halves = 2 * (point.x - @center.x) * @zoom - (characters - 2) * @width
  @columns / 2 + halves.floor_div(2 * @width)
}

fn Window.row(self, point: Sounding) -> Int {
  @rows / 2 + (2 * (@center.y - point.y) * @zoom + @height).floor_div(2 * @height)
}

// Returns none if the point is out of sight.
fn Window.cell(self, point: Sounding) -> (Int, Int)? {
  // Most of a survey is far away, and can be passed over without dividing.
  if (point.y - @center.y).abs() * @zoom > @rows * @height { return none }
  (column, row) = (@column(point), @row(point))
  if 0 <= column < @columns and 0 <= row < @rows { (column, row) } else { none }
}

pub const chosen_style = Style { color: :cyan, bold: true, reverse: true }
pub const dropped_style = Style { color: :yellow, bold: true, underline: true }
const label_style = Style { bold: true }

// Where several concerns share a cell, the last of these is shown.
pub table Mark | symbol: Str | color: Color | title: Str {
  referred     | "?"         | :magenta     | "referred"
  crowded      | "*"         | :yellow      | "crowded"
  hidden       | "!"         | :red         | "hidden shallow"
}

fn Mark.of(concern: Concern) -> Mark {
  if concern.referral is not none { return :referred }
  if concern.kind is :hidden_shallow { :hidden } else { :crowded }
}

// The sounding that the cartographer is weighing, its spot, and the labels that a swap would drop.
pub data Choice { sounding: Sounding, topic: Topic? = none, dropped: List<Sounding> = [] }

pub fn draw(edit frame: Frame, chart: Chart, spots: [Spot], choice: Choice, zoom: Zoom) {
  window = Window {
    center: choice.sounding,
    zoom,
    width: character_width(chart.labels.scale),
    height: character_height(chart.labels.scale),
    columns: frame.columns,
    rows: frame.rows,
  }

  draw_seabed(edit frame, window, chart.survey.value)
  draw_marks(edit frame, window, spots, choice.topic)
  draw_labels(edit frame, window, chart.labels, choice)
}

// From the shallowest water in sight to the deepest.
const shades: [u8; 5] = [123, 81, 39, 33, 26]

// Puts a dot in each cell that was sounded.
fn draw_seabed(edit frame: Frame, window: Window, survey: [Sounding]) {
  var least = Map<(Int, Int), Depth>()
  for point in survey {
    cell = window.cell(point) else continue
    edit depth = least.get_or_insert(cell, point.depth)
    depth = min(depth, point.depth)
  }

  (some(shallowest), some(deepest)) = (least.values().min(), least.values().max()) else return
  for (column, row), depth in least {
    shade = shades[(depth - shallowest) * shades.size / (deepest - shallowest + 1)]
    frame.put(column, row, "·", Style { color: :numbered(shade) })
  }
}

// The marks of the current spot are bright, and are drawn over the dim ones of the others.
fn draw_marks(edit frame: Frame, window: Window, spots: [Spot], current: Topic?) {
  var marks = Map<(Int, Int), (Bool, Mark)>()
  for spot in spots {
    is_current = spot.topic == current
    for concern in spot.concerns {
      cell = window.cell(concern.sounding) else continue
      mark = Mark.of(concern)
      edit shown = marks.get_or_insert(cell, (is_current, mark))
      if (is_current, Int(mark)) > (shown.0, Int(shown.1)) { shown = (is_current, mark) }
    }
  }

  for (column, row), (is_current, mark) in marks {
    style = Style { color: mark.color, bold: is_current, dim: not is_current }
    frame.put(column, row, mark.symbol, style)
  }
}

// A label as it's placed in a frame.
type Placed { text: Text, column: Int, row: Int }

fn Window.place(self, point: Sounding, take text: Text) -> Placed {
  Placed { column: @column(point, text.size), row: @row(point), text }
}

fn Placed.covers(self, other: Placed) -> Bool {
  @row == other.row
    and @column < other.column + other.text.size
    and other.column < @column + @text.size
}

fn draw_labels(edit frame: Frame, window: Window, labels: Labels, choice: Choice) {
  var others = List<Placed>()
  for label in labels.printed {
    if window.cell(label) is none or label == choice.sounding { continue }
    placed = window.place(label, figure(label.depth, labels.unit))

    // A figure that the edge cut short would read as another depth.
    if placed.column < 0 or placed.column + placed.text.size > window.columns { continue }

    style = if choice.dropped.has(label) { dropped_style } else { label_style }
    frame.put(placed.column - 1, placed.row, " ".repeat(placed.text.size + 2), Style {})
    frame.put(placed.column, placed.row, placed.text, style)
    others.push(placed)
  }

  chosen = chosen_marker(window, choice.sounding, labels.unit, others)
  frame.put(chosen.column, chosen.row, chosen.text, chosen_style)
}

// Returns the most that can be shown of the chosen sounding without spoiling another's figure: its
// own, or an @, or else the character that's already there.
fn chosen_marker(window: Window, chosen: Sounding, unit: Unit, others: [Placed]) -> Placed {
  whole = window.place(chosen, "[{figure(chosen.depth, unit)}]")
  if not others.any(other => other.covers(whole)) { return whole }
  point = window.place(chosen, "@")
  under = others.first_where(other => other.covers(point)) else return point
  at = point.column - under.column
  Placed { ..point, text: under.text[at..at + 1] }
}
