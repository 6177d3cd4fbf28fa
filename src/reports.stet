// The tables that a draft is handed on as. `line` is a line of the survey file.
import csv
import ./changes { Change }
import ./concerns { Concern }
import ./draft { Draft }
import ./meters
import ./sounding { Sounding, Unit, figure }

const sounding_columns: List<Text> = ["line", "x", "y", "depth"]

fn sounding_cells(point: Sounding) -> List<Text> {
  ["{point.line}", meters.text(point.x), meters.text(point.y), meters.text(point.depth)]
}

table label_column(unit: Unit) -> Str {
  :meters => "label"
  :feet   => "label_ft"
}

// Has a row for each printed sounding, in the survey's order.
pub fn selection_table(current: Draft) -> Text {
  var out = csv.Writer.for_programs(',', line_ending: :lf)
  out.write_row(sounding_columns + [label_column(current.unit())])
  for label in current.chart.labels.printed.sorted_by(label => label.line) {
    out.write_row(sounding_cells(label) + [figure(label.depth, current.unit())])
  }

  out.take_text()
}

const concern_columns: List<Text> = ["concern", "neighbor_line", "neighbor_depth", "shallower_by"]

fn concern_cells(concern: Concern) -> List<Text> {
  [
    concern.kind.title,
    "{concern.neighbor.line}",
    meters.text(concern.neighbor.depth),
    meters.text(concern.shallower_by()),
  ]
}

const spot_columns: List<Text> = ["spot", "status", "note"]

fn spot_cells(position: Size, note: Str?) -> List<Text> {
  ["{position + 1}", if note is none { "open" } else { "referred" }, note else ""]
}

// Has a row for each sounding in the queue, in the queue's order.
pub fn concerns_table(current: Draft) -> Text {
  // A note is free text, which a spreadsheet mustn't run as a formula.
  var out = csv.Writer.for_people(',', line_ending: :lf)
  out.write_row(sounding_columns + concern_columns + spot_columns)
  for position, spot in current.spots() {
    for concern in spot.concerns {
      cells = sounding_cells(concern.sounding) + concern_cells(concern)
      out.write_row(cells + spot_cells(position, current.note_on(concern)))
    }
  }

  out.take_text()
}

const change_columns: List<Text> = ["old_line", "old_depth", "change", "note"]

fn change_cells(current: Draft, change: Change) -> List<Text> {
  new_cells = if change.line is some(line) {
    sounding_cells(current.sounding_at(line))
  } else {
    gone = change.before else panic("a change is about some sounding")
    ["", meters.text(gone.x), meters.text(gone.y), ""]
  }

  old_line = change.before.map(before => "{before.line}") else ""
  old_depth = change.before.map(before => meters.text(before.depth)) else ""
  new_cells + [old_line, old_depth, change.kind.name, change.note]
}

pub fn is_changes_table(contents: [u8]) -> Bool {
  contents.starts_with((sounding_columns + change_columns).join(","))
}

// Returns none if the draft wasn't carried over from another.
pub fn changes_table(current: Draft) -> Text? {
  changes = try current.changes
  var out = csv.Writer.for_people(',', line_ending: :lf)
  out.write_row(sounding_columns + change_columns)
  for change in changes.value { out.write_row(change_cells(current, change)) }
  out.take_text()
}
