// What the screen shows, and what each key does.
import extra/term_ui as ui
import extra/tui { Run, Style }
import ./app { App }
import ./concerns { Concern }
import ./meters { Meters }
import ./saving { look_for_saved_draft, save }
import ./sketch { Choice, Mark }
import ./storage { Storage }
import ./wording

const muted = Style { dim: true }

// This runs again after every key, so the state changes only inside a handler.
pub fn show(edit app: App, edit folder: Storage) {
  // No key goes around App's claims by starting afresh, or calls a draft saved without saving it.
  claim never uses App.new
  claim never uses App.mark_saved except [save]
  claim never uses ui.quit except [quit_or_ask, quit_dialog]

  ui.with_size((columns, rows) => {
    header(app, columns, rows)
    unit_line(app)
    ui.row(height: :fill, () => {
      map_panel(app)
      soundings_panel(edit app)
    })

    legend(app)
    ui.column(height: :fit, padding: (1, 0), () => question(app))
    ui.row(() => {
      key_line(decision_keys(app))
      ui.spacer()
      ui.label(if app.saving is :saved { "saved " } else { "not saved " }, style: muted)
    })

    key_line(general_keys)
  })

  handle_keys(edit app, edit folder)
  referral_dialog(edit app)
  quit_dialog(edit app, edit folder)
}

const general_keys: [(Str, Str)] = [
  ("←→", "spot"),
  ("↑↓", "sounding"),
  ("+-", "zoom"),
  ("u", "undo"),
  ("w", "save"),
  ("q", "quit"),
]

fn decision_keys(app: App) -> List<(Str, Str)> {
  spot = app.spot() else return []
  match spot.topic {
    :hidden_by(_) => [("s", "swap"), ("a", "add"), ("r", "refer")]
    :crowded_by(_) => [("s", "swap"), ("a", "add"), ("r", "refer"), ("k", "keep as it is")]
    :referred(_) => [("s", "swap"), ("a", "add"), ("x", "withdraw the referral")]
  }
}

fn handle_keys(edit app: App, edit folder: Storage) {
  if ui.is_pressed(:char('s')) { app.decide(:swap) }
  if ui.is_pressed(:char('a')) { app.decide(:add) }
  if ui.is_pressed(:char('r')) { app.begin_referral() }
  if ui.is_pressed(:char('k')) { app.decide(:keep) }
  if ui.is_pressed(:char('x')) { app.decide(:withdraw) }
  if ui.is_pressed(:char('f')) { app.switch_unit() }
  if ui.is_pressed(:char('u')) { app.undo() }
  if ui.is_pressed(:right) or ui.is_pressed(:char('n')) { app.move(1) }
  if ui.is_pressed(:left) or ui.is_pressed(:char('p')) { app.move(-1) }
  if ui.is_pressed(:char('+')) or ui.is_pressed(:char('=')) { app.zoom_in() }
  if ui.is_pressed(:char('-')) { app.zoom_out() }
  if ui.is_pressed(:char('w')) { save(edit app, edit folder) }
  if ui.is_pressed(:char('q')) { quit_or_ask(edit app, folder) }
}

fn quit_or_ask(edit app: App, folder: Storage) {
  // It quits unasked only if the saved draft has just been found.
  claim before ui.quit() { last Storage.has_lost_draft returned false }

  look_for_saved_draft(edit app, folder)
  if app.saving is :saved { ui.quit() } else { app.is_asking_to_save = true }
}

// On a screen of at least this size, the header takes as many rows as it needs.
const roomy_columns = 60
const roomy_rows = 24

// On one that's no taller than this, a dialog would cover part of it.
const most_rows_under_dialog = 5

fn header(app: App, columns: Size, rows: Size) {
  has_dialog = app.note is not none or app.is_asking_to_save
  if has_dialog and rows <= most_rows_under_dialog { return }

  lines = header_lines(app, columns - 2)
  shown = if columns >= roomy_columns and rows >= roomy_rows { lines.size } else { 1 }
  ui.column(padding: (1, 0), style: Style { reverse: true }, () => {
    for line in lines.first_items(shown) { ui.label(line) }
  })
}

// Part of a number reads as another, so each is whole on one line, or else is left out.
fn header_lines(app: App, width: Int) -> List<Text> {
  (rules, chart) = (app.draft.rules, app.draft.chart)
  referred = app.draft.referrals.size
  counts: List<Text> = [
    "{(app.spots.size - referred).with_commas()} open, {referred.with_commas()} referred",
    "{chart.labels.printed.size.with_commas()} of {chart.survey.size.with_commas()} printed",
  ]

  settings: List<Text> = [
    "1:{rules.scale.with_commas()}",
    "tolerance {meters.text(rules.tolerance)} m",
  ]
  (left, right) = (counts.join("  "), settings.join("  "))
  if left.size + 2 + right.size <= width { return [left + right.pad_start(width - left.size)] }

  var lines = List<Text>()
  for part in (counts + settings).filter(each => each.size <= width) {
    if edit lines.last() is some(line) and line.size + 2 + part.size <= width {
      line.add("  {part}")
    } else {
      lines.push(part)
    }
  }

  lines
}

// This has a row to itself, so that no long count or title can push it off the screen.
fn unit_line(app: App) {
  ui.row(gap: 1, padding: (1, 0), () => {
    ui.label("Labels in {app.draft.unit().name}", style: Style { bold: true })
    key_line([("f", "switch")])
  })
}

fn map_panel(app: App) {
  title = if app.spot() is some(spot) {
    "Spot {app.position + 1} of {app.spots.size}: {wording.title(spot)}"
  } else {
    "The shallowest printed depth"
  }

  choice = choice_of(app)
  ui.panel(title, width: :fill, height: :fill, () => ui.canvas((edit frame) => {
    sketch.draw(edit frame, app.draft.chart, app.spots.value, choice, app.zoom)
  }))
}

// With nothing to ask, the map stays on the place that matters most.
fn choice_of(app: App) -> Choice {
  if app.chosen() is some(concern) {
    dropped = app.draft.swapped_for(concern.sounding)
    return Choice { sounding: concern.sounding, topic: concern.topic(), dropped }
  }

  shallowest = app.draft.chart.labels.printed.min_by(label => label.depth)
  Choice { sounding: shallowest else panic("a chart is never blank") }
}

const sounding_columns = [
  ui.TableColumn { title: "Depth (m)", width: :fixed(9), align: :right },
  ui.TableColumn { title: "Label", width: :fill },
]

fn soundings_panel(edit app: App) {
  spots = copy app.spots
  spot = spots.get(app.position) else return
  ui.panel(spot.concerns.size.with_noun("sounding", "soundings"), width: :fixed(24), () => {
    row = ui.table_list(
      "soundings",
      sounding_columns,
      spot.concerns.size,
      app.row,
      (at, column) => {
        concern = spot.concerns[at]
        if column == 0 {
          ui.label(Meters.units(concern.sounding.depth).text(), align: :right)
        } else {
          ui.label(room_for(app, concern))
        }
      },
    )

    app.choose(row)
  })
}

fn room_for(app: App, concern: Concern) -> Str {
  if app.draft.is_printed(concern.sounding) { return "printed" }
  if app.draft.chart.labels.in_the_way(concern.sounding).is_empty() { "fits" } else { "collides" }
}

fn legend(app: App) {
  var runs: List<Run> = [Run { text: " · sounded", style: muted }]
  for mark in reverse Mark.all {
    runs.push(Run { text: "  {mark.symbol}", style: Style { color: mark.color, bold: true } })
    runs.push(Run { text: " {mark.title}", style: muted })
  }

  runs.push(Run { text: "   north is up, zoom {app.zoom}x", style: muted })
  ui.styled_text(runs, wraps: false)
}

// A note can be any length, and mustn't push the map and the keys off the screen.
const most_note_rows = 5

// A sentence wraps, and an empty one keeps its row, so that the map seldom changes size.
fn question(app: App) {
  if app.chosen() is some(concern) {
    ui.text(wording.explanation(app.draft.value, concern), style: Style { bold: true })
    ui.text(wording.offer(app.draft.value, concern.sounding))
    ui.column(height: :at_most(most_note_rows), () => {
      ui.text(wording.source(app.draft.value, concern), style: muted)
    })
  } else {
    ui.text("Nothing is left to ask about.", style: Style { bold: true })
  }

  match app.notice {
    some(:done(text)) => ui.text(text, style: Style { color: :green })
    some(:refused(text)) => ui.text(text, style: Style { color: :red, bold: true })
    none => ui.text("")
  }
}

fn referral_dialog(edit app: App) {
  if app.note is none { return }
  ui.dialog("refer", "Refer this spot", () => {
    if edit app.note is some(note)
        and ui.text_input("note", edit note, placeholder: "Why? (optional)") {
      app.finish_referral()
    }

    if ui.is_pressed(:escape) { app.note = none }
    key_line([("Enter", "refer"), ("Esc", "cancel")])
  })
}

fn quit_dialog(edit app: App, edit folder: Storage) {
  if not app.is_asking_to_save { return }
  ui.dialog("quit", "Save the draft before quitting?", () => {
    if ui.is_pressed(:char('y')) {
      save(edit app, edit folder)
      app.is_asking_to_save = false
      if app.saving is :saved { ui.quit() }
    }

    // Not n, which is also the key for the next spot, and so is pressed without looking.
    if ui.is_pressed(:char('d')) { ui.quit() }
    if ui.is_pressed(:escape) { app.is_asking_to_save = false }
    key_line([("y", "save"), ("d", "don't save"), ("Esc", "go back")])
  })
}

fn key_line(keys: [(Str, Str)]) {
  var runs = List<Run>()
  for (key, action) in keys {
    runs.push(Run { text: " {key}", style: Style { color: :cyan, bold: true } })
    runs.push(Run { text: " {action} " })
  }

  ui.styled_text(runs, wraps: false)
}
