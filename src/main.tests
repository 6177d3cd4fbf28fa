// The steps that the tests in scenes/ share. They run the real main on a simulated machine, with a
// terminal.
import io
import extra/tui
import server/scenarios {
  HostProcess, becomes_true, main_host, read_file, run_command, start_command, write_file,
}

// ## Running the program

// Runs the steps on a machine that has these contents as survey.csv.
pub fn with_survey(contents: [u8], steps: fn()) {
  scenarios.run(main, autostart: false, () => {
    write_file("survey.csv", contents)
    steps()
  })
}

pub fn screen(program: HostProcess) -> Text {
  var pane = tui.Pane.new(80, 24, 0)
  _ = pane.push(program.terminal_output().bytes)
  pane.frame(0).text()
}

// Starts the program, and waits for the screen to show the text.
pub fn start(arguments: Str, expected: Str) -> HostProcess {
  program = start_command(arguments, has_terminal: true)
  expect becomes_true(5s, () => screen(program).contains(expected))
  program
}

pub fn press(program: HostProcess, keys: Str, expected: Str) {
  program.type_text(keys)
  expect becomes_true(5s, () => screen(program).contains(expected))
}

pub fn shows_saved(program: HostProcess) -> Bool {
  screen(program).contains(" saved") and not screen(program).contains("not saved")
}

// Begins a draft that has one spot, refers that, and waits for it to show.
pub fn open_and_refer(note: Str, options: Str = "") -> HostProcess {
  program = start("survey.csv out {options}", "1 open")
  press(program, "r{note}\r", "0 open, 1 referred")
  program
}

// ## Leaving it

pub const saving_question = "Save the draft before quitting?"

// Types keys that end the program, and expects it to succeed.
pub fn quit_with(program: HostProcess, keys: Str) {
  program.type_text(keys)
  expect program.wait_for_exit(5s) == 0
}

pub fn save_and_quit(program: HostProcess) {
  press(program, "w", "Saved")
  quit_with(program, "q")
}

// The ways to stop the program without being asked about saving.
pub table Stop    | exit_code: Int {
  ctrl_c          | 130
  closed_terminal | 130
  terminate       | 143
  hang_up         | 129
  interrupt       | 130
  quit            | 131
}

pub fn stop(program: HostProcess, way: Stop) {
  match way {
    :ctrl_c => program.type_text("\x03")
    :closed_terminal => program.close_input()
    :terminate => program.signal(:term)
    :hang_up => program.signal(:hup)
    :interrupt => program.signal(:int)
    :quit => program.signal(:quit)
  }
}

// Stops the program in that way, or with none answers y to `q`, and checks its exit code.
pub fn leave(program: HostProcess, way: Stop?) {
  unasked = way else return quit_with(program, "qy")
  stop(program, unasked)
  expect program.wait_for_exit(10s) == unasked.exit_code
}

// ## The machine's disk

pub fn all_files() -> Map<Text, List<u8>> { main_host().edit_disk(disk => copy disk.files) }

pub fn has_name(path: Path) -> Bool { main_host().run_function(() => io.exists(path)) }

pub fn rename(from: Path, to: Path) { main_host().run_function(() => io.rename(from, to)) }

pub fn remove_tree(path: Path) { main_host().run_function(() => io.remove_tree(path)) }

// ## What was saved

pub const file_names = ["draft.json", "selection.csv", "concerns.csv"]

pub fn saved_files(folder: Str = "out") -> List<Text?> {
  file_names.map(name => read_file("{folder}/{name}"))
}

pub fn rows_in(folder: Str, name: Str) -> List<Text> {
  text = read_file("{folder}/{name}") else panic("it was saved")
  text.lines()[1..].map(row => "{row}")
}

pub fn printed_in(folder: Str) -> Text {
  rows_in(folder, "selection.csv").map(row => row.cut(',').0).join(" ")
}

pub fn labels_in(folder: Str) -> Text {
  rows_in(folder, "selection.csv").map(row => row.cut_last(',').1 else "").join(" ")
}

// Each concern's line, kind, status and note.
pub fn concerns_in(folder: Str) -> List<Text> {
  rows_in(folder, "concerns.csv").map(row => {
    cells = row.replace("\"", "").split(',').map(cell => "{cell}")
    [cells[0], cells[4], cells[9], cells[10]].join(",")
  })
}

pub fn changes_in(folder: Str) -> List<Text> {
  expect read_file("{folder}/changes.csv") is some(text)
    and text.starts_with("line,x,y,depth,old_line,old_depth,change,note\n")

  rows_in(folder, "changes.csv")
}

// The rows of selection.csv and concerns.csv, or none if there's no selection.
pub fn saved_tables() -> (Text, Text)? {
  selection = try read_file("out/selection.csv")
  listed = read_file("out/concerns.csv") else panic("a selection has no concerns beside it")
  (selection.lines()[1..].join(" "), listed.lines()[1..].join(" "))
}

const first_selection = "2,0,0,2,2.0 4,0,130,9,9.0"

pub const first_tables: (Text, Text) = (first_selection, "3,0,90,5,hidden shallow,4,9,4,1,open,")

pub const referred_tables: (Text, Text) =
  (first_selection, "3,0,90,5,hidden shallow,4,9,4,1,referred,wreck?")

pub const swapped_tables: (Text, Text) =
  ("2,0,0,2,2.0 3,0,90,5,5.0", "3,0,90,5,cleared,3,5,0,1,referred,wreck?")

pub fn names_if_rescued(text: Str, folder: Str) -> Bool {
  if folder.strip_prefix("out/") is some(name) {
    text.contains(name)
  } else {
    not text.contains("rescued")
  }
}

// ## Later runs

// Expects the draft to resume as saved, with these texts on the screen, and to quit unasked.
pub fn check_resumes(folder: Str, texts: [Str]) {
  program = start("survey.csv {folder}", texts[0])
  expect texts.all(text => screen(program).contains(text)) and shows_saved(program)
  quit_with(program, "q")
}

pub fn check_refused(arguments: Str, exit_code: Int, expected: Str) {
  before = all_files()
  refused = run_command(arguments)
  expect refused.exit_code == exit_code and refused.stderr.contains(expected)
  expect all_files() == before and not has_name("new") and not has_name("absent")
}

pub const from_old = "--from old --from-survey old.csv"

pub fn start_carrying(new_survey: Str, options: Str = "") -> HostProcess {
  write_file("new.csv", new_survey)
  start("new.csv new {from_old} {options}", "carried over")
}

// Carries the old draft over to the folder new, and saves it there.
pub fn carry(new_survey: Str, expected: Str, options: Str = "") {
  program = start_carrying(new_survey, options)
  expect screen(program).contains(expected)
  save_and_quit(program)
}
