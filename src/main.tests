// The steps that the tests in scenes/ share. They run the real main on a simulated machine, with a
// terminal.
import io
import extra/tui
import server/scenarios {
  HostProcess, becomes_true, main_host, read_file, run_command, start_command, write_file,
}
import ./samples { bay, cove, slope }

// ## Running the program

// Runs the steps on a machine that has these contents as survey.csv.
pub fn with_survey(contents: [u8], steps: fn()) {
  scenarios.run(main, autostart: false, () => {
    write_file("survey.csv", contents)
    steps()
  })
}

pub fn screen(program: HostProcess) -> Text {
  var pane = tui.Pane.new(80, 24, 0)
  _ = pane.push(program.terminal_output().bytes)
  pane.frame(0).text()
}

// Starts the program, and waits for the screen to show the text.
pub fn start(arguments: Str, expected: Str) -> HostProcess {
  program = start_command(arguments, has_terminal: true)
  expect becomes_true(5s, () => screen(program).contains(expected))
  program
}

pub fn press(program: HostProcess, keys: Str, expected: Str) {
  program.type_text(keys)
  expect becomes_true(5s, () => screen(program).contains(expected))
}

pub fn shows_saved(program: HostProcess) -> Bool {
  screen(program).contains(" saved") and not screen(program).contains("not saved")
}

// Begins a draft that has one spot, refers that, and waits for it to show.
pub fn open_and_refer(note: Str, options: Str = "") -> HostProcess {
  program = start("survey.csv out {options}", "1 open")
  press(program, "r{note}\r", "0 open, 1 referred")
  program
}

// ## Leaving it

pub const saving_question = "Save the draft before quitting?"

// Types keys that end the program, and expects it to succeed.
pub fn quit_with(program: HostProcess, keys: Str) {
  program.type_text(keys)
  expect program.wait_for_exit(5s) == 0
}

pub fn save_and_quit(program: HostProcess) {
  press(program, "w", "Saved")
  quit_with(program, "q")
}

// The ways to stop the program without being asked about saving.
pub table Stop    | exit_code: Int {
  ctrl_c          | 130
  closed_terminal | 130
  terminate       | 143
  hang_up         | 129
  interrupt       | 130
  quit            | 131
}

pub fn stop(program: HostProcess, way: Stop) {
  match way {
    :ctrl_c => program.type_text("\x03")
    :closed_terminal => program.close_input()
    :terminate => program.signal(:term)
    :hang_up => program.signal(:hup)
    :interrupt => program.signal(:int)
    :quit => program.signal(:quit)
  }
}

// Stops the program in that way, or with none answers y to `q`, and checks its exit code.
pub fn leave(program: HostProcess, way: Stop?) {
  unasked = way else return quit_with(program, "qy")
  stop(program, unasked)
  expect program.wait_for_exit(10s) == unasked.exit_code
}

// ## The machine's disk

pub fn all_files() -> Map<Text, List<u8>> { main_host().edit_disk(disk => copy disk.files) }

pub fn has_name(path: Path) -> Bool { main_host().run_function(() => io.exists(path)) }

pub fn rename(from: Path, to: Path) { main_host().run_function(() => io.rename(from, to)) }

pub fn remove_tree(path: Path) { main_host().run_function(() => io.remove_tree(path)) }

// ## What was saved

pub const file_names = ["draft.json", "selection.csv", "concerns.csv"]

pub fn saved_files(folder: Str = "out") -> List<Text?> {
  file_names.map(name => read_file("{folder}/{name}"))
}

pub fn rows_in(folder: Str, name: Str) -> List<Text> {
  text = read_file("{folder}/{name}") else panic("it was saved")
  text.lines()[1..].map(row => "{row}")
}

pub fn printed_in(folder: Str) -> Text {
  rows_in(folder, "selection.csv").map(row => row.cut(',').0).join(" ")
}

pub fn labels_in(folder: Str) -> Text {
  rows_in(folder, "selection.csv").map(row => row.cut_last(',').1 else "").join(" ")
}

// Each concern's line, kind, status and note.
pub fn concerns_in(folder: Str) -> List<Text> {
  rows_in(folder, "concerns.csv").map(row => {
    cells = row.replace("\"", "").split(',').map(cell => "{cell}")
    [cells[0], cells[4], cells[9], cells[10]].join(",")
  })
}

pub fn changes_in(folder: Str) -> List<Text> {
  expect read_file("{folder}/changes.csv") is some(text)
    and text.starts_with("line,x,y,depth,old_line,old_depth,change,note\n")

  rows_in(folder, "changes.csv")
}

// The rows of selection.csv and concerns.csv, or none if there's no selection.
pub fn saved_tables() -> (Text, Text)? {
  selection = try read_file("out/selection.csv")
  listed = read_file("out/concerns.csv") else panic("a selection has no concerns beside it")
  (selection.lines()[1..].join(" "), listed.lines()[1..].join(" "))
}

const first_selection = "2,0,0,2,2.0 4,0,130,9,9.0"

pub const first_tables: (Text, Text) = (first_selection, "3,0,90,5,hidden shallow,4,9,4,1,open,")

pub const referred_tables: (Text, Text) =
  (first_selection, "3,0,90,5,hidden shallow,4,9,4,1,referred,wreck?")

pub const swapped_tables: (Text, Text) =
  ("2,0,0,2,2.0 3,0,90,5,5.0", "3,0,90,5,cleared,3,5,0,1,referred,wreck?")

pub fn names_if_rescued(text: Str, folder: Str) -> Bool {
  if folder.strip_prefix("out/") is some(name) {
    text.contains(name)
  } else {
    not text.contains("rescued")
  }
}

// ## Later runs

// Expects the draft to resume as saved, with these texts on the screen, and to quit unasked.
pub fn check_resumes(folder: Str, texts: [Str]) {
  program = start("survey.csv {folder}", texts[0])
  expect texts.all(text => screen(program).contains(text)) and shows_saved(program)
  quit_with(program, "q")
}

pub fn check_refused(arguments: Str, exit_code: Int, expected: Str) {
  before = all_files()
  refused = run_command(arguments)
  expect refused.exit_code == exit_code and refused.stderr.contains(expected)
  expect all_files() == before and not has_name("new") and not has_name("absent")
}

pub const from_old = "--from old --from-survey old.csv"

pub fn start_carrying(new_survey: Str, options: Str = "") -> HostProcess {
  write_file("new.csv", new_survey)
  start("new.csv new {from_old} {options}", "carried over")
}

// Carries the old draft over to the folder new, and saves it there.
pub fn carry(new_survey: Str, expected: Str, options: Str = "") {
  program = start_carrying(new_survey, options)
  expect screen(program).contains(expected)
  save_and_quit(program)
}

// Leaves a draft of the bay in the folder old, with line 7 added, 10 referred and 3 kept.
fn with_old_bay(steps: fn()) {
  with_survey(slope, () => {
    write_file("old.csv", bay)
    program = start("old.csv old", "Line 7,")
    press(program, "a", "Line 10,")
    press(program, "rwreck?\r", "Line 3,")
    press(program, "k", "0 open, 1 referred")
    save_and_quit(program)
    expect printed_in("old") == "2 5 6 7 8 9" and not has_name("old/changes.csv")
    steps()
  })
}

const referred_wreck = "10,hidden shallow,referred,wreck?"

test "a draft is carried over to the same rows in another order" with scenarios {
  with_old_bay(() => {
    before = all_files()
    program = start_carrying("x,y,depth\n{bay.lines()[1..].reversed().join("\n")}\n")
    expect screen(program).contains("6 of 6 labels and 1 of 1 referrals were carried over.")
    expect screen(program).contains("0 open, 1 referred") and screen(program).contains("not saved")
    press(program, "u", "nothing to undo")
    save_and_quit(program)

    expect printed_in("new") == "3 4 5 6 7 10" and changes_in("new").is_empty()
    expect concerns_in("new") == ["2,hidden shallow,referred,wreck?"]
    after = all_files()
    for path, contents in before { expect after.get(path) == contents }
    expect after.count((path, _) => path.starts_with("old/")) == 3
  })
}

test "a label that's now wider is displaced, and its row outlasts later decisions" with scenarios {
  with_old_bay(() => {
    carry(bay.replace("430,0,9", "430,0,10"), "5 of 6 labels and 1 of 1 referrals")
    expect printed_in("new") == "2 5 7 8 9"
    expect concerns_in("new") == ["6,crowded,open,", referred_wreck]
    expect changes_in("new") == ["6,430,0,10,6,9,displaced,"]

    listed = read_file("new/changes.csv")
    scenarios.remove_file("old.csv")
    second = start("new.csv new", "1 open")
    expect shows_saved(second)
    press(second, "k", "0 open")
    save_and_quit(second)
    expect read_file("new/changes.csv") == listed

    if each(true, false) {
      scenarios.remove_file("new/changes.csv")
    } else {
      write_file("new/changes.csv", "edited")
    }

    save_and_quit(start("new.csv new", "not saved"))
    expect read_file("new/changes.csv") == listed
  })
}

test "a label and a referral whose rows were deleted are listed as gone" with scenarios {
  with_old_bay(() => {
    carry(bay.replace("\n0,0,2", "").replace("\n780,0,7", ""), "5 of 6 labels and 0 of 1 referrals")
    expect printed_in("new") == "2 4 5 6 7 8" and concerns_in("new").is_empty()
    expect changes_in("new")
      == [",0,0,,2,2,gone,", "2,40,0,3,3,3,added,", ",780,0,,10,7,gone,wreck?"]
  })
}

test "a referred sounding that rises by more than the tolerance is open again" with scenarios {
  with_old_bay(() => {
    (depth, counts, concern) = each(
      ("6.5", "0 open, 1 referred", referred_wreck),
      ("6.499", "1 open, 0 referred", "10,hidden shallow,open,"),
    )

    carry(bay.replace("780,0,7", "780,0,{depth}"), counts)
    expect concerns_in("new") == [concern]
    expect changes_in("new") == ["10,780,0,{depth},10,7,changed,wreck?"]
  })
}

test "new rows bring a new least depth, a gap to fill and a shoal" with scenarios {
  with_old_bay(() => {
    carry(bay + "300,20,1\n1200,0,7\n1280,0,8\n1290,0,13\n", "1 open, 1 referred")
    expect printed_in("new") == "2 6 7 8 9 11 12 13"
    expect concerns_in("new") == ["5,crowded,open,", referred_wreck]
    expect changes_in("new") == [
      "5,300,0,5,5,5,displaced,",
      "11,300,20,1,,,added,",
      "12,1200,0,7,,,added,",
      "13,1280,0,8,,,added,",
    ]
  })
}

test "a draft is carried over to other rules, which the next one inherits" with scenarios {
  with_old_bay(() => {
    carry(bay, "1:20,000  tolerance 2 m", "--scale 20000 --tolerance 2")
    expect printed_in("new") == "2 5 6 8 9" and changes_in("new") == ["7,370,0,6,7,6,displaced,"]
    expect concerns_in("new") == ["7,hidden shallow,open,", "10,cleared,referred,wreck?"]

    save_and_quit(start("old.csv next --from new --from-survey new.csv", "1:20,000  tolerance 2 m"))
    expect saved_files("next")[1..] == saved_files("new")[1..] and changes_in("next").is_empty()
  })
}

test "a gap that she left stays, and one that the new survey opens is filled" with scenarios {
  with_survey(slope, () => {
    rows = "x,y,depth\n0,0,2\n100,0,5\n190,0,9\n300,0,9.5\n"
    write_file("old.csv", rows)
    program = start("old.csv old", "Line 3,")
    press(program, "s", "Swapped 5.0 in for 9.0")
    save_and_quit(program)

    if each(true, false) {
      carry(rows, "2 of 2 labels and 0 of 0 referrals")
      expect printed_in("new") == "2 3" and changes_in("new").is_empty()
    } else {
      carry(rows.replace("100,0,5\n", ""), "1 of 2 labels")
      expect rows_in("new", "selection.csv") == ["2,0,0,2,2.0", "3,190,0,9,9.0"]
      expect changes_in("new") == [",100,0,,3,5,gone,", "3,190,0,9,4,9,added,"]
    }
  })
}

test "carrying over that's refused makes and changes nothing" with scenarios {
  with_old_bay(() => {
    write_file("changed.csv", bay.replace("430,0,9", "430,0,10"))
    write_file("apart.csv", "x,y,depth\n5,5,5\n")
    write_file("tables/changes.csv", "mine")
    write_file("damaged/draft.json", "")
    write_file("empty/other.txt", "")
    for (arguments, exit_code, expected) in [
      ("old.csv new --from old", 2, "go together"),
      ("old.csv new --from-survey old.csv", 2, "go together"),
      ("old.csv old {from_old}", 1, "already has a draft"),
      ("old.csv damaged {from_old}", 1, "already has a draft"),
      ("old.csv tables {from_old}", 1, "isn't part of a draft"),
      ("old.csv new --from old --from-survey changed.csv", 1, "old folder: its draft was made"),
      ("old.csv new --from old --from-survey absent", 1, "can't read the old survey"),
      ("old.csv new --from absent --from-survey old.csv", 1, "can't use the old folder"),
      ("old.csv new --from damaged --from-survey old.csv", 1, "old folder: its draft.json"),
      ("old.csv new --from empty --from-survey old.csv", 1, "old folder has no draft"),
      ("apart.csv new {from_old}", 1, "no sounding"),
      ("changed.csv old", 1, "--from"),
    ] {
      check_refused(arguments, exit_code, expected)
    }
  })
}

test "an open draft can't be carried over, but the old one is free once it's been read"
    with scenarios {
  with_old_bay(() => {
    other = start("old.csv old", "1 referred")
    check_refused("old.csv new {from_old}", 1, "open in another run")
    save_and_quit(other)

    carrying = start_carrying(bay)
    expect run_command("new.csv new {from_old}").stderr.contains("already open")
    again = start("old.csv old", "1 referred")
    press(again, "x", "0 referred")
    save_and_quit(again)
    save_and_quit(carrying)
    expect concerns_in("new") == [referred_wreck]
  })
}

test "if the old folder takes the new one's name, its draft is left alone" with scenarios {
  with_old_bay(() => {
    before = saved_files("old")
    program = start_carrying(bay.replace("430,0,9", "430,0,10"))
    rename("new", "elsewhere")
    rename("old", "new")
    press(program, "k", "Kept")
    leave(program, :ctrl_c)
    expect saved_files("new") == before and not has_name("new/changes.csv")
    expect changes_in("new/rescued-1") == ["6,430,0,10,6,9,displaced,"]
  })
}

const cove_in_meters = "line,x,y,depth,label\n2,0,0,4,4.0\n5,300,0,5,5.0\n6,430,0,9,9.0\n"
const cove_in_feet = "line,x,y,depth,label_ft\n2,0,0,4,13\n5,300,0,5,16\n6,430,0,9,29\n"

fn start_in_feet() -> HostProcess {
  program = start("survey.csv out", "Labels in meters")
  press(program, "f", "Labels in feet")
  program
}

test "f puts the selection's labels in feet, and leaves the concerns as they are" with scenarios {
  with_survey(cove, () => {
    save_and_quit(start_in_feet())
    save_and_quit(start("survey.csv plain", "Labels in meters"))
    expect read_file("out/selection.csv") == cove_in_feet
    expect read_file("plain/selection.csv") == cove_in_meters
    expect read_file("out/concerns.csv") == read_file("plain/concerns.csv")
  })
}

test "f works with an empty queue, and rounds every depth toward shallower water" with scenarios {
  with_survey(slope, () => {
    var rows = "x,y,depth\n"
    for at, depth in "3.048 3.047 0.304 0 -0.001 -1.524 45.72 12000 -9000".words().list() {
      rows.add("{at * 500},0,{depth}\n")
    }

    write_file("survey.csv", rows)
    program = start_in_feet()
    expect screen(program).contains("Nothing is left") and screen(program).contains("[-29528]")
    save_and_quit(program)
    expect labels_in("out") == "10 9 0 0 -1 -5 150 39370 -29528"
  })
}

test "the map and the sentences have labels in feet, and all else in meters" with scenarios {
  with_survey(cove, () => {
    program = start_in_feet()
    shown = screen(program)
    expect shown.lines().any(row => ["16", "[19]", "29"].all(word => row.words().has(word)))
    expect shown.contains("6 m lies 60 m west of the printed 29, and is 3 m shallower.")
    expect shown.contains("tolerance 0.5 m") and shown.contains("6.000")

    press(program, "a", "Added 19.")
    save_and_quit(program)
    expect read_file("out/selection.csv") == cove_in_feet + "7,370,0,6,19\n"
  })
}

test "a switch stays on its spot, needs saving, and can be taken back" with scenarios {
  with_survey(cove, () => {
    program = start("survey.csv out", "Labels in meters")
    press(program, "w", "Saved")
    first = saved_files()
    press(program, "nf", "Labels in feet")
    expect screen(program).contains("Spot 2 of 2: crowded")
      and screen(program).contains("not saved")

    press(program, "u", "Labels in meters")
    expect screen(program).contains("the printed 4.0")
    press(program, "f", "Labels in feet")
    press(program, "f", "Labels in meters")
    save_and_quit(program)
    expect saved_files() == first
  })
}

test "a switch is saved by Ctrl-C, and the draft resumes in feet" with scenarios {
  with_survey(cove, () => {
    first = start_in_feet()
    leave(first, :ctrl_c)

    second = start("survey.csv out", "Labels in feet")
    expect shows_saved(second) and screen(second).contains("[19]")
    press(second, "u", "nothing to undo")
    press(second, "f", "Labels in meters")
    save_and_quit(second)
    expect read_file("out/selection.csv") == cove_in_meters
  })
}

test "a draft in feet is carried over in feet, and its changes are in meters" with scenarios {
  with_survey(cove, () => {
    save_and_quit(start_in_feet())
    write_file("new.csv", cove.replace("300,0,5", "300,0,4.8"))
    save_and_quit(start("new.csv new --from out --from-survey survey.csv", "Labels in feet"))
    expect read_file("new/selection.csv") == cove_in_feet.replace("5,16", "4.8,15")
    expect changes_in("new") == ["5,300,0,4.8,5,5,changed,"]
  })
}

test "an f in a note doesn't switch the labels" with scenarios {
  with_survey(cove, () => {
    program = start("survey.csv out", "Labels in meters")
    press(program, "rreef off ferry\r", "1 referred")
    expect screen(program).contains("Labels in meters")
    save_and_quit(program)
    expect concerns_in("out").has("7,hidden shallow,referred,reef off ferry")
    expect read_file("out/selection.csv") == cove_in_meters
  })
}

test "a draft that was saved before there were feet resumes in meters, as saved" with scenarios {
  with_survey(cove, () => {
    // These are the files that the program wrote then.
    draft = `{"survey_sha256":"29e7d0a40fb02f807ee1699cf893eb4a16f14b2a0392b1aa7b73b010f159ee69",`
      + `"choices":{"rules":{"scale":10000,"tolerance":500,"spacing":12},`
      + `"printed":[2,5,6],"crowded":[3],"referrals":[]}}`
    concerns = [
      `line,x,y,depth,concern,neighbor_line,neighbor_depth,shallower_by,spot,status,note`,
      `7,370,0,6,hidden shallow,6,9,3,1,open,`,
      `"3","40","0","5","crowded","2","4","-1","2","open",""`,
    ]

    write_file("out/draft.json", draft + "\n")
    write_file("out/selection.csv", cove_in_meters)
    write_file("out/concerns.csv", concerns.join("\n") + "\n")
    before = saved_files()
    program = start("survey.csv out", "Labels in meters")
    expect shows_saved(program)
    save_and_quit(program)
    expect saved_files() == before
  })
}

test "a label that a switch displaces is saved as a concern, and the draft resumes" with scenarios {
  with_survey("x,y,depth\n0,0,40\n45,0,41\n", () => {
    program = start("survey.csv out --spacing 1", "2 of 2 printed")
    press(program, "f", "1 had no room")
    save_and_quit(program)
    expect labels_in("out") == "131" and concerns_in("out") == ["3,crowded,open,"]
    expect shows_saved(start("survey.csv out", "Its label collides with 131."))
  })
}
