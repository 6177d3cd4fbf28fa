// Saving and leaving, after generated things have happened to the folder.
import server/scenarios { HostProcess, read_file, write_file }
import ../main {
  Stop, all_files, check_resumes, file_names, has_name, leave, names_if_rescued, open_and_refer,
  press, quit_with, remove_tree, rename, saved_files, saving_question, screen, shows_saved, start,
  with_survey,
}
import ../samples { rocks }

// What may happen while a draft is open.
type Event =
  | saved
  | moved_away
  | moved_back
  | other_draft_saved
  | draft_damaged
  | draft_removed
  | first_save_put_back
  | table_edited
  | rescue_name_taken
  | latest_save_removed

// Follows one run from outside, and says where its saves belong.
type Watch {
  program: HostProcess,
  // What the run has opened and written as out/draft.json, in order.
  drafts: List<Text>,
  // The draft.json that it last saved or else opened, which may be a rescue's, and what that held.
  latest: (Text, Text)?,
  notes: Size = 0,
  moves: Size = 0,
}

fn Watch.next_folder(self) -> Text {
  found = read_file("out/draft.json")
  if found is none or found == @drafts.last() { return "out" }
  var number = 1
  while has_name("out/rescued-{number}") { number += 1 }
  "out/rescued-{number}"
}

// Makes a new decision, and checks what the save does to the whole disk. Returns its folder.
fn Watch.check_save(edit self, save: fn(HostProcess)) -> Text {
  @notes += 1
  note = "note {@notes}."
  press(@program, "xr{note}\r", "Note: {note}")
  (folder, before) = (@next_folder(), all_files())
  save(@program)

  written = file_names.map(name => "{folder}/{name}")
  after = all_files()
  for path, contents in before { expect written.has(path) or after.get(path) == contents }
  expect Set.of(after.keys()) == Set.of(before.keys() + written)
  [some(draft), some(selection), some(listed)] = saved_files(folder) else panic("a file is missing")
  expect draft.contains(note) and listed.contains(note) and selection.ends_with("\n2,0,0,2,2.0\n")
  if folder == "out" { @drafts.push(draft) }
  @latest = ("{folder}/draft.json", draft)
  folder
}

fn Watch.check_resumes_from(self, folder: Str) {
  note = if @notes == 0 { "by hand" } else { "note {@notes}." }
  check_resumes(folder, ["Note: {note}", "0 open, 1 referred"])
}

fn Watch.play(edit self, event: Event, other_draft: [Text?]) {
  match event {
    :saved => {
      folder = @check_save(program => press(program, "w", "Saved"))
      expect shows_saved(@program) and names_if_rescued(screen(@program), folder)
    }
    :moved_away => if has_name("out") {
      @moves += 1
      rename("out", "./old-{@moves}")
    }
    :moved_back => if @moves > 0 {
      remove_tree("out")
      rename("./old-{@moves}", "out")
      @moves -= 1
    }
    :other_draft_saved => for at, name in file_names {
      write_file("out/{name}", other_draft[at] else panic("it was saved"))
    }
    :draft_damaged => write_file("out/draft.json", "")
    :draft_removed => scenarios.remove_file("out/draft.json")
    :first_save_put_back => if @drafts.first() is some(text) { write_file("out/draft.json", text) }
    :table_edited => write_file("out/selection.csv", "mine")
    :rescue_name_taken => if not has_name("out/rescued-2") { write_file("out/rescued-2", "mine") }
    :latest_save_removed => if @latest is some((path, _)) { scenarios.remove_file(path) }
  }
}

// Opens a new draft, or one with no tables whose note is "by hand", and lets the events happen.
fn watch_amid(events: [Event], is_resumed: Bool) -> Watch {
  other = open_and_refer("other")
  quit_with(other, "qy")
  other_draft = saved_files()

  rename("out", "elsewhere")
  opened = (other_draft[0] else panic("it was saved")).replace("\"other\"", " \"by hand\" ")
  if is_resumed { write_file("out/draft.json", opened) }
  var watch = Watch {
    program: start("survey.csv out", "1 of 3 printed"),
    drafts: if is_resumed { [opened] } else { [] },
    latest: if is_resumed { ("out/draft.json", opened) } else { none },
  }

  for event in events.first_items(10) { watch.play(event, other_draft) }
  watch
}

test "whatever happens to the folder, a save can be resumed, and replaces no draft but its own" (
  is_resumed: Bool,
  events: List<Event>,
  way: Stop?,
) with scenarios {
  with_survey(rocks, () => {
    var watch = watch_amid(events, is_resumed)
    folder = watch.check_save(program => leave(program, way))
    expect names_if_rescued(watch.program.stderr(), folder)
    watch.check_resumes_from(folder)
  })
}

test "with no new decision, leaving saves just if the latest draft.json isn't as it was left" (
  is_resumed: Bool,
  events: List<Event>,
  way: Stop?,
) with scenarios {
  with_survey(rocks, () => {
    watch = watch_amid(events, is_resumed)
    is_gone = watch.latest is some((path, text)) and read_file(path) != text
    (folder, before) = (watch.next_folder(), all_files())
    if way is not none {
      leave(watch.program, way)
    } else if is_gone or watch.notes == 0 {
      press(watch.program, "q", saving_question)
      quit_with(watch.program, if is_gone { "y" } else { "d" })
    } else {
      quit_with(watch.program, "q")
    }

    if is_gone {
      expect names_if_rescued(watch.program.stderr(), folder)
      watch.check_resumes_from(folder)
    } else {
      expect all_files() == before
    }
  })
}
