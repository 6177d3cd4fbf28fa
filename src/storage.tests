import sim
import system { FakeDisk, FakeLog }
import ./carrying { carry_over }
import ./draft { Choices }
import ./inspection { has_tables_of }
import ./reports
import ./rules { Rules }
import ./samples { slope }
import ./saved_files { concerns_file, selection_file }
import ./survey

fn disk_with_folder() -> FakeDisk {
  var disk = FakeDisk.new()
  disk.folders["out"] = true
  disk
}

with Fs, Disk, FileInfo, FileControl = disk_with_folder(), Log = FakeLog.new()

fn storage() -> Storage { Storage.new("out", digest(slope)) }

fn first_draft() -> Draft { Draft.new(survey.parse(slope), Rules {}) }

fn second_draft() -> Draft {
  var current = first_draft()
  current.refer(current.spots()[0], "wreck?")
  current.swap(current.spots()[0].shallowest())
  current
}

// It was carried over from a survey in which the 9 had this depth.
fn carried_draft(old_depth: Str = "8") -> Draft {
  earlier = Draft.new(survey.parse(slope.replace("130,9", "130,{old_depth}")), Rules {})
  carry_over(earlier, survey.parse(slope), Rules {})?.draft else panic("all have successors")
}

// Returns the storage of a run that has saved this draft.
fn after_saving(current: Draft) -> Storage {
  var folder = storage()
  folder.save(current)
  folder
}

fn loaded(path: Path = "out") -> Choices? {
  var folder = Storage.new(path, digest(slope))
  folder.load(survey.parse(slope)).map(saved => saved.choices())
}

fn has_file(name: Str) -> Bool { io.exists("out/{name}") }

fn has_both_tables() -> Bool { has_file(selection_file) and has_file(concerns_file) }

test "a saved draft loads again" {
  expect loaded() is none and not has_both_tables()
  _ = after_saving(second_draft())
  expect loaded() == second_draft().choices() and has_both_tables()
  expect io.list_names("out") == ["concerns.csv", "draft.json", "selection.csv"]
}

test "a draft that was carried over loads again with its changes, even from a rescue" {
  is_rescued = each(true, false)
  path: Path = if is_rescued { "out/rescued-1" } else { "out" }
  if is_rescued { _ = after_saving(first_draft()) }
  _ = after_saving(carried_draft())
  expect loaded(path) == carried_draft().choices()
  expect io.list_names(path) == ["changes.csv", "concerns.csv", "draft.json", "selection.csv"]
  expect io.read_text("{path}/changes.csv").lines()[1..] == ["4,0,130,9,4,8,changed,"]
}

test "a draft that wasn't carried over is saved just as it was before any could be" {
  choices = `{"rules":{"scale":10000,"tolerance":500,"spacing":12},"printed":[2,4],`
    + `"crowded":[],"referrals":[]}`
  text = `{"survey_sha256":"` + digest(slope) + `","choices":` + choices + "}\n"
  io.save("out/draft.json", text)
  expect loaded() == first_draft().choices()
    and draft_json.encode(first_draft(), digest(slope)) == text
}

test "a draft in feet is saved and loaded in feet, and no other unit is taken" {
  choices = Choices { ..first_draft().choices(), unit: :feet }
  _ = after_saving(Draft.resume(survey.parse(slope), choices) else panic("there's room"))
  expect loaded() == choices
  expect io.read_text("out/selection.csv") == "line,x,y,depth,label_ft\n2,0,0,2,6\n4,0,130,9,29\n"

  io.save("out/draft.json", io.read_text("out/draft.json").replace("feet", "fathoms"))
  expect loaded() fails draft_json.Problem.damaged
}

test "changes that couldn't have come from carrying are refused as damaged" {
  _ = after_saving(carried_draft())
  (good, bad) = each((`"changed","line":4`, `"changed","line":7`), ("changed", "gone"))
  io.save("out/draft.json", io.read_text("out/draft.json").replace(good, bad))
  expect loaded() fails draft_json.Problem.damaged
}

test "a save removes another draft's changes.csv, but no other file of that name" {
  var folder = after_saving(first_draft())
  is_stray = each(true, false)
  text = if is_stray { reports.changes_table(carried_draft()) } else { "line,x,y,depth\n" }
  io.save("out/changes.csv", text else panic("it was carried over"))
  expect has_tables_of("out", first_draft()) != is_stray
  folder.save(first_draft())
  expect has_tables_of("out", first_draft()) and has_file(changes_file) != is_stray
}

test "a draft of another survey is refused" {
  _ = after_saving(first_draft())
  changed = slope.replace("0,90,5", "0,90,1")
  var folder = Storage.new("out", digest(changed))
  expect folder.load(survey.parse(changed)) fails draft_json.Problem.other_survey
}

test "a damaged draft is refused" {
  _ = after_saving(first_draft())
  (good, bad) = each(("[2,4]", "[2,7]"), ("10000", "100000"), ("500", "-1"), ("}}", "}"))
  io.save("out/draft.json", io.read_text("out/draft.json").replace(good, bad))
  expect loaded() fails draft_json.Problem.damaged
}

test "someone else's tables aren't taken over" {
  io.save("out/{each(selection_file, concerns_file, changes_file)}", "mine")
  expect loaded() fails inspection.Problem.other_files
}

test "a full disk leaves the last save whole" {
  var folder = after_saving(first_draft())
  Fs.free_bytes = 250
  expect folder.save(second_draft()) fails io.Error { reason: :full, .. }
  expect loaded() == first_draft().choices() and has_both_tables()
}

// Returns false if the save made fewer calls than that, and so met no fault.
fn save_with_fault(edit folder: Storage, current: Draft, after_calls: Int) -> Bool {
  Fs.failing_calls = [after_calls]
  folder.save(current) catch _ {}
  is_met = Fs.failing_calls.is_empty()
  Fs.failing_calls = []
  is_met
}

const most_calls = 150

type Calls = Int where 0 <= it <= most_calls

test "saves that fail at any point don't make the run's draft another's" (later: List<Calls>) {
  var folder = after_saving(first_draft()), current = second_draft()
  calls = each(0..=most_calls)
  is_met = save_with_fault(edit folder, current, calls)
  expect if calls == 0 { is_met } else { calls < most_calls or not is_met }
  for index, more in later.first_items(2) {
    current = first_draft()
    current.refer(current.spots()[0], "note {index}")
    _ = save_with_fault(edit folder, current, more)
  }

  folder.save(current)
  expect loaded() == current.choices() and has_both_tables()
  expect io.list_names("out") == ["concerns.csv", "draft.json", "selection.csv"]
}

test "wherever a save fails, a selection is only ever beside its own changes" {
  drafts = [carried_draft(), each(carried_draft("7"), second_draft())]
  var folder = after_saving(drafts[0])
  if drafts[1].changes is none { io.remove("out/draft.json") }
  calls = each(0..=most_calls)
  is_met = save_with_fault(edit folder, drafts[1], calls)
  expect if calls == 0 { is_met } else { calls < most_calls or not is_met }
  if has_file(draft_file) and has_file(selection_file) {
    expect drafts.any(each => each.choices() == loaded() and has_tables_of("out", each))
  }

  folder.save(drafts[1])
  expect loaded() == drafts[1].choices() and has_tables_of("out", drafts[1])
}

test "a rescue that fails at any point leaves the other draft alone, and can be tried again" {
  _ = after_saving(first_draft())
  others = copy Fs.files
  var folder = storage()
  calls = each(0..=most_calls)
  is_met = save_with_fault(edit folder, second_draft(), calls)
  expect if calls == 0 { is_met } else { calls < most_calls or not is_met }
  if folder.latest?.rescue is none { folder.save(second_draft()) }

  name = folder.latest?.rescue?.name else panic("it was rescued")
  expect loaded("out/{name}") == second_draft().choices()
  expect io.read("out/{name}/{selection_file}") == reports.selection_table(second_draft())
  for path, contents in others { expect Fs.files.get(path) == contents }
}

test "a draft.json that can't be read is left alone" {
  if each(true, false) {
    io.make_folders("out/draft.json")
  } else {
    io.save("out/draft.json", "private")
    Fs.denied = ["out/draft.json"]
  }

  expect after_saving(first_draft()).latest?.rescue?.name == "rescued-1"
  expect io.list_names("out") == ["draft.json", "rescued-1"]
}

fn holds(name: Str, text: Str) -> Bool {
  Fs.files.get("out/{name}") is some(contents) and contents == text
}

// Saves over an earlier draft amid faults. A crash starts the save again, even if it had finished.
fn check_save_amid_faults(except: [sim.FaultKind] = [], replay: Str = "") {
  drafts = [first_draft(), second_draft()]
  tables = drafts.map(each => (reports.selection_table(each), reports.concerns_table(each)))
  texts = drafts.map(each => draft_json.encode(each, digest(slope)))
  for (name, text) in [
    (draft_file, texts[0]),
    (selection_file, tables[0].0),
    (concerns_file, tables[0].1),
  ] {
    Fs.files["out/{name}"] = copy text.bytes
  }

  // A run that starts again after a crash has opened whichever draft was there.
  opened = Storage { ..storage(), own_drafts: texts.map(text => digest(text)) }

  always(
    () => {
      not Fs.files.has("out/selection.csv")
        or tables.any(pair => holds(selection_file, pair.0) and holds(concerns_file, pair.1))
    },
    () => {
      simulate(except: except, replay: replay, () => sim.with_crashes(() => {
        Log.line("saving")
        var folder = copy opened
        folder.save(drafts[1]) catch _ { return }
        Log.line("saved")
      }))

      Disk.restart(Sim.below(9))
    },
  )

  choices = loaded()
  resumed = drafts.find_where(each => each.choices() == choices) else panic("the draft is lost")
  if has_both_tables() { expect holds(selection_file, tables[resumed].0) }
  if Log.lines.has("saved") { expect resumed == 1 }
  if Log.lines.last() == "saved" { expect has_both_tables() }
}

// A save has more single faults than the gate tries in one test. Each of these three leaves out
// other kinds, so the gate tries every fault, and `--for` can still combine any two kinds.
test "amid all faults but crashes, a selection is only ever beside its own concerns and draft" {
  check_save_amid_faults(except: [:crash])
}

test "amid all faults but errors and lost calls, the same holds" {
  check_save_amid_faults(except: [:error, :lost_request, :lost_reply])
}

test "amid all faults but delays, the same holds" {
  check_save_amid_faults(except: [:slow, :late_request, :outage])
}

test "a save that's cut short after one that finished loses no decision" {
  check_save_amid_faults(
    replay: "crash_after(Log.line, 3), crash(Disk.open, 1), error(Disk.open_to_change, 27, failed(other))"
  )
}
