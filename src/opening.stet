// Reads the survey, and opens a draft of it: a new one, a saved one, or one that's carried over.
import io
import ./app { App, Saving }
import ./carrying { carry_over }
import ./draft { Draft }
import ./draft_json { digest }
import ./inspection
import ./meters { Meters }
import ./options { Options }
import ./rules { Rules }
import ./saved_files { tables_of }
import ./sounding { Sounding }
import ./storage { Storage }
import ./survey { LineBreaks }
import ./wording

// Why the program can't go on.
pub data Failure { message: LogLine }

// The folder is closed to other runs for as long as the lock is held.
pub fn open(options: Options) -> (App, Storage, io.Lock) {
  {
    if options.from is some(old_folder) and options.from_survey is some(old_survey) {
      open_carried(read_old_draft(old_survey.path(), old_folder.path()), options)
    } else {
      open_from_folder(options)
    }
  } catch e {
    reason: LogLine = match e {
      Failure(failure) => fail failure
      draft_json.Problem(problem) if problem is :other_survey => "{problem}. {how_to_carry}"
      draft_json.Problem(problem) => "{problem}"
      inspection.Problem(problem) => "{problem}"
      io.Error(error) => "{error}"
    }

    fail Failure { message: "can't use the folder: {reason}" }
  }
}

const how_to_carry: LogLine = "To carry it over, give a new folder, with --from and --from-survey"

fn open_from_folder(options: Options) -> (App, Storage, io.Lock) {
  (soundings, sha256) = read_survey("the survey", options.survey.path(), :refused)
  var folder = Storage.new(options.folder.path(), sha256)
  held = lock(folder.folder)
  app = resume_or_begin(soundings, edit folder, options)
  (app, folder, held)
}

fn resume_or_begin(take soundings: List<Sounding>, edit folder: Storage, options: Options) -> App {
  claim if succeeds { result.draft.chart.survey.value == soundings }

  // An option that's given is never ignored, even if the draft was saved with another.
  claim if succeeds {
    (options.tolerance is none or options.tolerance?.units == result.draft.rules.tolerance)
      and (options.scale is none or options.scale == result.draft.rules.scale)
  }

  saved = folder.load_to_edit(soundings)
    else return App.new(Draft.new(soundings, options.applied_to(Rules {})))

  rules = saved.rules
  if options.applied_to(rules) != rules {
    tolerance = Meters.units(rules.tolerance)
    used: LogLine = "--scale {rules.scale} --tolerance {tolerance} --spacing {rules.spacing}"
    fail Failure { message: "that draft was made with {used}. To change those, use a new folder" }
  }

  // Only the draft can tell whether its saves write changes.csv.
  inspection.check_for_links(folder.folder, tables_of(saved))
  saving: Saving = if inspection.has_tables_of(folder.folder, saved) { :saved } else { :unwritten }
  App.new(saved, saving)
}

fn open_carried(earlier: Draft, options: Options) -> (App, Storage, io.Lock) {
  (soundings, sha256) = read_survey("the survey", options.survey.path(), :refused)

  // This comes before the lock, so that no folder is made if it's refused.
  app = begin_from(earlier, soundings, options)
  folder = Storage.new(options.folder.path(), sha256)
  held = lock(folder.folder)
  inspection.check_is_free_for(folder.folder, app.draft.value)
  (app, folder, held)
}

fn begin_from(earlier: Draft, take soundings: List<Sounding>, options: Options) -> App {
  claim if succeeds { result.draft.chart.survey.value == soundings }

  // Each rule is the one that's given, or else the old draft's.
  claim if succeeds {
    result.draft.rules.tolerance == (options.tolerance?.units else earlier.rules.tolerance)
      and result.draft.rules.scale == (options.scale else earlier.rules.scale)
      and result.draft.rules.spacing == (options.spacing else earlier.rules.spacing)
  }

  carried = carry_over(earlier, soundings, options.applied_to(earlier.rules))
    else fail Failure { message: "no sounding of the old survey is at a place in the new one" }

  notice = wording.carried_over(earlier, carried)
  App.new(carried.draft, notice: :done(notice))
}

// Reads a draft as resuming it would, but makes and changes nothing. The lock is shared, which
// needs no right to write there, and is still refused while another run has the draft open.
fn read_old_draft(file: Path, path: Path) -> Draft {
  claim never uses files except [files.read, io.Folder.lock]

  // She has to be able to carry a draft over to the survey that mends its line breaks.
  (soundings, sha256) = read_survey("the old survey", file, :allowed)
  var folder = Storage.new(path, sha256)
  saved = {
    _lock = io.Folder.open_to_read(path).lock(0s, shared: true)
    folder.load(soundings)
  } catch e {
    message: LogLine = match e {
      io.Error { reason: :busy, .. } => "the old draft is open in another run"
      else => "can't use the old folder: {e}"
    }

    fail Failure { message }
  }

  saved else fail Failure { message: "the old folder has no draft" }
}

// Returns the soundings, and the file's digest.
fn read_survey(name: LogLine, file: Path, line_breaks: LineBreaks) -> (List<Sounding>, Text) {
  contents = io.read(file) catch e { fail Failure { message: "can't read {name}: {e}" } }

  // Other columns may be in any encoding. A stray byte in one that's used still refuses its row.
  text = contents.utf8_lossy()
  soundings = survey.parse(text, line_breaks) catch e {
    fail Failure { message: "can't use {name}: {e}" }
  }

  (soundings, digest(contents))
}

// Keeps a second run from saving over this one's decisions.
fn lock(folder: Path) -> io.Lock {
  io.make_folders(folder)
  io.lock("{folder}/", 0s) catch io.Error { reason: :busy, .. } {
    fail Failure { message: "that draft is already open in another run" }
  }
}
