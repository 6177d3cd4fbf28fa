// soundings SURVEY FOLDER [--from OLD_FOLDER --from-survey OLD_SURVEY]
//
// Thins a depth survey into the numbers of a chart, and asks about what it couldn't settle.
import cli
import io
import screen_io { ScreenIo }
import sockets
import terminal
import unix
import extra/term_ui as ui
import ./app { App, Saving }
import ./carrying { carry_over }
import ./draft { Draft }
import ./draft_json
import ./inspection
import ./labels { Scale }
import ./meters { Meters }
import ./rules { Rules, Spacing }
import ./saved_files { tables_of, tables_of_every_draft }
import ./sounding { Sounding }
import ./storage { SavedDraft, Storage }
import ./survey { LineBreaks }
import ./view
import ./wording

type ToleranceInMeters = Meters where 0 <= it <= 12_000

// Thins SURVEY, a CSV file with the columns x, y and depth in meters, into the numbers of a chart.
// The draft is saved in FOLDER, and if one is already there, the work carries on from it.
data Options {
  survey: cli.File,
  folder: cli.File,
  scale: Scale?,  // draw the chart at 1:N (default 10000)
  // flag an omitted point that's shallower by more than this (default 0.5)
  tolerance: ToleranceInMeters?,
  spacing: Spacing?,  // keep printed depths this far apart on paper (default 12)
  // carry over the draft that's there, with its scale, tolerance and spacing unless they're given
  from: cli.File?,
  from_survey: cli.File?,  // the survey that the old draft was made from
} where (from is none) == (from_survey is none), "--from and --from-survey go together"

Options is cli.Cli {
  survey as "SURVEY"
  folder as "FOLDER"
  scale as "--scale N"
  tolerance as "--tolerance METERS"
  spacing as "--spacing MM"
  from as "--from OLD_FOLDER"
  from_survey as "--from-survey OLD_SURVEY"
}

// Returns these rules, with those that the command line gives in their place.
fn Options.applied_to(self, usual: Rules) -> Rules {
  Rules {
    scale: @scale else usual.scale,
    tolerance: @tolerance?.units else usual.tolerance,
    spacing: @spacing else usual.spacing,
  }
}

type Failure { message: LogLine }

// What a key can change.
data Work { app: App, folder: Storage }

// Takes over the terminal, runs the view until it ends, and then puts the terminal back. A signal
// sets no time limit, since a large survey may take long to catch up on keys and to save.
fn run_on_screen(edit work: Work) -> (ui.Ending, unix.SignalKind?) {
  terminal.full_screen(forever, screen => with ScreenIo = screen.io() {
    ui.run(edit work, ui.Options { uses_alt: false }, (edit next, edit provider) => {
      with ui.View = edit provider { view.show(edit next.app, edit next.folder) }
    })
  }) catch e {
    fail Failure { message: "can't use the terminal: {e}" }
  }
}

// Returns the soundings, and the storage that's tied to them.
fn read_survey(
  name: LogLine,
  file: Path,
  line_breaks: LineBreaks,
  take folder: Path,
) -> (List<Sounding>, Storage) {
  contents = io.read(file) catch e { fail Failure { message: "can't read {name}: {e}" } }

  // Other columns may be in any encoding. A stray byte in one that's used still refuses its row.
  text = contents.utf8_lossy()
  soundings = survey.parse(text, line_breaks) catch e {
    fail Failure { message: "can't use {name}: {e}" }
  }

  (soundings, Storage.new(folder, contents))
}

// Keeps a second run from saving over this one's decisions.
fn lock(folder: Path) -> io.Lock {
  io.make_folders(folder)
  io.lock("{folder}/", 0s) catch io.Error { reason: :busy, .. } {
    fail Failure { message: "that draft is already open in another run" }
  }
}

// Reads a draft as resuming it would, but makes and changes nothing. The lock is shared, which
// needs no right to write there, and is still refused while another run has the draft open.
fn read_old_draft(file: Path, path: Path) -> Draft {
  claim never uses files except [files.read, io.Folder.lock]

  // She has to be able to carry a draft over to the survey that mends its line breaks.
  var (soundings, folder) = read_survey("the old survey", file, :allowed, path)
  saved = {
    _lock = io.Folder.open_to_read(path).lock(0s, shared: true)
    folder.load(soundings)
  } catch e {
    message: LogLine = match e {
      io.Error { reason: :busy, .. } => "the old draft is open in another run"
      else => "can't use the old folder: {e}"
    }

    fail Failure { message }
  }

  saved else fail Failure { message: "the old folder has no draft" }
}

fn begin_from(earlier: Draft, take soundings: List<Sounding>, options: Options) -> App {
  claim if succeeds { result.draft.chart.survey.value == soundings }

  // Each rule is the one that's given, or else the old draft's.
  claim if succeeds {
    result.draft.rules.tolerance == (options.tolerance?.units else earlier.rules.tolerance)
      and result.draft.rules.scale == (options.scale else earlier.rules.scale)
      and result.draft.rules.spacing == (options.spacing else earlier.rules.spacing)
  }

  carried = carry_over(earlier, soundings, options.applied_to(earlier.rules))
    else fail Failure { message: "no sounding of the old survey is at a place in the new one" }

  notice = wording.carried_over(earlier, carried)
  App.new(carried.draft, notice: :done(notice))
}

fn resume_or_begin(take soundings: List<Sounding>, edit folder: Storage, options: Options) -> App {
  claim if succeeds { result.draft.chart.survey.value == soundings }

  // An option that's given is never ignored, even if the draft was saved with another.
  claim if succeeds {
    (options.tolerance is none or options.tolerance?.units == result.draft.rules.tolerance)
      and (options.scale is none or options.scale == result.draft.rules.scale)
  }

  saved =
    folder.load(soundings) else return App.new(Draft.new(soundings, options.applied_to(Rules {})))

  rules = saved.rules
  if options.applied_to(rules) != rules {
    tolerance = Meters.units(rules.tolerance)
    used: LogLine = "--scale {rules.scale} --tolerance {tolerance} --spacing {rules.spacing}"
    fail Failure { message: "that draft was made with {used}. To change those, use a new folder" }
  }

  saving: Saving = if inspection.has_tables_of(folder.folder, saved) { :saved } else { :unwritten }
  App.new(saved, saving)
}

fn open(options: Options) -> (Work, io.Lock) {
  earlier = if options.from is some(path) and options.from_survey is some(file) {
    some(read_old_draft(file.path(), path.path()))
  } else {
    none
  }

  var (soundings, folder) =
    read_survey("the survey", options.survey.path(), :refused, options.folder.path())
  if earlier is some(old_draft) {
    // This comes before the lock, so that no folder is made if it's refused.
    app = begin_from(old_draft, soundings, options)
    held = lock(folder.folder)
    inspection.check_for_links(folder.folder, tables_of(app.draft.value))
    inspection.check_is_unused(folder.folder)
    return (Work { app, folder }, held)
  }

  held = lock(folder.folder)

  // A link can make a draft look missing or damaged, so that's said first. But only the draft can
  // tell whether its saves write changes.csv.
  inspection.check_for_links(folder.folder, tables_of_every_draft)
  app = resume_or_begin(soundings, edit folder, options)
  inspection.check_for_links(folder.folder, tables_of(app.draft.value))
  (Work { app, folder }, held)
}

fn run(options: Options) -> ui.Ending {
  // The survey that all the other claims speak of is the one that was read, with no line breaks.
  claim before run_on_screen(work) {
    last survey.parse(_, :refused) returned soundings
      and work.app.draft.chart.survey.value == soundings
  }

  var (work, _lock) = open(options)

  // The screen still gets these signals. Once it has closed, none can cut the last save short.
  sockets.ignore_signals([:int, :term, :hup, :quit], () => {
    (ending, received) = run_on_screen(edit work)

    // If a signal stopped the program, it exits by that signal once main has returned.
    if received is some(signal) { Signals.exit_with_signal(signal) }

    // She wasn't asked, and a closed window shouldn't cost her the day's decisions.
    if ending is :interrupted and (work.app.saving is :changed or work.folder.has_lost_draft()) {
      work.folder.save(work.app.draft.value) catch e {
        fail Failure { message: "can't save the draft: {e}" }
      }
    }

    // Even after a save that she asked for, since the screen may have closed before she read it.
    if work.folder.latest is some(SavedDraft { folder, rescue: some(rescue), .. }) {
      Log.line("soundings: {rescue.cause}, so yours was saved in {folder.display()}")
    }

    ending
  })
}

fn main() -> u8 {
  options = cli.read<Options>("soundings") catch e { return cli.report(e) }
  ending = run(options) catch e {
    return match e {
      Failure(failure) => io.report(1, "soundings: {failure.message}")
      draft_json.Problem(problem) if problem is :other_survey => {
        advice: LogLine = "To carry it over, give a new folder, with --from and --from-survey"
        io.report(1, "soundings: can't use the folder: {problem}. {advice}")
      }
      draft_json.Problem(problem) => io.report(1, "soundings: can't use the folder: {problem}")
      inspection.Problem(problem) => io.report(1, "soundings: can't use the folder: {problem}")
      io.Error(reason) => io.report(1, "soundings: can't use the folder: {reason}")
    }
  }

  match ending {
    :quit => 0
    :interrupted => 130  // as a shell reports Ctrl-C
  }
}
