// soundings SURVEY FOLDER
//
// Thins a depth survey into the numbers of a chart, and asks about what it couldn't settle.
import cli
import io
import screen_io { ScreenIo }
import sockets
import terminal
import unix
import extra/term_ui as ui
import ./app { App, Saving }
import ./draft { Draft }
import ./labels { Scale }
import ./meters { Meters }
import ./rules { Rules, Spacing }
import ./sounding { Sounding }
import ./storage { Storage }
import ./survey
import ./view

type ToleranceInMeters = Meters where 0 <= it <= 12_000

// Thins SURVEY, a CSV file with the columns x, y and depth in meters, into the numbers of a chart.
// The draft is saved in FOLDER, and if one is already there, the work carries on from it.
data Options {
  survey: cli.File,
  folder: cli.File,
  scale: Scale?,  // draw the chart at 1:N (default 10000)
  // flag an omitted point that's shallower by more than this (default 0.5)
  tolerance: ToleranceInMeters?,
  spacing: Spacing?,  // keep printed depths this far apart on paper (default 12)
}

Options is cli.Cli {
  survey as "SURVEY"
  folder as "FOLDER"
  scale as "--scale N"
  tolerance as "--tolerance METERS"
  spacing as "--spacing MM"
}

// Returns these rules, with those that the command line gives in their place.
fn Options.applied_to(self, usual: Rules) -> Rules {
  Rules {
    scale: @scale else usual.scale,
    tolerance: @tolerance?.units else usual.tolerance,
    spacing: @spacing else usual.spacing,
  }
}

type Failure { message: LogLine }

// What a key can change.
data Work { app: App, folder: Storage }

// Takes over the terminal, runs the view until it ends, and then puts the terminal back. A signal
// sets no time limit, since a large survey may take long to catch up on keys and to save.
fn run_on_screen(edit work: Work) -> (ui.Ending, unix.SignalKind?) {
  terminal.full_screen(forever, screen => with ScreenIo = screen.io() {
    ui.run(edit work, ui.Options { uses_alt: false }, (edit next, edit provider) => {
      with ui.View = edit provider { view.show(edit next.app, edit next.folder) }
    })
  }) catch e {
    fail Failure { message: "can't use the terminal: {e}" }
  }
}

// Returns the soundings, and the storage that's tied to them.
fn read_survey(options: Options) -> (List<Sounding>, Storage) {
  contents = io.read(options.survey.path()) catch e {
    fail Failure { message: "can't read the survey: {e}" }
  }

  // Other columns may be in any encoding. A stray byte in one that's used still refuses its row.
  text = contents.utf8_lossy()
  soundings = survey.parse(text) catch e { fail Failure { message: "can't use the survey: {e}" } }
  (soundings, Storage.new(options.folder.path(), contents))
}

// Keeps a second run from saving over this one's decisions.
fn lock(folder: Path) -> io.Lock {
  io.make_folders(folder)
  io.lock("{folder}/", 0s) catch io.Error { reason: :busy, .. } {
    fail Failure { message: "that draft is already open in another run" }
  }
}

fn resume_or_begin(take soundings: List<Sounding>, edit folder: Storage, options: Options) -> App {
  claim if succeeds { result.draft.chart.survey.value == soundings }

  // An option that's given is never ignored, even if the draft was saved with another.
  claim if succeeds {
    (options.tolerance is none or options.tolerance?.units == result.draft.rules.tolerance)
      and (options.scale is none or options.scale == result.draft.rules.scale)
  }

  saved =
    folder.load(soundings) else return App.new(Draft.new(soundings, options.applied_to(Rules {})))

  rules = saved.rules
  if options.applied_to(rules) != rules {
    tolerance = Meters.units(rules.tolerance)
    used: LogLine = "--scale {rules.scale} --tolerance {tolerance} --spacing {rules.spacing}"
    fail Failure { message: "that draft was made with {used}. To change those, use a new folder" }
  }

  saving: Saving = if folder.has_tables_of(saved) { :saved } else { :unwritten }
  App.new(saved, saving)
}

fn run(options: Options) -> ui.Ending {
  // The survey that all the other claims speak of is the one that was read.
  claim before run_on_screen(work) {
    last survey.parse returned soundings and work.app.draft.chart.survey.value == soundings
  }

  var (soundings, folder) = read_survey(options)
  _lock = lock(folder.folder)
  app = resume_or_begin(soundings, edit folder, options)
  var work = Work { app, folder }

  // The screen still gets these signals. Once it has closed, none can cut the last save short.
  sockets.ignore_signals([:int, :term, :hup, :quit], () => {
    (ending, received) = run_on_screen(edit work)

    // If a signal stopped the program, it exits by that signal once main has returned.
    if received is some(signal) { Signals.exit_with_signal(signal) }

    // She wasn't asked, and a closed window shouldn't cost her the day's decisions.
    if ending is :interrupted and work.app.saving is :changed {
      work.folder.save(work.app.draft.value) catch e {
        fail Failure { message: "can't save the draft: {e}" }
      }
    }

    // Even after a save that she asked for, since the screen may have closed before she read it.
    if work.folder.rescued_in is some(name) {
      rescue: Path = "{work.folder.folder}/{name}"
      Log.line("soundings: the folder has another draft, so yours was saved in {rescue.display()}")
    }

    ending
  })
}

fn main() -> u8 {
  options = cli.read<Options>("soundings") catch e { return cli.report(e) }
  ending = run(options) catch e {
    return match e {
      Failure(failure) => io.report(1, "soundings: {failure.message}")
      storage.Problem(problem) => io.report(1, "soundings: can't use the folder: {problem}")
      io.Error(reason) => io.report(1, "soundings: can't use the folder: {reason}")
    }
  }

  match ending {
    :quit => 0
    :interrupted => 130  // as a shell reports Ctrl-C
  }
}
