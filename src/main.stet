// soundings SURVEY FOLDER [--from OLD_FOLDER --from-survey OLD_SURVEY]
//
// Thins a depth survey into the numbers of a chart, and asks about what it couldn't settle.
import cli
import io
import screen_io { ScreenIo }
import sockets
import terminal
import unix
import extra/term_ui as ui
import ./app { App }
import ./opening { Failure }
import ./options { Options }
import ./saving { save_if_at_risk }
import ./storage { SavedDraft, Storage }
import ./survey
import ./view

// What a key can change.
data Work { app: App, folder: Storage }

// Takes over the terminal, runs the view until it ends, and then puts the terminal back. A signal
// sets no time limit, since a large survey may take long to catch up on keys and to save.
fn run_on_screen(edit work: Work) -> (ui.Ending, unix.SignalKind?) {
  terminal.full_screen(forever, screen => with ScreenIo = screen.io() {
    ui.run(edit work, ui.Options { uses_alt: false }, (edit next, edit provider) => {
      with ui.View = edit provider { view.show(edit next.app, edit next.folder) }
    })
  }) catch e {
    fail Failure { message: "can't use the terminal: {e}" }
  }
}

fn run(options: Options) -> ui.Ending {
  // The survey that all the other claims speak of is the one that was read, with no line breaks.
  claim before run_on_screen(work) {
    last survey.parse(_, :refused) returned soundings
      and work.app.draft.chart.survey.value == soundings
  }

  (app, storage, _lock) = opening.open(options)
  var work = Work { app, folder: storage }

  // The screen still gets these signals. Once it has closed, none can cut the last save short.
  sockets.ignore_signals([:int, :term, :hup, :quit], () => {
    (ending, received) = run_on_screen(edit work)

    // If a signal stopped the program, it exits by that signal once main has returned.
    if received is some(signal) { Signals.exit_with_signal(signal) }

    if ending is :interrupted {
      save_if_at_risk(edit work.app, edit work.folder) catch e {
        fail Failure { message: "can't save the draft: {e}" }
      }
    }

    // Even after a save that she asked for, since the screen may have closed before she read it.
    if work.folder.latest is some(SavedDraft { folder, rescue: some(rescue), .. }) {
      Log.line("soundings: {rescue.cause}, so yours was saved in {folder.display()}")
    }

    ending
  })
}

fn main() -> u8 {
  options = cli.read<Options>("soundings") catch e { return cli.report(e) }
  ending = run(options) catch e { return io.report(1, "soundings: {e.message}") }

  match ending {
    :quit => 0
    :interrupted => 130  // as a shell reports Ctrl-C
  }
}
