// soundings SURVEY
//
// Thins a depth survey into the numbers of a chart, and asks about what it couldn't settle.
import cli
import io
import screen_io { ScreenIo }
import terminal
import extra/term_ui as ui
import ./app { App }
import ./draft { Draft }
import ./labels { Scale }
import ./meters { Meters }
import ./rules { Rules, Spacing }
import ./survey
import ./view

type ToleranceInMeters = Meters where 0 <= it <= 12_000

// Thins SURVEY, a CSV file with the columns x, y and depth in meters, into the numbers of a chart.
data Options {
  survey: cli.File,
  scale: Scale?,                  // draw the chart at 1:N (default 10000)
  tolerance: ToleranceInMeters?,  // flag an omitted point that's this much shallower (default 0.5)
  spacing: Spacing?,              // keep printed depths this far apart on paper (default 12)
}

Options is cli.Cli {
  survey as "SURVEY"
  scale as "--scale N"
  tolerance as "--tolerance METERS"
  spacing as "--spacing MM"
}

// Returns these rules, with those that the command line gives in their place.
fn Options.applied_to(self, usual: Rules) -> Rules {
  Rules {
    scale: @scale else usual.scale,
    tolerance: @tolerance?.units else usual.tolerance,
    spacing: @spacing else usual.spacing,
  }
}

type Failure { message: LogLine }

// How long the program has to finish after a signal such as SIGTERM.
const time_to_stop = 5s

// Takes over the terminal, runs the view until it ends, and then puts the terminal back.
fn run_on_screen(edit app: App) -> ui.Ending {
  (ending, received) = terminal.full_screen(time_to_stop, screen => with ScreenIo = screen.io() {
    ui.run(edit app, ui.Options { uses_alt: false }, (edit next, edit provider) => {
      with ui.View = edit provider { view.show(edit next) }
    })
  }) catch e {
    fail Failure { message: "can't use the terminal: {e}" }
  }

  // If a signal stopped the program, it exits by that signal once main has returned.
  if received is some(signal) { Signals.exit_with_signal(signal) }
  ending
}

fn run(options: Options) -> ui.Ending {
  text = io.read_text(options.survey.path()) catch e {
    fail Failure { message: "can't read the survey: {e}" }
  }

  soundings = survey.parse(text) catch e { fail Failure { message: "can't use the survey: {e}" } }
  var app = App.new(Draft.new(soundings, options.applied_to(Rules {})))
  run_on_screen(edit app)
}

fn main() -> u8 {
  options = cli.read<Options>("soundings") catch e { return cli.report(e) }
  ending = run(options) catch failure { return io.report(1, "soundings: {failure.message}") }
  match ending {
    :quit => 0
    :interrupted => 130  // as a shell reports Ctrl-C
  }
}
