// These tests run the real main on a simulated machine, with a terminal.
import extra/tui
import server/scenarios { HostProcess, becomes_true, run_command, start_command, write_file }

// At the usual scale, the 5 is omitted, and is nearest to the 9.
const slope = "x,y,depth\n0,0,2\n0,90,5\n0,130,9\n"

fn screen(program: HostProcess) -> Text {
  var pane = tui.Pane.new(80, 24, 0)
  _ = pane.push(program.terminal_output().bytes)
  pane.frame(0).text()
}

// Starts the program, and waits for the screen to show the text.
fn start(arguments: Str, expected: Str) -> HostProcess {
  program = start_command(arguments, has_terminal: true)
  expect becomes_true(5s, () => screen(program).contains(expected))
  program
}

fn with_survey(steps: fn()) {
  scenarios.run(main, autostart: false, () => {
    write_file("survey.csv", slope)
    steps()
  })
}

test "the options set the rules" with scenarios {
  with_survey(() => {
    (options, expected) = each(
      ("", "1 open, 0 referred  2 of 3 printed"),
      ("--tolerance 4", "0 open, 0 referred  2 of 3 printed"),
      ("--scale 2000", "0 open, 0 referred  3 of 3 printed"),
      ("--spacing 20", "0 open, 0 referred  1 of 3 printed"),
    )

    program = start("survey.csv {options}", expected)
    program.type_text("q")
    expect program.wait_for_exit(5s) == 0
  })
}

test "an option that's out of range is refused" with scenarios {
  with_survey(() => {
    option = each("--scale 0", "--tolerance=-1", "--spacing 0")
    expect run_command("survey.csv {option}").exit_code == 2
  })
}

test "it says what's wrong with a survey, or that there's no terminal" with scenarios {
  with_survey(() => {
    write_file("bad.csv", "x,y,depth\n0,0,2\n0,1,deep\n")
    (file, expected) = each(
      ("bad.csv", "line 3: depth isn't a number of meters"),
      ("absent.csv", "can't read the survey"),
      ("survey.csv", "can't use the terminal"),
    )

    ran = run_command(file)
    expect ran.exit_code == 1 and ran.stderr.contains(expected)
  })
}
