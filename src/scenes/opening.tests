// The options, what's refused on opening, and the first screen.
import extra/tui
import server/scenarios { becomes_true, run_command, write_file }
import ../main { open_and_refer, quit_with, start, with_survey }
import ../samples { harbor, slope }

test "the options set the rules" with scenarios {
  with_survey(slope, () => {
    (options, expected) = each(
      ("", "1 open, 0 referred  2 of 3 printed"),
      ("--tolerance 4", "0 open, 0 referred  2 of 3 printed"),
      ("--scale 2000", "0 open, 0 referred  3 of 3 printed"),
      ("--spacing 20", "0 open, 0 referred  1 of 3 printed"),
    )

    program = start("survey.csv out {options}", expected)
    quit_with(program, "qd")
  })
}

test "an option that's out of range is refused" with scenarios {
  with_survey(slope, () => {
    option = each("--scale 0", "--tolerance=-1", "--spacing 0")
    expect run_command("survey.csv out {option}").exit_code == 2
  })
}

test "it says what's wrong with a survey, or that there's no terminal" with scenarios {
  with_survey(slope, () => {
    write_file("bad.csv", "x,y,depth\n0,0,2\n0,1,deep\n")
    (file, expected) = each(
      ("bad.csv", "line 3: depth isn't a number of meters"),
      ("absent.csv", "can't read the survey"),
      ("survey.csv", "can't use the terminal"),
    )

    ran = run_command("{file} out")
    expect ran.exit_code == 1 and ran.stderr.contains(expected)
  })
}

test "a second run can't open a draft that's in use" with scenarios {
  with_survey(slope, () => {
    first = open_and_refer("wreck?")
    second = run_command("survey.csv out")
    expect second.exit_code == 1 and second.stderr.contains("already open")
    quit_with(first, "qy")
  })
}

test "at 60 columns, the harbor's counts, scale and tolerance are whole" with scenarios {
  with_survey(harbor, () => {
    program = start("survey.csv out", "41 of 3,750 printed")
    drawn = program.terminal_output().size
    program.resize(60, 24)
    expect becomes_true(5s, () => program.terminal_output().size > drawn)

    var pane = tui.Pane.new(60, 24, 0)
    _ = pane.push(program.terminal_output().bytes[drawn..])
    for part in ["26 open, 0 referred", "41 of 3,750 printed", "1:10,000", "tolerance 0.5 m"] {
      expect pane.frame(0).text().contains(part)
    }
  })
}
