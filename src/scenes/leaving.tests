// Quitting, and being stopped by Ctrl-C, a signal or a closed terminal.
import sim
import server/scenarios { read_file }
import ../main {
  Stop, check_resumes, leave, open_and_refer, press, quit_with, referred_tables, remove_tree,
  save_and_quit, saved_tables, saving_question, start, stop, swapped_tables, with_survey,
}
import ../samples { cove, slope }

test "q asks nothing if the folder was left alone" with scenarios {
  with_survey(cove, () => {
    program = start("survey.csv out", "3 of 6 printed")
    press(program, "a", "4 of 6 printed")
    save_and_quit(program)
    check_resumes("out", ["4 of 6 printed"])
  })
}

test "leaving saves the draft again if its folder was deleted after the last save" with scenarios {
  with_survey(cove, () => {
    program = start("survey.csv out", "3 of 6 printed")
    press(program, "aw", "Saved")
    remove_tree("out")
    if each(true, false) {
      press(program, "q", saving_question)
      quit_with(program, "y")
    } else {
      leave(program, :ctrl_c)
    }

    check_resumes("out", ["4 of 6 printed"])
  })
}

test "decisions are saved after Ctrl-C, a signal or a closed terminal" with scenarios {
  with_survey(slope, () => {
    program = open_and_refer("wreck?")
    leave(program, each(Stop.all))
    expect read_file("out/concerns.csv") is some(listed) and listed.contains("wreck?")
  })
}

test "if that last save fails, it says so" with scenarios {
  with_survey(slope, () => {
    program = open_and_refer("wreck?")
    scenarios.set_disk_fault(:full)
    program.type_text("\x03")
    expect program.wait_for_exit(10s) == 1
    expect (program.stderr() + program.terminal_output()).contains("can't save the draft")
  })
}

test "a signal in the middle of a save loses no decision" with scenarios {
  with_survey(slope, () => {
    program = open_and_refer("wreck?")
    press(program, "w", "Saved")
    press(program, "s", "Swapped")
    operation = each(1..=100)
    (_, sent) = sim.pause_at_file_operation(
      operation,
      1m,
      () => {
        program.type_text("w")
        scenarios.wait(1s)
      },
      _ => program.signal(:term),
    )

    if operation == 1 { expect sent is not none }
    if operation == 100 { expect sent is none }  // So no operation was left out.
    if sent is not none { expect program.wait_for_exit(10s) == 143 }
    expect saved_tables() == swapped_tables
  })
}

test "a second Ctrl-C doesn't cut the last save short" with scenarios {
  with_survey(slope, () => {
    program = open_and_refer("wreck?")
    _ = sim.pause_at_file_operation(
      1,
      1m,
      () => {
        program.type_text("\x03")
        scenarios.wait(1s)
      },
      _ => program.signal(:int),  // The terminal is back in its usual mode by now.
    )

    expect program.wait_for_exit(10s) == 130
    expect saved_tables() == referred_tables
  })
}

type FileOperation = Int where 1 <= it <= 100

test "however it's stopped, and whatever stops it again during the last save, nothing is lost" (
  first: Stop,
  second: Stop,
  operation: FileOperation,
) with scenarios {
  with_survey(slope, () => {
    program = open_and_refer("wreck?")
    (_, sent) = sim.pause_at_file_operation(
      operation,
      1m,
      () => {
        stop(program, first)
        scenarios.wait(2s)
      },
      _ => {
        scenarios.wait(500ms)  // The runtime drops a repeat that comes at once.
        stop(program, second)
      },
    )

    if operation == 1 { expect sent is not none }
    if operation == 100 { expect sent is none }  // So no operation is left out.
    expect program.wait_for_exit(10s) is some(code) and code != 0
    expect saved_tables() == referred_tables
  })
}
