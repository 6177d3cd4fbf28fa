// Saving amid faults, and after the folder has been moved or taken over.
import sim
import server/scenarios { HostProcess, read_file, write_file }
import ../main {
  check_resumes, first_tables, has_name, leave, open_and_refer, press, quit_with, referred_tables,
  rename, saved_files, saved_tables, screen, shows_saved, start, swapped_tables, with_survey,
}
import ../samples { rocks, slope }

// Unlike the simulations in storage.tests, this cuts the power in the middle of a save.
fn check_save_amid(kind: sim.FaultKind, has_earlier_save: Bool) {
  program = open_and_refer("wreck?")
  if has_earlier_save { press(program, "w", "Saved") }
  earlier_tables = if has_earlier_save { referred_tables } else { first_tables }
  press(program, "s", "Swapped")
  exit_code = simulate(only: [kind], () => {
    program.type_text("qy")
    program.wait_for_exit(10s)
  })

  scenarios.power_loss()
  left = saved_tables()
  if exit_code == 0 { expect left == swapped_tables }

  // The next run opens on one draft or the other, and any tables that were left are that one's.
  next = start("survey.csv out", "2 of 3 printed")
  expected = if screen(next).contains("is now printed") { swapped_tables } else { earlier_tables }
  expect if left is none { screen(next).contains("not saved") } else { left == expected }

  press(next, "w", "Saved")
  expect saved_tables() == expected
}

test "a kill during a save leaves one draft or the other" with scenarios {
  with_survey(slope, () => check_save_amid(:crash, each(false, true)))
}

test "a power cut during a save leaves one draft or the other" with scenarios {
  with_survey(slope, () => check_save_amid(:power_loss, each(false, true)))
}

test "a failing disk during a save leaves one draft or the other" with scenarios {
  with_survey(slope, () => check_save_amid(:error, each(false, true)))
}

// A row with a minus sign has quotes around its cells.
fn has_open_rock(folder: Str) -> Bool {
  read_file("{folder}/concerns.csv") is some(listed)
    and listed.replace("\"", "").lines()[1..] == ["3,40,0,3,crowded,2,2,-1,1,open,"]
}

// Returns a run that hasn't saved, and whose folder's name has gone to another draft.
fn displaced_run() -> HostProcess {
  first = open_and_refer("first")
  rename("out", "old")
  second = open_and_refer("second")
  quit_with(second, "qy")
  first
}

test "a save leaves another draft alone, and goes to a new folder each time" with scenarios {
  with_survey(rocks, () => {
    first = displaced_run()
    others = saved_files()
    press(first, "w", "Saved")
    expect saved_files() == others
    expect screen(first).contains("rescued-1") and shows_saved(first)
    check_resumes("out/rescued-1", ["Note: first", "0 open, 1 referred"])

    rescued = saved_files("out/rescued-1")
    press(first, "x", "1 open")
    leave(first, :ctrl_c)
    expect first.stderr().contains("out/rescued-2")
    expect has_open_rock("out/rescued-2")
    expect saved_files() == others and saved_files("out/rescued-1") == rescued
  })
}

test "a folder that's gone is made again" with scenarios {
  with_survey(rocks, () => {
    program = open_and_refer("first")
    rename("out", "old")
    leave(program, :ctrl_c)
    expect not has_name("out/rescued-1")
    check_resumes("out", ["Note: first", "0 open, 1 referred"])
  })
}

test "a draft is still the run's own after an edit to a table, and a rename and back"
    with scenarios {
  with_survey(rocks, () => {
    program = start("survey.csv out", "1 of 3 printed")
    press(program, "w", "Saved")
    expect has_open_rock("out")
    write_file("out/selection.csv", "")
    rename("out", "old")
    rename("old", "out")
    press(program, "k", "Kept")
    press(program, "w", "Saved")
    expect saved_tables() == ("2,0,0,2,2.0", "") and not has_name("out/rescued-1")
  })
}
