// Keys and decisions, from the terminal to the saved tables. view.tests has more of the keys.
import server/scenarios
import ../main {
  check_resumes, press, rows_in, save_and_quit, saved_tables, screen, start, with_survey,
}
import ../samples { cove, harbor }

test "the example in README.md runs as it's shown" with scenarios {
  with_survey(harbor, () => {
    program = start("survey.csv out", "26 open, 0 referred  41 of 3,750 printed")
    shown = screen(program)
    expect shown.contains("4.97 m lies 69 m northeast of the printed 8.5, and is 3.57 m shallower.")
    expect shown.contains("Add prints 4.9 too. Swap drops 8.5.")

    press(program, "a", "Added 4.9.")
    press(program, "rwreck?\r", "Referred 31 soundings.")
    save_and_quit(program)
    expect rows_in("out", "selection.csv").has("2446,534.2,388.8,4.97,4.9")
    expect rows_in("out", "concerns.csv").first_where(row => row.contains("referred"))
      == "2151,591.8,343.3,4.25,hidden shallow,1775,7.4,3.15,27,referred,wreck?"
    check_resumes("out", ["26 open, 1 referred  42 of 3,750 printed"])
  })
}

test "a swap can take the least depth out of both tables, after a warning" with scenarios {
  with_survey("x,y,depth\n0,0,4\n40,0,4.4\n50,0,12\n", () => {
    program = start("survey.csv out", "Swap drops 4.0, and loses a shallower depth.")
    press(program, "s", "Swapped")
    save_and_quit(program)
    expect saved_tables() == ("3,40,0,4.4,4.4", "")
  })
}

test "= zooms in as + does, and Alt with a letter acts as that letter" with scenarios {
  with_survey(cove, () => {
    program = start("survey.csv out", "zoom 2x")
    press(program, each("=", "+"), "zoom 4x")
    press(program, "\x1ba", "Added 6.0.")
    expect screen(program).contains("4 of 6 printed")
  })
}
