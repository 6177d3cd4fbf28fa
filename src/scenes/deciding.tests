// Keys and decisions, from the terminal to the saved tables. view.tests has more of the keys.
import server/scenarios
import ../main { press, save_and_quit, saved_tables, screen, start, with_survey }
import ../samples { cove }

test "a swap can take the least depth out of both tables, after a warning" with scenarios {
  with_survey("x,y,depth\n0,0,4\n40,0,4.4\n50,0,12\n", () => {
    program = start("survey.csv out", "Swap drops 4.0, and loses a shallower depth.")
    press(program, "s", "Swapped")
    save_and_quit(program)
    expect saved_tables() == ("3,40,0,4.4,4.4", "")
  })
}

test "= zooms in as + does, and Alt with a letter acts as that letter" with scenarios {
  with_survey(cove, () => {
    program = start("survey.csv out", "zoom 2x")
    press(program, each("=", "+"), "zoom 4x")
    press(program, "\x1ba", "Added 6.0.")
    expect screen(program).contains("4 of 6 printed")
  })
}
