// Switching the labels to feet.
import server/scenarios { HostProcess, read_file, write_file }
import ../main {
  changes_in, concerns_in, labels_in, leave, press, rows_in, save_and_quit, saved_files, screen,
  shows_saved, start, with_survey,
}
import ../samples { cove, slope }

const cove_in_meters = "line,x,y,depth,label\n2,0,0,4,4.0\n5,300,0,5,5.0\n6,430,0,9,9.0\n"
const cove_in_feet = "line,x,y,depth,label_ft\n2,0,0,4,13\n5,300,0,5,16\n6,430,0,9,29\n"

fn start_in_feet() -> HostProcess {
  program = start("survey.csv out", "Labels in meters")
  press(program, "f", "Labels in feet")
  program
}

test "f puts the selection's labels in feet, and leaves the concerns as they are" with scenarios {
  with_survey(cove, () => {
    save_and_quit(start_in_feet())
    save_and_quit(start("survey.csv plain", "Labels in meters"))
    expect read_file("out/selection.csv") == cove_in_feet
    expect read_file("plain/selection.csv") == cove_in_meters
    expect read_file("out/concerns.csv") == read_file("plain/concerns.csv")
  })
}

test "f works with an empty queue, and rounds every depth toward shallower water" with scenarios {
  with_survey(slope, () => {
    var rows = "x,y,depth\n"
    for at, depth in "3.048 3.047 0.304 0 -0.001 -1.524 45.72 12000 -9000".words().list() {
      rows.add("{at * 500},0,{depth}\n")
    }

    write_file("survey.csv", rows)
    program = start_in_feet()
    expect screen(program).contains("Nothing is left") and screen(program).contains("[-29528]")
    save_and_quit(program)
    expect labels_in("out") == "10 9 0 0 -1 -5 150 39370 -29528"
  })
}

test "a depth that was converted from whole feet can print a foot short" with scenarios {
  with_survey("x,y,depth\n0,0,1.8288\n500,0,1.524\n", () => {
    save_and_quit(start_in_feet())
    expect rows_in("out", "selection.csv") == ["2,0,0,1.828,5", "3,500,0,1.524,5"]
  })
}

test "the map and the sentences have labels in feet, and all else in meters" with scenarios {
  with_survey(cove, () => {
    program = start_in_feet()
    shown = screen(program)
    expect shown.lines().any(row => ["16", "[19]", "29"].all(word => row.words().has(word)))
    expect shown.contains("6 m lies 60 m west of the printed 29, and is 3 m shallower.")
    expect shown.contains("tolerance 0.5 m") and shown.contains("6.000")

    press(program, "a", "Added 19.")
    save_and_quit(program)
    expect read_file("out/selection.csv") == cove_in_feet + "7,370,0,6,19\n"
  })
}

test "a switch stays on its spot, needs saving, and can be taken back" with scenarios {
  with_survey(cove, () => {
    program = start("survey.csv out", "Labels in meters")
    press(program, "w", "Saved")
    first = saved_files()
    press(program, "nf", "Labels in feet")
    expect screen(program).contains("Spot 2 of 2: crowded")
      and screen(program).contains("not saved")

    press(program, "u", "Labels in meters")
    expect screen(program).contains("the printed 4.0")
    press(program, "f", "Labels in feet")
    press(program, "f", "Labels in meters")
    save_and_quit(program)
    expect saved_files() == first
  })
}

test "a switch is saved by Ctrl-C, and the draft resumes in feet" with scenarios {
  with_survey(cove, () => {
    first = start_in_feet()
    leave(first, :ctrl_c)

    second = start("survey.csv out", "Labels in feet")
    expect shows_saved(second) and screen(second).contains("[19]")
    press(second, "u", "nothing to undo")
    press(second, "f", "Labels in meters")
    save_and_quit(second)
    expect read_file("out/selection.csv") == cove_in_meters
  })
}

test "a draft in feet is carried over in feet, and its changes are in meters" with scenarios {
  with_survey(cove, () => {
    save_and_quit(start_in_feet())
    write_file("new.csv", cove.replace("300,0,5", "300,0,4.8"))
    save_and_quit(start("new.csv new --from out --from-survey survey.csv", "Labels in feet"))
    expect read_file("new/selection.csv") == cove_in_feet.replace("5,16", "4.8,15")
    expect changes_in("new") == ["5,300,0,4.8,5,5,changed,"]
  })
}

test "an f in a note doesn't switch the labels" with scenarios {
  with_survey(cove, () => {
    program = start("survey.csv out", "Labels in meters")
    press(program, "rreef off ferry\r", "1 referred")
    expect screen(program).contains("Labels in meters")
    save_and_quit(program)
    expect concerns_in("out").has("7,hidden shallow,referred,reef off ferry")
    expect read_file("out/selection.csv") == cove_in_meters
  })
}

test "a draft that was saved before there were feet resumes in meters, as saved" with scenarios {
  with_survey(cove, () => {
    // These are the files that the program wrote then.
    draft = `{"survey_sha256":"29e7d0a40fb02f807ee1699cf893eb4a16f14b2a0392b1aa7b73b010f159ee69",`
      + `"choices":{"rules":{"scale":10000,"tolerance":500,"spacing":12},`
      + `"printed":[2,5,6],"crowded":[3],"referrals":[]}}`
    concerns = [
      `line,x,y,depth,concern,neighbor_line,neighbor_depth,shallower_by,spot,status,note`,
      `7,370,0,6,hidden shallow,6,9,3,1,open,`,
      `"3","40","0","5","crowded","2","4","-1","2","open",""`,
    ]

    write_file("out/draft.json", draft + "\n")
    write_file("out/selection.csv", cove_in_meters)
    write_file("out/concerns.csv", concerns.join("\n") + "\n")
    before = saved_files()
    program = start("survey.csv out", "Labels in meters")
    expect shows_saved(program)
    save_and_quit(program)
    expect saved_files() == before
  })
}

test "a label that a switch displaces is saved as a concern, and the draft resumes" with scenarios {
  with_survey("x,y,depth\n0,0,40\n45,0,41\n", () => {
    program = start("survey.csv out --spacing 1", "2 of 2 printed")
    press(program, "f", "1 had no room")
    save_and_quit(program)
    expect labels_in("out") == "131" and concerns_in("out") == ["3,crowded,open,"]
    expect shows_saved(start("survey.csv out", "Its label collides with 131."))
  })
}
