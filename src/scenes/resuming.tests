// Opening a draft that was saved before.
import server/scenarios { read_file, run_command, write_file }
import ../main {
  open_and_refer, press, quit_with, referred_tables, saved_files, saved_tables, screen, start,
  swapped_tables, with_survey,
}
import ../samples { slope }

test "a draft is saved, and carries on under its own rules" with scenarios {
  with_survey(slope, () => {
    first = open_and_refer("wreck?", "--tolerance 1.25")
    quit_with(first, "qy")
    expect read_file("out/selection.csv") == "line,x,y,depth,label\n2,0,0,2,2.0\n4,0,130,9,9.0\n"
    expect read_file("out/concerns.csv") is some(listed)
      and listed.lines()[1..] == ["3,0,90,5,hidden shallow,4,9,4,1,referred,wreck?"]

    refused = run_command("survey.csv out --tolerance 2")
    expect refused.exit_code == 1 and refused.stderr.contains("--tolerance 1.25")

    second = start("survey.csv out", "Note: wreck?")
    expect screen(second).contains("tolerance 1.25 m")
    quit_with(second, "q")
  })
}

test "a draft that doesn't fit is refused, and left as it was" with scenarios {
  with_survey(slope, () => {
    first = open_and_refer("wreck?")
    quit_with(first, "qy")

    (options, expected) = each(
      ("--scale 9000", "made with"),
      ("--spacing 13", "made with"),
      ("", "survey has been changed"),
      ("", "no data"),
      ("", "damaged"),
      ("", "isn't part of a draft"),
    )

    match expected {
      "survey has been changed" => write_file("survey.csv", slope.replace("90,5", "90,1"))
      "no data" => write_file("survey.csv", slope.replace("90,5", "90,9999"))
      "damaged" => write_file("out/draft.json", "")
      "isn't part of a draft" => scenarios.remove_file("out/draft.json")
      else => {}
    }

    before = saved_files()
    refused = run_command("survey.csv out {options}")
    expect refused.exit_code == 1 and refused.stderr.contains(expected)
    expect saved_files() == before
  })
}

test "a save that was cut short is offered again" with scenarios {
  with_survey(slope, () => {
    first = open_and_refer("wreck?")
    quit_with(first, "qy")
    scenarios.remove_file("out/selection.csv")

    second = start("survey.csv out", "not saved")
    quit_with(second, "qy")
    expect read_file("out/selection.csv") is not none
  })
}

test "a draft that's put back from a backup doesn't pass off the later tables as its own"
    with scenarios {
  with_survey(slope, () => {
    first = open_and_refer("wreck?")
    press(first, "w", "Saved")
    backup = read_file("out/draft.json") else panic("it was saved")
    quit_with(first, "sqy")
    write_file("out/draft.json", backup)

    second = start("survey.csv out", "5 m lies")
    expect screen(second).contains("not saved")
    quit_with(second, "qy")
    expect saved_tables() == referred_tables
  })
}

// What may have become of a table between two runs.
type Fate = untouched | removed | emptied | last_row_lost | edited | of_earlier_save

test "a resumed draft is called saved just if both tables are the ones that it would write"
    with scenarios {
  with_survey(slope, () => {
    tables = ["out/selection.csv", "out/concerns.csv"]
    first = open_and_refer("wreck?")
    press(first, "w", "Saved")
    earlier = tables.map(path => read_file(path) else panic("it was saved"))
    quit_with(first, "sqy")

    fates = [each(Fate.all), each(Fate.all)]
    for at, path in tables {
      text = read_file(path) else panic("it was saved")
      match fates[at] {
        :untouched => {}
        :removed => scenarios.remove_file(path)
        :emptied => write_file(path, "")
        :last_row_lost => write_file(path, "{text.trim_end().cut_last('\n').0}\n")
        :edited => write_file(path, text.replace("90,5", "90,8"))
        :of_earlier_save => write_file(path, earlier[at])
      }
    }

    second = start("survey.csv out", "is now printed")
    expect screen(second).contains("not saved") == fates.any(fate => fate is not :untouched)
    quit_with(second, "qy")
    expect saved_tables() == swapped_tables
  })
}
