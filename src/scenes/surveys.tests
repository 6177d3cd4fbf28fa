// Which survey files are taken, and how they're read.
import server/scenarios { run_command, write_file }
import ../main {
  carry, changes_in, check_refused, from_old, quit_with, rows_in, save_and_quit, saved_files,
  saved_tables, screen, start, with_survey,
}
import ../meters
import ../samples { harbor, slope, with_full_digits }

test "other columns may share a name, or be in another encoding" with scenarios {
  with_survey(slope, () => {
    windows_1252: List<u8> = [0xe9]
    contents = each(
      concat(["x,y,depth,flag,flag\n0,0,2,a,b\n"]),
      concat(["x,y,depth,remark\n0,0,2,", windows_1252, "pave\n"]),
    )

    write_file("survey.csv", contents)
    program = start("survey.csv out", "1 of 1 printed")
    quit_with(program, "qd")
  })
}

// The names are few, so that they repeat.
data OtherColumn { name: u8, cell: List<u8>, position: u8 }

test "no other column changes what's read, unless it holds a line break" (others: List<OtherColumn>)
    with scenarios {
  with_survey(slope, () => {
    var columns = [("x", "7"), ("y", "8"), ("depth", "9.5")].map(
      ((name, cell)) => (concat([name]), concat([cell]))
    )
    for other in others.first_items(6) {
      name = [concat([""]), concat(["flag"]), concat([" Flag"]), [0xb0], [0xe9]][other.name % 5]
      cell = concat(["\"", other.cell.replace("\"", "\"\""), "\""])
      columns.insert(other.position % (columns.size + 1), (name, cell))
    }

    (names, cells) = (columns.map(column => column.0), columns.map(column => column.1))
    write_file("survey.csv", concat([names.join(","), "\n", cells.join(","), "\n"]))
    if cells.any(cell => cell.has('\n') or cell.has('\r')) {
      return check_refused("survey.csv new", 1, "line 2: a cell has a line break")
    }

    program = start("survey.csv out", "1 of 1 printed")
    quit_with(program, "qy")
    expect saved_tables() == ("2,7,8,9.5,9.5", "")
  })
}

test "a survey with a \"no data\" mark is refused, and nothing is saved" with scenarios {
  with_survey(slope, () => {
    (rows, line) =
      each(("0,0,-999\n10,0,0.4\n300,0,12", "line 2"), ("0,0,12\n300,0,9.999e3", "line 3"))
    write_file("survey.csv", "x,y,depth\n{rows}\n")
    refused = run_command("survey.csv out")
    expect refused.exit_code == 1
    expect refused.stderr.contains(line) and refused.stderr.contains("no data")
    expect saved_files().all(file => file is none)
  })
}

test "the marks are fine as positions, and so are the depths beside them" with scenarios {
  with_survey("x,y,depth\n-999,9999,12\n300,0,9998\n600,0,-998.9\n", () => {
    program = start("survey.csv out", "3 of 3 printed")
    quit_with(program, "qd")
  })
}

// By the rules of CSV, all that's between the two ditto marks is one remark, and so is the rock.
const dittos = "x,y,depth,bottom\n0,0,12,rock\n500,0,11,\"\n1000,0,0.8,\"\n1500,0,12,sand\n"

test "a survey with ditto marks is refused, but not one with quoted remarks" with scenarios {
  with_survey(dittos, () => {
    check_refused("survey.csv new", 1, "line 3: a cell has a line break")

    write_file("survey.csv", dittos.replace("\"", `"rock, 6"" ledge"`))
    _ = start("survey.csv new", "4 of 4 printed")
  })
}

test "a draft of a survey with ditto marks can't be resumed, but can be carried over"
    with scenarios {
  with_survey(slope, () => {
    // These are the files that the program wrote while it took such a survey.
    draft = `{"survey_sha256":"16cddc001bb58c7806d3faf269a0ec5d8b844f91e77ff2cb6050eb49d7761293",`
      + `"choices":{"rules":{"scale":10000,"tolerance":500,"spacing":12},`
      + `"printed":[2,3,5],"crowded":[],"referrals":[]}}`
    selection = "line,x,y,depth,label\n2,0,0,12,12.0\n3,500,0,11,11.0\n5,1500,0,12,12.0\n"
    concerns = "line,x,y,depth,concern,neighbor_line,neighbor_depth,shallower_by,spot,status,note\n"
    write_file("old.csv", dittos)
    write_file("old/draft.json", draft + "\n")
    write_file("old/selection.csv", selection)
    write_file("old/concerns.csv", concerns)
    check_refused("old.csv old", 1, "line 3: a cell has a line break")
    check_refused("old.csv new {from_old}", 1, "line 3: a cell has a line break")

    carry(dittos.replace("\"", "rock"), "4 of 4 printed")
    expect changes_in("new") == ["4,1000,0,0.8,,,added,"]
  })
}

test "a position is rounded to the nearest millionth first, and a depth isn't" with scenarios {
  with_survey("x,y,depth\n0.0009994,-0.0000005,4.9999999\n500.0009995,-0.0000006,5\n", () => {
    save_and_quit(start("survey.csv out", "2 of 2 printed"))
    expect rows_in("out", "selection.csv") == ["2,0,0,4.999,4.9", "3,500.001,-0.001,5,5.0"]
  })
}

test "the harbor keeps its labels when it's rewritten with full floating-point digits"
    with scenarios {
  with_survey(slope, () => {
    write_file("old.csv", harbor)
    save_and_quit(start("old.csv old", "41 of 3,750 printed"))

    var rewritten = "x,y,depth\n"
    for row in harbor.utf8_lossy().lines()[1..] {
      rewritten.add(row.split(',').map(cell => with_full_digits(cell)).join(",") + "\n")
    }

    carry(rewritten, "41 of 41 labels")
    expect not changes_in("new").is_empty()
    for row in changes_in("new") {
      [_, _, _, depth, _, old_depth, "changed", ""] = row.split(',').list() else panic("{row}")
      expect meters.parse(depth) == meters.parse(old_depth).map(before => before - 1)
    }
  })
}

test "a draft is damaged if its labels overlap now that positions are rounded that way"
    with scenarios {
  with_survey("x,y,depth\n0.0009999,0,4\n60,0,5\n", () => {
    // The program wrote this while it only rounded positions down.
    draft = `{"survey_sha256":"00ebe6c0fff33f28f4081e225ea412c7be8034a1bdd4baadbf49f25b8f4ca432",`
      + `"choices":{"rules":{"scale":10000,"tolerance":500,"spacing":1},`
      + `"printed":[2,3],"crowded":[],"referrals":[]}}`
    write_file("old/draft.json", draft + "\n")
    check_refused("survey.csv old", 1, "its draft.json is damaged")
    check_refused(
      "survey.csv new --from old --from-survey survey.csv",
      1,
      "its draft.json is damaged",
    )

    program = start("survey.csv new --spacing 1", "1 of 2 printed")
    expect screen(program).contains("Spot 1 of 1: crowded")
  })
}

test "a survey of heights is taken as it stands" with scenarios {
  with_survey("x,y,depth\n0,0,-12\n100,0,-0.8\n", () => {
    program = start("survey.csv out", "1 of 2 printed")
    expect screen(program).contains("Nothing is left to ask about.")
    save_and_quit(program)
    expect saved_tables() == ("2,0,0,-12,-12.0", "")
  })
}
