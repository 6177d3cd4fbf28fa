// Carrying a draft over, with --from and --from-survey.
import server/scenarios { read_file, run_command, write_file }
import ../main {
  all_files, carry, changes_in, check_refused, concerns_in, from_old, has_name, leave,
  open_and_refer, press, printed_in, rename, rows_in, save_and_quit, saved_files, screen,
  shows_saved, start, start_carrying, with_survey,
}
import ../samples { bay, slope }

// Leaves a draft of the bay in the folder old, with line 7 added, 10 referred and 3 kept.
fn with_old_bay(steps: fn()) {
  with_survey(slope, () => {
    write_file("old.csv", bay)
    program = start("old.csv old", "Line 7,")
    press(program, "a", "Line 10,")
    press(program, "rwreck?\r", "Line 3,")
    press(program, "k", "0 open, 1 referred")
    save_and_quit(program)
    expect printed_in("old") == "2 5 6 7 8 9" and not has_name("old/changes.csv")
    steps()
  })
}

const referred_wreck = "10,hidden shallow,referred,wreck?"

test "a draft is carried over to the same rows in another order" with scenarios {
  with_old_bay(() => {
    before = all_files()
    program = start_carrying("x,y,depth\n{bay.lines()[1..].reversed().join("\n")}\n")
    expect screen(program).contains("6 of 6 labels and 1 of 1 referrals were carried over.")
    expect screen(program).contains("0 open, 1 referred") and screen(program).contains("not saved")
    press(program, "u", "nothing to undo")
    save_and_quit(program)

    expect printed_in("new") == "3 4 5 6 7 10" and changes_in("new").is_empty()
    expect concerns_in("new") == ["2,hidden shallow,referred,wreck?"]
    after = all_files()
    for path, contents in before { expect after.get(path) == contents }
    expect after.count((path, _) => path.starts_with("old/")) == 3
  })
}

test "a label that's now wider is displaced, and its row outlasts later decisions" with scenarios {
  with_old_bay(() => {
    carry(bay.replace("430,0,9", "430,0,10"), "5 of 6 labels and 1 of 1 referrals")
    expect printed_in("new") == "2 5 7 8 9"
    expect concerns_in("new") == ["6,crowded,open,", referred_wreck]
    expect changes_in("new") == ["6,430,0,10,6,9,displaced,"]

    listed = read_file("new/changes.csv")
    scenarios.remove_file("old.csv")
    second = start("new.csv new", "1 open")
    expect shows_saved(second)
    press(second, "k", "0 open")
    save_and_quit(second)
    expect read_file("new/changes.csv") == listed

    if each(true, false) {
      scenarios.remove_file("new/changes.csv")
    } else {
      write_file("new/changes.csv", "edited")
    }

    save_and_quit(start("new.csv new", "not saved"))
    expect read_file("new/changes.csv") == listed
  })
}

test "a label and a referral whose rows were deleted are listed as gone" with scenarios {
  with_old_bay(() => {
    carry(bay.replace("\n0,0,2", "").replace("\n780,0,7", ""), "5 of 6 labels and 0 of 1 referrals")
    expect printed_in("new") == "2 4 5 6 7 8" and concerns_in("new").is_empty()
    expect changes_in("new")
      == [",0,0,,2,2,gone,", "2,40,0,3,3,3,added,", ",780,0,,10,7,gone,wreck?"]
  })
}

test "a referred sounding that rises by more than the tolerance is open again" with scenarios {
  with_old_bay(() => {
    (depth, counts, concern) = each(
      ("6.5", "0 open, 1 referred", referred_wreck),
      ("6.499", "1 open, 0 referred", "10,hidden shallow,open,"),
    )

    carry(bay.replace("780,0,7", "780,0,{depth}"), counts)
    expect concerns_in("new") == [concern]
    expect changes_in("new") == ["10,780,0,{depth},10,7,changed,wreck?"]
  })
}

test "a referred sounding stays referred when a correction makes it a hidden shallow"
    with scenarios {
  rows = "x,y,depth\n0,0,4\n40,0,5\n50,0,12\n1000,0,1\n"
  with_survey(rows, () => {
    save_and_quit(open_and_refer("  rock?  "))
    write_file("new.csv", rows.replace("0,0,4", "0,0,9"))
    save_and_quit(start("new.csv new --from out --from-survey survey.csv", "0 open, 1 referred"))
    expect rows_in("new", "concerns.csv") == ["3,40,0,5,hidden shallow,2,9,4,1,referred,rock?"]
    expect changes_in("new") == ["2,0,0,9,2,4,changed,"]
  })
}

test "new rows bring a new least depth, a gap to fill and a shoal" with scenarios {
  with_old_bay(() => {
    carry(bay + "300,20,1\n1200,0,7\n1280,0,8\n1290,0,13\n", "1 open, 1 referred")
    expect printed_in("new") == "2 6 7 8 9 11 12 13"
    expect concerns_in("new") == ["5,crowded,open,", referred_wreck]
    expect changes_in("new") == [
      "5,300,0,5,5,5,displaced,",
      "11,300,20,1,,,added,",
      "12,1200,0,7,,,added,",
      "13,1280,0,8,,,added,",
    ]
  })
}

test "a draft is carried over to other rules, which the next one inherits" with scenarios {
  with_old_bay(() => {
    carry(bay, "1:20,000  tolerance 2 m", "--scale 20000 --tolerance 2")
    expect printed_in("new") == "2 5 6 8 9" and changes_in("new") == ["7,370,0,6,7,6,displaced,"]
    expect concerns_in("new") == ["7,hidden shallow,open,", "10,cleared,referred,wreck?"]

    save_and_quit(start("old.csv next --from new --from-survey new.csv", "1:20,000  tolerance 2 m"))
    expect saved_files("next")[1..] == saved_files("new")[1..] and changes_in("next").is_empty()
  })
}

test "a gap that she left stays, and one that the new survey opens is filled" with scenarios {
  with_survey(slope, () => {
    rows = "x,y,depth\n0,0,2\n100,0,5\n190,0,9\n300,0,9.5\n"
    write_file("old.csv", rows)
    program = start("old.csv old", "Line 3,")
    press(program, "s", "Swapped 5.0 in for 9.0")
    save_and_quit(program)

    if each(true, false) {
      carry(rows, "2 of 2 labels and 0 of 0 referrals")
      expect printed_in("new") == "2 3" and changes_in("new").is_empty()
    } else {
      carry(rows.replace("100,0,5\n", ""), "1 of 2 labels")
      expect rows_in("new", "selection.csv") == ["2,0,0,2,2.0", "3,190,0,9,9.0"]
      expect changes_in("new") == [",100,0,,3,5,gone,", "3,190,0,9,4,9,added,"]
    }
  })
}

test "carrying over that's refused makes and changes nothing" with scenarios {
  with_old_bay(() => {
    write_file("changed.csv", bay.replace("430,0,9", "430,0,10"))
    write_file("apart.csv", "x,y,depth\n5,5,5\n")
    write_file("tables/changes.csv", "mine")
    write_file("damaged/draft.json", "")
    write_file("empty/other.txt", "")
    for (arguments, exit_code, expected) in [
      ("old.csv new --from old", 2, "go together"),
      ("old.csv new --from-survey old.csv", 2, "go together"),
      ("old.csv old {from_old}", 1, "already has a draft"),
      ("old.csv damaged {from_old}", 1, "already has a draft"),
      ("old.csv tables {from_old}", 1, "isn't part of a draft"),
      ("old.csv new --from old --from-survey changed.csv", 1, "old folder: its draft was made"),
      ("old.csv new --from old --from-survey absent", 1, "can't read the old survey"),
      ("old.csv new --from absent --from-survey old.csv", 1, "can't use the old folder"),
      ("old.csv new --from damaged --from-survey old.csv", 1, "old folder: its draft.json"),
      ("old.csv new --from empty --from-survey old.csv", 1, "old folder has no draft"),
      ("apart.csv new {from_old}", 1, "no sounding"),
      ("changed.csv old", 1, "--from"),
    ] {
      check_refused(arguments, exit_code, expected)
    }
  })
}

test "an open draft can't be carried over, but the old one is free once it's been read"
    with scenarios {
  with_old_bay(() => {
    other = start("old.csv old", "1 referred")
    check_refused("old.csv new {from_old}", 1, "open in another run")
    save_and_quit(other)

    carrying = start_carrying(bay)
    expect run_command("new.csv new {from_old}").stderr.contains("already open")
    again = start("old.csv old", "1 referred")
    press(again, "x", "0 referred")
    save_and_quit(again)
    save_and_quit(carrying)
    expect concerns_in("new") == [referred_wreck]
  })
}

test "if the old folder takes the new one's name, its draft is left alone" with scenarios {
  with_old_bay(() => {
    before = saved_files("old")
    program = start_carrying(bay.replace("430,0,9", "430,0,10"))
    rename("new", "elsewhere")
    rename("old", "new")
    press(program, "k", "Kept")
    leave(program, :ctrl_c)
    expect saved_files("new") == before and not has_name("new/changes.csv")
    expect changes_in("new/rescued-1") == ["6,430,0,10,6,9,displaced,"]
  })
}
