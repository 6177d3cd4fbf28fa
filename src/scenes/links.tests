// Symbolic links in a draft's folder, and links to the folder or the survey.
import file_details
import io
import system
import server/scenarios { main_host, read_file, write_file }
import ../main {
  Stop, all_files, check_refused, check_resumes, file_names, from_old, has_name, leave,
  names_if_rescued, press, quit_with, rename, save_and_quit, start, with_survey,
}
import ../samples { cove }

fn link(target: Path, at: Path) {
  main_host().run_function(() => file_details.make_symlink(target, at))
}

// Returns none if there's no link of that name.
fn target_of(path: Path) -> List<u8>? {
  main_host().run_function(() => {
    if file_details.metadata(path, follow: false)?.kind != :link { return none }
    some(file_details.link_target(path))
  })
}

// Where a link may lead. A file there has the name's old contents, or else a table of changes.
type Target = file_beside | other_file | file_outside | subfolder | nowhere | itself

fn put_link(name: Str, target: Target) {
  contents = read_file("out/{name}") else "line,x,y,depth,old_line,old_depth,change,note\n"
  scenarios.remove_file("out/{name}")
  for path in ["out/kept", "kept", "out/sub/kept"] { write_file(path, contents) }
  write_file("out/mine", "mine")
  leads_to: Path = match target {
    :file_beside => "kept"
    :other_file => "mine"
    :file_outside => "../kept"
    :subfolder => "sub"
    :nowhere => "absent"
    :itself => system.any_path(name)
  }

  link(leads_to, at: "out/{name}")
}

test "a draft is refused for as long as one of its files is a link" with scenarios {
  with_survey(cove, () => {
    save_and_quit(start("survey.csv out", "3 of 6 printed"))
    name = each(file_names)
    rename("out/{name}", "out/cove.csv")
    link(if each(true, false) { "cove.csv" } else { "nowhere" }, at: "out/{name}")
    check_refused("survey.csv out", 1, "{name} is a link")

    rename("out/cove.csv", "out/{name}")
    check_resumes("out", ["3 of 6 printed"])
  })
}

test "if a link appears while the draft is open, closing the terminal rescues it" with scenarios {
  with_survey(cove, () => {
    program = start("survey.csv out", "3 of 6 printed")
    press(program, "w", "Saved")
    rename("out/selection.csv", "out/cove.csv")
    link("cove.csv", at: "out/selection.csv")
    before = all_files()
    press(program, "a", "4 of 6 printed")
    leave(program, :closed_terminal)

    check_resumes("out/rescued-1", ["4 of 6 printed"])
    for path, contents in before { expect all_files().get(path) == contents }
    expect target_of("out/selection.csv") == "cove.csv".bytes
    expect program.stderr().contains("selection.csv is a link, so yours was saved in")
  })
}

test "w says why it went to a rescue, and goes back once the link is gone" with scenarios {
  with_survey(cove, () => {
    program = start("survey.csv out", "3 of 6 printed")
    link("nowhere", at: "out/concerns.csv")
    press(program, "w", "Saved in the subfolder rescued-1, since concerns.csv is a link.")
    main_host().run_function(() => io.remove("out/concerns.csv"))
    press(program, "w", "Saved the selection")
  })
}

test "leaving doesn't look at the tables, so one that has become a link is found on resuming"
    with scenarios {
  with_survey(cove, () => {
    program = start("survey.csv out", "3 of 6 printed")
    press(program, "aw", "Saved")
    rename("out/selection.csv", "out/cove.csv")
    link("cove.csv", at: "out/selection.csv")
    quit_with(program, "q")
    expect not has_name("out/rescued-1")
    check_refused("survey.csv out", 1, "selection.csv is a link")

    rename("out/cove.csv", "out/selection.csv")
    check_resumes("out", ["4 of 6 printed"])
  })
}

// Its bytes can still be read, but the draft couldn't be resumed.
test "a draft.json that has become a link counts as gone" with scenarios {
  with_survey(cove, () => {
    program = start("survey.csv out", "3 of 6 printed")
    press(program, "aw", "Saved")
    put_link("draft.json", each(Target.all))
    leave(program, :closed_terminal)
    check_resumes("out/rescued-1", ["4 of 6 printed"])
  })
}

// The names in a folder that a link may have. A save stages each file under the dotted one.
table Name         | file: Str            | is_always_saved: Bool {
  draft            | "draft.json"         | true
  selection        | "selection.csv"      | true
  concerns         | "concerns.csv"       | true
  changes          | "changes.csv"        | false
  staged_draft     | ".draft.json.new"    | true
  staged_selection | ".selection.csv.new" | true
  staged_concerns  | ".concerns.csv.new"  | true
  staged_changes   | ".changes.csv.new"   | false
}

type Timing = before_first_run | between_runs | while_open

test "wherever a link leads, it's left alone, and the draft is refused or can be saved" (
  name: Name,
  target: Target,
  timing: Timing,
  is_carried: Bool,
  way: Stop?,
) with scenarios {
  with_survey(cove, () => {
    write_file("old.csv", cove)
    if is_carried { save_and_quit(start("old.csv old", "3 of 6 printed")) }
    var arguments: Text = if is_carried { "survey.csv out {from_old}" } else { "survey.csv out" }
    if timing is not :before_first_run {
      save_and_quit(start(arguments, "3 of 6 printed"))
      arguments = "survey.csv out"
    }

    running = if timing is :while_open { some(start(arguments, "3 of 6 printed")) } else { none }
    put_link(name.file, target)
    (before, led_to) = (all_files(), target_of("out/{name.file}"))
    is_in_the_way =
      name.is_always_saved or is_carried or (name is :changes and target is :file_beside)

    if running is none and is_in_the_way {
      check_refused(arguments, 1, "{name.file} is a link")
    } else if timing is :before_first_run and name is :changes {
      check_refused(arguments, 1, "isn't part of a draft")
    } else {
      program = running else start(arguments, "3 of 6 printed")
      press(program, "a", "4 of 6 printed")
      leave(program, way)

      folder = if is_in_the_way { "out/rescued-1" } else { "out" }
      expect names_if_rescued(program.stderr(), folder)
      check_resumes(folder, ["4 of 6 printed"])
      written = file_names.map(file => "{folder}/{file}")
      for path, contents in before {
        expect written.has(path) or all_files().get(path) == contents
      }
    }

    expect led_to is not none and target_of("out/{name.file}") == led_to
  })
}

test "of several things that are wrong with a folder, the same one is always told" with scenarios {
  with_survey(cove, () => {
    save_and_quit(start("survey.csv old", "3 of 6 printed"))
    carrying = "--from old --from-survey survey.csv"
    save_and_quit(start("survey.csv out {carrying}", "carried over"))

    put_link("changes.csv", :nowhere)
    check_refused("survey.csv out", 1, "changes.csv is a link")
    check_refused("survey.csv out {carrying}", 1, "changes.csv is a link")
    check_refused("survey.csv out --scale 9000", 1, "that draft was made with")
    write_file("out/draft.json", "")
    check_refused("survey.csv out", 1, "its draft.json is damaged")

    for name in [".draft.json.new", "concerns.csv", "selection.csv", "draft.json"] {
      put_link(name, :nowhere)
      check_refused("survey.csv out", 1, "soundings: can't use the folder: {name} is a link\n")
    }
  })
}

test "a linked folder and survey are followed, and so are the links in an old folder"
    with scenarios {
  with_survey(cove, () => {
    rename("survey.csv", "cove.csv")
    link("cove.csv", at: "survey.csv")
    write_file("elsewhere/mine", "")
    link("elsewhere", at: "out")
    program = start("survey.csv out", "3 of 6 printed")
    press(program, "a", "4 of 6 printed")
    save_and_quit(program)
    check_resumes("elsewhere", ["4 of 6 printed"])

    name = each(file_names)
    rename("elsewhere/{name}", "elsewhere/kept")
    link("kept", at: "elsewhere/{name}")
    _ = start("survey.csv new --from out --from-survey survey.csv", "4 of 4 labels")
  })
}
