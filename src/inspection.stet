// What's in a folder, and whether a draft may be opened or saved there. This only reads.
import file_details
import io
import system
import ./draft { Draft }
import ./draft_json { digest }
import ./reports
import ./saved_files { Table, changes_file, draft_file, names_touched, tables_of }

// Why a draft can't be opened in a folder.
pub type Problem = other_files | has_draft | link(name: Text)

pub Problem is Shown {
  fn text(self) -> LogLine {
    match self {
      :other_files =>
        "it has a selection.csv, concerns.csv or changes.csv that isn't part of a draft"
      :has_draft => "it already has a draft. To resume that, leave out --from and --from-survey"
      :link(name) => "{Obstacle.link(name)}"
    }
  }
}

// What a save mustn't replace or remove.
pub type Obstacle = other_draft | link(name: Text)

pub Obstacle is Shown {
  fn text(self) -> LogLine {
    match self {
      :other_draft => "the folder has another draft"
      :link(name) => "{system.unquoted_line(name)} is a link"
    }
  }
}

// Fails unless this draft, which is new, can begin here.
pub fn check_is_free_for(folder: Path, current: Draft) {
  check_for_links(folder, tables_of(current))
  if has(folder, draft_file) { fail Problem.has_draft }
  check_has_no_table(folder)
}

pub fn check_has_no_table(folder: Path) {
  if Table.all.any(each => has(folder, each.file)) { fail Problem.other_files }
}

fn has(folder: Path, name: Str) -> Bool { io.exists("{folder}/{name}") }

// Fails if a save with these tables would replace or remove a symbolic link.
pub fn check_for_links(folder: Path, tables: [Table]) {
  if link_in_the_way(folder, tables) is some(name) { fail Problem.link(name) }
}

fn link_in_the_way(folder: Path, tables: [Table]) -> Text? {
  for name in names_touched(tables) {
    if is_link("{folder}/{name}") { return name }
  }

  // A save also removes another draft's table of changes.
  if is_link("{folder}/{changes_file}") and has_changes_table(folder) { changes_file } else { none }
}

// A name that can't even be looked at is left to whatever next reads or replaces it.
fn is_link(path: Path) -> Bool {
  found = file_details.metadata(path, follow: false) catch io.Error { reason: :denied, .. } { none }
  found?.kind == :link
}

// Returns true if this draft has no table of changes, and the folder has another draft's.
pub fn has_stray_changes(folder: Path, current: Draft) -> Bool {
  not tables_of(current).has(:changes) and has_changes_table(folder)
}

// Any other file of that name may be hers, so it doesn't count. Nor does a link that leads to none.
fn has_changes_table(folder: Path) -> Bool {
  contents = io.read("{folder}/{changes_file}") catch e {
    if e.reason is :missing | :denied | :is_folder | :not_folder | :invalid { return false }
    fail e
  }

  reports.is_changes_table(contents)
}

// Returns true if the tables can be read, and are just what a save of this draft would leave.
pub fn has_tables_of(folder: Path, current: Draft) -> Bool {
  {
    tables_of(current).all(each => has_table(folder, each, current))
      and not has_stray_changes(folder, current)
  } catch _ {
    false
  }
}

fn has_table(folder: Path, wanted: Table, current: Draft) -> Bool {
  // This comes first, so that a large file isn't held in memory while it's worked out.
  expected = wanted.contents(current)
  io.read("{folder}/{wanted.file}") == expected
}

// Returns true if draft.json can be read, and has this digest. One that a link leads to doesn't
// count, since it couldn't be resumed.
pub fn has_draft_with_digest(folder: Path, expected: Str) -> Bool {
  path: Path = "{folder}/{draft_file}"
  (not is_link(path) and digest(io.read(path)) == expected) catch _ { false }
}

pub type Occupant = no_draft | own_draft | obstacle(Obstacle)

// Returns what a save of this draft would meet. `own_drafts` has the digests that it may replace.
pub fn occupant(folder: Path, current: Draft, own_drafts: [Text]) -> Occupant {
  if link_in_the_way(folder, tables_of(current)) is some(name) { return :obstacle(:link(name)) }
  contents = io.read("{folder}/{draft_file}") catch e {
    match e.reason {
      :missing => return :no_draft
      :denied | :is_folder => return :obstacle(:other_draft)
      else => fail e
    }
  }

  if own_drafts.has(digest(contents)) { :own_draft } else { :obstacle(:other_draft) }
}
