// The folder that a draft is saved in: the tables to hand on, and a file to resume from.
import file_details
import io
import system
import ./draft { Draft }
import ./draft_json { digest }
import ./reports
import ./saved_files { Files, Table, changes_file, draft_file, names_touched, tables_of }
import ./sounding { Sounding }

pub type Storage {
  pub readonly folder: Path,
  survey_sha256: Text,
  // The digest of the draft.json that this run opened or last wrote in the folder, and of any that
  // a failed save may have put there since.
  own_drafts: List<Text> = [],
  // The digest of the one that it last saved, even in a rescue, or else opened.
  latest_draft: Text? = none,
  // None unless the last save was a rescue.
  pub readonly rescue: Rescue? = none,
}

// A save that went to a new folder of this name, inside the draft's own.
pub data Rescue { name: Text, cause: Obstacle }

// What a save mustn't replace or remove.
pub type Obstacle = other_draft | link(name: Text)

pub Obstacle is Shown {
  fn text(self) -> LogLine {
    match self {
      :other_draft => "the folder has another draft"
      :link(name) => "{system.unquoted_line(name)} is a link"
    }
  }
}

pub fn Storage.new(take folder: Path, survey_file: [u8]) -> Storage {
  Storage { folder, survey_sha256: digest(survey_file) }
}

pub table Problem | message: LogLine {
  other_files     | "it has a selection.csv, concerns.csv or changes.csv that isn't part of a draft"
  has_draft       | "it already has a draft. To resume that, leave out --from and --from-survey"
}

pub Problem is Shown {
  fn text(self) -> LogLine { @message }
}

// Returns none if nothing has been saved here.
pub fn Storage.load(edit self, soundings: [Sounding]) -> Draft? {
  contents = io.read("{@folder}/{draft_file}") catch io.Error { reason: :missing, .. } {
    if @has_any_table() { fail Problem.other_files }
    return none
  }

  opened = draft_json.decode(contents, soundings, @survey_sha256)
  found = digest(contents)
  (@own_drafts, @latest_draft) = ([found], found)
  opened
}

// Fails unless a new draft can begin here.
pub fn Storage.check_is_unused(self) {
  if @has(draft_file) { fail Problem.has_draft }
  if @has_any_table() { fail Problem.other_files }
}

// Fails if a save with these tables would replace or remove a symbolic link.
pub fn Storage.check_for_links(self, tables: [Table]) {
  if @link_in_the_way(tables) is some(name) { fail Obstacle.link(name) }
}

fn Storage.link_in_the_way(self, tables: [Table]) -> Text? {
  for name in names_touched(tables) {
    if is_link("{@folder}/{name}") { return name }
  }

  if is_link("{@folder}/{changes_file}") and @has_changes_table() { changes_file } else { none }
}

// A name that can't even be looked at is left to whatever next reads or replaces it.
fn is_link(path: Path) -> Bool {
  found = file_details.metadata(path, follow: false) catch io.Error { reason: :denied, .. } { none }
  found?.kind == :link
}

fn Storage.has(self, name: Str) -> Bool { io.exists("{@folder}/{name}") }

fn Storage.has_any_table(self) -> Bool { Table.all.any(each => @has(each.file)) }

// Returns true if this draft has no table of changes, and the folder has another draft's.
fn Storage.has_stray_changes(self, current: Draft) -> Bool {
  current.changes is none and @has_changes_table()
}

// Any other file of that name may be hers, so it doesn't count. Nor does a link that leads to none.
fn Storage.has_changes_table(self) -> Bool {
  contents = io.read("{@folder}/{changes_file}") catch e {
    if e.reason is :missing | :denied | :is_folder | :not_folder | :invalid { return false }
    fail e
  }

  reports.is_changes_table(contents)
}

// Returns true if the tables can be read, and are just what a save of this draft would leave.
pub fn Storage.has_tables_of(self, current: Draft) -> Bool {
  {
    tables_of(current).all(each => io.read("{@folder}/{each.file}") == each.contents(current))
      and not @has_stray_changes(current)
  } catch _ {
    false
  }
}

// Saves in the folder, or in a new one inside it if a link or another draft has taken this one's
// place. The lock doesn't prevent another draft, since it goes with a folder that's renamed.
pub fn Storage.save(edit self, current: Draft) {
  text = draft_json.encode(current, @survey_sha256)
  written = digest(text)
  files = Files.new(current, text)
  occupant = @occupant(tables_of(current))
  if occupant is :obstacle(cause) {
    name = @make_rescue_folder()
    files.stage("{@folder}/{name}")
    files.replace("{@folder}/{name}")
    (@latest_draft, @rescue) = (written, Rescue { name, cause })
    return
  }

  if occupant is :no_draft { io.make_folders(@folder) }
  files.stage(@folder)
  if @has_stray_changes(current) { io.remove("{@folder}/{changes_file}") }

  // A failure from here on may leave either draft.json.
  @own_drafts.push(written)
  files.replace(@folder)
  (@own_drafts, @latest_draft, @rescue) = ([written], written, none)
}

// Returns true if this run has saved or opened a draft.json, and can't find the latest as it was.
// It's lost even if a link leads to it, since that couldn't be resumed.
pub fn Storage.has_lost_draft(self) -> Bool {
  expected = @latest_draft else return false
  folder: Path = if @rescue is some(rescue) { "{@folder}/{rescue.name}" } else { @folder }
  path: Path = "{folder}/{draft_file}"
  (is_link(path) or digest(io.read(path)) != expected) catch _ { true }
}

type Occupant = no_draft | own_draft | obstacle(Obstacle)

fn Storage.occupant(self, tables: [Table]) -> Occupant {
  if @link_in_the_way(tables) is some(name) { return :obstacle(:link(name)) }
  contents = io.read("{@folder}/{draft_file}") catch e {
    match e.reason {
      :missing => return :no_draft
      :denied | :is_folder => return :obstacle(:other_draft)
      else => fail e
    }
  }

  if @own_drafts.has(digest(contents)) { :own_draft } else { :obstacle(:other_draft) }
}

// Returns its name.
fn Storage.make_rescue_folder(self) -> Text {
  var number = 0
  loop {
    number += 1
    name = "rescued-{number}"
    file_details.make_folder("{@folder}/{name}", 0o777) catch io.Error { reason: :exists, .. } {
      continue
    }

    return name
  }
}
