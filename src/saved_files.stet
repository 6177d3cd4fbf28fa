// The files that a save writes, and how it replaces them.
import io
import ./draft { Draft }
import ./reports

pub const draft_file = "draft.json"
pub const changes_file = "changes.csv"
pub const concerns_file = "concerns.csv"
pub const selection_file = "selection.csv"

// The tables that are saved beside draft.json. Writing a folder and judging one both go by this.
pub table Table | file: Str {
  selection     | selection_file
  concerns      | concerns_file
  changes       | changes_file
}

pub const tables_of_every_draft: [Table] = [:selection, :concerns]

// Only a draft that was carried over has a table of changes.
pub fn tables_of(current: Draft) -> List<Table> {
  if current.changes is none { tables_of_every_draft } else { Table.all }
}

pub fn Table.contents(self, current: Draft) -> Text {
  match self {
    :selection => reports.selection_table(current)
    :concerns => reports.concerns_table(current)
    :changes => reports.changes_table(current) else panic("this draft wasn't carried over")
  }
}

// Returns the name that a file is written under, before it takes its own.
pub fn staged(name: Str) -> Text { ".{name}.new" }

// Returns the names that a save with these tables replaces or removes.
pub fn names_touched(tables: [Table]) -> List<Text> {
  names: List<Text> = [draft_file] + tables.map(each => "{each.file}")
  names + names.map(name => staged(name))
}

// The name and the contents of each file of one save.
pub type Files { in_order: List<(Str, Text)> }

// The selection comes last, as `replace` needs.
pub fn Files.new(current: Draft, take draft_json: Text) -> Files {
  tables = tables_of(current).sorted_by(each => each is :selection)
  var in_order: List<(Str, Text)> = [(draft_file, draft_json)]
  for each in tables { in_order.push((each.file, each.contents(current))) }
  Files { in_order }
}

// All of the writing comes first, so that a full disk leaves the last save as it was.
pub fn Files.stage(self, folder: Path) {
  for (name, text) in @in_order {
    io.remove("{folder}/{staged(name)}")
    io.stage("{folder}/{name}", text, at: "{folder}/{staged(name)}")
  }
}

// Several files can't be replaced in one step. So the selection is the first to go and the last to
// come back, and is never there beside a table of another draft.
pub fn Files.replace(self, folder: Path) {
  io.remove("{folder}/{selection_file}")
  for (name, _) in @in_order { io.rename("{folder}/{staged(name)}", "{folder}/{name}") }
}
