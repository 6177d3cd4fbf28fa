// The folder that a draft is saved in: two tables to hand on, and a file to resume from.
import codec
import io
import json { Json }
import sha256
import ./draft { Choices, Draft, are_alike, choices_settle_a_draft, describes }
import ./reports
import ./sounding { Sounding }
import ./survey { has_distinct_lines }

const draft_file = "draft.json"
const concerns_file = "concerns.csv"
const selection_file = "selection.csv"

data Saved { survey_sha256: Text, choices: Choices }
Saved is Json { is_saved = true }

pub type Storage { pub readonly folder: Path, survey_sha256: Text }

pub fn Storage.new(take folder: Path, survey_file: [u8]) -> Storage {
  Storage { folder, survey_sha256: codec.hex(sha256.sha256(survey_file)) }
}

pub table Problem | message: LogLine {
  other_files     | "it has a selection.csv or concerns.csv that isn't part of a draft"
  other_survey    | "its draft was made from another survey, or the survey has been changed"
  damaged         | "its draft.json is damaged"
}

pub Problem is Shown {
  fn text(self) -> LogLine { @message }
}

// Returns none if nothing has been saved here.
pub fn Storage.load(self, soundings: [Sounding]) -> Draft? {
  contents = io.read("{@folder}/{draft_file}") catch io.Error { reason: :missing, .. } {
    if @has(selection_file) or @has(concerns_file) { fail Problem.other_files }
    return none
  }

  @decode(contents, soundings)
}

fn Storage.encode(self, current: Draft) -> Text {
  json.encode(Saved { survey_sha256: @survey_sha256, choices: current.choices() }) + "\n"
}

fn Storage.decode(self, contents: [u8], soundings: [Sounding]) -> Draft {
  saved = json.decode_saved<Saved>(contents) catch json.Error(_) { fail Problem.damaged }
  if saved.survey_sha256 != @survey_sha256 { fail Problem.other_survey }
  Draft.resume(soundings, saved.choices) else fail Problem.damaged
}

// **A resumed draft has the tolerance, the labels and the referrals that were saved.**
pub proof fn resumes_as_saved(folder: Storage, current: Draft) {
  require has_distinct_lines(current.chart.survey.value)
  claim if folder.decode(folder.encode(current), current.chart.survey.value) returns resumed {
    are_alike(resumed, current)
  } by {
    if folder.decode(folder.encode(current), current.chart.survey.value) returns resumed {
      prove describes(current.choices(), resumed)
      choices_settle_a_draft(current.choices(), resumed, current)
    }
  }
}

fn Storage.has(self, name: Str) -> Bool { io.exists("{@folder}/{name}") }

fn tables_of(current: Draft) -> List<(Str, Text)> {
  [
    (concerns_file, reports.concerns_table(current)),
    (selection_file, reports.selection_table(current)),
  ]
}

// Returns true if both tables can be read, and are just what a save of this draft would write.
pub fn Storage.has_tables_of(self, current: Draft) -> Bool {
  tables_of(current).all(((name, text)) => io.read("{@folder}/{name}") == text) catch _ { false }
}

// Three files can't be replaced in one step. So the selection is the first to go and the last to
// come back, and is never there beside the concerns of another draft.
pub fn Storage.save(self, current: Draft) {
  files = [(draft_file, @encode(current))] + tables_of(current)

  // All of the writing comes first, so that a full disk leaves the last save as it was.
  for (name, text) in files {
    io.remove("{@folder}/.{name}.new")
    io.stage("{@folder}/{name}", text, at: "{@folder}/.{name}.new")
  }

  io.remove("{@folder}/{selection_file}")
  for (name, _) in files { io.rename("{@folder}/.{name}.new", "{@folder}/{name}") }
}
