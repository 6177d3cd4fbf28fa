// What draft.json holds: a draft's choices, and which survey they were made about.
import codec
import json { Json }
import sha256
import ./draft { Choices, Draft, are_alike, choices_settle_a_draft, describes }
import ./sounding { Sounding }
import ./survey { has_distinct_lines }

data Saved { survey_sha256: Text, choices: Choices }
Saved is Json { is_saved = true }

// Why a draft.json can't be resumed.
pub table Problem | message: LogLine {
  other_survey    | "its draft was made from another survey, or the survey has been changed"
  damaged         | "its draft.json is damaged"
}

pub Problem is Shown {
  fn text(self) -> LogLine { @message }
}

// What tells one survey file from another, and one draft.json from another.
pub fn digest(contents: [u8]) -> Text { codec.hex(sha256.sha256(contents)) }

pub fn encode(current: Draft, survey_sha256: Str) -> Text {
  json.encode(Saved { survey_sha256, choices: current.choices() }) + "\n"
}

pub fn decode(contents: [u8], soundings: [Sounding], survey_sha256: Str) -> Draft {
  saved = json.decode_saved<Saved>(contents) catch json.Error(_) { fail Problem.damaged }
  if saved.survey_sha256 != survey_sha256 { fail Problem.other_survey }
  Draft.resume(soundings, saved.choices) else fail Problem.damaged
}

// **A resumed draft has the tolerance, unit, labels, referrals and changes that were saved.**
pub proof fn resumes_as_saved(current: Draft, sha: Text) {
  require has_distinct_lines(current.chart.survey.value)
  claim if decode(encode(current, sha), current.chart.survey.value, sha) returns resumed {
    are_alike(resumed, current)
  } by {
    if decode(encode(current, sha), current.chart.survey.value, sha) returns resumed {
      prove describes(current.choices(), resumed)
      choices_settle_a_draft(current.choices(), resumed, current)
    }
  }
}
