// A draft's saved form, and how a draft is resumed from it.
part of draft

// What a draft needs besides its survey. It names soundings by their lines, so that editing a saved
// one can't make up a depth.
pub data Choices {
  rules: Rules,
  printed: List<Line>,
  crowded: List<Line>,
  referrals: List<Referral>,
  changes: Frozen<List<Change>>? = none,
  // Meters are saved as none, which is what drafts from before there were feet have.
  unit: Unit? = none,
}

pub spec fn describes(choices: Choices, current: Draft) -> Bool {
  choices.rules == current.rules
    and choices.referrals == current.referrals
    and choices.changes == current.changes
    and (choices.unit else :meters) == current.unit()
    and (every line: Line { choices.crowded.has(line) == current.crowded.has(line) })
    and (every label in current.chart.labels.printed { choices.printed.has(label.line) })
    and every line in choices.printed {
      any label in current.chart.labels.printed { label.line == line }
    }
}

// Whether two drafts are the same but for what can be undone.
pub spec fn are_alike(a: Draft, b: Draft) -> Bool {
  a.rules == b.rules
    and a.chart.survey.value == b.chart.survey.value
    and a.referrals == b.referrals
    and a.changes == b.changes
    and a.unit() == b.unit()
    and (every line: Line { a.crowded.has(line) == b.crowded.has(line) })
    and every each: Sounding {
      a.chart.labels.printed.has(each) == b.chart.labels.printed.has(each)
    }
}

// Choices leave nothing out.
pub proof fn choices_settle_a_draft(choices: Choices, a: Draft, b: Draft) {
  require a.chart.survey.value == b.chart.survey.value, has_distinct_lines(a.chart.survey.value)
  require describes(choices, a), describes(choices, b)
  claim are_alike(a, b)
}

pub fn Draft.choices(self) -> Choices {
  claim describes(result, self)

  printed = @chart.labels.printed.map(label => label.line)
  crowded = @crowded.keys().sorted()
  unit = if @unit() is :meters { none } else { some(@unit()) }
  Choices { rules: @rules, printed, crowded, referrals: @referrals, changes: @changes, unit }
}

// Returns none if the choices couldn't have been made about these soundings.
pub fn Draft.resume(take soundings: List<Sounding>, choices: Choices) -> Draft? {
  claim if result is some(resumed) {
    resumed.chart.survey.value == soundings and describes(choices, resumed)
  }

  Choices { rules, printed, crowded, referrals, changes, unit } = choices
  referred = referrals.flat_map(referral => referral.lines)
  if printed.is_empty() or referrals.any(referral => referral.lines.is_empty()) { return none }
  if not are_distinct_lines(soundings, printed + crowded) { return none }
  if not are_distinct_lines(soundings, referred) { return none }
  if changes is some(rows) and not are_distinct_lines(soundings, rows.filter_map(row => row.line)) {
    return none
  }

  var placed = Labels.new(rules.scale, unit else :meters)
  for at, line in printed {
    invariant every label in placed.printed { printed.has(label.line) }
    invariant every done in printed[..at] {
      any label in placed.printed { label.line == done }
    }

    if not placed.add(try at_line(soundings, line)) { return none }
  }

  Draft { rules, chart: Chart.new(soundings, placed), crowded: Set.of(crowded), referrals, changes }
}

fn are_distinct_lines(soundings: [Sounding], lines: [Line]) -> Bool {
  Set.of(lines).size == lines.size and lines.all(line => at_line(soundings, line) is not none)
}
