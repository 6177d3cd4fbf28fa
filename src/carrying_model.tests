// Carrying over, the slow and plain way, from the words of README.md and NOTES.md. It shares no
// logic with the real one.
import ./concerns { Referral }
import ./model { Model }
import ./rules { Rules }
import ./sounding { Sounding }

fn shallowest_first(soundings: [Sounding]) -> List<Sounding> {
  soundings.sorted_by(each => (each.depth, each.line))
}

pub data Pair { before: Sounding, now: Sounding }

pub fn pairs_of(earlier: [Sounding], later: [Sounding]) -> List<Pair> {
  var pairs = List<Pair>(), left = shallowest_first(later)
  for before in shallowest_first(earlier) {
    at = left.find_where(now => now.x == before.x and now.y == before.y) else continue
    pairs.push(Pair { before, now: left.remove(at) })
  }

  pairs
}

pub fn is_fresh_among(pairs: [Pair], now: Sounding, rules: Rules) -> Bool {
  pairs.all(pair => pair.now != now or now.depth < pair.before.depth - rules.tolerance)
}

fn is_spaced_from(point: Sounding, others: [Sounding], rules: Rules) -> Bool {
  least = (rules.spacing * rules.scale).pow(2)
  others.all(other => (other.x - point.x).pow(2) + (other.y - point.y).pow(2) >= least)
}

fn Model.is_top(self, point: Sounding) -> Bool {
  side = (3 * @rules.scale).ceil_div(2)
  block = @survey.filter(other => {
    (other.x.floor_div(side) - point.x.floor_div(side)).abs() <= 1
      and (other.y.floor_div(side) - point.y.floor_div(side)).abs() <= 1
  })

  shallowest_first(block)[0] == point
    and block.any(other => other.depth > point.depth + @rules.tolerance)
}

fn Model.propose(edit self, point: Sounding) {
  @crowded.retain(line => line != point.line)
  if @in_the_way(point).is_empty() { @printed.push(point) } else { @crowded.push(point.line) }
}

pub fn carried_model(earlier: Model, survey: [Sounding], rules: Rules) -> Model {
  pairs = pairs_of(earlier.survey, survey)
  crowded = pairs.filter(pair => earlier.crowded.has(pair.before.line)).map(pair => pair.now.line)
  var next = Model { survey, rules, printed: [], crowded, is_in_feet: earlier.is_in_feet }

  labels = pairs.filter(pair => earlier.printed.has(pair.before)).map(pair => pair.now)
  shallowest = shallowest_first(survey)[0]
  if labels.all(label => label.depth != shallowest.depth) { next.propose(shallowest) }
  for label in shallowest_first(labels) { next.propose(label) }

  for point in shallowest_first(survey) {
    if next.printed.has(point) { continue }
    so_far = next.printed + survey.filter(each => next.crowded.has(each.line))
    was_left = pairs.any(pair => {
      pair.now == point and is_spaced_from(pair.before, earlier.printed, earlier.rules)
    })

    if (is_fresh_among(pairs, point, rules) and next.is_top(point))
        or (is_spaced_from(point, so_far, rules) and not was_left) {
      next.propose(point)
    }
  }

  for referral in earlier.referrals {
    successors = referral.lines.flat_map(line => pairs.filter(pair => pair.before.line == line))
    staying = successors.filter(pair => not is_fresh_among(pairs, pair.now, rules))
    if staying.size > 0 {
      next.referrals.push(Referral { ..referral, lines: staying.map(pair => pair.now.line) })
    }
  }

  next
}

fn cell(millimeters: Int?) -> Text { millimeters.map(each => "{F64(each) / 1000.0}") else "" }

// Returns the row of changes.csv for a pair of soundings, or for one that has no partner.
fn change_row(earlier: Model, before: Sounding?, next: Model, now: Sounding?) -> List<Text>? {
  was_label = earlier.printed.any(label => before == label)
  referral = earlier.referrals.first_where(each => each.lines.any(line => before?.line == line))
  is_printed = next.printed.any(label => now == label)
  reasons = [
    ("gone", (was_label or referral is not none) and now is none),
    ("displaced", was_label and not is_printed),
    ("added", is_printed and not was_label),
    ("changed", (was_label or referral is not none) and now?.depth != before?.depth),
  ]

  (change, _) = try reasons.first_where(reason => reason.1)
  [
    now.map(each => "{each.line}") else "",
    cell(now?.x else before?.x),
    cell(now?.y else before?.y),
    cell(now?.depth),
    before.map(each => "{each.line}") else "",
    cell(before?.depth),
    change,
    referral?.note else "",
  ]
}

pub fn change_rows(earlier: Model, next: Model) -> List<List<Text>> {
  pairs = pairs_of(earlier.survey, next.survey)
  old_rows = earlier.survey.filter_map(before => {
    change_row(earlier, before, next, pairs.first_where(pair => pair.before == before)?.now)
  })

  unmatched = next.survey.filter(now => pairs.all(pair => pair.now != now))
  old_rows + unmatched.filter_map(now => change_row(earlier, none, next, now))
}
