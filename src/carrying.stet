// Carries a draft's decisions over to a corrected survey, or to other rules.
import ./changes { Change, Role, kind_of }
import ./concerns { Referral, positions_by_line }
import ./draft { Draft }
import ./matching { Matching, is_fresh }
import ./nearby { Nearby }
import ./placing { Selection, give_room }
import ./rules { Rules, Tolerance }
import ./shoals { shoal_tops }
import ./sounding { Line, Sounding, shallowest_first }
import ./survey { has_distinct_lines }

// `labels` is how many of the old labels have a successor that's printed.
pub data Carried { draft: Draft, labels: Size }

spec fn are_at_one_place(a: Sounding, b: Sounding) -> Bool { a.x == b.x and a.y == b.y }

spec fn is_listed(changes: [Change], before: Sounding) -> Bool {
  any change in changes { change.before == before }
}

spec fn is_referred(referrals: [Referral], line: Line) -> Bool {
  any referral in referrals { referral.lines.has(line) }
}

spec fn is_still_printed(printed: [Sounding], before: Sounding) -> Bool {
  any now in printed { are_at_one_place(now, before) and now.depth == before.depth }
}

spec fn is_still_referred(soundings: [Sounding], referrals: [Referral], before: Sounding) -> Bool {
  any now in soundings {
    are_at_one_place(now, before) and now.depth == before.depth and is_referred(referrals, now.line)
  }
}

// Whether the old draft referred a sounding at this place, that was no more than the tolerance
// deeper.
spec fn was_asked_about(earlier: Draft, now: Sounding, tolerance: Int) -> Bool {
  any before in earlier.chart.survey.value {
    is_referred(earlier.referrals, before.line)
      and are_at_one_place(now, before)
      and before.depth - now.depth <= tolerance
  }
}

// Whether the line is that of a new sounding that was asked about.
spec fn may_be_referred(earlier: Draft, soundings: [Sounding], line: Line, tolerance: Int) -> Bool {
  any now in soundings {
    now.line == line and was_asked_about(earlier, now, tolerance)
  }
}

// Returns none if no sounding has a successor.
pub fn carry_over(earlier: Draft, take soundings: List<Sounding>, rules: Rules) -> Carried? {
  require soundings.size > 0
  claim if result is some(Carried { draft, .. }) {
    draft.rules == rules
      and draft.chart.survey.value == soundings
      and draft.unit() == earlier.unit()
  }

  // **The least depth is printed.**
  claim if result is some(Carried { draft, .. }) {
    any label in draft.chart.labels.printed {
      every each in soundings { label.depth <= each.depth }
    }
  }

  // **No label is lost silently,** and nor is a referred sounding.
  claim if result is some(Carried { draft, .. }) {
    draft.changes is some(changes) and every before in earlier.chart.labels.printed {
      is_listed(changes.value, before) or is_still_printed(draft.chart.labels.printed, before)
    }
  }

  claim if result is some(Carried { draft, .. })
      and has_distinct_lines(earlier.chart.survey.value) {
    draft.changes is some(changes) and every before in earlier.chart.survey.value {
      if is_referred(earlier.referrals, before.line) {
        is_listed(changes.value, before) or is_still_referred(soundings, draft.referrals, before)
      }
    }
  }

  // **Nothing arrives referred that nobody was asked about.**
  claim if result is some(Carried { draft, .. }) {
    every referral in draft.referrals {
      every line in referral.lines { may_be_referred(earlier, soundings, line, rules.tolerance) }
    }
  }

  matching = Matching.new(earlier.chart.survey.value, soundings)
  if not matching.has_any_pair() { return none }

  labels = earlier.chart.labels.printed.filter_map(label => matching.successor(label))
  crowded = earlier.crowded.filter_map(line => matching.successor(earlier.sounding_at(line)))
  proposed = proposals(earlier, matching, soundings, rules, labels, crowded)
  placed = give_room(proposed, rules.scale, earlier.unit())
  printed = Set.of(placed.labels.printed)
  still_crowded = crowded.filter(each => not printed.has(each)).map(each => each.line)
  selection = Selection { ..placed, crowded: placed.crowded + still_crowded }

  referrals = carried_referrals(earlier, matching, rules.tolerance)
  changes = old_changes(earlier, matching, printed) + new_labels(placed.labels.printed, matching)
  Carried {
    draft: Draft.carried(soundings, rules, selection, referrals, changes),
    labels: labels.count(label => printed.has(label)),
  }
}

// `labels` and `crowded` are the successors of the old draft's. A proposal ends up printed or
// crowded, and closes a gap either way, so all of them can be made before any is placed.
fn proposals(
  earlier: Draft,
  matching: Matching,
  soundings: [Sounding],
  rules: Rules,
  labels: [Sounding],
  crowded: [Sounding],
) -> List<Sounding> {
  require soundings.size > 0
  proved require every label in labels { soundings.has(label) }
  claim result.size > 0 and every each in soundings { result[0].depth <= each.depth }
  claim every proposal in result { soundings.has(proposal) }

  by_depth = shallowest_first(soundings)
  var proposed = shallowest_first(labels)
  if proposed.first()?.depth != by_depth[0].depth { proposed.insert(0, by_depth[0]) }

  var nearby = Nearby.within_spacing(rules), old_labels = Nearby.within_spacing(earlier.rules)
  for each in proposed + crowded { nearby.add(each) }
  for label in earlier.chart.labels.printed { old_labels.add(label) }

  had_turn = Set.of(proposed.map(each => each.line))
  tops = shoal_tops(soundings, rules)
  for each in by_depth {
    if had_turn.has(each.line) { continue }
    is_fresh_top =
      tops.has(each.line) and is_fresh(each, matching.predecessor(each), rules.tolerance)

    // A gap that she left in the old draft stays.
    fills_gap =
      not nearby.has_any(each) and (old_labels.has_any(each) or matching.predecessor(each) is none)
    if is_fresh_top or fills_gap {
      proposed.push(each)
      nearby.add(each)
    }
  }

  proposed
}

// Returns a referred sounding's successor, unless it's fresh, since nobody was asked about that.
fn still_referred(earlier: Draft, matching: Matching, line: Line, tolerance: Tolerance) -> Line? {
  before = earlier.sounding_at(line)
  now = try matching.successor(before)
  if is_fresh(now, before, tolerance) { none } else { now.line }
}

// Whether each successor that has the depth of one of the old referrals' soundings is referred.
spec fn stay_referred(
  earlier: Draft,
  matching: Matching,
  old_referrals: [Referral],
  referrals: [Referral],
) -> Bool {
  every before in earlier.chart.survey.value {
    if is_referred(old_referrals, before.line)
        and matching.successor(before) is some(now)
        and now.depth == before.depth {
      is_referred(referrals, now.line)
    }
  }
}

fn carried_referrals(earlier: Draft, matching: Matching, tolerance: Tolerance) -> List<Referral> {
  claim every referral in result {
    every line in referral.lines { may_be_referred(earlier, matching.later, line, tolerance) }
  }

  claim if has_distinct_lines(earlier.chart.survey.value) {
    stay_referred(earlier, matching, earlier.referrals, result)
  }

  var referrals = List<Referral>()
  for at, referral in earlier.referrals {
    invariant every done in referrals {
      every line in done.lines { may_be_referred(earlier, matching.later, line, tolerance) }
    }

    invariant if has_distinct_lines(earlier.chart.survey.value) {
      stay_referred(earlier, matching, earlier.referrals[..at], referrals)
    }

    lines = referral.lines.filter_map(line => still_referred(earlier, matching, line, tolerance))
    if not lines.is_empty() { referrals.push(Referral { note: referral.note, lines }) }
  }

  referrals
}

// Returns what's to be told of the old soundings, in the order of their lines.
fn old_changes(earlier: Draft, matching: Matching, printed: Set<Sounding>) -> List<Change> {
  claim every before in earlier.chart.survey.value {
    if earlier.chart.labels.printed.has(before) and not is_listed(result, before) {
      matching.successor(before) is some(now) and now.depth == before.depth and printed.has(now)
    }
  }

  claim every before in earlier.chart.survey.value {
    if is_referred(earlier.referrals, before.line) and not is_listed(result, before) {
      matching.successor(before) is some(now) and now.depth == before.depth
    }
  }

  labels = Set.of(earlier.chart.labels.printed)
  referral_of = positions_by_line(earlier.referrals)
  succeeded_by_labels = Set.of(printed.filter_map(label => matching.predecessor(label)?.line))
  var changes = List<Change>()
  for before in earlier.chart.survey.value {
    note = referral_of.get(before.line).map(position => earlier.referrals[position].note)
    role: Role = if labels.has(before) {
      :label
    } else if note is none {
      :neither
    } else {
      :referred
    }

    // This only saves time, since most soundings have no part in either draft.
    if role is :neither and not succeeded_by_labels.has(before.line) { continue }

    now = matching.successor(before)
    is_printed = now is some(successor) and printed.has(successor)
    if kind_of(before, role, now, is_printed) is some(kind) {
      changes.push(Change { kind, line: now?.line, before, note: note else "" })
    }
  }

  changes
}

// Returns the labels that succeed no sounding, in the order of their lines.
fn new_labels(printed: [Sounding], matching: Matching) -> List<Change> {
  lines = printed.filter(label => matching.predecessor(label) is none).map(label => label.line)
  lines.sorted().map(line => Change { kind: :added, line, before: none })
}
