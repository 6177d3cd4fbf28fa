// Carries a draft's decisions over to a corrected survey, or to other rules.
import ./changes { Change, Role, kind_of }
import ./concerns { Referral, positions_by_line }
import ./draft { Draft }
import ./matching { Matching, is_fresh }
import ./rules { Rules, Tolerance }
import ./selection { Nearby, Selection, place, shoal_tops }
import ./sounding { Sounding }

// `labels` is how many of the old labels have a successor that's printed.
pub data Carried { draft: Draft, labels: Size }

// Returns none if no sounding has a successor.
pub fn carry_over(earlier: Draft, take soundings: List<Sounding>, rules: Rules) -> Carried? {
  require soundings.size > 0

  matching = Matching.new(earlier.chart.survey.value, soundings)
  if not matching.has_any_pair() { return none }

  labels = earlier.chart.labels.printed.filter_map(label => matching.successor(label))
  crowded = earlier.crowded.filter_map(line => matching.successor(earlier.sounding_at(line)))
  placed = place(proposals(earlier, matching, soundings, rules, labels, crowded), rules.scale)
  printed = Set.of(placed.labels.printed)
  still_crowded = crowded.filter(each => not printed.has(each)).map(each => each.line)
  selection = Selection { ..placed, crowded: placed.crowded + still_crowded }

  referrals = carried_referrals(earlier, matching, rules.tolerance)
  changes = old_changes(earlier, matching, printed) + new_labels(placed.labels.printed, matching)
  Carried {
    draft: Draft.carried(soundings, rules, selection, referrals, changes),
    labels: labels.count(label => printed.has(label)),
  }
}

// `labels` and `crowded` are the successors of the old draft's. A proposal ends up printed or
// crowded, and closes a gap either way, so all of them can be made before any is placed.
fn proposals(
  earlier: Draft,
  matching: Matching,
  soundings: [Sounding],
  rules: Rules,
  labels: [Sounding],
  crowded: [Sounding],
) -> List<Sounding> {
  by_depth = soundings.sorted_by(each => each.depth)
  var proposed = labels.sorted_by(label => (label.depth, label.line))
  if proposed.first()?.depth != by_depth[0].depth { proposed.insert(0, by_depth[0]) }

  var nearby = Nearby.within_spacing(rules), old_labels = Nearby.within_spacing(earlier.rules)
  for each in proposed + crowded { nearby.add(each) }
  for label in earlier.chart.labels.printed { old_labels.add(label) }

  had_turn = Set.of(proposed.map(each => each.line))
  tops = shoal_tops(soundings, rules)
  for each in by_depth {
    if had_turn.has(each.line) { continue }
    is_fresh_top =
      tops.has(each.line) and is_fresh(each, matching.predecessor(each), rules.tolerance)

    // A gap that she left in the old draft stays.
    fills_gap =
      not nearby.has_any(each) and (old_labels.has_any(each) or matching.predecessor(each) is none)
    if is_fresh_top or fills_gap {
      proposed.push(each)
      nearby.add(each)
    }
  }

  proposed
}

// Nobody was asked about a fresh sounding, so it leaves its referral.
fn carried_referrals(earlier: Draft, matching: Matching, tolerance: Tolerance) -> List<Referral> {
  earlier.referrals.filter_map(referral => {
    lines = referral.lines.filter_map(line => {
      before = earlier.sounding_at(line)
      now = try matching.successor(before)
      if is_fresh(now, before, tolerance) { none } else { some(now.line) }
    })

    if lines.is_empty() { none } else { some(Referral { note: referral.note, lines }) }
  })
}

// Returns what's to be told of the old soundings, in the order of their lines.
fn old_changes(earlier: Draft, matching: Matching, printed: Set<Sounding>) -> List<Change> {
  labels = Set.of(earlier.chart.labels.printed)
  referral_of = positions_by_line(earlier.referrals)
  succeeded_by_labels = Set.of(printed.filter_map(label => matching.predecessor(label)?.line))
  var changes = List<Change>()
  for before in earlier.chart.survey.value {
    note = referral_of.get(before.line).map(position => earlier.referrals[position].note)
    role: Role = if labels.has(before) {
      :label
    } else if note is none {
      :neither
    } else {
      :referred
    }

    // This only saves time, since most soundings have no part in either draft.
    if role is :neither and not succeeded_by_labels.has(before.line) { continue }

    now = matching.successor(before)
    is_printed = now is some(successor) and printed.has(successor)
    if kind_of(before, role, now, is_printed) is some(kind) {
      changes.push(Change { kind, line: now?.line, before, note: note else "" })
    }
  }

  changes
}

// Returns the labels that succeed no sounding, in the order of their lines.
fn new_labels(printed: [Sounding], matching: Matching) -> List<Change> {
  lines = printed.filter(label => matching.predecessor(label) is none).map(label => label.line)
  lines.sorted().map(line => Change { kind: :added, line, before: none })
}
