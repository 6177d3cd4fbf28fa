// A chart in progress, and the decisions that the cartographer can make about it.
part choices

import ./changes { Change }
import ./chart { Chart }
import ./concerns { Concern, Referral, Spot, flags, misleads }
import ./labels { Labels, is_nearest, overlap }
import ./placing { Selection, give_room, is_displaced }
import ./rules { Rules }
import ./selection { first_selection }
import ./sounding { Line, Sounding, Unit, shallowest_first }
import ./survey { at_line, has_distinct_lines }

// What a decision is about.
pub type Subject = sounding(Sounding) | unit

// What it takes to undo a decision. `about` is the shallowest sounding of its spot.
type Step =
  | printed(added: Sounding, dropped: List<Sounding>, was_crowded: Bool)
  | kept(about: Sounding, lines: List<Line>)
  | referred(about: Sounding)
  | withdrew(about: Sounding, position: Size, referral: Referral)
  | switched(displaced: List<Line>)

fn Step.subject(self) -> Subject {
  match self {
    :printed(about, _, _) | :kept(about, _) | :referred(about) | :withdrew(about, _, _) =>
      :sounding(about)
    :switched(_) => :unit
  }
}

pub type Draft {
  pub readonly rules: Rules,
  pub readonly chart: Chart,
  // Soundings whose labels had no room when they were proposed, or were displaced by a switch or
  // by carrying over, and that haven't been printed or kept since.
  pub readonly crowded: Set<Line>,
  pub readonly referrals: List<Referral> = [],
  // What carrying it over changed, or none if it began as a first selection.
  pub readonly changes: Frozen<List<Change>>? = none,
  history: List<Step> = [],
}
  claim @chart.labels.scale == @rules.scale

  // **No decision or undo changes the survey or the tolerance,** so none can clear a flag that way.
  claim every method {
    @chart.survey.value == old @chart.survey.value and @rules == old @rules
  }

  // Nor does any alter the record of what was carried over.
  claim every method { @changes == old @changes }

  // Only a switch, or undoing one, changes the unit.
  claim every method except [switch_unit, undo, print_in_other_unit] { @unit() == old @unit() }

  // One that's refused changes nothing at all.
  claim every method {
    if fails { identical(self, old self) }
  }

pub type Refusal =
  | already_printed
  | no_room
  | still_flagged
  | already_referred
  | not_referred
  | nothing_to_undo

pub fn Draft.new(take soundings: List<Sounding>, rules: Rules) -> Draft {
  require soundings.size > 0
  claim result.rules == rules and result.chart.survey.value == soundings
  claim result.unit() is :meters
  claim any label in result.chart.labels.printed {
    every each in soundings { label.depth <= each.depth }
  }

  first = first_selection(soundings, rules)
  Draft { rules, crowded: Set.of(first.crowded), chart: Chart.new(soundings, first.labels) }
}

// Begins with what was carried over from a draft of another survey.
pub fn Draft.carried(
  take soundings: List<Sounding>,
  rules: Rules,
  selection: Selection,
  take referrals: List<Referral>,
  take changes: List<Change>,
) -> Draft {
  proved require selection.labels.scale == rules.scale
  proved require every label in selection.labels.printed { soundings.has(label) }

  chart = Chart.new(soundings, selection.labels)
  Draft { rules, chart, crowded: Set.of(selection.crowded), referrals, changes: Frozen.of(changes) }
}

pub fn Draft.unit(self) -> Unit { @chart.labels.unit }

pub fn Draft.concerns(self) -> List<Concern> {
  claim every point in @chart.survey.value {
    if misleads(@chart.labels.printed, point, @rules.tolerance) { flags(result, point) }
  }

  concerns.find(@chart, @rules.tolerance, @crowded, @referrals)
}

pub fn Draft.spots(self) -> List<Spot> {
  claim every point in @chart.survey.value {
    if misleads(@chart.labels.printed, point, @rules.tolerance) {
      any spot in result { flags(spot.concerns, point) }
    }
  }

  concerns.gather(@concerns())
}

// Returns none if the sounding hasn't been referred.
pub fn Draft.note_on(self, concern: Concern) -> Str? { @referrals[try concern.referral].note }

pub fn Draft.sounding_at(self, line: Line) -> Sounding {
  at_line(@chart.survey.value, line) else panic("a draft only names lines of its own survey")
}

pub fn Draft.is_printed(self, point: Sounding) -> Bool { @chart.labels.nearest(point) == point }

// Returns the labels that a swap would take off: those in the way, or else the nearest.
pub fn Draft.swapped_for(self, wanted: Sounding) -> List<Sounding> {
  claim every label in result {
    @chart.labels.printed.has(label)
      and (overlap(label, wanted, @rules.scale, @unit())
        or is_nearest(wanted, label, @chart.labels.printed))
  }

  in_the_way = @chart.labels.in_the_way(wanted)
  if in_the_way.is_empty() { [@chart.labels.nearest(wanted)] } else { in_the_way }
}

pub fn Draft.add(edit self, wanted: Sounding) {
  claim if succeeds {
    is_exchange(old @chart.labels.printed, @chart.labels.printed, [], wanted)
  }

  claim @referrals == old @referrals

  @print(wanted, [])
}

pub fn Draft.swap(edit self, wanted: Sounding) {
  claim if succeeds and (old self).swapped_for(wanted) returns dropped {
    is_exchange(old @chart.labels.printed, @chart.labels.printed, dropped, wanted)
  }

  claim @referrals == old @referrals

  @print(wanted, @swapped_for(wanted))
}

// Whether the labels are the earlier ones, less those that were dropped and with one more.
spec fn is_exchange(
  earlier: [Sounding],
  now: [Sounding],
  dropped: [Sounding],
  added: Sounding,
) -> Bool {
  every each: Sounding {
    now.has(each) == (each == added or (earlier.has(each) and not dropped.has(each)))
  }
}

fn Draft.print(edit self, wanted: Sounding, take dropped: List<Sounding>) {
  if @is_printed(wanted) { fail Refusal.already_printed }
  if @chart.labels.in_the_way(wanted).any(label => not dropped.has(label)) { fail Refusal.no_room }
  if not @chart.exchange(dropped, [wanted]) { panic("the sounding comes from this survey") }
  was_crowded = @crowded.swap_remove(wanted.line)
  @history.push(:printed(wanted, dropped, was_crowded))
}

// Leaves a crowded spot's labels as they are, and stops asking about it.
pub fn Draft.keep(edit self, spot: Spot) {
  claim succeeds == (spot.topic is :crowded_by(_))
  claim @chart == old @chart and @referrals == old @referrals

  match spot.topic {
    :hidden_by(_) => fail Refusal.still_flagged
    :referred(_) => fail Refusal.already_referred
    :crowded_by(_) => for line in spot.lines() { _ = @crowded.swap_remove(line) }
  }

  @history.push(:kept(spot.shallowest(), spot.lines()))
}

pub fn Draft.refer(edit self, spot: Spot, note: Str) {
  claim fails == (spot.topic is :referred(_))
  claim @chart == old @chart
  claim if succeeds {
    @referrals == old @referrals + [Referral { note, lines: spot.lines() }]
  }

  if spot.topic is :referred(_) { fail Refusal.already_referred }
  @referrals.push(Referral { note, lines: spot.lines() })
  @history.push(:referred(spot.shallowest()))
}

pub fn Draft.withdraw(edit self, spot: Spot) {
  claim succeeds == (spot.topic is :referred(_))
  claim @chart == old @chart
  claim if spot.topic is :referred(position) { @referrals == (old @referrals).without(position) }

  :referred(position) = spot.topic else fail Refusal.not_referred
  @history.push(:withdrew(spot.shallowest(), position, @referrals.remove(position)))
}

// Switching straight back prints the labels that were displaced again.
pub fn Draft.switch_unit(edit self) {
  claim @unit() != old @unit() and @referrals == old @referrals

  // **A label comes off only if one that's no deeper is in its way,** and is then crowded.
  claim every label in old @chart.labels.printed {
    @chart.labels.printed.has(label)
      or (@crowded.has(label.line)
        and is_displaced(label, @chart.labels.printed, @rules.scale, @unit()))
  }

  restored: List<Line> = if @history.last() is some(:switched(lines)) { lines } else { [] }
  displaced = @print_in_other_unit(restored)
  @history.push(:switched(displaced))
}

// Gives the labels room afresh, along with these crowded soundings, since a figure may be wider in
// the other unit. Returns the lines of those that got none, which are now crowded.
fn Draft.print_in_other_unit(edit self, restored: [Line]) -> List<Line> {
  wanted = @chart.labels.printed + restored.map(line => @sounding_at(line))
  placed = give_room(shallowest_first(wanted), @rules.scale, @unit().other())
  @chart.relabel(placed.labels)
  for line in restored { _ = @crowded.swap_remove(line) }
  @crowded.extend(placed.crowded)
  placed.crowded
}

// Takes back the latest decision, and returns what it was about.
pub fn Draft.undo(edit self) -> Subject {
  step = @history.pop() else fail Refusal.nothing_to_undo
  subject = step.subject()
  match step {
    :printed(added, dropped, was_crowded) => {
      if not @chart.exchange([added], dropped) { panic("these labels were printed before") }
      if was_crowded { @crowded.add(added.line) }
    }
    :kept(_, lines) => @crowded.extend(lines)
    :referred(_) => _ = @referrals.pop()
    :withdrew(_, position, referral) => @referrals.insert(position, referral)
    :switched(displaced) => _ = @print_in_other_unit(displaced)
  }

  subject
}
