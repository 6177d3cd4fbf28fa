// Where the cartographer is in the queue, and what she can do there. This knows nothing about the
// screen or the disk, and its notices are worded in wording.stet.
import ./concerns { Concern, Spot, flags, misleads }
import ./draft { Draft, Subject }
import ./sketch { Zoom }
import ./sounding { Sounding }
import ./wording

// What came of the last key.
pub type Notice = done(Text) | refused(Text)

// `unwritten` means that the folder doesn't have this draft's tables, though no decision is at
// risk.
pub type Saving = saved | unwritten | changed

// The state is copied for every key, so the parts that grow with the survey are Frozen.
pub type App {
  pub readonly draft: Frozen<Draft>,
  pub readonly spots: Frozen<List<Spot>>,
  // Which spot is shown, and which of its soundings is chosen.
  pub readonly position: Size = 0,
  pub readonly row: Size = 0,
  pub readonly zoom: Zoom = 2,
  pub readonly notice: Notice? = none,
  // The note for a referral, while it's being typed.
  pub note: Text? = none,
  pub readonly saving: Saving,
  pub is_asking_to_save: Bool = false,
}
  // **The queue on the screen flags every hidden shallow.**
  claim every point in @draft.chart.survey.value {
    if misleads(@draft.chart.labels.printed, point, @draft.rules.tolerance) {
      any spot in @spots.value { flags(spot.concerns, point) }
    }
  }

  claim @spots.value == @draft.spots()

  // While there's anything to ask, a sounding is shown.
  claim @spots.is_empty() or (@position < @spots.size and @row < @spots[@position].concerns.size)

  claim every method {
    @draft.chart.survey.value == old @draft.chart.survey.value and @draft.rules == old @draft.rules
  }

  // Quitting asks, and a signal saves, for as long as there's a decision that hasn't been saved.
  claim every method except [mark_saved] {
    if old @saving is :changed or not identical(@draft, old @draft) { @saving is :changed }
  }

pub fn App.new(
  take current: Draft,
  saving: Saving = :unwritten,
  take notice: Notice? = none,
) -> App {
  claim identical(result.draft.value, current) and result.saving == saving

  App { spots: Frozen.of(current.spots()), draft: Frozen.of(current), saving, notice }
}

// These return none if the queue is empty.
pub fn App.spot(self) -> read Spot? { @spots.get(@position) }

pub fn App.chosen(self) -> Concern? {
  claim (result is none) == @spots.is_empty()

  (try @spot()).concerns[@row]
}

// Moves along the queue, and around from one end to the other.
pub fn App.move(edit self, steps: Int) {
  if @spots.is_empty() { return }
  (@position, @row) = ((@position + steps).floor_mod(@spots.size), 0)
  @notice = none
}

pub fn App.choose(edit self, row: Size) {
  if @spot() is some(spot) and row < spot.concerns.size { @row = row }
}

pub fn App.zoom_in(edit self) {
  if Zoom.of(@zoom * 2) is some(closer) { @zoom = closer }
}

pub fn App.zoom_out(edit self) {
  if Zoom.of(@zoom / 2) is some(wider) { @zoom = wider }
}

pub type Decision = add | swap | keep | refer(note: Text) | withdraw

// Decides about the chosen sounding or its spot. The next spot then takes that place in the queue.
pub fn App.decide(edit self, decision: Decision) {
  spot = copy (@spot() else return)
  wanted = spot.concerns[@row].sounding
  var next = @draft.value
  outcome = apply(edit next, decision, spot, wanted) catch refusal {
    @notice = :refused(wording.refused(refusal))
    return
  }

  @replace_draft(next, outcome)
}

// Returns a sentence that says what was done.
fn apply(edit current: Draft, decision: Decision, spot: Spot, wanted: Sounding) -> Text {
  match decision {
    :add => {
      current.add(wanted)
      wording.added(wanted, current.unit())
    }
    :swap => {
      dropped = current.swapped_for(wanted)
      current.swap(wanted)
      wording.swapped(wanted, dropped, current.unit())
    }
    :keep => {
      current.keep(spot)
      wording.kept(spot)
    }
    :refer(note) => {
      current.refer(spot, note)
      wording.referred(spot)
    }
    :withdraw => {
      current.withdraw(spot)
      wording.withdrew(spot)
    }
  }
}

// Asks for a note, unless the spot can't be referred anyway.
pub fn App.begin_referral(edit self) {
  spot = @spot() else return
  if spot.topic is :referred(_) {
    @notice = :refused(wording.refused(:already_referred))
  } else {
    @note = ""
  }
}

pub fn App.finish_referral(edit self) {
  if @note.take() is some(note) { @decide(:refer(note.trim())) }
}

pub fn App.switch_unit(edit self) {
  claim @draft.unit() != old @draft.unit() and @saving is :changed

  var next = @draft.value
  next.switch_unit()
  outcome = wording.switched(@draft.value, next)
  @replace_draft_at(:unit, next, outcome)
}

// Takes back the latest decision, and goes back to what it was about.
pub fn App.undo(edit self) {
  var next = @draft.value
  subject = next.undo() catch refusal {
    @notice = :refused(wording.refused(refusal))
    return
  }

  outcome = wording.undid(subject, @draft.value, next)
  @replace_draft_at(subject, next, outcome)
}

// Replaces the draft, and goes to the subject. The unit is at no one place, so for that the chosen
// sounding stays chosen.
fn App.replace_draft_at(edit self, subject: Subject, take next: Draft, take outcome: Text) {
  proved require next.chart.survey.value == @draft.chart.survey.value and next.rules == @draft.rules

  wanted: Sounding? = match subject {
    :sounding(point) => point
    :unit => @chosen()?.sounding
  }

  @replace_draft(next, outcome)
  if wanted is some(point) { @go_to(point) }
}

// Does nothing if the sounding isn't in the queue.
fn App.go_to(edit self, wanted: Sounding) {
  for position, spot in @spots.value {
    if spot.concerns.find_where(concern => concern.sounding == wanted) is some(row) {
      (@position, @row) = (position, row)
    }
  }
}

// The draft and its queue only change here, and together.
fn App.replace_draft(edit self, take next: Draft, take outcome: Text) {
  proved require next.chart.survey.value == @draft.chart.survey.value and next.rules == @draft.rules

  @draft = Frozen.of(next)
  @spots = Frozen.of(@draft.spots())
  if @position >= @spots.size { @position = 0 }
  @row = 0
  @notice = :done(outcome)
  @saving = :changed
}

pub fn App.mark_saved(edit self, take notice: Text) {
  @saving = :saved
  @notice = :done(notice)
}

pub fn App.mark_not_saved(edit self, take notice: Text) {
  // A save that stopped partway may have taken the last one's selection away.
  if @saving is :saved { @saving = :unwritten }
  @notice = :refused(notice)
}

// The decisions that were saved are at risk again.
pub fn App.mark_lost(edit self, take notice: Text) {
  @saving = :changed
  @notice = :refused(notice)
}
