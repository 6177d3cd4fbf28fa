// The sentences on the screen: those that describe a spot, and the notices of what has happened.
import ./carrying { Carried }
import ./concerns { Concern, Spot }
import ./draft { Draft, Refusal, Subject }
import ./meters
import ./sounding { Sounding, Unit, figure, squared_distance }
import ./storage { Rescue }

// ## A spot

fn figures(printed: [Sounding], unit: Unit) -> Text {
  printed.map(label => figure(label.depth, unit)).join(" and ")
}

pub fn title(spot: Spot) -> Str {
  match spot.topic {
    :hidden_by(_) => "hidden shallow"
    :crowded_by(_) => "crowded"
    :referred(_) => "referred"
  }
}

// Says where a point is, as in "40 m northeast of".
fn way_from(origin: Sounding, point: Sounding) -> Text {
  (east, north) = (point.x - origin.x, point.y - origin.y)
  if east == 0 and north == 0 { return "right under" }

  // 5/12 is close to the tangent of 22.5 degrees, which is halfway between two of the eight points.
  var direction = ""
  if north.abs() * 12 > east.abs() * 5 {
    direction.add(if north > 0 { "north" } else { "south" })
  }

  if east.abs() * 12 > north.abs() * 5 {
    direction.add(if east > 0 { "east" } else { "west" })
  }

  distance = F64(squared_distance(origin, point)).sqrt() / 1000.0
  "{distance.to_fixed(if distance < 10.0 { 1 } else { 0 })} m {direction} of"
}

// Says what's wrong with a sounding.
pub fn explanation(current: Draft, concern: Concern) -> Text {
  (point, neighbor) = (concern.sounding, concern.neighbor)
  depth = "{meters.text(point.depth)} m"
  if point == neighbor { return "{depth} is now printed." }

  unit = current.unit()
  place = "{depth} lies {way_from(neighbor, point)} the printed {figure(neighbor.depth, unit)}"
  in_the_way = current.chart.labels.in_the_way(point)
  match concern.kind {
    :hidden_shallow => "{place}, and is {meters.text(concern.shallower_by())} m shallower."
    :crowded if in_the_way.is_empty() => "{place}. Its label now has room."
    :crowded => "{place}. Its label collides with {figures(in_the_way, unit)}."
    :cleared => "{place}, and is no longer flagged."
  }
}

// Says where to find a sounding, and why it was referred.
pub fn source(current: Draft, concern: Concern) -> Text {
  point = concern.sounding
  place = "Line {point.line}, at x {meters.text(point.x)}, y {meters.text(point.y)}"
  note = current.note_on(concern) else ""
  if note.is_empty() { place } else { "{place}. Note: {note}" }
}

// Says what adding or swapping in a sounding would do.
pub fn offer(current: Draft, wanted: Sounding) -> Text {
  if current.is_printed(wanted) { return "" }
  unit = current.unit()
  dropped = current.swapped_for(wanted)
  has_room = current.chart.labels.in_the_way(wanted).is_empty()
  adding = if has_room {
    "Add prints {figure(wanted.depth, unit)} too."
  } else {
    "No room to add it."
  }

  loses_shoal = dropped.any(label => label.depth < wanted.depth)
  warning = if loses_shoal { ", and loses a shallower depth" } else { "" }
  "{adding} Swap drops {figures(dropped, unit)}{warning}."
}

// ## Notices

pub table refused(refusal: Refusal) -> Str {
  :already_printed  => "That sounding is already printed."
  :no_room          => "Its label would overlap another. Swap it in instead."
  :still_flagged    => "A hidden shallow can't be dismissed. Print it or refer it."
  :already_referred => "That spot has already been referred."
  :not_referred     => "That spot hasn't been referred."
  :nothing_to_undo  => "There's nothing to undo."
}

pub fn added(wanted: Sounding, unit: Unit) -> Text { "Added {figure(wanted.depth, unit)}." }

pub fn swapped(wanted: Sounding, dropped: [Sounding], unit: Unit) -> Text {
  "Swapped {figure(wanted.depth, unit)} in for {figures(dropped, unit)}."
}

pub fn kept(spot: Spot) -> Text { "Kept the labels, and left out {size_of(spot)}." }

pub fn referred(spot: Spot) -> Text { "Referred {size_of(spot)}." }

pub fn withdrew(spot: Spot) -> Text { "Withdrew the referral of {size_of(spot)}." }

fn size_of(spot: Spot) -> Text { spot.concerns.size.with_noun("sounding", "soundings") }

// Undoing a switch reads as another switch.
pub fn undid(subject: Subject, earlier: Draft, now: Draft) -> Text {
  match subject {
    :sounding(point) => "Undid the decision about {figure(point.depth, now.unit())}."
    :unit => switched(earlier, now)
  }
}

// Says what a switch of unit did. It may displace labels or print them again, but never both.
pub fn switched(earlier: Draft, now: Draft) -> Text {
  done = "Switched the labels to {now.unit().name}."
  lost = earlier.chart.labels.printed.size - now.chart.labels.printed.size
  if lost > 0 {
    return "{done} {lost.with_commas()} had no room, and went to the queue."
  }

  if lost < 0 { "{done} {(-lost).with_commas()} came back from the queue." } else { done }
}

pub fn carried_over(earlier: Draft, carried: Carried) -> Text {
  labels = share(carried.labels, earlier.chart.labels.printed.size)
  referrals = share(carried.draft.referrals.size, earlier.referrals.size)
  "{labels} labels and {referrals} referrals were carried over."
}

fn share(part: Size, whole: Size) -> Text { "{part.with_commas()} of {whole.with_commas()}" }

pub fn saved(spots: [Spot], rescue: Rescue?) -> Text {
  if rescue is some(Rescue { name, cause }) {
    return "Saved in the subfolder {name}, since {cause}."
  }

  remaining = spots.sum(spot => spot.concerns.size).with_noun("concern", "concerns")
  "Saved the selection, with {remaining} remaining."
}

pub fn not_saved(reason: Str) -> Text { "Not saved: {reason}" }

pub const draft_lost = "The saved draft has been moved, changed or deleted."

test "a point is placed by the nearest of eight directions" {
  origin = Sounding { line: 2, x: 0, y: 0, depth: 0 }
  expect way_from(origin, origin) == "right under"
  expect way_from(origin, Sounding { ..origin, x: 30_000, y: 40_000 }) == "50 m northeast of"
  expect way_from(origin, Sounding { ..origin, x: -2400, y: -700 }) == "2.5 m west of"
}
