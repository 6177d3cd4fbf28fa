// What's still wrong with a chart: first sounding by sounding, and then gathered into the spots of
// the cartographer's queue.
import ./chart { Chart }
import ./labels { is_nearest }
import ./rules { Tolerance }
import ./sounding { Line, Sounding, squared_distance }

// A sounding that has been referred stays listed until that's withdrawn. It's `cleared` if later
// edits have left nothing else wrong with it.
pub table Kind   | title: Str {
  hidden_shallow | "hidden shallow"
  crowded        | "crowded"
  cleared        | "cleared"
}

// Soundings that were passed on to someone else, such as the surveyor.
pub data Referral { note: Text, lines: List<Line> }

// `neighbor` is the nearest printed sounding, and `referral` is a position among the referrals.
pub data Concern { sounding: Sounding, neighbor: Sounding, kind: Kind, referral: Size? }

// Returns how much shallower the sounding is than its neighbor.
pub fn Concern.shallower_by(self) -> Int { @neighbor.depth - @sounding.depth }

// Whether someone who went by the closest label, or by any one of them in a tie, would expect more
// water at this point than there is, by more than the tolerance.
pub spec fn misleads(printed: [Sounding], point: Sounding, tolerance: Int) -> Bool {
  any label in printed {
    label.depth - point.depth > tolerance and every other in printed {
      squared_distance(point, label) <= squared_distance(point, other)
    }
  }
}

pub spec fn flags(found: [Concern], point: Sounding) -> Bool {
  any concern in found {
    concern.sounding == point and concern.kind is :hidden_shallow
  }
}

// Returns the concerns in the survey's order. `crowded` has the soundings that lost a collision.
pub fn find(
  chart: Chart,
  tolerance: Tolerance,
  crowded: Set<Line>,
  referrals: [Referral],
) -> List<Concern> {
  // **A hidden shallow is always flagged,** whatever has been kept or referred.
  claim every point in chart.survey.value {
    if misleads(chart.labels.printed, point, tolerance) { flags(result, point) }
  }

  // And nothing else is called one.
  claim every concern in result {
    is_nearest(concern.sounding, concern.neighbor, chart.labels.printed)
      and (concern.kind is :hidden_shallow) == (concern.shallower_by() > tolerance)
  }

  referral_of = positions_by_line(referrals)
  var found = List<Concern>()
  for i, point in chart.survey.value {
    neighbor = chart.neighbors[i]
    referral = referral_of.get(point.line)
    kind: Kind = if neighbor.depth - point.depth > tolerance {
      :hidden_shallow
    } else if crowded.has(point.line) {
      :crowded
    } else {
      :cleared
    }

    if kind is not :cleared or referral is not none {
      found.push(Concern { sounding: point, neighbor, kind, referral })
    }
  }

  found
}

pub fn positions_by_line(referrals: [Referral]) -> Map<Line, Size> {
  claim every referral in referrals {
    every line in referral.lines { result.has(line) }
  }

  var positions = Map<Line, Size>()
  for position, referral in referrals {
    for line in referral.lines { positions[line] = position }
  }

  positions
}

// What a spot asks about. A label's line says which label the soundings are nearest to.
pub type Topic = hidden_by(Line) | crowded_by(Line) | referred(Size)

pub fn Concern.topic(self) -> Topic {
  if @referral is some(position) { return :referred(position) }
  if @kind is :hidden_shallow { :hidden_by(@neighbor.line) } else { :crowded_by(@neighbor.line) }
}

// One question in the queue. Its concerns run from the shallowest down.
pub data Spot { topic: Topic, concerns: List<Concern> } where concerns.size > 0

pub fn Spot.shallowest(self) -> Sounding { @concerns[0].sounding }

pub fn Spot.lines(self) -> List<Line> { @concerns.map(concern => concern.sounding.line) }

// The worst hidden shallows come first, then the shallowest crowded spots, and then the referrals.
fn Spot.rank(self) -> (Int, Int) {
  match @topic {
    :hidden_by(_) => (0, -@concerns[0].shallower_by())
    :crowded_by(_) => (1, @shallowest().depth)
    :referred(position) => (2, position)
  }
}

// Gathers concerns into spots, in the order of the queue. Ties stay in the order that they're given
// in, which from `find` is that of their lines.
pub fn gather(found: [Concern]) -> List<Spot> {
  claim every concern in found {
    any spot in result { spot.concerns.has(concern) }
  }

  groups = found.group_by(concern => concern.topic())
  var spots = List<Spot>()
  for topic, group in groups {
    invariant every concern in found {
      _rest.has(concern.topic()) or any spot in spots { spot.concerns.has(concern) }
    }

    spots.push(Spot { topic, concerns: group.sorted_by(concern => concern.sounding.depth) })
  }

  spots.sorted_by(spot => spot.rank())
}
