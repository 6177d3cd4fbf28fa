// Gives labels room on a chart, in the order that they're proposed. The first selection, a switch
// of unit and carrying a draft over all do that here.
import ./labels { Labels, Scale, overlap, reach }
import ./nearby { Nearby, is_in_block }
import ./sounding { Line, Sounding, Unit }

// `crowded` has the soundings that were proposed, but whose labels collided with shallower ones.
pub data Selection { labels: Labels, crowded: List<Line> }

// Whether a label that's no deeper than this one is in its way.
pub spec fn is_displaced(point: Sounding, printed: [Sounding], scale: Scale, unit: Unit) -> Bool {
  any label in printed {
    label.depth <= point.depth and overlap(label, point, scale, unit)
  }
}

spec fn is_shallowest_first(proposed: [Sounding]) -> Bool {
  every j in 0..proposed.size {
    every i in 0..j { proposed[i].depth <= proposed[j].depth }
  }
}

// Prints each proposal in its turn, if its label has room.
pub fn give_room(proposed: [Sounding], scale: Scale, unit: Unit) -> Selection {
  require proposed.size > 0
  claim result.labels.scale == scale and result.labels.unit == unit
  claim result.labels.printed.has(proposed[0])
  claim every label in result.labels.printed { proposed.has(label) }
  claim if is_shallowest_first(proposed) {
    every each in proposed {
      result.labels.printed.has(each)
        or (result.crowded.has(each.line)
          and is_displaced(each, result.labels.printed, scale, unit))
    }
  }

  (chosen, crowded) = settle_collisions(proposed, scale, unit)

  // In the order that Labels keeps them, so that none has to be moved to make way for another.
  var placed = Labels.new(scale, unit)
  in_order = chosen.sorted_by(label => (label.x, label.y))
  for at, label in in_order {
    invariant every done in in_order[..at] { placed.printed.has(done) }
    invariant every each in placed.printed { in_order.has(each) }

    // It's proved to be printed, since the chosen labels leave each other room.
    _ = placed.add(label)
  }

  Selection { labels: placed, crowded }
}

spec fn leave_room(chosen: [Sounding], scale: Scale, unit: Unit) -> Bool {
  every a in chosen {
    every b in chosen { a == b or not overlap(a, b, scale, unit) }
  }
}

// Returns the proposals that get room in their turn, and the lines of the others.
fn settle_collisions(
  proposed: [Sounding],
  scale: Scale,
  unit: Unit,
) -> (List<Sounding>, List<Line>) {
  require proposed.size > 0
  claim result.0.has(proposed[0]) and every label in result.0 { proposed.has(label) }
  claim leave_room(result.0, scale, unit)
  claim if is_shallowest_first(proposed) {
    every each in proposed {
      result.0.has(each) or (result.1.has(each.line) and is_displaced(each, result.0, scale, unit))
    }
  }

  var chosen: List<Sounding> = [proposed[0]], crowded = List<Line>()
  var nearby = Nearby.new(reach(scale))
  nearby.add(proposed[0])
  for at, each in proposed[1..] {
    invariant nearby.radius == reach(scale) and every label in chosen { nearby.holds(label) }
    invariant leave_room(chosen, scale, unit)
    invariant nearby.holds_only(chosen) and every label in chosen { proposed[..at + 1].has(label) }
    invariant if is_shallowest_first(proposed) {
      every done in proposed[..at + 1] {
        chosen.has(done) or (crowded.has(done.line) and is_displaced(done, chosen, scale, unit))
      }
    }

    if nearby.any_around(each, label => overlap(label, each, scale, unit)) {
      crowded.push(each.line)
    } else {
      prove every label in chosen { not overlap(label, each, scale, unit) } by {
        is_in_block(label, each, reach(scale))
      }

      chosen.push(each)
      nearby.add(each)
    }
  }

  (chosen, crowded)
}
