// Generated decisions, for the tests of anything that reads a draft.
import ./concerns { Spot }
import ./draft { Draft }
import ./sounding { Sounding }

pub type Action = add | swap | keep | refer(Text) | withdraw | switch_unit | undo
pub data Decision { action: Action, spot: u8, sounding: u8 }

// Returns the spot and the sounding that a decision is about, or none if the queue is empty.
pub fn Decision.subject(self, current: Draft) -> (Spot, Sounding)? {
  spots = current.spots()
  if spots.is_empty() { return none }
  spot = spots[@spot % spots.size]
  (spot, spot.concerns[@sounding % spot.concerns.size].sounding)
}

// Returns false if the draft refused the decision, or if that needs a spot and there's none.
pub fn decide(edit current: Draft, decision: Decision) -> Bool {
  {
    match (decision.action, decision.subject(current)) {
      (:switch_unit, _) => current.switch_unit()
      (:undo, _) => _ = current.undo()
      (_, none) => return false
      (:add, some((_, wanted))) => current.add(wanted)
      (:swap, some((_, wanted))) => current.swap(wanted)
      (:keep, some((spot, _))) => current.keep(spot)
      (:refer(note), some((spot, _))) => current.refer(spot, note)
      (:withdraw, some((spot, _))) => current.withdraw(spot)
    }
  } catch _ {
    return false
  }

  true
}
