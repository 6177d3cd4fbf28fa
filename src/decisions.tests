// Generated decisions, for the tests of anything that reads a draft.
import ./concerns { Spot }
import ./draft { Draft }
import ./sounding { Sounding }

pub type Action = add | swap | keep | refer(Text) | withdraw | undo
pub data Decision { action: Action, spot: u8, sounding: u8 }

// Returns the spot and the sounding that a decision is about, or none if the queue is empty.
pub fn Decision.subject(self, current: Draft) -> (Spot, Sounding)? {
  spots = current.spots()
  if spots.is_empty() { return none }
  spot = spots[@spot % spots.size]
  (spot, spot.concerns[@sounding % spot.concerns.size].sounding)
}

// Returns false if the draft refused the decision, or has nothing left to ask.
pub fn decide(edit current: Draft, decision: Decision) -> Bool {
  (spot, wanted) = decision.subject(current) else return false
  {
    match decision.action {
      :add => current.add(wanted)
      :swap => current.swap(wanted)
      :keep => current.keep(spot)
      :refer(note) => current.refer(spot, note)
      :withdraw => current.withdraw(spot)
      :undo => _ = current.undo()
    }
  } catch _ {
    return false
  }

  true
}
