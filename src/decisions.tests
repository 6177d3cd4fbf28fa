// Generated decisions, for the tests of anything that reads a draft.
import ./draft { Draft }

pub type Action = add | swap | keep | refer(Text) | withdraw | undo
pub data Decision { action: Action, spot: u8, sounding: u8 }

// Returns false if the draft refused the decision, or has nothing left to ask.
pub fn decide(edit current: Draft, decision: Decision) -> Bool {
  spots = current.spots()
  if spots.is_empty() { return false }
  spot = spots[decision.spot % spots.size]
  wanted = spot.concerns[decision.sounding % spot.concerns.size].sounding
  {
    match decision.action {
      :add => current.add(wanted)
      :swap => current.swap(wanted)
      :keep => current.keep(spot)
      :refer(note) => current.refer(spot, note)
      :withdraw => current.withdraw(spot)
      :undo => _ = current.undo()
    }
  } catch _ {
    return false
  }

  true
}
