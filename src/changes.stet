// What became of a draft's labels and referred soundings when it was carried over.
import ./sounding { Line, Sounding }

pub type ChangeKind = gone | displaced | added | changed

// `line` is in the new survey. `before` is kept whole, since a draft resumes without the old one.
// `note` is the old referral's.
pub data Change { kind: ChangeKind, line: Line?, before: Sounding?, note: Text = "" }
  where (line is none) == (kind is :gone) and (before is not none or kind is :added)

// What an old sounding was in its draft.
pub type Role = label | referred | neither

// Returns the first kind that applies to an old sounding, or none if there's nothing to tell.
pub fn kind_of(before: Sounding, role: Role, now: Sounding?, is_printed: Bool) -> ChangeKind? {
  after = now else return if role is :neither { none } else { :gone }
  if role is :label and not is_printed { return :displaced }
  if role is not :label and is_printed { return :added }
  if role is not :neither and after.depth != before.depth { :changed } else { none }
}
