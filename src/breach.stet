import time { Date }
import ./acres { Area }

pub type Kind =
  | division  // A division or a move left a parcel with protected land below the minimum size.
  | house     // A house was permitted on protected land with no site left.
  | farming   // A report said that protected land wasn't being farmed.

// A breach follows the land until the board resolves it. It passes to a merged parcel, to each
// piece of a division, and to a neighbor that gets the last of the protected or the enrolled land.
// But a parcel with only open land never has one.
pub data Breach {
  entry: Int,  // Which entry caused it, counting from 1. This tells two on the same day apart.
  date: Date,
  parcel: Text,  // Where it happened, which may since have been divided or merged.
  kind: Kind,
  minimum: Area? = none,  // The minimum size that a division or a move held the parcel to.
  portion: Text? = none,  // A house's portion, as it was named when the permit was recorded.
} where (kind is :division) == (minimum is not none) and (kind is :house) == (portion is not none)

// With no date, any breach of that kind counts.
pub fn Breach.is_of(self, kind: Kind, dated: Date?) -> Bool {
  @kind == kind and (dated is none or dated == @date)
}

// Where and when an entry would cause a breach. Whatever may flag one is given this.
pub data Origin { parcel: Str, entry_number: Int, day: Date }

pub fn Origin.breach(
  self,
  kind: Kind,
  minimum: Area? = none,
  take portion: Text? = none,
) -> Breach {
  Breach { entry: @entry_number, date: @day, parcel: @parcel, kind, minimum, portion }
}
