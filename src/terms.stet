import ./acres { Area }
import ./agreement { Renewal }

// The terms that the board sets for every agreement.
pub data Terms {
  renewal: Renewal,
  minimum_size: Area,    // The least protected land that a division may leave in a piece.
  acres_per_site: Area,  // An enrollment grants a house site for each whole multiple of this.
}
