import ./acres { Area }
import ./agreement { Renewal }

pub type Months = Int where 1 <= it <= 119_988  // The length of the calendar.

// The terms that the board sets for every agreement.
pub data Terms {
  renewal: Renewal,
  minimum_size: Area,     // The least protected land that a division may leave in a piece.
  acres_per_site: Area,   // An enrollment grants a house site for each whole multiple of this.
  report_months: Months,  // How long protected land may go without a farming report.
}
