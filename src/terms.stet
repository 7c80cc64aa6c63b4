import ./acres { Area }

// The upper limits are the length of the calendar, which stops at the year 9999.
pub type Years = Int where 1 <= it <= 9999
pub type Days = Int where 0 <= it <= 3_652_424
pub type Months = Int where 1 <= it <= 119_988

// An agreement first runs for `years`, and each anniversary adds one more. An exit notice stops
// every renewal that's at least `notice_days` away.
pub data Renewal { years: Years, notice_days: Days }

// The terms that the board sets for an agreement.
pub data Terms {
  renewal: Renewal,
  minimum_size: Area,     // The least protected land that a division or move may leave a parcel.
  acres_per_site: Area,   // An enrollment grants a house site for each whole multiple of this.
  report_months: Months,  // How long protected land may go without a farming report.
}

// A new value for one of the five terms.
pub type Amendment =
  | years(Years)
  | notice_days(Days)
  | minimum_size(Area)
  | acres_per_site(Area)
  | report_months(Months)

pub fn Terms.amend(edit self, amendment: Amendment) {
  match amendment {
    :years(years) => @renewal.years = years
    :notice_days(days) => @renewal.notice_days = days
    :minimum_size(acres) => @minimum_size = acres
    :acres_per_site(acres) => @acres_per_site = acres
    :report_months(months) => @report_months = months
  }
}
