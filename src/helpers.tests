// Shorthand that the tests share.
import time { Date }
import ./acres { Area }
import ./division { Share }
import ./land { Land }
import ./parcel { Tract }
import ./terms { Renewal, Terms }

pub fn date(text: Str) -> Date { Date.parse(text) else panic("a test names a real date") }

pub const board_terms = Terms {
  renewal: Renewal { years: 10, notice_days: 90 },
  minimum_size: 40,
  acres_per_site: 40,
  report_months: 12,
}

// The same terms as `board_terms`, as the first five lines of a history.
pub const board_terms_text = """
  term: 10 years
  exit notice: 90 days
  minimum size: 40 acres
  land per house site: 40 acres
  farming report every: 12 months

  """

// One share of a division, as in "a gets 80 acres of A1 with 2 sites".
pub fn gets(parcel: Str, acres: Area, portion: Text? = none, sites: Size? = none) -> Share {
  Share { parcel, tract: Tract { acres, portion }, sites }
}

// Lists each portion as "label acres sites", in the order of the labels.
pub fn portions_of(land: Land) -> Text {
  land.portions
    .map(
      (
        cover,
        portion,
      ) => "{cover.label()} {portion.acres.text().without_trailing_zeros()} {portion.sites}"
    )
    .sorted()
    .join(", ")
}
