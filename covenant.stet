// Follows self-renewing farmland agreements through divisions, mergers, boundary moves, sales and
// exit notices. This is what other projects import. examples/library.stet shows how to use it.

pub module

import time { Date }
import ./src/acres
import ./src/agreement
import ./src/breach
import ./src/division
import ./src/history
import ./src/land
import ./src/parcel
import ./src/printout
import ./src/refusal
import ./src/register
import ./src/standing
import ./src/terms
import ./src/terms_list

// The board's terms, and their units.
pub type Terms = terms.Terms
pub type Renewal = terms.Renewal
pub type Acres = acres.Acres
pub type Area = acres.Area
pub type Years = terms.Years
pub type Months = terms.Months
pub type Days = terms.Days

// What `Register.record` takes, and why it may refuse.
pub type Entry = register.Entry
pub type Event = register.Event
pub type Tract = parcel.Tract
pub type Share = division.Share
pub type Noticed = parcel.Noticed
pub type LandUse = parcel.LandUse
pub type Amendment = terms.Amendment
pub type Refusal = refusal.Refusal

// The register, and what it holds.
pub type Register = register.Register
pub type Parcel = parcel.Parcel
pub type Land = land.Land
pub type Portion = land.Portion
pub type Cover = agreement.Cover
pub type Agreement = agreement.Agreement
pub type Breach = breach.Breach
pub type BreachKind = breach.Kind

// A history that was read from text.
pub type History = history.History
pub type Line = history.Line
pub type Mistake = history.Mistake

// Where each parcel stands on a given day.
pub type Standing = standing.Standing
pub type ParcelStanding = standing.ParcelStanding
pub type PortionStanding = standing.PortionStanding
pub type Protection = standing.Protection
pub type ReportStatus = standing.ReportStatus

// Which terms bind the land on a given day.
pub type TermsList = terms_list.TermsList
pub type AgreementInForce = terms_list.AgreementInForce

// Reads the terms and entries from the text format that README.md describes.
pub fn parse_history(text: Str) -> History fails Mistake { history.parse(text) }

// Counts the entries up to and including `day`. Later ones are still checked for mistakes.
pub fn standing_of_history(written: History, day: Date) -> Standing fails Mistake {
  standing.of_history(written, day)
}

// Lists the parcels by name. A register can't look back to before its last entry.
pub fn standing_of_register(county: Register, day: Date) -> Standing fails Refusal {
  standing.of_register(county, day)
}

// Puts a standing into the words that the command prints.
pub fn standing_text(found: Standing, only_attention: Bool = false) -> Text {
  printout.text(found, only_attention)
}

// Counts the entries up to and including `day`. Later ones are still checked for mistakes.
pub fn terms_of_history(written: History, day: Date) -> TermsList fails Mistake {
  terms_list.of_history(written, day)
}

// Lists each agreement that protects any land. A register can't look back to before its last entry.
pub fn terms_of_register(county: Register, day: Date) -> TermsList fails Refusal {
  terms_list.of_register(county, day)
}

// Puts a list of terms into the words that the command prints.
pub fn terms_text(found: TermsList) -> Text { printout.terms_text(found) }
