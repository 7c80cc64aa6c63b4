import time { Date }
import ./acres { Acres, in_words }
import ./breach { Kind }

// Why an entry can't be recorded. A portion is named by its label.
pub type Refusal =
  | out_of_order(latest: Date)
  | unknown_parcel(Text)
  | parcel_exists(Text)
  | too_much_land
  | agreement_exists(Text)
  | bad_agreement_name
  | unknown_portion(asked: Text, choices: List<Text>)
  | portion_needed(choices: List<Text>)
  | too_many_acres(portion: Text, left: Acres)
  | too_many_sites(portion: Text, left: Int)
  | acres_left_over(portion: Text, left: Acres)
  | sites_left_over(portion: Text, left: Int)
  | already_protected
  | not_renewing
  | past_calendar
  | too_few_parcels
  | named_twice(Text)
  | different_owners(Text, Text)
  | nothing_to_resolve(Kind, dated: Date?)
  | whole_parcel

Refusal is Shown {
  fn text(self) -> Text {
    match self {
      :out_of_order(latest) => "the register already has an entry for {latest}, which is later"
      :unknown_parcel(name) => "there's no parcel {name} on that date"
      :parcel_exists(name) => "there's already a parcel {name}"
      :too_much_land => "the parcels add up to more land than there is on Earth"
      :agreement_exists(name) => "there's already an agreement {name}"
      :bad_agreement_name => "an agreement can't be called open, or have a / in its name"
      :unknown_portion(asked, choices) =>
        "the parcel has no portion {asked}, only {choices.join(", ")}"
      :portion_needed(choices) => "say which portion is meant: {choices.join(", ")}"
      :too_many_acres(portion, left) => "portion {portion} has only {in_words(left)} to give"
      :too_many_sites(portion, left) => "portion {portion} has only {sites_in_words(left)} to give"
      :acres_left_over(portion, left) =>
        "no parcel gets the last {in_words(left)} of portion {portion}"
      :sites_left_over(portion, left) =>
        "{sites_in_words(left)} of portion {portion} would be left with no land"
      :already_protected => "that land is already protected"
      :not_renewing => "none of that land is under an agreement that still renews"
      :past_calendar => "the agreement would end after the year 9999"
      :too_few_parcels => "that takes at least two parcels"
      :named_twice(name) => "parcel {name} is named twice"
      :different_owners(one, other) =>
        "the owners differ ({one} and {other}), so enter a sale first"
      :nothing_to_resolve(kind, none) => "the parcel has no open {kind.name} breach"
      :nothing_to_resolve(kind, some(day)) => "the parcel has no open {kind.name} breach of {day}"
      :whole_parcel => "a move can't take the whole parcel, so enter a sale or a merger"
    }
  }
}

fn sites_in_words(sites: Int) -> Text { sites.with_noun("house site", "house sites") }
