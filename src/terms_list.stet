// Which terms bind the county's land on a given day.
import time { Date }
import ./acres { Acres }
import ./agreement { Agreement }
import ./history { History, Mistake }
import ./parcel { Parcel }
import ./refusal { Refusal }
import ./register { Register }
import ./replay
import ./terms { Terms }

pub data TermsList {
  day: Date,
  new_agreements: Terms,
  agreements: List<AgreementInForce>,  // By date of enrollment, and then by name.
}

pub data AgreementInForce { agreement: Agreement, protected_acres: Acres }

// Lists each agreement that protects any land. A register can't look back to before its last entry.
pub fn of_register(register: Register, day: Date) -> TermsList fails Refusal {
  if register.latest is some(latest) and day < latest { fail Refusal.out_of_order(latest) }
  var agreements = acres_by_agreement(register.parcels, day)
    .map((agreement, protected_acres) => AgreementInForce { agreement, protected_acres })
  agreements.sort_by(listed => (listed.agreement.start, listed.agreement.name[..]))
  TermsList { day, new_agreements: register.terms, agreements }
}

// Counts the entries up to and including `day`. Later ones are still checked for mistakes.
pub fn of_history(history: History, day: Date) -> TermsList fails Mistake {
  replay.look_on(history, day, of_register)
}

fn acres_by_agreement(parcels: Map<Text, Parcel>, day: Date) -> Map<Agreement, Acres> {
  var totals = Map<Agreement, Acres>()
  for _, parcel in parcels {
    for cover, portion in parcel.land.portions {
      if cover.protects_on(day) and cover.agreement() is some(agreement) {
        totals.get_or_insert(agreement, 0) += portion.acres
      }
    }
  }

  totals
}
