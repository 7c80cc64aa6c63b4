// Which terms bind the county's land on a given day.
import time { Date }
import ./acres { Acres }
import ./agreement { Agreement }
import ./history { History, Mistake }
import ./land { Land }
import ./parcel { Parcel, protected_units, units_protected_by }
import ./refusal { Refusal }
import ./register { Register }
import ./replay
import ./standing
import ./terms { Terms }

pub data TermsList {
  day: Date,
  new_agreements: Terms,
  agreements: List<AgreementInForce>,  // By date of enrollment, and then by name.
}

pub data AgreementInForce { agreement: Agreement, protected_acres: Acres }

// Lists each agreement that protects any land. A register can't look back to before its last entry.
pub fn of_register(register: Register, day: Date) -> TermsList fails Refusal {
  claim fails == (register.latest is some(last) and last > day)
  claim if succeeds {
    result.day == day and result.new_agreements == register.terms
  }

  // An agreement is listed just if it protects some land, and with all the acres that it protects.
  claim if succeeds {
    every listed in result.agreements {
      listed.protected_acres > 0
        and listed.protected_acres.units
          == units_protected_by(register.parcels, listed.agreement, day)
    }
  }

  claim if succeeds {
    every agreement: Agreement {
      units_protected_by(register.parcels, agreement, day) == 0
        or any listed in result.agreements { listed.agreement == agreement }
    }
  }

  // Each is listed once, by date of enrollment and then by name.
  claim if succeeds {
    every later in 0..result.agreements.size {
      every earlier in 0..later {
        spec one = result.agreements[earlier].agreement
        spec other = result.agreements[later].agreement
        one != other
          and one.start <= other.start
          and (one.start < other.start or one.name <= other.name)
      }
    }
  }

  // No acre is left out, or counted twice.
  claim if succeeds {
    result.agreements.sum(listed => listed.protected_acres.units)
      == protected_units(register.parcels, day)
  }

  if register.latest is some(latest) and day < latest { fail Refusal.out_of_order(latest) }
  var agreements = acres_by_agreement(register.parcels, day)
    .map((agreement, protected_acres) => AgreementInForce { agreement, protected_acres })
  agreements.sort_by(listed => (listed.agreement.start, listed.agreement.name[..]))
  TermsList { day, new_agreements: register.terms, agreements }
}

// Counts the entries up to and including `day`. Later ones are still checked for mistakes.
pub fn of_history(history: History, day: Date) -> TermsList fails Mistake {
  // The entries are recorded in order, with none skipped or repeated, starting from the undated
  // terms.
  claim before Register.record(so_far, entry) {
    history.lines.get(so_far.entries) is some(next)
      and identical(next.entry, entry)
      and (so_far.entries > 0 or so_far.terms == history.terms)
  }

  // The result is the register's list when it has all the entries up to that day, and no more.
  claim before of_register(so_far, on) {
    on == day
      and (so_far.entries > 0 or so_far.terms == history.terms)
      and every at, line in history.lines { (at < so_far.entries) == (line.entry.date <= day) }
  }

  claim if succeeds { last of_register returned found and identical(found, result) }

  replay.look_on(history, day, of_register)
}

// The protected acres in the list add up to those in the same day's standing.
pub proof fn agrees_with_standing(register: Register, day: Date) {
  require not (register.latest is some(last) and last > day)

  claim of_register(register, day).agreements.sum(listed => listed.protected_acres.units)
    == standing.of_register(register, day).parcels.sum(listed => listed.protected_acres.units)
}

fn acres_by_agreement(parcels: Map<Text, Parcel>, day: Date) -> Map<Agreement, Acres> {
  claim every _, acres in result { acres > 0 }
  claim all_units(result) == protected_units(parcels, day)
  claim every agreement: Agreement {
    units_of(result, agreement) == units_protected_by(parcels, agreement, day)
  }

  var totals = Map<Agreement, Acres>()
  for _, parcel in parcels { add_protected(edit totals, parcel.land, day) }
  totals
}

fn add_protected(edit totals: Map<Agreement, Acres>, land: Land, day: Date) {
  proved require every _, acres in totals { acres > 0 }

  claim every _, acres in totals { acres > 0 }
  claim all_units(totals) == all_units(old totals) + land.protected_units(day)
  claim every agreement: Agreement {
    units_of(totals, agreement)
      == units_of(old totals, agreement) + land.units_protected_by(agreement, day)
  }

  for cover, portion in land.portions {
    invariant every each: Agreement {
      spec left = _rest.entry_list()
        .sum(entry => if each.protects(entry.key, day) { entry.value.acres.units } else { 0 })
      units_of(totals, each) + left
        == units_of(old totals, each) + land.units_protected_by(each, day)
    }

    if cover.protects_on(day) and cover.agreement() is some(agreement) {
      totals.get_or_insert(agreement, 0) += portion.acres
    }
  }
}

spec fn all_units(totals: Map<Agreement, Acres>) -> Int {
  totals.values().sum(acres => acres.units)
}

spec fn units_of(totals: Map<Agreement, Acres>, agreement: Agreement) -> Int {
  totals.get(agreement)?.units else 0
}
