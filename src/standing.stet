// Where each parcel stands on a given day.
import time { Date }
import ./acres { Acres }
import ./agreement { Cover }
import ./breach { Breach }
import ./history { History, Mistake }
import ./land { Land, Portion }
import ./parcel { Parcel, protected_units }
import ./refusal { Refusal }
import ./register { Register }
import ./replay
import ./terms { Terms }

// `terms` are those that a new agreement would get.
pub data Standing { day: Date, terms: Terms, parcels: List<ParcelStanding> }

pub data ParcelStanding {
  name: Text,
  owner: Text,
  acres: Acres,
  protected_acres: Acres,
  sites_left: Int,
  portions: List<PortionStanding>,
  report: ReportStatus,
  breaches: List<Breach>,  // The unresolved ones, oldest first.
}

pub data PortionStanding { label: Text, acres: Acres, sites_left: Int, protection: Protection }

pub type Protection =
  | not_enrolled
  | renewing(earliest_end: Date?)  // When a notice given that day would end it.
  | ends(Date)
  | ended(Date)

pub type ReportStatus = not_needed | due(Date) | overdue(Date)

pub fn ParcelStanding.needs_attention(self) -> Bool {
  claim result == (@breaches.size > 0 or @report is not :due(_) | :not_needed)

  not @breaches.is_empty() or @report is :overdue(_)
}

// Every parcel in the register is listed just once, as it stands there.
pub spec fn Standing.shows(self, register: Register) -> Bool {
  @terms == register.terms
    and @parcels.size == register.parcels.size
    and (every name, _ in register.parcels {
      any listed in @parcels { listed.name == name }
    })
    and every listed in @parcels {
      register.parcels.get(listed.name) is some(parcel) and listed.shows(parcel, @day)
    }
}

pub spec fn ParcelStanding.shows(self, parcel: Parcel, day: Date) -> Bool {
  @owner == parcel.owner
    and @acres.units == parcel.land.units()
    and @protected_acres.units == parcel.land.protected_units(day)
    and @sites_left == parcel.land.protected_sites(day)
    and @breaches.size == parcel.breaches.size
    and (every breach: Breach { @breaches.has(breach) == parcel.breaches.has(breach) })
    and @report.shows(parcel.land, day)
    and @portions.size == parcel.land.portions.size
    and every cover, portion in parcel.land.portions {
      any listed in @portions { listed.shows(cover, portion, day) }
    }
}

pub spec fn PortionStanding.shows(self, cover: Cover, portion: Portion, day: Date) -> Bool {
  @label == cover.label()
    and @acres == portion.acres
    and @sites_left == (if cover.is_in_force(day) { portion.sites } else { 0 })
    and match @protection {
      :not_enrolled => cover is :open
      :renewing(end) => cover is :renewing(agreement) and end == agreement.end_after_notice(day)
      :ends(shown) => cover is :ending(_, end) and shown == end and end > day
      :ended(shown) => cover is :ending(_, end) and shown == end and end <= day
    }
}

// The date is the first by which any protected land needs a report.
pub spec fn ReportStatus.shows(self, land: Land, day: Date) -> Bool {
  match self {
    :not_needed => every due: Date { not land.needs_report_by(due, day) }
    :due(first) | :overdue(first) => (self is :overdue(_)) == (first < day)
      and land.needs_report_by(first, day)
      and every due: Date {
        if land.needs_report_by(due, day) { first <= due }
      }
  }
}

// Lists the parcels by name. A register can't look back to before its last entry.
pub fn of_register(register: Register, day: Date) -> Standing fails Refusal {
  claim fails == (register.latest is some(last) and last > day)
  claim if succeeds { result.day == day and result.shows(register) }
  claim if succeeds {
    result.parcels.sum(listed => listed.protected_acres.units)
      == protected_units(register.parcels, day)
  }

  // No report is asked for by a day on which the land that owes it is no longer protected.
  claim if succeeds {
    every listed in result.parcels {
      if listed.report is :due(due) | :overdue(due) {
        register.parcels.get(listed.name) is some(parcel)
          and any cover, portion in parcel.land.portions {
            cover.is_in_force(due) and portion.next_report(cover) == due
          }
      }
    }
  }

  // Protected land that has missed a report is always overdue, however soon its protection ends.
  claim if succeeds {
    every listed in result.parcels {
      register.parcels.get(listed.name) is some(parcel)
        and every cover, portion in parcel.land.portions {
          if cover.is_in_force(day) and portion.next_report(cover) is some(due) and due < day {
            listed.report is :overdue(first) and first <= due
          }
        }
    }
  }

  if register.latest is some(latest) and day < latest { fail Refusal.out_of_order(latest) }
  var parcels = register.parcels.map((name, parcel) => of_parcel(name, parcel, day))
  parcels.sort_by(parcel => parcel.name[..])
  Standing { day, terms: register.terms, parcels }
}

// An amendment leaves the register's parcels as they were. So it changes no end date, house site,
// report date or breach in the standing, on its own day or any later one.
pub proof fn ignores_amendments(was: Register, amended: Register, day: Date) {
  require identical(was.parcels, amended.parcels)
  require not (amended.latest is some(last) and last > day)

  claim Standing { ..of_register(amended, day), terms: was.terms }.shows(was)
}

// Counts the entries up to and including `day`. Later ones are still checked for mistakes.
pub fn of_history(history: History, day: Date) -> Standing fails Mistake {
  // The entries are recorded in order, with none skipped or repeated, starting from the undated
  // terms.
  claim before Register.record(so_far, entry) {
    history.lines.get(so_far.entries) is some(next)
      and identical(next.entry, entry)
      and (so_far.entries > 0 or so_far.terms == history.terms)
  }

  // The result is the register's standing when it has all the entries up to that day, and no more.
  claim before of_register(so_far, on) {
    on == day
      and (so_far.entries > 0 or so_far.terms == history.terms)
      and every at, line in history.lines { (at < so_far.entries) == (line.entry.date <= day) }
  }

  claim if succeeds { last of_register returned found and identical(found, result) }

  replay.look_on(history, day, of_register)
}

fn of_parcel(name: Str, parcel: Parcel, day: Date) -> ParcelStanding {
  claim result.name == name and result.shows(parcel, day)

  var portions = parcel.land.portions.map((cover, portion) => of_portion(cover, portion, day))
  portions.sort_by(portion => (portion.protection is :not_enrolled, portion.label[..]))
  var breaches = parcel.breaches.keys()
  breaches.sort_by(breach => (breach.entry, breach.parcel[..]))
  report: ReportStatus = match parcel.land.report_due(day) {
    none => :not_needed
    some(due) if day <= due => :due(due)
    some(due) => :overdue(due)
  }

  ParcelStanding {
    name,
    owner: parcel.owner,
    acres: parcel.land.acres(),
    protected_acres: parcel.land.protected_acres(day),
    sites_left: parcel.land.sites_left(day),
    portions,
    report,
    breaches,
  }
}

fn of_portion(cover: Cover, portion: Portion, day: Date) -> PortionStanding {
  claim result.shows(cover, portion, day)

  is_protected = cover.protects_on(day)
  protection: Protection = match cover {
    :open => :not_enrolled
    :renewing(agreement) => :renewing(agreement.end_after_notice(day))
    :ending(_, end) => if is_protected { :ends(end) } else { :ended(end) }
  }

  sites_left = if is_protected { portion.sites } else { 0 }
  PortionStanding { label: cover.label(), acres: portion.acres, sites_left, protection }
}
