// Uses the library directly, with no history file.
import covenant { Entry, Register, Renewal, Terms, Tract }
import time { Date }

fn new_year(year: Int) -> Date { Date.of(year, 1, 1) else panic("the year is in range") }

fn main() {
  var county = Register.new(Terms {
    renewal: Renewal { years: 10, notice_days: 90 },
    minimum_size: 40,
    acres_per_site: 40,
    report_months: 12,
  })

  county.record(Entry { date: new_year(2010), event: :add("101", 200, "Ada Reyes") })
  county.record(Entry { date: new_year(2010), event: :enroll("101", "A1", none) })
  county.record(Entry { date: new_year(2020), event: :amend(:years(15)) })
  county.record(Entry { date: new_year(2021), event: :notice("101", :whole) })
  county.record(Entry { date: new_year(2022), event: :add("205", 100, "Bo Lind") })
  strip = Tract { acres: 3 }
  county.record(Entry { date: new_year(2024), event: :move("101", "205", strip, none) })

  // The strip has no house site, so both houses are breaches. The board settles the first.
  county.record(Entry { date: new_year(2025), event: :permit("205", "A1/2031") })
  county.record(Entry { date: new_year(2026), event: :permit("205", "A1/2031") })
  county.record(Entry { date: new_year(2026), event: :resolve("205", :house, new_year(2025)) })
  for parcel in covenant.standing_of_register(county, new_year(2027)).parcels {
    Console.print("{parcel.name}: {parcel.protected_acres} acres, {parcel.sites_left} sites")
    for breach in parcel.breaches {
      Console.print("  {breach.kind.name} of {breach.date} on {breach.portion else breach.parcel}")
    }
  }

  terms = covenant.terms_of_register(county, new_year(2027))
  Console.print("New agreements: {terms.new_agreements.renewal.years} years")
  for listed in terms.agreements {
    Console.print("{listed.agreement.name}: {listed.agreement.terms.renewal.years} years")
  }

  // A copy shows which parcels change. This move is undone, so only the sale counts.
  county.record(Entry { date: new_year(2027), event: :add("310", 100, "Di Park") })
  kept = county
  field = Tract { acres: 40, portion: "A1/2031" }
  county.record(Entry { date: new_year(2027), event: :move("101", "310", field, none) })
  county.record(Entry { date: new_year(2027), event: :move("310", "101", field, none) })
  county.record(Entry { date: new_year(2027), event: :sell("205", "Cy Moss") })
  for name, parcel in county.parcels {
    if kept.parcels.get(name) != parcel { Console.print("{name} has changed") }
  }
}
