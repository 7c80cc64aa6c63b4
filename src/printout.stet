// Puts a standing, or a list of terms, into words.
import printf
import unicode
import ./acres { in_words }
import ./breach { Breach }
import ./standing { ParcelStanding, PortionStanding, Standing }
import ./terms { Terms }
import ./terms_list { TermsList }

// The totals at the end always cover every parcel, even those that aren't listed.
pub fn text(standing: Standing, only_attention: Bool = false) -> Text {
  var out = "Standing on {standing.day}\n\n"
  for parcel in standing.parcels {
    if only_attention and not parcel.needs_attention() { continue }
    for line in parcel_lines(parcel) { out.add("{printf.replace_control_chars(line)}\n") }

    out.add("\n")
  }

  all = standing.parcels
  totals = summary(
    all.sum(parcel => parcel.acres),
    all.sum(parcel => parcel.protected_acres),
    all.sum(parcel => parcel.sites_left),
  )
  out.add("{all.size.with_noun("parcel", "parcels")}: {totals}\n")
  out.add("Needing attention: {all.count(parcel => parcel.needs_attention())}\n")
  out
}

fn summary(total: acres.Acres, protected: acres.Acres, sites: Int) -> Text {
  "{in_words(total)}, {acres.number(protected)} protected, {sites.with_noun("house site", "house sites")} left"
}

fn parcel_lines(parcel: ParcelStanding) -> List<Text> {
  totals = summary(parcel.acres, parcel.protected_acres, parcel.sites_left)
  var lines: List<Text> = ["Parcel {parcel.name} ({parcel.owner}): {totals}"]
  portions = unicode.format_table(parcel.portions.map(portion_row), [:left, :right])
  for line in portions.lines() { lines.push("  {line}") }
  match parcel.report {
    :not_needed => {}
    :due(day) => lines.push("  Next farming report due by {day}")
    :overdue(day) => lines.push("  OVERDUE: a farming report was due by {day}")
  }

  for breach in parcel.breaches {
    lines.push("  BREACH ({breach.kind.name}): {describe(breach)}")
  }

  lines
}

fn portion_row(portion: PortionStanding) -> List<Text> {
  protection = match portion.protection {
    :not_enrolled => "not enrolled"
    :renewing(some(end)) => "renews yearly; notice now would end it on {end}"
    :renewing(none) => "renews yearly"
    :ends(end) => "protection ends on {end}"
    :ended(end) => "protection ended on {end}"
  }

  [
    portion.label,
    in_words(portion.acres),
    portion.sites_left.with_noun("site", "sites"),
    protection,
  ]
}

fn describe(breach: Breach) -> Text {
  Breach { date, parcel, .. } = breach
  match breach.kind {
    :division => {
      minimum = breach.minimum else panic("a division's breach has a minimum")
      "a division on {date} left {parcel} with less than {in_words(minimum)} protected"
    }
    :house => {
      portion = breach.portion else panic("a house's breach has a portion")
      "a house was permitted on {parcel} on {date} with no site left on {portion}"
    }
    :farming => "a report on {date} said that {parcel} wasn't being farmed"
  }
}

pub fn terms_text(list: TermsList) -> Text {
  var out = "Terms on {list.day}\n\nNew agreements: {terms_in_words(list.new_agreements)}\n"
  for listed in list.agreements {
    agreement = listed.agreement
    name = printf.replace_control_chars(agreement.name)
    details = "enrolled {agreement.start}, {in_words(listed.protected_acres)} protected"
    out.add("{name} ({details}): {terms_in_words(agreement.terms)}\n")
  }

  out
}

fn terms_in_words(terms: Terms) -> Text {
  [
    "term {period(terms.renewal.years, "year")}",
    "exit notice {period(terms.renewal.notice_days, "day")}",
    "minimum size {in_words(terms.minimum_size)}",
    "land per house site {in_words(terms.acres_per_site)}",
    "farming report every {period(terms.report_months, "month")}",
  ].join(", ")
}

// Unlike `with_noun`, this writes no thousands separators.
fn period(count: Int, unit: Str) -> Text {
  if count == 1 { "1 {unit}" } else { "{count} {unit}s" }
}
