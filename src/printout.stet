// Puts a standing into words.
import printf
import unicode
import ./acres { in_words }
import ./breach { Breach }
import ./standing { ParcelStanding, PortionStanding, Standing }

// The totals at the end always cover every parcel, even those that aren't listed.
pub fn text(standing: Standing, only_attention: Bool = false) -> Text {
  var out = "Standing on {standing.day}\n\n"
  for parcel in standing.parcels {
    if only_attention and not parcel.needs_attention() { continue }
    for line in parcel_lines(parcel) { out.add("{printf.replace_control_chars(line)}\n") }

    out.add("\n")
  }

  all = standing.parcels
  totals = summary(
    all.sum(parcel => parcel.acres),
    all.sum(parcel => parcel.protected_acres),
    all.sum(parcel => parcel.sites_left),
  )
  out.add("{all.size.with_noun("parcel", "parcels")}: {totals}\n")
  out.add("Needing attention: {all.count(parcel => parcel.needs_attention())}\n")
  out
}

fn summary(total: acres.Acres, protected: acres.Acres, sites: Int) -> Text {
  "{in_words(total)}, {acres.number(protected)} protected, {sites.with_noun("house site", "house sites")} left"
}

fn parcel_lines(parcel: ParcelStanding) -> List<Text> {
  totals = summary(parcel.acres, parcel.protected_acres, parcel.sites_left)
  var lines: List<Text> = ["Parcel {parcel.name} ({parcel.owner}): {totals}"]
  portions = unicode.format_table(parcel.portions.map(portion_row), [:left, :right])
  for line in portions.lines() { lines.push("  {line}") }
  match parcel.report {
    :not_needed => {}
    :due(day) => lines.push("  Next farming report due by {day}")
    :overdue(day) => lines.push("  OVERDUE: a farming report was due by {day}")
  }

  for breach in parcel.breaches {
    lines.push("  BREACH ({breach.kind.name}): {describe(breach)}")
  }

  lines
}

fn portion_row(portion: PortionStanding) -> List<Text> {
  protection = match portion.protection {
    :not_enrolled => "not enrolled"
    :renewing(some(end)) => "renews yearly; notice now would end it on {end}"
    :renewing(none) => "renews yearly"
    :ends(end) => "protection ends on {end}"
    :ended(end) => "protection ended on {end}"
  }

  [
    portion.label,
    in_words(portion.acres),
    portion.sites_left.with_noun("site", "sites"),
    protection,
  ]
}

fn describe(breach: Breach) -> Text {
  Breach { date, parcel, .. } = breach
  match breach.kind {
    :division => {
      minimum = breach.minimum else panic("a division's breach has a minimum")
      "a division on {date} left {parcel} with less than {in_words(minimum)} protected"
    }
    :house => "a house was permitted on {parcel} on {date} with no site left"
    :farming => "a report on {date} said that {parcel} wasn't being farmed"
  }
}
