// The rules that `Register.record` claims, as comparisons of before and after. None of this is
// built, and the code mustn't share it.
//
// Start at `is_recorded`, which names the rule for each kind of entry. The rules against harm come
// last. They say what must never happen, so that a mistake in an entry's own rule is caught.
import time { Date }
import ./acres { Area }
import ./agreement { Agreement, Cover }
import ./breach { Breach, Kind, Origin }
import ./division { Share }
import ./land { Land }
import ./parcel { LandUse, Noticed, Parcel, Tract, acres_under, sites_under }
import ./register { Entry }
import ./terms { Amendment, Terms }

// The entry has done what the rule for its kind says, and has changed no other parcel.
pub spec fn is_recorded(
  was: Map<Text, Parcel>,
  now: Map<Text, Parcel>,
  entry: register.Entry,
  entry_number: Int,
  terms: Terms,
) -> Bool {
  day = entry.date
  match entry.event {
    :add(name, acres, owner) => not was.has(name)
      and spares_others(was, now, name)
      and now.get(name) is some(added)
      and is_added(added, acres, owner)
    :enroll(name, agreement, tract) => edits_only(was, now, name)
      and is_enrolled(was[name], now[name], Agreement { name: agreement, start: day, terms }, tract)
    :sell(name, buyer) =>
      edits_only(was, now, name) and identical(now[name], Parcel { ..was[name], owner: buyer })
    :notice(name, noticed) =>
      edits_only(was, now, name) and is_noticed(was[name], now[name], noticed, day)
    :divide(name, shares) =>
      is_divided(was, now, Origin { parcel: name, entry_number, day }, shares)
    :merge(names, into) => is_merged(was, now, names, into)
    :permit(name, label) => edits_only(was, now, name) and any cover: Cover {
      spec origin = Origin { parcel: name, entry_number, day }
      was[name].land.is_named(cover, label) and is_permitted(was[name], now[name], cover, origin)
    }
    :report(name, use) => {
      origin = Origin { parcel: name, entry_number, day }
      edits_only(was, now, name) and is_reported(was[name], now[name], use, origin)
    }
    :resolve(name, kind, dated) =>
      edits_only(was, now, name) and is_resolved(was[name], now[name], kind, dated)
    :amend(_) => identical(now, was)
    :move(from, to, strip, sites) =>
      is_moved(was, now, Origin { parcel: from, entry_number, day }, to, strip, sites)
  }
}

pub spec fn spares_others(was: Map<Text, Parcel>, now: Map<Text, Parcel>, name: Str) -> Bool {
  every other: Text { other == name or identical(now.get(other), was.get(other)) }
}

pub spec fn edits_only(was: Map<Text, Parcel>, now: Map<Text, Parcel>, name: Str) -> Bool {
  was.has(name) and now.has(name) and spares_others(was, now, name)
}

// A parcel comes into the register as open land, with no house sites and no breaches.
pub spec fn is_added(parcel: Parcel, acres: Area, owner: Str) -> Bool {
  parcel.owner == owner and parcel.breaches.is_empty() and every cover: Cover {
    parcel.land.sites_under(cover) == 0
      and parcel.land.acres_under(cover) == if cover is :open { acres.units } else { 0 }
  }
}

// An enrollment moves only unprotected land, and grants a house site for each whole multiple of its
// own land per site.
pub spec fn is_enrolled(was: Parcel, now: Parcel, agreement: Agreement, tract: Tract?) -> Bool {
  renewing = Cover.renewing(agreement)
  acres = now.land.acres_under(renewing) - was.land.acres_under(renewing)
  sites = now.land.sites_under(renewing) - was.land.sites_under(renewing)
  now.owner == was.owner
    and identical(now.breaches, was.breaches)
    and now.land.units() == was.land.units()
    and (if tract is some(named) { acres == named.acres.units } else { acres > 0 })
    and sites == acres / agreement.terms.acres_per_site.units
    and now.land.reported(renewing) == older(was.land.reported(renewing), agreement.start)
    and every cover: Cover {
      cover == renewing
        or if cover.is_in_force(agreement.start) {
          now.land.portions.get(cover) == was.land.portions.get(cover)
        } else if tract is some(named) {
          now.land.portions.get(cover) == was.land.portions.get(cover)
            or was.land.is_named(cover, named.portion)
        } else {
          not now.land.portions.has(cover)
        }
    }
}

// An exit notice stops just the named land from renewing, and gives it its agreement's end date.
pub spec fn is_noticed(was: Parcel, now: Parcel, noticed: Noticed, day: Date) -> Bool {
  now.owner == was.owner
    and identical(now.breaches, was.breaches)
    and now.land.portions.get(:open) == was.land.portions.get(:open)
    and stops_named_land(was.land, now.land, noticed)
    and every agreement: Agreement {
      ends_stopped_land(was.land, now.land, agreement, agreement.end_after_notice(day))
    }
}

pub spec fn stops_named_land(was: Land, now: Land, noticed: Noticed) -> Bool {
  match noticed {
    :whole => every agreement: Agreement { not now.portions.has(:renewing(agreement)) }
    :tract(tract, stated_sites) => any cover, portion in was.portions {
      spec sites = portion.sites - now.sites_under(cover)
      cover is :renewing(_)
        and was.is_named(cover, tract.portion)
        and now.acres_under(cover) == portion.acres.units - tract.acres.units
        and (if stated_sites is some(stated) {
          sites == stated
        } else {
          portion.is_fair_share(sites, tract.acres)
        })
        and every other: Agreement {
          spec renewing = Cover.renewing(other)
          renewing == cover or now.portions.get(renewing) == was.portions.get(renewing)
        }
    }
  }
}

// The acres and house sites that stopped renewing under this agreement have joined those that end
// on `end`, and the two go by the older of their reports. The rest of its land is as it was.
pub spec fn ends_stopped_land(was: Land, now: Land, agreement: Agreement, end: Date?) -> Bool {
  renewing = Cover.renewing(agreement)
  acres = was.acres_under(renewing) - now.acres_under(renewing)
  sites = was.sites_under(renewing) - now.sites_under(renewing)
  ((acres > 0 and sites >= 0 and end is not none) or (acres == 0 and sites == 0))
    and (not now.portions.has(renewing) or now.reported(renewing) == was.reported(renewing))
    and every date: Date {
      spec ending = Cover.ending(agreement, date)
      if acres > 0 and end == date {
        now.acres_under(ending) == was.acres_under(ending) + acres
          and now.sites_under(ending) == was.sites_under(ending) + sites
          and now.reported(ending) == older(was.reported(ending), was.reported(renewing))
      } else {
        now.portions.get(ending) == was.portions.get(ending)
      }
    }
}

// A house on protected land uses one of its own portion's sites, or is flagged if there's none.
// Nothing else changes.
pub spec fn is_permitted(was: Parcel, now: Parcel, cover: Cover, origin: Origin) -> Bool {
  needs_site = cover.is_in_force(origin.day)
  has_site = was.land.sites_under(cover) > 0
  now.owner == was.owner
    and is_flagged_if(needs_site and not has_site, was, now, house_breach(origin, cover.label()))
    and every each: Cover {
      spec used = if each == cover and needs_site and has_site { 1 } else { 0 }
      now.land.acres_under(each) == was.land.acres_under(each)
        and now.land.sites_under(each) == was.land.sites_under(each) - used
        and now.land.reported(each) == was.land.reported(each)
    }
}

// A farming report covers the whole parcel, and is flagged just if protected land is idle.
pub spec fn is_reported(was: Parcel, now: Parcel, use: LandUse, origin: Origin) -> Bool {
  is_breach = use is :idle and now.land.protected_units(origin.day) > 0
  now.owner == was.owner
    and is_flagged_if(is_breach, was, now, farming_breach(origin))
    and (every _, portion in now.land.portions { portion.reported == origin.day })
    and every cover: Cover {
      now.land.acres_under(cover) == was.land.acres_under(cover)
        and now.land.sites_under(cover) == was.land.sites_under(cover)
    }
}

// A `resolve` names the breaches of one kind, and if it gives a date, just those of that day.
pub spec fn is_named_breach(breach: Breach, kind: Kind, dated: Date?) -> Bool {
  breach.kind == kind and if dated is some(day) { breach.date == day }
}

// Resolving closes the breaches that it names, and changes nothing else.
pub spec fn is_resolved(was: Parcel, now: Parcel, kind: Kind, dated: Date?) -> Bool {
  now.owner == was.owner and identical(now.land, was.land) and every breach: Breach {
    now.breaches.has(breach)
      == (was.breaches.has(breach) and not is_named_breach(breach, kind, dated))
  }
}

// An amendment sets the term that it names, and the other four stay as they were.
pub spec fn is_amended(was: Terms, now: Terms, change: Amendment) -> Bool {
  now.renewal.years == (if change is :years(new) { new } else { was.renewal.years })
    and now.renewal.notice_days
      == (if change is :notice_days(new) { new } else { was.renewal.notice_days })
    and now.minimum_size == (if change is :minimum_size(new) { new } else { was.minimum_size })
    and now.acres_per_site
      == (if change is :acres_per_site(new) { new } else { was.acres_per_site })
    and now.report_months == (if change is :report_months(new) { new } else { was.report_months })
}

// A division replaces one parcel with the pieces that it names, and touches no other.
pub spec fn is_divided(
  was: Map<Text, Parcel>,
  now: Map<Text, Parcel>,
  origin: Origin,
  shares: [Share],
) -> Bool {
  parent = origin.parcel
  was.has(parent) and every name: Text {
    if shares.any(share => share.parcel == name) {
      (name == parent or not was.has(name))
        and now.get(name) is some(piece)
        and is_piece_of(was[parent], piece, Origin { ..origin, parcel: name })
        and piece.land.units() == units_given(shares, name)
        and has_deeded_acres(was[parent].land, piece.land, shares, name)
        and has_deeded_sites(was[parent].land, piece.land, shares, name, origin.day)
    } else if name == parent {
      not now.has(name)
    } else {
      identical(now.get(name), was.get(name))
    }
  }
}

pub spec fn units_given(shares: [Share], name: Str) -> Int {
  shares.sum(share => if share.parcel == name { share.tract.acres.units } else { 0 })
}

// A piece has just the acres of each portion that the deed gives it.
pub spec fn has_deeded_acres(parent: Land, piece: Land, shares: [Share], name: Str) -> Bool {
  every cover: Cover {
    piece.acres_under(cover) == acres_deeded(parent, cover, shares, name)
  }
}

pub spec fn acres_deeded(parent: Land, cover: Cover, shares: [Share], name: Str) -> Int {
  shares.sum(share => if gives(share, parent, cover, name) { share.tract.acres.units } else { 0 })
}

// On protected land, a piece has the house sites that the deed states for it, and a fair part of
// those that the deed doesn't place.
pub spec fn has_deeded_sites(
  parent: Land,
  piece: Land,
  shares: [Share],
  name: Str,
  day: Date,
) -> Bool {
  every cover, portion in piece.portions {
    spec allotted = portion.sites - sites_stated(parent, cover, shares, name)
    if cover.is_in_force(day) { is_fair_allotment(allotted, parent, cover, shares, name) }
  }
}

// The unplaced sites follow the acres that state none. `sites` is less than one away from the exact
// share of all such acres that this piece gets.
pub spec fn is_fair_allotment(
  sites: Int,
  parent: Land,
  cover: Cover,
  shares: [Share],
  name: Str,
) -> Bool {
  unplaced = parent.sites_under(cover) - all_sites_stated(parent, cover, shares)
  acres = acres_unstated(parent, cover, shares, name)
  all_acres = all_acres_unstated(parent, cover, shares)
  if acres == 0 {
    sites == 0
  } else {
    (sites - 1) * all_acres < unplaced * acres < (sites + 1) * all_acres
  }
}

pub spec fn sites_stated(parent: Land, cover: Cover, shares: [Share], name: Str) -> Int {
  shares.sum(share => if gives(share, parent, cover, name) { share.sites else 0 } else { 0 })
}

pub spec fn all_sites_stated(parent: Land, cover: Cover, shares: [Share]) -> Int {
  shares.sum(share => if parent.is_named(cover, share.tract.portion) {
    share.sites else 0
  } else {
    0
  })
}

pub spec fn acres_unstated(parent: Land, cover: Cover, shares: [Share], name: Str) -> Int {
  shares.sum(share => if gives(share, parent, cover, name) { unstated(share) } else { 0 })
}

pub spec fn all_acres_unstated(parent: Land, cover: Cover, shares: [Share]) -> Int {
  shares.sum(share => if parent.is_named(cover, share.tract.portion) { unstated(share) } else { 0 })
}

spec fn unstated(share: Share) -> Int {
  if share.sites is none { share.tract.acres.units } else { 0 }
}

spec fn gives(share: Share, parent: Land, cover: Cover, name: Str) -> Bool {
  share.parcel == name and parent.is_named(cover, share.tract.portion)
}

// A piece has its parent's owner and reports, and its breaches too unless it has only open land.
// It's flagged just if it's too small.
pub spec fn is_piece_of(parent: Parcel, piece: Parcel, origin: Origin) -> Bool {
  piece.owner == parent.owner and piece.land.has_reports_of(parent.land) and every breach: Breach {
    piece.breaches.has(breach)
      == ((piece.land.has_enrolled() and parent.breaches.has(breach))
        or is_size_flag(breach, piece.land, origin))
  }
}

// This land is below the minimum size that its own agreements hold it to, and the breach says so.
pub spec fn is_size_flag(breach: Breach, land: Land, origin: Origin) -> Bool {
  land.minimum_size(origin.day) is some(minimum)
    and land.is_undersized(origin.day, minimum)
    and breach == division_breach(origin, minimum)
}

// These are two or more different parcels of one owner, and no other parcel is called `into`.
pub spec fn can_merge(parcels: Map<Text, Parcel>, parents: [Text], into: Str) -> Bool {
  parents.size >= 2
    and (every later in 0..parents.size { not parents[..later].has(parents[later]) })
    and parcels.get(parents[0]) is some(first)
    and (every name in parents {
      parcels.get(name) is some(parent) and parent.owner == first.owner
    })
    and (parents.has(into) or not parcels.has(into))
}

// A merger replaces the parcels that it names with one, and touches no other.
pub spec fn is_merged(
  was: Map<Text, Parcel>,
  now: Map<Text, Parcel>,
  parents: [Text],
  into: Str,
) -> Bool {
  (parents.has(into) or not was.has(into))
    and now.get(into) is some(merged)
    and (every name in parents { was.get(name) is some(parent) and inherits(merged, parent) })
    and (every breach in merged.breaches {
      any name in parents {
        was.get(name) is some(parent) and parent.breaches.has(breach)
      }
    })
    and (every cover, portion in merged.land.portions {
      any name in parents {
        was.get(name) is some(parent) and parent.land.reported(cover) == portion.reported
      }
    })
    and every name: Text {
      name == into
        or if parents.has(name) {
          not now.has(name)
        } else {
          identical(now.get(name), was.get(name))
        }
    }
}

pub spec fn inherits(merged: Parcel, parent: Parcel) -> Bool {
  merged.owner == parent.owner
    and merged.breaches.has_all(parent.breaches)
    and every cover, portion in parent.land.portions {
      merged.land.has_no_report_after(cover, portion.reported)
    }
}

// These are two different parcels, and the first can give the strip.
pub spec fn can_move(
  parcels: Map<Text, Parcel>,
  from: Str,
  to: Str,
  strip: Tract,
  sites: Size?,
  day: Date,
) -> Bool {
  from != to
    and parcels.has(to)
    and parcels.get(from) is some(giver)
    and can_give(giver.land, strip, sites, day)
}

// This land has the strip and some land besides. A count of house sites that haven't lapsed is no
// more than the portion has, and leaves none without land.
pub spec fn can_give(land: Land, strip: Tract, sites: Size?, day: Date) -> Bool {
  any cover, portion in land.portions {
    spec is_part = strip.acres < portion.acres
    land.is_named(cover, strip.portion)
      and (is_part or (strip.acres == portion.acres and land.portions.size > 1))
      and if sites is some(stated) and not cover.is_lapsed(day) {
        stated == portion.sites or (is_part and stated < portion.sites)
      }
  }
}

// A move passes a strip from `origin`'s parcel to another, and touches no third.
pub spec fn is_moved(
  was: Map<Text, Parcel>,
  now: Map<Text, Parcel>,
  origin: Origin,
  to: Str,
  strip: Tract,
  sites: Size?,
) -> Bool {
  from = origin.parcel
  from != to
    and was.has(from)
    and now.has(from)
    and was.has(to)
    and now.has(to)
    and (every other: Text {
      other == from or other == to or identical(now.get(other), was.get(other))
    })
    and passes_strip(was[from], now[from], was[to], now[to], origin, to, strip, sites)
}

// The strip comes from one portion. What's left of the giver is a piece of a division, and the
// taker keeps its owner.
pub spec fn passes_strip(
  giver_was: Parcel,
  giver: Parcel,
  taker_was: Parcel,
  taker: Parcel,
  origin: Origin,
  to: Str,
  strip: Tract,
  sites: Size?,
) -> Bool {
  taker_origin = Origin { ..origin, parcel: to }
  is_piece_of(giver_was, giver, origin) and taker.owner == taker_was.owner and any cover: Cover {
    giver_was.land.is_named(cover, strip.portion)
      and loses_strip(giver_was.land, giver.land, cover, strip.acres, sites, origin.day)
      and gains_strip(taker_was.land, taker.land, cover, giver_was.land, giver.land)
      and gains_breaches(taker_was, taker, cover, giver_was, giver, taker_origin)
  }
}

// A move's second parcel keeps its breaches, and may take on the giver's. It's held to the minimum
// size just if the strip is protected.
pub spec fn gains_breaches(
  was: Parcel,
  now: Parcel,
  strip: Cover,
  giver_was: Parcel,
  giver_now: Parcel,
  origin: Origin,
) -> Bool {
  day = origin.day
  every breach: Breach {
    now.breaches.has(breach)
      == (was.breaches.has(breach)
        or (loses_last(giver_was.land, giver_now.land, day) and giver_was.breaches.has(breach))
        or (strip.is_in_force(day) and is_size_flag(breach, now.land, origin)))
  }
}

// The last of the protected land has gone, or the last that was ever enrolled.
pub spec fn loses_last(was: Land, now: Land, day: Date) -> Bool {
  (was.has_protected(day) and not now.has_protected(day))
    or (was.has_enrolled() and not now.has_enrolled())
}

// One portion loses these acres, with the house sites that are stated, or else their fair share. A
// count of sites that have lapsed is ignored. No other portion changes.
pub spec fn loses_strip(
  was: Land,
  now: Land,
  cover: Cover,
  acres: Area,
  stated_sites: Size?,
  day: Date,
) -> Bool {
  sites = was.sites_under(cover) - now.sites_under(cover)
  was.portions.get(cover) is some(portion)
    and now.acres_under(cover) == portion.acres.units - acres.units
    and (if stated_sites is some(stated) and not cover.is_lapsed(day) {
      sites == stated
    } else {
      portion.is_fair_share(sites, acres)
    })
    and spares_other_portions(was, now, cover)
}

// One portion gains just the acres and house sites that the giver lost under the same cover, and
// goes by the older of their reports. No other portion changes.
pub spec fn gains_strip(
  was: Land,
  now: Land,
  cover: Cover,
  giver_was: Land,
  giver_now: Land,
) -> Bool {
  acres = giver_was.acres_under(cover) - giver_now.acres_under(cover)
  sites = giver_was.sites_under(cover) - giver_now.sites_under(cover)
  now.acres_under(cover) == was.acres_under(cover) + acres
    and now.sites_under(cover) == was.sites_under(cover) + sites
    and now.reported(cover) == older(was.reported(cover), giver_was.reported(cover))
    and spares_other_portions(was, now, cover)
}

spec fn spares_other_portions(was: Land, now: Land, cover: Cover) -> Bool {
  every other: Cover {
    other == cover or now.portions.get(other) == was.portions.get(other)
  }
}

spec fn division_breach(origin: Origin, minimum: Area) -> Breach {
  Origin { parcel, entry_number, day } = origin
  Breach { entry: entry_number, date: day, parcel, kind: :division, minimum }
}

spec fn house_breach(origin: Origin, portion: Text) -> Breach {
  Origin { parcel, entry_number, day } = origin
  Breach { entry: entry_number, date: day, parcel, kind: :house, portion }
}

spec fn farming_breach(origin: Origin) -> Breach {
  Origin { parcel, entry_number, day } = origin
  Breach { entry: entry_number, date: day, parcel, kind: :farming }
}

// `now` has the breaches that `was` has, and `flag` too if the condition holds, and no others.
pub spec fn is_flagged_if(condition: Bool, was: Parcel, now: Parcel, flag: Breach) -> Bool {
  every breach: Breach {
    now.breaches.has(breach) == (was.breaches.has(breach) or (condition and breach == flag))
  }
}

spec fn older(one: Date?, other: Date?) -> Date? {
  a = one else return other
  if other is some(b) and b < a { b } else { a }
}

// The rules against harm.

// The county has the same acres and house sites under each agreement and end date. An agreement
// includes its terms, so no acre has come under different ones.
pub spec fn same_totals(was: Map<Text, Parcel>, now: Map<Text, Parcel>) -> Bool {
  every cover: Cover {
    acres_under(now, cover) == acres_under(was, cover)
      and sites_under(now, cover) == sites_under(was, cover)
  }
}

// No breach shows on a parcel that has only open land.
pub spec fn has_no_breach_on_open_land(parcels: Map<Text, Parcel>) -> Bool {
  every _, parcel in parcels {
    parcel.land.has_enrolled() or every breach: Breach { not parcel.breaches.has(breach) }
  }
}

pub spec fn is_unresolved(parcels: Map<Text, Parcel>, breach: Breach) -> Bool {
  any name: Text {
    parcels.get(name) is some(parcel) and parcel.breaches.has(breach)
  }
}

spec fn is_on_enrolled_land(parcels: Map<Text, Parcel>, breach: Breach) -> Bool {
  any name: Text {
    parcels.get(name) is some(parcel) and parcel.breaches.has(breach) and parcel.land.has_enrolled()
  }
}

spec fn is_on_protected_land(parcels: Map<Text, Parcel>, breach: Breach, day: Date) -> Bool {
  any name: Text {
    parcels.get(name) is some(parcel)
      and parcel.breaches.has(breach)
      and parcel.land.has_protected(day)
  }
}

// A breach that showed on some parcel with protected land still does, and likewise with land that
// was ever enrolled.
pub spec fn strands_no_breach(was: Map<Text, Parcel>, now: Map<Text, Parcel>, day: Date) -> Bool {
  every breach: Breach {
    (if is_on_protected_land(was, breach, day) { is_on_protected_land(now, breach, day) })
      and if is_on_enrolled_land(was, breach) { is_on_enrolled_land(now, breach) }
  }
}

// Each parcel that has gained or lost protected land, and is left with some but less than its
// minimum size, has a breach from this entry.
pub spec fn flags_small_parcels(
  was: Map<Text, Parcel>,
  now: Map<Text, Parcel>,
  entry_number: Int,
  day: Date,
) -> Bool {
  every name, parcel in now {
    every cover: Cover {
      if cover.is_in_force(day)
          and was.get(name) is some(earlier)
          and parcel.land.acres_under(cover) != earlier.land.acres_under(cover)
          and parcel.land.minimum_size(day) is some(minimum)
          and parcel.land.is_undersized(day, minimum) {
        parcel.breaches.has(division_breach(Origin { parcel: name, entry_number, day }, minimum))
      }
    }
  }
}

// A division strands no breach, since each of the parent's portions is in some piece.
pub proof fn division_does_no_harm(
  was: Map<Text, Parcel>,
  now: Map<Text, Parcel>,
  origin: Origin,
  shares: [Share],
) {
  require is_divided(was, now, origin, shares)
  require every cover, _ in was[origin.parcel].land.portions {
    any share in shares {
      now.get(share.parcel) is some(piece) and piece.land.portions.has(cover)
    }
  }

  claim strands_no_breach(was, now, origin.day)
}

// The rules against harm follow from the rule for a move.
pub proof fn move_does_no_harm(
  was: Map<Text, Parcel>,
  now: Map<Text, Parcel>,
  origin: Origin,
  to: Str,
  strip: Tract,
  sites: Size?,
) {
  spec from = origin.parcel
  spec day = origin.day

  require is_moved(was, now, origin, to, strip, sites)
  require has_no_breach_on_open_land(was)

  claim flags_small_parcels(was, now, origin.entry_number, day)
  claim strands_no_breach(was, now, day)
  claim has_no_breach_on_open_land(now)

  prove if was[to].land.has_enrolled() { now[to].land.has_enrolled() }
  prove if loses_last(was[from].land, now[from].land, day) { now[to].land.has_enrolled() }
  prove if was[to].land.has_protected(day) { now[to].land.has_protected(day) }
  prove if was[from].land.has_protected(day) {
    now[from].land.has_protected(day) or now[to].land.has_protected(day)
  }
}
