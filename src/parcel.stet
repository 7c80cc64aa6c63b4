// One parcel, and the events that change it without replacing it.
import time { Date }
import ./acres { Acres, Area }
import ./agreement { Agreement, Cover }
import ./breach { Breach, Kind, Origin }
import ./land { Land, Portion }
import ./refusal { Refusal }
import ./rules

pub data Parcel { owner: Text, land: Land, breaches: Set<Breach> = Set() }

// Users find the parcels that have changed with `==`, so it has to miss no change and report no
// false one.
pub proof fn compares_by_contents(one: Parcel, other: Parcel) {
  spec has_same_portions = every cover: Cover {
    one.land.acres_under(cover) == other.land.acres_under(cover)
      and one.land.sites_under(cover) == other.land.sites_under(cover)
      and one.land.reported(cover) == other.land.reported(cover)
  }

  spec has_same_breaches = every breach: Breach {
    one.breaches.has(breach) == other.breaches.has(breach)
  }

  claim (one.land == other.land) == has_same_portions
  claim (one == other) == (one.owner == other.owner and has_same_portions and has_same_breaches)
}

// Some acres of one portion. Its label may be left out if the parcel has only one.
pub data Tract { acres: Area, portion: Text? = none }

// The land that an exit notice names. If it doesn't say how many house sites go with a tract, they
// follow the acreage.
pub type Noticed = whole | tract(Tract, sites: Size?)

// What a farming report says about a parcel's protected land.
pub type LandUse = farmed | idle

pub spec fn acres_under(parcels: Map<Text, Parcel>, cover: Cover) -> Int {
  parcels.values().sum(parcel => parcel.land.acres_under(cover))
}

pub spec fn sites_under(parcels: Map<Text, Parcel>, cover: Cover) -> Int {
  parcels.values().sum(parcel => parcel.land.sites_under(cover))
}

pub spec fn protected_units(parcels: Map<Text, Parcel>, day: Date) -> Int {
  parcels.values().sum(parcel => parcel.land.protected_units(day))
}

pub spec fn units_protected_by(parcels: Map<Text, Parcel>, agreement: Agreement, day: Date) -> Int {
  parcels.values().sum(parcel => parcel.land.units_protected_by(agreement, day))
}

pub fn Parcel.new(owner: Str, acres: Area, day: Date) -> Parcel {
  claim rules.is_added(result, acres, owner)

  var land = Land.new()
  land.add(:open, Portion { acres, sites: 0, reported: day })
  Parcel { owner, land }
}

// Puts a tract under a new agreement, or with no tract, all the land that isn't protected.
pub fn Parcel.enroll(edit self, agreement: Agreement, tract: Tract?) fails Refusal {
  claim if fails { identical(self, old self) }
  claim if succeeds { rules.is_enrolled(old self, self, agreement, tract) }

  // The sites that lapsed with an earlier agreement never get in the way.
  claim never fails :too_many_sites(_, _) | :sites_left_over(_, _)

  var land = copy @land, acres: Acres = 0
  if tract is some(named) {
    cover = land.find(named.portion)
    if cover.protects_on(agreement.start) { fail Refusal.already_protected }
    lapsed_sites = land.portions[cover].sites_with(named.acres)
    acres = land.split_off(cover, named.acres, lapsed_sites).acres
  } else {
    for cover, portion in @land.portions {
      invariant acres >= 0 and land.units() + acres.units == @land.units()
      invariant every each: Cover {
        if each.is_in_force(agreement.start) or _rest.has(each) {
          land.portions.get(each) == @land.portions.get(each)
        } else {
          not land.portions.has(each)
        }
      }

      if cover.protects_on(agreement.start) { continue }
      acres += land.split_off(cover, portion.acres, portion.sites).acres
    }
  }

  if acres == 0 { fail Refusal.already_protected }
  sites = acres.units / agreement.terms.acres_per_site.units
  land.add(:renewing(agreement), Portion { acres, sites, reported: agreement.start })
  @land = land
}

// Stops the named land from renewing.
pub fn Parcel.give_notice(edit self, noticed: Noticed, day: Date) fails Refusal {
  spec was = old @land

  claim if fails { identical(self, old self) }
  claim if succeeds { rules.is_noticed(old self, self, noticed, day) }

  // Enrolled land stays so, and land with an end date keeps it. `is_noticed` covers both, but
  // they stay because `Register.record` takes a minute to prove without them.
  claim if was.has_enrolled() { @land.has_enrolled() }
  claim every cover: Cover {
    cover is :renewing(_) or @land.acres_under(cover) >= was.acres_under(cover)
  }

  // House sites that have lapsed never get in the way.
  claim if fails :too_many_sites(label, _) | :sites_left_over(label, _) {
    was.has_unlapsed(label, day)
  }

  var land = copy @land
  match noticed {
    :whole => {
      if not land.portions.any((cover, _) => cover is :renewing(_)) { fail Refusal.not_renewing }
      for cover, portion in @land.portions {
        invariant every each: Agreement {
          spec renewing = Cover.renewing(each)
          land.acres_under(renewing)
            == if _rest.has(renewing) { was.acres_under(renewing) } else { 0 }
        }

        invariant land.portions.get(:open) == was.portions.get(:open)
        invariant every each: Agreement {
          rules.ends_stopped_land(was, land, each, each.end_after_notice(day))
        }

        :renewing(agreement) = cover else continue
        stop_renewing(edit land, agreement, portion.acres, portion.sites, day)
      }
    }
    :tract(tract, stated_sites) => {
      cover = land.find(tract.portion)
      :renewing(agreement) = cover else fail Refusal.not_renewing
      sites = stated_sites else land.portions[cover].sites_with(tract.acres)
      stop_renewing(edit land, agreement, tract.acres, sites, day)
      prove rules.stops_named_land(was, land, noticed)
      prove rules.ends_stopped_land(was, land, agreement, agreement.end_after_notice(day))
      prove every each: Agreement {
        rules.ends_stopped_land(was, land, each, each.end_after_notice(day))
      } by {
        cases each == agreement
      }
    }
  }

  @land = land
}

fn stop_renewing(edit land: Land, agreement: Agreement, acres: Area, sites: Size, day: Date)
    fails Refusal {
  // Exactly those acres and house sites get the end date, and nothing else changes.
  claim if succeeds {
    agreement.end_after_notice(day) is some(end) and every cover: Cover {
      spec gain = if cover == :ending(agreement, end) {
        1
      } else if cover == :renewing(agreement) {
        -1
      } else {
        0
      }

      land.acres_under(cover) == (old land).acres_under(cover) + gain * acres.units
        and land.sites_under(cover) == (old land).sites_under(cover) + gain * sites
    }
  }

  end = agreement.end_after_notice(day) else fail Refusal.past_calendar
  portion = land.split_off(:renewing(agreement), acres, sites)
  land.add(:ending(agreement, end), portion)
}

// Takes out a strip for a neighbor, and returns it with its cover. Its house sites follow the
// acreage if no count is stated, or if they've lapsed.
pub fn Parcel.give_up(edit self, strip: Tract, stated_sites: Size?, day: Date) -> (Cover, Portion)
    fails Refusal {
  spec was = old @land

  claim if fails { identical(self, old self) }
  claim if succeeds and result is (source, moved) {
    was.is_named(source, strip.portion)
      and rules.loses_strip(was, @land, source, strip.acres, stated_sites, day)
      and @land.has_reports_of(was)
      and moved.acres == strip.acres
      and moved.sites == was.sites_under(source) - @land.sites_under(source)
      and was.reported(source) == moved.reported
  }

  cover = @land.find(strip.portion)
  held = @land.portions[cover]
  if @land.portions.size == 1 and strip.acres == held.acres { fail Refusal.whole_parcel }
  sites = if stated_sites is some(stated) and not cover.has_ended_by(day) {
    stated
  } else {
    held.sites_with(strip.acres)
  }

  (cover, @land.split_off(cover, strip.acres, sites))
}

// Adds a breach if a division or a move has left this parcel with some protected acres, but fewer
// than the minimum size.
internal fn Parcel.flag_if_undersized(edit self, origin: Origin) {
  claim identical(@land, old @land)
  claim every breach: Breach {
    @breaches.has(breach)
      == ((old @breaches).has(breach) or rules.is_size_flag(breach, @land, origin))
  }

  if @land.unmet_minimum(origin.day) is some(minimum) {
    @breaches.add(origin.breach(:division, minimum))
  }
}

// Records a house permit on one portion, which is a breach if there's no site for it.
internal fn Parcel.permit_house(edit self, cover: Cover, origin: Origin) {
  claim rules.is_permitted(old self, self, cover, origin)

  if cover.protects_on(origin.day) and not @land.use_site(cover) {
    @breaches.add(origin.breach(:house, portion: cover.label()))
  }
}

// Records a farming report, which is a breach if protected land is lying idle.
internal fn Parcel.report(edit self, use: LandUse, origin: Origin) {
  claim rules.is_reported(old self, self, use, origin)
  claim @land.has_enrolled() == (old @land).has_enrolled()
  claim @land.has_enrolled() or identical(@breaches, old @breaches)

  @land.mark_reported(origin.day)
  if use is :idle and @land.protected_acres(origin.day) > 0 {
    @breaches.add(origin.breach(:farming))
  }
}

// Closes this parcel's breaches of one kind, or with a date, just those from that day.
pub fn Parcel.resolve(edit self, kind: Kind, dated: Date?) fails Refusal {
  claim if fails { identical(self, old self) }
  claim if succeeds {
    every breach: Breach {
      @breaches.has(breach)
        == ((old @breaches).has(breach) and not rules.is_named_breach(breach, kind, dated))
    }
  }

  if not @breaches.any(breach => breach.is_of(kind, dated)) {
    fail Refusal.nothing_to_resolve(kind, dated)
  }

  @breaches.retain(breach => not breach.is_of(kind, dated))
}
