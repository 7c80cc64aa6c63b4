// The land in one parcel, as a portion for each agreement and end date.
import decimal
import time { Date }
import ./acres { Acres, Area }
import ./agreement { Agreement, Cover }
import ./refusal { Refusal }

// House sites belong to a portion and not to the parcel, so that they lapse with the agreement
// that granted them, and a merger can't move them onto another agreement's land.
pub data Portion {
  acres: Area,
  sites: Size,
  reported: Date,  // Its last farming report, or its enrollment if there's been none since.
}

// `sites` is less than one site away from these acres' exact share.
pub spec fn Portion.is_fair_share(self, sites: Int, acres: Area) -> Bool {
  (sites - 1) * @acres.units < @sites * acres.units < (sites + 1) * @acres.units
}

// One report period after the last report, by the terms of the land's own agreement.
pub spec fn Portion.next_report(self, cover: Cover) -> Date? {
  match cover {
    :open => none
    :renewing(own) | :ending(own, _) => @reported.plus_months(own.terms.report_months)
  }
}

// Returns the house sites that go with some of a portion's acres, to the nearest whole site.
pub fn Portion.sites_with(self, acres: Area) -> Size {
  claim result <= @sites
  claim if acres <= @acres { @is_fair_share(result, acres) }

  if acres >= @acres { return @sites }
  shares = decimal.split_by_weights(@sites, [acres.units, (@acres - acres).units])
    else panic("both weights are positive")
  shares[0]
}

pub type Land {
  pub readonly portions: Map<Cover, Portion> = Map(),
  // No portion has a larger minimum size. It's kept only to speed up `unmet_minimum`, and may come
  // from a portion that has lapsed or gone.
  minimum_ceiling: Acres = 0,
}
  claim every cover, _ in @portions {
    if cover is :renewing(own) | :ending(own, _) { own.terms.minimum_size <= @minimum_ceiling }
  }

// `minimum_ceiling` depends on portions that have since gone, so it's left out.
pub Land is Equal {
  fn equals(self, other: Land) -> Bool { @portions == other.portions }
}

pub fn Land.new() -> Land { Land {} }

pub spec fn Land.acres_under(self, cover: Cover) -> Int {
  if @portions.get(cover) is some(portion) { portion.acres.units } else { 0 }
}

pub spec fn Land.sites_under(self, cover: Cover) -> Int {
  if @portions.get(cover) is some(portion) { portion.sites } else { 0 }
}

pub spec fn Land.reported(self, cover: Cover) -> Date? { @portions.get(cover)?.reported }

// An entry names a portion by its label, which it may leave out if there's only one.
pub spec fn Land.is_named(self, cover: Cover, label: Text?) -> Bool {
  @portions.has(cover)
    and if label is some(asked) { cover.label() == asked } else { @portions.size == 1 }
}

// The portion with this label is protected on `day`, or was never enrolled.
pub spec fn Land.has_unlapsed(self, label: Str, day: Date) -> Bool {
  any cover, _ in @portions { cover.label() == label and not cover.is_lapsed(day) }
}

pub spec fn Land.has_protected(self, day: Date) -> Bool {
  any cover, _ in @portions { cover.is_in_force(day) }
}

// Some of this land was enrolled, even if its protection has ended.
pub spec fn Land.has_enrolled(self) -> Bool {
  any cover, _ in @portions { cover is :renewing(_) | :ending(_, _) }
}

pub spec fn Land.has_no_report_after(self, cover: Cover, day: Date) -> Bool {
  @portions.get(cover) is some(portion) and portion.reported <= day
}

// Each portion was last reported when the parent's portion was.
pub spec fn Land.has_reports_of(self, parent: Land) -> Bool {
  every cover, portion in @portions {
    parent.portions.get(cover) is some(source) and portion.reported == source.reported
  }
}

pub spec fn Land.units(self) -> Int { @portions.entry_list().sum(entry => entry.value.acres.units) }

pub spec fn Land.protected_units(self, day: Date) -> Int {
  @portions.entry_list()
    .sum(entry => if entry.key.is_in_force(day) { entry.value.acres.units } else { 0 })
}

pub spec fn Land.units_protected_by(self, agreement: Agreement, day: Date) -> Int {
  @portions.entry_list()
    .sum(entry => if agreement.protects(entry.key, day) { entry.value.acres.units } else { 0 })
}

pub spec fn Land.protected_sites(self, day: Date) -> Int {
  @portions.entry_list()
    .sum(entry => if entry.key.is_in_force(day) { entry.value.sites } else { 0 })
}

// Some land that's protected on `day` needs a farming report by `due`, which is before any end date
// that it has.
pub spec fn Land.needs_report_by(self, due: Date, day: Date) -> Bool {
  any cover, portion in @portions {
    cover.is_in_force(day)
      and portion.next_report(cover) == due
      and not (cover is :ending(_, end) and due >= end)
  }
}

// An agreement with this minimum size protects some of this land on `day`.
pub spec fn Land.has_minimum(self, minimum: Area, day: Date) -> Bool {
  any cover, _ in @portions {
    cover.is_in_force(day)
      and cover is :renewing(own) | :ending(own, _)
      and own.terms.minimum_size == minimum
  }
}

pub spec fn Land.is_undersized(self, day: Date, minimum: Area) -> Bool {
  0 < @protected_units(day) < minimum.units
}

pub fn Land.acres(self) -> Acres {
  claim result.units == @units()

  var total: Acres = 0
  for _, portion in @portions { total += portion.acres }
  total
}

pub fn Land.protected_acres(self, day: Date) -> Acres {
  claim result.units == @protected_units(day)

  var total: Acres = 0
  for cover, portion in @portions {
    if cover.protects_on(day) { total += portion.acres }
  }

  total
}

pub fn Land.is_all_open(self) -> Bool {
  claim result == not @has_enrolled()

  @portions.all((cover, _) => cover is :open)
}

pub fn Land.is_all_unprotected(self, day: Date) -> Bool {
  claim result == not @has_protected(day)

  not @portions.any((cover, _) => cover.protects_on(day))
}

pub fn Land.sites_left(self, day: Date) -> Int {
  claim result == @protected_sites(day)

  var total = 0
  for cover, portion in @portions {
    if cover.protects_on(day) { total += portion.sites }
  }

  total
}

// Returns the largest minimum size among the agreements that protect any of this land on `day`, or
// none if it has no protection. Claims use this to check `unmet_minimum`, which mustn't call it.
pub fn Land.minimum_size(self, day: Date) -> Area? {
  claim if result is some(largest) { @has_minimum(largest, day) }
  claim every minimum: Area {
    if @has_minimum(minimum, day) { result is some(largest) and minimum <= largest }
  }

  var largest: Area? = none
  for cover, _ in @portions {
    if cover.protects_on(day) and cover.agreement() is some(agreement) {
      minimum = agreement.terms.minimum_size
      largest = max(largest else minimum, minimum)
    }
  }

  largest
}

// Returns the minimum size that this land is held to on `day`, if it has some protected acres but
// fewer than that.
pub fn Land.unmet_minimum(self, day: Date) -> Area? {
  claim every minimum: Area {
    (result == minimum) == (@minimum_size(day) == minimum and @is_undersized(day, minimum))
  }

  var protected: Acres = 0, largest: Acres = 0
  for cover, portion in @portions {
    invariant largest == 0
      or any minimum: Area { minimum == largest and @has_minimum(minimum, day) }
    invariant every done, _ in @portions {
      if not _rest.has(done)
          and done.is_in_force(day)
          and done is :renewing(own) | :ending(own, _) {
        own.terms.minimum_size <= largest
      }
    }

    if cover.protects_on(day) and cover.agreement() is some(agreement) {
      protected += portion.acres
      largest = max(largest, agreement.terms.minimum_size)
    }

    // This shortcut changes no answer. It saves adding up all of a parcel's many portions again for
    // each strip that it gains.
    if protected >= @minimum_ceiling { return none }
  }

  if protected < largest { largest } else { none }
}

// Finds the portion with this label. The label may be left out if there's only one portion.
pub fn Land.find(self, label: Text?) -> Cover fails Refusal {
  claim if succeeds { @is_named(result, label) }
  claim if succeeds {
    every other: Cover { other == result or not @is_named(other, label) }
  }

  claim if fails {
    every cover: Cover { not @is_named(cover, label) }
  }

  asked = label else {
    if @portions.size != 1 { fail Refusal.portion_needed(@labels()) }
    return @portions.key_at(0)
  }

  match @portions.filter_map((cover, _) => if cover.label() == asked { cover } else { none }) {
    [] => fail Refusal.unknown_portion(asked, @labels())
    [named] => named
    else => panic("no two portions have the same label")
  }
}

fn Land.labels(self) -> List<Text> { @portions.keys().map(cover => cover.label()) }

pub fn Land.add(edit self, cover: Cover, portion: Portion) {
  claim @units() == (old self).units() + portion.acres.units
  claim @acres_under(cover) == (old self).acres_under(cover) + portion.acres.units
  claim @sites_under(cover) == (old self).sites_under(cover) + portion.sites

  // Land that's joined goes by the older of its two reports.
  claim @portions.get(cover) is some(joined)
    and (joined.reported == portion.reported
      or (old @portions).get(cover)?.reported == joined.reported)
  claim every day: Date {
    @has_no_report_after(cover, day)
      == ((old self).has_no_report_after(cover, day) or portion.reported <= day)
  }

  claim every other: Cover {
    other == cover or @portions.get(other) == (old @portions).get(other)
  }

  if cover.agreement() is some(own) {
    @minimum_ceiling = max(@minimum_ceiling, own.terms.minimum_size)
  }

  @portions[cover] = if @portions.get(cover) is some(held) {
    Portion {
      acres: held.acres + portion.acres,
      sites: held.sites + portion.sites,
      reported: if portion.reported < held.reported { portion.reported } else { held.reported },
    }
  } else {
    portion
  }
}

pub fn Land.add_all(edit self, other: Land) {
  claim every cover: Cover {
    @acres_under(cover) == (old self).acres_under(cover) + other.acres_under(cover)
      and @sites_under(cover) == (old self).sites_under(cover) + other.sites_under(cover)
  }

  claim every cover: Cover {
    every day: Date {
      @has_no_report_after(cover, day)
        == ((old self).has_no_report_after(cover, day) or other.has_no_report_after(cover, day))
    }
  }

  claim every cover, portion in @portions {
    (old self).reported(cover) == portion.reported or other.reported(cover) == portion.reported
  }

  for cover, portion in other.portions {
    invariant every each: Cover {
      if other.portions.has(each) and not _rest.has(each) {
        every day: Date {
          @has_no_report_after(each, day)
            == ((old self).has_no_report_after(each, day) or other.has_no_report_after(each, day))
        }
      } else {
        @portions.get(each) == (old @portions).get(each)
      }
    }

    @add(cover, portion)
  }
}

// Takes some acres and house sites out of a portion, and returns them.
pub fn Land.split_off(edit self, cover: Cover, acres: Area, sites: Size) -> Portion fails Refusal {
  spec acres_kept = (old self).acres_under(cover) - acres.units
  spec sites_kept = (old self).sites_under(cover) - sites

  claim succeeds == ((acres_kept > 0 and sites_kept >= 0) or (acres_kept == 0 and sites_kept == 0))
  claim if fails { identical(self, old self) }
  claim if succeeds { @units() == (old self).units() - acres.units }
  claim if succeeds { result == Portion { ..(old @portions)[cover], acres, sites } }
  claim if @portions.get(cover) is some(kept) { kept.reported == (old @portions)[cover].reported }
  claim if succeeds {
    @acres_under(cover) == acres_kept and @sites_under(cover) == sites_kept
  }

  claim every other: Cover {
    other == cover or @portions.get(other) == (old @portions).get(other)
  }

  held = @portions.get(cover) else fail Refusal.too_many_acres(cover.label(), 0)
  if acres > held.acres { fail Refusal.too_many_acres(cover.label(), held.acres) }
  if sites > held.sites { fail Refusal.too_many_sites(cover.label(), held.sites) }
  if acres < held.acres {
    @portions[cover] = Portion { ..held, acres: held.acres - acres, sites: held.sites - sites }
  } else {
    if sites < held.sites {
      fail Refusal.sites_left_over(cover.label(), held.sites - sites)
    }

    _ = @portions.swap_remove(cover)
  }

  Portion { ..held, acres, sites }
}

// Uses up one of a portion's house sites. Returns false if it has none left.
pub fn Land.use_site(edit self, cover: Cover) -> Bool {
  claim result == ((old self).sites_under(cover) > 0)
  claim every each: Cover {
    @acres_under(each) == (old self).acres_under(each)
      and @sites_under(each)
        == (old self).sites_under(each) - if result and each == cover { 1 } else { 0 }
  }

  edit portion = @portions.get(cover) else return false
  if portion.sites == 0 { return false }
  portion.sites -= 1
  true
}

pub fn Land.mark_reported(edit self, day: Date) {
  for _, edit portion in @portions { portion.reported = day }
}

// Returns the last day to file the next farming report. That's none if no land that's protected on
// `day` has one due before its protection ends, or before the calendar does.
pub fn Land.report_due(self, day: Date) -> Date? {
  claim if result is some(first) { @needs_report_by(first, day) }
  claim every due: Date {
    if @needs_report_by(due, day) { result is some(first) and first <= due }
  }

  due_dates = @portions.filter_map((cover, portion) => {
    agreement = try cover.agreement()
    due = try portion.reported.plus_months(agreement.terms.report_months)
    if cover.protects_on(day) and cover.protects_on(due) { due } else { none }
  })

  due_dates.min()
}
