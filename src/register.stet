// The county's register of parcels, which changes only by recording one entry after another.
import time { Date }
import ./acres { Acres, Area, max_acres }
import ./agreement { Agreement, Cover }
import ./breach { Breach, Kind, Origin }
import ./division { Share }
import ./land { Land }
import ./parcel { LandUse, Noticed, Parcel, Tract, acres_under, sites_under }
import ./refusal { Refusal }
import ./rules
import ./terms { Amendment, Terms }

pub type Event =
  | add(parcel: Text, acres: Area, owner: Text)
  | enroll(parcel: Text, agreement: Text, tract: Tract?)
  | sell(parcel: Text, buyer: Text)
  | notice(parcel: Text, Noticed)
  | divide(parcel: Text, List<Share>)
  | merge(parcels: List<Text>, into: Text)
  | permit(parcel: Text, portion: Text?)
  | report(parcel: Text, LandUse)
  | resolve(parcel: Text, Kind, dated: Date?)
  | amend(Amendment)
  | move(from: Text, to: Text, strip: Tract, sites: Size?)

pub data Entry { date: Date, event: Event }

pub type Register {
  pub readonly terms: Terms,  // The terms that a new agreement gets.
  pub readonly parcels: Map<Text, Parcel> = Map(),
  pub readonly latest: Date? = none,  // The date of the last entry.
  pub readonly entries: Int = 0,
  agreements: Set<Text> = Set(),
  acres_added: Acres = 0,
}
  claim rules.has_no_breach_on_open_land(@parcels)

pub fn Register.new(terms: Terms) -> Register { Register { terms } }

// Records an entry, which can't be earlier than the one before it.
pub fn Register.record(edit self, entry: Entry) fails Refusal {
  spec was = old @parcels
  spec is_in_order = not (old @latest is some(last) and last > entry.date)

  // What an entry does.

  // An entry follows the rule for its kind, or else is refused and changes nothing.
  claim if succeeds { rules.is_recorded(was, @parcels, entry, @entries, @terms) }
  claim if fails { identical(self, old self) }

  // Entries are numbered, and taken in date order.
  claim if succeeds {
    is_in_order and @latest == entry.date and @entries == old @entries + 1
  }

  // Terms and agreements.

  // Only an amendment changes the terms for new agreements.
  claim if succeeds and entry.event is :amend(amendment) {
    rules.is_amended(old @terms, @terms, amendment)
  } else {
    @terms == old @terms
  }

  // An agreement's name is used only once, so that an entry can't be applied to another's land.
  claim every name: Text {
    @agreements.has(name)
      == ((old @agreements).has(name)
        or (succeeds and entry.event is :enroll(_, new, _) and new == name))
  }

  claim if entry.event is :enroll(_, name, _) and (old @agreements).has(name) { fails }

  // Acres and house sites.

  // Redrawing boundaries never makes or loses any.
  claim if entry.event is :divide(_, _) | :merge(_, _) | :move(_, _, _, _) {
    rules.same_totals(was, @parcels)
  }

  // Whatever the entry, land that has an end date keeps it until that day.
  claim every cover: Cover {
    if cover is :ending(_, end) and entry.date < end {
      acres_under(@parcels, cover) >= acres_under(was, cover)
    }
  }

  // Breaches.

  // A breach goes away only if the board resolves its kind, and gives no date but its own.
  claim every breach: Breach {
    if rules.is_unresolved(was, breach) and not rules.is_unresolved(@parcels, breach) {
      entry.event is :resolve(_, kind, dated) and rules.is_named_breach(breach, kind, dated)
    }
  }

  // Redrawing boundaries never takes all the protected or enrolled land away from a breach.
  claim if entry.event is :divide(_, _) | :merge(_, _) | :move(_, _, _, _) {
    rules.strands_no_breach(was, @parcels, entry.date)
  }

  // A move is no way to get round the minimum size.
  claim if succeeds and entry.event is :move(_, _, _, _) {
    rules.flags_small_parcels(was, @parcels, @entries, entry.date)
  }

  // Which entries are accepted.

  // A sale, a report or a house is never turned away, if it's on land that's in the register.
  claim if entry.event is :sell(name, _) | :report(name, _) {
    succeeds == (is_in_order and was.has(name))
  }

  claim if entry.event is :permit(name, label) and is_in_order and was.get(name) is some(parcel) {
    every cover: Cover {
      if parcel.land.is_named(cover, label) { succeeds }
    }
  }

  // Nor is a new parcel with a free name, a merger of one owner's land, or resolving a breach.
  claim if entry.event is :add(name, acres, _) {
    succeeds
      == (is_in_order
        and not was.has(name)
        and (old @acres_added).units + acres.units <= max_acres.units)
  }

  claim if entry.event is :merge(names, into)
      and is_in_order
      and rules.can_merge(was, names, into) {
    succeeds
  }

  claim if entry.event is :resolve(name, kind, dated)
      and is_in_order
      and was.get(name) is some(parcel) {
    succeeds == any breach in parcel.breaches { rules.is_named_breach(breach, kind, dated) }
  }

  // Nor is an amendment, even one that restates a value.
  claim if entry.event is :amend(_) { succeeds == is_in_order }

  // A move is refused for just the mistakes that `can_move` rules out.
  claim if entry.event is :move(from, to, strip, sites) {
    succeeds == (is_in_order and rules.can_move(was, from, to, strip, sites, entry.date))
  }

  // No entry is refused over house sites that have lapsed.
  claim if fails :too_many_sites(label, _) | :sites_left_over(label, _) {
    entry.event is :divide(name, _) | :notice(name, _) | :move(name, _, _, _)
      and was.get(name) is some(parcel)
      and parcel.land.has_unlapsed(label, entry.date)
  }

  day = entry.date
  entry_number = @entries + 1
  if @latest is some(latest) and day < latest { fail Refusal.out_of_order(latest) }
  match entry.event {
    :add(name, acres, owner) => @add(name, acres, owner, day)
    :enroll(name, agreement, tract) =>
      @enroll(name, Agreement { name: agreement, start: day, terms: @terms }, tract)
    :sell(name, buyer) => @parcel(name).owner = buyer
    :notice(name, noticed) => @parcel(name).give_notice(noticed, day)
    :divide(name, shares) => @divide(Origin { parcel: name, entry_number, day }, shares)
    :merge(names, into) => @merge(names, into)
    :permit(name, portion) => {
      origin = Origin { parcel: name, entry_number, day }
      edit permitted = @parcel(name)
      permitted.permit_house(permitted.land.find(portion), origin)
    }
    :report(name, use) => @parcel(name).report(use, Origin { parcel: name, entry_number, day })
    :resolve(name, kind, dated) => @parcel(name).resolve(kind, dated)
    :amend(amendment) => @terms.amend(amendment)
    :move(from, to, strip, sites) =>
      @move(Origin { parcel: from, entry_number, day }, to, strip, sites)
  }

  @latest = day
  @entries = entry_number
}

fn Register.parcel(self, name: Str) -> edit Parcel fails Refusal {
  @parcels.get(name) else fail Refusal.unknown_parcel(name)
}

fn Register.add(edit self, name: Str, acres: Area, owner: Str, day: Date) fails Refusal {
  if @parcels.has(name) { fail Refusal.parcel_exists(name) }
  if acres > max_acres - @acres_added { fail Refusal.too_much_land }
  @parcels[name] = Parcel.new(owner, acres, day)
  @acres_added += acres
}

fn Register.enroll(edit self, name: Str, agreement: Agreement, tract: Tract?) fails Refusal {
  // Either of these could give two portions the same label.
  if @agreements.has(agreement.name) { fail Refusal.agreement_exists(agreement.name) }
  if agreement.name == "open" or agreement.name.contains("/") { fail Refusal.bad_agreement_name }

  @parcel(name).enroll(agreement, tract)
  @agreements.add(agreement.name)
}

// Divides `origin`'s parcel. One piece may keep its name.
fn Register.divide(edit self, origin: Origin, shares: [Share]) fails Refusal {
  spec was = old @parcels
  spec name = origin.parcel
  spec day = origin.day

  claim if fails { identical(self, old self) }
  claim rules.same_totals(was, @parcels)
  claim if succeeds { rules.is_divided(was, @parcels, origin, shares) }
  claim rules.strands_no_breach(was, @parcels, day)

  claim if fails :too_many_sites(label, _) | :sites_left_over(label, _) {
    was.get(name) is some(parent) and parent.land.has_unlapsed(label, day)
  }

  pieces = division.successors(@parcel(origin.parcel), shares, origin)
  prove every cover, _ in was[name].land.portions {
    any _, piece in pieces { piece.land.portions.has(cover) }
  } by {
    prove acres_under(pieces, cover) > 0
  }

  @replace(origin.parcel, pieces)
  proof rules.division_does_no_harm(was, @parcels, origin, shares)
}

fn Register.replace(edit self, name: Str, pieces: Map<Text, Parcel>) fails Refusal {
  proved require @parcels.has(name)
  proved require rules.has_no_breach_on_open_land(pieces)
  spec was = old @parcels

  claim if fails { identical(self, old self) }
  claim if succeeds {
    every piece_name, piece in pieces { identical(@parcels.get(piece_name), piece) }
  }

  claim if succeeds {
    every cover: Cover {
      acres_under(@parcels, cover)
          == acres_under(was, cover)
            - was[name].land.acres_under(cover)
            + acres_under(pieces, cover)
        and sites_under(@parcels, cover)
          == sites_under(was, cover)
            - was[name].land.sites_under(cover)
            + sites_under(pieces, cover)
    }
  }

  claim if succeeds {
    every other: Text {
      if pieces.has(other) {
        other == name or not was.has(other)
      } else if other == name {
        not @parcels.has(other)
      } else {
        identical(@parcels.get(other), was.get(other))
      }
    }
  }

  for piece_name, _ in pieces {
    if piece_name != name and @parcels.has(piece_name) { fail Refusal.parcel_exists(piece_name) }
  }

  _ = @parcels.swap_remove(name)
  spec others = @parcels
  for piece_name, piece in pieces {
    invariant every each_name: Text { not (@parcels.has(each_name) and _rest.has(each_name)) }
    invariant every cover: Cover {
      spec rest = _rest.entry_list()
      acres_under(@parcels, cover) + rest.sum(each => each.value.land.acres_under(cover))
          == acres_under(others, cover) + acres_under(pieces, cover)
        and sites_under(@parcels, cover) + rest.sum(each => each.value.land.sites_under(cover))
          == sites_under(others, cover) + sites_under(pieces, cover)
    }

    @parcels[piece_name] = piece
  }
}

// The merged parcel may keep the name of one that it replaces.
fn Register.merge(edit self, names: [Text], into: Str) fails Refusal {
  claim if fails { identical(self, old self) }
  claim rules.same_totals(old @parcels, @parcels)
  claim if succeeds { rules.is_merged(old @parcels, @parcels, names, into) }
  claim if rules.can_merge(old @parcels, names, into) { succeeds }
  claim every day: Date { rules.strands_no_breach(old @parcels, @parcels, day) }
  claim never fails :too_many_sites(_, _) | :sites_left_over(_, _)

  [first, _, ..] = names else fail Refusal.too_few_parcels
  owner = @parcel(first).owner
  var seen = Set<Text>()
  for at, name in names {
    invariant every each: Text { seen.has(each) == names[..at].has(each) }
    invariant every done in names[..at] {
      @parcels.get(done) is some(parent) and parent.owner == owner
    }

    if seen.has(name) { fail Refusal.named_twice(name) }
    seen.add(name)
    other_owner = @parcel(name).owner
    if other_owner != owner { fail Refusal.different_owners(owner, other_owner) }
  }

  if @parcels.has(into) and not names.has(into) { fail Refusal.parcel_exists(into) }

  var merged = Parcel { owner, land: Land.new() }
  for at, name in names {
    invariant merged.owner == (old @parcels)[first].owner
    invariant every name_left, parcel in @parcels {
      identical((old @parcels).get(name_left), parcel)
    }

    invariant every done in 0..at {
      every cover, portion in (old @parcels)[names[done]].land.portions {
        merged.land.has_no_report_after(cover, portion.reported)
      }
    }

    invariant every cover, portion in merged.land.portions {
      any done in names {
        (old @parcels).get(done) is some(parent) and parent.land.reported(cover) == portion.reported
      }
    }

    invariant every other: Text {
      @parcels.has(other) == ((old @parcels).has(other) and not names[..at].has(other))
    }

    invariant every done in 0..at {
      merged.breaches.has_all((old @parcels)[names[done]].breaches)
    }

    invariant every breach in merged.breaches {
      any done in names {
        (old @parcels).get(done) is some(parent) and parent.breaches.has(breach)
      }
    }

    invariant every done in 0..at { not @parcels.has(names[done]) }
    invariant if @parcels.has(into) { names[at..].has(into) }
    invariant every cover: Cover {
      acres_under(@parcels, cover) + merged.land.acres_under(cover)
          == acres_under(old @parcels, cover)
        and sites_under(@parcels, cover) + merged.land.sites_under(cover)
          == sites_under(old @parcels, cover)
    }

    parcel = @parcels.swap_remove(name) else panic("each parcel exists, and is named once")
    merged.land.add_all(parcel.land)
    merged.breaches.add_all(parcel.breaches)
  }

  @parcels[into] = merged
}

// Moves a strip of `origin`'s parcel into another, whoever owns them.
fn Register.move(edit self, origin: Origin, to: Str, strip: Tract, sites: Size?) fails Refusal {
  spec was = old @parcels
  spec from = origin.parcel
  spec day = origin.day

  claim if fails { identical(self, old self) }
  claim rules.same_totals(was, @parcels)
  claim if succeeds { rules.is_moved(was, @parcels, origin, to, strip, sites) }

  claim succeeds == rules.can_move(was, from, to, strip, sites, day)
  claim if succeeds {
    rules.flags_small_parcels(was, @parcels, origin.entry_number, day)
  }

  claim rules.strands_no_breach(was, @parcels, day)

  // A move is no way to shed a breach or a report: the first parcel keeps some land, its breaches
  // stay with it or else go with the last of its enrolled land, and no land that it gives up counts
  // as reported later than it was.
  claim if succeeds {
    spec giver = was[from]
    spec heir = if @parcels[from].land.has_enrolled() { from } else { to }
    @parcels[from].land.portions.size > 0
      and @parcels[heir].breaches.has_all(giver.breaches)
      and every cover, portion in giver.land.portions {
        @parcels[from].land.acres_under(cover) == portion.acres.units
          or @parcels[to].land.has_no_report_after(cover, portion.reported)
      }
  }

  taker_at = @parcels.position(to) else fail Refusal.unknown_parcel(to)
  giver_at = @parcels.position(origin.parcel) else fail Refusal.unknown_parcel(origin.parcel)
  if giver_at == taker_at { fail Refusal.named_twice(to) }
  @parcels.edit_two(origin.parcel, to, (giver, taker) => {
    move_strip(edit giver, edit taker, origin, to, strip, sites)
  })

  proof rules.move_does_no_harm(was, @parcels, origin, to, strip, sites)
}

// Passes the strip from one parcel to the other, and decides which breaches each then has.
fn move_strip(
  edit giver: Parcel,
  edit taker: Parcel,
  origin: Origin,
  to: Str,
  strip: Tract,
  sites: Size?,
) fails Refusal {
  claim succeeds == rules.can_give((old giver).land, strip, sites, origin.day)
  claim if fails { identical(giver, old giver) and identical(taker, old taker) }
  claim if succeeds {
    rules.passes_strip(old giver, giver, old taker, taker, origin, to, strip, sites)
  }

  claim if succeeds { giver.land.portions.size > 0 }
  claim every each: Cover {
    giver.land.acres_under(each) + taker.land.acres_under(each)
        == (old giver).land.acres_under(each) + (old taker).land.acres_under(each)
      and giver.land.sites_under(each) + taker.land.sites_under(each)
        == (old giver).land.sites_under(each) + (old taker).land.sites_under(each)
  }

  day = origin.day
  (cover, moved) = giver.give_up(strip, sites, day)
  taker.land.add(cover, moved)

  // The breaches go with the last of the protected land, or the last that was ever enrolled.
  is_last = if cover.protects_on(day) {
    giver.land.is_all_unprotected(day)
  } else {
    cover is not :open and giver.land.is_all_open()
  }

  prove is_last == rules.loses_last((old giver).land, giver.land, day)
  if is_last { taker.breaches.add_all(giver.breaches) }

  // What's left of the giver is judged as a piece of a division is.
  if giver.land.is_all_open() { giver.breaches = Set() }
  giver.flag_if_undersized(origin)

  // The taker is held to the minimum size only if the strip is protected.
  taker_origin = Origin { ..origin, parcel: to }
  if cover.protects_on(day) { taker.flag_if_undersized(taker_origin) }
  prove rules.gains_strip((old taker).land, taker.land, cover, (old giver).land, giver.land)
  prove rules.gains_breaches(old taker, taker, cover, old giver, giver, taker_origin)
}
