// Divides a parcel's land among its successors.
import decimal
import time { Date }
import ./acres { Acres }
import ./agreement { Cover }
import ./breach { Origin }
import ./land { Land }
import ./parcel { Parcel, Tract, acres_under, sites_under }
import ./refusal { Refusal }
import ./rules

// A tract, and the successor that gets it. A successor may get several.
pub data Share { parcel: Text, tract: Tract, sites: Size? = none }

// Returns the parcels that replace `parent`. A piece's new breach has its own name in place of the
// one in `origin`.
pub fn successors(parent: Parcel, shares: [Share], origin: Origin) -> Map<Text, Parcel>
    fails Refusal {
  spec day = origin.day

  claim if succeeds {
    every cover: Cover {
      acres_under(result, cover) == parent.land.acres_under(cover)
        and sites_under(result, cover) == parent.land.sites_under(cover)
    }
  }

  claim if succeeds {
    every share in shares { result.has(share.parcel) }
  }

  claim if succeeds {
    every name, piece in result {
      shares.any(share => share.parcel == name)
        and rules.is_piece_of(parent, piece, Origin { ..origin, parcel: name })
        and piece.land.units() == rules.units_given(shares, name)
        and rules.has_deeded_acres(parent.land, piece.land, shares, name)
        and rules.has_deeded_sites(parent.land, piece.land, shares, name, day)
    }
  }

  claim if succeeds { shares.size > 0 }
  claim if succeeds { rules.has_no_breach_on_open_land(result) }

  claim if fails :too_many_sites(label, _) | :sites_left_over(label, _) {
    parent.land.has_unlapsed(label, day)
  }

  lands = divide(parent.land, shares, origin.day)
  var pieces = Map<Text, Parcel>()
  for name, land in lands {
    invariant every done, _ in pieces { not _rest.has(done) }
    invariant every cover: Cover {
      spec rest = _rest.entry_list()
      acres_under(pieces, cover) + rest.sum(piece => piece.value.acres_under(cover))
          == parent.land.acres_under(cover)
        and sites_under(pieces, cover) + rest.sum(piece => piece.value.sites_under(cover))
          == parent.land.sites_under(cover)
    }

    var piece = Parcel { ..parent, land }
    if piece.land.is_all_open() { piece.breaches = Set() }
    piece.flag_if_undersized(Origin { ..origin, parcel: name })
    pieces[name] = piece
  }

  pieces
}

// Returns each successor's land. The shares have to account for every acre.
fn divide(land: Land, shares: [Share], day: Date) -> Map<Text, Land> fails Refusal {
  claim if succeeds {
    every cover: Cover {
      result.values().sum(piece => piece.acres_under(cover)) == land.acres_under(cover)
        and result.values().sum(piece => piece.sites_under(cover)) == land.sites_under(cover)
    }
  }

  claim if succeeds {
    every share in shares { result.has(share.parcel) }
  }

  claim if succeeds {
    every name, piece in result {
      piece.has_reports_of(land) and shares.any(share => share.parcel == name)
    }
  }

  claim if succeeds {
    every name, piece in result { piece.units() == rules.units_given(shares, name) }
  }

  claim if succeeds {
    every name, piece in result { rules.has_deeded_acres(land, piece, shares, name) }
  }

  claim if succeeds {
    every name, piece in result { rules.has_deeded_sites(land, piece, shares, name, day) }
  }

  claim if succeeds { shares.size > 0 }

  claim if fails :too_many_sites(label, _) | :sites_left_over(label, _) {
    land.has_unlapsed(label, day)
  }

  var covers = List<Cover>()
  for at, share in shares {
    invariant covers.size == at and every done in 0..at {
      every cover: Cover {
        land.is_named(cover, shares[done].tract.portion) == (cover == covers[done])
      }
    }

    covers.push(land.find(share.tract.portion))
  }

  var allotted = Map<Cover, Map<Text, Size>>()
  for at, cover in covers {
    invariant every done in 0..at { allotted.has(covers[done]) }
    invariant every each, sites in allotted {
      if each.is_in_force(day) {
        every name: Text {
          rules.is_fair_allotment(sites.get(name) else 0, land, each, shares, name)
        }
      }
    }

    if not allotted.has(cover) { allotted[cover] = allot_sites(land, cover, shares, day) }
  }

  var rest = copy land, pieces = Map<Text, Land>()
  for at, share in shares {
    invariant every name, _ in pieces { shares.any(given => given.parcel == name) }
    invariant every name: Text {
      rules.units_given(shares[..at], name)
        == if pieces.get(name) is some(piece) { piece.units() } else { 0 }
    }

    invariant every name: Text {
      every cover: Cover {
        rules.acres_deeded(land, cover, shares[..at], name)
          == if pieces.get(name) is some(piece) { piece.acres_under(cover) } else { 0 }
      }
    }

    invariant every name: Text {
      every cover: Cover {
        spec stated = rules.sites_stated(land, cover, shares[..at], name)
        cover.is_lapsed(day)
          or if pieces.get(name) is some(piece) and piece.portions.has(cover) {
            allotted.get(cover) is some(sites)
              and piece.sites_under(cover) == stated + (sites.get(name) else 0)
          } else {
            stated == 0
          }
      }
    }

    invariant rest.has_reports_of(land)
    invariant every _, piece in pieces { piece.has_reports_of(land) }
    invariant every cover: Cover {
      pieces.values().sum(piece => piece.acres_under(cover)) + rest.acres_under(cover)
          == land.acres_under(cover)
        and pieces.values().sum(piece => piece.sites_under(cover)) + rest.sites_under(cover)
          == land.sites_under(cover)
    }

    cover = covers[at]
    edit piece = pieces.get_or_insert(share.parcel, Land.new())
    sites: Size = if cover.has_ended_by(day) {
      // The standing doesn't show sites that have lapsed, so a deed's count of them is ignored.
      rest.portions[cover].sites_with(share.tract.acres)
    } else {
      // A piece's allotment comes with its first tract of that portion.
      extra = if piece.portions.has(cover) { 0 } else { allotted[cover].get(share.parcel) else 0 }
      (share.sites else 0) + extra
    }

    piece.add(cover, rest.split_off(cover, share.tract.acres, sites))
  }

  for cover, portion in rest.portions { fail Refusal.acres_left_over(cover.label(), portion.acres) }
  if pieces.size < 2 { fail Refusal.too_few_parcels }
  pieces
}

// Shares out the house sites of one portion that the deed doesn't place, by the acres that each
// successor gets with none stated. Its tracts count together, so that they're rounded only once.
// If the portion's protection has ended, this only checks its acres.
fn allot_sites(land: Land, cover: Cover, shares: [Share], day: Date) -> Map<Text, Size>
    fails Refusal {
  proved require land.portions.has(cover)
  proved require land.portions.size == 1 or shares.all(share => share.tract.portion is not none)

  claim if succeeds and cover.is_in_force(day) {
    every name: Text {
      rules.is_fair_allotment(result.get(name) else 0, land, cover, shares, name)
    }
  }

  held = land.portions[cover]
  label = cover.label()
  var acres_left: Acres = held.acres, unplaced = held.sites, weights = Map<Text, Int>()
  for at, share in shares {
    invariant every _, weight in weights { weight > 0 }
    invariant if cover.is_in_force(day) {
      unplaced == held.sites - rules.all_sites_stated(land, cover, shares[..at])
        and weights.values().sum() == rules.all_acres_unstated(land, cover, shares[..at])
    }

    invariant if cover.is_in_force(day) {
      every name: Text {
        (weights.get(name) else 0) == rules.acres_unstated(land, cover, shares[..at], name)
      }
    }

    if share.tract.portion is some(named) and named != label { continue }

    // Too many acres would skew the allotment, and then be reported as a mistake in the sites.
    if share.tract.acres > acres_left { fail Refusal.too_many_acres(label, held.acres) }
    acres_left -= share.tract.acres
    if cover.has_ended_by(day) { continue }

    stated = share.sites else 0
    if stated > unplaced { fail Refusal.too_many_sites(label, held.sites) }
    unplaced -= stated
    if share.sites is none {
      weights.get_or_insert(share.parcel, 0) += share.tract.acres.units
    }
  }

  var allotted = Map<Text, Size>()
  if weights.is_empty() { return allotted }
  sites =
    decimal.split_by_weights(unplaced, weights.values()) else panic("every tract has some acres")
  names = weights.keys()
  for at, name in names {
    invariant every done in 0..at { allotted.get(names[done]) == sites[done] }
    invariant every taker, _ in allotted { weights.has(taker) }

    allotted[name] = sites[at]
  }

  allotted
}
