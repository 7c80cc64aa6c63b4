// Divides a parcel's land among its successors.
import decimal
import time { Date }
import ./acres { Acres, Area }
import ./agreement { Cover }
import ./breach { Breach }
import ./land { Land }
import ./parcel { Parcel, Tract, acres_under, sites_under }
import ./refusal { Refusal }
import ./rules

// A tract, and the successor that gets it. A successor may get several.
pub data Share { parcel: Text, tract: Tract, sites: Size? = none }

// Returns the parcels that replace `parent`, in the division that's recorded as entry number
// `entry`.
pub fn successors(
  parent: Parcel,
  shares: [Share],
  minimum: Area,
  entry: Int,
  day: Date,
) -> Map<Text, Parcel> fails Refusal {
  claim if succeeds {
    every cover: Cover {
      acres_under(result, cover) == parent.land.acres_under(cover)
        and sites_under(result, cover) == parent.land.sites_under(cover)
    }
  }

  claim if succeeds {
    every share in shares { result.has(share.parcel) }
  }

  claim if succeeds {
    every name, piece in result {
      piece.land.has_reports_of(parent.land)
        and piece.breaches.has_all(parent.breaches)
        and if piece.land.is_undersized(day, minimum) {
          piece.breaches.has(Breach { entry, date: day, parcel: name, kind: :division })
        } else {
          piece.breaches == parent.breaches
        }
    }
  }

  claim if succeeds {
    every name, piece in result {
      spec flag = Breach { entry, date: day, parcel: name, kind: :division }
      shares.any(share => share.parcel == name)
        and rules.is_piece_of(parent, piece, minimum, flag)
        and piece.land.units() == rules.units_given(shares, name)
        and rules.has_deeded_acres(parent.land, piece.land, shares, name)
        and rules.has_deeded_sites(parent.land, piece.land, shares, name, day)
    }
  }

  claim if succeeds { shares.size > 0 }

  lands = divide(parent.land, shares, day)
  var pieces = Map<Text, Parcel>()
  for name, land in lands {
    invariant every done, _ in pieces { not _rest.has(done) }
    invariant every cover: Cover {
      spec rest = _rest.entry_list()
      acres_under(pieces, cover) + rest.sum(piece => piece.value.acres_under(cover))
          == parent.land.acres_under(cover)
        and sites_under(pieces, cover) + rest.sum(piece => piece.value.sites_under(cover))
          == parent.land.sites_under(cover)
    }

    var piece = Parcel { ..parent, land }
    if 0 < land.protected_acres(day) < minimum {
      piece.breaches.add(Breach { entry, date: day, parcel: name, kind: :division })
    }

    pieces[name] = piece
  }

  pieces
}

// Returns each successor's land. The shares have to account for every acre.
fn divide(land: Land, shares: [Share], day: Date) -> Map<Text, Land> fails Refusal {
  claim if succeeds {
    every cover: Cover {
      result.values().sum(piece => piece.acres_under(cover)) == land.acres_under(cover)
        and result.values().sum(piece => piece.sites_under(cover)) == land.sites_under(cover)
    }
  }

  claim if succeeds {
    every share in shares { result.has(share.parcel) }
  }

  claim if succeeds {
    every name, piece in result {
      piece.has_reports_of(land) and shares.any(share => share.parcel == name)
    }
  }

  claim if succeeds {
    every name, piece in result { piece.units() == rules.units_given(shares, name) }
  }

  claim if succeeds {
    every name, piece in result { rules.has_deeded_acres(land, piece, shares, name) }
  }

  claim if succeeds {
    every name, piece in result { rules.has_deeded_sites(land, piece, shares, name, day) }
  }

  claim if succeeds { shares.size > 0 }

  var covers = List<Cover>()
  for at, share in shares {
    invariant covers.size == at and every done in 0..at {
      every cover: Cover {
        land.is_named(cover, shares[done].tract.portion) == (cover == covers[done])
      }
    }

    covers.push(land.find(share.tract.portion))
  }

  sites = allot_sites(land, shares, covers, day)

  var rest = copy land, pieces = Map<Text, Land>()
  for at, share in shares {
    invariant every name, _ in pieces { shares.any(given => given.parcel == name) }
    invariant every name: Text {
      rules.units_given(shares[..at], name)
        == if pieces.get(name) is some(piece) { piece.units() } else { 0 }
    }

    invariant every name: Text {
      every cover: Cover {
        rules.acres_deeded(land, cover, shares[..at], name)
          == if pieces.get(name) is some(piece) { piece.acres_under(cover) } else { 0 }
      }
    }

    invariant rest.has_reports_of(land)
    invariant every _, piece in pieces { piece.has_reports_of(land) }
    invariant every cover: Cover {
      pieces.values().sum(piece => piece.acres_under(cover)) + rest.acres_under(cover)
          == land.acres_under(cover)
        and pieces.values().sum(piece => piece.sites_under(cover)) + rest.sites_under(cover)
          == land.sites_under(cover)
    }

    portion = rest.split_off(covers[at], share.tract.acres, sites[at])
    pieces.get_or_insert(share.parcel, Land.new()).add(covers[at], portion)
  }

  for cover, portion in rest.portions { fail Refusal.acres_left_over(cover.label(), portion.acres) }
  if pieces.size < 2 { fail Refusal.too_few_parcels }
  pieces
}

// Returns the house sites for each share, where `covers` says which portion each comes from. A
// share gets the number that it states, and the rest of a portion's sites follow the acreage of the
// shares that state none.
fn allot_sites(land: Land, shares: [Share], covers: [Cover], day: Date) -> List<Size>
    fails Refusal {
  var sites: List<Size> = shares.map(share => share.sites else 0)
  for cover, positions in List.filled_by(shares.size, at => at).group_by(at => covers[at]) {
    held = land.portions[cover]

    // Too many acres would skew the allotment, and then be reported as a mistake in the sites.
    var acres_left: Acres = held.acres, unstated = held.sites
    for at in positions {
      if shares[at].tract.acres > acres_left {
        fail Refusal.too_many_acres(cover.label(), held.acres)
      }

      if sites[at] > unstated { fail Refusal.too_many_sites(cover.label(), held.sites) }
      acres_left -= shares[at].tract.acres
      unstated -= sites[at]
    }

    // The standing doesn't show sites that have lapsed, so a deed needn't account for them.
    takers = positions.filter(at => shares[at].sites is none or not cover.protects_on(day))
    if takers.is_empty() { continue }
    allotted = decimal.split_by_weights(unstated, takers.map(at => shares[at].tract.acres.units))
      else panic("every tract has some acres")
    for index, at in takers { sites[at] += allotted[index] }
  }

  sites
}
