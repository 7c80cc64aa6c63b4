import random
import ./agreement { Agreement }
import ./helpers { board_terms, date }
import ./terms { Terms }

const a1 = Agreement { name: "A1", start: date("2010-01-01"), terms: board_terms }
const renewing = Cover.renewing(a1)
const ending = Cover.ending(a1, date("2030-01-01"))

fn mixed_land() -> Land {
  var land = Land.new()
  land.add(renewing, Portion { acres: 60, sites: 1, reported: a1.start })
  land.add(ending, Portion { acres: 50.5, sites: 1, reported: a1.start })
  land.add(:open, Portion { acres: 5, sites: 0, reported: a1.start })
  land.add(renewing, Portion { acres: 40, sites: 1, reported: a1.start })
  land
}

test "acres and house sites stop counting when their protection ends" {
  land = mixed_land()
  expect land.acres() == 155.5 and land.portions.size == 3
  expect land.protected_acres(date("2029-12-31")) == 150.5
  expect land.protected_acres(date("2030-01-01")) == 100
  expect land.sites_left(date("2029-12-31")) == 3 and land.sites_left(date("2030-01-01")) == 2
}

test "the minimum size is the largest among the agreements that still protect the land" {
  strict = Agreement { ..a1, name: "A2", terms: Terms { ..board_terms, minimum_size: 60 } }
  var land = mixed_land()
  land.add(:ending(strict, date("2025-01-01")), Portion { acres: 1, sites: 0, reported: a1.start })
  expect land.minimum_size(date("2024-12-31")) == 60
  expect land.minimum_size(date("2025-01-01")) == 40
  _ = land.split_off(renewing, 100, 2)
  expect land.minimum_size(date("2030-01-01")) is none
}

test "a portion has to be named unless it's the only one" {
  var land = mixed_land()
  expect land.find("A1/2030") == ending
  expect land.find(none) fails :portion_needed(["A1", "A1/2030", "open"])
  expect land.find("A2") fails :unknown_portion("A2", _)
  _ = land.split_off(renewing, 100, 2)
  _ = land.split_off(:open, 5, 0)
  expect land.find(none) == ending
}

test "a portion gives no more than it has, and keeps no sites without land" {
  var land = mixed_land()
  expect land.split_off(renewing, 100.001, 0) fails :too_many_acres("A1", _)
  expect land.split_off(renewing, 10, 3) fails :too_many_sites("A1", 2)
  expect land.split_off(renewing, 100, 1) fails :sites_left_over("A1", 1)
  expect land.split_off(renewing, 30, 2).acres == 30
  expect land.portions[renewing].acres == 70 and land.portions[renewing].sites == 0
}

// Adds and takes out portions with several minimum sizes, some of which have ended by 2020.
fn land_with_history(edit rng: random.Rng) -> Land {
  var covers: List<Cover> = [:open]
  minimums: List<Area> = [10, 40, 60]
  for minimum_size in minimums {
    own = Agreement { ..a1, name: "A{covers.size}", terms: Terms { ..board_terms, minimum_size } }
    covers.push(:renewing(own))
    covers.push(:ending(own, date("2020-01-01")))
  }

  var land = Land.new()
  for _ in 0..rng.below(20) {
    cover = covers[rng.below(covers.size)]
    if land.portions.has(cover) and rng.below(3) > 0 {
      _ = land.split_off(cover, 10, 1)
    } else {
      land.add(cover, Portion { acres: 10, sites: 1, reported: a1.start })
    }
  }

  land
}

// Puts the same portions straight into new land, in the opposite order.
fn without_history(land: Land) -> Land {
  var fresh = Land.new()
  for cover in land.portions.keys().reversed() { fresh.add(cover, land.portions[cover]) }
  fresh
}

test "land equals any with the same portions, however it came by them" (seed: u32) {
  var rng = random.new(seed)
  land = land_with_history(edit rng)
  expect land == without_history(land)
}

test "land meets its minimum size again once the portion with a larger one has gone" {
  strict = Cover.renewing(Agreement {
    ..a1,
    name: "A2",
    terms: Terms { ..board_terms, minimum_size: 200 },
  })

  var land = mixed_land()
  expect land.unmet_minimum(a1.start) is none
  land.add(strict, Portion { acres: 1, sites: 0, reported: a1.start })
  expect land.unmet_minimum(a1.start) == 200
  _ = land.split_off(strict, 1, 0)
  expect land.unmet_minimum(a1.start) is none
}

test "land meets its minimum size again once the portion with a larger one has lapsed" {
  strict = Agreement { ..a1, name: "A2", terms: Terms { ..board_terms, minimum_size: 200 } }
  var land = mixed_land()
  land.add(:ending(strict, date("2025-01-01")), Portion { acres: 1, sites: 0, reported: a1.start })
  expect land.unmet_minimum(date("2024-12-31")) == 200
  expect land.unmet_minimum(date("2025-01-01")) is none
}

test "whether land is too small doesn't depend on how it came by its portions" (seed: u32) {
  var rng = random.new(seed)
  land = land_with_history(edit rng)
  day = date(each("2019-12-31", "2020-01-01"))
  expect land.unmet_minimum(day) == without_history(land).unmet_minimum(day)
}
