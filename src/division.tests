import ./acres { Area }
import ./agreement { Agreement }
import ./helpers { board_terms, date, gets, portions_of }
import ./land { Portion }

const a1 = Agreement { name: "A1", start: date("2010-01-01"), terms: board_terms }

fn enrolled(acres: Area, sites: Size) -> Land {
  var land = Land.new()
  land.add(:renewing(a1), Portion { acres, sites, reported: a1.start })
  land
}

fn pieces_of(land: Land, shares: [Share]) -> List<Text> {
  divide(land, shares, date("2020-01-01")).map((name, piece) => "{name}: {portions_of(piece)}")
}

test "house sites follow the acreage, and a tie goes to the first piece" {
  expect pieces_of(enrolled(160, 4), [gets("a", 120), gets("b", 40)])
    == ["a: A1 120 3", "b: A1 40 1"]
  expect pieces_of(enrolled(70, 1), [gets("a", 10), gets("b", 60)]) == ["a: A1 10 0", "b: A1 60 1"]
  expect pieces_of(enrolled(60, 1), [gets("a", 30), gets("b", 30)]) == ["a: A1 30 1", "b: A1 30 0"]
}

test "a piece's house sites follow all its acres, however many tracts they're written as" {
  expect pieces_of(enrolled(70, 1), [gets("a", 20), gets("b", 25), gets("a", 20), gets("a", 5)])
    == ["a: A1 45 1", "b: A1 25 0"]
  expect pieces_of(enrolled(160, 4), List.filled(6, gets("a", 14)) + List.filled(4, gets("b", 19)))
    == ["a: A1 84 2", "b: A1 76 2"]
}

test "a deed may say where the house sites go" {
  expect pieces_of(enrolled(160, 4), [gets("a", 100, sites: 1), gets("b", 40), gets("c", 20)])
    == ["a: A1 100 1", "b: A1 40 2", "c: A1 20 1"]
}

test "each piece gets the portions that it's given" {
  var land = enrolled(100, 2)
  land.add(:ending(a1, date("2030-01-01")), Portion { acres: 60, sites: 2, reported: a1.start })
  expect pieces_of(land, [gets("a", 50, "A1"), gets("b", 50, "A1"), gets("b", 60, "A1/2030")])
    == ["a: A1 50 1", "b: A1 50 1, A1/2030 60 2"]
  expect pieces_of(land, [gets("a", 100), gets("b", 60)]) fails :portion_needed(_)
}

test "the shares have to add up exactly" {
  land = enrolled(160, 4)
  expect pieces_of(land, [gets("a", 100), gets("b", 60.001)]) fails :too_many_acres("A1", _)
  expect pieces_of(land, [gets("a", 100), gets("b", 59.999)]) fails :acres_left_over("A1", _)
  expect pieces_of(land, [gets("a", 160), gets("b", 160)]) fails :too_many_acres("A1", _)
  expect pieces_of(land, [gets("a", 80, sites: 3), gets("b", 80, sites: 2)]) fails :too_many_sites(
    "A1",
    4,
  )
  expect pieces_of(land, [gets("a", 80, sites: 1), gets("b", 80, sites: 2)]) fails :sites_left_over(
    "A1",
    1,
  )
  expect pieces_of(land, [gets("a", 80), gets("a", 80)]) fails :too_few_parcels
}

test "the shares of land whose protection has ended still have to add up" {
  var land = Land.new()
  land.add(:ending(a1, date("2020-01-01")), Portion { acres: 160, sites: 4, reported: a1.start })
  sites: Size? = each(none, 0, 5)
  expect pieces_of(land, [gets("a", 120, sites: sites), gets("b", 40, sites: sites)])
    == ["a: A1/2020 120 3", "b: A1/2020 40 1"]
  expect pieces_of(land, [gets("a", 160, sites: sites), gets("b", 1)]) fails :too_many_acres(_, _)
  expect pieces_of(land, [gets("a", 150, sites: sites), gets("b", 1)]) fails :acres_left_over(_, _)
}

test "shares far larger than the parcel are refused" {
  expect pieces_of(
    enrolled(160, 4),
    List.filled(300_000, gets("a", 40_000_000_000)),
  ) fails :too_many_acres("A1", _)
}
