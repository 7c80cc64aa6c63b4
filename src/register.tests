import ./helpers { board_terms, board_terms_text, date, gets, portions_of }
import ./history
import ./standing

fn Register.on(edit self, day: Str, event: Event) { @record(Entry { date: date(day), event }) }

fn Register.portions(self, name: Str) -> Text { portions_of(@parcels[name].land) }

fn Register.flags(self, name: Str) -> List<Text> {
  @parcels[name].breaches.map(breach => "{breach.kind} on {breach.parcel}")
}

fn Register.report_due(self, name: Str, day: Str) -> Date? {
  @parcels[name].land.report_due(date(day))
}

fn two_farms() -> Register {
  var register = Register.new(board_terms)
  register.on("2010-01-01", :add("north", 160, "Ada"))
  register.on("2010-01-01", :enroll("north", "A1", none))
  register.on("2012-07-01", :add("south", 90, "Ada"))
  register.on("2012-07-01", :enroll("south", "A2", none))
  register
}

test "a buyer takes the land with its agreement and its end date" {
  var register = two_farms()
  register.on("2020-06-01", :notice("north", :whole))
  register.on("2021-01-01", :sell("north", "Bo"))
  register.on("2021-01-01", :sell("south", "Cy"))
  expect register.parcels["north"].owner == "Bo"
  expect register.portions("north") == "A1/2030 160 4" and register.portions("south") == "A2 90 2"
}

test "an entry that doesn't fit the register is refused" {
  var register = two_farms()
  expect register.on("2012-06-30", :sell("north", "Bo")) fails :out_of_order(_)
  expect register.on("2013-01-01", :sell("east", "Bo")) fails :unknown_parcel("east")
  expect register.on("2013-01-01", :add("north", 1, "Bo")) fails :parcel_exists("north")
  expect register.on("2013-01-01", :add("east", max_acres, "Bo")) fails :too_much_land
  expect register == two_farms()
}

test "an agreement's name can't be mistaken for another portion's" {
  var register = two_farms()
  register.on("2013-01-01", :add("east", 50, "Bo"))
  expect register.on("2013-01-01", :enroll("east", "A1", none)) fails :agreement_exists("A1")
  expect register.on(
    "2013-01-01",
    :enroll("east", each("open", "A1/2030"), none),
  ) fails :bad_agreement_name
}

test "a merged parcel keeps each portion's own end date" {
  var register = two_farms()
  register.on("2020-06-01", :notice("north", :whole))
  register.on("2021-01-01", :merge(["north", "south"], "north"))
  expect register.parcels.keys() == ["north"]
  expect register.portions("north") == "A1/2030 160 4, A2 90 2"
}

test "two parcels that are each too small for a house site don't gain one by merging" {
  var register = Register.new(board_terms)
  for name in ["a", "b"] {
    register.on("2010-01-01", :add(name, 39, "Ada"))
    register.on("2010-01-01", :enroll(name, name.upper_ascii(), none))
  }

  register.on("2011-01-01", :merge(["a", "b"], "c"))
  expect register.portions("c") == "A 39 0, B 39 0"
}

test "a merger takes two different parcels of one owner, and overwrites no other" {
  var register = two_farms()
  register.on("2013-01-01", :add("east", 50, "Bo"))
  day = "2014-01-01"
  expect register.on(day, :merge(["north"], "all")) fails :too_few_parcels
  expect register.on(day, :merge(["north", "north"], "all")) fails :named_twice("north")
  expect register.on(day, :merge(["north", "west"], "all")) fails :unknown_parcel("west")
  expect register.on(day, :merge(["north", "east"], "all")) fails :different_owners("Ada", "Bo")
  expect register.on(day, :merge(["north", "south"], "east")) fails :parcel_exists("east")
}

test "a division is flagged on each piece that's below the minimum size" {
  var register = two_farms()
  register.on("2015-01-01", :divide("north", [
    gets("north", 80.001),
    gets("a", 40),
    gets("b", 39.999),
  ]))
  expect register.flags("north") == [] and register.flags("a") == []
  expect register.flags("b") == ["division on b"]
}

test "only a piece's protected acres count toward the minimum size" {
  var register = two_farms()
  register.on("2013-01-01", :add("wood", 100, "Ada"))
  register.on("2013-01-01", :merge(["north", "wood"], "all"))
  register.on("2015-01-01", :divide("all", [
    gets("a", 150, "A1"),
    gets("b", 10, "A1"),
    gets("b", 99, "open"),
    gets("c", 1, "open"),
  ]))
  expect register.flags("b") == ["division on b"] and register.flags("c") == []
}

test "the minimum size applies until the day that protection ends" {
  var register = two_farms()
  register.on("2020-06-01", :notice("north", :whole))
  register.on("2029-12-31", :divide("north", [gets("north", 159), gets("a", 1)]))
  register.on("2030-01-01", :divide("north", [gets("north", 158), gets("b", 1)]))
  expect register.flags("a") == ["division on a"] and register.flags("b") == []
}

test "an enrollment or a notice is never flagged for the minimum size" {
  var register = two_farms()
  register.on("2020-06-01", :notice("north", :tract(Tract { acres: 159 }, none)))
  register.on("2030-01-01", :add("plot", 1, "Ada"))
  register.on("2030-01-01", :enroll("plot", "A3", none))
  expect register.flags("north") == [] and register.flags("plot") == []
}

test "land that's enrolled again gets new house sites, whatever other land has kept" {
  var register = two_farms()
  register.on("2020-06-01", :notice("north", :tract(Tract { acres: 159 }, 0)))
  register.on("2030-01-01", :enroll("north", "A3", none))
  expect register.portions("north") == "A1 1 4, A3 159 3"
}

test "a deed needn't account for house sites that have lapsed" {
  var register = two_farms()
  register.on("2020-06-01", :notice("north", :whole))
  halves = Event.divide("north", [gets("a", 80, sites: 0), gets("b", 80, sites: 0)])
  expect register.on("2029-12-31", halves) fails :sites_left_over("A1/2030", 4)
  expect register.on("2030-01-01", halves) succeeds
}

test "a deed may still place house sites that have lapsed" {
  var register = two_farms()
  register.on("2020-06-01", :notice("north", :whole))
  register.on("2030-01-01", :divide("north", [gets("a", 80, sites: 4), gets("b", 80)]))
  expect register.parcels["a"].land.sites_left(date("2030-01-01")) == 0
}

test "a breach follows the land through divisions and mergers, and counts once" {
  var register = two_farms()
  register.on("2015-01-01", :divide("north", [gets("a", 130), gets("b", 30)]))
  register.on("2016-01-01", :merge(["a", "b"], "c"))
  register.on("2017-01-01", :divide("c", [gets("d", 80), gets("e", 80)]))
  expect register.flags("d") == ["division on b"] and register.flags("e") == ["division on b"]
  register.on("2018-01-01", :merge(["d", "e"], "f"))
  expect register.flags("f") == ["division on b"]
}

test "a division overwrites no other parcel" {
  var register = two_farms()
  expect register.on("2015-01-01", :divide("north", [
    gets("a", 80),
    gets("south", 80),
  ])) fails :parcel_exists("south")
}

test "each house uses a site, and each one past the last site is a breach" {
  var register = two_farms()
  for _ in 0..2 { register.on("2015-01-01", :permit("south", none)) }
  expect register.portions("south") == "A2 90 0" and register.flags("south") == []
  for _ in 0..2 { register.on("2015-01-01", :permit("south", none)) }
  expect register.flags("south") == ["house on south", "house on south"]
}

test "a used site doesn't come back when the parcel is divided" {
  var register = two_farms()
  register.on("2015-01-01", :permit("south", none))
  register.on("2016-01-01", :divide("south", [gets("a", 44), gets("b", 46)]))
  expect register.portions("a") == "A2 44 0" and register.portions("b") == "A2 46 1"
}

test "a merger doesn't let a house use another agreement's site" {
  var register = two_farms()
  for _ in 0..2 { register.on("2015-01-01", :permit("south", none)) }
  register.on("2016-01-01", :merge(["north", "south"], "all"))
  expect register.on("2017-01-01", :permit("all", none)) fails :portion_needed(_)
  register.on("2017-01-01", :permit("all", "A2"))
  expect register.portions("all") == "A1 160 4, A2 90 0"
    and register.flags("all") == ["house on all"]
}

test "a house needs no site once protection has ended" {
  var register = two_farms()
  register.on("2013-01-01", :notice("south", :whole))
  for _ in 0..3 { register.on("2022-07-01", :permit("south", none)) }
  expect register.flags("south") == []
}

test "resolving closes one kind of breach on one parcel" {
  var register = two_farms()
  for _ in 0..3 { register.on("2015-01-01", :permit("south", none)) }
  register.on("2016-01-01", :divide("south", [gets("a", 80), gets("b", 10)]))
  register.on("2017-01-01", :resolve("b", :house, none))
  expect register.flags("a") == ["house on south"] and register.flags("b") == ["division on b"]
  expect register.on("2017-01-01", :resolve("b", :house, none)) fails :nothing_to_resolve(
    :house, none,
  )
}

// Parcels a and b both have one breach of each kind from 2020-02-01, and two from 2020-03-01.
fn breaches_after(entry: Str) -> List<List<Breach>> {
  var text =
    "{board_terms_text}2020-01-01 add a: 30 acres owned by Ada\n2020-01-01 enroll a as A1\n"
  text.add("2020-01-01 add c: 1 acre owned by Bo\n")
  for day in ["2020-02-01", "2020-03-01", "2020-03-01"] {
    text.add("{day} permit a\n{day} report a idle\n{day} move a to c: 1 acre\n")
  }

  text.add("2020-04-01 divide a: a gets 20 acres, b gets 7 acres\n2020-05-01 {entry}")
  standing.of_history(history.parse(text), date("2020-05-01")).parcels
    .map(parcel => parcel.breaches)
}

test "a resolve with a date closes just one parcel's breaches of that kind and date" {
  kind = each(Kind.all)
  day = date(each("2020-02-01", "2020-03-01"))
  var expected = breaches_after("report a farmed")
  expected[0].retain(breach => (breach.kind, breach.date) != (kind, day))
  expect breaches_after("resolve a {kind.name} of {day}") == expected
}

test "a report is due a year after the enrollment or the last report" {
  var register = two_farms()
  expect register.report_due("south", "2013-01-01") == date("2013-07-01")
  register.on("2014-03-01", :report("south", :farmed))
  expect register.report_due("south", "2014-03-01") == date("2015-03-01")
  register.on("2014-03-01", :notice("south", :whole))
  expect register.report_due("south", "2023-06-30") == date("2015-03-01")
  expect register.report_due("south", "2023-07-01") is none
}

test "a merger can't hide an overdue report" {
  var register = two_farms()
  register.on("2015-01-01", :divide("north", [gets("a", 80), gets("b", 80)]))
  register.on("2015-06-01", :report(each("a", "b"), :farmed))
  register.on("2015-07-01", :merge(["a", "b"], "c"))
  expect register.report_due("c", "2015-07-01") == date("2011-01-01")
}

test "idle land is a breach only if it's protected, and a later report doesn't close it" {
  var register = two_farms()
  register.on("2013-01-01", :add("wood", 100, "Ada"))
  for name in ["north", "wood"] { register.on("2014-01-01", :report(name, :idle)) }
  register.on("2015-01-01", :report("north", :farmed))
  expect register.flags("north") == ["farming on north"] and register.flags("wood") == []
}

fn to_south(acres: Area, portion: Text? = none, sites: Size? = none) -> Event {
  :move("north", "south", Tract { acres, portion }, sites)
}

test "a strip keeps its agreement and end date, and both parcels keep their owners" {
  var register = two_farms()
  register.on("2020-06-01", :notice("north", :whole))
  register.on("2020-06-01", :sell("south", "Bo"))
  register.on("2021-01-01", to_south(0.001))
  expect register.portions("north") == "A1/2030 159.999 4"
  expect register.portions("south") == "A1/2030 0.001 0, A2 90 2"
  expect register.parcels["north"].owner == "Ada" and register.parcels["south"].owner == "Bo"
  expect register.flags("north") == [] and register.flags("south") == []
}

test "a strip takes its share of the house sites, and wins a tie, unless a count is stated" {
  (event, expected) = each(
    (to_south(19.999), "A1 19.999 0"),
    (to_south(20), "A1 20 1"),
    (to_south(100), "A1 100 3"),
    (to_south(100, sites: 0), "A1 100 0"),
    (to_south(1, sites: 4), "A1 1 4"),
  )
  var register = two_farms()
  register.on("2015-01-01", event)
  expect register.portions("south") == "{expected}, A2 90 2"
}

test "a strip may be all of one portion, if it leaves no house site behind" {
  var register = two_farms()
  day = "2020-06-01"
  register.on(day, :notice("north", :tract(Tract { acres: 80 }, none)))
  expect register.on(day, to_south(80)) fails :portion_needed(_)
  expect register.on(day, to_south(80, "A1", 1)) fails :sites_left_over("A1", 1)
  register.on(day, to_south(80, "A1"))
  expect register.portions("north") == "A1/2030 80 2"
  expect register.portions("south") == "A1 80 2, A2 90 2"
}

test "a move that doesn't fit the register is refused, and changes nothing" {
  var register = two_farms()
  day = "2015-01-01"
  strip = Tract { acres: 3 }
  expect register.on(day, :move("east", "south", strip, none)) fails :unknown_parcel("east")
  expect register.on(day, :move("north", "east", strip, none)) fails :unknown_parcel("east")
  expect register.on(day, :move("north", "north", strip, none)) fails :named_twice("north")
  expect register.on(day, to_south(3, "A2")) fails :unknown_portion("A2", _)
  expect register.on(day, to_south(160.001)) fails :too_many_acres("A1", _)
  expect register.on(day, to_south(3, sites: 5)) fails :too_many_sites("A1", 4)
  expect register.on(day, to_south(160)) fails :whole_parcel
  expect register == two_farms()
}

test "a move's count of house sites is ignored from the day that protection ends" {
  var register = two_farms()
  register.on("2020-06-01", :notice("north", :tract(Tract { acres: 80 }, none)))
  event = to_south(80, "A1/2030", each(0, 3, Size.largest()))
  expect register.on("2029-12-31", event) fails :sites_left_over(_, 2) | :too_many_sites(_, 2)
  register.on("2030-01-01", event)
  expect register.parcels["south"].land.sites_left(date("2030-01-01")) == 2
}

test "a move can't hide an overdue report" {
  var register = two_farms()
  register.on("2015-01-01", to_south(3))
  register.on("2015-06-01", :report(each("north", "south"), :farmed))
  register.on("2015-07-01", to_south(3))
  expect register.report_due("south", "2015-07-01") == date("2011-01-01")
}

test "a move that leaves some protected land leaves each open breach where it is" {
  var register = two_farms()
  for name in ["north", "south"] { register.on("2014-01-01", :report(name, :idle)) }
  register.on("2015-01-01", to_south(100))
  expect register.flags("north") == ["farming on north"]
  expect register.flags("south") == ["farming on south"]
}

test "a breach goes with the last protected land, and stays on land whose protection ended" {
  (day, passed_on) = each(("2029-12-31", 0), ("2030-01-01", 1))
  var register = two_farms()
  register.on("2020-06-01", :notice("north", :tract(Tract { acres: 40 }, none)))
  register.on("2021-01-01", :report("north", :idle))
  register.on(day, to_south(120, "A1"))
  expect register.flags("north") == ["farming on north"]
  expect register.flags("south") == register.flags("north")[..passed_on]
}

test "the second parcel keeps its own breaches, and one that both have counts once" {
  var register = two_farms()
  register.on("2013-01-01", :add("wood", 100, "Ada"))
  register.on("2013-01-01", :merge(["north", "wood"], "all"))
  register.on("2014-01-01", :report("all", :idle))
  register.on("2015-01-01", :divide("all", [
    gets("a", 150, "A1"),
    gets("a", 100, "open"),
    gets("b", 10, "A1"),
  ]))
  register.on("2016-01-01", :move("a", "b", Tract { acres: 150, portion: "A1" }, none))
  expect register.flags("a") == [] and register.flags("b") == ["farming on all", "division on b"]
}

test "an open strip passes no breach on, even from a parcel with no protected land" {
  var register = two_farms()
  register.on("2013-01-01", :add("wood", 100, "Ada"))
  register.on("2013-01-01", :merge(["north", "wood"], "north"))
  register.on("2014-01-01", :report("north", :idle))
  register.on("2020-06-01", :notice("north", :whole))
  register.on("2030-01-01", to_south(100, "open"))
  expect register.flags("north") == ["farming on north"] and register.flags("south") == []
}

test "a move is flagged if it leaves the first parcel below the minimum size" {
  var register = two_farms()
  register.on("2015-01-01", to_south(120))
  expect register.flags("north") == []
  register.on("2015-01-01", to_south(0.001))
  expect register.flags("north") == ["division on north"] and register.flags("south") == []
}

test "a move isn't flagged if it leaves the first parcel with no protected land" {
  var register = two_farms()
  register.on("2020-06-01", :notice("north", :tract(Tract { acres: 1 }, none)))
  register.on("2030-01-01", to_south(159, "A1"))
  expect register.flags("north") == []
}

test "a protected strip flags the second parcel each time, until it reaches the minimum size" {
  var register = two_farms()
  register.on("2013-01-01", :add("lot", 2, "Bo"))
  register.on("2015-01-01", :move("north", "lot", Tract { acres: 3 }, none))
  expect register.flags("north") == [] and register.flags("lot") == ["division on lot"]
  register.on("2015-01-01", :move("north", "lot", Tract { acres: 36.999 }, none))
  register.on("2015-01-01", :move("north", "lot", Tract { acres: 0.001 }, none))
  expect register.flags("lot") == ["division on lot", "division on lot"]
}

test "an unprotected strip never flags the second parcel, however small that is" {
  var register = two_farms()
  register.on("2013-01-01", :add("lot", 2, "Bo"))
  register.on("2013-01-01", :enroll("lot", "A3", none))
  register.on("2013-01-01", :add("wood", 100, "Ada"))
  register.on("2020-06-01", :notice("north", :whole))
  register.on("2030-01-01", :move(each("north", "wood"), "lot", Tract { acres: 3 }, none))
  expect register.flags("lot") == []
}

test "a move flags a first parcel that was too small already, even if the strip is open land" {
  var register = two_farms()
  register.on("2013-01-01", :add("lot", 100, "Bo"))
  register.on("2013-01-01", :enroll("lot", "A3", Tract { acres: 30 }))
  register.on("2015-01-01", :move("lot", "south", Tract { acres: 1, portion: "open" }, none))
  expect register.flags("lot") == ["division on lot"] and register.flags("south") == []
}

test "each move of an even swap is judged alone, in the order written" {
  there = to_south(3, "A1")
  back = Event.move("south", "north", Tract { acres: 3, portion: "A2" }, none)
  (first, second, flags) = each((there, back, 1), (back, there, 0))
  var register = two_farms()
  for event in [to_south(119), first, second] { register.on("2015-01-01", event) }
  expect register.flags("north").size == flags
}

// Says whether the parcel of this name equals the other register's, and whether its land does.
fn Register.compare(self, other: Register, name: Str) -> (Bool, Bool) {
  (@parcels[name] == other.parcels[name], @parcels[name].land == other.parcels[name].land)
}

test "a parcel equals its copy again once a move is undone, until its next report" {
  day = "2024-01-01"
  var register = Register.new(board_terms)
  register.on(day, :add("101", 200, "Ada"))
  register.on(day, :enroll("101", "A1", none))
  register.on(day, :add("205", 100, "Bo"))
  kept = register
  name = each("101", "205")
  register.on(day, :move("101", "205", Tract { acres: 40 }, none))
  expect register.compare(kept, name) == (false, false)
  register.on(day, :move("205", "101", Tract { acres: 40, portion: "A1" }, none))
  expect register.compare(kept, name) == (true, true)
  register.on("2025-01-01", :report("101", :farmed))
  expect register.compare(kept, "101") == (false, false)
}

test "a parcel equals its copy after a strip with a larger minimum size has come and gone" {
  day = "2024-01-01"
  var register = Register.new(board_terms)
  register.on(day, :add("205", 100, "Bo"))
  register.on(day, :enroll("205", "A1", none))
  register.on(day, :amend(:minimum_size(60)))
  register.on(day, :add("101", 200, "Ada"))
  register.on(day, :enroll("101", "A2", none))
  kept = register
  register.on(day, :move("101", "205", Tract { acres: 3 }, none))
  register.on(day, :move("205", "101", Tract { acres: 3, portion: "A2" }, none))
  expect register.compare(kept, each("101", "205")) == (true, true)
}

test "a parcel that's enrolled again equals one in another register that was enrolled once" {
  var again = Register.new(board_terms), once = Register.new(board_terms)
  again.on("2000-01-01", :amend(:minimum_size(60)))
  again.on("2000-01-01", :add("101", 200, "Ada"))
  again.on("2000-01-01", :enroll("101", "A1", none))
  again.on("2000-01-01", :notice("101", :whole))
  again.on("2005-01-01", :amend(:minimum_size(40)))
  again.on("2010-01-01", :enroll("101", "A2", none))
  once.on("2010-01-01", :add("101", 200, "Ada"))
  once.on("2010-01-01", :enroll("101", "A2", none))
  expect again.compare(once, "101") == (true, true)
}

test "open land compares by its report date too, which starts as the day it was added" {
  var early = Register.new(board_terms), late = Register.new(board_terms)
  early.on("2020-01-01", :add("wood", 100, "Ada"))
  late.on("2021-01-01", :add("wood", 100, "Ada"))
  expect early.compare(late, "wood") == (false, false)
  early.on("2022-01-01", :report("wood", :farmed))
  late.on("2022-01-01", :report("wood", :farmed))
  expect early.compare(late, "wood") == (true, true)
}

test "a parcel with equal land has changed if its owner or its breach is another" {
  day = "2014-01-01"
  var register = two_farms()
  register.on(day, :report("north", :idle))
  kept = register
  register.on(day, :sell("south", "Bo"))
  register.on(day, :resolve("north", :farming, none))
  register.on(day, :report("north", :idle))
  expect register.compare(kept, each("north", "south")) == (false, true)
}
