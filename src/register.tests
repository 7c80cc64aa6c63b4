import ./helpers { board_terms, date, portions_of }

fn Register.on(edit self, day: Str, event: Event) { @record(Entry { date: date(day), event }) }

fn Register.portions(self, name: Str) -> Text { portions_of(@parcels[name].land) }

fn two_farms() -> Register {
  var register = Register.new(board_terms)
  register.on("2010-01-01", :add("north", 160, "Ada"))
  register.on("2010-01-01", :enroll("north", "A1", none))
  register.on("2012-07-01", :add("south", 90, "Ada"))
  register.on("2012-07-01", :enroll("south", "A2", none))
  register
}

test "a buyer takes the land with its agreement and its end date" {
  var register = two_farms()
  register.on("2020-06-01", :notice("north", :whole))
  register.on("2021-01-01", :sell("north", "Bo"))
  register.on("2021-01-01", :sell("south", "Cy"))
  expect register.parcels["north"].owner == "Bo"
  expect register.portions("north") == "A1/2030 160 4" and register.portions("south") == "A2 90 2"
}

test "an entry that doesn't fit the register is refused" {
  var register = two_farms()
  expect register.on("2012-06-30", :sell("north", "Bo")) fails :out_of_order(_)
  expect register.on("2013-01-01", :sell("east", "Bo")) fails :unknown_parcel("east")
  expect register.on("2013-01-01", :add("north", 1, "Bo")) fails :parcel_exists("north")
  expect register.on("2013-01-01", :add("east", max_acres, "Bo")) fails :too_much_land
  expect register == two_farms()
}

test "an agreement's name can't be mistaken for another portion's" {
  var register = two_farms()
  register.on("2013-01-01", :add("east", 50, "Bo"))
  expect register.on("2013-01-01", :enroll("east", "A1", none)) fails :agreement_exists("A1")
  expect register.on(
    "2013-01-01",
    :enroll("east", each("open", "A1/2030"), none),
  ) fails :bad_agreement_name
}
