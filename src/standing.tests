import ./helpers { date, board_terms_text }

const farm = """
  2010-01-01 add north: 160 acres owned by Ada
  2010-01-01 enroll north as A1
  2020-06-01 notice north: 40 acres
  2029-03-01 report north farmed
  2031-01-01 sell north to Bo
  """

fn north_on(day: Str) -> ParcelStanding {
  of_history(history.parse(board_terms_text + farm), date(day)).parcels[0]
}

test "a portion and its house sites drop out on its end date" {
  before = north_on("2029-12-31")
  expect before.protected_acres == 160 and before.sites_left == 4
  expect before.portions.map(portion => portion.protection)
    == [:renewing(date("2040-01-01")), :ends(date("2030-01-01"))]

  after = north_on("2030-01-01")
  expect after.acres == 160 and after.protected_acres == 120 and after.sites_left == 3
  expect after.portions[1] == PortionStanding {
    label: "A1/2030",
    acres: 40,
    sites_left: 0,
    protection: :ended(date("2030-01-01")),
  }
}

test "a report is overdue from the day after it's due" {
  expect north_on("2030-03-01").report == :due(date("2030-03-01"))
  expect north_on("2030-03-02").report == :overdue(date("2030-03-01"))
  expect north_on("2030-03-02").needs_attention() and not north_on("2030-03-01").needs_attention()
}

test "an entry counts from its own day, but is checked even before it" {
  expect north_on("2030-12-31").owner == "Ada" and north_on("2031-01-01").owner == "Bo"
  mistaken = history.parse("{board_terms_text}{farm}\n2040-01-01 sell south to Cy")
  expect of_history(mistaken, date("2020-01-01")) fails Mistake {
    line: 11,
    message: "there's no parcel south on that date",
  }
}

test "a register has no standing before its last entry" {
  var register = Register.new(history.parse(board_terms_text).terms)
  register.record(history.parse(board_terms_text + farm).lines[0].entry)
  expect of_register(register, date("2009-12-31")) fails :out_of_order(_)
}
