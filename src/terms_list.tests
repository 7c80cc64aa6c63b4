import ./helpers { board_terms, date, board_terms_text }

const county = board_terms_text + """
  2010-01-01 add north: 160 acres owned by Ada
  2010-01-01 enroll north as Z
  2010-06-01 notice north: 40 acres
  2011-01-01 divide north: a gets 70 acres of Z, b gets 50 acres of Z, b gets 40 acres of Z/2020
  2012-01-01 add south: 100 acres owned by Bo
  2012-01-01 enroll south as A9: 10 acres
  2012-01-01 amend minimum size: 5 acres
  2012-01-01 enroll south as A10: 20 acres of open
  2012-06-01 notice south
  """

fn list_on(day: Str) -> TermsList { of_history(history.parse(county), date(day)) }

fn acres_on(day: Str) -> List<(Text, Acres)> {
  list_on(day).agreements.map(listed => (listed.agreement.name, listed.protected_acres))
}

test "an agreement is listed with all that it protects, until the last of that ends" {
  expect acres_on("2009-12-31") == []
  expect acres_on("2019-12-31") == [("Z", 160), ("A10", 20), ("A9", 10)]
  expect acres_on("2020-01-01") == [("Z", 120), ("A10", 20), ("A9", 10)]
  expect acres_on("2022-01-01") == [("Z", 120)]
}

test "an amendment counts from its own place in its own day" {
  amended = Terms { ..board_terms, minimum_size: 5 }
  expect list_on("2011-12-31").new_agreements == board_terms
  found = list_on("2012-01-01")
  expect found.new_agreements == amended
  expect found.agreements.map(listed => listed.agreement.terms)
    == [board_terms, amended, board_terms]
}

test "an entry after the day is still checked" {
  mistaken = history.parse("{county}\n2040-01-01 sell east to Cy")
  expect of_history(mistaken, date("2020-01-01")) fails Mistake { line: 15, .. }
}

test "a register has no list of terms before its last entry" {
  var register = Register.new(board_terms)
  register.record(history.parse(county).lines[0].entry)
  expect of_register(register, date("2009-12-31")) fails :out_of_order(_)
}
