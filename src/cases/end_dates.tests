// When an agreement's protection ends.
import server/scenarios
import /src/helpers { board_terms_text }
import /src/main { mistake, printed, run_tool }

test "a notice that's a day late adds a year, which a sale doesn't take back" with scenarios {
  input = board_terms_text + """
    2024-01-01 add 101: 80 acres owned by Ada
    2024-01-01 enroll 101 as A1
    2024-01-01 add 205: 80 acres owned by Bo
    2024-01-01 enroll 205 as A2
    2024-10-03 notice 101
    2024-10-04 notice 205
    2024-10-15 sell 205 to Cy
    """
  expected = """
    Standing on 2024-11-01

    Parcel 101 (Ada): 80 acres, 80 protected, 2 house sites left
      A1/2034  80 acres  2 sites  protection ends on 2034-01-01
      Next farming report due by 2025-01-01

    Parcel 205 (Cy): 80 acres, 80 protected, 2 house sites left
      A2/2035  80 acres  2 sites  protection ends on 2035-01-01
      Next farming report due by 2025-01-01

    2 parcels: 160 acres, 160 protected, 4 house sites left
    Needing attention: 0

    """
  expect run_tool("--on 2024-11-01", input) == printed(expected)
}

test "an agreement from a leap day ends on February 28 in a common year" with scenarios {
  input = board_terms_text + """
    2020-02-29 add 101: 80 acres owned by Ada
    2020-02-29 enroll 101 as A1
    2020-03-01 notice 101: 40 acres
    2022-05-01 report 101 farmed
    """
  expected = """
    Standing on 2022-06-01

    Parcel 101 (Ada): 80 acres, 80 protected, 2 house sites left
      A1       40 acres  1 site  renews yearly; notice now would end it on 2032-02-29
      A1/2030  40 acres  1 site  protection ends on 2030-02-28
      Next farming report due by 2023-05-01

    1 parcel: 80 acres, 80 protected, 2 house sites left
    Needing attention: 0

    """
  expect run_tool("--on 2022-06-01", input) == printed(expected)
}

test "one notice ends each portion by its own agreement's terms" with scenarios {
  input = board_terms_text + """
    2010-01-01 add 1: 200 acres owned by Ada
    2010-01-01 enroll 1 as A1: 120 acres
    2015-01-01 amend term: 3 years
    2015-01-01 amend exit notice: 30 days
    2016-01-01 enroll 1 as A2
    2017-01-01 amend term: 20 years
    2020-11-15 notice 1
    2020-11-15 report 1 farmed
    """
  expected = """
    Standing on 2021-01-01

    Parcel 1 (Ada): 200 acres, 200 protected, 5 house sites left
      A1/2031  120 acres  3 sites  protection ends on 2031-01-01
      A2/2023   80 acres  2 sites  protection ends on 2023-01-01
      Next farming report due by 2021-11-15

    1 parcel: 200 acres, 200 protected, 5 house sites left
    Needing attention: 0

    """
  expect run_tool("--on 2021-01-01", input) == printed(expected)
}

test "land stays protected when the calendar has no room for an end date" with scenarios {
  input = board_terms_text + """
    9999-01-01 add a: 40 acres owned by Ada
    9999-01-01 enroll a as A1

    """
  expected = """
    Standing on 9999-12-31

    Parcel a (Ada): 40 acres, 40 protected, 1 house site left
      A1  40 acres  1 site  renews yearly

    1 parcel: 40 acres, 40 protected, 1 house site left
    Needing attention: 0

    """
  expect run_tool("--on 9999-12-31", input) == printed(expected)
  expect run_tool("--on 9999-12-31", input + "9999-12-31 notice a")
    == mistake(8, "the agreement would end after the year 9999")
}
