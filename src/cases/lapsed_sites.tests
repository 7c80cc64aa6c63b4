// House sites that have lapsed with their land's protection.
import server/scenarios
import /src/helpers { board_terms_text }
import /src/main { leaving_farm, mistake, printed, run_tool }

test "a deed isn't refused over house sites that have lapsed" with scenarios {
  input = leaving_farm + """
    2005-01-01 divide 1: 2 gets 200 acres with 0 sites, 3 gets 200 acres
    2006-01-01 divide 3: 4 gets 100 acres with 10 sites, 5 gets 100 acres
    2006-01-01 sell 5 to Trust #2, Lind
    """
  expected = """
    Standing on 2007-01-01

    Parcel 2 (Ada): 200 acres, 0 protected, 0 house sites left
      A/2002  200 acres  0 sites  protection ended on 2002-01-01

    Parcel 4 (Ada): 100 acres, 0 protected, 0 house sites left
      A/2002  100 acres  0 sites  protection ended on 2002-01-01

    Parcel 5 (Trust #2, Lind): 100 acres, 0 protected, 0 house sites left
      A/2002  100 acres  0 sites  protection ended on 2002-01-01

    3 parcels: 400 acres, 0 protected, 0 house sites left
    Needing attention: 0

    """
  expect run_tool("--on 2007-01-01", input) == printed(expected)
}

test "a deed's count of house sites is ignored from the day that protection ends" with scenarios {
  count = each("11", "99999999999999999999")
  deed = "divide 1: 2 gets 200 acres with {count} sites, 3 gets 200 acres"
  expected = """
    Standing on 2002-01-01

    Parcel 2 (Ada): 200 acres, 0 protected, 0 house sites left
      A/2002  200 acres  0 sites  protection ended on 2002-01-01

    Parcel 3 (Ada): 200 acres, 0 protected, 0 house sites left
      A/2002  200 acres  0 sites  protection ended on 2002-01-01

    2 parcels: 400 acres, 0 protected, 0 house sites left
    Needing attention: 0

    """
  expect run_tool("--on 2002-01-01", "{leaving_farm}2002-01-01 {deed}") == printed(expected)
  expect run_tool("--on 2002-01-01", "{leaving_farm}2001-12-31 {deed}")
    == mistake(9, "portion A/2002 has only 10 house sites to give")
}

test "a move isn't refused over house sites that have lapsed" with scenarios {
  input = board_terms_text + """
    2010-01-01 add 101: 200 acres owned by Ada Reyes
    2010-01-01 enroll 101 as A1
    2010-03-01 notice 101
    2024-02-01 add 205: 100 acres owned by Bo Lind
    2024-02-01 enroll 205 as A2
    2024-05-01 move 101 to 205: 3 acres with 9 sites
    """
  expected = """
    Standing on 2024-06-01

    Parcel 101 (Ada Reyes): 197 acres, 0 protected, 0 house sites left
      A1/2020  197 acres  0 sites  protection ended on 2020-01-01

    Parcel 205 (Bo Lind): 103 acres, 100 protected, 2 house sites left
      A1/2020    3 acres  0 sites  protection ended on 2020-01-01
      A2       100 acres  2 sites  renews yearly; notice now would end it on 2034-02-01
      Next farming report due by 2025-02-01

    2 parcels: 300 acres, 100 protected, 2 house sites left
    Needing attention: 0

    """
  expect run_tool("--on 2024-06-01", input) == printed(expected)
}
