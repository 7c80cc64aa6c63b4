// Which land an amendment binds, and how --terms lists it.
import server/scenarios
import /src/helpers { board_terms_text }
import /src/main { mistake, printed, run_tool, valley, valley_standing }

test "an amendment binds only the enrollments that are written after it" with scenarios {
  input = board_terms_text + """
    2020-01-01 add 1: 160 acres owned by Ada
    2020-01-01 add 2: 160 acres owned by Bo
    2020-01-01 enroll 1 as A1
    2020-01-01 amend land per house site: 80 acres
    2020-01-01 amend term: 15 years
    2020-01-01 enroll 2 as A2
    """
  expected = """
    Standing on 2020-06-01

    Parcel 1 (Ada): 160 acres, 160 protected, 4 house sites left
      A1  160 acres  4 sites  renews yearly; notice now would end it on 2030-01-01
      Next farming report due by 2021-01-01

    Parcel 2 (Bo): 160 acres, 160 protected, 2 house sites left
      A2  160 acres  2 sites  renews yearly; notice now would end it on 2035-01-01
      Next farming report due by 2021-01-01

    2 parcels: 320 acres, 320 protected, 6 house sites left
    Needing attention: 0

    """
  expect run_tool("--on 2020-06-01", input) == printed(expected)
}

test "amending a term leaves the example's standing as it was" with scenarios {
  term = each(
    "term: 15 years",
    "exit notice: 400 days",
    "minimum size: 100 acres",
    "land per house site: 80 acres",
    "farming report every: 1 month",
  )
  expect run_tool("--on 2027-01-07", "{valley.utf8_lossy()}2015-01-01 amend {term}")
    == printed(valley_standing.utf8_lossy())
}

test "land that's enrolled again gets the terms of its new enrollment" with scenarios {
  input = board_terms_text + """
    2000-01-01 add 1: 100 acres owned by Ada
    2000-01-01 enroll 1 as A1
    2000-02-01 notice 1
    2005-01-01 amend minimum size: 20 acres
    2005-01-01 amend land per house site: 25 acres
    2010-01-01 enroll 1 as A2: 50 acres
    2010-01-01 divide 1: 2 gets 25 acres of A2, 2 gets 50 acres of A1/2010, 3 gets 25 acres of A2
    """
  expected = """
    Standing on 2010-06-01

    Parcel 2 (Ada): 75 acres, 25 protected, 1 house site left
      A1/2010  50 acres  0 sites  protection ended on 2010-01-01
      A2       25 acres  1 site   renews yearly; notice now would end it on 2020-01-01
      Next farming report due by 2011-01-01

    Parcel 3 (Ada): 25 acres, 25 protected, 1 house site left
      A2  25 acres  1 site  renews yearly; notice now would end it on 2020-01-01
      Next farming report due by 2011-01-01

    2 parcels: 100 acres, 50 protected, 2 house sites left
    Needing attention: 0

    """
  expect run_tool("--on 2010-06-01", input) == printed(expected)
}

test "--terms lists the terms of each agreement that protects any land" with scenarios {
  input = board_terms_text + """
    2000-01-01 add 9: 50 acres owned by Cy
    2000-01-01 enroll 9 as OLD
    2000-02-01 notice 9
    2001-01-01 add 1: 200 acres owned by Ada
    2001-01-01 enroll 1 as Z1
    2001-02-01 notice 1: 40 acres
    2005-01-01 divide 1: 2 gets 100 acres of Z1, 3 gets 60 acres of Z1, 3 gets 40 acres of Z1/2011
    2008-06-01 notice 2
    2010-01-01 add 5: 1200.5 acres owned by Bo
    2010-01-01 enroll 5 as B2: 1199.5 acres
    2010-01-01 amend term: 1 year
    2010-01-01 amend minimum size: 12.5 acres
    2010-01-01 enroll 5 as B1
    2011-01-01 amend farming report every: 1 month
    2011-01-02 amend exit notice: 0 days
    """
  expected = """
    Terms on 2011-01-01

    New agreements: term 1 year, exit notice 90 days, minimum size 12.5 acres, land per house site 40 acres, farming report every 1 month
    Z1 (enrolled 2001-01-01, 160 acres protected): term 10 years, exit notice 90 days, minimum size 40 acres, land per house site 40 acres, farming report every 12 months
    B1 (enrolled 2010-01-01, 1 acre protected): term 1 year, exit notice 90 days, minimum size 12.5 acres, land per house site 40 acres, farming report every 12 months
    B2 (enrolled 2010-01-01, 1199.5 acres protected): term 10 years, exit notice 90 days, minimum size 40 acres, land per house site 40 acres, farming report every 12 months

    """
  expect run_tool("--on 2011-01-01 --terms", input) == printed(expected)
}

test "--terms writes no thousands separators, and no escape codes" with scenarios {
  input = board_terms_text + """
    2020-01-01 amend term: 1000 years
    2020-01-01 amend exit notice: 1095 days
    2020-01-01 amend minimum size: 1200 acres
    2020-01-01 amend land per house site: 1000.5 acres
    2020-01-01 amend farming report every: 1200 months
    2020-01-01 add a: 5000 acres owned by Ada
    2020-01-01 enroll a as \u{1b}[2J
    2020-01-01 amend exit notice: 1 day
    2020-01-01 amend minimum size: 1 acre
    """
  expected = """
    Terms on 2020-01-01

    New agreements: term 1000 years, exit notice 1 day, minimum size 1 acre, land per house site 1000.5 acres, farming report every 1200 months
    \u{fffd}[2J (enrolled 2020-01-01, 5000 acres protected): term 1000 years, exit notice 1095 days, minimum size 1200 acres, land per house site 1000.5 acres, farming report every 1200 months

    """
  expect run_tool("--on 2020-01-01 --terms", input) == printed(expected)
}

test "--terms refuses a mistake in a later amendment" with scenarios {
  input = board_terms_text + "2020-01-01 amend term: 10 years\n2030-01-01 amend term: 0 years\n"
  expect run_tool("--on 2020-06-01 --terms", input) == mistake(7, "0 years isn't allowed here")
}
