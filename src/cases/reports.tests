// When the next farming report is due.
import server/scenarios
import /src/helpers { board_terms_text }
import /src/main { leaving_farm, printed, run_tool }

test "a report is asked for only if it's due before protection ends" with scenarios {
  input = leaving_farm + """
    2000-03-01 divide 1: 2 gets 200 acres, 3 gets 200 acres
    2000-12-31 report 2 farmed
    2001-01-01 report 3 farmed
    """
  expected = """
    Standing on 2001-07-01

    Parcel 2 (Ada): 200 acres, 200 protected, 5 house sites left
      A/2002  200 acres  5 sites  protection ends on 2002-01-01
      Next farming report due by 2001-12-31

    Parcel 3 (Ada): 200 acres, 200 protected, 5 house sites left
      A/2002  200 acres  5 sites  protection ends on 2002-01-01

    2 parcels: 400 acres, 400 protected, 10 house sites left
    Needing attention: 0

    """
  expect run_tool("--on 2001-07-01", input) == printed(expected)
}

test "a portion that needs no report doesn't hide the next one's" with scenarios {
  input = leaving_farm + """
    2001-06-01 report 1 farmed
    2001-09-01 add 2: 400 acres owned by Ada
    2001-09-01 enroll 2 as B
    2001-09-15 merge 1 2 into 3
    """
  expected = """
    Standing on 2001-10-01

    Parcel 3 (Ada): 800 acres, 800 protected, 20 house sites left
      A/2002  400 acres  10 sites  protection ends on 2002-01-01
      B       400 acres  10 sites  renews yearly; notice now would end it on 2003-09-01
      Next farming report due by 2002-09-01

    1 parcel: 800 acres, 800 protected, 20 house sites left
    Needing attention: 0

    """
  expect run_tool("--on 2001-10-01", input) == printed(expected)
}

test "each portion's report falls due by its own agreement's period" with scenarios {
  input = board_terms_text + """
    2020-01-01 add 1: 80 acres owned by Ada
    2020-01-01 enroll 1 as A1
    2020-01-01 add 4: 80 acres owned by Bo
    2020-01-01 enroll 4 as B1
    2020-02-01 amend farming report every: 6 months
    2020-03-01 add 2: 80 acres owned by Ada
    2020-03-01 enroll 2 as A2
    2020-04-01 merge 1 2 into 3
    """
  expected = """
    Standing on 2020-10-01

    Parcel 3 (Ada): 160 acres, 160 protected, 4 house sites left
      A1  80 acres  2 sites  renews yearly; notice now would end it on 2030-01-01
      A2  80 acres  2 sites  renews yearly; notice now would end it on 2030-03-01
      OVERDUE: a farming report was due by 2020-09-01

    Parcel 4 (Bo): 80 acres, 80 protected, 2 house sites left
      B1  80 acres  2 sites  renews yearly; notice now would end it on 2030-01-01
      Next farming report due by 2021-01-01

    2 parcels: 240 acres, 240 protected, 6 house sites left
    Needing attention: 1

    """
  expect run_tool("--on 2020-10-01", input) == printed(expected)
}
