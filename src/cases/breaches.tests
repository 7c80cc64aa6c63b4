// How a breach arises, follows the land and is resolved.
import server/scenarios
import /src/helpers { board_terms_text }
import /src/main { mistake, printed, run_tool }

test "a house or idle land is a breach only until the day that protection ends" with scenarios {
  input = board_terms_text + """
    2010-01-01 add 101: 30 acres owned by Ada
    2010-01-01 enroll 101 as A1
    2010-01-01 add 205: 5 acres owned by Bo
    2010-02-01 notice 101
    2019-12-31 permit 101
    2020-01-01 permit 101
    2020-01-01 report 101 idle
    2020-01-01 permit 205
    """
  expected = """
    Standing on 2020-01-01

    Parcel 101 (Ada): 30 acres, 0 protected, 0 house sites left
      A1/2020  30 acres  0 sites  protection ended on 2020-01-01
      BREACH (house): a house was permitted on 101 on 2019-12-31 with no site left on A1/2020

    Parcel 205 (Bo): 5 acres, 0 protected, 0 house sites left
      open  5 acres  0 sites  not enrolled

    2 parcels: 35 acres, 0 protected, 0 house sites left
    Needing attention: 1

    """
  expect run_tool("--on 2020-01-01", input) == printed(expected)
}

test "a house breach names its portion, as it was when the permit was recorded" with scenarios {
  input = board_terms_text + """
    2024-01-01 add 101: 60 acres owned by Ada
    2024-01-01 enroll 101 as A1
    2024-02-01 notice 101: 30 acres
    2024-05-01 permit 101 on A1
    2024-12-01 notice 101
    """
  expected = """
    Standing on 2024-12-15

    Parcel 101 (Ada): 60 acres, 60 protected, 1 house site left
      A1/2034  30 acres  1 site   protection ends on 2034-01-01
      A1/2035  30 acres  0 sites  protection ends on 2035-01-01
      Next farming report due by 2025-01-01
      BREACH (house): a house was permitted on 101 on 2024-05-01 with no site left on A1

    1 parcel: 60 acres, 60 protected, 1 house site left
    Needing attention: 1

    """
  expect run_tool("--on 2024-12-15", input) == printed(expected)
}

test "a piece with only open land inherits no breach, and so can't bring one back" with scenarios {
  input = board_terms_text + """
    2010-01-01 add 101: 201 acres owned by Ada
    2010-01-01 enroll 101 as A1: 200 acres
    2010-02-01 notice 101: 80 acres of A1
    2024-02-01 report 101 idle
    2024-03-01 divide 101: 101 gets 120 acres of A1, 102 gets 0.5 acres of open, 103 gets 0.5 acres of open, 104 gets 80 acres of A1/2020
    2024-04-01 resolve 101 farming
    2024-05-01 merge 101 102 into 101
    """
  expected = """
    Standing on 2024-06-01

    Parcel 101 (Ada): 120.5 acres, 120 protected, 3 house sites left
      A1    120 acres  3 sites  renews yearly; notice now would end it on 2034-01-01
      open  0.5 acres  0 sites  not enrolled
      Next farming report due by 2025-02-01

    Parcel 103 (Ada): 0.5 acres, 0 protected, 0 house sites left
      open  0.5 acres  0 sites  not enrolled

    Parcel 104 (Ada): 80 acres, 0 protected, 0 house sites left
      A1/2020  80 acres  0 sites  protection ended on 2020-01-01
      BREACH (farming): a report on 2024-02-01 said that 101 wasn't being farmed

    3 parcels: 201 acres, 120 protected, 3 house sites left
    Needing attention: 1

    """
  expect run_tool("--on 2024-06-01", input) == printed(expected)
}

test "a breach goes with the last of a parcel's enrolled land" with scenarios {
  input = board_terms_text + """
    2024-01-01 add 101: 201 acres owned by Ada
    2024-01-01 enroll 101 as A1: 200 acres
    2024-01-01 add 205: 1 acre owned by Bo
    2024-04-01 report 101 idle
    2024-05-01 move 101 to 205: 200 acres of A1
    """
  expected = """
    Standing on 2024-06-01

    Parcel 101 (Ada): 1 acre, 0 protected, 0 house sites left
      open  1 acre  0 sites  not enrolled

    Parcel 205 (Bo): 201 acres, 200 protected, 5 house sites left
      A1    200 acres  5 sites  renews yearly; notice now would end it on 2034-01-01
      open     1 acre  0 sites  not enrolled
      Next farming report due by 2025-04-01
      BREACH (farming): a report on 2024-04-01 said that 101 wasn't being farmed

    2 parcels: 202 acres, 200 protected, 5 house sites left
    Needing attention: 1

    """
  expect run_tool("--on 2024-06-01", input) == printed(expected)
}

test "only the last protected strip, and the last enrolled one, pass a breach on" with scenarios {
  input = board_terms_text + """
    2010-01-01 add 101: 201 acres owned by Ada
    2010-01-01 enroll 101 as A1: 200 acres
    2010-02-01 notice 101: 80 acres of A1
    2024-01-01 add 205: 1 acre owned by Bo
    2024-01-01 add 301: 1 acre owned by Cy
    2024-01-01 add 401: 1 acre owned by Di
    2024-04-01 report 101 idle
    2024-05-01 move 101 to 205: 120 acres of A1
    2024-05-02 move 101 to 301: 3 acres of A1/2020
    2024-05-03 move 101 to 401: 77 acres of A1/2020
    """
  expected = """
    Standing on 2024-06-01

    Parcel 101 (Ada): 1 acre, 0 protected, 0 house sites left
      open  1 acre  0 sites  not enrolled

    Parcel 205 (Bo): 121 acres, 120 protected, 3 house sites left
      A1    120 acres  3 sites  renews yearly; notice now would end it on 2034-01-01
      open     1 acre  0 sites  not enrolled
      Next farming report due by 2025-04-01
      BREACH (farming): a report on 2024-04-01 said that 101 wasn't being farmed

    Parcel 301 (Cy): 4 acres, 0 protected, 0 house sites left
      A1/2020  3 acres  0 sites  protection ended on 2020-01-01
      open      1 acre  0 sites  not enrolled

    Parcel 401 (Di): 78 acres, 0 protected, 0 house sites left
      A1/2020  77 acres  0 sites  protection ended on 2020-01-01
      open       1 acre  0 sites  not enrolled
      BREACH (farming): a report on 2024-04-01 said that 101 wasn't being farmed

    4 parcels: 204 acres, 120 protected, 3 house sites left
    Needing attention: 2

    """
  expect run_tool("--on 2024-06-01", input) == printed(expected)
}

test "a resolve with no date closes every breach of its kind, and no other" with scenarios {
  input = board_terms_text + """
    2024-01-01 add 101: 40 acres owned by Ada
    2024-01-01 enroll 101 as A1
    2024-02-01 permit 101
    2024-03-01 permit 101
    2024-04-01 permit 101
    2024-04-01 report 101 idle
    2024-05-01 resolve 101 house
    """
  expected = """
    Standing on 2024-06-01

    Parcel 101 (Ada): 40 acres, 40 protected, 0 house sites left
      A1  40 acres  0 sites  renews yearly; notice now would end it on 2034-01-01
      Next farming report due by 2025-04-01
      BREACH (farming): a report on 2024-04-01 said that 101 wasn't being farmed

    1 parcel: 40 acres, 40 protected, 0 house sites left
    Needing attention: 1

    """
  expect run_tool("--on 2024-06-01", input) == printed(expected)
}

const two_houses = board_terms_text + """
  2024-01-01 add 101: 30 acres owned by Ada
  2024-01-01 enroll 101 as A1
  2024-01-01 add 205: 30 acres owned by Ada
  2024-01-01 enroll 205 as A2
  2024-02-01 permit 101
  2024-02-01 report 101 idle
  2024-03-01 permit 205
  2024-04-01 merge 101 205 into 206
  2024-05-01 resolve 206 house of 2024-02-01

  """

test "a resolve with a date settles one house, and leaves another's breach open" with scenarios {
  expected = """
    Standing on 2024-06-01

    Parcel 206 (Ada): 60 acres, 60 protected, 0 house sites left
      A1  30 acres  0 sites  renews yearly; notice now would end it on 2034-01-01
      A2  30 acres  0 sites  renews yearly; notice now would end it on 2034-01-01
      Next farming report due by 2025-01-01
      BREACH (farming): a report on 2024-02-01 said that 101 wasn't being farmed
      BREACH (house): a house was permitted on 205 on 2024-03-01 with no site left on A2

    1 parcel: 60 acres, 60 protected, 0 house sites left
    Needing attention: 1

    """
  expect run_tool("--on 2024-06-01", two_houses) == printed(expected)
}

test "a resolve whose date is bad, or fits no open breach, is a mistake on its line"
    with scenarios {
  (words, reason) = each(
    ("farming of 2024-03-01", "the parcel has no open farming breach of 2024-03-01"),
    ("house of 2024-02-01", "the parcel has no open house breach of 2024-02-01"),
    ("house of 2024-02-30", "2024-02-30 isn't a date such as 2027-01-31"),
  )
  input = two_houses + "2024-05-01 resolve 206 {words}"
  expect run_tool("--on 2024-06-01", input) == mistake(15, reason)
}
