// What a strip takes with it to a neighbor.
import server/scenarios
import /src/helpers { board_terms_text }
import /src/main { mistake, printed, run_tool }

const neighbors = board_terms_text + """
  2024-01-01 add 101: 200 acres owned by Ada Reyes
  2024-01-01 enroll 101 as A1
  2024-02-01 add 205: 100 acres owned by Bo Lind
  2024-02-01 enroll 205 as A2

  """

test "a small strip moves to a neighbor with no breach" with scenarios {
  input = neighbors + "2024-05-01 move 101 to 205: 3 acres"
  expected = """
    Standing on 2024-06-01

    Parcel 101 (Ada Reyes): 197 acres, 197 protected, 5 house sites left
      A1  197 acres  5 sites  renews yearly; notice now would end it on 2034-01-01
      Next farming report due by 2025-01-01

    Parcel 205 (Bo Lind): 103 acres, 103 protected, 2 house sites left
      A1    3 acres  0 sites  renews yearly; notice now would end it on 2034-01-01
      A2  100 acres  2 sites  renews yearly; notice now would end it on 2034-02-01
      Next farming report due by 2025-01-01

    2 parcels: 300 acres, 300 protected, 7 house sites left
    Needing attention: 0

    """
  expect run_tool("--on 2024-06-01", input) == printed(expected)
}

test "a move can name its portion and its house sites" with scenarios {
  input = neighbors + """
    2024-03-01 notice 101: 80 acres
    2024-05-01 move 101 to 205: 2.5 acres of A1/2034 with 1 site
    """
  expected = """
    Standing on 2024-06-01

    Parcel 101 (Ada Reyes): 197.5 acres, 197.5 protected, 4 house sites left
      A1        120 acres  3 sites  renews yearly; notice now would end it on 2034-01-01
      A1/2034  77.5 acres  1 site   protection ends on 2034-01-01
      Next farming report due by 2025-01-01

    Parcel 205 (Bo Lind): 102.5 acres, 102.5 protected, 3 house sites left
      A1/2034  2.5 acres  1 site   protection ends on 2034-01-01
      A2       100 acres  2 sites  renews yearly; notice now would end it on 2034-02-01
      Next farming report due by 2025-01-01

    2 parcels: 300 acres, 300 protected, 7 house sites left
    Needing attention: 0

    """
  expect run_tool("--on 2024-06-01", input) == printed(expected)
}

test "a strip wins a tie for a site, and joins its portion under the older report" with scenarios {
  input = board_terms_text + """
    2024-01-01 add 101: 200 acres owned by Ada Reyes
    2024-01-01 enroll 101 as A1
    2024-02-01 divide 101: 102 gets 120 acres, 103 gets 80 acres
    2024-04-01 report 103 farmed
    2024-05-01 move 102 to 103: 20 acres
    """
  expected = """
    Standing on 2024-06-01

    Parcel 102 (Ada Reyes): 100 acres, 100 protected, 2 house sites left
      A1  100 acres  2 sites  renews yearly; notice now would end it on 2034-01-01
      Next farming report due by 2025-01-01

    Parcel 103 (Ada Reyes): 100 acres, 100 protected, 3 house sites left
      A1  100 acres  3 sites  renews yearly; notice now would end it on 2034-01-01
      Next farming report due by 2025-01-01

    2 parcels: 200 acres, 200 protected, 5 house sites left
    Needing attention: 0

    """
  expect run_tool("--on 2024-06-01", input) == printed(expected)
}

test "a move takes open or protected land, and leaves a breach behind" with scenarios {
  input = board_terms_text + """
    2024-01-01 add 101: 200 acres owned by Ada Reyes
    2024-01-01 enroll 101 as A1: 195 acres
    2024-02-01 add 205: 100 acres owned by Bo Lind
    2024-02-01 enroll 205 as A2
    2024-04-01 report 101 idle
    2024-05-01 move 101 to 205: 5 acres of open
    2024-05-01 move 101 to 205: 1 acre
    """
  expected = """
    Standing on 2024-06-01

    Parcel 101 (Ada Reyes): 194 acres, 194 protected, 4 house sites left
      A1  194 acres  4 sites  renews yearly; notice now would end it on 2034-01-01
      Next farming report due by 2025-04-01
      BREACH (farming): a report on 2024-04-01 said that 101 wasn't being farmed

    Parcel 205 (Bo Lind): 106 acres, 101 protected, 2 house sites left
      A1       1 acre  0 sites  renews yearly; notice now would end it on 2034-01-01
      A2    100 acres  2 sites  renews yearly; notice now would end it on 2034-02-01
      open    5 acres  0 sites  not enrolled
      Next farming report due by 2025-02-01

    2 parcels: 300 acres, 295 protected, 6 house sites left
    Needing attention: 1

    """
  expect run_tool("--on 2024-06-01", input) == printed(expected)
}

test "a move that's undone leaves the standing as it was" with scenarios {
  input = board_terms_text + """
    2024-01-01 add 101: 200 acres owned by Ada
    2024-01-01 enroll 101 as A1
    2024-01-01 add 205: 100 acres owned by Bo
    2024-05-01 move 101 to 205: 40 acres
    2024-05-02 move 205 to 101: 40 acres of A1
    """
  expected = """
    Standing on 2024-06-01

    Parcel 101 (Ada): 200 acres, 200 protected, 5 house sites left
      A1  200 acres  5 sites  renews yearly; notice now would end it on 2034-01-01
      Next farming report due by 2025-01-01

    Parcel 205 (Bo): 100 acres, 0 protected, 0 house sites left
      open  100 acres  0 sites  not enrolled

    2 parcels: 300 acres, 200 protected, 5 house sites left
    Needing attention: 0

    """
  expect run_tool("--on 2024-06-01", input) == printed(expected)
}

test "a move that can't be made is a mistake on its line" with scenarios {
  (words, reason) = each(
    ("101 to 205: 200 acres", "a move can't take the whole parcel, so enter a sale or a merger"),
    ("101 to 101: 3 acres", "parcel 101 is named twice"),
    ("101 to 205: 3 acres with 6 sites", "portion A1 has only 5 house sites to give"),
  )
  input = neighbors + "2024-05-01 move {words}"
  expect run_tool("--on 2024-06-01", input) == mistake(10, reason)
}
