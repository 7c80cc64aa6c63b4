// Which divisions and moves leave a parcel too small.
import server/scenarios
import /src/helpers { board_terms_text }
import /src/main { printed, run_tool }

test "a piece is held to the largest minimum among its own agreements" with scenarios {
  input = board_terms_text + """
    2020-01-01 add 1: 200 acres owned by Ada
    2020-01-01 enroll 1 as A1: 160 acres
    2020-02-01 amend minimum size: 60 acres
    2020-03-01 enroll 1 as A2
    2020-04-01 divide 1: 2 gets 45 acres of A1, 3 gets 45 acres of A1, 3 gets 10 acres of A2, 4 gets 40 acres of A1, 4 gets 30 acres of A2, 5 gets 30 acres of A1
    2020-05-01 amend minimum size: 10 acres
    """
  expected = """
    Standing on 2020-06-01

    Parcel 2 (Ada): 45 acres, 45 protected, 1 house site left
      A1  45 acres  1 site  renews yearly; notice now would end it on 2030-01-01
      Next farming report due by 2021-01-01

    Parcel 3 (Ada): 55 acres, 55 protected, 1 house site left
      A1  45 acres  1 site   renews yearly; notice now would end it on 2030-01-01
      A2  10 acres  0 sites  renews yearly; notice now would end it on 2030-03-01
      Next farming report due by 2021-01-01
      BREACH (division): a division on 2020-04-01 left 3 with less than 60 acres protected

    Parcel 4 (Ada): 70 acres, 70 protected, 2 house sites left
      A1  40 acres  1 site  renews yearly; notice now would end it on 2030-01-01
      A2  30 acres  1 site  renews yearly; notice now would end it on 2030-03-01
      Next farming report due by 2021-01-01

    Parcel 5 (Ada): 30 acres, 30 protected, 1 house site left
      A1  30 acres  1 site  renews yearly; notice now would end it on 2030-01-01
      Next farming report due by 2021-01-01
      BREACH (division): a division on 2020-04-01 left 5 with less than 40 acres protected

    4 parcels: 200 acres, 200 protected, 5 house sites left
    Needing attention: 2

    """
  expect run_tool("--on 2020-06-01", input) == printed(expected)
}

test "a move that makes a small house lot is flagged" with scenarios {
  input = board_terms_text + """
    2024-01-01 add 101: 200 acres owned by Ada
    2024-01-01 enroll 101 as A1
    2024-01-01 add 205: 0.1 acres owned by Bo
    2024-01-01 add 301: 5 acres owned by Cy
    2024-05-01 move 101 to 205: 1 acre with 1 site
    2024-05-01 move 101 to 301: 40 acres
    2024-05-02 permit 205 on A1
    """
  expected = """
    Standing on 2024-06-01

    Parcel 101 (Ada): 159 acres, 159 protected, 3 house sites left
      A1  159 acres  3 sites  renews yearly; notice now would end it on 2034-01-01
      Next farming report due by 2025-01-01

    Parcel 205 (Bo): 1.1 acres, 1 protected, 0 house sites left
      A1       1 acre  0 sites  renews yearly; notice now would end it on 2034-01-01
      open  0.1 acres  0 sites  not enrolled
      Next farming report due by 2025-01-01
      BREACH (division): a division on 2024-05-01 left 205 with less than 40 acres protected

    Parcel 301 (Cy): 45 acres, 40 protected, 1 house site left
      A1    40 acres  1 site   renews yearly; notice now would end it on 2034-01-01
      open   5 acres  0 sites  not enrolled
      Next farming report due by 2025-01-01

    3 parcels: 205.1 acres, 200 protected, 4 house sites left
    Needing attention: 1

    """
  expect run_tool("--on 2024-06-01", input) == printed(expected)
}

test "each parcel of a move is held to the minimum size of its own agreements" with scenarios {
  input = board_terms_text + """
    2024-01-01 add 101: 50 acres owned by Ada
    2024-01-01 enroll 101 as A1: 45 acres
    2024-01-01 amend minimum size: 60 acres
    2024-01-01 add 205: 45 acres owned by Bo
    2024-01-01 enroll 205 as A2
    2024-04-01 move 101 to 205: 5 acres of open
    2024-05-01 move 101 to 205: 10 acres
    """
  expected = """
    Standing on 2024-06-01

    Parcel 101 (Ada): 35 acres, 35 protected, 1 house site left
      A1  35 acres  1 site  renews yearly; notice now would end it on 2034-01-01
      Next farming report due by 2025-01-01
      BREACH (division): a division on 2024-05-01 left 101 with less than 40 acres protected

    Parcel 205 (Bo): 60 acres, 55 protected, 1 house site left
      A1    10 acres  0 sites  renews yearly; notice now would end it on 2034-01-01
      A2    45 acres  1 site   renews yearly; notice now would end it on 2034-01-01
      open   5 acres  0 sites  not enrolled
      Next farming report due by 2025-01-01
      BREACH (division): a division on 2024-05-01 left 205 with less than 60 acres protected

    2 parcels: 95 acres, 90 protected, 2 house sites left
    Needing attention: 2

    """
  expect run_tool("--on 2024-06-01", input) == printed(expected)
}

test "a larger minimum size holds while its strip is there" with scenarios {
  input = board_terms_text + """
    2024-01-01 add 205: 100 acres owned by Bo
    2024-01-01 enroll 205 as A1
    2024-01-01 amend minimum size: 60 acres
    2024-01-01 add 101: 200 acres owned by Ada
    2024-01-01 enroll 101 as A2
    2024-05-01 move 101 to 205: 3 acres
    2024-05-02 move 205 to 101: 55 acres of A1
    2024-05-03 move 205 to 101: 3 acres of A2
    """
  expected = """
    Standing on 2024-06-01

    Parcel 101 (Ada): 255 acres, 255 protected, 6 house sites left
      A1   55 acres  1 site   renews yearly; notice now would end it on 2034-01-01
      A2  200 acres  5 sites  renews yearly; notice now would end it on 2034-01-01
      Next farming report due by 2025-01-01

    Parcel 205 (Bo): 45 acres, 45 protected, 1 house site left
      A1  45 acres  1 site  renews yearly; notice now would end it on 2034-01-01
      Next farming report due by 2025-01-01
      BREACH (division): a division on 2024-05-02 left 205 with less than 60 acres protected

    2 parcels: 300 acres, 300 protected, 7 house sites left
    Needing attention: 1

    """
  expect run_tool("--on 2024-06-01", input) == printed(expected)
}

test "a larger minimum size leaves with its strip" with scenarios {
  input = board_terms_text + """
    2024-01-01 add 205: 100 acres owned by Bo
    2024-01-01 enroll 205 as A1
    2024-01-01 amend minimum size: 60 acres
    2024-01-01 add 101: 200 acres owned by Ada
    2024-01-01 enroll 101 as A2
    2024-05-01 move 101 to 205: 3 acres
    2024-05-02 move 205 to 101: 3 acres of A2
    2024-05-03 move 205 to 101: 55 acres of A1
    """
  expected = """
    Standing on 2024-06-01

    Parcel 101 (Ada): 255 acres, 255 protected, 6 house sites left
      A1   55 acres  1 site   renews yearly; notice now would end it on 2034-01-01
      A2  200 acres  5 sites  renews yearly; notice now would end it on 2034-01-01
      Next farming report due by 2025-01-01

    Parcel 205 (Bo): 45 acres, 45 protected, 1 house site left
      A1  45 acres  1 site  renews yearly; notice now would end it on 2034-01-01
      Next farming report due by 2025-01-01

    2 parcels: 300 acres, 300 protected, 7 house sites left
    Needing attention: 0

    """
  expect run_tool("--on 2024-06-01", input) == printed(expected)
}

test "land that's enrolled again isn't held to its old minimum size" with scenarios {
  input = board_terms_text + """
    2000-01-01 amend minimum size: 60 acres
    2000-01-01 add 101: 200 acres owned by Ada
    2000-01-01 enroll 101 as A1
    2000-01-01 notice 101
    2005-01-01 amend minimum size: 40 acres
    2010-01-01 enroll 101 as A2
    2010-01-01 add 205: 100 acres owned by Bo
    2010-05-01 move 101 to 205: 160 acres
    """
  expected = """
    Standing on 2010-06-01

    Parcel 101 (Ada): 40 acres, 40 protected, 1 house site left
      A2  40 acres  1 site  renews yearly; notice now would end it on 2020-01-01
      Next farming report due by 2011-01-01

    Parcel 205 (Bo): 260 acres, 160 protected, 4 house sites left
      A2    160 acres  4 sites  renews yearly; notice now would end it on 2020-01-01
      open  100 acres  0 sites  not enrolled
      Next farming report due by 2011-01-01

    2 parcels: 300 acres, 200 protected, 5 house sites left
    Needing attention: 0

    """
  expect run_tool("--on 2010-06-01", input) == printed(expected)
}
