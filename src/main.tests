// These tests run the real main on a simulated machine.
import tasks
import server/scenarios { CommandResult, run_command, start_command }
import ./helpers { date, board_terms_text }
import ./history
import ./printout
import ./standing

const valley: [u8] = embed "../examples/valley.txt"
const valley_standing: [u8] = embed "../examples/valley.out"

fn with_tool(scene: fn()) {
  scenarios.run(main, autostart: false, files: [("valley", valley.utf8_lossy())], scene)
}

// Runs the command on a new machine, with this history as its standard input.
fn run_tool(arguments: Str, input: Str = "") -> CommandResult {
  var outcome: CommandResult? = none
  with_tool(() => { outcome = run_command(arguments, input: input) })
  outcome else panic("the command was run")
}

fn printed(stdout: Str) -> CommandResult { CommandResult { stdout } }

fn mistake(line: Int, reason: Str) -> CommandResult {
  CommandResult { exit_code: 1, stderr: "covenant: line {line}: {reason}\n" }
}

const two_year_terms_text = board_terms_text.replace("10 years", "2 years")

test "the example prints its standing, from a file or from standard input" with scenarios {
  expected = printed(valley_standing.utf8_lossy())
  expect run_tool("valley --on 2027-01-07") == expected
  expect run_tool("--on 2027-01-07", valley.utf8_lossy()) == expected
}

test "--attention lists just the parcels with something wrong" with scenarios {
  input = board_terms_text + """
    2020-01-01 add a: 1 acre owned by Ada
    2020-01-01 enroll a as A1
    2020-01-01 add b: 5 acres owned by Bo
    2020-02-01 notice a
    2020-03-01 permit a
    2029-06-01 report a idle
    """
  expected = """
    Standing on 2030-01-01

    Parcel a (Ada): 1 acre, 0 protected, 0 house sites left
      A1/2030  1 acre  0 sites  protection ended on 2030-01-01
      BREACH (house): a house was permitted on a on 2020-03-01 with no site left on A1/2030
      BREACH (farming): a report on 2029-06-01 said that a wasn't being farmed

    2 parcels: 6 acres, 0 protected, 0 house sites left
    Needing attention: 1

    """
  expect run_tool("--on 2030-01-01 --attention", input) == printed(expected)
}

test "land stays protected when the calendar has no room for an end date" with scenarios {
  input = board_terms_text + """
    9999-01-01 add a: 40 acres owned by Ada
    9999-01-01 enroll a as A1

    """
  expected = """
    Standing on 9999-12-31

    Parcel a (Ada): 40 acres, 40 protected, 1 house site left
      A1  40 acres  1 site  renews yearly

    1 parcel: 40 acres, 40 protected, 1 house site left
    Needing attention: 0

    """
  expect run_tool("--on 9999-12-31", input) == printed(expected)
  expect run_tool("--on 9999-12-31", input + "9999-12-31 notice a")
    == mistake(8, "the agreement would end after the year 9999")
}

test "a sale of part of a parcel doesn't sell all of it" with scenarios {
  input = two_year_terms_text + """
    2000-01-01 add 2: 160 acres owned by Ada
    2000-01-01 enroll 2 as A
    2003-01-01 sell 2 to Bo: 40 acres
    """
  expect run_tool("--on 2003-01-01", input) == mistake(
    8,
    "an owner's name can't have a colon in it; to sell a part, divide the parcel first",
  )
}

test "a parcel can't be added for an owner with a colon in their name" with scenarios {
  input = two_year_terms_text + "2000-01-01 add 2: 160 acres owned by Trust #2: Lind"
  expect run_tool("--on 2003-01-01", input)
    == mistake(6, "an owner's name can't have a colon in it")
}

// Its protection ends on 2002-01-01, and its 10 house sites lapse.
const leaving_farm = two_year_terms_text + """
  2000-01-01 add 1: 400 acres owned by Ada
  2000-01-01 enroll 1 as A
  2000-02-01 notice 1

  """

test "a deed isn't refused over house sites that have lapsed" with scenarios {
  input = leaving_farm + """
    2005-01-01 divide 1: 2 gets 200 acres with 0 sites, 3 gets 200 acres
    2006-01-01 divide 3: 4 gets 100 acres with 10 sites, 5 gets 100 acres
    2006-01-01 sell 5 to Trust #2, Lind
    """
  expected = """
    Standing on 2007-01-01

    Parcel 2 (Ada): 200 acres, 0 protected, 0 house sites left
      A/2002  200 acres  0 sites  protection ended on 2002-01-01

    Parcel 4 (Ada): 100 acres, 0 protected, 0 house sites left
      A/2002  100 acres  0 sites  protection ended on 2002-01-01

    Parcel 5 (Trust #2, Lind): 100 acres, 0 protected, 0 house sites left
      A/2002  100 acres  0 sites  protection ended on 2002-01-01

    3 parcels: 400 acres, 0 protected, 0 house sites left
    Needing attention: 0

    """
  expect run_tool("--on 2007-01-01", input) == printed(expected)
}

test "a deed's count of house sites is ignored from the day that protection ends" with scenarios {
  count = each("11", "99999999999999999999")
  deed = "divide 1: 2 gets 200 acres with {count} sites, 3 gets 200 acres"
  expected = """
    Standing on 2002-01-01

    Parcel 2 (Ada): 200 acres, 0 protected, 0 house sites left
      A/2002  200 acres  0 sites  protection ended on 2002-01-01

    Parcel 3 (Ada): 200 acres, 0 protected, 0 house sites left
      A/2002  200 acres  0 sites  protection ended on 2002-01-01

    2 parcels: 400 acres, 0 protected, 0 house sites left
    Needing attention: 0

    """
  expect run_tool("--on 2002-01-01", "{leaving_farm}2002-01-01 {deed}") == printed(expected)
  expect run_tool("--on 2002-01-01", "{leaving_farm}2001-12-31 {deed}")
    == mistake(9, "portion A/2002 has only 10 house sites to give")
}

test "a report is asked for only if it's due before protection ends" with scenarios {
  input = leaving_farm + """
    2000-03-01 divide 1: 2 gets 200 acres, 3 gets 200 acres
    2000-12-31 report 2 farmed
    2001-01-01 report 3 farmed
    """
  expected = """
    Standing on 2001-07-01

    Parcel 2 (Ada): 200 acres, 200 protected, 5 house sites left
      A/2002  200 acres  5 sites  protection ends on 2002-01-01
      Next farming report due by 2001-12-31

    Parcel 3 (Ada): 200 acres, 200 protected, 5 house sites left
      A/2002  200 acres  5 sites  protection ends on 2002-01-01

    2 parcels: 400 acres, 400 protected, 10 house sites left
    Needing attention: 0

    """
  expect run_tool("--on 2001-07-01", input) == printed(expected)
}

test "a portion that needs no report doesn't hide the next one's" with scenarios {
  input = leaving_farm + """
    2001-06-01 report 1 farmed
    2001-09-01 add 2: 400 acres owned by Ada
    2001-09-01 enroll 2 as B
    2001-09-15 merge 1 2 into 3
    """
  expected = """
    Standing on 2001-10-01

    Parcel 3 (Ada): 800 acres, 800 protected, 20 house sites left
      A/2002  400 acres  10 sites  protection ends on 2002-01-01
      B       400 acres  10 sites  renews yearly; notice now would end it on 2003-09-01
      Next farming report due by 2002-09-01

    1 parcel: 800 acres, 800 protected, 20 house sites left
    Needing attention: 0

    """
  expect run_tool("--on 2001-10-01", input) == printed(expected)
}

test "an amendment binds only the enrollments that are written after it" with scenarios {
  input = board_terms_text + """
    2020-01-01 add 1: 160 acres owned by Ada
    2020-01-01 add 2: 160 acres owned by Bo
    2020-01-01 enroll 1 as A1
    2020-01-01 amend land per house site: 80 acres
    2020-01-01 amend term: 15 years
    2020-01-01 enroll 2 as A2
    """
  expected = """
    Standing on 2020-06-01

    Parcel 1 (Ada): 160 acres, 160 protected, 4 house sites left
      A1  160 acres  4 sites  renews yearly; notice now would end it on 2030-01-01
      Next farming report due by 2021-01-01

    Parcel 2 (Bo): 160 acres, 160 protected, 2 house sites left
      A2  160 acres  2 sites  renews yearly; notice now would end it on 2035-01-01
      Next farming report due by 2021-01-01

    2 parcels: 320 acres, 320 protected, 6 house sites left
    Needing attention: 0

    """
  expect run_tool("--on 2020-06-01", input) == printed(expected)
}

test "one notice ends each portion by its own agreement's terms" with scenarios {
  input = board_terms_text + """
    2010-01-01 add 1: 200 acres owned by Ada
    2010-01-01 enroll 1 as A1: 120 acres
    2015-01-01 amend term: 3 years
    2015-01-01 amend exit notice: 30 days
    2016-01-01 enroll 1 as A2
    2017-01-01 amend term: 20 years
    2020-11-15 notice 1
    2020-11-15 report 1 farmed
    """
  expected = """
    Standing on 2021-01-01

    Parcel 1 (Ada): 200 acres, 200 protected, 5 house sites left
      A1/2031  120 acres  3 sites  protection ends on 2031-01-01
      A2/2023   80 acres  2 sites  protection ends on 2023-01-01
      Next farming report due by 2021-11-15

    1 parcel: 200 acres, 200 protected, 5 house sites left
    Needing attention: 0

    """
  expect run_tool("--on 2021-01-01", input) == printed(expected)
}

test "each portion's report falls due by its own agreement's period" with scenarios {
  input = board_terms_text + """
    2020-01-01 add 1: 80 acres owned by Ada
    2020-01-01 enroll 1 as A1
    2020-01-01 add 4: 80 acres owned by Bo
    2020-01-01 enroll 4 as B1
    2020-02-01 amend farming report every: 6 months
    2020-03-01 add 2: 80 acres owned by Ada
    2020-03-01 enroll 2 as A2
    2020-04-01 merge 1 2 into 3
    """
  expected = """
    Standing on 2020-10-01

    Parcel 3 (Ada): 160 acres, 160 protected, 4 house sites left
      A1  80 acres  2 sites  renews yearly; notice now would end it on 2030-01-01
      A2  80 acres  2 sites  renews yearly; notice now would end it on 2030-03-01
      OVERDUE: a farming report was due by 2020-09-01

    Parcel 4 (Bo): 80 acres, 80 protected, 2 house sites left
      B1  80 acres  2 sites  renews yearly; notice now would end it on 2030-01-01
      Next farming report due by 2021-01-01

    2 parcels: 240 acres, 240 protected, 6 house sites left
    Needing attention: 1

    """
  expect run_tool("--on 2020-10-01", input) == printed(expected)
}

test "a piece is held to the largest minimum among its own agreements" with scenarios {
  input = board_terms_text + """
    2020-01-01 add 1: 200 acres owned by Ada
    2020-01-01 enroll 1 as A1: 160 acres
    2020-02-01 amend minimum size: 60 acres
    2020-03-01 enroll 1 as A2
    2020-04-01 divide 1: 2 gets 45 acres of A1, 3 gets 45 acres of A1, 3 gets 10 acres of A2, 4 gets 40 acres of A1, 4 gets 30 acres of A2, 5 gets 30 acres of A1
    2020-05-01 amend minimum size: 10 acres
    """
  expected = """
    Standing on 2020-06-01

    Parcel 2 (Ada): 45 acres, 45 protected, 1 house site left
      A1  45 acres  1 site  renews yearly; notice now would end it on 2030-01-01
      Next farming report due by 2021-01-01

    Parcel 3 (Ada): 55 acres, 55 protected, 1 house site left
      A1  45 acres  1 site   renews yearly; notice now would end it on 2030-01-01
      A2  10 acres  0 sites  renews yearly; notice now would end it on 2030-03-01
      Next farming report due by 2021-01-01
      BREACH (division): a division on 2020-04-01 left 3 with less than 60 acres protected

    Parcel 4 (Ada): 70 acres, 70 protected, 2 house sites left
      A1  40 acres  1 site  renews yearly; notice now would end it on 2030-01-01
      A2  30 acres  1 site  renews yearly; notice now would end it on 2030-03-01
      Next farming report due by 2021-01-01

    Parcel 5 (Ada): 30 acres, 30 protected, 1 house site left
      A1  30 acres  1 site  renews yearly; notice now would end it on 2030-01-01
      Next farming report due by 2021-01-01
      BREACH (division): a division on 2020-04-01 left 5 with less than 40 acres protected

    4 parcels: 200 acres, 200 protected, 5 house sites left
    Needing attention: 2

    """
  expect run_tool("--on 2020-06-01", input) == printed(expected)
}

test "land that's enrolled again gets the terms of its new enrollment" with scenarios {
  input = board_terms_text + """
    2000-01-01 add 1: 100 acres owned by Ada
    2000-01-01 enroll 1 as A1
    2000-02-01 notice 1
    2005-01-01 amend minimum size: 20 acres
    2005-01-01 amend land per house site: 25 acres
    2010-01-01 enroll 1 as A2: 50 acres
    2010-01-01 divide 1: 2 gets 25 acres of A2, 2 gets 50 acres of A1/2010, 3 gets 25 acres of A2
    """
  expected = """
    Standing on 2010-06-01

    Parcel 2 (Ada): 75 acres, 25 protected, 1 house site left
      A1/2010  50 acres  0 sites  protection ended on 2010-01-01
      A2       25 acres  1 site   renews yearly; notice now would end it on 2020-01-01
      Next farming report due by 2011-01-01

    Parcel 3 (Ada): 25 acres, 25 protected, 1 house site left
      A2  25 acres  1 site  renews yearly; notice now would end it on 2020-01-01
      Next farming report due by 2011-01-01

    2 parcels: 100 acres, 50 protected, 2 house sites left
    Needing attention: 0

    """
  expect run_tool("--on 2010-06-01", input) == printed(expected)
}

test "amending a term leaves the example's standing as it was" with scenarios {
  term = each(
    "term: 15 years",
    "exit notice: 400 days",
    "minimum size: 100 acres",
    "land per house site: 80 acres",
    "farming report every: 1 month",
  )
  expect run_tool("--on 2027-01-07", "{valley.utf8_lossy()}2015-01-01 amend {term}")
    == printed(valley_standing.utf8_lossy())
}

test "--terms lists the terms of each agreement that protects any land" with scenarios {
  input = board_terms_text + """
    2000-01-01 add 9: 50 acres owned by Cy
    2000-01-01 enroll 9 as OLD
    2000-02-01 notice 9
    2001-01-01 add 1: 200 acres owned by Ada
    2001-01-01 enroll 1 as Z1
    2001-02-01 notice 1: 40 acres
    2005-01-01 divide 1: 2 gets 100 acres of Z1, 3 gets 60 acres of Z1, 3 gets 40 acres of Z1/2011
    2008-06-01 notice 2
    2010-01-01 add 5: 1200.5 acres owned by Bo
    2010-01-01 enroll 5 as B2: 1199.5 acres
    2010-01-01 amend term: 1 year
    2010-01-01 amend minimum size: 12.5 acres
    2010-01-01 enroll 5 as B1
    2011-01-01 amend farming report every: 1 month
    2011-01-02 amend exit notice: 0 days
    """
  expected = """
    Terms on 2011-01-01

    New agreements: term 1 year, exit notice 90 days, minimum size 12.5 acres, land per house site 40 acres, farming report every 1 month
    Z1 (enrolled 2001-01-01, 160 acres protected): term 10 years, exit notice 90 days, minimum size 40 acres, land per house site 40 acres, farming report every 12 months
    B1 (enrolled 2010-01-01, 1 acre protected): term 1 year, exit notice 90 days, minimum size 12.5 acres, land per house site 40 acres, farming report every 12 months
    B2 (enrolled 2010-01-01, 1199.5 acres protected): term 10 years, exit notice 90 days, minimum size 40 acres, land per house site 40 acres, farming report every 12 months

    """
  expect run_tool("--on 2011-01-01 --terms", input) == printed(expected)
}

test "--terms writes no thousands separators, and no escape codes" with scenarios {
  input = board_terms_text + """
    2020-01-01 amend term: 1000 years
    2020-01-01 amend exit notice: 1095 days
    2020-01-01 amend minimum size: 1200 acres
    2020-01-01 amend land per house site: 1000.5 acres
    2020-01-01 amend farming report every: 1200 months
    2020-01-01 add a: 5000 acres owned by Ada
    2020-01-01 enroll a as \u{1b}[2J
    2020-01-01 amend exit notice: 1 day
    2020-01-01 amend minimum size: 1 acre
    """
  expected = """
    Terms on 2020-01-01

    New agreements: term 1000 years, exit notice 1 day, minimum size 1 acre, land per house site 1000.5 acres, farming report every 1200 months
    \u{fffd}[2J (enrolled 2020-01-01, 5000 acres protected): term 1000 years, exit notice 1095 days, minimum size 1200 acres, land per house site 1000.5 acres, farming report every 1200 months

    """
  expect run_tool("--on 2020-01-01 --terms", input) == printed(expected)
}

test "--terms refuses a mistake in a later amendment" with scenarios {
  input = board_terms_text + "2020-01-01 amend term: 10 years\n2030-01-01 amend term: 0 years\n"
  expect run_tool("--on 2020-06-01 --terms", input) == mistake(7, "0 years isn't allowed here")
}

test "--terms with --attention is a bad option" with scenarios {
  refused = run_tool("--on 2020-06-01 --terms --attention", board_terms_text)
  expect refused.exit_code == 2 and refused.stdout == ""
  expect refused.stderr.contains("--terms can't be used with --attention")
}

const neighbors = board_terms_text + """
  2024-01-01 add 101: 200 acres owned by Ada Reyes
  2024-01-01 enroll 101 as A1
  2024-02-01 add 205: 100 acres owned by Bo Lind
  2024-02-01 enroll 205 as A2

  """

test "a small strip moves to a neighbor with no breach" with scenarios {
  input = neighbors + "2024-05-01 move 101 to 205: 3 acres"
  expected = """
    Standing on 2024-06-01

    Parcel 101 (Ada Reyes): 197 acres, 197 protected, 5 house sites left
      A1  197 acres  5 sites  renews yearly; notice now would end it on 2034-01-01
      Next farming report due by 2025-01-01

    Parcel 205 (Bo Lind): 103 acres, 103 protected, 2 house sites left
      A1    3 acres  0 sites  renews yearly; notice now would end it on 2034-01-01
      A2  100 acres  2 sites  renews yearly; notice now would end it on 2034-02-01
      Next farming report due by 2025-01-01

    2 parcels: 300 acres, 300 protected, 7 house sites left
    Needing attention: 0

    """
  expect run_tool("--on 2024-06-01", input) == printed(expected)
}

test "a move can name its portion and its house sites" with scenarios {
  input = neighbors + """
    2024-03-01 notice 101: 80 acres
    2024-05-01 move 101 to 205: 2.5 acres of A1/2034 with 1 site
    """
  expected = """
    Standing on 2024-06-01

    Parcel 101 (Ada Reyes): 197.5 acres, 197.5 protected, 4 house sites left
      A1        120 acres  3 sites  renews yearly; notice now would end it on 2034-01-01
      A1/2034  77.5 acres  1 site   protection ends on 2034-01-01
      Next farming report due by 2025-01-01

    Parcel 205 (Bo Lind): 102.5 acres, 102.5 protected, 3 house sites left
      A1/2034  2.5 acres  1 site   protection ends on 2034-01-01
      A2       100 acres  2 sites  renews yearly; notice now would end it on 2034-02-01
      Next farming report due by 2025-01-01

    2 parcels: 300 acres, 300 protected, 7 house sites left
    Needing attention: 0

    """
  expect run_tool("--on 2024-06-01", input) == printed(expected)
}

test "a strip wins a tie for a site, and joins its portion under the older report" with scenarios {
  input = board_terms_text + """
    2024-01-01 add 101: 200 acres owned by Ada Reyes
    2024-01-01 enroll 101 as A1
    2024-02-01 divide 101: 102 gets 120 acres, 103 gets 80 acres
    2024-04-01 report 103 farmed
    2024-05-01 move 102 to 103: 20 acres
    """
  expected = """
    Standing on 2024-06-01

    Parcel 102 (Ada Reyes): 100 acres, 100 protected, 2 house sites left
      A1  100 acres  2 sites  renews yearly; notice now would end it on 2034-01-01
      Next farming report due by 2025-01-01

    Parcel 103 (Ada Reyes): 100 acres, 100 protected, 3 house sites left
      A1  100 acres  3 sites  renews yearly; notice now would end it on 2034-01-01
      Next farming report due by 2025-01-01

    2 parcels: 200 acres, 200 protected, 5 house sites left
    Needing attention: 0

    """
  expect run_tool("--on 2024-06-01", input) == printed(expected)
}

test "a move takes open or protected land, and leaves a breach behind" with scenarios {
  input = board_terms_text + """
    2024-01-01 add 101: 200 acres owned by Ada Reyes
    2024-01-01 enroll 101 as A1: 195 acres
    2024-02-01 add 205: 100 acres owned by Bo Lind
    2024-02-01 enroll 205 as A2
    2024-04-01 report 101 idle
    2024-05-01 move 101 to 205: 5 acres of open
    2024-05-01 move 101 to 205: 1 acre
    """
  expected = """
    Standing on 2024-06-01

    Parcel 101 (Ada Reyes): 194 acres, 194 protected, 4 house sites left
      A1  194 acres  4 sites  renews yearly; notice now would end it on 2034-01-01
      Next farming report due by 2025-04-01
      BREACH (farming): a report on 2024-04-01 said that 101 wasn't being farmed

    Parcel 205 (Bo Lind): 106 acres, 101 protected, 2 house sites left
      A1       1 acre  0 sites  renews yearly; notice now would end it on 2034-01-01
      A2    100 acres  2 sites  renews yearly; notice now would end it on 2034-02-01
      open    5 acres  0 sites  not enrolled
      Next farming report due by 2025-02-01

    2 parcels: 300 acres, 295 protected, 6 house sites left
    Needing attention: 1

    """
  expect run_tool("--on 2024-06-01", input) == printed(expected)
}

test "a move isn't refused over house sites that have lapsed" with scenarios {
  input = board_terms_text + """
    2010-01-01 add 101: 200 acres owned by Ada Reyes
    2010-01-01 enroll 101 as A1
    2010-03-01 notice 101
    2024-02-01 add 205: 100 acres owned by Bo Lind
    2024-02-01 enroll 205 as A2
    2024-05-01 move 101 to 205: 3 acres with 9 sites
    """
  expected = """
    Standing on 2024-06-01

    Parcel 101 (Ada Reyes): 197 acres, 0 protected, 0 house sites left
      A1/2020  197 acres  0 sites  protection ended on 2020-01-01

    Parcel 205 (Bo Lind): 103 acres, 100 protected, 2 house sites left
      A1/2020    3 acres  0 sites  protection ended on 2020-01-01
      A2       100 acres  2 sites  renews yearly; notice now would end it on 2034-02-01
      Next farming report due by 2025-02-01

    2 parcels: 300 acres, 100 protected, 2 house sites left
    Needing attention: 0

    """
  expect run_tool("--on 2024-06-01", input) == printed(expected)
}

test "a move that can't be made is a mistake on its line" with scenarios {
  (words, reason) = each(
    ("101 to 205: 200 acres", "a move can't take the whole parcel, so enter a sale or a merger"),
    ("101 to 101: 3 acres", "parcel 101 is named twice"),
    ("101 to 205: 3 acres with 6 sites", "portion A1 has only 5 house sites to give"),
  )
  input = neighbors + "2024-05-01 move {words}"
  expect run_tool("--on 2024-06-01", input) == mistake(10, reason)
}

test "a move that makes a small house lot is flagged" with scenarios {
  input = board_terms_text + """
    2024-01-01 add 101: 200 acres owned by Ada
    2024-01-01 enroll 101 as A1
    2024-01-01 add 205: 0.1 acres owned by Bo
    2024-01-01 add 301: 5 acres owned by Cy
    2024-05-01 move 101 to 205: 1 acre with 1 site
    2024-05-01 move 101 to 301: 40 acres
    2024-05-02 permit 205 on A1
    """
  expected = """
    Standing on 2024-06-01

    Parcel 101 (Ada): 159 acres, 159 protected, 3 house sites left
      A1  159 acres  3 sites  renews yearly; notice now would end it on 2034-01-01
      Next farming report due by 2025-01-01

    Parcel 205 (Bo): 1.1 acres, 1 protected, 0 house sites left
      A1       1 acre  0 sites  renews yearly; notice now would end it on 2034-01-01
      open  0.1 acres  0 sites  not enrolled
      Next farming report due by 2025-01-01
      BREACH (division): a division on 2024-05-01 left 205 with less than 40 acres protected

    Parcel 301 (Cy): 45 acres, 40 protected, 1 house site left
      A1    40 acres  1 site   renews yearly; notice now would end it on 2034-01-01
      open   5 acres  0 sites  not enrolled
      Next farming report due by 2025-01-01

    3 parcels: 205.1 acres, 200 protected, 4 house sites left
    Needing attention: 1

    """
  expect run_tool("--on 2024-06-01", input) == printed(expected)
}

test "each parcel of a move is held to the minimum size of its own agreements" with scenarios {
  input = board_terms_text + """
    2024-01-01 add 101: 50 acres owned by Ada
    2024-01-01 enroll 101 as A1: 45 acres
    2024-01-01 amend minimum size: 60 acres
    2024-01-01 add 205: 45 acres owned by Bo
    2024-01-01 enroll 205 as A2
    2024-04-01 move 101 to 205: 5 acres of open
    2024-05-01 move 101 to 205: 10 acres
    """
  expected = """
    Standing on 2024-06-01

    Parcel 101 (Ada): 35 acres, 35 protected, 1 house site left
      A1  35 acres  1 site  renews yearly; notice now would end it on 2034-01-01
      Next farming report due by 2025-01-01
      BREACH (division): a division on 2024-05-01 left 101 with less than 40 acres protected

    Parcel 205 (Bo): 60 acres, 55 protected, 1 house site left
      A1    10 acres  0 sites  renews yearly; notice now would end it on 2034-01-01
      A2    45 acres  1 site   renews yearly; notice now would end it on 2034-01-01
      open   5 acres  0 sites  not enrolled
      Next farming report due by 2025-01-01
      BREACH (division): a division on 2024-05-01 left 205 with less than 60 acres protected

    2 parcels: 95 acres, 90 protected, 2 house sites left
    Needing attention: 2

    """
  expect run_tool("--on 2024-06-01", input) == printed(expected)
}

test "a breach goes with the last of a parcel's enrolled land" with scenarios {
  input = board_terms_text + """
    2024-01-01 add 101: 201 acres owned by Ada
    2024-01-01 enroll 101 as A1: 200 acres
    2024-01-01 add 205: 1 acre owned by Bo
    2024-04-01 report 101 idle
    2024-05-01 move 101 to 205: 200 acres of A1
    """
  expected = """
    Standing on 2024-06-01

    Parcel 101 (Ada): 1 acre, 0 protected, 0 house sites left
      open  1 acre  0 sites  not enrolled

    Parcel 205 (Bo): 201 acres, 200 protected, 5 house sites left
      A1    200 acres  5 sites  renews yearly; notice now would end it on 2034-01-01
      open     1 acre  0 sites  not enrolled
      Next farming report due by 2025-04-01
      BREACH (farming): a report on 2024-04-01 said that 101 wasn't being farmed

    2 parcels: 202 acres, 200 protected, 5 house sites left
    Needing attention: 1

    """
  expect run_tool("--on 2024-06-01", input) == printed(expected)
}

test "only the last protected strip, and the last enrolled one, pass a breach on" with scenarios {
  input = board_terms_text + """
    2010-01-01 add 101: 201 acres owned by Ada
    2010-01-01 enroll 101 as A1: 200 acres
    2010-02-01 notice 101: 80 acres of A1
    2024-01-01 add 205: 1 acre owned by Bo
    2024-01-01 add 301: 1 acre owned by Cy
    2024-01-01 add 401: 1 acre owned by Di
    2024-04-01 report 101 idle
    2024-05-01 move 101 to 205: 120 acres of A1
    2024-05-02 move 101 to 301: 3 acres of A1/2020
    2024-05-03 move 101 to 401: 77 acres of A1/2020
    """
  expected = """
    Standing on 2024-06-01

    Parcel 101 (Ada): 1 acre, 0 protected, 0 house sites left
      open  1 acre  0 sites  not enrolled

    Parcel 205 (Bo): 121 acres, 120 protected, 3 house sites left
      A1    120 acres  3 sites  renews yearly; notice now would end it on 2034-01-01
      open     1 acre  0 sites  not enrolled
      Next farming report due by 2025-04-01
      BREACH (farming): a report on 2024-04-01 said that 101 wasn't being farmed

    Parcel 301 (Cy): 4 acres, 0 protected, 0 house sites left
      A1/2020  3 acres  0 sites  protection ended on 2020-01-01
      open      1 acre  0 sites  not enrolled

    Parcel 401 (Di): 78 acres, 0 protected, 0 house sites left
      A1/2020  77 acres  0 sites  protection ended on 2020-01-01
      open       1 acre  0 sites  not enrolled
      BREACH (farming): a report on 2024-04-01 said that 101 wasn't being farmed

    4 parcels: 204 acres, 120 protected, 3 house sites left
    Needing attention: 2

    """
  expect run_tool("--on 2024-06-01", input) == printed(expected)
}

const two_houses = board_terms_text + """
  2024-01-01 add 101: 30 acres owned by Ada
  2024-01-01 enroll 101 as A1
  2024-01-01 add 205: 30 acres owned by Ada
  2024-01-01 enroll 205 as A2
  2024-02-01 permit 101
  2024-02-01 report 101 idle
  2024-03-01 permit 205
  2024-04-01 merge 101 205 into 206
  2024-05-01 resolve 206 house of 2024-02-01

  """

test "a resolve with a date settles one house, and leaves another's breach open" with scenarios {
  expected = """
    Standing on 2024-06-01

    Parcel 206 (Ada): 60 acres, 60 protected, 0 house sites left
      A1  30 acres  0 sites  renews yearly; notice now would end it on 2034-01-01
      A2  30 acres  0 sites  renews yearly; notice now would end it on 2034-01-01
      Next farming report due by 2025-01-01
      BREACH (farming): a report on 2024-02-01 said that 101 wasn't being farmed
      BREACH (house): a house was permitted on 205 on 2024-03-01 with no site left on A2

    1 parcel: 60 acres, 60 protected, 0 house sites left
    Needing attention: 1

    """
  expect run_tool("--on 2024-06-01", two_houses) == printed(expected)
}

test "a resolve whose date is bad, or fits no open breach, is a mistake on its line"
    with scenarios {
  (words, reason) = each(
    ("farming of 2024-03-01", "the parcel has no open farming breach of 2024-03-01"),
    ("house of 2024-02-01", "the parcel has no open house breach of 2024-02-01"),
    ("house of 2024-02-30", "2024-02-30 isn't a date such as 2027-01-31"),
  )
  input = two_houses + "2024-05-01 resolve 206 {words}"
  expect run_tool("--on 2024-06-01", input) == mistake(15, reason)
}

test "a piece with only open land inherits no breach, and so can't bring one back" with scenarios {
  input = board_terms_text + """
    2010-01-01 add 101: 201 acres owned by Ada
    2010-01-01 enroll 101 as A1: 200 acres
    2010-02-01 notice 101: 80 acres of A1
    2024-02-01 report 101 idle
    2024-03-01 divide 101: 101 gets 120 acres of A1, 102 gets 0.5 acres of open, 103 gets 0.5 acres of open, 104 gets 80 acres of A1/2020
    2024-04-01 resolve 101 farming
    2024-05-01 merge 101 102 into 101
    """
  expected = """
    Standing on 2024-06-01

    Parcel 101 (Ada): 120.5 acres, 120 protected, 3 house sites left
      A1    120 acres  3 sites  renews yearly; notice now would end it on 2034-01-01
      open  0.5 acres  0 sites  not enrolled
      Next farming report due by 2025-02-01

    Parcel 103 (Ada): 0.5 acres, 0 protected, 0 house sites left
      open  0.5 acres  0 sites  not enrolled

    Parcel 104 (Ada): 80 acres, 0 protected, 0 house sites left
      A1/2020  80 acres  0 sites  protection ended on 2020-01-01
      BREACH (farming): a report on 2024-02-01 said that 101 wasn't being farmed

    3 parcels: 201 acres, 120 protected, 3 house sites left
    Needing attention: 1

    """
  expect run_tool("--on 2024-06-01", input) == printed(expected)
}

test "a house breach names its portion, as it was when the permit was recorded" with scenarios {
  input = board_terms_text + """
    2024-01-01 add 101: 60 acres owned by Ada
    2024-01-01 enroll 101 as A1
    2024-02-01 notice 101: 30 acres
    2024-05-01 permit 101 on A1
    2024-12-01 notice 101
    """
  expected = """
    Standing on 2024-12-15

    Parcel 101 (Ada): 60 acres, 60 protected, 1 house site left
      A1/2034  30 acres  1 site   protection ends on 2034-01-01
      A1/2035  30 acres  0 sites  protection ends on 2035-01-01
      Next farming report due by 2025-01-01
      BREACH (house): a house was permitted on 101 on 2024-05-01 with no site left on A1

    1 parcel: 60 acres, 60 protected, 1 house site left
    Needing attention: 1

    """
  expect run_tool("--on 2024-12-15", input) == printed(expected)
}

test "a move that's undone leaves the standing as it was" with scenarios {
  input = board_terms_text + """
    2024-01-01 add 101: 200 acres owned by Ada
    2024-01-01 enroll 101 as A1
    2024-01-01 add 205: 100 acres owned by Bo
    2024-05-01 move 101 to 205: 40 acres
    2024-05-02 move 205 to 101: 40 acres of A1
    """
  expected = """
    Standing on 2024-06-01

    Parcel 101 (Ada): 200 acres, 200 protected, 5 house sites left
      A1  200 acres  5 sites  renews yearly; notice now would end it on 2034-01-01
      Next farming report due by 2025-01-01

    Parcel 205 (Bo): 100 acres, 0 protected, 0 house sites left
      open  100 acres  0 sites  not enrolled

    2 parcels: 300 acres, 200 protected, 5 house sites left
    Needing attention: 0

    """
  expect run_tool("--on 2024-06-01", input) == printed(expected)
}

test "a larger minimum size leaves with its strip" with scenarios {
  input = board_terms_text + """
    2024-01-01 add 205: 100 acres owned by Bo
    2024-01-01 enroll 205 as A1
    2024-01-01 amend minimum size: 60 acres
    2024-01-01 add 101: 200 acres owned by Ada
    2024-01-01 enroll 101 as A2
    2024-05-01 move 101 to 205: 3 acres
    2024-05-02 move 205 to 101: 3 acres of A2
    2024-05-03 move 205 to 101: 55 acres of A1
    """
  expected = """
    Standing on 2024-06-01

    Parcel 101 (Ada): 255 acres, 255 protected, 6 house sites left
      A1   55 acres  1 site   renews yearly; notice now would end it on 2034-01-01
      A2  200 acres  5 sites  renews yearly; notice now would end it on 2034-01-01
      Next farming report due by 2025-01-01

    Parcel 205 (Bo): 45 acres, 45 protected, 1 house site left
      A1  45 acres  1 site  renews yearly; notice now would end it on 2034-01-01
      Next farming report due by 2025-01-01

    2 parcels: 300 acres, 300 protected, 7 house sites left
    Needing attention: 0

    """
  expect run_tool("--on 2024-06-01", input) == printed(expected)
}

test "a larger minimum size holds while its strip is there" with scenarios {
  input = board_terms_text + """
    2024-01-01 add 205: 100 acres owned by Bo
    2024-01-01 enroll 205 as A1
    2024-01-01 amend minimum size: 60 acres
    2024-01-01 add 101: 200 acres owned by Ada
    2024-01-01 enroll 101 as A2
    2024-05-01 move 101 to 205: 3 acres
    2024-05-02 move 205 to 101: 55 acres of A1
    2024-05-03 move 205 to 101: 3 acres of A2
    """
  expected = """
    Standing on 2024-06-01

    Parcel 101 (Ada): 255 acres, 255 protected, 6 house sites left
      A1   55 acres  1 site   renews yearly; notice now would end it on 2034-01-01
      A2  200 acres  5 sites  renews yearly; notice now would end it on 2034-01-01
      Next farming report due by 2025-01-01

    Parcel 205 (Bo): 45 acres, 45 protected, 1 house site left
      A1  45 acres  1 site  renews yearly; notice now would end it on 2034-01-01
      Next farming report due by 2025-01-01
      BREACH (division): a division on 2024-05-02 left 205 with less than 60 acres protected

    2 parcels: 300 acres, 300 protected, 7 house sites left
    Needing attention: 1

    """
  expect run_tool("--on 2024-06-01", input) == printed(expected)
}

test "land that's enrolled again isn't held to its old minimum size" with scenarios {
  input = board_terms_text + """
    2000-01-01 amend minimum size: 60 acres
    2000-01-01 add 101: 200 acres owned by Ada
    2000-01-01 enroll 101 as A1
    2000-01-01 notice 101
    2005-01-01 amend minimum size: 40 acres
    2010-01-01 enroll 101 as A2
    2010-01-01 add 205: 100 acres owned by Bo
    2010-05-01 move 101 to 205: 160 acres
    """
  expected = """
    Standing on 2010-06-01

    Parcel 101 (Ada): 40 acres, 40 protected, 1 house site left
      A2  40 acres  1 site  renews yearly; notice now would end it on 2020-01-01
      Next farming report due by 2011-01-01

    Parcel 205 (Bo): 260 acres, 160 protected, 4 house sites left
      A2    160 acres  4 sites  renews yearly; notice now would end it on 2020-01-01
      open  100 acres  0 sites  not enrolled
      Next farming report due by 2011-01-01

    2 parcels: 300 acres, 200 protected, 5 house sites left
    Needing attention: 0

    """
  expect run_tool("--on 2010-06-01", input) == printed(expected)
}

test "--attention lists an overdue report, and a breach that a later report doesn't close"
    with scenarios {
  input = board_terms_text + """
    2023-05-31 add 101: 80 acres owned by Ada
    2023-05-31 enroll 101 as A1
    2023-06-01 add 205: 80 acres owned by Bo
    2023-06-01 enroll 205 as A2
    2024-01-01 add 301: 40 acres owned by Cy
    2024-01-01 enroll 301 as A3
    2024-03-01 report 301 idle
    2024-04-01 report 301 farmed
    """
  expected = """
    Standing on 2024-06-01

    Parcel 101 (Ada): 80 acres, 80 protected, 2 house sites left
      A1  80 acres  2 sites  renews yearly; notice now would end it on 2034-05-31
      OVERDUE: a farming report was due by 2024-05-31

    Parcel 301 (Cy): 40 acres, 40 protected, 1 house site left
      A3  40 acres  1 site  renews yearly; notice now would end it on 2034-01-01
      Next farming report due by 2025-04-01
      BREACH (farming): a report on 2024-03-01 said that 301 wasn't being farmed

    3 parcels: 200 acres, 200 protected, 5 house sites left
    Needing attention: 2

    """
  expect run_tool("--on 2024-06-01 --attention", input) == printed(expected)
}

test "a resolve with no date closes every breach of its kind, and no other" with scenarios {
  input = board_terms_text + """
    2024-01-01 add 101: 40 acres owned by Ada
    2024-01-01 enroll 101 as A1
    2024-02-01 permit 101
    2024-03-01 permit 101
    2024-04-01 permit 101
    2024-04-01 report 101 idle
    2024-05-01 resolve 101 house
    """
  expected = """
    Standing on 2024-06-01

    Parcel 101 (Ada): 40 acres, 40 protected, 0 house sites left
      A1  40 acres  0 sites  renews yearly; notice now would end it on 2034-01-01
      Next farming report due by 2025-04-01
      BREACH (farming): a report on 2024-04-01 said that 101 wasn't being farmed

    1 parcel: 40 acres, 40 protected, 0 house sites left
    Needing attention: 1

    """
  expect run_tool("--on 2024-06-01", input) == printed(expected)
}

test "an agreement from a leap day ends on February 28 in a common year" with scenarios {
  input = board_terms_text + """
    2020-02-29 add 101: 80 acres owned by Ada
    2020-02-29 enroll 101 as A1
    2020-03-01 notice 101: 40 acres
    2022-05-01 report 101 farmed
    """
  expected = """
    Standing on 2022-06-01

    Parcel 101 (Ada): 80 acres, 80 protected, 2 house sites left
      A1       40 acres  1 site  renews yearly; notice now would end it on 2032-02-29
      A1/2030  40 acres  1 site  protection ends on 2030-02-28
      Next farming report due by 2023-05-01

    1 parcel: 80 acres, 80 protected, 2 house sites left
    Needing attention: 0

    """
  expect run_tool("--on 2022-06-01", input) == printed(expected)
}

test "a notice that's a day late adds a year, which a sale doesn't take back" with scenarios {
  input = board_terms_text + """
    2024-01-01 add 101: 80 acres owned by Ada
    2024-01-01 enroll 101 as A1
    2024-01-01 add 205: 80 acres owned by Bo
    2024-01-01 enroll 205 as A2
    2024-10-03 notice 101
    2024-10-04 notice 205
    2024-10-15 sell 205 to Cy
    """
  expected = """
    Standing on 2024-11-01

    Parcel 101 (Ada): 80 acres, 80 protected, 2 house sites left
      A1/2034  80 acres  2 sites  protection ends on 2034-01-01
      Next farming report due by 2025-01-01

    Parcel 205 (Cy): 80 acres, 80 protected, 2 house sites left
      A2/2035  80 acres  2 sites  protection ends on 2035-01-01
      Next farming report due by 2025-01-01

    2 parcels: 160 acres, 160 protected, 4 house sites left
    Needing attention: 0

    """
  expect run_tool("--on 2024-11-01", input) == printed(expected)
}

test "a file can have CR LF, comments, its latest entry first and its terms last" with scenarios {
  entries = """
    # Latest first.
    2024-06-02 permit 103
    2024-03-01 divide 101: 102 gets 80 acres, 103 gets 40 acres
    2024-03-01 sell 103 to Bo

    2024-01-01 add 101: 120 acres owned by Ada
    2024-01-01 enroll 101 as A1

    # The terms.

    """
  expected = """
    Standing on 2024-06-01

    Parcel 102 (Ada): 80 acres, 80 protected, 2 house sites left
      A1  80 acres  2 sites  renews yearly; notice now would end it on 2034-01-01
      Next farming report due by 2025-01-01

    Parcel 103 (Bo): 40 acres, 40 protected, 1 house site left
      A1  40 acres  1 site  renews yearly; notice now would end it on 2034-01-01
      Next farming report due by 2025-01-01

    2 parcels: 120 acres, 120 protected, 3 house sites left
    Needing attention: 0

    """
  county = (entries + board_terms_text).replace("\n", "\r\n")
  with_tool(() => {
    scenarios.write_file("county.txt", county)
    expect run_command("county.txt --on 2024-06-01") == printed(expected)
  })
}

test "a house or idle land is a breach only until the day that protection ends" with scenarios {
  input = board_terms_text + """
    2010-01-01 add 101: 30 acres owned by Ada
    2010-01-01 enroll 101 as A1
    2010-01-01 add 205: 5 acres owned by Bo
    2010-02-01 notice 101
    2019-12-31 permit 101
    2020-01-01 permit 101
    2020-01-01 report 101 idle
    2020-01-01 permit 205
    """
  expected = """
    Standing on 2020-01-01

    Parcel 101 (Ada): 30 acres, 0 protected, 0 house sites left
      A1/2020  30 acres  0 sites  protection ended on 2020-01-01
      BREACH (house): a house was permitted on 101 on 2019-12-31 with no site left on A1/2020

    Parcel 205 (Bo): 5 acres, 0 protected, 0 house sites left
      open  5 acres  0 sites  not enrolled

    2 parcels: 35 acres, 0 protected, 0 house sites left
    Needing attention: 1

    """
  expect run_tool("--on 2020-01-01", input) == printed(expected)
}

test "a merger of two owners' parcels is a mistake on its line" with scenarios {
  input = board_terms_text + """
    2024-01-01 add 101: 80 acres owned by Ada
    2024-01-01 enroll 101 as A1
    2024-01-01 add 205: 5 acres owned by Bo
    2024-03-01 merge 101 205 into 206
    """
  expect run_tool("--on 2024-06-01", input)
    == mistake(9, "the owners differ (Ada and Bo), so enter a sale first")
}

test "a division that doesn't add up is a mistake, even after the day reported on" with scenarios {
  input = board_terms_text + """
    2024-01-01 add 101: 120 acres owned by Ada
    2024-01-01 enroll 101 as A1
    2024-07-01 divide 101: 102 gets 80 acres, 103 gets 39.999 acres
    """
  expect run_tool("--on 2024-06-01", input)
    == mistake(8, "no parcel gets the last 0.001 acres of portion A1")
}

test "the day is today unless it's given" with scenarios {
  with_tool(() => {
    expect run_command("valley").stdout.starts_with("Standing on {time.date(Clock.now())}\n")
  })
}

test "a mistake prints no standing, and each failure has its exit code" with scenarios {
  expect run_tool("", board_terms_text + "2020-01-01 sell a to Bo")
    == mistake(6, "there's no parcel a on that date")

  expect run_tool("x")
    == CommandResult { exit_code: 2, stderr: "covenant: \"x\": no such file or folder\n" }
  expect run_tool("valley --on 2027-02-30").exit_code == 2
  expect run_tool("--help").stdout.contains("usage")
}

test "a name can't send escape codes to the terminal" with scenarios {
  added =
    run_tool("--on 2020-01-01", board_terms_text + "2020-01-01 add a: 1 acre owned by \u{1b}[2J")
  expect added.stdout.contains("Parcel a (\u{fffd}[2J)")
}

// Changes one byte of the example, or truncates it there.
test "damaged input is read or refused, with no panic or hang" (position: u16, new_byte: u8?) {
  var input = copy valley
  index = Int(position) % input.size
  if new_byte is some(byte) { input[index] = byte } else { input.truncate(index) }
  _ = tasks.isolated(limits: tasks.Limits { cpu: :total(1s), memory: 1 << 28 }, () => {
    found = standing.of_history(history.parse(input.utf8_lossy()), date("2027-01-07")) catch _ {
      return 0
    }

    printout.text(found).size
  })
}

test "a reader that goes away ends the tool with 141" with scenarios {
  with_tool(() => {
    process = start_command("valley")
    process.close_output()
    expect process.wait_for_exit(1m) == 141
  })
}
