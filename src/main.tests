// These tests run the real main on a simulated machine, and try its input, options and exit codes.
// Those in cases/ use the same helpers to try the county's rules, a subject to a file.
import tasks
import server/scenarios { CommandResult, run_command, start_command }
import ./helpers { date, board_terms_text }
import ./history
import ./printout
import ./standing

pub const valley: [u8] = embed "../examples/valley.txt"
pub const valley_standing: [u8] = embed "../examples/valley.out"

fn with_tool(scene: fn()) {
  scenarios.run(main, autostart: false, files: [("valley", valley.utf8_lossy())], scene)
}

// Runs the command on a new machine, with this history as its standard input.
pub fn run_tool(arguments: Str, input: Str = "") -> CommandResult {
  var outcome: CommandResult? = none
  with_tool(() => { outcome = run_command(arguments, input: input) })
  outcome else panic("the command was run")
}

pub fn printed(stdout: Str) -> CommandResult { CommandResult { stdout } }

pub fn mistake(line: Int, reason: Str) -> CommandResult {
  CommandResult { exit_code: 1, stderr: "covenant: line {line}: {reason}\n" }
}

pub const two_year_terms_text = board_terms_text.replace("10 years", "2 years")

// Its protection ends on 2002-01-01, and its 10 house sites lapse.
pub const leaving_farm = two_year_terms_text + """
  2000-01-01 add 1: 400 acres owned by Ada
  2000-01-01 enroll 1 as A
  2000-02-01 notice 1

  """

test "the example prints its standing, from a file or from standard input" with scenarios {
  expected = printed(valley_standing.utf8_lossy())
  expect run_tool("valley --on 2027-01-07") == expected
  expect run_tool("--on 2027-01-07", valley.utf8_lossy()) == expected
}

test "a file can have CR LF, comments, its latest entry first and its terms last" with scenarios {
  entries = """
    # Latest first.
    2024-06-02 permit 103
    2024-03-01 divide 101: 102 gets 80 acres, 103 gets 40 acres
    2024-03-01 sell 103 to Bo

    2024-01-01 add 101: 120 acres owned by Ada
    2024-01-01 enroll 101 as A1

    # The terms.

    """
  expected = """
    Standing on 2024-06-01

    Parcel 102 (Ada): 80 acres, 80 protected, 2 house sites left
      A1  80 acres  2 sites  renews yearly; notice now would end it on 2034-01-01
      Next farming report due by 2025-01-01

    Parcel 103 (Bo): 40 acres, 40 protected, 1 house site left
      A1  40 acres  1 site  renews yearly; notice now would end it on 2034-01-01
      Next farming report due by 2025-01-01

    2 parcels: 120 acres, 120 protected, 3 house sites left
    Needing attention: 0

    """
  county = (entries + board_terms_text).replace("\n", "\r\n")
  with_tool(() => {
    scenarios.write_file("county.txt", county)
    expect run_command("county.txt --on 2024-06-01") == printed(expected)
  })
}

test "the day is today unless it's given" with scenarios {
  with_tool(() => {
    expect run_command("valley").stdout.starts_with("Standing on {time.date(Clock.now())}\n")
  })
}

test "--attention lists just the parcels with something wrong" with scenarios {
  input = board_terms_text + """
    2020-01-01 add a: 1 acre owned by Ada
    2020-01-01 enroll a as A1
    2020-01-01 add b: 5 acres owned by Bo
    2020-02-01 notice a
    2020-03-01 permit a
    2029-06-01 report a idle
    """
  expected = """
    Standing on 2030-01-01

    Parcel a (Ada): 1 acre, 0 protected, 0 house sites left
      A1/2030  1 acre  0 sites  protection ended on 2030-01-01
      BREACH (house): a house was permitted on a on 2020-03-01 with no site left on A1/2030
      BREACH (farming): a report on 2029-06-01 said that a wasn't being farmed

    2 parcels: 6 acres, 0 protected, 0 house sites left
    Needing attention: 1

    """
  expect run_tool("--on 2030-01-01 --attention", input) == printed(expected)
}

test "--attention lists an overdue report, and a breach that a later report doesn't close"
    with scenarios {
  input = board_terms_text + """
    2023-05-31 add 101: 80 acres owned by Ada
    2023-05-31 enroll 101 as A1
    2023-06-01 add 205: 80 acres owned by Bo
    2023-06-01 enroll 205 as A2
    2024-01-01 add 301: 40 acres owned by Cy
    2024-01-01 enroll 301 as A3
    2024-03-01 report 301 idle
    2024-04-01 report 301 farmed
    """
  expected = """
    Standing on 2024-06-01

    Parcel 101 (Ada): 80 acres, 80 protected, 2 house sites left
      A1  80 acres  2 sites  renews yearly; notice now would end it on 2034-05-31
      OVERDUE: a farming report was due by 2024-05-31

    Parcel 301 (Cy): 40 acres, 40 protected, 1 house site left
      A3  40 acres  1 site  renews yearly; notice now would end it on 2034-01-01
      Next farming report due by 2025-04-01
      BREACH (farming): a report on 2024-03-01 said that 301 wasn't being farmed

    3 parcels: 200 acres, 200 protected, 5 house sites left
    Needing attention: 2

    """
  expect run_tool("--on 2024-06-01 --attention", input) == printed(expected)
}

test "--terms with --attention is a bad option" with scenarios {
  refused = run_tool("--on 2020-06-01 --terms --attention", board_terms_text)
  expect refused.exit_code == 2 and refused.stdout == ""
  expect refused.stderr.contains("--terms can't be used with --attention")
}

test "a mistake prints no standing, and each failure has its exit code" with scenarios {
  expect run_tool("", board_terms_text + "2020-01-01 sell a to Bo")
    == mistake(6, "there's no parcel a on that date")

  expect run_tool("x")
    == CommandResult { exit_code: 2, stderr: "covenant: \"x\": no such file or folder\n" }
  expect run_tool("valley --on 2027-02-30").exit_code == 2
  expect run_tool("--help").stdout.contains("usage")
}

test "a division that doesn't add up is a mistake, even after the day reported on" with scenarios {
  input = board_terms_text + """
    2024-01-01 add 101: 120 acres owned by Ada
    2024-01-01 enroll 101 as A1
    2024-07-01 divide 101: 102 gets 80 acres, 103 gets 39.999 acres
    """
  expect run_tool("--on 2024-06-01", input)
    == mistake(8, "no parcel gets the last 0.001 acres of portion A1")
}

test "a reader that goes away ends the tool with 141" with scenarios {
  with_tool(() => {
    process = start_command("valley")
    process.close_output()
    expect process.wait_for_exit(1m) == 141
  })
}

test "a name can't send escape codes to the terminal" with scenarios {
  added =
    run_tool("--on 2020-01-01", board_terms_text + "2020-01-01 add a: 1 acre owned by \u{1b}[2J")
  expect added.stdout.contains("Parcel a (\u{fffd}[2J)")
}

// Changes one byte of the example, or truncates it there.
test "damaged input is read or refused, with no panic or hang" (position: u16, new_byte: u8?) {
  var input = copy valley
  index = Int(position) % input.size
  if new_byte is some(byte) { input[index] = byte } else { input.truncate(index) }
  _ = tasks.isolated(limits: tasks.Limits { cpu: :total(1s), memory: 1 << 28 }, () => {
    found = standing.of_history(history.parse(input.utf8_lossy()), date("2027-01-07")) catch _ {
      return 0
    }

    printout.text(found).size
  })
}
