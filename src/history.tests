import ./helpers { board_terms, date, board_terms_text }
import ./standing

fn event_of(words: Str) -> Event {
  parse("{board_terms_text}2020-01-01 {words}").lines[0].entry.event
}

fn mistake_in(text: Str) -> Text {
  _ = parse(text) catch e { return "{e}" }
  "no mistake"
}

test "the terms are read, whatever the line endings" {
  expect parse(board_terms_text).terms == board_terms
  expect parse("\u{feff}# Notes\r\n\r\n" + board_terms_text.replace("\n", " \r\n")).terms
    == board_terms
}

test "an entry after a stray carriage return doesn't become part of the buyer's name" {
  expect mistake_in("{board_terms_text}2020-01-01 sell a to Bo\r2020-02-01 notice a")
    == "line 6: this line has a stray line break in it, so end each line with LF or CR LF"
}

test "no kind of line swallows the next entry, whatever line break is between them" {
  line = each(
    "# A comment",
    "2020-01-01 add a: 1 acre owned by Ada",
    "2020-01-01 sell a to Bo",
    "2020-01-01 merge a b into c",
    "2020-01-01 notice a",
  )
  line_break = each("\n", "\r\n", "\r", "\u{b}", "\u{c}", "\u{85}", "\u{2028}", "\u{2029}")
  text = "{board_terms_text}{line}{line_break}2020-02-01 merge x y into z"
  if line_break.ends_with("\n") {
    expect parse(text).lines.last()?.entry.event == Event.merge(["x", "y"], "z")
  } else {
    expect mistake_in(text).starts_with("line 6: this line has a stray line break")
  }
}

test "each kind of entry is read" {
  expect event_of("add 7-1:  80.125 acres owned by Pat O'Neil, Jr.")
    == :add("7-1", 80.125, "Pat O'Neil, Jr.")
  expect event_of("enroll a as A1") == :enroll("a", "A1", none)
  expect event_of("enroll a as A1: 1 acre of open")
    == :enroll("a", "A1", Tract { acres: 1, portion: "open" })
  expect event_of("sell a to Trust #2, Lind") == :sell("a", "Trust #2, Lind")
  expect event_of("sell a to Bo, 40 acres") == :sell("a", "Bo, 40 acres")
  expect event_of("notice a") == :notice("a", :whole)
  expect event_of("notice a: 5 acres with 1 site") == :notice("a", :tract(Tract { acres: 5 }, 1))
  expect event_of("divide a: b gets 5 acres, c gets 6 acres of A1/2030 with 0 sites")
    == :divide("a", [
      Share { parcel: "b", tract: Tract { acres: 5 } },
      Share { parcel: "c", tract: Tract { acres: 6, portion: "A1/2030" }, sites: 0 },
    ])
  expect event_of("merge a b c into d") == :merge(["a", "b", "c"], "d")
  expect event_of("permit a") == :permit("a", none)
    and event_of("permit a on A1") == :permit("a", "A1")
  expect event_of("report a idle") == :report("a", :idle)
  expect event_of("resolve a house") == :resolve("a", :house, none)
  expect event_of("resolve a house of 2019-02-01") == :resolve("a", :house, date("2019-02-01"))
  expect event_of("move a to b: 3 acres") == :move("a", "b", Tract { acres: 3 }, none)
  expect event_of("move a to b: 2.5 acres of A1/2034 with 1 site")
    == :move("a", "b", Tract { acres: 2.5, portion: "A1/2034" }, 1)
}

test "entries are put in date order, and keep their order within a day" {
  history = parse("{board_terms_text}2021-01-01 notice a\n2020-01-01 notice b\n2020-01-01 notice a")
  expect history.lines.map(line => line.number) == [7, 8, 6]
}

test "each term is given once, in its own unit" {
  expect mistake_in("") == "the terms need a line term: N years"
  expect mistake_in(board_terms_text + "term: 5 years") == "line 6: the term line is given twice"
  expect mistake_in("exit notice: 3 months") == "line 1: expected exit notice: N days"
  expect mistake_in(board_terms_text.replace("10 years", "0 years"))
    == "line 1: 0 years isn't allowed here"
  expect mistake_in("colour: green").starts_with("line 1: expected a date, or one of term, ")
}

test "an amendment names any one of the five terms" {
  expect event_of("amend term: 1 year") == :amend(:years(1))
  expect event_of("amend exit notice: 0 days") == :amend(:notice_days(0))
  expect event_of("amend minimum size : 12.5 acres") == :amend(:minimum_size(12.5))
  expect event_of("amend land per house site:80 acres") == :amend(:acres_per_site(80))
  expect event_of("amend farming report every: 6 months") == :amend(:report_months(6))
}

test "anything else after amend is a mistake on that line" {
  (words, start) = each(
    ("", "expected amend TERM: N years|days|acres|months"),
    ("term 5 years", "expected amend TERM: N years|days|acres|months"),
    ("A1 term: 5 years", "expected amend, and then one of term, exit notice, "),
    ("term:", "expected term: N years"),
    ("term: 5 months", "expected term: N years"),
    ("term: 5 years, exit notice: 30 days", "expected term: N years"),
    ("term: 0 years", "0 years isn't allowed here"),
  )
  expect mistake_in("{board_terms_text}2020-01-01 amend {words}").starts_with("line 6: {start}")
}

test "an amendment takes just the values that the undated term takes, and means the same" {
  term = each(Term.all)
  amounts = "-1 0 0.0001 0.001 1 1.5 1,200 9999 10000 119988 119989 3652424 3652425 40000000000 40000000000.001 x"
  written = "{term.title}: {each(amounts.words().list())} {term.unit}s"
  edited = board_terms_text.replace(board_terms_text.lines()[Int(term)], written)
  if mistake_in(edited) == "no mistake" {
    :amend(amendment) = event_of("amend {written}") else panic("its verb is amend")
    var amended = board_terms
    amended.amend(amendment)
    expect amended == parse(edited).terms
  } else {
    expect event_of("amend {written}") fails Mistake { line: 6, .. }
  }
}

test "an amendment doesn't stand in for an undated term" {
  expect mistake_in("2000-01-01 amend " + board_terms_text) == "the terms need a line term: N years"
}

test "a mistake in an entry gives its line and the form to use" {
  expect mistake_in("2021-02-29 notice a") == "line 1: 2021-02-29 isn't a date such as 2027-01-31"
  expect mistake_in("2021-02-28").starts_with("line 1: expected one of add, enroll, ")
  expect mistake_in("\n2021-02-28 sell a to") == "line 2: expected sell PARCEL to OWNER"
  expect mistake_in("2021-02-28 merge a b into c,d")
    == "line 1: a name can't have a comma or a colon in it"
}

test "a notice that can't be read is never taken to mean the whole parcel" {
  line = each("notice a 5 acres", "notice a:", "notice a: 5", "notice a: 5 acres with -1 sites")
  expect mistake_in("2021-02-28 {line}").starts_with("line 1: expected notice PARCEL")
}

test "a move names two parcels and one strip" {
  words = each(
    "a to b",
    "a to b:",
    "a b: 3 acres",
    "a to b c: 3 acres",
    "a to b: 3 acres of A1, 2 acres of A2",
    "a to b: 3 acres with -1 sites",
  )
  expect mistake_in("2021-02-28 move {words}")
    == "line 1: expected move PARCEL to PARCEL: N acres [of PORTION] [with N sites]"
}

test "a strip can't be zero acres" {
  expect mistake_in("2021-02-28 move a to b: 0 acres").starts_with("line 1: 0 isn't an acreage")
}

test "a resolve whose date can't be read is never taken to mean every date" {
  words = each("of", "2020-02-01", "on 2020-02-01", "of 2020-02-01 2020-03-01")
  expect mistake_in("2021-02-28 resolve a house {words}")
    == "line 1: expected resolve PARCEL division|house|farming [of DATE]"
}

fn deed_with(count: Str) -> Event { event_of("divide a: b gets 1 acre with {count} sites") }

test "a count of house sites can be any whole number, however large, but nothing else" {
  huge = "9".repeat(each(17, 19, 400))
  expect deed_with(huge) == deed_with("{Size.largest()}")
  bad = each("-1", "-{huge}", "{huge}x", "{huge}.5", "many")
  expect deed_with(bad) fails Mistake { message, .. } and message.starts_with("expected divide")
}

const two_parcels = """
  2020-01-01 add a: 160 acres owned by Ada
  2020-01-01 add b: 160 acres owned by Ada
  2020-01-01 enroll a as A1
  2020-01-01 report a idle
  """

// A valid entry of each kind that can follow `two_parcels`.
table whole_parcel_entry(verb: Verb) -> Str {
  :add     => "add c: 160 acres owned by Bo Lind"
  :enroll  => "enroll b as A2"
  :sell    => "sell a to Bo Lind"
  :notice  => "notice a"
  :divide  => "divide a: c gets 80 acres, d gets 80 acres of A1"
  :merge   => "merge a b into c"
  :permit  => "permit a on A1"
  :report  => "report a farmed"
  :resolve => "resolve a farming"
  :amend   => "amend minimum size: 60 acres"
  :move    => "move a to b: 3 acres"
}

// Returns the acreage of every portion in the county.
fn portions_after(entry: Str) -> List<Acres> {
  written = parse("{board_terms_text}{two_parcels}\n2020-01-01 {entry}")
  found = standing.of_history(written, date("2020-01-01"))
  found.parcels.flat_map(parcel => parcel.portions.map(portion => portion.acres))
}

test "an entry that names part of a parcel applies to that part, or is refused" {
  verb = each(Verb.all)
  whole = whole_parcel_entry(verb)
  expect not portions_after(whole).has(40)

  words = whole.words().list()
  at = each(1..=words.size)
  part = each(": 40 acres", " : 40 acres", ":40 acres")
  entry = "{words[..at].join(" ")}{part} {words[at..].join(" ")}"
  if verb is :enroll | :notice and at == words.size {
    expect portions_after(entry).has(40)
  } else {
    expect portions_after(entry) fails Mistake { line: 10, .. }
  }
}

test "an owner's name is read as it's written, and can have any mark but a colon" {
  mark = Char(u8(each(0x21..0x7f)))
  owner = each("{mark}", "{mark} Lind", "Bo{mark}Lind", "Trust #2{mark} Lind", "Lind, Bo{mark}")
  added = "add a: 1 acre owned by {owner}"
  sold = "sell a to {owner}"
  if mark == ':' {
    expect event_of(each(added, sold)) fails Mistake { line: 6, message }
      and message.contains("colon")
  } else {
    expect event_of(added) == :add("a", 1, owner) and event_of(sold) == :sell("a", owner)
  }
}

test "an acreage is never rounded, zero or negative" {
  amount = each("0", "-5", "1.0001", "1,200", "40000000001", "99999999999999999999")
  expect mistake_in("2021-02-28 add a: {amount} acres owned by Ada")
    .starts_with("line 1: {amount} isn't an acreage")
}
