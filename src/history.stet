// Reads the board's terms and history from the text format that README.md describes.
import time { Date }
import ./acres { Acres, Area, max_acres }
import ./breach { Kind }
import ./division { Share }
import ./parcel { LandUse, Tract }
import ./register { Entry, Event }
import ./terms { Amendment, Days, Months, Renewal, Terms, Years }

// The lines are in date order, and those on the same day are in the order they were written.
pub type History { pub readonly terms: Terms, pub readonly lines: List<Line> }
  claim every later in 0..@lines.size {
    every earlier in 0..later { @lines[earlier].entry.date <= @lines[later].entry.date }
  }

pub data Line { number: Int, entry: Entry }

pub data Mistake { line: Int?, message: Text }

Mistake is Shown {
  fn text(self) -> Text {
    if @line is some(number) { "line {number}: {@message}" } else { @message }
  }
}

// What's wrong with a line, before its number is attached.
type Unreadable { message: Text }

table Term       | title: Str             | unit: Str {
  years          | "term"                 | "year"
  notice_days    | "exit notice"          | "day"
  minimum_size   | "minimum size"         | "acre"
  acres_per_site | "land per house site"  | "acre"
  report_months  | "farming report every" | "month"
}

table Verb | form: Str {
  add      | "add PARCEL: N acres owned by OWNER"
  enroll   | "enroll PARCEL as AGREEMENT[: N acres [of PORTION]]"
  sell     | "sell PARCEL to OWNER"
  notice   | "notice PARCEL[: N acres [of PORTION] [with N sites]]"
  divide   | "divide PARCEL: PARCEL gets N acres [of PORTION] [with N sites], ..."
  merge    | "merge PARCEL PARCEL ... into PARCEL"
  permit   | "permit PARCEL [on PORTION]"
  report   | "report PARCEL farmed|idle"
  resolve  | "resolve PARCEL division|house|farming [of DATE]"
  amend    | "amend TERM: N years|days|acres|months"
  move     | "move PARCEL to PARCEL: N acres [of PORTION] [with N sites]"
}

data Stated { line: Int, amount: Text }

pub fn parse(text: Str) -> History fails Mistake {
  var stated = Map<Term, Stated>(), lines = List<Line>()
  for index, written in text.trim_prefix("\u{feff}").lines() {
    line = written.trim()
    number = index + 1

    // What looks like the next entry would be read as part of a comment or a name.
    if line.chars.any(is_line_break) {
      fail Mistake {
        line: number,
        message: "this line has a stray line break in it, so end each line with LF or CR LF",
      }
    }

    if line.is_empty() or line.starts_with("#") { continue }
    {
      if line[0].is_digit() {
        lines.push(Line { number, entry: parse_entry(line) })
      } else {
        (term, amount) = parse_term(line)
          else fail Unreadable { message: "expected a date, or one of {term_titles()}" }
        if stated.has(term) {
          fail Unreadable { message: "the {term.title} line is given twice" }
        }

        stated[term] = Stated { line: number, amount }
      }
    } catch e {
      fail Mistake { line: number, message: e.message }
    }
  }

  lines.sort_by(line => line.entry.date)
  History { terms: terms_from(stated), lines }
}

fn is_line_break(char: Char) -> Bool { char is '\n'..='\r' | '\u{85}' | '\u{2028}' | '\u{2029}' }

fn term_titles() -> Text { Term.all.map(term => term.title).join(", ") }

// Returns none if the line doesn't begin with the title of a term.
fn parse_term(line: Str) -> (Term, Text)? fails Unreadable {
  (title, value) = line.cut(':')
  term = try Term.all.first_where(term => term.title == title.trim())
  if (value else "").words().list() is [amount, unit] and unit.trim_suffix("s") == term.unit {
    return (term, amount)
  }

  fail Unreadable { message: "expected {term.title}: N {term.unit}s" }
}

fn terms_from(stated: Map<Term, Stated>) -> Terms fails Mistake {
  Terms {
    renewal: Renewal {
      years: term_value(stated, :years, amount => Years.of(try amount.to_int())),
      notice_days: term_value(stated, :notice_days, amount => Days.of(try amount.to_int())),
    },
    minimum_size: term_value(stated, :minimum_size, area_of),
    acres_per_site: term_value(stated, :acres_per_site, area_of),
    report_months: term_value(stated, :report_months, amount => Months.of(try amount.to_int())),
  }
}

fn term_value<T: Plain>(stated: Map<Term, Stated>, term: Term, read: fn(Str) -> T?) -> T
    fails Mistake {
  given = stated.get(term)
    else fail Mistake { line: none, message: "the terms need a line {term.title}: N {term.unit}s" }
  read(given.amount)
    else fail Mistake { line: given.line, message: not_allowed(term, given.amount) }
}

fn not_allowed(term: Term, amount: Str) -> Text { "{amount} {term.unit}s isn't allowed here" }

fn amendment_of(term: Term, amount: Str) -> Amendment? {
  match term {
    :years => :years(try Years.of(try amount.to_int()))
    :notice_days => :notice_days(try Days.of(try amount.to_int()))
    :minimum_size => :minimum_size(try area_of(amount))
    :acres_per_site => :acres_per_site(try area_of(amount))
    :report_months => :report_months(try Months.of(try amount.to_int()))
  }
}

fn area_of(amount: Str) -> Area? { Area.of(try Acres.read(amount)) }

fn parse_entry(line: Str) -> Entry fails Unreadable {
  words = line.words().list()
  date = parse_date(words[0])
  verb = Verb.from_name(words.get(1) else "")
    else fail Unreadable { message: "expected one of {Verb.all.map(verb => verb.name).join(", ")}" }
  event = parse_event(verb, words[2..].join(" "))
    else fail Unreadable { message: "expected {verb.form}" }
  Entry { date, event }
}

// Returns none if the words after the verb don't have its form.
fn parse_event(verb: Verb, text: Str) -> Event? fails Unreadable {
  (before_colon, details) = text.cut(':')
  subject = before_colon.words().list()
  words = text.words().list()
  match verb {
    :add => {
      [name] = subject else return none
      detail = (try details).words().list()
      [amount, "acre" | "acres", "owned", "by", _, ..] = detail else return none
      :add(new_name(name), parse_area(amount), parse_owner(verb, detail[4..]))
    }
    :enroll => {
      [name, "as", agreement] = subject else return none
      tract: Tract? = if details is some(part) {
        try parse_tract(part.words().list())
      } else {
        none
      }

      :enroll(name, new_name(agreement), tract)
    }
    :sell => {
      [name, "to", _, ..] = words else return none
      :sell(name, parse_owner(verb, words[2..]))
    }
    :notice => {
      [name] = subject else return none
      part = details else return :notice(name, :whole)
      (tract, sites) = try parse_tract_with_sites(part.words().list())
      :notice(name, :tract(tract, sites))
    }
    :divide => {
      [name] = subject else return none
      var shares = List<Share>()
      for part in (try details).split(',') { shares.push(try parse_share(part.words().list())) }
      :divide(name, shares)
    }
    :merge => {
      [.., "into", into] = words else return none
      :merge(words[..words.size - 2].map(name => Text(name)), new_name(into))
    }
    :permit => match words {
      [name] => :permit(name, none)
      [name, "on", portion] => :permit(name, portion)
      else => none
    }
    :report => {
      [name, use] = words else return none
      :report(name, try LandUse.from_name(use))
    }
    :resolve => match words {
      [name, kind] => :resolve(name, try Kind.from_name(kind), none)
      [name, kind, "of", dated] => :resolve(name, try Kind.from_name(kind), parse_date(dated))
      else => none
    }
    :amend => {
      if details is none { return none }
      (term, amount) = parse_term(text)
        else fail Unreadable { message: "expected amend, and then one of {term_titles()}" }
      :amend(amendment_of(term, amount) else fail Unreadable { message: not_allowed(term, amount) })
    }
    :move => {
      [from, "to", to] = subject else return none
      (strip, sites) = try parse_tract_with_sites((try details).words().list())
      :move(from, to, strip, sites)
    }
  }
}

fn parse_share(words: [Str]) -> Share? fails Unreadable {
  [name, "gets", ..] = words else return none
  (tract, sites) = try parse_tract_with_sites(words[2..])
  Share { parcel: new_name(name), tract, sites }
}

fn parse_tract_with_sites(words: [Str]) -> (Tract, Size?)? fails Unreadable {
  [.., "with", count, "site" | "sites"] = words else return (try parse_tract(words), none)
  sites = try site_count(count)
  (try parse_tract(words[..words.size - 3]), sites)
}

// A count that's too large for a Size is read as the largest one. No portion has that many sites,
// so it's ignored or refused just as the exact number would be.
fn site_count(written: Str) -> Size? {
  count = written.parse_int() catch e {
    return if e is :too_large and not written.starts_with("-") { Size.largest() } else { none }
  }

  Size.of(min(count, Size.largest()))
}

fn parse_tract(words: [Str]) -> Tract? fails Unreadable {
  match words {
    [amount, "acre" | "acres"] => Tract { acres: parse_area(amount) }
    [amount, "acre" | "acres", "of", portion] => Tract { acres: parse_area(amount), portion }
    else => none
  }
}

fn parse_date(word: Str) -> Date fails Unreadable {
  Date.parse(word) else fail Unreadable { message: "{word} isn't a date such as 2027-01-31" }
}

fn parse_area(amount: Str) -> Area fails Unreadable {
  area_of(amount) else fail Unreadable {
    message: "{amount} isn't an acreage from 0.001 to {max_acres.to_int(:down)}, with at most three decimals",
  }
}

// Other entries name part of a parcel after a colon. If that were read as more of the owner's name,
// they'd get the whole parcel.
fn parse_owner(verb: Verb, words: [Str]) -> Text fails Unreadable {
  owner = words.join(" ")
  if owner.has(':') {
    advice = if verb is :sell { "; to sell a part, divide the parcel first" } else { "" }
    fail Unreadable { message: "an owner's name can't have a colon in it{advice}" }
  }

  owner
}

// A later line couldn't refer to a name that had the format's own punctuation in it.
fn new_name(name: Str) -> Text fails Unreadable {
  if name.has(',') or name.has(':') {
    fail Unreadable { message: "a name can't have a comma or a colon in it" }
  }

  name
}
