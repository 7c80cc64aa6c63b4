import ./helpers { board_terms, date }
import ./terms { Renewal }

const ten_years = Renewal { years: 10, notice_days: 90 }

fn signed(start: Date, renewal: Renewal = ten_years) -> Agreement {
  Agreement { name: "A", start, terms: Terms { ..board_terms, renewal } }
}

fn end_of(start: Str, notice: Str, renewal: Renewal = ten_years) -> Date? {
  signed(date(start), renewal).end_after_notice(date(notice))
}

test "a notice in the first year leaves just the first term" {
  expect end_of("2010-01-01", "2010-01-01") == date("2020-01-01")
  expect end_of("2010-01-01", "2010-01-01", Renewal { years: 1, notice_days: 0 })
    == date("2011-01-01")
}

test "a notice that's a day late lets the agreement renew once more" {
  expect end_of("2010-01-01", "2020-10-03") == date("2030-01-01")
  expect end_of("2010-01-01", "2020-10-04") == date("2031-01-01")
  expect end_of("2010-01-01", "2021-01-01") == date("2031-01-01")
}

test "with no notice period, a notice on an anniversary stops that day's renewal" {
  expect end_of("2007-10-01", "2034-10-01", Renewal { years: 1, notice_days: 0 })
    == date("2034-10-01")
}

test "an agreement from a leap day ends on the last day of February" {
  expect end_of("2012-02-29", "2012-06-01") == date("2022-02-28")
  expect end_of("2012-02-29", "2014-06-01") == date("2024-02-29")
}

test "there's no end date past the year 9999" {
  expect end_of("2010-01-01", "9989-06-01") == date("9999-01-01")
  expect end_of("2010-01-01", "9990-06-01") is none
  expect end_of("2010-01-01", "9999-12-31") is none
}

test "protection stops on the end date" {
  cover = Cover.ending(signed(date("2010-01-01")), date("2030-01-01"))
  expect cover.protects_on(date("2029-12-31")) and not cover.protects_on(date("2030-01-01"))
  expect cover.label() == "A/2030"
}

test "the end date is what renewing a year at a time gives" {
  renewal = Renewal { years: each(1, 10), notice_days: each(0, 90, 400) }
  start = date(each("2011-01-01", "2011-12-31", "2012-02-28", "2012-02-29", "2012-03-01"))
  for notice in start.through(date("2017-03-02")) {
    var renewals = 0
    while start.plus_months(12 * (renewals + 1)) is some(anniversary)
        and time.days_between(notice, anniversary) < renewal.notice_days {
      renewals += 1
    }

    expect signed(start, renewal).end_after_notice(notice)
      == start.plus_months(12 * (renewal.years + renewals))
  }
}
