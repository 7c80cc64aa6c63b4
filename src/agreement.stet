// An agreement's calendar: when it renews, and when an exit notice ends it.
import time { Date }
import ./terms { Terms }

// It keeps the terms that were in force at its enrollment, through every renewal.
pub data Agreement { name: Text, start: Date, terms: Terms }

// What binds a piece of land. The date in `ending` is its first day without protection.
pub type Cover = open | renewing(Agreement) | ending(Agreement, Date)

// The agreement that this land was last enrolled under, even if that has ended.
pub fn Cover.agreement(self) -> read Agreement? {
  match self {
    :open => none
    :renewing(agreement) | :ending(agreement, _) => agreement
  }
}

// What the claims mean by protected land: its agreement still renews, or has at least that day left
// to run. Claims use this and not `protects_on`, so that a slip there can't change them too.
pub spec fn Cover.is_in_force(self, day: Date) -> Bool {
  self is :renewing(_)
    or (self is :ending(_, end) and (end.year, end.month, end.day) > (day.year, day.month, day.day))
}

pub spec fn Agreement.protects(self, cover: Cover, day: Date) -> Bool {
  cover.is_in_force(day) and cover is :renewing(own) | :ending(own, _) and own == self
}

// This land was enrolled, and its protection is over.
pub spec fn Cover.is_lapsed(self, day: Date) -> Bool { self is not :open and not @is_in_force(day) }

pub fn Cover.protects_on(self, day: Date) -> Bool {
  claim result == @is_in_force(day)

  match self {
    :open => false
    :renewing(_) => true
    :ending(_, end) => day < end
  }
}

pub fn Cover.has_ended_by(self, day: Date) -> Bool {
  claim result == @is_lapsed(day)

  self is :ending(_, end) and end <= day
}

// The name that a history uses for land under this cover. An agreement can only end on an
// anniversary, so the year is enough to tell its end dates apart.
pub fn Cover.label(self) -> Text {
  match self {
    :open => "open"
    :renewing(agreement) => agreement.name
    :ending(agreement, end) => "{agreement.name}/{end.year}"
  }
}

// The agreement renews on this date, unless a notice stops it.
spec fn Agreement.has_anniversary(self, date: Date) -> Bool {
  date.year > @start.year and @start.plus_months(12 * (date.year - @start.year)) == date
}

// Returns the day that protection ends if an exit notice is given on `notice`, or none if that's
// past the end of the calendar.
pub fn Agreement.end_after_notice(self, notice: Date) -> Date? {
  spec renewal = @terms.renewal

  // The first term is always served in full.
  claim if result is some(end) { end.year >= @start.year + renewal.years }
  claim if result is some(end) {
    end.month == @start.month and (end.day == @start.day or (end.month == 2 and end.day == 28))
  }

  // Even a notice that's just in time leaves all but one year of a term to run.
  claim if result is some(end) {
    (end.year - (renewal.years - 1), end.month, @start.day)
      >= (notice.year, notice.month, notice.day)
  }

  // A renewal is stopped if, and only if, the notice comes at least the notice period before it.
  claim if result is some(end) {
    @has_anniversary(end) and every date: Date {
      if @has_anniversary(date) {
        (end.year < date.year + renewal.years)
          == (time.days_between(notice, date) >= renewal.notice_days)
      }
    }
  }

  // There's an end date whenever the calendar has room for it.
  claim every date: Date {
    if @has_anniversary(date) and time.days_between(notice, date) >= renewal.notice_days {
      result is not none or date.year + renewal.years - 1 > 9999
    }
  }

  earliest_stop = try notice.plus_days(@terms.renewal.notice_days)
  var first_stopped = max(earliest_stop.year, @start.year + 1)
  if (try @anniversary_in(first_stopped)) < earliest_stop { first_stopped += 1 }
  @anniversary_in(first_stopped - 1 + @terms.renewal.years)
}

// An agreement that starts on February 29 renews on February 28 in a common year.
fn Agreement.anniversary_in(self, year: Int) -> Date? {
  Date.of(year, @start.month, @start.day) else Date.of(year, @start.month, 28)
}
