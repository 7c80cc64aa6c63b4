import ./helpers { date, board_terms, portions_of }
import ./terms { Renewal, Terms }

fn Parcel.enroll_on(
  edit self,
  day: Str,
  name: Str,
  tract: Tract? = none,
  terms: Terms = board_terms,
) {
  @enroll(Agreement { name, start: date(day), terms }, tract)
}

fn Parcel.notice_on(edit self, day: Str, noticed: Noticed) { @give_notice(noticed, date(day)) }

// A farm that was enrolled in two stages, with its yard left out.
fn farm() -> Parcel {
  var parcel = Parcel.new("Ada", 205, date("2009-01-01"))
  parcel.enroll_on("2010-01-01", "A1", Tract { acres: 120 })
  parcel.enroll_on("2012-07-01", "A2", Tract { acres: 79.999, portion: "open" })
  parcel
}

test "an enrollment grants a house site for each whole 40 acres" {
  expect portions_of(farm().land) == "A1 120 3, A2 79.999 1, open 5.001 0"
}

test "protected land can't be enrolled again until its agreement has ended" {
  var parcel = farm()
  expect parcel.enroll_on("2015-01-01", "A3", Tract {
    acres: 1,
    portion: "A1",
  }) fails :already_protected

  parcel.notice_on("2015-01-01", :whole)
  parcel.enroll_on("2015-02-01", "A3")
  expect parcel.enroll_on("2024-06-30", "A4") fails :already_protected
  parcel.enroll_on("2024-07-01", "A4")
  expect portions_of(parcel.land) == "A1/2025 120 3, A3 5.001 0, A4 79.999 1"
}

test "a notice on a whole parcel ends each agreement on its own date" {
  var parcel = farm()
  parcel.notice_on("2020-06-01", :whole)
  expect portions_of(parcel.land) == "A1/2030 120 3, A2/2030 79.999 1, open 5.001 0"
  expect parcel.land.protected_acres(date("2030-01-01")) == 79.999
  expect parcel.notice_on("2021-06-01", :whole) fails :not_renewing
}

test "a notice on a tract leaves the rest renewing" {
  var parcel = farm()
  parcel.notice_on("2020-06-01", :tract(Tract { acres: 30, portion: "A1" }, none))
  parcel.notice_on("2022-06-01", :tract(Tract { acres: 50, portion: "A1" }, 0))
  expect portions_of(parcel.land)
    == "A1 40 2, A1/2030 30 1, A1/2032 50 0, A2 79.999 1, open 5.001 0"
}

test "a notice has to name land that renews" {
  var parcel = farm()
  expect parcel.notice_on("2020-06-01", :tract(Tract { acres: 1 }, none)) fails :portion_needed(_)
  expect parcel.notice_on(
    "2020-06-01",
    :tract(Tract { acres: 1, portion: "open" }, none),
  ) fails :not_renewing
  expect parcel.notice_on(
    "2020-06-01",
    :tract(Tract { acres: 121, portion: "A1" }, none),
  ) fails :too_many_acres("A1", _)
  expect parcel.notice_on("9999-01-01", :whole) fails :past_calendar
}

test "each portion's house sites, report and end date go by its own agreement's terms" {
  var parcel = farm()
  parcel.enroll_on("2015-07-01", "A3", terms: Terms {
    ..board_terms,
    renewal: Renewal { years: 3, notice_days: 30 },
    acres_per_site: 2.5,
    report_months: 6,
  })

  parcel.land.mark_reported(date("2020-01-01"))
  parcel.notice_on("2020-06-01", :whole)
  expect portions_of(parcel.land) == "A1/2030 120 3, A2/2030 79.999 1, A3/2022 5.001 2"
  expect parcel.land.report_due(date("2022-06-30")) == date("2020-07-01")
  expect parcel.land.report_due(date("2022-07-01")) == date("2021-01-01")
}
