fn day(iso_date: Str) -> Day {
  date = time.Date.parse(iso_date) else panic("that's a date")
  date.day_number()
}

const may_10 = MonthDay { month: 5, day: 10 }
const october_5 = MonthDay { month: 10, day: 5 }

test "a date is a month's name and a day, in either order" {
  expect MonthDay.parse(each("May 10", "10 may", "  MAY   10 ")) == may_10
  expect MonthDay.parse(each("Oct 5", "october 05", "5 Octo")) == october_5
}

test "a date that's unclear, or doesn't come every year, is refused" {
  unclear = each("", "5/10", "5 10", "Ma 10", "May", "Mayo 10", "May 10 2027")
  expect MonthDay.parse(unclear) is none
  expect MonthDay.parse(each("May 0", "May -1", "Apr 31", "Feb 29")) is none
}

test "the season is the one that's under way, or else the next" {
  for start in ["2026-10-05", "2027-01-07", "2027-07-01", "2027-10-04"] {
    expect Season.new(may_10, october_5, day(start)) == Season {
      start: day(start),
      this_year: Frosts { last: day("2027-05-10"), first: day("2027-10-05") },
      next_year: Frosts { last: day("2028-05-10"), first: day("2028-10-05") },
    }
  }
}

test "a southern season runs through New Year" {
  season = Season.new(october_5, may_10, day("2027-08-01"))
  expect season.this_year == Frosts { last: day("2027-10-05"), first: day("2028-05-10") }
  expect season.next_year == Frosts { last: day("2028-10-05"), first: day("2029-05-10") }
}

test "both years have the gardener's dates, in order" (
  last: MonthDay,
  first: MonthDay,
  start: u16,
) {
  season = Season.new(last, first, start)
  expect start < season.this_year.first <= Int(start) + 366
  expect season.this_year.first <= season.next_year.last
  for frosts in [season.this_year, season.next_year] {
    expect 0 < frosts.first - frosts.last <= 366
    expect MonthDay.parse(short_date(frosts.last)) == last
    expect MonthDay.parse(short_date(frosts.first)) == first
  }
}

fn dates_between(first: Str, last: Str) -> Text {
  Span { first: day(first), last: day(last) }.dates()
}

test dates_between {
  "2027-05-10", "2027-05-10" => "May 10, 2027"
  "2027-05-10", "2027-05-23" => "May 10-23, 2027"
  "2027-05-30", "2027-06-12" => "May 30-Jun 12, 2027"
  "2027-12-30", "2028-01-12" => "Dec 30, 2027-Jan 12, 2028"
}

test "every date of the year is read, however much of its month is typed" {
  for index, month in time.month_names {
    for day_of_month in 1..=time.days_in_month(2027, index + 1) {
      date = MonthDay { month: index + 1, day: day_of_month }
      for letters in 3..=month.size {
        expect MonthDay.parse("{month[..letters]} {day_of_month}") == date
        expect MonthDay.parse("{day_of_month} {month[..letters].upper_ascii()}") == date
      }
    }
  }
}

test "a leap day lengthens the season that it falls in" {
  season =
    Season.new(MonthDay { month: 2, day: 28 }, MonthDay { month: 3, day: 1 }, day("2027-01-07"))
  expect season.this_year.first - season.this_year.last == 1
  expect season.next_year.first - season.next_year.last == 2
}
