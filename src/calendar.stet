// Days, the way a gardener writes them, and the growing season that her frost dates give.
import time

// A count of days from January 1, 1970.
pub type Day = Int

// A run of days, which includes both of its ends.
pub data Span { first: Day, last: Day } where first <= last

pub fn Span.has(self, day: Day) -> Bool { @first <= day <= @last }

// A date with no year, such as an average frost date.
pub data MonthDay { month: time.Month, day: time.Day }
  where day <= time.days_in_month(common_year, month)

// A year with no February 29. That day can't be a date that comes round every year.
const common_year = 2027

// Reads "May 10" or "10 May". A form such as 5/10 is refused, since it's May in some countries and
// October in others.
pub fn MonthDay.parse(text: Str) -> MonthDay? {
  [first, second] = text.words().list() else return none
  (name, digits) = if first.to_int() is none { (first, second) } else { (second, first) }
  date = try time.Date.of(common_year, try month_named(name), try digits.to_int())
  MonthDay { month: date.month, day: date.day }
}

// Three letters are enough to tell the months apart.
fn month_named(name: Str) -> Int? {
  if name.size < 3 { return none }
  index =
    try time.month_names.find_where(month => month.lower_ascii().starts_with(name.lower_ascii()))
  index + 1
}

fn MonthDay.in_year(self, year: Int) -> Day {
  date = time.Date.of(year, @month, @day) else panic("the clock is years away from 0 and 9999")
  date.day_number()
}

// Returns the first day with this date that comes after `day`.
pub fn MonthDay.after(self, day: Day) -> Day {
  year = date_of(day).year
  if @in_year(year) > day { @in_year(year) } else { @in_year(year + 1) }
}

// Returns the last day with this date that comes before `day`.
fn MonthDay.before(self, day: Day) -> Day {
  year = date_of(day).year
  if @in_year(year) < day { @in_year(year) } else { @in_year(year - 1) }
}

// The days on which one year's frosts end and begin again.
pub data Frosts { last: Day, first: Day }

// `start` is the first day on which the gardener can sow. Biennials ripen in `next_year`.
pub data Season { start: Day, this_year: Frosts, next_year: Frosts }

// The season is the one that's under way on `start`, or else the next to begin. South of the
// equator it runs through New Year.
pub fn Season.new(last_frost: MonthDay, first_frost: MonthDay, start: Day) -> Season {
  end = first_frost.after(start)
  Season {
    start,
    this_year: Frosts { last: last_frost.before(end), first: end },
    next_year: Frosts {
      last: last_frost.before(first_frost.after(end)),
      first: first_frost.after(end),
    },
  }
}

pub fn date_of(day: Day) -> time.Date { time.Date.from_day_number(day) }

pub fn month_name(day: Day) -> Text { time.month_names[date_of(day).month - 1].first_bytes(3) }

// As in "May 10".
pub fn short_date(day: Day) -> Text { "{month_name(day)} {date_of(day).day}" }

// As in "May 10, 2027".
pub fn full_date(day: Day) -> Text { "{short_date(day)}, {date_of(day).year}" }

// As in "May 10-23, 2027". A month or a year that both ends share is written once.
pub fn Span.dates(self) -> Text {
  first = date_of(@first)
  last = date_of(@last)
  if first == last { return full_date(@first) }
  if first.year != last.year { return "{full_date(@first)}-{full_date(@last)}" }
  if first.month != last.month { return "{short_date(@first)}-{full_date(@last)}" }
  "{short_date(@first)}-{last.day}, {last.year}"
}
