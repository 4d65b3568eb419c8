// Days, the way a gardener writes them, and the growing season that her frost dates give.
import time

// A count of days from January 1, 1970.
pub type Day = Int

// A run of days, which includes both of its ends.
pub data Span { first: Day, last: Day } where first <= last

pub fn Span.has(self, day: Day) -> Bool { @first <= day <= @last }

// A date with no year, such as an average frost date.
pub data MonthDay { month: time.Month, day: time.Day }
  where day <= time.days_in_month(common_year, month)

// A year with no February 29. That day can't be a date that comes round every year.
const common_year = 2027

// Reads "May 10" or "10 May". A form such as 5/10 is refused, since it's May in some countries and
// October in others.
pub fn MonthDay.parse(text: Str) -> MonthDay? {
  claim if result is some(date) {
    text.word_list() is [a, b] and (date.is_written(a, b) or date.is_written(b, a))
  }

  [first, second] = text.words().list() else return none
  (name, digits) = if first.to_int() is none { (first, second) } else { (second, first) }
  date = try time.Date.of(common_year, try month_named(name), try digits.to_int())
  MonthDay { month: date.month, day: date.day }
}

spec fn MonthDay.is_written(self, name: [u8], digits: [u8]) -> Bool {
  parsed_int(digits) == some(@day)
    and name.size >= 3
    and time.month_names[@month - 1].lower_ascii().starts_with(name.lower_ascii())
}

// Three letters are enough to tell the months apart.
fn month_named(name: Str) -> Int? {
  if name.size < 3 { return none }
  index =
    try time.month_names.find_where(month => month.lower_ascii().starts_with(name.lower_ascii()))
  index + 1
}

pub spec fn MonthDay.falls_on(self, day: Int) -> Bool {
  date = time.date_of_epoch_day(day)
  date.month == @month and date.day == @day
}

// Whether `found` is the first day after `day` that has this date.
pub spec fn MonthDay.is_next(self, day: Int, found: Int) -> Bool {
  day < found and @falls_on(found) and every other in day + 1..found { not @falls_on(other) }
}

// Whether `found` is the last day before `day` that has this date.
pub spec fn MonthDay.is_previous(self, day: Int, found: Int) -> Bool {
  found < day and @falls_on(found) and every other in found + 1..day { not @falls_on(other) }
}

fn MonthDay.in_year(self, year: Int) -> time.DayNumber {
  require 0 <= year <= 9999
  claim time.date_of_epoch_day(result).year == year and @falls_on(result)

  date = time.Date.of(year, @month, @day) else never
  date.day_number()
}

// Returns the first day with this date that comes after `day`.
pub fn MonthDay.after(self, day: time.DayNumber) -> time.DayNumber {
  require date_of(day).year < 9999
  claim @is_next(day, result)
  claim date_of(day).year <= date_of(result).year <= date_of(day).year + 1

  year = date_of(day).year
  if @in_year(year) > day { @in_year(year) } else { @in_year(year + 1) }
}

// Returns the last day with this date that comes before `day`.
pub fn MonthDay.before(self, day: time.DayNumber) -> time.DayNumber {
  require date_of(day).year > 0
  claim @is_previous(day, result)

  year = date_of(day).year
  if @in_year(year) < day { @in_year(year) } else { @in_year(year - 1) }
}

// The days on which one year's frosts end and begin again.
pub data Frosts { last: time.DayNumber, first: time.DayNumber } where last < first

// `start` is the first day on which the gardener can sow. Biennials ripen in `next_year`.
pub data Season { start: time.DayNumber, this_year: Frosts, next_year: Frosts }
  where start < this_year.first <= next_year.last,
    date_of(this_year.first).year > 0  // So any date has a day in the calendar before it.

// Whether these are the season's frost dates, with no frost inside either year and no year skipped.
pub spec fn Season.has_frosts(self, last_frost: MonthDay, first_frost: MonthDay) -> Bool {
  first_frost.is_next(@start, @this_year.first)
    and last_frost.is_previous(@this_year.first, @this_year.last)
    and first_frost.is_next(@this_year.first, @next_year.first)
    and last_frost.is_previous(@next_year.first, @next_year.last)
}

// The season is the one that's under way on `start`, or else the next to begin. South of the
// equator it runs through New Year.
pub fn Season.new(last_frost: MonthDay, first_frost: MonthDay, start: time.DayNumber) -> Season {
  require 1 <= date_of(start).year <= 9997  // Both years have to be in the calendar.
  claim never panics                        // So the frosts are always in order.
  claim result.start == start and result.has_frosts(last_frost, first_frost)

  end = first_frost.after(start)
  Season {
    start,
    this_year: Frosts { last: last_frost.before(end), first: end },
    next_year: Frosts {
      last: last_frost.before(first_frost.after(end)),
      first: first_frost.after(end),
    },
  }
}

pub fn date_of(day: Day) -> time.Date { time.Date.from_day_number(day) }

pub fn month_name(day: Day) -> Text { time.month_names[date_of(day).month - 1].first_bytes(3) }

// As in "May 10".
pub fn short_date(day: Day) -> Text { "{month_name(day)} {date_of(day).day}" }

// As in "May 10, 2027".
pub fn full_date(day: Day) -> Text { "{short_date(day)}, {date_of(day).year}" }

// As in "May 10-23, 2027". A month or a year that both ends share is written once.
pub fn Span.dates(self) -> Text {
  first = date_of(@first)
  last = date_of(@last)
  if first == last { return full_date(@first) }
  if first.year != last.year { return "{full_date(@first)}-{full_date(@last)}" }
  if first.month != last.month { return "{short_date(@first)}-{full_date(@last)}" }
  "{short_date(@first)}-{last.day}, {last.year}"
}
