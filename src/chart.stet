// Draws flowering windows as rows of text, across the months of one season.
import ./calendar { Day, Season, Span, date_of, month_name }
import ./planting { Planting }

pub const this_year_mark = "█"
pub const next_year_mark = "▒"

// It runs from the last frost, or from any earlier flowers, to the first frost.
pub data Chart { season: Season, days: Span, columns: Size }

pub fn Chart.new(plantings: [Planting], season: Season, columns: Size) -> Chart {
  var first = season.this_year.last
  for planting in plantings { first = min(first, planting.flowering(season).first) }
  Chart { season, days: Span { first, last: season.this_year.first }, columns }
}

fn Chart.column_of(self, day: Day) -> Int {
  (day - @days.first) * @columns / (@days.last + 1 - @days.first)
}

// Names each month where it begins, if there's room.
pub fn Chart.months(self) -> Text {
  var row = ""
  for day in @days.first..=@days.last {
    if day != @days.first and date_of(day).day != 1 { continue }

    column = @column_of(day)
    is_clear = row.is_empty() or column > row.size
    if is_clear and column + 3 <= @columns { row = row.pad_end(column) + month_name(day) }
  }

  row
}

// A biennial's flowers are drawn at their time of year, with another mark.
pub fn Chart.bar(self, planting: Planting) -> Text {
  (mark, shift) = match planting.variety.life {
    :annual => (this_year_mark, 0)
    :biennial(_) => (next_year_mark, @season.next_year.last - @season.this_year.last)
  }

  flowering = planting.flowering(@season)
  first = @column_of(flowering.first - shift)
  last = @column_of(flowering.last - shift)
  var row = ""
  for column in 0..@columns {
    row.add(if first <= column <= last { mark } else { "·" })
  }

  row
}
