// Draws flowering windows as rows of text, across the months of one season.
import ./calendar { Day, Season, Span, date_of, month_name }
import ./growing { Plant }
import ./planting { Planting }

pub const this_year_mark = "█"
pub const next_year_mark = "▒"

// It runs from the last frost, or from any earlier flowers, to the first frost. A growing plant
// may have all its flowers after that, so it also runs to the last of those.
pub data Chart { season: Season, days: Span, columns: Size }

pub fn Chart.new(
  plantings: [Planting],
  season: Season,
  columns: Size,
  growing: [Plant] = [],
) -> Chart {
  var first = season.this_year.last, last = season.this_year.first
  for planting in plantings { first = min(first, planting.flowering(season).first) }
  for plant in growing {
    bar = plant_bar(plant, season) else continue
    first = min(first, bar.days.first)
    last = max(last, bar.days.last)
  }

  Chart { season, days: Span { first, last }, columns }
}

data Bar { days: Span, mark: Text }

// Next year's flowers are drawn at their time of year, with another mark.
fn Bar.new(flowering: Span, is_next_year: Bool, season: Season) -> Bar {
  if not is_next_year { return Bar { days: flowering, mark: this_year_mark } }
  shift = season.next_year.last - season.this_year.last
  Bar {
    days: Span { first: flowering.first - shift, last: flowering.last - shift },
    mark: next_year_mark,
  }
}

fn plant_bar(plant: Plant, season: Season) -> Bar? {
  is_next_year = plant.variety.life is :biennial(_) and plant.sown is not :wintered
  Bar.new(try plant.flowering(season), is_next_year, season)
}

fn Chart.column_of(self, day: Day) -> Int {
  (day - @days.first) * @columns / (@days.last + 1 - @days.first)
}

// Names each month where it begins, if there's room.
pub fn Chart.months(self) -> Text {
  var row = ""
  for day in @days.first..=@days.last {
    if day != @days.first and date_of(day).day != 1 { continue }

    column = @column_of(day)
    is_clear = row.is_empty() or column > row.size
    if is_clear and column + 3 <= @columns { row = row.pad_end(column) + month_name(day) }
  }

  row
}

pub fn Chart.bar(self, planting: Planting) -> Text {
  @draw(Bar.new(planting.flowering(@season), planting.variety.life is :biennial(_), @season))
}

pub fn Chart.growing_bar(self, plant: Plant) -> Text {
  if plant_bar(plant, @season) is some(bar) { @draw(bar) } else { "·".repeat(@columns) }
}

fn Chart.draw(self, bar: Bar) -> Text {
  first = @column_of(bar.days.first)
  last = @column_of(bar.days.last)
  var row = ""
  for column in 0..@columns {
    row.add(if first <= column <= last { bar.mark } else { "·" })
  }

  row
}
