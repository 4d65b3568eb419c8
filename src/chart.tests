import ./samples { annual, biennial, plant, season_of }
import ./variety { Variety }

// Day 0 is January 1, 1970, and each column is ten days.
const season = season_of(149)

fn sown_on(day: Day, variety: Variety) -> Planting {
  Planting { variety, sowing: Span { first: day, last: day } }
}

test "windows line up with the months" {
  chart = Chart.new([], season, 15)
  expect chart.months() == "Jan  Mar Apr"
  expect chart.bar(sown_on(0, annual("Early"))) == "·····██········"
  expect chart.bar(sown_on(30, annual("Late"))) == "········██·····"
  expect chart.bar(sown_on(30, biennial("Beet", "Chioggia"))) == "·····▒▒········"
}

test "the chart opens early for flowers before the last frost, and ends at the first" {
  hardy = sown_on(-100, annual("Hardy"))
  chart = Chart.new([hardy], season, 20)
  expect chart.bar(hardy) == "██··················"
  expect chart.bar(sown_on(40, Variety { ..annual("Long"), flowering_days: 99 }))
    == "··············██████"
}

test "a wintered plant flowers this season, and any other biennial the next" {
  chart = Chart.new([], season, 15)
  beet = biennial("Beet", "Chioggia")
  expect chart.growing_bar(plant(beet, "wintered")) == "·····██········"
  expect chart.growing_bar(plant(beet, "Feb 1")) == "·····▒▒········"
}

test "the chart holds a growing plant's flowers, on either side of the frosts" {
  hardy = Variety { ..annual("Hardy"), sow_from: -100 }
  plants = [plant(hardy, "Sep 23"), plant(annual("Late"), "May 11")]
  chart = Chart.new([], season, 25, plants)
  expect chart.growing_bar(plants[0]) == "██·······················"
  expect chart.growing_bar(plants[1]) == "·······················██"
  expect chart.growing_bar(plant(annual("Too early"), "Sep 23")) == "████████████████████·····"
}
