import ./basket { Garden }
import ./calendar { MonthDay, Season }
import ./samples { annual, basket_of, biennial, january_7_2027 }
import ./variety { Variety }

test "the plan has every choice, in the order that they're sown" {
  season =
    Season.new(MonthDay { month: 5, day: 1 }, MonthDay { month: 10, day: 15 }, january_7_2027)
  var basket = Basket.new(Garden { season, space: 100 })
  basket.add(Variety { ..biennial("Beet", "Chioggia"), sow_from: 60, area_per_plant: 1.5 })
  basket.add(annual("Bantam"))
  basket.add(Variety { ..annual("Evergreen"), min_plants: 1 })

  expect text(basket) == """
    SEEDS THAT STAY TRUE: your sowing plan
    Last frost May 1, 2027. First frost Oct 15, 2027.
    Bed space: 19.5 sq ft of 100 sq ft.

    Bantam (Corn), Zea mays
      Sow      May 1-14, 2027
      Grow     at least 5 plants, in 10 sq ft
      Flowers  Jun 20-Jul 22, 2027
      Seed     ripe by Aug 22, 2027
      Careful  keep to these dates, or it may cross with Evergreen (Corn)

    Evergreen (Corn), Zea mays
      Sow      Jun 10-23, 2027
      Grow     at least 1 plant, in 2 sq ft
      Flowers  Jul 30-Aug 31, 2027
      Seed     ripe by Oct 1, 2027
      Careful  keep to these dates, or it may cross with Bantam (Corn)

    Chioggia (Beet), Beta vulgaris
      Sow      Jun 30-Jul 13, 2027
      Grow     at least 5 plants, in 7.5 sq ft
      Winter   keep the plants alive, to flower next year
      Flowers  Jun 20-Jul 9, 2028
      Seed     ripe by Aug 9, 2028

    """
}

test "a sowing before the last frost comes with a warning" {
  expect text(basket_of([Variety { ..annual("Early"), sow_from: -1 }], 150))
    .contains("Frost    until Jan 1, so start it indoors unless it's hardy")
}
