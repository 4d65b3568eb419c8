// The page that the gardener takes home.
import ./basket { Basket }
import ./calendar { full_date, short_date }
import ./garden { Garden }
import ./plant_text
import ./planting { Planting }
import ./variety { square_feet }
import ./wording { Titles }

// Lists the basket in the order that it's sown, and then what's already growing.
pub fn text(basket: Basket) -> Text {
  frosts = basket.garden.season.this_year
  var page = """
    SEEDS THAT STAY TRUE: your sowing plan
    Last frost {full_date(frosts.last)}. First frost {full_date(frosts.first)}.
    Bed space: {square_feet(basket.space_used())} of {square_feet(basket.garden.space)}.

    """

  for planting in basket.plantings.sorted_by(each => each.sowing.first) {
    page.add("\n" + entry(planting, basket))
  }

  plant_count = basket.garden.growing.size
  if plant_count > 0 { page.add("\nAlready growing\n") }
  for index in 0..plant_count { page.add("\n" + growing_entry(basket.garden, index)) }

  page
}

fn entry(planting: Planting, basket: Basket) -> Text {
  variety = planting.variety
  season = basket.garden.season
  var lines: List<Text> = [
    "{variety.title()}, {variety.species.name}",
    "  Sow      {planting.sowing.dates()}",
    "  Grow     at least {variety.min_plants.with_noun("plant", "plants")}, in {square_feet(variety.area())}",
  ]

  // The file doesn't say whether an early start means a hardy plant or a windowsill.
  if planting.sowing.first < season.this_year.last {
    lines.push(
      "  Frost    until {short_date(season.this_year.last)}, so start it indoors unless it's hardy"
    )
  }

  if variety.life is :biennial(_) {
    lines.push("  Winter   keep the plants alive, to flower next year")
  }

  lines.push("  Flowers  {planting.flowering(season).dates()}")
  lines.push("  Seed     ripe by {full_date(planting.ripe_by(season))}")

  for title in Titles.of_rivals(variety, basket).all() {
    lines.push("  Careful  keep to these dates, or it may cross with {title}")
  }

  lines.join("\n") + "\n"
}

fn growing_entry(garden: Garden, index: Size) -> Text {
  plant = garden.growing[index]
  season = garden.season
  var lines: List<Text> = [
    "{plant.variety.title()}, {plant.variety.species.name}",
    "  Whose    {plant_text.whose(plant.owner).lower_ascii()}",
    "  Sown     {plant_text.sowing(plant, season)}",
    "  Flowers  {plant_text.flowering(plant, season)}",
  ]

  for (label, said) in plant_text.verdict_in_lines(garden.verdict_on(index)) {
    lines.push("  {label.pad_end(9)}{said}")
  }

  lines.join("\n") + "\n"
}
