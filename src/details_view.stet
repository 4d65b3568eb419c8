// What's known about the selected variety, and why it can or can't be added.
import extra/term_ui as ui
import ./basket { Basket, Refusal }
import ./planting { Planting, workable_days }
import ./shelf_view
import ./variety { Variety, square_feet }

// A long list of rivals takes more rows, but leaves the catalog some on a screen of 24.
const min_rows = 4
const max_rows = 9

pub fn show(variety: Variety, refusal: Refusal?, basket: Basket) {
  ui.row(height: :at_most(max_rows), () => {
    // This holds the rows open, so that the catalog doesn't jump as the selection moves.
    ui.column(width: :fixed(0), height: :fixed(min_rows), () => {})
    ui.column(width: :fill, padding: (1, 0), () => {
      ui.text(facts(variety))
      ui.text(dates(variety, basket))
      ui.text(verdict(variety, refusal, basket), style: shelf_view.look_of(refusal).style)
    })
  })
}

fn facts(variety: Variety) -> Text {
  life = if variety.life is :annual { "annual" } else { "biennial" }
  "{variety.name}: {variety.pollination.word}-pollinated {life}, {variety.min_plants.with_noun("plant", "plants")} in {square_feet(variety.area())}"
}

// A chosen variety has its planned days. Any other has all that the frosts allow.
fn dates(variety: Variety, basket: Basket) -> Text {
  season = basket.garden.season
  if basket.position_of(variety) is some(index) {
    planting = basket.plantings[index]
    return "Sow {planting.sowing.dates()}. Flowers {planting.flowering(season).dates()}."
  }

  sowing = workable_days(variety, season) else return time_needed(variety)
  "Can be sown {sowing.dates()}, to flower within {Planting { variety, sowing }.flowering(season).dates()}."
}

fn time_needed(variety: Variety) -> Text {
  offset = variety.sow_from.abs().with_noun("day", "days")
  sown = "Sown from {offset} {if variety.sow_from < 0 { "before" } else { "after" }} the last frost"
  match variety.life {
    :annual => "{sown}, it needs {variety.days_to_seed} days."
    :biennial(days) => "{sown}, it needs {days} days, and {variety.days_to_seed} next year."
  }
}

// A long list of rivals runs out of rows, so the verdict counts them, and their names come last.
fn verdict(variety: Variety, refusal: Refusal?, basket: Basket) -> Text {
  titles = basket.rivals(variety).map(rival => rival.title())
  (rivals, names) = if titles is [only] {
    (only, Text())
  } else {
    ("{titles.size} of your choices", " They are {titles.join(", ")}.")
  }

  match refusal {
    none if titles.is_empty() => "You can add this. Nothing in your basket would cross with it."
    none => "You can add this. It will be timed to flower apart from {rivals}.{names}"
    some(:already_chosen) if titles.is_empty() => "In your basket."
    some(:already_chosen) => "In your basket, and timed to flower apart from {rivals}.{names}"
    some(:clash) => "Would cross with {rivals}, also {variety.species.name}. No sowing dates keep their flowers apart.{names}"
    some(:no_room) => "It needs {square_feet(variety.area())}, and you have {square_feet(basket.space_left())} left."
    some(:too_slow) => "Its seed can't ripen before your first frost."
  }
}
