// What's known about the selected variety, and why it can or can't be added. For a growing
// plant, it's what will come of its seed.
import extra/term_ui as ui
import extra/tui { Style }
import ./basket { Basket, Refusal }
import ./garden { Garden }
import ./plant_text
import ./planting { Planting, workable_days }
import ./shelf_view
import ./variety { Variety, square_feet }
import ./wording { Titles }

// A long list of rivals takes more rows, but leaves the catalog some on a screen of 24.
const min_rows = 4
const max_rows = 9

pub fn show(variety: Variety, refusal: Refusal?, basket: Basket) {
  style = shelf_view.look_of(refusal).style
  layout(facts(variety), dates(variety, basket), verdict(variety, refusal, basket), style)
}

pub fn show_plant(garden: Garden, index: Size) {
  plant = garden.growing[index]
  season = garden.season
  outcome = garden.verdict_on(index)
  layout(
    facts(plant.variety),
    "{plant_text.whose_and_when(plant, season)}. Flowers {plant_text.flowering(plant, season)}.",
    plant_text.verdict_in_full(outcome),
    if outcome.is_at_risk() { Style { color: :red } } else { Style {} },
  )
}

fn layout(description: Str, days: Str, outcome: Str, outcome_style: Style) {
  ui.row(height: :at_most(max_rows), () => {
    // This holds the rows open, so that the catalog doesn't jump as the selection moves.
    ui.column(width: :fixed(0), height: :fixed(min_rows), () => {})
    ui.column(width: :fill, padding: (1, 0), () => {
      ui.text(description)
      ui.text(days)
      ui.text(outcome, style: outcome_style)
    })
  })
}

fn facts(variety: Variety) -> Text {
  life = if variety.life is :annual { "annual" } else { "biennial" }
  "{variety.name}: {variety.pollination.word}-pollinated {life}, {variety.min_plants.with_noun("plant", "plants")} in {square_feet(variety.area())}"
}

// A chosen variety has its planned days. Any other has all that the frosts allow.
fn dates(variety: Variety, basket: Basket) -> Text {
  season = basket.garden.season
  if basket.position_of(variety) is some(index) {
    planting = basket.plantings[index]
    return "Sow {planting.sowing.dates()}. Flowers {planting.flowering(season).dates()}."
  }

  sowing = workable_days(variety, season) else return time_needed(variety)
  "Can be sown {sowing.dates()}, to flower within {Planting { variety, sowing }.flowering(season).dates()}."
}

fn time_needed(variety: Variety) -> Text {
  offset = variety.sow_from.abs().with_noun("day", "days")
  sown = "Sown from {offset} {if variety.sow_from < 0 { "before" } else { "after" }} the last frost"
  match variety.life {
    :annual => "{sown}, it needs {variety.days_to_seed} days."
    :biennial(days) => "{sown}, it needs {days} days, and {variety.days_to_seed} next year."
  }
}

fn verdict(variety: Variety, refusal: Refusal?, basket: Basket) -> Text {
  rivals = Titles.of_rivals(variety, basket)
  match refusal {
    none if rivals.count() == 0 => "You can add this. Nothing in your basket would cross with it."
    none => "You can add this. It will be timed to flower apart from {rivals.summary()}.{rivals.listing()}"
    some(:already_chosen) if rivals.count() == 0 => "In your basket."
    some(:already_chosen) =>
      "In your basket, and timed to flower apart from {rivals.summary()}.{rivals.listing()}"
    some(:clash) => "Would cross with {rivals.summary()}, also {variety.species.name}. No sowing dates keep their flowers apart.{rivals.listing()}"
    some(:no_room) => wording.no_room(variety, basket)
    some(:too_slow) => wording.too_slow
  }
}
