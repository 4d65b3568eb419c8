// The questions that she's asked before a new garden or plant changes what she has.
import extra/term_ui as ui
import ./app { App }
import ./move { Move }
import ./plant_text

pub fn show(edit app: App) {
  proposal = app.proposal else return
  match proposal.question {
    :shifted_plants => ask_about_plants(edit app, proposal.move)
    :dropped_choices => ask_about_choices(edit app, proposal.move)
  }
}

fn ask_about_plants(edit app: App, move: Move) {
  from = app.browser?.basket.garden.season else panic("plants are entered in a garden")
  to = move.basket.garden.season
  ui.dialog("years", "Move these to another year?", width: :fixed(64), () => {
    answer_keys(edit app, "move them", "go back")
    ui.text(
      "A biennial from the season before should be entered as wintered. So after the move, remove it and enter it again."
    )
    ui.text(
      "{move.shifted.size.with_noun("growing plant", "growing plants")} would move to another year:"
    )
    for plant in move.shifted {
      ui.label("  {plant_text.title(plant)}")
      ui.label("    from {plant_text.sowing(plant, from)} to {plant_text.sowing(plant, to)}")
    }
  })
}

fn ask_about_choices(edit app: App, move: Move) {
  titles = move.dropped.map(variety => variety.title())
  ui.dialog("losses", "Take these out of your basket?", () => {
    answer_keys(edit app, "take them out", "keep them")
    if not app.is_changing_garden() { ui.text("If you keep them, the plant isn't entered.") }
    ui.text("{titles.size} of your choices would no longer ripen, stay true or fit:")
    for title in titles { ui.label("  {title}") }
  })
}

// A long list runs off the screen, so a question has its keys and its count before that.
fn answer_keys(edit app: App, agree: Str, decline: Str) {
  // This is the basket's key for removing. A y could come from someone who's still typing "May".
  if ui.is_pressed(:char('x'), help: agree) { app.agree() }
  if ui.is_pressed(:escape, help: decline) { app.decline() }
  ui.key_help()
}
