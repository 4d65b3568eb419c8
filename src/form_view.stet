// The screen that asks about the garden.
import extra/term_ui as ui
import extra/tui { Style }
import ./app { App, FormProblem }
import ./calendar { Day, Span }
import ./form { Field }
import ./garden { Garden }
import ./move { Move }
import ./variety { square_feet }

pub fn show(edit app: App, today: Day) {
  ui.panel("Seeds That Stay True", height: :fill, gap: 1, padding: (2, 1), () => {
    ui.text(
      "Tell us about your garden, and we'll show the varieties whose seed you can ripen and bring back true."
    )
    ui.column(() => for field in Field.all { question(edit app, field, today) })
    feedback(app, today)

    if ui.is_pressed(:up) { move_focus(-1) }
    if ui.is_pressed(:down) { move_focus(1) }
  })

  escape_help = if app.is_changing_garden() { "go back" } else { "quit" }
  ui.label("enter next  ↑↓ move  esc {escape_help}", style: Style { dim: true })
  if ui.is_pressed(:escape) {
    if app.is_changing_garden() { app.cancel_change() } else { ui.quit() }
  }

  confirm_move(edit app)
}

pub fn confirm_move(edit app: App) {
  move = app.pending_move else return
  if move.shifted.is_empty() {
    confirm_losses(edit app, move)
  } else {
    confirm_years(edit app, move)
  }
}

fn confirm_years(edit app: App, move: Move) {
  from = app.browser?.basket.garden.season else panic("plants are entered in a garden")
  to = move.basket.garden.season
  ui.dialog("years", "Move these to another year?", width: :fixed(64), () => {
    answer_keys(edit app, "move them", "go back")
    ui.text(
      "A biennial from the season before should be entered as wintered. So after the move, remove it and enter it again."
    )
    ui.text(
      "{move.shifted.size.with_noun("growing plant", "growing plants")} would move to another year:"
    )
    for plant in move.shifted {
      ui.label("  {plant.title()}")
      ui.label("    from {plant.sowing_text(from)} to {plant.sowing_text(to)}")
    }
  })
}

fn confirm_losses(edit app: App, move: Move) {
  titles = move.dropped.map(variety => variety.title())
  ui.dialog("losses", "Take these out of your basket?", () => {
    answer_keys(edit app, "take them out", "keep them")
    if not app.is_changing_garden() { ui.text("If you keep them, the plant isn't entered.") }
    ui.text("{titles.size} of your choices would no longer ripen, stay true or fit:")
    for title in titles { ui.label("  {title}") }
  })
}

// A long list runs off the screen, so a question has its keys and its count before that.
fn answer_keys(edit app: App, agree: Str, decline: Str) {
  // This is the basket's key for removing. A y could come from someone who's still typing "May".
  if ui.is_pressed(:char('x'), help: agree) { app.confirm_move() }
  if ui.is_pressed(:escape, help: decline) { app.pending_move = none }
  ui.key_help()
}

fn question(edit app: App, field: Field, today: Day) {
  ui.row(gap: 1, () => {
    has_focus = ui.has_focus(field.name)
    ui.label(
      "{if has_focus { "›" } else { " " }} {field.label}",
      style: Style { bold: has_focus },
      width: :fixed(20),
    )
    if ui.text_input(
      field.name,
      edit app.form.answers[Int(field)],
      placeholder: field.placeholder,
    ) {
      go_on_from(edit app, field, today)
    }
  })

  if ui.has_changed("typed {field.name}", app.form.answers[Int(field)]) { app.form_problem = none }
}

fn go_on_from(edit app: App, field: Field, today: Day) {
  if Field.all.get(Int(field) + 1) is some(next) { return ui.focus(next.name) }
  app.submit_form(today)
  if app.form_problem is some(problem) { ui.focus(problem.field().name) }
}

fn move_focus(step: Int) {
  current = Field.all.find_where(field => ui.has_focus(field.name)) else return
  if Field.all.get(current + step) is some(next) { ui.focus(next.name) }
}

fn feedback(app: App, today: Day) {
  if app.form_problem is some(problem) {
    return ui.text(advice(problem), style: Style { color: :red })
  }

  // An answer that's still being typed isn't a mistake yet.
  garden = app.form.garden(today) catch _ { return }
  preview(app, garden)
}

fn advice(problem: FormProblem) -> Text {
  match problem {
    :unreadable(field) => field.advice
    :too_small(needed) =>
      "Your growing plants need {square_feet(needed)}, so give at least that much."
  }
}

// Shows the season as it was understood, so that she'll notice if her dates are the wrong way
// round.
fn preview(app: App, garden: Garden) {
  season = garden.season
  frost_free = Span { first: season.this_year.last, last: season.this_year.first }
  ui.column(style: Style { color: :green }, () => {
    ui.text(
      "Your season is {frost_free.dates()} ({(frost_free.last - frost_free.first).with_noun("day", "days")})."
    )
    ui.text(
      "{app.ripening_count(season).with_commas()} of the library's {app.catalog.value.size.with_noun("variety", "varieties")} can ripen seed in it."
    )
    if season.start > frost_free.first {
      ui.text(
        "You start partway through it. To plan the next one, start after the first frost.",
        style: Style { color: :yellow },
      )
    }
  })
}
