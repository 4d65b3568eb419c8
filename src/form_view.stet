// The screen that asks about the garden.
import extra/term_ui as ui
import extra/tui { Style }
import ./app { App, FormProblem }
import ./calendar { Day, Span }
import ./form { Field }
import ./garden { Garden }
import ./variety { square_feet }

pub fn show(edit app: App, today: Day) {
  ui.panel("Seeds That Stay True", height: :fill, gap: 1, padding: (2, 1), () => {
    ui.text(
      "Tell us about your garden, and we'll show the varieties whose seed you can ripen and bring back true."
    )
    ui.column(() => for field in Field.all { question(edit app, field, today) })
    feedback(app, today)

    if ui.is_pressed(:up) { move_focus(-1) }
    if ui.is_pressed(:down) { move_focus(1) }
  })

  escape_help = if app.is_changing_garden() { "go back" } else { "quit" }
  ui.label("enter next  ↑↓ move  esc {escape_help}", style: Style { dim: true })
  if ui.is_pressed(:escape) {
    if app.is_changing_garden() { app.cancel_change() } else { ui.quit() }
  }
}

fn question(edit app: App, field: Field, today: Day) {
  ui.row(gap: 1, () => {
    has_focus = ui.has_focus(field.name)
    ui.label(
      "{if has_focus { "›" } else { " " }} {field.label}",
      style: Style { bold: has_focus },
      width: :fixed(20),
    )
    if ui.text_input(
      field.name,
      edit app.form.answers[Int(field)],
      placeholder: field.placeholder,
    ) {
      go_on_from(edit app, field, today)
    }
  })

  if ui.has_changed("typed {field.name}", app.form.answers[Int(field)]) { app.form_problem = none }
}

fn go_on_from(edit app: App, field: Field, today: Day) {
  if Field.all.get(Int(field) + 1) is some(next) { return ui.focus(next.name) }
  app.submit_form(today)
  if app.form_problem is some(problem) { ui.focus(problem.field().name) }
}

fn move_focus(step: Int) {
  current = Field.all.find_where(field => ui.has_focus(field.name)) else return
  if Field.all.get(current + step) is some(next) { ui.focus(next.name) }
}

fn feedback(app: App, today: Day) {
  if app.form_problem is some(problem) {
    return ui.text(advice(problem), style: Style { color: :red })
  }

  // An answer that's still being typed isn't a mistake yet.
  garden = app.form.garden(today) catch _ { return }
  preview(app, garden)
}

fn advice(problem: FormProblem) -> Text {
  match problem {
    :unreadable(field) => field.advice
    :too_small(needed) =>
      "Your growing plants need {square_feet(needed)}, so give at least that much."
  }
}

// Shows the season as it was understood, so that she'll notice if her dates are the wrong way
// round.
fn preview(app: App, garden: Garden) {
  season = garden.season
  frost_free = Span { first: season.this_year.last, last: season.this_year.first }
  ui.column(style: Style { color: :green }, () => {
    ui.text(
      "Your season is {frost_free.dates()} ({(frost_free.last - frost_free.first).with_noun("day", "days")})."
    )
    ui.text(
      "{app.ripening_count(season).with_commas()} of the library's {app.catalog.value.size.with_noun("variety", "varieties")} can ripen seed in it."
    )
    if season.start > frost_free.first {
      ui.text(
        "You start partway through it. To plan the next one, start after the first frost.",
        style: Style { color: :yellow },
      )
    }
  })
}
