// What the screen shows, and what each key does.
import extra/term_ui as ui
import extra/tui { Style }
import ./app { App }
import ./basket { Basket }
import ./calendar { Span }
import ./form_view
import ./variety { square_feet }

// This runs again after every key, so it changes the state only inside a handler.
pub fn show(edit app: App) {
  basket = app.basket else return form_view.show(edit app)
  header(basket)
  if ui.is_pressed(:char('q'), help: "quit") { ui.quit() }
  ui.key_help()
}

fn header(basket: Basket) {
  frosts = basket.garden.season.this_year
  ui.row(gap: 2, () => {
    ui.label("Seeds That Stay True", style: Style { bold: true, color: :green })
    ui.label(Span { first: frosts.last, last: frosts.first }.dates(), width: :fill)
    ui.label("{square_feet(basket.space_left())} left")
  })
}
