// What the screen shows, and what each key does.
import extra/term_ui as ui
import extra/tui { Style }
import ./app { App }
import ./basket { Basket }
import ./calendar { Span }
import ./details_view
import ./form_view
import ./shelf_view
import ./variety { square_feet }

// This runs again after every key, so it changes the state only inside a handler.
pub fn show(edit app: App) {
  edit browser = app.browser else return form_view.show(edit app)
  header(browser.basket)
  shelf_view.show(edit browser)
  if browser.selected() is some(entry) { details_view.show(entry, browser.basket) }
  ui.label("←↑↓→ move  enter choose  f filter  s regroup  q quit", style: Style { dim: true })

  if ui.is_pressed(:char('f')) { browser.next_filter() }
  if ui.is_pressed(:char('s')) { browser.regroup() }
  if ui.is_pressed(:char('q')) { ui.quit() }
}

fn header(basket: Basket) {
  frosts = basket.garden.season.this_year
  ui.row(gap: 2, () => {
    ui.label("Seeds That Stay True", style: Style { bold: true, color: :green })
    ui.label(Span { first: frosts.last, last: frosts.first }.dates(), width: :fill)
    ui.label("{square_feet(basket.space_left())} left")
  })
}
