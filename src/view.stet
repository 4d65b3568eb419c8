// What the screen shows, and what each key does.
import extra/term_ui as ui
import extra/tui { Style }
import ./app { App, Newcomer }
import ./basket { Basket, Refusal }
import ./basket_view
import ./browser { Browser }
import ./calendar { Day, Span }
import ./details_view
import ./form_view
import ./newcomer_view
import ./proposal_view
import ./shelf_view
import ./undo_view
import ./variety { Variety, square_feet }

// This runs again after every key, so it changes the state only inside a handler.
pub fn show(edit app: App, today: Day) {
  if app.browser is none or app.is_changing_garden() {
    form_view.show(edit app, today)
  } else {
    browse(edit app)
  }

  proposal_view.show(edit app)
}

fn browse(edit app: App) {
  edit browser = app.browser else panic("the garden has been described")
  header(browser.basket)
  shelf_view.show(edit browser)
  details(browser)
  basket_view.show(edit browser)
  undo_view.show(browser, edit app.last_undo)
  key_help()

  if app.newcomer is none and app.proposal is none { switch_on_tab() }
  if ui.is_pressed(:char('f')) { browser.next_filter() }
  if ui.is_pressed(:char('s')) { browser.regroup() }
  if ui.is_pressed(:char('u')) { app.last_undo = browser.undo() }
  if ui.is_pressed(:char('a')) and described_variety(browser) is some(variety) {
    app.newcomer = Newcomer { variety }
  }

  if ui.is_pressed(:char('g')) { app.change_garden() }
  if ui.is_pressed(:char('q')) { ui.quit() }

  newcomer_view.show(edit app)
}

fn header(basket: Basket) {
  frosts = basket.garden.season.this_year
  ui.row(gap: 2, () => {
    ui.label("Seeds That Stay True", style: Style { bold: true, color: :green })
    ui.label(Span { first: frosts.last, last: frosts.first }.dates(), width: :fill)
    ui.label("{square_feet(basket.space_left())} left")
  })
}

// What's described below the catalog. A growing plant is given by its index.
type Subject = variety(Variety, Refusal?) | plant(Size)

// Returns the selection of whichever list has the focus.
fn subject(browser: Browser) -> Subject? {
  if ui.has_focus(basket_view.list_name) and browser.selected_row() is some(row) {
    return match row {
      :choice(index) => :variety(browser.basket.plantings[index].variety, :already_chosen)
      :plant(index) => :plant(index)
    }
  }

  entry = try browser.selected()
  :variety(entry.variety, entry.refusal)
}

fn details(browser: Browser) {
  match subject(browser) {
    none => {}
    some(:variety(variety, refusal)) => details_view.show(variety, refusal, browser.basket)
    some(:plant(index)) => details_view.show_plant(browser.basket.garden, index)
  }
}

fn described_variety(browser: Browser) -> Variety? {
  match try subject(browser) {
    :variety(variety, _) => variety
    :plant(index) => browser.basket.garden.growing[index].variety
  }
}

fn key_help() {
  keys = if ui.has_focus(basket_view.list_name) {
    "x remove  a growing  tab catalog"
  } else {
    "←→ enter pick  a growing  tab basket"
  }

  ui.label("{keys}  f filter  s group  g garden  q print/quit", style: Style { dim: true })
}

// Tab goes straight between the catalog and the basket, since the arrows move among the columns.
fn switch_on_tab() {
  ui.intercept_keys(event => {
    if event is not :key(:tab, _) { return false }
    if ui.has_focus(basket_view.list_name) {
      ui.focus(shelf_view.variety_list)
    } else {
      ui.focus(basket_view.list_name)
    }

    true
  })
}
