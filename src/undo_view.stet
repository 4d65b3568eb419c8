// The line that offers to undo a removal, and then says what came of it.
import extra/term_ui as ui
import extra/tui { Style }
import ./basket { Basket }
import ./browser { Browser, Undo }
import ./plant_text
import ./removal { Hindrance, Item }
import ./wording { Titles }

// A long list of names ends a reason, and is cut short here.
const max_rows = 3

pub fn show(browser: Browser, edit last_undo: Undo?) {
  // A report lasts until the next key, which could make it untrue.
  ui.intercept_keys(_ => {
    last_undo = none
    false
  })

  offer = offered(browser)
  if offer is none and last_undo is none { return }

  ui.row(height: :at_most(max_rows), gap: 2, () => {
    if offer is not none { ui.label("u undo", style: Style { bold: true }) }
    if last_undo is some(undo) {
      color = if undo is :brought_back(_) {
        Style { color: :green }
      } else {
        Style { color: :yellow }
      }

      ui.text(report(undo, browser.basket), style: color, width: :fill)
    } else if offer is some(item) {
      ui.label("You removed {title(item)}.", width: :fill)
    }
  })
}

// There's nothing to offer once she has chosen or entered it again.
fn offered(browser: Browser) -> Item? {
  removal = try browser.removal
  if removal.is_back_in(browser.basket) { none } else { removal.item }
}

fn title(item: Item) -> Text {
  match item {
    :choice(variety) => variety.title()
    :plant(plant) => plant_text.title(plant)
  }
}

fn report(undo: Undo, basket: Basket) -> Text {
  match undo {
    :nothing_removed => "There's nothing to undo."
    :brought_back(item) => "{title(item)} is back."
    :hindered(item, hindrance) => "{title(item)} can't come back. {reason(hindrance, basket)}"
  }
}

fn reason(hindrance: Hindrance, basket: Basket) -> Text {
  match hindrance {
    :refused(_, :already_chosen) | :entered_again => "It's already in your basket."
    :refused(_, :too_slow) => wording.too_slow
    :refused(variety, :no_room) => wording.no_room(variety, basket)
    :refused(variety, :clash) => {
      rivals = Titles.of_rivals(variety, basket)
      "It would cross with {rivals.summary()}.{rivals.listing()}"
    }
    :too_large(needed) => wording.overfilled(needed)
    :would_cost(dropped) => {
      choices = Titles { choices: dropped.map(variety => variety.title()) }
      "With it, {choices.summary()} would no longer stay true or fit.{choices.listing()}"
    }
  }
}
