// The state of the interface, and what the gardener can do to it. It knows nothing about the
// screen.
import ./basket { Basket, Move }
import ./browser { Browser }
import ./calendar { Day, Season }
import ./form { Field, Form }
import ./planting { workable_days }
import ./variety { Variety }

// The state is copied for every key, so what may be large is Frozen.
pub data App {
  catalog: Frozen<List<Variety>>,
  today: Day,
  form: Form = Form {},
  // The field that was wrong when the form was last submitted.
  wrong_field: Field? = none,
  // This is none until the garden has been described.
  browser: Browser? = none,
  // While the garden is being changed, the answers to go back to.
  earlier_form: Form? = none,
  // A change of garden that would cost her some choices, and that she hasn't agreed to yet.
  pending_move: Move? = none,
}

pub fn App.new(take catalog: List<Variety>, today: Day) -> App {
  App { catalog: Frozen.of(catalog), today }
}

pub fn App.ripening_count(self, season: Season) -> Size {
  @catalog.value.count(variety => workable_days(variety, season) is not none)
}

pub fn App.submit_form(edit self) {
  garden = @form.garden(@today) catch field {
    @wrong_field = field
    return
  }

  @wrong_field = none
  browser = @browser else {
    @browser = Browser.new(@catalog, Basket.new(garden))
    return
  }

  move = browser.basket.moved_to(garden)
  if move.dropped.is_empty() { @settle_in(move.basket) } else { @pending_move = move }
}

pub fn App.change_garden(edit self) { @earlier_form = @form }

pub fn App.is_changing_garden(self) -> Bool { @earlier_form is not none }

pub fn App.cancel_change(edit self) {
  if @earlier_form.take() is some(earlier) { @form = earlier }
  @wrong_field = none
}

pub fn App.confirm_move(edit self) {
  if @pending_move.take() is some(move) { @settle_in(move.basket) }
}

fn App.settle_in(edit self, take basket: Basket) {
  if edit @browser is some(browser) { browser.replace_basket(basket) }
  @earlier_form = none
}
