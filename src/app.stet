// The state of the interface, and what the gardener can do to it. It knows nothing about the
// screen.
import ./basket { Basket, Move }
import ./browser { Browser }
import ./calendar { Day, Season }
import ./form { Field, Form }
import ./planting { workable_days }
import ./variety { Variety }

// The state is copied for every key, so what may be large is Frozen.
pub data App {
  catalog: Frozen<List<Variety>>,
  form: Form = Form {},
  // The field that was wrong when the form was last submitted.
  wrong_field: Field? = none,
  // This is none until the garden has been described.
  browser: Browser? = none,
  // While the garden is being changed, the answers to go back to.
  earlier_form: Form? = none,
  // A change of garden that would cost her some choices, and that she hasn't agreed to yet.
  pending_move: Move? = none,
}

pub fn App.new(take catalog: List<Variety>) -> App { App { catalog: Frozen.of(catalog) } }

pub fn App.ripening_count(self, season: Season) -> Size {
  @catalog.value.count(variety => workable_days(variety, season) is not none)
}

spec fn App.chosen(self) -> [Variety] {
  if @browser is some(browser) { browser.basket.chosen() } else { [] }
}

pub fn App.submit_form(edit self, today: Day) {
  // A change that would cost her a choice waits for her to agree.
  claim @chosen() == (old self).chosen()

  // The garden that she typed is either taken, or offered along with exactly what it would cost.
  claim if @wrong_field is none {
    @browser is some(browser)
      and (@form.describes(browser.basket.garden, today)
        or (@pending_move is some(move)
          and @form.describes(move.basket.garden, today)
          and move.basket.chosen() == move.basket.garden.kept_from(browser.basket.chosen())
          and move.is_made_from(browser.basket)))
  }

  claim (@wrong_field is none) == (@form.garden(today) returns _)

  garden = @form.garden(today) catch field {
    @wrong_field = field
    return
  }

  @wrong_field = none
  browser = @browser else {
    @browser = Browser.new(@catalog, Basket.new(garden))
    return
  }

  move = browser.basket.moved_to(garden)
  if move.dropped.is_empty() { @settle_in(move.basket) } else { @pending_move = move }
}

pub fn App.change_garden(edit self) {
  claim @chosen() == (old self).chosen()

  @earlier_form = @form
}

pub fn App.is_changing_garden(self) -> Bool { @earlier_form is not none }

pub fn App.cancel_change(edit self) {
  claim @chosen() == (old self).chosen()

  if @earlier_form.take() is some(earlier) { @form = earlier }
  @wrong_field = none
}

pub fn App.confirm_move(edit self) {
  claim if old @pending_move is some(move) and old @browser is not none {
    @browser is some(browser) and browser.basket == move.basket
  } else {
    @chosen() == (old self).chosen()
  }

  if @pending_move.take() is some(move) { @settle_in(move.basket) }
}

fn App.settle_in(edit self, take basket: Basket) {
  if edit @browser is some(browser) { browser.replace_basket(basket) }
  @earlier_form = none
}
