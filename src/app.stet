// The state of the interface, and what the gardener can do to it. It knows nothing about the
// screen.
import ./basket { Basket }
import ./browser { Browser, Undo }
import ./calendar { Day, Season }
import ./form { Field, Form }
import ./garden { Garden }
import ./growing { Mistake, Owner, Plant }
import ./move { Move }
import ./planting { workable_days }
import ./variety { Area, Variety }

// The state is copied for every key, so what may be large is Frozen.
pub data App {
  catalog: Frozen<List<Variety>>,
  form: Form = Form {},
  // Why the form was refused, when it was last submitted.
  form_problem: FormProblem? = none,
  // This is none until the garden has been described.
  browser: Browser? = none,
  // While the garden is being changed, the answers to go back to.
  earlier_form: Form? = none,
  // The growing plant that she's being asked about.
  newcomer: Newcomer? = none,
  // A new garden or plant that waits for her to agree.
  proposal: Proposal? = none,
  // What came of the last key, if that was for undoing.
  last_undo: Undo? = none,
}

// `needed` is what her growing plants take.
pub type FormProblem = unreadable(Field) | too_small(needed: Area)

// The answer that she has to change.
pub fn FormProblem.field(self) -> Field {
  match self {
    :unreadable(field) => field
    :too_small(_) => :space
  }
}

pub data Newcomer {
  variety: Variety,
  owner: Owner? = none,
  answer: Text = "",
  // Why the answer was refused, when it was last submitted.
  objection: Objection? = none,
}

pub type Objection = unreadable(Mistake) | too_large(needed: Area)

// A move, and the question about it that she has yet to answer.
pub data Proposal { move: Move, question: Question }

// She's asked about any plants that a move shifts to another year, and then about any choices that
// it drops.
pub type Question = shifted_plants | dropped_choices

// Returns the question that comes after this one, or the first if none has been answered. Returns
// none when there's nothing left to ask.
fn next_question(move: Move, answered: Question?) -> Question? {
  if answered is none and not move.shifted.is_empty() { return :shifted_plants }
  if answered != :dropped_choices and not move.dropped.is_empty() { return :dropped_choices }
  none
}

pub fn App.new(take catalog: List<Variety>) -> App { App { catalog: Frozen.of(catalog) } }

pub fn App.ripening_count(self, season: Season) -> Size {
  @catalog.value.count(variety => workable_days(variety, season) is not none)
}

spec fn App.chosen(self) -> [Variety] {
  if @browser is some(browser) { browser.basket.chosen() } else { [] }
}

pub fn App.growing(self) -> List<Plant> {
  if @browser is some(browser) { browser.basket.garden.growing } else { [] }
}

// Whether every plant that was growing in the earlier state is still sown in the same year.
spec fn App.keeps_years_of(self, earlier: App) -> Bool {
  before = earlier.browser else return true
  @browser is some(after) and every plant in before.basket.garden.growing {
    not plant.changes_year(before.basket.garden.season, after.basket.garden.season)
  }
}

// The garden that's in the form, with all that's growing. Fails as `Form.garden` does.
fn App.typed_garden(self, today: Day) -> Garden {
  Garden { ..@form.garden(today), growing: @growing() }
}

pub fn App.submit_form(edit self, today: Day) {
  // A change that would cost her a choice waits for her to agree.
  claim @chosen() == (old self).chosen()

  // So does one that would move a growing plant to another year.
  claim @keeps_years_of(old self)

  // Growing plants all stay, whether or not she does.
  claim @growing() == (old self).growing()
  claim if old @proposal is none and @proposal?.move is some(move) {
    move.basket.garden.growing == @growing()
  }

  // The garden that she typed is either taken, or offered along with exactly what it would cost.
  claim if @form_problem is none {
    @browser is some(browser)
      and (@form.describes(browser.basket.garden, today)
        or (@proposal is some(Proposal { move, question })
          and (question is :dropped_choices) == move.shifted.is_empty()
          and @form.describes(move.basket.garden, today)
          and move.basket.chosen() == move.basket.garden.kept_from(browser.basket.chosen())
          and move.is_made_from(browser.basket)
          and move.shifted == @growing().filter(
            plant => plant.changes_year(browser.basket.garden.season, move.basket.garden.season)
          )))
  }

  // She isn't asked if it would cost no choice and move no plant. Any plants are asked about first.
  claim if old @proposal is none and @proposal is some(Proposal { move, question }) {
    (not move.dropped.is_empty() or not move.shifted.is_empty())
      and (question is :dropped_choices) == move.shifted.is_empty()
  }

  claim (@form_problem is none) == (@typed_garden(today) returns typed and typed.has_room_for([]))

  garden = @typed_garden(today) catch field {
    @form_problem = :unreadable(field)
    return
  }

  if garden.is_overfilled() {
    @form_problem = :too_small(garden.space_taken())
    return
  }

  @form_problem = none
  browser = @browser else {
    @browser = Browser.new(@catalog, Basket.new(garden))
    return
  }

  @ask_or_settle(Move.new(browser.basket, garden))
}

pub fn App.change_garden(edit self) {
  claim @chosen() == (old self).chosen() and @keeps_years_of(old self)

  @earlier_form = @form
}

pub fn App.is_changing_garden(self) -> Bool { @earlier_form is not none }

pub fn App.cancel_change(edit self) {
  claim @chosen() == (old self).chosen() and @keeps_years_of(old self)

  if @earlier_form.take() is some(earlier) { @form = earlier }
  @form_problem = none
}

// Enters the plant that she's being asked about, unless it's refused or would cost her a choice.
pub fn App.submit_plant(edit self) {
  claim @chosen() == (old self).chosen() and @keeps_years_of(old self)

  // If it isn't refused, it's either entered, or offered along with exactly what it would cost.
  claim if old @newcomer is some(asked)
      and asked.owner is some(owner)
      and old @browser is some(before)
      and Plant.read(asked.variety, owner, asked.answer) returns plant {
    garden = before.basket.garden.with_plant(plant)
    if not garden.has_room_for([]) {
      @newcomer is not none and @browser == old @browser
    } else if garden.suits(before.basket.chosen()) {
      @browser is some(browser) and browser.basket.garden == garden
    } else {
      @browser == old @browser
        and @proposal is some(Proposal { move, question: :dropped_choices })
        and move.basket.garden == garden
        and move.basket.chosen() == garden.kept_from(before.basket.chosen())
        and move.is_made_from(before.basket)
        and move.shifted.is_empty()
    }
  }

  browser = @browser else return
  edit newcomer = @newcomer else return
  owner = newcomer.owner else return
  plant = Plant.read(newcomer.variety, owner, newcomer.answer) catch mistake {
    newcomer.objection = :unreadable(mistake)
    return
  }

  garden = browser.basket.garden.with_plant(plant)
  if garden.is_overfilled() {
    newcomer.objection = :too_large(garden.space_taken())
    return
  }

  @newcomer = none
  @ask_or_settle(Move.new(browser.basket, garden))
}

// Agrees to the question that she's being asked. Nothing changes while another is still to come.
pub fn App.agree(edit self) {
  claim if old @proposal is some(Proposal { move, question }) and old @browser is not none {
    if question is :dropped_choices or move.dropped.is_empty() {
      @browser is some(browser) and browser.basket == move.basket and @proposal is none
    } else {
      @browser == old @browser and @proposal == Proposal { move, question: :dropped_choices }
    }
  } else {
    @browser == old @browser
  }

  Proposal { move, question } = @proposal.take() else return
  @ask_or_settle(move, answered: question)
}

// Drops the move, and with it whatever she had agreed to.
pub fn App.decline(edit self) {
  claim @browser == old @browser and @proposal is none

  @proposal = none
}

// Asks her the next question about this move, or makes it if there's none.
fn App.ask_or_settle(edit self, take move: Move, answered: Question? = none) {
  if next_question(move, answered) is some(question) {
    @proposal = Proposal { move, question }
    return
  }

  if edit @browser is some(browser) { browser.replace_basket(take move.basket) }
  @earlier_form = none
}
