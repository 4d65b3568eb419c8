import random
import ./app { Proposal }
import ./calendar { short_date }
import ./keys {
  choose_first, click, down, end, escape, garden_change, left, page_down, right, up, wheel_down,
}
import ./plan
import ./planting { Planting, workable_days }
import ./samples { annual, january_7_2027, varieties_in }
import ./variety { Variety, square_feet }
import ./visitor { Visitor }

const any_keys: List<Text> = [
  up,
  down,
  down,
  page_down,
  end,
  left,
  right,
  right,
  "\r",
  "\r",
  "\r",
  "\t",
  "f",
  "s",
  "x",
  escape,
  "y",
  "a",
  "n",
  "u",
]

// From the catalog, each of these types a whole new garden into the form.
const gardens: List<Text> = [
  garden_change("Jun 1", "Sep 20", "60"),
  garden_change("Oct 1", "May 30", "900"),
  garden_change("Jul 1", "Jul 2", "1"),
]

// The question about growing plants names none, so agreeing to it takes none.
fn choices_named_by(proposal: Proposal) -> List<Text> {
  match proposal.question {
    :shifted_plants => []
    :dropped_choices => proposal.move.dropped.map(variety => variety.name)
  }
}

// Presses one key, and checks what it did to the basket.
fn press_checked(edit visitor: Visitor, key: Str) {
  before = visitor.chosen()
  was_on_form = visitor.app.is_changing_garden()
  question = visitor.app.proposal.map(proposal => choices_named_by(proposal))
  plants = visitor.growing()
  is_browsing = not was_on_form and question is none and visitor.app.newcomer is none
  visitor.press(key)

  // A growing plant goes only by x, and one at a time.
  expect visitor.growing().size >= plants.size - if key == "x" and question is none { 1 } else { 0 }

  // Only what she was asked about goes, and otherwise no key takes more than one.
  if question is some(named) and key == "x" {
    expect visitor.chosen() == before.filter(name => not named.has(name))
    expect visitor.chosen().size == before.size - named.size
  } else if not was_on_form and key is "\r" | " " | "x" {
    expect before.count(name => not visitor.chosen().has(name)) <= 1
  } else if is_browsing and key == "u" {
    expect visitor.chosen().filter(name => before.has(name)) == before
    expect visitor.chosen().size + visitor.growing().size <= before.size + plants.size + 1
  } else {
    expect visitor.chosen() == before
  }
}

// If the form is already open on a later field, it's submitted early, and the other keys go on to
// the catalog. A question about a growing plant takes the first date, with the same result.
fn type_garden(edit visitor: Visitor, garden: Str) {
  before = visitor.chosen()
  is_asking = visitor.app.is_changing_garden() or visitor.app.newcomer is not none
  may_overrun = is_asking and visitor.app.proposal is none
  for char in garden.chars { press_checked(edit visitor, "{char}") }
  if not may_overrun { expect visitor.chosen() == before }
}

test "keys that are typed past the end of the form act on the catalog" {
  var visitor = Visitor.browsing(space: "500")
  visitor.go_to("Basil")
  visitor.press("\r" + down + "\r")
  type_garden(edit visitor, gardens[1])
  press_checked(edit visitor, escape)
  expect visitor.session.focused_name() == "start" and visitor.chosen().size == 2

  // The first Enter submits the form, and the last puts the selected basil back.
  type_garden(edit visitor, gardens[2])
  expect visitor.chosen() == ["Genovese"]
}

test "whatever is pressed, the catalog and the plan agree with the basket" (seed: u64) {
  set_time_limit(120s)
  check_random_keys(seed)
}

// These keys enter a plant, and then give a garden that moves it a year and costs her a choice.
test "a random visit keeps her choices when she agrees only to another year" {
  check_random_keys(22784)
}

fn check_random_keys(seed: u64) {
  var rng = random.new(seed), visitor = Visitor.browsing(space: "500")
  for _ in 0..40 {
    if rng.below(25) == 0 {
      type_garden(edit visitor, gardens[rng.below(gardens.size)])
    } else {
      press_checked(edit visitor, any_keys[rng.below(any_keys.size)])
    }
  }

  browser = visitor.app.browser else panic("the garden was given")
  expect browser.shelf.entries.all(entry => entry.refusal == browser.basket.refusal(entry.variety))
  page = plan.text(browser.basket)
  expect page.count("  Sow ") == browser.basket.plantings.size
  expect page.count("  Whose ") == visitor.growing().size
  expect varieties_in(browser.basket).all(variety => page.contains("\n{variety.title()}"))
}

test "in any season, a variety's dates and figures are shown in full" (seed: u64) {
  set_time_limit(120s)
  var rng = random.new(seed)
  variety = Variety {
    ..annual("Heirloom" + " seed".repeat(rng.below(12)), pollination: :insect),
    life: if rng.below(4) == 0 { :biennial(100) } else { :annual },
    sow_from: rng.below(90) - 30,
    min_plants: 1 + rng.below(2000),
  }

  last_frost = january_7_2027 + rng.below(365)
  first_frost = last_frost - 1 - rng.below(180)
  var visitor = Visitor.of([variety], columns: 80 + rng.below(3) * 20)
  visitor.give_garden(
    short_date(last_frost),
    short_date(first_frost),
    "9000",
    start: short_date(last_frost),
  )
  season = visitor.app.browser?.basket.garden.season else panic("the garden was given")

  sowing = workable_days(variety, season) else panic("the season is long enough")
  offer = visitor.details()
  expect offer.contains(variety.name) and offer.contains("in {square_feet(variety.area())}")
  expect offer.contains(sowing.dates())
  expect offer.contains(Planting { variety, sowing }.flowering(season).dates())

  visitor.press(choose_first + "\t")
  planting = visitor.app.browser?.basket.plantings[0] else panic("it was chosen")
  expect visitor.highlighted().contains(planting.sowing.dates())
  expect visitor.details().contains(planting.sowing.dates())
  expect visitor.details().contains(planting.flowering(season).dates())
}

test "a screen of any size can be drawn" {
  var visitor = Visitor.new(each(0, 1, 23, 200), each(0, 1, 7, 60))
  visitor.give_garden("May 10", "Oct 5", "200")
  visitor.press(choose_first + "\t")
  expect visitor.chosen() == ["Astro"]
  visitor.press("amSep 1\r")
  expect visitor.growing() == ["Astro"]
  visitor.press("x")
  expect visitor.growing().is_empty()
  visitor.press("u")
  expect visitor.growing() == ["Astro"]
}

test "every key is in the help at 80 columns" {
  var visitor = Visitor.browsing()
  expect visitor.sees(
    "←→ enter pick  a growing  tab basket  f filter  s group  g garden  q print/quit"
  )

  visitor.press(choose_first + "\t")
  expect visitor.sees("x remove  a growing  tab catalog  f filter  s group  g garden  q print/quit")
}

test "a click selects a variety without choosing it, and doesn't answer a question" {
  var visitor = Visitor.in_long_season()
  visitor.go_to("Corn")
  visitor.press(left + left)
  visitor.click_on("Painted Mountain")
  expect visitor.highlighted() == "Painted Mountain" and visitor.chosen().is_empty()
  visitor.press("\r")
  expect visitor.chosen() == ["Painted Mountain"]

  visitor.change_garden(space: "19")
  visitor.press(click(1, 1))
  expect visitor.sees("Take these out")
  visitor.press(escape)
  visitor.press(escape)
  expect visitor.is_sown("Painted Mountain", "May 1-14, 2027") and visitor.sees("250 sq ft left")
  expect visitor.plan().contains("Bed space: 50 sq ft of 300 sq ft.")
}

test "the example in README.md prints the plan that's shown there" {
  var visitor = Visitor.in_long_season()
  visitor.press(down.repeat(3) + right + right + "\r")
  expect visitor.sees("✗ Chard")
  visitor.press(left + left + down.repeat(6) + right + right)
  visitor.press(down + "\r" + down + "\r")
  expect visitor.plan() == """
    SEEDS THAT STAY TRUE: your sowing plan
    Last frost May 1, 2027. First frost Oct 15, 2027.
    Bed space: 130 sq ft of 300 sq ft.

    Painted Mountain (Corn), Zea mays
      Sow      May 1-14, 2027
      Grow     at least 50 plants, in 50 sq ft
      Flowers  Jun 15-Jul 9, 2027
      Seed     ripe by Aug 17, 2027
      Careful  keep to these dates, or it may cross with Golden Bantam (Corn)

    Golden Bantam (Corn), Zea mays
      Sow      May 23-Jun 5, 2027
      Grow     at least 50 plants, in 50 sq ft
      Flowers  Jul 17-Aug 10, 2027
      Seed     ripe by Sep 23, 2027
      Careful  keep to these dates, or it may cross with Painted Mountain (Corn)

    Chioggia (Beet), Beta vulgaris
      Sow      Jun 15-28, 2027
      Grow     at least 20 plants, in 30 sq ft
      Winter   keep the plants alive, to flower next year
      Flowers  Jun 5-Jul 9, 2028
      Seed     ripe by Aug 19, 2028

    """
}

test "the wheel moves the selection" {
  var visitor = Visitor.in_long_season()
  expect visitor.highlighted() == "Arugula 1"
  visitor.press(wheel_down(5, 3))
  expect visitor.highlighted() == "Basil 2"
}
