// Whole visits in which a change of garden would move a growing plant to another year, on the
// sample catalog.
import random
import ./calendar { short_date }
import ./keys { down, escape, garden_change, home, mine, next_door, page_down }
import ./samples { january_7_2027, turnip }
import ./visitor { Visitor }

const question = "Move these to another year?"
const start_after_frost = garden_change(start: "Oct 16")

fn with_turnip(sown: Str = "Jul 1") -> Visitor {
  var visitor = Visitor.in_long_season()
  visitor.enter("Turnip", turnip, mine, sown)
  visitor
}

test "a new start doesn't move her turnip unless she agrees" {
  var visitor = with_turnip()
  before = visitor.plan()
  visitor.press(start_after_frost)
  expect visitor.plan() == before
  expect visitor.sees(question) and visitor.sees("1 growing plant would")
  expect visitor.sees("{turnip} (Turnip) growing in your bed") and visitor.sees("wintered")
  expect visitor.sees("from Jul 1, 2027 to Jul 1, 2028")

  visitor.press(escape)
  expect not visitor.sees(question) and visitor.plan() == before
  visitor.press(escape)
  expect visitor.sees("May 1-Oct 15, 2027") and visitor.plan() == before
}

test "her turnip moves a year if she agrees, and she can enter the real one as wintered" {
  var visitor = with_turnip()
  visitor.press(start_after_frost)
  expect visitor.sees(question)
  visitor.press("x")
  expect visitor.plan().contains("Sown     Jul 1, 2028\n  Flowers  May 6-Jun 4, 2029\n")

  visitor.press("\tx\t")
  visitor.enter("Turnip", turnip, mine, "wintered")
  visitor.choose("Rapini", "Sorrento")
  expect visitor.growing() == [turnip] and visitor.plan().contains("Sow      Apr 28-May 11, 2028")
}

test "a garden that moves a plant and costs a choice waits until she has agreed to both" {
  var visitor = with_turnip()
  visitor.choose("Corn", "Golden Bantam")
  visitor.choose("Arugula", "Astro")
  before = visitor.plan()
  visitor.change_garden(space: "75", start: "Oct 16")

  // If she declines either, she's asked both again the next time.
  declined_at = each(0, 1)
  for _ in 0..declined_at { visitor.press("x") }
  visitor.press(escape)
  expect visitor.plan() == before and not visitor.sees(question) and not visitor.sees("Take these")
  visitor.press("\r")

  expect visitor.sees(question) and visitor.sees(turnip) and visitor.plan() == before
  visitor.press("x")
  expect visitor.sees("Take these out") and visitor.sees("Astro") and visitor.plan() == before
  visitor.press("x")
  expect visitor.chosen() == ["Golden Bantam"] and visitor.plan().contains("Sown     Jul 1, 2028")
}

test "agreeing to the first question leaves the move as it was" {
  var visitor = with_turnip()
  visitor.choose("Corn", "Golden Bantam")
  visitor.change_garden(space: "20", start: "Oct 16")
  first = visitor.app.proposal else panic("she's asked")
  visitor.press("x")
  expect first.question is :shifted_plants and visitor.app.proposal?.question == :dropped_choices
  expect visitor.app.proposal?.move == first.move
}

test "a new first frost can move a neighbor's plant back a year, and a new last frost can't" {
  var visitor = Visitor.in_long_season()
  visitor.enter("Corn", "Golden Bantam", next_door, "Oct 14")
  visitor.change_garden(last_frost: "May 11")
  expect visitor.sees("May 11-Oct 15, 2027") and not visitor.app.is_changing_garden()
  visitor.change_garden(first_frost: "Oct 10")
  expect visitor.sees("growing next door") and visitor.sees("from Oct 14, 2027 to Oct 14, 2026")
}

test "she isn't asked about a plant with no date, or one that she has removed" {
  var visitor = with_turnip("wintered")
  visitor.enter("Corn", "Bloody Butcher", next_door, "")
  visitor.enter("Beet", "Chioggia", mine, "Jun 20")
  visitor.press("\t" + home + down + down + "x" + start_after_frost)
  expect visitor.sees("May 1-Oct 15, 2028") and not visitor.app.is_changing_garden()
  visitor.press("u")
  expect visitor.growing().size == 3 and visitor.plan().contains("Sown     Jun 20, 2028")
}

test "a date that's typed over the question about another year doesn't answer it" {
  var visitor = with_turnip()
  before = visitor.plan()
  visitor.press(start_after_frost + garden_change("may 1", "July 30", "900") + "u")
  expect visitor.sees(question) and visitor.plan() == before
}

// When each growing plant is sown, as the plan has it.
fn Visitor.sown(self) -> List<Text> {
  @plan().lines().filter_map(line => line.strip_prefix("  Sown     ").map(date => Text(date)))
}

fn any_date(edit rng: random.Rng) -> Text { short_date(january_7_2027 + rng.below(365)) }

test "in any garden, the plants that move are exactly those that she agreed to" (seed: u64) {
  set_time_limit(120s)
  var rng = random.new(seed), visitor = with_turnip("wintered")
  visitor.choose("Corn", "Golden Bantam")
  visitor.go_to("Dill")
  for _ in 0..3 {
    visitor.press("a{[mine, next_door][rng.below(2)]}{any_date(edit rng)}\r")
  }

  for _ in 0..4 {
    (plan, sown) = (visitor.plan(), visitor.sown())
    start = if rng.below(2) == 0 { Text() } else { any_date(edit rng) }
    visitor.change_garden(
      last_frost: any_date(edit rng),
      first_frost: any_date(edit rng),
      start: start,
    )
    shown = if visitor.sees(question) { visitor.frame().text() } else { Text() }
    while visitor.app.proposal is not none and rng.below(4) > 0 {
      expect visitor.plan() == plan
      visitor.press("x")
    }

    if visitor.app.is_changing_garden() {
      while visitor.app.is_changing_garden() { visitor.press(escape) }
      expect visitor.plan() == plan
      continue
    }

    var moves = List<Text>()
    for at, date in visitor.sown() {
      if date != sown[at] { moves.push("from {sown[at]} to {date}") }
    }

    expect moves.all(move => shown.contains(move))
    expect shown.count("(Dill)") == moves.size and shown.is_empty() == moves.is_empty()
    expect moves.is_empty() or shown.contains("{moves.size} growing plant")
  }
}

test "plants that would move are counted, and can all be read, however long their list is" {
  var visitor = Visitor.in_long_season()
  visitor.go_to("Dill")
  for day in 1..=15 { visitor.press("anMay {day}\r") }
  visitor.press(start_after_frost)
  expect visitor.sees("15 growing plants")
    and visitor.sees("x move them")
    and visitor.sees("wintered")

  first_page = visitor.frame().text()
  visitor.press(page_down)
  for day in 1..=15 {
    dates = "from May {day}, 2027 to May {day}, 2028"
    expect first_page.contains(dates) or visitor.sees(dates)
  }
}
