import random
import ./keys { down, home, mine, next_door }
import ./samples { annual, biennial, heirlooms }
import ./variety { Pollination }
import ./visitor { Visitor }

test "a variety is described, with the days that the frosts allow" {
  var visitor = Visitor.browsing()
  visitor.go_to("Zucchini")
  expect visitor.sees("Black Beauty: insect-pollinated annual, 5 plants in 45 sq ft")
  expect visitor.sees("Can be sown May 24-Jun 16, 2027, to flower within Jul 3-Sep 8, 2027.")
  visitor.press("\r")
  expect visitor.sees("Sow May 24-Jun 6, 2027. Flowers Jul 3-Aug 29, 2027.")
}

test "dates that run through New Year are shown to their end" {
  var visitor = Visitor.new()
  visitor.give_garden("Oct 1", "May 30", "900", start: "Jun 1")
  expect visitor.details().contains("to flower within Oct 18, 2027-May 8, 2028.")
}

test "a long name leaves room for the space that it needs" {
  var visitor = Visitor.of([annual("Radiator Charlie's Mortgage Lifter", pollination: :insect)])
  visitor.give_garden("May 10", "Oct 5", "200")
  expect visitor.details().contains("5 plants in 10 sq ft")
}

test "a clash names the other crop, and the species that they share" {
  var visitor = Visitor.browsing()
  visitor.go_to("Beet")
  visitor.press("\r")
  visitor.go_to("Chard")
  expect visitor.sees("Would cross with Chioggia (Beet)") and visitor.sees("also Beta vulgaris")
}

test "a variety that has to be sown apart says from what" {
  var visitor = Visitor.browsing()
  visitor.go_to("Corn")
  visitor.press(down + "\r" + down)
  expect visitor.sees("You can add this. It will be timed to flower apart from Golden Bantam")
  visitor.press("\r")
  expect visitor.sees("In your basket, and timed to flower apart from Golden Bantam (Corn).")
}

test "a variety that has no room, or can't ripen, is told what it needs" {
  var visitor = Visitor.browsing(space: "29")
  visitor.go_to("Beet")
  expect visitor.sees("It needs 30 sq ft, and you have 29 sq ft left.")
  visitor.press("ff")
  visitor.go_to("Gourd")
  expect visitor.sees("Sown from 14 days after the last frost, it needs 160 days.")
  expect visitor.sees("can't ripen before your first frost")
}

test "a biennial that can't ripen is told what it needs in each year" {
  var visitor = Visitor.new()
  visitor.give_garden("May 1", "Oct 15", "300", start: "Aug 1")
  visitor.press("ff")
  visitor.select("Onion", "Red Wethersfield")
  expect visitor.details().ends_with(
    "Sown from 70 days before the last frost, it needs 150 days, and 115 next year. Its seed can't ripen before your first frost."
  )
}

test "neither the screen nor the plan warns of two that flower a year apart" {
  var visitor = Visitor.new()
  visitor.give_garden("May 1", "Oct 15", "300")
  visitor.go_to("Broccoli")
  visitor.press("\r")
  visitor.go_to("Cabbage")
  expect visitor.sees("Nothing in your basket would cross with it")
  visitor.press("\r")
  expect visitor.chosen() == ["De Cicco", "Early Jersey Wakefield"]
  expect not visitor.plan().contains("may cross")
}

// Tries to choose the first `count` of these, which have to be of one crop and species, and selects
// the next.
fn choosing(count: Size, varieties: [Variety], last_frost: Str, first_frost: Str) -> Visitor {
  var visitor = Visitor.of(varieties)
  visitor.give_garden(last_frost, first_frost, "900")
  visitor.choose_in_turn(count)
  visitor
}

test "a long list of rivals is shown in full" {
  selfers = List.filled_by(12, n => annual("Heirloom number {n + 10}", pollination: :selfing))
  var visitor = choosing(13, selfers + [annual("Open")], "Mar 1", "Nov 15")
  expect visitor.chosen().size == 13 and visitor.highlighted() == "✓ Open chosen"
  shown = visitor.details()
  expect selfers.all(selfer => shown.contains(selfer.title()))
}

// It needs the whole season, and flowers for too long to be timed around anything.
const everblooming = Variety { ..annual("Open"), flowering_days: 90, days_to_seed: 147 }

test "a clash with too many to name still gives its reason, and their number" {
  var visitor = choosing(30, heirlooms(30) + [everblooming], "May 10", "Oct 5")
  expect visitor.highlighted() == "✗ Open clashes"
  expect visitor.details().contains("also Zea mays. No sowing dates keep their flowers apart.")
  expect visitor.details().contains("30 of your choices")
}

test "however many rivals there are, she's told the verdict, and their names or their number" {
  set_time_limit(120s)
  count = each(1, 2, 9, 20, 26, 45)
  (open, keys, verdict) = each(
    (everblooming, "", "also Zea mays. No sowing dates keep their flowers apart."),
    (annual("Open"), "", "You can add this. It will be timed to flower apart"),
    (annual("Open"), "\r", "In your basket, and timed to flower apart"),
  )
  rival = Variety { ..open, name: "Open" + " and long".repeat(each(0, 6)) }
  var visitor = choosing(count, heirlooms(count) + [rival], "May 10", "Oct 5")
  visitor.press(keys)
  shown = visitor.details()
  expect shown.contains(verdict) and shown.contains("Heirloom 100 (Corn)")
  expect shown.count("(Corn)") == count or shown.contains(" {count} of your choices")
}

test "the screen and the plan name the same varieties as able to cross" (seed: u64) {
  set_time_limit(120s)
  var rng = random.new(seed)
  varieties = List.filled_by(6, n => Variety {
    ..if rng.below(4) == 0 { biennial("Beet", "") } else { annual("", "Beta vulgaris") },
    crop: "Beet",
    name: "Kind {n}",
    pollination: Pollination.all[rng.below(3)],
    days_to_flower: 1 + rng.below(150),
    days_to_seed: 160 + rng.below(90),
  })

  var visitor = choosing(varieties.size, varieties, "Mar 1", "Nov 15")
  visitor.press("\t" + home)
  for name in visitor.chosen() {
    shown = visitor.details()
    entry = visitor.entry(name)
    expect shown.starts_with(name)
    for other in varieties {
      expect shown.contains(other.title()) == entry.contains("may cross with {other.title()}")
    }

    visitor.press(down)
  }
}

test "growing plants are named among the rivals, and told apart from choices" {
  var visitor = Visitor.in_long_season()
  visitor.enter("Corn", "Bloody Butcher", next_door, "")
  visitor.select("Corn", "Stowell's Evergreen")
  expect visitor.details()
    .contains("Would cross with Bloody Butcher (Corn) growing next door, also Zea mays.")

  visitor.choose("Corn", "Golden Bantam")
  visitor.enter("Corn", "Golden Bantam", mine, "Jun 20")
  expect visitor.details().ends_with(
    "apart from 2 growing plants. They are Bloody Butcher (Corn) growing next door, Golden Bantam (Corn) growing in your bed."
  )

  visitor.select("Corn", "Painted Mountain")
  expect visitor.details()
    .contains("1 of your choices and 2 growing plants. They are Golden Bantam (Corn), Bloody")
}

test "a growing plant is described, and one of hers has both verdicts" {
  var visitor = Visitor.in_long_season()
  visitor.enter("Corn", "Golden Bantam", mine, "Jul 1")
  visitor.press("\t")
  expect visitor.details()
    .ends_with("Mine, Jul 1, 2027. Flowers Aug 25-Sep 5, 2027. Seed won't ripen before frost.")

  visitor.press("an\r")
  expect visitor.details()
    .ends_with("Next door, date unknown. Flowers Jul 2-Oct 15, 2027. It takes none of your space.")

  visitor.press(home)
  expect visitor.details().ends_with(
    "won't ripen before frost. Don't bring back its seed: it will cross with Golden Bantam (Corn) growing next door."
  )
}
