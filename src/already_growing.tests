// Whole visits with plants that are already growing, on the sample catalog. Those in which a plant
// costs a choice or overfills the bed are in newcomer_view.tests.
import random
import ./calendar { short_date }
import ./keys { down, end, escape, home, left, mine, next_door, up }
import ./samples { january_7_2027, turnip }
import ./visitor { Visitor }

fn is_clash(edit visitor: Visitor, crop: Str, name: Str) -> Bool {
  visitor.select(crop, name)
  visitor.highlighted().ends_with("clashes")
}

fn with_turnip_and_rapini() -> Visitor {
  var visitor = Visitor.in_long_season()
  visitor.enter("Turnip", turnip, mine, "wintered")
  visitor.choose("Rapini", "Sorrento")
  visitor
}

test "rapini waits for the wintered turnips, whichever comes first" {
  var visitor = with_turnip_and_rapini()
  expect visitor.plan() == """
    SEEDS THAT STAY TRUE: your sowing plan
    Last frost May 1, 2027. First frost Oct 15, 2027.
    Bed space: 40 sq ft of 300 sq ft.

    Sorrento (Rapini), Brassica rapa
      Sow      Apr 28-May 11, 2027
      Grow     at least 20 plants, in 20 sq ft
      Frost    until May 1, so start it indoors unless it's hardy
      Flowers  Jun 12-Jul 19, 2027
      Seed     ripe by Aug 14, 2027
      Careful  keep to these dates, or it may cross with {turnip} (Turnip) growing in your bed

    Already growing

    {turnip} (Turnip), Brassica rapa
      Whose    mine
      Sown     wintered
      Flowers  May 6-Jun 4, 2027
      Seed     ripe by Jul 20, 2027

    """

  var other_way = Visitor.in_long_season()
  other_way.choose("Rapini", "Sorrento")
  other_way.enter("Turnip", turnip, mine, "wintered")
  expect not other_way.sees("Take these out") and other_way.plan() == visitor.plan()

  visitor.press("\t" + down + "x")
  expect visitor.is_sown("Sorrento", "Apr 10-23, 2027")
}

test "a wintered beet leaves room for chard, but one that's sown this year doesn't" {
  var visitor = Visitor.in_long_season()
  visitor.enter("Beet", "Detroit Dark Red", mine, "wintered")
  visitor.choose("Chard", "Fordhook Giant")
  expect visitor.entry("Detroit").contains("Flowers  Jun 5-Jul 9, 2027")
  expect visitor.is_sown("Fordhook", "May 31-Jun 13, 2027")
  expect not visitor.plan().contains("Careful")

  visitor = Visitor.in_long_season()
  visitor.enter("Beet", "Detroit Dark Red", mine, "Jun 20")
  expect visitor.entry("Detroit").contains("Flowers  Jun 5-Jul 9, 2028")
  expect is_clash(edit visitor, "Chard", "Fordhook Giant")
  expect is_clash(edit visitor, "Beet", "Chioggia")
  expect is_clash(edit visitor, "Beet", "Detroit Dark Red")
}

test "a neighbor's plant with no date takes the rest of the season, and no space" {
  var visitor = Visitor.in_long_season()
  visitor.enter("Corn", "Bloody Butcher", next_door, "")
  expect visitor.sees("300 sq ft left")
  expect visitor.entry("Bloody").contains("Flowers  Jul 27-Oct 15, 2027")
  expect is_clash(edit visitor, "Corn", "Stowell's Evergreen")
  visitor.choose("Corn", "Golden Bantam")
  expect visitor.is_sown("Golden", "May 8-14, 2027")

  visitor.enter("Tomato", "Amish Paste", next_door, "")
  expect is_clash(edit visitor, "Tomato", "Brandywine")
  expect not is_clash(edit visitor, "Tomato", "Cherokee Purple")
}

test "she's warned that her corn will cross, unless a clear week separates the flowers" {
  (sown, flowers, will_cross) = each(
    ("May 15", "Jun 29-Jul 10", true),
    ("Apr 30", "Jun 14-25", true),
    ("Apr 29", "Jun 13-24", false),
  )
  var visitor = Visitor.in_long_season()
  visitor.enter("Corn", "Golden Bantam", mine, "May 8")
  visitor.enter("Corn", "Painted Mountain", next_door, sown)
  expect visitor.entry("Golden").contains("Flowers  Jul 2-13, 2027")
  expect visitor.entry("Painted").contains("Flowers  {flowers}, 2027")
  expect visitor.sees("will cross with Painted Mountain") == will_cross
  expect visitor.entry("Golden").contains("will cross with Painted Mountain") == will_cross
  expect not visitor.entry("Painted").contains("cross")

  visitor.choose("Corn", "Stowell's Evergreen")
  expect visitor.is_sown("Stowell's", "May 10-23, 2027")
}

test "a plant is accepted however early or late, and she's told whether it will ripen" {
  (crop, keys, sown, printed, verdict) = each(
    ("Squash", left + down + "\r", "Jun 6", "Jun 6, 2027", "ripe by Oct 14, 2027"),
    ("Squash", left + down + "\r", "Jun 7", "Jun 7, 2027", "won't ripen before frost"),
    ("Beet", Text(down), "Sep 1", "Sep 1, 2027", "won't ripen before frost"),
    ("Gourd", Text(), "Apr 1", "Apr 1, 2027", "ripe by Sep 8, 2027"),
    ("Gourd", Text(), "Nov 20", "Nov 20, 2026", "at risk"),
  )
  var visitor = Visitor.in_long_season()
  visitor.press("ff")
  visitor.go_to(crop)
  visitor.press(keys)
  expect visitor.highlighted().ends_with("can't ripen") == (crop == "Gourd")
  visitor.press("a{mine}{sown}\r")
  expect visitor.sees(verdict) and visitor.sees("Mine, {printed}")
  expect visitor.plan().contains("Sown     {printed}\n") and visitor.plan().ends_with("{verdict}\n")
}

const too_early = "sown too early to date"

test "her corn that's sown too early is at risk, and every corn clashes with it" {
  (sown, flowers) = each(("Oct 15", "Dec 9, 2026-Oct 15, 2027"), ("Mar 6", "Apr 30-Oct 15, 2027"))
  var visitor = Visitor.in_long_season()
  visitor.enter("Corn", "Golden Bantam", mine, sown)
  printed = visitor.entry("Golden")
  expect printed.contains("Flowers  {flowers}\n") and printed.contains(too_early)
  expect printed.contains("Seed     at risk") and not printed.contains("ripe")
  expect visitor.sees("(1 at risk)") and visitor.sees("✗ {too_early}")
  for name in ["Bloody Butcher", "Golden Bantam", "Painted Mountain", "Stowell's Evergreen"] {
    expect is_clash(edit visitor, "Corn", name)
  }

  visitor.press("\t")
  expect visitor.details().contains(too_early) and visitor.details().contains("Flowers {flowers}.")
  expect not visitor.sees("ripe by") and not visitor.sees("won't ripen")
}

test "her corn that's sown too early is also warned of each plant that will cross with it" {
  var visitor = Visitor.in_long_season()
  visitor.enter("Corn", "Golden Bantam", mine, "Mar 6")
  visitor.enter("Corn", "Painted Mountain", next_door, "May 15")
  expect visitor.sees("✗ sown too early to date; will cross with Painted Mountain (Corn) ")

  visitor.enter("Corn", "Bloody Butcher", next_door, "")
  expect visitor.sees("✗ sown too early to date; will cross with 2 growing plants ")
  expect visitor.sees("(1 at risk)")
  visitor.press("\t" + home)
  expect visitor.details().ends_with(
    "It's sown too early to date. Seed at risk. Don't bring back its seed: it will cross with 2 growing plants. They are Painted Mountain (Corn) growing next door, Bloody Butcher (Corn) growing next door."
  )

  expect visitor.entry("Golden") == """
    Golden Bantam (Corn), Zea mays
      Whose    mine
      Sown     Mar 6, 2027
      Flowers  Apr 30-Oct 15, 2027
      Note     sown too early to date, so it may flower on any of those days
      Seed     at risk
      Warning  don't bring back its seed: it will cross with Painted Mountain (Corn) growing next door
      Warning  don't bring back its seed: it will cross with Bloody Butcher (Corn) growing next door
    """
}

test "plants that are sown too early leave room for a biennial, and for a self-pollinator" {
  var visitor = Visitor.in_long_season()
  visitor.enter("Broccoli", "De Cicco", next_door, "Nov 20")
  visitor.enter("Tomato", "Amish Paste", next_door, "Jan 15")
  for (name, flowers) in [("De Cicco", "Feb 18-Oct 15"), ("Amish Paste", "Mar 31-Oct 15")] {
    expect visitor.entry(name).contains("Flowers  {flowers}, 2027\n  Note     {too_early}")
  }

  expect is_clash(edit visitor, "Broccoli", "De Cicco")
  expect is_clash(edit visitor, "Tomato", "Brandywine")

  visitor.choose("Cabbage", "Early Jersey Wakefield")
  visitor.choose("Tomato", "Cherokee Purple")
  expect visitor.is_sown("Early Jersey Wakefield", "May 31-Jun 13, 2027")
  expect visitor.is_sown("Cherokee Purple", "Mar 27-Apr 9, 2027")
  expect not visitor.plan().contains("Careful")
}

test "an early annual whose first flower comes with the last frost or later is dated as usual" {
  (sown, dates) = each(
    ("Mar 7", "May 1-12, 2027\n  Seed     ripe by Jun 25, 2027"),
    ("Oct 14", "Dec 8-19, 2027\n  Seed     won't ripen before frost"),
  )
  var visitor = Visitor.in_long_season()
  visitor.enter("Corn", "Golden Bantam", mine, sown)
  expect visitor.plan().ends_with("Flowers  {dates}\n") and not visitor.sees(too_early)
}

test "spinach that's sown next door in the fall clashes with hers" {
  var visitor = Visitor.in_long_season()
  visitor.enter("Spinach", "Bloomsdale", next_door, "Nov 20")
  expect visitor.entry("Bloomsdale").contains("Flowers  Jan 19-Oct 15, 2027\n")
  expect visitor.entry("Bloomsdale").contains(too_early) and visitor.sees(too_early)
  expect is_clash(edit visitor, "Spinach", "Bloomsdale") and not visitor.sees("at risk")
  visitor.press("\t")
  expect visitor.details().contains(too_early)
}

test "in a new season, her answers are read again" {
  var visitor = with_turnip_and_rapini()
  visitor.enter("Corn", "Golden Bantam", next_door, "May 8")
  visitor.change_garden(last_frost: "May 11")
  expect visitor.sees("May 11-Oct 15, 2027") and not visitor.sees("Take these out")
  expect visitor.entry(turnip).contains("Flowers  May 16-Jun 14, 2027")
  expect visitor.is_sown("Sorrento", "May 8-21, 2027")
  expect visitor.entry("Golden").contains("Sown     May 8, 2027\n  Flowers  Jul 2-13, 2027")

  // May 8 is now after the frost, so it's last year's, once she agrees.
  visitor.change_garden(last_frost: "Jan 20", first_frost: "May 8")
  expect visitor.entry("Golden").contains("Sown     May 8, 2027")
  visitor.press("x")
  expect visitor.entry("Golden").contains("Sown     May 8, 2026")
}

test "whatever she enters and removes, the screen and the plan give the same verdicts" (seed: u64) {
  set_time_limit(120s)
  var rng = random.new(seed), visitor = Visitor.in_long_season(space: "400")
  visitor.go_to("Corn")
  for _ in 0..8 {
    visitor.press([up, down][rng.below(2)])
    before = visitor.chosen()
    if rng.below(3) == 0 {
      visitor.press("\r")
      continue
    }

    sown = if rng.below(5) == 0 { Text() } else { short_date(january_7_2027 + 60 + rng.below(140)) }
    visitor.press("a{[mine, next_door][rng.below(2)]}{sown}\r")
    expect visitor.chosen() == before
    visitor.press(if visitor.sees("Take these out") and rng.below(2) == 0 { "x" } else { escape })
  }

  if visitor.growing().is_empty() { return }
  visitor.press(
    "\t" + end + if rng.below(2) == 0 and visitor.growing().size > 1 { "x" } else { "" }
  )
  entries = visitor.entries()
  for printed in reverse entries.last_items(visitor.growing().size) {
    shown = visitor.details()
    expect shown.count("(Corn)") == printed.count("Warning")
    for phrase in ["ripe by", "won't ripen", "will cross", too_early, "at risk"] {
      expect shown.contains(phrase) == printed.contains(phrase)
    }

    visitor.press(up)
  }
}
