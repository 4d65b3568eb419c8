// Whole visits in which a removal is undone, on the sample catalog.
import ./keys {
  backspace, clear, delete, down, end, escape, garden_change, home, mine, next_door, right,
}
import ./samples { annual, heirlooms, turnip }
import ./variety { Variety }
import ./visitor { Visitor }

// Goes from the catalog to this row of the basket, and presses x.
fn Visitor.remove_row(edit self, row: Size) { @press("\t" + home + down.repeat(row) + "x") }

test "u brings a choice back to its place and its dates" {
  var visitor = Visitor.in_long_season()
  visitor.choose("Corn", "Painted Mountain")
  visitor.choose("Corn", "Golden Bantam")
  visitor.choose("Arugula", "Astro")
  before = visitor.plan()
  expect visitor.undo_line().is_empty()

  visitor.press("\t" + home + each("x", delete, backspace))
  expect visitor.is_sown("Golden Bantam", "May 8-21, 2027")
  expect visitor.undo_line() == "u undo You removed Painted Mountain (Corn)."

  visitor.press(down + "u")
  expect visitor.undo_line() == "Painted Mountain (Corn) is back."
  expect visitor.highlighted().starts_with("Painted Mountain (Corn) May 1-14, 2027")
  expect visitor.chosen() == ["Painted Mountain", "Golden Bantam", "Astro"]
  expect visitor.sees("190 sq ft left") and visitor.is_sown("Golden Bantam", "May 23-Jun 5, 2027")
  expect visitor.plan() == before

  visitor.press(down)
  expect visitor.undo_line().is_empty()
}

test "u brings back a choice that was put back by Enter or Space in the catalog" {
  var visitor = Visitor.in_long_season()
  visitor.choose("Cilantro", "Santo")
  visitor.choose("Dill", "Bouquet")
  visitor.select("Cilantro", "Santo")
  visitor.press(each("\r", " "))
  expect visitor.chosen() == ["Bouquet"]

  visitor.press("u")
  expect visitor.highlighted() == "✓ Santo chosen"
  expect visitor.is_sown("Santo", "Apr 17-30") and visitor.is_sown("Bouquet", "Apr 17-30")
  expect visitor.plan().cut_text("Bouquet").0.contains("Santo")
  visitor.press("\t")
  expect visitor.highlighted().starts_with("Santo")
}

test "a growing plant comes back with her answers" {
  var visitor = Visitor.in_long_season()
  visitor.enter("Turnip", turnip, mine, "wintered")
  visitor.enter("Corn", "Golden Bantam", next_door, "May 8")
  visitor.choose("Rapini", "Sorrento")
  before = visitor.plan()
  visitor.remove_row(1)
  expect visitor.is_sown("Sorrento", "Apr 10-23, 2027")

  visitor.press("u")
  expect visitor.undo_line() == "{turnip} (Turnip) growing in your bed is back."
  expect visitor.highlighted().contains("Mine, wintered")
  expect visitor.is_sown("Sorrento", "Apr 28-May 11, 2027") and visitor.plan() == before
  expect visitor.growing() == [turnip, "Golden Bantam"]
  expect before.contains("Bed space: 40 sq ft of 300 sq ft.")
    and before.contains(
      "Already growing\n\n{turnip} (Turnip), Brassica rapa\n  Whose    mine\n  Sown     wintered\n"
    )
}

test "what she has done since a removal stays done after u" {
  var visitor = Visitor.in_long_season()
  visitor.choose("Arugula", "Astro")
  visitor.press("\r")
  visitor.choose("Cilantro", "Santo")
  visitor.enter("Beet", "Detroit Dark Red", mine, "Jun 20")
  expect visitor.chosen() == ["Santo"]

  visitor.press("fsu")
  expect visitor.chosen() == ["Astro", "Santo"] and visitor.growing() == ["Detroit Dark Red"]
  expect visitor.sees("250 sq ft left") and visitor.is_sown("Astro", "Apr 3-16, 2027")
  expect visitor.sees("Variety: can add")
    and visitor.frame().text().lines()[1].starts_with("╭ Species")
}

test "only the last removal is remembered, until it's undone" {
  var visitor = Visitor.in_long_season()
  visitor.press("u")
  expect visitor.undo_line() == "There's nothing to undo."

  visitor.choose("Arugula", "Astro")
  visitor.choose("Cilantro", "Santo")
  visitor.choose("Dill", "Bouquet")
  visitor.remove_row(0)
  visitor.press("xu")
  expect visitor.chosen() == ["Santo", "Bouquet"]
  visitor.press("u")
  expect visitor.undo_line() == "There's nothing to undo." and not visitor.plan().contains("Astro")
}

test "what comes back is still the earlier choice, and giving one up isn't a removal" {
  var visitor = Visitor.in_long_season(space: "100")
  visitor.choose("Corn", "Golden Bantam")
  visitor.choose("Arugula", "Astro")
  visitor.remove_row(0)
  visitor.press("u")
  visitor.change_garden(space: "55")
  expect visitor.sees("1 of your choices") and visitor.sees("│   Astro (Arugula)")
  visitor.press("xu")
  expect visitor.undo_line() == "There's nothing to undo." and visitor.chosen() == ["Golden Bantam"]
}

test "u works when the removal has left the basket empty" {
  var visitor = Visitor.in_long_season()
  visitor.enter("Corn", "Bloody Butcher", next_door, "")
  visitor.remove_row(0)
  expect visitor.sees("Empty.") and visitor.undo_line().starts_with("u undo")
  visitor.press("u")
  expect visitor.plan()
    .ends_with("  Whose    next door\n  Sown     date unknown\n  Flowers  Jul 27-Oct 15, 2027\n")
}

// Presses u, expects it to change nothing, and returns what she's told.
fn Visitor.undo_in_vain(edit self) -> Text {
  before = @app.browser
  @press("u")
  expect @app.browser == before
  @undo_line()
}

test "a choice that no longer suits stays out, and comes back in a garden that it does suit" {
  (change, why) = each(
    (garden_change(space: "55"), "It needs 50 sq ft, and you have 5 sq ft left."),
    (garden_change(first_frost: "Aug 20"), "Its seed can't ripen before your first frost."),
    (
      garden_change(last_frost: "May 10", first_frost: "Sep 5"),
      "It would cross with Painted Mountain (Corn).",
    ),
  )
  var visitor = Visitor.in_long_season()
  visitor.choose("Corn", "Golden Bantam")
  visitor.press("\r")
  visitor.choose("Corn", "Painted Mountain")
  visitor.press(change)
  expect visitor.undo_in_vain() == "u undo Golden Bantam (Corn) can't come back. {why}"

  visitor.change_garden("May 1", "Oct 15", "300")
  expect visitor.undo_line() == "u undo You removed Golden Bantam (Corn)."
  visitor.press("u")
  expect visitor.chosen() == ["Golden Bantam", "Painted Mountain"]
}

test "a choice isn't brought back to cross with a plant that she has entered since" {
  var visitor = Visitor.in_long_season()
  visitor.choose("Chard", "Fordhook Giant")
  visitor.press("\r")
  visitor.enter("Beet", "Chioggia", next_door, "Jun 20")
  expect visitor.undo_in_vain().ends_with("It would cross with Chioggia (Beet) growing next door.")
}

test "a plant stays out if it would cost a later choice, or overfill the bed" {
  var visitor = Visitor.in_long_season()
  visitor.enter("Beet", "Chioggia", mine, "Jun 20")
  visitor.remove_row(0)
  visitor.choose("Chard", "Fordhook Giant")
  expect visitor.undo_in_vain()
    == "u undo Chioggia (Beet) growing in your bed can't come back. With it, Fordhook Giant (Chard) would no longer stay true or fit."

  visitor.change_garden(space: "29")
  visitor.press("x")
  expect visitor.undo_in_vain().ends_with("would need 30 sq ft, which is more than your bed has.")
  visitor.change_garden(space: "30")
  visitor.press("u")
  expect visitor.growing() == ["Chioggia"] and visitor.chosen().is_empty()
}

test "a plant that would cost several choices stays out, and they're counted and named" {
  var visitor = Visitor.in_long_season()
  visitor.enter("Tomato", "Brandywine", next_door, "")
  visitor.remove_row(0)
  visitor.choose("Tomato", "Amish Paste")
  visitor.choose("Tomato", "Cherokee Purple")
  expect visitor.undo_in_vain()
    == "u undo Brandywine (Tomato) growing next door can't come back. With it, 2 of your choices would no longer stay true or fit. They are Amish Paste (Tomato), Cherokee Purple (Tomato)."
}

test "a choice that she has chosen again isn't doubled, and nor is a neighbor's plant" {
  var visitor = Visitor.in_long_season()
  visitor.choose("Arugula", "Astro")
  visitor.press("\r\r")
  expect visitor.undo_line().is_empty()
  expect visitor.undo_in_vain() == "Astro (Arugula) can't come back. It's already in your basket."

  visitor.press("anMay 1\r\tx\tanMay 1\ru")
  expect visitor.growing() == ["Astro"]
}

test "a choice keeps its place when one ahead of it is given up, and even chosen again" {
  var visitor = Visitor.in_long_season()
  visitor.choose("Corn", "Golden Bantam")
  visitor.choose("Arugula", "Astro")
  visitor.choose("Cilantro", "Santo")
  visitor.choose("Dill", "Bouquet")
  visitor.select("Cilantro", "Santo")
  visitor.press("\r")
  visitor.change_garden(space: "40")
  visitor.press("x")
  visitor.change_garden(space: "300")
  visitor.choose("Corn", "Golden Bantam")
  visitor.press("u\t")
  expect visitor.chosen() == ["Astro", "Santo", "Bouquet", "Golden Bantam"]
  expect visitor.highlighted().starts_with("Santo")
}

test "u undoes nothing in the form or the questions, and is a letter where she types" {
  (keys, shown, way_back) = each(
    ("g{clear}Jun 1", "Jun 1u", 1),
    ("a", "Is it yours, or next door?", 1),
    ("amAug 1", "Aug 1u", 1),
    (garden_change(space: "20"), "Take these out", 2),
    ("amMay 8\r", "Take these out", 1),
  )
  var visitor = Visitor.in_long_season(space: "60")
  visitor.choose("Arugula", "Astro")
  visitor.press("\r")
  visitor.choose("Corn", "Golden Bantam")
  visitor.press(keys + "u")
  expect visitor.sees(shown) and visitor.chosen() == ["Golden Bantam"]

  for _ in 0..way_back { visitor.press(escape) }
  visitor.press("u")
  expect visitor.chosen() == ["Astro", "Golden Bantam"]
}

test "at 80 by 24, a full basket scrolls to what came back, and long details leave room for it all" {
  var visitor = Visitor.of(heirlooms(30) + [annual("Open")])
  visitor.give_garden("Mar 1", "Nov 15", "900")
  visitor.choose_in_turn(31)
  visitor.remove_row(2)
  visitor.press(end + "\t")
  expect visitor.undo_line() == "u undo You removed Heirloom 102 (Corn)."
  expect visitor.highlighted() == "✓ Open chosen" and visitor.sees("q print/quit")

  visitor.press("u")
  expect visitor.undo_line() == "Heirloom 102 (Corn) is back."
    and visitor.sees("│ Heirloom 102 (Corn)")
  expect visitor.highlighted() == "✓ Open chosen" and visitor.sees("q print/quit")
}

test "a reason with too many names still gives their number, and leaves the catalog in view" {
  var visitor = Visitor.of(
    [Variety { ..annual("Blooming"), flowering_days: 90, days_to_seed: 147 }] + heirlooms(30)
  )
  visitor.give_garden("May 10", "Oct 5", "900")
  visitor.press(right + right + "\r\r" + (down + "\r").repeat(30) + home)
  expect visitor.undo_in_vain()
    .contains("It would cross with 30 of your choices. They are Heirloom 100")
  expect visitor.highlighted() == "✗ Blooming clashes" and visitor.sees("q print/quit")
}

fn with_beet_removed(copies: Int = 1) -> Visitor {
  var visitor = Visitor.in_long_season()
  for _ in 0..copies { visitor.enter("Beet", "Detroit Dark Red", mine, "Jun 20") }
  visitor.remove_row(0)
  visitor.press("\t")
  visitor
}

test "a plant that she has entered again isn't doubled" {
  var visitor = with_beet_removed()
  visitor.enter("Beet", "Detroit Dark Red", mine, "20 Jun")
  expect visitor.undo_line().is_empty()
  expect visitor.undo_in_vain()
    == "Detroit Dark Red (Beet) growing in your bed can't come back. It's already in your basket."
  expect visitor.growing() == ["Detroit Dark Red"] and not visitor.plan().contains("Warning")
  expect visitor.plan().contains("Bed space: 30 sq ft of 300 sq ft.")
}

test "a removed plant comes back ahead of one that was entered with another answer" {
  var visitor = with_beet_removed()
  (whose, sown) = each((mine, "Jun 21"), (next_door, "Jun 20"))
  visitor.enter("Beet", "Detroit Dark Red", whose, sown)
  expect visitor.undo_line().starts_with("u undo")
  visitor.press("u")
  expect visitor.growing().size == 2
  expect visitor.entries()[2].contains("mine\n  Sown     Jun 20")
}

test "one of two plants that are just alike comes back, unless she has entered it again" {
  var visitor = with_beet_removed(copies: 2)
  is_entered_again = each(false, true)
  if is_entered_again { visitor.enter("Beet", "Detroit Dark Red", mine, "Jun 20") }
  expect visitor.undo_line().is_empty() == is_entered_again
  visitor.press("u")
  expect visitor.growing().size == 2
}
