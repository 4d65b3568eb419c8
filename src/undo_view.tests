// Whole visits in which a removal is undone, on the sample catalog.
import ./visitor { Visitor, down, mine, next_door }

const turnip = "Purple Top White Globe"

// Goes from the catalog to this row of the basket, and presses x.
fn Visitor.remove_row(edit self, row: Size) { @press("\t\x1b[H" + down.repeat(row) + "x") }

fn Visitor.is_sown(self, name: Str, days: Str) -> Bool {
  @plan()
    .split_text("\n\n")
    .any(entry => entry.starts_with(name) and entry.contains("Sow      {days}"))
}

test "u brings a choice back to its place and its dates" {
  var visitor = Visitor.in_long_season()
  visitor.choose("Corn", "Painted Mountain")
  visitor.choose("Corn", "Golden Bantam")
  visitor.choose("Arugula", "Astro")
  before = visitor.plan()
  expect visitor.undo_line().is_empty()

  visitor.press("\t\x1b[H" + each("x", "\x1b[3~", "\x7f"))
  expect visitor.is_sown("Golden Bantam", "May 8-21, 2027")
  expect visitor.undo_line() == "u undo You removed Painted Mountain (Corn)."

  visitor.press(down + "u")
  expect visitor.undo_line() == "Painted Mountain (Corn) is back."
  expect visitor.highlighted().starts_with("Painted Mountain (Corn) May 1-14, 2027")
  expect visitor.chosen() == ["Painted Mountain", "Golden Bantam", "Astro"]
  expect visitor.sees("190 sq ft left") and visitor.is_sown("Golden Bantam", "May 23-Jun 5, 2027")
  expect visitor.plan() == before

  visitor.press(down)
  expect visitor.undo_line().is_empty()
}

test "so it does after Enter or Space in the catalog" {
  var visitor = Visitor.in_long_season()
  visitor.choose("Cilantro", "Santo")
  visitor.choose("Dill", "Bouquet")
  visitor.select("Cilantro", "Santo")
  visitor.press(each("\r", " "))
  expect visitor.chosen() == ["Bouquet"]

  visitor.press("u")
  expect visitor.highlighted() == "✓ Santo chosen"
  expect visitor.is_sown("Santo", "Apr 17-30") and visitor.is_sown("Bouquet", "Apr 17-30")
  expect visitor.plan().cut_text("Bouquet").0.contains("Santo")
  visitor.press("\t")
  expect visitor.highlighted().starts_with("Santo")
}

test "a growing plant comes back with her answers" {
  var visitor = Visitor.in_long_season()
  visitor.enter("Turnip", turnip, mine, "wintered")
  visitor.enter("Corn", "Golden Bantam", next_door, "May 8")
  visitor.choose("Rapini", "Sorrento")
  before = visitor.plan()
  visitor.remove_row(1)
  expect visitor.is_sown("Sorrento", "Apr 10-23, 2027")

  visitor.press("u")
  expect visitor.undo_line() == "{turnip} (Turnip) growing in your bed is back."
  expect visitor.highlighted().contains("Mine, wintered")
  expect visitor.is_sown("Sorrento", "Apr 28-May 11, 2027") and visitor.plan() == before
  expect visitor.growing() == [turnip, "Golden Bantam"]
  expect before.contains("Bed space: 40 sq ft of 300 sq ft.")
    and before.contains(
      "Already growing\n\n{turnip} (Turnip), Brassica rapa\n  Whose    mine\n  Sown     wintered\n"
    )
}

test "what she has done since stays done" {
  var visitor = Visitor.in_long_season()
  visitor.choose("Arugula", "Astro")
  visitor.press("\r")
  visitor.choose("Cilantro", "Santo")
  visitor.enter("Beet", "Detroit Dark Red", mine, "Jun 20")
  expect visitor.chosen() == ["Santo"]

  visitor.press("fsu")
  expect visitor.chosen() == ["Astro", "Santo"] and visitor.growing() == ["Detroit Dark Red"]
  expect visitor.sees("250 sq ft left") and visitor.is_sown("Astro", "Apr 3-16, 2027")
  expect visitor.sees("Variety: can add")
    and visitor.frame().text().lines()[1].starts_with("╭ Species")
}

test "only the last removal is remembered, until it's undone" {
  var visitor = Visitor.in_long_season()
  visitor.press("u")
  expect visitor.undo_line() == "There's nothing to undo."

  visitor.choose("Arugula", "Astro")
  visitor.choose("Cilantro", "Santo")
  visitor.choose("Dill", "Bouquet")
  visitor.remove_row(0)
  visitor.press("xu")
  expect visitor.chosen() == ["Santo", "Bouquet"]
  visitor.press("u")
  expect visitor.undo_line() == "There's nothing to undo." and not visitor.plan().contains("Astro")
}

test "what comes back is still the earlier choice, and giving one up isn't a removal" {
  var visitor = Visitor.in_long_season(space: "100")
  visitor.choose("Corn", "Golden Bantam")
  visitor.choose("Arugula", "Astro")
  visitor.remove_row(0)
  visitor.press("ug\r\r\x1555\r\r")
  expect visitor.sees("1 of your choices") and visitor.sees("│   Astro (Arugula)")
  visitor.press("xu")
  expect visitor.undo_line() == "There's nothing to undo." and visitor.chosen() == ["Golden Bantam"]
}

test "u works when the removal has left the basket empty" {
  var visitor = Visitor.in_long_season()
  visitor.enter("Corn", "Bloody Butcher", next_door, "")
  visitor.remove_row(0)
  expect visitor.sees("Empty.") and visitor.undo_line().starts_with("u undo")
  visitor.press("u")
  expect visitor.plan()
    .ends_with("  Whose    next door\n  Sown     date unknown\n  Flowers  Jul 27-Oct 15, 2027\n")
}
