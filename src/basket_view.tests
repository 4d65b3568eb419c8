import ./keys { choose_first, home, mine, next_door, up }
import ./samples { annual, turnip }
import ./variety { Variety }
import ./visitor { Visitor }

test "the basket shows each choice's sowing days and flowers" {
  var visitor = Visitor.with_beet_and_zucchini()
  visitor.press("\t")
  expect visitor.highlighted()
    == "Black Beauty (Zucchini) May 24-Jun 6, 2027 ·········████████████······"
  visitor.press(up)
  expect visitor.highlighted() == "Chioggia (Beet) Jun 24-Jul 7, 2027 ······▒▒▒▒▒▒▒··············"
  expect visitor.sees("Chioggia: wind-pollinated biennial")
}

test "sowing days that run through New Year are shown to their end" {
  var visitor = Visitor.of([Variety { ..annual("Late"), sow_from: 88 }])
  visitor.give_garden("Oct 1", "May 30", "900", start: "Jun 1")
  visitor.press(choose_first + "\t")
  expect visitor.highlighted().starts_with("Late (Corn) Dec 28, 2027-Jan 10, 2028 ")
}

test "x removes the selected choice, and only from inside the basket" {
  var visitor = Visitor.with_beet_and_zucchini()
  visitor.press("x\t" + up + "x")
  expect visitor.chosen() == ["Black Beauty"] and visitor.sees("155 sq ft left")
  visitor.press("xx")
  expect visitor.chosen().is_empty() and visitor.sees("Empty.")
}

test "Tab goes back to the variety that was selected" {
  var visitor = Visitor.with_beet_and_zucchini()
  visitor.press("\t\t")
  expect visitor.highlighted() == "✓ Black Beauty chosen"
}

test "removing the last row selects the one above it" {
  var visitor = Visitor.with_beet_and_zucchini()
  visitor.press("\tx")
  expect visitor.chosen() == ["Chioggia"] and visitor.highlighted().starts_with("Chioggia")
}

test "growing plants are listed after the choices, with whose they are and their flowers" {
  var visitor = Visitor.in_long_season()
  visitor.enter("Turnip", turnip, mine, "wintered")
  visitor.enter("Corn", "Bloody Butcher", next_door, "")
  visitor.choose("Rapini", "Sorrento")
  rows = visitor.frame().text().lines().map(row => row.replace("│", "").words().list().join(" "))
  expect rows[15].contains("Basket of 1 + 2 growing: █ flowers this season, ▒ the next")
  expect rows[17..21].join("\n") == """
    Sorrento (Rapini) Apr 28-May 11, 2027 ······██████·············
    Purple Top White Globe (… Mine, wintered ██████···················
    ripe by Jul 20, 2027
    Bloody Butcher (Corn) Next door, date unknown ············█████████████
    """
}

test "x removes a growing plant, and her choices get its days and its space" {
  var visitor = Visitor.in_long_season()
  visitor.choose("Rapini", "Sorrento")
  visitor.enter("Turnip", turnip, mine, "wintered")
  expect visitor.sees("Apr 28-May 11, 2027") and visitor.sees("260 sq ft left")
  visitor.press("\tx")
  expect visitor.growing().is_empty() and visitor.sees("280 sq ft left")
  expect visitor.highlighted().starts_with("Sorrento (Rapini) Apr 10-23, 2027")
}

test "a plant of hers whose seed is at risk is counted, even when it's out of sight" {
  var visitor = Visitor.in_long_season()
  visitor.enter("Corn", "Golden Bantam", mine, "May 8")
  for _ in 0..6 { visitor.enter("Dill", "Bouquet", next_door, "") }
  expect visitor.sees("7 growing: ")
  visitor.enter("Corn", "Painted Mountain", next_door, "May 15")
  expect visitor.sees("8 growing (1 at risk)") and not visitor.sees("will cross")
  visitor.press("\t" + home)
  expect visitor.sees("✗ ripe by Aug 26, 2027; will cross with Painted Mountain (Corn)")
}
