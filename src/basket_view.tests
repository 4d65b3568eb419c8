import ./samples { annual }
import ./variety { Variety }
import ./visitor { Visitor, up }

fn with_beet_and_zucchini() -> Visitor {
  var visitor = Visitor.browsing()
  for crop in ["Beet", "Zucchini"] {
    visitor.go_to(crop)
    visitor.press("\r")
  }

  visitor
}

test "the basket shows each choice's sowing days and flowers" {
  var visitor = with_beet_and_zucchini()
  visitor.press("\t")
  expect visitor.highlighted()
    == "Black Beauty (Zucchini) May 24-Jun 6, 2027 ·········████████████······"
  visitor.press(up)
  expect visitor.highlighted() == "Chioggia (Beet) Jun 24-Jul 7, 2027 ······▒▒▒▒▒▒▒··············"
  expect visitor.sees("Chioggia: wind-pollinated biennial")
}

test "sowing days that run through New Year are shown to their end" {
  var visitor = Visitor.of([Variety { ..annual("Late"), sow_from: 88 }])
  visitor.press("Oct 1\rMay 30\r900\rJun 1\r\r\r\r\t")
  expect visitor.highlighted().starts_with("Late (Corn) Dec 28, 2027-Jan 10, 2028 ")
}

test "x removes the selected choice, and only from inside the basket" {
  var visitor = with_beet_and_zucchini()
  visitor.press("x\t" + up + "x")
  expect visitor.chosen() == ["Black Beauty"] and visitor.sees("155 sq ft left")
  visitor.press("xx")
  expect visitor.chosen().is_empty() and visitor.sees("Empty.")
}

test "Tab goes back to the variety that was selected" {
  var visitor = with_beet_and_zucchini()
  visitor.press("\t\t")
  expect visitor.highlighted() == "✓ Black Beauty chosen"
}

test "removing the last row selects the one above it" {
  var visitor = with_beet_and_zucchini()
  visitor.press("\tx")
  expect visitor.chosen() == ["Chioggia"] and visitor.highlighted().starts_with("Chioggia")
}
