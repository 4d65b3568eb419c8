import ./keys { down, left, right }
import ./visitor { Visitor }

test "the arrows go from crop to species to variety" {
  var visitor = Visitor.browsing()
  visitor.press(down + down)
  expect visitor.highlighted() == "Bean 3"  // The lima needs a longer season.
  visitor.press(right + down + down)
  expect visitor.highlighted() == "Phaseolus vulgaris 2"
  visitor.press("\r" + down)
  expect visitor.highlighted() == "Provider"
}

test "choosing a beet marks chard, until the beet is put back" {
  var visitor = Visitor.browsing()
  visitor.go_to("Beet")
  visitor.press("\r")
  expect visitor.highlighted() == "✓ Chioggia chosen" and visitor.sees("170 sq ft left")
  expect visitor.sees("✗ Chard")

  visitor.go_to("Chard")
  visitor.press("\r")
  expect visitor.highlighted() == "✗ Five Color Silverbeet clashes"
    and visitor.chosen() == ["Chioggia"]

  visitor.go_to("Beet")
  visitor.press(" ")
  expect visitor.chosen().is_empty() and not visitor.sees("✗")
}

test "what doesn't fit the bed can't be chosen" {
  var visitor = Visitor.browsing(space: "29")
  visitor.go_to("Beet")
  visitor.press("\r")
  expect visitor.highlighted() == "- Chioggia no room" and visitor.chosen().is_empty()
}

test "f hides the clashes, and then shows what can't ripen, which still can't be chosen" {
  var visitor = Visitor.browsing()
  visitor.go_to("Beet")
  visitor.press("\rf")
  expect not visitor.sees("Chard") and not visitor.sees("Detroit") and not visitor.sees("Gourd")

  visitor.press("f")
  visitor.go_to("Gourd")
  visitor.press("\r")
  expect visitor.highlighted() == "- Birdhouse can't ripen" and visitor.chosen() == ["Chioggia"]

  visitor.press("f")
  expect not visitor.sees("Gourd")
}

test "s puts the species first, and keeps the selection" {
  var visitor = Visitor.browsing()
  visitor.go_to("Chard")
  visitor.press(down + "s")
  expect visitor.highlighted() == "Fordhook Giant"
  visitor.press(left + left)
  expect visitor.highlighted() == "Beta vulgaris 4" and visitor.sees("Beet")
}

test "a season that ripens nothing says so" {
  var visitor = Visitor.new()
  visitor.give_garden("Jul 1", "Jul 20", "200")
  visitor.press("\r ")
  expect visitor.sees("Nothing in the catalog suits")
  visitor.press("ff")
  expect visitor.sees("can't ripen")
}
