import ./visitor { Visitor, down }

test "a variety is described, with the days that the frosts allow" {
  var visitor = Visitor.browsing()
  visitor.go_to("Zucchini")
  expect visitor.sees("Black Beauty: insect-pollinated annual, 5 plants in 45 sq ft")
  expect visitor.sees("Can be sown May 24-Jun 16, 2027, to flower within Jul 3-Sep 8, 2027.")
  visitor.press("\r")
  expect visitor.sees("Sow May 24-Jun 6, 2027. Flowers Jul 3-Aug 29, 2027.")
}

test "a clash names the other crop, and the species that they share" {
  var visitor = Visitor.browsing()
  visitor.go_to("Beet")
  visitor.press("\r")
  visitor.go_to("Chard")
  expect visitor.sees("Would cross with Chioggia (Beet)") and visitor.sees("also Beta vulgaris")
}

test "a variety that has to be sown apart says from what" {
  var visitor = Visitor.browsing()
  visitor.go_to("Corn")
  visitor.press(down + "\r" + down)
  expect visitor.sees("You can add this. It will be timed to flower apart from Golden Bantam")
  visitor.press("\r")
  expect visitor.sees("In your basket, and timed to flower apart from Golden Bantam (Corn).")
}

test "the other refusals give their numbers" {
  var visitor = Visitor.browsing(space: "29")
  visitor.go_to("Beet")
  expect visitor.sees("It needs 30 sq ft, and you have 29 sq ft left.")
  visitor.press("ff")
  visitor.go_to("Gourd")
  expect visitor.sees("Sown from 14 days after the last frost, it needs 160 days.")
  expect visitor.sees("can't ripen before your first frost")
}
