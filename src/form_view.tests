import ./visitor { Visitor, down, escape, up }

test "the season is shown as soon as the answers make one" {
  var visitor = Visitor.new()
  visitor.press("May 10\rOct 5\r")
  expect not visitor.sees("Your season")
  visitor.press("200")
  expect visitor.sees("Your season is May 10-Oct 5, 2027 (148 days).")
  expect visitor.sees("of the library's 57 varieties") and not visitor.sees("partway")
}

test "a late start narrows the count, and says how to plan for next year" {
  var visitor = Visitor.new()
  visitor.press("May 10\rOct 5\r200\rSep 1")
  expect visitor.sees("0 of the library's") and visitor.sees("partway")
}

test "a wrong answer gets the focus, and advice until it's changed" {
  var visitor = Visitor.new()
  visitor.press("May 10\rOct 55\r200\r\r")
  expect visitor.sees("Give the first frost") and visitor.session.focused_name() == "first_frost"
  visitor.press("\x7f")
  expect not visitor.sees("Give the first frost")
  visitor.press("\r\r\r")
  expect visitor.sees("200 sq ft left")
}

test "the arrows move between the answers, and Esc quits" {
  var visitor = Visitor.new()
  visitor.press(up + down + down + up)
  expect visitor.session.focused_name() == "first_frost"
  visitor.press(escape)
  expect visitor.session.has_quit()
}
