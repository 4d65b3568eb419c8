import ./keys { backspace, down, escape, page_down, up }
import ./samples { annual }
import ./visitor { Visitor }

test "the season is shown as soon as the answers make one" {
  var visitor = Visitor.new()
  visitor.press("May 10\rOct 5\r")
  expect not visitor.sees("Your season")
  visitor.press("200")
  expect visitor.sees("Your season is May 10-Oct 5, 2027 (148 days).")
  expect visitor.sees("of the library's 57 varieties") and not visitor.sees("partway")
}

test "a late start narrows the count, and says how to plan for next year" {
  var visitor = Visitor.new()
  visitor.press("May 10\rOct 5\r200\rSep 1")
  expect visitor.sees("0 of the library's") and visitor.sees("partway")
}

test "a wrong answer gets the focus, and advice until it's changed" {
  var visitor = Visitor.new()
  visitor.give_garden("May 10", "Oct 55", "200")
  expect visitor.sees("Give the first frost") and visitor.session.focused_name() == "first_frost"
  visitor.press(backspace)
  expect not visitor.sees("Give the first frost")
  visitor.press("\r\r\r")
  expect visitor.sees("200 sq ft left")
}

test "the arrows move between the answers, and Esc quits" {
  var visitor = Visitor.new()
  visitor.press(up + down + down + up)
  expect visitor.session.focused_name() == "first_frost"
  visitor.press(escape)
  expect visitor.session.has_quit()
}

test "a garden that still suits the basket is taken at once" {
  var visitor = Visitor.with_beet_and_zucchini()
  visitor.change_garden(space: "75")
  expect visitor.sees(" 0 sq ft left") and visitor.chosen() == ["Chioggia", "Black Beauty"]
}

test "a garden that would cost a choice is taken only after x" {
  var visitor = Visitor.with_beet_and_zucchini()
  visitor.change_garden(space: "74")
  visitor.press("\r")
  expect visitor.sees("Black Beauty (Zucchini)") and not visitor.sees("Chioggia")
  expect visitor.chosen().size == 2
  visitor.press("x")
  expect visitor.sees("44 sq ft left") and visitor.chosen() == ["Chioggia"]
}

test "a date that's typed over the question about her choices doesn't answer it" {
  var visitor = Visitor.with_beet_and_zucchini()
  visitor.change_garden(space: "74")
  visitor.change_garden("Oct 1", "May 30", "900")
  expect visitor.sees("Take these out") and visitor.chosen().size == 2
}

test "Esc keeps the basket, and another brings back the garden's earlier answers" {
  var visitor = Visitor.with_beet_and_zucchini()
  visitor.change_garden(space: "74")
  visitor.press(escape)
  visitor.press(escape)
  expect visitor.sees("125 sq ft left") and visitor.chosen().size == 2
  visitor.press("g")
  expect visitor.sees("200") and not visitor.session.has_quit()
}

test "a loss that's too long for the screen is counted, and all of it can be read" {
  beans = List.filled_by(30, n => annual("Kind {n + 10}", pollination: :selfing))
  var visitor = Visitor.of(beans)
  visitor.give_garden("May 10", "Oct 5", "300")
  visitor.choose_in_turn(30)
  visitor.change_garden(space: "20")
  expect visitor.sees("28 of your choices") and visitor.sees("x take them out")

  first_page = visitor.frame().text()
  visitor.press(page_down)
  named = beans.filter(bean => first_page.contains(bean.title()) or visitor.sees(bean.title()))
  expect named == beans[2..]
  visitor.press("x")
  expect visitor.chosen() == ["Kind 10", "Kind 11"]
}

test "a space can be typed with commas, as the screen writes it" {
  (space, left) = each(("1,200", "1,190"), ("1,200.5", "1,190.5"))
  var visitor = Visitor.new()
  visitor.give_garden("May 1", "Oct 15", space)
  expect visitor.sees("{space} sq ft left")
  visitor.go_to("Arugula")
  visitor.press("\r")
  expect visitor.chosen() == ["Astro"] and visitor.sees(" {left} sq ft left")
  expect visitor.plan().contains("Bed space: 10 sq ft of {space} sq ft.")
}

test "a space with any other comma leaves the form open" {
  var visitor = Visitor.new()
  visitor.give_garden("May 1", "Oct 15", each("12,5", "1,20", "1200,000", "0,200", "1,200,"))
  expect visitor.sees("Give the square feet") and visitor.session.focused_name() == "space"
}
