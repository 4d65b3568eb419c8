import ./keys { clear, end, escape, home, left, mine, next_door, up }
import ./samples { turnip }
import ./visitor { Visitor }

test "a asks whose the plant is, and then when it's sown" {
  var visitor = Visitor.in_long_season()
  visitor.select("Turnip", turnip)
  visitor.press("a")
  expect visitor.sees("Purple Top White Globe (Turnip)") and visitor.sees("m mine  n next door")
  visitor.press(mine)
  expect visitor.sees("Mine. When is it sown?") and visitor.sees("wintered")
  visitor.press("wintered\r")
  expect visitor.growing() == [turnip] and visitor.sees("280 sq ft left")
  expect visitor.highlighted().starts_with("Purple Top") and not visitor.sees("When is it sown")
}

test "Esc cancels either question, and no other key reaches the catalog" {
  var visitor = Visitor.in_long_season()
  visitor.choose("Arugula", "Astro")
  before = visitor.frame().text()
  visitor.press("a\t\rxfsgq" + each("", mine + "May 1\t"))
  visitor.press(escape)
  expect visitor.frame().text() == before and not visitor.session.has_quit()
  expect visitor.highlighted() == "✓ Astro chosen"
}

test "a takes the variety that's described, from any list, and as often as she likes" {
  var visitor = Visitor.in_long_season()
  visitor.choose("Arugula", "Astro")
  visitor.go_to("Dill")
  visitor.press("anMay 1\r" + left + "anMay 1\r\t" + home + "anSep 1\r")
  expect visitor.growing() == ["Bouquet", "Bouquet", "Astro"]
}

test "a refused answer gets a reason, and can be corrected" {
  (crop, name, whose, answer, why) = each(
    ("Corn", "Golden Bantam", mine, "wintered", "only a biennial can be wintered"),
    ("Corn", "Golden Bantam", mine, "", "A plant of yours needs an answer"),
    ("Beet", "Chioggia", next_door, "", "A biennial needs a date"),
    ("Corn", "Golden Bantam", next_door, "5/10", "Give a month and day"),
    ("Beet", "Chioggia", mine, "Feb 29", "that comes every year"),
  )
  var visitor = Visitor.in_long_season()
  visitor.enter(crop, name, whose, answer)
  expect visitor.sees(why) and visitor.growing().is_empty()
  visitor.press(clear + "May 1")
  expect not visitor.sees(why)
  visitor.press("\r")
  expect visitor.growing() == [name]
}

test "a new plant that would cost a choice is entered only after x" {
  var visitor = Visitor.in_long_season()
  visitor.choose("Corn", "Painted Mountain")
  visitor.choose("Corn", "Golden Bantam")
  visitor.choose("Arugula", "Astro")
  before = visitor.plan()

  visitor.enter("Corn", "Stowell's Evergreen", next_door, "")
  expect visitor.sees("1 of your choices") and visitor.sees("│   Golden Bantam (Corn)")
  visitor.press("\t\r")
  visitor.press(escape)
  expect visitor.plan() == before and visitor.highlighted().starts_with("Stowell's")

  visitor.press("an\rx")
  expect visitor.chosen() == ["Painted Mountain", "Astro"]
  expect visitor.plan().contains("Painted Mountain (Corn), Zea mays\n  Sow      May 1-14, 2027")
  expect visitor.plan().ends_with("""
    Stowell's Evergreen (Corn), Zea mays
      Whose    next door
      Sown     date unknown
      Flowers  Jul 19-Oct 15, 2027

    """)
}

test "only the question about a new plant says that it won't be entered" {
  not_entered = "If you keep them, the plant isn't entered."
  var visitor = Visitor.in_long_season()
  visitor.choose("Tomato", "Amish Paste")
  visitor.select("Tomato", "Brandywine")
  visitor.press("a" + next_door)
  expect visitor.sees("Give a date such as May 10, or")
    and visitor.sees("leave it blank if you don't know.")
  visitor.press("\r")
  expect visitor.sees("│   Amish Paste (Tomato)") and visitor.sees(not_entered)

  visitor.press(escape)
  visitor.change_garden(space: "19")
  expect visitor.sees("│   Amish Paste (Tomato)") and not visitor.sees(not_entered)
}

test "her own plants have to fit the bed, though they may push choices out of it" {
  var visitor = Visitor.in_long_season(space: "100")
  visitor.choose("Arugula", "Astro")
  visitor.choose("Corn", "Golden Bantam")
  visitor.go_to("Squash")
  visitor.press(left + end + "\r" + "amMay 15\r")
  expect visitor.sees("1 of your choices") and visitor.sees("│   Golden Bantam (Corn)")
  visitor.press("x")
  expect visitor.sees(" 30 sq ft left") and visitor.chosen() == ["Astro"]

  visitor.press(left + up + "amMay 15\r")
  expect visitor.sees("would need 140 sq ft") and visitor.growing() == ["Delicata"]
  visitor.press(up + next_door + "\r")
  expect visitor.growing() == ["Delicata", "Waltham Butternut"] and visitor.sees(" 30 sq ft left")

  visitor.change_garden(space: "59")
  expect visitor.sees("plants need 60 sq ft") and visitor.session.focused_name() == "space"
  visitor.press(clear + "60\r\r")
  expect visitor.sees("1 of your choices") and visitor.sees("Astro (Arugula)")
  visitor.press("x")
  expect visitor.sees(" 0 sq ft left") and visitor.growing().size == 2
}
