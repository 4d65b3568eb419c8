import random
import ./plan
import ./visitor { Visitor, down, escape, left, right, up }

const keys: List<Text> = [
  up,
  down,
  down,
  "\x1b[6~",
  "\x1b[F",
  left,
  right,
  right,
  "\r",
  "\r",
  "\r",
  "\t",
  "f",
  "s",
  "x",
  escape,
  "y",
]

// Each of these types a whole new garden into the form.
const gardens: List<Text> = [
  "g\x15Jun 1\r\x15Sep 20\r\x1560\r\r",
  "g\x15Oct 1\r\x15May 30\r\x15900\r\r",
  "g\x15Jul 1\r\x15Jul 2\r\x151\r\r",
]

test "whatever is pressed, the catalog and the plan agree with the basket" (seed: u64) {
  set_time_limit(120s)
  var rng = random.new(seed), visitor = Visitor.browsing(space: "500")
  for _ in 0..40 {
    pressed = if rng.below(25) == 0 {
      gardens[rng.below(gardens.size)]
    } else {
      keys[rng.below(keys.size)]
    }

    before = visitor.chosen()
    question = visitor.app.pending_move.map(move => move.dropped.map(variety => variety.name))
    visitor.press(pressed)
    if pressed is not "\r" | "x" { expect visitor.chosen() == before }

    // Only what she was asked about goes, and otherwise no key takes more than one.
    lost = before.filter(name => not visitor.chosen().has(name))
    if question is some(named) {
      expect lost == if pressed == "x" { named } else { [] }
    } else {
      expect lost.size <= 1
    }
  }

  browser = visitor.app.browser else panic("the garden was given")
  expect browser.shelf.entries.all(entry => entry.refusal == browser.basket.refusal(entry.variety))
  page = plan.text(browser.basket)
  expect page.count("  Sow ") == browser.basket.plantings.size
  expect browser.basket.varieties().all(variety => page.contains("\n{variety.title()}"))
}

test "a screen of any size can be drawn" {
  var visitor = Visitor.new(each(0, 1, 23, 200), each(0, 1, 7, 60))
  visitor.press("May 10\rOct 5\r200\r\r\r\r\r\t")
  expect visitor.chosen() == ["Astro"]
}

test "every key is in the help at 80 columns" {
  var visitor = Visitor.browsing()
  expect visitor.sees(
    "←→ move  enter pick  tab basket  f filter  s regroup  g garden  q print & quit"
  )
}
