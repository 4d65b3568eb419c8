// Drives the whole interface with no terminal. The catalog is the sample, unless another is given.
import extra/term_ui as ui
import extra/tui { Frame }
import ./app { App }
import ./keys { click, down, first_garden, garden_change, home, left, right }
import ./plan
import ./samples { entries_of, january_7_2027, sample_varieties, varieties_in }
import ./variety { Variety }
import ./view

pub data Visitor { app: App, session: ui.Session }

pub fn Visitor.new(columns: Int = 80, rows: Int = 24) -> Visitor {
  Visitor.of(sample_varieties(), columns, rows)
}

pub fn Visitor.of(take varieties: List<Variety>, columns: Int = 80, rows: Int = 24) -> Visitor {
  Visitor { app: App.new(varieties), session: ui.Session.new((columns, rows)) }
}

pub fn Visitor.frame(edit self) -> Frame {
  @session.render((edit provider) => with ui.View = edit provider {
    view.show(edit @app, january_7_2027)
  })
}

pub fn Visitor.press(edit self, keys: Str) {
  @session.send_keys(keys)
  _ = @frame()
}

pub fn Visitor.sees(edit self, text: Str) -> Bool { @frame().text().contains(text) }

pub fn Visitor.give_garden(
  edit self,
  last_frost: Str,
  first_frost: Str,
  space: Str,
  start: Str = "",
) {
  @press(first_garden(last_frost, first_frost, space, start))
}

// An answer that isn't given stays as it was.
pub fn Visitor.change_garden(
  edit self,
  last_frost: Str? = none,
  first_frost: Str? = none,
  space: Str? = none,
  start: Str? = none,
) {
  @press(garden_change(last_frost, first_frost, space, start))
}

// Clicks where this text is first shown.
pub fn Visitor.click_on(edit self, text: Str) {
  for row, line in @frame().text().lines() {
    if line.cut_text(text) is (before, some(_)) { return @press(click(before.char_count(), row)) }
  }

  panic("{text} isn't shown")
}

// Starts in the catalog, with a season of 148 days.
pub fn Visitor.browsing(space: Str = "200") -> Visitor {
  var visitor = Visitor.new()
  visitor.give_garden("May 10", "Oct 5", space)
  visitor
}

// Starts in the catalog, with frosts on May 1 and October 15.
pub fn Visitor.in_long_season(space: Str = "300") -> Visitor {
  var visitor = Visitor.new()
  visitor.give_garden("May 1", "Oct 15", space)
  visitor
}

// Has chosen a beet and a zucchini, which take 75 of her 200 square feet.
pub fn Visitor.with_beet_and_zucchini() -> Visitor {
  var visitor = Visitor.browsing()
  visitor.choose("Beet", "Chioggia")
  visitor.choose("Zucchini", "Black Beauty")
  visitor
}

// Moves down the first column to this crop, and then across to its first variety.
pub fn Visitor.go_to(edit self, crop: Str) {
  @press(left + left + home)
  for _ in 0..50 {
    if ui.highlighted_text(@frame()).contains(crop) { return @press(right + right) }
    @press(down)
  }

  panic("{crop} isn't listed")
}

// Moves to the variety with this name, which has to be under its crop's first species.
pub fn Visitor.select(edit self, crop: Str, name: Str) {
  @go_to(crop)
  for _ in 0..10 {
    if @highlighted().contains(name.first_bytes(12)) { return }
    @press(down)
  }

  panic("{name} isn't listed")
}

pub fn Visitor.choose(edit self, crop: Str, name: Str) {
  @select(crop, name)
  @press("\r")
}

// Goes from the first column to its varieties, and tries to choose this many in turn. That leaves
// the next one selected.
pub fn Visitor.choose_in_turn(edit self, count: Size) {
  @press(right + right + ("\r" + down).repeat(count))
}

// Enters a growing plant. `whose` is the key for it.
pub fn Visitor.enter(edit self, crop: Str, name: Str, whose: Str, sown: Str) {
  @select(crop, name)
  @press("a{whose}{sown}\r")
}

pub fn Visitor.growing(self) -> List<Text> { @app.growing().map(plant => plant.variety.name) }

// The selected row of the list that has the focus, with single spaces.
pub fn Visitor.highlighted(edit self) -> Text {
  ui.highlighted_text(@frame()).words().list().join(" ")
}

pub fn Visitor.chosen(self) -> List<Text> {
  browser = @app.browser else return []
  varieties_in(browser.basket).map(variety => variety.name)
}

// The rows between the catalog and the basket, as one line.
pub fn Visitor.details(edit self) -> Text {
  rows = @frame().text().lines().filter(row => row.starts_with(" "))
  rows.join(" ").words().list().join(" ")
}

// The rows between the basket and the help, as one line.
pub fn Visitor.undo_line(edit self) -> Text {
  rows = @frame().text().lines().map(row => Text(row))
  border = rows.find_last_where(row => row.starts_with("╰")) else panic("the basket is drawn")
  rows[border + 1..rows.size - 1].join(" ").words().list().join(" ")
}

// What quitting now would print.
pub fn Visitor.plan(self) -> Text {
  browser = @app.browser else panic("the garden was given")
  plan.text(browser.basket)
}

pub fn Visitor.entries(self) -> List<Text> { entries_of(@plan()) }

// The plan's last entry for this variety.
pub fn Visitor.entry(self, name: Str) -> Text {
  @entries().last_where(entry => entry.starts_with(name)) else panic("{name} isn't in the plan")
}

pub fn Visitor.is_sown(self, name: Str, days: Str) -> Bool {
  @entry(name).contains("Sow      {days}")
}
