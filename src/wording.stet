// What's said in more than one place on the screen or in the plan.
import ./basket { Basket }
import ./plant_text
import ./variety { Area, Variety, square_feet }

pub const too_slow = "Its seed can't ripen before your first frost."

pub fn no_room(variety: Variety, basket: Basket) -> Text {
  "It needs {square_feet(variety.area())}, and you have {square_feet(basket.space_left())} left."
}

pub fn overfilled(needed: Area) -> Text {
  "Your growing plants would need {square_feet(needed)}, which is more than your bed has."
}

// The titles of some choices and growing plants. A long list runs out of rows, so a sentence gives
// their `summary`, and their `listing` comes last.
pub data Titles { choices: List<Text> = [], plants: List<Text> = [] }

// Those that this variety would cross with, if it were sown on the wrong days.
pub fn Titles.of_rivals(variety: Variety, basket: Basket) -> Titles {
  Titles {
    choices: basket.rivals(variety).map(rival => rival.title()),
    plants: basket.growing_rivals(variety).map(plant => plant_text.title(plant)),
  }
}

pub fn Titles.all(self) -> List<Text> { @choices + @plants }

pub fn Titles.count(self) -> Int { @choices.size + @plants.size }

// The only title, or else a count such as "2 of your choices and 1 growing plant".
pub fn Titles.summary(self) -> Text {
  if @count() == 1 { return @all()[0] }

  var counts = List<Text>()
  if not @choices.is_empty() { counts.push("{@choices.size} of your choices") }
  if not @plants.is_empty() {
    counts.push(@plants.size.with_noun("growing plant", "growing plants"))
  }

  counts.join(" and ")
}

// A sentence that names them all, with a space before it. It's empty if the summary has the name.
pub fn Titles.listing(self) -> Text {
  if @count() == 1 { "" } else { " They are {@all().join(", ")}." }
}
