// How a growing plant is put into words, on the screen and in the plan.
import ./calendar { Season, full_date }
import ./growing { Owner, Plant, sowing_day }

// As in "Bloody Butcher (Corn) growing next door", which tells it from a choice of the same name.
pub fn title(plant: Plant) -> Text {
  place = if plant.owner is :mine { "in your bed" } else { "next door" }
  "{plant.variety.title()} growing {place}"
}

pub table whose(owner: Owner) -> Str {
  :mine      => "Mine"
  :next_door => "Next door"
}

pub fn sowing(plant: Plant, season: Season) -> Text {
  match plant.sown {
    :on(date) => full_date(sowing_day(date, season))
    :wintered => "wintered"
    :unknown => "date unknown"
  }
}

// As in "Next door, May 15, 2027".
pub fn whose_and_when(plant: Plant, season: Season) -> Text {
  "{whose(plant.owner)}, {sowing(plant, season)}"
}

pub fn flowering(plant: Plant, season: Season) -> Text {
  if plant.flowering(season) is some(days) { days.dates() } else { "not before frost" }
}

pub const too_early = "sown too early to date"

pub fn seed(plant: Plant, season: Season) -> Text {
  if plant.ripe_by(season) is some(day) {
    "ripe by {full_date(day)}"
  } else if plant.is_too_early_to_date(season) {
    "at risk"
  } else {
    "won't ripen before frost"
  }
}
