// How a growing plant is put into words, on the screen and in the plan.
import ./calendar { Season, full_date }
import ./growing { Harvest, Owner, Plant, Verdict, sowing_day }
import ./wording { Titles }

// As in "Bloody Butcher (Corn) growing next door", which tells it from a choice of the same name.
pub fn title(plant: Plant) -> Text {
  place = if plant.owner is :mine { "in your bed" } else { "next door" }
  "{plant.variety.title()} growing {place}"
}

pub table whose(owner: Owner) -> Str {
  :mine      => "Mine"
  :next_door => "Next door"
}

pub fn sowing(plant: Plant, season: Season) -> Text {
  match plant.sown {
    :on(date) => full_date(sowing_day(date, season))
    :wintered => "wintered"
    :unknown => "date unknown"
  }
}

// As in "Next door, May 15, 2027".
pub fn whose_and_when(plant: Plant, season: Season) -> Text {
  "{whose(plant.owner)}, {sowing(plant, season)}"
}

pub fn flowering(plant: Plant, season: Season) -> Text {
  if plant.flowering(season) is some(days) { days.dates() } else { "not before frost" }
}

const too_early = "sown too early to date"

fn seed(harvest: Harvest) -> Text {
  match harvest {
    :ripe_by(day) => "ripe by {full_date(day)}"
    :too_late => "won't ripen before frost"
    :too_early => "at risk"
  }
}

// For the line under its row in the basket. Most plants next door have none.
pub fn verdict_in_brief(verdict: Verdict) -> Text? {
  match verdict {
    :next_door(false) => none
    :next_door(true) => too_early
    :mine(:too_early, crossing) => too_early + brief_warning(crossing)
    :mine(harvest, crossing) => seed(harvest) + brief_warning(crossing)
  }
}

fn brief_warning(crossing: [Plant]) -> Text {
  match crossing {
    [] => ""
    [only] => "; will cross with {only.variety.title()}"
    else => "; will cross with {crossing.size} growing plants"
  }
}

// For its details.
pub fn verdict_in_full(verdict: Verdict) -> Text {
  caution = if verdict.is_too_early() { "It's {too_early}. " } else { Text() }
  match verdict {
    :next_door(_) => "{caution}It takes none of your space."
    :mine(harvest, crossing) => "{caution}Seed {seed(harvest)}.{full_warning(crossing)}"
  }
}

fn full_warning(crossing: [Plant]) -> Text {
  if crossing.is_empty() { return "" }
  others = Titles { plants: crossing.map(other => title(other)) }
  " Don't bring back its seed: it will cross with {others.summary()}.{others.listing()}"
}

// For the end of its entry in the plan. Each line has a label and a text.
pub fn verdict_in_lines(verdict: Verdict) -> List<(Text, Text)> {
  var lines = List<(Text, Text)>()
  if verdict.is_too_early() {
    lines.push(("Note", "{too_early}, so it may flower on any of those days"))
  }

  if verdict is :mine(harvest, crossing) {
    lines.push(("Seed", seed(harvest)))
    for other in crossing {
      lines.push(("Warning", "don't bring back its seed: it will cross with {title(other)}"))
    }
  }

  lines
}
