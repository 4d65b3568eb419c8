// A plant that's already growing, in her garden or next door. It keeps her answers and not its
// dates, so that they're read again for whatever season she gives.
import ./calendar { Day, MonthDay, Season, Span, date_of }
import ./planting { Planting, clear_days, is_in_flower, is_ripe }
import ./variety { Area, Variety, can_cross }

pub type Owner = mine | next_door

pub type Sown = on(MonthDay) | wintered | unknown

pub data Plant { variety: Variety, owner: Owner, sown: Sown }
  where match sown {
    :on(_) => true
    :wintered => variety.life is :biennial(_)
    :unknown => variety.life is :annual and owner is :next_door
  }

pub type Mistake = not_a_date | annual_wintered | blank_of_mine | blank_biennial

// Reads her answer to when it's sown, or fails with a Mistake.
pub fn Plant.read(variety: Variety, owner: Owner, answer: Str) -> Plant {
  claim if succeeds {
    result.variety == variety and result.owner == owner and match result.sown {
      :on(date) => MonthDay.parse(answer.trim()) == date
      :wintered => answer.trim().equals_no_case_ascii("wintered")
      :unknown => answer.trim().is_empty()
    }
  }

  typed = answer.trim()
  if typed.is_empty() {
    if owner is :mine { fail Mistake.blank_of_mine }
    if variety.life is not :annual { fail Mistake.blank_biennial }
    return Plant { variety, owner, sown: :unknown }
  }

  if typed.equals_no_case_ascii("wintered") {
    if variety.life is :annual { fail Mistake.annual_wintered }
    return Plant { variety, owner, sown: :wintered }
  }

  date = MonthDay.parse(typed) else fail Mistake.not_a_date
  Plant { variety, owner, sown: :on(date) }
}

// What it takes of her bed.
pub fn Plant.area(self) -> Area {
  if @owner is :mine { @variety.area() } else { 0 }
}

// The day that a date means, whether that's past or still to come.
pub fn sowing_day(date: MonthDay, season: Season) -> Day {
  claim date.is_previous(season.this_year.first, result)

  date.before(season.this_year.first)
}

// Whether its date means one day in the first season, and another year's in the second.
pub fn Plant.changes_year(self, from: Season, to: Season) -> Bool {
  claim result
    == (@sown is :on(date)
      and date_of(sowing_day(date, from)).year != date_of(sowing_day(date, to)).year)

  @sown is :on(date) and sowing_day(date, from) != sowing_day(date, to)
}

fn Plant.as_choice(self, day: Day) -> Planting {
  Planting { variety: @variety, sowing: Span { first: day, last: day } }
}

// Whether it's an annual that's sown before the file allows, and would flower before the last
// frost.
pub spec fn Plant.is_sown_too_early(self, season: Season) -> Bool {
  @variety.life is :annual
    and @sown is :on(date)
    and sowing_day(date, season) - season.this_year.last < @variety.sow_from
    and season.this_year.last - sowing_day(date, season) > @variety.days_to_flower
}

// Such a plant may stand still through the frosts, so its days can't be counted from its sowing.
fn is_too_early(variety: Variety, sown: Day, season: Season) -> Bool {
  spring = season.this_year.last
  variety.life is :annual
    and sown < spring + variety.sow_from
    and sown + variety.days_to_flower < spring
}

pub spec fn Plant.flowers_on(self, season: Season, day: Int) -> Bool {
  age = day - season.this_year.last
  match @sown {
    :on(date) => is_in_flower(@variety, season, sowing_day(date, season), day)
      or (@is_sown_too_early(season)
        and sowing_day(date, season) + @variety.days_to_flower <= day <= season.this_year.first)
    :wintered => @variety.days_to_flower <= age < @variety.days_to_flower + @variety.flowering_days
    :unknown => @variety.sow_from + @variety.days_to_flower <= age and day <= season.this_year.first
  }
}

// Returns none if its date is unknown, and even the earliest sowing wouldn't flower by the frost.
pub fn Plant.flowering(self, season: Season) -> Span? {
  claim every day: Int {
    @flowers_on(season, day) == (result is some(days) and days.first <= day <= days.last)
  }

  frosts = season.this_year
  match @sown {
    :on(date) => {
      day = sowing_day(date, season)
      days = @as_choice(day).flowering(season)
      if not is_too_early(@variety, day, season) { return days }
      Span { ..days, last: max(days.last, frosts.first) }
    }
    :wintered => {
      first = frosts.last + @variety.days_to_flower
      Span { first, last: first + @variety.flowering_days - 1 }
    }
    :unknown => {
      first = frosts.last + @variety.sow_from + @variety.days_to_flower
      if first <= frosts.first { Span { first, last: frosts.first } } else { none }
    }
  }
}

// Whether its seed is ripe on this day, and no frost has come first.
pub spec fn Plant.can_be_harvested(self, season: Season, day: Int) -> Bool {
  not @is_sown_too_early(season) and match @sown {
    :on(date) => is_ripe(@variety, season, sowing_day(date, season), day) and match @variety.life {
      :annual => day < season.this_year.first
      :biennial(first_year_days) => day < season.next_year.first
        and sowing_day(date, season) + first_year_days < season.this_year.first
    }
    :wintered => season.this_year.last + @variety.days_to_seed <= day < season.this_year.first
    :unknown => false
  }
}

// When a plant's seed is ripe. It's `too_late` if the frost would come first, and `too_early` if
// the plant is sown too early to tell.
pub type Harvest = ripe_by(Day) | too_late | too_early

pub fn Plant.harvest(self, season: Season) -> Harvest {
  require @owner is :mine
  claim if result is :ripe_by(ripe) { @can_be_harvested(season, ripe) }
  claim every day: Int {
    if @can_be_harvested(season, day) { result is :ripe_by(ripe) and ripe <= day }
  }

  claim (result is :too_early) == @is_sown_too_early(season)

  match @sown {
    :on(date) => {
      day = sowing_day(date, season)
      if is_too_early(@variety, day, season) { return :too_early }

      ripe = @as_choice(day).ripe_by(season)
      is_in_time = match @variety.life {
        :annual => ripe < season.this_year.first
        :biennial(days) => day + days < season.this_year.first and ripe < season.next_year.first
      }

      if is_in_time { :ripe_by(ripe) } else { :too_late }
    }
    :wintered => {
      ripe = season.this_year.last + @variety.days_to_seed
      if ripe < season.this_year.first { :ripe_by(ripe) } else { :too_late }
    }
    :unknown => never
  }
}

// The harm that she must be spared: unless the file says that an annual can stand its sowing day,
// she's never told that its flowers are over, or that its seed is ripe, before the frosts have
// ended.
pub proof fn no_annual_is_done_in_winter(plant: Plant, date: MonthDay, season: Season) {
  spec variety = plant.variety
  spec spring = season.this_year.last

  require variety.life is :annual, variety.days_to_flower < variety.days_to_seed
  require plant.sown == :on(date), sowing_day(date, season) < spring + variety.sow_from

  claim plant.flowering(season) is some(days) and days.last >= spring
  claim if plant.owner is :mine and plant.harvest(season) is :ripe_by(ripe) { ripe > spring }
}

// Whether pollen can pass between the two, and they flower without a clear week between them.
pub spec fn will_cross(a: Plant, b: Plant, season: Season) -> Bool {
  a.variety.species == b.variety.species
    and not (a.variety.pollination is :selfing and b.variety.pollination is :selfing)
    and any day_a: Int {
      any day_b: Int {
        a.flowers_on(season, day_a) and b.flowers_on(season, day_b) and -7 <= day_a - day_b <= 7
      }
    }
}

fn Plant.crosses(self, other: Plant, season: Season) -> Bool {
  claim result == will_cross(self, other, season)

  if not can_cross(@variety, other.variety) { return false }
  days = @flowering(season) else return false
  other_days = other.flowering(season) else return false

  // These days bring their flowers closest.
  spec day = max(days.first, min(other_days.first, days.last))
  spec other_day = max(other_days.first, min(day, other_days.last))
  prove @flowers_on(season, day) and other.flowers_on(season, other_day)

  days.first <= other_days.last + clear_days and other_days.first <= days.last + clear_days
}

// Returns the other plants that will cross with the one at `index`, even those just like it.
pub fn crossing(plants: [Plant], index: Size, season: Season) -> List<Plant> {
  require index < plants.size
  claim result == plants.without(index).filter(other => will_cross(plants[index], other, season))

  var others = copy plants
  plant = others.remove(index)
  others.filter(other => plant.crosses(other, season))
}

// Whether any will. This stops at the first, since the screen asks it of every plant at each key.
fn is_crossed(plants: [Plant], index: Size, season: Season) -> Bool {
  require index < plants.size
  claim result == any at in 0..plants.size {
    at != index and will_cross(plants[index], plants[at], season)
  }

  for at, other in plants {
    if at != index and plants[index].crosses(other, season) { return true }
  }

  false
}

// What she's told of a growing plant. Only one of hers has seed to bring back.
pub type Verdict = mine(Harvest, crossing: List<Plant>) | next_door(is_too_early: Bool)

pub fn Verdict.is_too_early(self) -> Bool { self is :mine(:too_early, _) | :next_door(true) }

// Whether it's hers, and will cross or can't be counted on to ripen.
pub fn Verdict.is_at_risk(self) -> Bool {
  self is :mine(harvest, others) and (harvest is not :ripe_by(_) or not others.is_empty())
}

pub fn verdict_on(plants: [Plant], index: Size, season: Season) -> Verdict {
  require index < plants.size
  claim result
    == if plants[index].owner is :mine {
      Verdict.mine(plants[index].harvest(season), crossing(plants, index, season))
    } else {
      Verdict.next_door(plants[index].is_sown_too_early(season))
    }

  plant = plants[index]
  if plant.owner is :mine {
    return :mine(plant.harvest(season), crossing(plants, index, season))
  }

  :next_door(
    plant.sown is :on(date) and is_too_early(plant.variety, sowing_day(date, season), season)
  )
}

// Answers as the plant's verdict would, without listing all that cross with it.
pub fn is_at_risk(plants: [Plant], index: Size, season: Season) -> Bool {
  require index < plants.size
  claim result == verdict_on(plants, index, season).is_at_risk()

  plant = plants[index]
  plant.owner is :mine
    and (plant.harvest(season) is not :ripe_by(_) or is_crossed(plants, index, season))
}
