// When a variety can be sown, and when it then flowers and ripens.
import ./calendar { Day, Season, Span }
import ./variety { Variety }

// Weather moves flowering, so this many days are left between two varieties that could cross.
pub const clear_days = 7

// Whether seed that's sown on this day is in time, and not too early. Seed that would be ripe on
// the day of the frost is too late.
pub spec fn is_workable(variety: Variety, season: Season, sown: Int) -> Bool {
  is_in_time = match variety.life {
    :annual => sown + variety.days_to_seed < season.this_year.first
    :biennial(first_year_days) => sown + first_year_days < season.this_year.first
      and season.next_year.last + variety.days_to_seed < season.next_year.first
  }

  is_in_time and sown >= season.start and sown >= season.this_year.last + variety.sow_from
}

// Returns the days on which this variety can be sown, or none if its seed can't ripen before frost.
pub fn workable_days(variety: Variety, season: Season) -> Span? {
  claim every day: Int {
    is_workable(variety, season, day) == (result is some(days) and days.first <= day <= days.last)
  }

  days_needed = match variety.life {
    :annual => variety.days_to_seed
    :biennial(first_year_days) => {
      if season.next_year.last + variety.days_to_seed >= season.next_year.first { return none }
      first_year_days
    }
  }

  first = max(season.start, season.this_year.last + variety.sow_from)
  last = season.this_year.first - 1 - days_needed
  if first <= last { Span { first, last } } else { none }
}

// Whether a plant that was sown on `sown` is in flower on `day`.
pub spec fn is_in_flower(variety: Variety, season: Season, sown: Int, day: Int) -> Bool {
  age = if variety.life is :annual { day - sown } else { day - season.next_year.last }
  variety.days_to_flower <= age < variety.days_to_flower + variety.flowering_days
}

// Whether the seed of a plant that was sown on `sown` is ripe on `day`.
pub spec fn is_ripe(variety: Variety, season: Season, sown: Int, day: Int) -> Bool {
  age = if variety.life is :annual { day - sown } else { day - season.next_year.last }
  age >= variety.days_to_seed
}

// A variety, and the days on which to sow it. Any one of them will do.
pub data Planting { variety: Variety, sowing: Span }

// The days that a variety's flowering and ripening are counted from. Spring sets a biennial's, so
// sowing it later doesn't move them.
fn Planting.growth_start(self, season: Season) -> Span {
  match @variety.life {
    :annual => @sowing
    :biennial(_) => Span { first: season.next_year.last, last: season.next_year.last }
  }
}

// The days on which it may be in flower, whichever of its sowing days is used.
pub fn Planting.flowering(self, season: Season) -> Span {
  claim every sown in @sowing.first..=@sowing.last {
    every day: Int {
      if is_in_flower(@variety, season, sown, day) { result.first <= day <= result.last }
    }
  }

  // It's no wider than that.
  claim is_in_flower(@variety, season, @sowing.first, result.first)
  claim is_in_flower(@variety, season, @sowing.last, result.last)

  start = @growth_start(season)
  Span {
    first: start.first + @variety.days_to_flower,
    last: start.last + @variety.days_to_flower + @variety.flowering_days - 1,
  }
}

// The day by which its seed is ripe, whichever of its sowing days is used.
pub fn Planting.ripe_by(self, season: Season) -> Day {
  // She never harvests unripe seed, and no earlier day could promise that.
  claim every sown in @sowing.first..=@sowing.last { is_ripe(@variety, season, sown, result) }
  claim not is_ripe(@variety, season, @sowing.last, result - 1)

  claim if is_workable(@variety, season, @sowing.last) {
    result < if @variety.life is :annual { season.this_year.first } else { season.next_year.first }
  }

  @growth_start(season).last + @variety.days_to_seed
}

pub fn Planting.delayed(self, days: Int) -> Planting {
  Planting { ..self, sowing: Span { first: @sowing.first + days, last: @sowing.last + days } }
}
