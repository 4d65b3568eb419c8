// Turns varieties into the search's slots, and growing plants into its obstacles. That's how a
// basket finds its clashes, its rivals and its sowing days.
part of basket

// How many days late a sowing may be. A species gets the most that its varieties can spare.
const leeways = [13, 6, 2, 0]

// Whether there are no sowing days, for this variety and those already chosen, that keep them apart
// from each other and from what's growing.
fn Basket.clashes_with(self, variety: Variety) -> Bool {
  proved require workable_days(variety, @garden.season) is not none
  claim result == not can_save_all(@chosen() + [variety], @garden)
  claim if result { @could_cross_with(variety) }

  if not @could_cross_with(variety) {
    proof a_stranger_can_be_saved(self, variety)
    return false
  }

  season = @garden.season
  var slots = @plantings.map(each => slot_for(each.variety, season, 0))
  var wanted = @plantings.map(each => each.variety.species == variety.species)
  slots.push(slot_for(variety, season, 0))
  wanted.push(true)
  taken = obstacles_for(@garden, variety.species)

  proof saved_varieties_stagger(
    slots,
    wanted,
    taken,
    @chosen() + [variety],
    variety.species,
    @garden,
  )
  starts = starts_around(slots, wanted, taken) else return true
  proof staggered_varieties_are_saved(self, variety, slots, wanted, taken, starts)
  false
}

// Returns the chosen varieties that this one would cross with, if they were sown on the wrong days.
pub fn Basket.rivals(self, variety: Variety) -> List<Variety> {
  claim result == @chosen().filter(other => are_rivals(variety, other, @garden.season))

  season = @garden.season
  if workable_days(variety, season) is none { return [] }

  slot = slot_for(variety, season, 0)
  var rivals = List<Variety>()
  for each in @plantings {
    other = each.variety
    if other == variety or not can_cross(other, variety) { continue }
    other_slot = slot_for(other, season, 0)
    proof rivals_can_meet(variety, slot, other, other_slot, season)
    if slot.can_meet(other_slot) { rivals.push(other) }
  }

  rivals
}

// Returns the growing plants that this variety would cross with, if it were sown on the wrong days.
pub fn Basket.growing_rivals(self, variety: Variety) -> List<Plant> {
  claim result == @garden.growing.filter(plant => is_growing_rival(variety, plant, @garden.season))

  @garden.growing.filter(plant => can_meet(variety, plant, @garden.season))
}

fn can_meet(variety: Variety, plant: Plant, season: Season) -> Bool {
  claim result == is_growing_rival(variety, plant, season)

  if not can_cross(variety, plant.variety) or workable_days(variety, season) is none {
    return false
  }

  obstacle = obstacle_for(plant, season) else return false
  slot = slot_for(variety, season, 0)

  // This day brings its flowers closest to the plant's.
  spec start = max(slot.earliest, min(obstacle.start, slot.latest))
  spec sown = first_day(variety, season) + start - slot.earliest
  prove is_workable(variety, season, sown)

  slot.can_meet(obstacle.slot())
}

// Gives new sowing days to the varieties of one species.
fn replanned(plantings: [Planting], species: Species, garden: Garden) -> List<Planting> {
  spec varieties = plantings.map(each => each.variety)
  proved require all_workable(plantings, garden.season), can_save_all(varieties, garden)
  claim never panics except ["deep recursion"]
  claim result.map(each => each.variety) == varieties
  claim all_workable(result, garden.season)
  claim every i, each in plantings { each.variety.species == species or result[i] == each }
  claim every i, a in result {
    every j, b in result {
      i == j or a.variety.species != species or stay_true(a, b, garden.season)
    }
  }

  claim every each in result {
    each.variety.species != species
      or garden.is_safe(each.variety, each.sowing.first, each.sowing.last)
  }

  season = garden.season
  taken = obstacles_for(garden, species)
  wanted = plantings.map(each => each.variety.species == species)
  for at, leeway in leeways {
    invariant at < leeways.size  // The last try has no leeway, so it can't fail.

    slots = plantings.map(each => slot_for(each.variety, season, leeway))
    proof if leeway == 0 {
      saved_varieties_stagger(slots, wanted, taken, varieties, species, garden)
    }

    starts = starts_around(slots, wanted, taken) else continue
    return List.filled_by(plantings.size, i => if wanted[i] {
      earliest_planting(plantings[i].variety, season, leeway).delayed(starts[i] - slots[i].earliest)
    } else {
      plantings[i]
    })
  }

  never
}

fn offered_days(variety: Variety, season: Season) -> Span {
  workable_days(variety, season)
    else panic("a variety that's too slow is refused before it's planned")
}

fn earliest_planting(variety: Variety, season: Season, leeway: Size) -> Planting {
  days = offered_days(variety, season)
  Planting {
    variety,
    sowing: Span { first: days.first, last: min(days.first + leeway, days.last) },
  }
}

// The days that a variety's flowering takes up, and how far a later sowing can move them.
fn slot_for(variety: Variety, season: Season, leeway: Size) -> Slot {
  proved require is_workable(variety, season, first_day(variety, season)), leeway <= 13
  claim never panics
  claim if leeway == 0 { is_slot_for(result, variety, season) }

  earliest = earliest_planting(variety, season, leeway)
  flowering = earliest.flowering(season)
  max_delay = match variety.life {
    :annual => offered_days(variety, season).last - earliest.sowing.last
    :biennial(_) => 0
  }

  Slot {
    earliest: flowering.first,
    latest: flowering.first + max_delay,
    length: flowering.last + 1 - flowering.first + clear_days,
    is_shared: variety.pollination is :selfing,
  }
}

fn obstacles_for(garden: Garden, species: Species) -> List<Obstacle> {
  garden.growing.filter_map(plant => if plant.variety.species == species {
    obstacle_for(plant, garden.season)
  } else {
    none
  })
}

// Like a slot, it takes up the clear week after its flowers.
fn obstacle_for(plant: Plant, season: Season) -> Obstacle? {
  flowering = try plant.flowering(season)
  Obstacle {
    start: flowering.first,
    end: flowering.last + 1 + clear_days,
    is_shared: plant.variety.pollination is :selfing,
  }
}
