// What it means for a garden to suit some varieties. Only claims use these terms, and they're kept
// apart from the code that they check.
part of garden

pub spec fn first_flower(variety: Variety, season: Season, sown: Int) -> Int {
  variety.days_to_flower + if variety.life is :annual { sown } else { season.next_year.last }
}

// Whether a variety that's sown from `first` to `last` stays true beside this plant.
pub spec fn avoids(variety: Variety, first: Int, last: Int, plant: Plant, season: Season) -> Bool {
  variety.species != plant.variety.species
    or (variety.pollination is :selfing and plant.variety.pollination is :selfing)
    or if plant.flowering(season) is some(days) {
      first_flower(variety, season, last) + variety.flowering_days + 7 <= days.first
        or days.last + 7 < first_flower(variety, season, first)
    } else {
      true
    }
}

pub spec fn Garden.is_safe(self, variety: Variety, first: Int, last: Int) -> Bool {
  every plant in @growing { avoids(variety, first, last, plant, @season) }
}

// A day to sow each variety on.
pub spec data Sowings { days: List<Int> }

// Whether, sown on these days, every variety ripens and has a clear week between its flowers and
// any that it can cross with, chosen or growing.
pub spec fn saves_all(varieties: [Variety], garden: Garden, days: [Int]) -> Bool {
  days.size == varieties.size and every i, a in varieties {
    is_workable(a, garden.season, days[i])
      and garden.is_safe(a, days[i], days[i])
      and every j, b in varieties { i == j or are_apart(a, days[i], b, days[j], garden.season) }
  }
}

pub spec fn are_apart(a: Variety, sown_a: Int, b: Variety, sown_b: Int, season: Season) -> Bool {
  a.species != b.species
    or (a.pollination is :selfing and b.pollination is :selfing)
    or first_flower(a, season, sown_a) + a.flowering_days + 7 <= first_flower(b, season, sown_b)
    or first_flower(b, season, sown_b) + b.flowering_days + 7 <= first_flower(a, season, sown_a)
}

pub spec fn can_save_all(varieties: [Variety], garden: Garden) -> Bool {
  any sowings: Sowings { saves_all(varieties, garden, sowings.days) }
}

// Whether she could grow all of these together, and bring back true seed of each.
pub spec fn Garden.suits(self, varieties: [Variety]) -> Bool {
  can_save_all(varieties, self) and @has_room_for(varieties)
}

pub spec fn Garden.has_room_for(self, varieties: [Variety]) -> Bool {
  space_needed(varieties) + space_of_mine(@growing) <= @space.units
}

// In hundredths of a square foot.
pub spec fn space_needed(varieties: [Variety]) -> Int {
  varieties.sum(each => each.area_per_plant.units * each.min_plants)
}

pub spec fn space_of_mine(plants: [Plant]) -> Int {
  plants.sum(plant => if plant.owner is :mine {
    plant.variety.area_per_plant.units * plant.variety.min_plants
  } else {
    0
  })
}

// Goes through the varieties in order, and keeps each that can be grown with those kept so far.
pub spec fn Garden.kept_from(self, varieties: [Variety]) -> [Variety] {
  last = varieties.last() else return []
  earlier = @kept_from(varieties[..varieties.size - 1])
  if @suits(earlier + [last]) { earlier + [last] } else { earlier }
}
