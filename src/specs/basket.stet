// The terms that the basket's claims use. They're kept apart from the code that they check.
part of basket

pub spec fn has_no_repeats(varieties: [Variety]) -> Bool {
  every i in 0..varieties.size {
    every j in 0..i { varieties[i] != varieties[j] }
  }
}

spec fn all_workable(plantings: [Planting], season: Season) -> Bool {
  every each in plantings {
    is_workable(each.variety, season, each.sowing.first)
      and is_workable(each.variety, season, each.sowing.last)
  }
}

spec fn stay_true(a: Planting, b: Planting, season: Season) -> Bool {
  a.variety.species != b.variety.species
    or (a.variety.pollination is :selfing and b.variety.pollination is :selfing)
    or ends_well_before(a, b, season)
    or ends_well_before(b, a, season)
}

spec fn ends_well_before(a: Planting, b: Planting, season: Season) -> Bool {
  first_flower(a.variety, season, a.sowing.last) + a.variety.flowering_days + 7
    <= first_flower(b.variety, season, b.sowing.first)
}

// Whether there are days on which both would ripen, but not stay true.
spec fn are_rivals(a: Variety, b: Variety, season: Season) -> Bool {
  a != b and any sown_a: Int {
    any sown_b: Int {
      is_workable(a, season, sown_a)
        and is_workable(b, season, sown_b)
        and not are_apart(a, sown_a, b, sown_b, season)
    }
  }
}

// Whether there's a day on which the variety would ripen, but not stay true beside this plant.
spec fn is_growing_rival(variety: Variety, plant: Plant, season: Season) -> Bool {
  any sown: Int {
    is_workable(variety, season, sown) and not avoids(variety, sown, sown, plant, season)
  }
}

pub spec fn Basket.chosen(self) -> [Variety] { @plantings.map(each => each.variety) }

pub spec fn inserted<T: Exact>(items: [T], index: Int, item: T) -> [T] {
  require 0 <= index <= items.size

  items[..index] + [item] + items[index..]
}
