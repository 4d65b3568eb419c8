// Why varieties can all be saved exactly when the slots of their flowers can be staggered.
part of basket

// Whether the slot is for one day of sowing, and can start wherever a workable day would put it.
spec fn is_slot_for(slot: Slot, variety: Variety, season: Season) -> Bool {
  first = first_day(variety, season)
  slot.length == variety.flowering_days + 7
    and slot.is_shared == (variety.pollination is :selfing)
    and is_workable(variety, season, first)
    and slot.earliest == first_flower(variety, season, first)
    and slot.latest
      == first_flower(variety, season, season.this_year.first - 1 - variety.days_to_seed)
}

spec fn first_day(variety: Variety, season: Season) -> Int {
  max(season.start, season.this_year.last + variety.sow_from)
}

spec fn are_slots_for(
  slots: [Slot],
  wanted: [Bool],
  varieties: [Variety],
  species: Species,
  season: Season,
) -> Bool {
  slots.size == varieties.size and wanted.size == varieties.size and every i in 0..varieties.size {
    is_slot_for(slots[i], varieties[i], season) and wanted[i] == (varieties[i].species == species)
  }
}

proof fn shows_all_can_be_saved(varieties: [Variety], garden: Garden, days: [Int]) {
  require saves_all(varieties, garden, days)
  claim can_save_all(varieties, garden)
}

proof fn saved_varieties_stagger(
  slots: [Slot],
  wanted: [Bool],
  taken: [Obstacle],
  varieties: [Variety],
  species: Species,
  garden: Garden,
) {
  spec season = garden.season

  require are_slots_for(slots, wanted, varieties, species, season)
  require taken == obstacles_for(garden, species)

  claim if can_save_all(varieties, garden) { can_clear(slots, wanted, taken) }

  prove every sowings: Sowings {
    if saves_all(varieties, garden, sowings.days) { can_clear(slots, wanted, taken) }
  } by {
    starts = range_list(0, slots.size).map(i => first_flower(varieties[i], season, sowings.days[i]))
    prove is_clear(slots, wanted, taken, Schedule { starts }.starts)
  }
}

// The newcomer's species is sown by `starts`, and the others keep their days.
proof fn staggered_varieties_are_saved(
  basket: Basket,
  variety: Variety,
  slots: [Slot],
  wanted: [Bool],
  taken: [Obstacle],
  starts: [Int],
) {
  spec season = basket.garden.season
  spec varieties = basket.chosen() + [variety]

  require are_slots_for(slots, wanted, varieties, variety.species, season)
  require taken == obstacles_for(basket.garden, variety.species)
  require is_clear(slots, wanted, taken, starts)

  claim can_save_all(varieties, basket.garden)

  days = range_list(0, slots.size).map(i => if wanted[i] {
    first_day(varieties[i], season) + starts[i] - slots[i].earliest
  } else {
    basket.plantings[i].sowing.first
  })

  shows_all_can_be_saved(varieties, basket.garden, days)
}

proof fn a_stranger_can_be_saved(basket: Basket, variety: Variety) {
  spec season = basket.garden.season

  require is_workable(variety, season, first_day(variety, season))
  require every each in basket.plantings { not can_cross(each.variety, variety) }
  require every plant in basket.garden.growing { not can_cross(plant.variety, variety) }

  claim can_save_all(basket.chosen() + [variety], basket.garden)

  days = basket.plantings.map(each => each.sowing.first) + [first_day(variety, season)]
  shows_all_can_be_saved(basket.chosen() + [variety], basket.garden, days)
}

proof fn rivals_can_meet(a: Variety, slot_a: Slot, b: Variety, slot_b: Slot, season: Season) {
  require is_slot_for(slot_a, a, season), is_slot_for(slot_b, b, season)
  claim are_rivals(a, b, season) == (a != b and can_cross(b, a) and slot_a.can_meet(slot_b))

  // These days bring their flowers closest.
  start_a = max(slot_a.earliest, min(slot_b.earliest, slot_a.latest))
  start_b = max(slot_b.earliest, min(start_a, slot_b.latest))
  sown_a = first_day(a, season) + start_a - slot_a.earliest
  sown_b = first_day(b, season) + start_b - slot_b.earliest
  prove is_workable(a, season, sown_a) and is_workable(b, season, sown_b)
}
