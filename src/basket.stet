// The gardener's choices, each with its sowing days, in a garden that may have plants already. Only
// this module can change them, so the claims on Basket hold wherever there is one.
part proofs/sowing, proofs/subsets

import ./calendar { Season, Span }
import ./garden {
  Garden, Sowings, are_apart, avoids, can_save_all, first_flower, saves_all, space_needed,
  space_of_mine,
}
import ./growing { Plant }
import ./obstacles { Obstacle, can_clear, is_clear, starts_around }
import ./planting { Planting, clear_days, is_in_flower, is_workable, workable_days }
import ./species { Species }
import ./stagger { Schedule, Slot }
import ./variety { Area, Variety, can_cross }

// How many days late a sowing may be. A species gets the most that its varieties can spare.
const leeways = [13, 6, 2, 0]

pub type Basket { pub readonly garden: Garden, pub readonly plantings: List<Planting> }
  // The minimum plant counts fit the bed.
  claim @garden.has_room_for(@plantings.map(each => each.variety))

  claim has_no_repeats(@plantings.map(each => each.variety))

  // No sowing day is too early, or too late for the seed to ripen.
  claim all_workable(@plantings, @garden.season)

  // Nothing flowers within a week of something that it can cross with.
  claim every i in 0..@plantings.size {
    every j in 0..@plantings.size {
      i == j or stay_true(@plantings[i], @plantings[j], @garden.season)
    }
  }

  // Nor within a week of a growing plant that it can cross with.
  claim every each in @plantings {
    @garden.is_safe(each.variety, each.sowing.first, each.sowing.last)
  }

pub spec fn has_no_repeats(varieties: [Variety]) -> Bool {
  every i in 0..varieties.size {
    every j in 0..i { varieties[i] != varieties[j] }
  }
}

spec fn all_workable(plantings: [Planting], season: Season) -> Bool {
  every each in plantings {
    is_workable(each.variety, season, each.sowing.first)
      and is_workable(each.variety, season, each.sowing.last)
  }
}

spec fn stay_true(a: Planting, b: Planting, season: Season) -> Bool {
  a.variety.species != b.variety.species
    or (a.variety.pollination is :selfing and b.variety.pollination is :selfing)
    or ends_well_before(a, b, season)
    or ends_well_before(b, a, season)
}

spec fn ends_well_before(a: Planting, b: Planting, season: Season) -> Bool {
  first_flower(a.variety, season, a.sowing.last) + a.variety.flowering_days + 7
    <= first_flower(b.variety, season, b.sowing.first)
}

// Whether there are days on which both would ripen, but not stay true.
spec fn are_rivals(a: Variety, b: Variety, season: Season) -> Bool {
  a != b and any sown_a: Int {
    any sown_b: Int {
      is_workable(a, season, sown_a)
        and is_workable(b, season, sown_b)
        and not are_apart(a, sown_a, b, sown_b, season)
    }
  }
}

// Whether there's a day on which the variety would ripen, but not stay true beside this plant.
spec fn is_growing_rival(variety: Variety, plant: Plant, season: Season) -> Bool {
  any sown: Int {
    is_workable(variety, season, sown) and not avoids(variety, sown, sown, plant, season)
  }
}

pub spec fn Basket.chosen(self) -> [Variety] { @plantings.map(each => each.variety) }

// The harm that the claims above are there to prevent: on whichever of their days two varieties are
// sown, there's no day on which pollen can pass between them.
pub proof fn no_seed_is_crossed(
  basket: Basket,
  i: Size,
  j: Size,
  sown_i: Int,
  sown_j: Int,
  day: Int,
) {
  require i < basket.plantings.size, j < basket.plantings.size, i != j
  require basket.plantings[i].sowing.has(sown_i), basket.plantings[j].sowing.has(sown_j)
  claim not (can_cross(basket.plantings[i].variety, basket.plantings[j].variety)
    and is_in_flower(basket.plantings[i].variety, basket.garden.season, sown_i, day)
    and is_in_flower(basket.plantings[j].variety, basket.garden.season, sown_j, day))
}

// Nor is there one between a choice and a growing plant, even if the weather moves either by a
// week.
pub proof fn no_growing_plant_is_crossed(
  basket: Basket,
  choice: Planting,
  plant: Plant,
  sown: Int,
  day: Int,
  plant_day: Int,
) {
  require basket.plantings.has(choice), basket.garden.growing.has(plant)
  require choice.sowing.has(sown), -7 <= day - plant_day <= 7
  claim not (can_cross(choice.variety, plant.variety)
    and is_in_flower(choice.variety, basket.garden.season, sown, day)
    and plant.flowers_on(basket.garden.season, plant_day))
}

// An annual that's sown too early may really flower at any time between the frosts, so nothing that
// can cross with it flowers within a week of those days.
pub proof fn no_early_annual_is_crossed(
  basket: Basket,
  choice: Planting,
  plant: Plant,
  sown: Int,
  day: Int,
) {
  spec season = basket.garden.season

  require basket.plantings.has(choice), basket.garden.growing.has(plant)
  require plant.is_sown_too_early(season), can_cross(choice.variety, plant.variety)
  require choice.sowing.has(sown), season.this_year.last - 7 <= day <= season.this_year.first + 7

  claim not is_in_flower(choice.variety, season, sown, day)
}

// Nor does frost catch the seed, whichever of its days a variety is sown on.
pub proof fn no_seed_is_frosted(basket: Basket, i: Size, sown: Int) {
  require i < basket.plantings.size, basket.plantings[i].sowing.has(sown)
  claim is_workable(basket.plantings[i].variety, basket.garden.season, sown)
}

// If she could save a whole wish list, she's refused none of it, whatever order she chooses in.
pub proof fn no_wish_is_refused(basket: Basket, wishes: [Variety], next: Variety) {
  require basket.garden.suits(wishes), every each in basket.chosen() { wishes.has(each) }
  require wishes.has(next), not basket.chosen().has(next)
  claim basket.refusal(next) is none

  fewer_suit_too(basket.garden, basket.chosen() + [next], wishes)
}

pub fn Basket.new(garden: Garden) -> Basket {
  proved require garden.has_room_for([])

  Basket { garden, plantings: [] }
}

pub fn Basket.position_of(self, variety: Variety) -> Size? {
  @plantings.find_where(each => each.variety == variety)
}

pub fn Basket.space_used(self) -> Area {
  claim never panics
  claim result.units == space_needed(@chosen()) + space_of_mine(@garden.growing)

  prove @plantings.sum(each => each.variety.area()).units == space_needed(@chosen())

  prove @garden.growing.sum(plant => plant.area()).units == space_of_mine(@garden.growing)

  @plantings.sum(each => each.variety.area()) + @garden.space_taken()
}

pub fn Basket.space_left(self) -> Area { @garden.space - @space_used() }

pub type Refusal = already_chosen | too_slow | clash | no_room

// Returns why this variety can't be added, or none if it can.
pub fn Basket.refusal(self, variety: Variety) -> Refusal? {
  claim never panics except ["deep recursion"]

  // She's refused nothing that she could have saved, whatever days the others were given.
  claim (result is none) == (not @chosen().has(variety) and @garden.suits(@chosen() + [variety]))
  claim (result == :too_slow) == (workable_days(variety, @garden.season) is none)
  claim (result == :already_chosen) == @chosen().has(variety)
  claim if result == :clash { @could_cross_with(variety) }
  claim if result == :clash { not can_save_all(@chosen() + [variety], @garden) }
  claim if result == :no_room { @space_used() + variety.area() > @garden.space }

  // More space would be enough, so a clash is never passed off as a lack of room.
  claim if result == :no_room { can_save_all(@chosen() + [variety], @garden) }

  if workable_days(variety, @garden.season) is none { return :too_slow }
  if @position_of(variety) is not none { return :already_chosen }
  if @clashes_with(variety) { return :clash }
  if variety.area() > @space_left() { return :no_room }
  none
}

fn Basket.could_cross_with(self, variety: Variety) -> Bool {
  @plantings.any(each => can_cross(each.variety, variety))
    or @garden.growing.any(plant => can_cross(plant.variety, variety))
}

// Whether there are no sowing days, for this variety and those already chosen, that keep them apart
// from each other and from what's growing.
fn Basket.clashes_with(self, variety: Variety) -> Bool {
  proved require workable_days(variety, @garden.season) is not none
  claim result == not can_save_all(@chosen() + [variety], @garden)
  claim if result { @could_cross_with(variety) }

  if not @could_cross_with(variety) {
    proof a_stranger_can_be_saved(self, variety)
    return false
  }

  season = @garden.season
  var slots = @plantings.map(each => slot_for(each.variety, season, 0))
  var wanted = @plantings.map(each => each.variety.species == variety.species)
  slots.push(slot_for(variety, season, 0))
  wanted.push(true)
  taken = obstacles_for(@garden, variety.species)

  proof saved_varieties_stagger(
    slots,
    wanted,
    taken,
    @chosen() + [variety],
    variety.species,
    @garden,
  )
  starts = starts_around(slots, wanted, taken) else return true
  proof staggered_varieties_are_saved(self, variety, slots, wanted, taken, starts)
  false
}

// Returns the chosen varieties that this one would cross with, if they were sown on the wrong days.
pub fn Basket.rivals(self, variety: Variety) -> List<Variety> {
  claim result == @chosen().filter(other => are_rivals(variety, other, @garden.season))

  season = @garden.season
  if workable_days(variety, season) is none { return [] }

  slot = slot_for(variety, season, 0)
  var rivals = List<Variety>()
  for each in @plantings {
    other = each.variety
    if other == variety or not can_cross(other, variety) { continue }
    other_slot = slot_for(other, season, 0)
    proof rivals_can_meet(variety, slot, other, other_slot, season)
    if slot.can_meet(other_slot) { rivals.push(other) }
  }

  rivals
}

// Returns the growing plants that this variety would cross with, if it were sown on the wrong days.
pub fn Basket.growing_rivals(self, variety: Variety) -> List<Plant> {
  claim result == @garden.growing.filter(plant => is_growing_rival(variety, plant, @garden.season))

  @garden.growing.filter(plant => can_meet(variety, plant, @garden.season))
}

fn can_meet(variety: Variety, plant: Plant, season: Season) -> Bool {
  claim result == is_growing_rival(variety, plant, season)

  if not can_cross(variety, plant.variety) or workable_days(variety, season) is none {
    return false
  }

  obstacle = obstacle_for(plant, season) else return false
  slot = slot_for(variety, season, 0)

  // This day brings its flowers closest to the plant's.
  spec start = max(slot.earliest, min(obstacle.start, slot.latest))
  spec sown = first_day(variety, season) + start - slot.earliest
  prove is_workable(variety, season, sown)

  slot.can_meet(obstacle.slot())
}

// Adds a variety. The sowing days of others of its species may move to make way for it.
pub fn Basket.add(edit self, variety: Variety) {
  claim never panics except ["deep recursion"]
  claim succeeds == ((old self).refusal(variety) is none)
  claim @garden == old @garden
  claim if fails { @plantings == old @plantings }
  claim if succeeds { @chosen() == (old self).chosen() + [variety] }

  @insert(@plantings.size, variety)
}

// Adds a variety as if it had been chosen just before the one at `index`.
pub fn Basket.insert(edit self, index: Size, variety: Variety) {
  require index <= @plantings.size
  claim never panics except ["deep recursion"]
  claim succeeds == ((old self).refusal(variety) is none)
  claim @garden == old @garden
  claim if fails { @plantings == old @plantings }
  claim if succeeds { @chosen() == inserted((old self).chosen(), index, variety) }

  if @refusal(variety) is some(reason) { fail reason }
  var chosen = copy @plantings
  chosen.insert(index, earliest_planting(variety, @garden.season, 0))
  proof fewer_suit_too(@garden, chosen.map(each => each.variety), @chosen() + [variety])
  @plantings = replanned(chosen, variety.species, @garden)
}

pub spec fn inserted<T: Exact>(items: [T], index: Int, item: T) -> [T] {
  require 0 <= index <= items.size

  items[..index] + [item] + items[index..]
}

// Removes a variety, and lets others of its species use the days that it has freed.
pub fn Basket.remove(edit self, index: Size) {
  require index < @plantings.size
  claim never panics except ["deep recursion"]
  claim @garden == old @garden
  claim @chosen() == (old self).chosen().without(index)

  removed = @plantings.remove(index)
  proof {
    left = @plantings.map(each => each.variety)
    prove left == (old self).chosen().without(index)
    prove @garden.has_room_for(left)
    shows_all_can_be_saved(left, @garden, @plantings.map(each => each.sowing.first))
  }

  @plantings = replanned(@plantings, removed.variety.species, @garden)
}

// Removes a growing plant, and lets the choices of its species use the days that it has freed.
pub fn Basket.remove_plant(edit self, index: Size) {
  require index < @garden.growing.size
  claim never panics except ["deep recursion"]
  claim @garden.season == old @garden.season and @garden.space == old @garden.space
  claim @garden.growing == (old @garden.growing).without(index)
  claim @chosen() == (old self).chosen()

  removed = @garden.growing.remove(index)
  proof shows_all_can_be_saved(
    @plantings.map(each => each.variety),
    @garden,
    @plantings.map(each => each.sowing.first),
  )
  @plantings = replanned(@plantings, removed.variety.species, @garden)
}

// Gives new sowing days to the varieties of one species.
fn replanned(plantings: [Planting], species: Species, garden: Garden) -> List<Planting> {
  spec varieties = plantings.map(each => each.variety)
  proved require all_workable(plantings, garden.season), can_save_all(varieties, garden)
  claim never panics except ["deep recursion"]
  claim result.map(each => each.variety) == varieties
  claim all_workable(result, garden.season)
  claim every i, each in plantings { each.variety.species == species or result[i] == each }
  claim every i, a in result {
    every j, b in result {
      i == j or a.variety.species != species or stay_true(a, b, garden.season)
    }
  }

  claim every each in result {
    each.variety.species != species
      or garden.is_safe(each.variety, each.sowing.first, each.sowing.last)
  }

  season = garden.season
  taken = obstacles_for(garden, species)
  wanted = plantings.map(each => each.variety.species == species)
  for at, leeway in leeways {
    invariant at < leeways.size  // The last try has no leeway, so it can't fail.

    slots = plantings.map(each => slot_for(each.variety, season, leeway))
    proof if leeway == 0 {
      saved_varieties_stagger(slots, wanted, taken, varieties, species, garden)
    }

    starts = starts_around(slots, wanted, taken) else continue
    return List.filled_by(plantings.size, i => if wanted[i] {
      earliest_planting(plantings[i].variety, season, leeway).delayed(starts[i] - slots[i].earliest)
    } else {
      plantings[i]
    })
  }

  never
}

fn offered_days(variety: Variety, season: Season) -> Span {
  workable_days(variety, season)
    else panic("a variety that's too slow is refused before it's planned")
}

fn earliest_planting(variety: Variety, season: Season, leeway: Size) -> Planting {
  days = offered_days(variety, season)
  Planting {
    variety,
    sowing: Span { first: days.first, last: min(days.first + leeway, days.last) },
  }
}

// The days that a variety's flowering takes up, and how far a later sowing can move them.
fn slot_for(variety: Variety, season: Season, leeway: Size) -> Slot {
  proved require is_workable(variety, season, first_day(variety, season)), leeway <= 13
  claim never panics
  claim if leeway == 0 { is_slot_for(result, variety, season) }

  earliest = earliest_planting(variety, season, leeway)
  flowering = earliest.flowering(season)
  max_delay = match variety.life {
    :annual => offered_days(variety, season).last - earliest.sowing.last
    :biennial(_) => 0
  }

  Slot {
    earliest: flowering.first,
    latest: flowering.first + max_delay,
    length: flowering.last + 1 - flowering.first + clear_days,
    is_shared: variety.pollination is :selfing,
  }
}

fn obstacles_for(garden: Garden, species: Species) -> List<Obstacle> {
  garden.growing.filter_map(plant => if plant.variety.species == species {
    obstacle_for(plant, garden.season)
  } else {
    none
  })
}

// Like a slot, it takes up the clear week after its flowers.
fn obstacle_for(plant: Plant, season: Season) -> Obstacle? {
  flowering = try plant.flowering(season)
  Obstacle {
    start: flowering.first,
    end: flowering.last + 1 + clear_days,
    is_shared: plant.variety.pollination is :selfing,
  }
}
