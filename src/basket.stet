// The gardener's choices, each with its sowing days, in a garden that may have plants already. Only
// this module can change them, so the claims on Basket hold wherever there is one.
part slots, specs/basket, proofs/harms, proofs/sowing, proofs/subsets

import ./calendar { Season, Span }
import ./garden {
  Garden, Sowings, are_apart, avoids, can_save_all, first_flower, saves_all, space_needed,
  space_of_mine,
}
import ./growing { Plant }
import ./obstacles { Obstacle, can_clear, is_clear, starts_around }
import ./planting { Planting, clear_days, is_in_flower, is_workable, workable_days }
import ./species { Species }
import ./stagger { Schedule, Slot }
import ./variety { Area, Variety, can_cross }

pub type Basket { pub readonly garden: Garden, pub readonly plantings: List<Planting> }
  // The minimum plant counts fit the bed.
  claim @garden.has_room_for(@plantings.map(each => each.variety))

  claim has_no_repeats(@plantings.map(each => each.variety))

  // No sowing day is too early, or too late for the seed to ripen.
  claim all_workable(@plantings, @garden.season)

  // Nothing flowers within a week of something that it can cross with.
  claim every i in 0..@plantings.size {
    every j in 0..@plantings.size {
      i == j or stay_true(@plantings[i], @plantings[j], @garden.season)
    }
  }

  // Nor within a week of a growing plant that it can cross with.
  claim every each in @plantings {
    @garden.is_safe(each.variety, each.sowing.first, each.sowing.last)
  }

pub fn Basket.new(garden: Garden) -> Basket {
  proved require garden.has_room_for([])

  Basket { garden, plantings: [] }
}

pub fn Basket.position_of(self, variety: Variety) -> Size? {
  @plantings.find_where(each => each.variety == variety)
}

pub fn Basket.space_used(self) -> Area {
  claim never panics
  claim result.units == space_needed(@chosen()) + space_of_mine(@garden.growing)

  prove @plantings.sum(each => each.variety.area()).units == space_needed(@chosen())

  prove @garden.growing.sum(plant => plant.area()).units == space_of_mine(@garden.growing)

  @plantings.sum(each => each.variety.area()) + @garden.space_taken()
}

pub fn Basket.space_left(self) -> Area { @garden.space - @space_used() }

pub type Refusal = already_chosen | too_slow | clash | no_room

// Returns why this variety can't be added, or none if it can.
pub fn Basket.refusal(self, variety: Variety) -> Refusal? {
  claim never panics except ["deep recursion"]

  // She's refused nothing that she could have saved, whatever days the others were given.
  claim (result is none) == (not @chosen().has(variety) and @garden.suits(@chosen() + [variety]))
  claim (result == :too_slow) == (workable_days(variety, @garden.season) is none)
  claim (result == :already_chosen) == @chosen().has(variety)
  claim if result == :clash { @could_cross_with(variety) }
  claim if result == :clash { not can_save_all(@chosen() + [variety], @garden) }
  claim if result == :no_room { @space_used() + variety.area() > @garden.space }

  // More space would be enough, so a clash is never passed off as a lack of room.
  claim if result == :no_room { can_save_all(@chosen() + [variety], @garden) }

  if workable_days(variety, @garden.season) is none { return :too_slow }
  if @position_of(variety) is not none { return :already_chosen }
  if @clashes_with(variety) { return :clash }
  if variety.area() > @space_left() { return :no_room }
  none
}

fn Basket.could_cross_with(self, variety: Variety) -> Bool {
  @plantings.any(each => can_cross(each.variety, variety))
    or @garden.growing.any(plant => can_cross(plant.variety, variety))
}

// Adds a variety. The sowing days of others of its species may move to make way for it.
pub fn Basket.add(edit self, variety: Variety) {
  claim never panics except ["deep recursion"]
  claim succeeds == ((old self).refusal(variety) is none)
  claim @garden == old @garden
  claim if fails { @plantings == old @plantings }
  claim if succeeds { @chosen() == (old self).chosen() + [variety] }

  @insert(@plantings.size, variety)
}

// Adds a variety as if it had been chosen just before the one at `index`.
pub fn Basket.insert(edit self, index: Size, variety: Variety) {
  require index <= @plantings.size
  claim never panics except ["deep recursion"]
  claim succeeds == ((old self).refusal(variety) is none)
  claim @garden == old @garden
  claim if fails { @plantings == old @plantings }
  claim if succeeds { @chosen() == inserted((old self).chosen(), index, variety) }

  if @refusal(variety) is some(reason) { fail reason }
  var chosen = copy @plantings
  chosen.insert(index, earliest_planting(variety, @garden.season, 0))
  proof fewer_suit_too(@garden, chosen.map(each => each.variety), @chosen() + [variety])
  @plantings = replanned(chosen, variety.species, @garden)
}

// Removes a variety, and lets others of its species use the days that it has freed.
pub fn Basket.remove(edit self, index: Size) {
  require index < @plantings.size
  claim never panics except ["deep recursion"]
  claim @garden == old @garden
  claim @chosen() == (old self).chosen().without(index)

  removed = @plantings.remove(index)
  proof {
    left = @plantings.map(each => each.variety)
    prove left == (old self).chosen().without(index)
    prove @garden.has_room_for(left)
    shows_all_can_be_saved(left, @garden, @plantings.map(each => each.sowing.first))
  }

  @plantings = replanned(@plantings, removed.variety.species, @garden)
}

// Removes a growing plant, and lets the choices of its species use the days that it has freed.
pub fn Basket.remove_plant(edit self, index: Size) {
  require index < @garden.growing.size
  claim never panics except ["deep recursion"]
  claim @garden.season == old @garden.season and @garden.space == old @garden.space
  claim @garden.growing == (old @garden.growing).without(index)
  claim @chosen() == (old self).chosen()

  removed = @garden.growing.remove(index)
  proof shows_all_can_be_saved(
    @plantings.map(each => each.variety),
    @garden,
    @plantings.map(each => each.sowing.first),
  )
  @plantings = replanned(@plantings, removed.variety.species, @garden)
}
