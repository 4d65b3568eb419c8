// Something that the gardener took out of her basket, and how it's brought back.
import ./basket { Basket, Refusal, basket_suits_its_garden, inserted, no_wish_is_refused }
import ./growing { Plant }
import ./move { Move }
import ./variety { Area, Variety }

pub type Item = choice(Variety) | plant(Plant)

// `place` is how many choices are ahead of a choice, or how many growing plants ahead of a plant.
// `twins` is how many plants just like a plant were left, since she may have entered it twice.
pub data Removal { item: Item, place: Size, twins: Size = 0 }

// Whether she has chosen or entered it again herself.
pub fn Removal.is_back_in(self, basket: Basket) -> Bool {
  match @item {
    :choice(variety) => basket.position_of(variety) is not none
    :plant(plant) => basket.garden.count_of(plant) > @twins
  }
}

// Why something can't come back. The first is a choice's, and the others a plant's.
pub type Hindrance =
  | refused(Variety, Refusal)
  | entered_again
  | too_large(needed: Area)
  | would_cost(List<Variety>)

// Whether `whole` is `rest` with the item in its place, and differs in nothing else but sowing
// days. A plant can't be doubled, so `rest` has no more like it than the removal left.
pub spec fn Removal.separates(self, whole: Basket, rest: Basket) -> Bool {
  (garden, plants) = (rest.garden, rest.garden.growing)
  whole.garden.season == garden.season and whole.garden.space == garden.space and match @item {
    :choice(variety) => @place <= rest.plantings.size
      and whole.chosen() == inserted(rest.chosen(), @place, variety)
      and whole.garden.growing == plants
    :plant(plant) => @place <= plants.size
      and plants.count(other => other == plant) <= @twins
      and whole.garden.growing == inserted(plants, @place, plant)
      and whole.chosen() == rest.chosen()
  }
}

// Returns the basket with the item in its old place, or fails with a Hindrance.
pub fn Removal.undone_in(self, basket: Basket) -> Basket {
  claim if succeeds { @separates(result, basket) }

  // It's refused only if no basket could hold it along with all the rest, on any sowing days.
  claim if fails {
    every whole: Basket { not @separates(whole, basket) }
  }

  match @item {
    :choice(variety) => {
      prove every whole: Basket {
        if @separates(whole, basket) { basket.refusal(variety) is none }
      } by {
        if @separates(whole, basket) {
          basket_suits_its_garden(whole)
          no_wish_is_refused(basket, whole.chosen(), variety)
        }
      }

      var restored = copy basket
      restored.insert(@place, variety) catch refusal { fail Hindrance.refused(variety, refusal) }
      restored
    }
    :plant(plant) => {
      if @is_back_in(basket) { fail Hindrance.entered_again }

      var garden = copy basket.garden
      garden.growing.insert(@place, plant)
      if garden.is_overfilled() { fail Hindrance.too_large(garden.space_taken()) }
      move = Move.new(basket, garden)
      if not move.dropped.is_empty() { fail Hindrance.would_cost(move.dropped) }
      move.basket
    }
  }
}

// Keeps its place when the basket moves to another garden, which may leave out choices that were
// ahead of it. Growing plants all come along.
pub fn Removal.follow_move(edit self, from: Basket, to: Basket) {
  if @item is :choice(_) {
    @place = from.plantings[..@place].count(each => to.position_of(each.variety) is not none)
  }
}
