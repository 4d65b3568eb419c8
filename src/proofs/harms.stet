// The harms that a basket's claims are there to prevent, in the gardener's own terms.
part of basket

// On whichever of their days two varieties are sown, there's no day on which pollen can pass
// between them.
pub proof fn no_seed_is_crossed(
  basket: Basket,
  i: Size,
  j: Size,
  sown_i: Int,
  sown_j: Int,
  day: Int,
) {
  require i < basket.plantings.size, j < basket.plantings.size, i != j
  require basket.plantings[i].sowing.has(sown_i), basket.plantings[j].sowing.has(sown_j)
  claim not (can_cross(basket.plantings[i].variety, basket.plantings[j].variety)
    and is_in_flower(basket.plantings[i].variety, basket.garden.season, sown_i, day)
    and is_in_flower(basket.plantings[j].variety, basket.garden.season, sown_j, day))
}

// Nor is there one between a choice and a growing plant, even if the weather moves either by a
// week.
pub proof fn no_growing_plant_is_crossed(
  basket: Basket,
  choice: Planting,
  plant: Plant,
  sown: Int,
  day: Int,
  plant_day: Int,
) {
  require basket.plantings.has(choice), basket.garden.growing.has(plant)
  require choice.sowing.has(sown), -7 <= day - plant_day <= 7
  claim not (can_cross(choice.variety, plant.variety)
    and is_in_flower(choice.variety, basket.garden.season, sown, day)
    and plant.flowers_on(basket.garden.season, plant_day))
}

// An annual that's sown too early may really flower at any time between the frosts, so nothing that
// can cross with it flowers within a week of those days.
pub proof fn no_early_annual_is_crossed(
  basket: Basket,
  choice: Planting,
  plant: Plant,
  sown: Int,
  day: Int,
) {
  spec season = basket.garden.season

  require basket.plantings.has(choice), basket.garden.growing.has(plant)
  require plant.is_sown_too_early(season), can_cross(choice.variety, plant.variety)
  require choice.sowing.has(sown), season.this_year.last - 7 <= day <= season.this_year.first + 7

  claim not is_in_flower(choice.variety, season, sown, day)
}

// Nor does frost catch the seed, whichever of its days a variety is sown on.
pub proof fn no_seed_is_frosted(basket: Basket, i: Size, sown: Int) {
  require i < basket.plantings.size, basket.plantings[i].sowing.has(sown)
  claim is_workable(basket.plantings[i].variety, basket.garden.season, sown)
}

// If she could save a whole wish list, she's refused none of it, whatever order she chooses in.
pub proof fn no_wish_is_refused(basket: Basket, wishes: [Variety], next: Variety) {
  require basket.garden.suits(wishes), every each in basket.chosen() { wishes.has(each) }
  require wishes.has(next), not basket.chosen().has(next)
  claim basket.refusal(next) is none

  fewer_suit_too(basket.garden, basket.chosen() + [next], wishes)
}
