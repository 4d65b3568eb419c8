// Why a garden that suits some varieties also suits any part of them, in any order.
part of basket

proof fn fewer_need_less_space(fewer: [Variety], all: [Variety]) {
  require has_no_repeats(fewer), every each in fewer { all.has(each) }
  claim space_needed(fewer) <= space_needed(all)
  decreases fewer.size

  if fewer.last() is some(last) and all.find(last) is some(at) {
    rest = fewer[..fewer.size - 1]
    prove every each in rest { each != last and all.without(at).has(each) }
    fewer_need_less_space(rest, all.without(at))
    sum_without(all, at, each => each.area_per_plant.units * each.min_plants)
  }
}

proof fn fewer_suit_too(garden: Garden, fewer: [Variety], all: [Variety]) {
  require has_no_repeats(fewer), every each in fewer { all.has(each) }
  claim if garden.suits(all) { garden.suits(fewer) }

  fewer_need_less_space(fewer, all)
  prove every sowings: Sowings {
    if saves_all(all, garden.season, sowings.days) { can_save_all(fewer, garden.season) }
  } by {
    places = fewer.map(each => all.find(each) else 0)
    prove every i, place in places { place < all.size and all[place] == fewer[i] }
    shows_all_can_be_saved(
      fewer,
      garden.season,
      places.map(place => sowings.days.get(place) else 0),
    )
  }
}
