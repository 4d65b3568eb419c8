// Why a garden that suits some varieties also suits any part of them, in any order.
part of basket

proof fn fewer_need_less_space(fewer: [Variety], all: [Variety]) {
  require has_no_repeats(fewer), every each in fewer { all.has(each) }
  claim space_needed(fewer) <= space_needed(all)
  decreases fewer.size

  if fewer.last() is some(last) and all.find(last) is some(at) {
    rest = fewer[..fewer.size - 1]
    fewer_need_less_space(rest, all.without(at))
  }
}

pub proof fn fewer_suit_too(garden: Garden, fewer: [Variety], all: [Variety]) {
  require has_no_repeats(fewer), every each in fewer { all.has(each) }
  claim if garden.suits(all) { garden.suits(fewer) }

  fewer_need_less_space(fewer, all)
  prove every sowings: Sowings {
    if saves_all(all, garden, sowings.days) { can_save_all(fewer, garden) }
  } by {
    places = fewer.map(each => all.find(each) else 0)
    shows_all_can_be_saved(fewer, garden, places.map(place => sowings.days.get(place) else 0))
  }
}

// Any basket shows that its garden suits its choices.
pub proof fn basket_suits_its_garden(basket: Basket) {
  claim basket.garden.suits(basket.chosen())

  days = basket.plantings.map(each => each.sowing.first)
  shows_all_can_be_saved(basket.chosen(), basket.garden, days)
}
