import ./samples { annual, basket_of, biennial, season_of, varieties_in }

const bantam = annual("Bantam")
const evergreen = annual("Evergreen")
const beet = biennial("Beet", "Chioggia")

test "in another garden, the earlier choices stay and the rest are named" {
  basket = basket_of([bantam, evergreen, beet], 200)
  longer = Move.new(basket, Garden { season: season_of(300), space: 30 })
  expect varieties_in(longer.basket) == [bantam, evergreen, beet] and longer.dropped.is_empty()

  shorter = Move.new(basket, Garden { season: season_of(110), space: 30 })
  expect varieties_in(shorter.basket) == [bantam, beet] and shorter.dropped == [evergreen]

  smaller = Move.new(basket, Garden { season: season_of(200), space: 19 })
  expect varieties_in(smaller.basket) == [bantam] and smaller.dropped == [evergreen, beet]
}
