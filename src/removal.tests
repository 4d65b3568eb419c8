import ./garden { Garden }
import ./move { Move }
import ./samples { annual, basket_of, biennial, plant, season_of, varieties_in }

const bantam = annual("Bantam")
const evergreen = annual("Evergreen")
const beet = biennial("Beet", "Chioggia")
const dill = annual("Bouquet", "Anethum graveolens")

test "a choice comes back in its place, with the dates that it would have had" {
  removal = Removal { item: :choice(bantam), place: 1 }
  expect removal.undone_in(basket_of([beet, evergreen], 200))
    == basket_of([beet, bantam, evergreen], 200)
}

test "a choice is refused as it would be from the catalog" {
  removal = Removal { item: :choice(bantam), place: 0 }
  expect removal.undone_in(basket_of([bantam], 200)) fails Hindrance.refused(
    bantam, :already_chosen,
  )
  expect removal.undone_in(basket_of([], 100)) fails Hindrance.refused(bantam, :too_slow)
  expect removal.undone_in(basket_of([evergreen], 127)) fails Hindrance.refused(bantam, :clash)
  expect removal.undone_in(basket_of([beet], 200, space: 19.99)) fails Hindrance.refused(
    bantam, :no_room,
  )
}

test "a plant comes back in its place, and the choices are dated around it" {
  (first, second) = (plant(evergreen, "Jan 1"), plant(beet, "wintered"))
  garden = Garden { season: season_of(200), space: 30, growing: [second] }
  basket = Move.new(basket_of([bantam], 200), garden).basket
  restored = Removal { item: :plant(first), place: 0 }.undone_in(basket)
  expect restored.garden.growing == [first, second]
  expect basket.plantings[0].sowing.first == 0 and restored.plantings[0].sowing.first == 27
}

test "a plant stays out if it would overfill the bed or cost a choice" {
  removal = Removal { item: :plant(plant(evergreen, "Jan 1")), place: 0 }
  expect removal.undone_in(basket_of([], 200, space: 9.99)) fails Hindrance.too_large(10)
  expect removal.undone_in(basket_of([bantam, dill], 127)) fails Hindrance.would_cost([bantam])
  expect removal.undone_in(basket_of([beet, dill], 200, space: 29)) fails Hindrance.would_cost([
    dill,
  ])
}

test "a choice's place moves up only for those ahead of it that a new garden leaves out" {
  (place, later_place) = each((0, 0), (1, 1), (2, 1), (3, 2))
  from = basket_of([bantam, evergreen, dill], 200)
  to = Move.new(from, Garden { season: season_of(110), space: 100 }).basket
  var removal = Removal { item: :choice(beet), place }
  removal.follow_move(from, to)
  expect varieties_in(to) == [bantam, dill] and removal.place == later_place
}
