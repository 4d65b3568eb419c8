import ./samples { annual, basket_of, biennial }

const bantam = annual("Bantam")
const evergreen = annual("Evergreen")
const beet = biennial("Beet", "Chioggia")
const chard = biennial("Chard", "Lucullus")

fn sowings(basket: Basket) -> List<(Int, Int)> {
  basket.plantings.map(each => (each.sowing.first, each.sowing.last))
}

test "a variety gets two weeks to be sown in, or as long as the frost allows" {
  expect sowings(basket_of([bantam], 200)) == [(0, 13)]
  expect sowings(basket_of([bantam], 105)) == [(0, 4)]
  expect basket_of([], 100).refusal(bantam) == :too_slow
}

test "chard clashes with beets, however long the season is" {
  var basket = basket_of([beet], 300)
  expect basket.add(chard) fails Refusal.clash
  expect basket.varieties() == [beet]
}

test "a biennial doesn't clash with an annual that flowered the year before" {
  expect basket_of([beet], 101).refusal(annual("Annual", "Beta vulgaris")) is none
}

test "two of a species are sown so that a clear week separates their flowers" {
  expect basket_of([bantam], 127).refusal(evergreen) == :clash
  expect sowings(basket_of([bantam, evergreen], 128)) == [(0, 0), (27, 27)]
  expect sowings(basket_of([bantam, evergreen], 140)) == [(0, 6), (33, 39)]
  expect sowings(basket_of([bantam, evergreen], 200)) == [(0, 13), (40, 53)]
}

test "an earlier choice moves to make way for a later one" {
  slow = Variety { ..annual("Slow"), days_to_seed: 127 }
  expect sowings(basket_of([bantam, slow], 128)) == [(27, 27), (0, 0)]
}

test "two that pollinate themselves are sown together" {
  beans = ["Provider", "Contender"].map(name => annual(name, "Phaseolus vulgaris", :selfing))
  expect sowings(basket_of(beans, 101)) == [(0, 0), (0, 0)]
  expect basket_of(beans, 101).refusal(annual("Open", "Phaseolus vulgaris", :insect)) == :clash
}

test "the bed can be filled exactly, and no further" {
  expect basket_of([bantam], 200, space: 20).refusal(beet) is none
  expect basket_of([bantam], 200, space: 19.99).refusal(beet) == :no_room
}

test "a variety can't be chosen twice" {
  expect basket_of([bantam], 300).refusal(bantam) == :already_chosen
}

test "removing a variety frees its days and its space" {
  var basket = basket_of([bantam, evergreen], 128)
  basket.remove(0)
  expect basket.varieties() == [evergreen] and sowings(basket) == [(0, 13)]
  expect basket.space_left() == 90
}
