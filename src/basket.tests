import random
import ./samples { annual, basket_of, biennial, season_of }
import ./variety { Pollination }

const bantam = annual("Bantam")
const evergreen = annual("Evergreen")
const beet = biennial("Beet", "Chioggia")
const chard = biennial("Chard", "Lucullus")

fn sowings(basket: Basket) -> List<(Int, Int)> {
  basket.plantings.map(each => (each.sowing.first, each.sowing.last))
}

test "a variety gets two weeks to be sown in, or as long as the frost allows" {
  expect sowings(basket_of([bantam], 200)) == [(0, 13)]
  expect sowings(basket_of([bantam], 105)) == [(0, 4)]
  expect basket_of([], 100).refusal(bantam) == :too_slow
}

test "chard clashes with beets, however long the season is" {
  var basket = basket_of([beet], 300)
  expect basket.add(chard) fails Refusal.clash
  expect basket.varieties() == [beet]
}

test "a biennial doesn't clash with an annual that flowered the year before" {
  expect basket_of([beet], 101).refusal(annual("Annual", "Beta vulgaris")) is none
}

test "two of a species are sown so that a clear week separates their flowers" {
  expect basket_of([bantam], 127).refusal(evergreen) == :clash
  expect sowings(basket_of([bantam, evergreen], 128)) == [(0, 0), (27, 27)]
  expect sowings(basket_of([bantam, evergreen], 132)) == [(0, 2), (29, 31)]
  expect sowings(basket_of([bantam, evergreen], 140)) == [(0, 6), (33, 39)]
  expect sowings(basket_of([bantam, evergreen], 200)) == [(0, 13), (40, 53)]
}

test "an earlier choice moves to make way for a later one" {
  slow = Variety { ..annual("Slow"), days_to_seed: 127 }
  expect sowings(basket_of([bantam, slow], 128)) == [(27, 27), (0, 0)]
}

test "two that pollinate themselves are sown together" {
  beans = ["Provider", "Contender"].map(name => annual(name, "Phaseolus vulgaris", :selfing))
  expect sowings(basket_of(beans, 101)) == [(0, 0), (0, 0)]
  expect basket_of(beans, 101).refusal(annual("Open", "Phaseolus vulgaris", :insect)) == :clash
}

test "one that pollinates itself isn't sown late, if it can flower before the one that doesn't" {
  early = Variety { ..annual("Early", pollination: :selfing), days_to_flower: 30 }
  open = Variety { ..annual("Open"), days_to_flower: 90 }
  basket = basket_of([early, annual("Middling", pollination: :selfing), open], 200)
  expect sowings(basket) == [(0, 13), (0, 13), (0, 13)]
}

test "a rival is one that could cross, and could flower at the same time" {
  basket = basket_of([bantam, beet, annual("Annual", "Beta vulgaris")], 200)
  expect basket.rivals(chard) == [beet] and basket.rivals(evergreen) == [bantam]
  expect basket.rivals(bantam).is_empty()
}

test "the bed can be filled exactly, and no further" {
  expect basket_of([bantam], 200, space: 20).refusal(beet) is none
  expect basket_of([bantam], 200, space: 19.99).refusal(beet) == :no_room
}

test "a variety can't be chosen twice" {
  expect basket_of([bantam], 300).refusal(bantam) == :already_chosen
}

test "removing a variety frees its days and its space" {
  var basket = basket_of([bantam, evergreen], 128)
  basket.remove(0)
  expect basket.varieties() == [evergreen] and sowings(basket) == [(0, 13)]
  expect basket.space_left() == 90
}

test "in another garden, the earlier choices stay and the rest are named" {
  basket = basket_of([bantam, evergreen, beet], 200)
  longer = basket.moved_to(Garden { season: season_of(300), space: 30 })
  expect longer.basket.varieties() == [bantam, evergreen, beet] and longer.dropped.is_empty()

  shorter = basket.moved_to(Garden { season: season_of(110), space: 30 })
  expect shorter.basket.varieties() == [bantam, beet] and shorter.dropped == [evergreen]

  smaller = basket.moved_to(Garden { season: season_of(200), space: 19 })
  expect smaller.basket.varieties() == [bantam] and smaller.dropped == [evergreen, beet]
}

// The model, which is written from the rules in NOTES.md, and tries every sowing day for
// everything.

data Sown { variety: Variety, day: Int }

fn Sown.ripens(self, season: Season) -> Bool {
  if @day < season.start or @day - season.this_year.last < @variety.sow_from { return false }
  days_left = season.this_year.first - @day
  :biennial(first_year_days) = @variety.life else return @variety.days_to_seed < days_left
  first_year_days < days_left
    and @variety.days_to_seed < season.next_year.first - season.next_year.last
}

fn Sown.flower_days(self, season: Season) -> List<Int> {
  origin = if @variety.life is :annual { @day } else { season.next_year.last }
  List.filled_by(@variety.flowering_days, n => origin + @variety.days_to_flower + n)
}

fn Sown.crosses(self, other: Sown, season: Season) -> Bool {
  if @variety.species != other.variety.species { return false }
  if [@variety.pollination, other.variety.pollination].all(habit => habit is :selfing) {
    return false
  }

  other_days = other.flower_days(season)
  @flower_days(season).any(day => other_days.any(other_day => (day - other_day).abs() <= 7))
}

fn can_sow_all(varieties: [Variety], season: Season, sown: [Sown]) -> Bool {
  variety = varieties.first() else return true
  for day in season.start..season.this_year.first {
    next = Sown { variety, day }
    if not next.ripens(season) or sown.any(other => next.crosses(other, season)) { continue }
    if can_sow_all(varieties[1..], season, sown + [next]) { return true }
  }

  false
}

fn model_refusal(chosen: [Variety], variety: Variety, garden: Garden) -> Refusal? {
  if not can_sow_all([variety], garden.season, []) { return :too_slow }
  if chosen.has(variety) { return :already_chosen }

  together = chosen + [variety]
  if not can_sow_all(together.filter(each => each.species == variety.species), garden.season, []) {
    return :clash
  }

  if together.sum(each => each.area_per_plant * each.min_plants) > garden.space { return :no_room }
  none
}

// The days are few, so that the model is quick, and so that windows often just touch.
fn random_variety(edit rng: random.Rng, name: Str) -> Variety {
  days_to_flower = 1 + rng.below(20)
  Variety {
    ..annual(name, if rng.below(4) == 0 { "Beta vulgaris" } else { "Zea mays" }),
    pollination: Pollination.all[rng.below(3)],
    life: if rng.below(4) == 0 { :biennial(1 + rng.below(30)) } else { :annual },
    sow_from: rng.below(15) - 7,
    days_to_flower,
    flowering_days: 1 + rng.below(4),
    days_to_seed: days_to_flower + 1 + rng.below(15),
    min_plants: 1 + rng.below(5),
  }
}

test "the basket agrees with the model, whatever is added and removed" (seed: u64) {
  var rng = random.new(seed), chosen = List<Variety>()
  season = Season { ..season_of(20 + rng.below(12)), start: rng.below(15) - 10 }
  var basket = Basket.new(Garden { season, space: 30 })
  varieties = List.filled_by(8, n => random_variety(edit rng, "{n}"))

  for _ in 0..20 {
    if rng.below(5) == 0 and not chosen.is_empty() {
      index = rng.below(chosen.size)
      basket.remove(index)
      chosen.remove(index)
    } else {
      variety = varieties[rng.below(varieties.size)]
      refusal = model_refusal(chosen, variety, basket.garden)
      expect basket.refusal(variety) == refusal
      if refusal == :clash { expect not basket.rivals(variety).is_empty() }
      if refusal is none {
        basket.add(variety)
        chosen.push(variety)
      }
    }

    expect basket.varieties() == chosen
  }

  // The gardener may sow each variety on any of its days.
  var sown = List<Sown>()
  for each in basket.plantings {
    next = Sown {
      variety: each.variety,
      day: if rng.below(2) == 0 { each.sowing.first } else { each.sowing.last },
    }

    expect next.ripens(season) and not sown.any(other => next.crosses(other, season))
    sown.push(next)
  }
}
