import random
import ./calendar { MonthDay, date_of, short_date }
import ./growing { Owner }
import ./samples { annual, basket_of, biennial, plant, season_of, varieties_in }
import ./variety { Pollination }

const bantam = annual("Bantam")
const evergreen = annual("Evergreen")
const beet = biennial("Beet", "Chioggia")
const chard = biennial("Chard", "Lucullus")

fn sowings(basket: Basket) -> List<(Int, Int)> {
  basket.plantings.map(each => (each.sowing.first, each.sowing.last))
}

test "a variety gets two weeks to be sown in, or as long as the frost allows" {
  expect sowings(basket_of([bantam], 200)) == [(0, 13)]
  expect sowings(basket_of([bantam], 105)) == [(0, 4)]
  expect basket_of([], 100).refusal(bantam) == :too_slow
}

test "chard clashes with beets, however long the season is" {
  var basket = basket_of([beet], 300)
  expect basket.add(chard) fails Refusal.clash
  expect varieties_in(basket) == [beet]
}

test "a biennial doesn't clash with an annual that flowered the year before" {
  expect basket_of([beet], 101).refusal(annual("Annual", "Beta vulgaris")) is none
}

test "two of a species are sown so that a clear week separates their flowers" {
  expect basket_of([bantam], 127).refusal(evergreen) == :clash
  expect sowings(basket_of([bantam, evergreen], 128)) == [(0, 0), (27, 27)]
  expect sowings(basket_of([bantam, evergreen], 132)) == [(0, 2), (29, 31)]
  expect sowings(basket_of([bantam, evergreen], 140)) == [(0, 6), (33, 39)]
  expect sowings(basket_of([bantam, evergreen], 200)) == [(0, 13), (40, 53)]
}

test "an earlier choice moves to make way for a later one" {
  slow = Variety { ..annual("Slow"), days_to_seed: 127 }
  expect sowings(basket_of([bantam, slow], 128)) == [(27, 27), (0, 0)]
}

test "two varieties that pollinate themselves are sown together" {
  beans = ["Provider", "Contender"].map(name => annual(name, "Phaseolus vulgaris", :selfing))
  expect sowings(basket_of(beans, 101)) == [(0, 0), (0, 0)]
  expect basket_of(beans, 101).refusal(annual("Open", "Phaseolus vulgaris", :insect)) == :clash
}

test "a self-pollinator isn't sown late, if it can flower before its rival" {
  early = Variety { ..annual("Early", pollination: :selfing), days_to_flower: 30 }
  open = Variety { ..annual("Open"), days_to_flower: 90 }
  basket = basket_of([early, annual("Middling", pollination: :selfing), open], 200)
  expect sowings(basket) == [(0, 13), (0, 13), (0, 13)]
}

test "a rival is one that could cross, and could flower at the same time" {
  basket = basket_of([bantam, beet, annual("Annual", "Beta vulgaris")], 200)
  expect basket.rivals(chard) == [beet] and basket.rivals(evergreen) == [bantam]
  expect basket.rivals(bantam).is_empty()
}

test "the bed can be filled exactly, and no further" {
  expect basket_of([bantam], 200, space: 20).refusal(beet) is none
  expect basket_of([bantam], 200, space: 19.99).refusal(beet) == :no_room
}

test "a variety can't be chosen twice" {
  expect basket_of([bantam], 300).refusal(bantam) == :already_chosen
}

test "removing a variety frees its days and its space" {
  var basket = basket_of([bantam, evergreen], 128)
  basket.remove(0)
  expect varieties_in(basket) == [evergreen] and sowings(basket) == [(0, 13)]
  expect basket.space_left() == 90
}

test "a variety that's inserted is dated as if it had been chosen in that order" {
  var basket = basket_of([evergreen, beet], 200)
  basket.insert(0, bantam)
  expect basket == basket_of([bantam, evergreen, beet], 200)
  expect sowings(basket)[..2] == [(0, 13), (40, 53)]
  expect basket.insert(1, chard) fails Refusal.clash
}

test "a choice is dated around a growing plant, even one of its own name" {
  growing = [plant(each(bantam, evergreen), "Jan 1", each(Owner.all))]
  expect basket_of([], 127, growing: growing).refusal(bantam) == :clash
  expect sowings(basket_of([bantam], 128, growing: growing)) == [(27, 27)]
  expect sowings(basket_of([bantam], 200, growing: growing)) == [(27, 40)]
  expect basket_of([], 200, growing: growing).growing_rivals(bantam) == growing
}

test "a choice fits between growing plants that cross with each other" {
  growing = ["Jan 1", "Jan 1", "Jan 5", "Mar 2", "Mar 10"].map(date => plant(evergreen, date))
  expect sowings(basket_of([bantam], 200, growing: growing)) == [(31, 33)]
}

test "a wintered biennial is no rival to one that flowers next year" {
  basket = basket_of([chard], 200, growing: [plant(beet, "wintered")])
  expect sowings(basket) == [(0, 13)] and basket.growing_rivals(chard).is_empty()
  expect basket_of([], 200, growing: [plant(beet, "Jan 1")]).refusal(chard) == :clash
}

test "only her own growing plants take space" {
  growing = [plant(beet, "wintered"), plant(beet, "wintered", :next_door)]
  expect basket_of([bantam], 200, growing: growing).space_left() == 80
}

test "removing a growing plant frees its days and its space" {
  var basket = basket_of([bantam], 200, growing: [plant(evergreen, "Jan 1")])
  basket.remove_plant(0)
  expect sowings(basket) == [(0, 13)] and basket.space_left() == 90
}

// The model, which is written from the rules in README.md and NOTES.md, and tries every sowing day
// for everything.

data Sown { variety: Variety, day: Int }

fn Sown.ripens(self, season: Season) -> Bool {
  if @day < season.start or @day - season.this_year.last < @variety.sow_from { return false }
  days_left = season.this_year.first - @day
  :biennial(first_year_days) = @variety.life else return @variety.days_to_seed < days_left
  first_year_days < days_left
    and @variety.days_to_seed < season.next_year.first - season.next_year.last
}

fn Sown.flower_days(self, season: Season) -> List<Int> {
  origin = if @variety.life is :annual { @day } else { season.next_year.last }
  List.filled_by(@variety.flowering_days, n => origin + @variety.days_to_flower + n)
}

// A choice or a growing plant, and each day on which it's in flower.
data Bloom { variety: Variety, days: List<Int> }

fn Sown.bloom(self, season: Season) -> Bloom {
  Bloom { variety: @variety, days: @flower_days(season) }
}

fn bloom_of(growing: Plant, season: Season) -> Bloom {
  variety = growing.variety
  frosts = season.this_year
  days = match growing.sown {
    :on(date) => {
      var day = frosts.first - 1
      while date_of(day).month != date.month or date_of(day).day != date.day { day -= 1 }
      var usual = Sown { variety, day }.flower_days(season)
      is_too_early =
        variety.life is :annual and day < frosts.last + variety.sow_from and usual[0] < frosts.last
      while is_too_early and not usual.has(frosts.first) { usual.push(usual[0] + usual.size) }
      usual
    }
    :wintered =>
      List.filled_by(variety.flowering_days, n => frosts.last + variety.days_to_flower + n)
    :unknown => {
      earliest = frosts.last + variety.sow_from + variety.days_to_flower
      List.filled_by(max(frosts.first + 1 - earliest, 0), n => earliest + n)
    }
  }

  Bloom { variety, days }
}

fn Bloom.crosses(self, other: Bloom) -> Bool {
  if @variety.species != other.variety.species { return false }
  if [@variety.pollination, other.variety.pollination].all(habit => habit is :selfing) {
    return false
  }

  @days.any(day => other.days.any(other_day => (day - other_day).abs() <= 7))
}

fn can_sow_all(varieties: [Variety], season: Season, blooms: [Bloom]) -> Bool {
  variety = varieties.first() else return true
  for day in season.start..season.this_year.first {
    next = Sown { variety, day }
    if not next.ripens(season) { continue }
    bloom = next.bloom(season)
    if blooms.any(other => bloom.crosses(other)) { continue }
    if can_sow_all(varieties[1..], season, blooms + [bloom]) { return true }
  }

  false
}

fn model_refusal(chosen: [Variety], variety: Variety, garden: Garden) -> Refusal? {
  if not can_sow_all([variety], garden.season, []) { return :too_slow }
  if chosen.has(variety) { return :already_chosen }

  together = chosen + [variety]
  relatives = together.filter(each => each.species == variety.species)
  blooms = garden.growing.map(each => bloom_of(each, garden.season))
  if not can_sow_all(relatives, garden.season, blooms) { return :clash }

  in_bed = together + garden.growing.filter(each => each.owner is :mine).map(each => each.variety)
  if in_bed.sum(each => each.area_per_plant * each.min_plants) > garden.space { return :no_room }
  none
}

// The days are few, so that the model is quick, and so that windows often just touch.
fn random_variety(edit rng: random.Rng, name: Str) -> Variety {
  days_to_flower = 1 + rng.below(20)
  Variety {
    ..annual(name, if rng.below(4) == 0 { "Beta vulgaris" } else { "Zea mays" }),
    pollination: Pollination.all[rng.below(3)],
    life: if rng.below(4) == 0 { :biennial(1 + rng.below(30)) } else { :annual },
    sow_from: rng.below(15) - 7,
    days_to_flower,
    flowering_days: 1 + rng.below(4),
    days_to_seed: days_to_flower + 1 + rng.below(15),
    min_plants: 1 + rng.below(5),
  }
}

fn random_plant(edit rng: random.Rng, variety: Variety) -> Plant {
  owner = Owner.all[rng.below(2)]
  if rng.below(3) == 0 {
    if variety.life is not :annual { return plant(variety, "wintered", owner) }
    if owner is :next_door { return plant(variety, "", owner) }
  }

  plant(variety, short_date(rng.below(50) - 20), owner)
}

test "the basket agrees with the model, whatever is added and removed" (seed: u64) {
  check_against_model(seed, plant_count: 0)
}

test "the basket agrees with the model beside growing plants" (seed: u64) {
  check_against_model(seed, plant_count: each(1, 2, 4))
}

fn check_against_model(seed: u64, plant_count: Size) {
  var rng = random.new(seed), chosen = List<Variety>()
  season = Season { ..season_of(20 + rng.below(12)), start: rng.below(15) - 10 }
  varieties = List.filled_by(8, n => random_variety(edit rng, "{n}"))
  plants = List.filled_by(plant_count, n => random_plant(edit rng, varieties[n]))
  var basket =
    Basket.new(Garden { season, space: if plant_count < 4 { 30 } else { 45 }, growing: plants })

  for _ in 0..20 {
    if rng.below(5) == 0 and not chosen.is_empty() {
      index = rng.below(chosen.size)
      basket.remove(index)
      chosen.remove(index)
    } else if not basket.garden.growing.is_empty() and rng.below(15) == 0 {
      basket.remove_plant(rng.below(basket.garden.growing.size))
    } else {
      variety = varieties[rng.below(varieties.size)]
      refusal = model_refusal(chosen, variety, basket.garden)
      expect basket.refusal(variety) == refusal
      if refusal == :clash {
        expect basket.rivals(variety).size + basket.growing_rivals(variety).size > 0
      }

      if refusal is none {
        basket.add(variety)
        chosen.push(variety)
      }
    }

    expect varieties_in(basket) == chosen
  }

  // Growing plants are warned of exactly when the model has them cross.
  left = basket.garden.growing
  var blooms = left.map(each => bloom_of(each, season))
  for index, bloom in blooms {
    expect growing.crossing(left, index, season).size
      == blooms.count(other => bloom.crosses(other)) - if bloom.crosses(bloom) { 1 } else { 0 }
  }

  // The gardener may sow each variety on any of its days.
  for each in basket.plantings {
    next = Sown {
      variety: each.variety,
      day: if rng.below(2) == 0 { each.sowing.first } else { each.sowing.last },
    }

    expect next.ripens(season) and not blooms.any(other => next.bloom(season).crosses(other))
    blooms.push(next.bloom(season))
  }
}
