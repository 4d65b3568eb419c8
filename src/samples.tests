// Values that the other tests share.
import ./basket { Basket }
import ./calendar { Frosts, MonthDay, Season }
import ./catalog
import ./garden { BedSpace, Garden }
import ./growing { Owner, Plant }
import ./species { Species }
import ./variety { Pollination, Variety }

pub const sample: [u8] = embed "../catalog.csv"

// The sample's only turnip, which is a biennial of the same species as its rapini.
pub const turnip = "Purple Top White Globe"

pub fn sample_varieties() -> List<Variety> {
  catalog.parse(sample.utf8_lossy()) catch e { panic("the sample is valid: {e}") }
}

fn species_named(name: Str) -> Species {
  Species.parse(name) catch _ { panic("that's a species") }
}

// It takes up 10 square feet, flowers for 20 days from day 50, and is ripe on day 100.
pub fn annual(
  name: Str,
  species_name: Str = "Zea mays",
  pollination: Pollination = :wind,
) -> Variety {
  Variety {
    crop: "Corn",
    species: species_named(species_name),
    name,
    pollination,
    life: :annual,
    sow_from: 0,
    days_to_flower: 50,
    flowering_days: 20,
    days_to_seed: 100,
    min_plants: 5,
    area_per_plant: 2,
  }
}

pub fn biennial(crop: Str, name: Str) -> Variety {
  Variety { ..annual(name, "Beta vulgaris"), crop, life: :biennial(60) }
}

// Corns that pollinate themselves, so that any number go together. The first is Heirloom 100.
pub fn heirlooms(count: Size) -> List<Variety> {
  List.filled_by(count, n => annual("Heirloom {n + 100}", pollination: :selfing))
}

// Both years' frosts end on their day 0, and begin again after this many days.
pub fn season_of(frost_free_days: Int) -> Season {
  Season {
    start: -365,
    this_year: Frosts { last: 0, first: frost_free_days },
    next_year: Frosts { last: 365, first: 365 + frost_free_days },
  }
}

// The last frost is on January 1.
pub fn basket_of(
  varieties: [Variety],
  frost_free_days: Int,
  space: BedSpace = 100,
  growing: [Plant] = [],
) -> Basket {
  var basket = Basket.new(Garden { season: season_of(frost_free_days), space, growing })
  for variety in varieties { basket.add(variety) }
  basket
}

pub fn varieties_in(basket: Basket) -> List<Variety> { basket.plantings.map(each => each.variety) }

pub const january_7_2027 = 20_825

// May 1 to October 15, 2027.
pub fn may_to_october() -> Season {
  Season.new(MonthDay { month: 5, day: 1 }, MonthDay { month: 10, day: 15 }, january_7_2027)
}

pub fn plant(variety: Variety, answer: Str, owner: Owner = :mine) -> Plant {
  Plant.read(variety, owner, answer) catch mistake { panic("that's an answer: {mistake}") }
}

// The paragraphs of a printed plan: its heading, and one for each choice and growing plant.
pub fn entries_of(page: Str) -> List<Text> { page.split_text("\n\n").map(entry => Text(entry)) }
