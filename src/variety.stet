// What the library knows about a variety, and which varieties can cross.
import ./species { Species }

// In square feet.
pub type Area = Decimal(2)

// These two bounds are far beyond any garden, and keep the product of the two from overflowing.
pub type PlantArea = Area where 0 < it <= 1_000_000
pub type PlantCount = Int where 1 <= it <= 1_000_000

pub type Days = Int where 1 <= it <= 365

// Days after the last spring frost, or before it if negative.
pub type FrostOffset = Int where -365 <= it <= 365

pub table Pollination | word: Str {
  selfing             | "self"
  insect              | "insect"
  wind                | "wind"
}

pub type Life =
  | annual
  // It has to grow for this long before winter, and it flowers the year after.
  | biennial(first_year_days: Days)

// An annual's days to flower and to seed are counted from sowing. A biennial's are counted from the
// last frost of its second spring.
pub data Variety {
  crop: Text,
  species: Species,
  name: Text,
  pollination: Pollination,
  life: Life,
  sow_from: FrostOffset,
  days_to_flower: Days,
  flowering_days: Days,
  days_to_seed: Days,
  min_plants: PlantCount,
  area_per_plant: PlantArea,
}

// As in "Fordhook Giant (Chard)".
pub fn Variety.title(self) -> Text { "{@name} ({@crop})" }

// The space that the minimum plant count takes up.
pub fn Variety.area(self) -> Area {
  claim result == @area_per_plant * @min_plants and result > 0

  @area_per_plant * @min_plants
}

// Whether the two would cross if they flowered together. Pollen from a plant that pollinates itself
// can still reach one that doesn't, so they're only safe if both do.
pub fn can_cross(a: Variety, b: Variety) -> Bool {
  a.species == b.species and not (a.pollination is :selfing and b.pollination is :selfing)
}

// As in "12.5 sq ft".
pub fn square_feet(area: Area) -> Text {
  "{area.text().without_trailing_zeros().with_commas()} sq ft"
}
