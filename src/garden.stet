// The gardener's season and bed, and the plants that are already growing.
part specs/garden

import ./calendar { Season }
import ./growing { Plant }
import ./planting { is_workable }
import ./variety { Area, Variety }

pub type BedSpace = Area where it > 0

// What's growing, here or next door, is in the order that it was entered.
pub data Garden { season: Season, space: BedSpace, growing: List<Plant> = [] }

pub fn Garden.with_plant(self, plant: Plant) -> Garden {
  Garden { ..self, growing: @growing + [plant] }
}

// How many growing plants are of this one's variety, and have the same answers.
pub fn Garden.count_of(self, plant: Plant) -> Size { @growing.count(other => other == plant) }

// What her own growing plants take, which may be more than she has.
pub fn Garden.space_taken(self) -> Area {
  claim result.units == space_of_mine(@growing)

  @growing.sum(plant => plant.area())
}

// Whether her own growing plants need more than the bed has, even with nothing chosen.
pub fn Garden.is_overfilled(self) -> Bool {
  claim result == not @has_room_for([])

  @space_taken() > @space
}

// Returns the growing plants that this season would move to another year.
pub fn Garden.shifted_by(self, season: Season) -> List<Plant> {
  @growing.filter(plant => plant.changes_year(@season, season))
}

// Whether this growing plant is hers, and will cross or can't be counted on to ripen.
pub fn Garden.loses_seed_of(self, index: Size) -> Bool {
  require index < @growing.size

  plant = @growing[index]
  plant.owner is :mine
    and (plant.ripe_by(@season) is none or growing.is_crossed(@growing, index, @season))
}
