// The gardener's season and bed, and the plants that are already growing.
part specs/garden

import ./calendar { Season }
import ./growing { Plant, Verdict }
import ./planting { is_workable }
import ./variety { Area, Variety }

pub type BedSpace = Area where it > 0

// What's growing, here or next door, is in the order that it was entered.
pub data Garden { season: Season, space: BedSpace, growing: List<Plant> = [] }

pub fn Garden.with_plant(self, plant: Plant) -> Garden {
  Garden { ..self, growing: @growing + [plant] }
}

// How many growing plants are of this one's variety, and have the same answers.
pub fn Garden.count_of(self, plant: Plant) -> Size { @growing.count(other => other == plant) }

// What her own growing plants take, which may be more than she has.
pub fn Garden.space_taken(self) -> Area {
  claim result.units == space_of_mine(@growing)

  @growing.sum(plant => plant.area())
}

// Whether her own growing plants need more than the bed has, even with nothing chosen.
pub fn Garden.is_overfilled(self) -> Bool {
  claim result == not @has_room_for([])

  @space_taken() > @space
}

// Returns the growing plants that this season would move to another year.
pub fn Garden.shifted_by(self, season: Season) -> List<Plant> {
  @growing.filter(plant => plant.changes_year(@season, season))
}

pub fn Garden.verdict_on(self, index: Size) -> Verdict {
  require index < @growing.size

  growing.verdict_on(@growing, index, @season)
}

pub fn Garden.at_risk_count(self) -> Int {
  var count = 0
  for index in 0..@growing.size {
    if growing.is_at_risk(@growing, index, @season) { count += 1 }
  }

  count
}
