// Reads the library's file, which is CSV with a row for each variety.
import csv
import unicode
import ./slips { Slip, Spellings, are_one_slip_apart }
import ./species { Flaw, Species }
import ./variety { Days, FrostOffset, PlantArea, PlantCount, Pollination, Variety }

type Name = Text
  where not it.is_blank(), "can't be blank",
    not it.chars.any(char => char.is_unsafe_to_print()), "can't hold a control character"

data Row {
  crop: Name,
  species: Text,
  variety: Name,
  pollination: Text,
  first_year_days: Days?,
  sow_from: FrostOffset,
  days_to_flower: Days,
  flowering_days: Days,
  days_to_seed: Days,
  min_plants: PlantCount,
  sq_ft_per_plant: PlantArea,
}

Row is csv.Csv

// What's wrong with one row.
pub type Mistake = species(Flaw) | pollination | early_seed | repeated

fn Mistake.message(self) -> LogLine {
  match self {
    :species(flaw) => flaw.message()
    :pollination => "the pollination must be self, insect or wind"
    :early_seed => "days_to_seed must be more than days_to_flower"
    :repeated => "this variety is already in the file"
  }
}

pub type CatalogError = in_row(line: Size, mistake: Mistake) | misspelled(Slip) | no_varieties

pub CatalogError is Shown {
  fn text(self) -> LogLine {
    match self {
      :in_row(line, mistake) => "line {line}: {mistake.message()}"
      :misspelled(Slip { earlier, later }) => "{earlier.species.name} on line {earlier.line} and {later.species.name} on line {later.line} are one slip apart, so one of them may be misspelled"
      :no_varieties => "it lists no varieties"
    }
  }
}

// One bad row refuses the whole file, so that a variety can't go missing unnoticed.
pub fn parse(text: Str) -> List<Variety> {
  claim if succeeds {
    every a in result, b in result { not are_one_slip_apart(a.species, b.species) }
  }

  var reader = csv.named_reader(text, ',')
  reader.rename_columns(name => name.trim().lower_ascii())

  var varieties = List<Variety>(), seen = Set<(Text, Text, Text)>(), spellings = Spellings.new()
  while reader.next() {
    invariant every variety in varieties { spellings.has(variety.species) }

    // A spreadsheet writes an empty row as a line of commas.
    if reader.row.all(cell => cell.is_blank()) { continue }

    row = reader.decode<Row>(csv.RecordOptions { trim_cells: true })
    variety = row.to_variety() catch mistake { fail CatalogError.in_row(reader.line, mistake) }
    spellings.add(variety.species, reader.line) catch slip { fail CatalogError.misspelled(slip) }
    key = (unicode.name_key(variety.crop), variety.species.name, unicode.name_key(variety.name))
    if not seen.add(key) { fail CatalogError.in_row(reader.line, :repeated) }
    varieties.push(variety)
  }

  if varieties.is_empty() { fail CatalogError.no_varieties }
  varieties
}

fn Row.to_variety(self) -> Variety {
  species = Species.parse(@species) catch flaw { fail Mistake.species(flaw) }
  pollination = Pollination.all.first_where(habit => habit.word == @pollination.lower_ascii())
    else fail Mistake.pollination
  if @days_to_seed <= @days_to_flower { fail Mistake.early_seed }

  Variety {
    crop: @crop,
    species,
    name: @variety,
    pollination,
    life: if @first_year_days is some(days) { :biennial(days) } else { :annual },
    sow_from: @sow_from,
    days_to_flower: @days_to_flower,
    flowering_days: @flowering_days,
    days_to_seed: @days_to_seed,
    min_plants: @min_plants,
    area_per_plant: @sq_ft_per_plant,
  }
}
