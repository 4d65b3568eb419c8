import random
import ./samples { annual, biennial, sample, sample_varieties }
import ./variety { can_cross }

const header = "crop,species,variety,pollination,first_year_days,sow_from,days_to_flower,"
  + "flowering_days,days_to_seed,min_plants,sq_ft_per_plant\n"

const bantam = "Corn,Zea mays,Bantam,wind,,0,50,20,100,5,2\n"

fn complaint(text: Str) -> Text {
  _ = parse(text) catch e { return "{e}" }
  "none"
}

test "annuals and biennials are read" {
  expect parse(header + bantam + "Chard,Beta vulgaris cicla,Lucullus,wind,60,0,50,20,100,5,2\n")
    == [annual("Bantam"), biennial("Chard", "Lucullus")]
}

test "a spreadsheet's file is read, with its own columns and empty rows" {
  text = "\u{feff}Shelf, Variety ,Crop,Species,Pollination,sq_ft_per_plant,min_plants,days_to_seed,"
    + "flowering_days,days_to_flower,sow_from,first_year_days\r\n"
    + ",,,,,,,,,,,\r\n"
    + "B2,\"Bantam, Golden\", Corn ,zea mays,Wind,2.00,5,100,20,50,0, \r\n"
  expect parse(text) == [annual("Bantam, Golden")]
}

test "the sample catalog is read" { expect parse(sample.utf8_lossy()).size == 57 }

test "a mistake is reported with its line" {
  expect parse(header + bantam.replace("Zea", "Z.")) fails CatalogError.in_row(
    2,
    :species(:not_in_full),
  )
  expect parse(header + bantam.replace("wind", "")) fails CatalogError.in_row(2, :pollination)
  expect parse(header + bantam.replace("100", "50")) fails CatalogError.in_row(2, :early_seed)
  expect complaint(header + bantam + "\n" + bantam.upper_ascii())
    == "line 4: this variety is already in the file"
}

test "chard that's filed with no epithet isn't taken for a stranger to beets" {
  beet = "Beet,Beta vulgaris,Chioggia,wind,55,45,35,35,110,20,1.5\n"
  chard = "Chard,Beta ssp cicla,Fordhook Giant,wind,60,30,30,35,110,20,2\n"
  expect parse(header + beet + chard) fails CatalogError.in_row(3, :species(:not_in_full))
}

test "a cell that's out of range is refused by its column" {
  (row, column) = each(
    (",Zea mays,Bantam,wind,,0,50,20,100,5,2", "crop"),
    ("Corn,Zea mays,Ban\x1btam,wind,,0,50,20,100,5,2", "variety"),
    ("Corn,Zea mays,Bantam,wind,0,0,50,20,100,5,2", "first_year_days"),
    ("Corn,Zea mays,Bantam,wind,,-366,50,20,100,5,2", "sow_from"),
    ("Corn,Zea mays,Bantam,wind,,0,soon,20,100,5,2", "days_to_flower"),
    ("Corn,Zea mays,Bantam,wind,,0,50,0,100,5,2", "flowering_days"),
    ("Corn,Zea mays,Bantam,wind,,0,50,20,366,5,2", "days_to_seed"),
    ("Corn,Zea mays,Bantam,wind,,0,50,20,100,0,2", "min_plants"),
    ("Corn,Zea mays,Bantam,wind,,0,50,20,100,5,0", "sq_ft_per_plant"),
    ("Corn,Zea mays,Bantam,wind,,0,50,20,100,5,0.125", "sq_ft_per_plant"),
  )
  expect parse(header + row) fails csv.RecordError { line: 2, .. }
  expect complaint(header + row).contains(column)
}

// Without this column, every biennial would be planned as an annual.
test "a file that lacks a column is refused" {
  expect complaint(header.replace("first_year_days", "notes") + bantam).contains("first_year_days")
}

test "two columns can't share a name, even if they're ignored" {
  text = header.replace("\n", ",notes,{each("notes", " Notes")}\n") + bantam.replace("\n", ",,\n")
  expect complaint(text).contains("two columns have the same name")
}

test "several columns may have blank names" {
  expect parse(sample.utf8_lossy().replace("\n", ",,\n")) == sample_varieties()
}

test "a file with no varieties is refused" {
  expect parse(each("", header)) fails CatalogError.no_varieties
}

// The sample, with another species for one of its varieties.
fn refiled(variety: Str, species: Str) -> Text {
  rows = sample.utf8_lossy().lines().map(row => {
    var cells: List<Text> = row.split(',').map(cell => "{cell}")
    if cells[2] == variety { cells[1] = species }
    cells.join(",") + "\n"
  })

  rows.join("")
}

// A variety of each of these species, to go below the header or the sample.
fn rows_for(species: [Text]) -> Text {
  var rows = ""
  for at, name in species {
    rows.add("Crop,{name},Kind {at},insect,,14,55,45,130,5,16\n")
  }

  rows
}

test "a misspelled pepper refuses the file, with both spellings and their lines" {
  expect complaint(refiled("Jimmy Nardello", "Capsicum annum"))
    .starts_with(`"Capsicum annuum" on line 38 and "Capsicum annum" on line 39 `)
  expect complaint(refiled("Early Jalapeno", "Capsicum annum"))
    .starts_with(`"Capsicum annum" on line 38 and "Capsicum annuum" on line 39 `)
}

test "a misspelled kale is shown beside the first row of its species" {
  (written, shown) = each(
    ("Brassica oleraceae", "Brassica oleraceae"),
    ("Brassica oleracia", "Brassica oleracia"),
    ("Brasica oleracea", "Brasica oleracea"),
    ("BRASSICA oleracae var. acephala", "Brassica oleracae"),
  )
  expect complaint(refiled("Lacinato", written))
    .starts_with("\"Brassica oleracea\" on line 11 and \"{shown}\" on line 27 ")
}

test "names that are two slips apart are two species" {
  varieties = parse(sample.utf8_lossy() + rows_for(["Viola tricolor", "Viola bicolor"]))
  expect varieties[57..].map(variety => variety.species.name) == ["Viola tricolor", "Viola bicolor"]
}

// Every word that's one slip from this one, and has only these letters.
fn slips_of(word: Str, letters: Str) -> List<Text> {
  var slips = List<Text>()
  for at in 0..=word.size {
    (before, rest) = (word[..at], word[at..])
    for letter in letters.chars {
      slips.push("{before}{letter}{rest}")
      if rest.size >= 1 { slips.push("{before}{letter}{rest[1..]}") }
    }

    if rest.size >= 1 { slips.push("{before}{rest[1..]}") }
    if rest.size >= 2 { slips.push("{before}{rest[1..2]}{rest[..1]}{rest[2..]}") }
  }

  slips.filter(slip => slip != word)
}

// With so few letters, names that are drawn are often one or two slips apart.
const few_letters = "ab-"

data LatinName { genus: Text, epithet: Text }

fn LatinName.shown(self) -> Text { "{@genus[..1].upper_ascii()}{@genus[1..]} {@epithet}" }

fn LatinName.slips(self) -> List<LatinName> {
  slips_of(@genus, few_letters).map(genus => LatinName { ..self, genus })
    + slips_of(@epithet, few_letters).map(epithet => LatinName { ..self, epithet })
}

// What's said of the first slip that's met, reading down from line 2.
fn first_slip(names: [LatinName]) -> Text? {
  for at, name in names {
    slips = name.slips()
    if names[..at].find_where(earlier => slips.has(earlier)) is some(first) {
      return "\"{names[first].shown()}\" on line {first + 2} and \"{name.shown()}\" on line {at + 2} "
    }
  }

  none
}

test "a file is refused exactly when two of its species are one slip apart" (seed: u64) {
  var rng = random.new(seed), names = List<LatinName>(), written = List<Text>()
  for _ in 0..2 + rng.below(5) {
    var name = LatinName { genus: "abbaab", epithet: "ba-aab" }
    for _ in 0..rng.below(4) {
      slips = name.slips().filter(slip => slip.genus[0] != '-' and slip.epithet[0] != '-')
      name = rng.choice(slips) else panic("a name has slips")
    }

    ways = [name.shown(), name.shown().upper_ascii(), "{name.genus}  {name.epithet} var. alba"]
    written.push(rng.choice(ways) else panic("there are three"))
    names.push(name)
  }

  expect complaint(header + rows_for(written)).starts_with(first_slip(names) else "none")
}

test "the space after a genus isn't a letter that can be swapped" {
  expect parse(header + rows_for(["Beta vulgaris", "Betav ulgaris"])).size == 2
}

const two_species = "a row can name only one species"

test "a squash of two species refuses the file" {
  species = each(
    "Cucurbita maxima x moschata",
    "Cucurbita maxima X C. moschata",
    "Cucurbita maxima×Cucurbita moschata",
    "Cucurbita maxima/moschata",
    "Cucurbita maxima or moschata",
    "Cucurbita maxima & C. moschata",
  )
  expect complaint(sample.utf8_lossy() + rows_for([species])).starts_with("line 59: {two_species}")
}

test "a hybrid's own name, its authors and a cultivar don't make a second species" {
  added = rows_for([
    "Fragaria x ananassa",
    "Petunia ×hybrida",
    "Citrullus lanatus (Thunb.) Matsum. & Nakai",
    "Citrullus lanatus 'Moon and Stars'",
  ])
  varieties = parse(sample.utf8_lossy() + added)
  expect varieties[57..].map(variety => variety.species.name)
    == ["Fragaria ananassa", "Petunia hybrida", "Citrullus lanatus", "Citrullus lanatus"]
  expect varieties[55].name == "Blacktail Mountain"
    and varieties[59..].all(variety => variety.species == varieties[55].species)
}

test "a file with several mistakes is refused for the first, reading down" {
  misspelled = refiled("Jimmy Nardello", "Capsicum annum")
  expect parse(misspelled + rows_for(["Cucurbita maxima x moschata"])) fails :misspelled(_)
  expect parse(misspelled + "Squash,too few cells\n") fails :misspelled(_)

  // The slip isn't met until its second spelling.
  rows = rows_for(["Capsicum annuum", "Cucurbita maxima x moschata", "Capsicum annum"])
  expect complaint(header + rows).starts_with("line 3: {two_species}")
}

// Ways to write the first species, with the name that it's read as.
const first_species: List<(Text, Text)> = [
  ("Cucurbita maxima", "Cucurbita maxima"),
  (" CAPSELLA  Bursa-Pastoris", "Capsella bursa-pastoris"),
  ("Fragaria x ananassa", "Fragaria ananassa"),
  ("Petunia×hybrida", "Petunia hybrida"),
  ("X Triticosecale rimpaui", "Triticosecale rimpaui"),
  ("×Triticosecale × rimpaui", "Triticosecale rimpaui"),
]

// Ways to join a second species to the first. Pasted names often have no-break spaces.
fn joints() -> List<Text> {
  var joints: List<Text> = [" and/or ", " x×"]
  for before in ["", " ", " \t", "\u{a0}", " \u{a0}"] {
    for after in ["", " ", " \t", "\u{a0}"] {
      for sign in ["×", "/", "&"] { joints.push("{before}{sign}{after}") }
      if before.is_empty() or after.is_empty() { continue }
      for word in "x X or OR Or and AND aNd".words() { joints.push("{before}{word}{after}") }
    }
  }

  joints
}

test "however a second species is joined to an epithet, the row is refused for it" {
  (first, _) = each(first_species)
  second = each("moschata", "C. moschata", "Cucurbita moschata 'Waltham'", "")
  for joint in joints() {
    expect complaint(header + rows_for([first + joint + second]))
      .starts_with("line 2: {two_species}")
  }
}

test "whatever follows an epithet is ignored, unless it joins a second species" {
  (first, name) = each(first_species)
  rest = each("xanthina", "orientalis", "andreana", "X. Li", "L.", "var. alba", "(x)", "+", "'Or'")
  for more in joints() + [""] {
    expect parse(header + rows_for(["{first} {rest}{more}"]))[0].species.name == name
  }
}

// Whether the sample's chard, filed under this species, is known to cross with Chioggia.
fn chard_crosses_beet(species: Str) -> Bool {
  varieties = parse(refiled("Fordhook Giant", species))
  (beet, chard) = (varieties[7], varieties[14])
  beet.name == "Chioggia" and chard.name == "Fordhook Giant" and can_cross(beet, chard)
}

test "chard with a group or a stand-in for its epithet refuses the file" {
  species = each(
    "Beta Cicla Group 'Fordhook Giant'",
    "Beta Cicla Group (chard)",
    "Beta Leaf Beet Group",
    "Beta (Cicla Group)",
    "Beta Leaf (Beet group)",
    "Beta subvar cicla",
    "Beta interspecific hybrid",
    "Beta varieties",
    "Beta Cultivars",
    "Beta mixture",
  )
  expect complaint(refiled("Fordhook Giant", species)).starts_with("line 16: ")
}

test "an epithet can have capitals, unless a group follows it" {
  said = complaint(refiled("Fordhook Giant", "Beta Vulgaris Cicla Group"))
  expect said.starts_with("line 16: ") and said.contains("an epithet is written in small letters")
  expect chard_crosses_beet(
    each(
      "Beta Vulgaris",
      "BETA VULGARIS SUBSP. CICLA",
      "Beta vulgaris Leaf Beet Group",
      "Beta vulgaris group Cicla",
    )
  )
}

test "a no-break space in a species is a space" {
  expect chard_crosses_beet(
    each(
      "Beta\u{a0}vulgaris subsp. cicla",
      "Beta vulgaris\u{a0}subsp. cicla",
      "\u{a0}Beta vulgaris subsp. cicla",
      "Beta vulgaris subsp. cicla\u{a0}",
    )
  )
  expect complaint(refiled("Fordhook Giant", "Beta\u{a0}vulgaris\u{a0}x\u{a0}maritima"))
    .starts_with("line 16: {two_species}")
  expect parse(refiled("Fordhook Giant", "Beta\u{a0}vulgarus")) fails :misspelled(_)
}

test "a sign that's stuck to an epithet is named as the trouble" {
  (species, sign) = each(
    (`"Beta vulgaris, Cicla Group"`, "comma"),
    ("Beta vulgaris; cicla", "semicolon"),
    ("Beta vulgaris(Cicla Group)", "bracket"),
  )
  said = complaint(refiled("Fordhook Giant", species))
  expect said.starts_with("line 16: ") and said.contains(sign) and not said.contains("in full")
  expect chard_crosses_beet("Beta vulgaris (Cicla Group)")
}

test "a species with two faults is refused for the one that matters more" {
  (species, why) = each(
    ("Beta sp x maritima", two_species),
    (`"Beta vulgaris,x maritima"`, `a comma "," is stuck to the epithet`),
    ("Beta Leaf Beet Group x maritima", "an epithet is written in small letters"),
  )
  said = complaint(refiled("Fordhook Giant", species))
  expect said.starts_with("line 16: ") and said.contains(why)
}

test "a character of no width isn't a space in a species" {
  expect complaint(refiled("Fordhook Giant", "Beta\u{200b}vulgaris"))
    .starts_with("line 16: the species needs its genus and epithet in full")
}

test "a group's name in small letters is taken for an epithet, if more follows the word group" {
  expect parse(refiled("Fordhook Giant", "Beta cicla group (chard)"))[14].species.name
    == "Beta cicla"
}

// What comes of a file whose one row has this species.
fn reading_of(species: Str) -> Text {
  varieties = parse(header + rows_for(["\"{species}\""])) catch e { return "{e}" }
  varieties[0].species.name
}

// All of Unicode's, apart from the plain one.
const other_spaces = "\t\n\u{b}\u{c}\r\u{85}\u{a0}\u{1680}\u{2000}\u{2001}\u{2002}\u{2003}\u{2004}"
  + "\u{2005}\u{2006}\u{2007}\u{2008}\u{2009}\u{200a}\u{2028}\u{2029}\u{202f}\u{205f}\u{3000}"

test "whatever kind of space a species has, it's read as it is with plain ones" {
  plain = each(
    " Beta vulgaris ",
    "Beta  vulgaris subsp. cicla",
    "Fragaria x ananassa",
    "Beta vulgaris or maritima",
    "Beta vulgaris, Cicla Group",
    "Beta Leaf Beet Group",
    "Beta cicla group ",
    "Beta ssp cicla",
  )
  for space in other_spaces.chars {
    expect reading_of(plain.replace(" ", "{space}")) == reading_of(plain)
    for at in 0..plain.size {
      if plain[at] != ' ' { continue }
      expect reading_of("{plain[..at]}{space}{plain[at + 1..]}") == reading_of(plain)
    }
  }
}

test "a full name with a sign stuck to it is refused for that sign, and loads as it's advised" {
  (first, name) = each(first_species)
  sign = each(",", ";", "(", "[", "\{")
  for rest in ["", "moschata", " C. moschata", "Cicla Group)", " Group", "a, b; (c)"] {
    said = reading_of(first + sign + rest)
    expect said.contains("\"{sign}\"") and said.contains("put a space after the epithet")
    expect not said.contains("in full")
    if not rest.contains("Group") { expect reading_of("{first} {sign}{rest}") == name }
  }
}

test "a name that isn't in full is still told so, whatever is stuck to it" {
  short = each("Beta", "B. vulgaris", "Beta sp", "Beta subsp", "Beta ", "Beta hybrid")
  expect reading_of("{short}{each(",", ";", "(")} cicla").contains("in full")
}
