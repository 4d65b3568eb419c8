test "a species is the same however it's written" {
  written = each(
    "Beta vulgaris",
    " BETA  Vulgaris ",
    "Beta vulgaris L.",
    "Beta vulgaris subsp. cicla",
    "Beta vulgaris (Cicla Group)",
  )
  expect Species.parse(written).name == "Beta vulgaris"
}

test "a hybrid's mark isn't taken for its epithet" {
  written = each("Petunia x hybrida", "Petunia × hybrida", "Petunia ×hybrida")
  expect Species.parse(written).name == "Petunia hybrida"
}

test "an x after the epithet joins a second species, even to a hybrid" {
  written = each("Cucurbita maxima x moschata", "Fragaria x ananassa×vesca")
  expect Species.parse(written) fails Flaw.several_species
}

test "a name that could hide a clash is refused" {
  written = each("", "Beta", "B. vulgaris", "B vulgaris", "Beta sp.", "Beta spp", "Beta vulgarís")
  expect Species.parse(written) fails Flaw(_)
}

const stand_ins = "sp spp species varieties cultivars hybrid hybrids interspecific "
  + "mix mixed mixture unknown -- ?"

// Ways to write a plant's name that leave out its genus or its epithet, or cut them short.
fn shortened(genus: Str, epithet: Str, kind: Str) -> List<Text> {
  var names: List<Text> = ["{genus} {kind} Group", "{genus} ({kind} Group)", "{genus} '{kind}'"]
  for dot in ["", "."] {
    for letters in 1..=2 { names.push("{genus[..letters]}{dot} {epithet}") }
    for rank in "subsp ssp subspecies var subvar variety convar f forma cv cultivar group".words() {
      names.push("{genus} {rank}{dot} {kind}")
    }

    for doubt in ["cf", "aff"] { names.push("{genus} {doubt}{dot} {epithet}") }
    for stand_in in stand_ins.words() { names.push("{genus} {stand_in}{dot}") }
  }

  names
}

test "however a name is shortened, it's never taken for another species" {
  (genus, epithet, kind) = each(
    ("Beta", "vulgaris", "cicla"),
    ("Zea", "mays", "saccharata"),
    ("Glycine", "max", "soja"),
    ("Capsella", "bursa-pastoris", "integrifolia"),
  )
  full = "{genus} {epithet}"
  expect Species.parse("{full} {each("", "var {kind}", "{kind} Group", "Group {kind}")}").name
    == full

  for name in shortened(genus, epithet, kind) {
    first_word = name.cut(' ').0
    as_hybrid = "{first_word} x{name[first_word.size..]}"
    for written in [name, name.upper_ascii(), as_hybrid, name.replace(" ", " x ")] {
      expect Species.parse(written) fails Flaw(_)
    }
  }
}

// Ways to write a group, with or without brackets, and with or without more after it.
fn groups() -> List<Text> {
  var groups = List<Text>()
  for name in ["Cicla", "CICLA", "Leaf Beet", "Red-Stemmed leaf beet"] {
    for word in ["Group", "group", "GROUP"] {
      for more in ["", ".", ", red", " (chard)", "(chard)", " 'Fordhook Giant'"] {
        groups.extend([
          "{name} {word}{more}",
          "({name} {word}){more}",
          "{name} [{word} B]{more}",
          "{name} Chard-{word}{more}",
        ])
      }
    }
  }

  groups
}

test "however a group is written, it's never taken for an epithet, and never hides one" {
  genus = each("Beta", "BETA", "Beta x", "× Beta")
  for group in groups() {
    expect Species.parse("{genus} {group}") fails Flaw(_)
    expect Species.parse("{genus} vulgaris var. {group}").name == "Beta vulgaris"
  }
}

test "a longer word isn't the word Group" {
  written = "Beta Vulgaris Cicla {each("Groups", "Subgroup", "Groupé")}"
  expect Species.parse(written).name == "Beta vulgaris"
}
