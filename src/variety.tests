import ./samples { annual, biennial }

test "a species is the same however it's written" {
  written = each(
    "Beta vulgaris",
    " BETA  Vulgaris ",
    "Beta vulgaris L.",
    "Beta vulgaris subsp. cicla",
    "Beta vulgaris (Cicla Group)",
  )
  expect Species.parse(written)?.name == "Beta vulgaris"
}

test "a hybrid's mark isn't taken for its epithet" {
  written = each("Petunia x hybrida", "Petunia × hybrida", "Petunia ×hybrida")
  expect Species.parse(written)?.name == "Petunia hybrida"
}

test "a name that could hide a clash is refused" {
  written = each("", "Beta", "B. vulgaris", "B vulgaris", "Beta sp.", "Beta spp", "Beta vulgarís")
  expect Species.parse(written) is none
}

test "crossing goes by species, and not by crop" {
  expect can_cross(biennial("Beet", "Chioggia"), biennial("Chard", "Fordhook Giant"))
  expect not can_cross(
    annual("Delicata", "Cucurbita pepo"),
    annual("Waltham", "Cucurbita moschata"),
  )
}

fn habits_cross(a: Pollination, b: Pollination) -> Bool {
  can_cross(annual("A", pollination: a), annual("B", pollination: b))
}

test habits_cross {
  :selfing, :selfing => false
  :selfing, :insect  => true
  :wind, :selfing    => true
  :insect, :insect   => true
  :wind, :insect     => true
  :wind, :wind       => true
}

test square_feet {
  0       => "0 sq ft"
  100     => "100 sq ft"
  12.5    => "12.5 sq ft"
  1200.25 => "1,200.25 sq ft"
}
