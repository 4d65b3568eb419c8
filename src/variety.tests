import ./samples { annual, biennial }

test "crossing goes by species, and not by crop" {
  expect can_cross(biennial("Beet", "Chioggia"), biennial("Chard", "Fordhook Giant"))
  expect not can_cross(
    annual("Delicata", "Cucurbita pepo"),
    annual("Waltham", "Cucurbita moschata"),
  )
}

fn habits_cross(a: Pollination, b: Pollination) -> Bool {
  can_cross(annual("A", pollination: a), annual("B", pollination: b))
}

test habits_cross {
  :selfing, :selfing => false
  :selfing, :insect  => true
  :wind, :selfing    => true
  :insect, :insect   => true
  :wind, :insect     => true
  :wind, :wind       => true
}

test square_feet {
  0       => "0 sq ft"
  100     => "100 sq ft"
  12.5    => "12.5 sq ft"
  1200.25 => "1,200.25 sq ft"
}
