import ./samples { annual, biennial, season_of }

const corn = annual("Bantam")
const beet = biennial("Beet", "Chioggia")

test "seed has to be ripe by the day before the frost" {
  expect workable_days(corn, season_of(130)) == Span { first: 0, last: 29 }
  expect workable_days(corn, season_of(101)) == Span { first: 0, last: 0 }
  expect workable_days(corn, season_of(100)) is none
}

test "a hardy variety gains days before the last frost, and a tender one loses them" {
  expect workable_days(Variety { ..corn, sow_from: -14 }, season_of(90))
    == Span { first: -14, last: -11 }
  expect workable_days(Variety { ..corn, sow_from: 14 }, season_of(110)) is none
}

test "nothing is sown before the gardener can start" {
  expect workable_days(corn, Season { ..season_of(130), start: 29 }) == Span { first: 29, last: 29 }
  expect workable_days(corn, Season { ..season_of(130), start: 30 }) is none
}

test "a biennial has to grow before the first winter, and ripen before the second" {
  expect workable_days(beet, season_of(101)) == Span { first: 0, last: 40 }
  expect workable_days(beet, season_of(100)) is none
  expect workable_days(beet, Season { ..season_of(101), start: 41 }) is none
}

test "an annual's flowering and ripening follow its sowing" {
  planting = Planting { variety: corn, sowing: Span { first: 10, last: 13 } }
  expect planting.flowering(season_of(130)) == Span { first: 60, last: 82 }
  expect planting.ripe_by(season_of(130)) == 113
}

test "a biennial's flowering and ripening follow its second spring" {
  planting = Planting { variety: beet, sowing: Span { first: each(0, 20), last: 20 } }
  expect planting.flowering(season_of(130)) == Span { first: 415, last: 434 }
  expect planting.ripe_by(season_of(130)) == 465
}
