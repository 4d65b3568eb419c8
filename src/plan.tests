import random
import time
import ./calendar { Day, MonthDay, Season, Span }
import ./form { Form }
import ./garden { Garden }
import ./samples {
  annual, basket_of, biennial, entries_of, january_7_2027, may_to_october, plant, sample_varieties,
  varieties_in,
}
import ./variety { Variety }

test "the plan has every choice, in the order that they're sown" {
  season =
    Season.new(MonthDay { month: 5, day: 1 }, MonthDay { month: 10, day: 15 }, january_7_2027)
  var basket = Basket.new(Garden { season, space: 100 })
  basket.add(Variety { ..biennial("Beet", "Chioggia"), sow_from: 60, area_per_plant: 1.5 })
  basket.add(annual("Bantam"))
  basket.add(Variety { ..annual("Evergreen"), min_plants: 1 })

  expect text(basket) == """
    SEEDS THAT STAY TRUE: your sowing plan
    Last frost May 1, 2027. First frost Oct 15, 2027.
    Bed space: 19.5 sq ft of 100 sq ft.

    Bantam (Corn), Zea mays
      Sow      May 1-14, 2027
      Grow     at least 5 plants, in 10 sq ft
      Flowers  Jun 20-Jul 22, 2027
      Seed     ripe by Aug 22, 2027
      Careful  keep to these dates, or it may cross with Evergreen (Corn)

    Evergreen (Corn), Zea mays
      Sow      Jun 10-23, 2027
      Grow     at least 1 plant, in 2 sq ft
      Flowers  Jul 30-Aug 31, 2027
      Seed     ripe by Oct 1, 2027
      Careful  keep to these dates, or it may cross with Bantam (Corn)

    Chioggia (Beet), Beta vulgaris
      Sow      Jun 30-Jul 13, 2027
      Grow     at least 5 plants, in 7.5 sq ft
      Winter   keep the plants alive, to flower next year
      Flowers  Jun 20-Jul 9, 2028
      Seed     ripe by Aug 9, 2028

    """
}

test "a sowing before the last frost comes with a warning" {
  expect text(basket_of([Variety { ..annual("Early"), sow_from: -1 }], 150))
    .contains("Frost    until Jan 1, so start it indoors unless it's hardy")
}

test "growing plants follow the choices, in the order that they were entered" {
  plants = [
    plant(annual("Bantam"), "Sep 1"),
    plant(biennial("Beet", "Chioggia"), "wintered"),
    plant(annual("Bantam"), "Aug 20", :next_door),
    plant(Variety { ..annual("Butcher"), sow_from: 100 }, "", :next_door),
    plant(Variety { ..annual("Giant"), days_to_flower: 200, days_to_seed: 250 }, "", :next_door),
    plant(annual("Early"), "May 1", :next_door),
  ]

  var basket = Basket.new(Garden { season: may_to_october(), space: 100, growing: plants })
  basket.add(annual("Early"))

  expect text(basket) == """
    SEEDS THAT STAY TRUE: your sowing plan
    Last frost May 1, 2027. First frost Oct 15, 2027.
    Bed space: 30 sq ft of 100 sq ft.

    Early (Corn), Zea mays
      Sow      May 28-Jun 10, 2027
      Grow     at least 5 plants, in 10 sq ft
      Flowers  Jul 17-Aug 18, 2027
      Seed     ripe by Sep 18, 2027
      Careful  keep to these dates, or it may cross with Early (Corn) growing next door

    Already growing

    Bantam (Corn), Zea mays
      Whose    mine
      Sown     Sep 1, 2027
      Flowers  Oct 21-Nov 9, 2027
      Seed     won't ripen before frost
      Warning  don't bring back its seed: it will cross with Bantam (Corn) growing next door
      Warning  don't bring back its seed: it will cross with Butcher (Corn) growing next door

    Chioggia (Beet), Beta vulgaris
      Whose    mine
      Sown     wintered
      Flowers  Jun 20-Jul 9, 2027
      Seed     ripe by Aug 9, 2027

    Bantam (Corn), Zea mays
      Whose    next door
      Sown     Aug 20, 2027
      Flowers  Oct 9-28, 2027

    Butcher (Corn), Zea mays
      Whose    next door
      Sown     date unknown
      Flowers  Sep 28-Oct 15, 2027

    Giant (Corn), Zea mays
      Whose    next door
      Sown     date unknown
      Flowers  not before frost

    Early (Corn), Zea mays
      Whose    next door
      Sown     May 1, 2027
      Flowers  Jun 20-Jul 9, 2027

    """
}

// What follows reads the page as the gardener would, and checks it against the file's figures and
// her answers. It shares no date arithmetic with the program.

const months = ["Jan", "Feb", "Mar", "Apr", "May", "Jun", "Jul", "Aug", "Sep", "Oct", "Nov", "Dec"]

// Reads "May 10, 2027".
fn read_day(date: Str) -> Day {
  [name, digits, year] =
    date.replace(",", "").words().map(word => Text(word)) else panic("{date} isn't a date")
  found =
    time.Date.of(year.to_int() else -1, (months.find(name) else -1) + 1, digits.to_int() else 0)
  found?.day_number() else panic("{date} isn't a date")
}

// Reads "May 10-23, 2027". Each end takes from the other what it leaves out.
fn read_span(dates: Str) -> Span {
  (from, rest) = dates.cut('-')
  to = rest else from
  Span {
    first: read_day(if from.has(',') { Text(from) } else { from + to.last_bytes(6) }),
    last: read_day(if to[0].is_digit() { from[..4] + to } else { Text(to) }),
  }
}

fn line_after(entry: Str, label: Str) -> Str {
  rest = entry.cut_text(label).1 else panic("{entry} has no {label}")
  rest.cut('\n').0.trim()
}

// Each of these is a last frost, a first frost and the year of each, on January 7, 2027.
const climates: List<(Text, Text, Int, Int)> = [
  ("May 10", "Oct 5", 2027, 2027),
  ("Jun 1", "Sep 15", 2027, 2027),
  ("Jan 20", "Dec 31", 2027, 2027),
  ("Oct 1", "May 30", 2026, 2027),
  ("Feb 1", "Jan 6", 2027, 2028),
]

test "whoever follows the printed page brings back ripe, true seed" (seed: u64) {
  set_time_limit(120s)
  check_random_page(seed)
}

// This draws a bed of 122 square feet, and first a pumpkin that takes 120.
test "the printed page gives ripe, true seed when her first choice fills the bed" {
  check_random_page(9029700945090903394)
}

fn check_random_page(seed: u64) {
  var rng = random.new(seed), varieties = sample_varieties()
  (last, first, last_year, first_year) = climates[rng.below(climates.size)]
  space = 100 + rng.below(900)
  var basket = Basket.new(Form { answers: [last, first, "{space}", ""] }.garden(january_7_2027))
  rng.shuffle(edit varieties)
  for variety in varieties {
    basket.add(variety) catch _ {}
  }

  entries = entries_of(text(basket))
  expect entries[0].contains("Last frost {last}, {last_year}. First frost {first}, {first_year}.")
  expect entries[0].contains("of {space} sq ft")

  var printed = List<(Variety, Span)>(), last_sown = january_7_2027
  for entry in entries[1..] {
    variety = varieties.first_where(each => entry.starts_with(each.title()))
      else panic("{entry} is in the file")
    sowing = read_span(line_after(entry, "  Sow "))
    expect sowing.first >= max(last_sown, read_day("{last}, {last_year}") + variety.sow_from)
    expect line_after(entry, "  Grow ").starts_with("at least {variety.min_plants} plants")
    last_sown = sowing.first

    var growth = sowing, frost = read_day("{first}, {first_year}")
    if variety.life is :biennial(days) {
      expect sowing.last + days < frost
      spring = read_day("{last}, {last_year + 1}")
      growth = Span { first: spring, last: spring }
      frost = read_day("{first}, {first_year + 1}")
    }

    ripe = read_day(line_after(entry, "ripe by "))
    expect ripe == growth.last + variety.days_to_seed and ripe < frost

    flowers = read_span(line_after(entry, "  Flowers "))
    expect flowers.first == growth.first + variety.days_to_flower
    expect flowers.last + 1 == growth.last + variety.days_to_flower + variety.flowering_days
    for (other, its_flowers) in printed {
      if other.species != variety.species { continue }
      if other.pollination is :selfing and variety.pollination is :selfing { continue }
      expect flowers.first - its_flowers.last > 7 or its_flowers.first - flowers.last > 7
    }

    printed.push((variety, flowers))
  }

  titles = printed.map(((variety, _)) => variety.title())
  is_full = varieties.all(variety => variety.area() > basket.space_left())
  expect (titles.size > 1 or is_full)
    and titles.sorted() == varieties_in(basket).map(each => each.title()).sorted()
  expect printed.sum(((variety, _)) => variety.area_per_plant * variety.min_plants)
    <= basket.garden.space
}
