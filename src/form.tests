import ./calendar { full_date }
import ./samples { january_7_2027 }
import ./variety { square_feet }

fn garden_of(last_frost: Str, first_frost: Str, space: Str, start: Str = "") -> Garden {
  Form { answers: [last_frost, first_frost, space, start] }.garden(january_7_2027)
}

test "frost dates and a space make a garden that starts today" {
  garden = garden_of("May 10", "5 October", " 12.5 ")
  expect garden.space == 12.5 and garden.season.start == january_7_2027
  expect full_date(garden.season.this_year.last) == "May 10, 2027"
  expect full_date(garden.season.this_year.first) == "Oct 5, 2027"
}

fn start_and_frost(start: Str) -> Text {
  season = garden_of("May 10", "Oct 5", "100", start).season
  "{full_date(season.start)} to {full_date(season.this_year.first)}"
}

test start_and_frost {
  "Jan 7" => "Jan 7, 2027 to Oct 5, 2027"
  "Jun 1" => "Jun 1, 2027 to Oct 5, 2027"
  "Nov 1" => "Nov 1, 2027 to Oct 5, 2028"
  "Jan 6" => "Jan 6, 2028 to Oct 5, 2028"
}

test "the first answer that can't be read is named" {
  expect garden_of("", "", "") fails Field.last_frost
  expect garden_of("May 10", each("10/5", "10 May"), "") fails Field.first_frost
  expect garden_of("May 10", "Oct 5", "100", "soon") fails Field.start
}

test "the space has to be a number above 0" {
  space = each("", "0", "-5", "lots", "0.001", "99999999999999999999")
  expect garden_of("May 10", "Oct 5", space) fails Field.space
}

fn space_from(typed: Str) -> Area? {
  garden = garden_of("May 10", "Oct 5", typed) catch _ { return none }
  garden.space
}

test "any space that the screen can show is read back exactly" (space: BedSpace) {
  shown = square_feet(space)
  for typed in [shown.trim_suffix(" sq ft"), space.text(), space.text().with_commas()] {
    expect space_from(typed) == space
  }
}

// The number, with commas in each set of the gaps around its characters.
fn with_any_commas(number: Str) -> List<Text> {
  var typings: List<Text> = ["", ","]
  for char in number.chars {
    typings = typings.flat_map(start => ["{start}{char}", "{start}{char},"])
  }

  typings
}

test "commas are accepted where the screen puts them, and nowhere else" {
  (plain, grouped) = each(
    ("125", "125"),
    ("1200", "1,200"),
    ("12500", "12,500"),
    ("999999", "999,999"),
    ("1200000", "1,200,000"),
    ("1200.25", "1,200.25"),
    ("1200.500", "1,200.500"),
    ("1200.", "1,200."),
    ("+1200", "+1,200"),
    (".250", ".250"),
    ("0200", "0200"),
    ("01200", "01200"),
    ("1200e-1", "1200e-1"),
  )
  for typed in with_any_commas(plain) {
    expect space_from(typed)
      == if typed == plain or typed == grouped { Area.read(plain) } else { none }
  }

  expect space_from(each("1,,200", "-1,200", "1, 200", "1,200.001")) is none
}
