// What the gardener types about her garden, and how it's read.
import ./calendar { Day, MonthDay, Season }
import ./garden { BedSpace, Garden }
import ./variety { Area }

pub table Field | label: Str          | placeholder: Str | advice: Str {
  last_frost    | "Last spring frost" | "such as May 10" | "Give the last frost as a month and day that comes every year, such as May 10."
  first_frost   | "First fall frost"  | "such as Oct 5"  | "Give the first frost as another month and day, such as Oct 5."
  space         | "Bed space, sq ft"  | "such as 200"    | "Give the square feet as a number above 0, such as 200 or 12.5."
  start         | "Can start sowing"  | "today"          | "Give the start as a month and day, such as Mar 1, or leave it blank for today."
}

// An answer for each Field, in order.
pub data Form { answers: [Text; 4] = ["", "", "", ""] }

fn Form.answer(self, field: Field) -> Str { @answers[Int(field)].trim() }

// Fails with the first Field that can't be read.
pub fn Form.garden(self, today: Day) -> Garden {
  claim if succeeds { @describes(result, today) and result.season.start >= today }

  // Answers that can be read are never refused.
  claim succeeds == Field.all.all(field => @is_readable(field))

  last_frost = MonthDay.parse(@answer(:last_frost)) else fail Field.last_frost
  first_frost = MonthDay.parse(@answer(:first_frost)) else fail Field.first_frost
  if first_frost == last_frost { fail Field.first_frost }

  area = Area.read(@answer(:space).replace(",", "")) else fail Field.space
  if has_stray_comma(@answer(:space), area) { fail Field.space }
  space = BedSpace.of(area) else fail Field.space
  start = start_day(@answer(:start), today) else fail Field.start
  Garden { season: Season.new(last_frost, first_frost, start), space }
}

// Whether the garden has the space, the frost dates and the start that were typed.
pub spec fn Form.describes(self, garden: Garden, today: Day) -> Bool {
  has_start = if MonthDay.parse(@answer(:start)) is some(start) {
    start.is_next(today - 1, garden.season.start)
  } else {
    garden.season.start == today
  }

  has_start
    and Area.read(@answer(:space).replace(",", "")) == some(garden.space)
    and MonthDay.parse(@answer(:last_frost)) is some(last_frost)
    and MonthDay.parse(@answer(:first_frost)) is some(first_frost)
    and garden.season.has_frosts(last_frost, first_frost)
}

spec fn Form.is_readable(self, field: Field) -> Bool {
  date = MonthDay.parse(@answer(field))
  match field {
    :last_frost => date is not none
    :first_frost => date is not none and date != MonthDay.parse(@answer(:last_frost))
    :space => Area.read(@answer(field).replace(",", "")) is some(area)
      and area > 0
      and not has_stray_comma(@answer(field), area)
    :start => date is not none or @answer(field).is_empty()
  }
}

// If a number has commas, they have to be where the screen would put them, since "12,5" may mean
// twelve and a half.
fn has_stray_comma(typed: Str, area: Area) -> Bool {
  (whole, fraction) = typed.trim_prefix("+").cut('.')
  fraction?.has(',') == true or (whole.has(',') and whole != area.to_int(:down).with_commas())
}

// A date that has passed this year means next year's.
fn start_day(answer: Str, today: Day) -> Day? {
  if answer.is_empty() { return today }
  date = try MonthDay.parse(answer)
  date.after(today - 1)
}
