import ./calendar { full_date }
import ./samples { annual, biennial, may_to_october, plant }

const corn = annual("Bantam")
const beet = biennial("Beet", "Chioggia")
const season = may_to_october()

fn flowers(growing: Plant) -> Text? { growing.flowering(season).map(days => days.dates()) }

fn ripe(growing: Plant) -> Text? {
  if growing.harvest(season) is :ripe_by(day) { full_date(day) } else { none }
}

test "a date is the last such day before the first frost" {
  (typed, meant) = each(
    ("Jan 1", "Jan 1, 2027"),
    (" 14 october ", "Oct 14, 2027"),
    ("Oct 15", "Oct 15, 2026"),
    ("Nov 20", "Nov 20, 2026"),
  )
  :on(date) = plant(corn, typed).sown else panic("that's a date")
  expect full_date(sowing_day(date, season)) == meant
}

test "an answer that doesn't suit the plant, or isn't a date, is refused with its reason" {
  owner = each(Owner.all)
  expect Plant.read(corn, owner, "wintered") fails Mistake.annual_wintered
  expect Plant.read(each(corn, beet), :mine, " ") fails Mistake.blank_of_mine
  expect Plant.read(beet, :next_door, "") fails Mistake.blank_biennial
  expect Plant.read(beet, owner, each("5/10", "Feb 29", "winter")) fails Mistake.not_a_date
}

test "a plant with a date flowers and ripens as a choice would, unless it's sown too early" {
  expect flowers(plant(corn, "Jan 1")) == "Feb 20-Oct 15, 2027"
    and ripe(plant(corn, "Jan 1")) is none
  expect flowers(plant(corn, "Mar 12")) == "May 1-20, 2027"
  expect ripe(plant(corn, "Mar 12")) == "Jun 20, 2027"
  expect flowers(plant(beet, "Jun 1")) == "Jun 20-Jul 9, 2028"
  expect ripe(plant(beet, "Jun 1")) == "Aug 9, 2028"
}

test "an annual isn't too early on the file's earliest day, and a biennial never is" {
  spinach = Variety {
    ..corn,
    sow_from: -70,
    days_to_flower: 60,
    flowering_days: 25,
    days_to_seed: 110,
  }

  expect flowers(plant(spinach, "Feb 20")) == "Apr 21-May 15, 2027"
  expect ripe(plant(spinach, "Feb 20")) == "Jun 10, 2027"
  expect flowers(plant(spinach, "Feb 19")) == "Apr 20-Oct 15, 2027"
  expect ripe(plant(spinach, "Feb 19")) is none

  turnip = Variety { ..beet, sow_from: 60, days_to_flower: 5, flowering_days: 30, days_to_seed: 80 }
  expect flowers(plant(turnip, "Nov 20")) == "May 6-Jun 4, 2028"
  expect ripe(plant(turnip, "Nov 20")) == "Jul 20, 2028"
}

test "an annual that's sown too early keeps any flowers that it would have after the first frost" {
  expect flowers(plant(Variety { ..corn, flowering_days: 200 }, "Mar 1")) == "Apr 20-Nov 5, 2027"
}

test "a wintered plant counts from this season's last frost" {
  wintered = plant(beet, each("wintered", " Wintered "))
  expect flowers(wintered) == "Jun 20-Jul 9, 2027" and ripe(wintered) == "Aug 9, 2027"
}

test "seed that's ripe on the day of the frost is too late" {
  expect ripe(plant(corn, "Jul 6")) == "Oct 14, 2027" and ripe(plant(corn, "Jul 7")) is none
  expect ripe(plant(beet, "Aug 15")) == "Aug 9, 2028" and ripe(plant(beet, "Aug 16")) is none

  answer = each("wintered", "Jun 1")
  expect ripe(plant(Variety { ..beet, days_to_seed: 166 }, answer)) is not none
  expect ripe(plant(Variety { ..beet, days_to_seed: 167 }, answer)) is none
}

test "a blank date means every day from the earliest flower through the first frost" {
  hardy = plant(Variety { ..corn, sow_from: -10 }, "", :next_door)
  expect flowers(hardy) == "Jun 10-Oct 15, 2027"

  // When she can start says nothing about her neighbor.
  late_start = Season { ..season, start: season.this_year.last + 30 }
  expect hardy.flowering(late_start) == hardy.flowering(season)

  expect flowers(plant(Variety { ..corn, sow_from: 117 }, "", :next_door)) == "Oct 15, 2027"
  expect flowers(plant(Variety { ..corn, sow_from: 118 }, "", :next_door)) is none
}

test "two plants cross unless a clear week separates their flowers" {
  plants = ["Apr 4", "Apr 5", "May 1", "May 27", "May 28"].map(date => plant(corn, date))
  expect crossing(plants, 2, season) == [plants[1], plants[3]]
}

test "a plant crosses with one just like it, but not with itself" {
  one = plant(corn, "May 1")
  expect crossing([one], 0, season).is_empty() and crossing([one, one], each(0, 1), season) == [one]
}

test "species and habit count as they do for choices" {
  selfer = plant(annual("Selfer", pollination: :selfing), "May 1")
  plants = [selfer, selfer, plant(corn, "May 1"), plant(beet, "wintered")]
  expect crossing(plants, 0, season) == [plants[2]] and crossing(plants, 3, season).is_empty()
}

test "a verdict says why a plant of hers is at risk, and a neighbor's never is" {
  plants = [
    plant(corn, "Jan 1"),
    plant(corn, "Jan 1", :next_door),
    plant(beet, "Aug 16"),
    plant(beet, "wintered"),
    plant(corn, "May 1"),
    plant(corn, "May 1", :next_door),
  ]

  verdicts = List.filled_by(plants.size, index => verdict_on(plants, index, season))
  expect verdicts[0] == :mine(:too_early, [plants[1], plants[4], plants[5]])
  expect verdicts[1] == :next_door(true) and verdicts[5] == :next_door(false)
  expect verdicts[2] == :mine(:too_late, [])
  expect verdicts.map(verdict => verdict.is_at_risk()) == [true, false, true, false, true, false]
}
