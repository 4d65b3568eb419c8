import random

fn taken(start: Day, end: Day, is_shared: Bool = false) -> Obstacle {
  Obstacle { start, end, is_shared }
}

fn start_of(slot: Slot, obstacles: [Obstacle]) -> Day? {
  starts_around([slot], [true], obstacles).map(starts => starts[0])
}

const window = Slot { earliest: 0, latest: 50, length: 10, is_shared: false }

test "a window takes the first gap that holds it" {
  expect start_of(window, [taken(20, 30), taken(5, 10)]) == 10
  expect start_of(window, [taken(19, 30), taken(5, 10)]) == 30
  expect start_of(window, [taken(9, 51)]) is none
}

test "obstacles may overlap each other" {
  expect start_of(window, [taken(0, 30), taken(0, 30), taken(5, 8), taken(25, 40)]) == 40
}

test "a shared window overlaps only the days that nothing unshared takes" {
  obstacles = [taken(0, 40, is_shared: true), taken(5, 15)]
  expect start_of(Slot { ..window, is_shared: true }, obstacles) == 15
  expect start_of(window, obstacles) == 40
}

test "many obstacles that overlap make one piece" {
  expect untangled(List.filled_by(300, day => taken(day, day + 20))) == [taken(0, 319)]
}

// The plain version, which tries every day for every slot. What's placed becomes an obstacle.
fn can_place_all(slots: [Slot], obstacles: [Obstacle]) -> Bool {
  slot = slots.first() else return true
  for start in slot.earliest..=slot.latest {
    placed = taken(start, start + slot.length, slot.is_shared)
    is_blocked = obstacles.any(other => {
      other.start < placed.end and start < other.end and not (other.is_shared and slot.is_shared)
    })

    if not is_blocked and can_place_all(slots[1..], obstacles + [placed]) { return true }
  }

  false
}

test "starts are found whenever trying every day finds some, and they're clear" (seed: u64) {
  var rng = random.new(seed)
  for _ in 0..30 {
    obstacles = List.filled_by(rng.below(5), _ => {
      start = rng.below(20)
      taken(start, start + 1 + rng.below(6), rng.below(2) == 0)
    })

    slots = List.filled_by(1 + rng.below(4), _ => {
      earliest = rng.below(10)
      Slot {
        earliest,
        latest: earliest + rng.below(14),
        length: 1 + rng.below(5),
        is_shared: rng.below(3) == 0,
      }
    })

    found = starts_around(slots, List.filled(slots.size, true), obstacles)
    expect (found is not none) == can_place_all(slots, obstacles)

    starts = found else continue
    pinned =
      List.filled_by(slots.size, i => Slot { ..slots[i], earliest: starts[i], latest: starts[i] })
    expect can_place_all(pinned, obstacles)
  }
}
