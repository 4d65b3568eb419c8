import random

fn alone(earliest: Day, latest: Day, length: Int) -> Slot {
  Slot { earliest, latest, length, is_shared: false }
}

fn sharing(earliest: Day, latest: Day, length: Int) -> Slot {
  Slot { earliest, latest, length, is_shared: true }
}

fn starts_of(slots: [Slot]) -> List<Day>? {
  wanted = List.filled(slots.size, true)
  moved_up(slots, wanted, try find_starts(slots, wanted))
}

test "a window follows another as soon as that has ended" {
  expect starts_of([alone(0, 0, 10), alone(0, 10, 10)]) == [0, 10]
  expect starts_of([alone(0, 0, 10), alone(0, 9, 10)]) is none
}

test "the window that could start first waits, if another can't" {
  expect starts_of([alone(0, 30, 10), alone(5, 5, 10)]) == [15, 5]
}

test "shared windows don't wait for each other" {
  expect starts_of([sharing(0, 99, 10), sharing(2, 99, 30), sharing(4, 99, 5)]) == [0, 2, 4]
}

test "shared windows can go on both sides of another" {
  expect starts_of([sharing(0, 0, 10), alone(10, 10, 10), sharing(0, 20, 11)]) == [0, 10, 20]
}

test "a shared window doesn't wait for another that it has time to go before" {
  expect starts_of([sharing(0, 99, 10), sharing(2, 99, 30), alone(32, 99, 10)]) == [0, 2, 32]
}

test "the days that a shared window frees by going first go to the windows after it" {
  slots = [sharing(3, 6, 2), alone(6, 11, 1), alone(9, 14, 5), sharing(2, 8, 4)]
  expect starts_of(slots) == [3, 6, 9, 2]
}

test "a slot that isn't wanted is in nobody's way" {
  expect find_starts([alone(0, 0, 10), alone(0, 0, 10)], [false, true]) == [0, 0]
}

test "one window too many is refused without trying every order" {
  expect starts_of(List.filled_by(45, i => alone(i, 352, 8))) is not none
  expect starts_of(List.filled_by(46, i => alone(i, 352, 8))) is none
}

test "a shared window with no gap left for it is refused without trying every order" {
  crowd = List.filled_by(25, i => alone(0, 500 - (8 + i), 8 + i))
  expect starts_of(crowd) is not none
  expect starts_of(crowd + [sharing(0, 492, 8)]) is none
}

// The plain version, which tries every day for every slot.
fn can_extend(slots: [Slot], placed: [Day]) -> Bool {
  if placed.size == slots.size { return true }
  slot = slots[placed.size]
  for start in slot.earliest..=slot.latest {
    var is_clear = true
    for index, other_start in placed {
      other = slots[index]
      overlaps = start < other_start + other.length and other_start < start + slot.length
      if overlaps and not (slot.is_shared and other.is_shared) { is_clear = false }
    }

    if is_clear and can_extend(slots, placed + [start]) { return true }
  }

  false
}

fn random_slots(edit rng: random.Rng) -> List<Slot> {
  List.filled_by(2 + rng.below(5), _ => {
    earliest = rng.below(10)
    Slot {
      earliest,
      latest: earliest + rng.below(10),
      length: 1 + rng.below(5),
      is_shared: rng.below(3) == 0,
    }
  })
}

test "starts are found whenever trying every day finds some" (seed: u64) {
  var rng = random.new(seed)
  for _ in 0..30 {
    slots = random_slots(edit rng)
    expect (starts_of(slots) is not none) == can_extend(slots, [])
  }
}

test "no window could start sooner, with the others left where they are" (seed: u64) {
  var rng = random.new(seed)
  for _ in 0..100 {
    slots = random_slots(edit rng)
    starts = starts_of(slots) else continue
    for index, slot in slots {
      if starts[index] == slot.earliest { continue }
      var pinned =
        List.filled_by(slots.size, i => Slot { ..slots[i], earliest: starts[i], latest: starts[i] })
      pinned[index] = Slot { ..slot, latest: starts[index] - 1 }
      expect not can_extend(pinned, [])
    }
  }
}
