// Why slots can be placed around obstacles exactly when they can be staggered with the pieces.
part of obstacles

// Whether a slot that's shared, or isn't, has to stay off this day.
spec fn is_closed(obstacles: [Obstacle], day: Int, is_shared: Bool) -> Bool {
  any each in obstacles {
    each.start <= day < each.end and not (each.is_shared and is_shared)
  }
}

spec fn close_same_days(a: [Obstacle], b: [Obstacle]) -> Bool {
  every day: Int {
    every is_shared: Bool { is_closed(a, day, is_shared) == is_closed(b, day, is_shared) }
  }
}

spec fn are_in_order(pieces: [Obstacle]) -> Bool {
  every i in 0..pieces.size {
    every j in 0..i { pieces[j].end <= pieces[i].start }
  }
}

// Whether `all_slots` and `all_wanted` are the others, followed by a wanted slot for each piece.
spec fn are_joined(
  all_slots: [Slot],
  all_wanted: [Bool],
  slots: [Slot],
  wanted: [Bool],
  pieces: [Obstacle],
) -> Bool {
  wanted.size == slots.size
    and all_slots.size == slots.size + pieces.size
    and all_wanted.size == all_slots.size
    and every i in 0..all_slots.size {
      if i < slots.size {
        all_slots[i] == slots[i] and all_wanted[i] == wanted[i]
      } else {
        all_slots[i] == pieces[i - slots.size].slot() and all_wanted[i]
      }
    }
}

proof fn same_days_allow_the_same(a: [Obstacle], b: [Obstacle], slot: Slot, start: Int) {
  require close_same_days(a, b), slot.earliest <= start <= slot.latest
  require every each in a { each.allows(slot, start) }
  claim every each in b { each.allows(slot, start) }

  if b.first_where(each => not each.allows(slot, start)) is some(hit) {
    day = max(start, hit.start)
    prove is_closed(b, day, slot.is_shared)
  }
}

proof fn same_days_clear_the_same(
  slots: [Slot],
  wanted: [Bool],
  a: [Obstacle],
  b: [Obstacle],
  starts: [Int],
) {
  require close_same_days(a, b), is_clear(slots, wanted, a, starts)
  claim is_clear(slots, wanted, b, starts)

  prove every i in 0..slots.size {
    if wanted[i] {
      every each in b { each.allows(slots[i], starts[i]) }
    }
  } by {
    same_days_allow_the_same(a, b, slots[i], starts[i])
  }
}

proof fn clear_slots_stagger(
  all_slots: [Slot],
  all_wanted: [Bool],
  slots: [Slot],
  wanted: [Bool],
  obstacles: [Obstacle],
  pieces: [Obstacle],
) {
  require are_joined(all_slots, all_wanted, slots, wanted, pieces)
  require close_same_days(obstacles, pieces), are_in_order(pieces)
  claim if can_clear(slots, wanted, obstacles) { can_stagger(all_slots, all_wanted) }

  prove every schedule: Schedule {
    if is_clear(slots, wanted, obstacles, schedule.starts) { can_stagger(all_slots, all_wanted) }
  } by {
    same_days_clear_the_same(slots, wanted, obstacles, pieces, schedule.starts)
    starts = schedule.starts + pieces.map(piece => piece.start)
    prove is_staggered(all_slots, all_wanted, Schedule { starts }.starts)
  }
}
