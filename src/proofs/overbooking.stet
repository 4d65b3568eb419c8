// Why slots can't be lined up when some stretch of days has to hold more than its length.
part of stagger

// The total length of the slots that lie from `from` up to `to`, wherever they start.
spec fn length_confined(slots: [Slot], free: Int, from: Int, to: Int) -> Int {
  slots.sum(slot => if from <= max(slot.earliest, free) and slot.latest + slot.length <= to {
    slot.length
  } else {
    0
  })
}

// The total length of the slots that can't start before `from`.
spec fn length_from(slots: [Slot], free: Int, from: Int) -> Int {
  slots.sum(slot => if from <= max(slot.earliest, free) { slot.length } else { 0 })
}

// The total length of those among the first `count` that `starts` puts from `from` up to `to`.
spec fn length_placed(slots: [Slot], starts: [Int], count: Int, from: Int, to: Int) -> Int {
  if count <= 0 or count > slots.size or count > starts.size { return 0 }
  last = count - 1
  is_inside = from <= starts[last] and starts[last] + slots[last].length <= to
  length_placed(slots, starts, last, from, to) + if is_inside { slots[last].length } else { 0 }
}

// Each of the earlier slots is on one side or the other of the one at `at`.
proof fn split_around(
  slots: [Slot],
  free: Int,
  starts: [Int],
  count: Int,
  at: Int,
  from: Int,
  to: Int,
) {
  require is_lined_up(slots, free, starts), 0 <= count <= at < slots.size
  require from <= starts[at], starts[at] + slots[at].length <= to
  claim length_placed(slots, starts, count, from, to)
    == length_placed(slots, starts, count, from, starts[at])
      + length_placed(slots, starts, count, starts[at] + slots[at].length, to)

  if count > 0 { split_around(slots, free, starts, count - 1, at, from, to) }
}

proof fn placed_slots_fit(slots: [Slot], free: Int, starts: [Int], count: Int, from: Int, to: Int) {
  require is_lined_up(slots, free, starts), 0 <= count <= slots.size
  claim length_placed(slots, starts, count, from, to) <= max(to - from, 0)
  decreases count

  if count == 0 { return }
  last = count - 1
  end = starts[last] + slots[last].length
  if from <= starts[last] and end <= to {
    split_around(slots, free, starts, last, last, from, to)
    placed_slots_fit(slots, free, starts, last, from, starts[last])
    placed_slots_fit(slots, free, starts, last, end, to)
  } else {
    placed_slots_fit(slots, free, starts, last, from, to)
  }
}

// The slots that are due no later than the one at `at` all have to end by its deadline.
proof fn due_slots_are_confined(by_deadline: [Slot], free: Int, from: Int, at: Int, to: Int) {
  require 0 <= at <= by_deadline.size
  require every i in 0..at { by_deadline[i].latest + by_deadline[i].length <= to }
  claim length_from(by_deadline[..at], free, from) <= length_confined(by_deadline, free, from, to)
}

proof fn overfull_stretch_has_no_line_up(slots: [Slot], free: Int, from: Int, to: Int) {
  require length_confined(slots, free, from, to) > max(to - from, 0)
  claim not can_line_up(slots, free)

  prove every schedule: Schedule { not is_lined_up(slots, free, schedule.starts) } by {
    // What's confined to the stretch is placed in it, and what's placed in it fits.
    prove length_confined(slots, free, from, to)
      <= length_placed(slots, schedule.starts, slots.size, from, to)
    placed_slots_fit(slots, free, schedule.starts, slots.size, from, to)
  }
}
