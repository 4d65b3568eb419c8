// Why the search misses nothing: any way to place the slots can be rearranged to begin with one of
// the turns that it tries.
part of stagger

spec fn Slot.soonest_end(self, free: Int) -> Int { max(@earliest, free) + @length }

// The slots that are still waiting after this turn.
spec fn Turn.leaves(self, slots: [Slot], waiting: [Bool], free: Int) -> [Bool] {
  require waiting.size == slots.size

  range_list(0, slots.size).map(i => {
    is_invited = if @only is some(chosen) { i == chosen } else { slots[i].is_shared }
    is_in_time =
      max(slots[i].earliest, free) <= slots[i].latest and slots[i].soonest_end(free) <= @end
    waiting[i] and not (is_invited and is_in_time)
  })
}

// Whether what this turn leaves can still be placed.
spec fn Turn.leads_on(self, slots: [Slot], waiting: [Bool], free: Int) -> Bool {
  waiting.size == slots.size
    and can_place(slots, @leaves(slots, waiting, free), max(free, @end), @only is not none)
}

spec fn Turn.is_for(self, index: Int, end: Int) -> Bool {
  @only is some(chosen) and chosen == index and @end == end
}

spec fn Turn.is_shared_until(self, end: Int) -> Bool { @only is none and @end == end }

// Whether the other slot is sure to do as well in this one's place.
spec fn gives_way(slots: [Slot], free: Int, index: Int, other_index: Int) -> Bool {
  require 0 <= index < slots.size, 0 <= other_index < slots.size

  slot = slots[index]
  other = slots[other_index]
  can_swap = other.length == slot.length and max(other.earliest, free) <= max(slot.earliest, free)
  is_more_urgent = other.latest < slot.latest or other.latest == slot.latest and other_index < index
  not other.is_shared and (other.soonest_end(free) <= slot.earliest or can_swap and is_more_urgent)
}

spec fn is_worth_trying(slots: [Slot], waiting: [Bool], free: Int, index: Int) -> Bool {
  waiting.size == slots.size
    and 0 <= index < slots.size
    and waiting[index]
    and not slots[index].is_shared
    and every other in 0..slots.size {
      not (waiting[other] and gives_way(slots, free, index, other))
    }
}

spec fn has_unshared_turns(turns: [Turn], slots: [Slot], waiting: [Bool], free: Int) -> Bool {
  every i in 0..slots.size {
    if is_worth_trying(slots, waiting, free, i) {
      any turn in turns { turn.is_for(i, slots[i].soonest_end(free)) }
    }
  }
}

spec fn has_shared_turns(turns: [Turn], slots: [Slot], waiting: [Bool], free: Int) -> Bool {
  waiting.size == slots.size and every i in 0..slots.size {
    if waiting[i] and slots[i].is_shared {
      any turn in turns { turn.is_shared_until(slots[i].soonest_end(free)) }
    }
  }
}

// Whether the slot at `index` ends before any other waiting one starts.
spec fn is_ahead(slots: [Slot], waiting: [Bool], starts: [Int], index: Int) -> Bool {
  waiting.size == slots.size
    and starts.size == slots.size
    and 0 <= index < slots.size
    and waiting[index]
    and not slots[index].is_shared
    and every j in 0..slots.size {
      if waiting[j] and j != index { starts[index] + slots[index].length <= starts[j] }
    }
}

// Returns the index below `count` that's marked and has the lowest rank, or -1 if none is marked.
spec fn lowest(marks: [Bool], ranks: [Int], count: Int) -> Int {
  require count <= marks.size, count <= ranks.size
  claim result == -1 or 0 <= result < count and marks[result]
  claim every j in 0..count {
    if marks[j] { result >= 0 and ranks[result] <= ranks[j] }
  }

  if count <= 0 { return -1 }
  best = lowest(marks, ranks, count - 1)
  if marks[count - 1] and (best == -1 or ranks[count - 1] < ranks[best]) { count - 1 } else { best }
}

// If an unshared slot is ahead, it can take the next turn, or else change places with the one that
// it gives way to.
proof fn unshared_turn_leads_on(
  slots: [Slot],
  waiting: [Bool],
  free: Int,
  turns: [Turn],
  starts: [Int],
  first: Int,
) {
  require is_placement(slots, waiting, free, true, starts), is_ahead(slots, waiting, starts, first)
  require has_unshared_turns(turns, slots, waiting, free)
  claim any turn in turns { turn.leads_on(slots, waiting, free) }
  decreases (max(slots[first].earliest, free) - free, slots[first].latest - free, first)

  if range_list(0, slots.size).first_where(j => waiting[j] and gives_way(slots, free, first, j))
      is some(other) {
    if slots[other].soonest_end(free) <= slots[first].earliest {
      moved = starts.with_item_at(other, max(slots[other].earliest, free))
      unshared_turn_leads_on(slots, waiting, free, turns, moved, other)
    } else {
      swapped = starts.with_item_at(other, starts[first]).with_item_at(first, starts[other])
      unshared_turn_leads_on(slots, waiting, free, turns, swapped, other)
    }
  } else {
    // It gives way to none, so it has a turn, and the rest can stay where they are.
    prove is_worth_trying(slots, waiting, free, first)
  }
}

// If a shared slot is ahead, a turn can take all those that can end before the first unshared one.
proof fn shared_turn_leads_on(
  slots: [Slot],
  waiting: [Bool],
  free: Int,
  turns: [Turn],
  starts: [Int],
  first: Int,
) {
  require is_placement(slots, waiting, free, true, starts), 0 <= first < slots.size
  require waiting[first], slots[first].is_shared
  require every j in 0..slots.size {
    if waiting[j] { starts[first] <= starts[j] }
  }

  require has_shared_turns(turns, slots, waiting, free)
  claim any turn in turns { turn.leads_on(slots, waiting, free) }

  indexes = range_list(0, slots.size)
  next = lowest(indexes.map(i => waiting[i] and not slots[i].is_shared), starts, slots.size)
  in_time = indexes.map(
    i => waiting[i]
      and slots[i].is_shared
      and (next == -1 or slots[i].soonest_end(free) <= starts[next])
  )
  prove in_time[first]
  last = lowest(in_time, indexes.map(i => -slots[i].soonest_end(free)), slots.size)
  if turns.first_where(each => each.is_shared_until(slots[last].soonest_end(free))) is some(turn) {
    rest = turn.leaves(slots, waiting, free)

    // The turn takes exactly those that are in time.
    prove every i in 0..slots.size { rest[i] == (waiting[i] and not in_time[i]) }

    shows_a_placement(slots, rest, max(free, turn.end), false, starts)
  }
}

proof fn shows_a_placement(
  slots: [Slot],
  waiting: [Bool],
  free: Int,
  may_share: Bool,
  starts: [Int],
) {
  require is_placement(slots, waiting, free, may_share, starts)
  claim can_place(slots, waiting, free, may_share)
}

proof fn some_turn_leads_on(
  slots: [Slot],
  waiting: [Bool],
  free: Int,
  may_share: Bool,
  turns: [Turn],
) {
  require waiting.size == slots.size, waiting.has(true)
  require has_unshared_turns(turns, slots, waiting, free)
  require if may_share { has_shared_turns(turns, slots, waiting, free) }
  claim if can_place(slots, waiting, free, may_share) {
    any turn in turns { turn.leads_on(slots, waiting, free) }
  }

  prove every schedule: Schedule {
    if is_placement(slots, waiting, free, may_share, schedule.starts) {
      any turn in turns { turn.leads_on(slots, waiting, free) }
    }
  } by {
    first = lowest(waiting, schedule.starts, slots.size)
    if slots[first].is_shared {
      shared_turn_leads_on(slots, waiting, free, turns, schedule.starts, first)
    } else {
      unshared_turn_leads_on(slots, waiting, free, turns, schedule.starts, first)
    }
  }
}

// What's in `picked` has to be lined up in any placement, if at most its last slot is shared.
proof fn placement_lines_up(
  slots: [Slot],
  waiting: [Bool],
  free: Int,
  picked: [Slot],
  picked_at: [Int],
) {
  require waiting.size == slots.size, picked_at.size == picked.size
  require every n, at in picked_at {
    0 <= at < slots.size
      and waiting[at]
      and picked[n] == slots[at]
      and (n == picked.size - 1 or not slots[at].is_shared)
      and every earlier in 0..n { picked_at[earlier] != at }
  }

  claim if can_place(slots, waiting, free, true) { can_line_up(picked, free) }

  prove every schedule: Schedule {
    if is_placement(slots, waiting, free, true, schedule.starts) { can_line_up(picked, free) }
  } by {
    line_up = Schedule { starts: picked_at.map(at => schedule.starts.get(at) else 0) }
    prove is_lined_up(picked, free, line_up.starts)
  }
}
