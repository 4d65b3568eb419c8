// Finds starting days for a set of flowering windows, such that those which could cross don't
// overlap.
//
// Placing each window in the first gap would refuse some varieties just because of the order in
// which they were chosen, so this searches the orders too.
part proofs/overbooking, proofs/turns

import ./calendar { Day }

// These bounds are far beyond the calendar's, and keep the search from overflowing.
type SlotDay = Day where -10_000_000 <= it <= 10_000_000
type SlotLength = Int where 1 <= it <= 10_000_000

// A window that can start on any day from `earliest` to `latest`. Two that are both shared may
// overlap.
pub data Slot { earliest: SlotDay, latest: SlotDay, length: SlotLength, is_shared: Bool }

// Whether there are starting days on which the two would overlap.
pub fn Slot.can_meet(self, other: Slot) -> Bool {
  @earliest < other.latest + other.length and other.earliest < @latest + @length
}

// A start for each slot.
pub spec data Schedule { starts: List<Int> }

// Whether `starts` keeps each wanted slot in its own range, and clear of the others.
pub spec fn is_staggered(slots: [Slot], wanted: [Bool], starts: [Int]) -> Bool {
  wanted.size == slots.size and starts.size == slots.size and every i in 0..slots.size {
    if wanted[i] {
      slots[i].earliest <= starts[i] <= slots[i].latest and every j in 0..slots.size {
        if wanted[j] and i != j and not (slots[i].is_shared and slots[j].is_shared) {
          starts[i] + slots[i].length <= starts[j] or starts[j] + slots[j].length <= starts[i]
        }
      }
    }
  }
}

pub spec fn can_stagger(slots: [Slot], wanted: [Bool]) -> Bool {
  any schedule: Schedule { is_staggered(slots, wanted, schedule.starts) }
}

// Returns a start for each slot, or none if there's no way to stagger those that are wanted. The
// others are ignored.
pub fn find_starts(slots: [Slot], wanted: [Bool]) -> List<Day>? {
  require wanted.size == slots.size
  claim if result is some(starts) { is_staggered(slots, wanted, starts) }
  claim if result is none { not can_stagger(slots, wanted) }

  var dead_ends = DeadEnds()
  search(slots, wanted, Int.min_value(), true, edit dead_ends)
}

// Moves each wanted slot to the earliest day that the others leave it. The search can put a shared
// slot after another that it has time to go before.
pub fn moved_up(slots: [Slot], wanted: [Bool], take starts: List<Day>) -> List<Day> {
  proved require is_staggered(slots, wanted, starts)
  claim is_staggered(slots, wanted, result)

  // In this order, the days that one slot frees are no use to those before it.
  for index in List.filled_by(slots.size, i => i).sorted_by(i => starts[i]) {
    invariant is_staggered(slots, wanted, starts)

    if not wanted[index] { continue }
    var day = slots[index].earliest
    while day < starts[index] {
      invariant is_staggered(slots, wanted, starts) and day >= slots[index].earliest

      if in_the_way(slots, wanted, starts, index, day) is some(other) {
        day = starts[other] + slots[other].length
      } else {
        starts[index] = day
      }
    }
  }

  starts
}

// Returns a slot that the one at `index` would run into, if it started on `day`.
fn in_the_way(slots: [Slot], wanted: [Bool], starts: [Day], index: Size, day: Day) -> Size? {
  slot = slots[index]
  for other_index, other in slots {
    if other_index == index or not wanted[other_index] or (slot.is_shared and other.is_shared) {
      continue
    }

    start = starts[other_index]
    if day < start + other.length and start < day + slot.length { return other_index }
  }

  none
}

// A schedule is a series of turns. Each goes to one slot, or to all the shared slots that can
// finish within it.
data Turn { only: Size?, end: Day }

// For the slots that were waiting, and whether a shared turn could come next, the earliest day from
// which the search has failed. It would fail from any later day too.
type DeadEnds = Map<(List<Bool>, Bool), Day>

fn Slot.start_from(self, free: Day) -> Day { max(@earliest, free) }
fn Slot.end_from(self, free: Day) -> Day { @start_from(free) + @length }

fn Turn.holds(self, index: Size, slot: Slot, free: Day) -> Bool {
  is_invited = if @only is some(chosen) { index == chosen } else { slot.is_shared }
  is_invited and slot.start_from(free) <= slot.latest and slot.end_from(free) <= @end
}

// Whether `starts` staggers the waiting slots on or after `free`. Unless `may_share`, an unshared
// one has to come first.
spec fn is_placement(
  slots: [Slot],
  waiting: [Bool],
  free: Int,
  may_share: Bool,
  starts: [Int],
) -> Bool {
  is_staggered(slots, waiting, starts) and every i in 0..slots.size {
    if waiting[i] {
      starts[i] >= free
        and (may_share or not slots[i].is_shared or any j in 0..slots.size {
          waiting[j] and not slots[j].is_shared and starts[j] < starts[i]
        })
    }
  }
}

spec fn can_place(slots: [Slot], waiting: [Bool], free: Int, may_share: Bool) -> Bool {
  any schedule: Schedule {
    is_placement(slots, waiting, free, may_share, schedule.starts)
  }
}

spec fn are_dead_ends(dead_ends: DeadEnds, slots: [Slot]) -> Bool {
  every key, day in dead_ends { not can_place(slots, key.0, day, key.1) }
}

// Places the waiting slots on or after the day `free`. One shared turn never follows another, as
// that would hold a slot back for one that it may overlap.
fn search(
  slots: [Slot],
  waiting: [Bool],
  free: Day,
  may_share: Bool,
  edit dead_ends: DeadEnds,
) -> List<Day>? {
  require waiting.size == slots.size
  proved require are_dead_ends(dead_ends, slots)
  claim are_dead_ends(dead_ends, slots)
  claim if result is none { not can_place(slots, waiting, free, may_share) }
  claim if result is some(starts) {
    is_staggered(slots, waiting, starts) and every i in 0..slots.size {
      if waiting[i] { starts[i] >= free }
    }
  }

  if not waiting.has(true) { return slots.map(slot => slot.earliest) }

  key = (copy waiting, may_share)
  if dead_ends.get(key) is some(day) and day <= free { return none }

  turns = turns_to_try(slots, waiting, free, may_share)
  for at, turn in turns {
    invariant are_dead_ends(dead_ends, slots)
    invariant every tried in turns[..at] { not tried.leads_on(slots, waiting, free) }

    rest = List.filled_by(slots.size, i => waiting[i] and not turn.holds(i, slots[i], free))
    prove rest == turn.leaves(slots, waiting, free)
    later =
      search(slots, rest, max(free, turn.end), turn.only is not none, edit dead_ends) else continue
    return List.filled_by(slots.size, i => if rest[i] {
      later[i]
    } else {
      slots[i].start_from(free)
    })
  }

  dead_ends[key] = free
  none
}

// Returns the turns that could come next, those that end soonest first.
fn turns_to_try(slots: [Slot], waiting: [Bool], free: Day, may_share: Bool) -> List<Turn> {
  require waiting.size == slots.size
  proved require waiting.has(true)
  claim if can_place(slots, waiting, free, may_share) {
    any turn in result { turn.leads_on(slots, waiting, free) }
  }

  var shared = List<Slot>(), unshared = List<Slot>(), unshared_at = List<Size>()
  for index, slot in slots {
    invariant unshared.size == unshared_at.size and every n, at in unshared_at {
      at < index
        and waiting[at]
        and unshared[n] == slots[at]
        and not slots[at].is_shared
        and every earlier in 0..n { unshared_at[earlier] < at }
    }

    invariant every each in shared {
      each.is_shared and any i in 0..index { waiting[i] and slots[i] == each }
    }

    invariant every i in 0..index {
      if waiting[i] {
        if slots[i].is_shared { shared.has(slots[i]) } else { unshared_at.has(i) }
      }
    }

    if not waiting[index] { continue }
    if slot.start_from(free) > slot.latest { return [] }

    if slot.is_shared {
      shared.push_unique(slot)
    } else {
      unshared.push(slot)
      unshared_at.push(index)
    }
  }

  prove if can_place(slots, waiting, free, may_share) { can_place(slots, waiting, free, true) }
  proof placement_lines_up(slots, waiting, free, unshared, unshared_at)
  if is_overbooked(unshared, free) { return [] }

  spec all_unshared = unshared

  // Any one shared slot has to be kept as clear of these as they are of each other.
  for slot in shared {
    invariant unshared == all_unshared

    unshared.push(slot)
    proof if range_list(0, slots.size).first_where(i => waiting[i] and slots[i] == slot)
        is some(at) {
      placement_lines_up(slots, waiting, free, unshared, unshared_at + [at])
    }

    if is_overbooked(unshared, free) { return [] }
    _ = unshared.pop()
  }

  var turns = List<Turn>()
  if may_share {
    for n, slot in shared {
      invariant every each in shared[..n] {
        any turn in turns { turn.is_shared_until(each.soonest_end(free)) }
      }

      turns.push_unique(Turn { only: none, end: slot.end_from(free) })
    }
  }

  for n, slot in unshared {
    invariant if may_share { has_shared_turns(turns, slots, waiting, free) }
    invariant every i in unshared_at[..n] {
      if is_worth_trying(slots, waiting, free, i) {
        any turn in turns { turn.is_for(i, slots[i].soonest_end(free)) }
      }
    }

    if should_wait(unshared, n, free) { continue }
    turns.push(Turn { only: unshared_at[n], end: slot.end_from(free) })
  }

  prove has_unshared_turns(turns, slots, waiting, free)
  proof some_turn_leads_on(slots, waiting, free, may_share, turns)
  turns.sort_by(turn => turn.end)
  turns
}

// Whether another slot is sure to do as well in this one's place. That's one that fits in before
// it, or one that's just as long, can start as soon, and is more urgent.
fn should_wait(unshared: [Slot], index: Size, free: Day) -> Bool {
  require index < unshared.size
  proved require every each in unshared { not each.is_shared }
  claim if result {
    any other in 0..unshared.size { gives_way(unshared, free, index, other) }
  }

  slot = unshared[index]
  for other_index, other in unshared {
    if other.end_from(free) <= slot.earliest { return true }

    can_swap = other.length == slot.length and other.start_from(free) <= slot.start_from(free)
    if can_swap and (other.latest, other_index) < (slot.latest, index) { return true }
  }

  false
}

// Whether `starts` keeps each slot in its own range, on or after `free`, and clear of all the
// others.
spec fn is_lined_up(slots: [Slot], free: Int, starts: [Int]) -> Bool {
  starts.size == slots.size and every i in 0..slots.size {
    max(slots[i].earliest, free) <= starts[i] <= slots[i].latest and every j in 0..i {
      starts[i] + slots[i].length <= starts[j] or starts[j] + slots[j].length <= starts[i]
    }
  }
}

spec fn can_line_up(slots: [Slot], free: Int) -> Bool {
  any schedule: Schedule { is_lined_up(slots, free, schedule.starts) }
}

// Whether some stretch of days has to hold more than its length. This ends most hopeless searches
// before they try every order.
fn is_overbooked(unshared: [Slot], free: Day) -> Bool {
  claim if result { not can_line_up(unshared, free) }

  by_deadline = unshared.sorted_by(slot => slot.latest + slot.length)
  for opening in unshared {
    from = opening.start_from(free)
    var day = from
    for at, slot in by_deadline {
      invariant day == from + length_from(by_deadline[..at], free, from) and day >= from

      if slot.start_from(free) < from { continue }
      if day > slot.latest {
        proof {
          to = slot.latest + slot.length
          due_slots_are_confined(by_deadline, free, from, at + 1, to)
          overfull_stretch_has_no_line_up(unshared, free, from, to)
        }

        return true
      }

      day += slot.length
    }
  }

  false
}
