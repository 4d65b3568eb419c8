// Finds starting days for a set of flowering windows, such that those which could cross don't
// overlap.
//
// Placing each window in the first gap would refuse some varieties just because of the order in
// which they were chosen, so this searches the orders too.
import ./calendar { Day }

// A window that can start on any day from `earliest` to `latest`. Two that are both shared may
// overlap.
pub data Slot { earliest: Day, latest: Day, length: Int, is_shared: Bool } where length >= 1

// Whether `starts` keeps each wanted slot in its own range, and clear of the others.
pub spec fn is_staggered(slots: [Slot], wanted: [Bool], starts: [Int]) -> Bool {
  wanted.size == slots.size and starts.size == slots.size and every i in 0..slots.size {
    if wanted[i] {
      slots[i].earliest <= starts[i] <= slots[i].latest and every j in 0..slots.size {
        if wanted[j] and i != j and not (slots[i].is_shared and slots[j].is_shared) {
          starts[i] + slots[i].length <= starts[j] or starts[j] + slots[j].length <= starts[i]
        }
      }
    }
  }
}

// Returns a start for each slot, or none if there's no way to stagger those that are wanted. The
// others are ignored.
pub fn find_starts(slots: [Slot], wanted: [Bool]) -> List<Day>? {
  require wanted.size == slots.size
  claim if result is some(starts) { is_staggered(slots, wanted, starts) }

  var dead_ends = DeadEnds()
  search(slots, wanted, Int.min_value(), true, edit dead_ends)
}

// A schedule is a series of turns. Each goes to one slot, or to all the shared slots that can
// finish within it.
data Turn { only: Size?, end: Day }

// For the slots that were waiting, and whether a shared turn could come next, the earliest day from
// which the search has failed. It would fail from any later day too.
type DeadEnds = Map<(List<Bool>, Bool), Day>

fn Slot.start_from(self, free: Day) -> Day { max(@earliest, free) }
fn Slot.end_from(self, free: Day) -> Day { @start_from(free) + @length }

fn Turn.holds(self, index: Size, slot: Slot, free: Day) -> Bool {
  is_invited = if @only is some(chosen) { index == chosen } else { slot.is_shared }
  is_invited and slot.start_from(free) <= slot.latest and slot.end_from(free) <= @end
}

// Places the waiting slots on or after the day `free`. One shared turn never follows another, as
// that would hold a slot back for one that it may overlap.
fn search(
  slots: [Slot],
  waiting: [Bool],
  free: Day,
  may_share: Bool,
  edit dead_ends: DeadEnds,
) -> List<Day>? {
  require waiting.size == slots.size
  claim if result is some(starts) {
    is_staggered(slots, waiting, starts) and every i in 0..slots.size {
      if waiting[i] { starts[i] >= free }
    }
  }

  if not waiting.has(true) { return slots.map(slot => slot.earliest) }

  key = (copy waiting, may_share)
  if dead_ends.get(key) is some(day) and day <= free { return none }

  for turn in turns_to_try(slots, waiting, free, may_share) {
    rest = List.filled_by(slots.size, i => waiting[i] and not turn.holds(i, slots[i], free))
    later =
      search(slots, rest, max(free, turn.end), turn.only is not none, edit dead_ends) else continue
    return List.filled_by(slots.size, i => if rest[i] {
      later[i]
    } else {
      slots[i].start_from(free)
    })
  }

  dead_ends[key] = free
  none
}

// Returns the turns that could come next, those that end soonest first.
fn turns_to_try(slots: [Slot], waiting: [Bool], free: Day, may_share: Bool) -> List<Turn> {
  var turns = List<Turn>(), unshared = List<Slot>()
  for index, slot in slots {
    if not waiting[index] { continue }
    if slot.start_from(free) > slot.latest { return [] }

    if not slot.is_shared {
      unshared.push(slot)
      turns.push(Turn { only: index, end: slot.end_from(free) })
    } else if may_share {
      turns.push_unique(Turn { only: none, end: slot.end_from(free) })
    }
  }

  if is_overbooked(unshared, free) { return [] }

  // There's no use in waiting for one slot while another would fit in before it.
  if unshared.map(slot => slot.end_from(free)).min() is some(soonest_end) {
    turns.retain(turn => not (turn.only is some(index) and slots[index].earliest >= soonest_end))
  }

  turns.sort_by(turn => turn.end)
  turns
}

// Whether some stretch of days has to hold more than its length. This ends most hopeless searches
// before they try every order.
fn is_overbooked(unshared: [Slot], free: Day) -> Bool {
  by_deadline = unshared.sorted_by(slot => slot.latest + slot.length)
  for opening in unshared {
    var day = opening.start_from(free)
    for slot in by_deadline {
      if slot.start_from(free) < opening.start_from(free) { continue }
      if day > slot.latest { return true }
      day += slot.length
    }
  }

  false
}
