// Staggers flowering windows around others that can't move.
//
// The search takes a window that can't move as a slot with only one start. But it keeps every slot
// clear of the others, and obstacles may overlap, so they're first recut into pieces that don't.
part proofs/pieces

import ./calendar { Day }
import ./stagger { Schedule, Slot, can_stagger, is_staggered }

// This is far beyond the calendar, and keeps any piece within a slot's bounds.
const horizon = 5_000_000

type ObstacleDay = Day where -horizon <= it <= horizon

// The days from `start` up to `end` are taken. If it's shared, a shared slot may still overlap it.
pub data Obstacle { start: ObstacleDay, end: ObstacleDay, is_shared: Bool } where start < end

pub spec fn Obstacle.allows(self, slot: Slot, start: Int) -> Bool {
  (@is_shared and slot.is_shared) or start + slot.length <= @start or @end <= start
}

// Whether `starts` staggers the wanted slots, and keeps each clear of every obstacle.
pub spec fn is_clear(slots: [Slot], wanted: [Bool], obstacles: [Obstacle], starts: [Int]) -> Bool {
  is_staggered(slots, wanted, starts) and every i in 0..slots.size {
    if wanted[i] {
      every obstacle in obstacles { obstacle.allows(slots[i], starts[i]) }
    }
  }
}

pub spec fn can_clear(slots: [Slot], wanted: [Bool], obstacles: [Obstacle]) -> Bool {
  any schedule: Schedule { is_clear(slots, wanted, obstacles, schedule.starts) }
}

// Returns a start for each slot, as early as the others and the obstacles allow, or none if there's
// no way to place those that are wanted.
pub fn starts_around(slots: [Slot], wanted: [Bool], obstacles: [Obstacle]) -> List<Day>? {
  require wanted.size == slots.size
  claim if result is some(starts) { is_clear(slots, wanted, obstacles, starts) }
  claim if result is none { not can_clear(slots, wanted, obstacles) }

  pieces = untangled(obstacles)
  all_slots = slots + pieces.map(piece => piece.slot())
  all_wanted = wanted + List.filled(pieces.size, true)
  proof clear_slots_stagger(all_slots, all_wanted, slots, wanted, obstacles, pieces)
  found = try stagger.find_starts(all_slots, all_wanted)
  var starts = stagger.moved_up(all_slots, all_wanted, found)
  starts.truncate(slots.size)
  proof same_days_clear_the_same(slots, wanted, pieces, obstacles, starts)
  starts
}

pub fn Obstacle.slot(self) -> Slot {
  Slot { earliest: @start, latest: @start, length: @end - @start, is_shared: @is_shared }
}

// Returns pieces that take the same days as the obstacles, in order and with no overlaps. A day is
// shared only if all that take it are.
fn untangled(obstacles: [Obstacle]) -> List<Obstacle> {
  claim are_in_order(result) and close_same_days(obstacles, result)

  var pieces = List<Obstacle>(), day: ObstacleDay = -horizon
  while next_edge(obstacles, day) is some(end) {
    // The pieces close just what the obstacles do, up to `day`.
    invariant every earlier: Int {
      every is_shared: Bool {
        is_closed(pieces, earlier, is_shared)
          == (earlier < day and is_closed(obstacles, earlier, is_shared))
      }
    }

    taking = obstacles.filter(obstacle => obstacle.start <= day < obstacle.end)
    if not taking.is_empty() {
      is_shared = taking.all(obstacle => obstacle.is_shared)
      add_piece(edit pieces, Obstacle { start: day, end, is_shared })
    }

    day = end
  }

  pieces
}

// Returns the first day after this one on which an obstacle starts or ends.
fn next_edge(obstacles: [Obstacle], day: Day) -> ObstacleDay? {
  claim if result is some(edge) {
    day < edge and every each in obstacles {
      not (day < each.start < edge) and not (day < each.end < edge)
    }
  } else {
    every each in obstacles { each.end <= day }
  }

  ahead = obstacles.filter(obstacle => obstacle.end > day)
  ahead.map(obstacle => if obstacle.start > day { obstacle.start } else { obstacle.end }).min()
}

// Joins it to the last piece if it can, since each piece slows the search.
fn add_piece(edit pieces: List<Obstacle>, piece: Obstacle) {
  proved require are_in_order(pieces), every each in pieces { each.end <= piece.start }
  claim are_in_order(pieces) and every each in pieces { each.end <= piece.end }
  claim every day: Int {
    every is_shared: Bool {
      is_closed(pieces, day, is_shared)
        == (is_closed(old pieces, day, is_shared)
          or (piece.start <= day < piece.end and not (piece.is_shared and is_shared)))
    }
  }

  if pieces.last() is some(last) and last.end == piece.start and last.is_shared == piece.is_shared {
    pieces[pieces.size - 1] = Obstacle { ..piece, start: last.start }
  } else {
    pieces.push(piece)
  }
}
