// Staggers flowering windows around others that can't move.
//
// The search takes a window that can't move as a slot with only one start. But it keeps every slot
// clear of the others, and obstacles may overlap, so they're first recut into pieces that don't.
import ./calendar { Day }
import ./stagger { Schedule, Slot, is_staggered }

// This is far beyond the calendar, and keeps any piece within a slot's bounds.
const horizon = 5_000_000

type ObstacleDay = Day where -horizon <= it <= horizon

// The days from `start` up to `end` are taken. If it's shared, a shared slot may still overlap it.
pub data Obstacle { start: ObstacleDay, end: ObstacleDay, is_shared: Bool } where start < end

pub spec fn Obstacle.allows(self, slot: Slot, start: Int) -> Bool {
  (@is_shared and slot.is_shared) or start + slot.length <= @start or @end <= start
}

// Whether `starts` staggers the wanted slots, and keeps each clear of every obstacle.
pub spec fn is_clear(slots: [Slot], wanted: [Bool], obstacles: [Obstacle], starts: [Int]) -> Bool {
  is_staggered(slots, wanted, starts) and every i in 0..slots.size {
    if wanted[i] {
      every obstacle in obstacles { obstacle.allows(slots[i], starts[i]) }
    }
  }
}

pub spec fn can_clear(slots: [Slot], wanted: [Bool], obstacles: [Obstacle]) -> Bool {
  any schedule: Schedule { is_clear(slots, wanted, obstacles, schedule.starts) }
}

// Returns a start for each slot, as early as the others and the obstacles allow, or none if there's
// no way to place those that are wanted.
pub fn starts_around(slots: [Slot], wanted: [Bool], obstacles: [Obstacle]) -> List<Day>? {
  require wanted.size == slots.size
  claim if result is some(starts) { is_clear(slots, wanted, obstacles, starts) }
  claim if result is none { not can_clear(slots, wanted, obstacles) }

  pieces = untangled(obstacles)
  all_slots = slots + pieces.map(piece => piece.slot())
  all_wanted = wanted + List.filled(pieces.size, true)
  found = try stagger.find_starts(all_slots, all_wanted)
  var starts = stagger.moved_up(all_slots, all_wanted, found)
  starts.truncate(slots.size)
  starts
}

pub fn Obstacle.slot(self) -> Slot {
  Slot { earliest: @start, latest: @start, length: @end - @start, is_shared: @is_shared }
}

// Returns pieces that take the same days as the obstacles, in order and with no overlaps. A day is
// shared only if all that take it are.
fn untangled(obstacles: [Obstacle]) -> List<Obstacle> {
  var pieces = List<Obstacle>(), day: ObstacleDay = -horizon
  while next_edge(obstacles, day) is some(end) {
    taking = obstacles.filter(obstacle => obstacle.start <= day < obstacle.end)
    if not taking.is_empty() {
      is_shared = taking.all(obstacle => obstacle.is_shared)
      add_piece(edit pieces, Obstacle { start: day, end, is_shared })
    }

    day = end
  }

  pieces
}

// Returns the first day after this one on which an obstacle starts or ends.
fn next_edge(obstacles: [Obstacle], day: Day) -> ObstacleDay? {
  ahead = obstacles.filter(obstacle => obstacle.end > day)
  ahead.map(obstacle => if obstacle.start > day { obstacle.start } else { obstacle.end }).min()
}

// Joins it to the last piece if it can, since each piece slows the search.
fn add_piece(edit pieces: List<Obstacle>, piece: Obstacle) {
  if pieces.last() is some(last) and last.end == piece.start and last.is_shared == piece.is_shared {
    pieces[pieces.size - 1] = Obstacle { ..piece, start: last.start }
  } else {
    pieces.push(piece)
  }
}
