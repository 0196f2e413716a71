// The rules of the race, for one sled at a time. The search works on whole bitboards, and these
// rules referee the racing line that it finds.
import ./track { Checkpoint, Ground, Point, Track }

// In cells per turn, to the east and to the south.
pub data Velocity { x: Int, y: Int }

// A sled between turns. It has crossed that many of the lap's checkpoints.
pub data Sled { at: Point, velocity: Velocity, crossed: Size }

// A time within a move, which is `part / whole` of the way through it.
pub data Instant { part: Int, whole: Int }

// No ground lets either part of a velocity change by more than this in a turn.
pub const max_change = 2

pub const at_rest = Velocity { x: 0, y: 0 }
pub const start_of_move = Instant { part: 0, whole: 1 }
const end_of_move = Instant { part: 1, whole: 1 }

pub fn Instant.is_before(self, other: Instant) -> Bool { @part * other.whole < other.part * @whole }

// The ground is that of the cell where the turn starts.
pub fn can_steer(ground: Ground, from: Velocity, to: Velocity) -> Bool {
  claim result == (allows(ground, from.x, to.x) and allows(ground, from.y, to.y))

  can_change(ground, from.x, to.x) and can_change(ground, from.y, to.y)
}

// This is the table of grounds in README.md.
pub spec fn allows(ground: Ground, from: Int, to: Int) -> Bool {
  match ground {
    :wall => false
    :packed_snow => from - 1 <= to <= from + 1
    :ice => to == from
    :deep_snow if from > 1 => from - 2 <= to <= from - 1
    :deep_snow if from < -1 => from + 1 <= to <= from + 2
    :deep_snow => from - 1 <= to <= from + 1 and -1 <= to <= 1
  }
}

// Says whether one part of a velocity may change so in one turn.
pub fn can_change(ground: Ground, from: Int, to: Int) -> Bool {
  claim result == allows(ground, from, to)
  claim if ground is :packed_snow { result == (from - 1 <= to <= from + 1) }
  claim if ground is :ice { result == (to == from) }
  claim if ground is :deep_snow and result { -1 <= to <= 1 or to * to < from * from }
  claim if result { (to - from).abs() <= max_change }

  // Whatever the ground, a sled gains at most 1, loses at most 2, and stops before it turns back.
  claim if result and from >= 0 { from - 2 <= to <= from + 1 and (to >= 0 or from == 0) }
  claim if result and from <= 0 { from - 1 <= to <= from + 2 and (to <= 0 or from == 0) }

  // Snow never traps a sled. It can always slow down, set off from rest and keep crawling.
  claim if ground is :packed_snow | :deep_snow {
    if to == from - from.sign() or (-1 <= to <= 1 and (from == 0 or from == to)) { result }
  }

  match ground {
    :wall => false
    :packed_snow => (to - from).abs() <= 1
    :ice => to == from
    :deep_snow => if from.abs() <= 1 {
      (to - from).abs() <= 1 and to.abs() <= 1
    } else {
      to == from - from.sign() or to == from - 2 * from.sign()
    }
  }
}

// A move is a straight line between the centers of two cells. It's clear if it touches no wall, not
// even at a corner.
pub fn is_clear(track: Track, from: Point, move: Velocity) -> Bool {
  claim result == every y in min(move.y, 0)..=max(move.y, 0) {
    every x in min(move.x, 0)..=max(move.x, 0) {
      not (touches(move.x, move.y, x, y) and is_wall(track, from.x + x, from.y + y))
    }
  }

  reach = move.x.abs() + move.y.abs()
  for y in min(move.y, 0)..=max(move.y, 0) {
    for x in min(move.x, 0)..=max(move.x, 0) {
      is_on_path = 2 * (move.x * y - move.y * x).abs() <= reach
      if is_on_path and track.cell(from.x + x, from.y + y).ground is :wall { return false }
    }
  }

  true
}

spec fn is_wall(track: Track, x: Int, y: Int) -> Bool {
  if not (0 <= x < track.width and 0 <= y < track.height) { return true }
  symbol = track.symbols.get(y * track.width + x) else return true
  symbol == '#' or symbol == ' '
}

// Says whether a move touches the cell that's (x, y) away from where it starts.
pub spec fn touches(east: Int, south: Int, x: Int, y: Int) -> Bool {
  min(east, 0) <= x <= max(east, 0)
    and min(south, 0) <= y <= max(south, 0)
    and 2 * (east * y - south * x).abs() <= east.abs() + south.abs()
}

// Says whether the sled is in that cell or on its edge, `part / whole` of the way through a move.
spec fn is_over(move: Velocity, part: Int, whole: Int, x: Int, y: Int) -> Bool {
  0 <= part <= whole
    and whole > 0
    and -whole <= 2 * (move.x * part - x * whole) <= whole
    and -whole <= 2 * (move.y * part - y * whole) <= whole
}

// At no instant of a clear move is the sled in a wall or on the edge of one.
pub proof fn never_clips(
  track: Track,
  from: Point,
  move: Velocity,
  part: Int,
  whole: Int,
  x: Int,
  y: Int,
) {
  require is_over(move, part, whole, x, y)
  claim if is_clear(track, from, move) { not is_wall(track, from.x + x, from.y + y) }

  prove touches(move.x, move.y, x, y)
}

// A move is only refused for a wall that it touches, and the sled really is in such a cell or on
// its edge. That's so when it has come as far, across plus down, as the cell's center is.
pub proof fn touching_is_real(move: Velocity, x: Int, y: Int) {
  require touches(move.x, move.y, x, y)
  claim is_over(move, x.abs() + y.abs(), max(move.x.abs() + move.y.abs(), 1), x, y)
}

// Says whether a move has got to the column and the row of the cell that's (x, y) away, by
// `part / whole` of the way through. If it ever touches that cell, it has touched it by then.
pub spec fn has_reached(move: Velocity, part: Int, whole: Int, x: Int, y: Int) -> Bool {
  (2 * x.abs() - 1) * whole <= 2 * move.x.abs() * part
    and (2 * y.abs() - 1) * whole <= 2 * move.y.abs() * part
}

// A cell that the sled is in or on the edge of, at or before an instant, has been reached by then.
pub proof fn every_touch_is_reached(move: Velocity, touch: Instant, by: Instant, x: Int, y: Int) {
  require is_over(move, touch.part, touch.whole, x, y)
  require by.whole > 0, touch.part * by.whole <= by.part * touch.whole
  claim touches(move.x, move.y, x, y) and has_reached(move, by.part, by.whole, x, y)
}

// A cell that's been reached really has been touched. If the sled hasn't yet come as far as in
// `touching_is_real`, it's in that cell or on its edge at this very instant.
pub proof fn reaching_is_real(move: Velocity, part: Int, whole: Int, x: Int, y: Int) {
  require touches(move.x, move.y, x, y), has_reached(move, part, whole, x, y)
  require 0 <= part <= whole, whole > 0
  claim (x.abs() + y.abs()) * whole <= part * max(move.x.abs() + move.y.abs(), 1)
    or is_over(move, part, whole, x, y)
}

// Returns when a move reaches a checkpoint's line from behind, if it does.
pub fn crossing(checkpoint: Checkpoint, from: Point, move: Velocity) -> Instant? {
  claim if result is not none {
    match checkpoint.direction {
      :north => from.y > checkpoint.first.y >= from.y + move.y
      :east => from.x < checkpoint.first.x <= from.x + move.x
      :south => from.y < checkpoint.first.y <= from.y + move.y
      :west => from.x > checkpoint.first.x >= from.x + move.x
    }
  }

  claim if result is some(time) { is_crossing(checkpoint, from, move, time.part, time.whole) }
  claim (result is not none) == crosses(checkpoint, from.x, from.y, move)
  claim if result is some(time) {
    time.part == gap(checkpoint, from.x, from.y) and time.whole == approach(checkpoint, move)
  }

  Checkpoint { direction, first, last, .. } = checkpoint
  speed = move.x * direction.x + move.y * direction.y
  distance = (first.x - from.x) * direction.x + (first.y - from.y) * direction.y
  if not (0 < distance <= speed) { return none }

  // The line's ends and the sled's drift along it, measured from where the move starts.
  (low, high, drift) = if direction.x == 0 {
    (first.x - from.x, last.x - from.x, move.x)
  } else {
    (first.y - from.y, last.y - from.y, move.y)
  }

  if not ((2 * low - 1) * speed <= 2 * drift * distance <= (2 * high + 1) * speed) { return none }
  Instant { part: distance, whole: speed }
}

// Says whether a move from (x, y) crosses a checkpoint.
pub spec fn crosses(checkpoint: Checkpoint, x: Int, y: Int, move: Velocity) -> Bool {
  (first, last) = (checkpoint.first, checkpoint.last)
  (distance, speed) = (gap(checkpoint, x, y), approach(checkpoint, move))
  0 < distance <= speed
    and if checkpoint.direction is :north | :south {
      (2 * (first.x - x) - 1) * speed <= 2 * move.x * distance <= (2 * (last.x - x) + 1) * speed
    } else {
      (2 * (first.y - y) - 1) * speed <= 2 * move.y * distance <= (2 * (last.y - y) + 1) * speed
    }
}

// How far (x, y) is behind a checkpoint's line.
pub spec fn gap(checkpoint: Checkpoint, x: Int, y: Int) -> Int {
  match checkpoint.direction {
    :north => y - checkpoint.first.y
    :east => checkpoint.first.x - x
    :south => checkpoint.first.y - y
    :west => x - checkpoint.first.x
  }
}

// How much of that a move makes up.
pub spec fn approach(checkpoint: Checkpoint, move: Velocity) -> Int {
  match checkpoint.direction {
    :north => -move.y
    :east => move.x
    :south => move.y
    :west => -move.x
  }
}

// Says whether the sled is on a checkpoint's line and heading the right way, `part / whole` of the
// way through a move.
spec fn is_crossing(
  checkpoint: Checkpoint,
  from: Point,
  move: Velocity,
  part: Int,
  whole: Int,
) -> Bool {
  (first, last) = (checkpoint.first, checkpoint.last)
  (x, y) = (from.x * whole + move.x * part, from.y * whole + move.y * part)
  is_on_row =
    y == first.y * whole and (2 * first.x - 1) * whole <= 2 * x <= (2 * last.x + 1) * whole
  is_on_column =
    x == first.x * whole and (2 * first.y - 1) * whole <= 2 * y <= (2 * last.y + 1) * whole
  0 < part <= whole and match checkpoint.direction {
    :north => is_on_row and move.y < 0
    :east => is_on_column and move.x > 0
    :south => is_on_row and move.y > 0
    :west => is_on_column and move.x < 0
  }
}

// No crossing is missed. If the sled is on the line and heading the right way at any instant after
// a move begins, that's the instant that's found.
pub proof fn every_crossing_is_found(
  checkpoint: Checkpoint,
  from: Point,
  move: Velocity,
  part: Int,
  whole: Int,
) {
  require is_crossing(checkpoint, from, move, part, whole)
  claim crossing(checkpoint, from, move) is some(time) and time.part * whole == part * time.whole

  (first, last) = (checkpoint.first, checkpoint.last)
  (left, right, top, bottom) =
    (first.x - from.x, last.x - from.x, first.y - from.y, last.y - from.y)
  match checkpoint.direction {
    :north => same_instant(part, whole, -top, -move.y, move.x, left, right)
    :east => same_instant(part, whole, left, move.x, move.y, top, bottom)
    :south => same_instant(part, whole, top, move.y, move.x, left, right)
    :west => same_instant(part, whole, -left, -move.x, move.y, top, bottom)
  }
}

// `distance / speed` is the same fraction as `part / whole`, so it's within the same limits.
proof fn same_instant(
  part: Int,
  whole: Int,
  distance: Int,
  speed: Int,
  drift: Int,
  low: Int,
  high: Int,
) {
  require 0 < part <= whole, speed > 0, distance * whole == part * speed
  require (2 * low - 1) * whole <= 2 * drift * part <= (2 * high + 1) * whole
  claim 0 < distance <= speed
  claim (2 * low - 1) * speed <= 2 * drift * distance <= (2 * high + 1) * speed
}

// Returns how many checkpoints have been crossed after a move. Each one counts only if the move
// reaches it after the one before it.
pub fn progress(checkpoints: [Checkpoint], crossed: Size, from: Point, move: Velocity) -> Size {
  require crossed <= checkpoints.size
  claim crossed <= result <= checkpoints.size
  claim result == count_after(checkpoints, crossed, crossed, from.x, from.y, move)
  claim every i in crossed..result { is_next(checkpoints, crossed, i, from.x, from.y, move) }
  claim result == checkpoints.size
    or not is_next(checkpoints, crossed, result, from.x, from.y, move)

  var now = start_of_move
  for i in crossed..checkpoints.size {
    invariant every done in crossed..i { is_next(checkpoints, crossed, done, from.x, from.y, move) }
    invariant if i == crossed {
      now == start_of_move
    } else {
      now.part == gap(checkpoints[i - 1], from.x, from.y)
        and now.whole == approach(checkpoints[i - 1], move)
    }

    reached = crossing(checkpoints[i], from, move) else return i
    if not now.is_before(reached) { return i }
    now = reached
  }

  checkpoints.size
}

// The count after a move from (x, y), if it gets as far as checkpoint i.
pub spec fn count_after(
  checkpoints: [Checkpoint],
  crossed: Int,
  i: Int,
  x: Int,
  y: Int,
  move: Velocity,
) -> Int {
  decreases checkpoints.size - i
  claim i <= result and not is_next(checkpoints, crossed, result, x, y, move)
  claim every passed in i..result { is_next(checkpoints, crossed, passed, x, y, move) }

  if is_next(checkpoints, crossed, i, x, y, move) {
    count_after(checkpoints, crossed, i + 1, x, y, move)
  } else {
    i
  }
}

// Says whether a move crosses checkpoint i, and later than checkpoint i - 1 if it needs that too.
pub spec fn is_next(
  checkpoints: [Checkpoint],
  crossed: Int,
  i: Int,
  x: Int,
  y: Int,
  move: Velocity,
) -> Bool {
  0 <= crossed <= i < checkpoints.size
    and crosses(checkpoints[i], x, y, move)
    and (i == crossed or is_sooner(checkpoints[i - 1], checkpoints[i], x, y, move))
}

// Says whether a move that crosses two checkpoints reaches the first before the second.
pub spec fn is_sooner(
  first: Checkpoint,
  second: Checkpoint,
  x: Int,
  y: Int,
  move: Velocity,
) -> Bool {
  gap(first, x, y) * approach(second, move) < gap(second, x, y) * approach(first, move)
}

// Returns the sled after a turn at the given velocity, or none if that's illegal.
pub fn take_turn(track: Track, sled: Sled, move: Velocity) -> Sled? {
  claim (result is not none)
    == (can_steer(track.cell(sled.at.x, sled.at.y).ground, sled.velocity, move)
      and is_clear(track, sled.at, move))
  claim if result is some(next) {
    next.at.x == sled.at.x + move.x
      and next.at.y == sled.at.y + move.y
      and next.velocity == move
      and next.crossed == progress(track.checkpoints, sled.crossed, sled.at, move)
  }

  if not can_steer(track.cell(sled.at.x, sled.at.y).ground, sled.velocity, move) { return none }
  if not is_clear(track, sled.at, move) { return none }
  Sled {
    at: Point { x: sled.at.x + move.x, y: sled.at.y + move.y },
    velocity: move,
    crossed: progress(track.checkpoints, sled.crossed, sled.at, move),
  }
}

// A line lists the sled at the start and after each turn.
pub fn is_lap(track: Track, line: [Sled]) -> Bool {
  claim result
    == (line.size > 0
      and track.starts.has(line[0].at)
      and line[0].velocity == at_rest
      and line[0].crossed == 0
      and line[line.size - 1].crossed == track.checkpoints.size
      and every turn in 1..line.size {
        take_turn(track, line[turn - 1], line[turn].velocity) == line[turn]
      })

  start = line.first() else return false
  if not track.starts.has(start.at) or start.velocity != at_rest or start.crossed != 0 {
    return false
  }

  for turn in 1..line.size {
    if take_turn(track, line[turn - 1], line[turn].velocity) != line[turn] { return false }
  }

  line[line.size - 1].crossed == track.checkpoints.size
}

// Says whether a lap touches no cell that's off the course, at or before its finish.
pub fn stays_on_course(track: Track, line: [Sled]) -> Bool {
  claim result
    == every turn in 1..line.size { is_on_course(track, line[turn - 1], line[turn].velocity) }

  for turn in 1..line.size {
    if not is_on_course(track, line[turn - 1], line[turn].velocity) { return false }
  }

  true
}

// The same for one move.
fn is_on_course(track: Track, sled: Sled, move: Velocity) -> Bool {
  keeps_to_course(track, sled.at, move, racing_until(track, sled, move))
}

// Says whether a move touches no cell that's off the course, at or before an instant.
fn keeps_to_course(track: Track, from: Point, move: Velocity, until: Instant) -> Bool {
  claim result == every y in min(move.y, 0)..=max(move.y, 0) {
    every x in min(move.x, 0)..=max(move.x, 0) {
      not (touches(move.x, move.y, x, y)
        and has_reached(move, until.part, until.whole, x, y)
        and is_off_course(track, from.x + x, from.y + y))
    }
  }

  reach = move.x.abs() + move.y.abs()
  for y in min(move.y, 0)..=max(move.y, 0) {
    for x in min(move.x, 0)..=max(move.x, 0) {
      is_touched = 2 * (move.x * y - move.y * x).abs() <= reach
        and (2 * x.abs() - 1) * until.whole <= 2 * move.x.abs() * until.part
        and (2 * y.abs() - 1) * until.whole <= 2 * move.y.abs() * until.part
      if is_touched and track.cell(from.x + x, from.y + y).is_off_course { return false }
    }
  }

  true
}

spec fn is_off_course(track: Track, x: Int, y: Int) -> Bool {
  if not (0 <= x < track.width and 0 <= y < track.height) { return false }
  symbol = track.symbols.get(y * track.width + x) else return false
  symbol is ',' | '-' | ':'
}

// Returns when a move finishes the lap, or else when it ends.
fn racing_until(track: Track, sled: Sled, move: Velocity) -> Instant {
  claim result.whole > 0
  claim if finishes(track, sled, move) {
    finish = track.checkpoints[track.checkpoints.size - 1]
    is_crossing(finish, sled.at, move, result.part, result.whole)
  } else {
    result.part == result.whole
  }

  if not finishes(track, sled, move) { return end_of_move }
  crossing(track.checkpoints[track.checkpoints.size - 1], sled.at, move)
    else panic("a move that finishes crosses the last checkpoint")
}

fn finishes(track: Track, sled: Sled, move: Velocity) -> Bool {
  sled.crossed < track.checkpoints.size
    and progress(track.checkpoints, sled.crossed, sled.at, move) == track.checkpoints.size
}

// Up to that instant, such a move is never in a cell that's off the course, or on the edge of one.
pub proof fn never_strays(
  track: Track,
  from: Point,
  move: Velocity,
  now: Instant,
  until: Instant,
  x: Int,
  y: Int,
) {
  require is_over(move, now.part, now.whole, x, y)
  require until.whole > 0, now.part * until.whole <= until.part * now.whole
  claim if keeps_to_course(track, from, move, until) {
    not is_off_course(track, from.x + x, from.y + y)
  }

  every_touch_is_reached(move, now, until, x, y)
}
