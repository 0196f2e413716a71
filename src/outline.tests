import random
import ./drawing
import ./grid { velocity_at }
import ./rules
import ./samples { random_track }
import ./sleds { open_place, place_of, random_group, random_moves }

test "it rules out no clear move that there's room to get up to speed for" (seed: u64) {
  course = random_track(seed, 120, 90)
  race = Race(course)
  outline = Outline(race)
  var rng = random.new(seed)
  group = random_group(race.terrain, edit rng)
  for move in random_moves(race.terrain, group, 0, edit rng) {
    (at, velocity) = (move.at, move.velocity)
    x = at.x - velocity.x * (velocity.x.abs() - 1) / 2
    y = at.y - velocity.y * (velocity.y.abs() - 1) / 2
    if 0 <= x < course.width and 0 <= y < course.height and rules.is_clear(course, at, velocity) {
      (room, cell) = open_place(race, at)
      expect outline.possible(group, room) & cell != 0
    }
  }
}

test "it rules out a jump over a thick wall" {
  row = "{".".repeat(400)}{"#".repeat(20)}{".".repeat(40)}\n"
  course = drawing.parse("@F\n{row.repeat(8)}lap: F east")
  race = Race(course)
  outline = Outline(race)
  (group, _) = outline.groups.locate(Velocity { x: 24, y: 0 })
  (x, is_possible) = each((360, true), (396, false))
  (room, cell) = open_place(race, Point { x, y: 4 })
  expect (outline.possible(group, room) & cell != 0) == is_possible
}

test "the rooms near a checkpoint have the start of every move that ends on it" (seed: u64) {
  course = random_track(seed, 120, 90)
  race = Race(course)
  outline = Outline(race)
  groups = outline.groups
  for checkpoint in course.checkpoints {
    for group in 0..groups.count() {
      if groups.is_border(u32(group)) { continue }
      first = groups.first(u32(group))
      near = outline.rooms_near(checkpoint, first)
      for end in [checkpoint.first, checkpoint.last] {
        for bit in 0..64 {
          move = velocity_at(first, bit)
          (room, _) = place_of(race, Point { x: end.x - move.x, y: end.y - move.y }) else continue
          expect near.has(room)
        }
      }
    }
  }
}
