import random
import ./rules { Sled, Velocity, at_rest }
import ./samples { random_track }

// A sled's turns by the guide, and the turn at which its leg's goal has it, if that does.
fn look_up(race: Race, guides: Guides, sled: Sled, move: Velocity) -> (Int, List<Int>) {
  (group, bit) = race.terrain.groups.locate(move)
  (at, cell) = race.terrain.grid.coarse().locate(sled.at)
  guide = guides.of_leg(sled.crossed)
  fewest = guide.fewest(group, at, u64(1) << bit)
  expect (guide.within(group, at, fewest) >> bit) & 1 == 1
  expect (guide.within(group, at, fewest - 1) >> bit) & 1 == 0

  batches = guides.goal_of_leg(sled.crossed).filter(batch => {
    batch.group == group and batch.moves.cells(at, bit) & cell != 0
  })

  (fewest, batches.map(batch => batch.turn))
}

test "a real crossing is in the goal once, and no earlier move was told that it needed longer" (
  seed: u64,
) {
  course = random_track(seed, 40, 24)
  race = Race(course)
  guides = Guides(race)
  var rng = random.new(seed)
  var sled = Sled { at: course.starts[0], velocity: at_rest, crossed: 0 }, promised = 0
  for _ in 0..1000 {
    move = Velocity { x: sled.velocity.x + rng.below(5) - 2, y: sled.velocity.y + rng.below(5) - 2 }

    next = rules.take_turn(course, sled, move) else {
      if rng.below(12) != 0 { continue }
      crossed = rng.below(course.checkpoints.size)
      sled = Sled { at: sled.at, velocity: at_rest, crossed }
      promised = 0
      continue
    }

    (fewest, goal_turns) = look_up(race, guides, sled, move)
    promised = max(promised - 1, fewest)
    if next.crossed > sled.crossed {
      expect goal_turns.size == 1 and promised <= goal_turns[0]
      promised = 0
    }

    sled = Sled { ..next, crossed: next.crossed % course.checkpoints.size }
  }
}
