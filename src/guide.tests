import random
import ./comparing { race_for }
import ./courses { Layout, random_course, with_laps }
import ./model { Route, State }
import ./rules { Sled, Velocity, at_rest }
import ./samples { partitioned_track, random_track }
import ./sleds { open_place }
import ./track { Point }

// Returns the guide's number for a move.
fn look_up(race: Race, guides: Guides, sled: Sled, move: Velocity) -> Int {
  (group, bit) = race.terrain.groups.locate(move)
  (room, cell) = open_place(race, sled.at)
  guide = guides.of_leg(sled.crossed)
  fewest = guide.fewest(group, room, u64(1) << bit)
  expect (guide.within(group, room, fewest) >> bit) & 1 == 1
  expect (guide.within(group, room, fewest - 1) >> bit) & 1 == 0
  fewest
}

// Returns the turns at which the goal of the sled's leg has a move.
fn goal_turns(race: Race, guides: Guides, sled: Sled, move: Velocity) -> List<Int> {
  (group, bit) = race.terrain.groups.locate(move)
  (room, cell) = open_place(race, sled.at)
  batches = guides.goal_of_leg(sled.crossed).filter(batch => {
    batch.group == group and batch.moves.cells(room.site(), bit) & cell != 0
  })

  batches.map(batch => batch.turn)
}

test "a real crossing is in the goal once, and no earlier move was told that it needed longer" (
  seed: u64,
) {
  set_time_limit(120s)
  course = each(random_track(seed, 40, 24), partitioned_track(seed, 44, 36))
  race = Race(course)
  guides = Guides(race)
  var rng = random.new(seed)
  var sled = Sled { at: course.starts[0], velocity: at_rest, crossed: 0 }, promised = 0
  for _ in 0..1000 {
    move = Velocity { x: sled.velocity.x + rng.below(5) - 2, y: sled.velocity.y + rng.below(5) - 2 }

    next = rules.take_turn(course, sled, move) else {
      if rng.below(12) != 0 { continue }
      crossed = rng.below(course.checkpoints.size)
      sled = Sled { at: sled.at, velocity: at_rest, crossed }
      promised = 0
      continue
    }

    promised = max(promised - 1, look_up(race, guides, sled, move))
    if next.crossed > sled.crossed {
      turns = goal_turns(race, guides, sled, move)
      expect turns.size == 1 and promised <= turns[0]
      promised = 0
    }

    sled = Sled { ..next, crossed: next.crossed % course.checkpoints.size }
  }
}

// This is what ghosts.no_dropped_sled_beats_its_ghost supposes.
test "it overrates none of the plain solver's moves, even when laps share their guides" (
  seed: u64,
  layout: Layout,
) {
  set_time_limit(120s)
  course = with_laps(random_course(seed, layout), if layout is :circuit { 3 } else { 1 })
  route = each(Route.all)
  race = race_for(route, course, Race(course))
  guides = Guides(race)

  // From each state, the least sum of the turns to a crossing and that crossing's turn in the goal.
  var truth = Map<State, Int>()
  for moves in reverse model.moves_by_turn(course, route) {
    for (from, to) in moves {
      is_crossing = to.crossed > from.crossed
      if not is_crossing and not truth.has(to) { continue }

      sled = Sled { at: Point { x: from.x, y: from.y }, velocity: at_rest, crossed: from.crossed }
      move = Velocity { x: to.east, y: to.south }
      needed = if is_crossing { goal_turns(race, guides, sled, move)[0] } else { truth[to] }
      expect look_up(race, guides, sled, move) <= needed
      truth[from] = min(needed + 1, truth.get(from) else no_score)
    }
  }
}
