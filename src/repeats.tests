import ./block { Stash }
import ./drawing
import ./ghosts { Ghosts }
import ./rules
import ./track

// One way in which a leg can begin differently from its precedent.
type Change = nothing | cell | velocity | turn | guide | ghosts | checkpoint

const numbers = GuideNumbers { own: 0, before: 0 }

fn entry(race: Race, turn: Int, x: Int, speed: Int) -> Batch {
  (group, bit) = race.terrain.groups.locate(rules.Velocity { x: speed, y: 0 })
  (tile, cell) = race.terrain.grid.locate(track.Point { x, y: 0 })
  var moves = Stash {}
  moves.add(tile, bit, cell)
  Batch { turn, group, moves }
}

test "a leg is reused only if it begins in just the same way, and then it ends as if raced" {
  course = drawing.parse("@..............F..\nlap: F east, F west, F east, F west")
  race = Race(course)
  guides = Guides(race)
  var sweeper = Sweep.over_tiles(race.terrain, LegRecord {})
  before: Batches = [entry(race, 1, 0, 1), entry(race, 2, 4, 1)]
  plan = Plan { crossed: 0, guide: guides.of_leg(0), entries: before, ghosts: Ghosts {}, margin: 9 }
  precedent = Precedent(plan, numbers, leg.race_through(race, plan, edit sweeper))

  change = each(Change.all)
  entries: Batches = [
    entry(race, 11, 0, 1),
    entry(
      race,
      if change is :turn { 13 } else { 12 },
      if change is :cell { 5 } else { 4 },
      if change is :velocity { 2 } else { 1 },
    ),
  ]

  later = Plan {
    crossed: if change is :checkpoint { 1 } else { 2 },
    guide: guides.of_leg(0),
    entries,
    ghosts: if change is :ghosts {
      Ghosts { goal: guides.goal_of_leg(1), bound: 9 }
    } else {
      Ghosts {}
    },
    margin: 9,
  }

  later_numbers = if change is :guide { GuideNumbers { ..numbers, before: 1 } } else { numbers }
  reused = precedent.repeat(race, later, later_numbers)
  expect (reused is not none) == (change is :nothing)
  if reused is some(repeated) {
    raced = leg.race_through(race, later, edit sweeper)
    expect not raced.exits.is_empty()
    expect repeated.exits == raced.exits and repeated.trace.bound == raced.trace.bound
  }
}

test "a leg isn't reused on the last lap if a move that a fence stopped before can now finish" {
  course = drawing.parse("@{"~".repeat(16)}ABF,,\nlap: {"A east, B east, F east, ".repeat(3)}")
  drawn = Race(course)
  race = drawn.on_course(course)
  guides = Guides(race)
  var sweeper = Sweep.over_tiles(race.terrain, LegRecord {})
  entries: Batches = [entry(race, 1, 8, 4)]
  plan = Plan { crossed: 0, guide: guides.of_leg(6), entries, ghosts: Ghosts {}, margin: 9 }
  stopped = leg.race_through(race, plan, edit sweeper)
  expect stopped.exits.is_empty()

  (precedent, last) = (Precedent(plan, numbers, stopped), Plan { ..plan, crossed: 6 })
  expect precedent.repeat(race, Plan { ..plan, crossed: 3 }, numbers) is not none
  expect precedent.repeat(race, last, numbers) is none
  expect leg.race_through(race, last, edit sweeper).exits.map(exit => exit.gained) == [3]
}
