import ./courses { random_course, with_laps }
import ./drawing
import ./margins { margin_for }
import ./model
import ./perfect { Laps }
import ./samples { random_track }
import ./track { Track }

fn par_of(file: Str) -> Int {
  course = drawing.parse(file)
  explore(Race(course), :one_lap).par
}

test par_of {
  "@F\nlap: F east"             => 1
  "@.........F\nlap: F east"    => 4  // 1 + 2 + 3 + 4 reaches the top speed for this width.
  "@..........F\nlap: F east"   => 5
  "@~~~~~~~~~F\nlap: F east"    => 10  // It never gets past a speed of 1,
  "@.........F\n~\nlap: F east" => 4
  "@*********F\nlap: F east"    => 10  // and nor does this.
  "@.*.**.***F\nlap: F east"    => 4   // It skims over all the deep snow.
  "@.AB\nlap: A east, B east"   => 2
  "@.BA\nlap: A east, B east"   => 8  // It passes B too early, and has to come back for it.
  "@F.\nlap: F west"            => 4
}

// The plain solver never gets this fast. These speeds are at the edges of groups and of a guide's
// byte.
test "a sled can speed up all the way along a straight that only just has room" {
  set_time_limit(120s)
  speed = each(7, 8, 9, 31, 32, 33, 256)
  road = List.filled(speed * (speed + 1) / 2 - 1, ".")
  file = each(
    "@{road.join("")}F\nlap: F east",
    "F{road.join("")}@\nlap: F west",
    "@\n{road.join("\n")}\nF\nlap: F south",
    "F\n{road.join("\n")}\n@\nlap: F north",
  )

  expect par_of(file) == speed
}

test "a track with no lap says how far a sled can get" {
  expect par_of("@#F\nlap: F east") fails NoLap { crossed: 0 }
  expect par_of("@A#\n.#F\nlap: A east, F east") fails NoLap { crossed: 1 }
  expect par_of("@F\nlap: F west") fails NoLap { crossed: 0 }
}

test "it agrees with the plain solver" (seed: u64, margin: u8) {
  course = random_track(seed, 18, 12)
  expected = model.solve(course)
  par = explore(Race(course), :one_lap, margin % 16).par catch no_lap {
    expect expected == model.Answer { par: none, most_crossed: no_lap.crossed }
    return
  }

  expect expected.par == par
}

// How the ghosts do in the first race. A tie may hide a perfect lap, whose sled was dropped.
type Fate = lose | tie | tie_and_hide_a_lap | win | finish_alone

fn fate_of_ghosts(race: Race) -> Fate {
  guides = Guides(race)
  Heat { traces, finishes } = race_legs(race, guides, 0) catch _ { return :lose }
  truth = explore(race, :every_lap, 10_000) catch _ { return :finish_alone }
  if finishes.any(batches => batches.any(batch => batch.turn < truth.par)) { return :win }

  timely = retrace.timely_moves(race, traces, finishes, truth.par)
  if count_perfect(race, timely) < count_perfect(race, truth.timely) { return :tie_and_hide_a_lap }
  if is_haunted(race, guides, traces, timely) { :tie } else { :lose }
}

fn count_perfect(race: Race, timely: List<Batches>) -> Int {
  batches = retrace.perfect_moves(race, timely).flat_map(moves => moves)
  batches.sum(batch => batch.moves.words.sum(cells => cells.count_ones()))
}

// Races with no margin. It expects the plain solver's answer, and says how the ghosts did.
fn checked_fate(course: Track) -> Fate {
  (race, expected) = (Race(course), model.solve(course))
  laps = Laps.find(race, 0) catch stuck {
    expect expected == model.Answer { par: none, most_crossed: stuck.crossed }
    return fate_of_ghosts(race)
  }

  expect expected.par == laps.par and expected.par == explore(race, :one_lap, 0).par
  expect Set.of(laps.footprint().map(cell => (cell.at.x, cell.at.y, cell.is_stop)))
    == Set.of(expected.used.map(((x, y)) => (x, y, expected.stops.has((x, y)))))
  fate_of_ghosts(race)
}

fn fate_on(file: Str) -> Fate { checked_fate(drawing.parse(file)) }

// If new margins change one of these fates, find another track that has it.
test fate_on {
  "@.A.F\nlap: A east, F east"                               => :lose
  "A.@\nA.*\n**~\nlap: A west, A west"                       => :tie
  "*~B*\nAAAA\n@C**\n****\nlap: B east, C west, A north"     => :tie_and_hide_a_lap
  ".**\nA.@\n*C.\nlap: A south, C west"                      => :win
  "~.~@~.~\n~~~A~~*\n~~~.B~~\n~~~...~\nlap: B north, A east" => :finish_alone
}

test "a checkpoint that only ghosts get across isn't counted, when there's no lap" {
  course = drawing.parse("~.~@~.~#F\n~~~A~~*\n~~~.B~~\n~~~...~\nlap: B north, A east, F east")
  race = Race(course)
  expect race_legs(race, Guides(race), 0) fails NoLap { crossed: 2 }
  expect explore(race, :every_lap, 0) fails NoLap { crossed: 1 }
  expect model.solve(course).most_crossed == 1
}

test "the random courses often make ghosts win and tie" {
  set_time_limit(120s)
  fates = List.filled_by(100, seed => checked_fate(random_course(u64(seed), :straight)))
  for fate in [Fate.tie, :tie_and_hide_a_lap, :win] {
    expect fates.count(each => each == fate) >= 3
  }
}

// Races every leg, with the margins that race_legs would give them.
fn legs_without_reuse(race: Race, guides: Guides, margin: Int) -> List<Trace> {
  finish = race.checkpoints.size
  var sweeper = Sweep.over_tiles(race.terrain, LegRecord {})
  var traces = List<Trace>()
  var margins = Map<Size, Int>()
  var entries = List.filled_by(finish + 1, i => if i == 0 { race.first_moves() } else { [] })
  for crossed, number in guides.by_leg {
    sweep.sort(edit entries[crossed])
    guide = guides.of_leg(crossed)
    plan = Plan {
      crossed,
      guide,
      entries: entries[crossed],
      ghosts: ghosts_in(guides, traces, crossed),
      margin: margins.get_or_insert(number, margin_for(guide, traces, margin)),
    }

    raced = leg.race_through(race, plan, edit sweeper)
    for exit in raced.exits { entries[crossed + exit.gained].push(exit.batch) }
    traces.push(raced.trace)
  }

  traces
}

// Expects each leg that's reused to be as if it were raced. Returns how many of those had ghosts.
fn check_reuse(seed: u64, margin: Int) -> Int {
  course = with_laps(random_course(seed, :circuit), 6)
  race = Race(course)
  guides = Guides(race)
  Heat { traces, finishes } = race_legs(race, guides, margin) catch _ { return 0 }
  last_turn = finishes.flat_map(batches => batches.map(batch => batch.turn)).max() else 0
  var haunted = 0
  for crossed, raced in legs_without_reuse(race, guides, margin) {
    reused = traces[crossed]
    expect reused.bound == raced.bound and reused.rise == raced.rise
    if reused.delay > 0 and traces[crossed - 1].bound is not none { haunted += 1 }
    for group, trail in raced.trails {
      for turn in 0..=last_turn {
        expect Set.of(reused.trails[group].at(turn - reused.delay)) == Set.of(trail.at(turn))
      }
    }
  }

  haunted
}

test "reusing legs leaves the same trails and bounds as racing them all" (seed: u64, margin: u8) {
  set_time_limit(120s)
  _ = check_reuse(seed, margin % 12)
}

test "the random circuits often reuse a leg that has ghosts" {
  set_time_limit(120s)
  expect List.filled_by(10, seed => check_reuse(u64(seed), usual_margin)).count(n => n > 0) >= 5
}
