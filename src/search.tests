import ./drawing
import ./model
import ./samples { random_track }

fn par_of(file: Str) -> Int {
  course = drawing.parse(file)
  explore(Race(course), :one_lap).par
}

test par_of {
  "@F\nlap: F east"             => 1
  "@.........F\nlap: F east"    => 4  // 1 + 2 + 3 + 4 reaches the top speed for this width.
  "@..........F\nlap: F east"   => 5
  "@~~~~~~~~~F\nlap: F east"    => 10  // It never gets past a speed of 1,
  "@.........F\n~\nlap: F east" => 4
  "@*********F\nlap: F east"    => 10  // and nor does this.
  "@.*.**.***F\nlap: F east"    => 4   // It skims over all the deep snow.
  "@.AB\nlap: A east, B east"   => 2
  "@.BA\nlap: A east, B east"   => 8  // It passes B too early, and has to come back for it.
  "@F.\nlap: F west"            => 4
}

test "a track with no lap says how far a sled can get" {
  expect par_of("@#F\nlap: F east") fails NoLap { crossed: 0 }
  expect par_of("@A#\n.#F\nlap: A east, F east") fails NoLap { crossed: 1 }
  expect par_of("@F\nlap: F west") fails NoLap { crossed: 0 }
}

test "it agrees with the plain solver" (seed: u64, margin: u8) {
  course = random_track(seed, 18, 12)
  expected = model.solve(course)
  par = explore(Race(course), :one_lap, margin % 16).par catch no_lap {
    expect expected == model.Answer { par: none, most_crossed: no_lap.crossed }
    return
  }

  expect expected.par == par
}
