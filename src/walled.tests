import random
import ./comparing { check_line }
import ./courses { Layout, course_file }
import ./drawing
import ./model
import ./samples { random_file, with_gaps, off_course_at_finish }

// What walling up does to the best lap on the course.
type Effect = no_lap | none_on_course | same_par | slower | new_shortcut | none_left

// Walls up the plain solver's shortcuts, and has it solve that track afresh.
fn check_against_model(file: Str) -> Effect {
  var course = drawing.parse(file)
  if model.solve(course).par is none {
    expect wall_up(edit course) fails NoLap { .. }
    return :no_lap
  }

  par_on_course = model.solve(course, :on_course).par else {
    expect wall_up(edit course) fails Refusal.no_lap_on_course
    return :none_on_course
  }

  var expected = copy course
  for (x, y) in model.shortcut_cells(course) { expected.symbols[y * course.width + x] = '#' }
  answer = model.solve(expected)
  par = answer.par else {
    expect wall_up(edit course) fails Refusal.no_lap_left
    return :none_left
  }

  walled = wall_up(edit course)
  expect course == expected
  check_line(walled.line, answer)
  expect walled.has_new_shortcut == answer.touched_in_lap.has_any(model.cells_off_course(expected))
  if par == par_on_course {
    :same_par
  } else if walled.has_new_shortcut {
    :new_shortcut
  } else {
    :slower
  }
}

test "it walls up the plain solver's shortcuts, and gives its line on what's left" (seed: u64) {
  set_time_limit(120s)
  file = random_file(seed, 12, 9)
  _ = check_against_model(each(with_gaps(file, seed), off_course_at_finish(file, seed)))
}

test "it walls up a sprint or a circuit as the plain solver does" (seed: u64) {
  set_time_limit(120s)
  _ = check_against_model(course_file(seed, each(Layout.sprint, :circuit)))
}

test "a new wall in the run-off can change the line, raise the par or leave no lap" {
  (rows, effect) = each(
    (".....@#\n.#.,F,.\n..#.F.#", Effect.same_par),
    ("#......\n...#F,@\n###.F#.", :slower),
    (".....#.\n.#.#F,@\n@#,.F,.", :new_shortcut),
    ("#......\n...#F,@", :none_left),
  )

  file = "{rows}\nlap: F east"
  expect check_against_model(file) == effect

  var course = drawing.parse(file)
  on_course = hidden.uncover(course, Race(course)).line
  if effect is not :none_left { expect on_course != wall_up(edit course).line }
}

// The start is behind the finish, so one cell can be a shortcut on the way out and run-off on the
// way back. Other random tracks hardly ever have that.
fn out_and_back(seed: u64) -> Text {
  var rng = random.new(seed), symbols = copy "?.......?\n?..?F,@??\n????F????".bytes
  for edit symbol in symbols {
    if symbol == '?' { symbol = "....,,##~"[rng.below(9)] }
  }

  "{symbols.utf8_lossy()}\nlap: F east"
}

test "it agrees with the plain solver where shortcuts are in the run-off" {
  set_time_limit(120s)
  effects = List.filled_by(300, seed => check_against_model(out_and_back(u64(seed))))
  for wanted in [Effect.same_par, :slower, :new_shortcut, :none_left] {
    expect effects.count(effect => effect == wanted) >= 5
  }
}
