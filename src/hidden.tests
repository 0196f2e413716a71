import ./comparing { check_line, plain_shortcuts, shortcut_of, tidied }
import ./courses { Layout, course_file }
import ./drawing
import ./model
import ./samples { random_file, with_gaps, off_course_at_finish }

fn shortcuts_on(file: Str) -> List<Shortcut> {
  course = drawing.parse(file)
  uncover(course, Race(course)).shortcuts.map(tidied)
}

test "a shortcut that a better one hides is found, and both are in reading order" {
  expect shortcuts_on("@.........\n#,###,###.\nF.........\nlap: F west")
    == [shortcut_of([(1, 1)]), shortcut_of([(5, 1)])]
  expect shortcuts_on(".........@\n.###,###,#\n.........F\nlap: F east")
    == [shortcut_of([(4, 1)]), shortcut_of([(8, 1)])]
}

test "cells from different races make one shortcut" {
  expect shortcuts_on("@........\n#,,,,###.\nF........\nlap: F west")
    == [shortcut_of([(1, 1), (2, 1), (3, 1), (4, 1)])]
}

test "it stops when no lap is left, though there's more ground off the course" {
  expect shortcuts_on("@,F\n.#.\n...\n,,,\nlap: F east") == [shortcut_of([(1, 0)])]
}

fn check_against_model(file: Str) {
  course = drawing.parse(file)
  (anywhere, on_course) = (model.solve(course), model.solve(course, :on_course))
  found = uncover(course, Race(course)) catch stuck {
    expect anywhere.par is none and anywhere.most_crossed == stuck.crossed
    return
  }

  expect anywhere.par == found.par
  expect found.shortcuts.map(tidied) == plain_shortcuts(model.shortcut_cells(course).keys())
  match found.line {
    some(line) => check_line(line, on_course)
    none => expect on_course.par is none
  }

  // However they were found, no shortcut stays hidden once the listed cells are closed.
  listed = found.shortcuts.flat_map(shortcut => shortcut.cells.map(at => (at.x, at.y)))
  rest = model.solve_closing(course, Set.of(listed))
  expect rest.par == on_course.par
    and not rest.touched_in_lap.has_any(model.cells_off_course(course))
}

test "it finds the plain solver's shortcuts and its line on the course" (seed: u64) {
  set_time_limit(120s)
  file = random_file(seed, 14, 10)
  check_against_model(each(with_gaps(file, seed), off_course_at_finish(file, seed)))
}

test "it agrees with the plain solver on a larger course" (seed: u64, layout: Layout) {
  set_time_limit(120s)
  check_against_model(with_gaps(course_file(seed, layout), seed))
}
