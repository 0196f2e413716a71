import ./comparing { plain_shortcuts, shortcut_of, tidied }
import ./courses { Layout, course_file }
import ./drawing
import ./findings { Findings }
import ./model
import ./perfect { Laps }
import ./samples { random_file, off_course_at_finish }

test "separate stretches off the course are separate shortcuts" {
  course = drawing.parse("@,,.-.:F.,\nlap: F east")
  expect find(course, Laps.find(Race(course)).footprint()).map(tidied)
    == [shortcut_of([(1, 0), (2, 0)]), shortcut_of([(4, 0)]), shortcut_of([(6, 0)])]
}

test "any cells off the course are grouped by their sides, and named by the first" (
  used: u64,
  on_course: u64,
  run_off: u64,
) {
  var file = "", footprint = List<UsedCell>(), off_course = List<(Int, Int)>()
  for bit in 0..64 {
    (x, y, is_off_course) = (bit % 8, bit / 8, (on_course >> bit) & 1 == 0)
    file += if is_off_course { "," } else { "." }
    if x == 7 { file += "\n" }
    if (used >> bit) & 1 == 0 { continue }
    is_run_off = (run_off >> bit) & 1 == 1
    footprint.push(UsedCell { at: Point { x, y }, is_stop: bit % 3 == 0, is_run_off })
    if is_off_course and not is_run_off { off_course.push((x, y)) }
  }

  expect find(drawing.parse("{file}@F\nlap: F east"), footprint).map(tidied)
    == plain_shortcuts(off_course)
}

test "a U is one shortcut, and a cell that only meets it at a corner is another" {
  course = drawing.parse("@,.,F\n.,,,.\n,....\nlap: F east")
  everywhere = List.filled_by(15, i => UsedCell {
    at: Point { x: i % 5, y: i / 5 },
    is_stop: true,
    is_run_off: false,
  })

  expect find(course, everywhere).map(tidied)
    == [shortcut_of([(1, 0), (3, 0), (1, 1), (2, 1), (3, 1)]), shortcut_of([(0, 2)])]
}

test "a cell that's only run-off doesn't join two shortcuts" {
  course = drawing.parse(",,,@F\nlap: F east")
  footprint =
    List.filled_by(3, x => UsedCell { at: Point { x, y: 0 }, is_stop: true, is_run_off: x == 1 })
  expect find(course, footprint) == [shortcut_of([(0, 0)]), shortcut_of([(2, 0)])]
}

// It goes through Findings, so it checks what the report is given.
fn check_against_model(file: Str) {
  (course, rows) = (drawing.parse(file), file.lines())
  expected = model.solve(course)
  findings = Findings(course) catch _ {
    expect expected.par is none
    return
  }

  off_course = expected.touched_in_lap.keys().filter(((x, y)) => ",-:".has(rows[y][x]))
  expect findings.perfect.shortcuts.map(tidied) == plain_shortcuts(off_course)

  on_course = model.solve(course, :on_course).par
  race = Race(course)
  expect findings.par_on_course == on_course and par_on_course(course, race) == on_course
  for margin in [0, 3] {
    par: Int? = search.explore(race.on_course(course), :one_lap, margin).par catch _ { none }
    expect par == on_course
  }
}

test "it agrees with the plain solver about what's off the course" (seed: u64) {
  check_against_model(random_file(seed, 14, 10))
}

test "it agrees with the plain solver about the banks and gaps of a larger course" (
  seed: u64,
  layout: Layout,
) {
  set_time_limit(120s)
  check_against_model(course_file(seed, layout))
}

test "it agrees with the plain solver about ground off the course all round the finish" (
  seed: u64,
) {
  set_time_limit(120s)
  file = each(random_file(seed, 14, 10), course_file(seed, :sprint))
  check_against_model(off_course_at_finish(file, seed))
}

// This asks nothing of the plain solver.
test "ground that can only be reached by finishing is never a shortcut, and costs no turns" {
  (road, run_off) = (each(".", "~", "*").repeat(each(0..12)), each(",", "-", ":").repeat(6))
  findings = Findings(drawing.parse("@.{road}F{run_off}\nlap: F east"))
  expect findings.perfect.shortcuts.is_empty() and findings.par_on_course == findings.perfect.par
}

// The guide's cells are coarse, so it only notices run-off that a sled slides far into. The sled
// reaches a speed of 30 in as many turns, and keeps it for 40 more on the ice.
test "the best lap on the course may finish at high speed, at any depth into the run-off" {
  set_time_limit(120s)
  row = "@{".".repeat(435)}{"~".repeat(each(1200, 1205, 1217, 1229))}F{",".repeat(32)}"
  cells = row.char_list().map(symbol => "{symbol}")
  course = drawing.parse(
    each(
      "{row}\nlap: F east",
      "{cells.reversed().join("")}\nlap: F west",
      "{cells.join("\n")}\nlap: F south",
      "{cells.reversed().join("\n")}\nlap: F north",
    )
  )

  expect par_on_course(course, Race(course)) == 70
}
