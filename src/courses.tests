// Random courses that are laid out as a designer's are, with what misleads the coarse guide: walls
// that are thinner than its cells, gaps of a cell or two, and wide sheets of ice or deep snow.
import random
import ./drawing
import ./samples { file_of }
import ./track { Direction, Track }

// A straight is long enough for speeds in several groups, a circuit can have several laps, a
// field's checkpoints can be passed on either side, a sprint has run-off behind its finish, and an
// oval's barrier cuts coarse tiles in two.
pub type Layout = straight | circuit | field | sprint | oval

data Area { left: Int, top: Int, width: Int, height: Int }

type Sketch { rng: random.Rng, rows: List<List<u8>> = [], lap: List<(u8, Direction)> = [] }

pub fn random_course(seed: u64, layout: Layout) -> Track {
  drawing.parse(course_file(seed, layout))
}

pub fn with_laps(course: Track, laps: Int) -> Track {
  Track { ..course, checkpoints: List.filled(laps, course.checkpoints).flat_map(lap => lap) }
}

pub fn course_file(seed: u64, layout: Layout) -> Text {
  var sketch = Sketch { rng: random.new(seed) }
  match layout {
    :straight => sketch.draw_straight()
    :circuit => sketch.draw_circuit()
    :field => sketch.draw_field()
    :sprint => sketch.draw_sprint()
    :oval => sketch.draw_oval()
  }

  for _ in 0..sketch.pick(0, 3) { sketch.rotate() }
  file_of(sketch.rows, sketch.lap.map(((name, way)) => "{Char(name)} {way.name}"))
}

// Two checkpoints are often so close that one move crosses both.
fn Sketch.draw_straight(edit self) {
  (width, height) = (@pick(60, 130), @pick(2, 6))
  @draw_ground(width, height)
  first = @pick(width / 3, 2 * width / 3)
  second = first + if @pick(0, 1) == 0 { @pick(1, 4) } else { @pick(5, width / 4) }
  @add_checkpoint('A', :east, Area { left: first, top: 0, width: 1, height })
  @add_checkpoint('B', :east, Area { left: second, top: 0, width: 1, height: @pick(1, height) })
  (last, way) = if @pick(0, 2) == 0 {
    (@pick(2, 9), Direction.west)
  } else {
    (width - 2, Direction.east)
  }

  @add_checkpoint('C', way, Area { left: last, top: 0, width: 1, height })
  @paint('@', Area { left: 0, top: 0, width: 1, height: @pick(1, height) })
}

// The island in the middle may be a thin wall, or a bank that can be cut across.
fn Sketch.draw_circuit(edit self) {
  road = @pick(3, 6)
  (width, height) = (@pick(24, 48), 2 * road + @pick(1, 12))
  @draw_ground(width, height)
  island = Area { left: road, top: road, width: width - 2 * road, height: height - 2 * road }
  @paint('#', island)
  @paint(@one_of("#:,-"), Area { ..island, width: @pick(1, 5) })
  @add_checkpoint('A', :south, Area { left: width - road, top: height / 2, width: road, height: 1 })
  @add_checkpoint('B', :west, Area { left: width / 2, top: height - road, width: 1, height: road })
  @add_checkpoint('C', :east, Area { left: width / 2, top: 0, width: 1, height: road })
  @paint('@', Area { left: width / 2 + 1, top: 0, width: 1, height: @pick(1, road) })
}

// Each checkpoint is in its own third of the field, so that they never overlap.
fn Sketch.draw_field(edit self) {
  (third, height) = (@pick(8, 13), @pick(12, 20))
  @draw_ground(3 * third, height)
  for i, name in "ABC".bytes {
    (way, size) = (Direction.all[@pick(0, 3)], @pick(1, 6))
    (across, down) = if way.x == 0 { (size, 1) } else { (1, size) }
    (left, top) = (i * third + @pick(1, third - across - 1), @pick(1, height - down - 1))
    @add_checkpoint(name, way, Area { left, top, width: across, height: down })
  }

  @rng.shuffle(edit @lap)
  @paint('@', Area { left: 0, top: @pick(0, height - 1), width: 1, height: 1 })
}

// One move can cross all of its checkpoints. A short one is raced up to five times over, and only
// the last of those may end in the run-off.
fn Sketch.draw_sprint(edit self) {
  laps = max(@pick(-3, 5), 1)
  (finish, height) = if laps == 1 {
    (@pick(8, 70), @pick(1, 6))
  } else {
    (@pick(8, 20), @pick(1, 3))
  }

  width = finish + @pick(2, 12)
  @rows = List.filled(height, List.filled(width, u8('.')))
  @paint(@one_of("~~*."), Area { left: @pick(2, finish), top: 0, width: @pick(1, 8), height })
  @paint(@one_of(",,-:"), Area { left: finish + @pick(0, min(laps, 3)), top: 0, width, height })
  for _ in 0..@pick(0, height + 1) {
    (left, top) = (finish + @pick(-6, 4), @pick(0, height - 1))
    @paint(@one_of(",,-:#."), Area { left, top, width: 1, height: 1 })
  }

  for i in reverse 0..@pick(1, 4) {
    top = @pick(0, height / 2)
    line = Area { left: finish - i, top, width: 1, height: @pick(height / 2 + 1, height) - top }
    @add_checkpoint("FABC"[i], :east, line)
  }

  @lap = List.filled(laps, @lap).flat_map(lap => lap)
  @paint('@', Area { left: 0, top: @pick(0, height - 1), width: 1, height: 1 })
}

// The barrier is a single line, which may have a gap. A margin of wall moves it against the tiles.
fn Sketch.draw_oval(edit self) {
  (width, upper, lower) = (@pick(40, 72), @pick(1, 3), @pick(1, 3))
  @draw_ground(width, upper + 1 + lower)
  left = @pick(1, 4)
  @paint(@one_of("###,"), Area { left, top: upper, width: width - left - @pick(1, 4), height: 1 })
  @paint(@one_of("#.,"), Area { left: @pick(4, width - 5), top: upper, width: 1, height: 1 })
  (out, home) = (@pick(1, width - 2), @pick(1, width - 2))
  @add_checkpoint('B', :west, Area { left: out, top: upper + 1, width: 1, height: lower })
  @add_checkpoint('A', :east, Area { left: home, top: 0, width: 1, height: upper })
  @paint('@', Area { left: home + 1, top: 0, width: 1, height: 1 })
  margin = List.filled(@pick(16, 31), u8('#'))
  @rows = List.filled(@pick(25, 31), List.filled(width, u8('#'))) + @rows
  @rows = @rows.map(row => margin + row)
}

fn Sketch.draw_ground(edit self, width: Int, height: Int) {
  @rows = List.filled(height, List.filled(width, u8('.')))
  for _ in 0..@pick(1, 4) {
    (left, top) = (@pick(0, width - 1), @pick(-height / 2, height - 1))
    @paint(@one_of("~~~**-:,,"), Area {
      left,
      top,
      width: @pick(3, width / 3),
      height: @pick(3, 16),
    })
  }

  for _ in 0..@pick(1, 3) {
    (x, y, gap) = (@pick(1, width - 1), @pick(0, height - 1), @pick(1, 2))
    if @pick(0, 2) == 0 {
      @paint(@one_of("##:"), Area { left: x - 10, top: y, width: 20, height: 1 })
      @paint(@one_of("..,~"), Area { left: x, top: y, width: gap, height: 1 })
    } else {
      reach = max(height / 3, 3)
      @paint(@one_of("##:"), Area { left: x, top: y - reach, width: 1, height: 2 * reach })
      @paint(@one_of("..,~"), Area { left: x, top: y, width: 1, height: gap })
    }
  }
}

fn Sketch.add_checkpoint(edit self, name: u8, way: Direction, line: Area) {
  @paint(name, line)
  @lap.push((name, way))
}

// Paints the part of a rectangle that's on the paper.
fn Sketch.paint(edit self, symbol: u8, area: Area) {
  for y in max(area.top, 0)..min(area.top + area.height, @rows.size) {
    for x in max(area.left, 0)..min(area.left + area.width, @rows[y].size) { @rows[y][x] = symbol }
  }
}

// Turns the paper a quarter of the way round, clockwise.
fn Sketch.rotate(edit self) {
  @rows = List.filled_by(@rows[0].size, x => @rows.map(row => row[x]).reversed())
  for edit entry in @lap { entry.1 = Direction.all[(Int(entry.1) + 1) % 4] }
}

fn Sketch.pick(edit self, least: Int, most: Int) -> Int { least + @rng.below(most - least + 1) }

fn Sketch.one_of(edit self, symbols: Str) -> u8 { symbols[@rng.below(symbols.size)] }
