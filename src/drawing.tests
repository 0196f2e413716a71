import random

fn mistake_in(file: Str) -> Text {
  _ = parse(file) catch mistake { return mistake.message() }
  "none"
}

test "a drawing gives the ground, the starts and the checkpoints" {
  course = parse("#@.A\n@~*A\nFF\nlap: A east, F south\n")
  expect course.width == 4 and course.height == 3
  expect course.starts == [Point { x: 1, y: 0 }, Point { x: 0, y: 1 }]
  expect List.filled_by(4, x => course.cell(x, 1).ground)
    == [:packed_snow, :ice, :deep_snow, :packed_snow]
  expect course.checkpoints == [
    Checkpoint {
      name: 'A',
      direction: :east,
      first: Point { x: 3, y: 0 },
      last: Point { x: 3, y: 1 },
    },
    Checkpoint {
      name: 'F',
      direction: :south,
      first: Point { x: 0, y: 2 },
      last: Point { x: 1, y: 2 },
    },
  ]
}

test "each kind of ground has a symbol for off the course" {
  course = parse(".~*,-:@A\nlap: A east")
  x = each(0..3)
  expect course.cell(x + 3, 0).ground == course.cell(x, 0).ground
  expect course.cell(x + 3, 0).is_off_course and not course.cell(x, 0).is_off_course
}

test "blank lines above the lap aren't part of the drawing" {
  expect parse("\n@A\n\n  \nlap: A east").height == 2
}

test "whatever isn't drawn is wall" {
  course = parse("@ A\n.\nlap: A east")
  (x, y) = each((1, 0), (1, 1), (-1, 1), (3, 0), (0, -1), (0, 2))
  expect course.cell(x, y).ground == :wall
}

test "a lap can take several lines, have comments and use a checkpoint again" {
  course = parse("\u{feff}@AΩ\r\nlap: A east,\r\n  Ω east ; out, and then\r\n\r\nA west\r\n")
  expect course.checkpoints.map(each => "{each.name} {each.direction.name}")
    == ["A east", "Ω east", "A west"]
}

test mistake_in {
  ""                        => "the drawing needs a line below it such as `lap: A east, F north`"
  "@A\nlap: ; later"        => "the drawing needs a line below it such as `lap: A east, F north`"
  "@A\n.\t.\nlap: A east"   => "the symbol at 2,2 is unknown"
  ".A\nlap: A east"         => "there's no start: draw one as @"
  "lap: A east"             => "there's no start: draw one as @"
  "@A\nlap: A up"           => "expected a capital letter and north, east, south or west, but found `A up`"
  "@A\nlap: a east"         => "expected a capital letter and north, east, south or west, but found `a east`"
  "@A\nlap: AA east"        => "expected a capital letter and north, east, south or west, but found `AA east`"
  "@A\nlap: A"              => "expected a capital letter and north, east, south or west, but found `A`"
  "@A\nlap: A east, B east" => "checkpoint B is in the lap but isn't drawn"
  "@AB\nlap: A east"        => "checkpoint B is drawn but isn't in the lap"
  "@AA\nlap: A east"        => "checkpoint A is crossed going east, so draw it as one unbroken column"
  "@A.A\nlap: A north"      => "checkpoint A is crossed going north, so draw it as one unbroken row"
}

// A line of the lap as it's written, and the checkpoints that its designer means by it.
data LapLine { text: Text, meant: List<Text>, has_prefix: Bool, hides_checkpoint: Bool }

// These would be more of the list, if a comma came before them. Z isn't drawn.
const like_checkpoints: List<Text> = ["Ω east", "Ω north", "Z south", "Z west"]

const remarks: List<Text> = [
  "", "out", "lap:", "lap: Ω east", "Ω", "Ω up", "ω east", "ΩΩ east", "Ω East", "Ω east again",
]

fn one_of(choices: [Text], edit rng: random.Rng) -> Text { choices[rng.below(choices.size)] }

fn spaced(text: Str, edit rng: random.Rng) -> Text {
  gap = one_of(["", " ", "\t ", "\r"], edit rng)
  "{gap}{text.replace(" ", " {gap}")}{gap}"
}

fn random_line(has_prefix: Bool, edit rng: random.Rng) -> LapLine {
  meant = List.filled_by(rng.below(3), _ => one_of(["Ω east", "Ω west"], edit rng))
  list = meant.map(entry => spaced(entry, edit rng)).join(",") + one_of(["", " ", ", "], edit rng)
  text = if has_prefix { "lap:{list}" } else { list }
  if rng.below(3) == 0 {
    return LapLine { text, meant, has_prefix, hides_checkpoint: false }
  }

  is_remark = rng.below(3) != 0
  opening = one_of(if is_remark { remarks } else { like_checkpoints }, edit rng)
  rest = one_of(["", ",", ";", ", and back", "; and back", ", Ω west", "; Ω west, on"], edit rng)
  LapLine {
    text: "{text};{spaced(opening, edit rng)}{rest}",
    meant,
    has_prefix,
    hides_checkpoint: not is_remark and not meant.is_empty(),
  }
}

test "the lap is the one list that the designer wrote, or else a real mistake is named" (
  seed: u64,
) {
  var rng = random.new(seed), mistakes = List<Mistake>()
  lines = List.filled_by(1 + rng.below(4), i => random_line(i == 0 or rng.below(4) == 0, edit rng))
  above = 1 + rng.below(3)
  file = "@Ω{"\n".repeat(above)}{lines.map(line => line.text).join(each("\n", "\r\n"))}"

  meant = lines.flat_map(line => line.meant)
  if meant.is_empty() { mistakes.push(:no_lap_list) }
  for i, line in lines {
    if i > 0 and line.has_prefix { mistakes.push(:second_lap(above + i + 1)) }
    if line.hides_checkpoint { mistakes.push(:checkpoint_in_comment(above + i + 1)) }
  }

  if mistakes.is_empty() {
    expect parse(file).checkpoints.map(each => "{each.name} {each.direction.name}") == meant
  } else {
    expect mistakes.map(mistake => mistake.message()).has(mistake_in(file))
  }
}
