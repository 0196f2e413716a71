// Where the search has been in one group of velocities, turn by turn. It has the tiles and the
// velocities but not the cells, so it's a fortieth of the size of the boards. That's enough to keep
// the way back from the finish narrow.
import ./block { Board, Patch }

// The patches of a turn end at that place in the list.
data Run { turn: Int, end: Size }

pub type Trail { patches: List<Patch>, runs: List<Run> }

pub fn Trail.new() -> Trail { Trail { patches: [], runs: [] } }

// Turns have to be added in order, and each just once.
pub fn Trail.add(edit self, turn: Int, board: Board) {
  if board.is_empty() { return }
  board.each((patch, _) => @patches.push(patch))
  @runs.push(Run { turn, end: @patches.size })
}

pub fn Trail.shrink_to_fit(edit self) { @patches.shrink_to_fit() }

pub fn Trail.at(self, turn: Int) -> [Patch] {
  i = @runs.partition_point(run => run.turn < turn)
  start = @runs.get(i - 1)?.end else 0
  @patches[start..if @runs.get(i) is some(run) and run.turn == turn { run.end } else { start }]
}

test "it gives back each turn's patches, and none for another turn" {
  var trail = Trail()
  for turn in [-2, 3, 4] {
    patches = [Patch { speeds: 0, site: 0 }, Patch { speeds: 1, site: u32(turn + 2) }]
    trail.add(turn, Board {
      patches: copy patches[..],
      blocks: [block.empty_block, block.empty_block],
      end: 2,
    })
  }

  tiles = List.filled_by(9, i => trail.at(i - 3).map(patch => Int(patch.tile())))
  expect tiles == [[], [0], [], [], [], [], [5], [6], []]
}
