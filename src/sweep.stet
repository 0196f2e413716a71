// Advances the bitboards of every velocity a turn at a time.
//
// Each group of velocities reads the last turn's boards, and writes only its own board and state.
import ./block { Board, Pile, Stash }
import ./grid { Group, Groups }
import ./sliding { Quad }
import ./steering { Sources }
import ./terrain { Terrain }

// Moves of one group in one turn, by the cells where they start.
pub data Batch { turn: Int, group: Group, moves: Stash }

// It's sorted by turn, and then by group.
pub type Batches = List<Batch>

// A step may give a score, and the lowest is the turn's.
pub const no_score = 1 << 60

// Room to work on one group. The pile is empty between groups.
pub data Scratch {
  pile: Pile,
  sources: List<Sources> = [],
  quads: List<Quad> = [],
  spare: Board = Board {},
}

// `State` is what a group keeps from turn to turn, and `live` lists the boards that aren't empty.
pub type Sweep<State> {
  groups: Groups,
  boards: List<Board>,
  lanes: List<Lane<State>>,
  live: List<Group>,
  scratch: Scratch,
}

type Lane<State> { state: State, next: Board = Board {}, is_due: Bool = false }

pub fn Sweep.new<State: Copy + Owned>(terrain: Terrain, blank: State) -> Sweep<State> {
  count = terrain.groups.count()
  Sweep {
    groups: terrain.groups,
    boards: List.filled(count, Board {}),
    lanes: List.filled(count, Lane { state: blank }),
    live: [],
    scratch: Scratch { pile: Pile(terrain.grid.tile_count()) },
  }
}

pub fn Sweep.is_empty<State>(self) -> Bool { @live.is_empty() }

// Calls `step` for each group that sleds may steer into, and for each of `others`. It has to fill
// the board that it's given, which is empty.
pub inline fn Sweep.advance<State>(
  edit self,
  others: [Group],
  step: pure fn(Group, [Board], edit State, edit Scratch, edit Board) -> Int,
) -> Int {
  due = @plan(others)
  var score = no_score
  for group in due {
    edit lane = @lanes[group]
    score = min(score, step(group, @boards, edit lane.state, edit @scratch, edit lane.next))
  }

  @live.clear()
  for group in due {
    edit lane = @lanes[group]
    swap(edit lane.next, edit @boards[group])
    lane.next.clear()
    lane.is_due = false
    if not @boards[group].is_empty() { @live.push(group) }
  }

  score
}

fn Sweep.plan<State>(edit self, others: [Group]) -> List<Group> {
  for group in others { @lanes[group].is_due = true }
  for group in @live {
    for y in -1..=1 {
      for x in -1..=1 { @lanes[group + y * @groups.columns + x].is_due = true }
    }
  }

  var due = List<Group>()
  for group, lane in @lanes {
    if lane.is_due and not @groups.is_border(u32(group)) { due.push(u32(group)) }
  }

  due
}

// Empties the boards, and passes on each group's state, which it replaces with a blank one.
pub fn Sweep.restart<State: Copy + Owned>(edit self, blank: State, keep: fn(Group, take State)) {
  for group in @live { @boards[group].clear() }
  @live.clear()
  for group, edit lane in @lanes { keep(u32(group), replace(edit lane.state, blank)) }
}

pub fn sort(edit batches: Batches) { batches.sort_by(batch => (batch.turn, batch.group)) }

pub fn in_turn(batches: [Batch], turn: Int) -> [Batch] {
  rest = batches[batches.partition_point(batch => batch.turn < turn)..]
  rest[..rest.partition_point(batch => batch.turn == turn)]
}

// The batches have to be those of one turn.
pub fn in_group(batches: [Batch], group: Group) -> [Batch] {
  rest = batches[batches.partition_point(batch => batch.group < group)..]
  rest[..rest.partition_point(batch => batch.group == group)]
}

pub fn groups_of(batches: [Batch]) -> List<Group> { batches.map(batch => batch.group) }
