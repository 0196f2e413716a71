// Advances the bitboards of every velocity a turn at a time.
//
// Each group of velocities reads the last turn's boards, and writes only its own board and state.
// So groups are shared among the cores with no locks, and the answer is the same on every run.
import parallel
import ./block { Board, Pile, Stash }
import ./grid { Group, Groups }
import ./sliding { Quad }
import ./steering { Sources }
import ./terrain { Terrain }

// Moves of one group in one turn, by the cells where they start.
pub data Batch { turn: Int, group: Group, moves: Stash }

// It's sorted by turn, and then by group.
pub type Batches = List<Batch>

// A step may give a score, and the lowest is the turn's.
pub const no_score = 1 << 60

// Room to work on one group. The pile is empty between groups.
pub data Scratch {
  pile: Pile,
  sources: List<Sources> = [],
  quads: List<Quad> = [],
  spare: Board = Board {},
}

// A turn's groups are cut into this many parts, which run side by side.
const part_count = 4

// A turn with fewer blocks than this isn't worth sharing.
const min_shared = 48

// `State` is what a group keeps from turn to turn, and `live` lists the boards that aren't empty.
pub type Sweep<State> {
  groups: Groups,
  boards: List<Board>,
  lanes: List<Lane<State>>,
  live: List<Group>,
  is_due: List<Bool>,
  scratches: List<Box<Scratch>?>,
}

// The first lane of each part is lent a scratch for the turn.
type Lane<State> { state: State, next: Board = Board {}, scratch: Box<Scratch>? = none }

pub fn Sweep.new<State: Copy + Owned>(terrain: Terrain, blank: State) -> Sweep<State> {
  count = terrain.groups.count()
  Sweep {
    groups: terrain.groups,
    boards: List.filled(count, Board {}),
    lanes: List.filled(count, Lane { state: blank }),
    live: [],
    is_due: List.filled(count, false),
    scratches: List.filled_by(part_count, _ => some(Box.of(Scratch {
      pile: Pile(terrain.grid.tile_count()),
    }))),
  }
}

pub fn Sweep.is_empty<State>(self) -> Bool { @live.is_empty() }

// Calls `step` for each group that sleds may steer into, and for each of `others`. It has to fill
// the board that it's given, which is empty.
pub inline fn Sweep.advance<State: Owned>(
  edit self,
  others: [Group],
  step: pure fn(Group, [Board], edit State, edit Scratch, edit Board) -> Int,
) -> Int {
  due = @plan(others)
  if due.is_empty() { return no_score }
  cuts = @cut(due)
  bounds = cuts.map(cut => if cut < due.size { Int(due[cut]) } else { @lanes.size })
  for part in 0..cuts.size - 1 {
    swap(edit @lanes[bounds[part]].scratch, edit @scratches[part])
  }

  boards = @boards[..]
  scores = parallel.map_parts(edit @lanes, bounds, (part, edit lanes) => {
    var scratch = lanes[0].scratch.take() else panic("a part has a scratch"), score = no_score
    for group in due[cuts[part]..cuts[part + 1]] {
      edit lane = lanes[group - bounds[part]]
      lane.next.clear()
      score = min(score, step(group, boards, edit lane.state, edit scratch.value, edit lane.next))
    }

    lanes[0].scratch = scratch
    score
  })

  for part in 0..cuts.size - 1 {
    swap(edit @lanes[bounds[part]].scratch, edit @scratches[part])
  }

  @live.clear()
  for group in due {
    swap(edit @lanes[group].next, edit @boards[group])
    if not @boards[group].is_empty() { @live.push(group) }
  }

  scores.min() else no_score
}

fn Sweep.plan<State>(edit self, others: [Group]) -> List<Group> {
  for group in others { @is_due[group] = true }
  for group in @live {
    for y in -1..=1 {
      for x in -1..=1 { @is_due[group + y * @groups.columns + x] = true }
    }
  }

  var due = List<Group>()
  for group, edit is_due in @is_due {
    if is_due and not @groups.is_border(u32(group)) { due.push(u32(group)) }
    is_due = false
  }

  due
}

// Returns where each part begins in the list, and where the last one ends. A group is taken to have
// about as much work as it had blocks in the last turn.
fn Sweep.cut<State>(self, due: [Group]) -> List<Size> {
  total = due.sum(group => @boards[group].end)
  var cuts: List<Size> = [0], before = 0
  if total - due.size >= min_shared {
    for i, group in due {
      work = @boards[group].end
      if i > 0
          and (2 * before + work) * part_count > 2 * total * cuts.size
          and cuts.size < part_count {
        cuts.push(i)
      }

      before += work
    }
  }

  cuts.push(due.size)
  cuts
}

// Empties the boards, and passes on each group's state, which it replaces with a blank one.
pub fn Sweep.restart<State: Copy + Owned>(edit self, blank: State, keep: fn(Group, take State)) {
  for group in @live { @boards[group].clear() }
  @live.clear()
  for group, edit lane in @lanes { keep(u32(group), replace(edit lane.state, blank)) }
}

pub fn sort(edit batches: Batches) { batches.sort_by(batch => (batch.turn, batch.group)) }

pub fn in_turn(batches: [Batch], turn: Int) -> [Batch] {
  rest = batches[batches.partition_point(batch => batch.turn < turn)..]
  rest[..rest.partition_point(batch => batch.turn == turn)]
}

// The batches have to be those of one turn.
pub fn in_group(batches: [Batch], group: Group) -> [Batch] {
  rest = batches[batches.partition_point(batch => batch.group < group)..]
  rest[..rest.partition_point(batch => batch.group == group)]
}

pub fn groups_of(batches: [Batch]) -> List<Group> { batches.map(batch => batch.group) }
