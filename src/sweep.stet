// Advances the bitboards of every velocity a turn at a time.
//
// Each group of velocities reads the last turn's boards, and writes only its own board and state.
// So groups are shared among the cores with no locks, and the answer is the same on every run.
import parallel
import ./block { Board, Pile, Stash }
import ./grid { Group, Groups }
import ./layer { Layer, Span, Store, neighbors }
import ./rooms { Rooms }
import ./sliding { Quad }
import ./steering { Sources, Steering }
import ./terrain { Kinds, Terrain }
import ./tile { each_bit }

// Moves of one group in one turn, by the cells where they start. Its sites are tiles, except in a
// guide's goal, where they're rooms.
pub data Batch { turn: Int, group: Group, moves: Stash }

// It's sorted by turn, and then by group.
pub type Batches = List<Batch>

// A step may give a score, and the lowest is the turn's.
pub const no_score = 1 << 60

// Room to work on one group. The pile is empty between groups.
pub data Scratch {
  pile: Pile,
  sources: List<Sources> = [],
  quads: List<Quad> = [],
  spare: Board = Board {},
}

// A turn's groups are cut into a share for each of this many workers, which run side by side.
const worker_count = 4

// A turn with fewer blocks than this isn't worth sharing.
const min_shared = 48

// `State` is what a group keeps from turn to turn, and `live` lists the groups that have sleds.
pub type Sweep<State> {
  groups: Groups,
  layer: Layer,
  stations: List<Station<State>>,
  live: List<Group>,
  is_due: List<Bool>,
  workers: List<Box<Worker>?>,
}

// There's one for each group. The first of each share is lent a worker for the turn.
type Station<State> { state: State, worker: Box<Worker>? = none }

// It writes the boards of its groups one after another, and lists where they are.
type Worker { scratch: Scratch, out: Store = Store {}, spans: List<Span> = [] }

pub fn Sweep.over_tiles<State: Copy + Owned>(terrain: Terrain, blank: State) -> Sweep<State> {
  Sweep(terrain.grid.tile_count(), terrain.groups, blank)
}

pub fn Sweep.over_rooms<State: Copy + Owned>(
  rooms: Rooms,
  groups: Groups,
  blank: State,
) -> Sweep<State> {
  Sweep(rooms.count(), groups, blank)
}

fn Sweep.new<State: Copy + Owned>(site_count: Int, groups: Groups, blank: State) -> Sweep<State> {
  count = groups.count()
  Sweep {
    groups,
    layer: Layer {
      stores: List.filled(worker_count, Store {}),
      spans: List.filled(count, Span {}),
    },
    stations: List.filled(count, Station { state: blank }),
    live: [],
    is_due: List.filled(count, false),
    workers: List.filled_by(worker_count, _ => {
      some(Box.of(Worker { scratch: Scratch { pile: Pile(site_count) } }))
    }),
  }
}

pub fn Sweep.is_empty<State>(self) -> Bool { @live.is_empty() }

// Calls `step` for each group that sleds may steer into, and for each of `others`. It has to fill
// the board that it's given, which is empty. `kinds` has the ground at each site.
pub inline fn Sweep.advance<State: Owned>(
  edit self,
  kinds: [Kinds],
  steering: Steering,
  others: [Group],
  step: pure fn(Group, Layer, edit State, edit Scratch, edit Board) -> Int,
) -> Int {
  due = @plan(others)
  if due.is_empty() { return no_score }
  cuts = @cut(due)
  bounds = cuts.map(cut => if cut < due.size { Int(due[cut]) } else { @stations.size })
  for share in 0..cuts.size - 1 {
    swap(edit @stations[bounds[share]].worker, edit @workers[share])
  }

  layer = @layer
  scores = parallel.map_parts(edit @stations, bounds, (share, edit stations) => {
    var lent = stations[0].worker.take() else panic("a share has a worker"), score = no_score
    edit worker = lent.value
    worker.spans.clear()
    edit out = worker.out
    out.board.end = 1
    for group in due[cuts[share]..cuts[share + 1]] {
      out.board.start = out.board.end
      edit state = stations[group - bounds[share]].state
      score = min(score, step(group, layer, edit state, edit worker.scratch, edit out.board))
      worker.spans.push(steering.finish(kinds, group, share, edit out))
    }

    stations[0].worker = lent
    score
  })

  @live.clear()
  for share in 0..cuts.size - 1 {
    var lent = @stations[bounds[share]].worker.take() else panic("a share gives its worker back")
    swap(edit lent.out, edit @layer.stores[share])
    for i, span in lent.spans {
      group = due[cuts[share] + i]
      @layer.spans[group] = span
      if span.size() > 0 { @live.push(group) }
    }

    @workers[share] = lent
  }

  scores.min() else no_score
}

fn Sweep.plan<State>(edit self, others: [Group]) -> List<Group> {
  for group in others { @is_due[group] = true }
  for group in @live {
    @is_due[group] = true
    each_bit(@layer.spans[group].spills, neighbor => {
      (x, y) = neighbors[neighbor]
      @is_due[group + y * @groups.columns + x] = true
    })
  }

  var due = List<Group>()
  for group, edit is_due in @is_due {
    if is_due and not @groups.is_border(u32(group)) { due.push(u32(group)) }
    is_due = false
  }

  due
}

// Returns where each share begins in the list, and where the last one ends. A group is taken to
// have about as much work as it had blocks in the last turn.
fn Sweep.cut<State>(self, due: [Group]) -> List<Size> {
  total = due.sum(group => @layer.spans[group].size() + 1)
  var cuts: List<Size> = [0], before = 0
  if total - due.size >= min_shared {
    for i, group in due {
      work = @layer.spans[group].size() + 1
      if i > 0
          and (2 * before + work) * worker_count > 2 * total * cuts.size
          and cuts.size < worker_count {
        cuts.push(i)
      }

      before += work
    }
  }

  cuts.push(due.size)
  cuts
}

// Empties the boards, and passes on each group's state, which it replaces with a blank one.
pub fn Sweep.restart<State: Copy + Owned>(edit self, blank: State, keep: fn(Group, take State)) {
  for group in @live { @layer.spans[group] = Span {} }
  @live.clear()
  for group, edit station in @stations { keep(u32(group), replace(edit station.state, blank)) }
}

pub spec fn is_in_turn_order(batches: [Batch]) -> Bool {
  every j in 0..batches.size {
    every i in 0..j { batches[i].turn <= batches[j].turn }
  }
}

pub fn sort(edit batches: Batches) {
  claim is_in_turn_order(batches)

  batches.sort_by(batch => (batch.turn, batch.group))
}

pub fn in_turn(batches: [Batch], turn: Int) -> [Batch] {
  claim if is_in_turn_order(batches) {
    every batch in batches { result.has(batch) == (batch.turn == turn) }
  }

  rest = batches[batches.partition_point(batch => batch.turn < turn)..]
  rest[..rest.partition_point(batch => batch.turn == turn)]
}

// The batches have to be those of one turn.
pub fn in_group(batches: [Batch], group: Group) -> [Batch] {
  rest = batches[batches.partition_point(batch => batch.group < group)..]
  rest[..rest.partition_point(batch => batch.group == group)]
}

pub fn groups_of(batches: [Batch]) -> List<Group> { batches.map(batch => batch.group) }
