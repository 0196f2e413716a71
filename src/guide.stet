// Says how many turns a move has to leave at the least, so that the search can drop slow sleds.
//
// It's found by racing backward on the coarse grid, with the true velocities. A coarse sled can do
// all that any sled in its cell can, so a real move's number is never more than the turns until its
// sled crosses the checkpoint, plus that crossing's turn in the goal. That's all that the search
// relies on. Everything else here only makes it prune better.
import masks
import parallel
import ./block { Board, Speeds, Stash, empty_block }
import ./crossings { crossing }
import ./grid { Group, crawling_in, velocity_at }
import ./outline { Outline }
import ./race { Race }
import ./rooms { Room }
import ./rules
import ./sliding
import ./sweep { Batch, Batches, Sweep, groups_of, in_group, in_turn, is_in_turn_order, no_score }
import ./tile { Bit, Cells, each_bit }
import ./track { Checkpoint }
import ./visits { SiteIndex, Visits }

// Turns are kept in a byte.
const unreached: u8 = 255

// Legs share a guide if they begin and end at the same checkpoints and have this many more in
// common after that, as they do from one lap to the next.
const lookahead = 2

// A sled that crawls over a checkpoint is about the worst that's worth a look. Any crossing that's
// this many turns worse is given the same number.
const spread = 1

// The sweep goes on for this many turns after that, which is what keeps such crossings out.
const overrun = 3

// For each room, the fewest turns for each of a group's velocities.
type Table { index: SiteIndex, turns: List<[u8; 64]> }

// The guide to one leg counts from the best move across its checkpoint, and has a table for each
// group. No move is given more than `most`. `length` is about how long the leg takes.
pub type Guide { tables: List<Table>, pub readonly most: Int, pub readonly length: Int, goal: Size }

// A goal has every coarse move that may cross a checkpoint, just once, with its guide's number as
// the turn. Its sites are rooms.
pub type Guides { all: List<Guide>, goals: List<Batches>, pub readonly by_leg: List<Size> }
  claim every goal in @goals { is_in_turn_order(goal) }

// What a group of velocities keeps while a guide is made. `turns` is its table so far, and
// `entries` has the moves that may begin the leg.
type Draft { visits: Visits = Visits {}, turns: List<[u8; 64]> = [], entries: Batches = [] }

pub fn Guides.new(race: Race) -> Guides {
  (checkpoints, outline) = (race.checkpoints, Outline(race))
  var sweeper = Sweep.over_rooms(race.rooms, outline.groups, Draft {})
  var all = List<Guide>(), by_leg = List<Size>(), known = Map<List<Checkpoint>, Size>()

  // Guide i ends where goal i + 1 has its sleds cross.
  var goals: List<List<Batch>> = [goal_at(outline, race.finish(), [])]
  var next: Size = 0
  for crossed in reverse 0..checkpoints.size {
    key = if crossed == 0 { [] } else { copy checkpoints[crossed - 1..].first_items(2 + lookahead) }
    number = known.get_or_insert(key, all.size)
    if number == all.size {
      (guide, entries) = race_back(race, outline, crossed, goals[next], edit sweeper)
      all.push(Guide { ..guide, goal: next })
      goals.push(
        if crossed == 0 { [] } else { goal_at(outline, checkpoints[crossed - 1], entries) }
      )
    }

    by_leg.push(number)
    next = number + 1
  }

  by_leg.reverse()
  Guides { all, goals, by_leg }
}

pub fn Guides.of_leg(self, crossed: Size) -> read Guide { @all[@by_leg[crossed]] }

// Says which guide a leg has, and which one the leg before has, whose goal gives it its ghosts. The
// first leg has its own number for both.
pub data GuideNumbers { own: Size, before: Size }

pub fn Guides.numbers_of_leg(self, crossed: Size) -> GuideNumbers {
  GuideNumbers { own: @by_leg[crossed], before: @by_leg[max(crossed - 1, 0)] }
}

pub fn Guides.goal_of_leg(self, crossed: Size) -> [Batch] {
  claim is_in_turn_order(result)

  @goals[@of_leg(crossed).goal]
}

// Says whether the sweep got back to where the leg begins. If not, its numbers there mean little.
pub fn Guide.is_whole(self) -> Bool { @length < @most }

// The guide's number for the moves from a room, with one of a group's velocities.
pub spec fn Guide.needs(self, group: Group, room: Room, bit: Bit) -> Int {
  turns = @tables[group].turns.get(@tables[group].index.get(room.site()) - 1) else return @most
  min(Int(turns[bit]), @most)
}

// Returns the velocities with which some move from a room may leave at most that many turns.
pub inline fn Guide.within(self, group: Group, room: Room, turns: Int) -> Speeds {
  claim every bit in 0..64 {
    has_bit(result, bit) == (turns >= @most or @needs(group, room, bit) <= turns)
  }

  if turns >= @most { return u64.max_value() }
  number = @tables[group].index.get(room.site())
  if number == 0 or turns < 0 { return 0 }
  (needed, limit) = (@tables[group].turns[number - 1], u8(turns))
  masks.bitmask_x64(bit => needed[bit] <= limit)
}

// Returns the fewest turns that a move from a room may leave, with any of those velocities.
pub inline fn Guide.fewest(self, group: Group, room: Room, speeds: Speeds) -> Int {
  number = @tables[group].index.get(room.site())
  if number == 0 { return @most }
  needed = @tables[group].turns[number - 1]
  var fewest = unreached
  each_bit(speeds, bit => { fewest = min(fewest, needed[bit]) })
  min(Int(fewest), @most)
}

// Returns a leg's guide, and the best of the moves that may begin it.
fn race_back(
  race: Race,
  outline: Outline,
  crossed: Size,
  goal: [Batch],
  edit sweeper: Sweep<Draft>,
) -> (Guide, Batches) {
  (rooms, groups) = (outline.rooms, outline.groups)
  starts = if crossed == 0 { race.starts_by_room() } else { Map() }
  var turn = 0, reached = no_score
  while turn < unreached and turn - reached <= (if crossed == 0 { 0 } else { spread + overrun }) {
    (now, arriving, is_early) = (turn, in_turn(goal, turn), turn - reached < spread)
    score = sweeper.advance(
      rooms.kinds,
      race.backward,
      groups_of(arriving),
      (group, layer, edit draft, edit scratch, edit out) => {
        edit pile = scratch.pile
        race.backward.gather(rooms.kinds, layer, group, edit pile, edit scratch.sources)
        sliding.coarse_backward(rooms, groups, group, edit pile, edit scratch.quads, edit out)
        for batch in in_group(arriving, group) { out.merge(batch.moves, edit pile) }
        draft.keep_new(outline, group, u8(now), edit out)
        if not is_early { return no_score }

        has_begun = if crossed == 0 {
          has_start(starts, outline, group, out)
        } else {
          draft.note_entries(outline, race.checkpoints[crossed - 1], now, group, out)
        }

        if has_begun { now } else { no_score }
      },
    )

    reached = min(reached, score)
    turn += 1
    if sweeper.is_empty() and goal.last_items(1).all(batch => batch.turn < turn) { break }
  }

  var tables = List<Table>(), entries = List<Batch>()
  sweeper.restart(Draft {}, (_, take draft) => {
    draft.turns.shrink_to_fit()
    tables.push(Table { index: take draft.visits.index, turns: take draft.turns })
    entries.append(take draft.entries)
  })

  (Guide { tables, most: turn, length: min(reached, turn), goal: 0 }, entries)
}

// Removes the moves that have been seen or that can't be made, and puts the others in the table.
simd fn Draft.keep_new(edit self, outline: Outline, group: Group, turn: u8, edit board: Board) {
  @visits.prepare(board, site => ~outline.possible(group, Room(site)))
  @turns.grow_to(@visits.sites.size, [unreached; 64])
  @visits.keep_new(edit board, (number, speeds) => {
    edit turns = @turns[number - 1]
    for bit in 0..64 {
      turns[bit] = if speeds & (u64(1) << bit) != 0 { min(turns[bit], turn) } else { turns[bit] }
    }
  })
}

fn has_start(starts: Map<Room, Cells>, outline: Outline, group: Group, board: Board) -> Bool {
  (home, bit) = outline.groups.locate(rules.at_rest)
  var found = false
  if group != home { return false }
  board.each((patch, block) => {
    if (patch.speeds >> bit) & 1 == 0 { return }
    found |= block[bit / 8][bit % 8] & (starts.get(patch.room()) else 0) != 0
  })

  found
}

// Keeps the moves that may cross the checkpoint, and says whether any of them crawls.
simd fn Draft.note_entries(
  edit self,
  outline: Outline,
  checkpoint: Checkpoint,
  turn: Int,
  group: Group,
  board: Board,
) -> Bool {
  first = outline.groups.first(group)
  crawling = crawling_in(first)
  var moves = Stash {}
  board.each((patch, block) => {
    room = patch.room()
    if not outline.may_cross(checkpoint, room, first) { return }
    area = outline.area(room)
    each_bit(patch.speeds, bit => {
      cells = block[bit / 8][bit % 8] & crossing(checkpoint, area, velocity_at(first, bit))
      if cells != 0 { moves.add(room.site(), bit, cells) }
    })
  })

  if moves.patches.is_empty() { return false }
  is_crawling = moves.patches.any(patch => patch.speeds & crawling != 0)
  @entries.push(Batch { turn, group, moves })
  is_crawling
}

// Completes the best moves across a checkpoint with all the others, a turn after the last of them.
fn goal_at(outline: Outline, checkpoint: Checkpoint, take best: Batches) -> Batches {
  first = best.map(batch => batch.turn).min() else 0
  last = best.map(batch => batch.turn).max() else -1
  others = parallel.filled_by(outline.groups.count(), group => {
    moves = other_crossings(outline, checkpoint, u32(group), in_group(best, u32(group)))
    Batch { turn: last + 1, group: u32(group), moves }
  })

  best.append(others.into_filtered(batch => not batch.moves.patches.is_empty()))
  for edit batch in best { batch.turn -= first }
  sweep.sort(edit best)
  best
}

simd fn other_crossings(
  outline: Outline,
  checkpoint: Checkpoint,
  group: Group,
  best: [Batch],
) -> Stash {
  var moves = Stash {}
  if outline.groups.is_border(group) { return moves }
  (first, best_moves) = (outline.groups.first(group), best.map(batch => batch.moves.by_site()))
  for room in outline.rooms_near(checkpoint, first) {
    (area, possible) = (outline.area(room), outline.possible(group, room))
    if possible == 0 or not outline.may_cross(checkpoint, room, first) { continue }

    var known = empty_block
    for by_site in best_moves {
      if by_site.get(room.site()) is some(packed) { packed.add_to(edit known) }
    }

    for bit in 0..64 {
      rest = possible & ~known[bit / 8][bit % 8]
      cells = rest & crossing(checkpoint, area, velocity_at(first, bit))
      if cells != 0 { moves.add(room.site(), bit, cells) }
    }
  }

  moves
}
