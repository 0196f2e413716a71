// Races one leg of the lap, from one checkpoint to the next, so that all of its sleds have crossed
// the same number. It holds a bitboard of positions for every velocity, and advances them all a
// turn at a time.
//
// Each velocity gathers the sleds that can steer into it, masks out the moves that are too slow,
// have been made before or clip a wall, and shifts the rest.
import ./block { Board, Speeds, each_word }
import ./fences
import ./ghosts { Ghosts }
import ./grid { Group, Tile }
import ./guide { Guide }
import ./layer { Layer }
import ./race { Exit, Race }
import ./sliding
import ./sweep { Batch, Scratch, Sweep, groups_of, in_group, in_turn, is_in_turn_order, no_score }
import ./trail { Trail }
import ./visits { Visits }

// How a leg begins. The entries are the moves that bring sleds into it. A move's *score* is its
// turn plus its guide's number, and the leg follows those within `margin` of the best entry.
pub data Plan { crossed: Size, guide: read Guide, entries: [Batch], ghosts: Ghosts, margin: Int }

// The exits are all of the moves that take sleds out of the leg.
pub data Leg { trace: Trace, exits: List<Exit> }

// What later legs and the way back need to know of a leg. There's a trail for each group, whose
// turns are `delay` too early if it's from an earlier lap. `rise` is how much the best exit's score
// exceeds the best entry's. Moves with a score beyond the bound may have been dropped, and it's
// none if none was.
pub data Trace { trails: Frozen<List<Trail>>, delay: Int, rise: Int?, bound: Int? }

// What a group of velocities keeps during a leg.
pub data LegRecord { visits: Visits = Visits {}, trail: Trail = Trail(), exits: List<Exit> = [] }

// No score is beyond this.
const unbounded = no_score / 2

// The guide is hopeful, so scores rise along a leg, by an amount that can only be guessed. What's
// left of the margin then is the ghosts' handicap. If that's too little, the leg is raced again.
//
// The fractions here aren't derived from anything. They were chosen by timing large tracks, as were
// the numbers in margins.stet, and only the speed depends on them.
pub fn race_through(race: Race, plan: Plan, edit sweeper: Sweep<LegRecord>) -> Leg {
  // A leg that may have dropped a sled has an exit that scores better than anything it dropped.
  claim if plan.margin >= 0 and result.trace.bound is some(bound) {
    result.trace.rise is some(rise) and best_entry(race, plan) + rise <= bound
  }

  // What `run` claims holds for the leg that's handed on.
  claim last run returned raced and identical(result, raced)

  start = best_entry(race, plan)

  // The last leg has no ghosts after it, so its reach only has to cover the rise.
  is_last = plan.crossed + 1 == race.checkpoints.size
  (reach, handicap) = if is_last { (plan.margin * 2 / 3, 0) } else { (plan.margin, plan.margin) }
  var bound = if plan.guide.is_whole() { start + reach } else { unbounded }
  loop {
    leg = run(race, plan, start, bound, handicap, edit sweeper)
    used = leg.trace.bound else return leg

    // With less than a third of their handicap, ghosts are likely to win, and then every leg would
    // have to be raced again. It's cheaper to repeat this one now.
    if leg.trace.rise is some(rise) and start + rise + handicap / 3 <= used { return leg }
    bound = match leg.trace.rise {
      // The rise is now known, so this can aim between that third and the whole handicap, which
      // would follow more sleds. It has to be at least the third, or the loop might never end.
      some(rise) => start + rise + handicap * 3 / 5

      // No sled got out, so the reach is doubled. Once it's a margin and a half, the guide is
      // plainly no use here, and it's quicker to drop nothing than to keep guessing.
      none if 2 * (bound - start) < 3 * plan.margin => 2 * bound - start + 1
      none => unbounded
    }
  }
}

fn best_entry(race: Race, plan: Plan) -> Int {
  scores = plan.entries.map(batch => batch.turn + fewest_turns(race, plan.guide, batch))
  scores.min() else (plan.ghosts.turns()?.1 else 0)
}

fn fewest_turns(race: Race, guide: Guide, batch: Batch) -> Int {
  var fewest = guide.most
  batch.moves.each((patch, words) => race.rooms.each_over(patch.tile(), (room, floor) => {
    var speeds: Speeds = 0
    each_word(patch.speeds, words, (bit, cells) => { speeds |= u64(cells & floor != 0) << bit })
    fewest = min(fewest, guide.fewest(batch.group, room, speeds))
  }))

  fewest
}

// The bound comes down as exits are found, so as to be at most `handicap` beyond the best.
fn run(
  race: Race,
  plan: Plan,
  start: Int,
  first_bound: Int,
  handicap: Int,
  edit sweeper: Sweep<LegRecord>,
) -> Leg {
  // The bound that's handed on to the ghosts is no higher than any by which a move was dropped.
  claim every advance(_, _, number, turns_left, _) returned _ {
    turns_left >= plan.guide.most
      or (result.trace.bound is some(lowest) and lowest <= number + turns_left)
  }

  // No turn that has entries or ghosts is left out, even if the leg has no sleds just before it.
  claim every batch in plan.entries { has_raced(batch.turn) }
  claim if is_in_turn_order(plan.ghosts.goal) {
    every batch in plan.ghosts.goal { has_raced(plan.ghosts.turn_of(batch)) }
  }

  var (turn, last_entry) = plan.ghosts.turns() else (no_score, -no_score)
  spec haunted = (turn, last_entry)
  for i, batch in plan.entries {
    invariant turn <= haunted.0 and haunted.1 <= last_entry
    invariant every earlier in plan.entries[..i] { turn <= earlier.turn <= last_entry }

    (turn, last_entry) = (min(turn, batch.turn), max(last_entry, batch.turn))
  }

  var best = no_score, bound = first_bound, has_dropped = false
  spec first_turn = turn
  while turn <= last_entry or not sweeper.is_empty() {
    invariant every advance(_, _, number, turns_left, _) returned _ {
      turns_left >= plan.guide.most or (has_dropped and bound <= number + turns_left)
    }

    invariant every done in first_turn..turn { has_raced(done) }

    best = min(best, advance(race, plan, turn, bound - turn, edit sweeper))
    has_dropped |= bound - turn < plan.guide.most
    bound = min(bound, best + handicap)
    turn += 1
  }

  var trails = List<Trail>(), exits = List<Exit>()
  sweeper.restart(LegRecord {}, (_, take record) => {
    record.trail.shrink_to_fit()
    trails.push(take record.trail)
    exits.append(take record.exits)
  })

  trace = Trace {
    trails: Frozen.of(trails),
    delay: 0,
    rise: if best == no_score { none } else { best - start },
    bound: if has_dropped { bound } else { none },
  }

  Leg { trace, exits }
}

spec fn has_raced(turn: Int) -> Bool {
  any advance(_, _, number, _, _) returned _ { number == turn }
}

// One turn of a leg. It makes the moves that may leave at most `turns_left`.
data Turn {
  race: read Race,
  plan: Plan,
  number: Int,
  turns_left: Int,
  entries: [Batch],
  ghosts: [Batch],
}

// Returns the best score of an exit.
fn advance(
  race: Race,
  plan: Plan,
  number: Int,
  turns_left: Int,
  edit sweeper: Sweep<LegRecord>,
) -> Int {
  claim before Ghosts.at(_, turn) { turn == number }

  (entries, haunting) = (in_turn(plan.entries, number), plan.ghosts.at(number))
  turn = Turn { race, plan, number, turns_left, entries, ghosts: haunting }
  others = groups_of(entries) + groups_of(haunting)
  sweeper.advance(
    race.terrain.kinds,
    race.forward,
    others,
    (group, layer, edit record, edit scratch, edit out) => {
      turn.choose_moves(group, layer, edit record.visits, edit scratch)
      turn.make_moves(group, edit record, edit scratch, edit out)
    },
  )
}

inline fn Turn.allowed(self, group: Group, tile: Tile) -> Speeds {
  var speeds: Speeds = 0
  @race.rooms.each_over(tile, (room, _) => {
    speeds |= @plan.guide.within(group, room, @turns_left)
  })

  speeds
}

// Fills the pile with the moves that are quick enough, new and clear.
simd fn Turn.choose_moves(
  self,
  group: Group,
  layer: Layer,
  edit visits: Visits,
  edit scratch: Scratch,
) {
  // Sleds and ghosts are only dropped by the limit that `run` knows of.
  claim before Guide.within(_, _, _, turns) { turns == @turns_left }

  (kinds, steering) = (@race.terrain.kinds, @race.forward)

  // The turns left only fall, so a tile that's too slow stays so.
  visits.forget(tile => @allowed(group, tile) == 0)
  steering.list_sources(layer, group, edit scratch.pile, edit scratch.sources)
  scratch.pile.board.in_strips((edit strip) => {
    strip.restrict(tile => @allowed(group, tile))
    visits.prepare(strip, _ => 0)
    steering.steer(kinds, layer, group, edit strip, edit scratch.sources)
    visits.keep_new(edit strip, (_, _) => {})
    fences.keep_allowed(@race, @plan.crossed, group, edit strip)
  })

  for batch in in_group(@ghosts, group) {
    scratch.spare.clear()
    behind = @race.checkpoints[@plan.ghosts.leg]
    ghosts.add(@race, behind, @plan.guide, @turns_left, group, batch.moves, edit scratch.spare)
    scratch.spare.in_strips((edit strip) => {
      visits.prepare(strip, _ => 0)
      visits.keep_new(edit strip, (_, _) => {})
      fences.keep_allowed(@race, @plan.crossed, group, edit strip)
      scratch.pile.add_board(strip)
    })
  }
}

// Empties the pile into the exits and `out`, and returns the best score of an exit.
simd fn Turn.make_moves(
  self,
  group: Group,
  edit record: LegRecord,
  edit scratch: Scratch,
  edit out: Board,
) -> Int {
  claim before Guide.within(_, _, _, turns) { turns == @turns_left }

  edit pile = scratch.pile
  record.trail.add(@number, pile.board)
  known = record.exits.size
  @race.split_off(@plan.crossed, @number, group, edit pile.board, edit record.exits)
  for batch in in_group(@entries, group) {
    pile.add(batch.moves, patch => @allowed(group, patch.tile()))
  }

  sliding.forward(@race.terrain, group, edit pile, edit scratch.quads, edit out)

  var score = no_score
  for exit in record.exits[known..] {
    score = min(score, @number + fewest_turns(@race, @plan.guide, exit.batch))
  }

  score
}
