// Over several laps, the sleds soon settle into a pattern. A leg that begins just as it did a lap
// before goes just as it did, so it isn't raced again.
import ./guide { GuideNumbers, Guides }
import ./leg { LegRecord, Leg, Plan, Trace }
import ./race { Exit, Race }
import ./sweep { Batch, Batches, Sweep }

// By its number, each guide has the latest leg that was raced with it, and the last that uses it.
pub type Precedents { latest: Map<Size, Precedent>, last_use: Map<Size, Size> }

pub fn Precedents.new(guides: Guides) -> Precedents {
  var last_use = Map<Size, Size>()
  for crossed, number in guides.by_leg { last_use[number] = crossed }
  Precedents { latest: Map(), last_use }
}

// A precedent has a copy of its entries and exits, so it's only kept while a later leg may use it.
pub fn Precedents.repeat_or_race(
  edit self,
  race: Race,
  plan: Plan,
  guides: GuideNumbers,
  edit sweeper: Sweep<LegRecord>,
) -> Leg {
  is_last_use = @last_use[guides.own] == plan.crossed
  found = @latest.get(guides.own)?.repeat(race, plan, guides) else {
    fresh = leg.race_through(race, plan, edit sweeper)
    if not is_last_use { @latest.put(guides.own, Precedent(plan, guides, fresh)) }
    fresh
  }

  if is_last_use { _ = @latest.swap_remove(guides.own) }
  found
}

// A leg, and all that it depended on.
type Precedent {
  crossed: Size,
  guides: GuideNumbers,
  entries: Batches,
  ghost_bound: Int?,
  leg: Leg,
}

fn Precedent.new(plan: Plan, guides: GuideNumbers, take leg: Leg) -> Precedent {
  // `repeat` only compares a plan with what's recorded here.
  claim result.crossed == plan.crossed and result.guides == guides
  claim result.entries == plan.entries and identical(result.leg, old leg)
  claim match result.ghost_bound {
    some(bound) => plan.ghosts.goal.size > 0 and bound == plan.ghosts.bound
    none => plan.ghosts.goal.size == 0
  }

  Precedent {
    crossed: plan.crossed,
    guides,
    entries: copy plan.entries,
    ghost_bound: ghost_bound(plan),
    leg,
  }
}

// Returns the planned leg, if it's this one over again.
fn Precedent.repeat(self, race: Race, plan: Plan, guides: GuideNumbers) -> Leg? {
  claim if result is some(leg) {
    guides == @guides
      and @begins_alike(plan, leg.trace.delay - @leg.trace.delay)
      and is_moved_on(@leg, leg.trace.delay - @leg.trace.delay, leg)
  }

  // Each exit crosses the same checkpoints, and stops short of the same one or else ends the lap.
  claim if result is not none {
    every exit in @leg.exits {
      every i in 0..=exit.gained {
        race.checkpoints.get(plan.crossed + i) == race.checkpoints.get(@crossed + i)
      }
    }
  }

  // A move that a fence stopped on an earlier lap may finish this one.
  if race.may_run_off(plan.crossed) { return none }

  delay = (try plan.entries.first()).turn - (try @entries.first()).turn
  if guides != @guides or ghost_bound(plan) != @ghost_bound.map(bound => bound + delay) {
    return none
  }

  // The leg has looked at every checkpoint that it crossed, and at the next.
  seen = (@leg.exits.map(exit => exit.gained).max() else 0) + 1
  if race.checkpoints[@crossed..].first_items(seen)
      != race.checkpoints[plan.crossed..].first_items(seen) {
    return none
  }

  if plan.entries.size != @entries.size { return none }
  for i, batch in plan.entries {
    if not is_delayed(@entries[i], delay, batch) { return none }
  }

  Leg {
    trace: Trace {
      ..@leg.trace,
      delay: @leg.trace.delay + delay,
      bound: @leg.trace.bound.map(bound => bound + delay),
    },
    exits: @leg.exits.map(exit => Exit {
      ..exit,
      batch: Batch { ..exit.batch, turn: exit.batch.turn + delay },
    }),
  }
}

// Says whether a plan has the same entries and ghosts, all that many turns later.
spec fn Precedent.begins_alike(self, plan: Plan, delay: Int) -> Bool {
  has_same_ghosts = match @ghost_bound {
    some(bound) => plan.ghosts.goal.size > 0 and plan.ghosts.bound == bound + delay
    none => plan.ghosts.goal.size == 0
  }

  has_same_ghosts and plan.entries.size == @entries.size and every i, later in plan.entries {
    later.turn == @entries[i].turn + delay
      and later.group == @entries[i].group
      and @entries[i].moves.has_same_sleds(later.moves)
  }
}

// Says whether a leg has the same trail, exits and bound, all that many turns later.
spec fn is_moved_on(earlier: Leg, delay: Int, later: Leg) -> Bool {
  has_same_bound = match earlier.trace.bound {
    some(bound) => later.trace.bound is some(moved) and moved == bound + delay
    none => later.trace.bound is none
  }

  has_same_bound
    and identical(later.trace.trails, earlier.trace.trails)
    and later.exits.size == earlier.exits.size
    and every i, exit in later.exits {
      exit.gained == earlier.exits[i].gained
        and exit.batch.turn == earlier.exits[i].batch.turn + delay
        and exit.batch.group == earlier.exits[i].batch.group
        and exit.batch.moves == earlier.exits[i].batch.moves
    }
}

fn ghost_bound(plan: Plan) -> Int? {
  if plan.ghosts.goal.is_empty() { none } else { plan.ghosts.bound }
}

fn is_delayed(earlier: Batch, delay: Int, later: Batch) -> Bool {
  earlier.turn + delay == later.turn
    and earlier.group == later.group
    and earlier.moves.has_same_sleds(later.moves)
}
