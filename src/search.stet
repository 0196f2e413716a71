// Finds the par, and the moves that lead to the finish in it.
//
// The legs are raced in order. Each follows only the sleds that are near the best, and hands on
// ghosts in place of the rest. The answer stands if the way back from the finish meets no ghost,
// and otherwise the race is run again with a wider margin.
import ./ghosts { Ghosts }
import ./guide { Guides }
import ./leg { LegRecord, Leg, Plan, Trace }
import ./margins { Margins, usual_margin }
import ./race { Race }
import ./relay { Relay }
import ./repeats { Precedents }
import ./retrace
import ./sweep { Batches, Sweep }

// `timely` has moves from which a sled can finish in the par, for each number of checkpoints
// crossed before the move.
pub data Outcome { par: Int, timely: List<Batches> }

// No lap exists. It holds the most checkpoints that any sled can cross.
pub data NoLap { crossed: Size }

// Whether the timely moves have to include those of every perfect lap, or of just one.
pub type Need = every_lap | one_lap

pub fn explore(race: Race, need: Need, first_margin: Int = usual_margin) -> Outcome {
  // An answer is only given if a real sled has it. All the laps are only given if no ghost ties.
  claim if succeeds { is_real(race, result.timely) }
  claim if succeeds and need is :every_lap { last is_haunted(timely: result.timely) returned false }

  guides = Guides(race)
  var margin = first_margin
  loop {
    Heat { traces, finishes } = race_legs(race, guides, margin) catch NoLap(hope) {
      fail NoLap { crossed: most_crossed(race, hope.crossed, margin) }
    }

    par = finishes.flat_map(batches => batches.map(batch => batch.turn)).min()
      else panic("some sled or ghost finished")
    timely = retrace.timely_moves(race, traces, finishes, par)
    if is_real(race, timely)
        and (need is :one_lap or not is_haunted(race, guides, traces, timely)) {
      return Outcome { par, timely }
    }

    margin = margins.widened(margin)
  }
}

// Sleds and ghosts together have crossed `hope` checkpoints. This finds how many a sled can.
fn most_crossed(race: Race, hope: Size, margin: Int) -> Size {
  if hope == 0 { return 0 }
  _ = explore(
    Race { ..race, checkpoints: race.checkpoints[..hope] },
    :one_lap,
    margin,
  ) catch NoLap(stuck) {
    return stuck.crossed
  }

  hope
}

// One running of all the legs. For each, it has its trace and the moves from it that end the lap.
data Heat { traces: List<Trace>, finishes: List<Batches> }

fn race_legs(race: Race, guides: Guides, margin: Int) -> Heat {
  finish = race.checkpoints.size
  var margins = Margins(margin), precedents = Precedents(guides), relay = Relay(race)
  var sweeper = Sweep.over_tiles(race.terrain, LegRecord {}), traces = List<Trace>()
  for crossed in 0..finish {
    if relay.furthest < crossed { break }
    entries = relay.take_entries(crossed)
    plan = Plan {
      crossed,
      guide: guides.of_leg(crossed),
      entries,
      ghosts: ghosts_in(guides, traces, crossed),
      margin: margins.after(guides, traces),
    }

    numbers = guides.numbers_of_leg(crossed)
    Leg { trace, exits } = precedents.repeat_or_race(race, plan, numbers, edit sweeper)
    relay.hand_on(crossed, exits)
    traces.push(trace)
  }

  if relay.furthest < finish { fail NoLap { crossed: relay.furthest } }
  Heat { traces, finishes: relay.into_finishes() }
}

fn ghosts_in(guides: Guides, traces: [Trace], crossed: Size) -> Ghosts {
  claim sweep.is_in_turn_order(result.goal)
  claim if crossed > 0 and traces[crossed - 1].bound is some(bound) {
    result.leg == crossed - 1
      and result.bound == bound
      and result.goal == guides.goal_of_leg(crossed - 1)
  }

  if crossed == 0 { return Ghosts {} }
  bound = traces[crossed - 1].bound else return Ghosts {}
  Ghosts { leg: crossed - 1, goal: guides.goal_of_leg(crossed - 1), bound }
}

// Says whether a sled can make one of the timely moves in its first turn.
fn is_real(race: Race, timely: [Batches]) -> Bool { race.first_start_for(timely[0]) is not none }

fn is_haunted(race: Race, guides: Guides, traces: [Trace], timely: [Batches]) -> Bool {
  claim result == any crossed, batches in timely {
    any batch in batches { ghosts_in(guides, traces, crossed).make_any(race, batch) }
  }

  for crossed, batches in timely {
    ghosts = ghosts_in(guides, traces, crossed)
    if batches.any(batch => ghosts.make_any(race, batch)) { return true }
  }

  false
}
