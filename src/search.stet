// Finds the par, and the moves that lead to the finish in it.
//
// The legs are raced in order. Each follows only the sleds that are near the best, and hands on
// ghosts in place of the rest. The answer stands if the way back from the finish meets no ghost,
// and otherwise the race is run again with a wider margin.
import ./ghosts { Ghosts }
import ./guide { Guide, Guides }
import ./leg { Lane, Leg, Plan, Trace }
import ./race { Race }
import ./relay { Relay }
import ./repeats { Precedent }
import ./retrace
import ./sweep { Batches, Sweep }

// A leg's margin is this many turns, plus how much scores have been rising in a leg. Only the speed
// depends on any of these numbers, which were fitted to some thirty large tracks.
pub const usual_margin = 9

// The rise that's expected before any has been seen.
const usual_rise = 4

// The margin is meant for legs of up to this many turns, and grows with a longer one.
const usual_length = 30

// `timely` has moves from which a sled can finish in the par, for each number of checkpoints
// crossed before the move.
pub data Outcome { par: Int, timely: List<Batches> }

// No lap exists. It holds the most checkpoints that any sled can cross.
pub data NoLap { crossed: Size }

// Whether the timely moves have to include those of every perfect lap, or of just one.
pub type Need = every_lap | one_lap

pub fn explore(race: Race, need: Need, first_margin: Int = usual_margin) -> Outcome {
  // An answer is only given if a real sled has it. All the laps are only given if no ghost ties.
  claim if succeeds { is_real(race, result.timely) }
  claim if succeeds and need is :every_lap { last is_haunted(timely: result.timely) returned false }

  guides = Guides(race)
  var margin = first_margin
  loop {
    Heat { traces, finishes } = race_legs(race, guides, margin) catch NoLap(hope) {
      fail NoLap { crossed: most_crossed(race, hope.crossed, margin) }
    }

    par = finishes.flat_map(batches => batches.map(batch => batch.turn)).min()
      else panic("some sled or ghost finished")
    timely = retrace.timely_moves(race, traces, finishes, par)
    if is_real(race, timely)
        and (need is :one_lap or not is_haunted(race, guides, traces, timely)) {
      return Outcome { par, timely }
    }

    margin += margin / 2 + usual_rise
  }
}

// Sleds and ghosts together have crossed `hope` checkpoints. This finds how many a sled can.
fn most_crossed(race: Race, hope: Size, margin: Int) -> Size {
  if hope == 0 { return 0 }
  _ = explore(
    Race { ..race, checkpoints: race.checkpoints[..hope] },
    :one_lap,
    margin,
  ) catch NoLap(stuck) {
    return stuck.crossed
  }

  hope
}

// One running of all the legs. For each, it has its trace and the moves from it that end the lap.
data Heat { traces: List<Trace>, finishes: List<Batches> }

fn race_legs(race: Race, guides: Guides, margin: Int) -> Heat {
  finish = race.checkpoints.size
  var lanes = Sweep.over_tiles(race.terrain, Lane {}), relay = Relay(race), traces = List<Trace>()
  var precedents = Map<Size, Precedent>(), last_use = Map<Size, Size>()
  var margins = Map<Size, Int>()  // A leg keeps its margin from lap to lap, so that it can repeat.
  for crossed, number in guides.by_leg { last_use[number] = crossed }

  for crossed in 0..finish {
    if relay.furthest < crossed { break }
    entries = relay.take_entries(crossed)
    numbers = (guides.by_leg[crossed], guides.by_leg[max(crossed - 1, 0)])
    guide = guides.of_leg(crossed)
    plan = Plan {
      crossed,
      guide,
      entries,
      ghosts: ghosts_in(guides, traces, crossed),
      margin: margins.get_or_insert_by(numbers.0, () => margin_for(guide, traces, margin)),
    }

    raced = precedents.get(numbers.0)?.repeat(race, plan, numbers) else {
      fresh = leg.race_through(race, plan, edit lanes)
      if last_use[numbers.0] > crossed {
        precedents.put(numbers.0, Precedent(plan, numbers, fresh))
      }

      fresh
    }

    if last_use[numbers.0] == crossed { _ = precedents.swap_remove(numbers.0) }
    Leg { trace, exits } = take raced
    relay.hand_on(crossed, exits)
    traces.push(trace)
  }

  if relay.furthest < finish { fail NoLap { crossed: relay.furthest } }
  Heat { traces, finishes: relay.into_finishes() }
}

fn margin_for(guide: Guide, earlier: [Trace], margin: Int) -> Int {
  recent = earlier.last_items(8)
  rise = (usual_rise + recent.sum(trace => (trace.rise else 0).clamp(0, 4 * usual_rise)))
    / (recent.size + 1)
  (margin + rise) * max(guide.length, usual_length) / usual_length
}

fn ghosts_in(guides: Guides, traces: [Trace], crossed: Size) -> Ghosts {
  claim sweep.is_in_turn_order(result.goal)
  claim if crossed > 0 and traces[crossed - 1].bound is some(bound) {
    result.leg == crossed - 1
      and result.bound == bound
      and result.goal == guides.goal_of_leg(crossed - 1)
  }

  if crossed == 0 { return Ghosts {} }
  bound = traces[crossed - 1].bound else return Ghosts {}
  Ghosts { leg: crossed - 1, goal: guides.goal_of_leg(crossed - 1), bound }
}

// Says whether a sled can make one of the timely moves in its first turn.
fn is_real(race: Race, timely: [Batches]) -> Bool { race.first_start_for(timely[0]) is not none }

fn is_haunted(race: Race, guides: Guides, traces: [Trace], timely: [Batches]) -> Bool {
  claim result == any crossed, batches in timely {
    any batch in batches { ghosts_in(guides, traces, crossed).make_any(race, batch) }
  }

  for crossed, batches in timely {
    ghosts = ghosts_in(guides, traces, crossed)
    if batches.any(batch => ghosts.make_any(race, batch)) { return true }
  }

  false
}
