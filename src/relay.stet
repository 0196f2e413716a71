// Hands each leg's exits on, to the legs that they enter or else to the finish.
import ./race { Exit, Race }
import ./sweep { Batches }

// For each leg, it has the moves that enter it and those that end the lap from it. `furthest` is
// the most checkpoints that any sled or ghost has crossed.
pub type Relay { entries: List<Batches>, finishes: List<Batches>, pub readonly furthest: Size }

pub fn Relay.new(race: Race) -> Relay {
  legs = race.checkpoints.size
  Relay {
    entries: List.filled_by(legs, i => if i == 0 { race.first_moves() } else { [] }),
    finishes: List.filled(legs, []),
    furthest: 0,
  }
}

// Every earlier leg has to have handed on its exits.
pub fn Relay.take_entries(edit self, crossed: Size) -> Batches {
  var entries = @entries[crossed].take()
  sweep.sort(edit entries)
  entries
}

// A move can cross several checkpoints, and so skip the legs between them.
pub fn Relay.hand_on(edit self, crossed: Size, take exits: List<Exit>) {
  for Exit { gained, batch } in take exits {
    count = crossed + gained
    @furthest = max(@furthest, count)
    if count == @entries.size {
      @finishes[crossed].push(batch)
    } else {
      @entries[count].push(batch)
    }
  }
}

pub fn Relay.into_finishes(take self) -> List<Batches> { take @finishes }
