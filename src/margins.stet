// Chooses how far behind the best a sled may be, and still be followed through a leg.
import ./guide { Guide, Guides }
import ./leg { Trace }

// A leg's margin is this many turns, plus how much scores have been rising in a leg. Only the speed
// depends on any of these numbers, which were fitted to some thirty large tracks.
pub const usual_margin = 9

// The rise that's expected before any has been seen.
const usual_rise = 4

// The margin is meant for legs of up to this many turns, and grows with a longer one.
const usual_length = 30

// Returns the margin to race again with, after ghosts have won or tied.
pub fn widened(margin: Int) -> Int { margin + margin / 2 + usual_rise }

// Legs that share a guide share a margin, so that one can repeat another from a lap before.
pub type Margins { base: Int, by_guide: Map<Size, Int> }

pub fn Margins.new(base: Int) -> Margins { Margins { base, by_guide: Map() } }

// Returns the margin of the leg that comes after those.
pub fn Margins.after(edit self, guides: Guides, earlier: [Trace]) -> Int {
  (crossed, base) = (earlier.size, @base)
  @by_guide.get_or_insert_by(guides.by_leg[crossed], () => {
    margin_for(guides.of_leg(crossed), earlier, base)
  })
}

pub fn margin_for(guide: Guide, earlier: [Trace], base: Int) -> Int {
  recent = earlier.last_items(8)
  rise = (usual_rise + recent.sum(trace => (trace.rise else 0).clamp(0, 4 * usual_rise)))
    / (recent.size + 1)
  (base + rise) * max(guide.length, usual_length) / usual_length
}
