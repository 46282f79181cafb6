// The flower that's being grown in the greenhouse.
import ./rules/cuttings { Cutting }
import ./rules/head { Angle, Head, Seed, degree, full_turn, golden_angle, half_turn }
import ./rules/puzzles
import ./rules/rings { Ring }

pub var grown = Head { turn: golden_angle, seeds: 450 }
var wanted_ring: Ring = 113

// The ring gives way when the head shrinks, and goes back when there's room again.
pub live widest_ring: Ring = rings.widest(@grown.seeds)
pub live ring: Ring = rings.within(@wanted_ring, @grown.seeds)
pub live marked = puzzles.mark(@grown, @ring)
pub live is_mirrored = @grown.turn > half_turn

// A lineup's head has no ring of its own, so the one that's wanted stays.
pub fn grow(cutting: Cutting) {
  match cutting {
    :counted(_, asked) => {
      @grown = asked.head
      @wanted_ring = asked.ring
    }
    :lined_up(_, _, head) => @grown = head
  }
}

pub fn set_growth_angle(angle: Angle) {
  @grown.turn = if @is_mirrored { full_turn - angle } else { angle }
}

pub fn set_seeds(seeds: Seed) { @grown.seeds = seeds }

pub fn set_ring(wanted: Ring) { @wanted_ring = wanted }

pub fn rotate() { @grown = @grown.rotated(25 * degree) }

pub fn mirror() { @grown = @grown.mirrored() }

// Moves out to the next band of clear rings, or back to the first. Returns false if there's none.
pub fn next_clear_ring() -> Bool {
  (head, from, answer) = (@grown, @ring, @marked?.answer)
  clear = puzzles.clearest_rings(head)
  first = clear.first() else return false
  @wanted_ring =
    clear.first_where(it => it > from and puzzles.mark(head, it)?.answer != answer) else first
  true
}
