// The two kinds of question. Only this file can make one, and it can only make a fair one.
import ./head { Head, degree }
import ./packing { squeezed_count, truly_squeezed }
import ./rings { Ring }
import ./spirals { Counts }

pub type Puzzle = counting(MarkedHead) | spotting(Lineup)

// A head whose spirals can be clearly counted at a ring.
pub type MarkedHead {
  pub readonly head: Head,
  pub readonly ring: Ring,
  pub readonly answer: Counts,
}
  claim spirals.count(@head, @ring) == @answer

pub fn mark(head: Head, ring: Ring) -> MarkedHead? {
  claim (result is none) == (spirals.count(head, ring) is none)
  claim if result is some(marked) { marked.head == head and marked.ring == ring }

  MarkedHead { head, ring, answer: try spirals.count(head, ring) }
}

// Clear rings come in bands that share an answer. This gives the middle ring of each band.
pub fn clearest_rings(head: Head) -> List<Ring> {
  var bands = Map<Counts, List<Ring>>()
  for ring in rings.all(head.seeds) {
    if spirals.count(head, ring) is some(counts) { bands.get_or_insert(counts, []).push(ring) }
  }

  bands.values().map(band => band[band.size / 2])
}

// Several heads, of which just one grew at the golden angle.
pub type Lineup { pub readonly heads: List<Head>, pub readonly answer: Size }
  claim @answer < @heads.size
  claim every at in 0..@heads.size { @heads[at].is_golden() == (at == @answer) }
  claim every at in 0..@heads.size { at == @answer or is_fair_decoy(@heads[at]) }
  // There's a choice to make, and no head stands out by its size.
  claim @heads.size >= 2 and every head in @heads { head.seeds == @heads[0].seeds }

pub fn line_up(heads: [Head]) -> Lineup? {
  spec is_fair = any golden in 0..heads.size {
    heads[golden].is_golden()
      and every at in 0..heads.size { at == golden or is_fair_decoy(heads[at]) }
  }

  spec is_a_choice = heads.size >= 2 and every head in heads { head.seeds == heads[0].seeds }
  claim (result is not none) == (is_fair and is_a_choice)
  claim if result is some(lineup) { lineup.heads == heads }

  if heads.size < 2 or heads.any(head => head.seeds != heads[0].seeds) { return none }
  answer = try heads.find_where(head => head.is_golden())
  for at, head in heads {
    if at != answer and not is_fair_decoy(head) { return none }
  }

  Lineup { heads, answer }
}

// A decoy is wrong by a degree at most, and it shows: a fifth or more of its seeds are squeezed.
pub fn is_fair_decoy(head: Head) -> Bool {
  spec is_near = 136_508 <= head.turn <= 138_508 or 221_492 <= head.turn <= 223_492
  claim result == (is_near and not head.is_golden() and 5 * truly_squeezed(head) >= head.seeds)

  0 < head.error() <= degree and 5 * squeezed_count(head) >= head.seeds
}
