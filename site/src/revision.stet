// Follows words through an edit, by reading the new text as if it were a recital of the old.
import ./align
import ./fork { Fork }
import ./passage { Passage }
import ./recital { Said }
import ./script { Script }

// Maps the old position of each word that's kept to its new one.
pub type Revision { pub readonly moves: Map<Int, Int> }

pub fn Revision.new(before: Passage, after: Passage) -> Revision {
  (original, said) = (Script(before, before.whole()), after.words.map(word => Said(word.letters)))
  var moves = Map<Int, Int>()
  for step in align.cheapest_route(original, said) {
    if step.words.size() == 0 { continue }
    (from, to) = (step.words.start, step.said.start)
    if original.sounds[from] == said[to].sound and not moves.has(from) { moves[from] = to }
  }

  Revision { moves }
}

// A fork is gone if either of its words is.
pub fn Revision.follow(self, taken: Fork) -> Fork? {
  at = try @moves.get(taken.at)
  lure = taken.lure else return Fork { at, lure: none }
  Fork { at, lure: try @moves.get(lure) }
}
