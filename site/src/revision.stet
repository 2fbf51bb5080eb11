// Follows words through an edit, by reading the new text as if it were a recital of the old.
import ./align
import ./fork { Fork }
import ./marks
import ./passage { Passage }
import ./script { Script }

// Maps the old position of each word that's kept to its new one.
pub type Revision { pub readonly moves: Map<Int, Int> }

pub fn Revision.new(before: Passage, after: Passage) -> Revision {
  (original, sounds) = (Script(before, before.whole()), after.sounds())
  route = align.cheapest_route(original, sounds)
  var moves = Map<Int, Int>()
  for to, sound in sounds {
    from = marks.word_meant(route, to) else continue
    if original.sounds[from] == sound and not moves.has(from) { moves[from] = to }
  }

  Revision { moves }
}

// A fork is gone if either of its words is.
pub fn Revision.follow(self, taken: Fork) -> Fork? {
  at = try @moves.get(taken.at)
  lure = taken.lure else return Fork { at, lure: none }
  Fork { at, lure: try @moves.get(lure) }
}
