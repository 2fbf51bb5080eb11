// Moves the joins of a passage that was saved while directions were words onto words that are said.
import ./fork { Fork }
import ./joins { Join }

// `sounds` and `is_said` have an entry for each word as it was saved. `ends` has the places where
// he may have meant to stop.
pub data OldCut { sounds: List<Text>, is_said: List<Bool>, ends: List<Int> }
  where is_said.size == sounds.size

// A join that was only over a direction goes.
pub fn OldCut.move_joins(self, all: [Join]) -> List<Join> {
  all.filter_map(join => Join { ..join, fork: try @move_fork(join.fork) })
}

fn OldCut.move_fork(self, taken: Fork) -> Fork? {
  landing = taken.lure else (@ends.filter(it => it > taken.at).min() else @sounds.size)
  if taken.at < landing and @passes_only_directions(taken.at, landing) { return none }

  // If he jumped to a direction at the very end, he stopped early.
  lure = if taken.lure is some(place) { @next_said(place) } else { none }
  Fork { at: try @next_said(taken.at), lure }
}

fn OldCut.next_said(self, from: Size) -> Size? { from + try @is_said[from..].find(true) }

// Leaving out the direction in "[Look at Tom] Look at him" may have been read as a jump from "Tom"
// to "him". So this tries each jump that would have sounded the same.
fn OldCut.passes_only_directions(self, from: Int, to: Int) -> Bool {
  var shift = 0
  while from + shift > 0 and @sounds[from + shift - 1] == @sounds[to + shift - 1] { shift -= 1 }
  while @is_said[from + shift..to + shift].has(true) {
    if @sounds.get(to + shift) != @sounds[from + shift] { return false }
    shift += 1
  }

  true
}
