// Pairs the words of a text, by their sounds, with those of an edited copy.

// `moves` maps each paired word's old position to its new one. `unplaced` and `unfilled` are the
// old words and the new ones, with none for those that are paired.
pub type Pairing {
  pub readonly moves: Map<Int, Int>,
  unplaced: List<Text?>,
  unfilled: List<Text?>,
}

pub fn Pairing.new(before: [Text], after: [Text]) -> Pairing {
  Pairing { moves: Map(), unplaced: before.map(it => some(it)), unfilled: after.map(it => some(it)) }
}

// Does nothing unless the two words sound the same, and both are free.
pub fn Pairing.propose(edit self, from: Int, to: Int) {
  if @unplaced[from] is none or @unplaced[from] != @unfilled[to] { return }
  @moves[from] = to
  @unplaced[from] = none
  @unfilled[to] = none
}

// Gives each new word that's left the free old one that's nearest to where it would have been.
pub fn Pairing.pair_the_rest(edit self) {
  origins = Map.of(@moves.keys(), from => (@moves[from], from))
  var expected = -1
  for to in 0..@unfilled.size {
    expected = origins.get(to) else (expected + 1)
    if @unfilled[to] is some(sound) and find_nearest(@unplaced, sound, expected) is some(from) {
      @propose(from, to)
    }
  }
}

fn find_nearest(sounds: [Text?], wanted: Str, place: Int) -> Int? {
  var nearest: Int? = none
  for at, sound in sounds {
    if sound != wanted { continue }
    if nearest is some(best) and (best - place).abs() < (at - place).abs() { break }
    nearest = at
  }

  nearest
}
