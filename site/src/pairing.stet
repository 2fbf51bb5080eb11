// Pairs the words of a text, by their sounds, with those of an edited copy.

// `moves` maps each paired word's old position to its new one. `unplaced` and `unfilled` are the
// old words and the new ones, with none for those that are paired.
pub type Pairing {
  pub readonly moves: Map<Int, Int>,
  pub readonly before: List<Text>,
  pub readonly after: List<Text>,
  unplaced: List<Text?>,
  unfilled: List<Text?>,
}
  claim @unplaced.size == @before.size and @unfilled.size == @after.size
  claim are_pairs(@before, @after, @moves)
  claim every from, sound in @unplaced {
    if @moves.has(from) { sound is none } else { sound == @before[from] }
  }
  claim every _, to in @moves { @unfilled[to] is none }
  claim every to, sound in @unfilled { sound == @after[to] or is_paired(@moves, to) }

// Each pair is two words that sound the same, and no word is in two pairs.
pub spec fn are_pairs(before: [Text], after: [Text], moves: Map<Int, Int>) -> Bool {
  every from, to in moves {
    0 <= from < before.size
      and 0 <= to < after.size
      and before[from] == after[to]
      and every other, place in moves { other == from or place != to }
  }
}

// No old word that's left over sounds the same as a new one that's left over.
pub spec fn is_complete(before: [Text], after: [Text], moves: Map<Int, Int>) -> Bool {
  every from, sound in before {
    moves.has(from) or every to, other in after { other != sound or is_paired(moves, to) }
  }
}

pub spec fn is_paired(moves: Map<Int, Int>, to: Int) -> Bool {
  any _, place in moves { place == to }
}

pub fn Pairing.new(before: [Text], after: [Text]) -> Pairing {
  claim result.before == before and result.after == after

  Pairing {
    moves: Map(),
    before,
    after,
    unplaced: before.map(it => some(it)),
    unfilled: after.map(it => some(it)),
  }
}

pub fn Pairing.is_unfilled(self, to: Int) -> Bool { @unfilled[to] is not none }

// Does nothing unless the two words sound the same, and both are free.
pub fn Pairing.propose(edit self, from: Int, to: Int) {
  claim @before == old @before and @after == old @after

  if @unplaced[from] is none or @unplaced[from] != @unfilled[to] { return }
  @moves[from] = to
  @unplaced[from] = none
  @unfilled[to] = none
}

// Gives each new word that's left the free old one that's nearest to where it would have been.
pub fn Pairing.pair_the_rest(edit self) {
  claim @before == old @before and @after == old @after and is_complete(@before, @after, @moves)

  origins = Map.of(@moves.keys(), from => (@moves[from], from))
  var expected = -1
  for to in 0..@unfilled.size {
    invariant every done in 0..to {
      @unfilled[done] is none or not @unplaced.has(@unfilled[done])
    }

    expected = origins.get(to) else (expected + 1)
    if @unfilled[to] is some(sound) and find_nearest(@unplaced, sound, expected) is some(from) {
      @propose(from, to)
    }
  }
}

fn find_nearest(sounds: [Text?], wanted: Str, place: Int) -> Int? {
  claim if result is some(at) {
    0 <= at < sounds.size and sounds[at] == wanted
  } else {
    every sound in sounds { sound != wanted }
  }

  var nearest: Int? = none
  for at, sound in sounds {
    if sound != wanted { continue }
    if nearest is some(best) and (best - place).abs() < (at - place).abs() { break }
    nearest = at
  }

  nearest
}
