// Decides which word of an edited text each word of the old one has become.
//
// Words are followed in *blocks*. Each word goes with the first of these that has a place for it:
// 1. its line, if that's unchanged;
// 2. a block that's still in its own sentence, though that has been reworded;
// 3. any other block, with the longest first;
// 4. the nearest new word that sounds the same, and is still free.
//
// There's one exception. If he has only moved brackets, it's certain which words stay. So if that
// order would put any of them elsewhere, the brackets take the place of the first three.
import ./align
import ./counterparts { Counterpart, Counterparts }
import ./pairing { Pairing }
import ./passage { Passage }
import ./recital { Said }
import ./script { Script }
import ./words

// `moves` maps the old position of each word that's kept to its new one. `followed` has just those
// that were in a block, and `reworded` has the sentences that have changed and have a word left.
pub data Matching { moves: Map<Int, Int>, followed: Map<Int, Int>, reworded: List<Counterpart> }

// Some words that came through the edit together.
data Block { from: Int, to: Int, size: Int }

pub fn Matching.new(before: Passage, after: Passage) -> Matching {
  claim pairing.are_pairs(before.sounds(), after.sounds(), result.moves)
  claim pairing.is_complete(before.sounds(), after.sounds(), result.moves)

  found = Counterparts(before, after)
  usual = Matching.along(ranked_blocks(found, before, after), found.reworded, before, after)
  if find_rebracketed(before, after) is some(certain) and not usual.agrees_with(certain) {
    return Matching.along(certain, found.reworded, before, after)
  }

  usual
}

// If he has copied some words, this order makes the original the one that's still in its line or
// its sentence, or else among its neighbors.
fn ranked_blocks(found: Counterparts, before: Passage, after: Passage) -> List<Block> {
  unchanged_lines = found.unchanged.map(it => Block {
    from: it.before.start,
    to: it.after.start,
    size: it.before.size(),
  })

  longest_first = find_blocks(before, after).sorted_by(it => -it.size)
  in_own_sentence = longest_first.flat_map(it => found.reworded.filter_map(own => it.within(own)))
  unchanged_lines + in_own_sentence + longest_first
}

// A word that's in several blocks goes with the first.
fn Matching.along(
  blocks: [Block],
  sentences: [Counterpart],
  before: Passage,
  after: Passage,
) -> Matching {
  claim pairing.are_pairs(before.sounds(), after.sounds(), result.moves)
  claim pairing.is_complete(before.sounds(), after.sounds(), result.moves)

  var pairs = Pairing(before.sounds(), after.sounds())
  for block in blocks {
    for i in 0..block.size { pairs.propose(block.from + i, block.to + i) }
  }

  // These come first, since a word that turns up by itself says nothing of where its line went.
  followed = copy pairs.moves
  reworded = sentences.filter(it => has_word_left(it, pairs))
  pairs.pair_the_rest()
  Matching { moves: pairs.moves, followed, reworded }
}

fn Matching.agrees_with(self, blocks: [Block]) -> Bool {
  blocks.all(it => @moves.get(it.from) == it.to)
}

// A lone word is too little for the alignment to follow, so one that's still unpaired counts too.
fn has_word_left(sentence: Counterpart, pairs: Pairing) -> Bool {
  earlier = pairs.before[sentence.before.start..sentence.before.end]
  sentence.before.positions()
      .any(from => pairs.moves.get(from) is some(to) and sentence.after.has(to))
    or sentence.after.positions().any(to => pairs.is_unfilled(to) and earlier.has(pairs.after[to]))
}

// As much of it as is in the sentence, both before the edit and after.
fn Block.within(self, sentence: Counterpart) -> Block? {
  start = max(0, max(sentence.before.start - @from, sentence.after.start - @to))
  end = min(@size, min(sentence.before.end - @from, sentence.after.end - @to))
  if start < end {
    Block { from: @from + start, to: @to + start, size: end - start }
  } else {
    none
  }
}

// They're found by reading the new text as if it were a recital of the old.
fn find_blocks(before: Passage, after: Passage) -> List<Block> {
  (script, said) = (Script(before, before.whole()), after.words.map(word => Said(word.letters)))
  var blocks = List<Block>()
  for step in align.cheapest_route(script, said) {
    (from, to) = (step.words.start, step.said.start)
    if step.words.size() == 0 or script.sounds[from] != said[to].sound { continue }
    if blocks.last() is some(last) and (last.from + last.size, last.to + last.size) == (from, to) {
      blocks[blocks.size - 1].size += 1
    } else {
      blocks.push(Block { from, to, size: 1 })
    }
  }

  blocks
}

// If he has only moved brackets, this has a block for each word that's outside them both times. So
// they show which copy of a repeated word he has cut.
fn find_rebracketed(before: Passage, after: Passage) -> List<Block>? {
  (earlier, later) = (all_written(before), all_written(after))
  if earlier.size != later.size { return none }
  var blocks = List<Block>()
  for i, word in earlier {
    if word.sound != later[i].sound { return none }
    if word.at is some(from) and later[i].at is some(to) {
      blocks.push(Block { from, to, size: 1 })
    }
  }

  blocks
}

// One that's in a direction has no position.
data Written { sound: Text, at: Int? = none }

fn all_written(text: Passage) -> List<Written> {
  var all = List<Written>()
  for at, word in text.words {
    for sound in words.sounds(word.before) { all.push(Written { sound }) }
    all.push(Written { sound: words.sound(word.letters), at })
    for sound in words.sounds(word.after) { all.push(Written { sound }) }
  }

  all
}
