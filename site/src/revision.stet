// Follows words through an edit. A line that's unchanged keeps its own, and the rest are found by
// reading the new text as if it were a recital of the old.
import ./align
import ./counterparts { Counterpart, Counterparts }
import ./fork { Fork }
import ./pairing { Pairing }
import ./passage { Passage, Span }
import ./recital { Said }
import ./script { Script }
import ./words

// `moves` maps the old position of each word that's kept to its new one. `places` says where
// each old word's place in its line has gone, whether or not the word is still in it. `reworded`
// has the sentences that have changed, and still have a word left.
pub type Revision {
  pub readonly moves: Map<Int, Int>,
  places: List<Int?>,
  reworded: List<Counterpart> = [],
}

pub fn Revision.new(before: Passage, after: Passage) -> Revision {
  claim pairing.are_pairs(before.sounds(), after.sounds(), result.moves)
  claim pairing.is_complete(before.sounds(), after.sounds(), result.moves)
  claim if before.sounds() == after.sounds() { result.moves_nothing(before.words.size) }

  if before.sounds() == after.sounds() { return Revision.in_place(before.size()) }
  found = Counterparts(before, after)
  lines = found.unchanged.map(it => Run {
    from: it.before.start,
    to: it.after.start,
    size: it.before.size(),
  })

  // If he has copied some words, the original is the one that's still in its sentence, or else
  // among its neighbors.
  runs = find_runs(before, after).sorted_by(it => -it.size)
  staying = runs.flat_map(run => found.reworded.filter_map(it => run.within(it)))
  aligned = Revision.along(lines + staying + runs, found.reworded, before, after)

  // Brackets cut words as any edit does, unless that would mistake one copy of a word for another.
  kept = find_rebracketed(before, after) else return aligned
  if kept.all(it => aligned.moves.get(it.from) == it.to) { return aligned }
  Revision.along(kept, found.reworded, before, after)
}

// A word that's in several runs goes with the first.
fn Revision.along(
  runs: [Run],
  sentences: [Counterpart],
  before: Passage,
  after: Passage,
) -> Revision {
  claim pairing.are_pairs(before.sounds(), after.sounds(), result.moves)
  claim pairing.is_complete(before.sounds(), after.sounds(), result.moves)

  var pairs = Pairing(before.sounds(), after.sounds())
  for run in runs {
    for i in 0..run.size { pairs.propose(run.from + i, run.to + i) }
  }

  // This comes first, since a word that turns up by itself says nothing of where its line went.
  reworded = sentences.filter(it => has_word_left(it, pairs))
  starts = Map.of(reworded, it => (Int(it.before.start), Int(it.after.start)))
  places = List.filled_by(before.size(), at => {
    find_place(at, pairs.moves, before, after) else find_place(at, starts, before, after)
  })

  pairs.pair_the_rest()
  Revision { moves: pairs.moves, places, reworded }
}

// A lone word is too little for the alignment to follow, so one that's still unpaired counts too.
fn has_word_left(sentence: Counterpart, pairs: Pairing) -> Bool {
  earlier = pairs.before[sentence.before.start..sentence.before.end]
  sentence.before.positions()
      .any(from => pairs.moves.get(from) is some(to) and sentence.after.has(to))
    or sentence.after.positions().any(to => pairs.is_unfilled(to) and earlier.has(pairs.after[to]))
}

fn Revision.in_place(size: Size) -> Revision {
  claim result.moves_nothing(size)

  var moves = Map<Int, Int>()
  for at in 0..size { moves[at] = at }
  Revision { moves, places: List.filled_by(size, at => some(at)) }
}

pub spec fn Revision.moves_nothing(self, size: Int) -> Bool {
  @places.size == size
    and (every from, to in @moves { 0 <= from < size and to == from })
    and every at in 0..size { @moves.get(at) == at and @places[at] == at }
}

// For one text that's cut into words in two ways. Nothing has moved, so each word is found by its
// bytes, and is never taken for another that sounds the same, as "and" would be for a new "&". One
// that's now in a direction has no place.
pub fn Revision.of_new_cut(before: Passage, after: Passage) -> Revision {
  claim pairing.are_pairs(before.sounds(), after.sounds(), result.moves)

  var pairs = Pairing(before.sounds(), after.sounds()), places = List<Int?>()
  starts = letter_starts(after)
  for from, start in letter_starts(before) {
    to = starts.partition_point(it => it < start)
    if starts.get(to) != start {
      places.push(none)
      continue
    }

    pairs.propose(from, to)
    places.push(starts.partition_point(it => it < start - before.words[from].before.size))
  }

  Revision { moves: pairs.moves, places }
}

// Where each word's letters begin in the text.
fn letter_starts(text: Passage) -> List<Int> {
  var starts = List<Int>(), size = 0
  for word in text.words {
    starts.push(size + word.before.size)
    size += word.written().size
  }

  starts
}

// It goes by the nearest word in the line that's kept.
fn find_place(at: Int, moves: Map<Int, Int>, before: Passage, after: Passage) -> Int? {
  if moves.get(at) is some(to) { return to }
  kept = before.line_around(at).positions().filter(it => moves.has(it))
  neighbor = try kept.min_by(it => (it - at).abs())
  line = after.line_around(moves[neighbor])
  (moves[neighbor] + at - neighbor).clamp(line.start, line.end - 1)
}

// Some words that came through the edit together.
data Run { from: Int, to: Int, size: Int }

// As much of it as is in the sentence, both before the edit and after.
fn Run.within(self, sentence: Counterpart) -> Run? {
  start = max(0, max(sentence.before.start - @from, sentence.after.start - @to))
  end = min(@size, min(sentence.before.end - @from, sentence.after.end - @to))
  if start < end {
    Run { from: @from + start, to: @to + start, size: end - start }
  } else {
    none
  }
}

// If he has only moved brackets, they show which copy of a repeated word he has cut.
fn find_rebracketed(before: Passage, after: Passage) -> List<Run>? {
  (earlier, later) = (all_written(before), all_written(after))
  if earlier.size != later.size { return none }
  var runs = List<Run>()
  for i, word in earlier {
    if word.sound != later[i].sound { return none }
    if word.at is some(from) and later[i].at is some(to) { runs.push(Run { from, to, size: 1 }) }
  }

  runs
}

// One that's in a direction has no position.
data Written { sound: Text, at: Int? = none }

fn all_written(text: Passage) -> List<Written> {
  var all = List<Written>()
  for at, word in text.words {
    for sound in words.sounds(word.before) { all.push(Written { sound }) }
    all.push(Written { sound: words.sound(word.letters), at })
    for sound in words.sounds(word.after) { all.push(Written { sound }) }
  }

  all
}

fn find_runs(before: Passage, after: Passage) -> List<Run> {
  (script, said) = (Script(before, before.whole()), after.words.map(word => Said(word.letters)))
  var runs = List<Run>()
  for step in align.cheapest_route(script, said) {
    (from, to) = (step.words.start, step.said.start)
    if step.words.size() == 0 or script.sounds[from] != said[to].sound { continue }
    if runs.last() is some(last) and (last.from + last.size, last.to + last.size) == (from, to) {
      runs[runs.size - 1].size += 1
    } else {
      runs.push(Run { from, to, size: 1 })
    }
  }

  runs
}

// A fork is gone if either of its lines is, or if its two ways are now the same.
pub fn Revision.follow(self, taken: Fork) -> Fork? {
  at = try @places[taken.at]
  lure = try @places[taken.lure else return Fork { at, lure: none }]
  if lure != at { return Fork { at, lure } }

  // One sentence may only have taken some of the other's words.
  (left, reached) = (try @rewording_of(taken.at), try @rewording_of(try taken.lure))
  if left == reached { none } else { Fork { at: left.start, lure: reached.start } }
}

fn Revision.rewording_of(self, at: Int) -> Span? {
  @reworded.first_where(it => it.before.has(at))?.after
}

// Which of the new `parts` has the most of an old part's words, if any has one.
pub fn Revision.follow_part(self, part: Span, parts: [Span]) -> Span? {
  kept = @places[part.start..part.end].filter_map(it => it)
  if kept.is_empty() { return none }
  parts.max_by(it => kept.count(at => it.has(at)))
}
