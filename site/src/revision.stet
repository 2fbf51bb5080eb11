// Follows words, forks and parts through an edit. matching.stet decides which word is which.
import ./counterparts { Counterpart }
import ./fork { Fork }
import ./matching { Matching }
import ./pairing
import ./passage { Passage, Span }

// `moves` maps the old position of each word that's kept to its new one. `places` says where each
// old word's place in its line has gone, whether or not the word is still in it.
pub data Revision { moves: Map<Int, Int>, places: List<Place?> }

// The new `word` that stands in an old one's place, and if its sentence has been reworded, where
// that now starts.
pub data Place { word: Int, sentence_start: Int? = none }

pub fn Revision.new(before: Passage, after: Passage) -> Revision {
  claim pairing.are_pairs(before.sounds(), after.sounds(), result.moves)
  claim pairing.is_complete(before.sounds(), after.sounds(), result.moves)
  claim if before.sounds() == after.sounds() { result.moves_nothing(before.words.size) }

  if before.sounds() == after.sounds() { return Revision.in_place(before.size()) }
  matched = Matching(before, after)
  Revision { places: find_places(matched, before, after), moves: matched.moves }
}

fn Revision.in_place(size: Size) -> Revision {
  claim result.moves_nothing(size)

  var moves = Map<Int, Int>()
  for at in 0..size { moves[at] = at }
  Revision { moves, places: List.filled_by(size, at => some(Place { word: at })) }
}

pub spec fn Revision.moves_nothing(self, size: Int) -> Bool {
  @places.size == size
    and (every from, to in @moves { 0 <= from < size and to == from })
    and every at in 0..size { @moves.get(at) == at and @places[at]?.word == at }
}

// A place goes by the nearest word in its line that was followed, or if there's none, by the
// nearest sentence there that was reworded. With neither, the line has been cut.
fn find_places(matched: Matching, before: Passage, after: Passage) -> List<Place?> {
  var rewordings: List<Counterpart?> = List.filled(before.size(), none)
  for it in matched.reworded { rewordings[it.before.start..it.before.end].fill(it) }
  List.filled_by(before.size(), at => {
    line = before.line_around(at)
    nearest =
      try (nearest_word(at, line, matched.followed) else nearest_sentence(at, line, rewordings))
    Place { word: nearest.place_of(at, after), sentence_start: rewordings[at]?.after.start }
  })
}

// Something that began at `from` in the old text, and is known to begin at `to` in the new.
data Landmark { from: Int, to: Int }

fn nearest_word(at: Int, line: Span, followed: Map<Int, Int>) -> Landmark? {
  if followed.get(at) is some(to) { return Landmark { from: at, to } }
  from = try line.positions().filter(it => followed.has(it)).min_by(it => (it - at).abs())
  Landmark { from, to: followed[from] }
}

fn nearest_sentence(at: Int, line: Span, rewordings: [Counterpart?]) -> Landmark? {
  reworded = rewordings[line.start..line.end].filter_map(it => it)
  sentence = try reworded.min_by(it => (it.before.start - at).abs())
  Landmark { from: sentence.before.start, to: sentence.after.start }
}

// The old word `at` keeps its distance from the landmark, as far as the new line allows.
fn Landmark.place_of(self, at: Int, after: Passage) -> Int {
  line = after.line_around(@to)
  (@to + at - @from).clamp(line.start, line.end - 1)
}

// A fork is gone if either of its lines is, or if its two ways are now the same.
pub fn Revision.follow(self, taken: Fork) -> Fork? {
  right = try @places[taken.at]
  other = try @places[taken.lure else return Fork { at: right.word, lure: none }]
  (at, lure) = (try right.apart_from(other), try other.apart_from(right))
  if at == lure { none } else { Fork { at, lure } }
}

// Two places can fall on one word, where a sentence has taken some of another's words. They're then
// told apart by where their sentences start.
fn Place.apart_from(self, other: Place) -> Int? {
  if @word == other.word { @sentence_start } else { @word }
}

// Which of the new `parts` has the most of an old part's words, if any has one.
pub fn Revision.follow_part(self, part: Span, parts: [Span]) -> Span? {
  kept = @places[part.start..part.end].filter_map(it => it?.word)
  if kept.is_empty() { return none }
  parts.max_by(it => kept.count(at => it.has(at)))
}
