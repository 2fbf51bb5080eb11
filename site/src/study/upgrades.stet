// Opens a passage that an older page saved. If "&" was punctuation then, or directions were words,
// it has to be cut into words again. A field that has been added since just takes its default.
part of study

// A tab that still has the old page cuts a passage back if there's an "&" in a direction. So each
// text is only upgraded once, or the two tabs would undo each other for ever.
pub data Upgrader { done: Set<(Text, Text)> = Set() }

// What to save in place of the passage `id`, if anything.
pub fn Upgrader.replacement(edit self, id: Str, saved: Study) -> Study? {
  fresh = try saved.upgraded()
  if @done.add((id, fresh.passage.text(fresh.passage.whole()))) { fresh } else { none }
}

// This is none if there's no need, or if the passage would then have too many words or none. The
// lines may change, so a run that's under way is finished first.
pub fn Study.upgraded(self) -> Study? {
  spec settled = @after_run()
  claim if result is some(fresh) {
    words.restored(fresh.passage.words) == words.restored(@passage.words)
      and fresh.full_run_time == settled.full_run_time
      and every from, to in follow_new_cut(@passage, fresh.passage).moves {
        has_same_record(settled, from, fresh, to)
      }
  }

  pasted = @passage.text(@passage.whole())
  if not pasted.has('&') and not pasted.has('[') { return none }
  text = Passage(pasted) catch _ { return none }
  if text == @passage { return none }
  changes = follow_new_cut(@passage, text)
  var earlier = (copy self).after_run()
  earlier.joins = @old_cut(changes).move_joins(earlier.joins)
  Study { ..earlier.carried_over(@title, text, changes), full_run_time: earlier.full_run_time }
}

// For one text that's cut into words in two ways. Nothing has moved, so each word is found by its
// bytes, and is never taken for another that sounds the same, as "and" would be for a new "&". One
// that's now in a direction has no place.
pub fn follow_new_cut(before: Passage, after: Passage) -> Revision {
  claim pairing.are_pairs(before.sounds(), after.sounds(), result.moves)

  var pairs = Pairing(before.sounds(), after.sounds()), places = List<Place?>()
  starts = letter_starts(after)
  for from, start in letter_starts(before) {
    to = starts.partition_point(it => it < start)
    if starts.get(to) != start {
      places.push(none)
      continue
    }

    pairs.propose(from, to)
    word = starts.partition_point(it => it < start - before.words[from].before.size)
    places.push(Place { word })
  }

  Revision { moves: pairs.moves, places }
}

// Where each word's letters begin in the text.
fn letter_starts(text: Passage) -> List<Int> {
  var starts = List<Int>(), size = 0
  for word in text.words {
    starts.push(size + word.before.size)
    size += word.written().size
  }

  starts
}

// The words as they were saved, for moving a join off those that are now in a direction. `sounds`
// and `is_said` have an entry for each. `ends` has the places where he may have meant to stop.
data OldCut { sounds: List<Text>, is_said: List<Bool>, ends: List<Int> }
  where is_said.size == sounds.size

// A join doesn't say what he was reciting when he stopped. So the end of a part is only taken for
// the end if he's working on parts.
fn Study.old_cut(self, changes: Revision) -> OldCut {
  var ends = List<Int>()
  if @chosen != @passage.whole() { ends = @passage.parts().map(part => Int(part.end)) }
  if @aloud is some(going) { ends.push(going.ended().report(@passage).span.end) }
  is_said = List.filled_by(@passage.size(), at => changes.moves.has(at))
  OldCut { sounds: @passage.sounds(), is_said, ends }
}

// A join that was only over a direction goes.
fn OldCut.move_joins(self, all: [Join]) -> List<Join> {
  all.filter_map(join => Join { ..join, fork: try @move_fork(join.fork) })
}

fn OldCut.move_fork(self, taken: Fork) -> Fork? {
  landing = taken.lure else (@ends.filter(it => it > taken.at).min() else @sounds.size)
  if taken.at < landing and @passes_only_directions(taken.at, landing) { return none }

  // If he jumped to a direction at the very end, he stopped early.
  lure = if taken.lure is some(place) { @next_said(place) } else { none }
  Fork { at: try @next_said(taken.at), lure }
}

fn OldCut.next_said(self, from: Size) -> Size? { from + try @is_said[from..].find(true) }

// Leaving out the direction in "[Look at Tom] Look at him" may have been read as a jump from "Tom"
// to "him". So this tries each jump that would have sounded the same.
fn OldCut.passes_only_directions(self, from: Int, to: Int) -> Bool {
  var shift = 0
  while from + shift > 0 and @sounds[from + shift - 1] == @sounds[to + shift - 1] { shift -= 1 }
  while @is_said[from + shift..to + shift].has(true) {
    if @sounds.get(to + shift) != @sounds[from + shift] { return false }
    shift += 1
  }

  true
}
