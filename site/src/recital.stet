// Cuts a recital into the passage's own words, where he has punctuated them in another way.
import ./passage { Passage, Span }
import ./spelling { Spelling }
import ./words { Word }

// The typed words `said` spell each of the passage's `spans`, but not word for word.
data Stretch { said: Span, spans: List<Span> }

// What can only be one thing is put as it was pasted, so it counts the same wherever he says it.
pub fn hear(text: Passage, recital: Str) -> List<Word> {
  found = words.split(recital)
  (typed, pasted) = (Spelling(found), Spelling(text.words))
  stretches = find_stretches(typed, pasted)
  var said = found
  for stretch in reverse stretches {
    if is_certain(stretch, stretches, typed, pasted) {
      (from, to) = (stretch.said, stretch.spans[0])
      said.remove_range(from.start, from.end)
      for word in reverse text.words[to.start..to.end] { said.insert(from.start, word) }
    }
  }

  said
}

// They're in the order of their first words.
fn find_stretches(typed: Spelling, pasted: Spelling) -> List<Stretch> {
  everywhere = pasted.positions()
  marked = everywhere.filter(at => pasted.has_mark(at))
  var found = Map<Span, List<Span>>()
  for k in 0..typed.size() {
    // It takes a mark on one side or the other to cut words differently.
    for at in if typed.has_mark(k) { everywhere } else { marked } {
      if spelling.fit(typed, k, pasted, at) is :spelled(it) and it.is_respelled() {
        found.get_or_insert(it.said, []).push(it.words)
      }
    }
  }

  found.map((said, spans) => Stretch { said, spans })
}

// A stretch is in doubt if it overlaps another, or if it may be right as it's typed, like "am" in a
// passage with "I am" and "a.m.". So is "wellknown", if there's both "well-known" and "well known".
fn is_certain(stretch: Stretch, all: [Stretch], typed: Spelling, pasted: Spelling) -> Bool {
  (said, meant) = (stretch.said, stretch.spans[0])
  everywhere = pasted.positions()
  if all.count(it => it.said.start < said.end and said.start < it.said.end) > 1 { return false }
  if said.positions()
      .all(k => everywhere.any(at => words.sounds_like(typed.word(k), pasted.word(at)))) {
    return false
  }

  stretch.spans == pasted.repeats(meant)
}
