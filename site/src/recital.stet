// Cuts a recital into the passage's own words, where he has punctuated them in another way.
import ./passage { Passage, Span }
import ./spelling { Spelling }
import ./words { Word }

// A word of the recital. If its spelling is in doubt, it has `respellings` for the alignment to
// choose from, and `ends` has the places in the passage where those end.
pub data Said {
  letters: Text,
  sound: Text,
  respellings: List<Respelling> = [],
  ends: Set<Int> = Set(),
}

// The last `count` words that he said spell each of the passage's `spans`.
pub data Respelling { count: Int, has_typo: Bool, spans: List<Span> }

pub fn Said.new(letters: Str) -> Said { Said { letters, sound: words.sound(letters) } }

// The alignment asks this millions of times, and most words have no respellings.
pub fn Said.ends_at(self, place: Int) -> Bool { not @respellings.is_empty() and @ends.has(place) }

// The typed words `said` spell each of the passage's `spans`, but not word for word.
data Stretch { said: Span, has_typo: Bool, spans: List<Span> }

// What can only be one thing is put as it was pasted, so it counts the same wherever he says it.
pub fn hear(text: Passage, recital: Str) -> List<Said> {
  found = words.split(recital)
  (typed, pasted) = (Spelling(found), Spelling(text.words))
  stretches = find_stretches(typed, pasted)
  var said = found.map(word => Said(word.letters))
  for stretch in reverse stretches {
    given = stretch.said
    if is_certain(stretch, stretches, typed, pasted) {
      said.remove_range(given.start, given.end)
      for at in reverse stretch.spans[0].positions() {
        said.insert(given.start, Said(text.words[at].letters))
      }
    } else {
      edit last = said[given.end - 1]
      last.respellings.push(Respelling {
        count: given.size(),
        has_typo: stretch.has_typo,
        spans: stretch.spans,
      })

      for span in stretch.spans { _ = last.ends.add(span.end) }
    }
  }

  said
}

// They're in the order of their first words.
fn find_stretches(typed: Spelling, pasted: Spelling) -> List<Stretch> {
  everywhere = pasted.positions()
  marked = everywhere.filter(at => pasted.has_mark(at))
  var found = Map<(Span, Bool), List<Span>>()
  for k in 0..typed.size() {
    // It takes a mark on one side or the other to cut words differently.
    for at in if typed.has_mark(k) { everywhere } else { marked } {
      if spelling.fit(typed, k, pasted, at) is :spelled(it) and it.is_respelled() {
        found.get_or_insert((it.said, it.has_typo), []).push(it.words)
      }
    }
  }

  found.map((key, spans) => Stretch { said: key.0, has_typo: key.1, spans })
}

// A stretch is in doubt if it overlaps another, or if it may be right as it's typed, like "am" in a
// passage with "I am" and "a.m.". So is "wellknown", if there's both "well-known" and "well known".
fn is_certain(stretch: Stretch, all: [Stretch], typed: Spelling, pasted: Spelling) -> Bool {
  (said, meant) = (stretch.said, stretch.spans[0])
  everywhere = pasted.positions()
  if all.count(it => it.said.start < said.end and said.start < it.said.end) > 1 { return false }
  may_be_right_as_typed = said.positions().all(k => {
    everywhere.any(at => words.sounds_like(typed.word(k), pasted.word(at)))
  })

  not may_be_right_as_typed and stretch.spans == pasted.repeats(meant)
}
