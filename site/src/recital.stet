// Cuts a recital into the passage's own words, where he has punctuated them in another way.
import ./passage { Passage, Span }
import ./spelling { Match, Spelling }
import ./words { Word }

// A word of the recital. If it's a typo, its `sound` is that of the word that he meant. If its
// spelling is in doubt, it has `respellings` for the alignment to choose from, and `ends` has the
// places in the passage where those end. `origin` counts the words that he typed before it.
pub data Said {
  letters: Text,
  sound: Text,
  origin: Int = 0,
  respellings: List<Respelling> = [],
  ends: Set<Int> = Set(),
}

// The last `count` words that he said spell each of the passage's `spans`.
pub data Respelling { count: Int, has_typo: Bool, spans: List<Span> }

pub fn Said.new(letters: Str) -> Said { Said { letters, sound: words.sound(letters) } }

// The alignment asks this millions of times, and most words have no respellings.
pub fn Said.ends_at(self, place: Int) -> Bool { not @respellings.is_empty() and @ends.has(place) }

// The typed words `said` spell each of the passage's `spans`, but not word for word.
data Stretch { said: Span, has_typo: Bool, spans: List<Span> }

// The words that he has `given` and those that are `wanted`, with the spelling of each.
pub data Sides { given: List<Word>, wanted: [Word], typed: Spelling, pasted: Spelling }

pub fn Sides.new(text: Passage, recital: Str) -> Sides {
  claim result.given == words.split(recital) and result.typed == Spelling(result.given)
  claim result.wanted == text.words and result.pasted == Spelling(text.words)

  given = words.split(recital)
  Sides { typed: Spelling(given), given, wanted: text.words, pasted: Spelling(text.words) }
}

// What can only be one thing is put as it was pasted, so it counts the same wherever he says it.
pub fn hear(text: Passage, recital: Str) -> List<Said> {
  spec sides = Sides(text, recital)

  // None of his words is lost, and none is made up.
  claim is_heard_as(sides, sides.given.size, result)
  claim every word in result {
    has_fair_sound(word, text.sounds()) and was_typed(sides, word.letters)
  }

  claim has_true_respellings(sides, result)

  // If he only uses the passage's own words, they're all left as he typed them.
  claim if uses_own_words(sides) { is_copy(result, sides.given) }

  both = Sides(text, recital)
  found = both.given
  known = text.sounds()
  stretches = find_stretches(both.typed, both.pasted)
  var said = List<Said>(), k = 0
  while k < found.size {
    invariant 0 <= k <= found.size and is_heard_as(both, k, said)
    invariant every word in said {
      has_fair_sound(word, known) and was_typed(both, word.letters)
    }

    invariant has_true_respellings(both, said)
    invariant if uses_own_words(both) { is_copy(said, found[..k]) }

    // A stretch that's under way has been left as typed, since a certain one overlaps no other.
    invariant every it in stretches {
      if it.said.start < k < it.said.end { ends_with(said, found[it.said.start..k]) }
    }

    if stretches.first_where(it => it.said.start == k) is some(stretch)
        and is_certain(stretch, stretches, both.typed, both.pasted) {
      meant = stretch.spans[0]
      said.append(as_pasted(text.words[meant.start..meant.end], k))
      k = stretch.said.end
    } else {
      said.push(as_typed(found[k], k, stretches, known))
      k += 1
    }
  }

  said
}

fn as_pasted(meant: [Word], origin: Int) -> List<Said> {
  claim is_copy(result, meant)
  claim every word in result {
    word.sound == words.sound(word.letters) and word.respellings.is_empty()
  }

  meant.map(word => Said { ..Said(word.letters), origin })
}

// The typed word `k`, with a respelling for each stretch that it ends. The shortest comes first.
fn as_typed(word: Word, k: Int, stretches: [Stretch], known: [Text]) -> Said {
  claim result.letters == word.letters and has_fair_sound(result, known)
  claim every it in result.respellings {
    any stretch in stretches {
      stretch.said.end == k + 1
        and it.count == stretch.said.size()
        and it.has_typo == stretch.has_typo
        and it.spans == stretch.spans
    }
  }

  var said = Said { ..Said(word.letters), origin: k }
  if not stretches.any(it => it.said.has(k)) { said.sound = meant_sound(said.sound, known) }
  for stretch in reverse stretches {
    if stretch.said.end != k + 1 { continue }
    said.respellings.push(Respelling {
      count: stretch.said.size(),
      has_typo: stretch.has_typo,
      spans: stretch.spans,
    })

    for span in stretch.spans { _ = said.ends.add(span.end) }
  }

  said
}

// A typo that can only be one word has to be aligned as that word, or it may never land on it.
fn meant_sound(typed: Str, known: [Text]) -> Text {
  claim result == typed or is_typo_for(typed, result, known)

  if known.has(typed) { return typed }
  given = typed.char_list()
  near = known.filter(
    it => it.bytes.first() == typed.bytes.first() and words.sounds_like(given, it.char_list())
  )
  if near.first() is some(meant) and near.all(it => it == meant) { meant } else { typed }
}

// They're in the order of their first words.
fn find_stretches(typed: Spelling, pasted: Spelling) -> List<Stretch> {
  claim every it in result {
    it.said.end <= typed.size() and all_spelled(typed, pasted, it.said, it.has_typo, it.spans)
  }

  everywhere = pasted.positions()
  marked = everywhere.filter(at => pasted.has_mark(at))
  var found = Map<(Span, Bool), List<Span>>()
  for k in 0..typed.size() {
    // It takes a mark on one side or the other to cut words differently.
    for at in if typed.has_mark(k) { everywhere } else { marked } {
      if spelling.fit(typed, k, pasted, at) is :spelled(it) and it.is_respelled() {
        found.get_or_insert((it.said, it.has_typo), []).push(it.words)
      }
    }
  }

  found.map((key, spans) => Stretch { said: key.0, has_typo: key.1, spans })
}

// A stretch is in doubt if it overlaps another, or if it may be right as it's typed, like "am" in a
// passage with "I am" and "a.m.". So is "wellknown", if there's both "well-known" and "well known".
fn is_certain(stretch: Stretch, all: [Stretch], typed: Spelling, pasted: Spelling) -> Bool {
  proved require stretch.said.end <= typed.size()
  claim if result {
    not is_all_known(typed, pasted) and every it in all {
      it == stretch or it.said.end <= stretch.said.start or stretch.said.end <= it.said.start
    }
  }

  (said, meant) = (stretch.said, stretch.spans[0])
  everywhere = pasted.positions()
  if all.any(it => it.said.start < said.end and said.start < it.said.end and it != stretch) {
    return false
  }

  may_be_right_as_typed = said.positions().all(k => {
    everywhere.any(at => words.sounds_like(typed.word(k), pasted.word(at)))
  })

  not may_be_right_as_typed and stretch.spans == pasted.repeats(meant)
}

// `said` is the first `count` words that he gave, in order. Each is as he typed it, or else is part
// of a stretch that's replaced by the passage's words which it spells.
pub spec fn is_heard_as(both: Sides, count: Int, said: [Said]) -> Bool {
  require 0 <= count <= both.given.size
  decreases said.size

  if said.is_empty() { return count == 0 }
  (count > 0
      and said[said.size - 1].letters == both.given[count - 1].letters
      and is_heard_as(both, count - 1, said[..said.size - 1]))
    or any it: Match {
      is_true(both, it)
        and it.said.end == count
        and ends_with(said, both.wanted[it.words.start..it.words.end])
        and is_heard_as(both, it.said.start, said[..said.size - it.words.size()])
    }
}

// A word only sounds like another if the passage doesn't have it, and it's a typo for that.
pub spec fn has_fair_sound(word: Said, known: [Text]) -> Bool {
  typed = words.sound(word.letters)
  word.sound == typed or is_typo_for(typed, word.sound, known)
}

pub spec fn is_typo_for(typed: Str, meant: Str, known: [Text]) -> Bool {
  not known.has(typed) and words.is_close(typed.chars.remaining(), meant.chars.remaining())
}

// Each respelling is of words that he typed, and they do spell each of its spans.
pub spec fn has_true_respellings(both: Sides, said: [Said]) -> Bool {
  every k, word in said {
    every it in word.respellings {
      every span in it.spans {
        is_respelling(both, said[..k + 1], it.count, it.has_typo, span)
      }
    }
  }
}

pub spec fn is_respelling(
  both: Sides,
  said: [Said],
  count: Int,
  has_typo: Bool,
  span: Span,
) -> Bool {
  any it: Match {
    is_true(both, it)
      and it.words == span
      and it.said.size() == count
      and it.has_typo == has_typo
      and ends_with(said, both.given[it.said.start..it.said.end])
  }
}

// He typed these very letters, or they're a word of the passage that he spelled in another way.
pub spec fn was_typed(both: Sides, letters: Str) -> Bool {
  (any word in both.given { word.letters == letters })
    or any at, word in both.wanted { word.letters == letters and was_spelled(both, at) }
}

pub spec fn was_spelled(both: Sides, at: Int) -> Bool {
  any it: Match { is_true(both, it) and it.words.has(at) }
}

pub spec fn is_true(both: Sides, it: Match) -> Bool {
  it.said.end <= both.given.size
    and it.words.start < it.words.end <= both.wanted.size
    and spelling.is_spelling(both.typed, both.pasted, it)
}

pub spec fn uses_own_words(both: Sides) -> Bool { is_all_known(both.typed, both.pasted) }

pub spec fn is_all_known(typed: Spelling, pasted: Spelling) -> Bool {
  every k in 0..typed.size() {
    any at in 0..pasted.size() { typed.word(k) == pasted.word(at) }
  }
}

pub spec fn is_copy(said: [Said], of: [Word]) -> Bool {
  said.size == of.size and ends_with(said, of)
}

pub spec fn ends_with(said: [Said], last: [Word]) -> Bool {
  last.size <= said.size
    and every i, word in last { said[said.size - last.size + i].letters == word.letters }
}

spec fn all_spelled(
  typed: Spelling,
  pasted: Spelling,
  said: Span,
  has_typo: Bool,
  spans: [Span],
) -> Bool {
  every span in spans {
    span.start < span.end
      and spelling.is_spelling(typed, pasted, Match { said, words: span, has_typo })
  }
}
