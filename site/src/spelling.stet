// Says which words of the passage some typed words spell. The two needn't be cut in the same
// places, since a hyphen, a full stop or a colon may be typed, left out, or typed as a space.
import ./directions
import ./passage { Span }
import ./words { Word }

// What's between two letters. A `mark` is one of `marks` with nothing beside it but a direction,
// or a direction alone, as in "un[beat]believable". Any other break between words is a `space`.
type Gap = closed | mark | space

const marks: List<Text> = [".", ":", "-", "\u{2010}", "\u{2011}", "\u{ad}"]

// The sounds of some words, run together. `gaps` has the gap before each letter, and `starts` has
// the first letter of each word. Both have one more entry, for the end.
pub type Spelling { letters: List<Char>, gaps: List<Gap>, starts: List<Int> }
  claim @starts.size > 0 and @starts[0] == 0 and @starts[@starts.size - 1] == @letters.size
  claim every later, start in @starts {
    every earlier in 0..later { @starts[earlier] <= start }
  }
  claim every start in @starts { 0 <= start <= @letters.size }

pub fn Spelling.new(all: [Word]) -> Spelling {
  claim result.size() == all.size
  claim every at, word in all { result.word(at) == pieces(word.letters).flat_map(it => it) }

  var letters = List<Char>(), gaps: List<Gap> = [:space], starts: List<Int> = [0]
  for next, word in all {
    invariant starts.size == next + 1 and starts[next] == letters.size

    spec before = letters
    parts = pieces(word.letters)
    for i, piece in parts {
      invariant letters == before + parts[..i].flat_map(it => it)

      letters.extend(piece)
      gaps.grow_by(letters.size - gaps.size, :closed)
      gaps.push(:mark)
    }

    if not ends_in_mark(word) { gaps[letters.size] = :space }
    starts.push(letters.size)
  }

  Spelling { letters, gaps, starts }
}

fn ends_in_mark(word: Word) -> Bool {
  marks.has(directions.without(word.after)) or word.runs_into_direction()
}

// A number such as "7:30" is one word, with its marks inside it. These are the sounds between them.
pub fn pieces(letters: Str) -> List<List<Char>> {
  var found = List<List<Char>>()
  for piece in letters.replace(":", ".").split('.') {
    sound = words.sound(piece)
    found.push(if sound.is_empty() { piece.char_list() } else { sound.char_list() })
  }

  found
}

pub fn Spelling.size(self) -> Int { @starts.size - 1 }
pub fn Spelling.word(self, at: Int) -> [Char] { @letters[@starts[at]..@starts[at + 1]] }
pub fn Spelling.positions(self) -> List<Int> { Span { start: 0, end: @size() }.positions() }

// Whether there's a mark inside the word, or just after it.
pub fn Spelling.has_mark(self, at: Int) -> Bool {
  @gaps[@starts[at] + 1..@starts[at + 1] + 1].has(:mark)
}

// Each span that has the same words as this one, whatever is between them.
pub fn Spelling.repeats(self, span: Span) -> List<Span> {
  var found = List<Span>()
  for start in 0..=@size() - span.size() {
    var same = 0
    while same < span.size() and @word(start + same) == @word(span.start + same) { same += 1 }
    if same == span.size() { found.push(Span { start, end: start + same }) }
  }

  found
}

// The typed words `said` stand for the passage's `words`.
pub data Match { said: Span, words: Span, has_typo: Bool = false }

pub fn Match.empty(k: Int, at: Int) -> Match {
  Match { said: Span { start: k, end: k }, words: Span { start: at, end: at } }
}

pub fn Match.is_respelled(self) -> Bool { @said.size() > 1 or @words.size() > 1 }

// The typed words have the letters of the passage's, and no others, but for a typo if it says so.
pub spec fn is_spelling(typed: Spelling, pasted: Spelling, it: Match) -> Bool {
  if it.said.end >= typed.starts.size or it.words.end >= pasted.starts.size { return false }
  (from, to) = (typed.starts[it.said.start], typed.starts[it.said.end])
  wanted = pasted.letters[pasted.starts[it.words.start]..pasted.starts[it.words.end]]
  it.has_typo == (typed.letters[from..to] != wanted)
    and divides(typed, from, to, pasted, it.words.start, it.words.end)
}

// The typed letters `from..to` can be cut up so that each part is close to one of the passage's
// words.
spec fn divides(
  typed: Spelling,
  from: Int,
  to: Int,
  pasted: Spelling,
  start: Int,
  end: Int,
) -> Bool {
  require 0 <= from and to <= typed.letters.size and 0 <= start <= end < pasted.starts.size
  decreases end

  if end == start { return from == to }
  wanted = pasted.letters[pasted.starts[end - 1]..pasted.starts[end]]
  any cut in from..=to {
    words.is_close(typed.letters[cut..to], wanted)
      and divides(typed, from, cut, pasted, start, end - 1)
  }
}

// What's typed is `unfinished` if it stops in the middle of a word, as "co-" and "7 " do.
pub type Fit = spelled(Match) | unfinished | wrong

pub fn Fit.found(self) -> Match? {
  if self is :spelled(found) { found } else { none }
}

// Reads `typed` from its word `k`, and the passage from its word `at`, until both end a word
// together.
pub fn fit(typed: Spelling, k: Int, pasted: Spelling, at: Int) -> Fit {
  claim if result is :spelled(it) {
    it.said.start == k
      and it.words.start == at
      and it.words.end > at
      and is_spelling(typed, pasted, it)
  }

  var from = typed.starts[k]
  for next in at..pasted.size() {
    invariant at < 0
      or at > pasted.size()
      or divides(typed, typed.starts[k], from, pasted, at, next)

    if typed.letters.get(from) != pasted.letters[pasted.starts[next]] { return :wrong }
    from = typed.end_of_word(from, pasted, next) else {
      return if typed.breaks_off(from, pasted, next) { :unfinished } else { :wrong }
    }

    if typed.word_starting(from) is some(end) {
      return :spelled(Match {
        said: Span { start: k, end },
        words: Span { start: at, end: next + 1 },
        has_typo: typed.letters[typed.starts[k]..from]
          != pasted.letters[pasted.starts[at]..pasted.starts[next + 1]],
      })
    }
  }

  :wrong
}

// Like `fit`, but it reads on until the match is long enough.
pub fn fit_until(
  typed: Spelling,
  k: Int,
  pasted: Spelling,
  at: Int,
  is_enough: fn(Match) -> Bool,
) -> Fit {
  var whole = Match.empty(k, at)
  while not is_enough(whole) {
    next = fit(typed, whole.said.end, pasted, whole.words.end)
    more = next.found() else return next
    whole.said.end = more.said.end
    whole.words.end = more.words.end
    whole.has_typo = whole.has_typo or more.has_typo
  }

  :spelled(whole)
}

fn Spelling.word_starting(self, letter: Int) -> Int? {
  at = @starts.partition_point(start => start < letter)
  if @starts[at] == letter { at } else { none }
}

// Where the passage's word `at` ends in what's typed, if it begins at the letter `from`. With a
// typo, it may be a letter shorter or longer.
fn Spelling.end_of_word(self, from: Int, pasted: Spelling, at: Int) -> Int? {
  claim if result is some(end) {
    0 <= from <= end <= @letters.size and words.is_close(@letters[from..end], pasted.word(at))
  }

  (wanted, next) = (pasted.word(at), pasted.starts[at + 1])
  exact = from + wanted.size
  for to in [exact, exact - 1, exact + 1] {
    given = @letters.slice(from, to) else continue
    if not words.sounds_like(given, wanted) or @has_stray_space(from, to, pasted, at) { continue }
    can_run_on = @gaps[to] == :mark or pasted.gaps[next] == :mark
    runs_on = can_run_on and @letters.get(to) == pasted.letters.get(next)
    if runs_on or @word_starting(to) is not none { return to }
  }

  none
}

// Whether the letters from `from` on are the start of the passage's word `at`. Until he has typed a
// space, they only have to be few enough.
fn Spelling.breaks_off(self, from: Int, pasted: Spelling, at: Int) -> Bool {
  (given, wanted) = (@letters[from..], pasted.word(at))
  if @gaps[@letters.size] == :mark { return given.size <= wanted.size }
  wanted.starts_with(given) and not @has_stray_space(from, @gaps.size, pasted, at)
}

// Whether he has typed a space inside the passage's word `at`, where that has no mark.
fn Spelling.has_stray_space(self, from: Int, to: Int, pasted: Spelling, at: Int) -> Bool {
  wanted = pasted.gaps[pasted.starts[at]..pasted.starts[at + 1]]
  for i in 1..to - from {
    if @gaps[from + i] == :space and wanted.get(i) != Gap.mark { return true }
  }

  false
}
