// Cuts text into words without losing a byte, and says when two words count as the same.
import json { Json }
import text_search
import unicode
import ./directions

// Only `letters` ever fades. The spaces, punctuation and directions around them always show.
pub data Word { before: Text, letters: Text, after: Text }
pub Word is Json

pub fn Word.written(self) -> Text { @before + @letters + @after }

// The word as it's written, but for its directions. One that's all there is before the next word
// leaves a space.
pub fn Word.spoken(self) -> Text {
  after = if @runs_into_direction() { " " } else { directions.without(@after) }
  directions.without(@before) + @letters + after
}

pub fn Word.runs_into_direction(self) -> Bool {
  @after.has('[') and directions.without(@after).is_empty()
}

pub spec fn restored(words: [Word]) -> [u8] {
  words.flat_map(word => word.before.bytes + word.letters.bytes + word.after.bytes)
}

// Text with no letters, digits or "&" outside its directions has no words.
pub fn split(text: Str) -> List<Word> {
  claim result.is_empty() or restored(result) == text.bytes

  masked = directions.masked(text)
  var words = List<Word>(), rest = text
  if gap_size(masked) == text.size { return words }
  while not rest.is_empty() {
    invariant restored(words) + rest.bytes == text.bytes

    said = masked[text.size - rest.size..]
    start = gap_size(said)
    end = start + letters_size(said[start..])
    next = end + trailer_size(said[end..])
    words.push(Word { before: rest[..start], letters: rest[start..end], after: rest[end..next] })
    rest = rest[next..]
  }

  words
}

// Unicode calls the modifier apostrophe a letter, but people use it as any other apostrophe.
fn is_alphanumeric(c: Char) -> Bool { c != 'ʼ' and (unicode.is_letter(c) or unicode.is_digit(c)) }

fn is_in_word(c: Char) -> Bool { is_alphanumeric(c) or unicode.mark_category(c) is not none }

fn gap_size(text: Str) -> Int {
  unicode.split_prefix_where(text, c => not is_alphanumeric(c) and c != '&').0.size
}

fn letters_size(text: Str) -> Int {
  // It's a word by itself, even in "B&B".
  if text.starts_with("&") { return 1 }
  var rest = text
  loop {
    (run, tail) = unicode.split_prefix_where(rest, is_in_word)
    rest = after_joiner(run, tail) else return text.size - tail.size
  }
}

// Steps over the mark in the middle of "don't" or "1,000", if `tail` begins with one.
fn after_joiner(run: Str, tail: Str) -> Str? {
  var left = run, rest = tail
  (previous, mark) = (try left.next_back(), try rest.next_char())
  var right = rest
  next = try right.next_char()
  is_joined = match mark {
    '\'' | '’' | 'ʼ' | '‘' | '´' | '`' => is_alphanumeric(next)
    ',' | '.' | ':' => previous.is_digit() and next.is_digit()
    else => false
  }

  if is_joined { rest } else { none }
}

// How much of the gap after a word belongs to it. Indents and opening quotes go with the next word.
fn trailer_size(text: Str) -> Int {
  gap = text[..gap_size(text)]
  if gap.size == text.size { return gap.size }
  last = gap.bytes.find_last('\n') else gap.bytes.find_last(' ') else return gap.size
  last + 1
}

// A listener can't hear capitals, accents or apostrophes, so words are compared without them.
pub fn sound(letters: Str) -> Text {
  if letters == "&" { return "and" }
  var plain = ""
  for c in unicode.nfkd(unicode.fold_full(letters)).chars {
    if is_in_word(c) and c is not '\u{300}'..='\u{36f}' { plain.push_char(c) }
  }

  // This also takes the stroke from "ø", and the vowel points from Hebrew and Arabic.
  text_search.fold(plain)
}

// Here brackets are only punctuation, as they are in a title.
pub fn sounds(text: Str) -> List<Text> {
  split(text.replace("[", "(")).map(word => sound(word.letters))
}

const shortest_forgiven = 5

// Whether `typed` is the word `wanted`, allowing one slip of the fingers inside a longer word.
pub fn passes_for(typed: Str, wanted: Str) -> Bool {
  sounds_like(sound(typed).char_list(), sound(wanted).char_list())
}

// The same, for two words' sounds.
pub fn sounds_like(given: [Char], right: [Char]) -> Bool {
  claim if result { is_close(given, right) } else { given != right }

  if given == right { return true }
  right.size >= shortest_forgiven and not right.any(c => c.is_digit()) and is_typo(given, right)
}

// The same letters, or in a word of five or more, one that's added, dropped or swapped with the
// next.
pub spec fn is_close(given: [Char], right: [Char]) -> Bool {
  opaque

  given == right
    or (right.size >= 5 and any i in 1..min(given.size, right.size) {
      given[..i] == right[..i] and begins_with_slip(given[i..], right[i..])
    })
}

pub spec fn begins_with_slip(given: [Char], right: [Char]) -> Bool {
  require given.size > 0 and right.size > 0

  given[1..] == right
    or given == right[1..]
    or (right.size > 1 and given == [right[1], right[0]] + right[2..])
}

// A changed letter or a changed end usually makes another word, as in "those" and "friends". So a
// typo is only two neighbors that are swapped, or an inner letter that's dropped or added.
fn is_typo(given: [Char], right: [Char]) -> Bool {
  var same = 0
  while same < min(given.size, right.size) and given[same] == right[same] { same += 1 }
  (a, b) = (given[same..], right[same..])
  if same == 0 or a.is_empty() or b.is_empty() { return false }
  if a[1..] == b or a == b[1..] { return true }
  a.size == b.size and a.size >= 2 and a[0] == b[1] and a[1] == b[0] and a[2..] == b[2..]
}
