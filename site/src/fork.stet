// A place where the speaker left the passage's own path.
import json { Json }
import ./passage { Passage, Span }
import ./spelling { Spelling }
import ./words

// He should have gone on with the word `at`. He went to the word `lure` instead, or he stopped.
pub data Fork { at: Size, lure: Size? }
pub Fork is Json

// Its ways begin at two different words of the passage, or he stopped at one.
pub spec fn Fork.is_in(self, text: Passage) -> Bool {
  @at < text.words.size and if @lure is some(lure) { lure < text.words.size and lure != @at }
}

pub type Kind = stopped | similar_phrases | skipped_lines(Int) | skipped_words(Int) | went_back

// How many words the two places have in common, just before them and just after.
pub data Echo { before: Int = 0, after: Int = 0 }

const shortest_echo = 2
const words_in_lead = 9
const words_in_answer = 3

pub fn Fork.kind(self, text: Passage) -> Kind {
  lure = @lure else return :stopped
  if @echo(text) != Echo {} { return :similar_phrases }
  if lure < @at { return :went_back }
  if text.line_around(@at).start == @at and text.line_around(lure).start == lure {
    return :skipped_lines(text.line_number(lure) - text.line_number(@at))
  }

  :skipped_words(lure - @at)
}

// A single word in common is mostly chance, and doesn't count.
pub fn Fork.echo(self, text: Passage) -> Echo {
  // The two ways are alike for just `after` words.
  claim result.before >= 0 and result.after >= 0
  claim result == Echo {}
    or (@lure is some(other)
      and (every i in 0..result.after { are_alike(text, @at + i, other + i) })
      and (result.after == (other - @at).abs()
        or not are_alike(text, @at + result.after, other + result.after)))

  lure = @lure else return Echo {}
  reach = (lure - @at).abs()
  var before = 0, after = 0
  while before < reach and are_alike(text, @at - before - 1, lure - before - 1) { before += 1 }
  while after < reach and are_alike(text, @at + after, lure + after) { after += 1 }
  if before + after >= shortest_echo { Echo { before, after } } else { Echo {} }
}

// The first word that tells the right way from the one that he took, or else the passage's last.
pub spec fn parting_word(taken: Fork, text: Passage) -> Int {
  max(taken.at, min(taken.at + taken.echo(text).after, text.words.size - 1))
}

// Where the two ways through a fork part. `word` is the parting word, which comes after their echo,
// and `first_difference` is the first word that isn't the same in both.
//
// Those are one word, unless the ways share only their first, as "So go left" and "So turn right"
// do. That's too little for an echo, so `word` is "So", and `first_difference` is "go".
pub data Parting { word: Int, first_difference: Int }

pub fn Fork.parting(self, text: Passage) -> Parting {
  claim if @at < text.words.size { result.word == parting_word(self, text) }
  claim if @echo(text) != Echo {} and @at < text.words.size {
    result.first_difference == parting_word(self, text)
  }

  (echoed, last) = (@echo(text).after, text.size() - 1)
  begins_alike = @lure is some(lure) and are_alike(text, @at, lure)
  Parting {
    word: min(@at + echoed, last),
    first_difference: min(@at + max(echoed, if begins_alike { 1 } else { 0 }), last),
  }
}

fn are_alike(text: Passage, a: Int, b: Int) -> Bool {
  first = text.words.get(a) else return false
  second = text.words.get(b) else return false
  words.sound(first.letters) == words.sound(second.letters)
}

// One of the two ways through a fork. Its `lead` and its `answer` both reach past the words that
// it `shares` with the other, so that each way can be told from the other.
pub data Branch { lead: Span, answer: Span, shares: Span }

pub fn Fork.right_way(self, text: Passage) -> Branch { branch_at(text, @at, @echo(text)) }

pub fn Fork.other_way(self, text: Passage) -> Branch? { branch_at(text, try @lure, @echo(text)) }

fn branch_at(text: Passage, at: Int, echo: Echo) -> Branch {
  shares = Span { start: at - echo.before, end: at + echo.after }
  first_line = text.line_around(max(shares.start - 1, 0))
  last_line = text.line_around(min(shares.end, text.size() - 1))

  // An answer doesn't stop just one word short of the end of its line.
  enough = shares.end + words_in_answer
  Branch {
    lead: Span { start: max(first_line.start, shares.start - words_in_lead), end: at },
    answer: Span {
      start: at,
      end: if last_line.end <= enough + 1 { last_line.end } else { enough },
    },
    shares,
  }
}

// He may carry on past the words that were asked for.
pub fn Branch.is_answered_by(self, text: Passage, typed: Str) -> Bool {
  (given, pasted) = (Spelling(words.split(typed)), Spelling(text.words))
  spelling.fit_until(given, 0, pasted, @answer.start, it => it.words.end >= @answer.end)
    is :spelled(_)
}

// How many more words it takes to answer. What he has typed counts as it does in the passage, where
// "wifi" may be two words, and that's so even if it's from the wrong place.
pub fn Branch.words_missing(self, pasted: Spelling, typed: Str) -> Int {
  given = Spelling(words.split(typed))
  var k = 0, at = @answer.start
  while k < given.size() and at < @answer.end {
    found = pasted.positions().filter_map(place => spelling.fit(given, k, pasted, place).found())
    nearest = found.min_by(it => (it.words.start - at).abs())
    k += nearest?.said.size() else 1
    at += nearest?.words.size() else 1
  }

  @answer.end - at
}
