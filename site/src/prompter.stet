// What the prompter gives him when he dries up, and which words then count as prompted.
import ./align
import ./passage { Passage, Span }
import ./recital
import ./script { Script, TooLong, max_said }

// The words that count as prompted in a recital or a run. The fading, the joins and the results all
// go by this.
//
// The prompter can only guess which line of a typed recital he's in. So the words that it `meant`
// may not be where the results put those that he `copied` from it, and both count. whisper.stet
// finds the copies. A run has none.
pub data Prompted { meant: List<Int> = [], copied: List<Int> = [] }

pub fn Prompted.has(self, at: Int) -> Bool { @meant.has(at) or @copied.has(at) }

// A word that's meant and its copy are one prompt, even if they're in different places.
pub fn Prompted.count_in(self, span: Span) -> Int {
  max(@meant.count(at => span.has(at)), @copied.count(at => span.has(at)))
}

// The words to show him in a typed recital of `span`, or none if he has come to its end. That's the
// word that he needs, or if he asks again without typing, one more than he was just `given`.
pub fn next_words(text: Passage, span: Span, typed: Str, given: Span?) -> Span? fails TooLong {
  place = place_reached(text, span, typed)
  at = given?.end else place
  if at < span.end { Span { start: min(place, at), end: at + 1 } } else { none }
}

// The word that he needs next, in the middle of a recital.
fn place_reached(text: Passage, span: Span, typed: Str) -> Int fails TooLong {
  said = recital.hear(text, typed)
  if said.size > max_said { fail TooLong {} }
  align.likeliest_pause(Script(text, span), said)
}
