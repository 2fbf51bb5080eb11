// What the prompter gives him when he dries up.
import ./align
import ./passage { Passage, Span }
import ./recital
import ./script { Script, TooLong, max_said }

// The words to show him in a typed recital of `span`, or none if he has come to its end. That's the
// word that he needs, or if he asks again without typing, one more than he was just `given`.
pub fn next_words(text: Passage, span: Span, typed: Str, given: Span?) -> Span? fails TooLong {
  place = place_reached(text, span, typed)
  at = given?.end else place
  if at < span.end { Span { start: min(place, at), end: at + 1 } } else { none }
}

// The word that he needs next, in the middle of a recital.
fn place_reached(text: Passage, span: Span, typed: Str) -> Int fails TooLong {
  said = recital.hear(text, typed)
  if said.size > max_said { fail TooLong {} }
  align.likeliest_pause(Script(text, span), said)
}
