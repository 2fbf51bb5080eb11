// Says how a recital went: a verdict on each word, and the forks where he lost his way.
import ./detours { Detours }
import ./fork { Fork }
import ./marks { Mark, Marking }
import ./memory { Outcome }
import ./passage { Passage, Span }
import ./prompter { Prompted }
import ./recital { Said, Sides }
import ./script { Script, TooLong, max_said }
import ./spelling { Match }
import ./whisper { Whisper }
import ./words { Word }

part proofs/report

// A word is `dropped` from a line that he otherwise said, and `skipped` if he never came to it.
pub type Verdict = right | wrong(instead: Text) | dropped | skipped

// `verdicts` covers the whole passage. `extras` has the words that he added, by their place.
pub data Report {
  span: Span,
  verdicts: List<Verdict>,
  extras: Map<Int, List<Text>>,
  forks: List<Fork>,
  prompted: Prompted,
}

// The prompter `meant` these words of the passage, and `whispers` has where in the recital it
// spoke.
pub fn Report.new(
  text: Passage,
  span: Span,
  typed: Str,
  meant: [Int] = [],
  whispers: [Whisper] = [],
) -> Report fails TooLong {
  spec all_said = recital.hear(text, typed)
  spec the_script = Script(text, span)
  spec reading = marks.mark_recital(the_script, all_said).route
  claim fails == (all_said.size > 5000)
  claim if succeeds {
    result.span == span and result.verdicts.size == text.words.size
  }

  // The verdicts go by a reading of all that he said, and whatever matches in that is right.
  claim if succeeds {
    the_script.is_route(all_said, reading)
      and credits(the_script, all_said, reading, result.verdicts)
  }

  // Suppose that he really took the route `taken`. However many lines it skips, no more words are
  // wrong, and no more of what he said goes without credit, than the slips that he made.
  claim if succeeds {
    every taken: List<Match> {
      if the_script.is_route(all_said, taken) and marks.only_skips_lines(the_script, taken) {
        made = marks.slips(the_script, all_said, taken, taken.size - 1)
        result.verdicts.count(is_wrong) <= made
          and marks.slips(the_script, all_said, reading, reading.size - 1) <= made
      }
    }
  }

  // If skipping lines was his only fault, no word is wrong, dropped or extra.
  claim if succeeds and text.is_edge(span.end) {
    every taken: List<Match> {
      if marks.is_whole_lines(the_script, all_said, taken) { result.is_blameless() }
    }
  }

  // That doesn't rest on finding any spelling, if he typed the words of those lines as they're cut
  // in the passage. `kept` has their positions.
  claim if succeeds and text.is_edge(span.end) and Sides(text, typed) returns both {
    every kept: List<Size> {
      if types_whole_lines(both, the_script, kept) {
        result.is_blameless() and marks.slips(the_script, all_said, reading, reading.size - 1) == 0
      }
    }
  }

  // If he ends on the span's last word, it's right, however he got there. The exceptions are that
  // what he typed was right for the word that he had come to, or that he was at the end already.
  claim if succeeds and marks.ends_on_last_word(the_script, all_said) {
    result.verdicts[span.end - 1] == :right or marks.ends_in_place(the_script, all_said, reading)
  }

  // He's never given credit for a word that he didn't type.
  claim if succeeds and Sides(text, typed) returns both {
    every at, verdict in result.verdicts {
      verdict != :right or was_said(both, all_said, at, the_script.sounds[at])
    }
  }

  said = recital.hear(text, typed)
  if said.size > max_said { fail TooLong {} }
  script = Script(text, span)
  marking = marks.mark_recital(script, said)
  Detours { dropped, forks } = Detours(text, script, said, marking.route)
  verdicts = find_verdicts(text, said, marking, dropped)
  proof extras_are_slips(script, said, marking.route)
  proof typed_lines_are_a_route(Sides(text, typed), script, said)
  proof credit_is_earned(Sides(text, typed), script, said, marking, verdicts)
  prompted = Prompted { meant, copied: whisper.find_copies(whispers, script, said, marking.route) }
  Report { span, verdicts, extras: find_extras(said, marking.route), forks, prompted }
}

pub fn Report.count(self, is_counted: fn(Verdict) -> Bool) -> Int {
  @verdicts[@span.start..@span.end].count(is_counted)
}

// How the word went, for its fading.
pub fn Report.outcome(self, at: Int) -> Outcome { outcome_of(@verdicts[at], @prompted.has(at)) }

// A skipped word tells nothing about whether he knows it, since the fault was at the join.
table outcome_of(verdict: Verdict, was_prompted: Bool) -> Outcome {
  :wrong(_) or :dropped | _     => :missed
  _                     | true  => :hinted
  :right                | false => :recalled
  :skipped              | false => :untried
}

fn find_verdicts(text: Passage, said: [Said], marking: Marking, dropped: [Span]) -> List<Verdict> {
  require marking.marks.size == text.words.size
  claim result.size == marking.marks.size
    and result.count(is_wrong) <= marking.marks.count(marks.is_wrong)
  claim forgives_only_typos(text.words, said, marking.marks, result)
  claim if dropped.size == 0 and marking.marks.count(marks.is_wrong) == 0 {
    every verdict in result { verdict is :right | :skipped }
  }

  var verdicts = List<Verdict>()
  for at, mark in marking.marks {
    verdicts.push(match mark {
      :right => Verdict.right
      :wrong(k) if words.passes_for(said[k].letters, text.words[at].letters) => :right
      :wrong(k) => :wrong(said[k].letters)
      :unsaid => if dropped.any(span => span.has(at)) { :dropped } else { :skipped }
    })
  }

  verdicts
}

fn find_extras(said: [Said], route: [Match]) -> Map<Int, List<Text>> {
  claim if every i in 1..route.size { route[i].words.size() > 0 } { result.size == 0 }

  var extras = Map<Int, List<Text>>()
  for i in 1..route.size {
    if route[i].words.size() > 0 { continue }
    extras.get_or_insert(route[i - 1].words.end, []).push(said[route[i].said.start].letters)
  }

  extras
}

pub spec fn is_wrong(verdict: Verdict) -> Bool { verdict is :wrong(_) }

pub spec fn Report.is_blameless(self) -> Bool {
  @extras.size == 0 and every verdict in @verdicts { verdict is :right | :skipped }
}

pub spec fn credits(script: Script, said: [Said], route: [Match], verdicts: [Verdict]) -> Bool {
  require script.is_route(said, route)

  every i in 1..route.size {
    marks.is_slip(script, said, route[i])
      or every at in route[i].words.start..route[i].words.end { verdicts.get(at) is some(:right) }
  }
}

// He typed the words at `kept`, which are some of the span's lines, in order.
pub spec fn types_whole_lines(both: Sides, script: Script, kept: [Size]) -> Bool {
  stop = place_after(script, kept, kept.size)
  kept.size == both.given.size
    and stop <= script.span.end
    and script.is_edge[stop]
    and every k, at in kept {
      at < script.span.end
        and marks.goes_on(script, place_after(script, kept, k), at)
        and both.typed.word(k) == both.pasted.word(at)
        and words.sound(both.given[k].letters) == script.sounds[at]
    }
}

pub spec fn place_after(script: Script, kept: [Size], count: Int) -> Int {
  require 0 <= count <= kept.size

  if count == 0 { script.span.start } else { kept[count - 1] + 1 }
}

// He typed a word that sounds like the passage's word `at`, or he spelled that in another way.
pub spec fn was_said(both: Sides, said: [Said], at: Int, sound: Str) -> Bool {
  recital.was_spelled(both, at) or any word in said {
    recital.was_typed(both, word.letters)
      and words.is_close(words.sound(word.letters).chars.remaining(), sound.chars.remaining())
  }
}
