// A passage, and all that's known of how well the speaker has it. This is what's saved.
// The files in study/ have each thing that's done to it.
import json { Json }
import time { Milliseconds }
import ./fork { Fork }
import ./joins { Join }
import ./memory { Memory, Outcome }
import ./pairing { Pairing }
import ./passage { Passage, Span }
import ./prompter { Prompted }
import ./report { Report }
import ./revision { Place, Revision }
import ./run { Run, Step }
import ./turn { Turn }
import ./whisper { Whisper }
import ./words

part study/rounds, study/recitals, study/runs, study/drills, study/edits, study/upgrades

// `draft` is the recital that he's typing. `prompted` has the words that the prompter meant during
// it, and `whispers` has where in it he was given them. Checking it turns those two into its
// report's `Prompted`. They and the turns are saved with the rest, so that a reload doesn't forget
// a hint. `aloud` is the run that's under way, and `full_run_time` is that of his latest full one.
pub type Study {
  pub title: Text,
  pub readonly passage: Passage,
  pub readonly memories: List<Memory>,
  pub readonly turns: List<Turn>,
  pub readonly chosen: Span,
  pub readonly draft: Text = "",
  pub readonly prompted: List<Int> = [],
  pub readonly whispers: List<Whisper> = [],
  pub readonly joins: List<Join> = [],
  pub readonly aloud: Run? = none,
  pub readonly full_run_time: Milliseconds? = none,
}
  claim @chosen.start < @chosen.end <= @passage.words.size
  claim @memories.size == @passage.words.size and @turns.size == @passage.words.size

pub Study is Json

pub fn Study.new(title: Str, take text: Passage) -> Study {
  memories = List.filled_by(text.size(), at => Memory(at))
  turns = List.filled(text.size(), Turn {})
  Study { title, chosen: text.whole(), passage: text, memories, turns }
}

// Whether the title is just the passage's first words, and so would give them away.
pub fn Study.is_named_by_opening(self) -> Bool {
  words.sounds(@title) == words.sounds(@passage.opening())
}

// Picks the stretch to work on. A run through another one is finished first.
pub fn Study.choose(edit self, span: Span) {
  require span.start < span.end <= @passage.words.size
  claim if span == old @chosen or old @aloud is none {
    keeps_hints(old self, self)
  } else {
    self == Study { ..(old self).after_run(), chosen: span }
  }

  if span != @chosen and @aloud is not none { self = @after_run() }
  @chosen = span
}

// It's only 100 when every word is known by heart.
pub fn Study.percent_faded(self, span: Span) -> Int {
  100 * @memories[span.start..span.end].sum(it => it.depth()) / (memory.deepest * span.size())
}

// In the middle of an attempt, nothing fades and no hint is forgotten.
pub spec fn keeps_hints(before: Study, after: Study) -> Bool {
  notes_trouble(before, after)
    and after.aloud == before.aloud
    and (every at in before.prompted { after.prompted.has(at) })
    and every at, it in before.turns { it.help == :unaided or after.turns[at].help != :unaided }
}

// A word is shaky as soon as it trips him up, since he may take the card and never end the attempt.
// Nothing else about its memory changes.
pub spec fn notes_trouble(before: Study, after: Study) -> Bool {
  after.memories.size == before.memories.size and every at, it in before.memories {
    is_new_trouble = has_trouble(after, at) and not has_trouble(before, at)
    (after.memories[at] == it and not is_new_trouble)
      or (after.memories[at] == Memory { ..it, is_shaky: true } and has_trouble(after, at))
  }
}

pub spec fn has_trouble(learning: Study, at: Int) -> Bool {
  learning.prompted.has(at)
    or (learning.turns.get(at) is some(it) and (it.has_erred or it.help != :unaided))
}
