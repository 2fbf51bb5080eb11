import ./passage { Passage }
import ./study { Study }

const vows = """
  Dear Wi-Fi expert,
  hear me now:
  I swear that that is the first vow,
  I swear that that is the second vow,
  I swear that that is the third vow.
  """

// The lines that begin alike start at these words.
const vow_starts = [7, 15, 23]

// Presses "Prompt me" `count` times.
fn ask(edit learning: Study, count: Int) {
  var given: Span? = none
  for _ in 0..count {
    given = learning.next_prompt(given)
    learning.prompt(given else panic("he isn't at the end"))
  }
}

// Gets from the draft to `wanted` a key at a time, with the caret `kept` bytes from the end.
fn key_in(edit learning: Study, wanted: Str, kept: Int = 0) {
  tail = wanted[wanted.size - kept..]
  var head = Text(learning.draft[..learning.draft.size - kept])
  while not wanted[..wanted.size - kept].starts_with(head) {
    head.truncate(head.size - 1)
    learning.set_draft(head + tail)
  }

  for end in head.size..=wanted.size - kept { learning.set_draft(wanted[..end] + tail) }
}

type Detour =
  | plain
  | fillers
  | restart
  | backspace
  | retype
  | paste
  | add_above
  | cut_above
  | edit_passage

type Vow = Int where 0 <= it <= 2
type Count = Int where 1 <= it <= 3

test "however he gets to the words that he was given, just those are found" (
  vow: Vow,
  typed: Count,
  given: Count,
  detour: Detour,
) {
  var learning = Study("", Passage(vows))
  line = learning.passage.sounds()[vow_starts[vow]..vow_starts[vow] + 8]
  (lead, rest) = (line[..typed].join(" "), line[typed..].join(" "))
  start = "dear wifi expert {lead} "
  learning.set_draft(if detour == :cut_above { "er er er er er er {start}" } else { copy start })
  ask(edit learning, given)
  learning = json.decode<Study>(json.encode(learning))
  match detour {
    :fillers => key_in(edit learning, "{start}um er {rest}")
    :restart => key_in(edit learning, "{start}{lead} {rest}")
    :backspace | :retype => {
      key_in(edit learning, if detour == :retype { "" } else { "dear wifi expert" })
      key_in(edit learning, start + rest)
    }
    :paste => learning.set_draft("DEAR WIFI EXPERT {lead} {rest}")
    else => learning.set_draft(learning.draft + rest)
  }

  kept = "{lead} {rest}".size
  match detour {
    :add_above => key_in(edit learning, "dear wifi expert hear me now {lead} {rest}", kept: kept)
    :cut_above => key_in(edit learning, start + rest, kept: start.size + rest.size)
    :edit_passage => learning = learning.revised("", Passage("{vows} Amen."))
    else => {}
  }

  report = learning.check_draft()
  copied = List.filled_by(given, i => vow_starts[vow] + typed + i)
  expect report.prompted.copied == copied
  learning.finish_recital(report)
  expect copied.all(at => learning.memories[at].depth() == 0) and learning.whispers.is_empty()
}

fn copied_after(before: Str, after: Str) -> List<Int> {
  var learning = Study("", Passage(vows))
  learning.set_draft(before)
  ask(edit learning, 1)
  learning.set_draft(before + after)
  learning.check_draft().prompted.copied
}

test "a prompt that he doesn't type isn't held against the next line" {
  expect copied_after("dear wifi expert i ", "that that is the first vow i swear that").is_empty()
}

test "a prompt outlasts a word that finishes the line, or saying that line again" {
  expect copied_after("dear wifi expert hear me um ", "now i swear") == [7]
  expect copied_after("dear wifi expert hear me now ", "dear wifi expert hear me now i swear")
    == [7]
}

test "a prompt is found in a typo, or in part of a word that he closes up" {
  expect copied_after("dear wifi ", "exeprt hear") == [3]
  expect copied_after("dear ", "wifi expert") == [1]
  expect copied_after("dear wi", "fi expert") == [2]
}

test "asking for the same word again doesn't blame a second copy" {
  var learning = Study("", Passage(vows))
  learning.set_draft("dear wifi expert i swear ")
  for _ in 0..2 { ask(edit learning, 1) }
  learning.set_draft(learning.draft + "that that is the third vow")
  expect learning.whispers.size == 1 and learning.check_draft().prompted.copied == [25]
}
