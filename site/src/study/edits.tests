import ../helpers { Beats, prompt_word, run_aloud, say, staged, type_recital, unstaged }

test "two joins that an edit brings together become one" {
  var learning = Study("", Passage("a b c d e f g h"))
  for typed in ["a b", "a b x"] { type_recital(edit learning, typed) }

  expect learning.joins.map(it => Int(it.fork.at)) == [2, 3]
  expect learning.revised("", Passage("a b d e f g h")).joins.map(it => Int(it.fork.at)) == [2]
}

type StanzaSize = Int where 16 <= it <= 19
type StanzaSizes = List<StanzaSize> where 1 <= it.size <= 4

fn stanzas(sizes: [StanzaSize]) -> Passage {
  written = List.filled_by(sizes.size, n => List.filled_by(sizes[n], i => "w{n}x{i}").join(" "))
  Passage(written.join("\n\n"))
}

test "however stanzas are lengthened, shortened, added or cut, he stays on the one he chose" (
  before: StanzaSizes,
  after: StanzaSizes,
) {
  var learning = Study("", stanzas(before))
  edited = stanzas(after)
  expect learning.revised("", edited).chosen == edited.whole()
  if before.size == 1 { return }
  for n, part in stanzas(before).parts() {
    learning.choose(part)
    expect learning.revised("", edited).chosen == (edited.parts().get(n) else edited.whole())
  }
}

test "such a title follows an edit to those words, and any other is left as he typed it" {
  (before, edited) = (Passage(greeting), Passage(greeting.replace("evening", "day")))
  own = "Good Evening Everyone For Those"
  expect Study(own, before).revised(own, edited).title == "Good day, everyone. For those"
  expect Study(own, before).revised(own, Passage("{greeting} yet")).title == own
  expect Study(own, before).revised("Toast", edited).title == "Toast"
  expect Study("Toast", before).revised(own, edited).title == own
  expect Study("Good evening", before).revised("Good evening", edited).title == "Good evening"
}

// He has been through a full run, a recital and a drill, and has had a hint and a prompt.
fn well_used(pasted: Str, recital: Str, choice: u8) -> Study {
  var learning = Study("Toast", Passage(pasted))
  run_aloud(edit learning, learning.passage.lines().flat_map(_ => copy say))
  type_recital(edit learning, recital)
  for join in copy learning.joins { learning.drill(join.fork, true) }
  learning.hint(choice % learning.passage.size())
  prompt_word(edit learning, choice / 2 % learning.passage.size())
  learning
}

test "adding, changing or removing directions changes nothing but the text" (
  beats: Beats,
  typed: Beats,
  choice: u8,
) {
  var moved = copy beats
  for i in 0..beats.size { moved[i].staging = typed[i % typed.size].staging }
  var before = well_used(unstaged(beats), unstaged(typed), choice)
  parts = before.passage.parts()
  before.choose(parts[choice % parts.size])
  var learning = copy before
  for text in [staged(beats), staged(moved), unstaged(beats)] {
    learning = learning.revised("Toast", Passage(text))
    expect learning == Study { ..before, passage: Passage(text) }
  }
}

test "to put brackets round words is to cut them" (
  sizes: StanzaSizes,
  from: u8,
  count: u8,
  choice: u8,
) {
  text = stanzas(sizes)
  start = from % text.size()
  end = min(start + 1 + count % 15, text.line_around(start).end)
  (pasted, cut) = (text.text(text.whole()), text.quote(Span { start, end }))
  before =
    well_used(pasted, text.quote(Span { start: choice % text.size(), end: text.size() }), choice)
  (head, tail) = (
    text.text(Span { start: 0, end: start }),
    text.words[end - 1].after + text.text(Span { start: end, end: text.size() }),
  )
  bracketed = before.revised("Toast", Passage("{head}[{cut}]{tail}"))
  expect before.revised("Toast", Passage(head + tail))
    == Study { ..bracketed, passage: Passage(head + tail) }
}
