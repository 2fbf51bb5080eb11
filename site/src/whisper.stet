// Finds the words of a recital that he copied from the prompter. It can only guess which line he's
// in, so a prompt is followed by where he typed it, and not by where it is in the passage.
import json { Json }
import ./passage { Span }
import ./recital { Said }
import ./script { Script }
import ./spelling { Match }
import ./words { Word }

// The words that he was given at one go. He had then typed `typed.end` words, and has since rubbed
// out or changed none of the first `typed.start`.
pub data Whisper { sounds: List<Text>, typed: Span } where sounds.size > 0
pub Whisper is Json

// A prompt outlasts this many other words, even if they finish a line.
const words_of_grace = 3

// Asking for one more word gives the earlier ones again, and so takes their place.
pub fn add(edit all: List<Whisper>, sounds: [Text], draft: Str) {
  count = words.split(draft).size
  latest = Whisper { sounds, typed: Span { start: count, end: count } }
  all.retain(it => not (it.typed == latest.typed and sounds.starts_with(it.sounds)))
  all.push(latest)
}

// Keeps each prompt in its place as the recital's text changes.
pub fn follow(edit all: List<Whisper>, before: Str, after: Str) {
  if all.is_empty() { return }
  (earlier, later) = (words.split(before), words.split(after))
  most = min(earlier.size, later.size)
  var head = 0, tail = 0
  while head < most and are_alike(earlier[head], later[head]) { head += 1 }
  while head + tail < most
      and are_alike(earlier[earlier.size - 1 - tail], later[later.size - 1 - tail]) {
    tail += 1
  }

  if head == earlier.size { return }
  growth = later.size - earlier.size
  for edit it in all {
    (start, end) = (it.typed.start, it.typed.end)
    is_change_above = tail > 0 and head < start and earlier.size - tail <= start
    it.typed = if is_change_above {
      Span { start: start + growth, end: end + growth }
    } else {
      Span { start: min(start, head), end }
    }
  }
}

// Most are spelled the same, which is far quicker to tell.
fn are_alike(a: Word, b: Word) -> Bool {
  a.letters == b.letters or words.sound(a.letters) == words.sound(b.letters)
}

// His word number `typed`, which was `sound`, stands for the passage's word `at`, which is `meant`.
pub data Landing { typed: Int, sound: Str, at: Int, meant: Str, ends_line: Bool }

pub fn Landing.is_of(self, given: Str) -> Bool { @sound == given or @meant == given }

// The positions in the passage that the reading `route` gives to the words that he copied.
pub fn find_copies(all: [Whisper], script: Script, said: [Said], route: [Match]) -> List<Int> {
  var landings = List<Landing>()
  for step in route {
    for at in step.words.positions() {
      word = said[step.said.start]
      landings.push(Landing {
        typed: word.origin,
        sound: word.sound,
        at,
        meant: script.sounds[at],
        ends_line: script.is_edge[at + 1],
      })
    }
  }

  all.flat_map(it => it.copies(landings))
}

// Each word that he was given is matched with the copy that he typed nearest to the prompt.
fn Whisper.copies(self, landings: [Landing]) -> List<Int> {
  // If the next word that he types is the one that he was given, it's found, in whichever line.
  claim every i in 0..landings.size {
    if @is_taken_up(landings, i) {
      any it in landings { it.typed == @typed.end and result.has(it.at) }
    }
  }

  // No word is blamed unless he was given it, and typed it after that.
  claim every at in result { @may_blame(landings, at) }

  var left = @in_reach(landings).sorted_by(it => (it.typed - @typed.end).abs()), found = List<Int>()
  spec all = left
  for n, given in @sounds {
    invariant every it in left { landings.has(it) and it.typed >= @typed.start }
    invariant if n == 0 { left == all }
    invariant every i in 0..landings.size {
      if n > 0 and @is_taken_up(landings, i) {
        any it in landings { it.typed == @typed.end and found.has(it.at) }
      }
    }

    i = left.find_where(it => it.is_of(given)) else continue
    found.push(left.remove(i).at)
  }

  found
}

spec fn Whisper.is_taken_up(self, landings: [Landing], i: Int) -> Bool {
  require 0 <= i < landings.size

  landings[i].typed == @typed.end
    and landings[i].is_of(@sounds[0])
    and every earlier in landings[..i] { earlier.typed < @typed.end }
}

spec fn Whisper.may_blame(self, landings: [Landing], at: Int) -> Bool {
  any it in landings {
    it.at == at and it.typed >= @typed.start and any given in @sounds { it.is_of(given) }
  }
}

// A prompt lapses once he has gone on past it, and finished a line.
fn Whisper.in_reach(self, landings: [Landing]) -> List<Landing> {
  claim every it in result { landings.has(it) and it.typed >= @typed.start }
  claim every i in 0..landings.size { not @is_taken_up(landings, i) or result.has(landings[i]) }

  resumed = landings.find_where(it => it.typed >= @typed.end) else landings.size
  onward = resumed + @run_up(landings, resumed)
  var found = List<Landing>()
  for i, it in landings {
    if it.typed < @typed.start or resumed <= i < onward { continue }
    found.push(it)
    if it.ends_line and i + 1 - onward >= @sounds.size + words_of_grace { break }
  }

  found
}

// How many words he says again, to lead up to the prompt. They may have a copy of it among them.
fn Whisper.run_up(self, landings: [Landing], resumed: Int) -> Int {
  claim result >= 0
  claim if landings.get(resumed) is some(next) and next.is_of(@sounds[0]) { result == 0 }

  for count in 0..min(resumed + 1, landings.size - resumed) {
    if landings[resumed + count].is_of(@sounds[0])
        and Span { start: resumed, end: resumed + count }.positions()
          .all(i => landings[i].meant == landings[i - count].meant) {
      return count
    }
  }

  0
}
