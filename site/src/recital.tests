import ./helpers { Verses }
import ./script { Script }

fn heard(pasted: Str, typed: Str) -> List<Text> {
  hear(Passage(pasted), typed).map(it => it.letters)
}

test "a spelling that can only be one thing is put as it was pasted" {
  expect heard("My coworker fixed the Wi-Fi", "um co-worker broke wifi again")
    == ["um", "coworker", "broke", "Wi", "Fi", "again"]
}

test "a spelling that's in doubt is left as typed, and offered as a respelling" {
  [word] = hear(Passage("I am up at 2 a.m."), "am") else panic("he typed one word")
  expect word.letters == "am"
  expect word.respellings
    == [Respelling { count: 1, has_typo: false, spans: [Span { start: 5, end: 7 }] }]
}

test "whatever he types, the alignment can use its respellings" (pasted: Verses, typed: Verses) {
  text = Passage(helpers.as_pasted(pasted))
  expect Script(text, text.whole()).suits(hear(text, helpers.as_pasted(typed)))
}

test "a typo keeps its letters, and sounds like the word that it can only be" {
  said =
    hear(Passage("The world will part, my fiend and friend"), "wrold frend fiend word freind fend")
  expect said.map(it => it.letters) == ["wrold", "frend", "fiend", "word", "freind", "fend"]
  expect said.map(it => it.sound) == ["world", "friend", "fiend", "world", "friend", "fiend"]
  expect hear(Passage("trial or trail"), "tral")[0].sound == "tral"
}
