import ./passage { Passage }

fn script_of(pasted: Str) -> Script {
  text = Passage(pasted)
  Script(text, text.whole())
}

// Has a + for each word that's right, an x for one that's wrong and a dot for one that's unsaid.
fn marked(pasted: Str, recited: Str) -> Text {
  marking = mark_recital(script_of(pasted), recital.hear(Passage(pasted), recited))
  marking.marks
    .map(mark => match mark {
      :right => "+"
      :wrong(_) => "x"
      :unsaid => "."
    })
    .join("")
}

const vows = "I promise to love\nI promise to listen\nI promise to stay\nCheers"

test "a skipped line takes nothing from a next line that begins in the same way" {
  expect marked(vows, "I promise to love I promise to stay Cheers") == "++++....+++++"
  expect marked(vows, "I promise to listen I promise to stay Cheers") == "....+++++++++"
}

test "one word is enough to show that lines were skipped" {
  expect marked(vows, "I promise to love Cheers") == "++++........+"
}

test "slips beside a skipped line stay where they were made" {
  expect marked(vows, "I promise to love We promise to stay Cheers") == "++++....x++++"
  expect marked(vows, "I promise to love um I promise to stay Cheers") == "++++....+++++"
  expect marked(vows, "I promise to love promise to stay Cheers") == "++++.....++++"
}

test "a word that he goes back and corrects is right" {
  expect marked(vows, "I promise to like I promise to love I promise to listen") == "++++++++....."
}

type Few = Int where 0 <= it <= 3
type Line { first: Few, rest: List<Few>, is_skipped: Bool } where rest.size <= 5
type Lines = List<Line> where 1 <= it.size <= 12

test "the right words spell the recital, however alike the lines are" (lines: Lines) {
  var pasted = "", said = List<Text>()
  for line in lines {
    sounds = ([line.first] + line.rest).map(n => "w{n}")
    pasted.add(sounds.join(" ") + "\n")
    if not line.is_skipped { said.extend(sounds) }
  }

  script = script_of(pasted)
  var credited = List<Text>()
  for at, mark in mark_recital(script, said.map(it => Said(it))).marks {
    expect mark is not :wrong(_)
    if mark == :right { credited.push(script.sounds[at]) }
  }

  expect credited == said
}
