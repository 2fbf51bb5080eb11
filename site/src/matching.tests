import ./helpers { Verses, as_pasted }
import ./revision { Revision }

// Where each old word goes, or -1 if it's gone.
fn moves(before: Str, after: Str) -> List<Int> {
  changes = Revision(Passage(before), Passage(after))
  Passage(before).whole().positions().map(at => changes.moves.get(at) else -1)
}

test "a last word is kept when the words before it are cut" {
  expect moves("one two pick up the sticks", "one two pick sticks") == [0, 1, 2, -1, -1, 3]
}

test "words that change places are kept" {
  expect moves("To Nora and Sam", "To Sam and Nora") == [0, 3, 2, 1]
}

test "a word that's left by itself isn't taken for the same word in a line that was cut" {
  expect moves("you came\nwe all drink now to you", "we all drink you")
    == [-1, -1, 0, 1, 2, -1, -1, 3]
}

test "a copy of a line doesn't take the place of the original" {
  expect moves("a b c\nd e f\ng h i", "g h i\na b c\nd e f\ng h i") == [3, 4, 5, 6, 7, 8, 9, 10, 11]
  expect moves("a b c\nd e f", "a b c\nd e f\na b c") == [0, 1, 2, 3, 4, 5]
}

test "a new line doesn't take the words of a like one that's only touched up" {
  expect moves(
    "so then\nI knew it was fate",
    "so then\nI knew it could be\nI knew it was just fate",
  ) == [0, 1, 7, 8, 9, 10, 12]
}

test "every word stays in its place if only the punctuation changes" (verses: Verses) {
  pasted = as_pasted(verses)
  expect moves(pasted, pasted.replace("\n", "! ")) == Passage(pasted).whole().positions()
}

test "changing one word moves no other, however often they're repeated" (
  verses: Verses,
  choice: u8,
) {
  var edited = copy Passage(as_pasted(verses)).words
  changed = choice % edited.size
  edited[changed].letters = "new"
  expect moves(as_pasted(verses), edited.map(word => word.written()).join(""))
    == List.filled_by(edited.size, at => if at == changed { -1 } else { at })
}

test "a refrain keeps its own words when another is cut or added" {
  song = ["one", "la la", "two", "la la", "three", "la la", "four"]
  at = each(1, 3, 5)
  (whole, fewer) = (song.join("\n"), (song[..at] + song[at + 1..]).join("\n"))
  start = at / 2 * 3 + 1
  expect moves(fewer, whole) == List.filled_by(8, i => if i < start { i } else { i + 2 })
  expect moves(whole, fewer)
    == List.filled_by(10, i => if i < start { i } else if i < start + 2 { -1 } else { i - 2 })
}

test "punctuation tells apart lines that sound the same, and otherwise the first is the old one" {
  expect moves("so\nI sleep,\nI sleep.", "so\nI sleep.") == [0, -1, -1, 1, 2]
  expect moves("so\nI sleep,\nI sleep.", "so\nI sleep,") == [0, 1, 2, -1, -1]
  expect moves("so\nI sleep.\nI sleep.", "so\nI sleep.") == [0, 1, 2, -1, -1]
  expect moves("so\nI sleep.", "so\nI sleep.\nI sleep.") == [0, 1, 2]
}

test "brackets show which copy of a repeated line is cut" {
  expect moves("go on\ngo on\nend", "[go on]\ngo on\nend") == [-1, -1, 0, 1, 2]
  expect moves("go on\ngo on\nend", "go on\n[go on]\nend") == [0, 1, -1, -1, 2]
  expect moves("[go on]\ngo on\nend", "go on\ngo on\nend") == [2, 3, 4]
  expect moves("go on\n[go on]\nend", "go on\ngo on\nend") == [0, 1, 4]
}

// With so few words, lines often begin alike, end alike or are the same.
type Few = Int where 0 <= it <= 2
type Wording = List<Few> where 1 <= it.size <= 5
type LineEdit = keep | cut | reword(Wording) | add_above(Wording) | move_to_end
data EditedLine { wording: Wording, change: LineEdit }
type EditedLines = List<EditedLine> where 1 <= it.size <= 7

fn worded(wording: Wording) -> Text { wording.map(n => "w{n}").join(" ") }

test "whatever he does to the other lines, one that's left as it was keeps its own words" (
  lines: EditedLines,
) {
  earlier = lines.map(it => worded(it.wording))
  var later: List<Text> = ["start"], moved = List<Text>()
  for i, line in lines {
    match line.change {
      :keep => later.push(earlier[i])
      :cut => {}
      :reword(wording) => later.push(worded(wording))
      :add_above(wording) => later.extend([worded(wording), copy earlier[i]])
      :move_to_end => moved.push(earlier[i])
    }
  }

  later.append(moved)
  (before, after) = (Passage(earlier.join("\n")), Passage(later.join("\n")))
  changes = Revision(before, after)
  for i, line in before.lines() {
    // Identical lines may swap records, and if there are now fewer, one has to lose its own.
    if later.count(it => it == earlier[i]) < earlier.count(it => it == earlier[i]) { continue }
    found = line.positions().map(at => changes.moves.get(at) else -1)
    expect after.lines().any(it => after.quote(it) == earlier[i] and it.positions() == found)
  }
}
