import ./helpers { Verses, as_pasted }

// Where each old word goes, or -1 if it's gone.
fn moves(before: Str, after: Str) -> List<Int> {
  changes = Revision(Passage(before), Passage(after))
  Passage(before).whole().positions().map(at => changes.moves.get(at) else -1)
}

test "a last word is kept when the words before it are cut" {
  expect moves("one two pick up the sticks", "one two pick sticks") == [0, 1, 2, -1, -1, 3]
}

test "words that change places are kept" {
  expect moves("To Nora and Sam", "To Sam and Nora") == [0, 3, 2, 1]
}

test "a word that's left by itself isn't taken for the same word in a line that was cut" {
  expect moves("you came\nwe all drink now to you", "we all drink you")
    == [-1, -1, 0, 1, 2, -1, -1, 3]
}

test "a copy of a line doesn't take the place of the original" {
  expect moves("a b c\nd e f\ng h i", "g h i\na b c\nd e f\ng h i") == [3, 4, 5, 6, 7, 8, 9, 10, 11]
  expect moves("a b c\nd e f", "a b c\nd e f\na b c") == [0, 1, 2, 3, 4, 5]
}

test "a fork goes with its line, even if that line's first word turns up elsewhere" {
  changes = Revision(Passage("a b c\nand d e\nf g h"), Passage("a b c\nf g and h"))
  expect changes.follow(Fork { at: 3, lure: 6 }) is none
  expect changes.follow(Fork { at: 6, lure: 0 }) == Fork { at: 3, lure: 0 }
}

test "a fork is gone if the words that he skipped are cut" {
  changes = Revision(Passage("a b c d e f g h"), Passage("a b g h"))
  expect changes.follow(Fork { at: 2, lure: 6 }) is none
}

test "every word stays in its place if only the punctuation changes" (verses: Verses) {
  pasted = as_pasted(verses)
  expect moves(pasted, pasted.replace("\n", "! ")) == Passage(pasted).whole().positions()
}

test "changing one word moves no other, however often they're repeated" (
  verses: Verses,
  choice: u8,
) {
  var edited = copy Passage(as_pasted(verses)).words
  changed = choice % edited.size
  edited[changed].letters = "new"
  expect moves(as_pasted(verses), edited.map(word => word.written()).join(""))
    == List.filled_by(edited.size, at => if at == changed { -1 } else { at })
}

type LineSize = Int where 2 <= it <= 5
type LineSizes = List<LineSize> where 2 <= it.size <= 5

test "changing or cutting one word leaves each fork in its lines" (sizes: LineSizes, choice: u8) {
  lines = List.filled_by(sizes.size, n => List.filled_by(sizes[n], i => "w{n}{i}").join(" "))
  before = Passage(lines.join("\n"))
  word = before.words[choice % before.size()].letters
  after = Passage(lines.join("\n").replace(word, each("new", "")))
  changes = Revision(before, after)
  for at in 0..before.size() {
    for lure in 0..before.size() {
      if before.line_number(at) == before.line_number(lure) { continue }
      kept = changes.follow(Fork { at, lure }) else panic("the fork is lost")
      expect after.line_number(kept.at) == before.line_number(at)
      expect kept.lure.map(it => after.line_number(it)) == before.line_number(lure)
      if after.size() == before.size() { expect kept == Fork { at, lure } }
    }
  }
}

test "brackets show which copy of a repeated line is cut" {
  expect moves("go on\ngo on\nend", "[go on]\ngo on\nend") == [-1, -1, 0, 1, 2]
  expect moves("go on\ngo on\nend", "go on\n[go on]\nend") == [0, 1, -1, -1, 2]
  expect moves("[go on]\ngo on\nend", "go on\ngo on\nend") == [2, 3, 4]
  expect moves("go on\n[go on]\nend", "go on\ngo on\nend") == [0, 1, 4]
}

test "brackets round the word that he jumped to leave the fork where a cut would" {
  before = Passage("a b c d e f g h i j k l m n o p q")
  after = Passage(each("a b c [d e f g h i j k l m n o p] q", "a b c q"))
  expect Revision(before, after).follow(Fork { at: 0, lure: 10 }) == Fork { at: 0, lure: 3 }
}

// With so few words, lines often begin alike, end alike or are the same.
type Few = Int where 0 <= it <= 2
type Wording = List<Few> where 1 <= it.size <= 5
type LineEdit = keep | cut | reword(Wording) | add_above(Wording) | move_to_end
data EditedLine { wording: Wording, change: LineEdit }
type EditedLines = List<EditedLine> where 1 <= it.size <= 7

fn worded(wording: Wording) -> Text { wording.map(n => "w{n}").join(" ") }

test "whatever he does to the other lines, one that's left as it was keeps its own words" (
  lines: EditedLines,
) {
  earlier = lines.map(it => worded(it.wording))
  var later: List<Text> = ["start"], moved = List<Text>()
  for i, line in lines {
    match line.change {
      :keep => later.push(earlier[i])
      :cut => {}
      :reword(wording) => later.push(worded(wording))
      :add_above(wording) => later.extend([worded(wording), copy earlier[i]])
      :move_to_end => moved.push(earlier[i])
    }
  }

  later.append(moved)
  (before, after) = (Passage(earlier.join("\n")), Passage(later.join("\n")))
  changes = Revision(before, after)
  for i, line in before.lines() {
    // Identical lines may swap records, and if there are now fewer, one has to lose its own.
    if later.count(it => it == earlier[i]) < earlier.count(it => it == earlier[i]) { continue }
    found = line.positions().map(at => changes.moves.get(at) else -1)
    expect after.lines().any(it => after.quote(it) == earlier[i] and it.positions() == found)
  }
}

test "a refrain keeps its own words when another is cut or added" {
  song = ["one", "la la", "two", "la la", "three", "la la", "four"]
  at = each(1, 3, 5)
  (whole, fewer) = (song.join("\n"), (song[..at] + song[at + 1..]).join("\n"))
  start = at / 2 * 3 + 1
  expect moves(fewer, whole) == List.filled_by(8, i => if i < start { i } else { i + 2 })
  expect moves(whole, fewer)
    == List.filled_by(10, i => if i < start { i } else if i < start + 2 { -1 } else { i - 2 })
}

test "punctuation tells apart lines that sound the same, and otherwise the first is the old one" {
  expect moves("so\nI sleep,\nI sleep.", "so\nI sleep.") == [0, -1, -1, 1, 2]
  expect moves("so\nI sleep,\nI sleep.", "so\nI sleep,") == [0, 1, 2, -1, -1]
  expect moves("so\nI sleep.\nI sleep.", "so\nI sleep.") == [0, 1, 2, -1, -1]
  expect moves("so\nI sleep.", "so\nI sleep.\nI sleep.") == [0, 1, 2]
}

// Some words before and after the one that's left. They may be new, or be from any of the lines.
type Others = List<u8> where it.size <= 3
data Rewording { left: u8, first: Others, last: Others }
data RewordedLine { size: LineSize, rewording: Rewording? }
type RewordedLines = List<RewordedLine> where 2 <= it.size <= 5

fn line_of(n: Int, size: Int) -> List<Text> { List.filled_by(size, i => "w{n}x{i}") }

fn reworded(lines: RewordedLines, other: fn(u8) -> Text) -> (Passage, Passage) {
  earlier = List.filled_by(lines.size, n => line_of(n, lines[n].size).join(" "))
  later = List.filled_by(lines.size, n => {
    way = lines[n].rewording else return copy earlier[n]
    left = line_of(n, lines[n].size)[way.left % lines[n].size]
    "{way.first.map(it => other(it)).join(" ")} {left} {way.last.map(it => other(it)).join(" ")}"
  })

  (Passage(earlier.join("\n")), Passage(later.join("\n")))
}

test "a fork stays in its lines for as long as each has a word left" (lines: RewordedLines) {
  (before, after) = reworded(lines, n => "new{n % 3}")
  changes = Revision(before, after)
  for at in 0..before.size() {
    expect changes.follow(Fork { at, lure: none }) is not none
    for lure in 0..before.size() {
      if before.line_number(at) == before.line_number(lure) { continue }
      kept = changes.follow(Fork { at, lure }) else panic("the fork is lost")
      expect after.line_number(kept.at) == before.line_number(at)
      expect kept.lure.map(it => after.line_number(it)) == before.line_number(lure)
    }
  }
}

test "a fork isn't lost if its lines take words from each other" (lines: RewordedLines) {
  (before, after) = reworded(lines, n => "w{n % 5}x{n / 5 % 5}")
  changes = Revision(before, after)
  for i, line in before.lines() {
    for other in before.lines()[i + 1..] {
      expect changes.follow(Fork { at: line.start, lure: other.start }) is not none
    }
  }
}

test "a fork stays if one of its lines takes some of the other's words" {
  (later, lure) = each(("d\nd f", 3), ("f c g h\ne", 6))
  changes = Revision(Passage("a b\nc d\ne f g h"), Passage("a b\n{later}"))
  expect changes.follow(Fork { at: 2, lure: 4 }) == Fork { at: 2, lure }
}

test "a fork goes with a cut line, though the next is touched up and a like one is added" {
  before = Passage("so\nI knew it was fate\nI knew it was love\nthe end")
  changes = Revision(before, Passage("so\nI knew it was true love\nI was glad\nthe end"))
  expect changes.follow(Fork { at: 1, lure: 11 }) is none
  expect changes.follow(Fork { at: 6, lure: 11 }) == Fork { at: 1, lure: 10 }
}

test "a fork stays if rewording makes a paragraph too short to be cut into sentences" {
  pasted = "One, two, buckle my shoe; Three, four, shut the door; Five, six, pick up sticks."
  after = Passage(pasted.replace("Three, four, shut the door", "Now shut it"))
  expect after.lines().size == 1
  expect Revision(Passage(pasted), after).follow(Fork { at: 5, lure: 10 })
    == Fork { at: 5, lure: 8 }
}

test "a fork goes with a line that has none of its words left" {
  changes = Revision(
    Passage("a b c\nd e f\ng h i"),
    Passage(each("a b c\nx y\ng h i", "a b c\ng h i\nx e")),
  )
  expect changes.follow(Fork { at: 3, lure: 6 }) is none
}

test "a new line doesn't take the words of a like one that's only touched up" {
  expect moves(
    "so then\nI knew it was fate",
    "so then\nI knew it could be\nI knew it was just fate",
  ) == [0, 1, 7, 8, 9, 10, 12]
}
