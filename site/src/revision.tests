test "a fork goes with its line, even if that line's first word turns up elsewhere" {
  changes = Revision(Passage("a b c\nand d e\nf g h"), Passage("a b c\nf g and h"))
  expect changes.follow(Fork { at: 3, lure: 6 }) is none
  expect changes.follow(Fork { at: 6, lure: 0 }) == Fork { at: 3, lure: 0 }
}

test "a fork is gone if the words that he skipped are cut" {
  changes = Revision(Passage("a b c d e f g h"), Passage("a b g h"))
  expect changes.follow(Fork { at: 2, lure: 6 }) is none
}

type LineSize = Int where 2 <= it <= 5
type LineSizes = List<LineSize> where 2 <= it.size <= 5

test "changing or cutting one word leaves each fork in its lines" (sizes: LineSizes, choice: u8) {
  lines = List.filled_by(sizes.size, n => List.filled_by(sizes[n], i => "w{n}{i}").join(" "))
  before = Passage(lines.join("\n"))
  word = before.words[choice % before.size()].letters
  after = Passage(lines.join("\n").replace(word, each("new", "")))
  changes = Revision(before, after)
  for at in 0..before.size() {
    for lure in 0..before.size() {
      if before.line_number(at) == before.line_number(lure) { continue }
      kept = changes.follow(Fork { at, lure }) else panic("the fork is lost")
      expect after.line_number(kept.at) == before.line_number(at)
      expect kept.lure.map(it => after.line_number(it)) == before.line_number(lure)
      if after.size() == before.size() { expect kept == Fork { at, lure } }
    }
  }
}

test "brackets round the word that he jumped to leave the fork where a cut would" {
  before = Passage("a b c d e f g h i j k l m n o p q")
  after = Passage(each("a b c [d e f g h i j k l m n o p] q", "a b c q"))
  expect Revision(before, after).follow(Fork { at: 0, lure: 10 }) == Fork { at: 0, lure: 3 }
}

// Some words before and after the one that's left. They may be new, or be from any of the lines.
type Others = List<u8> where it.size <= 3
data Rewording { left: u8, first: Others, last: Others }
data RewordedLine { size: LineSize, rewording: Rewording? }
type RewordedLines = List<RewordedLine> where 2 <= it.size <= 5

fn line_of(n: Int, size: Int) -> List<Text> { List.filled_by(size, i => "w{n}x{i}") }

fn reworded(lines: RewordedLines, other: fn(u8) -> Text) -> (Passage, Passage) {
  earlier = List.filled_by(lines.size, n => line_of(n, lines[n].size).join(" "))
  later = List.filled_by(lines.size, n => {
    way = lines[n].rewording else return copy earlier[n]
    left = line_of(n, lines[n].size)[way.left % lines[n].size]
    "{way.first.map(it => other(it)).join(" ")} {left} {way.last.map(it => other(it)).join(" ")}"
  })

  (Passage(earlier.join("\n")), Passage(later.join("\n")))
}

test "a fork stays in its lines for as long as each has a word left" (lines: RewordedLines) {
  (before, after) = reworded(lines, n => "new{n % 3}")
  changes = Revision(before, after)
  for at in 0..before.size() {
    expect changes.follow(Fork { at, lure: none }) is not none
    for lure in 0..before.size() {
      if before.line_number(at) == before.line_number(lure) { continue }
      kept = changes.follow(Fork { at, lure }) else panic("the fork is lost")
      expect after.line_number(kept.at) == before.line_number(at)
      expect kept.lure.map(it => after.line_number(it)) == before.line_number(lure)
    }
  }
}

test "a fork isn't lost if its lines take words from each other" (lines: RewordedLines) {
  (before, after) = reworded(lines, n => "w{n % 5}x{n / 5 % 5}")
  changes = Revision(before, after)
  for i, line in before.lines() {
    for other in before.lines()[i + 1..] {
      expect changes.follow(Fork { at: line.start, lure: other.start }) is not none
    }
  }
}

test "a fork stays if one of its lines takes some of the other's words" {
  (later, lure) = each(("d\nd f", 3), ("f c g h\ne", 6))
  changes = Revision(Passage("a b\nc d\ne f g h"), Passage("a b\n{later}"))
  expect changes.follow(Fork { at: 2, lure: 4 }) == Fork { at: 2, lure }
}

test "a fork goes with a cut line, though the next is touched up and a like one is added" {
  before = Passage("so\nI knew it was fate\nI knew it was love\nthe end")
  changes = Revision(before, Passage("so\nI knew it was true love\nI was glad\nthe end"))
  expect changes.follow(Fork { at: 1, lure: 11 }) is none
  expect changes.follow(Fork { at: 6, lure: 11 }) == Fork { at: 1, lure: 10 }
}

test "a fork stays if rewording makes a paragraph too short to be cut into sentences" {
  pasted = "One, two, buckle my shoe; Three, four, shut the door; Five, six, pick up sticks."
  after = Passage(pasted.replace("Three, four, shut the door", "Now shut it"))
  expect after.lines().size == 1
  expect Revision(Passage(pasted), after).follow(Fork { at: 5, lure: 10 })
    == Fork { at: 5, lure: 8 }
}

test "a fork goes with a line that has none of its words left" {
  changes = Revision(
    Passage("a b c\nd e f\ng h i"),
    Passage(each("a b c\nx y\ng h i", "a b c\ng h i\nx e")),
  )
  expect changes.follow(Fork { at: 3, lure: 6 }) is none
}
