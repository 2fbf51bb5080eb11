import test_tabs { BrowserTab, css }
import ../helpers {
  card, fading, open_with, recite, results, rhyme, rhyme_with_a_skip, staged_rhyme, status, toast,
  twins, twins_with_a_jump,
}

with test_tabs

test "the words after a skipped line are right, and fade" {
  tab = open_with(rhyme)
  recite(tab, rhyme_with_a_skip)
  expect results(tab) == ["10 of 15 words right", "5 skipped", "You skipped a line"]
  expect tab.texts(css("#marked mark")) == ["Three", "four", "shut", "the", "door"]
  expect tab.texts(css(".phrase"))
    == ["One, two, buckle my shoe;", "Three, four, shut", "Five, six, pick"]
  expect fading(tab) == [5, 0, 10, 0]
}

test "a jump shows the phrase that caused it" {
  tab = open_with(twins)
  recite(tab, twins_with_a_jump)
  expect results(tab) == ["9 of 19 words right", "10 skipped", "You jumped between similar phrases"]
  expect tab.texts(css(".fork mark")) == ["she was the one who"]
  expect tab.texts(css(".right .phrase")) == ["hid my shoes."]
  expect tab.texts(css(".astray .phrase")) == ["found them."]
}

test "each kind of slip is counted and marked" {
  tab = open_with(rhyme)
  recite(tab, "one two um er well buckle my boot three shut the door five six pick sticks")
  expect results(tab) == ["12 of 15 words right", "1 wrong", "2 dropped", "3 extra"]
  expect tab.texts(css("#marked del")) == ["um er well", "boot"]
  expect tab.texts(css("#marked .wrong")) == ["shoe"]
  expect tab.texts(css("#marked .dropped")) == ["four", "up"]
}

test "prompted words don't fade, even after a reload, but can in the next recital" {
  tab = open_with(rhyme)
  tab.click("Recite")
  tab.type("Your recital", "one two buckle my shoe")
  tab.click("Prompt me")
  tab.click("Prompt me")
  expect status(tab) == "Psst… Three, four," and tab.is_focused("Your recital")
  tab.reload()
  tab.click("Recite")
  expect tab.value("Your recital") == "one two buckle my shoe" and tab.is_visible("5 of 15 words")
  recite(tab, rhyme)
  expect tab.texts(css("#marked .prompted")) == ["Three", "four"]
  expect results(tab) == ["15 of 15 words right", "2 prompted"]
  expect fading(tab) == [2, 0, 13, 0]
  recite(tab, rhyme)
  expect results(tab) == ["Word perfect!"]
  expect fading(tab) == [2, 0, 0, 13]
}

test "a prompt that he ignores is counted, but marks no word as prompted" {
  tab = open_with(rhyme)
  tab.click("Recite")
  tab.type("Your recital", "one two buckle my shoe ")
  tab.click("Prompt me")
  expect status(tab) == "Psst… Three,"
  recite(tab, rhyme_with_a_skip)
  expect results(tab) == ["10 of 15 words right", "5 skipped", "1 prompted", "You skipped a line"]
  expect tab.texts(css("#marked .skipped")) == ["Three", "four", "shut", "the", "door"]
  expect tab.count(css("#marked .prompted")) == 0 and fading(tab) == [5, 0, 10, 0]
}

test "there's no checking an empty recital, and no prompt after the end" {
  tab = open_with(rhyme)
  tab.click("Recite")
  tab.type("Your recital", " … ")
  expect tab.is_disabled("Check my recital")
  tab.type("Your recital", rhyme)
  tab.click("Prompt me")
  expect status(tab) == "You’ve reached the end."
  tab.paste("Your recital", " la".repeat(5001))
  tab.click("Check my recital")
  expect status(tab) == "That’s far longer than the passage. Cut it down first."
}

test "reciting one part doesn't count the others as skipped" {
  tab = open_with("{twins}\n\n{rhyme}")
  tab.click(css(".part:nth-child(3)"))
  recite(tab, rhyme)
  expect results(tab) == ["Word perfect!"]
  expect tab.texts(css(".part small")) == ["29% faded", "0% faded", "66% faded"]
}

test "the same letters are right for a word and for an abbreviation, and need no card" {
  tab = open_with("I am told she rang at 2 a.m. and I am not surprised.")
  recite(tab, "i am told she rang at 2 am and i am not surprised")
  expect results(tab) == ["Word perfect!"]
  tab.click("Card")
  expect tab.texts(css("h2, .note")) == ["You don’t need a card"]
}

test "a hyphen may be typed, left out or typed as a space, and the prompter keeps its place" {
  start = "we are met on a great {each("battlefield", "battle field", "battle-field")}"
  tab = open_with("We are met on a great battle-field of that war.")
  recite(tab, "{start} of that war")
  expect results(tab) == ["Word perfect!"]
  tab.click("Recite again")
  tab.type("Your recital", start)
  tab.click("Prompt me")
  expect status(tab) == "Psst… of"
}

test "a mark may be added to a word, and left out of a time" {
  tab = open_with("My coworker rang at 7:30.")
  recite(tab, each("my co-worker rang at 7 30", "my coworker rang at 730"))
  expect results(tab) == ["Word perfect!"]
}

test "a word that he closes up is right after a skipped line" {
  tab = open_with("Tom came to stay.\nHe ate all the biryani.\nWi-Fi fixed.")
  recite(tab, "tom came to stay wifi fixed")
  expect results(tab) == ["7 of 12 words right", "5 skipped", "You skipped a line"]
}

test "other letters, and a space that stands for no mark, are still wrong" {
  (pasted, recital, other_fault) = each(
    ("He fixed the Wi-Fi today.", "he fixed the hifi today", "1 dropped"),
    ("We were never apart.", "we were never a part", "1 extra"),
  )

  tab = open_with(pasted)
  recite(tab, recital)
  expect results(tab)[1..] == ["1 wrong", other_fault]
}

test "the prompter doesn't take the start of a line for a later line that's just those words" {
  tab = open_with("Thank you all for coming.\nI am Theo.\nThank you.")
  tab.click("Recite")
  tab.type("Your recital", "thank you")
  tab.click("Prompt me")
  expect status(tab) == "Psst… all"
}

test "his closing word is right after a skipped line, and he didn't stop early" {
  (pasted, recital, score, skipped) = each(
    (
      "Please raise your glasses now.\nMay you never let go.\nCheers!",
      "please raise your glasses cheers",
      "5 of 11",
      6,
    ),
    ("Raise your glasses. To Nora and Sam! Cheers!", "raise your glasses cheers", "4 of 8", 4),
  )

  tab = open_with(pasted)
  recite(tab, recital)
  expect results(tab) == ["{score} words right", "{skipped} skipped", "You skipped {skipped} words"]
  expect tab.is_visible("Joins 1")
  expect not tab.texts(css("#marked mark")).has("Cheers") and tab.count(css("#marked del")) == 0
}

test "“and” and “&” are each right for the other, and have to be said" {
  tab = open_with("Raise your glasses to Priya {each("&", "and")} Tom!")
  recite(tab, "raise your glasses to priya {each("and", "&")} tom")
  expect results(tab) == ["Word perfect!"]
  recite(tab, "raise your glasses to priya tom")
  expect results(tab) == ["6 of 7 words right", "1 dropped"]
}

test "“&” is a word with no spaces beside it" {
  tab = open_with("We found a B&B.")
  recite(tab, each("we found a b and b", "we found a b&b"))
  expect tab.texts(css("h2, #marked")) == ["Word perfect!", "We found a B&B."]
}

test "the prompter keeps to the part that he has chosen" {
  (part, first_word, all_of_it) = each((2, "At", twins), (3, "One,", rhyme))
  tab = open_with("{twins}\n\n{rhyme}")
  tab.click(css(".part:nth-child({part})"))
  tab.click("Recite")
  tab.click("Prompt me")
  expect status(tab) == "Psst… {first_word}"
  tab.type("Your recital", all_of_it)
  tab.click("Prompt me")
  expect status(tab) == "You’ve reached the end."
}

test "words that he goes back for at the end make a join, unless he then finishes the line" {
  tab = open_with(rhyme)
  recite(tab, "one two buckle my shoe three four five six pick up sticks shut the door")
  expect results(tab) == ["15 of 15 words right", "You skipped 3 words"]
  expect tab.texts(css(".lead .phrase")) == ["Three, four,"] and tab.is_visible("Joins 1")
  recite(
    tab,
    "one two buckle my shoe three four shut the door five six up sticks five six pick up sticks",
  )
  expect results(tab) == ["Word perfect!"]
}

test "a direction is never prompted, and is only extra if he types it with no brackets" {
  tab = open_with(staged_rhyme)
  recite(tab, "one two buckle my shoe [stamp] three four shut the door five six pick up sticks")
  expect results(tab) == ["Word perfect!"]
  recite(tab, "one two buckle my shoe three four shut the door pause five six pick up sticks")
  expect results(tab) == ["15 of 15 words right", "1 extra"]
  tab.click("Recite again")
  tab.type("Your recital", "one two buckle my shoe ")
  tab.click("Prompt me")
  expect status(tab) == "Psst… Three,"
  tab.type("Your recital", "one two [a wink] buckle my ")
  for _ in 0..2 { tab.click("Prompt me") }
  expect status(tab) == "Psst… shoe; Three," and tab.is_visible("4 of 15 words")
}

test "a join stays if he takes the wrong turn again, however soon he catches himself" {
  tab = open_with(rhyme)
  recite(tab, rhyme_with_a_skip)
  (added, count) = each(("five six", 2), ("five", 1), ("um", 1))
  recite(tab, rhyme.replace("shoe;", "shoe {added}"))
  expect results(tab) == ["15 of 15 words right", "{count} extra"]
  expect tab.is_visible("Joins 1")
  expect card(tab) == ["… buckle my shoe; Three, four, shut …"]
  recite(tab, rhyme.replace("pick", "um pick"))
  expect tab.is_visible("Joins") and card(tab).is_empty()
}

test "a slip that short makes no new join" {
  tab = open_with(rhyme)
  recite(tab, rhyme.replace("shoe;", "shoe five six"))
  expect tab.is_visible("Joins") and card(tab).is_empty()
}

test "a join stays if he slides into the similar phrase again, and then puts it right" {
  set_time_limit(120s)
  tab = open_with(toast)
  slide = toast.cut_text("checked").0 + "drove" + (toast.cut_text("drove").1 else "")
  recite(tab, slide)
  expect tab.is_visible("Joins 1")
  recite(tab, toast.replace("checked", "drove all night checked"))
  expect results(tab) == ["92 of 92 words right", "3 extra"]
  expect tab.is_visible("Joins 1")
  recite(tab, toast)
  expect tab.is_visible("Word perfect!") and tab.is_visible("Joins")
}

const serious = "was serious when nora shared her fries"
const forever = "was forever when sam drove all night for her"
const at_last = "at last somebody is checking for her monsters"

// Part 2 of the toast is all blank. He has skipped its first line, and been given "was".
fn prompted_after_a_skip() -> BrowserTab {
  tab = open_with(toast)
  tab.click(css(".part:nth-child(3)"))
  recite(tab, "then along came sam i knew it {serious} i knew it {forever} {at_last}")
  expect fading(tab) == [0, 0, 34, 0]
  tab.click("Recite again")
  tab.type("Your recital", "i knew it ")
  tab.click("Prompt me")
  expect status(tab) == "Psst… was"
  tab
}

test "a word that he was given after a skip is held back, and its copy in the next line isn't" {
  tab = prompted_after_a_skip()
  recite(tab, "i knew it {serious} i knew it {forever} {at_last}")
  expect results(tab) == ["30 of 34 words right", "4 skipped", "1 prompted", "You skipped a line"]
  expect fading(tab) == [0, 0, 5, 29] and tab.texts(css("#marked .prompted")) == ["was"]
  expect card(tab) == ["… one was free. Then along came Sam. I knew it was …"]
}

test "a word that he was given is held back in whichever line he goes on with" {
  tab = prompted_after_a_skip()
  if each(false, true) {
    tab.reload()
    tab.click("Recite")
  }

  recite(tab, "i knew it {forever} {at_last}")
  expect results(tab) == ["20 of 34 words right", "14 skipped", "1 prompted", "You skipped 2 lines"]
  expect fading(tab) == [0, 0, 15, 19] and tab.texts(css("#marked .prompted")) == ["was"]
  expect card(tab) == ["… one was free. Then along came Sam. I knew it was …", "I knew it was …"]
}

test "the prompter takes the nearer of two lines that begin alike" {
  tab = open_with(toast)
  tab.click(css(".part:nth-child(3)"))
  tab.click("Recite")
  tab.type("Your recital", "i knew it was ")
  tab.click("Prompt me")
  expect status(tab) == "Psst… serious"
}

test "whichever lines he skips, the word that he types from a prompt doesn't fade" {
  set_time_limit(120s)
  (twin, typed, has_um) = (each(0..3), each(0..3), each(false, true))
  opening: List<Text> = ["we", "all", "know", "that"]
  lines = List.filled_by(3, n => opening + ["a{n}", "b{n}"])
  tab = open_with("good evening\nhello there\n{lines.map(it => it.join(" ")).join("\n")}")
  start = "good evening {opening[..typed + 1].join(" ")} "
  tab.click("Recite")
  tab.type("Your recital", start)
  tab.click("Prompt me")
  expect status(tab) == "Psst… {opening[typed + 1]}"
  rest = lines[twin..].flat_map(it => copy it)[typed + 1..].join(" ")
  recite(tab, "{start}{if has_um { "um" } else { "" }} {rest}")
  tab.click("Practice")

  // Of what he said, just that word still shows.
  shown = tab.texts(css(".word"))[4 + 6 * twin..]
  expect shown
    == List.filled_by(shown.size, at => Text(if at == typed + 1 { opening[at] } else { "" }))
}
