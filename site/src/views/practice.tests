import test_tabs { BrowserTab, css, wait }
import ../helpers { fading, open_with, recite, results, rhyme, staged_rhyme, status }

with test_tabs

const verse = "One two three,\nfour five six."
const field = "The missing word"

// What can be seen of each word, once the fading is over.
fn face(tab: BrowserTab) -> Text {
  wait(1s)
  tab.texts(css(".word")).join("|")
}

test "words fade to initials and then to blanks, and typing brings them back" {
  tab = open_with(verse)
  expect status(tab) == "Read it aloud, and then let it fade."
  tab.click("Fade it")
  expect face(tab) == "One|two|t|four|five|s" and tab.is_focused(field)
  expect status(tab) == "2 words to go. Type just the missing ones, or all of it."
  tab.type(field, "three six")
  tab.press("enter")
  expect face(tab) == "One|two|three|four|five|six"
  expect status(tab) == "2 of 2 on your own. Well done!"
  tab.press("enter")
  expect face(tab) == "One|t||four|f|"
}

test "a hinted word doesn't fade, even after a reload" {
  tab = open_with(verse)
  tab.click("Fade it")
  tab.click("Hint")
  tab.reload()
  expect face(tab) == "One|two|th|four|five|s"
  tab.type(field, "three six ")
  expect status(tab) == "1 of 2 on your own. The rest won’t fade this time."
  tab.click("Fade it")
  expect face(tab) == "One|t|t|four|f|"
}

test "a wrong word waits to be changed, and comes back in the next round" {
  tab = open_with(verse)
  tab.click("Fade it")
  tab.type(field, "ten ")
  expect status(tab) == "It isn’t “ten”. Change it, or take a hint." and tab.value(field) == "ten "
  tab.press("escape")
  expect tab.value(field) == ""
  tab.type(field, "three six ")
  tab.click("Fade it")
  expect face(tab) == "One|t|three|four|f|"
}

test "Enter in an empty field costs nothing, and the down arrow hints" {
  tab = open_with(verse)
  for _ in 0..3 { tab.press_in(field, "enter") }
  expect face(tab) == "One|two|t|four|five|s" and tab.count(css(".missed")) == 0
  tab.press("down")
  expect face(tab) == "One|two|th|four|five|s"
}

test "a double click fades once, and takes no hint" {
  set_time_limit(120s)
  tab = open_with(verse)
  tab.double_click("Fade it")
  expect face(tab) == "One|two|t|four|five|s"
}

test "a part can be practiced by itself, and the figures follow" {
  tab = open_with("{"la ".repeat(18)}\n\n{verse}")
  tab.click(css(".part:nth-child(3)"))
  tab.click("Fade it")
  tab.type(field, "three six ")
  tab.click("Fade it")
  expect face(tab) == "One|t||four|f|"
  expect tab.texts(css(".part"))
    == ["Whole passage 8% faded", "Part 1 0% faded", "Part 2 33% faded"]
  expect tab.count(css(".part:nth-child(3) .depth-2")) == 2
  tab.type(field, "tw")
  tab.click(css(".part:nth-child(1)"))
  expect fading(tab) == [20, 2, 2, 0]
  expect tab.value(field) == ""
}

test "with every blank restored, the sheet has the pasted punctuation, indents and empty lines" {
  set_time_limit(120s)
  tab = open_with("“Don’t—go,” <b> she\nsaid… 🥂\n\n     Café (now)!")
  tab.click("Fade it")
  tab.type(field, "b cafe ")
  expect tab.texts(css("#sheet")) == ["“Don’t—go,” <b> she said… 🥂 Café (now)!"]
  [first, _, _, _, said, cafe, _] = tab.bounding_boxes(css(".word")) else panic("seven words")
  expect cafe.x > said.x + 15.0 and ((cafe.y - said.y) / (said.y - first.y)).round() == 2.0
}

test "the word that he's on stays in sight, above the field" {
  set_time_limit(120s)
  tab = open_with("la la la\n".repeat(60))
  tab.click("Fade it")
  tab.paste(field, "la ".repeat(40))
  wait(1s)
  (blank, dock) = (tab.bounding_box(css("#current-blank")), tab.bounding_box(css(".dock")))
  expect 0.0 < blank.y and blank.y + blank.height < dock.y < 800.0
}

fn all_blanks(pasted: Str) -> BrowserTab {
  tab = open_with(pasted)
  recite(tab, pasted)
  tab.click("Practice")
  tab
}

test "a word fills its blanks however he punctuates it" {
  (pasted, keys, count) = each(
    ("He fixed the Wi-Fi today.", "he fixed the wifi today ", 6),
    ("My coworker rang at 7:30.", "my co-worker rang at 7 30 ", 5),
  )

  tab = all_blanks(pasted)
  tab.type(field, keys)
  expect status(tab) == "{count} of {count} on your own. Well done!" and tab.value(field) == ""
  tab.click("Fade it")
  expect fading(tab) == [0, 0, 0, count]
}

test "a hinted word doesn't fade when he closes it up with the next" {
  tab = all_blanks("He fixed the Wi-Fi today.")
  tab.type(field, "he fixed the ")
  tab.click("Hint")
  tab.type(field, "wifi today ")
  expect tab.texts(css(".hinted")) == ["Wi"]
  expect tab.texts(css(".recalled")) == ["He", "fixed", "the", "Fi", "today"]
  tab.click("Fade it")
  expect fading(tab) == [0, 0, 1, 5]
}

test "half a number waits for the rest, until he presses Enter" {
  tab = all_blanks("7:30 sharp")
  tab.type(field, "7 ")
  expect status(tab) == "2 words to go. Type just the missing ones, or all of it."
  tab.press("enter")
  expect status(tab) == "It isn’t “7”. Change it, or take a hint."
  expect tab.count(css(".missed")) == 1
}

test "a line that he typed after a skipped one isn't missed, even if he clears the field" {
  tab = open_with("she you will I\none and who\none and\nlove will love we home")
  tab.click("Fade it")
  tab.type(field, "she you will I one and ")
  if each(false, true) { tab.press("escape") }
  tab.type(field, "love will love we home ")
  expect tab.count(css(".missed")) == 0 and tab.value(field) == "love will love we home "
  tab.type(field, "and love ")
  expect status(tab) == "4 of 4 on your own. Well done!"
}

test "a word that he leaves out is a miss, and comes back" {
  tab = all_blanks("I am very happy to be here")
  tab.type(field, "i am happy ")
  tab.press("escape")
  tab.type(field, "very happy to be here ")
  expect status(tab) == "6 of 7 on your own. The rest won’t fade this time."
  tab.click("Fade it")
  expect face(tab) == "||v||||"
}

test "after a skipped line, typing the blank in front of the words that are held is no miss" {
  tab = open_with("she you will I\none and who\none and\nlove will love we home")
  tab.click("Fade it")
  tab.type(field, "she you will I one and love will ")
  for key in ["home", "a", "n", "d"] { tab.press(key) }
  expect tab.value(field) == "andlove will "
  tab.press("space")
  expect tab.count(css(".missed")) == 0 and tab.value(field) == ""
}

test "“&” fades like any word, is filled by “and”, and still shows as it was pasted" {
  tab = all_blanks("To Priya & Tom!")
  expect face(tab) == "|||"
  tab.type(field, each("to priya and tom ", "to priya & tom ", "to priya&tom "))
  expect status(tab) == "4 of 4 on your own. Well done!" and tab.count(css(".missed")) == 0
  expect tab.texts(css("#sheet")) == ["To Priya & Tom!"]
}

test "a wrong word is a miss once he has corrected the one in front of it" {
  tab = all_blanks("One, two, buckle my shoe.")
  tab.type(field, "one too tickle ")
  for key in ["home", "right", "delete"] { tab.press(key) }
  expect tab.value(field) == "to tickle " and tab.count(css(".missed")) == 1
  tab.press("w")
  expect tab.value(field) == "tickle "
  expect tab.texts(css(".missed")) == ["two", ""] and tab.count(css("#current-blank.missed")) == 1
}

test "directions aren't counted or faded, and can still be read when every word is blank" {
  tab = open_with(staged_rhyme)
  expect fading(tab) == [15, 0, 0, 0]
  recite(tab, rhyme)
  expect results(tab) == ["Word perfect!"] and tab.is_visible("Joins")
  expect tab.texts(css("#marked i.direction")) == ["[stamp your foot]", "[pause]"]
  expect fading(tab) == [0, 0, 15, 0]
  tab.click("Card")
  expect tab.is_visible("You don’t need a card")
  tab.click("Practice")
  expect face(tab) == "|".repeat(14) and tab.count(css(".waiting")) == 15
  expect tab.texts(css("#sheet i.direction")) == ["[stamp your foot]", "[pause]"]
}
