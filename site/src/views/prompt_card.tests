import test_tabs { BrowserTab, css, open_tab }
import ../directions
import ../helpers {
  card, open_with, recite, results, rhyme, rhyme_with_a_skip, staged_rhyme, toast, twins,
  twins_with_a_jump,
}
import ../words

with test_tabs

test "the card has his joins and missed words, and nothing else" {
  tab = open_with("{twins}\n{rhyme}")
  recite(tab, "{twins_with_a_jump} {rhyme.replace("pick", "lift")}")
  expect card(tab) == ["At six she was the one who hid my shoes.", "… door; Five, six, pick …"]
  expect tab.texts(css(".index-card b")) == ["hid", "my", "shoes.", "pick"]
  expect tab.texts(css(".note")) == ["You haven’t yet tried 10 words from memory. Recite it"]
  tab.click("Copy as text")
  expect tab.copied()
    == "Toast\n• At six she was the one who HID MY SHOES.\n• … door; Five, six, PICK …"
}

test "a hinted word goes on the card, and comes off when he recites it" {
  tab = open_with(rhyme)
  tab.click("Card")
  expect tab.texts(css("h2")) == ["Nothing on your card yet"]
  tab.click("Practice")
  tab.click("Fade it")
  tab.click("Hint")
  tab.type("The missing word", "{rhyme.replace("\n", " ")} ")
  tab.click("Fade it")
  expect card(tab) == ["One, two, buckle …"]
  recite(tab, rhyme)
  tab.click("Card")
  expect tab.texts(css("h2, .note")) == ["You don’t need a card"]
}

test "only the card is printed" {
  set_time_limit(120s)
  tab = open_with(twins)
  recite(tab, twins_with_a_jump)
  tab.click("Card")
  tab.set_printing(true)
  expect tab.texts(css("main")) == ["Toast At six she was the one who hid my shoes."]
}

test "a full card says how many trouble spots it leaves off, and its copy doesn't" {
  set_time_limit(120s)
  numbers = List.filled_by(25, i => i + 1)
  tab = open_with(numbers.map(n => "a{n} b{n} c{n} d{n} e{n}").join("\n"))
  recite(tab, numbers.map(n => "a{n} b{n} c{n} d{n} oops").join(" "))
  expect card(tab) == numbers[..20].map(n => "… b{n} c{n} d{n} e{n}")
  expect tab.is_visible("To stay small, the card leaves off 5 trouble spots.")
  tab.click("Copy as text")
  expect tab.copied() == "Toast\n" + numbers[..20].map(n => "• … b{n} c{n} d{n} E{n}").join("\n")
}

test "a word that trips him up is on the card, even if he stops in the middle of the attempt" {
  tab = open_with(rhyme)
  recite(tab, rhyme)
  tab.click("Practice")
  tab.type("The missing word", "one two ")
  match each("hint", "miss", "prompt") {
    "hint" => tab.click("Hint")
    "miss" => tab.type("The missing word", "tie ")
    else => {
      tab.click("Recite")
      tab.type("Your recital", "one two")
      tab.click("Prompt me")
    }
  }

  expect card(tab) == ["One, two, buckle …"] and tab.texts(css("h2")) == ["Toast"]
  recite(tab, rhyme)
  recite(tab, rhyme)
  tab.click("Card")
  expect tab.texts(css("h2")) == ["You don’t need a card"]
}

test "a direction that falls inside a prompt is on the card" {
  tab = open_with(staged_rhyme)
  recite(tab, rhyme_with_a_skip)
  expect results(tab) == ["10 of 15 words right", "5 skipped", "You skipped a line"]
  expect tab.is_visible("Joins 1")
  expect card(tab) == ["… buckle my shoe; [stamp your foot] Three, four, shut …"]
  expect tab.texts(css(".index-card i")) == ["[stamp your foot]"]
}

test "a direction on the card is short and never stressed, and one beside a prompt is left off" {
  tab = open_with(
    "[Stand] Good evening, [look slowly round the whole room twice] dear [nod] friends. [Sit]"
  )
  recite(tab, "good morning old friends")
  expect card(tab) == ["Good evening, [look slowly round the whole room …] dear …"]
  expect tab.texts(css(".index-card b")).join("") == "evening,dear"
  tab.click("Copy as text")
  expect tab.copied() == "Toast\n• Good EVENING, [look slowly round the whole room …] DEAR …"
}

// Brackets are only punctuation here, so a direction's words are counted.
fn count_words(texts: [Text]) -> Int { words.sounds(texts.join(" ")).size }

fn with_every_first_word_missed(ending: Str) -> BrowserTab {
  lines = toast.lines().map(it => if it.is_empty() { Text("") } else { it + ending })
  tab = open_tab("/")
  tab.type("Title", "Toast")
  tab.paste("Your speech or poem", lines.join("\n"))
  for button in ["Start learning", "Recite"] { tab.click(button) }
  tab.paste("Your recital", toast.lines().filter_map(it => "oops {try it.cut(' ').1}").join(" "))
  tab.click("Check my recital")
  tab
}

test "the card has at most 80 words with its directions, and they push no prompt off" {
  set_time_limit(120s)
  plain = card(with_every_first_word_missed(""))
  tab = with_every_first_word_missed(" [look up and smile at everyone]")
  shown = card(tab)
  expect count_words(plain) == 58 and shown.map(it => directions.without(it)) == plain
  expect count_words(shown) == 80
  whole = "[look up and smile at everyone]"
  expect tab.texts(css(".index-card i")) == [whole, whole, whole, "[look up and smile …]"]
  tab.click("Copy as text")
  copied = tab.copied() else panic("it was just copied")
  expect words.sounds(copied) == words.sounds("Toast {shown.join(" ")}")
  tab.set_printing(true)
  expect tab.texts(css("main")) == ["Toast {shown.join(" ")}"]
}
