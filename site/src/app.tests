import test_tabs { css, open_tab, wait }
import ./helpers {
  card, fading, open_with, recite, results, revise, rhyme, rhyme_with_a_skip, status, twins,
  twins_with_a_jump,
}

with test_tabs

test "the example in README.md runs as it's shown" {
  set_time_limit(120s)
  tab = open_with(rhyme)
  tab.click("Fade it")
  wait(1s)
  expect tab.texts(css(".word")).join(" ")
    == "One two b my shoe T four shut t door Five s pick up s"
  tab.type("The missing word", "buckle three the six sticks")
  tab.press("enter")
  expect status(tab) == "5 of 5 on your own. Well done!"
  tab.click("Fade it")
  expect fading(tab) == [5, 5, 5, 0]
  recite(tab, rhyme_with_a_skip)
  expect results(tab) == ["10 of 15 words right", "5 skipped", "You skipped a line"]
  tab.click("Drill the joins")
  for _ in 0..3 {
    expect tab.texts(css("form .verse")) == ["One, two, buckle my shoe;"]
    tab.type("Type the next 3 words", "three four shut")
    tab.click("Check")
    tab.click("Next")
  }

  expect tab.is_visible("Every join is drilled")
  expect card(tab) == ["… buckle my shoe; Three, four, shut …"]
  recite(tab, rhyme)
  expect card(tab).is_empty() and tab.is_visible("You don’t need a card")
}

test "text with no words, or too many, is refused until it's changed" {
  tab = open_tab("/")
  tab.click("Start learning")
  expect tab.texts(css("form .alert")) == ["There are no words here to learn yet."]
  tab.paste("Your speech or poem", "la ".repeat(2501))
  expect tab.count(css("form .alert")) == 0
  tab.click("Start learning")
  expect tab.is_visible("That’s 2,501 words. Split it into passages of up to 2,500.")
}

test "a passage with no title is named by its first words" {
  tab = open_tab("/")
  tab.type("Your speech or poem", "Friends, Romans,\ncountrymen, lend me your ears")
  expect not tab.is_visible("A wedding toast")
  tab.click("Start learning")
  expect tab.texts(css("h1")) == ["Your passage"]
  tab.click("All passages")
  expect tab.texts(css("li b")) == ["Friends, Romans, countrymen, lend me"]
}

test "a direction is no part of a default title or of the count, and isn't a passage by itself" {
  tab = open_tab("/")
  tab.type("Your speech or poem", "[pause]")
  tab.click("Start learning")
  expect tab.texts(css("form .alert")) == ["There are no words here to learn yet."]
  tab.type("Your speech or poem", "[Tap the glass] Good evening, everyone, and welcome to Soho.")
  tab.click("Start learning")
  expect tab.texts(css("h1, #sheet i")) == ["Your passage", "[Tap the glass]"]
  tab.click("All passages")
  expect tab.texts(css("li a")) == ["Good evening, everyone, and welcome 7 words · 0% faded"]
}

test "a sample can be opened, and is still there after a reload" {
  tab = open_tab("/")
  tab.click("A wedding toast")
  tab.click("Start learning")
  tab.reload()
  expect tab.texts(css("h1")) == ["A wedding toast"]
}

test "a link to a passage that isn't here says so" {
  expect open_tab("/?passage=gone").is_visible("That passage isn’t saved in this browser.")
}

test "saved passages are listed by title, each with its own progress" {
  tab = open_with(rhyme)
  tab.click("Fade it")
  tab.click("All passages")
  tab.click("A wedding toast")
  tab.click("Start learning")
  tab.back()
  expect tab.texts(css("li a"))
    == ["A wedding toast 92 words · 0% faded", "Toast 15 words · 11% faded"]
  tab.click(css("li:last-child a"))
  expect tab.texts(css("h1")) == ["Toast"] and tab.is_focused("The missing word")
}

test "a deleted passage can be brought back with its progress" {
  tab = open_with(rhyme)
  tab.click("Fade it")
  tab.click("All passages")
  tab.click("Delete Toast")
  expect tab.count(css("li a")) == 0
  tab.click("Undo")
  tab.reload()
  expect tab.texts(css("li a")) == ["Toast 15 words · 11% faded"]
}

test "Undo is offered for about ten seconds, and then the passage is gone" {
  tab = open_with(rhyme)
  tab.click("All passages")
  tab.click("Delete Toast")
  wait(5s)
  expect tab.is_visible("Undo")
  wait(10s)
  expect not tab.is_visible("Undo")
  tab.reload()
  expect tab.is_visible("Start learning") and tab.count(css("li a")) == 0
}

test "the hard words in the demonstration do go last" {
  tab = open_tab("/")
  tab.type("Rounds of practice", "4")
  wait(1s)
  expect tab.texts(css("figure [role=img]")).join("") == "td"
  tab.type("Rounds of practice", "6")
  expect tab.texts(css("figure [role=img]")).join("") == ""
}

test "every screen fits a phone" {
  set_time_limit(120s)
  tab = open_with("{twins}\n\n{rhyme} {"Supercalifragilistic".repeat(3)}")
  tab.resize(360, 740)
  recite(tab, twins_with_a_jump)
  for screen in ["Recite", "Aloud", "Joins 2", "Card", "Practice", "All passages"] {
    tab.click(screen)
    expect not tab.overflows_horizontally(css("html"))
  }
}

test "nothing that he presses breaks the page" {
  set_time_limit(240s)
  tab = open_with("{twins}\n\n{rhyme}")
  recite(tab, twins_with_a_jump)
  tab.click(each("Practice", "Recite", "Aloud", "Joins 2", "Card"))
  tab.run_random_steps(40)
}

test "opening a saved passage asks before it throws a new one away" {
  tab = open_with(rhyme)
  tab.click("All passages")
  tab.type("Your speech or poem", "A toast that I’m still writing")
  tab.click(css("li a"))
  expect tab.value("Your speech or poem") == "A toast that I’m still writing"
  tab.set_allowed(:dialogs, true)
  tab.click(css("li a"))
  expect tab.texts(css("h1")) == ["Toast"]
}

test "with no title, his opening isn't on show while he recites, even after he edits it" {
  toast = "Good evening, everyone. For those who don't know me, I'm Daniel."
  tab = open_tab("/")
  tab.type("Your speech or poem", toast)
  tab.click("Start learning")
  tab.click("Recite")
  expect tab.texts(css("h1")) == ["Your passage"] and not tab.screen().contains("evening")
  expect tab.title() == "Your passage · A Passage by Heart"
  tab.click("All passages")
  expect tab.texts(css("li b")) == ["Good evening, everyone. For those"]
  tab.click(css("li a"))
  revise(tab, toast.replace("evening", "afternoon"))
  expect tab.texts(css("h1")) == ["Your passage"]
  tab.click("Recite")
  tab.click("Prompt me")
  tab.click("Card")
  expect tab.texts(css("h1, h2")) == ["Your passage", "Good afternoon, everyone. For those"]
  tab.click("All passages")
  expect tab.texts(css("li b")) == ["Good afternoon, everyone. For those"]
  tab.click(css("li a"))
  tab.click("Edit")
  tab.type("Title", "Toast")
  tab.click("Save")
  expect tab.texts(css("h1")) == ["Toast"] and tab.title() == "Toast · A Passage by Heart"
}

test "with no title, Recite shows none of his words, before or after any edit" {
  (before, after, gap) = (each(1, 4, 5, 6), each(1, 4, 5, 6), each(" ", ",\n"))
  tab = open_tab("/")
  for (word, count, button) in [("secret", before, "Start learning"), ("hidden", after, "Save")] {
    if button == "Save" { tab.click("Edit") }
    tab.type("Your speech or poem", List.filled_by(count, n => "{word}{n}").join(gap))
    tab.click(button)
    tab.click("Recite")
    shown = "{tab.title()} {tab.screen()}"
    expect shown.contains("From memory")
      and not shown.contains("secret")
      and not shown.contains("hidden")
  }

  tab.click("All passages")
  [listed] = tab.texts(css("li b")) else panic("he has one passage")
  expect listed.replace(",", "") == List.filled_by(min(after, 5), n => "hidden{n}").join(" ")
}
