import test_tabs { BrowserTab, css }
import ../helpers {
  open_with, recite, results, rhyme, rhyme_with_a_skip, status, twins, twins_with_a_jump,
}

with test_tabs

fn drilling(pasted: Str, recital: Str) -> BrowserTab {
  tab = open_with(pasted)
  recite(tab, recital)
  tab.click("Drill the joins")
  tab
}

// Returns the question and the page's reply, and moves on.
fn answer(tab: BrowserTab, typed: Str) -> Text {
  lead = tab.texts(css("form .verse")).join("")
  expect tab.is_focused(css("input"))
  tab.type(css("input"), typed)
  tab.press("enter")
  said = status(tab)
  tab.press("enter")
  "{lead} | {said}"
}

test "similar phrases are drilled from both sides, until he has three in a row" {
  tab = drilling(twins, twins_with_a_jump)
  expect tab.is_visible("Joins 1")
  expect answer(tab, "hid my shoes") == "At six she was the one who | That’s the way."
  expect answer(tab, "hid my shoes")
    == "At ten she was the one who | That’s the wrong turn again. Look at where they part."
  expect tab.count(css(".earned")) == 0
  for typed in ["hid my shoes", "found them", "hid my shoes"] { _ = answer(tab, typed) }
  expect tab.count(css(".earned")) == 3 and tab.is_visible("Every join is drilled")
  expect not tab.is_visible("Joins 1")
}

test "joins take turns" {
  tab = drilling(rhyme, "three four shut the door")
  expect answer(tab, "one two buckle") == "At the very beginning | That’s the way."
  expect answer(tab, "no idea at all")
    == "Three, four, shut the door; | Here’s how it goes. Say it aloud once."
  expect tab.texts(css("form .verse")) == ["At the very beginning"]
  tab.type(css("input"), "one")
  tab.click(css("li:last-child .join"))
  expect tab.texts(css("form .verse")) == ["Three, four, shut the door;"]
    and tab.value(css("input")) == ""
}

test "a jump back to an earlier line is drilled, and the drawing says which way he took" {
  tab = open_with(rhyme)
  recite(tab, [0, 1, 0, 1, 2].map(n => rhyme.lines()[n]).join(" "))
  expect results(tab) == ["15 of 15 words right", "You jumped back to an earlier line"]
  tab.click("Joins 1")
  for (typed, reply, label) in [
    ("five six pick", "That’s the way.", "And not"),
    ("one two buckle", "That’s the wrong turn again. Look at where they part.", "You went to"),
  ] {
    expect tab.texts(css("form .verse")) == ["Three, four, shut the door;"]
    tab.type("Type the next 3 words", typed)
    tab.click("Check")
    expect status(tab) == reply
    expect tab.texts(css(".astray small, .astray .phrase")) == [label, "One, two, buckle"]
    tab.click("Next")
  }
}

test "half an answer isn't judged, and giving up ends the streak" {
  tab = drilling(rhyme, rhyme_with_a_skip)
  _ = answer(tab, "three four shut")
  tab.type("Type the next 3 words", "three four")
  tab.press("enter")
  expect tab.is_visible("1 more word") and tab.count(css(".earned")) == 1
  tab.click("Show me")
  expect tab.texts(css(".right .phrase")) == ["Three, four, shut"]
    and tab.count(css(".earned")) == 0
}

test "the same wrong turn starts its drill again, and only an unprompted recital clears it" {
  tab = drilling(rhyme, rhyme_with_a_skip)
  _ = answer(tab, "three four shut")
  recite(tab, rhyme_with_a_skip)
  tab.click("Joins 1")
  expect tab.count(css(".join")) == 1 and tab.count(css(".earned")) == 0
  tab.click("Recite")
  tab.type("Your recital", "one two buckle my shoe")
  tab.click("Prompt me")
  recite(tab, rhyme)
  expect tab.is_visible("Joins 1")
  recite(tab, rhyme)
  tab.click("Joins")
  expect tab.is_visible("No joins to drill")
}

test "starting from a join doesn't clear it" {
  tab = open_with("{twins}\n\n{rhyme}")
  recite(tab, twins)
  tab.click(css(".part:nth-child(3)"))
  recite(tab, rhyme)
  expect tab.is_visible("Word perfect!") and tab.is_visible("Joins 1")
}

test "an answer can be checked however he punctuates it" {
  tab = drilling(
    "Tom came to stay.\nThe Wi-Fi worked.\nWe kept him.",
    "tom came to stay we kept him",
  )
  for typed in ["the wifi worked", "the wi fi worked", "the wi-fi wor.ked"] {
    expect answer(tab, typed) == "Tom came to stay. | That’s the way."
  }
}

test "the words that are missing are counted as the passage spells them" {
  tab = drilling(
    "Tom came to stay.\nMy coworker rang up.\nWi-Fi was down.",
    "tom came to stay wi-fi was down",
  )
  for typed in ["my co-worker", "wifi", "no idea"] {
    tab.type("Type the next 4 words", typed)
    expect tab.is_visible("2 more words") and tab.is_disabled("Check")
  }

  expect answer(tab, "wifi was down")
    == "Tom came to stay. | That’s the wrong turn again. Look at where they part."
}

test "a join between lines that begin alike stays until he gets the word where they part" {
  vows = "I promise to love\nI promise to listen\nI promise to cherish\nCheers to you"
  tab = drilling(vows, "i promise to love i promise to cherish cheers to you")
  recite(tab, vows.replace("listen", each("cherish", "")))
  tab.click("Joins 1")
  expect tab.texts(css("form .verse")) == ["I promise to love"]
  recite(tab, vows)
  tab.click("Joins")
  expect tab.is_visible("No joins to drill")
}

test "a drill takes “and” or “&” for either, and doesn't let it be left out" {
  pasted = "Raise your glasses.\nPriya {each("&", "and")} Tom, be happy.\nWe love you."
  tab = drilling(pasted, "raise your glasses we love you")
  for typed in ["priya and tom", "priya&tom"] {
    expect answer(tab, typed) == "Raise your glasses. | That’s the way."
  }

  expect answer(tab, "priya tom be")
    == "Raise your glasses. | Here’s how it goes. Say it aloud once."
}
