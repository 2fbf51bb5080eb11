import test_tabs { BrowserTab, css, open_tab, wait }
import ../helpers {
  card, fading, open_with, recite, results, revise, rhyme, rhyme_with_a_skip, toast,
}

with test_tabs

const field = "Your speech or poem"

test "an edit keeps the fading and the joins of the words that stay" {
  tab = open_with(rhyme)
  recite(tab, rhyme_with_a_skip)
  tab.click("Edit")
  expect tab.value(field) == rhyme
  tab.type("Title", "Rhyme")
  tab.type(field, "Listen now!\n{rhyme.replace("my", "your")}")
  tab.click("Save")
  expect tab.texts(css("h1, h2")) == ["Rhyme", "From memory"]
  tab.click("Practice")
  expect tab.texts(css(".word")).join("|") == "Listen|now||||your||Three|four|shut|the|door|||||"
  expect card(tab) == ["… buckle your shoe; Three, four, shut …"]
  tab.click("Joins 1")
  tab.click("Show me")
  expect tab.texts(css(".astray .phrase")) == ["Five, six, pick"]
}

test "an edit doesn't wipe out a hint, a prompt or a recital that's under way" {
  tab = open_with(rhyme)
  tab.click("Fade it")
  tab.click("Hint")
  tab.click("Recite")
  tab.click("Prompt me")
  tab.type("Your recital", "one two")
  revise(tab, "Now: {rhyme}")
  expect tab.value("Your recital") == "one two"
  recite(tab, "now {rhyme}")
  expect tab.texts(css("#marked .prompted")) == ["One"]
  tab.click("Practice")
  expect tab.texts(css(".hinted")) == ["b"]
}

test "Escape asks before it throws an edit away" {
  tab = open_with(rhyme)
  tab.click("Edit")
  tab.type(field, "Something else")
  tab.press("escape")
  tab.click("Keep editing")
  expect tab.value(field) == "Something else"
  tab.click("Cancel")
  tab.click("Discard")
  tab.click("Edit")
  expect tab.value(field) == rhyme
}

test "a drill ends when another tab cuts its line" {
  tab = open_with(rhyme)
  recite(tab, rhyme_with_a_skip)
  tab.click("Drill the joins")
  other = open_tab(tab.address())
  revise(other, "One, two")
  wait(1s)
  expect tab.is_visible("No joins to drill")
}

test "a hint outlasts an edit that cuts the words just before it" {
  tab = open_with("One two pick up the sticks")
  tab.click("Fade it")
  tab.type("The missing word", "pick ")
  tab.click("Hint")
  revise(tab, "One two pick sticks")
  expect tab.texts(css(".hinted")) == ["st"]
}

test "a join outlasts a change to the first word of either of its lines" {
  tab = open_with(rhyme)
  recite(tab, rhyme_with_a_skip)
  (old_word, new_word, ways) = each(
    ("Five", "5", "Three, four, shut | 5, six, pick"),
    ("Three", "3", "3, four, shut | Five, six, pick"),
  )

  revise(tab, rhyme.replace(old_word, new_word))
  tab.click("Joins 1")
  tab.click("Show me")
  expect tab.texts(css(".way .phrase")).join(" | ") == ways
}

test "an edit leaves him on the part that he's reciting" {
  opening = "la ".repeat(18)
  tab = open_with("{opening}\n\n{rhyme}")
  tab.click(css(".part:nth-child(3)"))
  tab.click("Recite")
  tab.type("Your recital", rhyme)
  revise(tab, "Oh {opening}\n\n{rhyme}")
  tab.click("Check my recital")
  expect results(tab) == ["Word perfect!"]
}

test "adding a verse leaves him on the whole passage" {
  tab = open_with("{rhyme} Done.")
  revise(tab, "{rhyme} Done.\n\nSeven, eight")
  expect tab.texts(css(".part[aria-pressed=true] b")) == ["Whole passage"]
}

test "Back asks before it throws an edit away" {
  tab = open_with(rhyme)
  tab.click("Edit")
  tab.type(field, "Something else")
  tab.back()
  expect tab.value(field) == "Something else"
  tab.click("Save")
  tab.click("Edit")
  tab.back()
  expect tab.is_visible("Start learning")
}

test "an edit keeps the drills that he has done" {
  tab = open_with(rhyme)
  recite(tab, rhyme_with_a_skip)
  tab.click("Drill the joins")
  for _ in 0..3 {
    tab.type("Type the next 3 words", "three four shut")
    tab.click("Check")
    tab.click("Next")
  }

  revise(tab, "Listen! {rhyme}")
  expect tab.is_visible("Every join is drilled")
  expect tab.attribute(css(".streak"), "aria-label") == "3 of 3 in a row"
}

test "clearing the title names the passage by its opening, and keeps its fading" {
  tab = open_with(rhyme)
  recite(tab, rhyme)
  tab.click("Edit")
  tab.type("Title", "")
  tab.click("Save")
  expect tab.texts(css("h1")) == ["Your passage"] and fading(tab) == [0, 0, 15, 0]
  tab.click("All passages")
  expect tab.texts(css("li b")) == ["One, two, buckle my shoe;"]
}

const love = "I knew it was love when he learned to cook."

test "a new line that begins like the next takes none of its progress" {
  tab = open_with(toast)
  recite(tab, toast)
  expect fading(tab) == [0, 0, 92, 0]
  revise(tab, toast.replace("came Sam.", "came Sam.\n{love}"))
  tab.click("Practice")
  expect tab.texts(css(".word"))[53..63].join(" ") + "." == love and fading(tab) == [10, 0, 92, 0]
}

test "nor does it take its trouble spot" {
  tab = open_with(toast)
  recite(tab, toast.replace("was serious", "is serious"))
  revise(tab, toast.replace("came Sam.", "came Sam.\n{love}"))
  expect card(tab) == ["I knew it was …"]

  // The card doesn't say which line that is.
  tab.click("Practice")
  expect tab.texts(css(".word"))[53..68].join("|")
    == "{love.replace(" ", "|").replace(".", "")}||||was|"
}

test "a join stays when he rewords the line that trips him, and goes when he cuts it" {
  tab = open_with(rhyme)
  recite(tab, rhyme_with_a_skip)
  (line, prompt) = each(
    ("Now shut it;", "… buckle my shoe; Now shut it;"),
    ("Three doors;", "… buckle my shoe; Three doors;"),
    ("[Three, four,] shut [the door];", "… buckle my shoe; [Three, four,] shut;"),
  )

  reworded = rhyme.replace("Three, four, shut the door;", line)
  revise(tab, reworded)
  expect tab.is_visible("Joins 1") and card(tab) == [prompt]
  revise(tab, reworded.replace("{line}\n", ""))
  expect tab.is_visible("Joins") and card(tab).is_empty()
}

test "a join stays when he rewords the line that he jumped to" {
  tab = open_with(toast)
  skipped = "When I left home, she was the one who drove all night with a pot of soup."
  recite(tab, toast.replace(skipped, ""))
  revise(tab, toast.replace("That one was free.", "Free of charge."))
  expect card(tab) == ["… dime a visit. When I left …"]
  tab.click("Joins 1")
  tab.click("Show me")
  expect tab.texts(css(".astray .phrase")) == ["Free of charge."]
}

const longer_rhyme = "{rhyme}\nSeven, eight, lay them straight"

// The second tab has had its editor open while the first added a line and learned it.
fn two_tabs() -> (BrowserTab, BrowserTab) {
  first = open_with(rhyme)
  second = open_tab(first.address())
  second.click("Edit")
  revise(first, longer_rhyme)
  recite(first, longer_rhyme)
  wait(1s)
  (first, second)
}

test "saving a title leaves the text that another tab has changed" {
  (first, second) = two_tabs()
  second.type("Title", "Rhyme")
  second.click("Save")
  wait(1s)
  for tab in [first, second] {
    expect tab.count(css("dialog")) == 0 and tab.texts(css("h1")) == ["Rhyme"]
    expect fading(tab) == [0, 0, 20, 0]
  }
}

test "he's asked before his text replaces one that another tab has changed" {
  (first, second) = two_tabs()
  second.type("Title", "Rhyme")
  second.type(field, rhyme.replace("door", "gate"))
  second.click("Save")
  second.click("Keep editing")
  wait(1s)
  expect fading(first) == [0, 0, 20, 0] and first.texts(css("h1")) == ["Toast"]
  expect second.value(field) == rhyme.replace("door", "gate")
  second.click("Save")
  second.click("Replace")
  wait(1s)
  for tab in [first, second] {
    expect tab.count(css("dialog")) == 0 and tab.texts(css("h1")) == ["Rhyme"]
    expect fading(tab) == [1, 0, 14, 0]
  }
}

test "an editor saves just what he changed in it, whatever another tab has saved meanwhile" {
  set_time_limit(120s)
  (their_title, their_text) = (each("Toast", "Theirs"), each(rhyme, longer_rhyme))
  (his_title, his_text) = (each("Toast", "His"), each(rhyme, rhyme.replace("door", "gate")))
  other = open_with(rhyme)
  tab = open_tab(other.address())
  tab.click("Edit")
  for (it, title, pasted) in [(tab, his_title, his_text), (other, their_title, their_text)] {
    if not it.is_visible("Save") { it.click("Edit") }
    it.type("Title", title)
    it.type(field, pasted)
  }

  other.click("Save")
  wait(1s)
  tab.click("Save")
  expect tab.is_visible("Replace") == (his_text != rhyme and their_text != rhyme)
  if tab.is_visible("Replace") { tab.click("Replace") }
  wait(1s)
  other.click("Edit")
  expect other.value("Title") == if his_title == "Toast" { their_title } else { his_title }
  expect other.value(field) == if his_text == rhyme { their_text } else { his_text }
}

test "another tab's edit isn't taken for a change of his that he'd lose" {
  (_, second) = two_tabs()
  second.click("Cancel")
  expect second.count(css("dialog")) == 0
}
