import test_tabs { BrowserTab, css, open_tab, wait }
import ../helpers { card, fading, open_with, recite, results, revise, rhyme, staged_rhyme, twins }

with test_tabs

fn start(tab: BrowserTab) {
  tab.click("Aloud")
  tab.click("Start")
}

fn mark(tab: BrowserTab, buttons: [Str]) {
  for button in buttons {
    tab.click("Show the line")
    tab.click(button)
  }
}

fn run_cleanly(tab: BrowserTab) {
  start(tab)
  mark(tab, ["Next", "Next", "Next"])
}

test "his only cue is the line before, and runs take words as far as blank" {
  tab = open_with(rhyme)
  expect tab.texts(css("[role=tab]")) == ["Practice", "Recite", "Aloud", "Joins", "Card"]
  tab.click("Aloud")
  expect tab.has_text(css(".note"), "Only typing makes it “by heart”.")
  tab.click("Start")
  expect not tab.screen().contains("buckle") and tab.is_disabled("Previous line")
  mark(tab, ["Next"])
  expect tab.screen().contains("buckle") and not tab.screen().contains("shut")
  for _ in 0..4 { tab.press("space") }
  expect results(tab) == ["Word perfect!"] and fading(tab) == [0, 0, 15, 0]
  for _ in 0..2 { run_cleanly(tab) }
  expect fading(tab) == [0, 0, 15, 0]
  recite(tab, rhyme)
  expect fading(tab) == [0, 0, 0, 15]
  run_cleanly(tab)
  expect fading(tab) == [0, 0, 0, 15]
}

test "a tapped word is wrong, and is on the card until a clean run" {
  (recitals, faded) = each((0, [1, 0, 14, 0]), (2, [0, 1, 0, 14]))
  tab = open_with(rhyme)
  for _ in 0..recitals { recite(tab, rhyme) }
  start(tab)
  for button in ["Show the line", "buckle", "Next", "Show the line", "door"] { tab.click(button) }
  expect tab.texts(css(".word[aria-pressed=true]")) == ["door"]
  for button in ["door", "Next", "Show the line", "Next"] { tab.click(button) }
  expect results(tab) == ["14 of 15 words right", "1 wrong"] and fading(tab) == faded
  expect tab.texts(css("#marked .wrong")) == ["buckle"] and tab.count(css("#marked del")) == 0
  expect card(tab) == ["One, two, buckle …"]
  run_cleanly(tab)
  expect card(tab).is_empty() and tab.is_visible("You don’t need a card")
}

test "a skipped line is a join until a clean run, and isn't his cue" {
  tab = open_with(rhyme)
  start(tab)
  mark(tab, ["Next", "I skipped it"])
  expect tab.texts(css(".cue")) == ["One, two, buckle my shoe;"] and tab.is_visible("Line 3 of 3")
  mark(tab, ["Next"])
  expect results(tab) == ["10 of 15 words right", "5 skipped", "You skipped a line"]
  tab.click("Drill the joins")
  expect tab.is_visible("What comes next?") and tab.is_visible("Joins 1")
  expect card(tab) == ["… buckle my shoe; Three, four, shut …"]
  run_cleanly(tab)
  expect card(tab).is_empty() and tab.is_visible("Joins")
}

test "lines that are skipped together make one join" {
  toast =
    "Raise your glasses.\nMay you always pick up the phone.\nMay you always go back for thirds."
  (pasted, buttons, headline) = each(
    (rhyme, ["I skipped it", "I skipped it", "Next"], "You skipped 2 lines"),
    (rhyme, ["Next", "I skipped it", "I skipped it"], "You stopped early"),
    (toast, ["Next", "I skipped it", "Next"], "You jumped between similar phrases"),
  )

  tab = open_with(pasted)
  start(tab)
  mark(tab, buttons)
  expect tab.texts(css("h3")) == [headline] and tab.is_visible("Joins 1")
}

test "a run outlasts a reload with its prompts, and leaves a typed recital alone" {
  tab = open_with(rhyme)
  tab.click("Recite")
  tab.type("Your recital", "one two")
  start(tab)
  mark(tab, ["Next"])
  for _ in 0..2 { tab.click("Prompt me") }
  expect tab.texts(css(".unseen")) == ["Three, four,"]
  expect card(tab) == ["… buckle my shoe; Three, four, shut …"]
  tab.reload()
  tab.click("Aloud")
  expect tab.texts(css("h2, .unseen")) == ["Line 2 of 3", "Three, four,"]
  for button in ["Previous line", "shoe", "Next"] { tab.click(button) }
  mark(tab, ["Next", "Next"])
  expect results(tab) == ["14 of 15 words right", "1 wrong", "2 prompted"]
  expect fading(tab) == [3, 0, 12, 0]
  tab.click("Recite")
  expect tab.value("Your recital") == "one two"
}

test "a prompt in a typed recital counts for that recital, and not for a run" {
  tab = open_with(rhyme)
  tab.click("Recite")
  tab.click("Prompt me")
  run_cleanly(tab)
  expect results(tab) == ["Word perfect!"] and fading(tab) == [0, 0, 15, 0]
  recite(tab, rhyme)
  expect tab.texts(css("#marked .prompted")) == ["One"] and fading(tab) == [0, 0, 1, 14]
}

test "a line that's reopened has its marks, and one that he has seen stays shown" {
  tab = open_with(rhyme)
  start(tab)
  mark(tab, ["I skipped it"])
  for button in ["Show the line", "shut", "Previous line"] { tab.click(button) }
  expect tab.is_visible("You marked this line as skipped. “Next” counts it as said.")
  tab.click("Next")
  expect tab.texts(css(".word[aria-pressed=true]")) == ["shut"]
  for button in ["Next", "Finish here"] { tab.click(button) }
  expect results(tab) == ["9 of 10 words right", "1 wrong"]
}

test "finishing early leaves the other lines untried, but for their prompts" {
  tab = open_with(rhyme)
  start(tab)
  mark(tab, ["Next"])
  tab.click("Prompt me")
  if each(true, false) {
    tab.click("Finish here")
    expect results(tab) == ["Word perfect!"] and tab.is_visible("You left 2 lines untried.")
    expect tab.texts(css("#marked")) == ["One, two, buckle my shoe;"]
    expect fading(tab) == [10, 0, 5, 0]
  } else {
    revise(tab, "Listen! {rhyme}")
    expect fading(tab) == [11, 0, 5, 0]
  }

  expect tab.is_visible("Start") and tab.is_visible("Joins")
  expect card(tab) == ["… buckle my shoe; Three, four, shut …"]
}

test "saving only a new title ends a run too, with no results" {
  tab = open_with(rhyme)
  start(tab)
  mark(tab, ["Next"])
  tab.click("Edit")
  tab.type("Title", "Rhyme")
  tab.click("Save")
  expect tab.texts(css("h1")) == ["Rhyme"] and results(tab) == ["Say it aloud"]
  expect tab.is_visible("Start") and fading(tab) == [10, 0, 5, 0]
  tab.click("Joins")
  expect tab.is_visible("No joins to drill")
}

test "finishing on a line with a tapped word counts that line, unless the tap is undone" {
  taps = each(0, 1, 2)
  tab = open_with(rhyme)
  start(tab)
  mark(tab, ["Next"])
  tab.click("Show the line")
  for _ in 0..taps { tab.click("door") }
  tab.click("Finish here")
  if taps == 1 {
    expect results(tab) == ["9 of 10 words right", "1 wrong"] and fading(tab) == [6, 0, 9, 0]
    expect tab.is_visible("You left 1 line untried.") and card(tab) == ["… four, shut the door;"]
  } else {
    expect results(tab) == ["Word perfect!"] and fading(tab) == [10, 0, 5, 0]
    expect tab.is_visible("You left 2 lines untried.") and card(tab).is_empty()
  }

  expect tab.is_visible("Joins")
}

test "a run with no line marked isn't word perfect" {
  tab = open_with("Cheers, all!")
  start(tab)
  for _ in 0..2 { tab.click("Prompt me") }
  expect tab.is_disabled("Prompt me")
  for button in ["Show the line", "Finish here"] { tab.click(button) }
  expect results(tab) == ["You didn’t mark any lines"] and fading(tab) == [2, 0, 0, 0]
}

test "a direction shows with its line, and is never prompted, tapped or a line to say" {
  tab = open_with(staged_rhyme)
  start(tab)
  expect tab.is_visible("Line 1 of 3") and tab.count(css("i.direction")) == 0
  tab.click("Show the line")
  expect tab.texts(css(".words i.direction")) == ["[stamp your foot]"]
  expect tab.texts(css(".words button")) == ["One", "two", "buckle", "my", "shoe"]
  tab.click("Next")
  expect tab.texts(css(".cue, .cue i"))
    == ["One, two, buckle my shoe; [stamp your foot]", "[stamp your foot]"]
  wait(9s)
  mark(tab, ["Next", "Next"])
  expect results(tab) == ["Word perfect!", "You hesitated here"]
  expect tab.texts(css("#marked i.direction")) == ["[stamp your foot]", "[pause]"]
  expect tab.texts(css(".hesitations i")) == ["[pause]"]
  tab.click("Start")
  for _ in 0..5 { tab.click("Prompt me") }
  expect tab.texts(css(".unseen")) == ["One, two, buckle my shoe;"] and tab.is_disabled("Prompt me")
}

test "adding directions keeps his fading and his time, and brackets round words cut them" {
  tab = open_with(rhyme)
  start(tab)
  for _ in 0..3 { say_after(tab, 2100ms) }
  revise(tab, staged_rhyme)
  expect fading(tab) == [0, 0, 15, 0] and tab.texts(css(".dock span")) == ["Last full run 0:06"]
  revise(tab, staged_rhyme.replace("buckle my shoe", "[buckle my shoe]"))
  expect fading(tab) == [0, 0, 12, 0] and tab.texts(css(".dock")) == ["Start"]
}

test "a run keeps to the chosen part, and choosing another finishes it" {
  tab = open_with("{twins}\n\n{rhyme}")
  tab.click(css(".part:nth-child(3)"))
  start(tab)
  expect tab.is_visible("Line 1 of 3") and tab.count(css(".cue")) == 0
  mark(tab, ["Next", "Next", "Next"])
  expect results(tab) == ["Word perfect!"] and fading(tab) == [0, 0, 15, 0]
  expect tab.texts(css(".dock")) == ["Start"]
  tab.click(css(".part:nth-child(2)"))
  expect fading(tab) == [19, 0, 0, 0]
  start(tab)
  mark(tab, ["Next"])
  tab.click(css(".part:nth-child(1)"))
  expect fading(tab) == [9, 0, 25, 0] and tab.is_visible("Start") and tab.is_visible("Joins")
}

test "Space goes on from wherever he has clicked, and once however long it's held" {
  set_time_limit(120s)
  tab = open_with(rhyme)
  tab.click("Recite")
  tab.press_in("Recite", "right")
  tab.press("space")
  tab.click("Prompt me")
  tab.key_down("space")
  for _ in 0..3 { tab.key_repeat("space") }
  tab.key_up("space")
  tab.click("buckle")
  tab.press("space")
  tab.click(css("h1"))
  for _ in 0..4 { tab.press("space") }
  expect results(tab) == ["14 of 15 words right", "1 wrong", "1 prompted"]
  tab.press("space")
  expect tab.is_visible("Line 1 of 3")
}

test "he can mark words and skip a line by keyboard" {
  set_time_limit(120s)
  tab = open_with(rhyme)
  start(tab)
  for key in ["space", "shift+tab", "enter", "shift+tab", "enter", "enter", "space"] {
    tab.press(key)
  }

  for key in ["space", "tab", "space", "space", "space"] { tab.press(key) }
  expect results(tab) == ["9 of 15 words right", "1 wrong", "5 skipped", "You skipped a line"]
  expect tab.texts(css("#marked .wrong")) == ["shoe"]
}

test "a space that he types in the editor doesn't move the run on" {
  tab = open_with(rhyme)
  start(tab)
  tab.click("Edit")
  tab.press_in("Title", "space")
  expect tab.value("Title").size == 6 and tab.texts(css("#entry")) == ["Show the line"]
}

test "on a phone, Start, Show the line and Next share one place that needs no scrolling" {
  set_time_limit(120s)
  tab = open_with("{"Supercalifragilistic".repeat(3)} {"la ".repeat(150)}\nCheers!")
  tab.resize(360, 640)
  tab.click("Aloud")
  place = tab.bounding_box("Start")
  expect 0.0 < place.y and place.y + place.height < 640.0
  for button in ["Start", "Show the line", "Next", "Show the line", "Next", "Start"] {
    wait(1s)
    expect tab.bounding_box(button) == place and not tab.overflows_horizontally(css("html"))
    tab.tap(button)
  }
}

fn say_after(tab: BrowserTab, pause: Duration) {
  wait(pause)
  tab.click("Show the line")
  wait(1m)
  tab.click("Next")
}

test "the clock only runs while a line is hidden on this tab, and a full run's time is kept" {
  tab = open_with(rhyme)
  start(tab)
  for pause in [4s, 9s] { say_after(tab, pause) }
  wait(3100ms)
  tab.click("Card")
  wait(1m)
  tab.click("Aloud")
  say_after(tab, 4900ms)
  expect tab.texts(css(".total, .dock span")) == ["Your time 0:21", "Last full run 0:21"]
  expect tab.texts(css("h3, .hesitations li"))
    == ["You hesitated here", "Three, four, shut the door; 0:09"]
  expect fading(tab) == [0, 0, 15, 0] and card(tab).is_empty()
  tab.reload()
  tab.click("Aloud")
  expect tab.texts(css(".dock span")) == ["Last full run 0:21"]
  tab.click("Start")
  wait(65900ms)
  mark(tab, ["I skipped it", "Next", "Next"])
  expect tab.texts(css(".total, .dock span")) == ["Your time 1:05", "Last full run 0:21"]
  expect tab.texts(css("h3")) == ["You skipped a line"]
  revise(tab, rhyme.replace("door", "gate"))
  expect tab.texts(css(".dock")) == ["Start"]
}

test "whatever takes him away from a hidden line pauses its clock" {
  tab = open_with(rhyme)
  start(tab)
  say_after(tab, 2s)
  wait(5100ms)
  match each("reload", "browser tab", "editor", "previous line", "list") {
    "reload" => {
      tab.reload()
      wait(1m)
      tab.click("Aloud")
    }
    "browser tab" => {
      tab.hide()
      wait(1m)
      tab.show()
    }
    "editor" => {
      tab.click("Edit")
      wait(1m)
      tab.click("Cancel")
    }
    "previous line" => {
      tab.click("Previous line")
      wait(1m)
      tab.click("Next")
    }
    else => {
      tab.click("All passages")
      wait(1m)
      tab.click(css("li a"))
      tab.click("Aloud")
    }
  }

  say_after(tab, 4s)
  wait(3s)
  tab.click("Finish here")
  expect tab.texts(css(".total, .hesitations small")) == ["Your time 0:14", "0:09"]
}

test "a new run's clock starts from nothing" {
  tab = open_with(rhyme)
  for _ in 0..2 {
    start(tab)
    wait(7s)
    tab.click("Finish here")
    expect tab.texts(css(".total")) == ["Your time 0:07"]
  }
}

test "two windows share one run, and don't count its time twice" {
  first = open_with(rhyme)
  start(first)
  second = open_tab(first.address())
  second.click("Aloud")
  wait(5s)
  second.click("Prompt me")
  wait(1s)
  first.click("Show the line")
  wait(1s)
  second.click("Next")
  wait(2s)
  first.click("Finish here")
  wait(1s)
  expect first.texts(css(".total, .faults li")) == ["1 prompted", "Your time 0:08"]
  expect second.is_visible("Start") and fading(second) == [11, 0, 4, 0]
}
