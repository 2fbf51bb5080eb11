import test_tabs { BrowserTab, css, open_tab }

pub fn open_with(pasted: Str) -> BrowserTab {
  tab = open_tab("/")
  tab.type("Title", "Toast")
  tab.type("Your speech or poem", pasted)
  tab.click("Start learning")
  tab
}

pub fn status(tab: BrowserTab) -> Text { tab.texts(css("main [role=status]")).join("|") }

pub const rhyme =
  "One, two, buckle my shoe;\nThree, four, shut the door;\nFive, six, pick up sticks."

pub const rhyme_with_a_skip = "one two buckle my shoe five six pick up sticks"

pub const twins = "At six she was the one who hid my shoes.\nAt ten she was the one who found them."
pub const twins_with_a_jump = "at six she was the one who found them"

pub fn recite(tab: BrowserTab, recital: Str) {
  tab.click("Recite")
  if tab.is_visible("Recite again") { tab.click("Recite again") }
  tab.type("Your recital", recital)
  tab.click("Check my recital")
}
