import test_tabs { BrowserTab, css, open_tab }

pub fn open_with(pasted: Str) -> BrowserTab {
  tab = open_tab("/")
  tab.type("Title", "Toast")
  tab.type("Your speech or poem", pasted)
  tab.click("Start learning")
  tab
}

pub fn status(tab: BrowserTab) -> Text { tab.texts(css("main [role=status]")).join("|") }
