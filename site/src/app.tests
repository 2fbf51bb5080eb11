import test_tabs { css, open_tab, role }

with test_tabs

test "text with no words, or too many, is refused until it's changed" {
  tab = open_tab("/")
  tab.click("Start learning")
  expect tab.texts(css("form .alert")) == ["There are no words here to learn yet."]
  tab.paste("Your speech or poem", "la ".repeat(2501))
  expect tab.count(css("form .alert")) == 0
  tab.click("Start learning")
  expect tab.is_visible("That’s 2,501 words. Split it into passages of up to 2,500.")
}

test "a passage with no title is named by its first words" {
  tab = open_tab("/")
  tab.type("Your speech or poem", "Friends, Romans,\ncountrymen, lend me your ears")
  expect not tab.is_visible("A wedding toast")
  tab.click("Start learning")
  expect tab.texts(css("h1")) == ["Friends, Romans, countrymen, lend me"]
}

test "a sample can be opened, and is still there after a reload" {
  tab = open_tab("/")
  tab.click("A wedding toast")
  tab.click("Start learning")
  tab.reload()
  expect tab.texts(css("h1")) == ["A wedding toast"]
}

test "a link to a passage that isn't here says so" {
  expect open_tab("/?passage=gone").is_visible("That passage isn’t saved in this browser.")
}
