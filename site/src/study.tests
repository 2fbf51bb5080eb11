// The tests in study/ use these too.
const greeting = "Good evening, everyone. For those who don't know me"

fn face(learning: Study) -> Text {
  learning.passage.whole().positions().map(at => learning.visible(at)).join("|")
}

test "only a title that's just the first five words would give them away" {
  expect Study(
    each("Good evening, everyone. For those", "Good Evening Everyone For Those"),
    Passage(greeting),
  ).is_named_by_opening()
  expect not Study(
    each("Toast", "Good evening", "Good evening, everyone. For those who", "🥂"),
    Passage(greeting),
  ).is_named_by_opening()
}
