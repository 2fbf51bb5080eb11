fn letters(text: Str) -> List<Text> { split(text).map(word => word.letters) }

expect letters("Don't go, well-known friend!") == ["Don't", "go", "well", "known", "friend"]

expect letters("’Tis the dogs’ 1,000th, at 3:30.")
  == ["Tis", "the", "dogs", "1,000th", "at", "3:30"]

expect letters("cafe\u{301} 🥂 Привет") == ["cafe\u{301}", "Привет"]
expect letters("B&B, &c. &&") == ["B", "&", "B", "&", "c", "&", "&"]
expect letters(each("", " \n", "… 🥂 —")).is_empty()

expect letters("Raise (all of you) your [glasses")
  == ["Raise", "all", "of", "you", "your", "glasses"]

expect letters("[a] b[c & d]e [f\ng] h") == ["b", "e", "f", "g", "h"]

test "a direction goes with the word before it, unless it begins a line of words" {
  written = split("a [b c] d\n[e]\n[f g] h [i j]k").map(word => word.written())
  expect written == ["a [b c] ", "d\n[e]\n", "[f g] h ", "[i j]k"]
}

test "an indent and an opening quote go with the word after them" {
  written = split("He said, “go.”\n  Then left").map(word => word.written())
  expect written == ["He ", "said, ", "“go.”\n", "  Then ", "left"]
}

test "any text is put back together exactly" (start: Text, end: Text) {
  text = "{start}a{end}"

  // It only has no words if that "a" is in a direction.
  if split(text).is_empty() {
    expect directions.masked(text)[start.size] == '*'
    return
  }

  expect split(text).map(word => word.written()).join("") == text
  expect split(text).all(word => not word.letters.is_empty())
}

expect passes_for("dont", "Don’t") and passes_for("CAFE", "café") and passes_for("1000", "1,000")
expect passes_for(each("freind", "frend", "friiend", "friedn"), "friend")
expect not passes_for(each("friends", "frien", "riend", "fiends", ""), "friend")
expect not passes_for("those", "these") and not passes_for("form", "from")
expect not passes_for("10500", "15000")

test "an accent doesn't count, even if it's a stroke or a vowel point" {
  (typed, pasted) = each(
    ("soren", "Søren"),
    ("lukasz", "Łukasz"),
    ("coeur", "cœur"),
    ("בראשית", "בְּרֵאשִׁ֖ית"),
    ("بسم", "بِسْمِ"),
  )

  expect passes_for(typed, pasted) and passes_for(pasted, typed)
}

test "a vowel sign that's part of the spelling does count" { expect not passes_for("कल", "काल") }

test "whichever mark is used for an apostrophe, it's one word" {
  word = "don{each("'", "’", "ʼ", "‘", "´", "`")}t"
  expect letters("I {word} know") == ["I", word, "know"] and passes_for("dont", word)
}
