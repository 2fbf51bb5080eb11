fn found(text: Str) -> List<Text> {
  cut(text).filter(it => it.is_direction).map(it => Text(it.text))
}

test "a direction runs from a bracket to the next that closes, on the same line" {
  expect found("a [b c] d [] [é]") == ["[b c]", "[]", "[é]"]
  expect found("a [b [c] d] e") == ["[b [c]"]
  expect found("a [b\nc] (d) ] [e] [f") == ["[e]"]
}

expect masked("a [é b] c [d") == "a ****** c [d"
expect without("now [wave], all [a] [b]\n[c] [d") == "now, all\n [d"
