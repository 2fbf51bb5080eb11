import ./helpers { first, rhyme_and_done, second, third }
import ./report { report_on }

test "he hasn't crossed a join that he jumped to, or that he only came back for" {
  expect crosses(report_on(rhyme_and_done, "{first} {third}"), 0)
  expect not crosses(report_on(rhyme_and_done, "{first} {third}"), 10)
  expect not crosses(report_on(rhyme_and_done, "{first} {third} {second}"), 5)
}

type Shared = Int where 0 <= it <= 3
type Added = List<u8> where 1 <= it.size <= 3

// The middle lines begin with the same words, if any, and he has skipped the first of them.
fn with_a_join(shared: Shared) -> (List<Text>, Passage, List<Join>) {
  opening = ["so", "we", "all"][..shared].join(" ")
  pasted = "one two three four\n{opening} go left at once\n{opening} turn right later on\nthe end"
  (
    pasted.words().map(it => Text(it)),
    Passage(pasted),
    [Join { fork: Fork { at: 4, lure: 8 + shared } }],
  )
}

test "whatever he adds before a join's first word or its parting word, it stays" (
  shared: Shared,
  added: Added,
) {
  (all, text, before) = with_a_join(shared)
  place = each(4, 4 + shared)
  extra = added.map(n => Text(all.get(n % (all.size + 1)) else "um"))
  report = Report(text, text.whole(), (all[..place] + extra + all[place..]).join(" "))

  // Three words may be read as saying them again, and then they aren't extra.
  if report.extras.is_empty() { return }
  expect after_recital(before, text, report).has(before[0])
}

test "an “um” anywhere else doesn't keep it, and makes no join" (shared: Shared) {
  (all, text, before) = with_a_join(shared)
  for place in 0..=all.size {
    report = Report(text, text.whole(), "{all[..place].join(" ")} um {all[place..].join(" ")}")
    expect after_recital(before, text, report).size
      == if place == 4 or place == 4 + shared { 1 } else { 0 }
  }
}

test "a slip at the first word that differs keeps it, unless the ways share only one word" (
  shared: Shared,
) {
  (all, text, before) = with_a_join(shared)
  recital = all.join(" ").replace("go", "oops")
  expect after_recital(before, text, Report(text, text.whole(), recital)).is_empty()
    == (shared == 1)
}
