fn depths(position: Size, outcomes: [Outcome]) -> List<Int> {
  var memory = Memory(position), seen = List<Int>()
  for outcome in outcomes {
    memory = memory.after(outcome)
    seen.push(memory.depth())
  }

  seen
}

test "a third of the words fade at each of the first readings" {
  expect depths(0, [:read, :read, :read]) == [0, 0, 1]
  expect depths(1, [:read, :read]) == [0, 1]
  expect depths(2, [:read]) == [1]
}

test "a word with a clean record fades a step at each attempt" {
  expect depths(2, [:read, :cued, :recalled, :recalled]) == [1, 2, 3, 3]
}

test "a word that's recited at the first try skips its initial" {
  expect depths(0, [:recalled, :recalled]) == [2, 3]
}

test "each slip slows a word down, to at most three attempts a step" {
  expect depths(2, [:read, :hinted, :cued, :cued, :recalled, :recalled]) == [1, 1, 1, 2, 2, 3]
  expect depths(2, [:read, :hinted, :hinted, :hinted, :cued, :cued, :cued]) == [1, 1, 1, 1, 1, 1, 2]
}

test "a missed word comes back" {
  expect depths(2, [:recalled, :recalled, :missed, :missed, :missed]) == [2, 3, 1, 0, 0]
}

test "a word stays shaky until it's recalled from nothing" {
  hinted = Memory(2).after(:read).after(:hinted)
  expect hinted.is_shaky and hinted.after(:cued).is_shaky and not hinted.after(:recalled).is_shaky
}

test "needing help with a word that's on show doesn't make it fade sooner" {
  expect depths(0, [each(Outcome.hinted, :missed), :read, :read, :read]) == [0, 0, 0, 1]
}

test "saying a word aloud brings it as far as one typed recital short of by heart" {
  var memory = Memory(0).after(each(Outcome.untried, :missed))
  for _ in 0..9 { memory = memory.after_aloud(:recalled) }
  expect memory.depth() == 2 and memory.after(:recalled).after_aloud(:recalled).depth() == 3
}
