const pair = Neighbors { first: 0, second: 1 }

fn word(take one: Record, take other: Record) -> Word {
  Word { name: "make", forms: ["maken", "machen", "moken"], records: [one, other] }
}

test "different forms make a border, and the same form makes none" {
  expect word([0], [1]).border(pair) == :full
  expect word([0, 2], [1]).border(pair) == :full
  expect word([1], [1]).border(pair) is none
}

test "a missing record makes no border" {
  expect word([], [1]).border(pair) is none
  expect word([0, 1], []).border(pair) is none
  expect word([], []).border(pair) is none
}

test "a border is partial where the sides share a form" {
  expect word([0, 1], [1]).border(pair) == :partial
  expect word([0], [1, 0]).border(pair) == :partial
  expect word([0, 1], [1, 2]).border(pair) == :partial
  expect word([0, 1], [1, 0]).border(pair) is none
}

test "the summary lists just the words that divide" {
  words = [word([0], [1]), word([0], [0]), word([], [0]), word([0, 1], [0])]
  expect dividing_words(words, pair) == [0, 3]
  expect dividing_words([], pair).is_empty()
}

fn by_class(take one: Record, take other: Record) -> Border? {
  classes: Map<Size, Class> = Map.of_pairs([
    (0, :named("k")),
    (1, :named("k")),
    (2, :named("ch")),
    (3, :set_aside),
    (4, :set_aside),
  ])
  forms: List<Text> = ["maken", "make", "machen", "tun", "doen"]
  Word { name: "make", forms, records: [one, other], classes }.border(pair)
}

test "forms of one class make no border, and a shared class makes it partial" {
  expect by_class([0], [1]) is none and by_class([0, 1], [1]) is none
  expect by_class([0, 2], [2, 1]) is none
  expect by_class([0, 1], [2]) == :full
  expect by_class([0], [1, 2]) == :partial
}

test "a form that's set aside neither makes a border nor makes one partial" {
  expect by_class([3], [each(0, 4)]) is none and by_class([0], [3]) is none
  expect by_class([0, 3], [0]) is none
  expect by_class([0, 3], [2, 3]) == :full
}
