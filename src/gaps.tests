import random
import ./borders { Class, Record }
import ./model { Country, Study }

// The villages that are filled, if they stand in a row.
fn filled_in_row(take records: List<Record>, take classes: Map<Size, Class> = Map()) -> List<Size> {
  neighbors: List<List<Size>> = List.filled_by(records.size, at => {
    [at - 1, at + 1][..].filter_map(other => Size.of(other)).filter(other => other < records.size)
  })

  fill(Word { name: "make", forms: ["maken", "make", "tun"], records, classes }, neighbors).keys()
}

test "a gap is filled if two neighbors have just the same forms" {
  expect filled_in_row([[0], [], [0]]) == [1]
  expect filled_in_row([[0, 1], [], [1, 0]]) == [1]
  expect filled_in_row([[0], [], [1]]).is_empty()
  expect filled_in_row([[0], [], [0, 1]]).is_empty()
}

test "one neighbor isn't enough, and a record is never filled" {
  expect filled_in_row([[], [0], [], [], [0]]).is_empty()
  expect filled_in_row([[]]).is_empty() and filled_in_row([[], [], []]).is_empty()
  expect filled_in_row([[0], [each(0, 1)], [0]]).is_empty()
}

test "by class, a village whose forms are all set aside has no say, and isn't a gap" {
  classes: Map<Size, Class> = Map.of_pairs([(0, :named("k")), (1, :named("k")), (2, :set_aside)])
  expect filled_in_row([[0], [], [1, 2]], classes) == [1]
  expect filled_in_row([[each(0, 2)], [], [2]], classes).is_empty()
  expect filled_in_row([[0], [2], [1]], classes).is_empty()
}

// The forms or classes that the program fills each village with, for the study's first word.
fn guesses(study: Study) -> List<List<u8>> {
  atlas = study.atlas()
  fills = fill(atlas.words[0], atlas.neighbors_by_village())
  List.filled_by(atlas.places.size, village => {
    if fills.get(village) is some(source) { study.compared(0, source) } else { [] }
  })
}

test "the gaps are filled as the model fills them" (seed: u64) {
  study = Study.patchy(seed, is_classed: each(false, true))
  expect guesses(study) == study.guesses(0)
}

test "the order of the rows changes no guess" (seed: u64) {
  study = Study.patchy(seed, is_classed: each(false, true))
  var rng = random.new(seed), order = List.filled_by(study.country.villages.size, at => at)
  rng.shuffle(edit order)
  country = Country { ..study.country, villages: order.map(at => study.country.villages[at]) }
  shuffled = Study { ..study, country, words: [order.map(at => study.words[0][at])] }
  before = guesses(study)
  expect guesses(shuffled) == order.map(at => before[at])
}

test "patchy studies have gaps that are filled with one form or class, and with several" {
  is_classed = each(false, true)
  studies = List.filled_by(40, seed => Study.patchy(u64(seed), is_classed))
  sizes = studies.flat_map(study => study.guesses(0)).map(guess => guess.size)
  expect sizes.has(1) and sizes.has(2)
}
