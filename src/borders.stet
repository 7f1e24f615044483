// Decides where each word divides. Nothing here knows about geometry, except who borders on whom.

// What was recorded for one word in one village, as positions in the word's `forms`. It's empty if
// the record is missing.
pub type Record = List<Size>

// `records` has one item for each village, in the survey's order.
pub data Word { name: Text, forms: List<Text>, records: List<Record> }

// Two villages whose land meets, by their positions in the survey.
pub data Neighbors { first: Size, second: Size }

// A border is partial if the two sides still have a form in common.
pub type Border = full | partial

spec fn has_form_missing_from(record: [Size], other: [Size]) -> Bool {
  any form in record { not other.has(form) }
}

spec fn records_differ(one: [Size], other: [Size]) -> Bool {
  one.size > 0
    and other.size > 0
    and (has_form_missing_from(one, other) or has_form_missing_from(other, one))
}

fn border_between(one: [Size], other: [Size]) -> Border? {
  claim (result is not none) == records_differ(one, other)
  claim if result is some(border) {
    (border == :partial) == any form in one { other.has(form) }
  }

  // A gap in the survey is never taken for a difference, and nor is the order of the forms.
  claim if one.size == 0 or other.size == 0 { result is none }
  claim if is_permutation(one, other) { result is none }

  if one.is_empty() or other.is_empty() { return none }
  if one.all(form => other.has(form)) and other.all(form => one.has(form)) { return none }
  if one.any(form => other.has(form)) { :partial } else { :full }
}

pub spec fn divides(word: Word, pair: Neighbors) -> Bool {
  pair.first < word.records.size
    and pair.second < word.records.size
    and records_differ(word.records[pair.first], word.records[pair.second])
}

pub spec fn share_a_form(word: Word, pair: Neighbors) -> Bool {
  pair.first < word.records.size
    and pair.second < word.records.size
    and any form in word.records[pair.first] { word.records[pair.second].has(form) }
}

pub spec fn positions_dividing(words: [Word], pair: Neighbors) -> [Int] {
  range_list(0, words.size).filter(at => words.get(at) is some(word) and divides(word, pair))
}

// The border that this word's sheet shows between two neighbors, if any.
pub fn Word.border(self, pair: Neighbors) -> Border? {
  claim (result is not none) == divides(self, pair)
  claim (result == :partial) == (divides(self, pair) and share_a_form(self, pair))
  claim if @records[pair.first].size == 0 or @records[pair.second].size == 0 { result is none }

  border_between(@records[pair.first], @records[pair.second])
}

// The positions of the words that divide two neighbors, in order. Its size is the summary's count.
pub fn dividing_words(words: [Word], pair: Neighbors) -> List<Size> {
  claim result.size == words.count(word => divides(word, pair))
  claim every at in 0..words.size { result.has(at) == divides(words[at], pair) }
  claim result == positions_dividing(words, pair)

  var found = List<Size>()
  for at, word in words {
    if word.border(pair) is not none { found.push(at) }
  }

  found
}
