// Decides where each word divides. Nothing here knows about geometry, except who borders on whom.

// What was recorded for one word in one village, as positions in the word's `forms`. It's empty if
// the record is missing.
pub type Record = List<Size>

// A form is set aside if it says nothing about the change that's being mapped.
pub type Class = named(Text) | set_aside

pub data Word {
  name: Text,
  forms: List<Text>,
  records: List<Record>,              // One for each village, in the survey's order
  classes: Map<Size, Class> = Map(),  // By the form's position
}

// Two villages whose land meets, by their positions in the survey.
pub data Neighbors { first: Size, second: Size }

// A border is partial if the two sides still have a form or a class in common.
pub type Border = full | partial

pub fn Word.is_by_class(self) -> Bool { not @classes.is_empty() }

pub fn Word.gap_count(self) -> Int { @records.count(record => record.is_empty()) }

pub fn Word.class_name(self, form: Size) -> Text? {
  if @classes.get(form) is some(:named(name)) { name } else { none }
}

// The classes that a village has, with one item for each of its forms that has a class.
pub fn Word.classes_in(self, record: [Size]) -> List<Text> {
  claim every name: Text { result.has(name) == has_class(self, record, name) }

  record.filter_map(form => @class_name(form))
}

spec fn has_class(word: Word, record: [Size], name: Text) -> Bool {
  any form in record { word.classes.get(form) is some(:named(its)) and its == name }
}

// Whether a form has a say in where its word divides.
spec fn counts(word: Word, form: Size) -> Bool {
  word.classes.size == 0 or word.classes.get(form) is some(:named(_))
}

// Whether a village has this form or, if the word is compared by class, any form of its class.
spec fn has_like(word: Word, record: [Size], form: Size) -> Bool {
  if word.classes.size == 0 { return record.has(form) }
  word.classes.get(form) is some(:named(name)) and has_class(word, record, name)
}

spec fn has_something_missing_from(word: Word, record: [Size], other: [Size]) -> Bool {
  any form in record { counts(word, form) and not has_like(word, other, form) }
}

spec fn records_differ(word: Word, one: [Size], other: [Size]) -> Bool {
  (any form in one { counts(word, form) })
    and (any form in other { counts(word, form) })
    and (has_something_missing_from(word, one, other)
      or has_something_missing_from(word, other, one))
}

// Compares two villages' forms, or their classes.
fn border_between<T: Equal + Copy>(one: [T], other: [T]) -> Border? {
  if one.is_empty() or other.is_empty() { return none }
  if one.all(item => other.has(item)) and other.all(item => one.has(item)) { return none }
  if one.any(item => other.has(item)) { :partial } else { :full }
}

// Whether just the first of two villages has some form that isn't set aside.
spec fn has_own_form(word: Word, record: [Size], other: [Size]) -> Bool {
  any form in record {
    not other.has(form) and word.classes.get(form) is not some(:set_aside)
  }
}

fn Word.compare(self, one: [Size], other: [Size]) -> Border? {
  claim (result is not none) == records_differ(self, one, other)
  claim if result is some(border) {
    (border == :partial) == any form in one { has_like(self, other, form) }
  }

  // A gap in the survey is never taken for a difference, and nor is the order of the forms.
  claim if one.size == 0 or other.size == 0 { result is none }
  claim if is_permutation(one, other) { result is none }

  // Whatever the classes are, a border takes a difference in a form that isn't set aside.
  claim result is none or has_own_form(self, one, other) or has_own_form(self, other, one)

  // A village whose forms are all set aside has no border.
  claim if one.all(form => @classes.get(form) is some(:set_aside)) { result is none }
  claim if other.all(form => @classes.get(form) is some(:set_aside)) { result is none }

  if not @is_by_class() { return border_between(one, other) }
  border_between(@classes_in(one), @classes_in(other))
}

pub spec fn has_a_say(word: Word, village: Size) -> Bool {
  village < word.records.size and any form in word.records[village] { counts(word, form) }
}

// Whether a village has a record or, if the word is compared by class, a class.
pub fn Word.has_a_say(self, village: Size) -> Bool {
  claim result == has_a_say(self, village)

  @records[village].any(form => not @is_by_class() or @classes.get(form) is some(:named(_)))
}

pub spec fn divides(word: Word, pair: Neighbors) -> Bool {
  pair.first < word.records.size
    and pair.second < word.records.size
    and records_differ(word, word.records[pair.first], word.records[pair.second])
}

// Two villages that agree with a third agree with each other, so long as the third has a say.
pub proof fn agree_through(word: Word, third: Size) {
  require has_a_say(word, third)
  claim every pair: Neighbors {
    if divides(word, pair) {
      divides(word, Neighbors { first: third, second: pair.first })
        or divides(word, Neighbors { first: third, second: pair.second })
    }
  }
}

pub spec fn partly_agree(word: Word, pair: Neighbors) -> Bool {
  pair.first < word.records.size
    and pair.second < word.records.size
    and any form in word.records[pair.first] { has_like(word, word.records[pair.second], form) }
}

pub spec fn positions_dividing(words: [Word], pair: Neighbors) -> [Int] {
  range_list(0, words.size).filter(at => words.get(at) is some(word) and divides(word, pair))
}

// The border that this word's sheet shows between two neighbors, if any.
pub fn Word.border(self, pair: Neighbors) -> Border? {
  claim (result is not none) == divides(self, pair)
  claim (result == :partial) == (divides(self, pair) and partly_agree(self, pair))
  claim if @records[pair.first].size == 0 or @records[pair.second].size == 0 { result is none }

  @compare(@records[pair.first], @records[pair.second])
}

// The positions of the words that divide two neighbors, in order. Its size is the summary's count.
pub fn dividing_words(words: [Word], pair: Neighbors) -> List<Size> {
  claim result.size == words.count(word => divides(word, pair))
  claim every at in 0..words.size { result.has(at) == divides(words[at], pair) }
  claim result == positions_dividing(words, pair)

  var found = List<Size>()
  for at, word in words {
    if word.border(pair) is not none { found.push(at) }
  }

  found
}
