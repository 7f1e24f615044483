// Reads the survey: a CSV table with a row for each village, and a column for each word.
import csv
import unicode
import ./borders { Record, Word }
import ./projection { Position, Units }

// `line` is the village's line in the file.
pub data Village { name: Text, position: Position, line: Int }
pub data Survey { units: Units, villages: List<Village>, words: List<Word> }

pub data SurveyError { line: Int, message: Text }

// The village's name and its two coordinates come before the words.
const first_word_column = 3

const separators: [csv.Separator; 4] = [',', ';', '\t', '|']

// A ditto mark that's typed straight into the file breaks the CSV before any cell can be looked at.
const ditto_hint = " (if a quote is a ditto mark, write the form out)"

// The ways that people and spreadsheets write "nothing was recorded". If one were taken for a form,
// it would be ringed by borders.
fn is_missing(part: Str) -> Bool {
  part.chars.all(char => char is '-' | '\u{2010}'..='\u{2015}' | '\u{2212}' | '?' | '.' | '…' | ' ')
    or ["n.a.", "n/a", "#n/a"].any(mark => part.equals_no_case_ascii(mark))
    or part == "NA"  // In small letters, it's a word in many languages.
}

// A ditto mark stands for another village's form, and the rows may have been sorted since.
fn is_ditto(part: Str) -> Bool {
  not part.is_blank() and part.chars.all(char => char is '"' | '“' | '”' | '„' | '\u{3003}' | ' ')
}

spec fn is_form(part: Str) -> Bool { not is_missing(part) and not is_ditto(part) }

fn is_letter_or_mark(char: Char?) -> Bool {
  char is some(present) and unicode.category(present).label[0] is 'L' | 'M'
}

// Whether a character makes any difference to how its text looks. A few that can't be seen
// themselves choose the shape of the letters beside them, as in Persian, Malayalam and Mongolian.
fn shows(before: Char?, char: Char, after: Char?) -> Bool {
  if char.is_space() { return true }
  if not unicode.is_default_ignorable(char) { return not char.is_unsafe_to_print() }

  is_letter_or_mark(before) and match char {
    '\u{200c}' | '\u{180e}' => is_letter_or_mark(after)  // These keep two letters apart.
    '\u{200d}' => true                                   // A joiner
    else => unicode.category(char) == :nonspacing_mark   // Such as a variation selector
  }
}

// Makes texts that look alike compare equal, however their accents and spaces were typed. Pasted
// text can have characters that don't show, which would turn a blank cell into a form.
fn tidy(text: Str) -> Text {
  chars = text.char_list()
  var visible = "", last: Char? = none
  for at, char in chars {
    if not shows(last, char, chars.get(at + 1)) { continue }
    visible.push_char(char)
    last = char
  }

  unicode.nfc(unicode.words(visible).join(" "))
}

fn units_in(header: [Text]) -> Units? {
  [village, east, north, ..] = header else return none
  if village.lower_ascii() != "village" { return none }
  Units.all.first_where(units => {
    east.lower_ascii() == units.east_column and north.lower_ascii() == units.north_column
  })
}

fn words_in(header: [Text], line: Int) -> List<Word> {
  claim if succeeds {
    every word in result { word.forms.is_empty() and word.records.is_empty() }
  }

  var words = List<Word>()
  for at, name in header[first_word_column..] {
    if name.is_empty() {
      fail SurveyError { line, message: "column {first_word_column + at + 1} has no name" }
    }

    if words.any(word => word.name == name) {
      fail SurveyError { line, message: "the word \"{name}\" has two columns" }
    }

    words.push(Word { name, forms: [], records: [] })
  }

  if words.is_empty() {
    fail SurveyError { line, message: "there's no column for a word" }
  }

  words
}

// A spreadsheet may write a decimal comma.
fn coordinate(cell: Str, column: Str, line: Int) -> F64 {
  cell.replace(",", ".").to_float()
    else fail SurveyError { line, message: "{column} must be a number, not \"{cell}\"" }
}

fn village_in(row: [Text], units: Units, line: Int) -> Village {
  if row[0].is_empty() {
    fail SurveyError { line, message: "the village has no name" }
  }

  position = Position {
    east: coordinate(row[1], units.east_column, line),
    north: coordinate(row[2], units.north_column, line),
  }

  if not units.allows(position) { fail SurveyError { line, message: units.range_rule() } }
  Village { name: row[0], position, line }
}

spec fn has_no_repeats(forms: [Text]) -> Bool {
  every at in 0..forms.size {
    every earlier in 0..at { forms[earlier] != forms[at] }
  }
}

// Adds any forms that are new to `forms`.
fn record_in(cell: Str, edit forms: List<Text>, line: Int) -> Record {
  claim fails == any part in cell.split(';') { is_ditto(part.trim()) }

  // The record has every form that the cell names, and nothing else.
  claim if succeeds {
    every part in cell.split(';') {
      is_missing(part.trim()) or any at in result { forms.get(at) == part.trim() }
    }
  }

  claim if succeeds {
    every at in result {
      at < forms.size
        and is_form(forms[at])
        and any part in cell.split(';') { part.trim() == forms[at] }
    }
  }

  // A legend lists all of `forms`, so no mark may get in.
  claim every form in forms { is_form(form) or (old forms).has(form) }

  // Earlier records keep their meaning, and one form never has two positions, which would put a
  // border between villages that agree.
  claim (old forms).is_prefix_of(forms)
  claim if has_no_repeats(old forms) { has_no_repeats(forms) }

  var record = Record()
  for part in cell.split(';') {
    form = part.trim()
    if is_ditto(form) {
      fail SurveyError { line, message: "a cell has a ditto mark, so write the form out" }
    }

    if is_missing(form) { continue }
    forms.push_unique(form)
    record.push_unique(forms.find_where(known => known == form) else panic("it was just added"))
  }

  record.sorted()
}

// CSV takes all that's between two ditto marks for one cell, and the row may still have the right
// number of cells. But then they have a line break in them, and a whole row's worth of separators.
fn hides_a_row(row: [Text], separator: csv.Separator) -> Bool {
  contents = row.join("")
  contents.has('\n') and contents.bytes.count(byte => byte == separator) >= row.size - 1
}

// Returns the next row that has anything in it.
fn next_row(edit reader: csv.Reader, separator: csv.Separator) -> List<Text>? {
  loop {
    has_row = reader.next() catch e {
      is_quote = e.kind is :bare_quote | :text_after_quote | :unclosed_quote
      hint = if is_quote { ditto_hint } else { "" }
      fail SurveyError { line: e.line, message: "{e.kind.message()}{hint}" }
    }

    if not has_row { return none }
    row = reader.row.map(cell => tidy(cell))
    if row.all(cell => cell.is_empty()) { continue }
    if hides_a_row(reader.row, separator) {
      fail SurveyError {
        line: reader.line,
        message: "a quote here takes in the rows below it, so write out any ditto marks",
      }
    }

    return row
  }
}

// Counting separators would mislead, since words and forms may have commas and semicolons of their
// own. If none gives the first columns, the likeliest one is used to say what's wrong.
fn separator_of(text: Str) -> csv.Separator {
  for separator in separators {
    var reader = csv.reader(text, separator)
    header = next_row(edit reader, separator) catch _ { none }
    if header is some(names) and units_in(names) is not none { return separator }
  }

  csv.guess_separator(text)
}

pub fn read(text: Str) -> Survey {
  claim if succeeds {
    every word in result.words {
      word.records.size == result.villages.size and has_no_repeats(word.forms)
    }
  }

  separator = separator_of(text)
  var reader = csv.reader(text, separator)
  header = next_row(edit reader, separator)
    else fail SurveyError { line: 1, message: "the file is empty" }
  units = units_in(header) else fail SurveyError {
    line: reader.line,
    message: "the first columns must be village,longitude,latitude or village,x_km,y_km",
  }

  var words = words_in(header, reader.line), villages = List<Village>()
  while next_row(edit reader, separator) is some(row) {
    invariant every word in words {
      word.records.size == villages.size and has_no_repeats(word.forms)
    }

    line = reader.line
    if row.size != header.size {
      // Two ditto marks in a row make one cell of all that's between them.
      hint = if reader.row.any(cell => cell.get(0) == separator) { ditto_hint } else { "" }
      fail SurveyError { line, message: "expected {header.size} cells, but found {row.size}{hint}" }
    }

    villages.push(village_in(row, units, line))
    for at, edit word in words {
      invariant every index, each in words {
        each.records.size == villages.size - Int(index >= at) and has_no_repeats(each.forms)
      }

      word.records.push(record_in(row[first_word_column + at], edit word.forms, line))
    }
  }

  if villages.is_empty() {
    fail SurveyError { line: reader.line, message: "there are no villages" }
  }

  Survey { units, villages, words }
}
