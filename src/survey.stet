// Reads the survey: a CSV table with a row for each village, and a column for each word.
import csv
import ./borders { Record, Word }
import ./projection { Position, Units }
import ./tables { TableError, is_ditto, is_missing, next_row }

// `line` is the village's line in the file.
pub data Village { name: Text, position: Position, line: Int }
pub data Survey { units: Units, villages: List<Village>, words: List<Word> }

// The village's name and its two coordinates come before the words.
const first_word_column = 3

spec fn is_form(part: Str) -> Bool { not is_missing(part) and not is_ditto(part) }

fn units_in(header: [Text]) -> Units? {
  [village, east, north, ..] = header else return none
  if village.lower_ascii() != "village" { return none }
  Units.all.first_where(units => {
    east.lower_ascii() == units.east_column and north.lower_ascii() == units.north_column
  })
}

fn words_in(header: [Text], line: Int) -> List<Word> {
  claim if succeeds {
    every word in result { word.forms.is_empty() and word.records.is_empty() }
  }

  var words = List<Word>()
  for at, name in header[first_word_column..] {
    if name.is_empty() {
      fail TableError { line, message: "column {first_word_column + at + 1} has no name" }
    }

    if words.any(word => word.name == name) {
      fail TableError { line, message: "the word \"{name}\" has two columns" }
    }

    words.push(Word { name, forms: [], records: [] })
  }

  if words.is_empty() {
    fail TableError { line, message: "there's no column for a word" }
  }

  words
}

// A spreadsheet may write a decimal comma.
fn coordinate(cell: Str, column: Str, line: Int) -> F64 {
  cell.replace(",", ".").to_float()
    else fail TableError { line, message: "{column} must be a number, not \"{cell}\"" }
}

fn village_in(row: [Text], units: Units, line: Int) -> Village {
  if row[0].is_empty() { fail TableError { line, message: "the village has no name" } }

  position = Position {
    east: coordinate(row[1], units.east_column, line),
    north: coordinate(row[2], units.north_column, line),
  }

  if not units.allows(position) { fail TableError { line, message: units.range_rule() } }
  Village { name: row[0], position, line }
}

spec fn has_no_repeats(forms: [Text]) -> Bool {
  every at in 0..forms.size {
    every earlier in 0..at { forms[earlier] != forms[at] }
  }
}

// Adds any forms that are new to `forms`.
fn record_in(cell: Str, edit forms: List<Text>, line: Int) -> Record {
  claim fails == any part in cell.split(';') { is_ditto(part.trim()) }

  // The record has every form that the cell names, and nothing else.
  claim if succeeds {
    every part in cell.split(';') {
      is_missing(part.trim()) or any at in result { forms.get(at) == part.trim() }
    }
  }

  claim if succeeds {
    every at in result {
      at < forms.size
        and is_form(forms[at])
        and any part in cell.split(';') { part.trim() == forms[at] }
    }
  }

  // A legend lists all of `forms`, so no mark may get in.
  claim every form in forms { is_form(form) or (old forms).has(form) }

  // Earlier records keep their meaning, and one form never has two positions, which would put a
  // border between villages that agree.
  claim (old forms).is_prefix_of(forms)
  claim if has_no_repeats(old forms) { has_no_repeats(forms) }

  var record = Record()
  for part in cell.split(';') {
    form = part.trim()
    if is_ditto(form) {
      fail TableError { line, message: "a cell has a ditto mark, so write the form out" }
    }

    if is_missing(form) { continue }
    forms.push_unique(form)
    record.push_unique(forms.find_where(known => known == form) else panic("it was just added"))
  }

  record.sorted()
}

pub fn read(text: Str) -> Survey {
  claim if succeeds {
    every word in result.words {
      word.records.size == result.villages.size and has_no_repeats(word.forms)
    }
  }

  separator = tables.separator_of(text, names => units_in(names) is not none)
  var reader = csv.reader(text, separator)
  header = next_row(edit reader, separator)
    else fail TableError { line: 1, message: "the file is empty" }
  units = units_in(header) else fail TableError {
    line: reader.line,
    message: "the first columns must be village,longitude,latitude or village,x_km,y_km",
  }

  var words = words_in(header, reader.line), villages = List<Village>()
  while next_row(edit reader, separator) is some(row) {
    invariant every word in words {
      word.records.size == villages.size and has_no_repeats(word.forms)
    }

    line = reader.line
    tables.check_width(reader, separator, header.size)
    villages.push(village_in(row, units, line))
    for at, edit word in words {
      invariant every index, each in words {
        each.records.size == villages.size - Int(index >= at) and has_no_repeats(each.forms)
      }

      word.records.push(record_in(row[first_word_column + at], edit word.forms, line))
    }
  }

  if villages.is_empty() {
    fail TableError { line: reader.line, message: "there are no villages" }
  }

  Survey { units, villages, words }
}
