// Reads the survey: a CSV table with a row for each village, and a column for each word.
import ./borders { Record, Word }
import ./projection { Position, Units }
import ./tables { FirstColumns, Row, TableError, is_ditto, is_missing, refuse_ditto }

// `line` is the village's line in the file.
pub data Village { name: Text, position: Position, line: Int }
pub data Survey { units: Units, villages: List<Village>, words: List<Word> }

// The village's name and its two coordinates come before the words.
const first_word_column = 3

spec fn is_form(part: Str) -> Bool { not is_missing(part) and not is_ditto(part) }

fn first_columns(units: Units) -> FirstColumns {
  ["village", units.east_column, units.north_column]
}

fn words_in(header: Row) -> List<Word> {
  claim if succeeds {
    every word in result { word.forms.is_empty() and word.records.is_empty() }
  }

  Row { cells, line } = header
  var words = List<Word>()
  for at, name in cells[first_word_column..] {
    if name.is_empty() {
      fail TableError { line, message: "column {first_word_column + at + 1} has no name" }
    }

    if words.any(word => word.name == name) {
      fail TableError { line, message: "the word \"{name}\" has two columns" }
    }

    words.push(Word { name, forms: [], records: [] })
  }

  if words.is_empty() {
    fail TableError { line, message: "there's no column for a word" }
  }

  words
}

// A spreadsheet may write a decimal comma.
fn coordinate(cell: Str, column: Str, line: Int) -> F64 {
  cell.replace(",", ".").to_float()
    else fail TableError { line, message: "{column} must be a number, not \"{cell}\"" }
}

fn village_in(row: Row, units: Units) -> Village {
  Row { cells, line } = row
  if cells[0].is_empty() { fail TableError { line, message: "the village has no name" } }

  position = Position {
    east: coordinate(cells[1], units.east_column, line),
    north: coordinate(cells[2], units.north_column, line),
  }

  if not units.allows(position) { fail TableError { line, message: units.range_rule() } }
  Village { name: cells[0], position, line }
}

spec fn has_no_repeats(forms: [Text]) -> Bool {
  every at in 0..forms.size {
    every earlier in 0..at { forms[earlier] != forms[at] }
  }
}

// Adds any forms that are new to `forms`.
fn record_in(cell: Str, edit forms: List<Text>, line: Int) -> Record {
  claim fails == any part in cell.split(';') { is_ditto(part.trim()) }

  // The record has every form that the cell names, and nothing else.
  claim if succeeds {
    every part in cell.split(';') {
      is_missing(part.trim()) or any at in result { forms.get(at) == part.trim() }
    }
  }

  claim if succeeds {
    every at in result {
      at < forms.size
        and is_form(forms[at])
        and any part in cell.split(';') { part.trim() == forms[at] }
    }
  }

  // A legend lists all of `forms`, so no mark may get in.
  claim every form in forms { is_form(form) or (old forms).has(form) }

  // Earlier records keep their meaning, and one form never has two positions, which would put a
  // border between villages that agree.
  claim (old forms).is_prefix_of(forms)
  claim if has_no_repeats(old forms) { has_no_repeats(forms) }

  var record = Record()
  for part in cell.split(';') {
    form = part.trim()
    refuse_ditto(form, "form", line)
    if is_missing(form) { continue }
    forms.push_unique(form)
    record.push_unique(forms.find_where(known => known == form) else panic("it was just added"))
  }

  record.sorted()
}

pub fn read(text: Str) -> Survey {
  claim if succeeds {
    every word in result.words {
      word.records.size == result.villages.size and has_no_repeats(word.forms)
    }
  }

  var table = tables.open(text, Units.all[..].map(units => first_columns(units)))
  units = Units.all[table.choice]
  var words = words_in(table.header), villages = List<Village>()
  while table.next_row() is some(row) {
    villages.push(village_in(row, units))
    for at, edit word in words {
      invariant every index, each in words {
        each.records.size == villages.size - Int(index >= at) and has_no_repeats(each.forms)
      }

      word.records.push(record_in(row.cells[first_word_column + at], edit word.forms, row.line))
    }
  }

  if villages.is_empty() {
    fail TableError { line: table.line(), message: "there are no villages" }
  }

  Survey { units, villages, words }
}
