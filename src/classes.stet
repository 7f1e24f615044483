// The class table, which says what forms of a word count as the same.
import csv
import ./borders { Class, Word }
import ./ranking { Ranking }
import ./tables { FirstColumns, Row, TableError, is_missing, refuse_ditto }

const columns: FirstColumns = ["word", "form", "class"]

// `line` is the first that gave the class.
data Entry { class: Class, line: Int }

pub type ClassTable {
  entries: Map<(Text, Text), Entry> = Map(),      // By word and form
  pub readonly unknown_words: Set<Text> = Set(),  // Those that the survey lacks
}

// Drops the ' that keeps a spreadsheet from taking -en for a formula. But a table that was written
// by hand may mean a spelling that has one, among those that are `recorded`.
fn unguarded(written: Str, recorded: [Text]) -> Text {
  plain = tables.tidy(csv.unescape_formula(written))
  if plain != written and recorded.has(written) and not recorded.has(plain) { return written }
  plain
}

fn forms_in(cell: Str, recorded: [Text], line: Int) -> List<Text> {
  var forms = List<Text>()
  for part in cell.split(';') {
    form = unguarded(part.trim(), recorded)
    refuse_ditto(form, "form", line)
    if not is_missing(form) { forms.push(form) }
  }

  if forms.is_empty() { fail TableError { line, message: "the row has no form" } }
  forms
}

fn class_in(cell: Str, line: Int) -> Class? {
  name = unguarded(cell, [])
  refuse_ditto(name, "class", line)
  if name.has(';') {
    fail TableError { line, message: "a class can't have a ; in it" }
  }

  if name.is_empty() { return none }
  if is_missing(name) { :set_aside } else { :named(name) }
}

fn description(class: Class) -> Text {
  match class {
    :named(name) => "in class \"{name}\""
    :set_aside => "set aside"
  }
}

fn ClassTable.add(edit self, word: Str, form: Str, entry: Entry) {
  first = @entries.get_or_insert((copy word, copy form), entry)
  if first.class == entry.class { return }

  earlier = "{description(first.class)} on line {first.line}"
  fail TableError {
    line: entry.line,
    message: "the form \"{form}\" of \"{word}\" is {description(entry.class)} here, but {earlier}",
  }
}

// `words` are the survey's.
pub fn read(text: Str, words: [Word]) -> ClassTable {
  names = words.map(word => word.name)
  var table = tables.open(text, [columns]), found = ClassTable {}
  while table.next_row() is some(Row { cells, line }) {
    name = unguarded(cells[0], names)
    if name.is_empty() { fail TableError { line, message: "the row has no word" } }

    word = words.first_where(each => each.name == name)
    if word is none {
      refuse_ditto(name, "word", line)  // A word of the survey may have such a name.
      found.unknown_words.add(name)
    }

    forms = forms_in(cells[1], if word is some(known) { known.forms[..] } else { [] }, line)
    class = class_in(cells[2], line) else continue
    for form in forms { found.add(name, form, Entry { class, line }) }
  }

  found
}

fn ClassTable.class_of(self, word: Text, form: Text) -> Class? { @entries.get((word, form))?.class }

// Gives a word the classes of its recorded forms.
pub fn ClassTable.classify(self, word: Word) -> Word {
  // What was recorded stays as it was.
  claim result.name == word.name and result.forms == word.forms and result.records == word.records
  claim every at, form in word.forms { result.classes.get(at) == @class_of(word.name, form) }
  claim every at, _ in result.classes { at < word.forms.size }

  var classes = Map<Size, Class>()
  for at, form in word.forms {
    if @class_of(word.name, form) is some(class) { classes[at] = class }
  }

  Word { ..word, classes }
}

// The recorded forms that have to be classed or set aside before a word can be mapped.
pub fn unclassed_forms(word: Word) -> List<Text> {
  claim every form: Text {
    result.has(form)
      == (word.classes.size > 0
        and any at, recorded in word.forms { recorded == form and not word.classes.has(at) })
  }

  if not word.is_by_class() { return [] }

  var unclassed = List<Text>()
  for at, form in word.forms {
    if not word.classes.has(at) { unclassed.push(form) }
  }

  unclassed
}

fn cell_for(class: Class?) -> Text {
  match class {
    some(:named(name)) => name
    some(:set_aside) => "-"
    none => ""
  }
}

// A table for students to fill in, which `read` takes back.
pub fn list(words: [Word]) -> Text {
  // As :words, a form such as 007 or 3-4 is also kept from turning into a number or a date.
  tables.write(columns + ["villages"], [:words, :words, :words], (edit table) => {
    for word in words {
      for tally in Ranking.of_forms(word).tallies {
        class = cell_for(word.classes.get(tally.position))
        table.write_row([word.name, tally.name, class, "{tally.villages}"])
      }
    }
  })
}
