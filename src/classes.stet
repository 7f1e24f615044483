// The class table, which says what forms of a word count as the same.
import csv
import ./borders { Class, Word }
import ./ranking { Ranking }
import ./tables { TableError, is_ditto, is_missing, next_row }

const columns: List<Text> = ["word", "form", "class"]

// `line` is the first that gave the class.
data Entry { class: Class, line: Int }

pub type ClassTable {
  entries: Map<(Text, Text), Entry> = Map(),      // By word and form
  pub readonly unknown_words: Set<Text> = Set(),  // Those that the survey lacks
}

fn is_header(row: [Text]) -> Bool {
  row.first_items(columns.size).map(name => name.lower_ascii()) == columns
}

// Drops the ' that keeps a spreadsheet from taking -en for a formula. But a table that was written
// by hand may mean a spelling that has one, among those that are `recorded`.
fn unguarded(written: Str, recorded: [Text]) -> Text {
  plain = tables.tidy(csv.unescape_formula(written))
  if plain != written and recorded.has(written) and not recorded.has(plain) { return written }
  plain
}

fn refuse_ditto(part: Str, column: Str, line: Int) {
  if is_ditto(part) {
    fail TableError { line, message: "a cell has a ditto mark, so write the {column} out" }
  }
}

fn forms_in(cell: Str, recorded: [Text], line: Int) -> List<Text> {
  var forms = List<Text>()
  for part in cell.split(';') {
    form = unguarded(part.trim(), recorded)
    refuse_ditto(form, "form", line)
    if not is_missing(form) { forms.push(form) }
  }

  if forms.is_empty() { fail TableError { line, message: "the row has no form" } }
  forms
}

fn class_in(cell: Str, line: Int) -> Class? {
  name = unguarded(cell, [])
  refuse_ditto(name, "class", line)
  if name.has(';') {
    fail TableError { line, message: "a class can't have a ; in it" }
  }

  if name.is_empty() { return none }
  if is_missing(name) { :set_aside } else { :named(name) }
}

fn description(class: Class) -> Text {
  match class {
    :named(name) => "in class \"{name}\""
    :set_aside => "set aside"
  }
}

fn ClassTable.add(edit self, word: Str, form: Str, entry: Entry) {
  first = @entries.get_or_insert((copy word, copy form), entry)
  if first.class == entry.class { return }

  earlier = "{description(first.class)} on line {first.line}"
  fail TableError {
    line: entry.line,
    message: "the form \"{form}\" of \"{word}\" is {description(entry.class)} here, but {earlier}",
  }
}

// `words` are the survey's.
pub fn read(text: Str, words: [Word]) -> ClassTable {
  separator = tables.separator_of(text, is_header)
  var reader = csv.reader(text, separator)
  header = next_row(edit reader, separator)
    else fail TableError { line: 1, message: "the file is empty" }
  if not is_header(header) {
    fail TableError { line: reader.line, message: "the first columns must be {columns.join(",")}" }
  }

  names = words.map(word => word.name)
  var found = ClassTable {}
  while next_row(edit reader, separator) is some(row) {
    line = reader.line
    tables.check_width(reader, separator, header.size)
    name = unguarded(row[0], names)
    if name.is_empty() { fail TableError { line, message: "the row has no word" } }

    word = words.first_where(each => each.name == name)
    if word is none {
      refuse_ditto(name, "word", line)  // A word of the survey may have such a name.
      found.unknown_words.add(name)
    }

    forms = forms_in(row[1], if word is some(known) { known.forms[..] } else { [] }, line)
    class = class_in(row[2], line) else continue
    for form in forms { found.add(name, form, Entry { class, line }) }
  }

  found
}

fn ClassTable.class_of(self, word: Text, form: Text) -> Class? { @entries.get((word, form))?.class }

// Gives a word the classes of its recorded forms.
pub fn ClassTable.classify(self, word: Word) -> Word {
  // What was recorded stays as it was.
  claim result.name == word.name and result.forms == word.forms and result.records == word.records
  claim every at, form in word.forms { result.classes.get(at) == @class_of(word.name, form) }
  claim every at, _ in result.classes { at < word.forms.size }

  var classes = Map<Size, Class>()
  for at, form in word.forms {
    if @class_of(word.name, form) is some(class) { classes[at] = class }
  }

  Word { ..word, classes }
}

// The recorded forms that have to be classed or set aside before a word can be mapped.
pub fn unclassed_forms(word: Word) -> List<Text> {
  claim every form: Text {
    result.has(form)
      == (word.classes.size > 0
        and any at, recorded in word.forms { recorded == form and not word.classes.has(at) })
  }

  if not word.is_by_class() { return [] }

  var unclassed = List<Text>()
  for at, form in word.forms {
    if not word.classes.has(at) { unclassed.push(form) }
  }

  unclassed
}

fn cell_for(class: Class?) -> Text {
  match class {
    some(:named(name)) => name
    some(:set_aside) => "-"
    none => ""
  }
}

// A table for students to fill in, which `read` takes back.
pub fn list(words: [Word]) -> Text {
  // As :words, a form such as 007 or 3-4 is also kept from turning into a number or a date.
  var table = csv.Writer.for_people(',', [:words, :words, :words])
  table.write_row(columns + ["villages"])
  for word in words {
    for tally in Ranking.of(word).tallies {
      class = cell_for(word.classes.get(tally.form))
      table.write_row([word.name, word.forms[tally.form], class, "{tally.villages}"])
    }
  }

  "\u{feff}{table.take_text()}"  // Without this mark, Excel garbles accented letters.
}
