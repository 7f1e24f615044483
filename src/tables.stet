// Reads and writes CSV tables, by the rules for separators and spelling that all of them follow.
import csv
import unicode

pub data TableError { line: Int, message: Text }

const separators: [csv.Separator; 4] = [',', ';', '\t', '|']

// A ditto mark that's typed straight into the file breaks the CSV before any cell can be looked at.
const ditto_hint = " (if a quote is a ditto mark, write the form out)"

// The ways that people and spreadsheets write "nothing was recorded". If one were taken for a form,
// it would be ringed by borders.
pub fn is_missing(part: Str) -> Bool {
  part.chars.all(char => char is '-' | '\u{2010}'..='\u{2015}' | '\u{2212}' | '?' | '.' | '…' | ' ')
    or ["n.a.", "n/a", "#n/a"].any(mark => part.equals_no_case_ascii(mark))
    or part == "NA"  // In small letters, it's a word in many languages.
}

// A ditto mark stands for another village's form, and the rows may have been sorted since.
pub fn is_ditto(part: Str) -> Bool {
  not part.is_blank() and part.chars.all(char => char is '"' | '“' | '”' | '„' | '\u{3003}' | ' ')
}

// `what` says what the mark stands in for, such as "form".
pub fn refuse_ditto(part: Str, what: Str, line: Int) {
  claim fails == is_ditto(part)

  if is_ditto(part) {
    fail TableError { line, message: "a cell has a ditto mark, so write the {what} out" }
  }
}

fn is_letter_or_mark(char: Char?) -> Bool {
  char is some(present) and unicode.category(present).label[0] is 'L' | 'M'
}

// Whether a character makes any difference to how its text looks. A few that can't be seen
// themselves choose the shape of the letters beside them, as in Persian, Malayalam and Mongolian.
fn shows(before: Char?, char: Char, after: Char?) -> Bool {
  if char.is_space() { return true }
  if not unicode.is_default_ignorable(char) { return not char.is_unsafe_to_print() }

  is_letter_or_mark(before) and match char {
    '\u{200c}' | '\u{180e}' => is_letter_or_mark(after)  // These keep two letters apart.
    '\u{200d}' => true                                   // A joiner
    else => unicode.category(char) == :nonspacing_mark   // Such as a variation selector
  }
}

fn tidy_once(text: Str) -> Text {
  chars = text.char_list()
  var visible = "", last: Char? = none
  for at, char in chars {
    if not shows(last, char, chars.get(at + 1)) { continue }
    visible.push_char(char)
    last = char
  }

  unicode.nfc(unicode.words(visible).join(" "))
}

// Makes texts that look alike compare equal, however their accents and spaces were typed. Pasted
// text can have characters that don't show, which would turn a blank cell into a form.
pub fn tidy(text: Str) -> Text {
  // A listed table is tidied again when it's given back, and that mustn't change a spelling.
  claim tidy_once(result) == result

  // One pass can leave a joiner without the mark that it was kept for.
  var current = copy text
  loop {
    next = tidy_once(current)
    if next == current { return next }
    current = next
  }
}

// Whether a cell's opening or closing quote could be a ditto mark, with a cell or a part of one to
// itself. The first may be one of several marks, as in """.
fn may_be_between_dittos(cell: Str, separator: csv.Separator) -> Bool {
  parts = cell.split_in(ascii_set_where(byte => byte == separator or byte is ';' | '\n'))
  (first, last) = (tidy(parts[0]), tidy(parts[parts.size - 1]))
  first.is_empty() or is_ditto(first) or last.is_empty()
}

// CSV takes all that's between two ditto marks for one cell, and the row may still have the right
// number of cells. But then they have a line break in them, and a whole row's worth of separators.
fn hides_a_row(row: [Text], separator: csv.Separator) -> Bool {
  row.any(cell => cell.has('\n') and may_be_between_dittos(cell, separator))
    and row.sum(cell => cell.bytes.count(byte => byte == separator)) >= row.size - 1
}

// The cells are tidied, and `line` is where the row starts in the file.
pub data Row { cells: List<Text>, line: Int }

// The rows of a text, if it has this separator.
type Rows { reader: csv.Reader, separator: csv.Separator }

fn Rows.new(text: Str, separator: csv.Separator) -> Rows {
  Rows { reader: csv.reader(text, separator), separator }
}

// Returns the next row that has anything in it.
fn Rows.next(edit self) -> Row? {
  loop {
    has_row = @reader.next() catch e {
      is_quote = e.kind is :bare_quote | :text_after_quote | :unclosed_quote
      hint = if is_quote { ditto_hint } else { "" }
      fail TableError { line: e.line, message: "{e.kind.message()}{hint}" }
    }

    if not has_row { return none }
    cells = @reader.row.map(cell => tidy(cell))
    if cells.all(cell => cell.is_empty()) { continue }
    if hides_a_row(@reader.row, @separator) {
      fail TableError {
        line: @reader.line,
        message: "a quote here takes in the rows below it, so write out any ditto marks",
      }
    }

    return Row { cells, line: @reader.line }
  }
}

// Refuses the row that was just read, unless it has a cell for each column.
fn Rows.check_width(self, columns: Size) {
  cells = @reader.row
  if cells.size == columns { return }

  // Two ditto marks in a row make one cell of all that's between them.
  hint = if cells.any(cell => cell.get(0) == @separator) { ditto_hint } else { "" }
  fail TableError {
    line: @reader.line,
    message: "expected {columns} cells, but found {cells.size}{hint}",
  }
}

// The names of the columns that a table may start with, in lower case.
pub type FirstColumns = List<Text>

fn choice_in(header: Row, choices: [FirstColumns]) -> Size? {
  choices.find_where(names => {
    header.cells.first_items(names.size).map(name => name.lower_ascii()) == names
  })
}

// Counting separators would mislead, since words and forms may have commas and semicolons of their
// own. If none gives the first columns, the likeliest one is used to say what's wrong.
fn separator_of(text: Str, choices: [FirstColumns]) -> csv.Separator {
  for separator in separators {
    var rows = Rows(text, separator)
    first = rows.next() catch _ { none }
    if first is some(header) and choice_in(header, choices) is not none { return separator }
  }

  csv.guess_separator(text)
}

// A table whose header has been read. `choice` says which first columns it has.
pub type Table { pub readonly header: Row, pub readonly choice: Size, rows: Rows }

// Refuses a table whose header doesn't start with one of the choices.
pub fn open(text: Str, choices: [FirstColumns]) -> Table {
  var rows = Rows(text, separator_of(text, choices))
  header = rows.next() else fail TableError { line: 1, message: "the file is empty" }
  choice = choice_in(header, choices) else fail TableError {
    line: header.line,
    message: "the first columns must be {choices.map(names => names.join(",")).join(" or ")}",
  }

  Table { header, choice, rows }
}

// A row that's returned has a cell for each column.
pub fn Table.next_row(edit self) -> Row? {
  row = try @rows.next()
  @rows.check_width(@header.cells.size)
  row
}

// The line that reading has reached.
pub fn Table.line(self) -> Int { @rows.reader.line }

// The text of a table that's safe to open in a spreadsheet. `formats` are those of its first
// columns.
pub fn write(
  header: [Text],
  formats: [csv.ColumnFormat] = [],
  add_rows: fn(edit csv.Writer),
) -> Text {
  var table = csv.Writer.for_people(',', formats)
  table.write_row(header)
  add_rows(edit table)
  "\u{feff}{table.take_text()}"  // Without this mark, Excel garbles accented letters.
}
