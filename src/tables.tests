import random
import ./fixtures { quoted }

// The rows as they're read from a table with this separator.
fn rows_in(text: Str, separator: Str) -> List<List<Text>> {
  mark = csv.Separator.of(separator[0]) else panic("it's a separator")
  var rows = Rows(text, mark), found = List<List<Text>>()
  while rows.next() is some(row) { found.push(row.cells) }
  found
}

test "a line break between words is a space, however many separators its row has" (seed: u64) {
  var rng = random.new(seed)
  (separator, line_end) = (each(",", ";", "\t", "|"), each("\n", "\r\n"))
  between = [separator, "{separator} ", "; ", " ", line_end, "{separator}{line_end}"]
  cells = List.filled_by(rng.between(3, 6), _ => {
    words = List.filled_by(rng.below(8), _ => "{between[rng.below(6)]}b")
    quoted("{["a", " a", "„a“"][rng.below(3)]}{words.join("")}{["", " ", "\""][rng.below(3)]}")
  })

  row = cells.join(separator)
  expect rows_in(row, separator) == rows_in(row.replace(line_end, " "), separator)
}

test "a row with a line break is refused only if that cell's end looks like a ditto mark's" {
  (separator, other) = each((",", "|"), (";", ","), ("\t", ","), ("|", "\t"))
  (edge, is_suspect) = each((separator, true), (";", true), ("\r\n", true), (other, false))
  (space, words) = (each("", " ", "\u{a0} "), "a{separator}b\nc{separator}d")
  cell = quoted(each("{space}{edge}{words}", "{words}{edge}{space}"))
  rows = rows_in("x{separator}{cell}{separator}y", separator) catch _ { [] }
  expect rows.is_empty() == is_suspect

  // It takes a whole row's worth of separators, and the break has to be in that same cell.
  expect rows_in("{"x{separator}".repeat(4)}{cell}", separator).size == 1
  expect rows_in("{quoted("{separator}a;")}{separator}{quoted(words)}", separator).size == 1
}
