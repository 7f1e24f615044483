import random
import unicode
import ./fixtures { quoted }
import ./tables

const header = "village,longitude,latitude,make\n"

// Reads a survey of one word, with a village for each cell.
fn word_from(cells: [Str]) -> Word {
  read(header + cells.map(cell => "Aue,7,51,{cell}\n").join("")).words[0]
}

fn complaint(text: Str) -> Text {
  _ = read(text) catch e { return "{e.line}: {e.message}" }
  "accepted"
}

test "each village has a position and a record for each word" {
  survey = read("Village, x_km, y_km, make, I\nAue,1.5,-2,maken,ik\n,,,,\nBerg,3,4,machen,ik\n")
  expect survey.units == :kilometers
  expect survey.villages == [
    Village { name: "Aue", position: Position { east: 1.5, north: -2.0 }, line: 2 },
    Village { name: "Berg", position: Position { east: 3.0, north: 4.0 }, line: 4 },
  ]
  expect survey.words == [
    Word { name: "make", forms: ["maken", "machen"], records: [[0], [1]] },
    Word { name: "I", forms: ["ik"], records: [[0], [0]] },
  ]
}

test "a cell can list several forms, in any order" {
  word = word_from(["maken; machen", "machen;maken", "maken;maken;", "machen; ?"])
  expect word.forms == ["maken", "machen"]
  expect word.records == [[0, 1], [0, 1], [0], [1]]
}

test "a blank or a mark for no answer is a missing record" {
  word = word_from([each("", " ", "\u{a0}", "-", "–", "—", "?", "NA", "N/A", "n/a", "#N/A", ";")])
  expect word.forms.is_empty() and word.records == [[]]
}

const blanks = "-\u{2010}\u{2011}\u{2012}\u{2013}\u{2014}\u{2015}\u{2212}?.\u{2026}"

// One to five of the marks, with spaces here and there.
fn mix_of(marks: Str, edit rng: random.Rng) -> Text {
  chars = marks.char_list()
  List
    .filled_by(rng.between(1, 5), _ => {
      "{["", "", " ", "\u{a0}"][rng.below(4)]}{chars[rng.below(chars.size)]}"
    })
    .join("")
}

fn check_missing(mark: Str) {
  word = word_from([mark, "a; {mark}", "{mark};b;{mark}", "{mark} ;{mark}"])
  expect word.forms == ["a", "b"] and word.records == [[], [0], [1], []]
}

test "any mix of dashes, question marks and dots is no record, but may be part of a form" (
  seed: u64,
) {
  var rng = random.new(seed)
  mark = mix_of(blanks, edit rng)
  check_missing(mark)
  expect word_from(["{mark}en", "maken{mark}"]).records == [[0], [1]]
}

test "n.a., n/a and #n/a are no record in any case, and NA only in capitals" {
  (n, a) = (each("n", "N"), each("a", "A"))
  for mark in ["{n}.{a}.", "{n}/{a}", "#{n}/{a}"] { check_missing(mark) }
  expect word_from(["{n}{a}"]).forms.is_empty() == (n == "N" and a == "A")
  expect word_from(["{n}.{a}", "{n}. {a}.", "#{n}{a}", "{n}/{a}?"]).forms.size == 4
}

test "every other letter, sign or punctuation mark is a form" {
  for code in 0..0x3100 {
    text = "{Char.of(u32(code)) else continue}"
    if tables.tidy(text) is "" | ";" or blanks.contains(text) or dittos.contains(text) { continue }
    expect word_from(["\"{text}\""]).records == [[0]]
  }
}

test "forms are the same however they were typed, but case and accents count" {
  word = word_from(["d\u{f6}rp je", " do\u{308}rp\u{a0} je ", "dorp je", "Dorp je", "na"])
  expect word.records == [[0], [0], [1], [2], [3]]
}

test "a space of no width is no form, and no part of one" {
  space = each("\u{200b}", "\u{2060}", "\u{feff}")
  word = word_from([space, "-{space}", "dorp", "{space} dorp{space}", "do\u{200c}rp"])
  expect word.records == [[], [], [0], [0], [1]]  // A non-joiner is part of a spelling.
}

// Every character that Unicode gives nothing to show, apart from spaces.
fn unseen_chars() -> List<Char> {
  var chars = List<Char>()
  for code in 0..=0x10ffff {
    char = Char.of(u32(code)) else continue
    is_unseen = unicode.is_default_ignorable(char) or char.is_unsafe_to_print()
    if is_unseen and not char.is_space() { chars.push(char) }
  }

  chars
}

test "a record that looks missing is missing, whatever is hidden in it" {
  for char in unseen_chars() {
    word = word_from(["{char}", "{char} {char}{char}", "{char}-{char}", "a;{char}", "{char}a"])
    expect word.forms == ["a"] and word.records == [[], [], [], [0], [0]]
  }
}

test "an unseen character is part of a spelling only if it shapes a letter" {
  for spelling in ["a\u{200c}b", "a\u{180e}b", "ab\u{200d}", "ab\u{fe00}", "x\u{301}\u{200d}"] {
    expect word_from([spelling]).forms == [spelling]
  }

  expect word_from(["ab", "ab\u{200c}", "a\u{ad}b", "\u{202b}ab\u{202c}"]).forms == ["ab"]
}

test "a joiner is dropped once the mark beside it has gone" {
  expect word_from(["ab", "ab\u{200c}\u{fe00}", "≠", "=\u{338}\u{200d}"]).forms == ["ab", "≠"]
}

test "no name or form can send a command to the terminal" {
  for char in unseen_chars().filter(each => each.is_unsafe_to_print()) {
    survey = read("village,x_km,y_km,ma{char}ke\nA{char}ue,1,2,ma{char}ken")
    expect survey.villages[0].name == "Aue"
    expect survey.words == [Word { name: "make", forms: ["maken"], records: [[0]] }]
  }
}

test "a spreadsheet's semicolons, decimal commas and byte-order mark are understood" {
  survey = read("\u{feff}village;longitude;latitude;make\r\nAue;7,5;51,25;\"maken; machen\"\r\n")
  expect survey.villages[0].position == Position { east: 7.5, north: 51.25 }
  expect survey.words[0].records == [[0, 1]]
}

test "the separator is the one between the first columns, whatever else the survey has" {
  separator = each(",", ";", "\t", "|")
  word = if separator == "," {
    "go; goes; went; gone; going"
  } else {
    "go, goes, went, gone, going"
  }

  before = each("", "\u{feff}\n", " \r\n\r\n")
  table = "{before}village@x_km@y_km@{word}\nAue@1@2@a\n".replace("@", separator)
  expect read(table).words == [Word { name: word, forms: ["a"], records: [[0]] }]
  expect read(table.replace("village", "\"village\"")).words.size == 1
}

test "a mistake is reported with its line" {
  expect complaint("") == "1: the file is empty"
  expect complaint("village,latitude,longitude,make\n")
    == "1: the first columns must be village,longitude,latitude or village,x_km,y_km"
  expect complaint("village,x_km,y_km\n") == "1: there's no column for a word"
  expect complaint("village,x_km,y_km,a,,b\n") == "1: column 5 has no name"
  expect complaint("village,x_km,y_km,a, a\n") == "1: the word \"a\" has two columns"
  expect complaint(header).ends_with("there are no villages")
  expect complaint(header + "Aue,7,51\n") == "2: expected 4 cells, but found 3"
  expect complaint(header + "Aue,7,51,a,b\n") == "2: expected 4 cells, but found 5"
  expect complaint(header + ",7,51,a\n") == "2: the village has no name"
  expect complaint(header + "Aue,7,51N,a\n") == "2: latitude must be a number, not \"51N\""
  expect complaint(header + "Aue,7,{each("91", "-1e30")},a\n")
    == "2: longitude must be within ±180 and latitude within ±90"
  expect complaint(header + "Aue,{each("nan", "inf")},51,a\n").starts_with("2: longitude must be")
  expect complaint(header + "Aue,7,51,a\"b\n").starts_with("2: ")
}

const dittos = "\"\u{201c}\u{201d}\u{201e}\u{3003}"

test "any mix of ditto marks is refused, in any part of any word's cell" (seed: u64) {
  var rng = random.new(seed), cells: List<Text> = List.filled(6, "a")
  mark = mix_of(dittos, edit rng)
  at = rng.below(6)
  cells[at] = quoted(each("{mark} ", "a;{mark}", "{mark};a", "?; {mark}\u{200e} ;b"))
  table = "village,x_km,y_km,u,v,w\nA,1,1,{cells[..3].join(",")}\nB,2,2,{cells[3..].join(",")}"
  expect complaint(table) == "{2 + at / 3}: a cell has a ditto mark, so write the form out"
}

test "quotes may be in a name, or in a form that has anything else" (seed: u64) {
  var rng = random.new(seed)
  mark = mix_of(dittos, edit rng)
  expect word_from([quoted("{mark}das{mark}"), quoted("{mark}?")]).records == [[0], [1]]
  expect complaint("village,x_km,y_km,{quoted(mark)}\n{quoted(mark)},1,1,a") == "accepted"
}

test "a ditto mark that was typed straight into the file is named too" {
  cells = each(`",a`, `a,"`, `","`, `a; ",b`, ` " ,b`, `""",b`)
  message =
    complaint("village,x_km,y_km,u,v\nA,1,1,a,b\nB,2,2,{cells}\n".replace(",", each(",", "\t")))
  expect message.starts_with("3: ") and message.contains("ditto")
}

test "two ditto marks don't swallow a village" {
  expect complaint(header + "Aue,7,51,maken\nBerg,8,51,\"\nCalw,9,51,\"\n")
    == "3: a quote here takes in the rows below it, so write out any ditto marks"
}

test "nor do two that are each typed as three quotes" {
  expect complaint(header + "Aue,7,51,maken\nBerg,8,51,\"\"\"\nCalw,9,51,\"\"\"\n")
    == "3: a quote here takes in the rows below it, so write out any ditto marks"
}

test "a line break in a cell is a space" {
  expect word_from(["\"ja,\r\nik\"", "\"ja, ik\n\""]).forms == ["ja, ik"]
}

test "however two ditto marks are typed, a survey is refused or keeps every village" (seed: u64) {
  var rng = random.new(seed)
  (separator, line_end) = (each(",", ";", "\t", "|"), each("\n", "\r\n"))
  var rows: List<List<Text>> = List.filled_by(4, at => ["V{at}", "{at}", "5", "a", "b"])
  column = rng.below(5)
  for _ in 0..2 {
    mark = ["\"", "\"\"\"", mix_of(dittos, edit rng)][rng.below(3)]
    (before, after) = (["", "", "\u{200e}", "a; "][rng.below(4)], ["", " ", "; a"][rng.below(3)])
    rows[rng.below(4)][column] = "{before}{mark}{after}"
  }

  lines = ["village,x_km,y_km,u,v"] + rows.map(row => row.join(","))
  survey = read(lines.join(line_end).replace(",", separator)) catch _ { return }
  expect survey.villages.size == 4
}

test "wherever its stray quotes are, a survey is refused or keeps every village" {
  separator = each(",", ";")
  rows = ["Aue,1,5,a,b,c", "Berg,2,5,a,b,c", "Calw,3,5,a,b,c"]

  // Each bit of `quotes` puts a quote in place of one cell, in the first row or in a later one.
  later = each(1, 2)
  for quotes in 0..4096 {
    var cells: List<List<Text>> = rows[..].map(row => row.split(',').map(cell => copy cell))
    for bit in 0..12 {
      if (quotes >> bit) % 2 == 1 { cells[bit / 6 * later][bit % 6] = "\"" }
    }

    table = "village,x_km,y_km,u,v,w\n{cells.map(row => row.join(",")).join("\n")}"
    survey = read(table.replace(",", separator)) catch _ {
      expect quotes != 0
      continue
    }

    expect survey.villages.size == 3
  }
}

test "a damaged survey is refused, or has a record for every village" (at: u8, byte: u8?) {
  var input = copy (header + "Aue,7,51,\"a; b\"\nBerg,8,52,\n").bytes
  index = Int(at) % input.size
  if byte is some(new) { input[index] = new } else { input.truncate(index) }
  survey = read(input.utf8_lossy()) catch _ { return }
  expect survey.words.all(word => word.records.size == survey.villages.size)
}
