import random
import ./survey

const header = "word,form,class\n"
const two_words = "village,x_km,y_km,make,do\nAue,1,1,maken; make,tun\nBerg,2,2,machen; tun,doen"

fn with_classes(words: [Word], text: Str) -> List<Word> {
  found = read(text, words)
  words.map(word => found.classify(word))
}

// Each word's forms, with their classes.
fn classed(text: Str, answers: Str = two_words) -> List<Text> {
  with_classes(survey.read(answers).words, text).map(word => {
    word.classes.map((at, _) => "{word.forms[at]}={word.class_name(at) else "(aside)"}").join(" ")
  })
}

fn complaint(text: Str) -> Text {
  _ = classed(text) catch e { return "{e.line}: {e.message}" }
  "accepted"
}

test "a row may have several forms, and each word has its own classes" {
  expect classed(header + "make,maken; make; ?;,k\ndo,tun,t\nmake,machen,ch\nmake,tun,-")
    == ["maken=k make=k machen=ch tun=(aside)", "tun=t"]
}

test "any mark for no record sets a form aside" {
  mark = each("--", "?", "…", "n.a.", "NA", "#N/A", "'-")
  expect classed(header + "do,tun,{mark}\ndo,tun,-\ndo,doen,na") == ["", "tun=(aside) doen=na"]
}

test "an empty class says nothing, and nor does a form that no village has" {
  expect classed(header) == ["", ""]
  expect classed(header + "make,maken,\nmake,maken,k\nmake,maken, \ndo,tun,\ndo,dun,d")
    == ["maken=k", ""]
}

test "separators and spelling follow the survey's rules, and further columns are ignored" {
  text =
    "\u{feff}\nWord@ Form@CLASS@\r\n@@@\r\n do @\"tu\u{ad}n; doen\"@o\u{308}@\u{3003}\r\ndo@tun@ö @"
  expect classed(text.replace("@", each(",", ";", "\t", "|"))) == ["", "tun=ö doen=ö"]
  expect classed(header + "Do,tun,t\ndo,Tun,t") == ["", ""]
}

test "each word that the survey lacks is noted once" {
  found = read(header + "apple,appel,p\nI,ik,\napple,apfel,pf", survey.read(two_words).words)
  expect found.unknown_words.keys() == ["apple", "I"]
}

test "a mistake is reported with its line" {
  expect complaint("") == "1: the file is empty"
  for wrong in ["word,form", "word,class,form", "make,maken,k"] {
    expect complaint("\n{wrong}") == "2: the first columns must be word,form,class"
  }

  expect complaint(header + ",maken,k") == "2: the row has no word"
  for cells in [",k", ",", "?; -,k"] {
    expect complaint(header + "make,{cells}") == "2: the row has no form"
  }

  expect complaint(header + "make,maken,k; ch") == "2: a class can't have a ; in it"
  expect complaint(header + "make,maken") == "2: expected 3 cells, but found 2"
  expect complaint("word;form;class\nmake;maken; make;k") == "2: expected 3 cells, but found 4"
}

test "a form can't have two classes, even if no village has it" {
  expect complaint(header + "make,maken,k\nmake,maken,k\nmake,make; maken,?")
    == `4: the form "maken" of "make" is set aside here, but in class "k" on line 2`
  expect complaint(header + "do,dun,d\ndo,dun,D").starts_with("3: the form")
}

test "a ditto mark is refused in each column" {
  mark = each("\u{3003}", "“ ”", `""""`)
  for (row, column) in [("@,tun,t", "word"), ("do,@,", "form"), ("do,tun,@", "class")] {
    expect complaint(header + row.replace("@", mark))
      == "2: a cell has a ditto mark, so write the {column} out"
  }

  for rows in ["do,tun; „,t", "do,tun,\"", "do,tun,\"\ndo,doen,\"", "\",tun,t\n\",doen,d"] {
    expect complaint(header + rows).starts_with("2: ")
      and complaint(header + rows).contains("ditto")
  }
}

test "a guard against formulas is dropped, but an apostrophe that was recorded stays" {
  answers = "village,x_km,y_km,-s\nAue,1,1,-en; -e; -n; 't; '-r"
  expect classed(header + "'-s,'-en; '-e; -n,'-x\n-s,'t; '-r,'t", answers)
    == ["-en=-x -e=-x -n=-x 't='t '-r='t"]
}

test "a damaged table never causes a panic" (at: u8, byte: u8?) {
  var input = copy (header + "make,\"maken; make\",k\ndo,tun,'-\n").bytes
  index = Int(at) % input.size
  if byte is some(new) { input[index] = new } else { input.truncate(index) }
  _ = complaint(input.utf8_lossy())
}

test "forms are listed by word, then commonest first, then first recorded" {
  answers = "village,x_km,y_km,z,none,a\nA,1,1,q; p; q,,007\nB,2,2,r,,3-4\nC,3,3,o; r,,3-4"
  expect csv.rows(list(survey.read(answers).words), ',')[1..].map(row => row.join("|"))
    == ["z|r||2", "z|q||1", "z|p||1", "z|o||1", "a|'3-4||2", "a|'007||1"]
}

fn table_of(rows: [List<Text>]) -> Text {
  var table = csv.Writer.for_programs(',')
  for row in rows { table.write_row(row) }
  table.take_text()
}

// These mean something to a spreadsheet, to CSV or to the rules for spelling.
const awkward: List<Text> =
  "'''--=+@,;|\" \n?a1\u{301}\u{338}\u{200c}\u{200d}\u{fe00}\u{34f}".chars.map(char => "{char}")
    + ["007", "true", "NA"]

fn awkward_text(edit rng: random.Rng) -> Text {
  List.filled_by(rng.between(1, 4), _ => awkward[rng.below(awkward.size)]).join("")
}

test "a listed table gives back the classes it was listed with, however they're spelled" (
  seed: u64,
) {
  var rng = random.new(seed), tried = 0
  for _ in 0..100 {
    (name, cell) = (awkward_text(edit rng), awkward_text(edit rng))

    // A guard mustn't be confused with an apostrophe that tells two words or forms apart.
    answers = table_of([
      ["village", "x_km", "y_km", name, "'{name}"],
      ["Aue", "1", "1", "{cell}; '{cell}; ''{cell}; x", "{awkward_text(edit rng)}; x"],
    ])
    plain = survey.read(answers).words catch _ { continue }
    var words = copy plain
    for edit word in words {
      for form in 0..word.forms.size {
        class = class_in(tables.tidy(awkward_text(edit rng)), 1) catch _ { none }
        if class is some(given) { word.classes[form] = given }
      }
    }

    expect with_classes(plain, list(words)) == words
    expect with_classes(plain, list(plain)) == plain
    tried += 1
  }

  expect tried > 50
}
