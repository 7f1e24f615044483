import ./survey

const header = "word,form,class\n"
const two_words = "village,x_km,y_km,make,do\nAue,1,1,maken; make,tun\nBerg,2,2,machen; tun,doen"

// Each word's forms, with their classes.
fn classed(text: Str, answers: Str = two_words) -> List<Text> {
  words = survey.read(answers).words
  found = read(text, words)
  words.map(each => found.classify(each)).map(word => {
    word.classes.map((at, _) => "{word.forms[at]}={word.class_name(at) else "(aside)"}").join(" ")
  })
}

fn complaint(text: Str) -> Text {
  _ = classed(text) catch e { return "{e.line}: {e.message}" }
  "accepted"
}

test "a row may have several forms, and each word has its own classes" {
  expect classed(header + "make,maken; make; ?;,k\ndo,tun,t\nmake,machen,ch\nmake,tun,-")
    == ["maken=k make=k machen=ch tun=(aside)", "tun=t"]
}

test "any mark for no record sets a form aside" {
  mark = each("--", "?", "…", "n.a.", "NA", "#N/A", "'-")
  expect classed(header + "do,tun,{mark}\ndo,tun,-\ndo,doen,na") == ["", "tun=(aside) doen=na"]
}

test "an empty class says nothing, and nor does a form that no village has" {
  expect classed(header) == ["", ""]
  expect classed(header + "make,maken,\nmake,maken,k\nmake,maken, \ndo,tun,\ndo,dun,d")
    == ["maken=k", ""]
}

test "separators and spelling follow the survey's rules, and further columns are ignored" {
  text =
    "\u{feff}\nWord@ Form@CLASS@\r\n@@@\r\n do @\"tu\u{ad}n; doen\"@o\u{308}@\u{3003}\r\ndo@tun@ö @"
  expect classed(text.replace("@", each(",", ";", "\t", "|"))) == ["", "tun=ö doen=ö"]
  expect classed(header + "Do,tun,t\ndo,Tun,t") == ["", ""]
}

test "each word that the survey lacks is noted once" {
  found = read(header + "apple,appel,p\nI,ik,\napple,apfel,pf", survey.read(two_words).words)
  expect found.unknown_words.keys() == ["apple", "I"]
}

test "a mistake is reported with its line" {
  expect complaint("") == "1: the file is empty"
  for wrong in ["word,form", "word,class,form", "make,maken,k"] {
    expect complaint("\n{wrong}") == "2: the first columns must be word,form,class"
  }

  expect complaint(header + ",maken,k") == "2: the row has no word"
  for cells in [",k", ",", "?; -,k"] {
    expect complaint(header + "make,{cells}") == "2: the row has no form"
  }

  expect complaint(header + "make,maken,k; ch") == "2: a class can't have a ; in it"
  expect complaint(header + "make,maken") == "2: expected 3 cells, but found 2"
  expect complaint("word;form;class\nmake;maken; make;k") == "2: expected 3 cells, but found 4"
}

test "a form can't have two classes, even if no village has it" {
  expect complaint(header + "make,maken,k\nmake,maken,k\nmake,make; maken,?")
    == `4: the form "maken" of "make" is set aside here, but in class "k" on line 2`
  expect complaint(header + "do,dun,d\ndo,dun,D").starts_with("3: the form")
}

test "a ditto mark is refused in each column" {
  mark = each("\u{3003}", "“ ”", `""""`)
  for (row, column) in [("@,tun,t", "word"), ("do,@,", "form"), ("do,tun,@", "class")] {
    expect complaint(header + row.replace("@", mark))
      == "2: a cell has a ditto mark, so write the {column} out"
  }

  for rows in ["do,tun; „,t", "do,tun,\"", "do,tun,\"\ndo,doen,\"", "\",tun,t\n\",doen,d"] {
    expect complaint(header + rows).starts_with("2: ")
      and complaint(header + rows).contains("ditto")
  }
}

test "a guard against formulas is dropped, but an apostrophe that was recorded stays" {
  answers = "village,x_km,y_km,-s\nAue,1,1,-en; -e; -n; 't; '-r"
  expect classed(header + "'-s,'-en; '-e; -n,'-x\n-s,'t; '-r,'t", answers)
    == ["-en=-x -e=-x -n=-x 't='t '-r='t"]
}

test "a damaged table never causes a panic" (at: u8, byte: u8?) {
  var input = copy (header + "make,\"maken; make\",k\ndo,tun,'-\n").bytes
  index = Int(at) % input.size
  if byte is some(new) { input[index] = new } else { input.truncate(index) }
  _ = complaint(input.utf8_lossy())
}
