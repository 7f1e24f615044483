// Names the words' sheets.
import unicode

// This keeps a name well within what file systems allow.
const max_stem_bytes = 120

fn is_kept(char: Char) -> Bool {
  unicode.is_letter(char)
    or unicode.is_digit(char)
    or unicode.category(char).label.starts_with("M")  // A mark, such as a combining accent
}

fn stem(word: Str) -> Text {
  lowered = unicode.lower(word)
  parts =
    unicode.split_where(lowered, char => not is_kept(char)).filter(part => not part.is_empty())
  joined = (["word"] + parts).join("-")
  joined.first_bytes(max_stem_bytes)
}

// Returns a file name for each word. No two are the same, even on a disk that ignores case.
pub fn for_words(words: [Str]) -> List<Text> {
  var names = List<Text>(), taken = Set<Text>()
  for word in words {
    var name = "{stem(word)}.svg", copies = 1
    while taken.has(unicode.name_key(name)) {
      copies += 1
      name = "{stem(word)}-{copies}.svg"
    }

    taken.add(unicode.name_key(name))
    names.push(name)
  }

  names
}

test "a name is made of the word's letters and digits" {
  expect for_words(["I", "to make (inf.)", "../Äpfel", "पानी", "?"])
    == ["word-i.svg", "word-to-make-inf.svg", "word-äpfel.svg", "word-पानी.svg", "word.svg"]
  expect for_words(["é".repeat(500)])[0].size < 130
}

test "words that would share a name are numbered" {
  expect for_words(["sie", "Sie", "sie 2"])
    == ["word-sie.svg", "word-sie-2.svg", "word-sie-2-2.svg"]
  expect for_words(["\u{e9}", "e\u{301}"])[1] == "word-e\u{301}-2.svg"
}
