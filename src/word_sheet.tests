import ./fixtures { atlas_of }
import ./model { Answer, Study }
import ./svg { Element, Ruler, number, tolerance_km }

// The sheet of the first word, with no gap filled.
fn plain_page(atlas: Atlas) -> Element {
  svg.parse(draw(atlas, Layout.of(atlas), "", atlas.words[0], Fills()))
}

// Draws a word for villages that stand in a row from west to east.
fn sheet_for(cells: [Str]) -> Element {
  var table = "village,x_km,y_km,make\n"
  for at, cell in cells { table.add("V{at},{at + 1},10,{cell}\n") }
  plain_page(atlas_of(table))
}

fn symbols_at(page: Element, title: Str) -> List<Text> {
  mark = page.children.first_where(child => child.title() == title) else panic("it has no mark")
  symbols_in(mark).map(symbol => symbol.get("class"))
}

fn border_kinds(page: Element) -> List<Text> {
  page.find("id", "borders").children.map(path => path.get("class"))
}

fn mark_scales(page: Element) -> List<F64> {
  page.children
    .filter(child => child.title() is not none)
    .map(mark => number(mark.transform("scale")))
}

test "a village with two forms shows both, in its symbols and its stripes" {
  page = sheet_for(["maken", "machen; maken", "machen", "machen", ""])
  expect symbols_at(page, "V0: maken") == ["form-1"]
  expect symbols_at(page, "V1: maken; machen") == ["form-0", "form-1"]
  expect symbols_at(page, "V2: machen") == ["form-0"]
  expect symbols_at(page, "V4: no record") == ["missing"]

  expect page.find("clip-path", "url(#on-land)").children[1].get("fill") == "url(#stripes-0-1)"
  expect page.find("id", "stripes-0-1").children.map(band => band.get("fill"))
    == [tints.color(0), tints.color(1)]
  expect page.legend().map(entry => entry.0)[..4]
    == ["machen (3)", "maken (2)", "both machen and maken (1)", "no record (1)"]
}

test "borders are solid or dashed, and none is drawn at or across a missing record" {
  expect border_kinds(sheet_for(["a", "b", "a;b"])) == ["full", "partial"]
  expect border_kinds(sheet_for(["a", "", "b"])).is_empty()
  expect border_kinds(sheet_for(["", ""])).is_empty()
}

test "close villages don't cover each other's symbols" {
  atlas = atlas_of("village,x_km,y_km,make\nA,10,10,a;b\nB,10.3,10,a;c\nC,1,1,a\nD,19,19,a")
  layout = Layout.of(atlas)
  scales = mark_scales(plain_page(atlas))
  expect (scales[0] + scales[1]) * symbols.pitch <= 3000.0 * layout.scale + 0.2
  expect scales[2..] == [1.0, 1.0]
}

// The tests below read the sheet of a study's first word, and compare it with the model.
fn page_of(study: Study) -> Element { plain_page(study.atlas()) }

fn sample_for(page: Element, text: Str) -> Element {
  (page.legend().first_where(entry => entry.0 == text) else panic("the legend lacks it")).1
}

fn is_solid(path: Element) -> Bool { path.get("stroke-dasharray") == "none" }

fn check_borders(study: Study) {
  page = page_of(study)
  ruler = Ruler.of(page, study.country)
  paths = page.find("id", "borders").children
  meetings = study.country.meetings()
  for is_partial in [false, true] {
    expected = meetings.filter(meeting => {
      (one, other) = (study.compared(0, meeting.first), study.compared(0, meeting.second))
      study.divides(0, meeting) and one.any(letter => other.has(letter)) == is_partial
    })

    drawn = paths.filter(path => is_solid(path) != is_partial)
    expect model.are_same(
      drawn.flat_map(path => ruler.strokes(path)),
      expected.flat_map(meeting => meeting.strokes),
      tolerance_km,
    )
  }

  for path in paths {
    expect path.get("stroke") == ink and path.number("stroke-width") > 0.0
    expect path.get("fill") == "none"
    expect is_solid(path) or path.get("stroke-dasharray").words().all(size => number(size) > 0.0)
  }

  (singular, plural) = if study.is_by_class(0) { ("class", "classes") } else { ("form", "forms") }
  expect is_solid(sample_for(page, "no {singular} in common").children[0])
  expect not is_solid(sample_for(page, "some {plural} in common").children[0])
}

test "a border runs just where the model's does, and is dashed just if a form is shared" (
  seed: u64,
) {
  check_borders(Study.random(seed, 1))
}

test "a border between classes is the model's too, and is dashed just if one is shared" (
  seed: u64,
) {
  check_borders(Study.classed(seed, 1))
}

test "a border goes on beyond a lake" {
  word: List<Answer> = [:a, each(:b, :both), each(Answer.all)]
  check_borders(Study { country: model.lake_country(), words: [word] })
}

// How one form is shown, wherever that is.
data Look { symbol: Text, tint: Text }

fn symbols_in(group: Element) -> List<Element> {
  group.children.filter(child => child.name is "path" | "text")
}

fn shape(symbol: Element) -> Text { "{symbol.get("d")} {symbol.get("fill")} {symbol.text}" }

// The color of a shape, or the colors of its stripes.
fn tints_of(page: Element, painted: Element) -> List<Text> {
  fill = painted.get("fill")
  id = fill.strip_prefix("url(#") else return [fill]
  pattern = page.find("id", id.trim_suffix(")"))
  width = pattern.number("width") / F64(pattern.children.size)
  for at, band in pattern.children {
    expect band.number("x").is_near(F64(at) * width, 1e-6)
    expect band.number("width").is_near(width, 1e-6) and band.get("height") == pattern.get("height")
  }

  pattern.children.map(band => band.get("fill"))
}

// What the legend tells a reader to look for, for each form of an answer or for a missing record.
fn looks_of(page: Element, answers: [Answer], answer: Answer) -> List<Look> {
  texts: List<Text> = if answer.forms == "" {
    ["no record ({answers.count(each => each.forms == "")})"]
  } else {
    answer.forms.bytes.map(form => "{Char(form)} ({answers.count(each => each.forms.has(form))})")
  }

  texts.map(text => {
    sample = sample_for(page, text)
    [symbol] = symbols_in(sample) else panic("a form has one symbol")
    Look { symbol: shape(symbol), tint: sample.children[0].get("fill") }
  })
}

fn check_symbols(group: Element, looks: [Look]) {
  shown = symbols_in(group)
  expect shown.map(symbol => shape(symbol)).sorted() == looks.map(look => look.symbol).sorted()
  if shown.size < 2 { return }

  // They stand side by side around the spot, so that none hides another.
  offsets = shown.map(symbol => number(symbol.transform("translate")))
  expect offsets.sum() == 0.0
  for at in 1..offsets.size { expect offsets[at] - offsets[at - 1] >= 12.0 }
}

test "each village shows the legend's symbols for its own forms, at its own spot" (seed: u64) {
  study = Study.random(seed, 1)
  page = page_of(study)
  ruler = Ruler.of(page, study.country)
  marks = page.children.filter(child => child.title() is not none)
  expect marks.size == study.country.villages.size
  for at, mark in marks {
    answer = study.words[0][at]
    expect ruler.position(mark).distance(study.country.villages[at]) <= tolerance_km
    expect number(mark.transform("scale")) >= 0.35
    check_symbols(mark, looks_of(page, study.words[0], answer))

    said = (mark.title() else "").trim_prefix("V{at}: ")
    expect said.split_text("; ").list().sorted().join("")
      == if answer.forms == "" { "no record" } else { answer.forms }
  }
}

test "each piece of land has the legend's tints for the nearest village's forms" (seed: u64) {
  study = Study.random(seed, 1)
  page = page_of(study)
  ruler = Ruler.of(page, study.country)
  expect page.find("id", "on-land").children.map(shape => shape.get("href")) == ["#land"]
  shores = ruler.strokes(page.find("id", "land"))
  patches = page.find("clip-path", "url(#on-land)").children
  outlines = patches.map(patch => ruler.strokes(patch))
  expect patches.size == study.country.villages.size
  for at, patch in patches {
    looks = looks_of(page, study.words[0], study.words[0][at])
    expect tints_of(page, patch).sorted() == looks.map(look => look.tint).sorted()
  }

  for spot in study.country.clear_spots() {
    expect svg.covers(shores, spot) == study.country.is_land(spot)
    if not study.country.is_land(spot) { continue }
    for at, outline in outlines {
      expect svg.covers(outline, spot) == (at == study.country.nearest(spot))
    }
  }
}

test "the legend tells the forms apart, and lists just those that were recorded" (seed: u64) {
  study = Study.random(seed, 1)
  answers = study.words[0]
  page = page_of(study)
  looks = Set.of(answers.flat_map(answer => looks_of(page, answers, answer)))
  expect Set.of(looks.map(look => look.symbol)).size == looks.size
  expect Set.of(looks.map(look => look.tint)).size == looks.size

  pairs = Set.of(answers.map(answer => copy answer.forms).filter(forms => forms.size == 2))
  expect page.legend().size == looks.size + pairs.size + Border.all.size
  for answer in answers.filter(each => each.forms.size == 2) {
    (one, other) = (answer.forms[..1], answer.forms[1..])
    count = answers.count(each => each.forms == answer.forms)
    (_, sample) = page.legend().first_where(entry => {
      entry.0 == "both {one} and {other} ({count})" or entry.0 == "both {other} and {one} ({count})"
    }) else panic("the legend lacks a pair")

    both = looks_of(page, answers, answer)
    check_symbols(sample, both)
    expect tints_of(page, sample.children[0]).sorted() == both.map(look => look.tint).sorted()
  }

  forms =
    Set.of(answers.flat_map(answer => copy answer.forms.bytes)).size.with_noun("form", "forms")
  recorded = answers.count(answer => answer.forms != "")
  expect page.children.any(child => {
    child.text
      == "{forms}, recorded in {recorded} of {answers.size.with_noun("village", "villages")}"
  })
}

test "the commonest form gets the first symbol and tint, wherever it's first recorded" {
  answers: List<Answer> = [:a, :overlap, :c]
  page = page_of(Study { country: model.lake_country(), words: [answers] })
  expect looks_of(page, answers, :c)[0].tint == tints.color(0)
  expect symbols_in(sample_for(page, "c (2)"))[0].get("class") == "form-0"
}

test "borders are painted over the tints, and symbols over both" {
  page = page_of(Study { country: model.lake_country(), words: [[:a, :b, :both]] })
  patches = page.layers(child => child.get("clip-path") != "")
  lines = page.layers(child => child.get("id") == "borders")
  marks = page.layers(child => child.title() is not none)
  expect (patches + lines + marks).is_sorted()
}

test "symbols don't vanish where two villages nearly coincide" {
  atlas = atlas_of("village,x_km,y_km,make\nA,10,10,a;b\nB,10.001,10,a\nC,1,1,a\nD,19,19,a")
  expect mark_scales(plain_page(atlas))[..2] == [0.35, 0.35]
}

// The legend's sample for a form or a class, given the letters that each village has.
fn sample_of(page: Element, villages: [List<u8>], letter: u8) -> Element {
  sample_for(page, "{Char(letter)} ({villages.count(each => each.has(letter))})")
}

test "land has the legend's tints for its village's classes, or none" (seed: u64) {
  study = Study.classed(seed, 1)
  page = page_of(study)
  classes = List.filled_by(study.country.villages.size, village => study.compared(0, village))
  colors = Map.of(classes.flat_map(each => each), class => {
    (class, sample_of(page, classes, class).children[0].get("fill"))
  })

  expect Set.of(colors.values()).size == colors.size
    and colors.all((_, tint) => tint.starts_with("#"))
  patches = page.find("clip-path", "url(#on-land)").children
  for at, own in classes {
    expected: List<Text> = if own.is_empty() { ["none"] } else { own.map(class => colors[class]) }
    expect tints_of(page, patches[at]).sorted() == expected.sorted()
  }
}

test "classes change no village's marks, and the legend has the symbol of each form" (seed: u64) {
  study = Study.classed(seed, 1)
  page = page_of(study)
  marks = page.children.filter(child => child.title() is not none)
  expect marks == page_of(Study.random(seed, 1)).children.filter(child => child.title() is not none)

  forms = study.words[0].map(answer => copy answer.forms.bytes)
  for at, own in forms {
    for form in own {
      [symbol] = symbols_in(sample_of(page, forms, form)) else panic("a form has one symbol")
      expect symbols_in(marks[at]).any(each => shape(each) == shape(symbol))
    }
  }
}

// The legend's texts, with a space before each that's indented.
fn legend_outline(page: Element) -> List<Text> {
  page.legend().map(((text, sample)) => {
    if sample.transform("translate").starts_with("18,") { text } else { " {text}" }
  })
}

test "the legend has each class over its forms, commonest first, and counts a village once" {
  country = model.Country.of([], List.filled_by(6, x => (x, 1)))
  words: List<List<Answer>> = [[:both, :swapped, :c, :c, :three, :blank]]
  (key, expected) = each(
    (
      "XXY-",
      "X (3)| a (3)| b (2)|Y (3)| c (3)|both X and Y (1)|no record (1)|Set aside (1)| d (1)",
    ),
    ("XYYX", "Y (5)| c (3)| b (2)|X (3)| a (3)| d (1)|both Y and X (3)|no record (1)"),
    ("--XX", "X (3)| c (3)| d (1)|no record (1)|Set aside (3)| a (3)| b (2)"),
    ("----", "no record (1)|Set aside (5)| a (3)| c (3)| b (2)| d (1)"),
  )
  page = page_of(Study { country, words, keys: Map.of_pairs([(0, copy key)]) })
  expect legend_outline(page).join("|") == "{expected}|no class in common|some classes in common"
}

fn filled_page(atlas: Atlas) -> Element {
  word = atlas.words[0]
  svg.parse(draw(atlas, Layout.of(atlas), "", word, gaps.fill(word, atlas.neighbors_by_village())))
}

fn mark_of(page: Element, village: Size) -> Element {
  [mark] = page.children.filter(child => {
    child.title() is some(title) and title.starts_with("V{village}: ")
  }) else panic("a village has one mark")

  mark
}

test "a filled village has its guess's tints and keeps its cross, and no other changes" (
  seed: u64,
) {
  study = Study.patchy(seed, is_classed: each(false, true))
  (plain, page) = (page_of(study), filled_page(study.atlas()))
  plain_patches = plain.find("clip-path", "url(#on-land)").children
  patches = page.find("clip-path", "url(#on-land)").children
  recorded = List.filled_by(patches.size, village => study.compared(0, village))
  for at, guess in study.guesses(0) {
    (before, mark) = (mark_of(plain, at), mark_of(page, at))
    if guess.is_empty() {
      expect mark == before and patches[at] == plain_patches[at]
      continue
    }

    colors = guess.map(letter => sample_of(page, recorded, letter).children[0].get("fill"))
    expect tints_of(page, patches[at]).sorted() == colors.sorted()
    expect mark.attributes == before.attributes and symbols_in(mark) == symbols_in(before)

    names = page.legend().map(entry => copy entry.0.cut(' ').0)
    in_order = names.filter(name => name.size == 1 and guess.has(name[0]))
    expect mark.title() == "V{at}: no record, filled with {in_order.join("; ")}"
  }
}

test "filling changes no border, and no text but the legend's for no record" (seed: u64) {
  study = Study.patchy(seed, is_classed: each(false, true))
  (plain, page) = (page_of(study), filled_page(study.atlas()))
  expect page.find("id", "borders") == plain.find("id", "borders")

  missing = study.words[0].count(answer => answer.forms == "")
  filled = study.guesses(0).count(guess => not guess.is_empty())
  if filled == 0 {
    expect page == plain
  } else {
    expect page.texts() == plain.texts().map(text => {
      text.replace("no record ({missing})", "no record ({missing}, {filled} filled)")
    })
  }
}

test "a filled village's cross is painted over a close neighbor's symbols" {
  page = filled_page(atlas_of("""
    village,x_km,y_km,make
    Altau,5,5,machen; maken
    Birkau,10,5,
    Dornau,10.001,5,maken; machen
    Erlau,15,5,maken
    """))
  expect page.children.filter_map(child => child.title()) == [
    "Altau: machen; maken",
    "Dornau: machen; maken",
    "Erlau: maken",
    "Birkau: no record, filled with maken; machen",
  ]
}
