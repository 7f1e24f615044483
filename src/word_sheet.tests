import ./fixtures { atlas_of, each_between, number }
import ./model { Answer, Study }
import ./svg { Element, Ruler, tolerance_km }

// Draws a word for villages that stand in a row from west to east.
fn sheet_for(cells: [Str]) -> Text {
  var table = "village,x_km,y_km,make\n"
  for at, cell in cells { table.add("V{at},{at + 1},10,{cell}\n") }
  atlas = atlas_of(table)
  draw(atlas, Layout.of(atlas), "", atlas.words[0])
}

fn symbols_at(text: Str, title: Str) -> List<Text> {
  each_between(each_between(text, "<title>{title}</title>", "</g>")[0], "class='", "'")
}

fn border_kinds(text: Str) -> List<Text> {
  each_between(each_between(text, `<g id="borders">`, "</g>")[0], `class="`, `"`)
}

test "a village with two forms shows both, in its symbols and its stripes" {
  text = sheet_for(["maken", "machen; maken", "machen", "machen", ""])
  expect symbols_at(text, "V0: maken") == ["form-1"]
  expect symbols_at(text, "V1: maken; machen") == ["form-0", "form-1"]
  expect symbols_at(text, "V2: machen") == ["form-0"]
  expect symbols_at(text, "V4: no record") == ["missing"]

  expect text.contains("fill='url(#stripes-0-1)'")
  pattern = each_between(text, `<pattern id="stripes-0-1"`, "</pattern>")[0]
  expect each_between(pattern, "fill='", "'") == [symbols.tint(0), symbols.tint(1)]
  expect each_between(text, `font-size="14">`, "<")[..4]
    == ["machen (3)", "maken (2)", "both machen and maken (1)", "no record (1)"]
}

test "borders are solid or dashed, and none is drawn at or across a missing record" {
  expect border_kinds(sheet_for(["a", "b", "a;b"])) == ["full", "partial"]
  expect border_kinds(sheet_for(["a", "", "b"])).is_empty()
  expect border_kinds(sheet_for(["", ""])).is_empty()
}

test "no two forms look alike, however many there are" {
  looks = List.filled_by(40, rank => symbols.row([rank]).text().replace("form-{rank}", ""))
  expect Set.of(looks).size == 40
  expect Set.of(List.filled_by(40, rank => symbols.tint(rank))).size == 40
}

test "close villages don't cover each other's symbols" {
  atlas = atlas_of("village,x_km,y_km,make\nA,10,10,a;b\nB,10.3,10,a;c\nC,1,1,a\nD,19,19,a")
  layout = Layout.of(atlas)
  scales = each_between(draw(atlas, layout, "", atlas.words[0]), " scale(", ")").map(s => number(s))
  expect (scales[0] + scales[1]) * symbols.pitch <= 3000.0 * layout.scale + 0.2
  expect scales[2..] == [1.0, 1.0]
}

// The tests below read the sheet of a study's first word, and compare it with the model.
fn page_of(study: Study) -> Element {
  atlas = study.atlas()
  svg.parse(draw(atlas, Layout.of(atlas), "", atlas.words[0]))
}

fn sample_for(page: Element, text: Str) -> Element {
  (page.legend().first_where(entry => entry.0 == text) else panic("the legend lacks it")).1
}

fn is_solid(path: Element) -> Bool { path.get("stroke-dasharray") == "none" }

fn check_borders(study: Study) {
  page = page_of(study)
  ruler = Ruler.of(page)
  paths = page.find("id", "borders").children
  answers = study.words[0]
  meetings = study.country.meetings()
  for has_common_form in [false, true] {
    expected = meetings.filter(meeting => {
      (one, other) = (answers[meeting.first], answers[meeting.second])
      model.differ(one, other)
        and one.forms.bytes.any(form => other.forms.has(form)) == has_common_form
    })

    drawn = paths.filter(path => is_solid(path) != has_common_form)
    expect model.are_same(
      drawn.flat_map(path => ruler.strokes(path)),
      expected.flat_map(meeting => meeting.strokes),
      tolerance_km,
    )
  }

  for path in paths {
    expect path.get("stroke") == ink and path.number("stroke-width") > 0.0
    expect path.get("fill") == "none"
    expect is_solid(path) or path.get("stroke-dasharray").words().all(size => number(size) > 0.0)
  }

  expect is_solid(sample_for(page, "no form in common").children[0])
  expect not is_solid(sample_for(page, "some forms in common").children[0])
}

test "a border runs just where the model's does, and is dashed just if a form is shared" (
  seed: u64,
) {
  check_borders(Study.random(seed, 1))
}

test "a border goes on beyond a lake" {
  word: List<Answer> = [:a, each(:b, :both), each(Answer.all)]
  check_borders(Study { country: model.lake_country(), words: [word] })
}
