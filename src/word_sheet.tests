import ./fixtures { atlas_of, each_between, number }

// Draws a word for villages that stand in a row from west to east.
fn sheet_for(cells: [Str]) -> Text {
  var table = "village,x_km,y_km,make\n"
  for at, cell in cells { table.add("V{at},{at + 1},10,{cell}\n") }
  atlas = atlas_of(table)
  draw(atlas, Layout.of(atlas), "", atlas.words[0])
}

fn symbols_at(svg: Str, title: Str) -> List<Text> {
  each_between(each_between(svg, "<title>{title}</title>", "</g>")[0], "class='", "'")
}

fn border_kinds(svg: Str) -> List<Text> {
  each_between(each_between(svg, `<g id="borders">`, "</g>")[0], `class="`, `"`)
}

test "a village with two forms shows both, in its symbols and its stripes" {
  svg = sheet_for(["maken", "machen; maken", "machen", "machen", ""])
  expect symbols_at(svg, "V0: maken") == ["form-1"]
  expect symbols_at(svg, "V1: maken; machen") == ["form-0", "form-1"]
  expect symbols_at(svg, "V2: machen") == ["form-0"]
  expect symbols_at(svg, "V4: no record") == ["missing"]

  expect svg.contains("fill='url(#stripes-0-1)'")
  pattern = each_between(svg, `<pattern id="stripes-0-1"`, "</pattern>")[0]
  expect each_between(pattern, "fill='", "'") == [symbols.tint(0), symbols.tint(1)]
  expect each_between(svg, `font-size="14">`, "<")[..4]
    == ["machen (3)", "maken (2)", "both machen and maken (1)", "no record (1)"]
}

test "borders are solid or dashed, and none is drawn at or across a missing record" {
  expect border_kinds(sheet_for(["a", "b", "a;b"])) == ["full", "partial"]
  expect border_kinds(sheet_for(["a", "", "b"])).is_empty()
  expect border_kinds(sheet_for(["", ""])).is_empty()
}

test "no two forms look alike, however many there are" {
  looks = List.filled_by(40, rank => symbols.row([rank]).text().replace("form-{rank}", ""))
  expect Set.of(looks).size == 40
  expect Set.of(List.filled_by(40, rank => symbols.tint(rank))).size == 40
}

test "close villages don't cover each other's symbols" {
  atlas = atlas_of("village,x_km,y_km,make\nA,10,10,a;b\nB,10.3,10,a;c\nC,1,1,a\nD,19,19,a")
  layout = Layout.of(atlas)
  scales = each_between(draw(atlas, layout, "", atlas.words[0]), " scale(", ")").map(s => number(s))
  expect (scales[0] + scales[1]) * symbols.pitch <= 3000.0 * layout.scale + 0.2
  expect scales[2..] == [1.0, 1.0]
}
