import ./fixtures { atlas_of, each_between, number, pixels_in }
import ./word_sheet

test "a higher count always has a thicker stroke" {
  highest = each(2, 6, 7, 1000)
  for count in 1..highest {
    expect stroke_width(count, highest) < stroke_width(count + 1, highest)
  }
}

test "a survey without borders still has a summary" {
  atlas = atlas_of("village,x_km,y_km,make\nAue,5,5,maken")
  svg = draw(atlas, Layout.of(atlas), "", bundles.find(atlas, none))
  expect svg.contains("No word divides any neighbors") and not svg.contains(`class="edge"`)
}

test "the letters of bundles that meet at a fork stand apart" {
  atlas = atlas_of("village,x_km,y_km,a,b\nA,1,0.5,p,p\nB,2,0.5,q,q\nC,1.5,1,r,r", 60.0, 3.0)
  pixels = tag_pixels(Layout.of(atlas), bundles.find(atlas, none).found)
  expect pixels.size == 3
  for at, one in pixels {
    expect pixels[..at].all(other => (one.x - other.x).hypot(one.y - other.y) >= 18.0)
  }
}

// The model below works from the spec's words alone. Six villages stand in a grid of three by two,
// so each one's land is a square, and its neighbors are the ones beside, above and below it.
table Answer | cell: Str | forms: Str {
  blank      | ""        | ""
  dash       | "-"       | ""
  a          | "a"       | "a"
  b          | "b"       | "b"
  both       | "a;b"     | "ab"
  swapped    | "b;a"     | "ab"
  overlap    | "b;c"     | "bc"
}

type Answers = [Answer; 6]

// Two neighbors, and the middle of the edge between them in kilometers.
const grid_edges = [
  (0, 1, 10, 5),
  (1, 2, 20, 5),
  (3, 4, 10, 15),
  (4, 5, 20, 15),
  (0, 3, 5, 10),
  (1, 4, 15, 10),
  (2, 5, 25, 10),
]

fn differ(one: Answer, other: Answer) -> Bool {
  one.forms != "" and other.forms != "" and one.forms != other.forms
}

fn grid_atlas(words: [Answers]) -> Atlas {
  var table = "village,x_km,y_km"
  for at in 0..words.size { table.add(",w{at}") }
  for at in 0..6 {
    table.add("\nV{at},{5 + at % 3 * 10},{5 + at / 3 * 10}")
    for word in words { table.add(",{word[at].cell}") }
  }

  atlas_of(table, 30.0, 20.0)
}

// The middle of each step of the paths in `markup`, in kilometers, measured against the land.
fn middles_in(markup: Str, svg: Str) -> List<(Int, Int)> {
  corners = pixels_in(each_between(svg, `id="land" d="`, `"`)[0])
  (left, bottom) = corners[0]
  pixels_per_km = (corners[1].0 - left) / 30.0

  var middles = List<(Int, Int)>()
  for path in each_between(markup, ` d="`, `"`) {
    pixels = pixels_in(path)
    for at in 1..pixels.size {
      x = ((pixels[at - 1].0 + pixels[at].0) / 2.0 - left) / pixels_per_km
      y = (bottom - (pixels[at - 1].1 + pixels[at].1) / 2.0) / pixels_per_km
      middles.push((x.round().to_int_clamped(), y.round().to_int_clamped()))
    }
  }

  middles.sorted()
}

test "every sheet draws just the borders that a simple model finds" (
  first: Answers,
  rest: List<Answers>,
) {
  words = [first] + rest
  atlas = grid_atlas(words)
  layout = Layout.of(atlas)
  for at, word in words {
    svg = word_sheet.draw(atlas, layout, "", atlas.words[at])
    expected = grid_edges.filter(((one, other, _, _)) => differ(word[one], word[other]))
    expect middles_in(each_between(svg, `<g id="borders">`, "</g>")[0], svg)
      == expected.map(((_, _, x, y)) => (x, y)).sorted()
  }

  summary = draw(atlas, layout, "", bundles.find(atlas, none))
  strokes = each_between(summary, `<g class="edge">`, "</g>")
  var drawn = List<(Int, F64)>()
  for (one, other, x, y) in grid_edges {
    count = words.count(word => differ(word[one], word[other]))
    if count == 0 { continue }
    found = strokes.first_where(each => each.starts_with("<title>V{one} | V{other}: {count} ("))
      else panic("an edge is missing, or has the wrong count")
    expect middles_in(found, summary) == [(x, y)]
    drawn.push((count, number(each_between(found, `stroke-width="`, `"`)[0])))
  }

  expect strokes.size == drawn.size
  expect drawn.all(one => drawn.all(other => (one.0 < other.0) == (one.1 < other.1)))
  badges = each_between(summary, `<text y="3.5">`, "<")
  expect badges == drawn.map(each => each.0).filter(count => count > 1).sorted().map(n => "{n}")
}
