import ./fixtures { atlas_of, uneven_atlas }
import ./gaps { Fills }
import ./model { Answer, Spot, Study, differ }
import ./svg { Element, Ruler, number, pixels_in, tolerance_km }
import ./tracing
import ./word_sheet

fn edges_on(page: Element) -> List<Element> {
  page.children.filter(child => child.get("class") == "edge")
}

fn counts_on(page: Element) -> List<Element> { page.find("pointer-events", "none").children }

fn letters_on(page: Element) -> List<Element> {
  page.children.filter(child => child.get("transform").contains("scale"))
}

test "a higher count always has a thicker stroke" {
  highest = each(2, 6, 7, 1000)
  for count in 1..highest {
    expect stroke_width(count, highest) < stroke_width(count + 1, highest)
  }
}

test "a survey without borders still has a summary" {
  atlas = atlas_of("village,x_km,y_km,make\nAue,5,5,maken")
  page = svg.parse(draw(atlas, Layout.of(atlas), "", bundles.find(atlas, none)))
  expect page.texts().has("No word divides any neighbors") and edges_on(page).is_empty()
}

// The model below works from the spec's words alone. Six villages stand in a grid of three by two,
// so each one's land is a square, and its neighbors are the ones beside, above and below it.
type Answers = [Answer; 6]

// Two neighbors, and the middle of the edge between them in kilometers.
const grid_edges = [
  (0, 1, 10, 5),
  (1, 2, 20, 5),
  (3, 4, 10, 15),
  (4, 5, 20, 15),
  (0, 3, 5, 10),
  (1, 4, 15, 10),
  (2, 5, 25, 10),
]

fn grid_atlas(words: [Answers]) -> Atlas {
  var table = "village,x_km,y_km"
  for at in 0..words.size { table.add(",w{at}") }
  for at in 0..6 {
    table.add("\nV{at},{5 + at % 3 * 10},{5 + at / 3 * 10}")
    for word in words { table.add(",{word[at].cell}") }
  }

  atlas_of(table, 30.0, 20.0)
}

// The middle of each step of the paths in `group`, in kilometers, measured against the land.
fn middles_in(group: Element, page: Element) -> List<(Int, Int)> {
  corners = pixels_in(page.find("id", "land").get("d"))
  (left, bottom) = corners[0]
  pixels_per_km = (corners[1].0 - left) / 30.0

  var middles = List<(Int, Int)>()
  for path in group.children.filter(child => child.name == "path") {
    pixels = pixels_in(path.get("d"))
    for at in 1..pixels.size {
      x = ((pixels[at - 1].0 + pixels[at].0) / 2.0 - left) / pixels_per_km
      y = (bottom - (pixels[at - 1].1 + pixels[at].1) / 2.0) / pixels_per_km
      middles.push((x.round().to_int_clamped(), y.round().to_int_clamped()))
    }
  }

  middles.sorted()
}

test "every sheet draws just the borders that a simple model finds" (
  first: Answers,
  rest: List<Answers>,
) {
  words = [first] + rest
  atlas = grid_atlas(words)
  layout = Layout.of(atlas)
  for at, word in words {
    page = svg.parse(word_sheet.draw(atlas, layout, "", atlas.words[at], Fills()))
    expected = grid_edges.filter(((one, other, _, _)) => differ(word[one], word[other]))
    expect middles_in(page.find("id", "borders"), page)
      == expected.map(((_, _, x, y)) => (x, y)).sorted()
  }

  summary = svg.parse(draw(atlas, layout, "", bundles.find(atlas, none)))
  strokes = edges_on(summary)
  var drawn = List<(Int, F64)>()
  for (one, other, x, y) in grid_edges {
    count = words.count(word => differ(word[one], word[other]))
    if count == 0 { continue }
    found = strokes.first_where(
      each => (each.title() else "").starts_with("V{one} | V{other}: {count} (")
    ) else panic("an edge is missing, or has the wrong count")
    expect middles_in(found, summary) == [(x, y)]
    drawn.push((count, found.children[1].number("stroke-width")))
  }

  expect strokes.size == drawn.size
  expect drawn.all(one => drawn.all(other => (one.0 < other.0) == (one.1 < other.1)))
  written = counts_on(summary).flat_map(count => count.texts())
  expect written == drawn.map(each => each.0).filter(count => count > 1).sorted().map(n => "{n}")
}

// The tests below read the summary of a study with water in it, and compare it with the model.
fn page_of(study: Study, threshold: Int? = none) -> Element {
  atlas = study.atlas()
  svg.parse(draw(atlas, Layout.of(atlas), "", bundles.find(atlas, threshold)))
}

fn check_edges(study: Study) {
  page = page_of(study)
  ruler = Ruler.of(page, study.country)
  groups = edges_on(page)
  divided = study.country.meetings().filter(meeting => study.count(meeting) > 0)
  expect groups.size == divided.size

  var widths = Map<Int, F64>()
  for meeting in divided {
    count = study.count(meeting)
    title = "V{meeting.first} | V{meeting.second}: {count} ({study.names_at(meeting)})"
    group = groups.first_where(each => each.title() == title) else panic("an edge is missing")
    [_, path] = group.children else panic("an edge has one path")
    expect model.are_same(ruler.strokes(path), meeting.strokes, tolerance_km)
    expect path.get("stroke").starts_with("#") and path.number("stroke-width") > 0.0
    expect widths.get_or_insert(count, path.number("stroke-width")) == path.number("stroke-width")
  }

  expect widths.all((count, width) => widths.all((other, its) => (count < other) == (width < its)))

  // The legend has a stroke of the same width for each count on the map.
  samples = page.legend().filter_map(((text, sample)) => {
    (try text.to_int(), sample.children[0].number("stroke-width"))
  })

  expect Map.of_pairs(samples) == widths
}

test "each edge is drawn whole, and names just the words that divide there" (seed: u64) {
  check_edges(Study.random(seed, each(1, 7)))
}

test "the edges follow the classes, and the subtitle counts the words that have them" (seed: u64) {
  study = Study.classed(seed, each(1, 5))
  check_edges(study)

  count = study.keys.count((word, _) => study.is_by_class(word))
  subtitle = page_of(study).find("y", "82").text
  expect (subtitle.cut(',').1 else "")
    == if count == 0 { "" } else { " {count.with_noun("word", "words")} compared by class" }
}

test "an edge goes on beyond a lake" {
  check_edges(Study { country: model.lake_country(), words: [[:a, :b, :b], [:a, :both, :c]] })
}

test "each count of two or more is written on its own edge, if there's room" (seed: u64) {
  study = Study.random(seed, 4)
  page = page_of(study)
  ruler = Ruler.of(page, study.country)
  paints = paints_on(page)
  var counts = counts_on(page)
  for meeting in study.country.meetings() {
    found = counts.find_where(written => {
      meeting.strokes.any(
        stroke => tracing.distance(stroke, ruler.position(written)) <= tolerance_km
      )
    })

    count = study.count(meeting)
    middles = meeting.strokes
      .filter(stroke => stroke.length() * ruler.pixels_per_km >= 23.0)
      .map(stroke => stroke.at(0.5))
    if found is some(at) {
      expect count >= 2 and counts.remove(at).children[1].text == "{count}"
    } else {
      expect count < 2 or middles.all(middle => {
        pixel = Spot {
          x: ruler.left + middle.x * ruler.pixels_per_km,
          y: middle.y * ruler.pixels_per_km - ruler.bottom,
        }

        paints.any(paint => paint.covers(pixel, 8.0, 8.0))
      })
    }
  }

  expect counts.is_empty()
}

test "the bundles are highlighted, and each letter stands by its own bundle" (seed: u64) {
  study = Study.random(seed, 4)
  found = bundles.find(study.atlas(), 1).found
  page = page_of(study, 1)
  ruler = Ruler.of(page, study.country)
  highlights = page.children.filter(child => child.get("class") == "bundle")
  letters = letters_on(page)
  expect highlights.size == found.size and letters.size == min(found.size, 12)
  for rank, bundle in found {
    steps = model.steps_through(bundle.line.points)
    expect model.are_same(ruler.strokes(highlights[rank]), steps, tolerance_km)

    letter = letters.get(rank) else continue
    spot = ruler.position(letter)
    expect letter.children[1].text == bundles.letter(rank)
    is_on_line = steps.any(step => {
      step.from.distance(spot) + spot.distance(step.to) <= step.length() + 2.0 * tolerance_km
    })

    // It steps aside only from a line whose segments are all too short to leave it room.
    expect is_on_line
      or (steps.all(step => step.length() * ruler.pixels_per_km < 100.0)
        and steps.any(step => tracing.distance(step, spot) * ruler.pixels_per_km < 21.1))

    expect page.legend().any(((text, sample)) => {
      text == bundle.description() and sample.children[1].text == bundles.letter(rank)
    })
  }

  expect page.legend().filter(entry => entry.0.ends_with(" more")).map(entry => entry.0)
    == if found.size > 12 { ["{found.size - 12} more"] } else { List<Text>() }
}

test "each village has a dot at its own spot" (seed: u64) {
  study = Study.random(seed, 1)
  page = page_of(study)
  ruler = Ruler.of(page, study.country)
  dots = page.children.filter(child => child.name == "circle")
  expect dots.size == study.country.villages.size
  for at, dot in dots {
    spot = ruler.spot((dot.number("cx"), dot.number("cy")))
    expect dot.title() == "V{at}" and spot.distance(study.country.villages[at]) <= tolerance_km
  }
}

test "strokes still differ on the most crowded map, with a thousand words" {
  widths = List.filled_by(1000, at => {
    svg.parse(stroke("", at + 1, 1000, 0.02).text()).number("stroke-width")
  })

  expect widths[0] > 0.0
    and widths.is_sorted()
    and Set.of(widths.map(each => each.bits())).size == 1000
}

test "a highlight never hides an edge, and an edge never hides a count" {
  page = page_of(Study { country: model.lake_country(), words: [[:a, :b, :b], [:a, :b, :c]] })
  highlights = page.layers(child => child.get("class") == "bundle")
  edges = page.layers(child => child.get("class") == "edge")
  counts = page.layers(child => child.get("pointer-events") == "none")
  expect (highlights + edges + counts).size == 5 and (highlights + edges + counts).is_sorted()
}

test "a legend of many counts runs from the highest to the lowest" {
  counts = List.filled_by(25, at => 2 * at + 1)
  layout = Layout.of(atlas_of("village,x_km,y_km,make\nAue,5,5,maken"))
  shown = count_legend(counts, layout)
    .filter_map(row => if row is :entry(_, text) { text.to_int() } else { none })
  expect shown.size == 10 and shown[0] == 49 and shown[9] == 1
}

// The tests below measure the marks on a crowded summary, in pixels.
const in_pixels = Ruler { left: 0.0, bottom: 0.0, pixels_per_km: 1.0 }

// The counts have one digit, two or three.
fn crowded_page(seed: u64) -> Element {
  atlas = uneven_atlas(seed, [4, 20, 160][seed % 3])
  layout = Layout { ..Layout.of(atlas), detail: each(1.0, 0.4, 0.02) }
  svg.parse(draw(atlas, layout, "", bundles.find(atlas, none)))
}

fn scale_of(group: Element) -> F64 { number(group.transform("scale")) }

// A square with round corners, or a circle if `half_side` is 0.
data Paint { center: Spot, half_side: F64 = 0.0, radius: F64 }

// What each count, dot and letter paints over, in that order.
fn paints_on(page: Element) -> List<Paint> {
  discs = counts_on(page).map(count => {
    radius = (count.children[0].number("r") + 0.5) * scale_of(count)
    Paint { center: in_pixels.position(count), radius }
  })

  dots = page.children.filter(child => child.name == "circle").map(dot => {
    Paint { center: in_pixels.spot((dot.number("cx"), dot.number("cy"))), radius: dot.number("r") }
  })

  discs + dots + letters_on(page).map(letter => {
    (box, scale) = (letter.children[0], scale_of(letter))
    Paint {
      center: in_pixels.position(letter),
      half_side: (box.number("width") / 2.0 - box.number("rx")) * scale,
      radius: (box.number("rx") + 0.5) * scale,
    }
  })
}

fn Paint.covers(self, center: Spot, half_width: F64, half_height: F64) -> Bool {
  across = max((@center.x - center.x).abs() - @half_side - half_width, 0.0)
  down = max((@center.y - center.y).abs() - @half_side - half_height, 0.0)
  across.hypot(down) < @radius
}

test "no letter, dot or other count covers a count's digits" (seed: u64) {
  page = crowded_page(seed)
  paints = paints_on(page)
  for at, count in counts_on(page) {
    size = 10.0 * scale_of(count)
    half_width = sheet.text_width(count.children[1].text, size) / 2.0
    for other, paint in paints {
      expect other == at or not paint.covers(paints[at].center, half_width, size / 2.0)
    }
  }
}

fn distance_to(path: Element, spot: Spot) -> F64 {
  in_pixels.strokes(path).map(step => tracing.distance(step, spot)).min() else panic("it's a line")
}

test "a count is on its own edge, unless that's short or has another mark at its middle" (
  seed: u64,
) {
  page = crowded_page(seed)
  paints = paints_on(page)
  detail = page.children.first_where(child => child.name == "circle")?.get("r") else ""
  room = 12.0 * number(detail) / 2.4
  var counts = counts_on(page)
  for edge in edges_on(page) {
    text = edge.children[0].text.words().get(3) else ""  // As in "V0 | V1: 2 (w0; w1)"
    path = edge.children[1]
    if counts.first() is some(count)
        and count.children[1].text == text
        and distance_to(path, in_pixels.position(count)) < 0.02 {
      counts.remove(0)
      continue
    }

    [step] = in_pixels.strokes(path) else panic("no water breaks it")
    expect text == "1"
      or step.length() < 2.0 * room
      or paints.any(paint => paint.covers(step.at(0.5), room, room))
  }

  expect counts.is_empty()
}

test "each letter is on its bundle's line, or beside it and nearest to it if it can be" (
  seed: u64,
) {
  page = crowded_page(seed)
  lines = page.children.filter(child => child.get("class") == "bundle")
  letters = letters_on(page)
  expect letters.size == min(lines.size, 12)
  for rank, letter in letters {
    distances = lines.map(line => distance_to(line, in_pixels.position(letter)))
    expect letter.children[1].text == bundles.letter(rank) and distances[rank] < 24.0

    // It's nearer to another only if an earlier letter is in the way, on its own line.
    expect distances.all(distance => distances[rank] < distance + 0.05)
      or letters[..rank].any(other => distance_to(lines[rank], in_pixels.position(other)) < 27.0)
  }
}

test "the letter of a tiny bundle between two short edges hides neither's count" {
  page = page_of(Study.random(6420957355297930728, 4))
  expect letters_on(page).size == 11 and counts_on(page).size == 10
}

test "a count moves along its edge, away from two close villages' dots" {
  atlas = atlas_of("village,x_km,y_km,a,b\nA,9.99,10,p,p\nB,10.01,10,q,q")
  layout = Layout { ..Layout.of(atlas), detail: 1.0 }
  [count] = counts_on(svg.parse(draw(atlas, layout, "", bundles.find(atlas, 3))))
    else panic("there's one count")
  expect count.transform("translate") == "530,684"
}

test "the letters of short bundles side by side don't cover each other" {
  rows = List.filled_by(5, at => "V,1,{300 + 2 * at},{at},{at}").join("\n")
  atlas = atlas_of("village,x_km,y_km,a,b\n{rows}", 4.0, 600.0)
  page = svg.parse(draw(atlas, Layout.of(atlas), "", bundles.find(atlas, none)))
  letters = paints_on(page).last_items(letters_on(page).size)
  expect letters.size == 4
  for at, one in letters {
    expect not letters[..at].any(other => other.covers(one.center, one.half_side, one.half_side))
  }
}
