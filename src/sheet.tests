import random
import ./bundles
import ./fixtures { atlas_of }
import ./gaps { Fills }
import ./geojson
import ./globe { longitude, measured_scale, outline_of, wide_shore }
import ./labels
import ./model { Spot, Study }
import ./outline
import ./projection { Position, Projection, Units }
import ./summary_sheet
import ./survey
import ./svg { Ruler, number, pixels_in }
import ./tracing { Tracing }
import ./word_sheet

fn blank_sheet(width: F64, height: F64, title: Str = "make") -> Text {
  atlas = atlas_of("village,x_km,y_km,make\nAue,0,0,maken", width, height)
  Sheet { title, subtitle: "", map: "", legend: [:heading(title)] }.render(atlas, Layout.of(atlas))
}

test "the land measures true by the scale bar, with north at the top" {
  width = each(0.03, 1.0, 20.0, 346.0, 9000.0)
  height = width * each(0.1, 1.0, 2.5)
  page = svg.parse(blank_sheet(width, height))

  bar_pixels = page.find("id", "scale-bar").number("width")
  bar_km = number(page.find("text-anchor", "middle").text.strip_suffix(" km") else "")
  expect 100.0 <= bar_pixels <= 260.0

  [southwest, _, northeast, _] =
    pixels_in(page.find("id", "land").get("d")) else panic("the land has four corners")
  expect ((northeast.0 - southwest.0) / bar_pixels * bar_km).is_near(width, width / 1000.0)
  expect ((southwest.1 - northeast.1) / bar_pixels * bar_km).is_near(height, height / 1000.0)
}

test "no title can add markup, or a character that XML forbids" (title: Text) {
  text = blank_sheet(20.0, 20.0, "<a & \"b\"> \u{1} {title}")
  expect text.count("<") == blank_sheet(20.0, 20.0).count("<")
  expect text.count("&") == text.count(";") - 3 * title.count(";")
  expect text.bytes.all(byte => byte >= ' ' or byte is '\n' | '\r' | '\t')
}

test "the scale bar's labels stand at its ends, and it's shaded to halfway" {
  page = svg.parse(blank_sheet(each(0.03, 20.0, 9000.0), 20.0))
  [group] = page.children.filter(
    child => child.layers(each => each.get("id") == "scale-bar") == [0]
  ) else panic("there's one scale bar")
  [bar, half, start, end] = group.children else panic("it has four parts")
  expect not group.get("transform").contains("scale")
  expect half.number("width").is_near(bar.number("width") / 2.0, 0.01)
  expect start.text == "0" and start.get("x") == "" and end.get("x") == bar.get("width")
}

// The room that a text takes on the sheet.
data Writing { text: Text, left: F64, right: F64, top: F64, bottom: F64 }

// What an element inherits. The sheet has to be a roomy one, where nothing is scaled.
data Pen { x: F64 = 0.0, y: F64 = 0.0, size: F64 = 16.0, is_centered: Bool = false }

fn writings(element: svg.Element, inherited: Pen) -> List<Writing> {
  var pen = inherited
  if element.get("transform").contains("translate") {
    (x, y) = element.transform("translate").cut(',')
    pen.x += number(x)
    pen.y += number(y else "0")
  }

  if element.attributes.has("font-size") { pen.size = element.number("font-size") }
  if element.get("text-anchor") == "middle" { pen.is_centered = true }
  if element.name != "text" {
    return element.children.flat_map(child => writings(child, pen))
  }

  width = text_width(element.text, pen.size)
  x = pen.x + number(element.attributes.get("x") else "0")
  y = pen.y + number(element.attributes.get("y") else "0")
  left = if pen.is_centered { x - width / 2.0 } else { x }
  [
    Writing {
      text: element.text,
      left,
      right: left + width,
      top: y - pen.size,
      bottom: y + 0.3 * pen.size,
    },
  ]
}

test "just a sheet in degrees says where its scale is true, by the bar and clear of other text" {
  units = each(Units.all)
  (east, north) = each((0.01, 0.01), (0.1, 9.0), (9.0, 0.1))
  ring = "[[0,0],[{east},0],[{east},{north}],[0,{north}]]"
  land = outline.read(geojson.polygon([ring]), units)

  // One village is in the corner above the bar, and many forms make the legend reach below it.
  forms = List.filled_by(each(1, 50), at => "f{at}").join(";")
  header = "village,{units.east_column},{units.north_column},make"
  atlas = Atlas.of(survey.read("{header}\nAue,0,0,a\nBerg,{east},{north},{forms}"), land)
  layout = Layout.of(atlas)
  names = labels.draw(atlas, layout)
  page = svg.parse(
    each(
      word_sheet.draw(atlas, layout, names, atlas.words[0], Fills()),
      summary_sheet.draw(atlas, layout, names, bundles.find(atlas, 1)),
    )
  )

  texts = writings(page, Pen {})
  notes = texts.filter(each => each.text == "Scale is true at the center of the map")
  expect notes.size == Int(units == :degrees)
  note = notes.first() else return
  zero = texts.first_where(each => each.text == "0") else panic("the bar has no label")
  expect note.left == zero.left and 0.0 < note.top - zero.bottom < 10.0
  expect note.right < layout.legend_x() and note.bottom < page.number("height")
  expect texts.filter(other => {
    other.left < note.right
      and note.left < other.right
      and other.top < note.bottom
      and note.top < other.bottom
  }) == notes
}

test "the land and every village are in view, and the map is painted over the land" (seed: u64) {
  atlas = Study.random(seed, 1).atlas()
  layout = Layout.of(atlas)
  page = svg.parse(
    Sheet { title: "", subtitle: "", map: "<g id='map'/>", legend: [] }.render(atlas, layout)
  )
  expect page.get("viewBox") == "0 0 {page.get("width")} {page.get("height")}"

  sea = page.children[page.layers(child => child.name == "rect")[1]]
  (left, top) = (sea.number("x"), sea.number("y"))
  (right, bottom) = (left + sea.number("width"), top + sea.number("height"))
  expect right <= page.number("width") and bottom <= page.number("height")
  for spot in atlas.land.rings[0] + atlas.places.map(place => place.spot) {
    Pixel { x, y } = layout.pixel(spot)
    expect left < x < right and top < y < bottom
  }

  map = page.layers(child => child.get("id") == "map")[0]
  expect page.layers(child => child.name is "use" | "rect").all(layer => layer < map)
}

test "marks shrink on a crowded map, but never to nothing" {
  (km, detail) = each((2.0, 1.0), (0.5, 0.352), (0.001, 0.02))
  atlas = atlas_of("village,x_km,y_km,make\nA,10,10,a\nB,{10.0 + km},10,b")
  expect Layout.of(atlas).detail == detail
}

test "each sheet of an untidy outline paints its land, and draws the border on just that" (
  seed: u64,
) {
  var rng = random.new(seed)
  traced = Tracing.random(edit rng, 10.0)
  atlas = Atlas.of(survey.read("village,x_km,y_km,make\nA,-37,0,a\nB,43,0,b"), traced.outline())
  layout = Layout.of(atlas)
  page = svg.parse(
    each(
      word_sheet.draw(atlas, layout, "", atlas.words[0], Fills()),
      summary_sheet.draw(atlas, layout, "", bundles.find(atlas, none)),
    )
  )

  // One path serves for the coastline, the land, and the clip around the tints.
  expect page.descendants().filter(each => each.name == "use").map(each => each.get("href"))
    == ["#land", "#land", "#land", "#land"]
  ruler = Ruler {
    left: layout.origin.x,
    bottom: layout.origin.y,
    pixels_per_km: layout.scale * units_per_km,
  }

  shores = ruler.strokes(page.find("id", "land"))
  borders = page.children
    .filter(child => child.get("id") == "borders" or child.get("class") == "edge")
    .flat_map(group => group.children.flat_map(path => ruler.strokes(path)))
  for _ in 0..50 {
    anywhere = tracing.random_spot(edit rng, 10.0)
    halfway = Spot { ..anywhere, x: 3.0 }
    for spot in [anywhere, halfway] {
      if traced.is_clear(spot, 0.02) { expect svg.covers(shores, spot) == traced.is_land(spot) }
    }

    if not traced.is_clear(halfway, 0.02) { continue }
    expect borders.any(part => tracing.distance(part, halfway) < 0.01) == traced.is_land(halfway)
  }
}

// Searches the globe for the place that's drawn at a pixel.
fn place_at(projection: Projection, layout: Layout, target: Pixel, start: Position) -> Position {
  var best = start, step = 16.0
  while step > 0.001 {
    tried = [(0.0, 0.0), (step, 0.0), (-step, 0.0), (0.0, step), (0.0, -step)][..].map(
      ((x, y)) => Position { east: best.east + x, north: best.north + y }
    )
    next = tried.min_by(position => {
      layout.pixel(projection.place(position) else return F64.infinity()).distance(target)
    }) else panic("there are five")

    if next == best { step /= 2.0 }
    best = next
  }

  best
}

// Reads "12°S" or "40°E".
fn degrees_in(text: Str, positive: Str, negative: Str) -> F64 {
  (digits, some(side)) = text.cut_text("°") else panic("it isn't in degrees")
  expect side == positive or side == negative
  F64(digits.parse_digits(10) else panic("it isn't whole"))
    * if side == negative { -1.0 } else { 1.0 }
}

test "the scale is true where the note says, which is the center unless that's 1% off" (seed: u64) {
  var rng = random.new(seed)
  shore = wide_shore(edit rng)
  land = outline_of(shore)

  // A village that's far out at sea moves the center of the sheet.
  village = Position { ..shore[0], north: if rng.below(4) == 0 { 0.0 } else { shore[0].north } }
  row = "Aue,{longitude(village)},{village.north},a"
  atlas = Atlas.of(survey.read("village,longitude,latitude,make\n{row}"), land)
  layout = Layout.of(atlas)
  page = svg.parse(Sheet { title: "", subtitle: "", map: "", legend: [] }.render(atlas, layout))
  [place] = page.descendants().filter_map(each => each.text.strip_prefix("Scale is true at "))
    else panic("there's one note")

  sea = page.children[page.layers(child => child.name == "rect")[1]]
  center = Pixel {
    x: sea.number("x") + sea.number("width") / 2.0,
    y: sea.number("y") + sea.number("height") / 2.0,
  }

  scale = measured_scale(land.projection, place_at(land.projection, layout, center, shore[0]))
  if place == "the center of the map" {
    expect 0.9999 < scale < 1.0101
  } else {
    (north, some(east)) = place.cut(' ') else panic("it has two parts")
    named = Position { east: degrees_in(east, "E", "W"), north: degrees_in(north, "N", "S") }
    expect scale > 1.0099 and measured_scale(land.projection, named).is_near(1.0, 0.0001)
  }
}
