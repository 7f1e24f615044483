import random
import ./bundles
import ./fixtures { atlas_of, each_between, number, pixels_in }
import ./model { Spot, Study }
import ./summary_sheet
import ./survey
import ./svg { Ruler }
import ./tracing { Tracing }
import ./word_sheet

fn blank_sheet(width: F64, height: F64, title: Str = "make") -> Text {
  atlas = atlas_of("village,x_km,y_km,make\nAue,0,0,maken", width, height)
  Sheet { title, subtitle: "", map: "", legend: [:heading(title)] }.render(atlas, Layout.of(atlas))
}

test "the land measures true by the scale bar, with north at the top" {
  width = each(0.03, 1.0, 20.0, 346.0, 9000.0)
  height = width * each(0.1, 1.0, 2.5)
  text = blank_sheet(width, height)

  bar_pixels = number(each_between(text, `id="scale-bar" width="`, `"`)[0])
  bar_km = number(each_between(text, `text-anchor="middle">`, " km<")[0])
  expect 100.0 <= bar_pixels <= 260.0

  [southwest, _, northeast, _] =
    pixels_in(each_between(text, `id="land" d="`, `"`)[0]) else panic("the land has four corners")
  expect ((northeast.0 - southwest.0) / bar_pixels * bar_km).is_near(width, width / 1000.0)
  expect ((southwest.1 - northeast.1) / bar_pixels * bar_km).is_near(height, height / 1000.0)
}

test "no title can add markup, or a character that XML forbids" (title: Text) {
  text = blank_sheet(20.0, 20.0, "<a & \"b\"> \u{1} {title}")
  expect text.count("<") == blank_sheet(20.0, 20.0).count("<")
  expect text.count("&") == text.count(";") - 3 * title.count(";")
  expect text.bytes.all(byte => byte >= ' ' or byte is '\n' | '\r' | '\t')
}

test "the scale bar's labels stand at its ends, and it's shaded to halfway" {
  page = svg.parse(blank_sheet(each(0.03, 20.0, 9000.0), 20.0))
  [group] = page.children.filter(
    child => child.layers(each => each.get("id") == "scale-bar") == [0]
  ) else panic("there's one scale bar")
  [bar, half, start, end] = group.children else panic("it has four parts")
  expect not group.get("transform").contains("scale")
  expect half.number("width").is_near(bar.number("width") / 2.0, 0.01)
  expect start.text == "0" and start.get("x") == "" and end.get("x") == bar.get("width")
}

test "the land and every village are in view, and the map is painted over the land" (seed: u64) {
  atlas = Study.random(seed, 1).atlas()
  layout = Layout.of(atlas)
  page = svg.parse(
    Sheet { title: "", subtitle: "", map: "<g id='map'/>", legend: [] }.render(atlas, layout)
  )
  expect page.get("viewBox") == "0 0 {page.get("width")} {page.get("height")}"

  sea = page.children[page.layers(child => child.name == "rect")[1]]
  (left, top) = (sea.number("x"), sea.number("y"))
  (right, bottom) = (left + sea.number("width"), top + sea.number("height"))
  expect right <= page.number("width") and bottom <= page.number("height")
  for spot in atlas.land.rings[0] + atlas.places.map(place => place.spot) {
    Pixel { x, y } = layout.pixel(spot)
    expect left < x < right and top < y < bottom
  }

  map = page.layers(child => child.get("id") == "map")[0]
  expect page.layers(child => child.name is "use" | "rect").all(layer => layer < map)
}

test "marks shrink on a crowded map, but never to nothing" {
  (km, detail) = each((2.0, 1.0), (0.5, 0.352), (0.001, 0.02))
  atlas = atlas_of("village,x_km,y_km,make\nA,10,10,a\nB,{10.0 + km},10,b")
  expect Layout.of(atlas).detail == detail
}

test "each sheet of an untidy outline paints its land, and draws the border on just that" (
  seed: u64,
) {
  var rng = random.new(seed)
  traced = Tracing.random(edit rng, 10.0)
  atlas = Atlas.of(survey.read("village,x_km,y_km,make\nA,-37,0,a\nB,43,0,b"), traced.outline())
  layout = Layout.of(atlas)
  page = svg.parse(
    each(
      word_sheet.draw(atlas, layout, "", atlas.words[0]),
      summary_sheet.draw(atlas, layout, "", bundles.find(atlas, none)),
    )
  )

  // One path serves for the coastline, the land, and the clip around the tints.
  expect page.descendants().filter(each => each.name == "use").map(each => each.get("href"))
    == ["#land", "#land", "#land", "#land"]
  ruler = Ruler {
    left: layout.origin.x,
    bottom: layout.origin.y,
    pixels_per_km: layout.scale * units_per_km,
  }

  shores = ruler.strokes(page.find("id", "land"))
  borders = page.children
    .filter(child => child.get("id") == "borders" or child.get("class") == "edge")
    .flat_map(group => group.children.flat_map(path => ruler.strokes(path)))
  for _ in 0..50 {
    anywhere = tracing.random_spot(edit rng, 10.0)
    halfway = Spot { ..anywhere, x: 3.0 }
    for spot in [anywhere, halfway] {
      if traced.is_clear(spot, 0.02) { expect svg.covers(shores, spot) == traced.is_land(spot) }
    }

    if not traced.is_clear(halfway, 0.02) { continue }
    expect borders.any(part => tracing.distance(part, halfway) < 0.01) == traced.is_land(halfway)
  }
}
