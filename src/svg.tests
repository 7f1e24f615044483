// Reads a sheet back as a student would: by its scale bar and its legend.
import ./model { Country, Spot, Stroke }

pub fn number(text: Str) -> F64 { text.to_float() else panic("it isn't a number") }

// Reads the points of an SVG path that has one line.
pub fn pixels_in(path: Str) -> List<(F64, F64)> {
  path.trim_chars(ascii_set("MZ")).split(' ').map(pair => {
    (x, some(y)) = pair.cut(',') else panic("it isn't a pair")
    (number(x), number(y))
  })
}

// `text` is what comes before the first child.
pub data Element { name: Text, attributes: Map<Text, Text>, text: Text, children: List<Element> }

fn opened(tag: Str, text: Str) -> Element {
  (name, after_name) = tag.cut(' ')
  var attributes = Map<Text, Text>(), rest = after_name else ""
  while rest.cut('=') is (key, some(quoted)) {
    (value, after) = quoted[1..].cut_text(quoted[..1])
    attributes[key.trim()] = value
    rest = after else panic("a quote isn't closed")
  }

  Element { name, attributes, text, children: [] }
}

// This knows only as much XML as the sheets use. test/run.sh gives them to a real parser.
pub fn parse(svg: Str) -> Element {
  var open: List<Element> = [opened("document", "")]
  for piece in svg.split('<').list()[1..] {
    (tag, text) = piece.cut('>')
    if not tag.starts_with("/") { open.push(opened(tag, text else "")) }
    if tag.starts_with("/") or tag.ends_with("/") {
      closed = open.pop() else panic("it was opened")
      open[open.size - 1].children.push(closed)
    }
  }

  open[0].children[0]
}

pub fn Element.get(self, attribute: Str) -> Text { @attributes.get(attribute) else "" }

pub fn Element.number(self, attribute: Str) -> F64 { number(@get(attribute)) }

// All the elements inside this one, in the order that they're painted.
pub fn Element.descendants(self) -> List<Element> {
  @children.flat_map(child => [child] + child.descendants())
}

// The one element inside this one that has this attribute.
pub fn Element.find(self, attribute: Str, value: Str) -> Element {
  [only] =
    @descendants().filter(each => each.get(attribute) == value) else panic("there isn't just one")
  only
}

// The positions of the children that match. A later one is painted over an earlier one.
pub fn Element.layers(self, matches: fn(Element) -> Bool) -> List<Int> {
  List.filled_by(@children.size, at => at).filter(at => matches(@children[at]))
}

// What a browser shows when it's pointed at.
pub fn Element.title(self) -> Text? {
  (try @children.first_where(each => each.name == "title")).text
}

// All that's written inside this element, in the order that it's painted.
pub fn Element.texts(self) -> List<Text> {
  @descendants().filter(each => each.name == "text").map(each => each.text)
}

// The titles of all the elements inside this one.
pub fn Element.tooltips(self) -> List<Text> { @descendants().filter_map(each => each.title()) }

// The argument of one step of its transform, such as "translate".
pub fn Element.transform(self, step: Str) -> Text {
  (@get("transform").cut_text("{step}(").1 else panic("there's no such step")).cut(')').0
}

// Where its transform moves it to, in pixels.
pub fn Element.offset(self) -> (F64, F64) { pixels_in(@transform("translate"))[0] }

// Each of the legend's samples, by the text beside it.
pub fn Element.legend(self) -> List<(Text, Element)> {
  rows = @children[@children.size - 1].children
  var entries = List<(Text, Element)>()
  for at, row in rows {
    if row.name == "g" { entries.push((rows[at + 1].text, row)) }
  }

  entries
}

// `left` and `bottom` are where the origin falls on the sheet.
pub data Ruler { left: F64, bottom: F64, pixels_per_km: F64 }

// The sheet's numbers have two decimals, which on the model's land comes to less than 20 m.
pub const tolerance_km = 0.02

// Measures from the country's westmost and southmost shores.
pub fn Ruler.of(sheet: Element, country: Country) -> Ruler {
  label = sheet.descendants().first_where(each => each.text.ends_with(" km"))
    else panic("the scale bar has no label")
  width = sheet.find("id", "scale-bar").number("width")
  pixels_per_km = width / number(label.text.trim_suffix(" km"))

  corners =
    sheet.find("id", "land").get("d").split('M').list()[1..].flat_map(ring => pixels_in(ring))
  (some(west), some(south)) = (corners.map(each => each.0).min(), corners.map(each => each.1).max())
    else panic("the sheet has no land")
  Spot { x, y } = country.southwest()
  Ruler { left: west - x * pixels_per_km, bottom: south + y * pixels_per_km, pixels_per_km }
}

pub fn Ruler.spot(self, pixel: (F64, F64)) -> Spot {
  Spot { x: (pixel.0 - @left) / @pixels_per_km, y: (@bottom - pixel.1) / @pixels_per_km }
}

// Where a transform has moved an element to.
pub fn Ruler.position(self, element: Element) -> Spot { @spot(element.offset()) }

// Each straight step of a path.
pub fn Ruler.strokes(self, path: Element) -> List<Stroke> {
  var strokes = List<Stroke>()
  for line in path.get("d").split('M').list()[1..] {
    var spots = pixels_in(line).map(pixel => @spot(pixel))
    if line.ends_with("Z") { spots.push(spots[0]) }
    for at in 1..spots.size { strokes.push(Stroke { from: spots[at - 1], to: spots[at] }) }
  }

  strokes
}

// Whether a closed path's paint covers the spot, by SVG's nonzero rule.
pub fn covers(strokes: [Stroke], spot: Spot) -> Bool {
  winding = strokes.sum(stroke => {
    Stroke { from, to } = stroke
    if (from.y > spot.y) == (to.y > spot.y) { return 0 }
    x = from.x + (to.x - from.x) * (spot.y - from.y) / (to.y - from.y)
    if x < spot.x { 0 } else if to.y > from.y { 1 } else { -1 }
  })

  winding != 0
}
