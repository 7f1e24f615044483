import random
import tasks
import ./fixtures { atlas_of, uneven_atlas }
import ./gaps { Fills }
import ./svg { Element, number }
import ./word_sheet

fn labels_for(rows: Str) -> Element {
  atlas = atlas_of("village,x_km,y_km,make\n{rows}")
  svg.parse(draw(atlas, Layout.of(atlas)).text())
}

fn heights(labels: Element) -> List<F64> { labels.children.map(label => label.offset().1) }

test "villages with room are all named" {
  expect labels_for("Aue,5,5,a\nB & C,15,5,b").texts() == ["Aue", "B &amp; C"]
}

test "a name moves out of the way of another, or of a border" {
  far = "\nC,1,19,a\nD,19,19,a\nE,1,1,a\nF,19,1,a"
  side_by_side = heights(labels_for("Aldenhoven,10,10,a\nBaesweiler,10.5,10,a{far}"))
  expect (side_by_side[0] - side_by_side[1]).abs() > font_size

  without_border = heights(labels_for("Aue,10,10,a\nBerg,10,9.35,a{far}"))
  with_border = heights(labels_for("Aue,10,10,a\nBerg,10,9.35,b{far}"))
  expect with_border[0] < without_border[0]
}

test "on a crowded map, a name is beside its own village, and covers no village" (seed: u64) {
  var rng = random.new(seed), table = "village,x_km,y_km,make"
  for at in 0..40 {
    table.add("\nVillage {at},{at % 8}.{rng.below(9)},{at / 8}.{rng.below(9)},a")
  }

  atlas = atlas_of(table, 30.0, 30.0)
  layout = Layout.of(atlas)
  group = svg.parse(draw(atlas, layout).text())
  scale = number(group.transform("scale"))
  expect scale < 1.0 and not group.children.is_empty()

  for label in group.children {
    (x, baseline) = label.offset()
    half_width = text_width(label.text, font_size) / 2.0
    for place in atlas.places {
      pixel = layout.pixel(place.spot)
      across = (pixel.x / scale - x).abs() - half_width
      down = (pixel.y / scale - baseline + 0.3 * font_size).abs() - 0.4 * font_size
      expect max(across, down) >= 5.0
      if place.name == label.text { expect max(across, down) <= 10.0 }
    }
  }
}

test "a border is noticed wherever a name could cover it" {
  name = "n".repeat(each(1, 8, 50))
  atlas = atlas_of("village,x_km,y_km,make\nA,1,1,a\n{name},10,10,{each("a", "a;b;c;d;e;f")}")
  marks = List.filled_by(2, village => mark_area(atlas, Layout.of(atlas), village))
  for (x, y) in choices(marks[1], name, sides + slants).flat_map(area => area.squares()) {
    middle = Pixel { x: (F64(x) + 0.5) * square_size, y: (F64(y) + 0.5) * square_size }
    expect middle.distance(marks[1].center) + square_size < name_reach(atlas, marks)
  }
}

test "naming 300 villages along one road needs little memory" {
  rows = List.filled_by(300, at => "V{at},{F64(at) / 15.0},10,{at % 2}").join("\n")
  limits = tasks.Limits { memory: 20_000_000 }
  expect tasks.isolated(limits: limits, () => heights(labels_for(rows)).size) == 300
}

test "a long name on the west coast isn't cut off" {
  name = "Sankt Margarethen an der Sierning im Walde"
  (x, _) = labels_for("{name},0,10,a").children[0].offset()
  expect x >= text_width(name, font_size) / 2.0
}

test "a name of any length is on the sheet and clear of the legend" (seed: u64) {
  var rng = random.new(seed)
  name = "n".repeat(rng.between(1, 60))
  atlas = atlas_of("village,x_km,y_km,make\n{name},{each(0, 1, 10, 19, 20)},{rng.below(21)},a")
  layout = Layout { ..Layout.of(atlas), detail: each(1.0, 0.6) }
  page = svg.parse(word_sheet.draw(atlas, layout, draw(atlas, layout), atlas.words[0], Fills()))
  (legend_x, _) = page.children[page.children.size - 1].offset()

  [label] = page.descendants().filter(each => each.text == name) else panic("there's room for it")
  (x, _) = label.offset()
  half_width = text_width(name, font_size) / 2.0
  expect x - half_width >= 0.0 and (x + half_width) * layout.detail <= legend_x
}

// The box of each name that's written, in the pixels of a roomy map.
fn written(atlas: Atlas, layout: Layout) -> Map<Text, Area> {
  Map.of(svg.parse(draw(atlas, layout).text()).children, label => {
    (x, baseline) = label.offset()
    center = Pixel { x, y: baseline - 0.3 * font_size }
    half_width = text_width(label.text, font_size) / 2.0
    (label.text, Area { center, half_width, half_height: 0.4 * font_size })
  })
}

// How much nearer a pixel is to this village than to any other.
fn lead(marks: [Area], village: Size, pixel: Pixel) -> F64 {
  var distances = marks.map(mark => mark.center.distance(pixel))
  own = distances.remove(village)
  (distances.min() else F64.infinity()) - own
}

test "a name's middle is nearer to its own village than to any other" (seed: u64) {
  atlas = uneven_atlas(seed)
  layout = Layout { ..Layout.of(atlas), detail: each(1.0, 0.3, 0.02) }
  marks = List.filled_by(atlas.places.size, village => mark_area(atlas, layout, village))
  names = written(atlas, layout)
  for village, place in atlas.places {
    if names.get(place.name) is some(name) { expect lead(marks, village, name.center) > 0.0 }
  }
}

fn gap_between(one: Area, other: Area) -> F64 {
  max(
    (one.center.x - other.center.x).abs() - one.half_width - other.half_width,
    (one.center.y - other.center.y).abs() - one.half_height - other.half_height,
  )
}

test "a name is left out only if it can stand at no side or corner of its village" (seed: u64) {
  atlas = uneven_atlas(seed)
  layout = Layout { ..Layout.of(atlas), detail: each(1.0, 0.3) }
  marks = List.filled_by(atlas.places.size, village => mark_area(atlas, layout, village))
  names = written(atlas, layout)
  for village, place in atlas.places {
    if names.has(place.name) { continue }
    var others = marks + names.values()
    mark = others.remove(village)
    (half_width, half_height) = (text_width(place.name, font_size) / 2.0, 0.4 * font_size)
    for direction in [0, 1, 2, 3, 5, 6, 7, 8] {
      center = Pixel {
        x: mark.center.x + F64(direction % 3 - 1) * (mark.half_width + 3.0 + half_width),
        y: mark.center.y + F64(direction / 3 - 1) * (mark.half_height + 3.0 + half_height),
      }

      spot = Area { center, half_width, half_height }
      expect lead(marks, village, center) < 0.02
        or others.any(other => gap_between(spot, other) < 3.02)
        or not spot.is_in_view(layout)
    }
  }
}
