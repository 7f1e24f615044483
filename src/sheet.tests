import ./fixtures { atlas_of, each_between, number, pixels_in }

fn blank_sheet(width: F64, height: F64, title: Str = "make") -> Text {
  atlas = atlas_of("village,x_km,y_km,make\nAue,0,0,maken", width, height)
  Sheet { title, subtitle: "", map: "", legend: [:heading(title)] }.render(atlas, Layout.of(atlas))
}

test "the land measures true by the scale bar, with north at the top" {
  width = each(0.03, 1.0, 20.0, 346.0, 9000.0)
  height = width * each(0.1, 1.0, 2.5)
  svg = blank_sheet(width, height)

  bar_pixels = number(each_between(svg, `id="scale-bar" width="`, `"`)[0])
  bar_km = number(each_between(svg, `text-anchor="middle">`, " km<")[0])
  expect 100.0 <= bar_pixels <= 260.0

  [southwest, _, northeast, _] =
    pixels_in(each_between(svg, `id="land" d="`, `"`)[0]) else panic("the land has four corners")
  expect ((northeast.0 - southwest.0) / bar_pixels * bar_km).is_near(width, width / 1000.0)
  expect ((southwest.1 - northeast.1) / bar_pixels * bar_km).is_near(height, height / 1000.0)
}

test "no title can add markup, or a character that XML forbids" (title: Text) {
  svg = blank_sheet(20.0, 20.0, "<a & \"b\"> \u{1} {title}")
  expect svg.count("<") == blank_sheet(20.0, 20.0).count("<")
  expect svg.count("&") == svg.count(";") - 3 * title.count(";")
  expect svg.bytes.all(byte => byte >= ' ' or byte is '\n' | '\r' | '\t')
}
