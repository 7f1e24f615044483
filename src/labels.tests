import ./fixtures { atlas_of, each_between, pixels_in }

fn labels_for(rows: Str) -> Text {
  atlas = atlas_of("village,x_km,y_km,make\n{rows}")
  draw(atlas, Layout.of(atlas)).into_text()
}

fn heights(labels: Str) -> List<F64> {
  each_between(labels, "translate(", ")").map(pair => pixels_in(pair)[0].1)
}

test "villages with room are all named" {
  expect each_between(labels_for("Aue,5,5,a\nB & C,15,5,b"), ")'>", "<") == ["Aue", "B &amp; C"]
}

test "a name moves out of the way of another, or of a border" {
  far = "\nC,1,19,a\nD,19,19,a\nE,1,1,a\nF,19,1,a"
  side_by_side = heights(labels_for("Aldenhoven,10,10,a\nBaesweiler,10.5,10,a{far}"))
  expect (side_by_side[0] - side_by_side[1]).abs() > font_size

  without_border = heights(labels_for("Aue,10,10,a\nBerg,10,9.35,a{far}"))
  with_border = heights(labels_for("Aue,10,10,a\nBerg,10,9.35,b{far}"))
  expect with_border[0] < without_border[0]
}
