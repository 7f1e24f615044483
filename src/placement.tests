// summary_sheet.tests has more, which measure the marks as they're drawn.
import ./fixtures { atlas_of }

test "the letters of bundles that meet at a fork stand apart" {
  atlas = atlas_of("village,x_km,y_km,a,b\nA,1,0.5,p,p\nB,2,0.5,q,q\nC,1.5,1,r,r", 60.0, 3.0)
  pixels = place(atlas, Layout.of(atlas), [], bundles.find(atlas, none).found).letters
  expect pixels.size == 3
  for at, one in pixels {
    expect pixels[..at].all(other => (one.x - other.x).hypot(one.y - other.y) >= 18.0)
  }
}

test "an edge that's too short for its count goes without" {
  atlas = atlas_of("village,x_km,y_km,a,b\nA,1,0.1,p,p\nB,9,0.1,q,q", 20.0, 0.2)
  expect count_spots(Layout.of(atlas), atlas.edges[0]).is_empty()
}
