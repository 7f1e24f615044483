// These tests limit the memory that all of the steps take, from the inputs to the sheets.
import tasks
import ./atlas { Atlas }
import ./bundles
import ./gaps { Fills }
import ./geojson { box, multi_polygon, polygon }
import ./labels
import ./outline
import ./sheet { Layout }
import ./summary_sheet
import ./survey
import ./word_sheet

type Spread = even | road | diagonal | ring | cluster

// Where one of 400 villages stands, in kilometers.
fn Spread.position(self, at: Int) -> (F64, F64) {
  (along, column, row) = (F64(at) / 20.0, F64(at % 20), F64(at / 20))
  angle = (F64(at) * 0.9).to_radians()
  match self {
    :even => (column, row)
    :road => (10.0, along)
    :diagonal => (along, along)
    :ring => (10.0 + angle.cos(), 10.0 + angle.sin())
    :cluster => (column / 50.0, row / 50.0)
  }
}

// Makes all of the output, and fails the test if that takes more than 20 MB.
fn check_memory(land: Str, rows: [Text]) {
  tasks.isolated(limits: tasks.Limits { memory: 20_000_000 }, () => {
    answers = survey.read("village,x_km,y_km,make\n{rows.join("\n")}")
    atlas = Atlas.of(answers, outline.read(land, :kilometers))
    layout = Layout.of(atlas)
    names = labels.draw(atlas, layout)
    expect summary_sheet.draw(atlas, layout, names, bundles.find(atlas, 1)).contains("V0 | V1: 1")
    expect word_sheet.draw(atlas, layout, names, atlas.words[0], Fills()).contains("V1: f1")
    expect atlas.edge_table().contains("make")
  })
}

test "a small survey needs little memory, however its villages are spread" {
  spread = each(Spread.all)
  check_memory(
    polygon([box(0, 0, 20, 20)]),
    List.filled_by(400, at => {
      (x, y) = spread.position(at)
      "V{at},{x},{y},f{at}"
    }),
  )
}

test "an outline needs little memory, however often water breaks an edge" {
  strips = List.filled_by(2000, at => "[[1,{at}],[9,{at}],[9,{at}.5],[1,{at}.5]]")
  islands = multi_polygon(strips.map(strip => [strip]))
  land = each(islands, polygon([box(0, -1, 10, 2000)] + strips))
  check_memory(land, ["V0,2,0,f0", "V1,8,0,f1"])
}
