// Runs with --fill-gaps.
import csv
import server/scenarios { run_command, write_file }
import ../geojson { box, polygon }
import ./harness {
  by_class, command, listed_rows, listing, printed, saved, saved_page, square, wedge, with_inputs,
}

const one_gap = """
  village,x_km,y_km,make
  Altau,5,5,maken
  Birkau,15,5,
  Dornau,25,5,maken
  Erlau,35,5,machen
  """
const make_classes = "word,form,class\nmake,maken; make,k\nmake,machen,ch\nmake,tun,-\n"
const no_bundles = "No edge divides 2 or more words."

test "a gap is filled only with --fill-gaps, and a list ignores that" with scenarios {
  with_inputs(wedge, one_gap, () => {
    expect run_command("{command} --bundle 1 --fill-gaps") == printed([
      "Mapped 1 word in 4 villages.",
      "Filled 1 of 1 gap.",
      "Bundles, where 1 or more words divide:",
      "  A  13.0 km, 1 word, strongest at Dornau | Erlau",
      "     make",
    ])
    expect saved_page("word-make.svg").tooltips().has("Birkau: no record, filled with maken")
    expect saved_page("word-make.svg").texts().has("no record (1, 1 filled)")

    expect run_command(command) == printed(["Mapped 1 word in 4 villages.", no_bundles])
    expect not saved("word-make.svg").contains("filled")

    expect run_command("{listing} --fill-gaps") == printed(["Listed 2 forms of 1 word."])
    expect listed_rows()[1..] == ["make|maken||2", "make|machen||1"]
  })
}

test "each sheet has its own word's fills, and the report adds them up" with scenarios {
  answers = """
    village,x_km,y_km,make,water,apple
    Altau,5,5,maken,?,appel; apfel
    Birkau,15,5,--,water,n.a.
    Dornau,25,5,machen,water,apfel; appel
    Erlau,35,5,machen,,
    Felsau,45,5,machen,water,apfel
    """
  with_inputs(wedge, answers, () => {
    expect run_command("{command} --fill-gaps")
      == printed(["Mapped 3 words in 5 villages.", "Filled 2 of 5 gaps.", no_bundles])
    expect saved_page("word-make.svg").texts().has("no record (1)")
    expect saved_page("word-water.svg").tooltips().has("Erlau: no record, filled with water")
    expect saved_page("word-apple.svg")
      .tooltips()
      .has("Birkau: no record, filled with apfel; appel")
    expect saved_page("word-apple.svg").texts().has("no record (2, 1 filled)")
  })
}

test "a village whose forms are all set aside isn't a gap" with scenarios {
  answers = "village,x_km,y_km,make\nAltau,5,5,maken\nBirkau,15,5,tun\nDornau,25,5,make\n"
  with_inputs(wedge, answers, make_classes, () => {
    expect run_command("{by_class} --fill-gaps") == printed([
      "Mapped 1 word in 3 villages.",
      "By class: make",
      "Filled 0 of 0 gaps.",
      no_bundles,
    ])
  })
}

// Nine villages in a grid. The rows of `cells` run from south to north, with a / between them.
fn grid_survey(cells: Str) -> Text {
  var answers = "village,x_km,y_km,make"
  for y, row in cells.split('/').list() {
    for x, cell in row.split(',').list() { answers.add("\nV,{5 + 10 * x},{5 + 10 * y},{cell}") }
  }

  answers
}

const grid_shore = box(0, 0, 30, 32)
const grid_mapped = "Mapped 1 word in 9 villages."

test "a neighbor with no class has no say in a gap" with scenarios {
  answers = grid_survey("maken,maken,maken / make; tun,,tun / make,make,")
  with_inputs(polygon([grid_shore]), answers, make_classes, () => {
    expect run_command("{by_class} --fill-gaps")
      == printed([grid_mapped, "By class: make", "Filled 1 of 2 gaps.", no_bundles])
  })
}

test "one filled gap never helps to fill another" with scenarios {
  with_inputs(polygon([grid_shore]), grid_survey(",maken,maken / maken,, / maken,,"), () => {
    expect run_command("{command} --fill-gaps")
      == printed([grid_mapped, "Filled 2 of 5 gaps.", no_bundles])
  })
}

test "a village across a lake has no say in a gap" with scenarios {
  answers = grid_survey("maken,maken,maken / maken,,maken / machen,machen,machen")
  with_inputs(polygon([grid_shore]), answers, () => {
    expect run_command("{command} --fill-gaps")
      == printed([grid_mapped, "Filled 0 of 1 gap.", no_bundles])

    write_file("land.json", polygon([grid_shore, box(9, 19, 21, 21)]))
    expect run_command("{command} --fill-gaps")
      == printed([grid_mapped, "Filled 1 of 1 gap.", no_bundles])
  })
}

test "two gaps that are filled with different forms have no border" with scenarios {
  answers = """
    village,x_km,y_km,make
    Aue,1,5,maken
    Berg,1,15,maken
    Calw,7,10,
    Dorf,13,10,
    Ems,19,5,machen
    Furt,19,15,machen
    Gau,10,1,
    Hof,10,19,
    """
  with_inputs(square, answers, () => {
    expect run_command(command).exit_code == 0
    (edges, summary) = (saved("edges.csv"), saved("summary.svg"))
    expect csv.rows(edges, ',').any(row => row[..2] == ["Calw", "Dorf"])

    expect run_command("{command} --fill-gaps").exit_code == 0
    expect saved("edges.csv") == edges and saved("summary.svg") == summary
    page = saved_page("word-make.svg")
    expect page.tooltips().has("Calw: no record, filled with maken")
    expect page.tooltips().has("Dorf: no record, filled with machen")
    expect page.find("id", "borders").children.is_empty()
  })
}

test "the rows' order changes no edge, and a gap is filled from the edges in the table"
    with scenarios {
  (a, b, c, d) = ("A,2,2,a", "B,8,2,b", "C,2,8,", "D,8.0008,8,a")
  with_inputs(polygon(["[[0,4.999],[10,4.999],[10,10],[0,10],[0,4.999]]"]), "", () => {
    var tables = Set<List<Text>>()
    for rows in [[a, b, c, d], [a, c, b, d], [d, c, b, a]] {
      write_file("survey.csv", "village,x_km,y_km,make\n{rows.join("\n")}")
      report = run_command("{command} --fill-gaps").stdout
      pairs = csv.rows(saved("edges.csv"), ',')[1..].map(row => row[..2].sorted().join(""))
      is_filled = pairs.has("AC") and pairs.has("CD") and not pairs.has("BC")
      expect report.lines()[1] == "Filled {Int(is_filled)} of 1 gap."
      tables.add(pairs.sorted())
    }

    expect tables.size == 1
  })
}
