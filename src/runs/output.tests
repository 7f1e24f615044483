// What a run prints, and what it writes in the table of edges and on the sheets.
import csv
import server/scenarios { read_file_bytes, run_command }
import ../geojson { box, polygon }
import ../svg { pixels_in }
import ./harness { command, four_villages, printed, saved, saved_page, square, with_inputs }

test "the table counts the words that divide each pair of neighbors" with scenarios {
  with_inputs(square, four_villages, () => {
    expect run_command(command).exit_code == 0
    expect csv.rows(saved("edges.csv"), ',').map(row => row.join("|")) == [
      "village|neighbor|km|count|words",
      "Aue|Berg|10.000|2|make; I",
      "Aue|Calw|10.000|0|",
      "Berg|Dorf|10.000|2|I; apple",
      "Calw|Dorf|10.000|2|make; I",
    ]
    expect read_file_bytes("maps/edges.csv") is some(bytes) and bytes.starts_with("\u{feff}")
  })
}

test "the table of edges is safe in a spreadsheet too" with scenarios {
  with_inputs(square, "village,x_km,y_km,-en\n=A1,5,5,a\n@B,15,5,b", () => {
    expect run_command(command).exit_code == 0
    expect csv.rows(saved("edges.csv"), ',')[1] == ["'=A1", "'@B", "20.000", "1", "'-en"]
  })
}

test "each word gets a sheet, and there's a summary" with scenarios {
  with_inputs(square, four_villages, () => {
    expect run_command(command).exit_code == 0
    expect saved_page("word-make.svg").tooltips().has("Berg: machen")
    expect saved_page("word-i.svg").tooltips().has("Dorf: ik; ich")
    expect saved_page("word-apple.svg").tooltips().has("Calw: no record")
    for (name, title) in [("make", "make"), ("i", "I"), ("apple", "apple")] {
      heading = saved_page("word-{name}.svg").find("font-size", "30")
      expect heading.text == title and heading.get("font-weight") == "bold"
    }

    expect saved_page("summary.svg").tooltips().has("Berg | Dorf: 2 (I; apple)")
    for name in ["summary.svg", "word-i.svg"] { expect saved_page(name).texts().has("Calw") }
  })
}

test "the bundles are printed, and lettered on the summary" with scenarios {
  with_inputs(square, four_villages, () => {
    expect run_command(command).stdout.lines() == [
      "Mapped 3 words in 4 villages.",
      "Bundles, where 2 or more words divide:",
      "  A  10.0 km, 2 words, strongest at Aue | Berg",
      "     make; I",
      "  B  10.0 km, 2 words, strongest at Berg | Dorf",
      "     I; apple",
      "  C  10.0 km, 2 words, strongest at Calw | Dorf",
      "     make; I",
    ]
    page = saved_page("summary.svg")
    expect page.descendants().count(each => each.get("class") == "bundle") == 3
    expect page.texts().count(text => text == "C") == 2  // On the map and in the legend

    expect run_command("{command} --bundle 3").stdout
      .ends_with("No edge divides 3 or more words.\n")
    expect run_command("{command} --bundle 0").exit_code == 2
  })
}

test "a bundle ends at a fork, and the weightiest comes first" with scenarios {
  answers = """
    village,x_km,y_km,make,water,apple
    Altau,5,5,maken,water,appel
    Birkau,15,5,machen,wasser,appel
    Dornau,5,15,maken,water,appel
    Erlau,15,15,machen,wasser,apfel
    """
  with_inputs(polygon([box(0, 0, 20, 24)]), answers, () => {
    expect run_command("{command} --bundle 1") == printed([
      "Mapped 3 words in 4 villages.",
      "Bundles, where 1 or more words divide:",
      "  A  14.0 km, 3 words, strongest at Dornau | Erlau",
      "     make; water; apple",
      "  B  10.0 km, 2 words, strongest at Altau | Birkau",
      "     make; water",
      "  C  10.0 km, 1 word, strongest at Birkau | Erlau",
      "     apple",
    ])
  })
}

test "a ring around a village is one bundle, named by the words that follow half" with scenarios {
  answers = """
    village;x_km;y_km;make;water;apple
    Mitte;15;15;machen;wasser;appel
    Nord;15;25,5;maken;water;apfel
    Ost;25,5;15;maken;water;appel
    Süd;15;4,5;maken;water;appel
    West;4,5;15;maken;water;appel
    """
  with_inputs(polygon([box(0, 0, 30, 30)]), answers, () => {
    expect run_command(command) == printed([
      "Mapped 3 words in 5 villages.",
      "Bundles, where 2 or more words divide:",
      "  A  42.0 km, 2 to 3 words, strongest at Mitte | Nord",
      "     make; water",
    ])
  })
}

test "two close villages' names stand on their own sides of the border" with scenarios {
  answers = """
    village,x_km,y_km,make
    Westau,303,300,maken
    Ostau,304,300,machen
    Altau,100,300,maken
    Erlau,500,300,machen
    """
  with_inputs(polygon([box(0, 0, 600, 600)]), answers, () => {
    expect run_command("{command} --bundle 1") == printed([
      "Mapped 1 word in 4 villages.",
      "Bundles, where 1 or more words divide:",
      "  A  600.0 km, 1 word, strongest at Westau | Ostau",
      "     make",
    ])

    page = saved_page("word-make.svg")
    (border, _) = pixels_in(page.find("id", "borders").children[0].get("d"))[0]
    sides = page.find("paint-order", "stroke").children.map(name => {
      (x, _) = name.offset()
      "{name.text} {if x < border { "west" } else { "east" }}"
    })

    expect sides == ["Westau west", "Ostau east", "Altau west", "Erlau east"]
  })
}

test "a bundle's letter leaves the count on a short edge in view" with scenarios {
  words = List.filled_by(12, at => "w{at + 1}")
  answers = """
    village,x_km,y_km,{words.join(",")}
    South,10,200{",a".repeat(12)}
    North,10,400{",b".repeat(12)}
    """
  with_inputs(polygon([box(0, 0, 20, 600)]), answers, () => {
    expect run_command(command) == printed([
      "Mapped 12 words in 2 villages.",
      "Bundles, where 6 or more words divide:",
      "  A  20.0 km, 12 words, strongest at South | North",
      "     {words.join("; ")}",
    ])

    page = saved_page("summary.svg")
    [count] = page.find("font-size", "10").children else panic("there's one count")
    [letter] = page.children.filter(child => child.layers(each => each.text == "A") == [1])
      else panic("there's one letter")
    expect count.children[1].text == "12"

    // The letter's box is 19 pixels square, and the digits take 12 by 10.
    (count_x, count_y) = count.offset()
    (x, y) = letter.offset()
    expect (x - count_x).abs() >= 15.5 or (y - count_y).abs() >= 14.5
    expect (x - count_x).hypot(y - count_y) < 25.0
  })
}
