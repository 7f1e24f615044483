// These tests run the real main on a simulated machine.
import csv
import server/scenarios { CommandResult, read_file, read_file_bytes, run_command, write_file }
import ./fixtures { pixels_in }
import ./geojson { box, multi_polygon, polygon }
import ./svg

const shore = box(0, 0, 20, 20)
const square = polygon([shore])

// Aue and Berg are in the south, and Calw and Dorf in the north.
const four_villages = """
  village,x_km,y_km,make,I,apple
  Aue,5,5,maken,ik,appel
  Berg,15,5,machen,ich,appel
  Calw,5,15,maken,ik,
  Dorf,15,15,machen,ik; ich,apfel
  """

const command = "land.json survey.csv --out maps"

// Runs `scene` on a machine that has land.json, survey.csv and, if it's given, classes.csv.
fn with_inputs(land: Str, answers: Str, class_table: Str? = none, scene: fn()) {
  scenarios.run(
    main,
    autostart: false,
    files: [("land.json", land), ("survey.csv", answers)],
    () => {
      if class_table is some(text) { write_file("classes.csv", text) }
      scene()
    },
  )
}

fn saved(name: Str) -> Text { read_file("maps/{name}") else panic("it wasn't saved") }

fn refusal(exit_code: u8, message: Str) -> CommandResult {
  CommandResult { exit_code, stderr: "isogloss: {message}\n" }
}

test "the table counts the words that divide each pair of neighbors" with scenarios {
  with_inputs(square, four_villages, () => {
    expect run_command(command).exit_code == 0
    expect csv.rows(saved("edges.csv"), ',').map(row => row.join("|")) == [
      "village|neighbor|km|count|words",
      "Aue|Berg|10.000|2|make; I",
      "Aue|Calw|10.000|0|",
      "Berg|Dorf|10.000|2|I; apple",
      "Calw|Dorf|10.000|2|make; I",
    ]
    expect read_file_bytes("maps/edges.csv") is some(bytes) and bytes.starts_with("\u{feff}")
  })
}

test "each word gets a sheet, and there's a summary" with scenarios {
  with_inputs(square, four_villages, () => {
    expect run_command(command).exit_code == 0
    expect saved("word-make.svg").contains("<title>Berg: machen</title>")
    expect saved("word-i.svg").contains("<title>Dorf: ik; ich</title>")
    expect saved("word-apple.svg").contains("<title>Calw: no record</title>")
    for (name, title) in [("make", "make"), ("i", "I"), ("apple", "apple")] {
      expect saved("word-{name}.svg")
        .contains(`font-size="30" font-weight="bold">` + "{title}</text>")
    }

    expect saved("summary.svg").contains("<title>Berg | Dorf: 2 (I; apple)</title>")
    for name in ["summary.svg", "word-i.svg"] { expect saved(name).contains(">Calw</text>") }
  })
}

test "the bundles are printed, and lettered on the summary" with scenarios {
  with_inputs(square, four_villages, () => {
    expect run_command(command).stdout.lines() == [
      "Mapped 3 words in 4 villages.",
      "Bundles, where 2 or more words divide:",
      "  A  10.0 km, 2 words, strongest at Aue | Berg",
      "     make; I",
      "  B  10.0 km, 2 words, strongest at Berg | Dorf",
      "     I; apple",
      "  C  10.0 km, 2 words, strongest at Calw | Dorf",
      "     make; I",
    ]
    expect saved("summary.svg").count(`class="bundle"`) == 3
    expect saved("summary.svg").count(">C</text>") == 2  // On the map and in the legend

    expect run_command("{command} --bundle 3").stdout
      .ends_with("No edge divides 3 or more words.\n")
    expect run_command("{command} --bundle 0").exit_code == 2
  })
}

test "characters that can't be seen make no border, and don't reach the terminal" with scenarios {
  table = """
    village,x_km,y_km,make,I,apple
    Aue\u{1b},5,5,maken,ik,appel
    Berg,15,5,\u{200e},ich,ap\u{ad}pel
    """
  with_inputs(square, table, () => {
    expect bundle_lines() == ["  A  20.0 km, 1 word, strongest at Aue | Berg", "     I"]
  })
}

const oblong = multi_polygon([[box(0, 0, 20, 10)]])

// Maps the inputs with every border as a bundle, expects no warning, and gives the bundles' lines.
fn bundle_lines() -> List<Text> {
  result = run_command("{command} --bundle 1")
  expect result.exit_code == 0 and result.stderr == ""
  result.stdout.lines()[2..].map(line => copy line)
}

test "a mark for no record makes no border" with scenarios {
  table = """
    village,x_km,y_km,make,water,time,that,pound,us,I,village hall,apple
    West,5,5,maken,water,tid,dat,pund,us,ik,saal,appel
    East,15,5,--,??,n.a.,−,…,N/a,ik; ??,‐ ? .,apfel
    """
  with_inputs(oblong, table, () => {
    expect bundle_lines() == ["  A  10.0 km, 1 word, strongest at West | East", "     apple"]
  })
}

test "a form that's like a mark still makes a border" with scenarios {
  table = """
    village,x_km,y_km,on,final t,ending,plural,make,that
    West,5,5,an,t,e,-s,maken,dat
    East,15,5,na,ʔ,∅,-en,maken?,„das“
    """
  with_inputs(oblong, table, () => {
    expect bundle_lines() == [
      "  A  10.0 km, 6 words, strongest at West | East",
      "     on; final t; ending; plural; make; that",
    ]
  })
}

test "a ditto mark that a spreadsheet saved is refused, and nothing is saved" with scenarios {
  with_inputs(square, "village,x_km,y_km,make\nWest,5,5,maken\nEast,15,5,\"\"\"\"\n", () => {
    expect run_command(command)
      == refusal(1, "survey, line 3: a cell has a ditto mark, so write the form out")
    expect read_file("maps/edges.csv") is none
  })
}

// Expects the border between two villages on the line y = 10 to have parts of these lengths.
fn check_border(land: Str, lengths: [Int], west: Int = 2, east: Int = 18) {
  var expected = List<Text>()
  for rank, km in lengths {
    expected.push("  {bundles.letter(rank)}  {km}.0 km, 1 word, strongest at West | East")
    expected.push("     make")
  }

  table = "village,x_km,y_km,make\nWest,{west},10,maken\nEast,{east},10,machen\n"
  with_inputs(land, table, () => { expect bundle_lines() == expected })
}

test "two lakes are water where they overlap" with scenarios {
  check_border(polygon([shore, box(6, 3, 12, 12), box(8, 10, 14, 16)]), [4, 3])
}

test "a lake is water where it reaches beyond its shore" with scenarios {
  check_border(polygon([shore, box(6, 15, 14, 30)]), [15])
}

test "an island is land where two lakes overlap" with scenarios {
  mainland: List<Text> = [shore, box(6, 3, 14, 14), box(7, 5, 13, 16)]
  check_border(multi_polygon([mainland, [box(8, 7, 12, 12)]]), [5, 4, 3])
}

test "a shore that crosses itself encloses both of its loops" with scenarios {
  (loops, island) = ("[[0,0],[20,20],[20,0],[0,20],[0,0]]", "[[30,0],[35,0],[35,5],[30,0]]")
  land = each(multi_polygon([[loops]]), multi_polygon([[loops], [island]]))
  check_border(land, [12], west: 1, east: 7)
}

test "a shore that crosses itself takes no land from another province" with scenarios {
  check_border(multi_polygon([[shore], ["[[5,5],[45,25],[45,-5],[5,15],[5,5]]"]]), [20])
}

test "a village outside the outline gets a warning" with scenarios {
  with_inputs(square, four_villages + "\nEms,21,5,,,", () => {
    result = run_command(command)
    expect result.exit_code == 0
    expect result.stderr == "isogloss: warning: Ems is outside the land outline\n"
  })
}

test "a village in any lake gets a warning" with scenarios {
  land = polygon([shore, box(0, 1, 20, 20), box(5, 5, 30, 15)])
  with_inputs(land, "village,x_km,y_km,make\nAue,10,10,a\nBerg,20,10,b\nCalw,25,10,c", () => {
    result = run_command(command)
    expect result.exit_code == 0 and result.stderr.count("is outside the land outline") == 3
  })
}

test "an outline whose lakes leave no land is refused, and nothing is saved" with scenarios {
  land = polygon([shore, shore, box(5, 5, 30, 15)])
  with_inputs(land, four_villages, () => {
    expect run_command(command) == refusal(1, "outline: the lakes leave no land")
    expect read_file("maps/edges.csv") is none
  })
}

test "a village on the outline's own parallel gets no warning" with scenarios {
  land = polygon([box(8, 50, 12, 52)])
  with_inputs(land, "village,longitude,latitude,make\nAue,8.03,50,maken", () => {
    result = run_command(command)
    expect result.exit_code == 0 and result.stderr == ""
  })
}

test "bad input is refused, and nothing is saved" with scenarios {
  with_inputs(square, four_villages + "\nEms,5.0,5,,,", () => {
    expect run_command(command)
      == refusal(1, "survey, line 6: Ems is in the same spot as Aue, on line 2")
    expect run_command("land.json x --out maps") == refusal(1, "\"x\": no such file or folder")
    write_file("land.json", `{"type":"Point"}`)
    expect run_command(command) == refusal(1, "outline: there's no polygon with any area")
    expect run_command("land.json survey.csv").exit_code == 2
    expect read_file("maps/edges.csv") is none
  })
}

test "a survey that isn't UTF-8, or whose lines end in a bare CR, is refused" with scenarios {
  with_inputs(square, four_villages.replace("\n", "\r"), () => {
    expect run_command(command) == refusal(1, "survey, line 1: a CR isn't followed by an LF")
    write_file("survey.csv", concat([four_villages, [0xe4]]))
    expect run_command(command) == refusal(1, "\"survey.csv\": it isn't UTF-8 text")
  })
}

test "an input is never overwritten" with scenarios {
  with_inputs(square, four_villages, () => {
    write_file("edges.csv", four_villages)
    expect run_command("land.json edges.csv --out .")
      == refusal(3, "saving edges.csv would replace an input, so choose another folder")
    expect read_file("edges.csv") == four_villages

    write_file("word-i.svg", square)
    expect run_command("word-i.svg survey.csv --out .")
      == refusal(3, "saving word-i.svg would replace an input, so choose another folder")
    expect read_file("word-i.svg") == square
    expect run_command("land.json survey.csv --out land.json").exit_code == 3
  })
}

test "a second run replaces its own files, and leaves any others" with scenarios {
  with_inputs(square, four_villages, () => {
    expect run_command(command).exit_code == 0
    apple = saved("word-apple.svg")
    write_file("survey.csv", "village,x_km,y_km,make\nAue,5,5,moken")
    expect run_command(command).exit_code == 0
    expect saved("word-make.svg").contains("<title>Aue: moken</title>")
    expect saved("word-apple.svg") == apple
  })
}

// Villages along y = 5 have longer edges the farther east they are.
const wedge = polygon(["[[0,0],[60,0],[60,16],[0,10],[0,0]]"])
const by_class = "land.json survey.csv --out maps --classes classes.csv"

fn printed(lines: [Str]) -> CommandResult { CommandResult { stdout: "{lines.join("\n")}\n" } }

test "the report and the summary say which words are compared by class" with scenarios {
  answers = """
    village,x_km,y_km,make,water,potato
    Altau,5,5,maken,water,tüffel
    Birkau,15,5,make,watər,tüffel
    Dornau,25,5,machen,wasser,tüffel
    Erlau,35,5,mache,wassər,erdapfel
    """
  class_table = """
    word,form,class
    water,water; watər,t
    water,wasser; wassər,ss
    make,maken,k
    make,make,k
    make,machen; mache; macha,ch
    potato,tüffel,
    """
  with_inputs(wedge, answers, class_table, () => {
    expect run_command(by_class) == printed([
      "Mapped 3 words in 4 villages.",
      "By class: make; water",
      "Bundles, where 2 or more words divide:",
      "  A  12.0 km, 2 words, strongest at Birkau | Dornau",
      "     make; water",
    ])
    expect saved("summary.svg").contains(">3 words in 4 villages, 2 words compared by class<")

    expect run_command(command).exit_code == 0
    expect saved("summary.svg").contains(">3 words in 4 villages<")
  })
}

test "a form that's set aside makes no border" with scenarios {
  answers = """
    village,x_km,y_km,make
    Altau,5,5,maken; tun
    Birkau,15,5,maken; make
    Dornau,25,5,make; machen
    Erlau,35,5,machen; tun
    Felsau,45,5,tun
    Grünau,55,5,maken
    """
  with_inputs(
    wedge,
    answers,
    "word,form,class\nmake,maken; make,k\nmake,machen,ch\nmake,tun,-\n",
    () => {
      expect run_command("{by_class} --bundle 1") == printed([
        "Mapped 1 word in 6 villages.",
        "By class: make",
        "Bundles, where 1 or more words divide:",
        "  A  13.0 km, 1 word, strongest at Dornau | Erlau",
        "     make",
        "  B  12.0 km, 1 word, strongest at Birkau | Dornau",
        "     make",
      ])
    },
  )
}

test "a spreadsheet's class table is read, and an unknown word gets a warning" with scenarios {
  answers = """
    village,x_km,y_km,house,out,us
    Altau,5,5,hūs,ūt,ūs
    Birkau,15,5,hus,ut,us
    Dornau,25,5,haus,us,uns
    Erlau,35,5,--,ūs,uns
    """
  class_table = """
    \u{feff}word;form;class;note
    house;hu\u{304}s;u;long
    house; hus ;u;
    house;haus;au;
    house;haus;au;again
    out;"ūt; ut";t;
    out;"us; ūs";s;
    us;ūs;long;
    us;us;short;
    us;uns;short;
    apple;appel;p;
    """
  with_inputs(wedge, answers, class_table, () => {
    result = run_command("{by_class} --bundle 1")
    expect result.exit_code == 0
      and result.stdout.lines() == [
        "Mapped 3 words in 4 villages.",
        "By class: house; out; us",
        "Bundles, where 1 or more words divide:",
        "  A  12.0 km, 2 words, strongest at Birkau | Dornau",
        "     house; out",
        "  B  11.0 km, 1 word, strongest at Altau | Birkau",
        "     us",
      ]
    expect result.stderr
      == "isogloss: warning: the word \"apple\" is in the class table, but not the survey\n"
  })
}

test "a wrong or unfinished class table is refused, and nothing is saved" with scenarios {
  answers = """
    village,x_km,y_km,make,I,us
    Altau,5,5,maken,ik,us
    Birkau,15,5,moken,ik,us
    Dornau,25,5,machen,ich,uns
    Erlau,35,5,machen; makə,ich,uns
    """
  start = "word,form,class\nmake,maken,k\nmake,machen,ch\n"
  with_inputs(wedge, answers, start + "make,moken,\nus,us,-", () => {
    forms = `"make" has moken; makə, and "us" has uns`
    expect run_command(by_class)
      == refusal(1, "classes: some forms are neither classed nor set aside: {forms}")

    write_file("classes.csv", start + "make,maken,?\n")
    clash = `the form "maken" of "make" is set aside here, but in class "k" on line 2`
    expect run_command(by_class) == refusal(1, "classes, line 4: {clash}")

    write_file("classes.csv", concat([start, [0xe4]]))
    expect run_command(by_class) == refusal(1, "\"classes.csv\": it isn't UTF-8 text")
    expect run_command("{command} --classes x") == refusal(1, "\"x\": no such file or folder")
    expect read_file("maps/edges.csv") is none
  })
}

test "the class table is never overwritten" with scenarios {
  with_inputs(square, four_villages, () => {
    write_file("edges.csv", "word,form,class")
    expect run_command("land.json survey.csv --out . --classes edges.csv")
      == refusal(3, "saving edges.csv would replace an input, so choose another folder")
    expect read_file("edges.csv") == "word,form,class"
  })
}

const listing = "land.json survey.csv --list-forms listed.csv"

fn listed_rows() -> List<Text> {
  csv.rows(read_file("listed.csv") else panic("it wasn't saved"), ',').map(row => row.join("|"))
}

test "a list is safe in a spreadsheet, is never replaced, and can be given back" with scenarios {
  answers = """
    village,x_km,y_km,plural,the
    Altau,5,5,-en,'t
    Birkau,15,5,-e,het
    Dornau,25,5,-s,de
    Erlau,35,5,∅,de
    """
  class_table = """
    word,form,class
    plural,-en; -e,-e(n)
    plural,-s,-s
    plural,∅,-
    the,'t; het,t
    the,de,d
    """
  with_inputs(wedge, answers, class_table, () => {
    expect run_command("{listing} --classes classes.csv") == printed(["Listed 7 forms of 2 words."])
    expect read_file("maps/edges.csv") is none

    again = run_command(listing)
    expect again.exit_code == 3 and again.stdout == "" and again.stderr.contains("exists")
    expect read_file_bytes("listed.csv") is some(bytes) and bytes.starts_with("\u{feff}")
    expect listed_rows() == [
      "word|form|class|villages",
      "plural|'-en|'-e(n)|1",
      "plural|'-e|'-e(n)|1",
      "plural|'-s|'-s|1",
      "plural|∅|'-|1",
      "the|de|d|2",
      "the|'t|t|1",
      "the|het|t|1",
    ]

    expect run_command("{command} --classes listed.csv --bundle 1") == printed([
      "Mapped 2 words in 4 villages.",
      "By class: plural; the",
      "Bundles, where 1 or more words divide:",
      "  A  12.0 km, 2 words, strongest at Birkau | Dornau",
      "     plural; the",
    ])
  })
}

test "a list leaves unknown classes empty, but a wrong class table is refused" with scenarios {
  with_inputs(wedge, four_villages, "word,form,class\nI,,k", () => {
    expect run_command("{listing} --classes classes.csv")
      == refusal(1, "classes, line 2: the row has no form")
    expect read_file("listed.csv") is none

    write_file("classes.csv", "word,form,class\nI,ich,ch")
    expect run_command("{listing} --classes classes.csv") == printed(["Listed 6 forms of 3 words."])
    expect listed_rows()[1..5] == ["make|maken||2", "make|machen||2", "I|ik||3", "I|ich|ch|2"]
  })
}

test "a run either lists or draws" with scenarios {
  with_inputs(square, "village,x_km,y_km,make\nAue,5,5,maken", () => {
    for wrong in ["{listing} --out maps", "land.json survey.csv"] {
      result = run_command(wrong)
      expect result.exit_code == 2 and result.stderr.contains("give either --out or --list-forms")
    }

    expect run_command(listing) == printed(["Listed 1 form of 1 word."])
  })
}

test "the table of edges is safe in a spreadsheet too" with scenarios {
  with_inputs(square, "village,x_km,y_km,-en\n=A1,5,5,a\n@B,15,5,b", () => {
    expect run_command(command).exit_code == 0
    expect csv.rows(saved("edges.csv"), ',')[1] == ["'=A1", "'@B", "20.000", "1", "'-en"]
  })
}

const one_gap = """
  village,x_km,y_km,make
  Altau,5,5,maken
  Birkau,15,5,
  Dornau,25,5,maken
  Erlau,35,5,machen
  """
const make_classes = "word,form,class\nmake,maken; make,k\nmake,machen,ch\nmake,tun,-\n"
const no_bundles = "No edge divides 2 or more words."

test "a gap is filled only with --fill-gaps, and a list ignores that" with scenarios {
  with_inputs(wedge, one_gap, () => {
    expect run_command("{command} --bundle 1 --fill-gaps") == printed([
      "Mapped 1 word in 4 villages.",
      "Filled 1 of 1 gap.",
      "Bundles, where 1 or more words divide:",
      "  A  13.0 km, 1 word, strongest at Dornau | Erlau",
      "     make",
    ])
    expect saved("word-make.svg").contains("<title>Birkau: no record, filled with maken</title>")
    expect saved("word-make.svg").contains(">no record (1, 1 filled)<")

    expect run_command(command) == printed(["Mapped 1 word in 4 villages.", no_bundles])
    expect not saved("word-make.svg").contains("filled")

    expect run_command("{listing} --fill-gaps") == printed(["Listed 2 forms of 1 word."])
    expect listed_rows()[1..] == ["make|maken||2", "make|machen||1"]
  })
}

test "each sheet has its own word's fills, and the report adds them up" with scenarios {
  answers = """
    village,x_km,y_km,make,water,apple
    Altau,5,5,maken,?,appel; apfel
    Birkau,15,5,--,water,n.a.
    Dornau,25,5,machen,water,apfel; appel
    Erlau,35,5,machen,,
    Felsau,45,5,machen,water,apfel
    """
  with_inputs(wedge, answers, () => {
    expect run_command("{command} --fill-gaps")
      == printed(["Mapped 3 words in 5 villages.", "Filled 2 of 5 gaps.", no_bundles])
    expect saved("word-make.svg").contains(">no record (1)<")
    expect saved("word-water.svg").contains(">Erlau: no record, filled with water<")
    expect saved("word-apple.svg").contains(">Birkau: no record, filled with apfel; appel<")
    expect saved("word-apple.svg").contains(">no record (2, 1 filled)<")
  })
}

test "a village whose forms are all set aside isn't a gap" with scenarios {
  answers = "village,x_km,y_km,make\nAltau,5,5,maken\nBirkau,15,5,tun\nDornau,25,5,make\n"
  with_inputs(wedge, answers, make_classes, () => {
    expect run_command("{by_class} --fill-gaps") == printed([
      "Mapped 1 word in 3 villages.",
      "By class: make",
      "Filled 0 of 0 gaps.",
      no_bundles,
    ])
  })
}

// Nine villages in a grid. The rows of `cells` run from south to north, with a / between them.
fn grid_survey(cells: Str) -> Text {
  var answers = "village,x_km,y_km,make"
  for y, row in cells.split('/').list() {
    for x, cell in row.split(',').list() { answers.add("\nV,{5 + 10 * x},{5 + 10 * y},{cell}") }
  }

  answers
}

const grid_shore = box(0, 0, 30, 32)
const grid_mapped = "Mapped 1 word in 9 villages."

test "a neighbor with no class has no say in a gap" with scenarios {
  answers = grid_survey("maken,maken,maken / make; tun,,tun / make,make,")
  with_inputs(polygon([grid_shore]), answers, make_classes, () => {
    expect run_command("{by_class} --fill-gaps")
      == printed([grid_mapped, "By class: make", "Filled 1 of 2 gaps.", no_bundles])
  })
}

test "one filled gap never helps to fill another" with scenarios {
  with_inputs(polygon([grid_shore]), grid_survey(",maken,maken / maken,, / maken,,"), () => {
    expect run_command("{command} --fill-gaps")
      == printed([grid_mapped, "Filled 2 of 5 gaps.", no_bundles])
  })
}

test "a village across a lake has no say in a gap" with scenarios {
  answers = grid_survey("maken,maken,maken / maken,,maken / machen,machen,machen")
  with_inputs(polygon([grid_shore]), answers, () => {
    expect run_command("{command} --fill-gaps")
      == printed([grid_mapped, "Filled 0 of 1 gap.", no_bundles])

    write_file("land.json", polygon([grid_shore, box(9, 19, 21, 21)]))
    expect run_command("{command} --fill-gaps")
      == printed([grid_mapped, "Filled 1 of 1 gap.", no_bundles])
  })
}

test "two gaps that are filled with different forms have no border" with scenarios {
  answers = """
    village,x_km,y_km,make
    Aue,1,5,maken
    Berg,1,15,maken
    Calw,7,10,
    Dorf,13,10,
    Ems,19,5,machen
    Furt,19,15,machen
    Gau,10,1,
    Hof,10,19,
    """
  with_inputs(square, answers, () => {
    expect run_command(command).exit_code == 0
    (edges, summary) = (saved("edges.csv"), saved("summary.svg"))
    expect csv.rows(edges, ',').any(row => row[..2] == ["Calw", "Dorf"])

    expect run_command("{command} --fill-gaps").exit_code == 0
    expect saved("edges.csv") == edges and saved("summary.svg") == summary
    page = saved("word-make.svg")
    expect page.contains(">Calw: no record, filled with maken<")
    expect page.contains(">Dorf: no record, filled with machen<")
    expect page.contains(`<g id="borders">` + "\n</g>")
  })
}

test "two close villages' names stand on their own sides of the border" with scenarios {
  answers = """
    village,x_km,y_km,make
    Westau,303,300,maken
    Ostau,304,300,machen
    Altau,100,300,maken
    Erlau,500,300,machen
    """
  with_inputs(polygon([box(0, 0, 600, 600)]), answers, () => {
    expect run_command("{command} --bundle 1") == printed([
      "Mapped 1 word in 4 villages.",
      "Bundles, where 1 or more words divide:",
      "  A  600.0 km, 1 word, strongest at Westau | Ostau",
      "     make",
    ])

    page = svg.parse(saved("word-make.svg"))
    (border, _) = pixels_in(page.find("id", "borders").children[0].get("d"))[0]
    sides = page.find("paint-order", "stroke").children.map(name => {
      (x, _) = pixels_in(name.transform("translate"))[0]
      "{name.text} {if x < border { "west" } else { "east" }}"
    })

    expect sides == ["Westau west", "Ostau east", "Altau west", "Erlau east"]
  })
}

test "a bundle's letter leaves the count on a short edge in view" with scenarios {
  words = List.filled_by(12, at => "w{at + 1}")
  answers = """
    village,x_km,y_km,{words.join(",")}
    South,10,200{",a".repeat(12)}
    North,10,400{",b".repeat(12)}
    """
  with_inputs(polygon([box(0, 0, 20, 600)]), answers, () => {
    expect run_command(command) == printed([
      "Mapped 12 words in 2 villages.",
      "Bundles, where 6 or more words divide:",
      "  A  20.0 km, 12 words, strongest at South | North",
      "     {words.join("; ")}",
    ])

    page = svg.parse(saved("summary.svg"))
    [count] = page.find("font-size", "10").children else panic("there's one count")
    [letter] = page.children.filter(child => child.layers(each => each.text == "A") == [1])
      else panic("there's one letter")
    expect count.children[1].text == "12"

    // The letter's box is 19 pixels square, and the digits take 12 by 10.
    (count_x, count_y) = pixels_in(count.transform("translate"))[0]
    (x, y) = pixels_in(letter.transform("translate"))[0]
    expect (x - count_x).abs() >= 15.5 or (y - count_y).abs() >= 14.5
    expect (x - count_x).hypot(y - count_y) < 25.0
  })
}

test "a wide box is true to scale in its middle, with four corners or five" with scenarios {
  answers = """
    village,longitude,latitude,make
    South,75,37.99,maken
    North,75,38.01,machen
    West,74.9715,38,
    East,75.0285,38,
    """
  ring = "[[-10,0],{each("", "[75,0],")}[160,0],[160,60],[-10,60],[-10,0]]"
  with_inputs(polygon([ring]), answers, () => {
    expect bundle_lines() == ["  A  2.0 km, 1 word, strongest at South | North", "     make"]
  })
}

test "a box from 0° to 180° holds the villages in it" with scenarios {
  answers = """
    village,longitude,latitude,make
    Berlin,13,52,maken
    Moscow,37,55,
    Omsk,73,55,
    Yakutsk,129,62,machen
    """
  with_inputs(polygon([box(0, 35, 180, 75)]), answers, () => {
    expect run_command("{command} --bundle 1")
      == printed(["Mapped 1 word in 4 villages.", "No edge divides 1 or more words."])
    expect csv.rows(saved("edges.csv"), ',')[1..].map(row => row[..2].join(" | "))
      == ["Berlin | Moscow", "Moscow | Omsk", "Omsk | Yakutsk"]
  })
}

test "a line break among a class table's forms is a space" with scenarios {
  answers = "village,x_km,y_km,us\nAltau,5,5,uns\nBirkau,15,5,üns\nDornau,25,5,uus\nErlau,35,5,ūs\n"
  with_inputs(
    wedge,
    answers,
    "word;form;class\nus;\"uns; üns;\nuus\";n kept\nus;ūs;n lost\n",
    () => {
      expect run_command("{by_class} --bundle 1") == printed([
        "Mapped 1 word in 4 villages.",
        "By class: us",
        "Bundles, where 1 or more words divide:",
        "  A  13.0 km, 1 word, strongest at Dornau | Erlau",
        "     us",
      ])
    },
  )
}

test "a line break in a survey's cell or in a note is a space" with scenarios {
  answers = """
    village;x_km;y_km;make;us
    Altau;5;5;"maken; make;
    machen";"uns; üns; us"
    Birkau;15;5;"machen; make; maken";uns
    Dornau;25;5;maken;ūs
    """
  class_table = """
    word,form,class,note
    us,uns; üns,n kept,"Wenker, map 3, sheet 2, north
    check again"
    us,us; ūs,n lost,
    """
  with_inputs(wedge, answers, class_table, () => {
    expect run_command(by_class) == printed([
      "Mapped 2 words in 3 villages.",
      "By class: us",
      "Bundles, where 2 or more words divide:",
      "  A  12.0 km, 2 words, strongest at Birkau | Dornau",
      "     make; us",
    ])
  })
}

test "a line break between two ditto marks is refused" with scenarios {
  answers = """
    village;x_km;y_km;make;us
    Altau;5;5;maken;uns
    Birkau;15;5;";uns
    Dornau;25;5;";ūs
    Erlau;35;5;machen;ūs
    """
  with_inputs(wedge, answers, () => {
    message = "a quote here takes in the rows below it, so write out any ditto marks"
    expect run_command(command) == refusal(1, "survey, line 3: {message}")
  })
}

test "the rows' order changes no edge, and a gap is filled from the edges in the table"
    with scenarios {
  (a, b, c, d) = ("A,2,2,a", "B,8,2,b", "C,2,8,", "D,8.0008,8,a")
  with_inputs(polygon(["[[0,4.999],[10,4.999],[10,10],[0,10],[0,4.999]]"]), "", () => {
    var tables = Set<List<Text>>()
    for rows in [[a, b, c, d], [a, c, b, d], [d, c, b, a]] {
      write_file("survey.csv", "village,x_km,y_km,make\n{rows.join("\n")}")
      report = run_command("{command} --fill-gaps").stdout
      pairs = csv.rows(saved("edges.csv"), ',')[1..].map(row => row[..2].sorted().join(""))
      is_filled = pairs.has("AC") and pairs.has("CD") and not pairs.has("BC")
      expect report.lines()[1] == "Filled {Int(is_filled)} of 1 gap."
      tables.add(pairs.sorted())
    }

    expect tables.size == 1
  })
}
