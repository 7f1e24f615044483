// What a run takes for land, and which villages it warns are outside it.
import csv
import server/scenarios { read_file, run_command }
import ../bundles
import ../geojson { box, feature_collection, multi_polygon, polygon, shape }
import ./harness {
  bundle_lines, command, four_villages, printed, refusal, saved, square, with_inputs,
}

const shore = box(0, 0, 20, 20)

// Expects the border between two villages on the line y = 10 to have parts of these lengths.
fn check_border(land: Str, lengths: [Int], west: Int = 2, east: Int = 18) {
  var expected = List<Text>()
  for rank, km in lengths {
    expected.push("  {bundles.letter(rank)}  {km}.0 km, 1 word, strongest at West | East")
    expected.push("     make")
  }

  table = "village,x_km,y_km,make\nWest,{west},10,maken\nEast,{east},10,machen\n"
  with_inputs(land, table, () => { expect bundle_lines() == expected })
}

test "two lakes are water where they overlap" with scenarios {
  check_border(polygon([shore, box(6, 3, 12, 12), box(8, 10, 14, 16)]), [4, 3])
}

test "a lake is water where it reaches beyond its shore" with scenarios {
  check_border(polygon([shore, box(6, 15, 14, 30)]), [15])
}

test "an island is land where two lakes overlap" with scenarios {
  mainland: List<Text> = [shore, box(6, 3, 14, 14), box(7, 5, 13, 16)]
  check_border(multi_polygon([mainland, [box(8, 7, 12, 12)]]), [5, 4, 3])
}

test "a shore that crosses itself encloses both of its loops" with scenarios {
  (loops, island) = ("[[0,0],[20,20],[20,0],[0,20],[0,0]]", "[[30,0],[35,0],[35,5],[30,0]]")
  land = each(multi_polygon([[loops]]), multi_polygon([[loops], [island]]))
  check_border(land, [12], west: 1, east: 7)
}

test "a shore that crosses itself takes no land from another province" with scenarios {
  check_border(multi_polygon([[shore], ["[[5,5],[45,25],[45,-5],[5,15],[5,5]]"]]), [20])
}

test "an outline whose lakes leave no land is refused, and nothing is saved" with scenarios {
  land = polygon([shore, shore, box(5, 5, 30, 15)])
  with_inputs(land, four_villages, () => {
    expect run_command(command) == refusal(1, "outline: the lakes leave no land")
    expect read_file("maps/edges.csv") is none
  })
}

test "two lakes that cover the land between them are refused" with scenarios {
  land = polygon([box(0, 0, 20, 10), box(-1, -1, 12, 11), box(10, -1, 21, 11)])
  with_inputs(land, "village,x_km,y_km,make\nAltau,5,5,maken\nBirkau,15,5,machen\n", () => {
    expect run_command(command) == refusal(1, "outline: the lakes leave no land")
  })
}

test "a village outside the outline gets a warning" with scenarios {
  with_inputs(square, four_villages + "\nEms,21,5,,,", () => {
    result = run_command(command)
    expect result.exit_code == 0
    expect result.stderr == "isogloss: warning: Ems is outside the land outline\n"
  })
}

test "a village outside the outline still gets the land that's nearest to it" with scenarios {
  answers = "village,x_km,y_km,make\nAltau,5,5,maken\nSeeau,25,5,machen\n"
  with_inputs(polygon([box(0, 0, 20, 10)]), answers, () => {
    result = run_command("{command} --bundle 1")
    expect result.exit_code == 0
    expect result.stderr == "isogloss: warning: Seeau is outside the land outline\n"
    expect result.stdout.lines() == [
      "Mapped 1 word in 2 villages.",
      "Bundles, where 1 or more words divide:",
      "  A  10.0 km, 1 word, strongest at Altau | Seeau",
      "     make",
    ]
  })
}

test "a village in any lake gets a warning" with scenarios {
  land = polygon([shore, box(0, 1, 20, 20), box(5, 5, 30, 15)])
  with_inputs(land, "village,x_km,y_km,make\nAue,10,10,a\nBerg,20,10,b\nCalw,25,10,c", () => {
    result = run_command(command)
    expect result.exit_code == 0 and result.stderr.count("is outside the land outline") == 3
  })
}

test "a village on the outline's own parallel gets no warning" with scenarios {
  land = polygon([box(8, 50, 12, 52)])
  with_inputs(land, "village,longitude,latitude,make\nAue,8.03,50,maken", () => {
    result = run_command(command)
    expect result.exit_code == 0 and result.stderr == ""
  })
}

test "a wide box is true to scale in its middle, with four corners or five" with scenarios {
  answers = """
    village,longitude,latitude,make
    South,75,37.99,maken
    North,75,38.01,machen
    West,74.9715,38,
    East,75.0285,38,
    """
  ring = "[[-10,0],{each("", "[75,0],")}[160,0],[160,60],[-10,60],[-10,0]]"
  with_inputs(polygon([ring]), answers, () => {
    expect bundle_lines() == ["  A  2.0 km, 1 word, strongest at South | North", "     make"]
  })
}

test "a box from 0° to 180° holds the villages in it" with scenarios {
  answers = """
    village,longitude,latitude,make
    Berlin,13,52,maken
    Moscow,37,55,
    Omsk,73,55,
    Yakutsk,129,62,machen
    """
  with_inputs(polygon([box(0, 35, 180, 75)]), answers, () => {
    expect run_command("{command} --bundle 1")
      == printed(["Mapped 1 word in 4 villages.", "No edge divides 1 or more words."])
    expect csv.rows(saved("edges.csv"), ',')[1..].map(row => row[..2].join(" | "))
      == ["Berlin | Moscow", "Moscow | Omsk", "Omsk | Yakutsk"]
  })
}

test "a border may run along the 180th meridian, and a distant point is ignored" with scenarios {
  land = feature_collection([shape("Point", "[10,50]"), polygon([box(179, -17, -179, -16)])])
  answers = "village,longitude,latitude,house\nWest,179.5,-16.5,vale\nEast,-179.5,-16.5,fale\n"
  with_inputs(land, answers, () => {
    expect run_command("{command} --bundle 1") == printed([
      "Mapped 1 word in 2 villages.",
      "Bundles, where 1 or more words divide:",
      "  A  111.2 km, 1 word, strongest at West | East",
      "     house",
    ])
  })
}
