// The tests in this folder, and in main.tests, run the real main on a simulated machine. These are
// the inputs and helpers that they share.
import csv
import server/scenarios { CommandResult, read_file, run_command, write_file }
import ../geojson { box, polygon }
import ../main
import ../svg { Element }

pub const command = "land.json survey.csv --out maps"
pub const by_class = "land.json survey.csv --out maps --classes classes.csv"
pub const listing = "land.json survey.csv --list-forms listed.csv"

pub const square = polygon([box(0, 0, 20, 20)])

// Villages along y = 5 have longer edges the farther east they are.
pub const wedge = polygon(["[[0,0],[60,0],[60,16],[0,10],[0,0]]"])

// Aue and Berg are in the south, and Calw and Dorf in the north.
pub const four_villages = """
  village,x_km,y_km,make,I,apple
  Aue,5,5,maken,ik,appel
  Berg,15,5,machen,ich,appel
  Calw,5,15,maken,ik,
  Dorf,15,15,machen,ik; ich,apfel
  """

// Runs `scene` on a machine that has land.json, survey.csv and, if it's given, classes.csv.
pub fn with_inputs(land: Str, answers: Str, class_table: Str? = none, scene: fn()) {
  scenarios.run(
    main.main,
    autostart: false,
    files: [("land.json", land), ("survey.csv", answers)],
    () => {
      if class_table is some(text) { write_file("classes.csv", text) }
      scene()
    },
  )
}

pub fn saved(name: Str) -> Text { read_file("maps/{name}") else panic("it wasn't saved") }

pub fn saved_page(name: Str) -> Element { svg.parse(saved(name)) }

pub fn listed_rows() -> List<Text> {
  csv.rows(read_file("listed.csv") else panic("it wasn't saved"), ',').map(row => row.join("|"))
}

pub fn printed(lines: [Str]) -> CommandResult { CommandResult { stdout: "{lines.join("\n")}\n" } }

pub fn refusal(exit_code: u8, message: Str) -> CommandResult {
  CommandResult { exit_code, stderr: "isogloss: {message}\n" }
}

// Maps the inputs with every border as a bundle, expects no warning, and gives the bundles' lines.
pub fn bundle_lines() -> List<Text> {
  result = run_command("{command} --bundle 1")
  expect result.exit_code == 0 and result.stderr == ""
  result.stdout.lines()[2..].map(line => copy line)
}
