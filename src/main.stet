// isogloss LAND SURVEY --out FOLDER [--classes FILE] [--bundle N] [--fill-gaps]
// isogloss LAND SURVEY --list-forms FILE [--classes FILE]
//
// This is the only module that reads or writes files.
import cli
import io
import system
import ./atlas { Atlas }
import ./borders { Word }
import ./bundles { Bundles, Threshold }
import ./classes
import ./file_names
import ./gaps { Fills }
import ./labels
import ./outline { OutlineError }
import ./sheet { Layout }
import ./summary_sheet
import ./survey
import ./tables { TableError }
import ./word_sheet

// Draws the borders between word forms, and finds where many run together.
data Options {
  land: cli.File,         // the land outline, as GeoJSON polygons
  survey: cli.File,       // a CSV table: village,longitude,latitude and a column for each word
  out: cli.File?,         // the folder to save the sheets in
  list_forms: cli.File?,  // in place of --out, a new file to list the forms in, for classing
  classes: cli.File?,     // a CSV table of the forms that count as the same: word,form,class
  bundle: Threshold?,     // how many words make a bundle, in place of half the highest count
  fill_gaps: Bool,        // tint a village that has no record like its neighbors, if they agree
} where (out is none) != (list_forms is none), "give either --out or --list-forms"

Options is cli.Cli {
  land as "LAND",
  survey as "SURVEY",
  out as "-o --out FOLDER",
  list_forms as "--list-forms FILE",
  classes as "--classes FILE",
  bundle as "--bundle N",
  fill_gaps as "--fill-gaps"
}

type Failure = bad_input(Text) | write_failed(Text)

fn with_classes(words: [Word], class_table: Str) -> List<Word> {
  found = classes.read(class_table, words) catch TableError(error) {
    fail Failure.bad_input("classes, line {error.line}: {error.message}")
  }

  for name in found.unknown_words {
    io.print_error(
      "isogloss: warning: the word \"{name}\" is in the class table, but not the survey"
    )
  }

  words.map(word => found.classify(word))
}

fn load(options: Options) -> Atlas {
  {
    var answers = survey.read(io.read_text(options.survey.path()))
    if options.classes is some(file) {
      answers.words = with_classes(answers.words, io.read_text(file.path()))
    }

    Atlas.of(answers, outline.read(io.read(options.land.path()), answers.units))
  } catch e {
    fail Failure.bad_input(match e {
      TableError(error) => "survey, line {error.line}: {error.message}"
      OutlineError(error) => "outline: {error.message}"
      io.Error(error) => "{error}"
      Failure(failure) => fail failure
    })
  }
}

fn refuse_unclassed(words: [Word]) {
  claim succeeds == every word in words {
    word.classes.size == 0 or every at in 0..word.forms.size { word.classes.has(at) }
  }

  var lists = List<Text>()
  for word in words {
    forms = classes.unclassed_forms(word)
    if not forms.is_empty() { lists.push("\"{word.name}\" has {forms.join("; ")}") }
  }

  if not lists.is_empty() {
    fail Failure.bad_input(
      "classes: some forms are neither classed nor set aside: {lists.join(", and ")}"
    )
  }
}

fn save(options: Options, folder: Path, name: Str, contents: Str) {
  path: Path = "{folder}/{name}"
  if io.is_same_file(path, options.survey.path())
      or io.is_same_file(path, options.land.path())
      or (options.classes is some(file) and io.is_same_file(path, file.path())) {
    fail Failure.write_failed("saving {name} would replace an input, so choose another folder")
  }

  io.save(path, contents, durable: false)
}

fn save_all(options: Options, folder: Path, atlas: Atlas, bundled: Bundles, fills: [Fills]) {
  io.make_folders(folder)
  save(options, folder, "edges.csv", atlas.edge_table())

  layout = Layout.of(atlas)
  names = labels.draw(atlas, layout)
  save(options, folder, "summary.svg", summary_sheet.draw(atlas, layout, names, bundled))
  for at, file_name in file_names.for_words(atlas.words.map(word => word.name[..])) {
    drawn = word_sheet.draw(atlas, layout, names, atlas.words[at], fills[at])
    save(options, folder, file_name, drawn)
  }
}

fn fills_by_word(options: Options, atlas: Atlas) -> List<Fills> {
  claim options.fill_gaps or every fills in result { fills.size == 0 }

  if not options.fill_gaps { return atlas.words.map(_ => Fills()) }
  neighbors = atlas.neighbors_by_village()
  atlas.words.map(word => gaps.fill(word, neighbors))
}

fn filled_line(words: [Word], fills: [Fills]) -> Text {
  missing = words.sum(word => word.gap_count()).with_noun("gap", "gaps")
  "Filled {fills.sum(each => each.size).with_commas()} of {missing}.\n"
}

fn report(options: Options, atlas: Atlas, bundled: Bundles, fills: [Fills]) -> Text {
  names = atlas.words.filter(word => word.is_by_class()).map(word => word.name)
  by_class: Text = if names.is_empty() { "" } else { "By class: {names.join("; ")}\n" }
  filled: Text = if options.fill_gaps { filled_line(atlas.words, fills) } else { "" }
  "Mapped {atlas.description()}.\n{by_class}{filled}{bundled.report(atlas)}"
}

fn make_maps(options: Options, folder: Path, atlas: Atlas) {
  claim before io.save(path: _) { refuse_unclassed(atlas.words) returned _ }

  refuse_unclassed(atlas.words)
  for place in atlas.places {
    if not atlas.land.holds(place.spot) {
      io.print_error("isogloss: warning: {place.name} is outside the land outline")
    }
  }

  bundled = bundles.find(atlas, options.bundle)
  fills = fills_by_word(options, atlas)
  save_all(options, folder, atlas, bundled, fills)
  io.write_stdout(report(options, atlas, bundled, fills))
}

// An earlier list may have been filled in since, so it's never replaced.
fn list_forms(path: Path, words: [Word]) {
  io.save_new(path, classes.list(words))
  forms = words.sum(word => word.forms.size).with_noun("form", "forms")
  io.write_stdout("Listed {forms} of {words.size.with_noun("word", "words")}.\n")
}

fn message_line(message: Str) -> LogLine { "isogloss: {system.unquoted_line(message)}" }

fn run(options: Options) {
  // A file is replaced only once it's known not to be an input, and nothing else changes a file.
  claim before io.save(path: saved) { io.is_same_file(saved, options.survey.path()) returned false }
  claim before io.save(path: saved) { io.is_same_file(saved, options.land.path()) returned false }
  claim before io.save(path: saved) {
    if options.classes is some(file) { io.is_same_file(saved, file.path()) returned false }
  }

  claim never uses files except [
    io.read,
    io.read_text,
    io.is_same_file,
    io.make_folders,
    io.save,
    io.save_new,
  ]

  // A list replaces nothing at all.
  claim if options.list_forms is not none { io.save never called }

  atlas = load(options)
  {
    if options.out is some(folder) { make_maps(options, folder.path(), atlas) }
    if options.list_forms is some(file) { list_forms(file.path(), atlas.words) }
  } catch io.Error(error) {
    fail Failure.write_failed("{error}")
  }
}

fn main() -> u8 {
  options = cli.read<Options>("isogloss") catch e { return cli.report(e) }
  run(options) catch failure {
    return match failure {
      :bad_input(message) => io.report(1, message_line(message))
      :write_failed(message) => io.report(3, message_line(message))
    }
  }

  0
}
