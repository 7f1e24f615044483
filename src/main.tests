// What the command refuses, and which files it may replace. The other tests that run it are in
// runs/, by subject.
import server/scenarios { read_file, run_command, write_file }
import ./geojson { box, polygon }
import ./runs/harness {
  command, four_villages, listing, printed, refusal, saved, saved_page, square, with_inputs,
}

test "a run either lists or draws" with scenarios {
  with_inputs(square, "village,x_km,y_km,make\nAue,5,5,maken", () => {
    for wrong in ["{listing} --out maps", "land.json survey.csv"] {
      result = run_command(wrong)
      expect result.exit_code == 2 and result.stderr.contains("give either --out or --list-forms")
    }

    expect run_command(listing) == printed(["Listed 1 form of 1 word."])
  })
}

test "bad input is refused, and nothing is saved" with scenarios {
  with_inputs(square, four_villages + "\nEms,5.0,5,,,", () => {
    expect run_command(command)
      == refusal(1, "survey, line 6: Ems is in the same spot as Aue, on line 2")
    expect run_command("land.json x --out maps") == refusal(1, "\"x\": no such file or folder")
    write_file("land.json", `{"type":"Point"}`)
    expect run_command(command) == refusal(1, "outline: there's no polygon with any area")
    expect run_command("land.json survey.csv").exit_code == 2
    expect read_file("maps/edges.csv") is none
  })
}

test "two villages in one spot are refused, however it's written" with scenarios {
  answers = "village,x_km,y_km,make\nAltau,5,5,maken\nBirkau,5.0,5,machen\n"
  with_inputs(polygon([box(0, 0, 20, 10)]), answers, () => {
    expect run_command(command)
      == refusal(1, "survey, line 3: Birkau is in the same spot as Altau, on line 2")
  })
}

test "a survey that isn't UTF-8, or whose lines end in a bare CR, is refused" with scenarios {
  with_inputs(square, four_villages.replace("\n", "\r"), () => {
    expect run_command(command) == refusal(1, "survey, line 1: a CR isn't followed by an LF")
    write_file("survey.csv", concat([four_villages, [0xe4]]))
    expect run_command(command) == refusal(1, "\"survey.csv\": it isn't UTF-8 text")
  })
}

test "an input is never overwritten" with scenarios {
  with_inputs(square, four_villages, () => {
    write_file("edges.csv", four_villages)
    expect run_command("land.json edges.csv --out .")
      == refusal(3, "saving edges.csv would replace an input, so choose another folder")
    expect read_file("edges.csv") == four_villages

    write_file("word-i.svg", square)
    expect run_command("word-i.svg survey.csv --out .")
      == refusal(3, "saving word-i.svg would replace an input, so choose another folder")
    expect read_file("word-i.svg") == square
    expect run_command("land.json survey.csv --out land.json").exit_code == 3
  })
}

test "a survey named edges.csv stops the run before anything is saved" with scenarios {
  answers = "village,x_km,y_km,make\nAltau,5,5,maken\nBirkau,15,5,machen\n"
  with_inputs(polygon([box(0, 0, 20, 10)]), "", () => {
    write_file("edges.csv", answers)
    expect run_command("land.json edges.csv --out .")
      == refusal(3, "saving edges.csv would replace an input, so choose another folder")
    expect read_file("edges.csv") == answers and read_file("summary.svg") is none
  })
}

test "the class table is never overwritten" with scenarios {
  with_inputs(square, four_villages, () => {
    write_file("edges.csv", "word,form,class")
    expect run_command("land.json survey.csv --out . --classes edges.csv")
      == refusal(3, "saving edges.csv would replace an input, so choose another folder")
    expect read_file("edges.csv") == "word,form,class"
  })
}

test "a second run replaces its own files, and leaves any others" with scenarios {
  with_inputs(square, four_villages, () => {
    expect run_command(command).exit_code == 0
    apple = saved("word-apple.svg")
    write_file("survey.csv", "village,x_km,y_km,make\nAue,5,5,moken")
    expect run_command(command).exit_code == 0
    expect saved_page("word-make.svg").tooltips().has("Aue: moken")
    expect saved("word-apple.svg") == apple
  })
}
