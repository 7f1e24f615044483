// How a run takes the marks, quotes and line breaks in the students' tables.
import server/scenarios { read_file, run_command }
import ../geojson { box, polygon }
import ./harness { bundle_lines, by_class, command, printed, refusal, square, wedge, with_inputs }

const oblong = polygon([box(0, 0, 20, 10)])

test "characters that can't be seen make no border, and don't reach the terminal" with scenarios {
  table = """
    village,x_km,y_km,make,I,apple
    Aue\u{1b},5,5,maken,ik,appel
    Berg,15,5,\u{200e},ich,ap\u{ad}pel
    """
  with_inputs(square, table, () => {
    expect bundle_lines() == ["  A  20.0 km, 1 word, strongest at Aue | Berg", "     I"]
  })
}

test "a mark for no record makes no border" with scenarios {
  table = """
    village,x_km,y_km,make,water,time,that,pound,us,I,village hall,apple
    West,5,5,maken,water,tid,dat,pund,us,ik,saal,appel
    East,15,5,--,??,n.a.,−,…,N/a,ik; ??,‐ ? .,apfel
    """
  with_inputs(oblong, table, () => {
    expect bundle_lines() == ["  A  10.0 km, 1 word, strongest at West | East", "     apple"]
  })
}

test "a form that's like a mark still makes a border" with scenarios {
  table = """
    village,x_km,y_km,on,final t,ending,plural,make,that
    West,5,5,an,t,e,-s,maken,dat
    East,15,5,na,ʔ,∅,-en,maken?,„das“
    """
  with_inputs(oblong, table, () => {
    expect bundle_lines() == [
      "  A  10.0 km, 6 words, strongest at West | East",
      "     on; final t; ending; plural; make; that",
    ]
  })
}

test "a ditto mark that a spreadsheet saved is refused, and nothing is saved" with scenarios {
  with_inputs(square, "village,x_km,y_km,make\nWest,5,5,maken\nEast,15,5,\"\"\"\"\n", () => {
    expect run_command(command)
      == refusal(1, "survey, line 3: a cell has a ditto mark, so write the form out")
    expect read_file("maps/edges.csv") is none
  })
}

test "a line break between two ditto marks is refused" with scenarios {
  answers = """
    village;x_km;y_km;make;us
    Altau;5;5;maken;uns
    Birkau;15;5;";uns
    Dornau;25;5;";ūs
    Erlau;35;5;machen;ūs
    """
  with_inputs(wedge, answers, () => {
    message = "a quote here takes in the rows below it, so write out any ditto marks"
    expect run_command(command) == refusal(1, "survey, line 3: {message}")
  })
}

test "a line break among a class table's forms is a space" with scenarios {
  answers = "village,x_km,y_km,us\nAltau,5,5,uns\nBirkau,15,5,üns\nDornau,25,5,uus\nErlau,35,5,ūs\n"
  with_inputs(
    wedge,
    answers,
    "word;form;class\nus;\"uns; üns;\nuus\";n kept\nus;ūs;n lost\n",
    () => {
      expect run_command("{by_class} --bundle 1") == printed([
        "Mapped 1 word in 4 villages.",
        "By class: us",
        "Bundles, where 1 or more words divide:",
        "  A  13.0 km, 1 word, strongest at Dornau | Erlau",
        "     us",
      ])
    },
  )
}

test "a line break in a survey's cell or in a note is a space" with scenarios {
  answers = """
    village;x_km;y_km;make;us
    Altau;5;5;"maken; make;
    machen";"uns; üns; us"
    Birkau;15;5;"machen; make; maken";uns
    Dornau;25;5;maken;ūs
    """
  class_table = """
    word,form,class,note
    us,uns; üns,n kept,"Wenker, map 3, sheet 2, north
    check again"
    us,us; ūs,n lost,
    """
  with_inputs(wedge, answers, class_table, () => {
    expect run_command(by_class) == printed([
      "Mapped 2 words in 3 villages.",
      "By class: us",
      "Bundles, where 2 or more words divide:",
      "  A  12.0 km, 2 words, strongest at Birkau | Dornau",
      "     make; us",
    ])
  })
}
