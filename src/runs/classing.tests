// Runs with --classes and --list-forms.
import server/scenarios { read_file, read_file_bytes, run_command, write_file }
import ../geojson { box, polygon }
import ./harness {
  by_class, command, four_villages, listed_rows, listing, printed, refusal, saved_page, wedge,
  with_inputs,
}

test "the report and the summary say which words are compared by class" with scenarios {
  answers = """
    village,x_km,y_km,make,water,potato
    Altau,5,5,maken,water,tüffel
    Birkau,15,5,make,watər,tüffel
    Dornau,25,5,machen,wasser,tüffel
    Erlau,35,5,mache,wassər,erdapfel
    """
  class_table = """
    word,form,class
    water,water; watər,t
    water,wasser; wassər,ss
    make,maken,k
    make,make,k
    make,machen; mache; macha,ch
    potato,tüffel,
    """
  with_inputs(wedge, answers, class_table, () => {
    expect run_command(by_class) == printed([
      "Mapped 3 words in 4 villages.",
      "By class: make; water",
      "Bundles, where 2 or more words divide:",
      "  A  12.0 km, 2 words, strongest at Birkau | Dornau",
      "     make; water",
    ])
    expect saved_page("summary.svg").texts().has("3 words in 4 villages, 2 words compared by class")

    expect run_command(command).exit_code == 0
    expect saved_page("summary.svg").texts().has("3 words in 4 villages")
  })
}

test "a form that's set aside makes no border" with scenarios {
  answers = """
    village,x_km,y_km,make
    Altau,5,5,maken; tun
    Birkau,15,5,maken; make
    Dornau,25,5,make; machen
    Erlau,35,5,machen; tun
    Felsau,45,5,tun
    Grünau,55,5,maken
    """
  with_inputs(
    wedge,
    answers,
    "word,form,class\nmake,maken; make,k\nmake,machen,ch\nmake,tun,-\n",
    () => {
      expect run_command("{by_class} --bundle 1") == printed([
        "Mapped 1 word in 6 villages.",
        "By class: make",
        "Bundles, where 1 or more words divide:",
        "  A  13.0 km, 1 word, strongest at Dornau | Erlau",
        "     make",
        "  B  12.0 km, 1 word, strongest at Birkau | Dornau",
        "     make",
      ])
    },
  )
}

test "only the last --classes counts, and - sets a form aside even beside +" with scenarios {
  answers = "village,x_km,y_km,make,us\nAltau,5,5,maken,uns\nBirkau,15,5,machen,üns\n"
  with_inputs(polygon([box(0, 0, 20, 10)]), answers, () => {
    write_file("first.csv", "word,form,class\nus,uns; üns,n kept\n")
    write_file("second.csv", "word,form,class\nmake,machen,+\nmake,maken,-\n")
    expect run_command("{command} --classes first.csv --classes second.csv --bundle 1") == printed([
      "Mapped 2 words in 2 villages.",
      "By class: make",
      "Bundles, where 1 or more words divide:",
      "  A  10.0 km, 1 word, strongest at Altau | Birkau",
      "     us",
    ])
  })
}

test "a spreadsheet's class table is read, and an unknown word gets a warning" with scenarios {
  answers = """
    village,x_km,y_km,house,out,us
    Altau,5,5,hūs,ūt,ūs
    Birkau,15,5,hus,ut,us
    Dornau,25,5,haus,us,uns
    Erlau,35,5,--,ūs,uns
    """
  class_table = """
    \u{feff}word;form;class;note
    house;hu\u{304}s;u;long
    house; hus ;u;
    house;haus;au;
    house;haus;au;again
    out;"ūt; ut";t;
    out;"us; ūs";s;
    us;ūs;long;
    us;us;short;
    us;uns;short;
    apple;appel;p;
    """
  with_inputs(wedge, answers, class_table, () => {
    result = run_command("{by_class} --bundle 1")
    expect result.exit_code == 0
      and result.stdout.lines() == [
        "Mapped 3 words in 4 villages.",
        "By class: house; out; us",
        "Bundles, where 1 or more words divide:",
        "  A  12.0 km, 2 words, strongest at Birkau | Dornau",
        "     house; out",
        "  B  11.0 km, 1 word, strongest at Altau | Birkau",
        "     us",
      ]
    expect result.stderr
      == "isogloss: warning: the word \"apple\" is in the class table, but not the survey\n"
  })
}

test "a wrong or unfinished class table is refused, and nothing is saved" with scenarios {
  answers = """
    village,x_km,y_km,make,I,us
    Altau,5,5,maken,ik,us
    Birkau,15,5,moken,ik,us
    Dornau,25,5,machen,ich,uns
    Erlau,35,5,machen; makə,ich,uns
    """
  start = "word,form,class\nmake,maken,k\nmake,machen,ch\n"
  with_inputs(wedge, answers, start + "make,moken,\nus,us,-", () => {
    forms = `"make" has moken; makə, and "us" has uns`
    expect run_command(by_class)
      == refusal(1, "classes: some forms are neither classed nor set aside: {forms}")

    write_file("classes.csv", start + "make,maken,?\n")
    clash = `the form "maken" of "make" is set aside here, but in class "k" on line 2`
    expect run_command(by_class) == refusal(1, "classes, line 4: {clash}")

    write_file("classes.csv", concat([start, [0xe4]]))
    expect run_command(by_class) == refusal(1, "\"classes.csv\": it isn't UTF-8 text")
    expect run_command("{command} --classes x") == refusal(1, "\"x\": no such file or folder")
    expect read_file("maps/edges.csv") is none
  })
}

test "a list is safe in a spreadsheet, is never replaced, and can be given back" with scenarios {
  answers = """
    village,x_km,y_km,plural,the
    Altau,5,5,-en,'t
    Birkau,15,5,-e,het
    Dornau,25,5,-s,de
    Erlau,35,5,∅,de
    """
  class_table = """
    word,form,class
    plural,-en; -e,-e(n)
    plural,-s,-s
    plural,∅,-
    the,'t; het,t
    the,de,d
    """
  with_inputs(wedge, answers, class_table, () => {
    expect run_command("{listing} --classes classes.csv") == printed(["Listed 7 forms of 2 words."])
    expect read_file("maps/edges.csv") is none

    again = run_command(listing)
    expect again.exit_code == 3 and again.stdout == "" and again.stderr.contains("exists")
    expect read_file_bytes("listed.csv") is some(bytes) and bytes.starts_with("\u{feff}")
    expect listed_rows() == [
      "word|form|class|villages",
      "plural|'-en|'-e(n)|1",
      "plural|'-e|'-e(n)|1",
      "plural|'-s|'-s|1",
      "plural|∅|'-|1",
      "the|de|d|2",
      "the|'t|t|1",
      "the|het|t|1",
    ]

    expect run_command("{command} --classes listed.csv --bundle 1") == printed([
      "Mapped 2 words in 4 villages.",
      "By class: plural; the",
      "Bundles, where 1 or more words divide:",
      "  A  12.0 km, 2 words, strongest at Birkau | Dornau",
      "     plural; the",
    ])
  })
}

test "a list leaves unknown classes empty, but a wrong class table is refused" with scenarios {
  with_inputs(wedge, four_villages, "word,form,class\nI,,k", () => {
    expect run_command("{listing} --classes classes.csv")
      == refusal(1, "classes, line 2: the row has no form")
    expect read_file("listed.csv") is none

    write_file("classes.csv", "word,form,class\nI,ich,ch")
    expect run_command("{listing} --classes classes.csv") == printed(["Listed 6 forms of 3 words."])
    expect listed_rows()[1..5] == ["make|maken||2", "make|machen||2", "I|ik||3", "I|ich|ch|2"]
  })
}
