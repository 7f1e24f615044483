import ./fixtures { atlas_of }

// Three words divide the north from the south, and a fourth joins them for the eastern third.
const two_rows = """
  village,x_km,y_km,make,water,time,house
  A,5,5,ch,ss,z,u
  B,15,5,ch,ss,z,u
  C,25,5,ch,ss,z,au
  D,5,15,k,t,t,u
  E,15,15,k,t,t,u
  F,25,15,k,t,t,u
  """

fn report_of(table: Str, threshold: Threshold?) -> Text {
  atlas = atlas_of(table, 30.0, 20.0)
  find(atlas, threshold).report(atlas)
}

test "edges that many words share make one bundle, named by the words that follow it" {
  expect report_of(two_rows, none).lines() == [
    "Bundles, where 2 or more words divide:",
    "  A  30.0 km, 3 to 4 words, strongest at C | F",
    "     make; water; time",
  ]
}

test "the threshold can be chosen" {
  expect report_of(two_rows, 4).lines()[1..]
    == ["  A  10.0 km, 4 words, strongest at C | F", "     make; water; time; house"]
  expect report_of(two_rows, 5) == "No edge divides 5 or more words.\n"
}

test "bundles stop at a fork, and the weightiest comes first" {
  expect report_of(two_rows, 1).lines()[1..] == [
    "  A  20.0 km, 3 words, strongest at A | D",
    "     make; water; time",
    "  B  10.0 km, 4 words, strongest at C | F",
    "     make; water; time; house",
    "  C  10.0 km, 1 word, strongest at B | C",
    "     house",
  ]
}

test "one word alone isn't a bundle" {
  expect report_of("village,x_km,y_km,make\nA,1,1,k\nB,9,1,ch", none)
    == "No edge divides 2 or more words.\n"
}

expect [letter(0), letter(25), letter(26), letter(27), letter(702)] == ["A", "Z", "AA", "AB", "AAA"]
