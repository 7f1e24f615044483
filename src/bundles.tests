import ./fixtures { atlas_of }
import ./model { Meeting, Stroke, Study }

// Three words divide the north from the south, and a fourth joins them for the eastern third.
const two_rows = """
  village,x_km,y_km,make,water,time,house
  A,5,5,ch,ss,z,u
  B,15,5,ch,ss,z,u
  C,25,5,ch,ss,z,au
  D,5,15,k,t,t,u
  E,15,15,k,t,t,u
  F,25,15,k,t,t,u
  """

fn report_of(table: Str, threshold: Threshold?) -> Text {
  atlas = atlas_of(table, 30.0, 20.0)
  find(atlas, threshold).report(atlas)
}

test "edges that many words share make one bundle, named by the words that follow it" {
  expect report_of(two_rows, none).lines() == [
    "Bundles, where 2 or more words divide:",
    "  A  30.0 km, 3 to 4 words, strongest at C | F",
    "     make; water; time",
  ]
}

test "the threshold can be chosen" {
  expect report_of(two_rows, 4).lines()[1..]
    == ["  A  10.0 km, 4 words, strongest at C | F", "     make; water; time; house"]
  expect report_of(two_rows, 5) == "No edge divides 5 or more words.\n"
}

test "bundles stop at a fork, and the weightiest comes first" {
  expect report_of(two_rows, 1).lines()[1..] == [
    "  A  20.0 km, 3 words, strongest at A | D",
    "     make; water; time",
    "  B  10.0 km, 4 words, strongest at C | F",
    "     make; water; time; house",
    "  C  10.0 km, 1 word, strongest at B | C",
    "     house",
  ]
}

test "one word alone isn't a bundle" {
  expect report_of("village,x_km,y_km,make\nA,1,1,k\nB,9,1,ch", none)
    == "No edge divides 2 or more words.\n"
}

expect [letter(0), letter(25), letter(26), letter(27), letter(702)] == ["A", "Z", "AA", "AB", "AAA"]

test "a bundle ends at water" {
  atlas = Study { country: model.lake_country(), words: [[:a, :b, :b], [:a, :b, :b]] }.atlas()
  expect find(atlas, none).found.map(bundle => bundle.description())
    == ["40.0 km, 2 words", "20.0 km, 2 words"]
}

// The model's edge that a step of a bundle runs along.
fn meeting_along(meetings: [Meeting], step: Stroke) -> Meeting {
  meetings.first_where(each => each.strokes.any(stroke => model.are_same([step], [stroke], 0.001)))
    else panic("a bundle leaves the edges")
}

test "the bundles cover just the edges that reach the threshold, and are measured truly" (
  seed: u64,
) {
  study = each(Study.random(seed, 7), Study.classed(seed, 7))
  meetings = study.country.meetings()
  highest = meetings.map(meeting => study.count(meeting)).max() else 0
  chosen: Threshold? = each(none, 1, 3)
  bundled = find(study.atlas(), chosen)
  expect bundled.threshold == (chosen else max((highest + 1) / 2, 2))

  strong = meetings.filter(meeting => study.count(meeting) >= bundled.threshold)
  covered = bundled.found.flat_map(bundle => model.steps_through(bundle.line.points))
  expect model.are_same(covered, strong.flat_map(meeting => meeting.strokes), 0.001)
  expect bundled.found.map(bundle => -bundle.weight).is_sorted()

  for bundle in bundled.found {
    steps = model.steps_through(bundle.line.points)
      .map(step => (step.length(), meeting_along(meetings, step)))
    counts = steps.map(((_, meeting)) => study.count(meeting))
    expect counts.min() == bundle.fewest and counts.max() == bundle.most
    peak = steps[counts.find(bundle.most) else panic("it's the highest")].1
    expect bundle.peak == Neighbors { first: peak.first, second: peak.second }

    length = steps.sum(step => step.0)
    weight = steps.sum(((km, meeting)) => km * F64(study.count(meeting)))
    expect kilometers(bundle.length).is_near(length, 1e-6)
    expect kilometers(bundle.weight).is_near(weight, 1e-6)
    for word in 0..7 {
      followed = steps.filter(step => study.divides(word, step.1)).sum(step => step.0)
      expect bundle.main_words.has(word) == (followed > length - followed - 0.001)
    }
  }
}

test "a word that follows exactly half of a bundle is named, however it slants" {
  // Two rows of villages face each other. Word a divides six pairs of them, and word b three.
  (east, north) = (each(1..8), each(0..8))
  var table = "village,x_km,y_km,a,b"
  for at, cells in [",", "q,q", "q,q", "q,q", "q,", "q,", "q,", ","] {
    (x, y) = (50 + at * east, 50 + at * north)
    table.add("\nL{at},{x - north},{y + east},p,p\nR{at},{x + north},{y - east},{cells}")
  }

  atlas = atlas_of(table, 200.0, 200.0)
  expect find(atlas, 1).found.map(bundle => bundle.main_words) == [[0, 1]]
}

test "a bundle of less than a kilometer is measured to the meter" {
  atlas = atlas_of("village,x_km,y_km,a,b\nA,1,0,p,p\nB,9,0,q,q", 20.0, 0.025)
  expect find(atlas, none).found[0].description() == "0.025 km, 2 words"
}
