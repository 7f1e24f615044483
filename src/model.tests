// A slow, plain model of where the edges run, for small generated maps. It works from the rules in
// NOTES.md, and shares no geometry with the program. Everything is in kilometers.
import random
import ./atlas { Atlas }
import ./classes
import ./geojson
import ./outline
import ./plane { Point }
import ./survey

pub data Spot { x: F64, y: F64 }
pub data Stroke { from: Spot, to: Spot }

pub fn Spot.distance(self, other: Spot) -> F64 { (@x - other.x).hypot(@y - other.y) }

pub fn Stroke.length(self) -> F64 { @from.distance(@to) }

pub fn Stroke.at(self, fraction: F64) -> Spot {
  Spot { x: @from.x + (@to.x - @from.x) * fraction, y: @from.y + (@to.y - @from.y) * fraction }
}

// Converts the program's points, which are in decimeters.
pub fn steps_through(points: [Point]) -> List<Stroke> {
  spots = points.map(each => Spot { x: F64(each.x) / 10_000.0, y: F64(each.y) / 10_000.0 })
  List.filled_by(spots.size - 1, at => Stroke { from: spots[at], to: spots[at + 1] })
}

// Whether two lists have the same strokes, in any order and direction.
pub fn are_same(drawn: [Stroke], expected: [Stroke], tolerance: F64) -> Bool {
  var unmatched = copy drawn
  for Stroke { from, to } in expected {
    at = unmatched.find_where(each => {
      max(each.from.distance(from), each.to.distance(to)) <= tolerance
        or max(each.from.distance(to), each.to.distance(from)) <= tolerance
    }) else return false

    unmatched.remove(at)
  }

  unmatched.is_empty()
}

// The land is a square of four tiles by four, some of which are water. They make lakes, bays,
// straits and islands. Villages stand 10 km apart on a lattice, so there are many ties, and edges
// often run along a shore or through its corners.
const tile_size = 20.0
pub const land_size = 80.0
pub type Tile = (TileIndex, TileIndex)
pub type Node = (NodeIndex, NodeIndex)
type TileIndex = Int where 0 <= it <= 3
type NodeIndex = Int where -1 <= it <= 8

pub data Country { water: Set<Tile>, villages: List<Spot> }

// The line between the land of two villages, which water may break into several strokes.
pub data Meeting { first: Size, second: Size, strokes: List<Stroke> }

pub fn Country.of(water: [Tile], nodes: [Node]) -> Country {
  villages = Set.of(nodes).map(((x, y)) => Spot { x: 10.0 * F64(x), y: 10.0 * F64(y) })
  Country { water: Set.of(water), villages }
}

fn square(x: F64, y: F64, size: F64) -> List<Spot> {
  [
    Spot { x, y },
    Spot { x: x + size, y },
    Spot { x: x + size, y: y + size },
    Spot { x, y: y + size },
  ]
}

// The shore, and then a lake for each tile of water.
pub fn Country.rings(self) -> List<List<Spot>> {
  [square(0.0, 0.0, land_size)]
    + @water.map(((x, y)) => square(F64(x) * tile_size, F64(y) * tile_size, tile_size))
}

// What the program makes of this country. Village 0 is named V0, and word 0 is named w0. Each word
// has a cell of the survey for each village.
pub fn Country.atlas(self, words: [List<Text>], class_rows: Str = "") -> Atlas {
  var table = "village,x_km,y_km"
  for at in 0..words.size { table.add(",w{at}") }
  for at, village in @villages {
    table.add("\nV{at},{village.x},{village.y}")
    for word in words { table.add(",{word[at]}") }
  }

  rings = @rings().map(ring => geojson.ring(ring.map(spot => (spot.x, spot.y))))
  land = outline.read(geojson.polygon(rings), :kilometers)
  var answers = survey.read(table)
  found = classes.read("word,form,class{class_rows}", answers.words)
  answers.words = answers.words.map(word => found.classify(word))
  Atlas.of(answers, land)
}

pub fn Country.is_land(self, spot: Spot) -> Bool {
  column = TileIndex.of((spot.x / tile_size).floor().to_int_clamped()) else return false
  row = TileIndex.of((spot.y / tile_size).floor().to_int_clamped()) else return false
  not @water.has((column, row))
}

// The corner of the smallest box that holds the land.
pub fn Country.southwest(self) -> Spot {
  tiles = List
    .filled_by(16, at => Spot { x: F64(at % 4) * tile_size, y: F64(at / 4) * tile_size })
    .filter(corner => @is_land(corner))
  Spot { x: tiles.map(corner => corner.x).min() else panic("it's all water"), y: tiles[0].y }
}

pub fn Country.nearest(self, spot: Spot) -> Size {
  @villages.find_min_by(village => village.distance(spot)) else panic("there are villages")
}

// Spots all over the square, leaving out any that are too close to a tie to read off a sheet.
pub fn Country.clear_spots(self) -> List<Spot> {
  spots =
    List.filled_by(256, at => Spot { x: 1.3 + 5.0 * F64(at % 16), y: 2.9 + 5.0 * F64(at / 16) })
  spots.filter(spot => {
    least = @villages[@nearest(spot)].distance(spot)
    @villages.count(village => village.distance(spot) < least + 0.1) == 1
  })
}

// Whether a step of a centimeter toward a village, from this spot, ends on that village's land.
fn Country.touches(self, spot: Spot, village: Size, rival: Size) -> Bool {
  (home, away) = (@villages[village], @villages[rival])
  step = 1e-5 / home.distance(away)
  beside = Spot { x: spot.x + (home.x - away.x) * step, y: spot.y + (home.y - away.y) * step }
  @is_land(beside) and @nearest(beside) == village
}

// Where along the line a measure is zero, given that it changes at a steady rate.
fn zero_of(line: Stroke, measure: fn(Spot) -> F64) -> F64 {
  measure(line.from) / (measure(line.from) - measure(line.to))
}

// Cuts the line that's halfway between two villages wherever anything could change, and keeps the
// pieces that have one's land on one side, and the other's on the other.
fn Country.strokes_between(self, first: Size, second: Size) -> List<Stroke> {
  (one, other) = (@villages[first], @villages[second])
  middle = Stroke { from: one, to: other }.at(0.5)
  across = Stroke {
    from: middle,
    to: Spot { x: middle.x + other.y - one.y, y: middle.y + one.x - other.x },
  }

  var cuts = List<F64>()
  for shore in [0.0, 20.0, 40.0, 60.0, 80.0] {
    cuts.extend([zero_of(across, spot => spot.x - shore), zero_of(across, spot => spot.y - shore)])
  }

  for third in @villages {
    cuts.push(zero_of(across, spot => {
      (spot.x - one.x).powi(2)
        + (spot.y - one.y).powi(2)
        - (spot.x - third.x).powi(2)
        - (spot.y - third.y).powi(2)
    }))
  }

  ends = cuts.filter(cut => cut.is_finite()).sorted_by(cut => cut).map(cut => across.at(cut))
  var strokes = List<Stroke>()
  for at in 1..ends.size {
    piece = Stroke { from: ends[at - 1], to: ends[at] }
    center = piece.at(0.5)
    if piece.length() < 1e-6 { continue }
    if not (@touches(center, first, second) and @touches(center, second, first)) { continue }
    if edit strokes.last() is some(previous) and previous.to.distance(piece.from) < 1e-6 {
      previous.to = piece.to
    } else {
      strokes.push(piece)
    }
  }

  strokes
}

// Tries every pair of villages.
pub fn Country.meetings(self) -> List<Meeting> {
  var found = List<Meeting>()
  for first in 0..@villages.size {
    for second in first + 1..@villages.size {
      strokes = @strokes_between(first, second)
      if not strokes.is_empty() { found.push(Meeting { first, second, strokes }) }
    }
  }

  found
}

// For each village, those that it meets, in order.
pub fn Country.neighbors(self) -> List<List<Size>> {
  meetings = @meetings()
  List.filled_by(@villages.size, village => {
    meetings.filter(meeting => meeting.second == village).map(meeting => meeting.first)
      + meetings.filter(meeting => meeting.first == village).map(meeting => meeting.second)
  })
}

// A cell of the survey, and the forms that it means, as one letter each in alphabetical order.
pub table Answer | cell: Str | forms: Str {
  blank          | ""        | ""
  dash           | "-"       | ""
  unknown        | "??;n.a." | ""
  a              | "a"       | "a"
  b              | "b"       | "b"
  c              | "c"       | "c"
  partly_known   | "--;a"    | "a"
  both           | "a;b"     | "ab"
  swapped        | "b;a"     | "ab"
  overlap        | "b;c"     | "bc"
  three          | "c;d;a"   | "acd"
}

pub fn differ(one: Answer, other: Answer) -> Bool {
  one.forms != "" and other.forms != "" and one.forms != other.forms
}

// `words` has each word's answer in each village. `keys` has the classes of a, b, c and d, for the
// words that are compared by class. Each is a capital, or a dash if the form is set aside.
pub data Study { country: Country, words: List<List<Answer>>, keys: Map<Size, Text> = Map() }

pub fn Study.atlas(self) -> Atlas {
  var class_rows = ""
  for word, key in @keys {
    for at, form in "abcd".bytes { class_rows.add("\nw{word},{Char(form)},{Char(key[at])}") }
  }

  @country.atlas(@words.map(word => word.map(answer => copy answer.cell)), class_rows)
}

// A key is ignored if no village has any of its forms.
pub fn Study.is_by_class(self, word: Size) -> Bool {
  @keys.has(word) and @words[word].any(answer => answer.forms != "")
}

// The forms or the classes that a village is compared by, as one letter each in alphabetical order.
pub fn Study.compared(self, word: Size, village: Size) -> List<u8> {
  forms = @words[word][village].forms.bytes
  key = @keys.get(word) else return copy forms
  "XYZ".bytes.filter(class => forms.any(form => key[form - 'a'] == class))
}

pub fn Study.divides(self, word: Size, meeting: Meeting) -> Bool {
  (one, other) = (@compared(word, meeting.first), @compared(word, meeting.second))
  not one.is_empty() and not other.is_empty() and one != other
}

// The forms or classes that each village's gap is filled with, which are none if it isn't filled.
pub fn Study.guesses(self, word: Size) -> List<List<u8>> {
  var guesses = List<List<u8>>()
  for village, neighbors in @country.neighbors() {
    votes = neighbors.map(other => @compared(word, other)).filter(vote => not vote.is_empty())
    is_filled = @words[word][village].forms == "" and votes.size >= 2 and Set.of(votes).size == 1
    guesses.push(if is_filled { votes[0] } else { [] })
  }

  guesses
}

fn Study.words_at(self, meeting: Meeting) -> List<Int> {
  List.filled_by(@words.size, word => word).filter(word => @divides(word, meeting))
}

pub fn Study.count(self, meeting: Meeting) -> Int { @words_at(meeting).size }

pub fn Study.names_at(self, meeting: Meeting) -> Text {
  @words_at(meeting).map(word => "w{word}").join("; ")
}

// Up to 14 villages, with anything from no water to a scattering of islands.
pub fn Study.random(seed: u64, word_count: Size) -> Study {
  var rng = random.new(seed)
  water: List<Tile> = List.filled_by(rng.below(9), _ => (rng.below(4), rng.below(4)))
  nodes: List<Node> =
    List.filled_by(rng.between(1, 14), _ => (rng.between(-1, 8), rng.between(-1, 8)))
  country = Country.of(water, nodes)
  words = List.filled_by(word_count, _ => {
    List.filled_by(country.villages.size, _ => Answer.all[rng.below(Answer.all.size)])
  })

  Study { country, words }
}

// The same, with classes for the first word and every second one after it.
pub fn Study.classed(seed: u64, word_count: Size) -> Study {
  var study = Study.random(seed, word_count), rng = random.new(~seed)
  for word in 0..word_count by 2 {
    study.keys[word] = List.filled_by(4, _ => "{Char("XXYZ-"[rng.below(5)])}").join("")
  }

  study
}

// One word, with many gaps and one answer that's common, so that a gap's neighbors often agree.
pub fn Study.patchy(seed: u64, is_classed: Bool) -> Study {
  var study = if is_classed { Study.classed(seed, 1) } else { Study.random(seed, 1) }
  var rng = random.new(seed +% 1)
  common = Answer.all[rng.below(Answer.all.size)]
  for edit answer in study.words[0] {
    match rng.below(4) {
      0 => answer = :blank
      1 | 2 => answer = common
      else => {}
    }
  }

  study
}

// A lake breaks the edge between villages 0 and 1, and a bay shortens the one between 1 and 2.
pub fn lake_country() -> Country { Country.of([(1, 1), (3, 3)], [(1, 3), (5, 3), (8, 3)]) }

test "the model finds the edges that were worked out by hand" {
  meetings = lake_country().meetings()
  expect meetings.map(meeting => (meeting.first, meeting.second)) == [(0, 1), (1, 2)]

  lines = meetings.flat_map(meeting => meeting.strokes)
  expect lines.map(line => (line.from.x, line.to.y.round(), line.from.y.round()))
    == [(30.0, 40.0, 80.0), (30.0, 0.0, 20.0), (65.0, 0.0, 60.0)]
}
