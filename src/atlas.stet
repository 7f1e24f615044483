// Puts the survey on the land. Every sheet is drawn from the result.
import ./borders { Neighbors, Word }
import ./cells { Cell }
import ./land { Land }
import ./outline { Outline }
import ./plane { Point, kilometers }
import ./projection { Projection }
import ./survey { Survey }
import ./tables { TableError }
import ./territory { Edge }

pub data Place { name: Text, spot: Point, cell: Cell }

// `words` has the positions of the words that divide at this edge.
pub data CountedEdge { edge: Edge, words: List<Size> }

pub type Atlas {
  pub readonly projection: Projection,
  pub readonly land: Land,
  pub readonly places: List<Place>,
  pub readonly words: List<Word>,
  pub readonly edges: List<CountedEdge>,
}
  // Each village has the land that's nearest to it, and an edge is only where two cells meet.
  claim territory.is_shared_out(
    @land,
    @places.map(place => place.spot),
    @places.map(place => place.cell),
  )
  claim every counted in @edges {
    territory.is_on_a_side(counted.edge, @places.map(place => place.cell))
  }
  // An edge has just the words that divide there, by the rule that the words' own sheets use.
  claim every counted in @edges {
    counted.words.size == @words.count(word => borders.divides(word, counted.edge.neighbors))
  }
  claim every counted in @edges {
    counted.words == borders.positions_dividing(@words, counted.edge.neighbors)
  }

fn spots_of(survey: Survey, outline: Outline) -> List<Point> {
  claim if succeeds {
    result.size == survey.villages.size and every at, village in survey.villages {
      outline.projection.place(village.position) == result[at]
    }
  }

  var taken = Map<Point, Size>()
  for at, village in survey.villages {
    line = village.line
    spot = outline.projection.place(village.position)
      else fail TableError { line, message: "{village.name} is on the far side of the globe" }
    if taken.get(spot) is some(earlier) {
      other = survey.villages[earlier]
      fail TableError {
        line,
        message: "{village.name} is in the same spot as {other.name}, on line {other.line}",
      }
    }

    taken[spot] = at
  }

  taken.keys()
}

pub fn Atlas.of(survey: Survey, outline: Outline) -> Atlas {
  // The places are the survey's villages, in the same order as each word's records.
  claim if succeeds {
    result.words == survey.words
      and result.land.rings == outline.land.rings
      and result.places.size == survey.villages.size
      and every at, village in survey.villages {
        result.places[at].name == village.name
          and outline.projection.place(village.position) == result.places[at].spot
      }
  }

  spots = spots_of(survey, outline)
  shares = territory.share_out(outline.land, spots)
  places = List.filled_by(spots.size, at => {
    Place { name: survey.villages[at].name, spot: spots[at], cell: shares.cells[at] }
  })

  edges = shares.edges.map(edge => {
    CountedEdge { edge, words: borders.dividing_words(survey.words, edge.neighbors) }
  })

  Atlas { projection: outline.projection, land: outline.land, places, words: survey.words, edges }
}

spec fn joins(counted: CountedEdge, one: Int, other: Int) -> Bool {
  Neighbors { first, second } = counted.edge.neighbors
  (first == one and second == other) or (first == other and second == one)
}

pub fn Atlas.neighbors_by_village(self) -> List<List<Size>> {
  // A village's neighbors are just those that it has an edge with.
  claim result.size == @places.size
  claim every village, around in result {
    every other: Size {
      around.has(other) == any counted in @edges { joins(counted, village, other) }
    }
  }

  var neighbors = List.filled(@places.size, List<Size>())
  for counted in @edges {
    Neighbors { first, second } = counted.edge.neighbors
    neighbors[first].push(second)
    neighbors[second].push(first)
  }

  neighbors
}

pub fn Atlas.word_names(self, words: [Size]) -> Text { words.map(at => @words[at].name).join("; ") }

pub fn Atlas.pair_name(self, pair: Neighbors) -> Text {
  "{@places[pair.first].name} | {@places[pair.second].name}"
}

pub fn Atlas.description(self) -> Text {
  "{@words.size.with_noun("word", "words")} in {@places.size.with_noun("village", "villages")}"
}

// A CSV table with a row for each pair of neighbors, even if no word divides them.
pub fn Atlas.edge_table(self) -> Text {
  tables.write(["village", "neighbor", "km", "count", "words"], (edit table) => {
    for CountedEdge { edge, words } in @edges {
      table.write_row([
        @places[edge.neighbors.first].name,
        @places[edge.neighbors.second].name,
        kilometers(edge.length()).to_fixed(3),
        "{words.size}",
        @word_names(words),
      ])
    }
  })
}
