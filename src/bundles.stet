// Finds where many borders run together.
import ./atlas { Atlas, CountedEdge }
import ./borders { Neighbors }
import ./lines { Line }
import ./plane { Segment, kilometers, shortest_length }

// How many words have to divide at an edge for it to be part of a bundle.
pub type Threshold = Int where it >= 1

// A line of edges that all reach the threshold, from one end or fork to the next.
pub data Bundle {
  line: Line,
  length: F64,
  weight: F64,  // The length of all the words' borders along it, added up
  fewest: Int,
  most: Int,
  peak: Neighbors,         // The first edge at which the most words divide
  main_words: List<Size>,  // The words whose borders follow at least half of it
}

// `found` has the weightiest first.
pub data Bundles { threshold: Threshold, found: List<Bundle> }

// A segment of an edge, with the words that divide there.
data Stretch { segment: Segment, neighbors: Neighbors, words: List<Size> }

// Half of the highest count, since a fixed share of the words would suit few surveys.
fn usual_threshold(edges: [CountedEdge]) -> Threshold {
  highest = edges.map(counted => counted.words.size).max() else 0
  max(highest.ceil_div(2), 2)
}

fn measure(take line: Line, stretches: [Stretch], word_count: Size) -> Bundle {
  var length = 0.0, followed = List.filled(word_count, 0.0), fewest: Int = word_count
  for member in line.members {
    Stretch { segment, words, .. } = stretches[member]
    length += segment.length()
    for word in words { followed[word] += segment.length() }
    fewest = min(fewest, words.size)
  }

  var main_words = List<Size>()
  for word, distance in followed {
    // Rounding can leave an exact half a little short.
    if 2.0 * distance > length - shortest_length { main_words.push(word) }
  }

  busiest =
    line.members.min_by(member => -stretches[member].words.size) else panic("a line has a segment")
  peak = stretches[busiest]
  weight = followed.sum()
  Bundle { line, length, weight, fewest, most: peak.words.size, peak: peak.neighbors, main_words }
}

pub fn find(atlas: Atlas, chosen: Threshold?) -> Bundles {
  threshold = chosen else usual_threshold(atlas.edges)
  var stretches = List<Stretch>()
  for CountedEdge { edge, words } in atlas.edges {
    if words.size < threshold { continue }
    for segment in edge.segments {
      stretches.push(Stretch { segment, neighbors: edge.neighbors, words })
    }
  }

  found = lines.join(stretches.map(stretch => stretch.segment))
    .map(line => measure(line, stretches, atlas.words.size))
  Bundles { threshold, found: found.sorted_by(bundle => -bundle.weight) }
}

// A, B, … Z, AA, AB and so on. Numbers would be taken for counts on the map.
pub fn letter(rank: Size) -> Text {
  last = Char(u8(65 + rank % 26))
  if rank < 26 { "{last}" } else { "{letter(rank / 26 - 1)}{last}" }
}

pub fn Bundle.description(self) -> Text {
  km = kilometers(@length)
  most = @most.with_noun("word", "words")
  counts = if @fewest == @most { most } else { "{@fewest} to {most}" }
  "{km.to_fixed(if km < 1.0 { 3 } else { 1 })} km, {counts}"
}

pub fn Bundles.report(self, atlas: Atlas) -> Text {
  if @found.is_empty() { return "No edge divides {@threshold} or more words.\n" }

  var report = "Bundles, where {@threshold} or more words divide:\n"
  for rank, bundle in @found {
    report.add(
      "  {letter(rank)}  {bundle.description()}, strongest at {atlas.pair_name(bundle.peak)}\n"
    )
    if not bundle.main_words.is_empty() {
      report.add("     {atlas.word_names(bundle.main_words)}\n")
    }
  }

  report
}
