// Guesses a missing record from the neighbors' records. The guesses are kept apart from the word,
// so they can't make a border, change a count or lead to another guess.
import ./borders { Neighbors, Word, divides, has_a_say }

// For each village whose gap is filled, one of the neighbors that it's filled from.
pub type Fills = Map<Size, Size>

// At least two of the villages have a say, and no two differ.
spec fn agree(word: Word, villages: [Size]) -> Bool {
  (any one in villages {
    has_a_say(word, one) and any other in villages { other != one and has_a_say(word, other) }
  })
    and every first in villages {
      every second in villages { not divides(word, Neighbors { first, second }) }
    }
}

fn source_among(word: Word, neighbors: [Size]) -> Size? {
  claim (result is not none) == agree(word, neighbors)
  claim if result is some(source) { neighbors.has(source) and has_a_say(word, source) }

  source = try neighbors.first_where(village => word.has_a_say(village))
  is_seconded = neighbors.any(other => other != source and word.has_a_say(other))
  is_disputed =
    neighbors.any(other => word.border(Neighbors { first: source, second: other }) is not none)
  proof borders.agree_through(word, source)
  if is_seconded and not is_disputed { source } else { none }
}

pub fn fill(word: Word, neighbors: [List<Size>]) -> Fills {
  require neighbors.size == word.records.size

  // A record is never covered up by a guess.
  claim every village, _ in result {
    village < word.records.size and word.records[village].size == 0
  }

  // A gap is filled just if its neighbors agree, and from one of those that have a say.
  claim every village, around in neighbors {
    result.has(village) == (word.records[village].size == 0 and agree(word, around))
  }

  claim every village, source in result {
    village < neighbors.size and neighbors[village].has(source) and has_a_say(word, source)
  }

  var fills = Fills()
  for village, record in word.records {
    if record.is_empty() and source_among(word, neighbors[village]) is some(source) {
      fills[village] = source
    }
  }

  fills
}
