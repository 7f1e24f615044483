// Puts a word's forms or its classes in order: the commonest first, and then the first recorded.
import ./borders { Record, Word }

// A form or a class, and how many villages have it. A form's `position` is in the word's `forms`.
pub data Tally { position: Size, name: Text, villages: Int }

// A rank is a position in `tallies`, and `by_village` has each village's ranks.
pub data Ranking { tallies: List<Tally>, by_village: List<List<Size>> }

spec fn lists_each_position(tallies: [Tally]) -> Bool {
  every position in 0..tallies.size {
    any tally in tallies { tally.position == position }
  }
}

spec fn are_named_from(tallies: [Tally], names: [Text]) -> Bool {
  every tally in tallies {
    tally.position < names.size and tally.name == names[tally.position]
  }
}

// Lists the commonest first. Each record has positions in `names`.
fn tallies_of(names: [Text], records: [Record]) -> List<Tally> {
  claim lists_each_position(result) and are_named_from(result, names)
  claim result.size == names.size

  var counts = List.filled(names.size, 0)
  for record in records {
    for position in record { counts[position] += 1 }
  }

  tallies = List.filled_by(names.size, position => {
    Tally { position, name: names[position], villages: counts[position] }
  })

  tallies.sorted_by(tally => -tally.villages)
}

// There's a rank for each position in the record, and for no other.
spec fn stand_for(ranks: [Size], record: [Size], tallies: [Tally]) -> Bool {
  ranks.size == record.size
    and (every position in record {
      any rank in ranks { rank < tallies.size and tallies[rank].position == position }
    })
    and (every rank in ranks { rank < tallies.size and record.has(tallies[rank].position) })
}

fn ranks_by_village(records: [Record], tallies: [Tally]) -> List<List<Size>> {
  proved require lists_each_position(tallies)
  claim result.size == records.size
  claim every at, record in records { stand_for(result[at], record, tallies) }

  var rank_of: List<Size> = List.filled(tallies.size, 0)
  for rank, tally in tallies { rank_of[tally.position] = rank }

  prove every position, rank in rank_of {
    rank < tallies.size and tallies[rank].position == position
  }

  records.map(record => {
    ranks = record.map(position => rank_of[position]).sorted()

    prove stand_for(ranks, record, tallies)
    ranks
  })
}

fn Ranking.of(names: [Text], records: [Record]) -> Ranking {
  claim result.by_village.size == records.size
  claim every at, record in records { stand_for(result.by_village[at], record, result.tallies) }
  claim are_named_from(result.tallies, names)

  tallies = tallies_of(names, records)
  Ranking { by_village: ranks_by_village(records, tallies), tallies }
}

pub fn Ranking.of_forms(word: Word) -> Ranking {
  claim result.by_village.size == word.records.size
  claim every at, record in word.records {
    stand_for(result.by_village[at], record, result.tallies)
  }

  claim are_named_from(result.tallies, word.forms)

  Ranking.of(word.forms, word.records)
}

// A village has a class once, however many of its forms are in it.
pub fn Ranking.of_classes(word: Word) -> Ranking {
  var positions = Map<Text, Size>(), records = List<Record>()
  for record in word.records {
    var classes = Record()
    for name in word.classes_in(record) {
      next = positions.size
      classes.push_unique(positions.get_or_insert(name, next))
    }

    records.push(classes)
  }

  Ranking.of(positions.keys(), records)
}

pub fn Ranking.names(self, ranks: [Size]) -> List<Text> { ranks.map(rank => @tallies[rank].name) }
