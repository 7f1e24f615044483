// Puts a word's forms in order: the commonest first, and then the first recorded.
import ./borders { Word }

// A form, by its position in the word's `forms`, and how many villages have it.
pub data Tally { form: Size, villages: Int }

spec fn lists_each_form(tallies: [Tally]) -> Bool {
  every form in 0..tallies.size {
    any tally in tallies { tally.form == form }
  }
}

// Lists the commonest form first.
fn tallies_of(word: Word) -> List<Tally> {
  claim lists_each_form(result)
  claim result.size == word.forms.size

  var tallies = List.filled_by(word.forms.size, form => Tally { form, villages: 0 })
  for record in word.records {
    for form in record { tallies[form].villages += 1 }
  }

  tallies.sorted_by(tally => -tally.villages)
}

// There's a rank for each of the record's forms, and for no other.
spec fn stand_for(ranks: [Size], record: [Size], tallies: [Tally]) -> Bool {
  ranks.size == record.size
    and (every form in record {
      any rank in ranks { rank < tallies.size and tallies[rank].form == form }
    })
    and (every rank in ranks { rank < tallies.size and record.has(tallies[rank].form) })
}

// Each village's forms, as their positions in `tallies`.
fn ranks_by_village(word: Word, tallies: [Tally]) -> List<List<Size>> {
  proved require lists_each_form(tallies)
  claim result.size == word.records.size
  claim every at, record in word.records { stand_for(result[at], record, tallies) }

  var rank_of: List<Size> = List.filled(tallies.size, 0)
  for rank, tally in tallies { rank_of[tally.form] = rank }

  prove every form, rank in rank_of { rank < tallies.size and tallies[rank].form == form }
  word.records.map(record => {
    ranks = record.map(form => rank_of[form]).sorted()

    prove stand_for(ranks, record, tallies)
    ranks
  })
}

pub data Ranking { tallies: List<Tally>, by_village: List<List<Size>> }

pub fn Ranking.of(word: Word) -> Ranking {
  claim result.by_village.size == word.records.size
  claim every at, record in word.records {
    stand_for(result.by_village[at], record, result.tallies)
  }

  tallies = tallies_of(word)
  Ranking { by_village: ranks_by_village(word, tallies), tallies }
}
