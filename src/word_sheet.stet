// One word's sheet: each village's land tinted by its forms, and the borders between them.
import markup
import ./atlas { Atlas, CountedEdge, Place }
import ./borders { Border, Word }
import ./lines
import ./plane { Segment }
import ./sheet { Layout, LegendRow, Sheet, ink }
import ./symbols

// A form, by its position in the word's `forms`, and how many villages have it.
data Tally { form: Size, villages: Int }

spec fn lists_each_form(tallies: [Tally]) -> Bool {
  every form in 0..tallies.size {
    any tally in tallies { tally.form == form }
  }
}

// Lists the commonest form first.
fn tallies_of(word: Word) -> List<Tally> {
  claim lists_each_form(result)
  claim result.size == word.forms.size

  var tallies = List.filled_by(word.forms.size, form => Tally { form, villages: 0 })
  for record in word.records {
    for form in record { tallies[form].villages += 1 }
  }

  tallies.sorted_by(tally => -tally.villages)
}

// There's a rank for each of the record's forms, and for no other.
spec fn stand_for(ranks: [Size], record: [Size], tallies: [Tally]) -> Bool {
  ranks.size == record.size
    and (every form in record {
      any rank in ranks { rank < tallies.size and tallies[rank].form == form }
    })
    and (every rank in ranks { rank < tallies.size and record.has(tallies[rank].form) })
}

// Each village's forms, as their positions in `tallies`.
fn ranks_by_village(word: Word, tallies: [Tally]) -> List<List<Size>> {
  proved require lists_each_form(tallies)
  claim result.size == word.records.size
  claim every at, record in word.records { stand_for(result[at], record, tallies) }

  var rank_of: List<Size> = List.filled(tallies.size, 0)
  for rank, tally in tallies { rank_of[tally.form] = rank }

  prove every form, rank in rank_of { rank < tallies.size and tallies[rank].form == form }
  word.records.map(record => {
    ranks = record.map(form => rank_of[form]).sorted()

    prove stand_for(ranks, record, tallies)
    ranks
  })
}

fn tinted_land(atlas: Atlas, layout: Layout, ranks: [List<Size>]) -> Html {
  mixtures = Set.of(ranks.filter(each => each.size > 1))
  patterns = mixtures.map(mixture => symbols.stripes(mixture, layout.sized(6.0)))
  var cells = List<Html>()
  for at, place in atlas.places {
    cells.push("<path d='{layout.cell_path(place.cell)}' fill='{symbols.paint(ranks[at])}'/>\n")
  }

  """
    <defs>{patterns}</defs>
    <g clip-path="url(#on-land)" stroke="#6b6255" stroke-opacity="0.25" stroke-width="{layout.sized(0.7)}">
    {cells}</g>
    """
}

fn border_stroke(kind: Border, path: Str, detail: F64) -> Html {
  (width, dashes): (F64, Text) = match kind {
    :full => (3.0, "none")
    :partial => (1.8, "{(5.0 * detail).round_to(3)} {(4.5 * detail).round_to(3)}")
  }

  """
    <path class="{kind.name}" d="{path}" fill="none" stroke="{ink}" stroke-width="{(width * detail).round_to(3)}" stroke-dasharray="{dashes}" stroke-linecap="round"/>

    """
}

fn border_segments(edges: [CountedEdge], word: Word, kind: Border) -> List<Segment> {
  // A border takes in every segment of an edge where the word divides, and no others.
  claim result == edges.flat_map(counted => {
    pair = counted.edge.neighbors
    is_border =
      borders.divides(word, pair) and borders.partly_agree(word, pair) == (kind == :partial)
    if is_border { counted.edge.segments } else { [] }
  })

  edges
    .filter(counted => word.border(counted.edge.neighbors) == kind)
    .flat_map(counted => counted.edge.segments)
}

fn border_lines(atlas: Atlas, layout: Layout, word: Word, kind: Border) -> List<Html> {
  segments = border_segments(atlas.edges, word, kind)
  lines.join(segments).map(line => border_stroke(kind, layout.path(line.points), layout.detail))
}

// Symbols shrink to stay clear of the nearest village's, but not so far that they vanish.
fn mark_scale(atlas: Atlas, layout: Layout, place: Place, forms: Size) -> F64 {
  distances = place.cell.sides
    .filter_map(side => side.neighbor)
    .map(other => Segment { from: place.spot, to: atlas.places[other].spot }.length())
  nearest = distances.min() else return layout.detail
  width = layout.sized(symbols.pitch * F64(max(forms, 1)))
  layout.sized((nearest * layout.scale / width).clamp(0.35, 1.0).round_to(2))
}

fn village_marks(atlas: Atlas, layout: Layout, word: Word, ranks: [List<Size>]) -> List<Html> {
  var marks = List<Html>()
  for at, place in atlas.places {
    forms = word.records[at].map(form => word.forms[form])
    said: Text = if forms.is_empty() { "no record" } else { forms.join("; ") }
    scale = mark_scale(atlas, layout, place, forms.size)
    marks.push("""
      <g transform="translate({layout.pixel(place.spot).pair()}) scale({scale})"><title>{place.name}: {said}</title>{symbols.row(ranks[at])}</g>

      """)
  }

  marks
}

fn swatch(ranks: [Size]) -> Html {
  """
    <rect x="-18" y="-9" width="36" height="18" fill="{symbols.paint(ranks)}" stroke="#b5ad9e"/>{symbols.row(ranks)}
    """
}

fn legend(word: Word, tallies: [Tally], ranks: [List<Size>]) -> List<LegendRow> {
  var rows: List<LegendRow> = [:heading("Forms (villages)")]
  for rank, tally in tallies {
    rows.push(:entry(swatch([rank]), "{word.forms[tally.form]} ({tally.villages})"))
  }

  for pair in Set.of(ranks.filter(each => each.size == 2)).keys().sorted() {
    forms = pair.map(rank => word.forms[tallies[rank].form]).join(" and ")
    rows.push(:entry(swatch(pair), "both {forms} ({ranks.count(each => each == pair)})"))
  }

  missing = ranks.count(each => each.is_empty())
  if missing > 0 { rows.push(:entry(swatch([]), "no record ({missing})")) }

  rows.push(:heading("Borders"))
  rows.push(:entry(border_stroke(:full, "M-17,0 17,0", 1.0), "no form in common"))
  rows.push(:entry(border_stroke(:partial, "M-17,0 17,0", 1.0), "some forms in common"))
  rows
}

pub fn draw(atlas: Atlas, layout: Layout, names: Html, word: Word) -> Text {
  tallies = tallies_of(word)
  ranks = ranks_by_village(word, tallies)
  map: Html = """
    {tinted_land(atlas, layout, ranks)}
    <g id="borders">
    {Border.all.flat_map(kind => border_lines(atlas, layout, word, kind))}</g>
    {names}
    {village_marks(atlas, layout, word, ranks)}
    """

  recorded = ranks.count(each => not each.is_empty())
  villages = atlas.places.size.with_noun("village", "villages")
  subtitle = "{word.forms.size.with_noun("form", "forms")}, recorded in {recorded} of {villages}"
  Sheet { title: word.name, subtitle, map, legend: legend(word, tallies, ranks) }.render(
    atlas, layout,
  )
}
