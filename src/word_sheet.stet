// One word's sheet: each village's land tinted by its forms or classes, and the borders between
// them.
import markup
import ./atlas { Atlas, CountedEdge, Place }
import ./borders { Border, Record, Word }
import ./gaps { Fills }
import ./lines
import ./plane { Segment }
import ./ranking { Ranking, Tally }
import ./sheet { Layout, LegendRow, Sheet, ink }
import ./symbols

// The word as if its classes had been recorded in place of its forms.
fn recoded(word: Word) -> Word {
  var positions = Map<Text, Size>(), records = List<Record>()
  for record in word.records {
    var classes = Record()
    for name in word.classes_in(record) {
      next = positions.size
      classes.push_unique(positions.get_or_insert(name, next))
    }

    records.push(classes)
  }

  Word { name: word.name, forms: positions.keys(), records }
}

// `names` has the form or class that each rank stands for, and `recorded` has each village's ranks.
data Tints { names: List<Text>, recorded: List<List<Size>> }

fn Tints.of(word: Word, ranking: Ranking) -> Tints {
  Tints {
    names: ranking.tallies.map(tally => word.forms[tally.form]),
    recorded: ranking.by_village,
  }
}

fn Tints.with_fills(self, fills: Fills) -> List<List<Size>> {
  var ranks = copy @recorded
  for village, source in fills { ranks[village] = @recorded[source] }
  ranks
}

fn Tints.names_in(self, village: Size) -> Text {
  @recorded[village].map(rank => @names[rank]).join("; ")
}

fn tinted_land(atlas: Atlas, layout: Layout, ranks: [List<Size>]) -> Html {
  mixtures = Set.of(ranks.filter(each => each.size > 1))
  patterns = mixtures.map(mixture => symbols.stripes(mixture, layout.sized(6.0)))
  var cells = List<Html>()
  for at, place in atlas.places {
    cells.push("<path d='{layout.cell_path(place.cell)}' fill='{symbols.paint(ranks[at])}'/>\n")
  }

  """
    <defs>{patterns}</defs>
    <g clip-path="url(#on-land)" stroke="#6b6255" stroke-opacity="0.25" stroke-width="{layout.sized(0.7)}">
    {cells}</g>
    """
}

fn border_stroke(kind: Border, path: Str, detail: F64) -> Html {
  (width, dashes): (F64, Text) = match kind {
    :full => (3.0, "none")
    :partial => (1.8, "{(5.0 * detail).round_to(3)} {(4.5 * detail).round_to(3)}")
  }

  """
    <path class="{kind.name}" d="{path}" fill="none" stroke="{ink}" stroke-width="{(width * detail).round_to(3)}" stroke-dasharray="{dashes}" stroke-linecap="round"/>

    """
}

fn border_segments(edges: [CountedEdge], word: Word, kind: Border) -> List<Segment> {
  // A border takes in every segment of an edge where the word divides, and no others.
  claim result == edges.flat_map(counted => {
    pair = counted.edge.neighbors
    is_border =
      borders.divides(word, pair) and borders.partly_agree(word, pair) == (kind == :partial)
    if is_border { counted.edge.segments } else { [] }
  })

  edges
    .filter(counted => word.border(counted.edge.neighbors) == kind)
    .flat_map(counted => counted.edge.segments)
}

fn border_lines(atlas: Atlas, layout: Layout, word: Word, kind: Border) -> List<Html> {
  segments = border_segments(atlas.edges, word, kind)
  lines.join(segments).map(line => border_stroke(kind, layout.path(line.points), layout.detail))
}

// Symbols shrink to stay clear of the nearest village's, but not so far that they vanish.
fn mark_scale(atlas: Atlas, layout: Layout, place: Place, forms: Size) -> F64 {
  distances = place.cell.sides
    .filter_map(side => side.neighbor)
    .map(other => Segment { from: place.spot, to: atlas.places[other].spot }.length())
  nearest = distances.min() else return layout.detail
  width = layout.sized(symbols.pitch * F64(max(forms, 1)))
  layout.sized((nearest * layout.scale / width).clamp(0.35, 1.0).round_to(2))
}

fn village_marks(
  atlas: Atlas,
  layout: Layout,
  word: Word,
  ranks: [List<Size>],
  tints: Tints,
  fills: Fills,
) -> List<Html> {
  var marks = List<Html>(), filled_marks = List<Html>()
  for at, place in atlas.places {
    forms = word.records[at].map(form => word.forms[form])
    var said: Text = if forms.is_empty() { "no record" } else { forms.join("; ") }
    if fills.get(at) is some(source) { said.add(", filled with {tints.names_in(source)}") }

    scale = mark_scale(atlas, layout, place, forms.size)
    edit layer = if fills.has(at) { filled_marks } else { marks }
    layer.push("""
      <g transform="translate({layout.pixel(place.spot).pair()}) scale({scale})"><title>{place.name}: {said}</title>{symbols.row(ranks[at])}</g>

      """)
  }

  // Only its cross shows that a village is filled, so a close neighbor's symbol mustn't cover it.
  marks + filled_marks
}

fn swatch(tints: [Size], marks: Html) -> Html {
  """
    <rect x="-18" y="-9" width="36" height="18" fill="{symbols.paint(tints)}" stroke="#b5ad9e"/>{marks}
    """
}

// An entry for each pair of forms or classes that a village has.
fn pair_legend(word: Word, ranking: Ranking, sample: fn([Size]) -> Html) -> List<LegendRow> {
  Ranking { tallies, by_village } = ranking
  Set.of(by_village.filter(each => each.size == 2)).keys().sorted().map(pair => {
    names = pair.map(rank => word.forms[tallies[rank].form]).join(" and ")
    LegendRow.entry(sample(pair), "both {names} ({by_village.count(each => each == pair)})")
  })
}

fn missing_legend(word: Word, fills: Fills) -> List<LegendRow> {
  missing = word.gap_count()
  if missing == 0 { return [] }
  filled: Text = if fills.is_empty() { "" } else { ", {fills.size} filled" }
  [:entry(swatch([], symbols.row([])), "no record ({missing}{filled})")]
}

fn border_legend(singular: Str, plural: Str) -> List<LegendRow> {
  [
    :heading("Borders"),
    :entry(border_stroke(:full, "M-17,0 17,0", 1.0), "no {singular} in common"),
    :entry(border_stroke(:partial, "M-17,0 17,0", 1.0), "some {plural} in common"),
  ]
}

fn label(word: Word, tally: Tally) -> Text { "{word.forms[tally.form]} ({tally.villages})" }

fn form_legend(word: Word, forms: Ranking, fills: Fills) -> List<LegendRow> {
  var rows: List<LegendRow> = [:heading("Forms (villages)")]
  for rank, tally in forms.tallies {
    rows.push(:entry(swatch([rank], symbols.row([rank])), label(word, tally)))
  }

  rows += pair_legend(word, forms, pair => swatch(pair, symbols.row(pair)))
  rows + missing_legend(word, fills) + border_legend("form", "forms")
}

// `by_class` is the recoded word, and `classes` is its ranking. Every form has to be classed or set
// aside.
fn class_legend(
  word: Word,
  forms: Ranking,
  by_class: Word,
  classes: Ranking,
  fills: Fills,
) -> List<LegendRow> {
  var members = Map<Text, List<LegendRow>>(), set_aside = List<LegendRow>()
  for rank, tally in forms.tallies {
    row = LegendRow.subentry(symbols.row([rank]), label(word, tally))
    match word.classes[tally.form] {
      :named(name) => members.get_or_insert(name, []).push(row)
      :set_aside => set_aside.push(row)
    }
  }

  var rows: List<LegendRow> = [:heading("Classes (villages)")]
  for rank, tally in classes.tallies {
    rows.push(:entry(swatch([rank], ""), label(by_class, tally)))
    rows += members[by_class.forms[tally.form]]
  }

  rows += pair_legend(by_class, classes, pair => swatch(pair, "")) + missing_legend(word, fills)
  if not set_aside.is_empty() {
    villages = word.records.count(record => record.any(form => word.classes[form] is :set_aside))
    rows.push(:entry(swatch([], ""), "Set aside ({villages})"))
    rows += set_aside
  }

  rows + border_legend("class", "classes")
}

// Each village's tints, and the legend. Symbols always stand for forms, but tints may not.
fn tints_and_legend(word: Word, forms: Ranking, fills: Fills) -> (Tints, List<LegendRow>) {
  if not word.is_by_class() {
    return (Tints.of(word, forms), form_legend(word, forms, fills))
  }

  by_class = recoded(word)
  classes = Ranking.of(by_class)
  (Tints.of(by_class, classes), class_legend(word, forms, by_class, classes, fills))
}

pub fn draw(atlas: Atlas, layout: Layout, names: Html, word: Word, fills: Fills = Fills()) -> Text {
  forms = Ranking.of(word)
  (tints, legend) = tints_and_legend(word, forms, fills)
  map: Html = """
    {tinted_land(atlas, layout, tints.with_fills(fills))}
    <g id="borders">
    {Border.all.flat_map(kind => border_lines(atlas, layout, word, kind))}</g>
    {names}
    {village_marks(atlas, layout, word, forms.by_village, tints, fills)}
    """

  recorded = word.records.count(record => not record.is_empty())
  villages = atlas.places.size.with_noun("village", "villages")
  subtitle = "{word.forms.size.with_noun("form", "forms")}, recorded in {recorded} of {villages}"
  Sheet { title: word.name, subtitle, map, legend }.render(atlas, layout)
}
