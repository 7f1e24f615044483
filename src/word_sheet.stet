// One word's sheet: each village's land tinted by its forms or classes, and the borders between
// them.
import markup
import ./atlas { Atlas, CountedEdge, Place }
import ./borders { Border, Word }
import ./gaps { Fills }
import ./lines
import ./plane { Segment }
import ./ranking { Ranking, Tally }
import ./sheet { Layout, LegendRow, Sheet, ink }
import ./symbols
import ./tints

// What a sheet's symbols and tints stand for. A symbol is always a rank among the word's forms. A
// tint is too, unless the word is compared by class, when it's a rank among the classes.
data Key { word: read Word, fills: read Fills, symbols: Ranking, tints: Ranking }

fn Key.of(word: Word, fills: Fills) -> Key {
  forms = Ranking.of_forms(word)
  compared = if word.is_by_class() { Ranking.of_classes(word) } else { copy forms }
  Key { word, fills, symbols: forms, tints: compared }
}

// A village whose gap is filled has the tints of the neighbor that it's filled from.
fn Key.tints_at(self, village: Size) -> [Size] {
  @tints.by_village[@fills.get(village) else village]
}

fn tinted_land(atlas: Atlas, layout: Layout, key: Key) -> Html {
  var cells = List<Html>(), mixtures = Set<List<Size>>()
  for at, place in atlas.places {
    own_tints = key.tints_at(at)
    if own_tints.size > 1 { mixtures.add(own_tints) }
    cells.push("<path d='{layout.cell_path(place.cell)}' fill='{tints.paint(own_tints)}'/>\n")
  }

  patterns = mixtures.map(mixture => tints.stripes(mixture, layout.sized(6.0)))
  """
    <defs>{patterns}</defs>
    <g clip-path="url(#on-land)" stroke="#6b6255" stroke-opacity="0.25" stroke-width="{layout.sized(0.7)}">
    {cells}</g>
    """
}

fn border_stroke(kind: Border, path: Str, detail: F64) -> Html {
  (width, dashes): (F64, Text) = match kind {
    :full => (3.0, "none")
    :partial => (1.8, "{(5.0 * detail).round_to(3)} {(4.5 * detail).round_to(3)}")
  }

  """
    <path class="{kind.name}" d="{path}" fill="none" stroke="{ink}" stroke-width="{(width * detail).round_to(3)}" stroke-dasharray="{dashes}" stroke-linecap="round"/>

    """
}

fn border_segments(edges: [CountedEdge], word: Word, kind: Border) -> List<Segment> {
  // A border takes in every segment of an edge where the word divides, and no others.
  claim result == edges.flat_map(counted => {
    pair = counted.edge.neighbors
    is_border =
      borders.divides(word, pair) and borders.partly_agree(word, pair) == (kind == :partial)
    if is_border { counted.edge.segments } else { [] }
  })

  edges
    .filter(counted => word.border(counted.edge.neighbors) == kind)
    .flat_map(counted => counted.edge.segments)
}

fn border_lines(atlas: Atlas, layout: Layout, word: Word, kind: Border) -> List<Html> {
  segments = border_segments(atlas.edges, word, kind)
  lines.join(segments).map(line => border_stroke(kind, layout.path(line.points), layout.detail))
}

// Symbols shrink to stay clear of the nearest village's, but not so far that they vanish.
fn mark_scale(atlas: Atlas, layout: Layout, place: Place, forms: Size) -> F64 {
  distances = place.cell.sides
    .filter_map(side => side.neighbor)
    .map(other => Segment { from: place.spot, to: atlas.places[other].spot }.length())
  nearest = distances.min() else return layout.detail
  width = layout.sized(symbols.pitch * F64(max(forms, 1)))
  layout.sized((nearest * layout.scale / width).clamp(0.35, 1.0).round_to(2))
}

fn village_marks(atlas: Atlas, layout: Layout, key: Key) -> List<Html> {
  var marks = List<Html>(), filled_marks = List<Html>()
  for at, place in atlas.places {
    forms = key.word.records[at].map(form => key.word.forms[form])
    var said: Text = if forms.is_empty() { "no record" } else { forms.join("; ") }
    is_filled = key.fills.has(at)
    if is_filled {
      said.add(", filled with {key.tints.names(key.tints_at(at)).join("; ")}")
    }

    scale = mark_scale(atlas, layout, place, forms.size)
    edit layer = if is_filled { filled_marks } else { marks }
    layer.push("""
      <g transform="translate({layout.pixel(place.spot).pair()}) scale({scale})"><title>{place.name}: {said}</title>{symbols.row(key.symbols.by_village[at])}</g>

      """)
  }

  // Only its cross shows that a village is filled, so a close neighbor's symbol mustn't cover it.
  marks + filled_marks
}

fn swatch(tint_ranks: [Size], marks: Html) -> Html {
  """
    <rect x="-18" y="-9" width="36" height="18" fill="{tints.paint(tint_ranks)}" stroke="#b5ad9e"/>{marks}
    """
}

// An entry for each pair of tints that a village has.
fn pair_legend(key: Key, sample: fn([Size]) -> Html) -> List<LegendRow> {
  pairs = key.tints.by_village.filter(each => each.size == 2)
  Set.of(pairs).keys().sorted().map(pair => {
    names = key.tints.names(pair).join(" and ")
    LegendRow.entry(sample(pair), "both {names} ({pairs.count(each => each == pair)})")
  })
}

fn missing_legend(key: Key) -> List<LegendRow> {
  missing = key.word.gap_count()
  if missing == 0 { return [] }
  filled: Text = if key.fills.is_empty() { "" } else { ", {key.fills.size} filled" }
  [:entry(swatch([], symbols.row([])), "no record ({missing}{filled})")]
}

fn border_legend(singular: Str, plural: Str) -> List<LegendRow> {
  [
    :heading("Borders"),
    :entry(border_stroke(:full, "M-17,0 17,0", 1.0), "no {singular} in common"),
    :entry(border_stroke(:partial, "M-17,0 17,0", 1.0), "some {plural} in common"),
  ]
}

fn label(tally: Tally) -> Text { "{tally.name} ({tally.villages})" }

// Here a form's symbol and its tint have the same rank.
fn form_legend(key: Key) -> List<LegendRow> {
  var rows: List<LegendRow> = [:heading("Forms (villages)")]
  for rank, form in key.symbols.tallies {
    rows.push(:entry(swatch([rank], symbols.row([rank])), label(form)))
  }

  rows += pair_legend(key, pair => swatch(pair, symbols.row(pair)))
  rows + missing_legend(key) + border_legend("form", "forms")
}

// Each class's tint stands over its forms' symbols. Every form has to be classed or set aside.
fn class_legend(key: Key) -> List<LegendRow> {
  word = key.word
  var members = Map<Text, List<LegendRow>>(), set_aside = List<LegendRow>()
  for symbol, form in key.symbols.tallies {
    row = LegendRow.subentry(symbols.row([symbol]), label(form))
    match word.classes[form.position] {
      :named(name) => members.get_or_insert(name, []).push(row)
      :set_aside => set_aside.push(row)
    }
  }

  var rows: List<LegendRow> = [:heading("Classes (villages)")]
  for tint, class in key.tints.tallies {
    rows.push(:entry(swatch([tint], ""), label(class)))
    rows += members[class.name]
  }

  rows += pair_legend(key, pair => swatch(pair, "")) + missing_legend(key)
  if not set_aside.is_empty() {
    villages = word.records.count(record => record.any(form => word.classes[form] is :set_aside))
    rows.push(:entry(swatch([], ""), "Set aside ({villages})"))
    rows += set_aside
  }

  rows + border_legend("class", "classes")
}

pub fn draw(atlas: Atlas, layout: Layout, names: Html, word: Word, fills: Fills) -> Text {
  key = Key.of(word, fills)
  legend = if word.is_by_class() { class_legend(key) } else { form_legend(key) }
  map: Html = """
    {tinted_land(atlas, layout, key)}
    <g id="borders">
    {Border.all.flat_map(kind => border_lines(atlas, layout, word, kind))}</g>
    {names}
    {village_marks(atlas, layout, key)}
    """

  recorded = word.records.count(record => not record.is_empty())
  villages = atlas.places.size.with_noun("village", "villages")
  subtitle = "{word.forms.size.with_noun("form", "forms")}, recorded in {recorded} of {villages}"
  Sheet { title: word.name, subtitle, map, legend }.render(atlas, layout)
}
