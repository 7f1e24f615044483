import ./svg
import ./tints

test "no two forms look alike, however many there are" {
  looks = List.filled_by(40, rank => row([rank]).text().replace("form-{rank}", ""))
  expect Set.of(looks).size == 40
  expect Set.of(List.filled_by(40, rank => tints.color(rank))).size == 40
}

test "forms 101 and 102 aren't printed over each other in a village that has both" {
  [one, other] = svg.parse("<g>{row([100, 101]).text()}</g>").children else panic("it has two")
  expect other.number("x") - one.number("x") > sheet.text_width("101", one.number("font-size"))
}

test "every form's number fits in a symbol's place, and nearly fills it" {
  for rank in 12..11_000 {
    symbol = svg.parse(row([rank]).text())
    expect symbol.text == "{rank + 1}"
    expect 10.0 <= sheet.text_width(symbol.text, symbol.number("font-size")) <= 12.0
  }
}
