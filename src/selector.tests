const lines: List<Line> = [
  Line { sku: "sencha", price: 300, tags: ["tea", "green"] },
  Line { sku: "assam", price: 300, tags: ["black", "tea"] },
  Line { sku: "tea", price: 900, tags: ["book"] },
]

// The selector shares its index with others, whose names mustn't affect it.
fn selected_by(selector: Selector) -> List<Text> {
  var index = SelectorIndex()
  _ = index.add(Selector { everything: true, except_tags: ["tea"] })
  id = index.add(selector)
  _ = index.add(Selector { tags: ["book"], except_skus: ["assam"] })
  matches = index.matches(lines)

  var skus = List<Text>()
  for at, line in lines {
    if matches.selects(id, at) { skus.push(line.sku) }
  }

  skus
}

test "a SKU or a tag selects a line, and neither passes for the other" {
  expect selected_by(Selector { tags: ["tea"] }) == ["sencha", "assam"]
  expect selected_by(Selector { skus: ["tea"] }) == ["tea"]
  expect selected_by(Selector { skus: ["tea"], tags: ["green"] }) == ["sencha", "tea"]
  expect selected_by(Selector {}).is_empty()
}

test "an exception always wins" {
  expect selected_by(Selector { tags: ["tea"], except_tags: ["black"] }) == ["sencha"]
  expect selected_by(Selector { tags: ["tea"], except_skus: ["sencha"] }) == ["assam"]
  expect selected_by(Selector { everything: true, except_tags: ["tea"] }) == ["tea"]
  expect selected_by(Selector { skus: ["assam"], except_tags: ["tea"] }).is_empty()
}
