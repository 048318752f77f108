// Says which products an offer is about. Every offer's selectors share one index, so each SKU and
// tag in a cart is looked up just once, however many offers there are.

import ./cart { Line }

// Selects the products that have any of the SKUs or tags, unless they have any of the exceptions.
pub data Selector {
  // This has to be asked for, so that a list that's empty by mistake can't discount the whole shop.
  everything: Bool = false,
  skus: List<Text> = [],
  tags: List<Text> = [],
  except_skus: List<Text> = [],
  except_tags: List<Text> = [],
}

pub fn Selector.is_empty(self) -> Bool { not @everything and @skus.is_empty() and @tags.is_empty() }

// A selector's position in its index.
pub type SelectorId = Size

// The selectors that name one SKU or tag.
type Mentions { included: List<SelectorId> = [], excepted: List<SelectorId> = [] }

pub type SelectorIndex {
  selects_everything: List<Bool> = [],
  by_sku: Map<Text, Mentions> = Map(),
  by_tag: Map<Text, Mentions> = Map(),
}

// Which selectors each line of one cart matches.
pub type Matches { by_line: List<List<Bool>> }

pub fn SelectorIndex.new() -> SelectorIndex { SelectorIndex {} }

pub fn SelectorIndex.add(edit self, selector: Selector) -> SelectorId {
  id = @selects_everything.size
  @selects_everything.push(selector.everything)
  for sku in selector.skus { @by_sku.get_or_insert(sku, Mentions {}).included.push(id) }
  for tag in selector.tags { @by_tag.get_or_insert(tag, Mentions {}).included.push(id) }
  for sku in selector.except_skus { @by_sku.get_or_insert(sku, Mentions {}).excepted.push(id) }
  for tag in selector.except_tags { @by_tag.get_or_insert(tag, Mentions {}).excepted.push(id) }
  id
}

pub fn SelectorIndex.matches(self, lines: [Line]) -> Matches {
  Matches { by_line: lines.map(line => @match_line(line)) }
}

fn SelectorIndex.match_line(self, line: Line) -> List<Bool> {
  var found = List<read Mentions>()
  if @by_sku.get(line.sku) is some(mentions) { found.push(mentions) }
  for tag in line.tags {
    if @by_tag.get(tag) is some(mentions) { found.push(mentions) }
  }

  var selected = copy @selects_everything
  for mentions in found {
    for id in mentions.included { selected[id] = true }
  }

  for mentions in found {
    for id in mentions.excepted { selected[id] = false }
  }

  selected
}

pub fn Matches.selects(self, selector: SelectorId, line: Size) -> Bool { @by_line[line][selector] }

pub fn Matches.line_count(self) -> Size { @by_line.size }
