// Says which products an offer is about. Every offer's selectors share one index, so each SKU and
// tag in a cart is looked up just once, however many offers there are.

import ./cart { Line }

// Selects the products that have any of the SKUs or tags, unless they have any of the exceptions.
pub data Selector {
  // This has to be asked for, so that a list that's empty by mistake can't discount the whole shop.
  everything: Bool = false,
  skus: List<Text> = [],
  tags: List<Text> = [],
  except_skus: List<Text> = [],
  except_tags: List<Text> = [],
}

pub fn Selector.is_empty(self) -> Bool { not @everything and @skus.is_empty() and @tags.is_empty() }

// Selecting by SKU alone is narrowest, then by any tag, and then everything. Exceptions don't
// count.
pub fn Selector.breadth(self) -> Int {
  if @everything { 2 } else if not @tags.is_empty() { 1 } else { 0 }
}

pub spec fn Selector.selects(self, line: Line) -> Bool {
  (@everything or @skus.has(line.sku) or line.tags.any(tag => @tags.has(tag)))
    and not @except_skus.has(line.sku)
    and not line.tags.any(tag => @except_tags.has(tag))
}

// A selector's position in its index.
pub type SelectorId = Size

// The selectors that name one SKU or tag.
type Mentions { included: List<SelectorId> = [], excepted: List<SelectorId> = [] }

spec fn Mentions.has(self, id: Int, is_exception: Bool) -> Bool {
  if is_exception { @excepted.has(id) } else { @included.has(id) }
}

spec fn is_mentioned(
  by_name: Map<Text, Mentions>,
  name: Text,
  id: Int,
  is_exception: Bool,
) -> Bool {
  by_name.get(name) is some(mentions) and mentions.has(id, is_exception)
}

pub type SelectorIndex {
  pub readonly selectors: ProofOnly<List<Selector>> = proof_only([]),
  selects_everything: List<Bool> = [],
  by_sku: Map<Text, Mentions> = Map(),
  by_tag: Map<Text, Mentions> = Map(),
}
  claim @selects_everything.size == @selectors.size
    and every id, selector in @selectors { @selects_everything[id] == selector.everything }
  claim every name: Text {
    every id: SelectorId {
      is_mentioned(@by_sku, name, id, false)
          == (id < @selectors.size and @selectors[id].skus.has(name))
        and is_mentioned(@by_tag, name, id, false)
          == (id < @selectors.size and @selectors[id].tags.has(name))
        and is_mentioned(@by_sku, name, id, true)
          == (id < @selectors.size and @selectors[id].except_skus.has(name))
        and is_mentioned(@by_tag, name, id, true)
          == (id < @selectors.size and @selectors[id].except_tags.has(name))
    }
  }

// Which selectors each line of one cart matches.
pub type Matches {
  pub readonly selectors: ProofOnly<List<Selector>>,
  pub readonly lines: ProofOnly<List<Line>>,
  by_line: List<List<Bool>>,
}
  claim @by_line.size == @lines.size
    and every at, line in @lines { are_answers(@by_line[at], @selectors, line) }

spec fn are_answers(selected: [Bool], selectors: [Selector], line: Line) -> Bool {
  selected.size == selectors.size
    and every id, selector in selectors { selected[id] == selector.selects(line) }
}

pub fn SelectorIndex.new() -> SelectorIndex {
  claim result.selectors.is_empty()

  SelectorIndex {}
}

pub fn SelectorIndex.add(edit self, selector: Selector) -> SelectorId {
  claim result == old @selectors.size and @selectors == old @selectors + [selector]

  id = @selects_everything.size
  @selectors = proof_only(@selectors + [selector])
  @selects_everything.push(selector.everything)
  mention(edit @by_sku, selector.skus, id, false)
  mention(edit @by_tag, selector.tags, id, false)
  mention(edit @by_sku, selector.except_skus, id, true)
  mention(edit @by_tag, selector.except_tags, id, true)
  id
}

fn mention(edit by_name: Map<Text, Mentions>, names: [Text], id: SelectorId, is_exception: Bool) {
  claim adds_mentions(old by_name, by_name, names, id, is_exception)

  for at, name in names {
    invariant adds_mentions(old by_name, by_name, names[..at], id, is_exception)

    edit mentions = by_name.get_or_insert(name, Mentions {})
    if is_exception { mentions.excepted.push(id) } else { mentions.included.push(id) }
  }
}

spec fn adds_mentions(
  before: Map<Text, Mentions>,
  after: Map<Text, Mentions>,
  names: [Text],
  id: Int,
  is_exception: Bool,
) -> Bool {
  every name: Text {
    every each: SelectorId {
      every kind: Bool {
        is_mentioned(after, name, each, kind)
          == (is_mentioned(before, name, each, kind)
            or (each == id and kind == is_exception and names.has(name)))
      }
    }
  }
}

pub fn SelectorIndex.matches(self, lines: [Line]) -> Matches {
  claim result.selectors == @selectors and result.lines == lines

  by_line = lines.map(line => @match_line(line))
  Matches { selectors: @selectors, lines: proof_only(lines), by_line }
}

fn SelectorIndex.match_line(self, line: Line) -> List<Bool> {
  claim are_answers(result, @selectors, line)

  var found = List<read Mentions>()
  if @by_sku.get(line.sku) is some(mentions) { found.push(mentions) }
  for at, tag in line.tags {
    invariant every id: SelectorId {
      every kind: Bool {
        found.any(mentions => mentions.has(id, kind))
          == (is_mentioned(@by_sku, line.sku, id, kind)
            or line.tags[..at].any(each => is_mentioned(@by_tag, each, id, kind)))
      }
    }

    if @by_tag.get(tag) is some(mentions) { found.push(mentions) }
  }

  prove every mentions in found {
    (every id in mentions.included { mentions.has(id, false) and id < @selectors.size })
      and every id in mentions.excepted { mentions.has(id, true) and id < @selectors.size }
  }

  var selected = copy @selects_everything
  for at, mentions in found {
    invariant selected.size == @selectors.size and every id, is_selected in selected {
      is_selected == (@selects_everything[id] or found[..at].any(each => each.has(id, false)))
    }

    set_all(edit selected, mentions.included, true)
  }

  spec included = selected
  for at, mentions in found {
    invariant selected.size == included.size and every id, is_selected in selected {
      is_selected == (included[id] and not found[..at].any(each => each.has(id, true)))
    }

    set_all(edit selected, mentions.excepted, false)
  }

  selected
}

fn set_all(edit selected: List<Bool>, ids: [SelectorId], value: Bool) {
  proved require every id in ids { id < selected.size }
  claim selected.size == old selected.size
  claim every id, each in selected {
    each == if ids.has(id) { value } else { (old selected)[id] }
  }

  for id in ids { selected[id] = value }
}

pub fn Matches.selects(self, selector: SelectorId, line: Size) -> Bool {
  proved require selector < @selectors.size and line < @lines.size
  claim result == @selectors[selector].selects(@lines[line])

  @by_line[line][selector]
}

pub fn Matches.line_count(self) -> Size {
  claim result == @lines.size

  @by_line.size
}
