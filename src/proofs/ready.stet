// Why ready lines have all of a cart's units, and don't depend on how those were listed.

part of ready

spec fn in_order(lines: [Line]) -> [Line] { lines.sorted_by(line => rank(line)) }

spec fn lines_to_price(lines: [Line]) -> [Line] {
  in_order(lines).filter(line => line.quantity > 0)
}

pub spec fn are_sorted_by_product(lines: [Line]) -> Bool {
  every i, line in lines {
    every j in 0..i {
      lines[j].sku < line.sku or (lines[j].sku == line.sku and lines[j].price <= line.price)
    }
  }
}

// Each sorted line came from a different one of the lines, and none that has units is left out.
spec fn are_origins(origins: [Size], sorted: [Line], lines: [Line]) -> Bool {
  origins.size == sorted.size
    and origins.all_distinct(at => at)
    and (every i, at in origins { at < lines.size and lines[at] == sorted[i] })
    and every at in 0..lines.size {
      lines[at].quantity == 0 or any origin in origins { origin == at }
    }
}

proof fn sorting_keeps_the_units(lines: [Line]) {
  require lines.all(line => line.price >= 0 and line.quantity >= 0)

  spec kept = lines_to_price(lines)
  claim kept.all(line => line.price >= 0 and line.quantity >= 1)
  claim worth(kept) == worth(lines) and are_sorted_by_product(kept)
  claim kept.sum(line => line.quantity) == lines.sum(line => line.quantity)

  spec sorted = in_order(lines)
  sorting_sorts_by_product(sorted)
  empty_lines_add_nothing(sorted)
  prove is_permutation(sorted, lines)
  prove worth(sorted) == worth(lines)
  prove sorted.sum(line => line.quantity) == lines.sum(line => line.quantity)
}

proof fn empty_lines_add_nothing(lines: [Line]) {
  require lines.all(line => line.quantity >= 0)

  spec kept = lines.filter(line => line.quantity > 0)
  claim worth(kept) == worth(lines)
  claim kept.sum(line => line.quantity) == lines.sum(line => line.quantity)
}

pub proof fn tidying_forgets_the_listing(a: [Line], b: [Line]) {
  require are_alike(a, b)
  claim tidy(a) == tidy(b)

  prove every at, line in a { with_tidy_tags(line) == with_tidy_tags(b[at]) } by {
    same_members_sorted(with_tidy_tags(line).tags, with_tidy_tags(b[at]).tags, (x, y) => x < y)
  }
}

pub proof fn sorting_forgets_the_order(a: [Line], b: [Line]) {
  require is_permutation(a, b)
  claim in_order(a) == in_order(b)

  one_sorted_order(in_order(a), b)
}

proof fn one_sorted_order(a: [Line], b: [Line]) {
  require is_permutation(a, b), a.sorted((x, y) => rank(x) < rank(y))
  claim a == in_order(b)

  spec sorted = in_order(b)
  prove every i in 1..sorted.size {
    rank(sorted[i - 1]) < rank(sorted[i]) or identical(sorted[i - 1], sorted[i])
  } by {
    only_equal_lines_tie(sorted[i - 1], sorted[i])
  }

  permutation_sorted(a, sorted, (x, y) => rank(x) < rank(y))
}

proof fn sorting_sorts_by_product(lines: [Line]) {
  require lines.sorted((a, b) => rank(a) < rank(b))
  claim are_sorted_by_product(lines)
    and are_sorted_by_product(lines.filter(line => line.quantity > 0))
}

proof fn only_equal_lines_tie(a: Line, b: Line) {
  claim rank(a) < rank(b) or rank(b) < rank(a) or identical(a, b)
}
