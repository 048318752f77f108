// What the claims mean by a cart that's accepted, and by the units of its lines.

part of cart

pub spec fn are_acceptable(lines: [Line], max_units: Int) -> Bool {
  lines.all(line => line.price >= 0 and line.quantity >= 0)
    and lines.sum(line => line.quantity) <= max_units
    and worth(lines) <= Int.max_value()
}

pub spec fn worth(lines: [Line]) -> Int { lines.sum(line => line.price * line.quantity) }

// The lines only differ in the order of their tags, and in how often each is listed.
pub spec fn are_alike(lines: [Line], others: [Line]) -> Bool {
  lines.size == others.size and every at, line in lines { line.is_like(others[at]) }
}

pub spec fn Line.is_like(self, other: Line) -> Bool {
  @sku == other.sku
    and @price == other.price
    and @quantity == other.quantity
    and every tag: Text { @tags.has(tag) == other.tags.has(tag) }
}

// Each unit names one of the lines, and has its list price.
pub spec fn are_units_of(units: [Unit], lines: [Line]) -> Bool {
  every unit in units {
    unit.line < lines.size and unit.list_price == lines[unit.line].price
  }
}

// Each line has as many units as its quantity.
pub spec fn are_all_units_of(units: [Unit], lines: [Line]) -> Bool {
  are_units_of(units, lines)
    and every at, line in lines { units.count(unit => unit.line == at) == line.quantity }
}
