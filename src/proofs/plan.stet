// Why a plan's baskets and discounts keep to the offer's terms.

part of plan

// These are the positions, in rising order, of all the items that the offer may use.
spec fn are_usable(positions: [Size], offer: Offer, items: [Item]) -> Bool {
  are_positions(positions, items.size)
    and every at, item in items { positions.has(at) == may_use(offer, item) }
}

spec fn are_fits(fits_by_line: [List<Size>], offer: Offer, lines: [Line]) -> Bool {
  fits_by_line.size == lines.size
    and every at, line in lines { are_fits_of(fits_by_line[at], offer, line) }
}

spec fn are_fits_of(slots: [Size], offer: Offer, line: Line) -> Bool {
  selectors = offer.target.selectors()
  every slot: Size {
    slots.has(slot) == (slot < selectors.size and selectors[slot].selects(line))
  }
}

proof fn supplies_agree(
  chosen: [Bool],
  offer: Offer,
  units: [Unit],
  lines: [Line],
  usable: [Size],
  fits_by_line: [List<Size>],
) {
  require are_units_of(units, lines),
    are_usable(usable, offer, items_of(units, lines)),
    are_fits(fits_by_line, offer, lines)
  require chosen.size <= Size.max_items() and units.size <= Size.max_items()
  claim usable.count(at => slots_of(at, units, fits_by_line).any(slot => is_chosen(chosen, slot)))
    == items_of(units, lines).count(item => could_fill_any(item, offer, chosen))

  spec items = items_of(units, lines)

  counting_by_position(
    usable,
    items,
    at => slots_of(at, units, fits_by_line).any(slot => is_chosen(chosen, slot)),
    item => could_fill_any(item, offer, chosen),
  )
}

proof fn counting_by_position(
  positions: [Size],
  items: [Item],
  passes_at: fn(Size) -> Bool,
  passes: fn(Item) -> Bool,
) {
  require are_positions(positions, items.size)
  require every at in positions { passes_at(at) == passes(items[at]) }
  require every at, item in items {
    not passes(item) or any position in positions { position == at }
  }

  claim positions.count(passes_at) == items.count(passes)
  decreases items.size

  if items.size > 0 {
    spec end = items.size - 1
    if positions.last() is some(last) and last == end {
      counting_by_position(positions[..positions.size - 1], items[..end], passes_at, passes)
    } else {
      counting_by_position(positions, items[..end], passes_at, passes)
    }
  }
}

// All of the new discounts are rewards of this offer.
pub spec fn adds_rewards(
  before: [Discount],
  after: [Discount],
  offer: Offer,
  goods: [Line],
) -> Bool {
  before.is_prefix_of(after)
    and every at in before.size..after.size { is_reward(after[at], offer, goods, after[..at]) }
}

spec fn only_changes(seats: [Seat], before: [Unit], after: [Unit]) -> Bool {
  before.size == after.size and every at, unit in after {
    unit == before[at] or any seat in seats { seat.unit == at }
  }
}

proof fn others_are_untouched(
  offer: Offer,
  seats: [Seat],
  other: Basket,
  before: [Unit],
  after: [Unit],
  lines: [Line],
) {
  require offer.is_bundle(), are_apart(seats, other.seats), only_changes(seats, before, after)
  require is_basket_for(offer, other, items_of(before, lines))
  claim is_basket_for(offer, other, items_of(after, lines))
}

pub proof fn ledger_replays(ledger: Ledger, lines: [Line]) {
  require are_units_of(ledger.units, lines)
  claim replay(goods_of(ledger.units, lines), ledger.discounts) == items_of(ledger.units, lines)
}

pub proof fn an_empty_plan_saves_nothing(plan: Plan, offer: Offer, units: [Unit], lines: [Line]) {
  require offer.is_workable(), plan.suits(offer, units, lines), plan.saving == 0
  claim saves_nothing(offer, items_of(units, lines))
}

// The baskets that save something are as many as the offer allows, or leave no gift that would.
spec fn has_every_gift(baskets: [Basket], offer: Offer, items: [Item]) -> Bool {
  has_most_baskets(baskets, offer) or every other: Basket {
    if is_gift_for(offer, other, items) and is_left_by(baskets, other, offer.reward) {
      offer.reward.takes_off(other.worth) == 0
    }
  }
}

spec fn has_most_baskets(baskets: [Basket], offer: Offer) -> Bool {
  offer.target is :bundles(bundle)
    and bundle.max_times is some(most)
    and times_saving(baskets, offer.reward) == most
}

proof fn pool_has_every_gift(
  pool: Pool,
  baskets: [Basket],
  offer: Offer,
  lines: [Line],
  usable: [Size],
) {
  spec items = items_of(pool.units, lines)

  require offer.target is :bundles(bundle) and bundle == pool.bundle
  require are_units_of(pool.units, lines),
    are_usable(usable, offer, items),
    are_fits(pool.fits_by_line, offer, lines)
  require every at in usable {
    slots_of(at, pool.units, pool.fits_by_line).is_empty() or pool.candidates.has(at)
  }

  require if pool.bundle.is_gift() { misses_no_gift(pool, baskets, offer.reward) }

  claim has_every_gift(baskets, offer, items)

  prove every other: Basket {
    if is_gift_for(offer, other, items) { is_fair_gift(pool, other) }
  } by {
    prove every seat in other.seats {
      usable.has(seat.unit) and slots_of(seat.unit, pool.units, pool.fits_by_line).has(seat.slot)
    }

    prove pool.has_seats(other.seats)
  }
}

spec fn are_bundled(seats: [Seat], units: [Unit]) -> Bool {
  every seat in seats {
    seat.unit < units.size and units[seat.unit].bundle is not none
  }
}

// The baskets that save something have their units, and no unit outside a bundle has changed.
spec fn are_granted(baskets: [Basket], offer: Offer, before: [Unit], after: [Unit]) -> Bool {
  before.size == after.size
    and (every at, unit in after { unit.bundle is not none or unit == before[at] })
    and every basket in baskets {
      offer.reward.takes_off(basket.worth) == 0 or are_bundled(basket.seats, after)
    }
}

proof fn granting_leaves_no_gift(
  baskets: [Basket],
  offer: Offer,
  before: [Unit],
  after: [Unit],
  lines: [Line],
) {
  require has_every_gift(baskets, offer, items_of(before, lines))
  claim if are_granted(baskets, offer, before, after) {
    has_most_baskets(baskets, offer) or leaves_no_gift(offer, items_of(after, lines))
  }

  prove every other: Basket {
    if are_granted(baskets, offer, before, after)
        and is_gift_for(offer, other, items_of(after, lines)) {
      is_gift_for(offer, other, items_of(before, lines))
        and is_left_by(baskets, other, offer.reward)
    }
  } by {
    prove every seat in other.seats {
      after[seat.unit].bundle is none and after[seat.unit] == before[seat.unit]
    }
  }
}
