// Which of a bundle's slots are said to lack units, and how many.

import random { Rng }
import /src/cart { Line }
import /src/explanation { Gap, Reason }
import /src/offer { Bundle, Offer, Slot }
import /src/selector { Selector }
import ./drawn { DrawnLine, DrawnSlot, pick, single_units }
import ./plain { gaps_of, most_placed, selects }
import ./shop {
  deal, everything, mug, mugs, quote_for, reasons, slot, tea, teapot, teapots, teas, three_for_two,
}

const sencha = Line { sku: "sencha", price: 850, tags: ["tea", "green"] }
const assam = Line { sku: "assam", price: 700, tags: ["tea"] }

fn paid(items: Selector, count: Int) -> Slot { Slot { items, count, only_qualifies: true } }

// Returns an offer that has this slot at this position, and the other slot at the other.
fn two_slots(at: Size, own: Slot, other: Slot, basis_points: Int) -> Offer {
  slots = if at == 0 { [own, other] } else { [other, own] }
  deal("deal", Bundle { slots }, :percent_off(basis_points))
}

fn lacks_one(slot: Size) -> Reason { :needs_units(Gap { slot, count: 1 }) }

test "each slot says how many units it lacks" {
  most = Int.max_value()
  offers = [
    deal(
      "set",
      Bundle { slots: [slot(teas, 3), slot(mugs), slot(mugs, most)] },
      :percent_off(10_000),
    ),
  ]
  expect reasons(quote_for(offers, [tea(400), mug(900)]), "set")
    == [:needs_units(Gap { slot: 0, count: 2 }), :needs_units(Gap { slot: 2, count: most })]
}

test "a shopper who has the teapot is asked for any item, and one who hasn't for the teapot" {
  at = each(0, 1)
  offer = two_slots(at, paid(everything, 3), slot(teapots), 5000)
  quote = quote_for([offer], [teapot, tea(700, 2)])
  expect quote.total == 4800 and quote.skipped.map(skipped => skipped.is_near) == [true]
  expect reasons(quote, "deal") == [lacks_one(at)]
  expect quote_for([offer], [teapot, tea(700, 3)]).total == 3800
  expect reasons(quote_for([offer], [tea(700, 3)]), "deal") == [lacks_one(1 - at)]
}

test "the offer that's named is the one that took units of the slot that's short" {
  offers = [
    two_slots(0, paid(everything, 3), slot(teapots), 5000),
    Offer { ..three_for_two, priority: 1 },
  ]

  quote = quote_for(offers, [teapot, tea(700, 5)])
  expect quote.total == 6200
  expect reasons(quote, "deal") == [lacks_one(0), :units_taken_by("3 for 2")]
}

test "a slot for a SKU is filled before one for any item, or for a tag" {
  at = each(0, 1)
  with_a_teapot = two_slots(at, slot(everything), slot(teapots), 2000)
  expect reasons(quote_for([with_a_teapot], [teapot]), "deal") == [lacks_one(at)]

  free_sencha = two_slots(at, paid(teas, 2), slot(Selector { skus: ["sencha"] }), 10_000)
  expect reasons(quote_for([free_sencha], [sencha, assam]), "deal") == [lacks_one(at)]
}

test "of two slots for tags, the first is filled first" {
  offer = two_slots(each(0, 1), paid(teas, 1), slot(Selector { tags: ["green"] }), 10_000)
  expect reasons(quote_for([offer], [sencha]), "deal") == [lacks_one(1)]
}

test "a slot may lack more units than any cart has" {
  most = Int.max_value()
  offer = two_slots(0, slot(everything, most), slot(teapots, most), 2000)
  expect reasons(quote_for([offer], [teapot, assam]), "deal") == [
    :needs_units(Gap { slot: 0, count: most - 1 }),
    :needs_units(Gap { slot: 1, count: most - 1 }),
  ]
}

const products = [teapot, sencha, assam, Line { sku: "mug", price: 1200, tags: ["green"] }]

// There are several of each kind, and each selects one of the products.
const selectors = [
  teapots,
  Selector { skus: ["sencha", "teapot"] },
  Selector { skus: ["assam", "mug", "sencha"], except_tags: ["green"] },
  teas,
  Selector { tags: ["green"] },
  Selector { skus: ["teapot"], tags: ["green"], except_skus: ["mug"] },
  everything,
  Selector { everything: true, skus: ["mug"], except_tags: ["tea"] },
  Selector { everything: true, tags: ["tea"], except_skus: ["sencha"] },
]

fn draw_slots(edit rng: Rng) -> List<Slot> {
  var slots = List.filled_by(1 + rng.below(5), _ => Slot {
    items: pick(edit rng, selectors),
    count: pick(edit rng, [1, 1, 2, 3]),
    only_qualifies: rng.below(2) == 0,
  })

  rewarded = rng.below(slots.size)
  slots[rewarded].only_qualifies = false
  slots
}

// Returns what the quote says that the bundle lacks. If that's nothing, it must be used.
fn quoted_gaps(slots: [Slot], units: [Line]) -> List<Gap> {
  quote = quote_for([deal("deal", Bundle { slots }, :amount_off(1))], units)
  if not quote.used.is_empty() { return [] }
  reasons(quote, "deal").map(reason => {
    :needs_units(gap) = reason else panic("the offer has no conditions or rivals")
    gap
  })
}

test "slots for SKUs, for tags and for everything each get all the units that they can" (
  seed: u64,
) {
  var rng = random.new(seed)
  for _ in 0..10 {
    slots = draw_slots(edit rng)
    units = List.filled_by(rng.below(9), _ => pick(edit rng, products))
    expect quoted_gaps(slots, units) == gaps_of(slots, units)
  }
}

test "adding just what a bundle lacks fills it, and no fewer units would" (seed: u64) {
  var rng = random.new(seed)
  slots = draw_slots(edit rng)
  var units = List.filled_by(rng.below(7), _ => pick(edit rng, products))
  gaps = quoted_gaps(slots, units)

  // One more unit can only fill one more place.
  expect gaps.sum(gap => gap.count) == slots.sum(slot => slot.count) - most_placed(slots, units)
  for gap in gaps {
    fitting = products.filter(product => selects(slots[gap.slot].items, product))
    units += List.filled_by(gap.count, _ => pick(edit rng, fitting))
  }

  expect quoted_gaps(slots, units).is_empty()
}

test "the units that are said to be missing are the fewest that complete a bundle" (
  drawn_slots: [DrawnSlot; 3],
  lines: [DrawnLine; 4],
) {
  slots = drawn_slots.map(slot => Slot { ..slot.slot(), only_qualifies: false })
  offers = [deal("deal", Bundle { slots }, :amount_off(1))]
  units = single_units(lines)

  var added = List<Line>()
  for reason in quote_for(offers, units).skipped.flat_map(skipped => skipped.reasons) {
    :needs_units(gap) = reason else continue
    items = slots[gap.slot].items
    added.push(Line { sku: "new", price: 100, tags: items.tags, quantity: gap.count })
  }

  expect added.sum(line => line.quantity)
    == slots.sum(slot => slot.count) - most_placed(slots, units)
  if not added.is_empty() { expect quote_for(offers, units + added).used.size == 1 }
}
