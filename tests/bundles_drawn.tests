// Compares what one offer's bundles save with a search of every possibility.

import /src/cart { Line }
import /src/offer { Bundle, Slot }
import /src/selector { Selector }
import ./drawn { DrawnLine, DrawnSlot, Few, single_units }
import ./plain { selects }
import ./shop { deal, mugs, quote_for, teas }

type SlotCount = Int where 1 <= it <= 3

// Returns the most that any choice of bundles saves, when the rewarded part of each costs `price`.
// `chosen` has the units that fill the first places of the current bundle.
fn best_saving(bundle: Bundle, price: Int, units: [Line], chosen: [Line] = []) -> Int {
  places = bundle.slots.flat_map(slot => List.filled(slot.count, slot))
  if chosen.size == places.size {
    var prices = List<Int>()
    for at, unit in chosen {
      if not places[at].only_qualifies { prices.push(unit.price) }
    }

    worth = prices.sorted().first_items(bundle.cheapest else prices.size).sum()
    return max(worth - price, 0) + best_saving(bundle, price, units)
  }

  var best = 0
  for at, unit in units {
    if not selects(places[chosen.size].items, unit) or units[..at].has(unit) { continue }
    var rest = copy units, longer = copy chosen
    longer.push(rest.remove(at))
    best = max(best, best_saving(bundle, price, rest, longer))
  }

  best
}

fn expect_best(bundle: Bundle, price_choice: Few, units: [Line]) {
  price = [0, 500, 1333, 2000][price_choice]
  quote = quote_for([deal("deal", bundle, :fixed_price(price))], units)
  expect quote.subtotal - quote.total == best_saving(bundle, price, units)
}

test "bundles at a fixed price save the most that they can, however their slots overlap" (
  drawn_slots: [DrawnSlot; 3],
  slot_count: SlotCount,
  price: Few,
  lines: [DrawnLine; 6],
) {
  slots = drawn_slots[..slot_count].map(slot => Slot { ..slot.slot(), only_qualifies: false })
  expect_best(Bundle { slots }, price, single_units(lines))
}

test "so do bundles that reward only a part, if their slots don't overlap" (
  drawn_slots: [DrawnSlot; 3],
  slot_count: SlotCount,
  cheapest: SlotCount,
  price: Few,
  lines: [DrawnLine; 6],
) {
  shelves = [teas, mugs, Selector { skus: ["book"] }]
  var slots =
    List.filled_by(slot_count, at => Slot { ..drawn_slots[at].slot(), items: shelves[at] })
  slots[0].only_qualifies = false
  expect_best(Bundle { slots, cheapest }, price, single_units(lines))
}
