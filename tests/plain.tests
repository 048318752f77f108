// Slow and obvious versions of the rules, which share no code with the library.

import /src/cart { Line }
import /src/explanation { Gap }
import /src/holding { Hold }
import /src/offer { Bundle, Offer, Reward, Slot }
import /src/selector { Selector }

// A plain version of what the selector index does.
pub fn selects(selector: Selector, line: Line) -> Bool {
  if selector.except_skus.has(line.sku) { return false }
  if line.tags.any(tag => selector.except_tags.has(tag)) { return false }
  selector.everything or selector.skus.has(line.sku) or line.tags.any(tag => selector.tags.has(tag))
}

// Returns the most of these units that the slots can hold, by trying every assignment.
pub fn most_placed(slots: [Slot], units: [Line]) -> Int {
  unit = units.first() else return 0
  var most = most_placed(slots, units[1..])
  for at, slot in slots {
    if slot.count == 0 or not selects(slot.items, unit) { continue }
    var rest = copy slots
    rest[at].count -= 1
    most = max(most, 1 + most_placed(rest, units[1..]))
  }

  most
}

pub fn one_by_one(lines: [Line]) -> List<Line> {
  lines.flat_map(line => List.filled(line.quantity, Line { ..line, quantity: 1 }))
}

pub fn saving_of(reward: Reward, worth: Int) -> Int {
  match reward {
    :percent_off(basis_points) => Int((i128(worth) * basis_points + 5000) / 10_000)
    :amount_off(amount) => if amount > worth { worth } else { amount }
    :fixed_price(price) => if price > worth { 0 } else { worth - price }
  }
}

// Returns every choice of this many units.
pub fn choices(units: [Line], size: Int) -> List<List<Line>> {
  if size == 0 { return [[]] }
  first = units.first() else return []
  choices(units[1..], size - 1).map(rest => rest + [first]) + choices(units[1..], size)
}

// Returns every way to put all of these units in the slots, as the slot of each unit.
pub fn arrangements(slots: [Slot], units: [Line]) -> List<List<Size>> {
  unit = units.last() else return [[]]
  var all = List<List<Size>>()
  for start in arrangements(slots, units[..units.size - 1]) {
    for at, slot in slots {
      if selects(slot.items, unit) and start.count(each => each == at) < slot.count {
        var longer = copy start
        longer.push(at)
        all.push(longer)
      }
    }
  }

  all
}

// Returns what the rewarded units cost, in one arrangement of a bundle.
pub fn rewarded_worth(bundle: Bundle, units: [Line], arrangement: [Size]) -> Int {
  var prices = List<Int>()
  for at, slot in arrangement {
    if not bundle.slots[slot].only_qualifies { prices.push(units[at].price) }
  }

  prices.sorted().first_items(bundle.cheapest else prices.size).sum()
}

// A unit, partway through a replay of a quote's discounts.
pub data Item { line: Line, price: Int, is_bundled: Bool = false, has_had_a_share: Bool = false }

// Returns the units that the offer may still use, at their current prices.
pub fn usable(offer: Offer, items: [Item]) -> List<Line> {
  items
    .filter(item => is_free_for(offer, item.is_bundled, item.has_had_a_share))
    .map(item => item.at_current_price())
}

pub fn is_free_for(offer: Offer, is_bundled: Bool, has_had_a_share: Bool) -> Bool {
  if offer.is_bundle() and is_bundled { return false }
  not (offer.full_price_only and has_had_a_share)
}

pub fn Item.at_current_price(self) -> Line { Line { ..@line, price: @price, quantity: 1 } }

// Returns how many places no choice of these units can fill. By Hall's theorem, that's the most
// that any set of slots needs beyond the units that fit one of them.
pub fn unfilled(slots: [Slot], units: [Line]) -> Int {
  var sets: List<List<Slot>> = [[]]
  for slot in slots { sets += sets.map(set => set + [slot]) }
  shortfalls = sets.map(set => {
    set.sum(slot => slot.count) - units.count(unit => set.any(slot => selects(slot.items, unit)))
  })

  shortfalls.max() else 0
}

// Gives each slot in turn as many units as it can have while the earlier ones keep their numbers,
// and returns what the slots then lack.
pub fn gaps_of(slots: [Slot], units: [Line]) -> List<Gap> {
  positions: List<Size> = List.filled_by(slots.size, at => at)
  for_all = positions.filter(at => slots[at].items.everything)
  by_sku = positions.filter(at => not for_all.has(at) and slots[at].items.tags.is_empty())
  by_tag = positions.filter(at => not for_all.has(at) and not by_sku.has(at))

  var filled = slots.map(slot => Slot { ..slot, count: 0 })
  for at in by_sku + by_tag + for_all {
    filled[at].count = slots[at].count
    while unfilled(filled, units) > 0 { filled[at].count -= 1 }
  }

  positions
    .map(at => Gap { slot: at, count: slots[at].count - filled[at].count })
    .filter(gap => gap.count > 0)
}

// Returns the offers as the shop would write them, if it had set these limits itself.
pub fn with_holds(offers: [Offer], holds: [Hold]) -> List<Offer> {
  left_out = holds.filter(hold => hold.uses == 0).map(hold => hold.offer)
  var kept = offers.filter(offer => not left_out.has(offer.id))
  for edit offer in kept {
    offer.excludes.retain(id => not left_out.has(id))
    hold = holds.first_where(each => each.offer == offer.id) else continue
    if edit offer.target is :bundles(bundle) {
      bundle.max_times = min(hold.uses, bundle.max_times else hold.uses)
    }
  }

  kept
}

pub fn are_rivals(a: Offer, b: Offer) -> Bool {
  if a.is_exclusive or b.is_exclusive or a.excludes.has(b.id) or b.excludes.has(a.id) {
    return true
  }

  a.group is some(group) and b.group == group
}
