// Turns generated values into valid offers and carts. There are few products, prices and
// priorities, so that offers often compete and tie.

import /src/cart { Line }
import /src/offer { Bundle, Offer, Reward, Slot, Threshold }
import /src/selector { Selector }
import ./shop { everything, mugs, teas }

pub type Few = Int where 0 <= it <= 3
pub type Product = green | black | cup | book
pub type Shelf = whole_shop | tea_shelf | mug_shelf | green_or_mugs | all_but_green
pub type RewardKind = percent | amount | fixed

pub data DrawnLine { product: Product, price: Few, quantity: Few }
pub data DrawnSlot { shelf: Shelf, is_pair: Bool, only_qualifies: Bool }

// A zero leaves out the limit or the condition.
pub data DrawnOffer {
  priority: Bool,
  slots: [DrawnSlot; 3],
  slot_count: Few,
  reward: (RewardKind, Few),
  cheapest: Few,
  max_times: Few,
  max_saving: Few,
  threshold: (Shelf, Few),
  twist: Twist,
}

pub type Twist = plain | coupon | members | exclusive | grouped | excludes_first | full_price

pub fn DrawnLine.line(self) -> Line {
  tag = match @product {
    :green | :black => "tea"
    :cup => "mug"
    :book => "book"
  }

  Line {
    sku: @product.name,
    price: [333, 1000, 1, 0][@price],
    tags: [tag],
    quantity: [1, 2, 3, 0][@quantity],
  }
}

pub fn Shelf.selector(self) -> Selector {
  match self {
    :whole_shop => everything
    :tea_shelf => teas
    :mug_shelf => mugs
    :green_or_mugs => Selector { skus: ["green"], tags: ["mug"] }
    :all_but_green => Selector { everything: true, except_skus: ["green"] }
  }
}

pub fn DrawnSlot.slot(self) -> Slot {
  Slot { items: @shelf.selector(), count: 1 + Int(@is_pair), only_qualifies: @only_qualifies }
}

pub fn reward_of(kind: RewardKind, size: Few) -> Reward {
  match kind {
    :percent => :percent_off([1250, 5000, 10_000, 1][size])
    :amount => :amount_off([100, 1, 700, 5000][size])
    :fixed => :fixed_price([500, 1333, 0, 2000][size])
  }
}

pub fn DrawnOffer.offer(self, number: Int) -> Offer {
  var slots = @slots[..@slot_count].map(slot => slot.slot())
  if edit slots.last() is some(last) { last.only_qualifies = false }
  bundle = Bundle { slots, cheapest: unless_zero(@cheapest), max_times: unless_zero(@max_times) }
  (shelf, steps) = @threshold
  Offer {
    id: "{number}",
    priority: Int(@priority),
    target: if @slot_count == 0 { :items(@slots[0].shelf.selector()) } else { :bundles(bundle) },
    reward: reward_of(@reward.0, @reward.1),
    max_saving: unless_zero(@max_saving * 250),
    threshold: if steps > 0 {
      Threshold { items: shelf.selector(), amount: steps * 500 }
    } else {
      none
    },
    coupon: if @twist is :coupon { "code" } else { none },
    customer_tag: if @twist is :members { "member" } else { none },
    is_exclusive: @twist is :exclusive,
    group: if @twist is :grouped { "group" } else { none },
    excludes: if @twist is :excludes_first { ["0"] } else { [] },
    full_price_only: @twist is :full_price,
  }
}

fn unless_zero(number: Int) -> Int? {
  if number == 0 { none } else { number }
}

// A plain version of what the selector index does.
pub fn selects(selector: Selector, line: Line) -> Bool {
  if selector.except_skus.has(line.sku) { return false }
  if line.tags.any(tag => selector.except_tags.has(tag)) { return false }
  selector.everything or selector.skus.has(line.sku) or line.tags.any(tag => selector.tags.has(tag))
}

// Returns the most of these units that the slots can hold, by trying every assignment.
pub fn most_placed(slots: [Slot], units: [Line]) -> Int {
  unit = units.first() else return 0
  var most = most_placed(slots, units[1..])
  for at, slot in slots {
    if slot.count == 0 or not selects(slot.items, unit) { continue }
    var rest = copy slots
    rest[at].count -= 1
    most = max(most, 1 + most_placed(rest, units[1..]))
  }

  most
}

pub fn one_by_one(lines: [Line]) -> List<Line> {
  lines.flat_map(line => List.filled(line.quantity, Line { ..line, quantity: 1 }))
}
