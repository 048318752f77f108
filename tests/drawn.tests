// Turns generated values into valid offers and carts. There are few products, prices and
// priorities, so that offers often compete and tie.

import random { Rng }
import /src/cart { Cart, Line }
import /src/offer { Bundle, Offer, Reward, Slot, Threshold }
import /src/selector { Selector }
import ./shop { everything, mugs, teas }

pub type Few = Int where 0 <= it <= 3
pub type Product = green | black | cup | book

pub type Shelf =
  | whole_shop
  | tea_shelf
  | mug_shelf
  | green_or_mugs
  | all_but_green
  | plain_teas
  | all_but_mugs

pub data DrawnLine { product: Product, price: Few, quantity: Few }
pub data DrawnSlot { shelf: Shelf, is_pair: Bool, only_qualifies: Bool }

pub fn DrawnLine.line(self) -> Line {
  tags: List<Text> = match @product {
    :green => ["organic", "tea"]
    :black => ["tea"]
    :cup => ["mug"]
    :book => []
  }

  Line {
    sku: @product.name,
    price: [333, 1000, 1, 0][@price],
    tags,
    quantity: [1, 2, 3, 0][@quantity],
  }
}

pub fn single_units(drawn_lines: [DrawnLine]) -> List<Line> {
  drawn_lines.map(line => Line { ..line.line(), quantity: 1 })
}

pub fn Shelf.selector(self) -> Selector {
  match self {
    :whole_shop => everything
    :tea_shelf => teas
    :mug_shelf => mugs
    :green_or_mugs => Selector { skus: ["green"], tags: ["mug"] }
    :all_but_green => Selector { everything: true, except_skus: ["green"] }
    :plain_teas => Selector { tags: ["tea"], except_tags: ["organic"] }
    :all_but_mugs => Selector { everything: true, except_tags: ["mug"] }
  }
}

pub fn DrawnSlot.slot(self) -> Slot {
  Slot { items: @shelf.selector(), count: 1 + Int(@is_pair), only_qualifies: @only_qualifies }
}

// A shop's offers, and one shopper's cart. These come from a seed, because generated records lean
// so far toward their first cases that an offer with a coupon is hardly ever used.
pub data Visit { offers: List<Offer>, cart: Cart }

const names: List<Text> = ["red", "gold", "blue"]  // These are coupons, customer tags and groups.

const rewards: List<Reward> = [
  :percent_off(1),
  :percent_off(1250),
  :percent_off(5000),
  :percent_off(10_000),
  :amount_off(1),
  :amount_off(100),
  :amount_off(700),
  :amount_off(5000),
  :fixed_price(0),
  :fixed_price(500),
  :fixed_price(1333),
  :fixed_price(2000),
]

pub fn Visit.new(seed: u64, offer_count: Int = 6) -> Visit {
  var rng = random.new(seed)
  offers = List.filled_by(offer_count, number => draw_offer(edit rng, number, offer_count))
  cart = Cart {
    lines: List.filled_by(rng.below(7), _ => draw_line(edit rng)),
    now: draw_moment(edit rng),
    coupons: List.filled_by(rng.below(5), _ => " {pick(edit rng, names).upper_ascii()}"),
    customer_tags: List.filled_by(rng.below(4), _ => pick(edit rng, names)),
  }

  Visit { offers, cart }
}

// A visit in which most offers could apply, so that there's a lot to choose among. Some are firm.
pub fn Visit.busy(seed: u64, offer_count: Int = 6) -> Visit {
  var rng = random.new(~seed), visit = Visit(seed, offer_count)
  visit.cart.lines += List.filled_by(2, _ => draw_line(edit rng))
  for edit offer in visit.offers {
    if rng.below(4) > 0 {
      offer = Offer { ..offer, starts: none, ends: none, customer_tag: none }
    }

    if rng.below(5) == 0 { offer.coupon = pick(edit rng, names) }
    offer.is_firm = offer.coupon is none and rng.below(6) == 0
  }

  visit
}

pub fn draw_line(edit rng: Rng) -> Line {
  DrawnLine {
    product: pick(edit rng, Product.all),
    price: rng.below(4),
    quantity: rng.below(4),
  }.line()
}

fn draw_offer(edit rng: Rng, number: Int, offer_count: Int) -> Offer {
  var offer = Offer {
    id: "{number}",
    priority: rng.below(3) - 1,
    target: :items(draw_selector(edit rng)),
    reward: draw_reward(edit rng),
    is_exclusive: rng.below(12) == 0,
    full_price_only: rng.below(5) == 0,
  }

  if rng.below(2) == 0 { offer.target = :bundles(draw_bundle(edit rng)) }
  if rng.below(4) == 0 { offer.max_saving = pick(edit rng, [1, 250, 750]) }
  if rng.below(6) == 0 { offer.starts = draw_moment(edit rng) }
  if rng.below(6) == 0 { offer.ends = (offer.starts else draw_moment(edit rng)) + 1us }
  if rng.below(6) == 0 { offer.coupon = pick(edit rng, names) }
  if rng.below(6) == 0 { offer.customer_tag = pick(edit rng, names) }
  if rng.below(3) == 0 { offer.group = pick(edit rng, names) }
  while rng.below(5) == 0 { offer.excludes.push("{rng.below(offer_count)}") }
  if rng.below(4) == 0 {
    amount = pick(edit rng, [0, 333, 1000, 1001, 2000])
    offer.threshold = Threshold { items: draw_selector(edit rng), amount }
  }

  offer
}

pub fn draw_bundle(edit rng: Rng) -> Bundle {
  var slots = List.filled_by(1 + rng.below(3), _ => Slot {
    items: draw_selector(edit rng),
    count: pick(edit rng, [1, 1, 2]),
    only_qualifies: rng.below(2) == 0,
  })

  rewarded = rng.below(slots.size)
  slots[rewarded].only_qualifies = false
  Bundle { slots, cheapest: draw_limit(edit rng), max_times: draw_limit(edit rng) }
}

pub fn draw_reward(edit rng: Rng) -> Reward { pick(edit rng, rewards) }

fn draw_selector(edit rng: Rng) -> Selector { pick(edit rng, Shelf.all).selector() }

pub fn draw_limit(edit rng: Rng) -> Int? {
  if rng.below(3) == 0 { 1 + rng.below(3) } else { none }
}

// The moments are as close as they can be, so that carts fall on each side of an offer's dates.
fn draw_moment(edit rng: Rng) -> Moment { Moment.epoch() + 1us * rng.below(3) }

pub fn pick<T: Copy>(edit rng: Rng, choices: [T]) -> T { choices[rng.below(choices.size)] }
