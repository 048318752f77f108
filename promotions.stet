// Applies bundles, coupons and spending thresholds to a shopping cart. All money is in cents.
// The words that the claims here use are defined in src/meanings.

// A panic would stop a checkout. This covers every module that's imported from here.
must not panic

import ./src/cart {
  Cart, CartError, are_acceptable, are_alike, are_all_units_of, check_lines, worth,
}
import ./src/conditions { Shopper }
import ./src/explanation { SkippedOffer, UsedOffer }
import ./src/holding {
  HeldOffer, Hold, are_held, are_kept, explain_holds, explains_holds, holding_does_no_harm,
  holds_of, releasing, total_holding, weigh,
}
import ./src/ledger {
  Discount, Unit, no_unit_is_bundled_twice, only_bundled_units_are_marked, prices_are_in_range,
  prices_follow_shares, shares_add_up,
}
import ./src/meanings/purchase { Purchase, are_tallies }
import ./src/meanings/terms { goods_of, items_of }
import ./src/offer { Offer, OfferError, are_valid }
import ./src/pricing { price }
import ./src/proofs/harm { no_harm_is_done }
import ./src/ready { prepare, sorting_forgets_the_order, tidy, tidying_forgets_the_listing }
import ./src/rows { Row, account_for, are_in_row_order, rows_are_in_range, rows_of }
import ./src/rulebook { Rulebook }
import ./src/search { propose }
import ./src/trials { Trials }

// A quote lists every unit, so without a limit a shopper could fill the memory with one quantity.
export const default_max_units = 10_000

// A best-price quote prices its cart many times, and one more coupon can double that.
export const max_best_units = 100
export const max_best_coupons = 4

// It's certain if the offers' settings make no more combinations than this.
const max_combinations = 2000

// A shop's offers, ready to price carts. Pricing never changes it, so threads can share one.
pub type Engine { rulebook: Rulebook, max_units: Int }

pub data Quote {
  subtotal: Int,  // What the cart costs at its list prices.
  total: Int,
  units: List<Unit>,          // These are sorted by SKU, and each names its line in the cart.
  rows: List<Row>,            // These are sorted by SKU, then list price, then price.
  discounts: List<Discount>,  // These are in the order that they were applied.
  used: List<UsedOffer>,
  skipped: List<SkippedOffer>,
  unknown_coupons: List<Text>,  // The cart's codes that no offer has, as they were typed.
}

pub data BestQuote {
  quote: Quote,
  held_back: List<HeldOffer>,  // These are sorted by id.
  is_certain: Bool,            // No combination of the offers' settings is cheaper.
}

// After `too_many_units` or `too_many_coupons`, the cart can still have an ordinary quote.
pub type BestQuoteError = bad_cart(CartError) | too_many_units | too_many_coupons

BestQuoteError is Shown {
  fn text(self) -> Text {
    match self {
      :bad_cart(error) => error.text()
      :too_many_units => "the cart has more than {max_best_units} units"
      :too_many_coupons => "the cart has more than {max_best_coupons} of the shop's coupons"
    }
  }
}

export fn compile(offers: [Offer], max_units: Int = default_max_units) -> Engine fails OfferError {
  claim never panics
  claim terminates
  claim succeeds == are_valid(offers)
  claim if succeeds {
    is_permutation(result.rulebook.offers(), offers) and result.max_units == max_units
  }

  Engine { rulebook: Rulebook(offers), max_units }
}

// Tidying keeps each line's SKU, price and tags, so it changes nothing that an offer selects by.
spec fn Engine.purchase(self, cart: Cart, quote: Quote) -> Purchase {
  Purchase {
    offers: @rulebook.offers(),
    goods: goods_of(quote.units, tidy(cart.lines)),
    now: cart.now,
    coupons: cart.coupons,
    customer_tags: cart.customer_tags,
  }
}

export fn Engine.quote(self, cart: Cart) -> Quote fails CartError {
  claim never panics
  claim terminates
  claim succeeds == are_acceptable(cart.lines, @max_units)
  claim if succeeds { no_unit_is_bundled_twice(result.units, result.discounts) }
  claim if succeeds {
    only_bundled_units_are_marked(result.units, result.discounts)
  }

  claim if succeeds { are_all_units_of(result.units, cart.lines) }
  claim if succeeds { prices_are_in_range(result.units) }
  claim if succeeds { shares_add_up(result.discounts) }
  claim if succeeds { prices_follow_shares(result.units, result.discounts) }
  claim if succeeds {
    result.units.size == cart.lines.sum(line => line.quantity)
      and result.subtotal == worth(cart.lines)
      and result.total == result.units.sum(unit => unit.price)
      and result.total == result.subtotal - result.discounts.sum(discount => discount.amount)
      and result.total == result.subtotal - result.used.sum(used => used.saving)
  }

  // Each product's rows have just its units and cost what they do, at prices as even as cents
  // allow.
  claim if succeeds {
    account_for(result.rows, items_of(result.units, tidy(cart.lines)))
  }

  claim if succeeds { are_in_row_order(result.rows) }

  // An invoice that's made from the rows charges the total, and nothing above its list price.
  claim if succeeds {
    result.rows.sum(row => row.quantity * row.price) == result.total
      and rows_are_in_range(result.rows)
  }

  // Each discount is just what an offer's terms give, and every offer is either used or explained.
  claim if succeeds { @purchase(cart, result).allows_all(result.discounts) }
  claim if succeeds {
    @purchase(cart, result).is_covered_by(result.used, result.skipped)
  }

  claim if succeeds { are_tallies(result.used, result.discounts) }
  claim if succeeds {
    @purchase(cart, result).explains_all(result.skipped, result.discounts)
  }

  claim if succeeds {
    @purchase(cart, result).names_all_rivals(result.skipped, result.used)
  }

  claim if succeeds {
    @purchase(cart, result).raises_no_false_hope(result.skipped, result.used)
  }

  claim if succeeds {
    @purchase(cart, result).misses_no_gift(result.used, result.discounts)
  }

  // The shop never gives away more than it meant to.
  claim if succeeds { @purchase(cart, result).does_no_harm(result.discounts) }

  check_lines(cart.lines, @max_units)

  prepared = prepare(cart.lines)
  (ledger, used, skipped) = price(@rulebook, prepared.ready, Shopper(cart))
  units = prepared.name_origins(ledger.units)
  spec lines = tidy(cart.lines)
  spec sorted = prepared.ready.lines
  prove goods_of(units, lines) == goods_of(ledger.units, sorted)
  prove items_of(units, lines) == items_of(ledger.units, sorted)
  proof no_harm_is_done(
    Shopper(cart).purchase(@rulebook.offers(), goods_of(units, lines)),
    ledger.discounts,
  )
  Quote {
    subtotal: ledger.units.sum(unit => unit.list_price),
    total: ledger.units.sum(unit => unit.price),
    units,
    rows: rows_of(ledger.units, prepared.ready.lines),
    discounts: ledger.discounts,
    used,
    skipped,
    unknown_coupons: cart.coupons.filter(code => not @rulebook.has_coupon(code)),
  }
}

// Like `quote`, but holds offers back where that makes the cart cheaper.
export fn Engine.best_quote(self, cart: Cart) -> BestQuote fails BestQuoteError {
  claim never panics
  claim terminates
  claim (fails :bad_cart(_)) == not are_acceptable(cart.lines, @max_units)
  claim succeeds
    == (are_acceptable(cart.lines, @max_units)
      and cart.lines.sum(line => line.quantity) <= 100
      and @rulebook.count_coupons(cart.coupons) <= 4)

  claim if succeeds {
    result.quote == @quote_holding(cart, holds_of(result.held_back))
  }

  claim if succeeds {
    every held in result.held_back {
      any offer in @rulebook.offers() { offer.id == held.offer and not offer.is_firm }
    }
  }

  // Asking for the best price never costs the shopper money, and nothing is held back needlessly.
  claim if succeeds and @quote(cart) returns ordinary {
    if result.held_back.is_empty() {
      result.quote == ordinary
    } else {
      result.quote.total < ordinary.total
    }
  }

  claim if succeeds {
    every held in result.held_back {
      if @quote_holding(cart, releasing(holds_of(result.held_back), held.offer)) returns released {
        held.saving > 0 and held.saving == released.total - result.quote.total
      }
    }
  }

  check_lines(cart.lines, @max_units) catch e { fail :bad_cart(e) }
  if cart.lines.sum(line => i128(line.quantity)) > max_best_units { fail :too_many_units }
  if @rulebook.count_coupons(cart.coupons) > max_best_coupons { fail :too_many_coupons }

  ready = prepare(cart.lines).ready
  shopper = Shopper(cart)
  proposal = propose(Trials(@rulebook, ready, shopper), max_combinations)
  held_back = weigh(proposal.holds, @rulebook, ready, shopper)
  quote = @quote_holding(cart, holds_of(held_back)) catch e { fail :bad_cart(e) }
  BestQuote { quote, held_back, is_certain: proposal.is_certain }
}

// Prices the cart as though the shop had set these limits.
fn Engine.quote_holding(self, cart: Cart, holds: [Hold]) -> Quote fails CartError {
  claim succeeds == are_acceptable(cart.lines, @max_units)

  // It's an ordinary quote under the tighter terms, so all of the claims about one hold.
  claim if succeeds and @holding(holds).quote(cart) returns ordinary {
    result == Quote { ..ordinary, skipped: result.skipped }
      and explains_holds(
        result.skipped,
        ordinary.skipped,
        result.used,
        holds,
        @purchase(cart, result),
      )
  }

  claim if succeeds and holds.is_empty() { result == @quote(cart) }
  claim if succeeds
      and total_holding(holds, @rulebook, prepare(cart.lines).ready, Shopper(cart)) returns total {
    result.total == total
  }

  claim if succeeds {
    @purchase(cart, result).does_no_harm(result.discounts)
      and are_kept(holds, @rulebook.offers(), result.discounts)
  }

  engine = @holding(holds)
  quote = engine.quote(cart)
  spec purchase = @purchase(cart, quote)
  proof holding_does_no_harm(purchase, engine.purchase(cart, quote), holds, quote.discounts)
  skipped = explain_holds(quote.skipped, quote.used, holds, @rulebook.rules, proof_only(purchase))
  Quote { ..quote, skipped }
}

fn Engine.holding(self, holds: [Hold]) -> Engine {
  claim are_held(result.rulebook.offers(), @rulebook.offers(), holds)

  Engine { rulebook: @rulebook.holding(holds), max_units: @max_units }
}

export fn offer_error_message(error: OfferError) -> Text { error.text() }

export fn cart_error_message(error: CartError) -> Text { error.text() }

export fn best_quote_error_message(error: BestQuoteError) -> Text { error.text() }

pub proof fn order_never_changes_the_total(engine: Engine, a: Cart, b: Cart) {
  require is_permutation(a.lines, b.lines)
  require a.now == b.now and a.coupons == b.coupons and a.customer_tags == b.customer_tags
  claim are_acceptable(a.lines, engine.max_units) == are_acceptable(b.lines, engine.max_units)
  claim if engine.quote(a) returns first and engine.quote(b) returns second {
    first.total == second.total and first.rows == second.rows
  }

  sorting_forgets_the_order(tidy(a.lines), tidy(b.lines))
}

pub proof fn order_never_changes_the_best_price(engine: Engine, a: Cart, b: Cart) {
  require is_permutation(a.lines, b.lines)
  require a.now == b.now and a.coupons == b.coupons and a.customer_tags == b.customer_tags
  claim if engine.best_quote(a) returns first and engine.best_quote(b) returns second {
    first.quote.total == second.quote.total
      and first.held_back == second.held_back
      and first.quote.rows == second.quote.rows
  }

  sorting_forgets_the_order(tidy(a.lines), tidy(b.lines))
}

// Nothing in either kind of quote depends on the order of a line's tags, or on their repeats.
pub proof fn listing_tags_differently_changes_nothing(engine: Engine, a: Cart, b: Cart) {
  require are_alike(a.lines, b.lines)
  require a.now == b.now and a.coupons == b.coupons and a.customer_tags == b.customer_tags
  claim are_acceptable(a.lines, engine.max_units) == are_acceptable(b.lines, engine.max_units)
  claim if engine.quote(a) returns first and engine.quote(b) returns second { first == second }
  claim if engine.best_quote(a) returns first and engine.best_quote(b) returns second {
    first == second
  }

  tidying_forgets_the_listing(a.lines, b.lines)
}
