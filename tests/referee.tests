// Follows each generated quote from one offer to the next, and decides for itself which offer
// should go next, which ones are ruled out, and why.

import /promotions { Quote, compile }
import /src/cart { Cart, Line }
import /src/explanation { Reason, SkippedOffer }
import /src/ledger { Discount }
import /src/offer { Offer, Slot }
import ./drawn { DrawnLine, Product, Visit }
import ./plain { Item, are_rivals, gaps_of, is_free_for, saving_of, selects, unfilled, usable }
import ./shop { quote_for, slot }

type Referee { cart: Cart, quote: Quote, items: List<Item>, used: List<Offer> = [] }

test "an offer applies whenever it can, the best goes first, and every reason is true" (seed: u64) {
  Visit { offers, cart } = Visit(seed)
  quote = compile(offers).quote(cart)
  items = quote.units.map(unit => Item { line: cart.lines[unit.line], price: unit.list_price })
  var referee = Referee { cart, quote, items }
  for priority in [1, 0, -1] {
    referee.follow(offers.filter(offer => offer.priority == priority))
  }

  expect referee.used.size == quote.used.size
  expect quote.unknown_coupons
    == cart.coupons.filter(typed => not offers.any(offer => unlocks(typed, offer)))
}

// With no limit on uses, a bundle's amount off depends on how many are bought, so it's left out.
test "with enough in the cart, a near offer saves more than any rival of its priority did" (
  seed: u64,
) {
  plenty = Product.all.map(product => Line {
    ..DrawnLine { product, price: 0, quantity: 0 }.line(),
    price: 1_000_000_000,
    quantity: 18,  // This fills the largest bundle three times.
  })

  for nudge in 0..10 {
    Visit { offers, cart } = Visit(seed +% u64(nudge))
    quote = compile(offers).quote(cart)
    for offer in offers {
      if not quote.skipped.any(each => each.offer == offer.id and each.is_near) { continue }
      is_unlimited = offer.target is :bundles(bundle) and bundle.max_times is none
      if is_unlimited and offer.reward is :amount_off(_) { continue }
      alone = compile([Offer { ..offer, excludes: [] }]).quote(Cart { ..cart, lines: plenty })
      for rival in offers.filter(
        other => other.priority >= offer.priority and are_rivals(offer, other)
      ) {
        expect quote.used.all(
          used => used.offer != rival.id or used.saving < alone.subtotal - alone.total
        )
      }
    }
  }
}

// Follows the offers of one priority, which are in order of their ids.
fn Referee.follow(edit self, offers: [Offer]) {
  at_start = @items
  var waiting = copy offers, ruled_out = List<(Offer, SkippedOffer)>()
  loop {
    for offer in replace(edit waiting, []) {
      match @verdict(offer, spend(offer, at_start)) {
        some(skipped) => ruled_out.push((offer, skipped))
        none => waiting.push(offer)
      }
    }

    best = waiting.find_min_by(offer => (-@saving(offer), offer.id[..])) else break
    winner = waiting.remove(best)
    for edit entry in ruled_out {
      if are_rivals(entry.0, winner) { add_rival(edit entry.1, entry.0, winner, @saving(winner)) }
    }

    @apply(winner)
  }

  for (offer, skipped) in ruled_out {
    expect @quote.skipped.filter(each => each.offer == offer.id) == [skipped]
  }
}

// Names a rival that's used after the offer was ruled out. Reasons about units stay last.
fn add_rival(edit skipped: SkippedOffer, offer: Offer, rival: Offer, saving: Int) {
  at = skipped.reasons.find_where(reason => reason is :needs_units(_) | :no_saving)
  skipped.reasons.insert(at else skipped.reasons.size, :conflicts_with(rival.id))

  var ceilings = List<Int>()
  if offer.max_saving is some(most) { ceilings.push(most) }
  if offer.reward is :amount_off(amount) and not offer.is_bundle() { ceilings.push(amount) }
  if offer.reward is :amount_off(amount)
      and offer.target is :bundles(bundle)
      and bundle.max_times is some(times) {
    ceilings.push(amount * times)
  }

  if ceilings.min() is some(ceiling) and saving >= ceiling { skipped.is_near = false }
}

fn Referee.apply(edit self, offer: Offer) {
  next = @quote.used.get(@used.size)
  expect next?.offer == offer.id and next?.saving == @saving(offer)
  for discount in @discounts_of(offer) {
    for share in discount.shares {
      @items[share.unit].price -= share.amount
      @items[share.unit].has_had_a_share = true
      if offer.is_bundle() { @items[share.unit].is_bundled = true }
    }
  }

  @used.push(offer)
}

fn Referee.discounts_of(self, offer: Offer) -> List<Discount> {
  @quote.discounts.filter(discount => discount.offer == offer.id)
}

// Returns what the quote should say if the offer is ruled out now, or none if it could still apply.
fn Referee.verdict(self, offer: Offer, spent: Int) -> SkippedOffer? {
  has_coupon = @cart.coupons.any(typed => unlocks(typed, offer))
  var reasons = List<Reason>()
  if @cart.now < (offer.starts else @cart.now) { reasons.push(:not_started) }
  if offer.ends is some(ends) and not @cart.now < ends { reasons.push(:ended) }
  if offer.customer_tag is some(tag) and not @cart.customer_tags.has(tag) {
    reasons.push(:needs_customer_tag(tag))
  }

  if offer.coupon is not none and not has_coupon { reasons.push(:needs_coupon) }
  is_open = reasons.is_empty()

  lacking = (offer.threshold?.amount else 0) - spent
  if lacking > 0 { reasons.push(:needs_spend(lacking)) }

  rivals = @used.filter(other => are_rivals(offer, other))
  reasons += rivals.map(other => Reason.conflicts_with(other.id))

  shortage = @shortage(offer)
  saves_nothing = shortage.is_empty() and @saving(offer) == 0
  reasons += shortage
  if saves_nothing { reasons.push(:no_saving) }
  if reasons.is_empty() { return none }

  has_unit =
    usable(offer, @items).any(unit => slots_of(offer).any(slot => selects(slot.items, unit)))
  is_near =
    is_open and rivals.is_empty() and not saves_nothing and (has_unit or spent > 0 or has_coupon)
  SkippedOffer { offer: offer.id, reasons, is_near }
}

// Returns the reasons that are about missing units, after checking that they ask for the fewest
// that would do.
fn Referee.shortage(self, offer: Offer) -> List<Reason> {
  slots = slots_of(offer)
  units = usable(offer, @items)
  gaps = gaps_of(slots, units)
  expect gaps.sum(gap => gap.count) == unfilled(slots, units)

  var reasons = gaps.map(gap => Reason.needs_units(gap))
  for other in @used {
    taken = @units_withheld(other, offer)
    if taken.any(unit => gaps.any(gap => selects(slots[gap.slot].items, unit))) {
      reasons.push(:units_taken_by(other.id))
    }
  }

  reasons
}

// Returns the units that an offer couldn't use, if `other` had been the only one before it.
fn Referee.units_withheld(self, other: Offer, offer: Offer) -> List<Line> {
  if is_free_for(offer, is_bundled: other.is_bundle(), has_had_a_share: true) { return [] }
  @discounts_of(other).flat_map(discount => discount.shares).map(share => @items[share.unit].line)
}

// Returns what the offer would save now. For bundles that's what the library gives when the offer
// is by itself, which bundles_drawn.tests checks.
fn Referee.saving(self, offer: Offer) -> Int {
  units = usable(offer, @items)
  uncapped = match offer.target {
    :items(selector) => {
      saving_of(offer.reward, units.filter(unit => selects(selector, unit)).sum(unit => unit.price))
    }
    :bundles(_) => {
      alone = quote_for([Offer { id: "alone", target: offer.target, reward: offer.reward }], units)
      alone.subtotal - alone.total
    }
  }

  min(uncapped, offer.max_saving else uncapped)
}

fn slots_of(offer: Offer) -> List<Slot> {
  match offer.target {
    :items(selector) => [slot(selector)]
    :bundles(bundle) => bundle.slots
  }
}

fn spend(offer: Offer, items: [Item]) -> Int {
  threshold = offer.threshold else return 0
  items.filter(item => selects(threshold.items, item.line)).sum(item => item.price)
}

fn unlocks(typed: Str, offer: Offer) -> Bool { offer.coupon == typed.trim().lower_ascii() }
