// Works out what one offer would do to a cart, and does it if that offer is chosen.

part proofs/plan

import ./basket { Basket, Layout, Seat, are_apart, cost }
import ./cart { Line, are_units_of }
import ./dearest { dearest_layout }
import ./explanation { Gap, UsedOffer }
import ./gaps { find_gaps }
import ./gifts { gift_layout, is_fair_gift, is_left_by, misses_no_gift, times_saving }
import ./ledger {
  Cents, Discount, Ledger, Unit, are_positions, are_same_units, price_at,
  some_cost_no_more_than_all,
}
import ./matching { is_chosen, supply }
import ./meanings/terms {
  Item, are_seated, capped, could_fill, could_fill_any, goods_of, is_at_a_limit, is_basket_for,
  is_gift_for, is_reward, items_of, lacks_units, leaves_no_gift, may_be_used, may_use, replay,
  saved_by, saves_nothing, times_used,
}
import ./offer { Bundle, Offer, Reward }
import ./pool { Pool, slots_of }
import ./rulebook { Rule }
import ./selector { Matches }

pub data Plan { layout: Layout, saving: Int }

pub spec fn Plan.suits(self, offer: Offer, units: [Unit], lines: [Line]) -> Bool {
  @layout.is_sound()
    and may_be_used(offer, @layout.baskets.size)
    and (every basket in @layout.baskets { is_basket_for(offer, basket, items_of(units, lines)) })
    and has_every_gift(@layout.baskets, offer, items_of(units, lines))
    and @saving
      == capped(@layout.baskets.sum(basket => offer.reward.takes_off(basket.worth)), offer)
}

pub type Attempt = planned(Plan) | short(List<Gap>)

pub spec fn Attempt.is_right(self, offer: Offer, units: [Unit], lines: [Line]) -> Bool {
  match self {
    :planned(plan) => plan.suits(offer, units, lines) and plan.saving >= 0
    :short(gaps) => lacks_units(offer, items_of(units, lines))
      and not gaps.is_empty()
      and every gap in gaps { gap.slot < offer.target.selectors().size }
  }
}

pub fn attempt(rule: Rule, units: [Unit], matches: Matches) -> Attempt {
  proved require rule.is_ready_for(units, matches)
  claim result.is_right(rule.offer, units, matches.lines)

  match rule.offer.target {
    :items(_) => attempt_sale(rule, units, matches)
    :bundles(bundle) => attempt_bundles(rule, bundle, units, matches)
  }
}

fn attempt_sale(rule: Rule, units: [Unit], matches: Matches) -> Attempt {
  proved require rule.is_ready_for(units, matches) and rule.offer.target is :items(_)
  claim result.is_right(rule.offer, units, matches.lines)

  spec items = items_of(units, matches.lines)
  usable = available(units, rule.offer, matches.lines)
  var seats = List<Seat>(), worth = 0
  proof some_cost_no_more_than_all(usable, units)
  for i, unit in usable {
    invariant are_seated(seats, rule.offer, items) and every seat in seats {
      every later in usable[i..] { seat.unit < later }
    }

    invariant every at in usable[..i] {
      if could_fill(items[at], rule.offer, 0) {
        any seat in seats { seat.unit == at }
      }
    }

    invariant worth == cost(seats) and 0 <= worth <= usable[..i].sum(at => price_at(units, at))

    if matches.selects(rule.selectors[0], units[unit].line) {
      seats.push(Seat { unit, slot: 0, price: units[unit].price })
      worth += units[unit].price
    }
  }

  if seats.is_empty() { return :short([Gap { slot: 0, count: 1 }]) }

  basket = Basket { seats, worth }
  prove is_basket_for(rule.offer, basket, items)
  :planned(Plan(rule.offer, Layout { baskets: [basket] }))
}

fn attempt_bundles(rule: Rule, bundle: Bundle, units: [Unit], matches: Matches) -> Attempt {
  proved require rule.is_ready_for(units, matches) and rule.offer.target == :bundles(bundle)
  claim result.is_right(rule.offer, units, matches.lines)

  // The slots that only qualify get first pick, so that it's the cheaper unit that's rewarded.
  var slots: List<Size> = List.filled_by(bundle.slots.size, at => at)
  slots.sort_by(slot => not bundle.slots[slot].only_qualifies)
  prove every slot: Size { slots.has(slot) == (slot < bundle.slots.size) }
  fits_by_line =
    List.filled_by(matches.line_count(), line => slots_for_line(slots, rule, matches, line))

  prove are_fits(fits_by_line, rule.offer, matches.lines)
  usable = available(units, rule.offer, matches.lines)
  pool = Pool(bundle, units, usable, fits_by_line)
  gaps = find_gaps(pool)
  if not gaps.is_empty() {
    prove every chosen: List<Bool> {
      supply(chosen, pool.fits)
        == items_of(units, matches.lines).count(item => could_fill_any(item, rule.offer, chosen))
    } by {
      supplies_agree(chosen, rule.offer, units, matches.lines, usable, fits_by_line)
    }

    return :short(gaps)
  }

  layout = best_layout(pool, rule.offer.reward, rule.offer.max_saving)
  prove every basket in layout.baskets {
    are_seated(basket.seats, rule.offer, items_of(units, matches.lines))
  } by {
    prove pool.has_seats(basket.seats)
    prove every seat in basket.seats {
      usable.has(seat.unit)
        and seat.unit < units.size
        and fits_by_line[units[seat.unit].line].has(seat.slot)
    }
  }

  proof pool_has_every_gift(pool, layout.baskets, rule.offer, matches.lines, usable)
  :planned(Plan(rule.offer, layout))
}

// Makes bundles for as long as another adds to the saving. The pool must have no gaps.
fn best_layout(pool: Pool, reward: Reward, max_saving: Int?) -> Layout {
  proved require not pool.is_short_of(1) and reward.is_valid()
  claim pool.admits(result)
    and result.baskets.size <= (pool.bundle.max_times else result.baskets.size)
  claim if pool.bundle.is_gift() { misses_no_gift(pool, result.baskets, reward) }

  match pool.bundle.paid_slot() {
    some(paid_slot) => gift_layout(pool, paid_slot, reward, max_saving)
    none => dearest_layout(pool, reward, max_saving)
  }
}

// Returns those of the slots that the line's units fit, in the same order.
fn slots_for_line(slots: [Size], rule: Rule, matches: Matches, line: Size) -> List<Size> {
  proved require rule.is_indexed_in(matches.selectors) and line < matches.lines.size
  proved require every slot: Size { slots.has(slot) == (slot < rule.selectors.size) }
  claim are_fits_of(result, rule.offer, matches.lines[line])

  slots.filter(slot => matches.selects(rule.selectors[slot], line))
}

// Returns the positions of the units that the offer's limits on combining let it use.
fn available(units: [Unit], offer: Offer, lines: ProofOnly<List<Line>>) -> List<Size> {
  proved require are_units_of(units, lines)
  claim are_usable(result, offer, items_of(units, lines))

  var positions = List<Size>()
  for at, unit in units {
    if offer.may_have(unit.marks()) { positions.push(at) }
  }

  positions
}

fn Plan.new(offer: Offer, take layout: Layout) -> Plan {
  proved require offer.is_workable() and layout.is_sound()
  claim result.layout == old layout and result.saving >= 0
  claim result.saving
    == capped(result.layout.baskets.sum(basket => offer.reward.takes_off(basket.worth)), offer)

  saving = layout.saving(offer.reward)
  Plan { layout, saving: min(saving, offer.max_saving else saving) }
}

// Grants a discount for each basket. One that would save nothing, as when the offer has reached its
// limit, is left out, so its units stay free for other bundles.
pub fn Plan.apply(
  self,
  offer: Offer,
  edit ledger: Ledger,
  lines: ProofOnly<List<Line>>,
) -> UsedOffer {
  proved require offer.is_workable() and are_units_of(ledger.units, lines)
  proved require @suits(offer, ledger.units, lines) and times_used(offer.id, ledger.discounts) == 0
  claim are_same_units(ledger.units, old ledger.units)
  claim adds_rewards(
    old ledger.discounts,
    ledger.discounts,
    offer,
    goods_of(old ledger.units, lines),
  )
  claim result.offer == offer.id
    and result.saving == @saving
    and result.is_tally_of(ledger.discounts)
  claim ledger.units.sum(unit => unit.price)
    == (old ledger.units).sum(unit => unit.price) - result.saving
  claim is_at_a_limit(offer, result.saving, result.times)
    or leaves_no_gift(offer, items_of(ledger.units, lines))

  var saving = 0, times = 0
  for done, basket in @layout.baskets {
    invariant adds_rewards(
      old ledger.discounts,
      ledger.discounts,
      offer,
      goods_of(old ledger.units, lines),
    )
    invariant saving == saved_by(offer.id, ledger.discounts)
    invariant times == times_used(offer.id, ledger.discounts) and 0 <= times <= done
    invariant saving
      == capped(@layout.baskets[..done].sum(each => offer.reward.takes_off(each.worth)), offer)

    invariant if offer.is_bundle() and offer.max_saving != saving {
      times == times_saving(@layout.baskets[..done], offer.reward)
        and are_granted(@layout.baskets[..done], offer, old ledger.units, ledger.units)
    }

    // The units of the baskets that are still to come haven't been touched.
    invariant every at in done..@layout.baskets.size {
      is_basket_for(offer, @layout.baskets[at], items_of(ledger.units, lines))
    }

    prove every each in @layout.baskets { 0 <= offer.reward.takes_off(each.worth) <= each.worth }
    prove @layout.baskets[..done + 1].sum(each => offer.reward.takes_off(each.worth))
      <= @layout.baskets.sum(each => offer.reward.takes_off(each.worth))
    amount = min(offer.reward.saving(basket.worth), @saving - saving)
    if amount > 0 {
      spec before = ledger
      prove goods_of(ledger.units, lines) == goods_of(old ledger.units, lines)
      grant_basket(basket, amount, offer, edit ledger, lines)
      prove every at in done + 1..@layout.baskets.size {
        is_basket_for(offer, @layout.baskets[at], items_of(ledger.units, lines))
      } by {
        prove are_apart(basket.seats, @layout.baskets[at].seats)
        others_are_untouched(
          offer,
          basket.seats,
          @layout.baskets[at],
          before.units,
          ledger.units,
          lines,
        )
      }

      saving += amount
      times += 1
    }
  }

  proof granting_leaves_no_gift(@layout.baskets, offer, old ledger.units, ledger.units, lines)
  UsedOffer { offer: offer.id, saving, times }
}

fn grant_basket(
  basket: Basket,
  amount: Cents,
  offer: Offer,
  edit ledger: Ledger,
  lines: ProofOnly<List<Line>>,
) {
  proved require are_units_of(ledger.units, lines)
    and is_basket_for(offer, basket, items_of(ledger.units, lines))
  proved require 0 < amount <= cost(basket.seats)
    and may_be_used(offer, times_used(offer.id, ledger.discounts) + 1)
  proved require saved_by(offer.id, ledger.discounts) + amount
    == capped(saved_by(offer.id, ledger.discounts) + offer.reward.takes_off(basket.worth), offer)
  claim are_same_units(ledger.units, old ledger.units)
    and only_changes(basket.seats, old ledger.units, ledger.units)
  claim adds_rewards(
    old ledger.discounts,
    ledger.discounts,
    offer,
    goods_of(old ledger.units, lines),
  )
  claim if offer.is_bundle() { are_bundled(basket.seats, ledger.units) }
  claim saved_by(offer.id, ledger.discounts) == saved_by(offer.id, old ledger.discounts) + amount
  claim times_used(offer.id, ledger.discounts) == times_used(offer.id, old ledger.discounts) + 1
  claim ledger.units.sum(unit => unit.price) == (old ledger.units).sum(unit => unit.price) - amount

  proof ledger_replays(ledger, lines)
  var members = basket.seats.map(seat => seat.unit)
  prove members.sum(member => price_at(ledger.units, member)) == cost(basket.seats)
  members.sort()
  ledger.grant(offer.id, amount, members, offer.is_bundle())
}
