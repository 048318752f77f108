// Keeps each unit's price and the discounts that led to it. Only this module can change a price or
// put a unit in a bundle, so the rules about both are stated here.

part meanings/ledger

pub type Cents = Int where it >= 0

// One physical item. A line with a quantity of three has three units.
pub data Unit {
  line: Size,  // The position of the line that it came from.
  list_price: Cents,
  price: Int,
  bundle: Size? = none,         // The position among the discounts of the bundle that it fills.
  is_discounted: Bool = false,  // A discount was spread over it, even if its share was zero.
}

// The part of a discount that falls on the unit at this position.
pub data Share { unit: Size, amount: Int }

// One use of an offer. It has a share for each of its units, even if that share is zero.
pub data Discount { offer: Text, amount: Cents, is_bundle: Bool, shares: List<Share> }

// What discounts have done to a unit, apart from lowering its price. Later offers go by these.
pub data Marks { is_discounted: Bool, is_bundled: Bool }

pub fn Unit.marks(self) -> Marks {
  Marks { is_discounted: @is_discounted, is_bundled: @bundle is not none }
}

// Returns what the discount leaves on each unit that it's spread over.
pub fn Discount.marks(self) -> Marks { Marks { is_discounted: true, is_bundled: @is_bundle } }

pub type Ledger { pub readonly units: List<Unit>, pub readonly discounts: List<Discount> }
  claim prices_are_in_range(@units)
  claim @units.sum(unit => unit.list_price) <= Int.max_value()
  claim shares_add_up(@discounts)
  claim no_unit_is_bundled_twice(@units, @discounts)
  claim prices_follow_shares(@units, @discounts)
  claim only_bundled_units_are_marked(@units, @discounts)
  claim every at, unit in @units { unit.is_discounted == has_a_share(at, @discounts) }
  claim @units.sum(unit => unit.price)
    == @units.sum(unit => unit.list_price) - @discounts.sum(discount => discount.amount)

// Only what discounts do to them differs.
pub spec fn are_same_units(units: [Unit], others: [Unit]) -> Bool {
  units.size == others.size and every at, unit in units {
    unit.line == others[at].line and unit.list_price == others[at].list_price
  }
}

pub fn Ledger.new(take units: List<Unit>) -> Ledger {
  proved require every unit in units {
    unit.price == unit.list_price and unit.bundle is none and not unit.is_discounted
  }

  proved require units.sum(unit => unit.list_price) <= Int.max_value()
  claim result.units == old units and result.discounts.is_empty()

  Ledger { units, discounts: [] }
}

pub fn Ledger.total(self) -> Cents {
  claim result == @units.sum(unit => unit.price)

  prove 0 <= @units.sum(unit => unit.price) <= @units.sum(unit => unit.list_price)
  @units.sum(unit => unit.price)
}

// Spreads a discount over the units at these positions, in proportion to their current prices.
pub fn Ledger.grant(edit self, offer: Str, amount: Cents, members: [Size], is_bundle: Bool) {
  proved require are_positions(members, @units.size)
  proved require 0 < amount <= members.sum(member => price_at(@units, member))
  proved require if is_bundle {
    every member in members { @units[member].bundle is none }
  }

  claim are_same_units(@units, old @units)
  claim @discounts.last() is some(granted)
    and @discounts == old @discounts + [granted]
    and granted.offer == offer
    and granted.amount == amount
    and granted.is_bundle == is_bundle
    and granted.shares.map(share => share.unit) == members
  claim @units.sum(unit => unit.list_price) == (old @units).sum(unit => unit.list_price)
  claim @units.sum(unit => unit.price) == (old @units).sum(unit => unit.price) - amount
  claim every at, unit in @units { members.has(at) or unit == (old @units)[at] }

  shares = spread(amount, members, @units)
  deduct(edit @units, shares, if is_bundle { @discounts.size } else { none })
  @discounts.push(Discount { offer, amount, is_bundle, shares })
}

// True if these are positions in a list of this size, in rising order and so without repeats.
pub spec fn are_positions(members: [Size], size: Int) -> Bool {
  every i, member in members {
    member < size and every j in 0..i { members[j] < member }
  }
}

pub spec fn price_at(units: [Unit], at: Int) -> Int {
  if 0 <= at < units.size { units[at].price } else { 0 }
}

pub proof fn some_cost_no_more_than_all(members: [Size], units: [Unit]) {
  require are_positions(members, units.size), prices_are_in_range(units)
  claim members.sum(member => price_at(units, member)) <= units.sum(unit => unit.list_price)
  decreases members.size

  if members.last() is some(last) {
    spec others = members[..members.size - 1]
    some_cost_no_more_than_all(others, units[..last])
  }
}

fn spread(amount: Cents, members: [Size], units: [Unit]) -> List<Share> {
  proved require are_positions(members, units.size), prices_are_in_range(units)
  proved require units.sum(unit => unit.list_price) <= Int.max_value()
  proved require 0 < amount <= members.sum(member => price_at(units, member))
  claim result.size == members.size and result.sum(share => share.amount) == amount
  claim every i, share in result {
    share.unit == members[i] and 0 <= share.amount <= units[share.unit].price
  }

  proof some_cost_no_more_than_all(members, units)
  amounts = split(amount, members.map(member => units[member].price))
  var shares = List<Share>()
  for i, member in members { shares.push(Share { unit: member, amount: amounts[i] }) }
  shares
}

// Rounds each part down, and gives the odd cents to those that lost the most. This does what
// `decimal.split_by_weights` does, but that isn't proved never to panic.
fn split(amount: Cents, prices: [Int]) -> List<Int> {
  proved require 0 < amount <= prices.sum() <= Int.max_value(), every price in prices { price >= 0 }
  claim result.size == prices.size and result.sum() == amount
  claim every i, part in result { 0 <= part <= prices[i] }

  whole = prices.sum()
  var parts = List<Int>(), losers = List<Loser>()
  for at, price in prices {
    invariant parts.size == at and every i, part in parts { 0 <= part <= prices[i] }
    invariant every i, loser in losers {
      loser.at < at
        and parts[loser.at] < prices[loser.at]
        and every j in 0..i { losers[j].at < loser.at }
    }

    invariant 0 <= amount * prices[..at].sum() - parts.sum() * whole <= losers.size * whole

    exact = i128(amount) * price
    part = Int(exact / whole)
    loss = Int(exact - i128(part) * whole)
    parts.push(part)
    if loss > 0 { losers.push(Loser { at, loss }) }
  }

  prove 0 <= amount - parts.sum() <= losers.size
  losers.sort_by_int(loser => -loser.loss)
  prove losers.all_distinct(loser => loser.at)
  spec rounded_down = parts
  odd_cents = amount - parts.sum()
  for i in 0..odd_cents {
    invariant parts.size == prices.size and parts.sum() == rounded_down.sum() + i
    invariant every at, part in parts { 0 <= part <= prices[at] }
    invariant every j in i..losers.size { parts[losers[j].at] < prices[losers[j].at] }

    parts[losers[i].at] += 1
  }

  parts
}

// A part that lost this fraction of a cent by being rounded down.
type Loser { at: Size, loss: Cents }

fn deduct(edit units: List<Unit>, shares: [Share], bundle: Size?) {
  proved require names_units_once(shares, units.size)
  proved require every share in shares { 0 <= share.amount <= units[share.unit].price }
  claim units.size == old units.size
  claim units.sum(unit => unit.list_price) == (old units).sum(unit => unit.list_price)
  claim units.sum(unit => unit.price)
    == (old units).sum(unit => unit.price) - shares.sum(share => share.amount)
  claim is_deducted(old units, units, shares, bundle)

  for at, share in shares {
    invariant is_deducted(old units, units, shares[..at], bundle)

    units[share.unit].price -= share.amount
    units[share.unit].is_discounted = true
    if bundle is not none { units[share.unit].bundle = bundle }
  }
}

spec fn is_deducted(before: [Unit], after: [Unit], shares: [Share], bundle: Size?) -> Bool {
  after.size == before.size
    and (every at, unit in after {
      unit.line == before[at].line
        and unit.list_price == before[at].list_price
        and unit.price == before[at].price - share_of(at, shares)
        and (unit == before[at] or any share in shares { share.unit == at })
    })
    and every share in shares {
      share.unit < after.size
        and after[share.unit].price == before[share.unit].price - share.amount
        and after[share.unit].is_discounted
        and after[share.unit].bundle == (bundle else before[share.unit].bundle)
    }
}
