// Offers as a shop describes them, and what makes one invalid.

part meanings/offer

import ./ledger { Cents, Marks }
import ./selector { Selector }
import ./spelling { coupon_key }

pub data Offer {
  id: Text,
  priority: Int = 0,  // Higher goes first. Ties go to the larger saving, and then the lower id.
  target: Target,
  reward: Reward,
  max_saving: Int? = none,  // The most cents that the offer takes off one cart.

  // The offer only applies if all of these conditions hold.
  starts: Moment? = none,
  ends: Moment? = none,  // The first moment at which it no longer applies.
  customer_tag: Text? = none,
  coupon: Text? = none,
  threshold: Threshold? = none,

  // These limit how it combines. Of two offers that can't combine, the one that goes first is used.
  is_exclusive: Bool = false,     // It combines with no other offer.
  group: Text? = none,            // It combines with no other offer of this group.
  excludes: List<Text> = [],      // It combines with none of the offers that have these ids.
  full_price_only: Bool = false,  // It leaves out units that a discount was spread over.

  is_firm: Bool = false,  // A best-price quote never holds it back.
}

pub fn Offer.is_bundle(self) -> Bool { @target is :bundles(_) }

// Says whether earlier discounts have left a unit free for this offer.
pub fn Offer.may_have(self, marks: Marks) -> Bool {
  not (marks.is_bundled and @is_bundle()) and not (marks.is_discounted and @full_price_only)
}

// Returns the most that the offer could save on any cart, if its terms set such a limit.
pub fn Offer.ceiling(self) -> Int? {
  // A product that doesn't fit is more than any cart costs, so it limits nothing.
  if @reward is :amount_off(amount)
      and @max_times() is some(times)
      and amount.checked_mul(times) is some(most) {
    return min(most, @max_saving else most)
  }

  @max_saving
}

// Returns the most times that one cart gets the offer, if there's a limit.
fn Offer.max_times(self) -> Int? {
  match @target {
    :items(_) => 1
    :bundles(bundle) => bundle.max_times
  }
}

// Returns the offer as though the shop had also limited it to this many uses.
pub fn Offer.limited_to(self, uses: Int) -> Offer {
  proved require uses >= 1

  :bundles(bundle) = @target else return self
  Offer {
    ..self,
    target: :bundles(Bundle { ..bundle, max_times: min(uses, bundle.max_times else uses) }),
  }
}

pub fn Offer.conflicts_with(self, other: Offer) -> Bool {
  claim result == (@id != other.id and not @combines_with(other))

  @id != other.id and (@rules_out(other) or other.rules_out(self))
}

fn Offer.rules_out(self, other: Offer) -> Bool {
  @is_exclusive or @excludes.has(other.id) or (@group is not none and @group == other.group)
}

// The selected units have to cost at least this much, after the offers of higher priority.
pub data Threshold { items: Selector, amount: Int }

pub type Target =
  | items(Selector)  // The reward is given once, on all of these units together.
  | bundles(Bundle)  // The reward is given for each bundle that's filled.

pub data Bundle {
  slots: List<Slot>,
  cheapest: Int? = none,  // The reward is only on this many of the cheapest units, as in "3 for 2".
  max_times: Int? = none,  // The most bundles that one cart gets.
}

pub data Slot {
  items: Selector,
  count: Int = 1,
  only_qualifies: Bool = false,  // Its units have to be bought, but the reward isn't on them.
}

// Returns the slot that only qualifies, if this is a "buy X, get Y" bundle.
pub fn Bundle.paid_slot(self) -> Size? {
  claim (result is not none) == @is_gift()
  claim if result is some(slot) { @is_paid(slot) }

  [first, second] = @slots[..] else return none
  if first.only_qualifies == second.only_qualifies { return none }
  if first.only_qualifies { 0 } else { 1 }
}

// Says whether a unit in this slot is rewarded, given how many cheaper ones in its bundle are.
pub fn Bundle.rewards_next(self, slot: Size, rewarded_count: Int) -> Bool {
  proved require slot < @slots.size

  if @cheapest is some(limit) and rewarded_count >= limit { return false }
  not @slots[slot].only_qualifies
}

pub type Reward =
  | percent_off(Int)  // This is in basis points, so 12.5% is 1250.
  | amount_off(Int)
  | fixed_price(Int)

const hundred_percent = 10_000

pub fn Reward.is_valid(self) -> Bool {
  match self {
    :percent_off(basis_points) => 0 < basis_points <= hundred_percent
    :amount_off(amount) => amount > 0
    :fixed_price(price) => price >= 0
  }
}

// Returns what the reward takes off units that together cost `worth`.
pub fn Reward.saving(self, worth: Cents) -> Cents {
  require @is_valid()
  claim result == @takes_off(worth) and result <= worth

  match self {
    :percent_off(basis_points) => worth.mul_div(basis_points, hundred_percent, :half_up) else never
    :amount_off(amount) => min(amount, worth)
    :fixed_price(price) => max(worth - price, 0)
  }
}

pub table Fault     | message: Str {
  empty_id          | "its id is empty"
  duplicate_id      | "another offer has the same id"
  empty_selector    | "a selector has no SKUs or tags, and doesn't ask for everything"
  invalid_reward    | "its reward is negative, takes nothing off, or is over 100%"
  invalid_limit     | "a limit is less than 1"
  invalid_threshold | "its threshold is negative"
  invalid_dates     | "it doesn't end after it starts"
  blank_coupon      | "its coupon is blank"
  unknown_exclusion | "it excludes an offer that doesn't exist"
  invalid_slot      | "a slot's count is less than 1"
  nothing_rewarded  | "its bundle has no slot for the reward to be on"
  firm_coupon       | "it's firm and has a coupon, so typing that could raise the best price"
}

pub data OfferError { offer: Text, fault: Fault }

OfferError is Shown {
  fn text(self) -> Text { "offer \"{@offer}\": {@fault.message}" }
}

// What pricing relies on. An offer also has to pass checks that are only there to catch mistakes.
pub spec fn Offer.is_workable(self) -> Bool {
  @reward.is_valid()
    and (@max_saving else 1) >= 1
    and not (@is_firm and @coupon is not none)
    and if @target is :bundles(bundle) { bundle.is_workable() }
}

pub spec fn Bundle.is_workable(self) -> Bool {
  not @slots.is_empty()
    and @slots.all(slot => slot.count >= 1)
    and (@max_times else 1) >= 1
    and (@cheapest else 1) >= 1
}

// Returns the first fault that can be seen without looking at the other offers.
pub fn Offer.fault(self) -> Fault? {
  claim if result is none { @is_workable() }

  if @id.is_empty() { return :empty_id }
  if not @reward.is_valid() { return :invalid_reward }
  if allows_nothing(@max_saving) { return :invalid_limit }
  if @starts is some(starts) and @ends is some(ends) and ends <= starts { return :invalid_dates }
  if @coupon is some(code) and coupon_key(code).is_empty() { return :blank_coupon }
  if @is_firm and @coupon is not none { return :firm_coupon }
  if @threshold is some(threshold) {
    if threshold.amount < 0 { return :invalid_threshold }
    if threshold.items.is_empty() { return :empty_selector }
  }

  match @target {
    :items(selector) => if selector.is_empty() { :empty_selector } else { none }
    :bundles(bundle) => bundle.fault()
  }
}

fn Bundle.fault(self) -> Fault? {
  if @slots.any(slot => slot.items.is_empty()) { return :empty_selector }
  if @slots.any(slot => slot.count < 1) { return :invalid_slot }
  if @slots.all(slot => slot.only_qualifies) { return :nothing_rewarded }
  if allows_nothing(@cheapest) or allows_nothing(@max_times) { return :invalid_limit }
  none
}

fn allows_nothing(limit: Int?) -> Bool { limit is some(most) and most < 1 }
