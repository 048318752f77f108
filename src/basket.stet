// The units that an offer's discounts are spread over, and what they save.

part meanings/basket

import ./ledger { Cents }
import ./offer { Bundle, Reward }

// A unit's place in a basket, and what it costs now. An offer that isn't a bundle has just slot 0.
pub data Seat { unit: Size, slot: Size, price: Cents }

// The units that one discount is spread over, such as one bundle. The discount is worked out from
// `worth`, which is what just the rewarded ones cost.
pub data Basket { seats: List<Seat>, worth: Int } where worth >= 0

pub fn Basket.new(take seats: List<Seat>, bundle: Bundle) -> Basket {
  proved require bundle.is_workable() and are_a_bundle(seats, bundle)
  proved require cost(seats) <= Int.max_value()
  claim result.seats == old seats and result.is_one_of(bundle) and result.worth <= cost(old seats)

  var worth = 0, rewarded_count = 0
  for at, seat in seats {
    invariant 0 <= worth <= cost(seats[..at])
    invariant rewarded_count == rewarded(seats[..at], bundle).size
      and worth == cost(rewarded(seats[..at], bundle))

    if bundle.rewards_next(seat.slot, rewarded_count) {
      rewarded_count += 1
      worth += seat.price
    }
  }

  Basket { seats, worth }
}

// The baskets are in the order that they're granted.
pub data Layout { baskets: List<Basket> }

// There's a basket, no unit has two seats, and no sum of prices overflows.
pub spec fn Layout.is_sound(self) -> Bool {
  not @baskets.is_empty()
    and @baskets.sum(basket => basket.worth) <= Int.max_value()
    and every at, basket in @baskets {
      0 <= basket.worth <= cost(basket.seats)
        and basket.seats.all_distinct(seat => seat.unit)
        and every earlier in 0..at { are_apart(@baskets[earlier].seats, basket.seats) }
    }
}

pub spec fn are_apart(seats: [Seat], others: [Seat]) -> Bool {
  every seat in seats {
    every other in others { seat.unit != other.unit }
  }
}

pub fn Layout.saving(self, reward: Reward) -> Int {
  proved require @is_sound() and reward.is_valid()
  claim result == @baskets.sum(basket => reward.takes_off(basket.worth)) and result >= 0

  var saving = 0
  for at, basket in @baskets {
    invariant 0 <= saving <= @baskets[..at].sum(each => each.worth)

    saving += reward.saving(basket.worth)
  }

  saving
}

// Once both reach the limit, all that's left to gain is units for other offers.
pub fn Layout.beats(self, other: Layout, reward: Reward, max_saving: Int?) -> Bool {
  proved require @is_sound() and other.is_sound() and reward.is_valid()

  if max_saving is some(limit)
      and @baskets_to_save(limit, reward) is some(count)
      and other.baskets_to_save(limit, reward) is some(other_count) {
    return count <= other_count
  }

  @saving(reward) > other.saving(reward)
}

// Changes to the other layout if that's better, but not if they tie.
pub fn Layout.improve(edit self, take other: Layout, reward: Reward, max_saving: Int?) {
  proved require @is_sound() and other.is_sound() and reward.is_valid()
  claim self == old self or self == old other

  if other.beats(self, reward, max_saving) and not @beats(other, reward, max_saving) {
    self = other
  }
}

// Returns how many of the first baskets it takes to save this much.
fn Layout.baskets_to_save(self, amount: Int, reward: Reward) -> Int? {
  proved require reward.is_valid()

  var lacking = amount
  for at, basket in @baskets {
    saving = reward.saving(basket.worth)
    if saving >= lacking { return at + 1 }
    lacking -= saving
  }

  none
}

pub fn Layout.worth(self) -> Int {
  proved require @is_sound()
  claim result >= 0

  prove 0 <= @baskets.sum(basket => basket.worth) <= Int.max_value()
  @baskets.sum(basket => basket.worth)
}
