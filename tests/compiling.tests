import /promotions { compile }
import /src/offer { Bundle, Fault, Offer, OfferError, Reward, Slot, Threshold }
import /src/selector { Selector }
import ./shop { sale, slot, teas }

const valid = sale("valid", teas, :amount_off(100))

fn fault_of(offer: Offer) -> Fault? {
  _ = compile([offer]) catch e { return e.fault }
  none
}

test "every offer needs an id of its own" {
  expect fault_of(valid) is none
  expect fault_of(Offer { ..valid, id: "" }) == :empty_id
  expect compile([valid, valid]) fails OfferError { offer: "valid", fault: :duplicate_id }
}

test "a reward or a limit that's out of range is refused" {
  reward: Reward = each(:percent_off(0), :percent_off(10_001), :amount_off(0), :fixed_price(-1))
  expect fault_of(Offer { ..valid, reward }) == :invalid_reward
  expect fault_of(Offer { ..valid, max_saving: 0 }) == :invalid_limit
}

test "a selector that only has exceptions is refused" {
  expect fault_of(Offer { ..valid, target: :items(Selector { except_tags: ["tea"] }) })
    == :empty_selector
}

test "a condition that makes no sense is refused" {
  now = Moment.epoch()
  expect fault_of(Offer { ..valid, starts: now, ends: now }) == :invalid_dates
  expect fault_of(Offer { ..valid, coupon: " " }) == :blank_coupon

  negative = Threshold { items: teas, amount: -1 }
  expect fault_of(Offer { ..valid, threshold: negative }) == :invalid_threshold
  on_nothing = Threshold { items: Selector {}, amount: 1 }
  expect fault_of(Offer { ..valid, threshold: on_nothing }) == :empty_selector
}

test "a firm offer can't have a coupon" {
  expect fault_of(Offer { ..valid, is_firm: true }) is none
  expect fault_of(Offer { ..valid, is_firm: true, coupon: "A" }) == :firm_coupon
}

test "an offer can only exclude one that exists" {
  expect fault_of(Offer { ..valid, excludes: ["missing"] }) == :unknown_exclusion
}

fn fault_in(bundle: Bundle) -> Fault? { fault_of(Offer { ..valid, target: :bundles(bundle) }) }

test "a bundle that makes no sense is refused" {
  expect fault_in(Bundle { slots: [] }) == :nothing_rewarded
  expect fault_in(Bundle { slots: [Slot { items: teas, only_qualifies: true }] })
    == :nothing_rewarded
  expect fault_in(Bundle { slots: [slot(teas, 0)] }) == :invalid_slot
  expect fault_in(Bundle { slots: [slot(Selector {})] }) == :empty_selector
  expect fault_in(Bundle { slots: [slot(teas)], cheapest: 0 }) == :invalid_limit
  expect fault_in(Bundle { slots: [slot(teas)], max_times: 0 }) == :invalid_limit
}
