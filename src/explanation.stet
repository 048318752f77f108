// What a quote says about each offer.

// `times` counts the offer's bundles, and is 1 for any other offer.
pub data UsedOffer { offer: Text, saving: Int, times: Int }

pub data SkippedOffer { offer: Text, reasons: List<Reason> } where not reasons.is_empty()

pub type Reason =
  | not_started
  | ended
  | needs_customer_tag(Text)
  | needs_coupon          // This leaves out the code, so that showing a quote can't give one away.
  | needs_spend(Int)      // The threshold's units are this many cents short.
  | conflicts_with(Text)  // It can't be combined with this offer, which was used.
  | needs_units(Gap)
  | no_saving  // The units already cost no more than the offer would make them.

// A slot is short of this many units. An offer that isn't a bundle has just slot 0.
pub data Gap { slot: Size, count: Int }
