package promotions

import "time"

// Cents is an amount of money, in the currency's smallest unit.
type Cents int64

// An Offer needs an ID, a Target and a Reward. Any other field that's left at
// its zero value sets no condition or limit.
type Offer struct {
	ID        string
	Priority  int // Higher goes first. Ties go to the larger saving, and then the lower ID.
	Target    Target
	Reward    Reward
	MaxSaving Cents // The most that the offer takes off one cart.

	// The offer only applies if all of these conditions hold.
	Starts      time.Time
	Ends        time.Time // The first moment at which it no longer applies.
	CustomerTag string
	Coupon      string
	Threshold   *Threshold

	// Of two offers that can't combine, the one that goes first is used.
	Exclusive     bool     // It combines with no other offer.
	Group         string   // It combines with no other offer of this group.
	Excludes      []string // It combines with none of the offers that have these IDs.
	FullPriceOnly bool     // It leaves out units that a discount was spread over, even if their share was zero.

	Firm bool // A best-price quote never holds it back. It can't have a Coupon.
}

// A Target is a [Selector], to reward all of its units together, or a
// [Bundle], to reward each bundle that's filled.
type Target interface {
	encodeTarget(*encoder, *cTarget)
}

// A Selector selects the products that have any of the SKUs or tags, unless
// they have any of the exceptions.
type Selector struct {
	Everything             bool
	SKUs, Tags             []string
	ExceptSKUs, ExceptTags []string
}

// A Bundle is filled when each of its slots has its units.
type Bundle struct {
	Slots    []Slot
	Cheapest int // If set, the reward is only on this many of the cheapest units, as in "3 for 2".
	MaxTimes int // If set, this is the most bundles that one cart gets.
}

// A Slot holds Count units, which is at least 1.
type Slot struct {
	Items         Selector
	Count         int
	OnlyQualifies bool // Its units have to be bought, but the reward isn't on them.
}

// A Threshold is met if its items cost at least Amount, after the offers of
// higher priority.
type Threshold struct {
	Items  Selector
	Amount Cents
}

// A Reward says how much comes off the rewarded units, taken together.
type Reward struct {
	kind  uint8
	value int64
}

// PercentOff takes off a whole percentage, from 1 to 100.
func PercentOff(percent int32) Reward { return BasisPointsOff(int64(percent) * 100) }

// BasisPointsOff takes off hundredths of a percent, so 12.5% is 1250.
func BasisPointsOff(points int64) Reward { return Reward{percentOff, points} }

// AmountOff takes off an amount, or all that the units cost if that's less.
func AmountOff(amount Cents) Reward { return Reward{amountOff, int64(amount)} }

// FixedPrice brings the units down to a price, and never up to it.
func FixedPrice(price Cents) Reward { return Reward{fixedPrice, int64(price)} }
