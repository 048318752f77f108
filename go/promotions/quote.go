package promotions

import "time"

// A Cart is what a shopper is about to buy.
type Cart struct {
	Lines        []Line
	Now          time.Time // This has to be set.
	Coupons      []string  // The codes as the shopper typed them.
	CustomerTags []string  // What the shop knows of the shopper, such as "member".
}

// A Line is some units of one product. Several lines may have the same SKU.
type Line struct {
	SKU      string
	Price    Cents // The list price of one unit.
	Quantity int
	Tags     []string // What the catalog says of the product, such as its category. Order and repeats mean nothing.
}

// A Quote prices a cart. Every offer is in either Used or Skipped.
type Quote struct {
	Subtotal       Cents // What the cart costs at its list prices.
	Total          Cents
	Units          []Unit     // These are sorted by SKU.
	Rows           []Row      // These are sorted by SKU, then list price, then price.
	Discounts      []Discount // These are in the order that they were applied.
	Used           []UsedOffer
	Skipped        []SkippedOffer
	UnknownCoupons []string // The cart's codes that no offer has.
}

// A BestQuote prices a cart as though the shop had set the limits in HeldBack.
type BestQuote struct {
	Quote
	HeldBack  []HeldOffer // These are sorted by ID.
	IsCertain bool        // No combination of the offers' settings is cheaper.
}

// A HeldOffer was left out or limited, to make the cart cheaper.
type HeldOffer struct {
	Offer  string
	Uses   int   // The most uses that it was allowed, which is 0 if it was left out.
	Saving Cents // How much the total would rise if just this offer were released.
}

// NoBundle is the Bundle of a unit that isn't in one.
const NoBundle = -1

// A Unit is one physical item.
type Unit struct {
	Line      int // An index into Cart.Lines.
	ListPrice Cents
	Price     Cents
	Bundle    int // An index into Quote.Discounts, or NoBundle.
}

// A Row is some units of one product, which is a SKU at one list price. A product
// has one row, at its units' average price. If that isn't a whole number of cents
// it has two, a cent apart, so that the rows always add up to the quote's total.
type Row struct {
	SKU       string
	ListPrice Cents
	Quantity  int
	Price     Cents // What the shopper pays for each.
}

// A Discount is one use of an offer. Its shares add up to its amount.
type Discount struct {
	Offer    string
	Amount   Cents
	IsBundle bool
	Shares   []Share
}

// A Share is the part of a discount that falls on one unit. It may be zero.
type Share struct {
	Unit   int // An index into Quote.Units.
	Amount Cents
}

// A UsedOffer sums up one offer's discounts.
type UsedOffer struct {
	Offer  string
	Saving Cents
	Times  int
}

// A SkippedOffer says why an offer didn't apply.
type SkippedOffer struct {
	Offer   string
	Reasons []Reason

	// IsNear means that the shopper has made a start on it, and only lacks
	// items. It may name rivals that it would replace, and those may still win.
	IsNear bool
}

// A Reason is one of the types below.
type Reason interface{ isReason() }

type (
	// NotStarted means that the cart's time is before the offer's start.
	NotStarted struct{}
	// Ended means that the cart's time is at or after the offer's end.
	Ended struct{}
	// NeedsCustomerTag means that the offer is for other shoppers.
	NeedsCustomerTag struct{ Tag string }
	// NeedsCoupon leaves out the code, so that a quote can't give one away.
	NeedsCoupon struct{}
	// NeedsSpend says how far the threshold's items are from its amount, after
	// the offers of higher priority.
	NeedsSpend struct{ Amount Cents }
	// ConflictsWith names a used offer that this one can't be combined with.
	// Each one of the same or a higher priority is named, in the order of use.
	ConflictsWith struct{ Offer string }
	// NeedsUnits says how many units a slot lacks. A Selector target is slot 0.
	// Units count toward slots for SKUs first, then tags, and then everything.
	NeedsUnits struct{ Slot, Count int }
	// UnitsTakenBy names an offer that used units which a short slot could have.
	UnitsTakenBy struct{ Offer string }
	// NoSaving means that the offer wouldn't make its units any cheaper. For a
	// bundle, those are the dearest units that fill it. If it has two slots and
	// one only qualifies, no other units would save anything either.
	NoSaving struct{}
	// HeldBack means that a best-price quote left the offer out, or limited it
	// and then didn't use it. Only its rivals are listed after this.
	HeldBack struct{}
)

func (NotStarted) isReason()       {}
func (Ended) isReason()            {}
func (NeedsCustomerTag) isReason() {}
func (NeedsCoupon) isReason()      {}
func (NeedsSpend) isReason()       {}
func (ConflictsWith) isReason()    {}
func (NeedsUnits) isReason()       {}
func (UnitsTakenBy) isReason()     {}
func (NoSaving) isReason()         {}
func (HeldBack) isReason()         {}
