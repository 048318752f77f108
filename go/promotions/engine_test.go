package promotions

import (
	"errors"
	"math"
	"reflect"
	"strings"
	"sync"
	"testing"
	"time"
)

var (
	now        = time.Date(2027, 1, 6, 12, 0, 0, 0, time.UTC)
	everything = Selector{Everything: true}
	teas       = Selector{Tags: []string{"tea"}}
	mugs       = Selector{SKUs: []string{"mug"}}
)

func teaCart() Cart {
	return Cart{Now: now, Lines: []Line{
		{SKU: "sencha", Price: 400, Quantity: 3, Tags: []string{"tea"}},
		{SKU: "mug", Price: 900, Quantity: 1},
	}}
}

func mustCompile(t testing.TB, offers ...Offer) *Engine {
	t.Helper()
	engine, err := Compile(offers)
	if err != nil {
		t.Fatal(err)
	}
	t.Cleanup(engine.Close)
	return engine
}

func mustQuote(t testing.TB, engine *Engine, cart Cart) Quote {
	t.Helper()
	quote, err := engine.Quote(cart)
	if err != nil {
		t.Fatal(err)
	}
	return quote
}

func expectEqual[T any](t testing.TB, got, want T) {
	t.Helper()
	if !reflect.DeepEqual(got, want) {
		t.Errorf("got  %+v\nwant %+v", got, want)
	}
}

func TestWholeQuote(t *testing.T) {
	engine := mustCompile(t,
		Offer{ID: "pair", Priority: 1, Target: Bundle{Slots: []Slot{{Items: teas, Count: 2}}}, Reward: FixedPrice(699)},
		Offer{ID: "mugs", Target: mugs, Reward: PercentOff(50), Coupon: "ÉTÉ"},
		Offer{ID: "spend", Target: everything, Reward: AmountOff(500), Threshold: &Threshold{everything, 2000}},
	)
	cart := teaCart()
	cart.Coupons = []string{" été", "oops\xff"}
	expectEqual(t, mustQuote(t, engine, cart), Quote{
		Subtotal: 2100,
		Total:    1549,
		Units:    []Unit{{1, 900, 450, NoBundle}, {0, 400, 349, 0}, {0, 400, 350, 0}, {0, 400, 400, NoBundle}},
		Rows:     []Row{{"mug", 900, 1, 450}, {"sencha", 400, 2, 366}, {"sencha", 400, 1, 367}},
		Discounts: []Discount{
			{"pair", 101, true, []Share{{1, 51}, {2, 50}}},
			{"mugs", 450, false, []Share{{0, 450}}},
		},
		Used:           []UsedOffer{{"pair", 101, 1}, {"mugs", 450, 1}},
		Skipped:        []SkippedOffer{{"spend", []Reason{NeedsSpend{1}}, true}},
		UnknownCoupons: []string{"oops\uFFFD"},
	})
}

func TestNoOffersAndAnEmptyCart(t *testing.T) {
	expectEqual(t, mustQuote(t, mustCompile(t), Cart{Now: now}), Quote{})
}

func TestEachFieldOfAnOfferArrives(t *testing.T) {
	free := PercentOff(100)
	for name, c := range map[string]struct {
		offer  Offer
		saving Cents
	}{
		"basis points": {Offer{Target: teas, Reward: BasisPointsOff(1250)}, 150},
		"max saving":   {Offer{Target: teas, Reward: free, MaxSaving: 70}, 70},
		"except SKUs":  {Offer{Target: Selector{Everything: true, ExceptSKUs: mugs.SKUs}, Reward: free}, 1200},
		"except tags":  {Offer{Target: Selector{Everything: true, ExceptTags: teas.Tags}, Reward: free}, 900},
		"cheapest":     {Offer{Target: Bundle{Slots: []Slot{{everything, 3, false}}, Cheapest: 2}, Reward: free}, 800},
		"max times":    {Offer{Target: Bundle{Slots: []Slot{{everything, 1, false}}, MaxTimes: 2}, Reward: free}, 1300},
		"qualifying":   {Offer{Target: Bundle{Slots: []Slot{{teas, 1, true}, {mugs, 1, false}}}, Reward: free}, 900},
		"dates":        {Offer{Target: mugs, Reward: free, Starts: now, Ends: now.Add(time.Microsecond)}, 900},
		"customer":     {Offer{Target: mugs, Reward: free, CustomerTag: "member"}, 900},
	} {
		t.Run(name, func(t *testing.T) {
			c.offer.ID = name
			cart := teaCart()
			cart.CustomerTags = []string{"member"}
			quote := mustQuote(t, mustCompile(t, c.offer), cart)
			expectEqual(t, quote.Subtotal-quote.Total, c.saving)
		})
	}
}

func TestEachReasonComesBack(t *testing.T) {
	dollar := AmountOff(100)
	engine := mustCompile(t,
		Offer{ID: "first", Priority: 1, Target: mugs, Reward: dollar, Group: "one"},
		Offer{ID: "a", Target: teas, Reward: dollar, Starts: now.Add(time.Second), Exclusive: true},
		Offer{ID: "b", Target: teas, Reward: dollar, Ends: now, Group: "one"},
		Offer{ID: "c", Target: teas, Reward: dollar, CustomerTag: "staff", Excludes: []string{"first"}},
		Offer{ID: "d", Target: teas, Reward: FixedPrice(5000), Coupon: "SECRET"},
		Offer{ID: "e", Target: mugs, Reward: dollar, FullPriceOnly: true},
	)
	expectEqual(t, mustQuote(t, engine, teaCart()).Skipped, []SkippedOffer{
		{"a", []Reason{NotStarted{}, ConflictsWith{"first"}}, false},
		{"b", []Reason{Ended{}, ConflictsWith{"first"}}, false},
		{"c", []Reason{NeedsCustomerTag{"staff"}, ConflictsWith{"first"}}, false},
		{"d", []Reason{NeedsCoupon{}, NoSaving{}}, false},
		{"e", []Reason{NeedsUnits{Slot: 0, Count: 1}, UnitsTakenBy{"first"}}, false},
	})
}

func TestTimesAreRoundedDownToTheMicrosecond(t *testing.T) {
	const justUnder = 999 * time.Nanosecond
	for name, c := range map[string]struct {
		offer   Offer
		reasons []Reason
	}{
		"starts within it": {Offer{Starts: now.Add(justUnder)}, nil},
		"starts after it":  {Offer{Starts: now.Add(time.Microsecond)}, []Reason{NotStarted{}}},
		"ends within it":   {Offer{Ends: now.Add(justUnder)}, []Reason{Ended{}}},
		"ends after it":    {Offer{Ends: now.Add(time.Microsecond)}, nil},
	} {
		t.Run(name, func(t *testing.T) {
			c.offer.ID, c.offer.Target, c.offer.Reward = name, mugs, AmountOff(100)
			quote := mustQuote(t, mustCompile(t, c.offer), teaCart())
			if c.reasons == nil {
				expectEqual(t, quote.Used, []UsedOffer{{name, 100, 1}})
			} else {
				expectEqual(t, quote.Skipped, []SkippedOffer{{name, c.reasons, false}})
			}
		})
	}
}

func expectError(t *testing.T, err, kind error, detail string) {
	t.Helper()
	if !errors.Is(err, kind) || !strings.Contains(err.Error(), detail) {
		t.Errorf("got %v, want %v with %q", err, kind, detail)
	}
}

func TestInvalidOffersAreRefused(t *testing.T) {
	for detail, offer := range map[string]Offer{
		`offer "unset": its reward`:    {ID: "unset", Target: teas},
		`offer "too much": its reward`: {ID: "too much", Target: teas, Reward: PercentOff(101)},
		"it's firm and has a coupon":   {ID: "a", Target: teas, Reward: AmountOff(1), Coupon: "A", Firm: true},
		"it has no target":             {ID: "a", Reward: AmountOff(1)},
		"isn't UTF-8":                  {ID: "\xff", Target: teas, Reward: AmountOff(1)},
		"is out of range":              {ID: "a", Target: teas, Reward: AmountOff(1), Ends: time.Unix(1<<60, 0)},
	} {
		_, err := Compile([]Offer{offer})
		expectError(t, err, ErrInvalidOffers, detail)
	}
}

func TestATargetMayBeAPointerUnlessItIsNil(t *testing.T) {
	for _, target := range []Target{&mugs, &Bundle{Slots: []Slot{{mugs, 1, false}}}} {
		engine := mustCompile(t, Offer{ID: "a", Target: target, Reward: AmountOff(100)})
		expectEqual(t, mustQuote(t, engine, teaCart()).Total, 2000)
	}
	for _, target := range []Target{(*Selector)(nil), (*Bundle)(nil)} {
		_, err := Compile([]Offer{{ID: "a", Target: target, Reward: AmountOff(100)}})
		expectError(t, err, ErrInvalidOffers, "it has no target")
	}
}

func TestInvalidCartsAreRefused(t *testing.T) {
	engine := mustCompile(t)
	for detail, cart := range map[string]Cart{
		"Now isn't set":                   {},
		"index 1 has a negative price":    {Now: now, Lines: []Line{{}, {Price: -1}}},
		"index 0 has a negative quantity": {Now: now, Lines: []Line{{Quantity: -1}}},
		"the limit of 10000":              {Now: now, Lines: []Line{{Quantity: DefaultMaxUnits + 1}}},
		"doesn't fit in 64 bits":          {Now: now, Lines: []Line{{Price: math.MaxInt64, Quantity: 2}}},
	} {
		_, err := engine.Quote(cart)
		expectError(t, err, ErrInvalidCart, detail)
	}
	expectEqual(t, mustQuote(t, engine, teaCart()).Total, 2100)
}

func TestTheCallerChoosesTheLimit(t *testing.T) {
	engine, err := CompileWithLimit(nil, 3)
	if err != nil {
		t.Fatal(err)
	}
	defer engine.Close()
	_, err = engine.Quote(teaCart())
	expectError(t, err, ErrInvalidCart, "the limit of 3")
}

func TestGoroutinesShareAnEngineUntilItCloses(t *testing.T) {
	pair := Bundle{Slots: []Slot{{Items: teas, Count: 2}}}
	engine := mustCompile(t, Offer{ID: "pair", Target: pair, Reward: FixedPrice(700), Coupon: "PAIR"})

	var busy, finished sync.WaitGroup
	for pairs := range 16 {
		busy.Add(1)
		finished.Add(1)
		go func() {
			defer finished.Done()
			markBusy := sync.OnceFunc(busy.Done)
			defer markBusy()

			cart := teaCart()
			cart.Coupons = []string{"pair"}
			cart.Lines[0].Quantity = 2 * pairs
			for round := 0; ; round++ {
				quote, err := engine.Quote(cart)
				if errors.Is(err, ErrClosed) {
					return
				}
				if err != nil || quote.Total != Cents(900+700*pairs) {
					t.Errorf("%d pairs: got %d, %v", pairs, quote.Total, err)
					return
				}
				if round == 200 {
					markBusy()
				}
			}
		}()
	}
	busy.Wait()
	engine.Close()
	finished.Wait()
}
