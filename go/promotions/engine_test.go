package promotions

import (
	"reflect"
	"testing"
	"time"
)

var (
	now        = time.Date(2027, 1, 6, 12, 0, 0, 0, time.UTC)
	everything = Selector{Everything: true}
	teas       = Selector{Tags: []string{"tea"}}
	mugs       = Selector{SKUs: []string{"mug"}}
)

func teaCart() Cart {
	return Cart{Now: now, Lines: []Line{
		{SKU: "sencha", Price: 400, Quantity: 3, Tags: []string{"tea"}},
		{SKU: "mug", Price: 900, Quantity: 1},
	}}
}

func mustCompile(t testing.TB, offers ...Offer) *Engine {
	t.Helper()
	engine, err := Compile(offers)
	if err != nil {
		t.Fatal(err)
	}
	t.Cleanup(engine.Close)
	return engine
}

func mustQuote(t testing.TB, engine *Engine, cart Cart) Quote {
	t.Helper()
	quote, err := engine.Quote(cart)
	if err != nil {
		t.Fatal(err)
	}
	return quote
}

func expectEqual[T any](t testing.TB, got, want T) {
	t.Helper()
	if !reflect.DeepEqual(got, want) {
		t.Errorf("got  %+v\nwant %+v", got, want)
	}
}

func TestWholeQuote(t *testing.T) {
	engine := mustCompile(t,
		Offer{ID: "pair", Priority: 1, Target: Bundle{Slots: []Slot{{Items: teas, Count: 2}}}, Reward: FixedPrice(699)},
		Offer{ID: "mugs", Target: mugs, Reward: PercentOff(50), Coupon: "ÉTÉ"},
		Offer{ID: "spend", Target: everything, Reward: AmountOff(500), Threshold: &Threshold{everything, 2000}},
	)
	cart := teaCart()
	cart.Coupons = []string{" été", "oops\xff"}
	expectEqual(t, mustQuote(t, engine, cart), Quote{
		Subtotal: 2100,
		Total:    1549,
		Units:    []Unit{{1, 900, 450, NoBundle}, {0, 400, 349, 0}, {0, 400, 350, 0}, {0, 400, 400, NoBundle}},
		Discounts: []Discount{
			{"pair", 101, true, []Share{{1, 51}, {2, 50}}},
			{"mugs", 450, false, []Share{{0, 450}}},
		},
		Used:           []UsedOffer{{"pair", 101, 1}, {"mugs", 450, 1}},
		Skipped:        []SkippedOffer{{"spend", []Reason{NeedsSpend{1}}, true}},
		UnknownCoupons: []string{"oops\uFFFD"},
	})
}

func TestNoOffersAndAnEmptyCart(t *testing.T) {
	expectEqual(t, mustQuote(t, mustCompile(t), Cart{Now: now}), Quote{})
}
