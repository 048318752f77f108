package promotions

import (
	"errors"
	"fmt"
	"sync"
	"testing"
)

var (
	threeForTwo = Offer{ID: "3 for 2", Target: Bundle{Slots: []Slot{{teas, 3, false}}, Cheapest: 1}, Reward: PercentOff(100)}
	twoFor13    = Offer{ID: "2 for $13", Target: Bundle{Slots: []Slot{{teas, 2, false}}}, Reward: FixedPrice(1300)}
)

func tenDollarTeas(quantity int, coupons ...string) Cart {
	return Cart{Now: now, Coupons: coupons, Lines: []Line{{"tea", 1000, quantity, teas.Tags}}}
}

func mustBestQuote(t testing.TB, engine *Engine, cart Cart) BestQuote {
	t.Helper()
	best, err := engine.BestQuote(cart)
	if err != nil {
		t.Fatal(err)
	}
	return best
}

func TestWholeBestQuote(t *testing.T) {
	coupon := Offer{ID: "5%", Target: everything, Reward: PercentOff(5), Coupon: "FIVE", Exclusive: true, Priority: 1}
	best := mustBestQuote(t, mustCompile(t, threeForTwo, twoFor13, coupon), tenDollarTeas(5, "five"))

	limited := twoFor13
	limited.Target = Bundle{Slots: []Slot{{teas, 2, false}}, MaxTimes: 1}
	want := mustQuote(t, mustCompile(t, threeForTwo, limited), tenDollarTeas(5))
	want.Skipped = []SkippedOffer{{"5%", []Reason{HeldBack{}}, false}}
	expectEqual(t, best, BestQuote{want, []HeldOffer{{"2 for $13", 1, 300}, {"5%", 0, 1450}}, true})
	expectEqual(t, best.Total, 3300)
	expectEqual(t, best.Rows, []Row{{"tea", 1000, 5, 660}})
}

func TestAFirmOfferIsNotHeldBack(t *testing.T) {
	firm := twoFor13
	firm.Firm = true
	engine, cart := mustCompile(t, threeForTwo, firm), tenDollarTeas(5)
	expectEqual(t, mustBestQuote(t, engine, cart), BestQuote{mustQuote(t, engine, cart), nil, true})
}

func TestACartOverTheBestLimitsIsNotABadOne(t *testing.T) {
	var offers []Offer
	codes := []string{"A", "B", "C", "D", "E"}
	for _, code := range codes {
		offers = append(offers, Offer{ID: code, Target: everything, Reward: AmountOff(100), Coupon: code})
	}
	engine := mustCompile(t, offers...)
	expectEqual(t, mustBestQuote(t, engine, tenDollarTeas(MaxBestUnits, codes[:MaxBestCoupons]...)).Total, 99_600)

	for detail, cart := range map[string]Cart{
		"more than 100 units":               tenDollarTeas(101),
		"more than 4 of the shop's coupons": tenDollarTeas(1, codes...),
	} {
		_, err := engine.BestQuote(cart)
		expectError(t, err, ErrOverBestLimit, detail)
		expectEqual(t, errors.Is(err, ErrInvalidCart), false)
		mustQuote(t, engine, cart)
	}
	for _, cart := range []Cart{{}, tenDollarTeas(-1, codes...), tenDollarTeas(DefaultMaxUnits + 1)} {
		_, err := engine.BestQuote(cart)
		_, ordinary := engine.Quote(cart)
		expectError(t, err, ErrInvalidCart, fmt.Sprint(ordinary))
		expectEqual(t, errors.Is(err, ErrOverBestLimit), false)
	}

	engine.Close()
	_, err := engine.BestQuote(teaCart())
	expectEqual(t, err, ErrClosed)
}

func TestOneShoppersLimitsDoNotReachAnother(t *testing.T) {
	engine := mustCompile(t, threeForTwo, twoFor13)
	var finished sync.WaitGroup
	for pairs := range Cents(16) {
		cart := tenDollarTeas(int(5 + 2*pairs))
		alone := mustQuote(t, mustCompile(t, threeForTwo, twoFor13), cart)
		finished.Add(1)
		go func() {
			defer finished.Done()
			for range 20 {
				best, bestErr := engine.BestQuote(cart)
				ordinary, err := engine.Quote(cart)
				expectEqual(t, errors.Join(bestErr, err), nil)
				expectEqual(t, best.Total, 3300+1300*pairs)
				expectEqual(t, ordinary, alone)
			}
		}()
	}
	finished.Wait()
}
