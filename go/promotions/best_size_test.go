package promotions

import (
	"fmt"
	"math"
	"slices"
	"testing"
)

// withCoupons puts each of the last few offers behind a code of its own, and types them all.
func withCoupons(offers []Offer, cart Cart, count int) ([]Offer, Cart) {
	for i := range count {
		code := fmt.Sprint("code ", i)
		offers[len(offers)-1-i].Coupon = code
		cart.Coupons = append(cart.Coupons, code)
	}
	return offers, cart
}

func TestTheLargestBestQuoteInAnyOrder(t *testing.T) {
	offers, cart := withCoupons(busyShop(10), randomCart(MaxBestUnits, 1), MaxBestCoupons)
	engine := mustCompile(t, offers...)
	best := mustBestQuote(t, engine, cart)
	expectToAddUp(t, cart, best.Quote)
	expectEqual(t, best.Total < mustQuote(t, engine, cart).Total, true)

	slices.Reverse(offers)
	slices.Reverse(cart.Lines)
	slices.Reverse(cart.Coupons)
	other := mustBestQuote(t, mustCompile(t, offers...), cart)
	expectEqual(t, other.Total, best.Total)
	expectEqual(t, other.Rows, best.Rows)
	expectEqual(t, other.HeldBack, best.HeldBack)

	cart.Coupons = cart.Coupons[1:]
	expectEqual(t, mustBestQuote(t, engine, cart).Total >= best.Total, true)
}

func TestTheDearestBestQuote(t *testing.T) {
	cart := randomCart(49, 1) // 49 divides the largest int64.
	for i := range cart.Lines {
		cart.Lines[i].Price = math.MaxInt64 / 49
	}
	expectToAddUp(t, cart, mustBestQuote(t, mustCompile(t, busyShop(1)...), cart).Quote)
}

func benchmarkBest(b *testing.B, name string, offers []Offer, cart Cart, coupons int) {
	b.Run(fmt.Sprintf("%s/coupons=%d", name, coupons), func(b *testing.B) {
		offers, cart := withCoupons(offers, cart, coupons)
		engine := mustCompile(b, offers...)
		for b.Loop() {
			mustBestQuote(b, engine, cart)
		}
	})
}

func BenchmarkBestQuote(b *testing.B) {
	for _, priorities := range []int{1, 10} {
		for _, units := range []int{10, 30, MaxBestUnits} {
			for _, coupons := range []int{0, 1, MaxBestCoupons} {
				name := fmt.Sprintf("priorities=%d/units=%d", priorities, units)
				benchmarkBest(b, name, busyShop(priorities), randomCart(units, 1), coupons)
			}
		}
	}
}

// With a low limit on times most offers are used, and holding any back changes all that follow.
func BenchmarkBestOfOverlappingBundles(b *testing.B) {
	cart := randomCart(MaxBestUnits, 1)
	for _, maxTimes := range []int{0, 1, 2} {
		for _, slots := range []int{2, 3} {
			for _, coupons := range []int{0, MaxBestCoupons} {
				name := fmt.Sprintf("maxTimes=%d/slots=%d", maxTimes, slots)
				benchmarkBest(b, name, overlappingShop(slots, 6, maxTimes), cart, coupons)
			}
		}
	}
}

// These are the slowest shops that are known. An offer that goes before the
// bundles changes their prices, so little can be reused from one trial to the next.
func BenchmarkBestAtItsWorst(b *testing.B) {
	cart := randomCart(MaxBestUnits, 1)

	mixed := overlappingShop(2, 6, 1)
	for i := 0; i < len(mixed); i += 3 {
		mixed[i].Target, mixed[i].Reward = everything, BasisPointsOff(int64(50+3*i))
	}
	benchmarkBest(b, "sales among bundles", mixed, cart, MaxBestCoupons)

	// Nine sales and a bundle that's used twice make 1,536 combinations, which are all tried.
	firm := overlappingShop(2, 6, 1)
	for i := range 50 {
		firm[i].Firm = true
	}
	for i := 50; i < 60; i++ {
		firm[i].Priority, firm[i].Target, firm[i].Reward = 1, shelf(i), PercentOff(7)
	}
	firm[59].Target = Bundle{Slots: []Slot{{shelf(59), 1, false}}, MaxTimes: 2}
	benchmarkBest(b, "sales before firm bundles", firm, cart, 0)

	// This is the slowest of all, since each set of the coupons has a search of its own.
	couponed := overlappingShop(2, 6, 1)
	for i := range 48 {
		couponed[i].Firm = true
	}
	for i := 48; i < 60; i++ {
		couponed[i].Priority, couponed[i].Target, couponed[i].Reward = 1, shelf(i), PercentOff(7)
	}
	benchmarkBest(b, "sales before firm bundles", couponed, cart, MaxBestCoupons)
}
