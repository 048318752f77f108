package promotions

import (
	"fmt"
	"testing"
)

// withCoupons puts each of the last few offers behind a code of its own, and types them all.
func withCoupons(offers []Offer, cart Cart, count int) ([]Offer, Cart) {
	for i := range count {
		code := fmt.Sprint("code ", i)
		offers[len(offers)-1-i].Coupon = code
		cart.Coupons = append(cart.Coupons, code)
	}
	return offers, cart
}

func benchmarkBest(b *testing.B, name string, offers []Offer, cart Cart, coupons int) {
	b.Run(fmt.Sprintf("%s/coupons=%d", name, coupons), func(b *testing.B) {
		offers, cart := withCoupons(offers, cart, coupons)
		engine := mustCompile(b, offers...)
		for b.Loop() {
			mustBestQuote(b, engine, cart)
		}
	})
}

func BenchmarkBestQuote(b *testing.B) {
	for _, priorities := range []int{1, 10} {
		for _, units := range []int{10, 30, MaxBestUnits} {
			for _, coupons := range []int{0, 1, MaxBestCoupons} {
				name := fmt.Sprintf("priorities=%d/units=%d", priorities, units)
				benchmarkBest(b, name, busyShop(priorities), randomCart(units, 1), coupons)
			}
		}
	}
}

// With a low limit on times most offers are used, and holding any back changes all that follow.
func BenchmarkBestOfOverlappingBundles(b *testing.B) {
	cart := randomCart(MaxBestUnits, 1)
	for _, maxTimes := range []int{0, 1, 2} {
		for _, slots := range []int{2, 3} {
			for _, coupons := range []int{0, MaxBestCoupons} {
				name := fmt.Sprintf("maxTimes=%d/slots=%d", maxTimes, slots)
				benchmarkBest(b, name, overlappingShop(slots, 6, maxTimes), cart, coupons)
			}
		}
	}
}
