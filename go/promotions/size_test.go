package promotions

import (
	"fmt"
	"math"
	"math/rand/v2"
	"testing"
	"time"
)

const shelfCount = 12

func shelf(n int) Selector { return Selector{Tags: []string{fmt.Sprint("shelf ", n%shelfCount)}} }

// busyShop has five dozen offers, which all combine. Fewer priorities mean more comparing.
func busyShop(priorities int) []Offer {
	offers := make([]Offer, 60)
	for i := range offers {
		offer := Offer{ID: fmt.Sprint("offer ", i), Priority: i % priorities}
		first, second := shelf(i/4), shelf(i/4+1)
		switch i % 4 {
		case 0:
			offer.Target, offer.Reward = first, PercentOff(5)
		case 1:
			offer.Target, offer.Reward = everything, AmountOff(100)
			offer.Threshold = &Threshold{everything, Cents(1000 * i)}
		case 2:
			offer.Target = Bundle{Slots: []Slot{{first, 3, false}}, Cheapest: 1}
			offer.Reward = PercentOff(100)
		case 3:
			offer.Target = Bundle{Slots: []Slot{{everything, 1, false}, {first, 1, false}, {second, 1, false}}}
			offer.Reward = FixedPrice(6000)
		}
		offers[i] = offer
	}
	return offers
}

func randomCart(lines, quantity int) Cart {
	random := rand.New(rand.NewPCG(1, 2))
	cart := Cart{Now: now}
	for i := range lines {
		cart.Lines = append(cart.Lines, Line{
			SKU:      fmt.Sprint("sku ", i),
			Price:    Cents(random.IntN(5000)),
			Quantity: quantity,
			Tags:     append(shelf(random.Int()).Tags, shelf(random.Int()).Tags...),
		})
	}
	return cart
}

func expectToAddUp(t *testing.T, cart Cart, quote Quote) {
	t.Helper()
	taken := make([]Cents, len(quote.Units))
	for at, discount := range quote.Discounts {
		var shared Cents
		for _, share := range discount.Shares {
			shared += share.Amount
			taken[share.Unit] += share.Amount
			if discount.IsBundle {
				expectEqual(t, quote.Units[share.Unit].Bundle, at)
			}
		}
		expectEqual(t, shared, discount.Amount)
	}
	var total Cents
	for at, unit := range quote.Units {
		expectEqual(t, unit.Price, cart.Lines[unit.Line].Price-taken[at])
		expectEqual(t, unit.Price >= 0, true)
		total += unit.Price
	}
	expectEqual(t, total, quote.Total)

	var invoiced Cents
	var units int
	for _, row := range quote.Rows {
		invoiced += Cents(row.Quantity) * row.Price
		units += row.Quantity
	}
	expectEqual(t, invoiced, quote.Total)
	expectEqual(t, units, len(quote.Units))
}

func TestTheLargestCartInAnyOrder(t *testing.T) {
	engine := mustCompile(t, busyShop(1)...)
	cart := randomCart(DefaultMaxUnits, 1)
	quote := mustQuote(t, engine, cart)
	expectToAddUp(t, cart, quote)

	lines := cart.Lines
	rand.New(rand.NewPCG(3, 4)).Shuffle(len(lines), func(i, j int) { lines[i], lines[j] = lines[j], lines[i] })
	shuffled := mustQuote(t, engine, cart)
	expectEqual(t, shuffled.Total, quote.Total)
	expectEqual(t, shuffled.Rows, quote.Rows)
}

// The paid places first go to the mugs, and then to the cheaper tea, so this one
// huge bundle has to be rearranged.
func TestTheLargestCartRewardsTheCheaperUnits(t *testing.T) {
	const each = DefaultMaxUnits / 3
	cart := Cart{Now: now, Lines: []Line{
		{SKU: "mug", Price: 1000, Quantity: each},
		{SKU: "sencha", Price: 900, Quantity: each, Tags: teas.Tags},
		{SKU: "assam", Price: 100, Quantity: each, Tags: teas.Tags},
	}}
	bundle := Bundle{Slots: []Slot{{everything, each, true}, {teas, each, false}, {mugs, each, false}}}
	quote := mustQuote(t, mustCompile(t, Offer{ID: "gifts", Target: bundle, Reward: PercentOff(100)}), cart)
	expectEqual(t, quote.Total, 900*each)
	expectToAddUp(t, cart, quote)
}

// The spoons qualify for the dear teas, and the cheap teas for each other.
func TestTheLargestCartGetsItsBestGifts(t *testing.T) {
	const each = DefaultMaxUnits / 4
	cart := Cart{Now: now, Lines: []Line{
		{SKU: "spoon", Price: 600, Quantity: each},
		{SKU: "sencha", Price: 3200, Quantity: each, Tags: teas.Tags},
		{SKU: "assam", Price: 1000, Quantity: 2 * each, Tags: teas.Tags},
	}}
	for _, count := range []int{1, each} {
		bundle := Bundle{Slots: []Slot{{everything, count, true}, {teas, count, false}}}
		quote := mustQuote(t, mustCompile(t, Offer{ID: "free tea", Target: bundle, Reward: PercentOff(100)}), cart)
		expectEqual(t, quote.Total, (600+1000)*each)
		expectToAddUp(t, cart, quote)
	}
}

// fastestQuote takes the best of several runs, since the machine may be busy.
func fastestQuote(t *testing.T, engine *Engine, cart Cart) time.Duration {
	fastest := time.Duration(math.MaxInt64)
	for range 5 {
		start := time.Now()
		mustQuote(t, engine, cart)
		fastest = min(fastest, time.Since(start))
	}
	return fastest
}

// No limit applies to lines that have no units, so they should cost no more than reading them.
func TestEmptyLinesAreNotPriced(t *testing.T) {
	cart := randomCart(50_000, 0)
	for i := range 200 {
		cart.Lines[i].Quantity = 1
	}
	reading := fastestQuote(t, mustCompile(t), cart)
	pricing := fastestQuote(t, mustCompile(t, busyShop(1)...), cart)
	if pricing > 4*reading {
		t.Errorf("the cart takes %v with no offers, and %v with 60", reading, pricing)
	}
}

func TestTheDearestCart(t *testing.T) {
	cart := randomCart(49, 1) // 49 divides the largest int64.
	for i := range cart.Lines {
		cart.Lines[i].Price = math.MaxInt64 / 49
	}
	quote := mustQuote(t, mustCompile(t, busyShop(1)...), cart)
	expectEqual(t, quote.Subtotal, math.MaxInt64)
	expectToAddUp(t, cart, quote)
}

func BenchmarkQuote(b *testing.B) {
	for _, priorities := range []int{1, 10} {
		for _, cart := range []Cart{randomCart(15, 2), randomCart(DefaultMaxUnits, 1)} {
			b.Run(fmt.Sprintf("priorities=%d/lines=%d", priorities, len(cart.Lines)), func(b *testing.B) {
				engine := mustCompile(b, busyShop(priorities)...)
				for b.Loop() {
					mustQuote(b, engine, cart)
				}
			})
		}
	}
}

// overlappingShop has five dozen bundles of one priority. Each has a slot for
// anything, and its other slots each take the next `width` shelves.
func overlappingShop(slots, width, maxTimes int) []Offer {
	offers := make([]Offer, 60)
	for i := range offers {
		bundle := Bundle{Slots: []Slot{{everything, 1, true}}, MaxTimes: maxTimes}
		for slot := 1; slot < slots; slot++ {
			var items Selector
			for n := range width {
				items.Tags = append(items.Tags, shelf(i+slot+n).Tags...)
			}
			bundle.Slots = append(bundle.Slots, Slot{items, 1, false})
		}
		offers[i] = Offer{ID: fmt.Sprint("offer ", i), Target: bundle, Reward: PercentOff(int32(10 + i))}
	}
	return offers
}

// With a limit on times, every offer gets units, and the rest are tried again after each.
func BenchmarkOverlappingBundles(b *testing.B) {
	cart := randomCart(DefaultMaxUnits, 1)
	for _, maxTimes := range []int{0, 50} {
		for _, slots := range []int{2, 3} {
			for _, width := range []int{1, 6} {
				b.Run(fmt.Sprintf("maxTimes=%d/slots=%d/width=%d", maxTimes, slots, width), func(b *testing.B) {
					engine := mustCompile(b, overlappingShop(slots, width, maxTimes)...)
					for b.Loop() {
						mustQuote(b, engine, cart)
					}
				})
			}
		}
	}
}
