# Shopping Cart Promotions

A library, written in Stet and called from Go, that applies bundles, coupons and spending thresholds to a cart. It returns a price for every unit, the offers that were used, and what's missing for each of the others. All money is in whole cents.

## Try it

You need Stet, Go 1.24 or later, and a C compiler.

```sh
stet build promotions.stet --lib c -o go/promotions/lib
cd go
go run ./checkout -coupon welcome sencha sencha assam teapot mug
```
```text
assam         $7.00    $4.54
mug          $12.00    $9.88
sencha        $8.50    $5.50
sencha        $8.50    $5.50
teapot       $34.00   $27.98
Total        $70.00   $53.40
Saved $7.00 with "3 teas for 2"
Saved $4.60 with "Welcome 10%"
Saved $5.00 with "$5 off $50"
Add 1 × mug for "Tea set for $49"
Add $41.60 for "$15 off $100"
```

## Use it

Copy go/promotions, with the lib/ that you built, into your module, and import it by its path there.

```go
package main

import (
	"fmt"
	"log"
	"time"

	"shop/promotions"
)

func main() {
	teas := promotions.Selector{Tags: []string{"tea"}}

	// Compile once. Any number of goroutines can share the engine.
	engine, err := promotions.Compile([]promotions.Offer{{
		ID:     "3 for 2",
		Target: promotions.Bundle{Slots: []promotions.Slot{{Items: teas, Count: 3}}, Cheapest: 1},
		Reward: promotions.PercentOff(100),
	}})
	if err != nil {
		log.Fatal(err)
	}
	defer engine.Close()

	quote, err := engine.Quote(promotions.Cart{
		Now:   time.Now(),
		Lines: []promotions.Line{{SKU: "sencha", Price: 850, Quantity: 3, Tags: []string{"tea"}}},
	})
	if err != nil {
		log.Fatal(err)
	}
	fmt.Println(quote.Total) // 1700
}
```

[offer.go](go/promotions/offer.go) has everything that an offer can say, [quote.go](go/promotions/quote.go) has everything that comes back, and [shop.go](go/checkout/shop.go) has more examples.

- **Offers apply one at a time,** each to the prices that the last one left. A higher priority goes first, then the larger saving, then the lower ID.
- **A bundle takes the dearest units that no other bundle has,** and repeats for as long as another adds to the saving.
- **A discount is spread over all of its units** in proportion to their prices, so a free item's discount is shared by its whole bundle.
- **A skipped offer lists its reasons.** Show shoppers the ones that are `IsNear`, since the rest include offers that are secret or haven't started.
- **A cart may have 10,000 units,** unless you set another limit with `CompileWithLimit`.

With 60 offers, a quote takes 0.1 to 0.3 ms for 30 units. For 10,000 it takes 50 to 300 ms, or about a second if all 60 are overlapping bundles of one priority.

## What's proved

These hold for every quote that the Stet library returns, whatever the offers and the cart:

- No unit fills two of the quote's bundles, or two places in one.
- No unit's price is below zero, or above its list price.
- The shares of a discount add up to it exactly, and none is negative.
- Each unit's price is its list price less its shares. The total is the sum of the units' prices, and also what the cart's lines cost less the discounts.
- Reordering the cart's lines never changes the total, or whether the cart is accepted.

## What's only tested

Which offers apply, and how much each takes off, is only tested. That covers selectors, conditions, priorities, limits on combining, rounding, the choice of units for a bundle, and the explanations. Generated shops are audited against their offers' terms, and one offer's bundles are compared with an exhaustive search. It's also only tested that a bundle offer's discounts are marked as bundles, that each unit names the right line, and that splitting a line or reordering the offers changes no total. The Go package is only tested too, including from many goroutines at once.

Some indexes and sums are checked at run time. If a bug made one of those checks fail, that call would return `ErrAborted`.

## Where things are

| Path | What it has |
|-|-|
| promotions.stet | The exports, and the claims about a quote |
| src/offer, selector, rulebook | Describing, checking and compiling offers |
| src/pricing, conditions, plan, explanation | Choosing offers, and explaining the rest |
| src/bundling, matching | Choosing the units for bundles |
| src/cart, ledger | Units, their prices and their shares |
| tests/, test/hosts.sh | Tests of whole quotes, and the script that runs Go's tests |
| go/promotions, go/checkout | The Go package, and a small caller |
