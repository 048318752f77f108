# Shopping Cart Promotions

A library, written in Stet and called from Go, that applies bundles, coupons and spending thresholds to a cart. It returns a price for every unit, rows for an invoice, the offers that were used, and what's missing for each of the others. A best-price quote also holds offers back where that's cheaper. All money is in whole cents.

## Try it

You need Stet, Go 1.24 or later, and a C compiler.

```sh
stet build promotions.stet --lib c -o go/promotions/lib
cd go
go run ./checkout -coupon welcome sencha sencha assam teapot mug
```
```text
assam         $7.00    $4.54
mug          $12.00    $9.88
sencha        $8.50    $5.50
sencha        $8.50    $5.50
teapot       $34.00   $27.98
Total        $70.00   $53.40
Saved $7.00 with "3 teas for 2"
Saved $4.60 with "Welcome 10%"
Saved $5.00 with "$5 off $50"
Add 1 × mug for "Tea set for $49"
Add $41.60 for "$15 off $100", instead of "$5 off $50"
```

With `-best`, as in `go run ./checkout -best assam assam assam teapot teapot mug`, it asks for the best price. Over that quote's limits, it says so and prints the ordinary one. With `-rows`, it prints rows such as `2 × sencha at $5.50` in place of the single units. The two can be used together.

## Use it

Copy go/promotions, with the lib/ that you built, into your module, and import it by its path there.

```go
package main

import (
	"fmt"
	"log"
	"time"

	"shop/promotions"
)

func main() {
	teas := promotions.Selector{Tags: []string{"tea"}}

	// Compile once. Any number of goroutines can share the engine.
	engine, err := promotions.Compile([]promotions.Offer{{
		ID:     "3 for 2",
		Target: promotions.Bundle{Slots: []promotions.Slot{{Items: teas, Count: 3}}, Cheapest: 1},
		Reward: promotions.PercentOff(100),
	}})
	if err != nil {
		log.Fatal(err)
	}
	defer engine.Close()

	quote, err := engine.Quote(promotions.Cart{
		Now:   time.Now(),
		Lines: []promotions.Line{{SKU: "sencha", Price: 850, Quantity: 3, Tags: []string{"tea"}}},
	})
	if err != nil {
		log.Fatal(err)
	}
	fmt.Println(quote.Total) // 1700
}
```

[offer.go](go/promotions/offer.go) has everything that an offer can say, [quote.go](go/promotions/quote.go) has everything that comes back, and [shop.go](go/checkout/shop.go) has more examples.

- **Offers apply one at a time,** each to the prices that the last one left. A higher priority goes first, then the larger saving, then the lower ID.
- **A bundle takes the dearest units that no other bundle has,** and repeats for as long as another adds to the saving. Where slots overlap, its bundles share those units out differently if that's found to save more.
- **A "buy X, get Y" bundle goes by its reward instead.** That's any bundle with two slots, one of which only qualifies. Its best bundle is the one whose rewarded units cost the most, given that of two units that could trade places the cheaper is the reward. In a tie, it's the one with fewer units that could be a reward. The offer takes that again and again, unless another way that it tries, such as the dearest units, saves more.
- **A discount is spread over all of its units** in proportion to their prices, so a free item's discount is shared by its whole bundle.
- **A skipped offer lists its reasons.** Show shoppers the ones that are `IsNear`, since the rest include offers that are secret or haven't started.
- **It says which of a bundle's slots lack units.** For that, the slots that select only by SKU are filled first, then those that select by any tag, and then those that select everything, whatever their exceptions. Within a kind they go in their own order, and each gets as many units as it can without leaving an earlier one with fewer. `UnitsTakenBy` goes by the slots that are then short. A quote can't tell which of two tags is narrower, so **list the narrower slot first.**
- **It names its rivals,** which are all the used offers of its own or a higher priority that it can't be combined with, in the order of use. A near offer may have some, since "$15 off $100" can replace "$5 off $50". But it isn't near if one of them saved at least its ceiling, which is the lesser of its saving limit and its amount off. A bundle's amount off is multiplied by its `MaxTimes`, and doesn't count without one. **A named rival may still win** once the shopper has added what's missing.
- **Coupons ignore case and surrounding spaces,** in the shop's codes as well as typed ones. I, İ, i and ı are one letter, and a zero-width space (U+200B) is a space. **Other accents and invisible characters still count,** so KIŞ works as "kış" or "kiş", but not as "kis".
- **A cart may have 10,000 units,** unless you set another limit with `CompileWithLimit`.

With 60 offers, a quote takes 0.2 to 0.5 ms for 30 units. For 10,000 it takes 100 to 600 ms. If all 60 are overlapping bundles of one priority, that's up to 1.5 seconds with two slots each, and **up to two seconds with three.** It's three to four seconds if each also has a `MaxTimes` that leaves units for all the rest. In go/, `go test -bench . ./promotions` measures these. A single bundle with thousands of overlapping places, some of which only qualify, can take over a second by itself. A bundle with a thousand overlapping slots took about four seconds when it couldn't be filled.

### Which bundles can miss a saving

Nothing searches every arrangement, so these can save less than the best one would:

- **Any other bundle whose slots share units and that rewards only a part.** That's one with three or more slots of which some only qualify, or with two or more and `Cheapest`. It can leave units that would make a bundle that saves something, or even report no saving. Adding an item can shrink its reward, and the order of its slots can matter.
- **A "buy X, get Y" offer that's used more than once,** if its slots share units. It leaves no bundle that would save something, but its units might have saved more if they were grouped another way. So in rare carts, adding an item still lowers its saving.
- **An amount off that's more than some bundles cost,** since dear and cheap units aren't mixed to use all of it.

## Rows for an invoice

Every quote, ordinary or best-price, has `Rows`. Each has a SKU, a list price, a quantity, and the one price that the shopper pays for each.

- **A product is a SKU at one list price.** Its units go together, even if they came from several lines or have different tags.
- **Its row has their average price.** Four $9 teas under "3 for 2" cost $6, $6, $6 and $9 in `Units`, and make one row of 4 at $6.75.
- **If the average isn't a whole number of cents, the product has two rows,** a cent apart. Three $10 teas under "3 for 2" cost $20, which is 1 at $6.66 and 2 at $6.67. So quantity times price always adds up to the total, and a SKU and a list price may not be enough to tell two rows apart.
- **Rows are sorted** by SKU, then by list price, and then by price, lowest first. A line with a quantity of zero adds nothing, and an empty cart has no rows.

## The best price

Taking offers one at a time can overcharge, as when an exclusive 10% coupon shuts out a 30% sale. `BestQuote` takes the same cart and gives the same details, but leaves offers out, or limits how many bundles they make, where that's cheaper. The cart is then priced as though the shop had set those limits.

```go
best, err := engine.BestQuote(cart)
if errors.Is(err, promotions.ErrOverBestLimit) {
	best.Quote, err = engine.Quote(cart)
}
```

- **It's never above the ordinary total, and one more coupon never raises it.** If the ordinary quote is as cheap, that's the answer.
- **`HeldBack` lists the offers by ID,** with the uses that each was allowed, and how much the total would rise if it alone were released. Those savings needn't add up to the difference from the ordinary total. One that isn't used is skipped with the reason `HeldBack`, names its rivals, and is never near.
- **An offer that's `Firm` is never held back,** though others can still shut it out. It can't have a coupon.
- **It takes up to 100 units, and four different codes that the shop's offers have.** Beyond that it returns `ErrOverBestLimit`. A cart that `Quote` refuses gets `ErrInvalidCart`.

### What "certain" covers

An offer that would be used n times as the only offer has n + 1 settings: no limit, or 0 to n − 1 uses. A firm one has only the first. If the settings make at most 2,000 combinations, all are tried, none is cheaper than the answer, and `IsCertain` is true. That doesn't cover taking the offers in another order, or giving a bundle other units than it would choose.

With more, `IsCertain` is false and a cheaper choice may exist. Leaving out one more offer, or allowing one a use fewer, still wouldn't lower the total. Eleven offers that each apply once are enough to be over 2,000, so a busy shop's quotes are seldom certain. In a trial on 334 generated shops of 16 offers, the shorter search found the cheapest combination in 88% of them, and 96% of all the money that there was to save.

### How long it takes

With 60 offers:

| Units | No coupon, or one | Four coupons |
|-|-|-|
| 10 | 4 to 10 ms | 13 ms |
| 30 | 30 to 60 ms | 60 to 220 ms |
| 100 | 160 to 220 ms | 240 to 800 ms |
| 100, if all the offers are overlapping bundles of one priority | 90 to 420 ms with none | 0.3 to 7 s |

**The worst that's been measured is 30 to 40 seconds,** for 100 units under some 50 overlapping bundles of one priority that are each used once or twice, with sales that go before them. An ordinary quote takes about 20 ms there, and a best-price one may need thousands. There's no time limit, since the answer mustn't depend on the machine, so measure your own offers. In go/, `go test -bench Best ./promotions` measures these.

## What's proved

These hold for every ordinary quote that the Stet library returns, whatever the offers and the cart. The Go package, which passes carts in and quotes out, is only tested.

**The receipt**
- Each unit names its own line and has that line's list price, and each line has as many units as its quantity.
- No unit fills two bundles, or two places in one. A discount is marked as a bundle just when its offer is one, and a unit names a bundle just when it's in it.
- No unit's price is below zero, or above its list price.
- The shares of a discount add up to it exactly, and none is negative.
- Each unit's price is its list price less its shares. The total is the sum of the units' prices, and also what the cart's lines cost less the discounts.
- Reordering the cart's lines never changes the total, or whether the cart is accepted.
- Reordering or repeating a line's tags changes nothing in the quote, or whether the cart is accepted.

**The rows**
- Each product's rows count just as many units as it has, and charge just what those cost. No row is empty, and together they add up to the total.
- A product has one row, or two that are a cent apart. No row's price is below zero, or above its list price.
- They're sorted, and reordering the cart's lines never changes them.

**What an offer gives**
- An offer is only used within its dates, with its coupon and its customer tag, and if its threshold is met after the offers of higher priority.
- No offer goes over its limits, is used together with one that it can't be combined with, or is used after one of a lower priority.
- A bundle's discount is spread over units that fill its slots exactly. Any other discount is spread over all the units that its offer selects and may use.
- A `FullPriceOnly` offer gets no unit that an earlier discount was spread over, even if that unit's share was nothing. A later offer may still discount its units.
- A discount is exactly its offer's reward on what the rewarded units cost at that point, or as much of that as the offer's saving limit still allows.
- A "buy X, get Y" offer that's used either reaches one of its limits, or leaves no units that would make a bundle that saves something. It's only said to save nothing if no bundle would. Both count only bundles that reward the cheaper of any two units that could trade places.

**The offers that aren't used**
- Every offer is listed just once, as used or skipped. A used one saves something, and its saving and its times match its discounts.
- A skipped offer has a reason, and each condition that it lists is unmet. If it's said to lack units or to save nothing, that was so at some point before any offer of a lower priority was used.
- A skipped offer names all of its rivals and no others, each once and in the order of use.
- An offer that's named as taking another's units did keep from it a unit that it selects.
- An offer that's near is within its dates, and the shopper has its coupon and its customer tag. Any rival that it names has the same priority, and saved less than the near offer's ceiling.

**A best-price quote**
- It's the ordinary quote that the shop would give if it had set the limits in `HeldBack`, so all of the above holds under those limits.
- The one difference is that a held-back offer that isn't used is skipped with the reason `HeldBack` and then its rivals, and isn't near.
- No offer is used more often than it was allowed or goes over the shop's own limits, and no firm offer is held back.
- If nothing is held back, it's the ordinary quote. Otherwise it's cheaper, and releasing any one held-back offer would raise the total by just the saving that's listed. That's checked on every call, by pricing the cart again and releasing any offer that was held back needlessly.
- Reordering the cart's lines never changes its total, its rows, or what's held back. Reordering or repeating a line's tags changes nothing in it.
- It's refused as a bad cart just when the ordinary quote is. Otherwise it's only refused for more than 100 units, or more than four of the shop's coupons. Counting the coupons is only tested.

**Neither compiling nor quoting can panic or loop forever.**

### Where the proofs stop

- They don't say which units a bundle takes, or which slot each goes in.
- For a bundle that isn't "buy X, get Y", they don't say how many are made beyond the first. And "no saving" only means that one way of filling it saves nothing. Another way [sometimes would save](#which-bundles-can-miss-a-saving).
- They show that an offer really lacked units, but not how many or in which slot. An offer that's named as taking units isn't proved to have gone first, or to have taken them from that slot.
- Apart from rivals, they don't show that every reason is listed. Nor do they show that every offer that should be near is.
- They don't say that the search for the best price finds anything. One that never held an offer back would meet them.
- They set no limit on time or memory. A call that's refused memory should return `ErrAborted`, but no proof or test covers that.
- They don't say which spellings of a coupon are the same code.
- They assume that Stet's own libraries do what their authors claim, and that the functions of theirs which the claims use, such as `name_key`, always return.

## What's only tested

- **Which offer goes first within a priority, and the rest of each explanation.** A referee follows the quotes of generated shops, and works out which offer should go next, every reason, and `IsNear`. An audit also replays each discount against its offer's terms.
- **Which slots lack units, and how many.** Generated bundles are compared with a plain model. Adding just what's lacking fills them, and an exhaustive search finds that no fewer units would.
- **The choice of units for a bundle,** including that the cheaper unit is the reward. One offer's bundles are compared with exhaustive searches. Where slots overlap and only a part is rewarded, the saving is only checked to lie between that of taking the dearest bundle again and again and that of the best arrangement.
- **That a "buy X, get Y" offer saves at least as much as its best bundle again and again,** and as the dearest units would.
- **How many bundles any other offer makes.** Short of its limits, an offer only stops when the dearest bundle that's left would save nothing. Every offer reaches a saving limit with no more bundles than the dearest ones would take.
- **That shares are in proportion to prices,** and who gets the odd cents.
- **Which unit goes first in a tie,** such as the one with fewer different tags.
- **That no combination is cheaper than a certain quote,** and that up to 2,000 are certain. Small generated shops are compared with an ordinary quote for every combination.
- **That one more coupon never raises the best price.** The search starts from the answer for each smaller set of the coupons, so that it can't.
- **That one more hold wouldn't lower the best price,** that the held-back offers are sorted, and that they don't depend on the order of offers or coupons. The search uses a faster way of working out totals, which is compared with ordinary quotes.
- **Which spellings of a coupon match,** with generated codes that mix the four i's, accents and spaces.
- **Which faults make an offer invalid,** and which typed coupons are reported as unknown.
- **That splitting a line or reordering the offers changes no total and no row.**
- **The Go package,** including from many goroutines at once.

## Where things are

| Path | What it has |
|-|-|
| promotions.stet | The exports, and the claims about a quote |
| src/terms, checkout | What those claims mean by an offer's terms and a true reason |
| src/offer, selector, spelling, rulebook | Describing, checking and compiling offers and their coupons |
| src/pricing, conditions, plan, explanation, gaps | Choosing offers, and explaining the rest |
| src/bundling, matching, leftovers, gifts | Choosing the units for bundles |
| src/search, trials, holding | Searching for the best price, totaling each choice, and holding offers back |
| src/cart, ledger | Units, their prices and their shares |
| src/rows | Grouping the units into rows |
| src/proofs/, proofs/found/ | Lemmas, and proofs that the prover has saved |
| tests/, test/hosts.sh | Tests of whole quotes, and the script that runs Go's tests |
| go/promotions, go/checkout | The Go package, and a small caller |
