# Shopping Cart Promotions

This library works out what a shopper pays when an online shop runs dozens of promotions at once. It's written in Stet, and called from Go. Your program keeps the catalog, the stock counts and payment, and all money is in whole cents.

You describe each promotion as an **offer**, which takes off a percentage or an amount, or sets a fixed price. A sale such as "10% off teas" rewards all the items that it selects. A **bundle** offer such as "a teapot and two mugs for $49" rewards each complete set, and has a **slot** for each kind of item in the set. Any offer can have dates, a coupon or a spending threshold, and can refuse to combine with others.

You then pass in a cart, and get back a **quote**. It has a price for every **unit**, which is one physical item, and rows for an invoice. It also says which offers were used, and why each of the others was skipped.

## Price a cart

You need Stet, Go 1.24 or later, and a C compiler. First build the library, from the top of this project.

```sh
stet build promotions.stet --lib c -o go/promotions/lib
cd go
```

Save this program there as example/main.go, and run it with `go run ./example`.

```go
package main

import (
	"fmt"
	"log"
	"time"

	"shop/promotions"
)

func main() {
	// In each bundle of three teas, the cheapest one is 100% off.
	teas := promotions.Selector{Tags: []string{"tea"}}
	threeForTwo := promotions.Offer{
		ID:     "3 for 2",
		Target: promotions.Bundle{Slots: []promotions.Slot{{Items: teas, Count: 3}}, Cheapest: 1},
		Reward: promotions.PercentOff(100),
	}

	// Compile the offers once. Any number of goroutines can share the engine.
	engine, err := promotions.Compile([]promotions.Offer{threeForTwo})
	if err != nil {
		log.Fatal(err)
	}
	defer engine.Close()

	quote, err := engine.Quote(promotions.Cart{
		Now:   time.Now(),
		Lines: []promotions.Line{{SKU: "sencha", Price: 900, Quantity: 3, Tags: []string{"tea"}}},
	})
	if err != nil {
		log.Fatal(err)
	}
	for _, row := range quote.Rows {
		fmt.Printf("%d × %s at %d cents\n", row.Quantity, row.SKU, row.Price)
	}
	fmt.Printf("The total is %d cents.\n", quote.Total)
}
```
```text
3 × sencha at 600 cents
The total is 1800 cents.
```

To use the library in your own module, copy go/promotions into it, with the lib/ that you built, and import it by its path there. [offer.go](go/promotions/offer.go) has everything that an offer can say, and [quote.go](go/promotions/quote.go) has everything that comes back.

The project also has a small checkout, whose five offers are in [shop.go](go/checkout/shop.go). `go run ./checkout -coupon welcome sencha sencha assam teapot mug` prints this receipt.

```text
assam         $7.00    $4.54
mug          $12.00    $9.88
sencha        $8.50    $5.50
sencha        $8.50    $5.50
teapot       $34.00   $27.98
Total        $70.00   $53.40
Saved $7.00 with "3 teas for 2"
Saved $4.60 with "Welcome 10%"
Saved $5.00 with "$5 off $50"
Add 1 × mug for "Tea set for $49"
Add $41.60 for "$15 off $100", instead of "$5 off $50"
```

With `-rows` it prints rows in place of single units, and with `-best` it asks for the best price. The two can be used together.

## How offers apply

**Offers apply one at a time,** each to the prices that the last one left. A higher priority goes first, then the larger saving, and then the lower ID. Each use of an offer is a discount, and its units get shares of that in proportion to their prices, so a free item's discount is shared by its whole bundle.

A slot can be one that only qualifies, so that its units have to be bought but aren't rewarded. A bundle that has one such slot and one other is a **"buy X, get Y"** bundle.

A skipped offer's **rivals** are the used offers of its own or a higher priority that it can't be combined with. It's **near** if the shopper has made a start on it and only has to buy more. Show shoppers just those, since the rest include offers that are secret or haven't started.

`Quote` gives this ordinary quote, which isn't always the cheapest. An exclusive 10% coupon can shut out a 30% sale, for example, so typing it raises the total. `BestQuote` gives the **best price** instead. It **holds offers back** where that's cheaper, by leaving them out or limiting how many bundles they make.

## What's proved

Stet's prover has shown that these hold for every ordinary quote that the Stet library returns, whatever the offers and the cart. It has also shown that neither compiling nor quoting can panic or loop forever.

**The receipt adds up.**
- Each unit names its own line and has that line's list price, and each line has as many units as its quantity.
- No unit fills two bundles, or two places in one. A discount is marked as a bundle just when its offer is one, and a unit names a bundle just when it's in it.
- No unit's price is below zero, or above its list price.
- The shares of a discount add up to it exactly, and none is negative.
- Each unit's price is its list price less its shares. The total is the sum of the units' prices, and also what the cart's lines cost less the discounts.

**So do the rows.** A product here is a SKU at one list price.
- Each product's rows count just as many units as it has, and charge just what those cost. No row is empty, and together they add up to the total.
- A product has one row, or two that are a cent apart. No row's price is below zero, or above its list price.
- Rows are sorted by SKU, then by list price, and then by price.

**Order doesn't matter.**
- Reordering the cart's lines never changes the total, the rows, or whether the cart is accepted.
- Reordering or repeating a line's tags changes nothing in the quote, or whether the cart is accepted.

**An offer gives just what it says.**
- It's only used within its dates, with its coupon and its customer tag, and if its threshold is met after the offers of higher priority.
- No offer goes over its limits, is used together with one that it can't be combined with, or is used after one of a lower priority.
- A bundle's discount is spread over units that fill its slots exactly. Any other discount is spread over all the units that its offer selects and may use.
- A discount is exactly its offer's reward on what the rewarded units cost at that point, or as much of that as the offer's saving limit still allows.
- A `FullPriceOnly` offer gets no unit that an earlier discount was spread over, even if that unit's share was nothing. A later offer may still discount its units.
- A "buy X, get Y" offer that's used either reaches one of its limits, or leaves no units that would make a bundle that saves something. It's only said to save nothing if no bundle would. Both count only bundles that reward the cheaper of any two units that could trade places.

**Every offer is accounted for.**
- Each is listed just once, as used or skipped. A used one saves something, and its saving and its times match its discounts.
- A skipped offer has a reason, and each condition that it lists is unmet. If it's said to lack units or to save nothing, that was so at some point before any offer of a lower priority was used.
- It names all of its rivals and no others, each once and in the order of use.
- An offer that's named as taking another's units did keep from it a unit that it selects.
- A near offer is within its dates, and the shopper has its coupon and its customer tag. Any rival that it names has the same priority, and saved less than the near offer's [ceiling](#skipped-offers).

**A best-price quote is never dearer.**
- It's the ordinary quote that the shop would give if it had set the limits in `HeldBack`, so all of the above holds under those limits. The one difference is that a held-back offer that isn't used is skipped with the reason `HeldBack` and then its rivals, and isn't near.
- No offer is used more often than it was allowed or goes over the shop's own limits, and none that's marked `Firm` is held back.
- If nothing is held back, it's the ordinary quote. Otherwise it's cheaper, and releasing any one held-back offer would raise the total by just the saving that's listed. That's checked on every call, by pricing the cart again and releasing any offer that was held back needlessly.
- Reordering the cart's lines never changes its total, its rows, or what's held back. Reordering or repeating a line's tags changes nothing in it.
- It's refused as a bad cart just when the ordinary quote is. Otherwise it's only refused for more than 100 units, or more than four of the shop's coupons.

The proofs assume that Stet's own libraries do what their authors claim, and that the functions of theirs which the claims use, such as `name_key`, always return. They set no limit on time or memory. A call that's refused memory should return `ErrAborted`, but no proof or test covers that.

## What's only tested

Most of these tests draw shops at random, and compare their quotes with a slow and plain model or an exhaustive search.

- **The Go package,** which passes carts in and quotes out, is tested from many goroutines at once. The small checkout and the example above are tested too.
- **Which offer goes first within a priority** is checked by a referee that follows each quote. It also checks that every reason is listed, that every offer that should be near is, and that an offer which is named as taking units went first and took them from a slot that's short.
- **Which slots lack units, and how many,** is compared with a model. Adding just what's lacking fills the bundle, and no fewer units would.
- **Which units a bundle takes, and which slot each goes in,** is compared with exhaustive searches. Where slots overlap and only a part is rewarded, the saving is only checked to lie between that of taking the dearest bundle again and again and that of the best arrangement.
- **A "buy X, get Y" offer** saves at least as much as its best bundle again and again, and as the dearest units would.
- **Any other bundle offer** only stops short of its limits when the dearest bundle that's left would save nothing. If it's said to save nothing, the proof only shows that one way of filling it doesn't. Every offer reaches a saving limit with no more bundles than the dearest ones would take.
- **The search for the best price** is only tested, since one that never held an offer back would meet the proofs. The tests check what [a certain quote](#the-best-price) promises, that one more hold wouldn't lower the price, and that one more coupon never raises it. They also check that the held-back offers are sorted and don't depend on the order of offers or coupons, and that the search's faster totals match ordinary quotes.
- **Shares** are in proportion to prices. Who gets the odd cents, and which unit goes first in a tie, are tested too.
- **Which spellings of a coupon match** is tested, and so is which typed codes are unknown and how many count toward the four.
- **Which faults make an offer invalid** is tested with examples.
- **Splitting a line or reordering the offers** changes no total and no row.

## Limits that a shop should know

- **Following a hint can shut out a better offer,** because rivals of a lower priority aren't named. Under an exclusive "$5 off $100" and a 30% sale of lower priority, a $90 cart costs $63 and is told that it lacks $10. With a $10 item added, `Quote` charges $95 and `BestQuote` charges $70.
- **Falling back to an ordinary quote can raise the price sharply.** Under a 30% sale and an exclusive 10% coupon of higher priority, the best price for 100 units at $1 is $70.00. A cart of 101 is too large for that, and its ordinary quote is $90.90. Typing a fifth coupon can have the same effect.
- **The slowest best-price quote that's known takes about a minute, and can't be cancelled.** It has 100 units, 48 overlapping bundle offers that are each used once, and twelve sales that go before them, four of them with coupons. There's no time limit, since the answer mustn't depend on the machine, so measure your own offers.
- **Thousands of offers that can't be combined take gigabytes.** An offer has one code, so each personal voucher needs an offer. With 5,000 exclusive vouchers, compiling took 1.8 GB, and a best-price quote that held one back took up to as much again. With 1,000, compiling took about 70 MB.
- **A cart may have 10,000 units,** unless you set another limit with `CompileWithLimit`.

Nothing searches every arrangement of units, so three kinds of bundle can miss a saving, even in a best-price quote.

- **A "buy X, get Y" offer whose slots share units** might have saved more with its units grouped another way. That can happen when it's used more than once, and it can also make one bundle where two would save more. So in rare carts, adding an item lowers its saving.
- **Any other bundle whose slots share units and that rewards only a part** can leave units that would save something, or even report no saving. That's one with three or more slots of which some only qualify, or with two or more and `Cheapest`. Adding an item can shrink its reward, and the order of its slots can matter.
- **An amount off that's more than some bundles cost** isn't all used, since dear and cheap units aren't mixed for it. "$5 off two teas" saves $7 on two at $10 and two at $1, where mixed pairs would save $10.

## Fine points

[NOTES.md](NOTES.md) has smaller ones still, such as rounding and ties.

### The units in a bundle

A bundle takes the dearest units that no other bundle has, and repeats for as long as another adds to the saving. Where slots overlap, its bundles share those units out differently if that's found to save more.

A "buy X, get Y" bundle goes by its reward instead. Its best bundle is the one whose rewarded units cost the most, and in a tie, the one with fewer units that could be a reward. The offer takes that again and again, unless another way that it tries, such as the dearest units, saves more.

### Skipped offers

A near offer may have rivals, since "$15 off $100" can replace "$5 off $50", and a rival may still win once the shopper has added what's missing. An offer's ceiling, which a rival has to stay under, is the lesser of its saving limit and its amount off. A bundle's amount off is multiplied by its `MaxTimes`, and doesn't count without one.

To say which slots lack units, a quote first fills those that select only by SKU, then those that select by any tag, and then those that select everything, whatever their exceptions. Within a kind they go in their own order, and each gets as many units as it can without leaving an earlier one with fewer. A quote can't tell which of two tags is narrower, so **list the narrower slot first.**

### Coupons

Coupons ignore case and surrounding spaces, in the shop's codes as well as typed ones. I, İ, i and ı are one letter, and a zero-width space (U+200B) is a space. Other accents and invisible characters still count, so KIŞ works as "kış" or "kiş", but not as "kis".

### Rows

A product's units go together, even if they came from several lines or have different tags. Its row has their average price, which none of them need have. Four $9 teas under "3 for 2" cost $6, $6, $6 and $9 in `Units`, and make one row of 4 at $6.75.

The second row is for an average that isn't a whole number of cents. Three $10 teas under "3 for 2" cost $20, which is 1 at $6.66 and 2 at $6.67. So a SKU and a list price may not be enough to tell two rows apart.

### The best price

A cart that `Quote` refuses gets `ErrInvalidCart`, whatever its size. Any other that's over the limit of 100 units or four coupons gets `ErrOverBestLimit`, and can still have an ordinary quote. The four are different codes that the shop's offers have, even offers that have ended. The small checkout falls back like this, and says that it did.

```go
best, err := engine.BestQuote(cart)
if errors.Is(err, promotions.ErrOverBestLimit) {
	best.Quote, err = engine.Quote(cart)
}
```

`HeldBack` lists the offers by ID, with the uses that each was allowed and what holding it back saves. Those savings needn't add up to the difference from the ordinary total. A firm offer can still be shut out by others, and it can't have a coupon.

An offer that would be used n times as the only offer has n + 1 settings: no limit, or 0 to n − 1 uses. A firm one has only the first. If the settings make at most 2,000 combinations, all are tried, none is cheaper than the answer, and `IsCertain` is true. That doesn't cover taking the offers in another order, or giving a bundle other units than it would choose.

With more, `IsCertain` is false and a cheaper choice may exist. Eleven offers that each apply once are enough for that, so a busy shop's quotes are seldom certain. In a trial on 334 generated shops of 16 offers, the shorter search found the cheapest combination in 88% of them, and 96% of all the money that there was to save.

### Speed

These times are for 60 offers. In go/, `go test -bench . ./promotions` measures them on your machine.

| Units | `Quote` | `BestQuote`, with no coupon or one | `BestQuote`, with four |
|-|-|-|-|
| 10 | | 4 to 10 ms | 13 ms |
| 30 | Under 1 ms | 30 to 60 ms | 60 to 220 ms |
| 100 | | 160 to 220 ms | 240 to 800 ms |
| 10,000 | 100 to 600 ms | | |

It's slower if all 60 are overlapping bundles of one priority. A best-price quote for 100 units then takes up to about half a second with no coupon, and up to 7 seconds with four. An ordinary quote for 10,000 takes up to two seconds, or three to four if each offer also has a `MaxTimes` that leaves units for all the rest.

One huge bundle can be slow by itself. With thousands of overlapping places, some of which only qualify, it can take over a second. One with a thousand overlapping slots took about four seconds when it couldn't be filled.

## Where things are

To check a change, run `stet prove --thorough` and then `stet test --thorough --scripts`.

| Path | What it has |
|-|-|
| promotions.stet | The exports, and the claims about a quote |
| src/meanings/ | What the words in those claims mean. A few small ones, such as `Selector.selects`, are beside their types |
| src/offer, selector, spelling, rulebook | Describing, checking and compiling offers and their coupons |
| src/cart, ready | Checking a cart, and getting its lines ready to price |
| src/pricing, conditions, plan | Choosing which offer goes next, and applying it |
| src/explanation, gaps | Explaining the offers that are skipped |
| src/basket, pool, matching | A discount's units, the units that a bundle could have, and fitting those to slots |
| src/dearest, leftovers, reseating | Filling bundles with the dearest units, and rewarding the cheaper of two |
| src/gifts | Filling "buy X, get Y" bundles |
| src/ledger, rows | Units, their prices and their shares, and grouping them into rows |
| src/search, trials, holding | Searching for the best price, totaling each choice, and holding offers back |
| src/proofs/, proofs/found/ | Lemmas and the terms that only proofs need, and proofs that the prover has saved |
| tests/ | Tests of whole quotes. They share shop, drawn, one_bundle and the models in plain |
| test/ | The script that runs Go's tests, and the example in this file |
| go/promotions, go/checkout | The Go package, and the small checkout |
