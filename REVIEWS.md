# Reviews

## 2027-01-06, at caea8f1

Two bugs were found, both small. No money failed to add up, and nothing panicked.

### What was tried
All of it went through the Go package or the checkout, from callers that aren't committed.

- 20,000 generated shops of up to 24 offers. The rows matched ones worked out from the units. Splitting lines, and reordering lines, offers and coupons, changed no row and no hold. No extra coupon raised a best price, and no extra hold lowered one. `IsCertain` was set just up to 2,000 combinations, and in the 17,890 shops that had up to 200, none was cheaper.
- Some 400,000 generated carts under one bundle offer. Those of up to nine units were compared with an exhaustive search. None saved too much, and those that saved too little are the kinds under 3 below.
- Odd input: empty carts, 10,000 and 10,001 units, prices and counts at the 64-bit limit, the years 1 and 10000, odd and invalid text in coupons, and 300,000 coupons and empty lines. With the limit on units raised, running out of memory gave `ErrAborted`.
- 48,000 best-price quotes from 16 goroutines on one engine. The answers never differed, and memory stayed level.

### Bugs

**1. The order of the tags within a line changes the total.** Take two offers:

- "$5 off one shirt": priority 1, a bundle of one unit with the tag `shirt`, `MaxTimes: 1`, `AmountOff(500)`.
- "clearance": priority 0, the tag `clearance`, `PercentOff(50)`, `FullPriceOnly`.

The cart has two lines of one $20 unit each, both with the SKU `shirt`, as in the ticket's case 4. The first has the tags `["shirt"]`.

| The second line's tags | `Quote` | `BestQuote` |
|-|-|-|
| `["shirt", "clearance"]` | $25.00 | $25.00, certain |
| `["clearance", "shirt"]` | $35.00 | $30.00, certain |

The right answer is one total for both, since it's the same cart. No page gives the order of tags a meaning, or promises in so many words that it has none. But SPEC.md wants a total that doesn't depend on how the cart was put together, and a caller that reads tags from a Go map or an unsorted query could show one price in the cart and charge another at payment. Reversing each line's tags changed the total in 57 of the 20,000 generated shops, whose carts often repeat a SKU with different tags.

**2. The checkout asks for "any item" when not any item will do.** `checkout -coupon welcome giftcard` prints `Add 1 × any item for "Welcome 10%"`. With a second `giftcard`, the shopper gets no discount and the same line again. The offer leaves out gift cards, so the hint should too. The library's own reason is true.

### For the owner to decide
README.md or NOTES.md names each of these gaps, and each can cost someone money or time.

1. **Going over a best-price limit can raise the price sharply,** for a caller that falls back to `Quote` as README.md shows. Under a 30% sale and an exclusive 10% coupon of higher priority, 100 units at $1 cost $70.00, and 101 cost $90.90. The 100 cost $90.00 once a fifth code is typed, even if the other four codes have all ended. Should codes that can't apply count toward the four?
2. **A best-price quote can take over a minute,** and can't be cancelled. With 100 units, 48 firm two-slot bundles from the tests' `overlappingShop(2, 6, 1)`, and twelve 7% sales of higher priority, four of them behind typed coupons, it took 68 seconds. The slowest of the project's own benchmarks took 40 seconds beside it, so this is worse than the times that the ticket accepts. In a later session the two took 41 and 24 seconds, so it's about 1.7 times the worst that README.md gives. It takes an unusual shop: 60 generated shops of 60 offers took about a second at most.
3. **Some bundles miss a saving, and the best-price quote doesn't recover it.**
   - Under "buy any item and a mug, get a tea free", two $3 mugs and a $12 tea save $12. Adding a $5 tea cuts the saving to $5, so that tea costs the shopper $12.
   - "$5 off two teas" saves $7 on two at $10 and two at $1, where $10 is possible. The best-price quote calls that certain.
   - README.md says that a "buy X, get Y" offer can miss when it's used more than once. It can also make one bundle where two would save more. Take "buy one `b`, get two `b` or `c` at 40% off", with `b` units at $5, $5, $3.99, $0 and $0, and `c` units at $5 and $0.01. It saves $4.00, where $5.60 is possible.
4. **`FullPriceOnly` doesn't stop a later sale from stacking.** A full-price-only 40% coupon and a 30% sale of the same priority sell a $100 item for $42. A shop that means "not with sale prices" has to give the sale a higher priority, or use `Excludes`.
5. **A product often has two rows,** which is the open question in NOTES.md. The sample shop's `-rows sencha sencha sencha` prints 1 at $5.66 and 2 at $5.67. The rows did always add up to the total.

## 2027-01-07, at dcea9e1

One small bug was found, in a hint. No money failed to add up, and nothing panicked. The code hasn't changed since the last review, so its bugs and questions are still open.

### What was tried
This looked where the last review didn't, again from Go callers that aren't committed.

- 60,000 generated shops of up to 60 offers and 120 units, against a separate pricing model in Go. They had every kind of condition and limit, and bundles whose slots share no units. Every unit's price and the order of the offers matched. In 2,997 certain best-price quotes, the model found no cheaper combination.
- 60,000 carts under one offer written in several ways. "3 for 2" and its kin cost the same with one slot, with two, or as "buy X, get Y". Swapping two overlapping slots only changed a percentage's rounding, or an amount off, which README.md says can miss a saving. In one cart that came to $10.
- Following the hints of near offers, by adding what they ask for.
- Coupons in other scripts, with invisible characters, and with up to a megabyte of combining marks.
- 20,000 engines at once, 80,000 compiled and closed, closing during quotes, and 12,000 short-lived threads. Nothing leaked. README.md's example runs in a module of its own, and passes `cgocheck2`.
- Bundles of up to 100 slots or 500 places on 10,000 units, and best-price quotes for 20 shops of 60 bundle offers. None took over 0.6 seconds.

### Bugs

**1. A hint asks for another of what the shopper already has, when any item would do.** The only offer is "buy any three items, get a teapot at half price": a slot of 3 for `Everything` that only qualifies, a slot of 1 for the SKU `teapot`, and `PercentOff(50)`. The cart has a $34 teapot and two $7 teas, and costs $48.00.

The right answer is that the first slot lacks one unit. The teapot is there, and one more of anything completes the bundle, so that is "what's missing" in SPEC.md's words. The quote is near, with `NeedsUnits{Slot: 1, Count: 1}`, which says to add a teapot. A shopper who does so pays $65.00. One who adds a third tea pays $38.00, and nothing in the quote says that this would work.

- It asks for the teapot with the slots in either order.
- Under "20% off any item and a teapot", where neither slot only qualifies, a cart of one teapot is told to add a teapot if `Everything` is the first slot, and any item if it's the second.
- The offer that took the missing units can go unnamed. With five teas, and a "3 for 2" on teas of higher priority, the first offer again lacks a teapot, and has no `UnitsTakenBy`.

### For the owner to decide
README.md or NOTES.md names each of these gaps, and the last review didn't list them.

1. **Following a hint can cost the shopper a better offer, with no warning,** since rivals of a lower priority aren't named. Under an exclusive "$5 off $100" and a 30% sale of lower priority, a $90 cart costs $63.00, and is told that it lacks $10. With a $10 item added, `Quote` charges $95.00, and `BestQuote` $70.00.
2. **A free item isn't always free, once a later sale applies.** Under "buy a teapot, get a mug free" and 50% off teapots at a lower priority, a $34 teapot costs $17.00, and the hint says to add the mug. With the $12 mug, the total is $21.43, and the best-price quote calls that certain. If the sale is on mugs instead, the two cost $29.56, which is less than the teapot alone.
3. **A shop can give away more than it meant to.**
   - "Spend $50, get a $34 teapot free" is met by the teapot itself and $16 of tea, unless the threshold leaves teapots out.
   - Under "buy any item, get a mug free", a $0 sample earns the mug, and the total is $0.00.
   - `FullPriceOnly` counts a unit as full price if its share of an earlier discount rounded to nothing. After "$5 off the order", a full-price-only 40% coupon gives nothing on 500 units at $20, but $4,000 on 1,000 of them.
4. **Thousands of offers that can't be combined take gigabytes.** SPEC.md only speaks of dozens, but an offer has one code, so a shop that issues personal vouchers needs an offer for each. With 5,000 exclusive vouchers and one sale, compiling took 2.4 seconds and 1.8 GB. A best-price quote that held one back, for a cart of one unit, took 3 to 4 seconds and 1.3 GB more. An ordinary quote took about 10 ms. With 1,000 vouchers, the engine takes 65 MB, and the best-price quote 120 ms.
5. **Turkish coupons don't ignore case.** The code `KIŞ` typed as `kış`, or `İNDİRİM` as `indirim`, is unknown. A code that's pasted with a zero-width space after it is unknown too.
