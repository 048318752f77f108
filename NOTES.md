# Notes

## What must always hold
1. No unit fills two bundles.
2. No unit's price drops below zero, or rises above its list price.
3. The receipt adds up, in cents. Each unit names its own line in the cart, and costs its list price less its shares. A discount's shares add up to it exactly. The total is both the sum of the units' prices and the cart's worth less the discounts.
4. The rows add up too. Every unit is counted in just one row, which is of its own product: its SKU at its list price. A product's rows charge just what its units cost, and all of the rows charge the total.
5. How things are listed never matters. The total, the rows and what's held back don't depend on the order of lines, offers or coupons, on how units are split into lines, or on how fast the machine is. Reordering or repeating a line's tags changes none of those, and no explanation either.
6. Nobody gets an offer without meeting its conditions, beyond its limits, or together with one that it can't be combined with.
7. A discount is its offer's reward and no more, on units that the offer selects. A full-price-only offer never gets a unit that an earlier discount was spread over, even if that unit's share was nothing.
8. Short of its limits, a two-slot "buy X, get Y" offer never misses a bundle that would save the shopper something.
9. Every offer is either used or explained, and each reason is true. Adding just what a bundle is said to lack, in units that it may use, fills it, and no fewer units would.
10. A near offer names every used rival of its priority, and none of them has already saved as much as its ceiling.
11. A best-price quote keeps the rules above, with holding back counted as a limit, and no firm offer is held back.
12. The best price is never above the ordinary total, and typing one more coupon never raises it, whether or not it's certain.
13. Nothing is held back needlessly: releasing any one offer would raise the total, by just what the quote says. If the ordinary quote is as cheap, it's the answer.
14. A best-price quote is certain if the settings make at most 2,000 combinations, and is only certain if none is cheaper. Either way, leaving out one more offer, or allowing one a use fewer, wouldn't lower the total.
15. No offers and no cart make the library panic or hang.

## Other rules that a user would notice

### Prices
- A threshold, and the spend that's missing, count prices after the offers of higher priority and before all others. Under a 10% sale, a shopper who lacks $55 and adds a $55 item still lacks $5.50. The rewarded units count too, unless the threshold's selector leaves them out.
- A percentage is rounded once for each discount, and half a cent goes to the shopper. That can cost a bundle offer a cent for each bundle, against taking its dearest or its best bundle again and again.
- A discount's odd cents go to the units with the largest remainders. Ties between units, here and in bundles, go by SKU and then by list price. After that, the unit with fewer different tags goes first, and with equally many, the one whose sorted tags are lower.
- An offer that would save nothing isn't used, so it holds no units and shuts out no other offer. The same goes for bundles beyond an offer's saving limit.

### Bundles
- A unit in a bundle can still get offers that aren't bundles, so a later sale may discount a free item again. A unit that costs nothing can still fill a slot.
- If two units could each be a bundle's paid item or its reward, the cheaper one is the reward, even if others in that bundle have to change slots for it.
- Where two "buy X, get Y" bundles are equally good, the dearest units pay, unless the offer saves more by paying with the cheapest and by rewarding a unit that fits both slots before another of its price. No other way of breaking such ties is tried.

### Explanations
- An offer's conditions are listed first, then its rivals, and then what it lacks in units.
- Reasons other than rivals describe the moment at which an offer was ruled out. After what's missing is added, another offer may still go first and take its units, lower the spend or shut it out.
- An offer is near if it only lacked items or spend when it was ruled out, and the cart already has a usable unit for it, some spend toward it, or its coupon. A rival that's used later only changes that by saving at least the offer's ceiling.
- An offer whose discount was spread over a unit counts as having taken it from a full-price-only offer, whatever the unit's share.
- When the small checkout asks for units of a slot that has exceptions, it names them, SKUs before tags, as in "any item except giftcard". Its hints about spend don't.

### The best price
- A best-price quote may give an offer a limit that isn't one of its settings, if that's cheaper. "Certain" still only covers the settings.
- Of choices that it finds to be equally cheap, it takes the one that holds back the fewest offers.

### Input
- Coupons count once however often they're typed and however they're spelled, and may unlock several offers. A space inside a code, even a zero-width one, only matches the same kind of space. SKUs, tags, groups and ids have to match exactly.
- One invalid offer stops the whole list from compiling. That includes one that excludes an id that isn't in the list, or whose code is only spaces, even zero-width ones.
- A line with a quantity of zero is ignored. A cart is refused if a price or a quantity is negative, or if its subtotal doesn't fit in 64 bits.
- From Go, a cart with no time is refused, and so is a time outside the years 1 to 10000 or text that isn't UTF-8. In a typed coupon, such bytes just become U+FFFD. Times are rounded down to the microsecond.
