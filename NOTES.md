# Notes

## Open questions
- **Should priorities win, or the lowest total?** The spec gives offers priorities, so they win, and there's no search for the cheapest mix of offers. An offer can therefore shut out others that would have saved more, and entering an exclusive coupon can raise the total.
- **Does a spending threshold count prices before or after discounts?** Here it's after the offers of higher priority, and before all others.
- **Is the free item of a bundle priced at zero?** Here its discount is spread over the whole bundle, so that a shopper who returns the other items doesn't keep that one for nothing.

## What must always hold
1. No unit fills two bundles.
2. No unit's price drops below zero, or rises above its list price.
3. The shares of a discount add up to it exactly, in cents.
4. The receipt adds up: a unit's price is its list price less its shares, and the total is both the sum of the units' prices and the cart's worth less the discounts.
5. The order in which items were added to the cart never changes the total.
6. Nobody gets an offer without meeting its conditions, beyond its limits, or together with one that it can't be combined with.
7. Every offer is either used or explained.
