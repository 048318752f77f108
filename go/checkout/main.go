// Checkout prints a tea shop's receipt. Each argument adds one unit to the cart:
//
//	checkout -coupon welcome sencha sencha assam teapot mug
//	checkout -best assam assam assam teapot teapot mug
//	checkout -rows sencha sencha mug
package main

import (
	"errors"
	"flag"
	"fmt"
	"os"
	"slices"
	"strings"
	"time"

	"shop/promotions"
)

func main() {
	var coupons []string
	flag.Func("coupon", "a coupon's `code`, which may be given several times", func(code string) error {
		coupons = append(coupons, code)
		return nil
	})
	best := flag.Bool("best", false, "hold offers back where that's cheaper")
	rows := flag.Bool("rows", false, "print rows of quantity and price, in place of single units")
	flag.Parse()
	if err := checkOut(flag.Args(), coupons, *best, *rows); err != nil {
		fmt.Fprintln(os.Stderr, err)
		os.Exit(1)
	}
}

func checkOut(skus, coupons []string, best, rows bool) error {
	// A server would compile once, and share the engine among its requests.
	engine, err := promotions.Compile(offers)
	if err != nil {
		return err
	}
	defer engine.Close()

	cart := promotions.Cart{Now: time.Now(), Coupons: coupons}
	for _, sku := range skus {
		product, ok := catalog[sku]
		if !ok {
			return fmt.Errorf("the shop doesn't sell %q", sku)
		}
		cart.Lines = append(cart.Lines, promotions.Line{SKU: sku, Price: product.price, Quantity: 1, Tags: product.tags})
	}
	if best {
		quote, err := engine.BestQuote(cart)
		if err == nil {
			printReceipt(cart, quote.Quote, rows, quote.HeldBack...)
			return nil
		}
		if !errors.Is(err, promotions.ErrOverBestLimit) {
			return err
		}
		fmt.Fprintf(os.Stderr, "%v, so this is an ordinary quote\n", err)
	}
	quote, err := engine.Quote(cart)
	if err != nil {
		return err
	}
	printReceipt(cart, quote, rows)
	return nil
}

func printReceipt(cart promotions.Cart, quote promotions.Quote, rows bool, heldBack ...promotions.HeldOffer) {
	const columns = "%-10s %8s %8s\n"
	if rows {
		for _, row := range quote.Rows {
			fmt.Printf("%d × %s at %s\n", row.Quantity, row.SKU, dollars(row.Price))
		}
	} else {
		for _, unit := range quote.Units {
			fmt.Printf(columns, cart.Lines[unit.Line].SKU, dollars(unit.ListPrice), dollars(unit.Price))
		}
	}
	fmt.Printf(columns, "Total", dollars(quote.Subtotal), dollars(quote.Total))

	for _, used := range quote.Used {
		fmt.Printf("Saved %s with %q\n", dollars(used.Saving), used.Offer)
	}
	for _, held := range heldBack {
		if held.Uses == 0 {
			fmt.Printf("Left out %q, to save %s\n", held.Offer, dollars(held.Saving))
		} else {
			fmt.Printf("Limited %q to %d, to save %s\n", held.Offer, held.Uses, dollars(held.Saving))
		}
	}
	for _, skipped := range quote.Skipped {
		if skipped.IsNear {
			fmt.Printf("Add %s for %q%s\n", missing(skipped), skipped.Offer, insteadOf(skipped))
		}
	}
	for _, code := range quote.UnknownCoupons {
		fmt.Printf("There's no coupon %q\n", code)
	}
}

func missing(skipped promotions.SkippedOffer) string {
	var parts []string
	for _, reason := range skipped.Reasons {
		switch reason := reason.(type) {
		case promotions.NeedsSpend:
			parts = append(parts, dollars(reason.Amount))
		case promotions.NeedsUnits:
			parts = append(parts, fmt.Sprint(reason.Count, " × ", slotName(skipped.Offer, reason.Slot)))
		}
	}
	return strings.Join(parts, " and ")
}

func insteadOf(skipped promotions.SkippedOffer) string {
	var rivals []string
	for _, reason := range skipped.Reasons {
		if rival, ok := reason.(promotions.ConflictsWith); ok {
			rivals = append(rivals, fmt.Sprintf("%q", rival.Offer))
		}
	}
	if len(rivals) == 0 {
		return ""
	}
	return ", instead of " + strings.Join(rivals, " and ")
}

func slotName(id string, slot int) string {
	offer := offers[slices.IndexFunc(offers, func(o promotions.Offer) bool { return o.ID == id })]
	var items promotions.Selector
	switch target := offer.Target.(type) {
	case promotions.Selector:
		items = target
	case promotions.Bundle:
		items = target.Slots[slot].Items
	}
	name := "any item"
	if !items.Everything {
		name = strings.Join(slices.Concat(items.SKUs, items.Tags), " or ")
	}
	if exceptions := slices.Concat(items.ExceptSKUs, items.ExceptTags); len(exceptions) > 0 {
		name += " except " + strings.Join(exceptions, " or ")
	}
	return name
}

func dollars(amount promotions.Cents) string {
	return fmt.Sprintf("$%d.%02d", amount/100, amount%100)
}
