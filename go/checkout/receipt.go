package main

import (
	"fmt"
	"io"

	"shop/promotions"
)

// A receipt has a quote, and the offers and lines that it refers to.
type receipt struct {
	offers []promotions.Offer
	lines  []promotions.Line
	quote  promotions.BestQuote
}

const columns = "%-10s %8s %8s\n"

func (r receipt) printUnits(out io.Writer) {
	for _, unit := range r.quote.Units {
		fmt.Fprintf(out, columns, r.lines[unit.Line].SKU, dollars(unit.ListPrice), dollars(unit.Price))
	}
}

func (r receipt) printRows(out io.Writer) {
	for _, row := range r.quote.Rows {
		fmt.Fprintf(out, "%d × %s at %s\n", row.Quantity, row.SKU, dollars(row.Price))
	}
}

// printSummary prints the total, and what became of the offers and the coupons.
func (r receipt) printSummary(out io.Writer) {
	fmt.Fprintf(out, columns, "Total", dollars(r.quote.Subtotal), dollars(r.quote.Total))
	for _, used := range r.quote.Used {
		fmt.Fprintf(out, "Saved %s with %q\n", dollars(used.Saving), used.Offer)
	}
	for _, held := range r.quote.HeldBack {
		if held.Uses == 0 {
			fmt.Fprintf(out, "Left out %q, to save %s\n", held.Offer, dollars(held.Saving))
		} else {
			fmt.Fprintf(out, "Limited %q to %d, to save %s\n", held.Offer, held.Uses, dollars(held.Saving))
		}
	}
	for _, skipped := range r.quote.Skipped {
		if skipped.IsNear {
			fmt.Fprintln(out, hint(skipped, r.offers))
		}
	}
	for _, code := range r.quote.UnknownCoupons {
		fmt.Fprintf(out, "There's no coupon %q\n", code)
	}
}

func dollars(amount promotions.Cents) string {
	return fmt.Sprintf("$%d.%02d", amount/100, amount%100)
}
