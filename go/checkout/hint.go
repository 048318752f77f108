package main

import (
	"fmt"
	"slices"
	"strings"

	"shop/promotions"
)

// hint tells the shopper what to add, to get one of these offers that's near.
func hint(skipped promotions.SkippedOffer, offers []promotions.Offer) string {
	return fmt.Sprintf("Add %s for %q%s", missing(skipped, offers), skipped.Offer, insteadOf(skipped))
}

func missing(skipped promotions.SkippedOffer, offers []promotions.Offer) string {
	var parts []string
	for _, reason := range skipped.Reasons {
		switch reason := reason.(type) {
		case promotions.NeedsSpend:
			parts = append(parts, dollars(reason.Amount))
		case promotions.NeedsUnits:
			at := slices.IndexFunc(offers, func(o promotions.Offer) bool { return o.ID == skipped.Offer })
			parts = append(parts, fmt.Sprint(reason.Count, " × ", slotName(offers[at], reason.Slot)))
		}
	}
	return strings.Join(parts, " and ")
}

func insteadOf(skipped promotions.SkippedOffer) string {
	var rivals []string
	for _, reason := range skipped.Reasons {
		if rival, ok := reason.(promotions.ConflictsWith); ok {
			rivals = append(rivals, fmt.Sprintf("%q", rival.Offer))
		}
	}
	if len(rivals) == 0 {
		return ""
	}
	return ", instead of " + strings.Join(rivals, " and ")
}

func slotName(offer promotions.Offer, slot int) string {
	var items promotions.Selector
	switch target := offer.Target.(type) {
	case promotions.Selector:
		items = target
	case promotions.Bundle:
		items = target.Slots[slot].Items
	}
	name := "any item"
	if !items.Everything {
		name = strings.Join(slices.Concat(items.SKUs, items.Tags), " or ")
	}
	if exceptions := slices.Concat(items.ExceptSKUs, items.ExceptTags); len(exceptions) > 0 {
		name += " except " + strings.Join(exceptions, " or ")
	}
	return name
}
