package main

import (
	"slices"
	"strings"
	"testing"
	"time"

	"shop/promotions"
)

// everySelector returns a valid selector for each mix of these fields.
func everySelector() []promotions.Selector {
	var all []promotions.Selector
	for _, items := range []promotions.Selector{
		{Everything: true},
		{SKUs: []string{"mug", "sencha"}},
		{Tags: []string{"tea", "ware"}},
		{SKUs: []string{"giftcard"}, Tags: []string{"tea"}},
	} {
		for _, items.ExceptSKUs = range [][]string{nil, {"giftcard"}, {"sencha", "mug"}} {
			for _, items.ExceptTags = range [][]string{nil, {"tea"}, {"ware", "tea"}} {
				all = append(all, items)
			}
		}
	}
	return all
}

// asksFor reads a hint as a shopper would.
func asksFor(hint, sku string) bool {
	names := func(list string) bool {
		return slices.ContainsFunc(strings.Split(list, " or "), func(name string) bool {
			return name == "any item" || name == sku || slices.Contains(catalog[sku].tags, name)
		})
	}
	wanted, unwanted, _ := strings.Cut(strings.TrimPrefix(hint, "1 × "), " except ")
	return names(wanted) && !names(unwanted)
}

// hintFor returns what an empty cart is told to add, in a shop that has just this offer.
func hintFor(t *testing.T, target promotions.Target) (string, *promotions.Engine) {
	t.Helper()
	only := []promotions.Offer{{ID: "offer", Target: target, Reward: promotions.PercentOff(10)}}
	engine, err := promotions.Compile(only)
	if err != nil {
		t.Fatal(err)
	}
	t.Cleanup(engine.Close)
	return missing(quoteFor(t, engine).Skipped[0], only), engine
}

func quoteFor(t *testing.T, engine *promotions.Engine, lines ...promotions.Line) promotions.Quote {
	t.Helper()
	quote, err := engine.Quote(promotions.Cart{Now: time.Now(), Lines: lines})
	if err != nil {
		t.Fatal(err)
	}
	return quote
}

func TestAHintAsksForJustTheProductsThatGetTheOffer(t *testing.T) {
	for _, items := range everySelector() {
		for _, target := range []promotions.Target{items, promotions.Bundle{Slots: []promotions.Slot{{Items: items, Count: 1}}}} {
			hint, engine := hintFor(t, target)
			for sku, product := range catalog {
				quote := quoteFor(t, engine, promotions.Line{SKU: sku, Price: product.price, Quantity: 1, Tags: product.tags})
				if works := len(quote.Used) > 0; works != asksFor(hint, sku) {
					t.Errorf("the hint is %q, and whether %s gets the offer is %v", hint, sku, works)
				}
			}
		}
	}
}

func TestAHintListsExceptedSKUsBeforeTags(t *testing.T) {
	hint, _ := hintFor(t, promotions.Selector{Tags: []string{"ware"}, ExceptSKUs: []string{"teapot", "mug"}, ExceptTags: []string{"glass"}})
	if want := "1 × ware except teapot or mug or glass"; hint != want {
		t.Errorf("got %q, want %q", hint, want)
	}
}
