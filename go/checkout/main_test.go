package main

import (
	"fmt"

	"shop/promotions"
)

func Example() {
	err := checkOut([]string{"sencha", "sencha", "assam", "teapot", "mug"}, []string{"welcome"})
	if err != nil {
		fmt.Println(err)
	}
	// Output:
	// assam         $7.00    $4.54
	// mug          $12.00    $9.88
	// sencha        $8.50    $5.50
	// sencha        $8.50    $5.50
	// teapot       $34.00   $27.98
	// Total        $70.00   $53.40
	// Saved $7.00 with "3 teas for 2"
	// Saved $4.60 with "Welcome 10%"
	// Saved $5.00 with "$5 off $50"
	// Add 1 × mug for "Tea set for $49"
	// Add $41.60 for "$15 off $100", instead of "$5 off $50"
}

func Example_twoRivals() {
	printReceipt(promotions.Cart{}, promotions.Quote{Skipped: []promotions.SkippedOffer{{
		Offer:  "Half price",
		IsNear: true,
		Reasons: []promotions.Reason{
			promotions.NeedsSpend{Amount: 1000},
			promotions.ConflictsWith{Offer: "Welcome 10%"},
			promotions.ConflictsWith{Offer: "$5 off $50"},
		},
	}}})
	// Output:
	// Total         $0.00    $0.00
	// Add $10.00 for "Half price", instead of "Welcome 10%" and "$5 off $50"
}
