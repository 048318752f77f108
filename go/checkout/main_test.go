package main

import (
	"flag"
	"fmt"
	"os"
	"slices"
	"strings"
	"testing"

	"shop/promotions"
)

func Example() {
	err := checkOut([]string{"sencha", "sencha", "assam", "teapot", "mug"}, []string{"welcome"}, false, false)
	if err != nil {
		fmt.Println(err)
	}
	// Output:
	// assam         $7.00    $4.54
	// mug          $12.00    $9.88
	// sencha        $8.50    $5.50
	// sencha        $8.50    $5.50
	// teapot       $34.00   $27.98
	// Total        $70.00   $53.40
	// Saved $7.00 with "3 teas for 2"
	// Saved $4.60 with "Welcome 10%"
	// Saved $5.00 with "$5 off $50"
	// Add 1 × mug for "Tea set for $49"
	// Add $41.60 for "$15 off $100", instead of "$5 off $50"
}

func Example_twoRivals() {
	printReceipt(promotions.Cart{}, promotions.Quote{Skipped: []promotions.SkippedOffer{{
		Offer:  "Half price",
		IsNear: true,
		Reasons: []promotions.Reason{
			promotions.NeedsSpend{Amount: 1000},
			promotions.ConflictsWith{Offer: "Welcome 10%"},
			promotions.ConflictsWith{Offer: "$5 off $50"},
		},
	}}}, false)
	// Output:
	// Total         $0.00    $0.00
	// Add $10.00 for "Half price", instead of "Welcome 10%" and "$5 off $50"
}

func Example_best() {
	for _, best := range []bool{false, true} {
		if err := checkOut([]string{"assam", "assam", "assam", "teapot", "teapot", "mug"}, nil, best, false); err != nil {
			fmt.Println(err)
		}
	}
	// Output:
	// assam         $7.00    $4.42
	// assam         $7.00    $4.42
	// assam         $7.00    $4.42
	// mug          $12.00   $11.36
	// teapot       $34.00   $32.19
	// teapot       $34.00   $32.19
	// Total       $101.00   $89.00
	// Saved $7.00 with "3 teas for 2"
	// Saved $5.00 with "$5 off $50"
	// Add 1 × mug for "Tea set for $49"
	// Add $6.00 for "$15 off $100", instead of "$5 off $50"
	// assam         $7.00    $5.96
	// assam         $7.00    $5.96
	// assam         $7.00    $5.96
	// mug          $12.00   $10.22
	// teapot       $34.00   $28.95
	// teapot       $34.00   $28.95
	// Total       $101.00   $86.00
	// Saved $15.00 with "$15 off $100"
	// Left out "3 teas for 2", to save $3.00
	// Add 1 × mug for "Tea set for $49"
}

func Example_limited() {
	printReceipt(promotions.Cart{}, promotions.Quote{}, false, promotions.HeldOffer{Offer: "2 for $13", Uses: 1, Saving: 300})
	// Output:
	// Total         $0.00    $0.00
	// Limited "2 for $13" to 1, to save $3.00
}

// run goes through main, so that the options are parsed too.
func run(command string) {
	args, flags := os.Args, flag.CommandLine
	defer func() { os.Args, flag.CommandLine = args, flags }()
	os.Args, flag.CommandLine = strings.Fields(command), flag.NewFlagSet("checkout", flag.PanicOnError)
	main()
}

func Example_exceptions() {
	run("checkout -coupon welcome giftcard")
	// Output:
	// giftcard     $25.00   $25.00
	// Total        $25.00   $25.00
	// Add 1 × any item except giftcard for "Welcome 10%"
}

func Example_rows() {
	run("checkout -rows -coupon welcome sencha sencha assam teapot mug")
	// Output:
	// 1 × assam at $4.54
	// 1 × mug at $9.88
	// 2 × sencha at $5.50
	// 1 × teapot at $27.98
	// Total        $70.00   $53.40
	// Saved $7.00 with "3 teas for 2"
	// Saved $4.60 with "Welcome 10%"
	// Saved $5.00 with "$5 off $50"
	// Add 1 × mug for "Tea set for $49"
	// Add $41.60 for "$15 off $100", instead of "$5 off $50"
}

func Example_bestRows() {
	run("checkout -rows -best assam assam assam teapot teapot mug")
	// Output:
	// 3 × assam at $5.96
	// 1 × mug at $10.22
	// 2 × teapot at $28.95
	// Total       $101.00   $86.00
	// Saved $15.00 with "$15 off $100"
	// Left out "3 teas for 2", to save $3.00
	// Add 1 × mug for "Tea set for $49"
}

func Example_rowsWithOddCents() {
	run("checkout -rows assam assam assam")
	// Output:
	// 1 × assam at $4.66
	// 2 × assam at $4.67
	// Total        $21.00   $14.00
	// Saved $7.00 with "3 teas for 2"
	// Add $86.00 for "$15 off $100"
	// Add $36.00 for "$5 off $50"
}

func Example_rowsOverTheBestLimit() {
	run("checkout -rows -best" + strings.Repeat(" giftcard", promotions.MaxBestUnits+1))
	// Output:
	// 101 × giftcard at $25.00
	// Total      $2525.00 $2525.00
}

func TestALargeCartFallsBackOnTheOrdinaryQuote(t *testing.T) {
	if err := checkOut(slices.Repeat([]string{"mug"}, promotions.MaxBestUnits+1), nil, true, false); err != nil {
		t.Error(err)
	}
}
