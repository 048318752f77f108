package main

import (
	"fmt"
	"os"
	"strings"
	"testing"

	"shop/promotions"
)

// An outcome is all that a command gives back.
type outcome struct {
	stdout, stderr string
	code           int
}

func outcomeOf(command string) outcome {
	var stdout, stderr strings.Builder
	code := run(strings.Fields(command), &stdout, &stderr)
	return outcome{stdout.String(), stderr.String(), code}
}

func expectOutcome(t *testing.T, command string, want outcome) {
	t.Helper()
	if got := outcomeOf(command); got != want {
		t.Errorf("got  %#v\nwant %#v", got, want)
	}
}

// show prints a command's receipt. If anything went wrong it prints that too, so the example fails.
func show(command string) {
	got := outcomeOf(command)
	fmt.Print(got.stdout)
	if got.stderr != "" || got.code != 0 {
		fmt.Printf("exit code %d, with %q\n", got.code, got.stderr)
	}
}

func Example() {
	show("checkout -coupon welcome sencha sencha assam teapot mug")
	// Output:
	// assam         $7.00    $4.54
	// mug          $12.00    $9.88
	// sencha        $8.50    $5.50
	// sencha        $8.50    $5.50
	// teapot       $34.00   $27.98
	// Total        $70.00   $53.40
	// Saved $7.00 with "3 teas for 2"
	// Saved $4.60 with "Welcome 10%"
	// Saved $5.00 with "$5 off $50"
	// Add 1 × mug for "Tea set for $49"
	// Add $41.60 for "$15 off $100", instead of "$5 off $50"
}

func Example_twoRivals() {
	var r receipt
	r.quote.Skipped = []promotions.SkippedOffer{{
		Offer:  "Half price",
		IsNear: true,
		Reasons: []promotions.Reason{
			promotions.NeedsSpend{Amount: 1000},
			promotions.ConflictsWith{Offer: "Welcome 10%"},
			promotions.ConflictsWith{Offer: "$5 off $50"},
		},
	}}
	r.printSummary(os.Stdout)
	// Output:
	// Total         $0.00    $0.00
	// Add $10.00 for "Half price", instead of "Welcome 10%" and "$5 off $50"
}

func Example_best() {
	show("checkout assam assam assam teapot teapot mug")
	show("checkout -best assam assam assam teapot teapot mug")
	// Output:
	// assam         $7.00    $4.42
	// assam         $7.00    $4.42
	// assam         $7.00    $4.42
	// mug          $12.00   $11.36
	// teapot       $34.00   $32.19
	// teapot       $34.00   $32.19
	// Total       $101.00   $89.00
	// Saved $7.00 with "3 teas for 2"
	// Saved $5.00 with "$5 off $50"
	// Add 1 × mug for "Tea set for $49"
	// Add $6.00 for "$15 off $100", instead of "$5 off $50"
	// assam         $7.00    $5.96
	// assam         $7.00    $5.96
	// assam         $7.00    $5.96
	// mug          $12.00   $10.22
	// teapot       $34.00   $28.95
	// teapot       $34.00   $28.95
	// Total       $101.00   $86.00
	// Saved $15.00 with "$15 off $100"
	// Left out "3 teas for 2", to save $3.00
	// Add 1 × mug for "Tea set for $49"
}

func Example_limited() {
	var r receipt
	r.quote.HeldBack = []promotions.HeldOffer{{Offer: "2 for $13", Uses: 1, Saving: 300}}
	r.printSummary(os.Stdout)
	// Output:
	// Total         $0.00    $0.00
	// Limited "2 for $13" to 1, to save $3.00
}

func Example_exceptions() {
	show("checkout -coupon welcome giftcard")
	// Output:
	// giftcard     $25.00   $25.00
	// Total        $25.00   $25.00
	// Add 1 × any item except giftcard for "Welcome 10%"
}

func Example_rows() {
	show("checkout -rows -coupon welcome sencha sencha assam teapot mug")
	// Output:
	// 1 × assam at $4.54
	// 1 × mug at $9.88
	// 2 × sencha at $5.50
	// 1 × teapot at $27.98
	// Total        $70.00   $53.40
	// Saved $7.00 with "3 teas for 2"
	// Saved $4.60 with "Welcome 10%"
	// Saved $5.00 with "$5 off $50"
	// Add 1 × mug for "Tea set for $49"
	// Add $41.60 for "$15 off $100", instead of "$5 off $50"
}

func Example_bestRows() {
	show("checkout -rows -best assam assam assam teapot teapot mug")
	// Output:
	// 3 × assam at $5.96
	// 1 × mug at $10.22
	// 2 × teapot at $28.95
	// Total       $101.00   $86.00
	// Saved $15.00 with "$15 off $100"
	// Left out "3 teas for 2", to save $3.00
	// Add 1 × mug for "Tea set for $49"
}

func Example_rowsWithOddCents() {
	show("checkout -rows assam assam assam")
	// Output:
	// 1 × assam at $4.66
	// 2 × assam at $4.67
	// Total        $21.00   $14.00
	// Saved $7.00 with "3 teas for 2"
	// Add $86.00 for "$15 off $100"
	// Add $36.00 for "$5 off $50"
}

func Example_unknownCoupon() {
	show("checkout -coupon nope mug")
	// Output:
	// mug          $12.00   $12.00
	// Total        $12.00   $12.00
	// Add 1 × teapot and 1 × mug for "Tea set for $49"
	// Add $88.00 for "$15 off $100"
	// Add $38.00 for "$5 off $50"
	// There's no coupon "nope"
}

func TestALargeCartFallsBackOnTheOrdinaryQuote(t *testing.T) {
	const notice = "promotions: too much for a best-price quote: the cart has more than 100 units, so this is an ordinary quote\n"
	const total = "Total      $2525.00 $2525.00\n"
	giftCards := strings.Repeat(" giftcard", 101)
	expectOutcome(t, "checkout -best"+giftCards, outcome{
		stdout: strings.Repeat("giftcard     $25.00   $25.00\n", 101) + total,
		stderr: notice,
	})
	expectOutcome(t, "checkout -rows -best"+giftCards, outcome{stdout: "101 × giftcard at $25.00\n" + total, stderr: notice})

	mugs := strings.Repeat(" mug", promotions.MaxBestUnits+1)
	expectOutcome(t, "checkout -best"+mugs, outcome{stdout: outcomeOf("checkout" + mugs).stdout, stderr: notice})
}

func TestAProductThatIsNotSoldGetsNoReceipt(t *testing.T) {
	expectOutcome(t, "checkout mug spoon", outcome{stderr: "the shop doesn't sell \"spoon\"\n", code: 1})
}

func TestACartThatIsRefusedGetsNoReceipt(t *testing.T) {
	mugs := strings.Repeat(" mug", promotions.DefaultMaxUnits+1)
	want := outcome{stderr: "promotions: invalid cart: the cart has more units than the limit of 10000\n", code: 1}
	expectOutcome(t, "checkout"+mugs, want)
	expectOutcome(t, "checkout -best"+mugs, want)
}

func TestTheUsageIsShownForHelpOrAMistake(t *testing.T) {
	usage := outcomeOf("checkout -h").stderr
	if !strings.HasPrefix(usage, "Usage of checkout:\n  -best\n") {
		t.Errorf("the usage is %q", usage)
	}
	expectOutcome(t, "checkout -h", outcome{stderr: usage})
	expectOutcome(t, "checkout -cheap mug", outcome{stderr: "flag provided but not defined: -cheap\n" + usage, code: 2})
}
