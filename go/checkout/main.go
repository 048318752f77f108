// Checkout prints a tea shop's receipt. Each argument adds one unit to the cart:
//
//	checkout -coupon welcome sencha sencha assam teapot mug
//	checkout -best assam assam assam teapot teapot mug
//	checkout -rows sencha sencha mug
package main

import (
	"errors"
	"flag"
	"fmt"
	"io"
	"os"
	"time"

	"shop/promotions"
)

// A request is what the command line asks for.
type request struct {
	skus, coupons []string
	best          bool
	rows          bool
}

func main() {
	os.Exit(run(os.Args, os.Stdout, os.Stderr))
}

// run carries out a command line, which starts with the program's name, and returns the exit code.
func run(args []string, stdout, stderr io.Writer) int {
	req, err := parse(args, stderr)
	if errors.Is(err, flag.ErrHelp) {
		return 0
	}
	if err != nil {
		return 2
	}
	if err := checkOut(req, stdout, stderr); err != nil {
		fmt.Fprintln(stderr, err)
		return 1
	}
	return 0
}

// parse has already written the mistake and the usage to stderr, if it returns an error.
func parse(args []string, stderr io.Writer) (request, error) {
	var req request
	flags := flag.NewFlagSet(args[0], flag.ContinueOnError)
	flags.SetOutput(stderr)
	flags.Func("coupon", "a coupon's `code`, which may be given several times", func(code string) error {
		req.coupons = append(req.coupons, code)
		return nil
	})
	flags.BoolVar(&req.best, "best", false, "hold offers back where that's cheaper")
	flags.BoolVar(&req.rows, "rows", false, "print rows of quantity and price, in place of single units")
	err := flags.Parse(args[1:])
	req.skus = flags.Args()
	return req, err
}

func checkOut(req request, stdout, stderr io.Writer) error {
	// A server would compile once, and share the engine among its requests.
	engine, err := promotions.Compile(offers)
	if err != nil {
		return err
	}
	defer engine.Close()

	cart, err := req.cart()
	if err != nil {
		return err
	}
	quote, err := req.quote(engine, cart, stderr)
	if err != nil {
		return err
	}

	r := receipt{offers: offers, lines: cart.Lines, quote: quote}
	if req.rows {
		r.printRows(stdout)
	} else {
		r.printUnits(stdout)
	}
	r.printSummary(stdout)
	return nil
}

func (req request) cart() (promotions.Cart, error) {
	cart := promotions.Cart{Now: time.Now(), Coupons: req.coupons}
	for _, sku := range req.skus {
		product, ok := catalog[sku]
		if !ok {
			return promotions.Cart{}, fmt.Errorf("the shop doesn't sell %q", sku)
		}
		cart.Lines = append(cart.Lines, promotions.Line{SKU: sku, Price: product.price, Quantity: 1, Tags: product.tags})
	}
	return cart, nil
}

// quote returns the best price if that's asked for and the cart is within its
// limits. Otherwise it returns the ordinary quote, with nothing held back.
func (req request) quote(engine *promotions.Engine, cart promotions.Cart, stderr io.Writer) (promotions.BestQuote, error) {
	if req.best {
		best, err := engine.BestQuote(cart)
		if !errors.Is(err, promotions.ErrOverBestLimit) {
			return best, err
		}
		fmt.Fprintf(stderr, "%v, so this is an ordinary quote\n", err)
	}
	ordinary, err := engine.Quote(cart)
	return promotions.BestQuote{Quote: ordinary}, err
}
