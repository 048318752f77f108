// Package promotions applies bundles, coupons and spending thresholds to a
// shopping cart. All of the pricing is done by a Stet library, through cgo.
package promotions

// #cgo LDFLAGS: ${SRCDIR}/lib/libpromotions.a
// #include "library.h"
import "C"

import (
	_ "embed"
	"errors"
	"fmt"
	"runtime"
	"sync"
	"unsafe"
)

// Go's build cache ignores an archive in LDFLAGS, but notices an embedded one.
//
//go:embed lib/libpromotions.a
var _ string

// DefaultMaxUnits is the most units in a cart, unless [CompileWithLimit] sets another.
const DefaultMaxUnits = C.promotions_default_max_units

// A best-price quote takes at most this many units, and this many different
// codes that the shop's offers have.
const (
	MaxBestUnits   = C.promotions_max_best_units
	MaxBestCoupons = C.promotions_max_best_coupons
)

// Errors wrap these, and add the details.
var (
	ErrInvalidOffers = errors.New("promotions: invalid offers")
	ErrInvalidCart   = errors.New("promotions: invalid cart")
	ErrOverBestLimit = errors.New("promotions: too much for a best-price quote")
	ErrClosed        = errors.New("promotions: the engine is closed")
	ErrAborted       = errors.New("promotions: the library had a bug, or ran out of memory")
)

// An Engine holds compiled offers. Any number of goroutines may share one.
type Engine struct {
	closing sync.RWMutex
	heap    *C.promotions_Heap // This owns the handle's memory, and is nil once closed.
	handle  *C.promotions_Engine
	cleanup runtime.Cleanup
}

// Compile checks the offers, and prepares them for pricing carts.
func Compile(offers []Offer) (*Engine, error) {
	return CompileWithLimit(offers, DefaultMaxUnits)
}

// CompileWithLimit is like [Compile], but refuses carts of more than maxUnits.
// A quote lists every unit, so this bounds its time and memory.
func CompileWithLimit(offers []Offer, maxUnits int) (_ *Engine, err error) {
	var in encoder
	defer in.free()
	var list C.promotions_OfferSlice
	list.data, list.size = encodeList(&in, offers, in.offer)
	if in.err != nil {
		return nil, fmt.Errorf("%w: %w", ErrInvalidOffers, in.err)
	}

	heap := newHeap()
	defer func() {
		if err != nil {
			freeHeap(heap)
		}
	}()
	result := allocate[C.promotions_EngineOrOfferError](&in, 1)
	err = call(func() status { return C.promotions_try_compile(heap, list, C.int64_t(maxUnits), result) })
	if err != nil {
		return nil, err
	}
	if result.kind == C.promotions_EngineOrOfferError_failed {
		failure := member[C.promotions_OfferError](&result.anon0)
		return nil, refusal(ErrInvalidOffers, func(message *C.promotions_Text) status {
			return C.promotions_try_offer_error_message(heap, failure, message)
		})
	}

	handle := *member[C.promotions_Engine](&result.anon0)
	engine := &Engine{heap: heap, handle: &handle}
	engine.cleanup = runtime.AddCleanup(engine, freeHeap, heap)
	return engine, nil
}

// Quote prices a cart.
func (e *Engine) Quote(cart Cart) (Quote, error) {
	return withCart(e, cart, func(in *encoder, heap *C.promotions_Heap, encoded *C.promotions_Cart) (Quote, error) {
		result := allocate[C.promotions_QuoteOrCartError](in, 1)
		err := call(func() status { return C.promotions_try_Engine_quote(heap, e.handle, encoded, result) })
		if err != nil {
			return Quote{}, err
		}
		if result.kind == C.promotions_QuoteOrCartError_failed {
			failure := member[C.promotions_CartError](&result.anon0)
			return Quote{}, refusal(ErrInvalidCart, func(message *C.promotions_Text) status {
				return C.promotions_try_cart_error_message(heap, failure, message)
			})
		}
		return decodeQuote(member[C.promotions_Quote](&result.anon0)), nil
	})
}

// BestQuote is like [Engine.Quote], but holds offers back where that makes the
// cart cheaper. After [ErrOverBestLimit], the cart can still have an ordinary quote.
func (e *Engine) BestQuote(cart Cart) (BestQuote, error) {
	return withCart(e, cart, func(in *encoder, heap *C.promotions_Heap, encoded *C.promotions_Cart) (BestQuote, error) {
		result := allocate[C.promotions_BestQuoteOrBestQuoteError](in, 1)
		err := call(func() status { return C.promotions_try_Engine_best_quote(heap, e.handle, encoded, result) })
		if err != nil {
			return BestQuote{}, err
		}
		if result.kind == C.promotions_BestQuoteOrBestQuoteError_failed {
			failure := member[C.promotions_BestQuoteError](&result.anon0)
			kind := ErrOverBestLimit
			if failure.kind == C.promotions_BestQuoteError_bad_cart {
				kind = ErrInvalidCart
			}
			return BestQuote{}, refusal(kind, func(message *C.promotions_Text) status {
				return C.promotions_try_best_quote_error_message(heap, failure, message)
			})
		}
		return decodeBestQuote(member[C.promotions_BestQuote](&result.anon0)), nil
	})
}

// withCart encodes the cart, and keeps it and the engine alive while price runs.
func withCart[Q any](e *Engine, cart Cart, price func(*encoder, *C.promotions_Heap, *C.promotions_Cart) (Q, error)) (Q, error) {
	var none Q
	e.closing.RLock()
	defer e.closing.RUnlock()
	if e.heap == nil {
		return none, ErrClosed
	}

	var in encoder
	defer in.free()
	encoded := in.cart(cart)
	if in.err != nil {
		return none, fmt.Errorf("%w: %w", ErrInvalidCart, in.err)
	}

	// With a heap of its own, a call can run beside others, and can't harm the engine if it aborts.
	heap := newHeap()
	defer freeHeap(heap)
	return price(&in, heap, encoded)
}

// Close waits for running quotes, and frees the engine. One that isn't closed
// is freed when it's collected.
func (e *Engine) Close() {
	e.closing.Lock()
	defer e.closing.Unlock()
	if e.heap != nil {
		e.cleanup.Stop()
		freeHeap(e.heap)
		e.heap = nil
	}
}

type status = C.promotions_TryStatus

// call stays on one thread, since that's where the library records why it stopped.
func call(export func() status) error {
	runtime.LockOSThread()
	defer runtime.UnlockOSThread()
	if export() != C.promotions_RETURNED {
		return fmt.Errorf("%w: %s", ErrAborted, C.GoString(C.promotions_stopped()))
	}
	return nil
}

// refusal wraps kind with the library's message for a failure.
func refusal(kind error, describe func(*C.promotions_Text) status) error {
	var message C.promotions_Text
	if err := call(func() status { return describe(&message) }); err != nil {
		return err
	}
	return fmt.Errorf("%w: %s", kind, decodeText(&message))
}

// newHeap uses C's memory, because the library keeps pointers to a heap.
func newHeap() *C.promotions_Heap {
	block := C.malloc(C.sizeof_promotions_Heap)
	clear(unsafe.Slice((*byte)(block), C.sizeof_promotions_Heap))
	return (*C.promotions_Heap)(block)
}

func freeHeap(heap *C.promotions_Heap) {
	C.promotions_free_heap(heap)
	C.free(unsafe.Pointer(heap))
}
