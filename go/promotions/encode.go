package promotions

// #include "library.h"
import "C"

import (
	"errors"
	"fmt"
	"reflect"
	"strings"
	"time"
	"unicode/utf8"
	"unsafe"
)

type cTarget = C.promotions_Target

const (
	percentOff = C.promotions_Reward_percent_off
	amountOff  = C.promotions_Reward_amount_off
	fixedPrice = C.promotions_Reward_fixed_price
)

// An encoder builds one call's arguments in C's memory, since Go's collector
// can't see a pointer that's inside a union.
type encoder struct {
	blocks []unsafe.Pointer
	unused []byte
	err    error // This is set if a value can't be represented.
}

// allocate returns room for count zeroed values, which lasts until e.free.
func allocate[T any](e *encoder, count int) *T {
	const blockSize, alignment = 8192, 8
	size := (count*int(unsafe.Sizeof(*new(T))) + alignment - 1) / alignment * alignment
	if size >= len(e.unused) {
		block := C.malloc(C.size_t(size + blockSize))
		e.blocks = append(e.blocks, block)
		e.unused = unsafe.Slice((*byte)(block), size+blockSize)
		clear(e.unused)
	}
	start := unsafe.Pointer(&e.unused[0])
	e.unused = e.unused[size:]
	return (*T)(start)
}

func (e *encoder) free() {
	for _, block := range e.blocks {
		C.free(block)
	}
}

func encodeList[From, To any](e *encoder, items []From, encode func(From, *To)) (*To, C.size_t) {
	start := allocate[To](e, len(items))
	out := unsafe.Slice(start, len(items))
	for i, item := range items {
		encode(item, &out[i])
	}
	return start, C.size_t(len(items))
}

func (e *encoder) text(s string) C.promotions_Text {
	if !utf8.ValidString(s) {
		e.err = fmt.Errorf("%q isn't UTF-8", s)
	}
	start := allocate[byte](e, len(s))
	copy(unsafe.Slice(start, len(s)), s)
	return C.promotions_Text{data: (*C.char)(unsafe.Pointer(start)), size: C.size_t(len(s))}
}

func (e *encoder) texts(items []string) (list C.promotions_TextList) {
	list.data, list.size = encodeList(e, items, func(s string, out *C.promotions_Text) { *out = e.text(s) })
	return list
}

func (e *encoder) optionalText(s string) C.promotions_TextOrNone {
	return C.promotions_TextOrNone{is_some: s != "", value: e.text(s)}
}

func optionalInt[T int | Cents](n T) C.promotions_IntOrNone {
	return C.promotions_IntOrNone{is_some: n != 0, value: C.int64_t(n)}
}

func (e *encoder) moment(t time.Time) C.promotions_Moment {
	// Far enough outside these years, UnixMicro silently wraps.
	if year := t.UTC().Year(); year < 1 || year > 10_000 {
		e.err = fmt.Errorf("the year %d is out of range", year)
	}
	return C.promotions_Moment(t.UnixMicro())
}

func (e *encoder) optionalMoment(t time.Time) C.promotions_MomentOrNone {
	return C.promotions_MomentOrNone{is_some: C.bool(!t.IsZero()), value: e.moment(t)}
}

func (e *encoder) selector(s Selector) C.promotions_Selector {
	return C.promotions_Selector{
		everything:  C.bool(s.Everything),
		skus:        e.texts(s.SKUs),
		tags:        e.texts(s.Tags),
		except_skus: e.texts(s.ExceptSKUs),
		except_tags: e.texts(s.ExceptTags),
	}
}

func (s Selector) encodeTarget(e *encoder, out *cTarget) {
	out.kind = C.promotions_Target_items
	*member[C.promotions_Selector](&out.anon0) = e.selector(s)
}

func (b Bundle) encodeTarget(e *encoder, out *cTarget) {
	out.kind = C.promotions_Target_bundles
	bundle := member[C.promotions_Bundle](&out.anon0)
	bundle.slots.data, bundle.slots.size = encodeList(e, b.Slots, e.slot)
	bundle.cheapest = optionalInt(b.Cheapest)
	bundle.max_times = optionalInt(b.MaxTimes)
}

func (e *encoder) slot(s Slot, out *C.promotions_Slot) {
	out.items = e.selector(s.Items)
	out.count = C.int64_t(s.Count)
	out.only_qualifies = C.bool(s.OnlyQualifies)
}

func (e *encoder) offer(o Offer, out *C.promotions_Offer) {
	*out = C.promotions_Offer{
		id:              e.text(o.ID),
		priority:        C.int64_t(o.Priority),
		max_saving:      optionalInt(o.MaxSaving),
		starts:          e.optionalMoment(o.Starts),
		ends:            e.optionalMoment(o.Ends),
		customer_tag:    e.optionalText(o.CustomerTag),
		coupon:          e.optionalText(o.Coupon),
		is_exclusive:    C.bool(o.Exclusive),
		group:           e.optionalText(o.Group),
		excludes:        e.texts(o.Excludes),
		full_price_only: C.bool(o.FullPriceOnly),
		is_firm:         C.bool(o.Firm),
	}
	out.reward.kind = C.uint8_t(o.Reward.kind)
	*member[int64](&out.reward.anon0) = o.Reward.value
	if o.Threshold != nil {
		out.threshold.is_some = true
		out.threshold.value.items = e.selector(o.Threshold.Items)
		out.threshold.value.amount = C.int64_t(o.Threshold.Amount)
	}
	// A pointer to a target is a target too, and a nil one isn't equal to nil.
	if !reflect.Indirect(reflect.ValueOf(o.Target)).IsValid() {
		e.err = fmt.Errorf("offer %q: it has no target", o.ID)
		return
	}
	o.Target.encodeTarget(e, &out.target)
}

func (e *encoder) line(l Line, out *C.promotions_Line) {
	out.sku = e.text(l.SKU)
	out.price = C.int64_t(l.Price)
	out.tags = e.texts(l.Tags)
	out.quantity = C.int64_t(l.Quantity)
}

// coupon turns garbage from a shopper into an unknown code, so that it doesn't stop the checkout.
func (e *encoder) coupon(code string, out *C.promotions_Text) {
	*out = e.text(strings.ToValidUTF8(code, "\uFFFD"))
}

func (e *encoder) cart(c Cart) *C.promotions_Cart {
	// The zero time would bring back offers that have ended.
	if c.Now.IsZero() {
		e.err = errors.New("Cart.Now isn't set")
	}
	out := allocate[C.promotions_Cart](e, 1)
	out.lines.data, out.lines.size = encodeList(e, c.Lines, e.line)
	out.now = e.moment(c.Now)
	out.coupons.data, out.coupons.size = encodeList(e, c.Coupons, e.coupon)
	out.customer_tags = e.texts(c.CustomerTags)
	return out
}
