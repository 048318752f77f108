package promotions

// #include "library.h"
import "C"

import "unsafe"

// member views a C union, which cgo shows as bytes, as one of its members.
func member[Member, Union any](union *Union) *Member {
	return (*Member)(unsafe.Pointer(union))
}

func decodeList[From, To any](start *From, size C.size_t, decode func(*From) To) []To {
	if size == 0 {
		return nil
	}
	items := unsafe.Slice(start, size)
	out := make([]To, size)
	for i := range items {
		out[i] = decode(&items[i])
	}
	return out
}

func decodeText(t *C.promotions_Text) string {
	return string(unsafe.Slice((*byte)(unsafe.Pointer(t.data)), t.size))
}

// decodeQuote copies everything, so that the result outlives the call's heap.
func decodeQuote(q *C.promotions_Quote) Quote {
	return Quote{
		Subtotal:       Cents(q.subtotal),
		Total:          Cents(q.total),
		Units:          decodeList(q.units.data, q.units.size, decodeUnit),
		Rows:           decodeList(q.rows.data, q.rows.size, decodeRow),
		Discounts:      decodeList(q.discounts.data, q.discounts.size, decodeDiscount),
		Used:           decodeList(q.used.data, q.used.size, decodeUsed),
		Skipped:        decodeList(q.skipped.data, q.skipped.size, decodeSkipped),
		UnknownCoupons: decodeList(q.unknown_coupons.data, q.unknown_coupons.size, decodeText),
	}
}

func decodeBestQuote(q *C.promotions_BestQuote) BestQuote {
	return BestQuote{
		Quote:     decodeQuote(&q.quote),
		HeldBack:  decodeList(q.held_back.data, q.held_back.size, decodeHeld),
		IsCertain: bool(q.is_certain),
	}
}

func decodeHeld(h *C.promotions_HeldOffer) HeldOffer {
	return HeldOffer{Offer: decodeText(&h.offer), Uses: int(h.uses), Saving: Cents(h.saving)}
}

func decodeUnit(u *C.promotions_Unit) Unit {
	unit := Unit{Line: int(u.line), ListPrice: Cents(u.list_price), Price: Cents(u.price), Bundle: NoBundle}
	if u.bundle.is_some {
		unit.Bundle = int(u.bundle.value)
	}
	return unit
}

func decodeRow(r *C.promotions_Row) Row {
	return Row{SKU: decodeText(&r.sku), ListPrice: Cents(r.list_price), Quantity: int(r.quantity), Price: Cents(r.price)}
}

func decodeDiscount(d *C.promotions_Discount) Discount {
	return Discount{
		Offer:    decodeText(&d.offer),
		Amount:   Cents(d.amount),
		IsBundle: bool(d.is_bundle),
		Shares:   decodeList(d.shares.data, d.shares.size, decodeShare),
	}
}

func decodeShare(s *C.promotions_Share) Share {
	return Share{Unit: int(s.unit), Amount: Cents(s.amount)}
}

func decodeUsed(u *C.promotions_UsedOffer) UsedOffer {
	return UsedOffer{Offer: decodeText(&u.offer), Saving: Cents(u.saving), Times: int(u.times)}
}

func decodeSkipped(s *C.promotions_SkippedOffer) SkippedOffer {
	return SkippedOffer{
		Offer:   decodeText(&s.offer),
		Reasons: decodeList(s.reasons.data, s.reasons.size, decodeReason),
		IsNear:  bool(s.is_near),
	}
}

func decodeReason(r *C.promotions_Reason) Reason {
	switch r.kind {
	case C.promotions_Reason_not_started:
		return NotStarted{}
	case C.promotions_Reason_ended:
		return Ended{}
	case C.promotions_Reason_needs_customer_tag:
		return NeedsCustomerTag{decodeText(member[C.promotions_Text](&r.anon0))}
	case C.promotions_Reason_needs_coupon:
		return NeedsCoupon{}
	case C.promotions_Reason_needs_spend:
		return NeedsSpend{*member[Cents](&r.anon0)}
	case C.promotions_Reason_conflicts_with:
		return ConflictsWith{decodeText(member[C.promotions_Text](&r.anon0))}
	case C.promotions_Reason_needs_units:
		gap := member[C.promotions_Gap](&r.anon0)
		return NeedsUnits{Slot: int(gap.slot), Count: int(gap.count)}
	case C.promotions_Reason_units_taken_by:
		return UnitsTakenBy{decodeText(member[C.promotions_Text](&r.anon0))}
	case C.promotions_Reason_no_saving:
		return NoSaving{}
	case C.promotions_Reason_held_back:
		return HeldBack{}
	}
	panic("promotions: the library has a reason that this package doesn't know")
}
