import /promotions { compile }
import /src/cart { Cart }
import /src/offer { Offer, OfferError }
import ./shop { cart_of, everything, sale, tea }

fn offer_for(code: Str) -> Offer {
  Offer { ..sale(code, everything, :percent_off(1000)), coupon: code }
}

fn typing(codes: [Text]) -> Cart { Cart { ..cart_of([tea(1000)]), coupons: codes } }

// Checks that the typed code either takes its 10% off, or is reported as it was typed.
fn unlocks(typed: Str, code: Str) -> Bool {
  quote = compile([offer_for(code)]).quote(typing([copy typed]))
  is_known = quote.unknown_coupons.is_empty()
  expect if is_known {
    quote.total == 900
  } else {
    quote.total == 1000 and quote.unknown_coupons == [typed]
  }

  is_known
}

test "I, İ, i and ı are one letter, but other accents still count" {
  expect unlocks(each("kış", "kiş"), "KIŞ") and not unlocks("kis", "KIŞ")
  expect unlocks(each("indirim", "INDIRIM", "I\u{307}NDI\u{307}RI\u{307}M"), "İNDİRİM")
  expect not unlocks("índirim", "İNDİRİM")
}

test "a zero-width space is a space like any other" {
  expect unlocks(each("welcome\u{200b}", " \u{200b} welcome"), each("WELCOME", "WELCOME\u{200b}"))
  expect not unlocks(each("wel\u{200b}come", "wel come", "welcome\u{200c}"), "WELCOME")
}

test "a shop's code that's only spaces is blank, even if they have no width" {
  offer = offer_for(each("\u{200b}", " \u{200b} "))
  expect compile([offer]) fails OfferError { fault: :blank_coupon, .. }
}

test "two spellings of a code count as one of the best price's four" {
  engine = compile(["KIŞ", "A", "B", "C"].map(code => offer_for(code)))
  quote = engine.best_quote(typing(["KIŞ", "kış", "a", "b", "c"])).quote
  expect quote.used.size == 4 and quote.unknown_coupons.is_empty()
}
