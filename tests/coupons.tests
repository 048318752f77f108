// Which typed codes unlock an offer, and which are reported as unknown.

import random { Rng }
import unicode
import /promotions { compile }
import /src/cart { Cart }
import /src/offer { Offer, OfferError }
import ./drawn { pick }
import ./shop { cart_of, everything, reasons, sale, tea }

fn offer_for(code: Str) -> Offer {
  Offer { ..sale(code, everything, :percent_off(1000)), coupon: code }
}

fn typing(codes: [Text]) -> Cart { Cart { ..cart_of([tea(1000)]), coupons: codes } }

// Checks that the typed code either takes its 10% off, or is reported as it was typed.
fn unlocks(typed: Str, code: Str) -> Bool {
  quote = compile([offer_for(code)]).quote(typing([copy typed]))
  is_known = quote.unknown_coupons.is_empty()
  expect if is_known {
    quote.total == 900
  } else {
    quote.total == 1000 and quote.unknown_coupons == [typed]
  }

  is_known
}

test "a coupon ignores case and spaces, and counts once however often it's typed" {
  quote = compile([offer_for("Été")]).quote(typing([" ÉTÉ ", "été"]))
  expect quote.total == 900 and quote.unknown_coupons.is_empty()
}

test "a mistyped coupon is reported, and unlocks nothing" {
  quote = compile([offer_for("SAVE")]).quote(typing(["Sav", ""]))
  expect reasons(quote, "SAVE") == [:needs_coupon] and quote.unknown_coupons == ["Sav", ""]
}

test "I, İ, i and ı are one letter, but other accents still count" {
  expect unlocks(each("kış", "kiş"), "KIŞ") and not unlocks("kis", "KIŞ")
  expect unlocks(each("indirim", "INDIRIM", "I\u{307}NDI\u{307}RI\u{307}M"), "İNDİRİM")
  expect not unlocks("índirim", "İNDİRİM")
}

test "a zero-width space is a space like any other" {
  expect unlocks(each("welcome\u{200b}", " \u{200b} welcome"), each("WELCOME", "WELCOME\u{200b}"))
  expect not unlocks(each("wel\u{200b}come", "wel come", "welcome\u{200c}"), "WELCOME")
}

test "a shop's code that's only spaces is blank, even if they have no width" {
  offer = offer_for(each("\u{200b}", " \u{200b} "))
  expect compile([offer]) fails OfferError { fault: :blank_coupon, .. }
}

test "two spellings of a code count as one of the best price's four" {
  engine = compile(["KIŞ", "A", "B", "C"].map(code => offer_for(code)))
  quote = engine.best_quote(typing(["KIŞ", "kış", "a", "b", "c"])).quote
  expect quote.used.size == 4 and quote.unknown_coupons.is_empty()
}

test "two of a shop's codes that differ only in their i's are one coupon" {
  codes: List<Text> = ["KIS", "KİS", "A", "B", "C"]
  engine = compile(codes.map(code => Offer { ..offer_for(code), reward: :amount_off(100) }))
  expect engine.quote(typing(["kis"])).total == 800
  expect engine.best_quote(typing(codes)).quote.total == 500
}

// Each row has the spellings of one letter.
const letters: List<List<Text>> = [
  ["I", "İ", "i", "ı", "I\u{307}", "i\u{307}", "ı\u{307}", "İ\u{307}"],
  ["Í", "í", "İ\u{301}", "i\u{301}", "ı\u{301}"],
  ["Ị", "ị", "İ\u{323}", "ı\u{323}", "I\u{323}\u{307}"],
  ["Í\u{307}", "ı\u{301}\u{307}"],  // This dot is above the accent, so it isn't the i's own.
  ["S", "s"],
  ["Ş", "ş", "s\u{327}"],
  ["Ṡ", "ṡ", "s\u{307}"],
  ["\u{200c}"],
  ["\u{feff}"],
]

const spaces: List<Text> = [" ", "\t", "\u{a0}", "\u{3000}", "\u{200b}", "\u{200b}"]

fn draw_text(edit rng: Rng, parts: [Text], most: Int) -> Text {
  List.filled_by(rng.below(most + 1), _ => pick(edit rng, parts)).join("")
}

fn spell(edit rng: Rng, word: [Int]) -> Text {
  spelled = word.map(letter => pick(edit rng, letters[letter])).join("")
  "{draw_text(edit rng, spaces, 3)}{spelled}{draw_text(edit rng, spaces, 3)}"
}

test "a code works just when it has the same letters, however either is spelled" (seed: u64) {
  var rng = random.new(seed)
  word = List.filled_by(1 + rng.below(4), _ => rng.below(letters.size))
  changed = rng.below(word.size)
  for letter in 0..letters.size {
    var other = copy word
    other[changed] = letter
    expect unlocks(spell(edit rng, other), spell(edit rng, word)) == (other == word)
  }
}

// These are marks that go above, below and through a letter, and letters that fold to several.
const odd_parts: List<Text> = [
  "I",
  "İ",
  "i",
  "ı",
  "į",
  "ß",
  "ﬁ",
  " ",
  "\u{200b}",
  "\u{307}",
  "\u{301}",
  "\u{323}",
  "\u{334}",
  "\u{345}",
]

test "any code works with another of the four i's, and wherever Unicode's rules match it" (
  seed: u64,
) {
  var rng = random.new(seed)
  start = draw_text(edit rng, odd_parts, 3)
  end = draw_text(edit rng, odd_parts, 5)
  code = "{start}i{end}"
  for letter in ["I", "İ", "ı"] { expect unlocks("{start}{letter}{end}", code) }
  for typed in [unicode.nfc(code), unicode.nfd(code), unicode.upper(code), unicode.lower(code)] {
    if unicode.name_key(typed) == unicode.name_key(code) { expect unlocks(typed, code) }
  }
}
