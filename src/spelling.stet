// Says which spellings of a coupon are the same code.

import unicode

const zero_width_space = '\u{200b}'
const dot_above = '\u{307}'

// Two codes are the same coupon if they have the same key. People type and paste coupons, so case
// and surrounding spaces don't count, and I, İ, i and ı are one letter.
pub fn coupon_key(code: Str) -> Text {
  claim key_of(code) == result

  standard_spelling(code)
}

// The same for a proof's text, which may be too long for code to hold.
pub spec fn key_of(code: Text) -> Text? {
  opaque
  if code.size <= Size.max_items() and standard_spelling(code) returns _ {
    standard_spelling(code)
  } else {
    none
  }
}

// This is apart from `coupon_key`, whose claim can't use a spec function that calls it back.
fn standard_spelling(code: Str) -> Text {
  // With its accents apart, İ is an i and a dot, though a mark that's below it comes between them.
  separated = unicode.nfd(unicode.name_key(code))
  var spelling = "", is_on_an_i = false
  for c in unicode.trim_where(separated, c => c.is_space() or c == zero_width_space).chars {
    if is_on_an_i and c == dot_above { continue }

    is_i = c is 'i' | 'ı'
    spelling.push_char(if is_i { 'i' } else { c })
    is_on_an_i = is_i or (is_on_an_i and goes_before_the_dot(c))
  }

  spelling
}

// Says whether this is a mark that Unicode sorts before a dot above, such as a dot below.
fn goes_before_the_dot(c: Char) -> Bool {
  not unicode.nfd("{dot_above}{c}").starts_with("{dot_above}")
}
