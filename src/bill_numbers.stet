// Tells when two people have typed the number of the same bill. Otherwise it could be recorded once
// as "INV-7" and again as "inv 7", and claimed twice.
import unicode

pub type BillNumber = Text
  where it.char_count() <= 60 and key_of(it).chars.any(char => not is_vowel_sign(char)),
    "must have a letter or a digit, and at most 60 characters"

// The first and last code point of each range.
const alphabetic: List<Int> = unicode.property_ranges("Alphabetic") else panic("it's a property")

// Whether this is a mark that Unicode counts as part of a word's spelling, as it does vowel signs.
// Accents, tone marks and decorations aren't.
fn is_vowel_sign(char: Char) -> Bool {
  if char == '\u{e47}' { return true }  // Unicode leaves out this one, which is Thai's short vowel.
  unicode.category(char) is :nonspacing_mark | :spacing_mark
    and alphabetic.chunks(2).any(range => range[0] <= Int(char) <= range[1])
}

// A numeral that isn't a decimal digit, such as 〇 or ❶, counts as a letter does.
fn counts_as_letter(char: Char) -> Bool {
  unicode.is_letter(char)
    or is_vowel_sign(char)
    or unicode.category(char) is :letter_number | :other_number
}

// In Turkish, I is the capital of ı, and İ is that of i. Elsewhere I is the capital of i, so all
// four have to be one letter. Accents are taken apart first, so that one joins the i that's left.
fn with_one_i(number: Str) -> Text {
  unicode.nfkd(number).replace("I", "i").replace("ı", "i").replace("i\u{307}", "i")
}

// Keeps the letters, vowel signs and numerals, without their case. It also keeps a break between
// two digits, since 1-23 and 12-3 are different bills. The database refuses a key that only adds or
// drops breaks.
pub fn key_of(number: Str) -> Text {
  var key = "", ends_in_digit = false, has_break = false
  for char in unicode.name_key(unicode.nfkc(with_one_i(number))).chars {
    if unicode.is_default_ignorable(char) { continue }

    is_digit = unicode.is_digit(char)
    if not is_digit and not counts_as_letter(char) {
      has_break = true
      continue
    }

    if is_digit and ends_in_digit and has_break { key.push('-') }
    key.push_char(char)
    ends_in_digit = is_digit
    has_break = false
  }

  key
}

// Drops the zeros that lead each run of digits in a key, in any script. A run of nothing but zeros
// keeps its last. The database refuses a key that comes to the same as another's.
pub fn unpadded(key: Str) -> Text {
  var shorter = "", ends_in_digit = false, ends_in_leading_zero = false
  for char in key.chars {
    is_digit = unicode.is_digit(char)
    if is_digit and ends_in_leading_zero { _ = shorter.pop() }
    shorter.push_char(char)
    ends_in_leading_zero =
      unicode.digit_value(char) == 0 and (ends_in_leading_zero or not ends_in_digit)
    ends_in_digit = is_digit
  }

  shorter
}
