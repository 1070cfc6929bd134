test "case, punctuation and invisible characters don't make a new bill" {
  expect key_of(each("INV-17", "inv 17", " Inv#17. ", "ＩＮＶ１７", "INV-1\u{200b}7")) == "inv17"
  expect key_of("2027/15") == key_of("2027 - 15")
}

test "different numbers stay apart" {
  expect key_of("1-23") != key_of("12-3")
  expect key_of("А-1") != key_of("Б-1")
}

// A consonant, and the first and last code points of a run of its script's vowel signs.
table Script | consonant: Str | first: u32 | last: u32 {
  hindi      | "क"            | 0x93e      | 0x94c
  bengali    | "ক"            | 0x9be      | 0x9c4
  tamil      | "க"            | 0xbc6      | 0xbc8
  sinhala    | "ක"            | 0xdd8      | 0xddf
  thai       | "ก"            | 0xe30      | 0xe39
  tibetan    | "ཀ"            | 0xf7a      | 0xf7d
  myanmar    | "က"            | 0x102b     | 0x1035
  khmer      | "ក"            | 0x17b6     | 0x17c5
  hebrew     | "ב"            | 0x5b0      | 0x5bb
  arabic     | "ب"            | 0x64b      | 0x650
}

test "every vowel sign makes another number, however the rest is typed" {
  script = each(Script.all)
  var keys = Set.of([key_of("{script.consonant}1")])
  for code in script.first..=script.last {
    syllable = "{script.consonant}{Char.of(code) else panic("it's a vowel sign")}"
    expect keys.add(key_of("{syllable}1"))
    expect key_of(" {syllable} - 1.") == key_of("{syllable}1")
  }
}

expect key_of("เล็น1") != key_of("เลน1")

// These are an underline, a keycap, a variation selector, and the dot that's left of İ.
test "a mark that only decorates a number doesn't make a new bill" {
  expect key_of(each("INV-17\u{332}", "INV-17\u{20e3}", "INV-1\u{fe0f}7", "İNV-17")) == "inv17"
}

test "only the zeros that lead a run of digits are dropped" {
  expect unpadded("a007b0100-000-0c") == "a7b100-0-0c"
  expect unpadded("a००७") == "a७"
  expect unpadded("a००") == "a०"
}

expect BillNumber.of("--") is none
expect BillNumber.of("\u{93f}") is none  // A vowel sign alone is neither a letter nor a digit.

fn chars_with(property: Str) -> List<Char> {
  ranges = unicode.property_ranges(property) else panic("it's a property")
  var chars = List<Char>()
  for range in ranges.chunks(2) {
    for code in range[0]..=range[1] { chars.push(Char.of(u32(code)) else continue) }
  }

  chars
}

test "no letter makes another number in capitals, or in lower case" {
  told_apart = chars_with("Cased").filter(char => {
    number = "{char}7"
    key_of(unicode.upper(number)) != key_of(number)
      or key_of(unicode.lower(number)) != key_of(number)
  })

  expect told_apart == []
}

test "i, ı, I and İ are one letter, whatever mark is on it" {
  for mark in [""] + chars_with("Mn").map(char => "{char}") {
    for letter in ["ı", "I", "İ", "I\u{307}", unicode.lower("İ")] {
      expect key_of("{letter}{mark}7") == key_of("i{mark}7")
    }
  }
}

expect key_of(each("í7", "Í7", "ı\u{301}7")) != key_of("i7")

// Others, such as ① and Ⅷ, are ways to write digits or letters.
fn is_its_own_numeral(char: Char) -> Bool {
  not unicode.is_digit(char) and unicode.nfkc("{char}") == "{char}"
}

test "every character that Unicode calls a number counts, and can be a number by itself" {
  ignored = chars_with("N").filter(char => {
    unpadded(key_of("A{char}")) == "a" or BillNumber.of("{char}") is none
  })

  expect ignored == []
}

test "a numeral that isn't a decimal digit counts as a letter does" {
  for char in chars_with("N").filter(char => is_its_own_numeral(char)) {
    for around in ["_", "_1", "1_2", "1-_-2", "_007", "00_", "A _."] {
      (key, with_letter) = (key_of(around.replace("_", "{char}")), key_of(around.replace("_", "x")))
      expect key == with_letter.replace("x", "{char}")
      expect unpadded(key) == unpadded(with_letter).replace("x", "{char}")
    }
  }
}

expect ["A①", "A²", "Ⅷ", "1½", "〸"].map(number => key_of(number))
  == ["a1", "a2", "viii", "11-2", "十"]
