test "case, punctuation and invisible characters don't make a new bill" {
  expect key_of(each("INV-17", "inv 17", " Inv#17. ", "ＩＮＶ１７", "INV-1\u{200b}7")) == "inv17"
  expect key_of("2027/15") == key_of("2027 - 15")
}

test "different numbers stay apart" {
  expect key_of("1-23") != key_of("12-3")
  expect key_of("А-1") != key_of("Б-1")
}

test "only the zeros that lead a run of digits are dropped" {
  expect unpadded("a007b0100-000-0c") == "a7b100-0-0c"
  expect unpadded("a००७") == "a७"
  expect unpadded("a००") == "a०"
}

expect BillNumber.of("--") is none
