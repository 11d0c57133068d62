test "any two characters that differ only in case find each other" {
  for pair in unicode.case_pairs().chunks(2) {
    letters = pair.map(code => "{Char.of(u32(code)) else panic("not a character")}")
    expect Phrase(letters[0]).is_in("-{letters[1]}-")
  }
}

test "the folding is the simple one, so ß isn't ss" {
  expect Phrase("STRAẞE").is_in("Straße") and not Phrase("strasse").is_in("Straße")
}

test "a match may come after one that has an accent too many" {
  expect not Phrase("q").is_in("q\u{303}")
  expect Phrase("q").is_in("q\u{303}Q") and Phrase("qq").is_in("qq\u{303}qq")
}

test "a mark that isn't an accent may follow a match" {
  expect Phrase("क").is_in("कुमार") and Phrase("\u{2764}").is_in("\u{2764}\u{fe0f}")
}

test "a space in a search counts" {
  expect Phrase("y g").is_in("Key Grip") and not Phrase("grip ").is_in("Key Grip")
}
