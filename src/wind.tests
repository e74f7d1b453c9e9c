fn worn(penguin: Penguin, text: Str) -> Text { gasp(wear(penguin, words.parse(text).words)) }

test "each penguin keeps what he cares about" {
  expect worn(:osk, "I miss my sister's kitchen") == "Miss. Sister."
  expect worn(:barnaby, "I miss my sister's kitchen") == "Sister. Kitchen."
  long = "My old dog stole the cheese at the station, and hid under the piano"
  expect worn(:fitch, long) == "Dog. Cheese. Hid."
  expect worn(:mungo, long) == "Old. Dog. Piano."
  expect worn(:pell, "so tired") == "Tired." and worn(:pell, "oh well") == ""
}

test "of words that he cares for equally he keeps the first, in the order that they came" {
  expect worn(:osk, "hat, coat") == "Hat. Coat."
  expect worn(:osk, "hat, coat, shoe") == "Hat. Coat."
  expect worn(:osk, "hat, coat, shoe, sock") == "Hat. Coat. Shoe."
  expect worn(:osk, "hat, coat, shoe, sock, brother") == "Hat. Coat. Brother."
}

// The claims of `wear` take `care_for` as it is, so this says what it should come to.
test "he keeps a word that he holds dear over others of its kind, wherever it comes" {
  expect worn(:mungo, each("stone, hat, coat, shoe", "hat, coat, shoe, stone")).contains("Stone.")
  expect not worn(:pell, "hat, coat, shoe, stone").contains("Stone.")
  expect worn(:osk, "hat, not brother, coat") == "Hat. Coat."
}
