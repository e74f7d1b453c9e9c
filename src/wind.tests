fn worn(penguin: Penguin, text: Str) -> Text { gasp(wear(penguin, words.parse(text).words)) }

test "each penguin keeps what he cares about" {
  expect worn(:osk, "I miss my sister's kitchen") == "Miss. Sister."
  expect worn(:barnaby, "I miss my sister's kitchen") == "Sister. Kitchen."
  long = "My old dog stole the cheese at the station, and hid under the piano"
  expect worn(:fitch, long) == "Dog. Cheese. Hid."
  expect worn(:mungo, long) == "Old. Dog. Piano."
  expect worn(:pell, "so tired") == "Tired." and worn(:pell, "oh well") == ""
}
