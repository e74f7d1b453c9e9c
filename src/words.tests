fn forms(text: Str) -> Text { parse(text).words.map(word => word.meaning.form).join("|") }
fn last_word(text: Str) -> Word { parse(text).words.last() else panic("the text has a word") }

test "the small words fall away" {
  expect forms("I miss my sister's kitchen") == "missing|sister|kitchen"
  expect forms("I MISS MY SISTER’S KITCHEN!") == "missing|sister|kitchen"
  expect forms("well, it's really just like that, isn't it?") == ""
  expect forms("soup, soup and more soup") == "soup"
  expect forms("... -- ' 🐧") == ""
}

test "an unknown word is guessed from its ending and its company" {
  expect forms("I knit on Sundays") == "knitting|Sunday"
  expect forms("we juggled and I repaired the fence") == "juggling|repaired|fence"
  expect forms("I'm grumpy about my mortgage") == "grumpy|mortgage"
  expect last_word("I'm grumpy").meaning.kind == :state
  expect last_word("about my mortgage").meaning.kind == :thing
  expect last_word("I grew up in Zürich").meaning == Entry { kind: :place, form: "Zürich" }
  expect last_word("Anna is here").meaning.kind == :person
}

test "common verbs aren't taken for things, nor days for people" {
  expect forms("My students never listen") == "student|listening"
  expect forms("Hang on, wow, brr") == "hanging"
  expect forms("he lies") == "lying" and last_word("my paint").is_noun()
  day = last_word("I hate mondays")
  expect day.spelling == "Mondays" and day.meaning.kind == :time and day.pronoun() == :they
}

test "a noun keeps its owner and its number" {
  expect last_word("my old dog").article == :owned
  expect last_word("the doctor").article == :the
  expect last_word("my sisters").pronoun() == :they
  expect last_word("my boss").is_plural == false
}

test "a denied feeling isn't felt" {
  expect parse("I am happy").has_mood(:glad)
  expect not parse("I'm not happy").has_mood(:glad)
  expect not parse("I don't miss it").has_mood(:heavy)
}

test "every word that's picked out was in the text" (text: Text) {
  whole = unicode.fold_full(text.replace("’", "'"))
  for word in parse(text).words {
    expect not word.spelling.is_empty() and whole.contains(unicode.fold_full(word.spelling))
  }
}
