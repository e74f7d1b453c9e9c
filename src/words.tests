fn forms(text: Str) -> Text { parse(text).words.map(word => word.meaning.form).join("|") }
fn last_word(text: Str) -> Word { parse(text).words.last() else panic("the text has a word") }

test "the small words fall away" {
  expect forms("I miss my sister's kitchen") == "missing|sister|kitchen"
  expect forms("I MISS MY SISTER’S KITCHEN!") == "missing|sister|kitchen"
  expect forms("well, it's really just like that, isn't it?") == ""
  expect forms("soup, soup and more soup") == "soup"
  expect forms("... -- ' 🐧") == ""
}

test "an unknown word is guessed from its ending and its company" {
  expect forms("I knit on Sundays") == "knitting|Sunday"
  expect forms("we juggled and I repaired the fence") == "juggling|repaired|fence"
  expect forms("I'm grumpy about my mortgage") == "grumpy|mortgage"
  expect last_word("I'm grumpy").meaning.kind == :state
  expect last_word("about my mortgage").meaning.kind == :thing
  expect last_word("I grew up in Zürich").meaning == Entry { kind: :place, form: "Zürich" }
  expect last_word("Anna is here").meaning.kind == :person
}

test "common verbs aren't taken for things, nor days for people" {
  expect forms("My students never listen") == "student|listening"
  expect forms("Hang on, wow, brr") == "hanging"
  expect forms("he lies") == "lying" and last_word("my paint").is_noun()
  day = last_word("I hate mondays")
  expect day.spelling == "Mondays" and day.meaning.kind == :time and day.pronoun() == :they
}

test "a noun keeps its owner and its number" {
  expect last_word("my old dog").article == :owned
  expect last_word("the doctor").article == :the
  expect last_word("my sisters").pronoun() == :they
  expect last_word("my boss").is_plural == false
}

test "a denied feeling isn't felt" {
  expect parse("I am happy").has_mood(:glad)
  expect not parse("I'm not happy").has_mood(:glad)
  expect not parse("I don't miss it").has_mood(:heavy)
}

test "every word that's picked out was in the text" (text: Text) {
  whole = unicode.fold_full(text.replace("’", "'"))
  for word in parse(text).words {
    expect not word.spelling.is_empty() and whole.contains(unicode.fold_full(word.spelling))
  }
}

fn to_wick(line: Str) -> Text { without_name(line, :wick) }

test to_wick {
  "Wick - hello"                           => "hello"
  "*Wick?!* wick"                          => ""
  "Wick, *hugs*"                           => "*hugs*"
  "*hugs* @Wick"                           => "*hugs*"
  "Wick--is it far--WICK?"                 => "is it far?"
  "Wick/Osk"                               => "Osk"
  "Wick'll be fine"                        => "be fine"
  "Pizza? Wick."                           => "Pizza?"
  "Pizza, Wick ?"                          => "Pizza ?"
  "I miss Anna, Wick. Dogs are nice"       => "I miss Anna. Dogs are nice"
  "I don't know, Wick, Wick, my dog died"  => "I don't know, my dog died"
  "No it's not, Wick, my sister is here"   => "No it's not, my sister is here"
  "I'm not, Wick, happy"                   => "I'm not happy"
  "I miss my, Wick, kitchen"               => "I miss my kitchen"
  "wicked candle-wick wicks, Gatwick, Osk" => "wicked candle-wick wicks, Gatwick, Osk"
}

test "his name is never among the words left, whatever is round it" (pieces: List<Text>) {
  line = pieces.join(each(" Wick ", ",wick's.", "--WICK--"))
  expect parse(to_wick(line)).words.all(word => word.spelling.lower_ascii() != "wick")
}

test "a father's name is a word of its own" {
  expect forms("PELL--he counts, like mungo’s egg") == "Pell|counting|Mungo|egg"
  expect forms("the quills, the kiosk") == "quills|kiosk"
}

test "something is yours if it's named after my or our" {
  yours = each(
    "Dogs die. My dog did",
    "my dear old mother",
    "my black and white cat",
    "our Pell",
    "my friend",
  )
  expect parse(yours).names_something_of_yours()
  not_yours =
    each("my dear", "my poor little one", "Oh my, babies", "my goodness babies cry", "mine")
  expect not parse(not_yours).names_something_of_yours()
}

test "a wording that names something of yours has a word to pass on" (text: Text) {
  said = parse("my {text}")
  expect not said.names_something_of_yours() or not said.words.is_empty()
}

// Every claim about a rumour's words rests on this.
test "each word that's picked out was typed, and is a single word" (pieces: List<Text>) {
  text = pieces.join(" ")
  for word in parse(text).words {
    expect word.spelling.words().count() == 1 and not word.is_borrowed
    expect caseless(text.replace("’", "'")).contains(caseless(word.spelling))
  }
}

fn caseless(text: Str) -> Text { unicode.upper(unicode.lower(text)) }

table Gap   | typed: Str {
  space     | " "
  comma     | ","
  slash     | "/"
  hyphens   | "--"
  more      | "---"
  dash      | "—"
  ellipsis  | "…"
  heart     | "❤\u{fe0f}"
  family    | "👨\u{200d}👩\u{200d}👧"
  wave      | "👋🏽"
  keycap    | "#\u{fe0f}\u{20e3}"
  flag      | "🏴\u{e0067}\u{e0062}\u{e0077}\u{e006c}\u{e0073}\u{e007f}"
  invisible | "\u{200b} \u{200b}"
}

table Noun   | typed: Str {
  short      | "dog"
  hyphenated | "mother-in-law"
  elided     | "o'clock"
  accented   | "cafe\u{301}"
  joined     | "می\u{200c}خواهم"
}

test "the words are found exactly, whatever parts them" (parts: List<(Noun, Gap, List<Gap>)>) {
  var text = "", nouns = List<Text>()
  for (noun, gap, more) in parts {
    text.add("{noun.typed}{gap.typed}{more.map(each => each.typed).join("")}")
    nouns.push_unique(noun.typed)
  }

  expect parse(text).words.map(word => word.spelling) == nouns
}

test "his name between commas changes nothing, wherever it interrupts a phrase" {
  (start, middle, end) = each(
    ("I'm not", "very", "happy"),
    ("I'm not", "at all", "happy"),
    ("She isn't", "really quite so", "sad"),
    ("I don't", "ever feel", "safe"),
    ("We never", "even", "danced"),
    ("I haven't", "been feeling too", "brave"),
    ("I miss my", "very own", "kitchen"),
  )

  between = middle.words().list()
  at = each(0..=between.size)
  named = ([start] + between[..at]).join(" ") + ", Wick, " + (between[at..] + [end]).join(" ")
  expect to_wick(named) == "{start} {middle} {end}"
}

test "his name between two clauses leaves their comma" {
  first = each("I don't know at all", "It's not there, really", "I love it")
  second = each("very few dogs do", "so Anna left", "babies cry")
  expect to_wick("{first}, Wick, {second}") == "{first}, {second}"
}
