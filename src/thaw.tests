import unicode
import ./wind

fn weathered(penguin: Penguin, said: Wording, seed: Int) -> Wording {
  var rng = random.new(seed)
  mend(penguin, wind.wear(penguin, said.words), edit rng)
}

test "a sister's kitchen becomes a sister missing at sea" {
  said = words.parse("I miss my sister's kitchen")
  var heard = Set<Text>()
  for seed in 0..100 { heard.add(weathered(:osk, said, seed).text) }
  expect heard.has("Somebody's sister is missing at sea, and we have all been saving her a place.")
}

test "every memory of every penguin makes a sentence around the words he kept" {
  penguin = each(Penguin.all)
  remark = each("so tired", "my dogs", "my sister's kitchen", "I love Anna", "tea and my old bike")
  said = words.parse(remark)
  kept = wind.wear(penguin, said.words)
  for seed in 0..40 {
    mended = weathered(penguin, said, seed)
    expect not mended.text.bytes.any(byte => "<>[]".has(byte)) and not mended.text.contains("  ")
    expect mended.words.filter(word => not word.is_borrowed).map(word => word.meaning)
      == kept.map(word => word.meaning)
    for word in mended.words {
      expect mended.text.lower_ascii().contains(word.spelling.lower_ascii())
    }
  }
}

test "what one penguin adds, the next may keep" {
  var rng = random.new(1)
  at_sea = Wording { text: "", words: words.parse("my sister").words + borrowed_words("at [sea]") }
  expect mend(:quill, wind.wear(:quill, at_sea.words), edit rng).text.contains("the sea")
}

test "each marked word in a memory is one that can be kept" {
  past = pasts.of(each(Penguin.all))
  for memory in past.scenes + past.fates + past.endings + past.company + past.haunts {
    expect borrowed_words(memory).size == memory.count("[")
  }
}

table Stock | typed: Str {
  person    | "my sister"
  name      | "with Anna"
  father    | "pell"
  creatures | "the dogs"
  place     | "the sea"
  town      | "in Leeds"
  day       | "on Sunday"
  two_words | "I love"
  feeling   | "so tired"
  verb      | "we knit"
  denial    | "not"
}

type Piece = stock(Stock) | anything(Text)

// The claims are about a wording's list of words. This checks that its text really says them.
test "through any number of penguins, a rumour says the words that it has" (
  seed: Int,
  pieces: List<Piece>,
  tellers: List<Penguin>,
) {
  said = pieces.map(piece => match piece {
    :stock(stock) => "{stock.typed}"
    :anything(text) => text
  })

  var rng = random.new(seed), wording = words.parse(said.join(" "))
  for penguin in tellers {
    scraps = wind.scraps(penguin, wording.words)
    expect scraps.text.words().count() == scraps.words.size
    wording = mend(penguin, scraps.words, edit rng)
    for word in wording.words { expect folded(wording.text).contains(folded(word.spelling)) }

    for word in scraps.words {
      expect folded(scraps.text).contains(folded(word.spelling))
      expect not word.is_noun() or folded(wording.text).contains(folded(word.spelling))
      expect word.is_noun() or folded(wording.text).contains(folded(word.meaning.form))
    }
  }
}

fn folded(text: Str) -> Text { unicode.upper(text) }
