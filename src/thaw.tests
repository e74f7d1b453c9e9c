import ./wind

fn weathered(penguin: Penguin, said: Wording, seed: Int) -> Wording {
  var rng = random.new(seed)
  mend(penguin, wind.wear(penguin, said.words), edit rng)
}

test "a sister's kitchen becomes a sister missing at sea" {
  said = words.parse("I miss my sister's kitchen")
  var heard = Set<Text>()
  for seed in 0..100 { heard.add(weathered(:osk, said, seed).text) }
  expect heard.has("Somebody's sister is missing at sea, and we have all been saving her a place.")
}

test "every memory of every penguin makes a sentence around the words he kept" {
  penguin = each(Penguin.all)
  remark = each("so tired", "my dogs", "my sister's kitchen", "I love Anna", "tea and my old bike")
  said = words.parse(remark)
  kept = wind.wear(penguin, said.words)
  for seed in 0..40 {
    mended = weathered(penguin, said, seed)
    expect not mended.text.bytes.any(byte => "<>[]".has(byte)) and not mended.text.contains("  ")
    expect mended.words.filter(word => not word.is_borrowed).map(word => word.meaning)
      == kept.map(word => word.meaning)
    for word in mended.words {
      expect mended.text.lower_ascii().contains(word.spelling.lower_ascii())
    }
  }
}

test "what one penguin adds, the next may keep" {
  var rng = random.new(1)
  at_sea = Wording { text: "", words: words.parse("my sister").words + borrowed_words("at [sea]") }
  expect mend(:quill, wind.wear(:quill, at_sea.words), edit rng).text.contains("the sea")
}

test "each marked word in a memory is one that can be kept" {
  past = pasts.of(each(Penguin.all))
  for memory in past.scenes + past.fates + past.endings + past.company + past.haunts {
    expect borrowed_words(memory).size == memory.count("[")
  }
}
