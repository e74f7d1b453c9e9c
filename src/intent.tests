test "commands" {
  expect of("") == :silence and of("/QUIT") == :quit and of("quit") == :remark
  expect of("/who sister") == :ask_source and spoken("/who sister") == "sister"
  expect of("/dance") == :unknown_command
}

test "asking who told him" {
  expect of(each("Who told you that?", "says WHO", "Where’d you hear it", "who?")) == :ask_source
}

test "asking for news" {
  expect of(each("Any news?", "what have you heard about Anna")) == :ask_news
}

test "correcting him" {
  expect of(each("That's not what I said!", "you've got it wrong", "/correct soup")) == :correction
  expect of(each("No, she's in Leeds", "Actually it was a kitchen", "no")) == :doubt
  expect of(each("No way!", "Oh no")) == :small_talk(:wonder)
  expect of("Nobody knows") == :remark
}

test "comforting him, or asking what's wrong" {
  kind = each("There, there", "It wasn't your fault", "No, don't worry", "*hugs*", "/comfort shh")
  expect of(kind) == :comfort
  expect of(each("Don't worry, I'll be back", "You'll never be alone")) == :comfort
  expect of(each("What's wrong?", "are you OK")) == :ask_trouble
  expect of("It's all your fault") == :small_talk(:insult)
  expect of(each("It won't be okay", "I'll be fine")) == :remark
}

test "small talk, unless there's news in it" {
  expect of("Hello there!") == :small_talk(:hello) and of("what's your name") == :small_talk(:name)
  expect of("How's your egg?") == :small_talk(:egg) and of("how sad") == :small_talk(:wonder)
  expect of(each("Hello, I miss my sister", "That's my bike")) == :remark
  expect of(each("do you like pizza", "How far is the sea?")) == :question
}

test "a phrase in the middle of your own story isn't meant for him" {
  told = each("My aunt, who says grace", "Mum hugs trees", "I'm sorry I never called my dad")
  expect of(told) == :remark
}

test "an ordinary remark" {
  expect of(each("I miss my sister's kitchen", "My friend who sails", "The news is bad")) == :remark
}

fn phrases_in(list: Str) -> List<Text> {
  list.split(',').map(phrase => phrase.replace("^", "").replace("$", "").words().list().join(" "))
}

test "no question or contradiction beside it takes away comfort that's meant for him" {
  comfort = each("It wasn't your fault", "You're a good dad", "There, there", "I'm proud of you")
  for list in [asking_source, asking_news, asking_trouble, correcting, doubting] {
    for other in phrases_in(list) {
      for line in ["{comfort}. {other}?", "{other}, {comfort}", "{other}? {comfort}!"] {
        expect of(line) == :comfort
      }
    }
  }
}

test "any comfort is still comfort when you ask what's wrong" {
  for comfort in phrases_in(comforting) {
    for line in ["{comfort}. What's wrong?", "Are you okay? {comfort}"] {
      expect of(line) == :comfort
    }
  }
}

test "blame is comfort just when it's denied" {
  blame = "{each("is", "was", "was all")} your fault"
  for start in ["None of it", "I don't think it", "Nobody says that", "Nothing that happened"] {
    expect of("{start} {blame}") == :comfort
  }

  for start in ["It", "This", "I think it", "I don't care, it"] {
    expect of("{start} {blame}") == :small_talk(:insult)
  }
}

test "a polite correction still corrects him, and a question about comfort is a question" {
  polite = each(
    "I'm sorry, that's not what I said",
    "Don't worry, that's not true",
    "That's wrong, she'll be fine",
  )
  expect of(polite) == :correction
  expect of(each("I'm sorry, who told you?", "Who told you it's not your fault?")) == :ask_source
  expect of("Are you afraid it will hatch?") == :ask_trouble
}
