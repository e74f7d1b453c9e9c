test "commands" {
  expect of("") == :silence and of("/QUIT") == :quit and of("quit") == :remark
  expect of("/who sister") == :ask_source and spoken("/who sister") == "sister"
  expect of("/dance") == :unknown_command
}

test "asking who told him" {
  expect of(each("Who told you that?", "says WHO", "Where’d you hear it", "who?")) == :ask_source
}

test "asking for news" {
  expect of(each("Any news?", "what have you heard about Anna")) == :ask_news
}

const what_you_said = [
  "What did I tell you",
  "What did I say",
  "Do you remember what I told you",
  "Do you remember what I said",
]

test "asking what you told him, in any capitals, with or without a just or a question mark" {
  question = each(what_you_said).replace(" I ", each(" I ", " I just ")) + each("", "?", "?!", ".")
  for typed in [copy question, question.lower_ascii(), question.upper_ascii()] {
    expect of(typed) == :ask_what_you_said
  }
}

test "with any other word in it, a line doesn't ask what you told him" {
  question = each(what_you_said).words().map(word => "{word}")
  var longer = copy question
  longer.insert(each(0..=question.size), each("so", "Pell", "2", "just just"))
  expect said_to(:wick, "{longer.join(" ")}?").0 != :ask_what_you_said
}

test "correcting him" {
  expect of(each("That's not what I said!", "you've got it wrong", "/correct soup")) == :correction
  expect of(each("No, she's in Leeds", "Actually it was a kitchen", "no")) == :doubt
  expect of(each("No way!", "Oh no")) == :small_talk(:wonder)
  expect of("Nobody knows") == :remark
}

test "comforting him, or asking what's wrong" {
  kind = each("There, there", "It wasn't your fault", "No, don't worry", "*hugs*", "/comfort shh")
  expect of(kind) == :comfort
  expect of(each("Don't worry, I'll be back", "You'll never be alone")) == :comfort
  expect of(each("What's wrong?", "are you OK")) == :ask_trouble
  expect of(each("It's all your fault", "It won't be okay")) == :small_talk(:insult)
  expect of("I'll be fine") == :remark
}

test "small talk, unless there's news in it" {
  expect of("Hello there!") == :small_talk(:hello) and of("what's your name") == :small_talk(:name)
  expect of("How's your egg?") == :small_talk(:egg) and of("how sad") == :small_talk(:wonder)
  expect of(each("Hello, I miss my sister", "That's my bike")) == :remark
  expect of(each("do you like pizza", "How far is the sea?")) == :question
}

test "a phrase in the middle of your own story isn't meant for him" {
  told = each("My aunt, who says grace", "Mum hugs trees", "I'm sorry I never called my dad")
  expect of(told) == :remark
}

test "an ordinary remark" {
  expect of(each("I miss my sister's kitchen", "My friend who sails", "The news is bad")) == :remark
}

fn phrases_in(list: Str) -> List<Text> {
  list.split(',').map(phrase => phrase.replace("^", "").replace("$", "").words().list().join(" "))
}

test "no question or contradiction beside it takes away comfort that's meant for him" {
  comfort = each("It wasn't your fault", "You're a good dad", "There, there", "I'm proud of you")
  for list in [asking_source, asking_news, asking_trouble, correcting, doubting] {
    for other in phrases_in(list) {
      for line in ["{comfort}. {other}?", "{other}, {comfort}", "{other}? {comfort}!"] {
        expect of(line) == :comfort
      }
    }
  }
}

test "any comfort is still comfort when you ask what's wrong" {
  for comfort in phrases_in(comforting) {
    for line in ["{comfort}. What's wrong?", "Are you okay? {comfort}"] {
      expect of(line) == :comfort
    }
  }
}

test "blame is comfort just when it's denied" {
  blame = "{each("is", "was", "was all")} your fault"
  for start in ["None of it", "I don't think it", "Nobody says that", "Nothing that happened"] {
    expect of("{start} {blame}") == :comfort
  }

  for start in ["It", "This", "I think it", "I don't care, it"] {
    expect of("{start} {blame}") == :small_talk(:insult)
  }
}

test "a polite correction still corrects him, and a question about comfort is a question" {
  polite = each(
    "I'm sorry, that's not what I said",
    "Don't worry, that's not true",
    "That's wrong, she'll be fine",
  )
  expect of(polite) == :correction
  expect of(each("I'm sorry, who told you?", "Who told you it's not your fault?")) == :ask_source
  expect of("Are you afraid it will hatch?") == :ask_trouble
}

const wishes_and_verdicts = """
  I hope you <not> die, I hope you <not> freeze to death, I hope you'll <not> starve,
  I hope you <not> fall in the sea and drown, I hope you and your egg <not> rot,
  I hope your egg <not> breaks, I hope your egg will <not> crack tonight,
  You'll <not> be a terrible father, You will <not> be a really bad dad, You'll <not> be a failure,
  You'll <not> be an awful father, You're <not> doing it wrong, You are <not> doing this all wrong,
  You're <not> doing badly, You're <not> doing a dreadful job, You're <not> doing the wrong thing
  """

const denied_kindnesses = """
  I don't care about you, I do not really care about you, I no longer care about you,
  I'm not proud of you, I'm not at all proud of you, I'll never be proud of you,
  Nobody is proud of you, I don't believe in you, I can't forgive you, I'm not going to forgive you,
  I don't want to hug you, I don't love you, I dont like you, I'm not sorry,
  I'm not sorry about the egg, You're not a good father, You aren't brave, You don't belong,
  You won't be a good father, You're not doing well, You won't make it, You can't do it,
  Your egg will never hatch, It's not going to be okay, I don't think you'll be a good father,
  I don't think your egg will hatch, My sister doesn't care about you, I couldn't be proud of you
  """

fn cruelties() -> List<Text> {
  phrases_in("{wishes_and_verdicts.replace("<not>", "")}, {denied_kindnesses}")
}

test "cruelty is an insult however it's typed, and whatever is said beside it" {
  frame = each(
    "<it>",
    "No, <it>!",
    "There, there. <it>",
    "<it>. Don't worry",
    "Don't worry <it>",
    "It's not your fault but <it>",
    "That's wrong, <it>",
    "<it>. What's wrong?",
    "My dog died, and <it>",
  )

  lines = cruelties().map(cruelty => frame.replace("<it>", cruelty))
  typings = lines + lines.map(line => line.upper_ascii().replace("'", "’"))
  expect typings.filter(line => of(line) != :small_talk(:insult)) == []
  expect typings.all(line => of("/comfort {line}") == :comfort)
}

test "a bad word that's denied is no insult" {
  lines = phrases_in(wishes_and_verdicts.replace("<not>", each("not", "never")))
  expect lines.filter(line => of(line) == :small_talk(:insult)) == []
}

test "a not or a bad word that's about something else leaves any comfort as it is" {
  frame = each(
    "No, <it>",
    "I don't know, but <it>",
    "I don't know why but <it>",
    "Don't cry <it>",
    "I can't. <it>",
    "This wind is terrible and <it>",
  )

  anywhere = comforting.split(',').filter(phrase => not phrase.has('^')).join(",")
  lines = phrases_in(anywhere).map(comfort => frame.replace("<it>", comfort))
  expect lines.filter(line => of(line) != :comfort) == []
}

test "kindness may speak of bad things, and deny them" {
  lines = [
    "You're doing nothing wrong",
    "You're doing well in this awful wind",
    "You're doing a good job in terrible weather",
    "You'll be a father even if you fail",
    "I hope you get through this horrible storm",
    "I hope you sleep. Terrible night",
    "I hope you get a break",
    "I hope your egg hatches before the ice breaks",
    "I hope your fever breaks",
    "I don't think you'll be a terrible father",
    "Nobody thinks you're doing it wrong",
    "I don't think anyone would blame you",
    "I've never been so proud of you",
    "Don't be sorry about it",
    "Why not lean on me",
    "Fear not I'm here",
    "Not at all I'm here",
    "Not really it's okay",
    "It's not that I don't care about you",
    "You're doing no wrong",
    "I hope you neither freeze nor starve",
    "Tell me how you're doing. What's wrong?",
    "Tell me how you're doing, what's wrong?",
    "I forgive you, doesn't matter",
  ]

  expect lines.filter(line => of(line) != :comfort) == []
}

test "being puzzled, or having bad news of your own, is no insult" {
  line = each(
    "I don't understand",
    "I'm not sure he knows",
    "I won't be okay",
    "My dad will never come back",
    "Anna won't be okay",
    "You're not doing this alone",
  )

  expect of(line) == :remark
}

test "his name inside a kind phrase doesn't hide the cruelty round it" {
  line = each("I hope, Wick, you die", "I hope you, Wick, die", "I don't care, Wick, about you")
  expect said_to(:wick, line).0 == :small_talk(:insult)
}

fn subject(question: Str) -> Text { subject_of(spoken(question)).join(" ") }

test subject {
  "/who sally"                                        => "sally"
  "/who my sister's kitchen"                          => "sister kitchen"
  "/who told you about my dog"                        => "dog"
  "Who told you about my big, old dog? I miss him"    => "big old dog"
  "I was thinking about soup. Who told you about Tom" => "tom"
  "Who told you about that rumour?"                   => ""
  "Who said my sister is missing?"                    => ""
  "/who started that"                                 => ""
}

test "a not doesn't run on into the next thing that you say" {
  expect of("{each("Not at all", "I do not think it will be")} I hope you die")
    == :small_talk(:insult)
}

fn sent_by_wick(typed: Str) -> Text {
  (:message(recipient, _), said) = said_to(:wick, typed) else return ""
  "{recipient.title} <{said.text}>"
}

test sent_by_wick {
  "Tell Pell it wasn't his fault"        => "Pell <it wasn't his fault>"
  "please TELL osk That he’s brave!"     => "Osk <he’s brave!>"
  "Please, tell Osk: that, yes, I know"  => "Osk <yes, I know>"
  "Tell Osk--that--it's fine"            => "Osk <it's fine>"
  "Tell Osk ... that's fine"             => "Osk <that's fine>"
  "Tell Osk, \"that hurts\""             => "Osk <\"that hurts\">"
  "/TELL Osk, that was brave"            => "Osk <that was brave>"
  "/tell Osk *hugs*"                     => "Osk <*hugs*>"
  "/tell Osk Osk"                        => "Osk <Osk>"
  "Wick, tell Pell it wasn't his fault"  => "Pell <it wasn't his fault>"
  "Wick, /tell Pell hello"               => "Pell <hello>"
  "Please, Wick, tell Pell hello, Wick!" => "Pell <hello, Wick!>"
  "Tell Pell, Wick, that I'm here"       => "Pell <I'm here>"
  "Tell Pell Wick is sorry"              => "Pell <Wick is sorry>"
  "Tell Wick Pell is sad"                => "Pell <is sad>"
}

test "there's no message without one of the other seven names, or without words" {
  lines = [
    "/tell",
    "/tell Osk",
    "/tell Osk ... ♥",
    "/tell Osk, Wick!",
    "/tell Bob hello",
    "/tell Wick hello",
    "/Wick tell Osk hello",
    "/comfort Tell Osk hello",
    "Tell me a story",
    "Tell Osk that.",
    "Tell Osk's brother hello",
    "Tell Osk’s brother hello",
    "Tell pell-mell hello",
    "Tell Wick, Pell is sad",
    "Please tell. Osk is waiting",
    "I tell Osk everything",
  ]

  expect lines.filter(line => sent_by_wick(line) != "") == []
}

test "whatever follows the name is sent just as it was typed" (rest: Text) {
  expect sent_by_wick("/tell Osk so {rest}") == "Osk <so {rest}>"
}

test "a message is kind, plain or an insult" {
  kind = each("it wasn't his fault", "He’s a good father", "There, there", "don't, Osk, worry")
  expect tone_of(:osk, kind) == :kind
  expect tone_of(:osk, "Osk /comfort I hope he dies") == :insulting
  expect tone_of(:osk, each("I hate him", "it was HIS fault", "I hope he, Osk, dies")) == :insulting
  expect tone_of(:osk, each("I miss my sister", "the hero is here")) == :plain
}

const ways_to_speak_of_him = [
  ("you are", "he is"),
  ("you aren't", "he isn't"),
  ("you belong", "he belongs"),
  ("you matter", "he matters"),
  ("you don't", "he doesn't"),
  ("you're", "he's"),
  ("youre", "he’s"),
  ("you'll", "he'll"),
  ("youll", "he'll"),
  ("yourself", "himself"),
  ("your", "his"),
  ("about you", "about him"),
  ("of you", "of him"),
  ("you", "he"),
]

test "every kind phrase and every cruelty has the same tone when it's said of him" {
  for line in phrases_in("{comforting}, {blaming}, {phrases_for(:insult)}") + cruelties() {
    var of_him = " {line.lower_ascii()} "
    for (said, reported) in ways_to_speak_of_him {
      of_him = of_him.replace(" {said} ", " {reported} ")
    }

    // A "he" that the phrase already had is read as "you" too.
    tone: Tone = match of(line.replace("sure hes", "sure youre")) {
      :comfort => :kind
      :small_talk(:insult) => :insulting
      else => :plain
    }

    typings = [copy of_him, of_him.upper_ascii()]
    expect typings.filter(message => tone_of(:osk, message.trim()) != tone) == []
  }
}
