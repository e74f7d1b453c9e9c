fn forms(text: Str) -> Text { parse(text).words.map(word => word.meaning.form).join("|") }
fn last_word(text: Str) -> Word { parse(text).words.last() else panic("the text has a word") }

test "the small words fall away" {
  expect forms("I miss my sister's kitchen") == "missing|sister|kitchen"
  expect forms("I MISS MY SISTER’S KITCHEN!") == "missing|sister|kitchen"
  expect forms("well, it's really just like that, isn't it?") == ""
  expect forms("soup, soup and more soup") == "soup"
  expect forms("... -- ' 🐧") == ""
}

test "an unknown word is guessed from its ending and its company" {
  expect forms("I knit on Sundays") == "knitting|Sunday"
  expect forms("we juggled and I repaired the fence") == "juggling|repaired|fence"
  expect forms("I'm grumpy about my mortgage") == "grumpy|mortgage"
  expect last_word("I'm grumpy").meaning.kind == :state
  expect last_word("about my mortgage").meaning.kind == :thing
  expect last_word("I grew up in Zürich").meaning == Entry { kind: :place, form: "Zürich" }
  expect last_word("Anna is here").meaning.kind == :person
}

test "common verbs aren't taken for things, nor days for people" {
  expect forms("My students never listen") == "student|listening"
  expect forms("Hang on, wow, brr") == "hanging"
  expect forms("he lies") == "lying" and last_word("my paint").is_noun()
  day = last_word("I hate mondays")
  expect day.spelling == "Mondays" and day.meaning.kind == :time and day.pronoun() == :they
}

test "a noun keeps its owner and its number" {
  expect last_word("my old dog").article == :owned
  expect last_word("the doctor").article == :the
  expect last_word("my sisters").pronoun() == :they
  expect last_word("my boss").is_plural == false
}

test "a denied feeling isn't felt" {
  expect parse("I am happy").has_mood(:glad)
  expect not parse("I'm not happy").has_mood(:glad)
  expect not parse("I don't miss it").has_mood(:heavy)
}

test "every word that's picked out was in the text" (text: Text) {
  whole = unicode.fold_full(text.replace("’", "'"))
  for word in parse(text).words {
    expect not word.spelling.is_empty() and whole.contains(unicode.fold_full(word.spelling))
  }
}

fn to_wick(line: Str) -> Text { without_name(line, :wick) }

test to_wick {
  "Wick - hello"                           => "hello"
  "*Wick?!* wick"                          => ""
  "Wick, *hugs*"                           => "*hugs*"
  "*hugs* @Wick"                           => "*hugs*"
  "Wick--is it far--WICK?"                 => "is it far?"
  "Wick/Osk"                               => "Osk"
  "Wick'll be fine"                        => "be fine"
  "Pizza? Wick."                           => "Pizza?"
  "Pizza, Wick ?"                          => "Pizza ?"
  "I miss Anna, Wick. Dogs are nice"       => "I miss Anna. Dogs are nice"
  "I don't know, Wick, Wick, my dog died"  => "I don't know, my dog died"
  "No it's not, Wick, my sister is here"   => "No it's not, my sister is here"
  "I'm not, Wick, happy"                   => "I'm not happy"
  "I'm not, Wick, a happy man"             => "I'm not, a happy man"
  "I miss my, Wick, kitchen"               => "I miss my kitchen"
  "wicked candle-wick wicks, Gatwick, Osk" => "wicked candle-wick wicks, Gatwick, Osk"
}

test "his name is never among the words left, whatever is round it" (pieces: List<Text>) {
  line = pieces.join(each(" Wick ", ",wick's.", "--WICK--"))
  expect parse(to_wick(line)).words.all(word => word.spelling.lower_ascii() != "wick")
}

test "a father's name is a word of its own" {
  expect forms("PELL--he counts, like mungo’s egg") == "Pell|counting|Mungo|egg"
  expect forms("the quills, the kiosk") == "quills|kiosk"
}

test "something is yours if it's named after my or our" {
  yours = each(
    "Dogs die. My dog did",
    "my dear old mother",
    "my black and white cat",
    "our Pell",
    "my friend",
  )
  expect parse(yours).names_something_of_yours()
  not_yours =
    each("my dear", "my poor little one", "Oh my, babies", "my goodness babies cry", "mine")
  expect not parse(not_yours).names_something_of_yours()
}

test "a wording that names something of yours has a word to pass on" (text: Text) {
  said = parse("my {text}")
  expect not said.names_something_of_yours() or not said.words.is_empty()
}

// Every claim about a rumour's words rests on this.
test "each word that's picked out was typed, and is a single word" (pieces: List<Text>) {
  text = pieces.join(" ")
  for word in parse(text).words {
    expect word.spelling.words().count() == 1 and not word.is_borrowed
    expect caseless(text.replace("’", "'")).contains(caseless(word.spelling))
  }
}

fn caseless(text: Str) -> Text { unicode.upper(unicode.lower(text)) }

table Gap   | typed: Str {
  space     | " "
  comma     | ","
  slash     | "/"
  hyphens   | "--"
  more      | "---"
  dash      | "—"
  ellipsis  | "…"
  heart     | "❤\u{fe0f}"
  family    | "👨\u{200d}👩\u{200d}👧"
  wave      | "👋🏽"
  keycap    | "#\u{fe0f}\u{20e3}"
  flag      | "🏴\u{e0067}\u{e0062}\u{e0077}\u{e006c}\u{e0073}\u{e007f}"
  invisible | "\u{200b} \u{200b}"
}

table Noun   | typed: Str {
  short      | "dog"
  hyphenated | "mother-in-law"
  elided     | "o'clock"
  accented   | "cafe\u{301}"
  joined     | "می\u{200c}خواهم"
}

test "the words are found exactly, whatever parts them" (parts: List<(Noun, Gap, List<Gap>)>) {
  var text = "", nouns = List<Text>()
  for (noun, gap, more) in parts {
    text.add("{noun.typed}{gap.typed}{more.map(each => each.typed).join("")}")
    nouns.push_unique(noun.typed)
  }

  expect parse(text).words.map(word => word.spelling) == nouns
}

test "his name between commas changes nothing, wherever it interrupts a phrase" {
  (start, middle, end) = each(
    ("I'm not", "very", "happy"),
    ("I'm not", "at all", "happy"),
    ("She isn't", "really quite so", "sad"),
    ("I don't", "ever feel", "safe"),
    ("We never", "even", "danced"),
    ("I haven't", "been feeling too", "brave"),
    ("I miss my", "very own", "kitchen"),
  )

  between = middle.words().list()
  at = each(0..=between.size)
  named = ([start] + between[..at]).join(" ") + ", Wick, " + (between[at..] + [end]).join(" ")
  expect to_wick(named) == "{start} {middle} {end}"
}

test "his name between two clauses leaves their comma" {
  first = each("I don't know at all", "It's not there, really", "I love it")
  second = each("very few dogs do", "so Anna left", "babies cry")
  expect to_wick("{first}, Wick, {second}") == "{first}, {second}"
}

// Each verb's plain form, the one after "she", its past, its participle and its "-ing".
const conjugations = """
  arise arises arose arisen arising, beat beats beat beaten beating,
  become becomes became become becoming, begin begins began begun beginning,
  bend bends bent bent bending, bet bets bet bet betting, bind binds bound bound binding,
  bite bites bit bitten biting, bleed bleeds bled bled bleeding, blow blows blew blown blowing,
  break breaks broke broken breaking, breed breeds bred bred breeding,
  bring brings brought brought bringing, build builds built built building,
  burn burns burnt burnt burning, burst bursts burst burst bursting, buy buys bought bought buying,
  cast casts cast cast casting, catch catches caught caught catching,
  choose chooses chose chosen choosing, cling clings clung clung clinging,
  come comes came come coming, cost costs cost cost costing, creep creeps crept crept creeping,
  cut cuts cut cut cutting, deal deals dealt dealt dealing, dig digs dug dug digging,
  draw draws drew drawn drawing, dream dreams dreamt dreamt dreaming,
  drink drinks drank drunk drinking, drive drives drove driven driving, eat eats ate eaten eating,
  fall falls fell fallen falling, feed feeds fed fed feeding, feel feels felt felt feeling,
  fight fights fought fought fighting, find finds found found finding, flee flees fled fled fleeing,
  fling flings flung flung flinging, fly flies flew flown flying,
  forbid forbids forbade forbidden forbidding, forget forgets forgot forgotten forgetting,
  forgive forgives forgave forgiven forgiving, freeze freezes froze frozen freezing,
  get gets got gotten getting, give gives gave given giving, go goes went gone going,
  grind grinds ground ground grinding, grow grows grew grown growing, hang hangs hung hung hanging,
  hear hears heard heard hearing, hide hides hid hidden hiding, hit hits hit hit hitting,
  hold holds held held holding, hurt hurts hurt hurt hurting, keep keeps kept kept keeping,
  kneel kneels knelt knelt kneeling, know knows knew known knowing, lay lays laid laid laying,
  lead leads led led leading, lean leans leant leant leaning, leap leaps leapt leapt leaping,
  learn learns learnt learnt learning, leave leaves left left leaving, lend lends lent lent lending,
  let lets let let letting, lie lies lied lain lying, lose loses lost lost losing,
  make makes made made making, mean means meant meant meaning, meet meets met met meeting,
  mistake mistakes mistook mistaken mistaking, overhear overhears overheard overheard overhearing,
  pay pays paid paid paying, put puts put put putting, quit quits quit quit quitting,
  read reads read read reading, ride rides rode ridden riding, rise rises rose risen rising,
  run runs ran run running, say says said said saying, see sees saw seen seeing,
  seek seeks sought sought seeking, sell sells sold sold selling, send sends sent sent sending,
  set sets set set setting, sew sews sewed sewn sewing, shake shakes shook shaken shaking,
  shed sheds shed shed shedding, shine shines shone shone shining, shoot shoots shot shot shooting,
  show shows showed shown showing, shrink shrinks shrank shrunk shrinking,
  shut shuts shut shut shutting, sing sings sang sung singing, sink sinks sank sunk sinking,
  sit sits sat sat sitting, sleep sleeps slept slept sleeping, slide slides slid slid sliding,
  smell smells smelt smelt smelling, speak speaks spoke spoken speaking,
  speed speeds sped sped speeding, spell spells spelt spelt spelling,
  spend spends spent spent spending, spill spills spilt spilt spilling,
  spin spins spun spun spinning, spit spits spat spat spitting, split splits split split splitting,
  spoil spoils spoilt spoilt spoiling, spread spreads spread spread spreading,
  stand stands stood stood standing, steal steals stole stolen stealing,
  stick sticks stuck stuck sticking, sting stings stung stung stinging,
  stink stinks stank stunk stinking, strike strikes struck struck striking,
  swear swears swore sworn swearing, sweep sweeps swept swept sweeping,
  swim swims swam swum swimming, swing swings swung swung swinging, take takes took taken taking,
  teach teaches taught taught teaching, tell tells told told telling,
  think thinks thought thought thinking, throw throws threw thrown throwing,
  tread treads trod trodden treading, understand understands understood understood understanding,
  wake wakes woke woken waking, wear wears wore worn wearing, weave weaves wove woven weaving,
  weep weeps wept wept weeping, win wins won won winning, write writes wrote written writing
  """

// The plain forms of these are nouns to a penguin, or in the case of "tears", crying.
const partial_conjugations = """
  bore borne bearing, lit lighting, rang rung ringing, sprang sprung springing,
  tear tore torn tearing, wound winding
  """

test "every form of an irregular verb is a real form of it in a rumour, whoever did it" {
  var wrong = List<Text>()
  for verb in "{conjugations},{partial_conjugations}".split(',') {
    real_forms = verb.words().list()
    for typed in real_forms[..real_forms.size - 1] {
      for doer in ["I", "She", "You", "We have", "My aunt", "The cook", "The cold", "Then Anna"] {
        found = parse("{doer} {typed} a letter").words.filter(word => word.spelling == typed)
        expect found.size == if lexicon.is_small(typed) { 0 } else { 1 }
        for word in found {
          is_by_design = word.meaning.form is "asleep" | "awake" | "quarrelling"
          if word.is_noun() or not (real_forms.has(word.meaning.form) or is_by_design) {
            wrong.push("{doer} {typed}: {word.meaning.form}")
          }
        }
      }
    }
  }

  expect wrong == []
}

test "after a, the or my, a word that could be a verb is a noun" {
  noun = each("spoke", "rose", "shot", "cut", "swing", "shed")
  for lead in ["I saw a", "the", "my", "my old", "my sister's"] {
    word = last_word("{lead} {noun}")
    expect word.is_noun() and word.meaning.form == noun
  }

  expect last_word(each("my garden shed", "on solid ground")).is_noun()
}

test "a verb has the same form after she as after I" {
  verb = each("knit", "stop", "hug", "drop", "agree", "sneeze", "juggle", "hum", "visit")
  expect forms("she {verb}s") == forms("I {verb}")
}

const predicates = """
  is ill, was here, had a baby, has gone, isn't well, didn't come, can swim, won't eat, will come,
  keeps bees, went home, said so, takes sugar, loves soup, enjoys soup, misses me, died, lost a hat,
  sings, found a key, helps me, carries wood, watches birds, sent a letter, digs, quit, sneezed
  """

test "a capitalised word that opens a line is a name before any kind of verb, however it ends" {
  name = each("Tom", "Anna", "Sally", "Emily", "Holly", "James", "Irving", "Drew", "Rose", "Zoë")
  for rest in predicates.split(',').map(predicate => " {predicate.trim()}") + ["'s ill", "'ll go"] {
    first = parse(name + rest).words.first()
    expect first?.spelling == name and first?.article == :bare and first?.meaning.kind == :person
  }
}

test "with no verb after it, or one that no name could have, it isn't a name" {
  line = each("Pickles for tea", "Chronic pain", "Tastes like soup", "Taxes are high", "Kept going")
  more = each("Started cooking", "Knitting is fun", "Super sorry", "Paid the rent", "Sent help")
  expect parse("{line}. {more}").words.all(word => word.meaning.kind is not :person)
}

test "a noun that ends in ly is read as any other is" {
  noun = each("butterfly", "dragonfly", "belly", "jelly", "lily", "bully", "rally", "assembly")
  for frame in ["I saw a <it>", "my <it> hurts", "<it>", "I like <it> a lot", "the old <it>"] {
    found = parse(frame.replace("<it>", noun)).words.map(word => (word.spelling, word.article))
    with_moth = parse(frame.replace("<it>", "moth")).words
    expect found == with_moth.map(word => (word.spelling.replace("moth", noun), word.article))
  }
}

test "an everyday adverb is dropped, even before a verb" {
  adverb = each("Sadly", "Finally", "Really", "Luckily", "Honestly", "Probably", "Nearly", "Slowly")
  for rest in ["my dog died", "met a sailor", "miss my sister", "got home", "was ill"] {
    expect forms("{adverb} {rest}") == forms(rest)
  }
}

test "a subject is found in another of its forms, and not in a word that's only like it" {
  rumour = parse("Anna's moth is feeding and juggling with the babies, the jam and the ring")
  expect rumour.count_of([each("anna", "moths", "fed", "feed", "juggled", "baby")]) == 1
  expect rumour.count_of(["ann", "mother", "red", "james", "jug", "the"]) == 0
}
