import ./screen

// Says a line, and returns what follows.
fn Game.reply(edit self, typed: Str) -> List<Line> {
  _ = @take_lines()
  @respond(typed)
  @take_lines()
}

fn Game.skip_to(edit self, turn: Int) {
  while @storm.turn < turn { @respond("/shuffle") }
}

fn speeches(lines: [Line]) -> List<Text> {
  lines.filter_map(line => if line is :speech(_, text) { text } else { none })
}

test "everyone shuffles after three remarks, and a command isn't a remark" {
  var game = Game(1)
  for typed in ["hello", "/help", "", "/nonsense"] { game.respond(typed) }
  expect game.storm.turn == 0
  game.respond("my dog")
  expect game.storm.turn == 1
}

test "the storm clears after you've stood beside everyone twice" {
  var game = Game(1), remarks = 0
  while game.stage is :storm {
    game.respond("my dog")
    remarks += 1
  }

  expect remarks == 8 * 2 * 3 and game.met.size == 8
}

test "he runs on in the middle, and only gasps in the wind" {
  var game = Game(each(0..8))
  expect speeches(game.reply("I miss my sister's kitchen")).join(" ").words().count() > 20
  game.skip_to(4)
  expect speeches(game.reply("I miss my sister")) == ["Miss. Sister."]
}

fn text_of(lines: [Line]) -> Text {
  lines
    .map(line => match line {
      :heading(text) | :narration(text) | :aside(text) | :speech(_, text) => text
      :pause => ""
    })
    .join("\n")
}

// Says one thing at the start, and shuffles on until a penguin who has thawed tells it back.
fn game_with_rumour(seed: Int) -> Game {
  var game = Game(seed)
  game.respond("I miss my sister's kitchen")
  loop {
    lines = game.reply("/shuffle")
    if game.warmth() is not :wind and text_of(lines).contains("omebody's sister") { return game }
  }
}

test "your words come back changed, much later, from a stranger" {
  game = game_with_rumour(each(0..40))
  expect 5 < game.storm.turn < 9 and game.meeting.neighbour != 5
}

test "asked who told him, he names each teller back to you" {
  var game = game_with_rumour(each(0..20))
  trail = game.storm.ledger.trail(game.heard[game.heard.size - 1].heard_in)
  answer = text_of(game.reply("Who told you that?"))
  expect answer.starts_with("{game.name(trail[1].teller)} told me")
  for step in trail[2..] {
    expect answer.contains("had it from {game.name(step.teller)}")
  }

  expect answer.ends_with("What you said to {game.name(5)} was: \"I miss my sister's kitchen\"")
}

test "he names no source for what he hasn't told you" {
  var game = Game(1)
  expect text_of(game.reply("who told you?")).contains("nobody told me")
}

fn Game.his_version(self, story: Size) -> Text? {
  @storm.mind(@meeting.neighbour).memory_of(story)?.wording.text
}

test "a correction replaces his version, and spreads to others who had the story" {
  var game = game_with_rumour(each(0..10))
  story = game.heard[game.heard.size - 1].story
  correction = each("No, my sister is in Leeds", "That's not what I said, she just bakes")
  game.respond(correction)
  expect game.his_version(story) == correction

  game.skip_to(huddle.turns - 1)
  versions = storm.penguins.filter_map(father => game.storm.mind(father).memory_of(story))
  expect versions.count(memory => memory.is_correction()) >= 4
}

test "denying a word of the rumour corrects it" {
  var game = game_with_rumour(10)
  game.respond("My sister was never missing")
  expect game.his_version(game.heard[game.heard.size - 1].story) == "My sister was never missing"
}

test "after a bare no he waits for your version, even on the last remark" {
  var game = game_with_rumour(1)
  story = game.heard[game.heard.size - 1].story
  turn = game.storm.turn
  neighbour = game.meeting.neighbour
  for typed in ["/who", "/who", "No!"] { game.respond(typed) }
  expect game.storm.turn == turn

  version = each("She lives in Leeds", "")
  game.respond(version)
  kept = game.storm.mind(neighbour).memory_of(story)?.wording.text
  expect game.storm.turn == turn + 1 and (kept else "") == version
}

test "comfort isn't taken for the version that he asked for" {
  var game = game_with_rumour(1)
  for typed in ["No", "Don't worry"] { game.respond(typed) }
  mind = game.storm.mind(game.meeting.neighbour)
  expect mind.kindness == "Don't worry" and not mind.memories.any(memory => memory.is_correction())
}

test "with no rumour to correct, a no is just a remark" {
  var game = Game(1)
  game.respond("No, I have a brother")
  expect game.storm.mind(5).memories.map(memory => memory.is_correction()) == [false]
}

// Shuffles until you're beside this father, and returns what happens as you arrive.
fn Game.shuffle_to(edit self, father: Father) -> Text {
  loop {
    lines = @reply("/shuffle")
    if @meeting.neighbour == father { return text_of(lines) }
  }
}

test "whoever you comfort, and wherever, he remembers it and nobody else does" {
  var game = Game(each(0..3))
  father = each(storm.penguins)
  if game.meeting.neighbour != father { _ = game.shuffle_to(father) }
  game.respond("Don't worry, old <thing>")

  greeting = game.shuffle_to(father)
  in_wind = game.warmth() is :wind
  expect greeting.contains(
    if in_wind { "You. Were. Kind." } else { "\"Don't worry, old <thing>.\"" }
  )
  expect storm.penguins.filter(other => game.storm.mind(other).kindness is not none) == [father]
}

test "a penguin you haven't comforted only knows your face" {
  var game = Game(1)
  game.respond("My bicycle is green")
  expect game.shuffle_to(5).contains(game.voice().hello_again)
}

test "kindness brings out his confession, and then relieves it" {
  var game = Game(each(0..8))
  worry = game.worry()
  expect speeches(game.reply("What's wrong?")) == [worry.stages[0]]
  game.respond("/comfort")
  _ = game.shuffle_to(5)
  expect speeches(game.reply("What's wrong?")) == [worry.stages[2]]
  expect speeches(game.reply("I'm here.")) == [worry.relief]
}

test "when the storm clears, each murmurs one thing that he remembers, even if you leave early" {
  var game = Game(each(0..10))
  for typed in ["I miss my sister's kitchen", "There, there"] { game.respond(typed) }
  lines = game.reply("/quit")
  expect game.is_over() and game.storm.is_last_turn()
  expect speeches(lines).size == 8 and speeches(lines).has("There, there.")
  for father in storm.penguins {
    mind = game.storm.mind(father)
    remembered = mind.memories.map(memory => memory.wording.text) + [mind.kindness else ""]
    expect remembered.any(text => lines.has(:speech(mind.penguin.title, phrase.with_stop(text))))
    expect mind.memories.all(memory => not memory.is_worn)
  }
}

test "you have the last word, and then see how your first ones travelled" {
  var game = Game(each(0..10))
  game.respond("I miss my sister's kitchen")
  while game.stage is :storm { game.respond("/shuffle") }
  ending = text_of(game.reply("Hello, little one"))
  expect game.is_over() and ending.starts_with("\"Hello, little one.\"")
  expect ending.contains("You told {game.name(5)}: \"I miss my sister's kitchen\"")
}

test "small talk is answered, and isn't passed on" {
  var game = Game(each(0..8))
  expect speeches(game.reply("How is your egg?"))[0] == game.voice().egg
  other = game.storm.mind(0).penguin
  expect speeches(game.reply("what do you think of {other.name}")) == [voices.of(other).reputation]
  expect game.storm.mind(5).memories.is_empty()
}

test "looking round names only those you've met, and takes no time" {
  var game = Game(1)
  seen = text_of(game.reply("/look"))
  expect seen.contains("you beside {game.name(5)}") and seen.count("a stranger") == 7
  expect game.meeting.remarks == 0
}

test "alone at the front, you keep the three words you've used most" {
  var game = Game(1)
  for typed in ["Soup, rain and bread", "I miss my dog", "I miss soup"] { game.respond(typed) }
  game.skip_to(4)
  expect text_of(game.reply("/shuffle")).contains("all you can find: Soup. Miss. Dog.\n")
}

table Move  | typed: Str {
  sister    | "I miss my sister's kitchen"
  dog       | "My old dog isn't afraid of Anna or the sea"
  quiet     | ""
  no        | "No"
  correct   | "That's wrong, my sister is in Leeds"
  who       | "Who told you?"
  who_about | "/who sister"
  news      | "Any news?"
  comfort   | "There, there"
  trouble   | "What's wrong?"
  question  | "Do you have a brother?"
  name      | "What's your name?"
  wonder    | "wow"
  look      | "/look"
  shuffle   | "/shuffle"
  hello     | "Nice to meet you"
  pizza     | "Pizza?"
  shout     | "I LIVE IN LEEDS"
  clauses   | "I don't know, my sister knits. Anna is not happy"
  sympathy  | "I'm sorry, my dog died too"
  lean      | "/comfort"
  soothe    | "/comfort shh now"
  dispute   | "/correct"
  recall    | "Do you remember what I said?"
}

type Step = move(Move) | anything(Text)

// Plays the steps over and over, to the end of the storm.
test "whatever you type, the rules hold in what you're shown" (seed: Int, steps: List<Step>) {
  set_time_limit(120s)
  var game = Game(seed), at = 0, is_windy = false, shown = ""
  script = steps + [Step.move(:sister)]
  while not game.is_over() {
    typed = match script[at % script.size] {
      :move(move) => move.typed
      :anything(text) => screen.clean(text.bytes)
    }

    at += 1
    game.respond(typed)
    for line in game.take_lines() {
      if line is :heading(title) { is_windy = title.contains("windward") }
      if line is :speech(_, text) {
        expect not is_windy or text.words().count() <= 3
        shown.add(text)
      }
    }
  }

  for rumour in game.heard {
    expect shown.contains(rumour.wording.text)
    trail = game.storm.ledger.trail(rumour.heard_in)
    said = trail[trail.size - 1].wording
    expect trail[0].hearer == you and trail[0].wording == rumour.wording and trail.size >= 2
    for word in rumour.wording.words {
      expect word.is_borrowed or said.words.any(each => each.meaning == word.meaning)
    }
  }
}

// All that follows these lines in the storm where you begin beside Wick, when the input ends there.
fn storm_after(lines: [Text]) -> Text {
  var game = Game(69)
  _ = game.take_lines()
  for typed in lines { game.respond(typed) }
  game.finish()
  screen.render(game.take_lines(), none)
}

fn shuffles(count: Size) -> List<Text> { List.filled(count, "/shuffle") }

test "greeting him by name is only a greeting" {
  shown = storm_after([each("Hi Wick!", "Nice to meet you, Wick", "wick, hello", "Wick?")])
  expect shown.starts_with("    Wick: Hello, neighbour. Mind your feet.\n")
  expect shown == storm_after(["Hi!"]) and not shown.contains("How your words got there")
}

test "he doesn't keep his own name, but you're quoted with it" {
  shown = storm_after(["Wick, I miss my sister's kitchen"] + shuffles(7) + ["/who"])
  expect shown.contains("What he said was, \"Miss. Sister.\"")
  expect shown.contains("What you said to Wick was: \"Wick, I miss my sister's kitchen\"")
}

test "a no with his name is a bare no" {
  shown = storm_after(["I miss my sister's kitchen"] + shuffles(7) + ["No, Osk."])
  expect shown.contains("Osk: No? How does it really go, then?")
}

test "his name after a command is no words, but in a comfort it's quoted" {
  expect storm_after(["/comfort Wick"] + shuffles(8)).contains("You said, \"There, there.\"")
  shown = storm_after(["Don't worry, Wick"] + shuffles(8))
  expect shown.contains("You said, \"Don't worry, Wick.\"")
}

type Spelling = title | lower | upper | with_s | with_curly_s
type Position = first | asked_first | after_word(u8) | after_comma | last | said_last

// A move, and how to call the father beside you by his name in it.
data Call { move: Move, spelling: Spelling, position: Position }

fn spelled(penguin: Penguin, spelling: Spelling) -> Text {
  match spelling {
    :title => penguin.title
    :lower => penguin.name
    :upper => penguin.title.upper_ascii()
    :with_s => "{penguin.title}'s"
    :with_curly_s => "{penguin.title.upper_ascii()}’S"
  }
}

fn with_name(line: Str, name: Str, position: Position) -> Text {
  match position {
    :first => "{name}, {line}"
    :asked_first => "{name}? {line}"
    :after_word(count) => {
      var pieces = line.split(' ').map(piece => "{piece}")
      pieces.insert(1 + Int(count) % pieces.size, name)
      pieces.join(" ")
    }
    :after_comma => line.replace(", ", ", {name}, ")
    :last => if line.strip_suffix("?") is some(stem) { "{stem}, {name}?" } else { "{line}, {name}" }
    :said_last if line.starts_with("/") and not line.has(' ') => "{line} {name}!"
    :said_last => "{line} ({name})"
  }
}

// The words that are shown, apart from the fathers' names, which may be in a quotation.
fn nameless(lines: [Line]) -> List<Text> {
  words.split(text_of(lines)).filter(word => {
    Penguin.from_name(word.lower_ascii().trim_suffix("'s")) is none
  })
}

// Plays two storms side by side, and only uses the fathers' names in one.
test "calling him by name changes nothing but how you're quoted" (seed: Int, calls: List<Call>) {
  set_time_limit(120s)
  var plain = Game(seed), named = Game(seed), typed_lines: List<Text> = ["There, there."], at = 0
  script = calls + [Call { move: :sister, spelling: :title, position: :first }]
  while plain.stage is :storm {
    call = script[at % script.size]
    at += 1
    name = spelled(named.penguin(), call.spelling)
    line = if call.move is :quiet { "Hello" } else { call.move.typed }
    typed = if call.move is :quiet { name } else { with_name(line, name, call.position) }
    expect nameless(named.reply(typed)) == nameless(plain.reply(line))
    typed_lines.push(
      if typed.cut('/').1 is some(command) { command.cut(' ').1 else "" } else { typed }
    )
  }

  expect named.storm.ledger.tellings.map(telling => telling.wording.words)
    == plain.storm.ledger.tellings.map(telling => telling.wording.words)
  for telling in named.storm.ledger.tellings {
    if telling.teller == you and telling.source is none {
      expect typed_lines.has(telling.wording.text)
    }
  }

  for father in storm.penguins {
    if named.storm.mind(father).kindness is some(kind_words) { expect typed_lines.has(kind_words) }
  }
}

test "his name alone is a hello, even when he's waiting for your version" {
  lines = ["I miss my sister's kitchen"] + shuffles(7) + ["No"]
  expect storm_after(lines + ["Osk!"]) == storm_after(lines + ["Hello"])
}

test "an exclamation that ends with his name is the same kindness as it is without" {
  second = shuffles(1) + ["/comfort shh now!"]
  shown = storm_after(["/comfort shh now Wick!"] + second)
  expect shown.replace("now Wick!", "now!") == storm_after(["/comfort shh now!"] + second)
}

test "a name isn't a command, and your egg hears every name" {
  expect storm_after(["/Wick"]).contains("That isn't a command")
  var game = Game(69)
  while game.stage is :storm { game.respond("/shuffle") }
  name = game.penguin().title
  expect text_of(game.reply("/comfort {name}")).starts_with("\"{name}.\"")
}

test "another father is passed on by his name" {
  remark = each("Pell counts too much", "I talked to pell")
  shown = storm_after([remark])
  expect shown.contains("You told Wick: \"{remark}\"")
  own_sentences = shown.replace(remark, "")
  expect not own_sentences.contains("pell") and not own_sentences.contains("Pelling")
  expect not own_sentences.lower_ascii().contains("the pell")
}

// Remarks with a gap for somebody, in each kind of company that a word's meaning is guessed from.
table Mention   | frame: Str {
  alone         | "<who>"
  subject       | "<who> counts too much"
  after_to      | "I talked to <who>"
  after_pronoun | "we <who> and the fish"
  after_article | "I saw the <who> dancing"
  after_my      | "my old <who> snores"
  after_so      | "that was so <who>"
  after_at      | "I laughed at <who> in Leeds"
  with_another  | "my sister loves <who>"
  before_dash   | "<who>-- what a singer"
}

// An uncle is a "he" whom nobody holds dear, so a father's name should go round just as he does.
test "another father is spoken of as a man is, but by name" (
  seed: Int,
  father: Penguin,
  mention: Mention,
  spelling: Spelling,
) {
  set_time_limit(120s)
  var named = Game(seed), model = Game(seed)
  if named.penguin() == father {
    named.respond("/shuffle")
    model.respond("/shuffle")
  }

  typed = phrase.fill(mention.frame, [("who", spelled(father, spelling))])
  has_s = spelling is :with_s | :with_curly_s
  of_uncle = phrase.fill(mention.frame, [("who", if has_s { "uncle's" } else { "uncle" })])
  shown = text_of(named.reply(typed) + named.reply("/quit")).replace("\"{typed}\"", "what you said")
  var expected =
    text_of(model.reply(of_uncle) + model.reply("/quit")).replace("\"{of_uncle}\"", "what you said")
  for owner in ["somebody's ", "your ", "the ", ""] {
    uncle = "{owner}uncle"
    expected = expected.replace(uncle, father.title).replace(words.capitalised(uncle), father.title)
  }

  expect shown == expected
}

test "comfort stays with the father you gave it to" {
  comfort = each("You'll be a good dad", "Don't worry, friend.", "It's okay, babies are tough")
  shown = storm_after([comfort] + shuffles(8))
  expect shown.contains("Wick: It's you! You said, \"{phrase.with_stop(comfort)}\"")
  expect not shown.contains("How your words got there")
}

test "comfort with news of your own in it comforts him, and is passed on" {
  comfort = "I'm sorry, my dog died too"
  expect storm_after([comfort] + shuffles(8)).contains("Wick: It's you! You said, \"{comfort}.\"")
  expect storm_after([comfort])
    .contains("How your words got there ~\n\n  You told Wick: \"{comfort}\"")
}

table Opening | typed: Str {
  dont_worry  | "Don't worry,"
  sorry       | "I'm sorry."
  oh_my       | "Oh my, there there,"
  dear        | "It's okay my dear you know"
  command     | "/comfort"
}

table Owner | typed: Str | is_you: Bool {
  nobody    | ""         | false
  a         | "a"        | false
  your      | "your"     | false
  his       | "his"      | false
  my        | "my"       | true
  our       | "OUR"      | true
}

table Quality | typed: Str {
  plain       | ""
  old         | "old"
  good        | "good"
  two         | "two"
  very_own    | "very own"
}

table Thing | typed: Str {
  dad       | "dad"
  friend    | "friend"
  babies    | "babies"
  dog       | "dog"
  home      | "home"
  dream     | "dream"
  mortgage  | "mortgage"
  sunday    | "Sunday"
}

data Named { owner: Owner, quality: Quality, thing: Thing }

test "comfort starts a rumour just when it names something of yours" (
  seed: Int,
  opening: Opening,
  things: List<Named>,
  is_in_wind: Bool,
) {
  var game = Game(seed)
  if is_in_wind { game.skip_to(4) }
  listed = things.map(named => "{named.owner.typed} {named.quality.typed} {named.thing.typed}")
  game.respond(screen.clean("{opening.typed} {listed.join(" and ")}".bytes))
  expect game.storm.mind(game.meeting.neighbour).kindness is not none

  is_passed_on = game.storm.ledger.tellings.any(telling => telling.teller == you)
  expect is_passed_on == things.any(named => named.owner.is_you)
}

test "whatever else is in it, comfort with no my or our starts no rumour" (pieces: List<Step>) {
  text = pieces
    .map(piece => match piece {
      :move(move) => "{move.typed}"
      :anything(text) => screen.clean(text.bytes)
    })
    .join(" ")
  not_yours = words.split(text).filter(word => word.lower_ascii().cut('\'').0 is not ("my" | "our"))
  var game = Game(1)
  game.respond("/comfort {not_yours.join(" ")}")
  expect game.storm.ledger.tellings.all(telling => telling.teller != you)
}

test "he isn't something of yours" {
  comfort = each("Don't worry, my Wick", "There, there, my brave Wick")
  expect not storm_after([comfort]).contains("How your words got there")
}

// It's proved that `confide` puts a rumour in the ledger. This looks for one told some other way.
test "every mended rumour that you're shown is in the ledger" (seed: Int, moves: List<Move>) {
  set_time_limit(120s)
  var game = Game(seed), at = 0
  script = moves + [Move.sister]
  while not game.storm.is_last_turn() {
    shown = speeches(game.reply(script[at % script.size].typed)).join("\n")
    at += 1
    for father in storm.penguins {
      for memory in game.storm.mind(father).memories {
        text = memory.wording.text
        if memory.mends == 0 or memory.is_worn or not shown.contains(text) { continue }
        expect game.heard.any(rumour => {
          game.storm.ledger.trail(rumour.heard_in).any(step => step.wording.text == text)
        })
      }
    }
  }
}

test "his account of a rumour names its tellers in order, and says where and when" (
  seed: Int,
  turn: Turn,
) {
  var game = Game(seed)
  game.respond("I miss my sister's kitchen")
  game.skip_to(turn)
  game.respond("Any news?")
  rumour = game.last_told() else return
  [account] = speeches(game.reply("/who")) else panic("he gives one answer")

  // These come from following the ledger by hand, and not from `trail`.
  tellings = game.storm.ledger.tellings
  told = tellings[tellings[rumour.heard_in].source else panic("he was told it")]
  teller = if told.teller == you { "you" } else { game.storm.mind(told.teller).penguin.title }
  if game.warmth() is :wind {
    expect account.lower_ascii() == "{teller.lower_ascii()}. told. me."
    return
  }

  place = ["out in the wind", "on the shoulder", "in the middle"][
    Int(huddle.warmth(told.hearer, told.turn))
  ]
  expect account.starts_with(if teller == "you" { "Why, you did" } else { "{teller} told me" })
  expect account.contains(", {place}, {game.storm.turn - told.turn} shuffle")
  expect teller == "you" or account.contains("What he said was, \"{told.wording.text}")

  var earlier = List<Text>(), step = told
  while step.source is some(source) {
    step = tellings[source]
    earlier.push(if step.teller == game.meeting.neighbour { "me" } else { game.name(step.teller) })
  }

  expect account.split_text("had it from ")[1..].map(rest => words.split(rest)[0]) == earlier
}

test "comfort all eight, and three murmur it, each in different words" {
  var game = Game(each(0..4))
  is_same = each(true, false)
  while game.stage is :storm {
    game.respond(
      if is_same {
        "Hush, {game.penguin().title}, I'm here"
      } else {
        "Hush, I'm here, {game.storm.turn}"
      }
    )
    if game.storm.is_last_turn() { break }
    game.respond("/shuffle")
  }

  murmurs = speeches(game.reply("/quit"))
  expect murmurs.size == 8
  expect murmurs.count(text => text.starts_with("Hush")) == if is_same { 1 } else { 3 }
}

test "no kind of small talk is passed on" {
  var game = Game(1)
  if each(true, false) { game.skip_to(4) }
  typed = each("Hello", "Goodbye", "Thanks", "Shut up", "Where are we?", "Who are you?", "Wow")
  expect not speeches(game.reply(typed)).is_empty()
  expect game.storm.ledger.tellings.all(telling => telling.teller != you)
}

test "a version that you've told him to drop never comes back to him" {
  var game = game_with_rumour(each(0..10))
  father = game.meeting.neighbour
  story = game.heard[game.heard.size - 1].story
  for typed in ["No", ""] { game.respond(typed) }
  while game.stage is :storm {
    expect game.storm.mind(father).memory_of(story) is none
    game.respond("/shuffle")
  }
}

fn Game.has_passed_on(self, typed: Str) -> Bool {
  @storm.ledger.tellings.any(telling => telling.teller == you and telling.wording.text == typed)
}

test "small talk or a question isn't taken for the version that he asked for" {
  var game = game_with_rumour(69)
  rumour = game.last_told() else panic("he has told you one")
  typed = each("How is your egg?", "Shut up", "What do you think of Pell?", "Where's your brother")
  for line in ["No", typed] { game.respond(line) }
  expect game.his_version(rumour.story) == rumour.wording.text
}

test "a question about his worry or another father isn't passed on from the wind" {
  var game = Game(69)
  game.skip_to(4)
  typed = each("What do you think of Pell?", "Were you scared?")
  game.respond(typed)
  expect not game.has_passed_on(typed)
}

test "a question about his worry isn't passed on once he has confessed" {
  var game = Game(69)
  for _ in 0..3 { game.respond("What's wrong?") }
  game.skip_to(9)
  game.respond("Is the egg broken?")
  expect not game.has_passed_on("Is the egg broken?")
}

test "your version may end as a question, and an exclamation is no version" {
  var game = game_with_rumour(69)
  story = game.heard[game.heard.size - 1].story
  (typed, is_version) = each(("She's at home, isn't she?", true), ("That's rubbish", false))
  for line in ["No", typed] { game.respond(line) }
  expect (game.his_version(story) else "") == if is_version { typed } else { "" }
}

test "comfort is remembered, and stays with him, when you ask or contradict as well" {
  comfort = each(
    "There, there. What's wrong?",
    "That's not true, you're a good father",
    "None of it was your fault",
  )
  shown = storm_after([comfort] + shuffles(8))
  expect shown.contains("Wick: It's you! You said, \"{phrase.with_stop(comfort)}\"")
  expect not shown.contains("How your words got there")
}

test "he answers a question that comes with comfort" {
  var asked = game_with_rumour(69), comforted = game_with_rumour(69)
  question = each("Who told you?", "Any news?", "What's wrong?")
  answer = speeches(asked.reply(question))
  shown = text_of(comforted.reply("There, there. {question}"))
  expect comforted.heard == asked.heard and comforted.stages_told() == asked.stages_told()

  // He may lead up to a rumour in other words.
  expect shown.contains(answer.join("").last_bytes(40))
}

test "two fathers don't murmur one kindness that was typed in two ways" {
  (first, second) = each(("There, there", "/comfort"), ("Don’t worry, Wick", "Don’t worry"))
  ending = storm_after([first, "/shuffle", second]).cut_text("The storm clears").1 else ""
  expect ending.count("There, there.") + ending.count("Don’t worry") == 1
}

table Kindness | typed: Str {
  worry        | "Don't worry"
  here         | "Hush, I'm here"
  good         | "You're a good egg"
  heart        | "♥"
  smile        | ":)"
}

// A kindness, and the ways of typing it that make no difference.
data Typing { kindness: Kindness, is_shouted: Bool, is_curly: Bool, has_name: Bool, has_stop: Bool }

test "as many fathers murmur kindness as there were different kindnesses, up to three" (
  seed: Int,
  typings: List<Typing>,
) {
  var game = Game(seed), given = Set<Text>()
  for typing in typings.first_items(storm.penguins.size) {
    var typed = "{typing.kindness.typed}"
    given.add(typed)
    if typing.kindness is not (:heart | :smile) {
      if typing.is_shouted { typed = typed.upper_ascii() }
      if typing.is_curly { typed = typed.replace("'", "’") }
      if typing.has_name { typed.add(", {game.penguin().title}") }
    }

    game.respond("/comfort {typed}{if typing.has_stop { "." } else { "" }}")
    game.respond("/shuffle")
  }

  murmurs = speeches(game.reply("/quit"))
  kept = storm.penguins.filter_map(father => game.storm.mind(father).kindness)
  expect murmurs.count(text => kept.any(each => text.starts_with(each))) == min(given.size, 3)
}

test "dashes don't get a fourth word through the wind" {
  var game = Game(69)
  game.skip_to(4)
  gasped = speeches(game.reply("I miss my sister--she lives in Leeds--it's far"))
  expect gasped == ["Miss. Sister. Leeds."]
}

test "an emoji starts no rumour about a blank" {
  typed = each("❤\u{fe0f}", "👨\u{200d}👧", "❤\u{fe0f}Wick")
  expect not storm_after([typed]).contains("How your words got there")
}

test "his name doesn't part a not from what it denies" {
  var plain = Game(69), named = Game(69)
  expect named.reply("I'm not, Wick, very happy") == plain.reply("I'm not very happy")
}

test "objecting again to the old rumour doesn't cost you your correction" {
  var game = game_with_rumour(69)
  story = game.heard[game.heard.size - 1].story
  for typed in ["No, my sister is in Leeds", "That's not what I said", ""] { game.respond(typed) }
  expect game.his_version(story) == "No, my sister is in Leeds"
}

test "an objection takes from him the version that he told you, and nothing else" (
  seed: Int,
  moves: List<Move>,
) {
  set_time_limit(120s)
  var game = Game(seed), at = 0
  script = moves + [Move.sister, Move.shuffle]
  while not game.storm.is_last_turn() {
    if game.last_told() is some(told)
        and game.meeting.remarks < 2
        and game.meeting.disputed is none {
      var objected = copy game
      for typed in ["/correct", ""] { objected.respond(typed) }
      father = game.meeting.neighbour
      expect objected.storm.mind(father).memories
        == game.storm.mind(father).memories.filter(memory => memory.origin != told.origin)
    }

    _ = game.reply(script[at % script.size].typed)
    at += 1
  }
}

test "he doesn't disown his slip when it comes back word for word" {
  var game = Game(213)
  game.skip_to(8)
  for _ in 0..4 { game.respond("Any news?") }
  account = text_of(game.reply("/who"))
  expect account.contains("\"{cast.slip(game.penguin())}\"") and account.contains("had it from me")
  expect not account.contains("That isn't how I put it")
}

test "he only says that a rumour has changed if it has" {
  set_time_limit(120s)
  var game = Game(each(200..220))
  while not game.storm.is_last_turn() {
    if game.meeting.is_on_rumour and game.warmth() is not :wind {
      rumour = game.last_told() else panic("he is on one")
      is_changed = rumour.wording.text != game.storm.ledger.tellings[rumour.origin].wording.text
      var asked = copy game, amazed = copy game
      expect speeches(asked.reply("/who"))[0].contains("That isn't how I put it")
        == (is_changed and rumour.author == game.meeting.neighbour)
      expect is_changed or not speeches(amazed.reply("Wow"))[0].contains("a word or two of it")
    }

    _ = game.reply("Any news?")
  }
}

// How the words of one remark travelled, a telling to a line, without the remark itself.
fn journey_of(remark: Str) -> Text {
  (storm_after([remark]).cut_text("You told Wick: \"{remark}\"\n").1 else "").trim()
}

test "an irregular verb comes back as a real word" {
  (remark, real_form) = each(
    ("I fed the cat", "The cat is feeding at sea"),
    ("I met a sailor", "The sailor is meeting at sea"),
    ("I paid the rent", "The rent is paying at sea"),
    ("My aunt sent a letter", "all that washed back was the letter"),
  )

  journey = journey_of(remark)
  expect journey.contains(real_form)
  for made_up in [" fing", "metting", "paiding", "the sent"] {
    expect not journey.contains(made_up)
  }
}

test "a name that opens a line goes round as a name" {
  (remark, name) = each(
    ("Sally is ill", "Sally"),
    ("Tom loves soup", "Tom"),
    ("Anna had a baby", "Anna"),
    ("Emily keeps bees", "Emily"),
  )

  journey = journey_of(remark)
  expect journey.contains("Osk told Barnaby: \"{name} ")
  expect not journey.contains(name.lower_ascii()) and not journey.contains("he {name}")
  expect journey_of("Sally is ill").contains(
    "Osk told Barnaby: \"Sally is ill at sea, and we have all been saving them a place.\""
  )
}

test "a butterfly goes round as a moth does, and an adverb doesn't" {
  like_a_moth = journey_of("I saw a moth").replace("moth", "butterfly").replace("Moth", "Butterfly")
  expect journey_of("I saw a butterfly") == like_a_moth
  expect like_a_moth.starts_with("Wick told Osk: \"Butterfly.\"")
  expect journey_of("Sadly my dog died").starts_with("Wick told Osk: \"Dog. Died.\"")
}

test "cruelty is answered as an insult, and is neither kept nor passed on" {
  cruelty = each(
    "I hope you die",
    "I hope your egg breaks",
    "You'll be a terrible father",
    "You are doing it wrong",
    "I don't care about you",
    "I'm not proud of you",
  )

  shown = storm_after([cruelty] + shuffles(8))
  expect shown.starts_with("    Wick: That's the cold talking.\n")
  expect shown.contains(voices.of(:wick).hello_again) and not shown.contains(cruelty)
  expect shown == storm_after(["I hate you"] + shuffles(8))
}

test "comfort with a not or a sad word in it is still comfort" {
  comfort = each(
    "I hope you don't die",
    "I hope you find your missing brother",
    "You'll be a good father",
    "Don't worry",
    "You're not alone",
    "I don't think it's your fault",
    "/comfort I hope you die",
  )

  expect storm_after([comfort] + shuffles(8))
    .contains("Wick: It's you! You said, \"{comfort.trim_prefix("/comfort ")}.\"")
}

test "cruelty doesn't take back a kindness" {
  shown = storm_after(["There, there", "I hope you die"] + shuffles(8))
  expect shown.contains("Wick: It's you! You said, \"There, there.\"")
}

test "he doesn't call a rumour that he has mended your words" {
  shown = storm_after(shuffles(5) + ["I miss my sister's kitchen"] + shuffles(4) + ["/who"])
  expect not shown.contains("your very words")
  expect shown.contains(
    "Ansel: Why, you did, out in the wind, 4 shuffles back. I'm afraid it has changed since.\n"
      + "  What you said to Ansel was: \"I miss my sister's kitchen\"\n"
  )
}

// Sometimes the remark is a sentence that he might well mend it back into.
test "of a rumour that he had from you, he admits any change, and you're shown what you typed" {
  set_time_limit(120s)
  var changed = 0, unchanged = 0
  for seed in 0..12 {
    var typed = "I miss my sister's kitchen"
    for _ in 0..4 {
      var game = Game(seed)
      game.skip_to(6)
      game.respond(typed)
      father = game.meeting.neighbour
      _ = game.shuffle_to(father)
      rumour = game.last_told() else break
      if game.storm.ledger.trail(rumour.heard_in)[1].teller != you { break }

      is_changed = rumour.wording.text != typed
      answer = text_of(game.reply("/who")).cut_text(" back.").1
      admission = if is_changed { " I'm afraid it has changed since." } else { "" }
      expect answer == "{admission}\nWhat you said to {game.name(father)} was: \"{typed}\""
      if is_changed { changed += 1 } else { unchanged += 1 }
      typed = rumour.wording.text
    }
  }

  expect changed > 0 and unchanged > 0
}

test "he gives no trail for a thing that he never told you" {
  var game = game_with_rumour(69)
  question = each("/who dog", "Who told you about my dog?")
  expect game.reply(question) == [:speech("Osk", "I told you no such thing.")]
}

test "he traces a thing that he did tell you, or with no subject his last rumour" {
  var game = game_with_rumour(69)
  question = each(
    "/who",
    "/who sister",
    "/who started that",
    "Who told you about that?",
    "Who told you about my sister?",
  )

  answer = text_of(game.reply(question))
  expect answer.starts_with("Wick told me") and answer.contains("He had it from you.")
  expect answer.ends_with("What you said to Wick was: \"I miss my sister's kitchen\"")
}

// No penguin's own memories have any other form of these words.
table Subject | told: Str             | word: Str {
  dog         | "My dog snores"       | "dog"
  sister      | "I miss my sister"    | "sister"
  sally       | "Sally is ill"        | "Sally"
  anna        | "I love Anna"         | "Anna"
  leeds       | "It rains in Leeds"   | "Leeds"
  butterfly   | "I saw a butterfly"   | "butterfly"
  mortgage    | "I hate the mortgage" | "mortgage"
  tide        | "I watched the tide"  | "tide"
}

table Asking    | frame: Str {
  command       | "/who <it>"
  with_my       | "/who my <it>?"
  whole         | "/who started that about <it>"
  plain         | "Who told you about <it>?"
  hesitant      | "Where did you hear about, um, the <it>"
  subject_first | "That bit about <it>, who told you?"
  with_comfort  | "I'm sorry about your egg. Who told you about <it>?"
}

data Inquiry { told: Subject, asked: Subject, asking: Asking, is_lower: Bool }

test "asked about something, he traces his last rumour with it in, or says there was none" (
  seed: Int,
  first: Inquiry,
  more: List<Inquiry>,
) {
  set_time_limit(120s)
  var game = Game(seed), at = 0
  script = [first] + more
  while not game.storm.is_last_turn() {
    inquiry = script[at % script.size]
    at += 1
    word = inquiry.asked.word
    question = inquiry.asking.frame.replace("<it>", word)
    game.respond(inquiry.told.told)
    game.expect_trail_of(word, if inquiry.is_lower { question.lower_ascii() } else { question })
    game.respond("Any news?")
  }
}

fn Game.expect_trail_of(edit self, word: Str, question: Str) {
  latest = copy @heard.last_where(rumour => {
    said = words.plain(rumour.wording.text)
    @telling(rumour).teller == @meeting.neighbour and said.words().has(word.lower_ascii())
  })

  lines = @reply(question)
  is_in_wind = @warmth() is :wind
  rumour = latest else {
    denial = if is_in_wind { "No. Such. Thing." } else { "I told you no such thing." }
    expect lines.last() == :speech(@penguin().title, denial)
    expect not text_of(lines).contains("What he said was")
    return
  }

  trail = @storm.ledger.trail(rumour.heard_in)
  expect speeches(lines).last()
    == if is_in_wind {
      "{words.capitalised(@name(trail[1].teller))}. Told. Me."
    } else {
      @account_of(rumour, trail[1..])
    }
}

test "he finds a subject in any of its forms, and anywhere in what he told you" {
  var game = game_with_rumour(69), plain = game_with_rumour(69)
  subject = each("sisters", "my SISTER'S kitchen", "miss", "the sea", "saving", "a place")
  expect game.reply("{each("/who", "Who told you about")} {subject}") == plain.reply("/who")
}

test "the words that ask, or that comfort him, aren't a subject" {
  var game = game_with_rumour(69), plain = game_with_rumour(69)
  question = each(
    "/who spread that",
    "/who started the rumour",
    "/who exactly",
    "Who started that?",
    "Who told you about that, friend?",
    "I'm sorry about your egg. Who told you that?",
  )

  expect game.reply(question).ends_with(plain.reply("/who"))
}

test "of two rumours he traces the one that you mean" {
  var game = game_with_rumour(69), earlier = game_with_rumour(69)
  game.respond("Any news?")
  expect game.last_told() != earlier.last_told()

  later_word = (game.last_told() else panic("he has told you two")).wording.words[0].spelling
  question = each("/who sister", "/who missing sister {later_word}", "Who said I miss my sister?")
  expect game.reply(question) == earlier.reply("/who")
}

// The last part of the ending, without its indents.
fn word_sent(shown: Str) -> List<Text> {
  (shown.cut_text("~ The word you sent ~").1 else "").trim().lines().map(line => "{line.trim()}")
}

test "he agrees to carry a message, and the ending shows each telling" {
  shown = storm_after(["Tell Pell it wasn't his fault"])
  expect shown.starts_with("    Wick: For Pell? Me? Yes.")
  expect word_sent(shown) == [
    "You told Wick: \"it wasn't his fault\"",
    "Wick told Ansel the same.",
    "Ansel told Pell the same.",
    "It arrived.",
  ]

  expect storm_after(["Wick, tell Pell it wasn't his fault"] + shuffles(10) + ["/who"])
    == storm_after(["Tell Pell it wasn't his fault"] + shuffles(10) + ["/who"])
}

test "the messages come last of all, in the order sent" {
  lines: List<Text> = ["/tell Osk It wasn't his fault", "I miss my sister", "/tell Ansel Soup"]
  shown = storm_after(lines).cut_text("How your words got there").1 else ""
  expect word_sent(shown) == [
    "You told Wick: \"It wasn't his fault\"",
    "Wick told Osk: \"Fault.\"",
    "It arrived.",
    "",
    "You told Wick: \"Soup\"",
    "Wick told Ansel the same.",
    "It arrived.",
  ]
}

test "a message may be lost in the wind, or never get there" {
  lines = shuffles(4) + ["/tell Osk There, there"] + shuffles(7) + ["/tell Pell I miss my sister"]
  shown = storm_after(lines)
  expect shown.contains("    Fitch: For Osk. Right.\n") and not shown.contains("You. Were. Kind.")
  expect not shown.contains("There, there.") and not shown.contains("I miss my sister.")
  expect word_sent(shown) == [
    "You told Fitch: \"There, there\"",
    "It was lost in the wind, on its way to Osk.",
    "",
    "You told Quill: \"I miss my sister\"",
    "Quill still has it, and is keeping it for Pell.",
  ]
}

test "he refuses to carry an insult, which still uses a remark" {
  insult = each("Tell Osk I hate him", "/tell Osk it was his fault", "Tell Osk I hope he dies")
  var game = Game(69)
  expect speeches(game.reply(insult))
    == ["No, I won't carry that to Osk. He's cold enough as it is."]
  expect game.meeting.remarks == 1 and game.storm.ledger == Game(69).storm.ledger
  expect not text_of(game.reply("/quit")).contains("The word you sent")

  var windy = Game(69)
  windy.skip_to(4)
  expect speeches(windy.reply(insult)) == ["Won't. Carry. That."]
}

test "with no name or no words, the command gives a hint and uses no remark" {
  var game = Game(69)
  typed = each("/tell", "/tell Osk", "/tell Bob hello", "/tell Wick hello", "Wick, /tell Osk!")
  expect game.reply(typed) is [:aside(hint)] and hint.contains("/tell")
  expect game.meeting.remarks == 0 and game.storm.turn == 0 and game.storm.messages.is_empty()
}

test "a plain line that sends no message is taken as it was before" {
  expect storm_after(["Tell me a story"]) == storm_after(["Any news?"])
  remark = each("Tell Bob I miss my sister", "Tell Osk", "Tell Osk's sister hello")
  shown = storm_after([remark])
  expect shown.contains("How your words got there ~\n\n  You told Wick: \"{remark}\"")
  expect word_sent(shown).is_empty()
}

test "a message changes the subject, and neither comforts nor corrects its carrier" {
  var game = game_with_rumour(69)
  had = copy game.storm.mind(game.meeting.neighbour)
  if each(true, false) { game.respond("No") }
  game.respond(
    "Tell Pell {each("don't worry", "that's wrong, my sister isn't missing", "go away")}"
  )
  expect game.storm.mind(game.meeting.neighbour).memories == had.memories
  expect game.storm.mind(game.meeting.neighbour).kindness is none
  expect game.meeting.remarks == 1 and game.meeting.disputed is none
  expect not text_of(game.reply("No")).contains("How does it really go")
}

test "a hint doesn't stop him waiting for your version" {
  lines = ["I miss my sister's kitchen"] + shuffles(7) + ["No", "/tell", "She's in Leeds"]
  expect storm_after(lines).contains("\"She's in Leeds.\" There. I'll send that round")
}

test "once the storm has cleared there's nobody to carry a message" {
  var game = Game(69)
  while game.stage is :storm { game.respond("/shuffle") }
  expect game.reply("/tell Osk hello") is [:aside(_)] and not game.is_over()
  expect text_of(game.reply("Tell Osk hello")).starts_with("\"Tell Osk hello.\"")
}

test "the help has a message that can be sent" {
  var game = Game(69)
  expect text_of(game.reply("/help")).contains("\"Tell Pell it wasn't his fault\", or type /tell")
}

test "alone at the front, you don't find the words of your messages" {
  shown = storm_after(["/tell Osk I miss my sister", "Soup"] + shuffles(5))
  expect shown.contains("all you can find: Soup.\n")
}

// The storm where you begin beside Wick, after these lines.
fn game_after(lines: [Text]) -> Game {
  var game = Game(69)
  for typed in lines { game.respond(typed) }
  game
}

test "he says who brought a message, and traces it as he would a rumour" {
  var game = game_after(["Tell Pell it wasn't his fault"] + shuffles(1))
  expect not text_of(game.reply("/shuffle")).contains("fault") and game.penguin() == :pell
  game.skip_to(10)
  expect speeches(game.reply("/shuffle")) == [
    phrase.quote(worries.of(:pell).remembers, "it wasn't his fault"),
    "Ansel brought me one item from you, and I have entered it. \"it wasn't his fault.\" Your very words.",
  ]

  expect text_of(game.reply(each("/who", "Who told you about the fault?"))).lines() == [
    "Ansel told me, in the middle, 8 shuffles back. What he said was, \"it wasn't his fault.\" He had it from Wick, who had it from you. Oh. So you'd know all about it.",
    "What you said to Wick was: \"it wasn't his fault\"",
  ]
}

test "a message that came in scraps is mended, and isn't called your words" {
  var game = game_after(["/tell Osk It wasn't his fault"] + shuffles(6))
  [hello, told] = speeches(game.reply("/shuffle")) else panic("he greets you, and brings it up")
  expect hello == voices.of(:osk).hello and told.starts_with("Wick brought me word")
  mended = told.cut_text("what I have is, ").1 else ""
  expect mended.contains("fault") and mended.words().count() > 5 and not told.contains("words")
  expect text_of(game.reply("/who")).contains("What he said was, \"Fault.\" He had it from you.")
}

test "correcting a message only sets him right" {
  var game = game_after(["/tell Osk It wasn't his fault"] + shuffles(7))
  before = copy game.storm
  if each(true, false) { game.respond("No") }
  version = each("/correct I meant the weather", "No, the weather", "It was never a fault")
  [answer] = speeches(game.reply(version)) else panic("he gives one answer")
  expect answer.starts_with("Is that how it is? \"{intent.spoken(version)}.\"")
  expect game.storm.ledger == before.ledger and game.storm.mind(7).kindness is none
  expect not text_of(game.reply("/quit")).contains("How your words got there")
}

test "objecting to a message with no version of your own leaves his rumours alone" {
  var game = game_after(["/tell Osk It wasn't his fault"] + shuffles(7) + ["No"])
  had = copy game.storm.mind(7).memories
  expect speeches(game.reply("")) == ["Then I won't go by it."]
  expect game.storm.mind(7).memories == had
}

test "in the wind he traces a message or takes its correction in three words, and starts no rumour" {
  var game = game_after(["/tell Osk It wasn't his fault"] + shuffles(12))
  expect speeches(game.reply("/who")) == ["Wick. Told. Me."]
  expect speeches(game.reply("/correct I meant the weather")) == ["Weather."]
  expect not game.has_passed_on("I meant the weather")
}

const two_for_ansel: List<Text> = [
  "/tell Ansel I miss my sister's kitchen",
  "/tell Ansel My dog hates the rain",
]

test "he keeps messages whole through the wind, and brings them up when he's out of it" {
  var game = game_after(two_for_ansel + shuffles(4))
  in_wind = text_of(game.reply("/shuffle") + game.reply("Any news?") + game.reply("")).lower_ascii()
  expect game.penguin() == :ansel and not in_wind.contains("sister") and not in_wind.contains("dog")

  game.skip_to(9)
  lead = "Wick brought me a few bars from you, rather flat."
  expect speeches(game.reply("/shuffle")) == [
    voices.of(:ansel).hello_again,
    "{lead} \"I miss my sister's kitchen.\" Your very words.",
    "{lead} \"My dog hates the rain.\" Your very words.",
  ]

  ending = text_of(game.reply("/quit")).cut_text("The word you sent").0
  for absent in ["sister", "dog", "How your words got there"] { expect not ending.contains(absent) }
}

test "denying a word of the first of two messages corrects it" {
  var game = game_after(two_for_ansel + shuffles(9))
  expect speeches(game.reply("It was never a kitchen"))[0].contains("so that's how it goes")
  expect not game.has_passed_on("It was never a kitchen")
}

test "he doesn't speak of a message as if it were gossip" {
  var game = game_after(two_for_ansel + shuffles(9))
  (typed, answers) = each(("Wow", game.voice().on_anything), ("I'm here", game.worry().thanks))
  expect answers.has(speeches(game.reply(typed))[0])
}

fn Game.comforted(self) -> List<Text> {
  storm.penguins.filter(father => @storm.mind(father).kindness is not none).map(each => @name(each))
}

test "a kind message comforts the father it's for when it arrives, and none of its carriers" {
  var game = game_after(["Tell Pell it wasn't his fault"] + shuffles(2))
  expect game.comforted() == []
  game.respond("/shuffle")
  expect game.comforted() == ["Pell"]
  expect game.shuffle_to(5).contains(voices.of(:wick).hello_again) and game.comforted() == ["Pell"]
}

test "he quotes a kind message, and in the wind he shelters you for it" {
  var game = game_after(shuffles(1) + ["/tell Osk It wasn't his fault"] + shuffles(5))
  greeting = text_of(game.reply("/shuffle"))
  expect greeting.contains("You said, \"It wasn't his fault.\"")
  expect greeting.contains("Barnaby brought me word")
  game.skip_to(12)
  expect speeches(game.reply("/shuffle")) == ["You. Were. Kind."]
}

test "a kind message that the wind has touched comforts nobody, even if it reads the same" {
  var game = game_after(["/tell Osk {each("It wasn't his fault", "Hug.")}"])
  game.finish()
  expect game.storm.messages[0].fate is :arrived(_) and game.comforted() == []
}

test "he keeps whichever kindness he had first" {
  var game = game_after(["There, there", "/shuffle", "/shuffle", "Tell Wick he's a good father"])
  expect game.shuffle_to(5).contains("You said, \"There, there.\"")

  var later = game_after(["Tell Ansel I'm proud of him"] + shuffles(5) + ["There, there"])
  expect later.shuffle_to(2).contains("You said, \"I'm proud of him.\"")
}

const confession: List<Text> = List.filled(3, "What's wrong?")
const good_father = "Please tell Wick that he's a good father"

test "a kind message relieves a father who has confessed, even while you sleep" {
  relief = "    Wick: he's a good father.\n  It is nearly a minute before he checks again.\n"
  expect storm_after(confession + ["/shuffle", good_father]).contains(relief)

  worn = storm_after(confession + [good_father])
  expect word_sent(worn)[1..] == ["Barnaby told Wick: \"Father.\"", "It arrived."]
  expect not worn.contains("Wick: he's a good father.") and not worn.contains("nearly a minute")
}

test "he speaks his relief once, when you next meet, whatever kindness he had" {
  opening: List<Text> = each(confession, ["What's wrong?", "There, there", "What's wrong?"])
  var game = game_after(opening + ["/shuffle", good_father, "Tell Wick I love him"])
  game.skip_to(8)
  greeting = speeches(game.reply("/shuffle"))
  relief = worries.of(:wick).relief
  expect greeting.size == 4 and greeting[1].contains("he's a good father") and greeting[2] == relief
  expect greeting[3].contains("I love him") and not speeches(game.reply("I'm here")).has(relief)
}

test "a message brings no relief to a father who confesses after it has arrived" {
  lines = shuffles(2) + [good_father] + shuffles(6) + confession
  shown = storm_after(lines)
  expect shown.contains(worries.of(:wick).stages[2]) and shown.contains("Wick: he's a good father.")
  expect not shown.contains(worries.of(:wick).relief) and not shown.contains("nearly a minute")
}

test "the carrier's name doesn't make a message a different kindness" {
  ending = storm_after(["Don't worry", "Tell Ansel don't worry, Wick"]).cut_text("The word you").0
  expect ending.lower_ascii().count("don't worry") == 1
}

// <it> is a word that only messages for one father have, so it can be looked for anywhere.
table Note | frame: Str                                    | is_kind: Bool | is_sent: Bool {
  kind     | "the <it> wasn't his fault"                   | true          | true
  kind_too | "I'm sorry, my <it> died too"                 | true          | true
  wordless | "There, there"                                | true          | true
  plain    | "I miss my sister's <it> and the old kitchen" | false         | true
  wrong    | "that's wrong, it isn't a <it>"               | false         | true
  cruel    | "the <it> was his fault"                      | false         | false
}

data Errand { recipient: Penguin, note: Note, is_command: Bool }
type Deed = move(Move) | send(Errand)

fn marker(recipient: Penguin) -> Text { "zib{recipient.name}a" }
fn Errand.text(self) -> Text { @note.frame.replace("<it>", marker(@recipient)) }

fn Errand.typed(self) -> Text {
  name = @recipient.title
  if @is_command { "/tell {name} {@text()}" } else { "Please tell {name} that {@text()}" }
}

// Whether each carrier was out of the wind for all the time that he had it.
fn Game.is_untouched(self, at: Size) -> Bool {
  trail = @storm.ledger.trail(@storm.messages[at].memory.heard_in).reversed()
  for step in 1..trail.size {
    for turn in trail[step - 1].turn..=trail[step].turn {
      if huddle.warmth(trail[step].teller, turn) is :wind { return false }
    }
  }

  true
}

// What each father should have by now, going by what was typed.
data Expected {
  sent: List<Errand> = [],
  kindness: Map<Father, Text> = Map(),
  untold: List<Size> = [],
}

fn Game.expect_arrivals(self, edit expected: Expected, since: Turn, lines: [Line]) {
  for turn in since + 1..=@storm.turn {
    for at, errand in expected.sent {
      if @storm.messages[at].fate != :arrived(turn) { continue }
      expected.untold.push(at)
      father = @storm.father_of(errand.recipient)
      if errand.note.is_kind and @is_untouched(at) and not expected.kindness.has(father) {
        expected.kindness[father] = errand.text()
      }
    }
  }

  var due = List<Size>()
  if since != @storm.turn and @warmth() is not :wind {
    due = expected.untold.filter(at => expected.sent[at].recipient == @penguin())
    expected.untold.retain(at => not due.has(at))
  }

  told = speeches(lines).filter(text => text.contains(" brought me "))
  expect told.size == due.size
  for place, at in due {
    memory = @storm.messages[at].memory
    expect told[place].starts_with("{@name(@telling(memory).teller)} brought me")
    expect told[place].contains(memory.wording.text) and not memory.is_worn
    expect told[place].ends_with("\"{expected.sent[at].text()}.\" Your very words.")
      == @is_untouched(at)
  }
}

test "however you play, a message only shows itself to you through the father it's for" (
  seed: Int,
  first: Errand,
  deeds: List<Deed>,
) {
  set_time_limit(120s)
  var game = Game(seed), expected = Expected {}, at = 0
  script = [Deed.send(first)] + deeds + [Deed.move(:sister)]
  while game.stage is :storm {
    deed = script[at % script.size]
    at += 1
    father = game.meeting.neighbour
    typed = match deed {
      :move(move) => move.typed
      :send(errand) => if errand.recipient == game.penguin() { "/tell" } else { errand.typed() }
    }

    (meant, said) = intent.said_to(game.penguin(), typed)
    if deed is :send(errand) {
      if errand.note.is_sent and typed != "/tell" { expected.sent.push(errand) }
    } else if meant is :comfort and not expected.kindness.has(father) {
      expected.kindness[father] = if said.text.is_empty() { "There, there." } else { said.text }
    }

    since = game.storm.turn
    lines = game.reply(typed)
    expect game.storm.messages.size == expected.sent.size
    game.expect_arrivals(edit expected, since, lines)
    for line in lines {
      :speech(speaker, text) = line else continue
      for other in Penguin.all.filter(penguin => penguin.title != speaker) {
        expect not text.lower_ascii().contains(marker(other))
      }
    }

    for each in storm.penguins {
      mind = game.storm.mind(each)
      expect mind.kindness == expected.kindness.get(each)
      expect not mind.memories.any(memory => memory.wording.text.lower_ascii().contains("zib"))
    }
  }

  listed =
    word_sent(screen.render(game.reply(""), none)).filter(line => line.starts_with("You told"))
  expect listed.map(line => "{line.cut_text(": ").1 else ""}")
    == expected.sent.map(errand => "\"{errand.text()}\"")
}

test "calling the carrier by name changes nothing about a message but how it's quoted" (
  seed: Int,
  turn: Turn,
  errand: Errand,
  spelling: Spelling,
  position: Position,
) {
  set_time_limit(120s)
  var plain = Game(seed)
  plain.skip_to(turn)
  var named = copy plain
  typed = with_name(errand.typed(), spelled(named.penguin(), spelling), position)
  expect nameless(named.reply(typed)) == nameless(plain.reply(errand.typed()))
  while not plain.is_over() {
    expect nameless(named.reply("/shuffle")) == nameless(plain.reply("/shuffle"))
  }

  for sent in named.storm.messages {
    expect typed.ends_with(named.storm.ledger.tellings[sent.memory.origin].wording.text)
  }
}

const no_news = "I've had no news from you."

test "asked what you told him, he says it back" {
  var game = game_after(["I miss my sister's kitchen"])
  question = each("What did I tell you?", "What did I say, Wick?", "Wick, what did I just say")
  expect game.reply(question) == [:speech("Wick", "You told me, \"I miss my sister's kitchen.\"")]
  expect speeches(game.reply(question))[0] == "You told me, \"I miss my sister's kitchen.\""
}

test "he says back only your latest news, and asking is a remark" {
  var game = game_after(["My dog hates the rain", "Anna moved to Leeds"])
  lines = game.reply("do you remember what i just said")
  expect lines[0] == :speech("Wick", "You told me, \"Anna moved to Leeds.\"")
  expect lines[1] is :heading(_) and game.storm.turn == 1
}

test "with no news from you he says so, and your question doesn't go round" {
  shown = storm_after(["Do you remember what I told you?"])
  expect shown.starts_with("    Wick: {no_news}\n")
  expect not shown.contains("How your words got there")

  var windy = game_after(shuffles(4))
  expect windy.reply("What did I say?") == [:speech("Fitch", "Nothing. From. You.")]
}

test "comfort and small talk aren't news, and he still remembers the comfort" {
  var game = game_after(["It wasn't your fault", "Thanks"])
  expect speeches(game.reply("What did I say?"))[0] == no_news and game.storm.turn == 1
  for _ in 0..6 { game.respond("/shuffle") }
  expect text_of(game.reply("/shuffle")).contains("You said, \"It wasn't your fault.\"")
}

test "whatever he would pass on is news, and a message isn't" {
  news = each("I'm sorry, my dog died too", "Do you like pizza?", "Wick, I miss my sister")
  var game = game_after([news, each("Tell Pell I love soup", "What do you think of Pell?")])
  expect speeches(game.reply("What did I say?"))[0] == "You told me, \"{phrase.with_stop(news)}\""

  var corrected = game_after(two_for_ansel + shuffles(9) + ["/correct It was a cat"])
  expect speeches(corrected.reply("What did I say?")) == [no_news]
}

test "you can correct what he says back" {
  shown =
    storm_after(["My dog hates the rain", "What did I say?", "/correct My cat hates the rain"])
  expect shown.contains("Wick: \"My cat hates the rain.\" There. I'll send that round")
  ending = shown.cut_text("The storm clears").1 else ""
  expect ending.contains("You told Wick: \"My cat hates the rain\"")
  expect not ending.lower_ascii().contains("dog")
}

test "asking isn't a correction, or the version that he asked for, and it changes the subject" {
  var game = game_after(["I miss my sister's kitchen"] + shuffles(7)), unasked = copy game
  if each(true, false) { game.respond("No") }
  expect game.reply("Do you remember what I said?") == [:speech("Osk", no_news)]
  expect game.meeting.remarks == 1
  expect game.storm.mind(7).memories == unasked.storm.mind(7).memories

  var doubted = copy game
  expect not text_of(doubted.reply("No")).contains("How does it really go")
  answer = game.reply("/who sister")
  expect answer == unasked.reply("/who sister") and text_of(answer).starts_with("Wick told me")
}

test "a correction that you gave him is news" {
  var game = game_after(["I miss my sister's kitchen"] + shuffles(7) + ["No, she's in Leeds"])
  expect speeches(game.reply("What did I say?")) == ["You told me, \"No, she's in Leeds.\""]
}

test "he passes over news that he has given up, and says back the rest as the wind has left it" {
  var game = game_after(["I miss my sister's kitchen", "My dog hates the rain", "What did I say?"])
  _ = game.shuffle_to(5)
  lead = "I had this from you, but the wind has been at it. What I have now is,"
  [first] = speeches(game.reply("What did I say?")) else panic("he gives one answer")
  expect first.starts_with(lead) and first.contains("dog")

  for typed in ["No", ""] { game.respond(typed) }
  second = speeches(game.reply("What did I say?"))[0]
  expect second.starts_with(lead) and second.contains("sister") and not second.contains("kitchen")
}

test "a correction that you gave another father replaces your news once it has reached him" {
  (start, has_reached) = each((0, false), (1, true))
  var game = game_after(shuffles(start) + ["I miss my sister's kitchen"])
  father = game.meeting.neighbour
  story = game.storm.ledger.tellings.size - 1
  for typed in shuffles(7) + ["/correct My sister is in Leeds"] { game.respond(typed) }
  expect game.his_version(story) == "My sister is in Leeds"

  _ = game.shuffle_to(father)
  held = copy game.storm.mind(father).memory_of(story) else panic("he has some version of it")
  expect held.is_correction() == has_reached
  [answer] = speeches(game.reply("What did I say?")) else panic("he gives one answer")
  expect answer.contains(if has_reached { "Nothing. From. You." } else { held.wording.text })
}

test "in the wind he says back the scraps of your news" {
  var game = game_after(shuffles(4) + ["I miss my sister"])
  expect game.reply("What did I say?") == [
    :narration("He points his beak at you. This is all that's left of what you told him."),
    :speech("Fitch", "Miss. Sister."),
  ]
}

test "a longer question is any other question, and after the storm it's for your egg" {
  var game = game_after(["My dog hates the rain"])
  expect speeches(game.reply("What did I say to upset you?"))[0]
    == "Oh no, is this a test? I knew there'd be a test."
  while game.stage is :storm { game.respond("/shuffle") }
  expect text_of(game.reply("What did I say?")).starts_with("\"What did I say?\"\nIt's warm")
}

test "he had your news from you just now, unless there has been a shuffle since" {
  var game = game_after(["I miss my sister's kitchen", "What did I tell you?"])
  what_you_said = "What you said to Wick was: \"I miss my sister's kitchen\""
  question = each("/who", "Who told you about my sister?")
  expect text_of(game.reply(question)).starts_with("Why, you did, just now.\n{what_you_said}\n")

  _ = game.shuffle_to(5)
  game.respond("What did I tell you?")
  expect text_of(game.reply(question)).lines() == [
    "Why, you did, in the middle, 9 shuffles back. I'm afraid it has changed since.",
    what_you_said,
  ]
}

test "in the wind he says that it was just now in three words" {
  var game = game_after(shuffles(4) + ["I miss my sister", "What did I say?"])
  expect speeches(game.reply("/who"))[0] == "You... just now."

  var later = game_after(shuffles(1) + ["I miss my sister"] + shuffles(12) + ["What did I say?"])
  expect speeches(later.reply("/who")) == ["You. Told. Me."]
}

test "hearing your own words said back doesn't change what gossip you're told" (seed: Int) {
  set_time_limit(120s)
  var asked = Game(seed), unasked = Game(seed)
  while unasked.stage is :storm {
    if unasked.storm.turn < 5 {
      news = Subject.all[unasked.storm.turn].told
      expect asked.reply(news) == unasked.reply(news)
      asked.respond("What did I say?")
    } else {
      expect asked.reply("Any news?") == unasked.reply("Any news?")
    }

    expect asked.reply("/shuffle") == unasked.reply("/shuffle")
  }

  expect asked.reply("") == unasked.reply("")
}

test "he doesn't marvel at your own words as if they had been round the huddle" {
  var game = game_after(["I miss my sister's kitchen", "What did I say?"])
  on_anything = game.voice().on_anything
  expect on_anything.has(speeches(game.reply("Wow"))[0])
}

// <it> is a word that you only say to one father, so it can be looked for anywhere.
table Talk   | frames: Str {
  news       | "My <it> hates the rain"
  sympathy   | "I'm sorry, my <it> died too"
  correction | "/correct It was only a <it>"
  ask_first  | "What did I say?|/correct She has a <it>"
  give_up    | "What did I say?|No|"
  object     | "/correct|"
  message    | "/tell Osk I love my <it>"
  gossip     | "Any news?"
  thanks     | "Thanks"
  shuffle    | "/shuffle"
}

// A line of yours that went into the ledger as a rumour or a correction.
data News { entry: Size, story: Size, hearer: Father, typed: Text, is_given_up: Bool = false }

// Says a line, and keeps `told` up to date with what comes of it.
fn Game.reply_noting(edit self, typed: Str, edit told: List<News>) {
  hearer = @meeting.neighbour
  disputed = @meeting.disputed?.origin
  entry = @storm.ledger.tellings.size
  answer = speeches(@reply(typed)).first() else ""
  if answer is "Then I'll stop telling it." | "Dropping. It." {
    for edit news in told {
      if news.entry == disputed and news.hearer == hearer { news.is_given_up = true }
    }
  }

  if @storm.mind(hearer).memories.first_where(held => held.origin == entry) is some(memory) {
    if memory.author == you {
      told.push(News { entry, story: memory.story, hearer, typed: intent.spoken(typed) })
    }
  }
}

// Whether anyone has told him a later version of the same story.
fn Game.is_replaced(self, news: News, told: [News]) -> Bool {
  later = told.filter(other => other.story == news.story and other.entry > news.entry)
  for at, telling in @storm.ledger.tellings {
    if telling.hearer != news.hearer { continue }
    var start = at
    while @storm.ledger.tellings[start].source is some(source) { start = source }
    if later.any(other => other.entry == start) { return true }
  }

  false
}

fn Game.expect_said_back(edit self, told: [News]) {
  father = @meeting.neighbour
  latest = told.last_where(news => {
    news.hearer == father and not news.is_given_up and not @is_replaced(news, told)
  })

  is_in_wind = @warmth() is :wind
  [answer] = speeches(@reply("What did I tell you?")) else panic("he gives one answer")
  for other in Penguin.all.filter(penguin => penguin != @penguin()) {
    expect not answer.lower_ascii().contains(marker(other))
  }

  news = latest else {
    expect answer == if is_in_wind { "Nothing. From. You." } else { no_news }
    return
  }

  // He only calls it your words if he has been out of the wind ever since.
  since = @storm.ledger.tellings[news.entry].turn
  var is_whole = true
  for turn in since..=@storm.turn {
    if huddle.warmth(father, turn) is :wind { is_whole = false }
  }

  version = @his_version(news.story) else panic("he still has it")
  expect answer.contains(version) and answer.starts_with("You told me") == is_whole
  expect not is_whole or answer == "You told me, \"{news.typed}.\""

  source = text_of(@reply("/who"))
  expect source.contains("just now") == (since == @storm.turn)
  expect source.starts_with(if is_in_wind { "You." } else { "Why, you did" })
  expect is_in_wind or source.ends_with("What you said to {@name(father)} was: \"{news.typed}\"")
}

test "however you play, he says back the latest news that he had from you and still has" (
  seed: Int,
  talks: List<Talk>,
) {
  set_time_limit(120s)
  var game = Game(seed), told = List<News>(), at = 0
  script = (talks + [Talk.news]).flat_map(talk => talk.frames.split('|').map(frame => "{frame}"))
  while game.stage is :storm {
    // The question is put in a copy, with remarks to spare, so that no shuffle follows it.
    var asked = copy game
    asked.meeting.remarks = 0
    asked.expect_said_back(told)
    for father in storm.penguins {
      expect asked.storm.mind(father).memories == game.storm.mind(father).memories
    }

    game.reply_noting(script[at % script.size].replace("<it>", marker(game.penguin())), edit told)
    at += 1
  }
}

test "the help has the question, as it can be asked" {
  var game = Game(69)
  expect text_of(game.reply("/help")).contains("Ask \"What did I tell you?\"")
  expect speeches(game.reply("What did I tell you?")) == [no_news]
}
