// A penguin's private worry, and what comes of comforting him.
part of game

fn Game.worry(self) -> Worry { worries.of(@penguin()) }

// How many stages of his worry he has told you.
fn Game.stages_told(self) -> Int { @confided.get(@meeting.neighbour) else 0 }

fn Game.has_confessed(self) -> Bool { @knows_the_worst_of(@meeting.neighbour) }

fn Game.knows_the_worst_of(self, father: Father) -> Bool {
  @confided.get(father) == worries.of(@storm.mind(father).penguin).stages.size
}

// He gets there a stage at a time, unless you've been kind to him.
fn Game.share_worry(edit self) {
  @meeting.has_shared_worry = true
  @meeting.is_on_rumour = false
  worry = @worry()
  if @warmth() is :wind { return @speak(worry.gasp) }
  if @has_confessed() {
    return @speak("You know the worst of it now. It's smaller for being said.")
  }

  trusts_you = @stages_told() > 0 and @storm.mind(@meeting.neighbour).kindness is not none
  stage = if trusts_you { worry.stages.size - 1 } else { @stages_told() }
  @confided[@meeting.neighbour] = stage + 1
  @speak(worry.stages[stage])
}

fn Game.hear_comfort(edit self, said: Wording) {
  claim @storm.mind(@meeting.neighbour).kindness
    == ((old @storm).mind(@meeting.neighbour).kindness else as_kindness(said.text))
  claim before Ledger.say(_, teller, _, wording) {
    teller == you and wording == said and said.names_something_of_yours()
  }

  kind_words = if said.text.is_empty() { "There, there." } else { said.text[..] }
  @storm.comfort(@meeting.neighbour, kind_words)

  // If there's news in it too, as in "I'm sorry, my dog died as well", he passes that on.
  if said.names_something_of_yours() { @storm.say(said) }
  if said.text.is_empty() { @narrate("You lean against him, and say, \"{kind_words}\"") }

  worry = @worry()
  if @warmth() is :wind {
    @speak(@pick(["Oh. Thank. You.", "Keeping. That. One.", "Warmer. Now. Somehow."]))
  } else if @has_confessed() and not @relieved.has(@meeting.neighbour) {
    @relieved.add(@meeting.neighbour)
    @speak(worry.relief)
  } else if @meeting.is_on_rumour and not @is_on_message() {
    @speak("I know it's only something I heard. But it had got in under the feathers.")
    @speak(@pick(worry.thanks))
  } else {
    @speak(@pick(worry.thanks))
  }

  @meeting.is_on_rumour = false
}

// Comfort may come with a question, as in "There, there. What's wrong?"
fn Game.answer_as_well(edit self, said: Wording) {
  match intent.request_in(said.gist()) {
    some(:ask_news) => @give_news(said)
    some(:ask_source) => @name_source(said)
    some(:ask_trouble) => @share_worry()
    else => {}
  }
}

fn Game.recall_kindness(edit self, kind_words: Str) {
  claim any line in lines_since(old self, self) { is_recalling(self, line, kind_words) }

  if @warmth() is :wind {
    @narrate("He works himself round until he is between you and the worst of it.")
    @speak("You. Were. Kind.")
  } else {
    @speak(phrase.quote(@worry().remembers, kind_words))
  }
}
