// The end of the storm, when each father murmurs one thing to his egg.
part of game

const most_kindnesses = 3  // Any more, and the rumours would have no ending.
const most_journeys = 3

// You sleep through whatever is left of the storm, and everyone still takes his turns.
pub fn Game.finish(edit self) {
  proved require not @is_over()
  claim @is_over()
  claim if old @stage is :storm { shows_ending(old self, self) } else { is_silent(old self, self) }

  if @stage is :storm {
    if not @storm.is_last_turn() {
      @narrate("You doze off on your feet. The huddle carries you round, and talks over your head.")
    }

    while not @storm.is_last_turn() {
      // The turns that you sleep through don't end the storm, or take back any lines.
      invariant @stage is :storm and (old @lines).is_prefix_of(@lines)

      @next_turn()
    }

    @clear_up()
  }

  spec cleared = self
  @close("")
  prove if old @stage is :storm { shows_ending(old self, self) } by {
    ending_stands(old self, cleared, self)
  }
}

fn Game.clear_up(edit self) {
  proved require @stage is :storm and @storm.is_last_turn()
  claim @stage is :last_words and shows_ending(old self, self)

  @storm.clear()
  @stage = :last_words
  spec start = @lines.size
  @lines.push(:heading("The storm clears"))
  @narrate(scenery.clearing)
  speaks_of_you = @those_who_murmur_kindness()
  for done, father in storm.penguins {
    invariant are_murmurs(@storm, storm.penguins[..done], speech_in(@lines[start..]))

    @show_murmur(father, speaks_of_you.has(father))
  }

  spec murmured = self
  prove shows_ending(old self, self)
  @lines.push(:pause)
  @narrate("That leaves you. What do you tell your egg?")
  proof ending_stands(old self, murmured, self)
}

fn Game.show_murmur(edit self, father: Father, speaks_of_you: Bool) {
  proved require @storm.is_last_turn()
  claim identical(@storm, old @storm)
  claim speech_in(lines_since(old self, self)) is [line] and is_murmur(@storm.mind(father), line)

  mind = copy @storm.mind(father)
  murmur = mind.murmur(speaks_of_you, @murmured.map(memory => memory.story))
  text = match murmur {
    :kindness(kind_words) => phrase.with_stop(kind_words)
    :rumour(memory) => phrase.with_stop(memory.wording.text)
    :own_thought => cast.slip(mind.penguin)
  }

  if murmur is :rumour(memory) { @murmured.push(memory) }
  @lines.push(:pause)
  @narrate(voices.of(mind.penguin).bends)
  @lines.push(:speech(mind.penguin.title, text))
  if @relieved.has(father) { @narrate(worries.of(mind.penguin).afterwards) }
}

// Those who told you everything come first, and no two say the same thing.
fn Game.those_who_murmur_kindness(self) -> List<Father> {
  var chosen = List<Father>(), taken = Set<Text>()
  for father in storm.penguins.sorted_by(each => not @relieved.has(each)) {
    kindness = as_heard(@nameless_kindness(father) else continue)
    if not taken.has(kindness) and chosen.size < most_kindnesses {
      chosen.push(father)
      taken.add(kindness)
    }
  }

  chosen
}

// His kindness without his name, or the name of a father whom you gave it to as a message.
fn Game.nameless_kindness(self, father: Father) -> Text? {
  mind = @storm.mind(father)
  kind_words = try mind.kindness
  by_message = @storm.messages.first_where(sent => {
    sent.recipient == father and sent.has_comforted() and sent.memory.wording.text == kind_words
  })

  words.without_name(by_message?.memory.wording.gist() else kind_words, mind.penguin)
}

// Capitals and punctuation can't be heard, unless they're all that there is, as in ":)".
fn as_heard(text: Str) -> Text {
  spoken = words.plain(text)
  if spoken.is_empty() { phrase.with_stop(text) } else { spoken }
}

fn Game.close(edit self, last_words: Str) {
  proved require @stage is :last_words
  claim @is_over() and is_silent(old self, self) and identical(@storm, old @storm)

  @stage = :over
  if last_words.is_empty() {
    @narrate("You only breathe on it. It seems to know what you mean.")
  } else {
    @narrate("\"{phrase.with_stop(last_words)}\"")
    @narrate("It's warm in there, and there is no wind. It keeps every word.")
  }

  @show_journeys()
  @show_messages()
}

fn Game.show_journeys(edit self) {
  claim is_silent(old self, self) and identical(@storm, old @storm)

  yours = @murmured.filter(memory => memory.author == you and memory.mends > 0)
  if yours.is_empty() { return }
  @lines.push(:heading("How your words got there"))
  for at, memory in yours.sorted_by(each => -each.mends).first_items(most_journeys) {
    if at > 0 { @lines.push(:pause) }
    to_egg = ("{@name(@telling(memory).hearer)} told his egg", copy memory.wording.text)
    @show_steps(@steps_to(memory) + [to_egg])
  }
}

// Who told whom, and in what words, from the beginning until it came to its holder.
fn Game.steps_to(self, memory: Memory) -> List<(Text, Text)> {
  @storm.ledger.trail(memory.heard_in).reversed().map(step => {
    ("{words.capitalised(@name(step.teller))} told {@name(step.hearer)}", step.wording.text)
  })
}

fn Game.show_steps(edit self, steps: [(Text, Text)]) {
  claim is_silent(old self, self)

  for at, (who_told, text) in steps {
    invariant is_silent(old self, self)

    is_same = at > 0 and steps[at - 1].1 == text
    @narrate(if is_same { "{who_told} the same." } else { "{who_told}: \"{text}\"" })
  }
}
