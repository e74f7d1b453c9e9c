// Pleasantries and questions, which he answers and doesn't pass on.
part of game

fn Game.make_small_talk(edit self, topic: SmallTalk) {
  if @warmth() is :wind {
    if topic is :name { return @speak("{@penguin().title}. Talk. Later.") }
    return @gasp_back([])
  }

  voice = @voice()
  @speak(match topic {
    :hello => @pick(["Hello, neighbour. Mind your feet.", "Good evening. It has been for weeks."])
    :goodbye => @pick(["You won't get far. It's a circle.", "Not yet. I'll tell you when we move."])
    :thanks => @pick(["It's only standing.", "You'd do the same. You will, in a minute."])
    :insult =>
      @pick(["That's the cold talking.", "Very likely. You still have to stand next to me."])
    :name => "{@penguin().title}. I shan't ask yours, I'd only lose it in the wind."
    :egg => voice.egg
    :whereabouts =>
      "On the sea ice, seventy miles from anything to eat, until the mothers come back."
    :wonder if @gossip_in_hand() is some(rumour) =>
      @pick(if rumour.is_word_for_word() { wonderings[1..] } else { wonderings[..] })
    :wonder => @pick(voice.on_anything)
  })

  @run_on()
}

// The rumour that's the subject, unless it's only a message or your own words said back.
fn Game.gossip_in_hand(self) -> Memory? {
  if not @meeting.is_on_rumour or @is_on_message() { return none }
  rumour = try @last_told()
  if @is_said_back(rumour) { none } else { rumour }
}

// The first is only true of a rumour that has been through the wind.
const wonderings: List<Text> = [
  "I know. I only had a word or two of it at first, but the rest stands to reason.",
  "It reminded me of something, when I heard it. It reminds me more every time.",
  "That's how I had it, anyway. You'd say, if you knew different?",
  "It makes you think. It's been round a few of us, mind.",
]

// Whether a question is about another father, or touches on this one's worry.
fn is_private(penguin: Penguin, question: Wording) -> Bool {
  question.words.any(word => word.father() is not none or penguin.holds_dear(word))
}

// Answers a private question.
fn Game.answer(edit self, question: Wording) {
  if @warmth() is not :wind {
    named = question.words.filter_map(word => word.father())
    if Penguin.all.first_where(father => named.has(father)) is some(other) {
      return @speak(voices.of(other).reputation)
    }

    if not @has_confessed() { return @share_worry() }
  }

  @react(question, is_question: true)
}
