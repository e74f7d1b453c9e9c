// Asking him what you told him.
part of game

// Returns the last thing that he had from your own lips, of the rumours that he still holds.
fn Game.latest_news(self) -> Memory? {
  claim if result is some(news) {
    @storm.mind(@meeting.neighbour).memories.has(news) and @had_from_you(news)
  }

  claim every memory in @storm.mind(@meeting.neighbour).memories {
    if @had_from_you(memory) { result is some(news) and news.origin >= memory.origin }
  }

  held = @storm.mind(@meeting.neighbour).memories
  yours = held.filter(memory => memory.author == you and memory.is_first_hand())
  yours.max_by(memory => memory.origin)
}

// He says it as he has it now, and you can then trace it or correct it as you would any rumour.
fn Game.say_back(edit self) {
  claim leaves_minds_alone(old self, self)
  claim says_back_news(old self, self)

  news = @latest_news() else {
    @meeting.is_on_rumour = false
    if @warmth() is :wind { return @speak("Nothing. From. You.") }
    return @speak("I've had no news from you.")
  }

  @hear_rumour(news)
  text = news.wording.text
  if @warmth() is :wind {
    @narrate("He points his beak at you. This is all that's left of what you told him.")
    @speak(text)
  } else if news.is_word_for_word() {
    @speak(phrase.quote("You told me, \"<words>\"", text))
  } else {
    lead = "I had this from you, but the wind has been at it."
    @speak(phrase.quote("{lead} What I have now is, \"<words>\"", text))
  }
}

// Whether a thing that you heard was only your own news, which he had added nothing to.
fn Game.is_said_back(self, told: Memory) -> Bool {
  told.author == you and told.mends == 0 and @telling(told).source == told.origin
}
