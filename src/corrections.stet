// Setting a penguin right about a rumour.
part of game

// Whether a remark puts a "not" before a word of his last rumour, as in "my sister isn't missing".
// He may bring up several messages at once, so any of those will do too.
fn Game.is_denial(self, remark: Wording) -> Bool {
  claim if result { not remark.words.is_empty() }

  denied = remark.words.filter(word => word.is_denied)
  if @last_told() is some(rumour) and mentions(rumour.wording, denied) { return true }
  @heard.any(told => {
    is_fresh = @telling(told).turn == @storm.turn
    is_fresh and @storm.is_message(told.story) and mentions(told.wording, denied)
  })
}

fn Game.hear_doubt(edit self, said: Wording) {
  if @meeting.is_on_rumour { @hear_correction(said) } else { @hear_remark(said) }
}

fn Game.hear_correction(edit self, said: Wording) {
  claim before Ledger.say(_, teller, _, wording) { teller == you and wording == said }
  claim before Storm.say(_, wording) { wording == said }
  claim before Storm.correct(_, _, wording) { wording == said }
  claim said.words.is_empty() or starts_no_dispute(old self, self)

  rumour = @told_about(said.words) else @last_told() else return @hear_remark(said)
  if not said.words.is_empty() { return @accept_correction(rumour, said) }

  @meeting.disputed = rumour
  @speak(if @warmth() is :wind { "No? How, then?" } else { "No? How does it really go, then?" })
}

// Whether a line is no answer when he has asked for your version. "That's rubbish" does answer him,
// though it gives him none.
fn changes_subject(meant: Intent, said: Wording) -> Bool {
  match meant {
    :ask_news | :ask_source | :ask_trouble | :ask_what_you_said => true
    :comfort | :message(_, _) => true
    :small_talk(topic) => topic is not :wonder
    :question => intent.opens_as_question(said.gist())
    else => false
  }
}

// Your version replaces his, and chases the old one round the huddle. If you have none to give, he
// drops the version that he told you. Your version of a message goes no further than him.
fn Game.accept_correction(edit self, rumour: Memory, said: Wording) {
  claim before Ledger.say(_, teller, _, wording) { teller == you and wording == said }
  claim @meeting.disputed is none

  if said.words.is_empty() { return @drop_rumour(rumour) }
  @meeting.disputed = none
  @meeting.is_on_rumour = false
  is_message = @storm.is_message(rumour.story)
  if not is_message { @storm.correct(rumour.story, said) }
  if @warmth() is :wind { return @speak(wind.gasp(wind.wear(@penguin(), said.words))) }
  if is_message { return @speak(phrase.quote(@voice().set_right, said.text)) }
  @speak(@voice().corrected)
  @speak("\"{phrase.with_stop(said.text)}\" There. I'll send that round after the other one.")
}

fn Game.drop_rumour(edit self, rumour: Memory) {
  claim @meeting.disputed is none

  @meeting.disputed = none
  @meeting.is_on_rumour = false
  is_message = @storm.is_message(rumour.story)
  if not is_message { @storm.drop_version(@meeting.neighbour, rumour) }
  if @warmth() is :wind { return @speak("Dropping. It.") }
  @speak(if is_message { "Then I won't go by it." } else { "Then I'll stop telling it." })
}
