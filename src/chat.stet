// Greetings and ordinary conversation.
part of game

fn Game.greet(edit self) {
  claim brings_up_kindness(old self, self)

  voice = @voice()
  is_stranger = not @met.has(@meeting.neighbour)
  if is_stranger { @narrate("Beside you is {voice.look}.") }
  if @storm.mind(@meeting.neighbour).kindness is some(kind_words) {
    @recall_kindness(kind_words)
  } else if @warmth() is :wind {
    @speak(@pick(voice.gasps))
  } else {
    @speak(if is_stranger { voice.hello } else { voice.hello_again })
  }

  if @warmth() is :wind { return }
  untold = @untold_messages()
  if not untold.is_empty() {
    for at in untold { @bring_up(at) }
  } else if @best_rumour([]) is some(memory) and memory.mends > 0 {
    @confide(memory)
  } else {
    @speak(@pick(voice.questions))
  }
}

fn Game.hear_remark(edit self, remark: Wording, is_question: Bool = false) {
  claim before Ledger.say(_, teller, _, wording) { teller == you and wording == remark }
  claim before Storm.say(_, wording) { wording == remark }
  claim before Storm.correct(_, _, wording) { wording == remark }
  claim starts_no_dispute(old self, self)

  if @meeting.is_on_rumour and @is_denial(remark) { return @hear_correction(remark) }
  if not remark.words.is_empty() { @storm.say(remark) }
  @react(remark, is_question)
}

fn Game.react(edit self, remark: Wording, is_question: Bool) {
  kept = wind.wear(@penguin(), remark.words)
  if @warmth() is :wind { return @gasp_back(kept) }

  @speak(if is_question { @pick(@voice().on_question) } else { @reaction(remark, kept) })
  @run_on()
}

fn Game.keep_quiet(edit self) {
  if @warmth() is :wind { return @gasp_back([]) }
  @narrate(@pick(silences))
  @run_on()
}

// In the wind he repeats what he caught of your remark, or once, what he has left of another's.
fn Game.gasp_back(edit self, caught: [Word]) {
  if @meeting.remarks == 1 and @best_rumour([]) is some(memory) { return @confide(memory) }
  @speak(if caught.is_empty() { @pick(@voice().gasps) } else { wind.gasp(caught) })
}

const silences: List<Text> = [
  "You say nothing, companionably.",
  "You both listen to the snow.",
  "You tuck your egg in a little further.",
  "You breathe, and he breathes.",
]

// He answers the mood of a remark if it has one, and otherwise the noun that he cares most about.
fn Game.reaction(edit self, remark: Wording, kept: [Word]) -> Text {
  voice = @voice()
  penguin = @penguin()
  dearest = kept.max_by(word => (word.is_noun(), penguin.care_for(word)))
    else return @pick(voice.on_anything)
  it = if dearest.is_noun() { phrase.noun(dearest, "your") } else { dearest.spelling }
  echo = if dearest.is_denied { "" } else { "{words.capitalised(it)}... " }
  if remark.has_mood(:heavy) { return echo + @pick(voice.on_sorrow) }
  if remark.has_mood(:glad) { return echo + @pick(voice.on_joy) }
  if not dearest.is_noun() { return echo + @pick(voice.on_anything) }

  musings = if dearest.meaning.kind is :person { voice.on_person } else { voice.on_thing }
  phrase.fill(@pick(musings), [("it", it)])
}

// He doesn't stop at an answer, least of all in the middle. But he starts nothing that you would
// have no time to reply to.
fn Game.run_on(edit self) {
  has_time = @meeting.remarks < remarks_per_turn - 1
  if has_time and not @meeting.has_shared_worry and not @has_confessed() {
    if @meeting.remarks > 0 or not @meeting.is_on_rumour { return @share_worry() }
  }

  if @warmth() is not :middle { return }
  if has_time and @meeting.rumours_told == 0 and @best_rumour([]) is some(memory) {
    return @confide(memory)
  }

  @speak(@pick(@voice().drowsy))
}
