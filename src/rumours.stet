// The rumours that reach you, and asking where they came from.
part of game

fn mentions(wording: Wording, about: [Word]) -> Bool {
  claim if result { not about.is_empty() }

  forms = Set.of(about.map(word => word.meaning.form))
  wording.words.any(word => forms.has(word.meaning.form))
}

const turns_till_fresh = 3  // Any sooner, and another version of a story would only be a repeat.

// Returns the memory that he would most like to tell you, of those you haven't heard in that form.
fn Game.best_rumour(self, about: [Word]) -> Memory? {
  claim if result is some(memory) { @storm.mind(@meeting.neighbour).memories.has(memory) }

  untold = @storm.mind(@meeting.neighbour).memories.filter(memory => {
    is_just_yours = memory.mends == 0 and @telling(memory).teller == you
    is_recent = @last_heard(memory) is some(turn) and @storm.turn - turn < turns_till_fresh
    is_repeat =
      @heard.any(told => not @is_said_back(told) and told.wording.gist() == memory.wording.gist())
    not is_just_yours and not is_repeat and (not is_recent or mentions(memory.wording, about))
  })

  untold.max_by(memory => {
    is_new_of_yours = memory.author == you and @last_heard(memory) is none
    (mentions(memory.wording, about), memory.mends > 0, is_new_of_yours, @appeal(memory))
  })
}

fn Game.telling(self, memory: Memory) -> read Telling { @storm.ledger.tellings[memory.heard_in] }

// Scraps don't count as hearing a story, and nor do your own words, since you'll want to know what
// they became.
fn Game.last_heard(self, memory: Memory) -> Turn? {
  latest = try @heard.last_where(told => {
    told.origin == memory.origin and not told.is_worn and not @is_said_back(told)
  })

  @telling(latest).turn
}

// He likes what he's fond of, and you like what doesn't sound like something you've heard.
fn Game.appeal(self, memory: Memory) -> Int {
  echoes =
    @heard.count(told => not @is_said_back(told) and mentions(told.wording, memory.wording.words))
  bonus = if memory.author == you { 6 } else { 0 }
  @storm.mind(@meeting.neighbour).fondness(memory) + bonus - 4 * echoes
}

// Every rumour that you hear comes through here, and so goes into the ledger.
fn Game.hear_rumour(edit self, memory: Memory) {
  require huddle.neighbour(you, @storm.turn) is not none
  proved require @storm.mind(@meeting.neighbour).memories.has(memory)

  heard_in = @storm.pass_on(@meeting.neighbour, memory)
  prove @storm.ledger.tellings[heard_in].hearer == you
  @heard.push(Memory { ..memory, heard_in })
  @meeting.is_on_rumour = true
}

fn Game.confide(edit self, memory: Memory) {
  require huddle.neighbour(you, @storm.turn) is not none
  proved require @storm.mind(@meeting.neighbour).memories.has(memory)
  claim @storm.ledger.tellings.last() is some(entry)
    and @storm.ledger.tellings.size == (old @storm.ledger.tellings).size + 1
    and entry.teller == @meeting.neighbour
    and entry.hearer == you
    and entry.wording == memory.wording
  claim @lines.last() is some(:speech(_, line)) and line.contains(memory.wording.text)

  @hear_rumour(memory)
  @meeting.rumours_told += 1
  text = memory.wording.text
  if @warmth() is :wind {
    @narrate("He is holding on to something that he heard. This is all that's left of it.")
    @speak(text)
  } else if memory.mends == 0 {
    news = if memory.is_correction() { "There's a correction going round. " } else { "" }
    template = "{news}Somebody has been saying, \"<words>\" I have that word for word, so far."
    @speak(phrase.quote(template, text))
  } else if @is_thawing() and @meeting.rumours_told == 1 {
    // The words that he kept come first, and any after the first may be ones that he has just
    // added.
    first = memory.wording.words.first_items(2)
    kept = if first.any(word => word.is_borrowed) { first[..1] } else { first }
    scraps = kept.map(word => word.spelling).join("... ")
    @narrate("He has just come in from the wind, and the ice is running off his face.")
    @speak("I had something to tell you. {words.capitalised(scraps)}... wait, it's coming back.")
    @speak(text)
  } else {
    @speak(phrase.lead_up(@pick(@voice().confides), text))
  }
}

fn Game.is_thawing(self) -> Bool {
  @storm.turn > 0 and huddle.warmth(@meeting.neighbour, @storm.turn - 1) is :wind
}

fn Game.give_news(edit self, question: Wording) {
  if @best_rumour(question.words) is some(memory) { return @confide(memory) }
  if @warmth() is :wind { return @speak("Nothing. All. Gone.") }
  @speak("Nothing that you haven't heard. Tell me something, and I'll see that it gets round.")
}

// Returns the last thing that he told you with any of these words in it.
fn Game.told_about(self, about: [Word]) -> Memory? {
  @heard.last_where(told => {
    @telling(told).teller == @meeting.neighbour and mentions(told.wording, about)
  })
}

fn Game.last_told(self) -> Memory? {
  @heard.last_where(told => @telling(told).teller == @meeting.neighbour)
}

// Returns the last thing that he told you, of those with the most of this subject in them.
fn Game.told_on(self, subject: [Text]) -> Memory? {
  claim if result is some(rumour) {
    @heard.has(rumour)
      and @telling(rumour).teller == @meeting.neighbour
      and rumour.wording.count_of(subject) > 0
  } else {
    every told in @heard {
      @telling(told).teller != @meeting.neighbour or told.wording.count_of(subject) == 0
    }
  }

  his = @heard.filter(told => @telling(told).teller == @meeting.neighbour)
  closest = try his.reversed().max_by(told => told.wording.count_of(subject))
  if closest.wording.count_of(subject) > 0 { closest } else { none }
}

fn Game.name_source(edit self, question: Wording) {
  // If you name a subject, he only traces a rumour that has some of it in.
  claim before Game.trace_back(_, rumour) {
    named = intent.subject_of(question.gist())
    named.is_empty() or rumour.wording.count_of(named) > 0
  }

  claim never uses Ledger.trail except [Game.trace_back]

  subject = intent.subject_of(question.gist())
  if not subject.is_empty() {
    if @told_on(subject) is some(rumour) { return @trace_back(rumour) }
    return @speak(if @warmth() is :wind { "No. Such. Thing." } else { "I told you no such thing." })
  }

  // "Who said my sister is missing?" names no subject, but still shows which rumour you mean.
  hints = question.words.filter(word => not intent.is_asking_verb(word.spelling))
  if (@told_about(hints) else @last_told()) is some(rumour) { return @trace_back(rumour) }
  if @warmth() is :wind { return @speak("Told. Me. What?") }
  @speak("If you mean what I've been saying, nobody told me. That's all my own.")
}

fn Game.trace_back(edit self, rumour: Memory) {
  // The first step is his telling you, and he only passes on what he was told.
  trail = @storm.ledger.trail(rumour.heard_in)
  if @warmth() is :wind {
    teller = words.capitalised(@name(trail[1].teller))
    is_just_now = trail[1].turn == @storm.turn
    return @speak(if is_just_now { "{teller}... just now." } else { "{teller}. Told. Me." })
  }

  @speak(@account_of(rumour, trail[1..]))
  origin = trail[trail.size - 1]
  if origin.teller == you {
    @narrate("What you said to {@name(origin.hearer)} was: \"{origin.wording.text}\"")
  }
}

// How he explains a trail that begins with his being told.
fn Game.account_of(self, rumour: Memory, trail: [Telling]) -> Text {
  told = trail[0]
  place = scenery.whereabouts(huddle.warmth(told.teller, told.turn))
  ago = @storm.turn - told.turn
  when = if ago == 0 { "just now" } else { "{place}, {ago.with_noun("shuffle", "shuffles")} back" }
  if told.teller == you {
    // He may have mended it back into just what you said.
    is_changed = rumour.wording.gist() != told.wording.gist()
    admission = if is_changed { " I'm afraid it has changed since." } else { "" }
    return "Why, you did, {when}.{admission}"
  }

  var account = "{@name(told.teller)} told me, {when}. What he said was, \"{phrase.with_stop(told.wording.text)}\""
  for at, step in trail[1..] {
    teller = if step.teller == @meeting.neighbour { "me" } else { @name(step.teller) }
    account.add("{if at == 0 { " He" } else { ", who" }} had it from {teller}")
  }

  author = trail[trail.size - 1].teller
  if trail.size > 1 { account.add(".") }
  if author == you { return "{account} Oh. So you'd know all about it." }
  if author == @meeting.neighbour {
    verdict = if rumour.is_word_for_word() { "I did say that." } else { "That isn't how I put it." }
    return "{account} Oh. Oh dear. {verdict}"
  }

  "{account} {@name(author)} didn't have it from anyone, so you might be gentle with him."
}

fn Game.name(self, father: Father) -> Text {
  if father == you { "you" } else { @storm.mind(father).penguin.title }
}
