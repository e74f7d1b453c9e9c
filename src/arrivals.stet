// What your messages do for the father that they reach, and what he says of them.
part of game

// A kind message relieves a father who had confessed by the time that it arrived.
fn Game.relieve_by_message(edit self) {
  claim identical(self, Game { ..old self, relieved: @relieved, relieving: @relieving })

  for at, sent in @storm.messages {
    if sent.fate != :arrived(@storm.turn) or not sent.has_comforted() { continue }
    if @knows_the_worst_of(sent.recipient) and not @relieved.has(sent.recipient) {
      @relieved.add(sent.recipient)
      @relieving.add(at)
    }
  }
}

// Returns the messages that he has yet to bring up, in the order that they arrived.
fn Game.untold_messages(self) -> List<Size> {
  claim every at in result { @has_reached_him(at) }

  var arrivals = List<(Turn, Size)>()
  for at, sent in @storm.messages {
    :arrived(turn) = sent.fate else continue
    is_told = @heard.any(told => told.origin == sent.memory.origin)
    if sent.recipient == @meeting.neighbour and not is_told { arrivals.push((turn, at)) }
  }

  arrivals.sorted().map(((_, at)) => at)
}

// Once he has told you, you can trace it or correct it as you would a rumour.
fn Game.bring_up(edit self, at: Size) {
  require huddle.neighbour(you, @storm.turn) is not none
  proved require @has_reached_him(at) and @warmth() is not :wind
  claim @storm.messages == old @storm.messages

  memory = copy @storm.messages[at].memory
  lead = phrase.fill(@voice().brought, [("who", @name(@telling(memory).teller))])
  template = if memory.is_word_for_word() {
    "\"<words>\" Your very words."
  } else {
    "The wind had been at it, but what I have is, \"<words>\""
  }

  @speak(phrase.lead_up(lead, phrase.quote(template, memory.wording.text)))
  @heard.push(Memory { ..memory, heard_in: @storm.read_back(at) })
  @meeting.is_on_rumour = true
  if @relieving.has(at) { @speak(@worry().relief) }
}

// Whether the last thing that he told you was a message of yours.
fn Game.is_on_message(self) -> Bool { @last_told() is some(told) and @storm.is_message(told.story) }
