// How your messages get about. Their tellings go into the same ledger as the rumours'.
part of storm

// You give the penguin beside you a message for another.
pub fn Storm.send(edit self, recipient: Father, is_kind: Bool, wording: Wording) {
  story = @ledger.say(you, @turn, wording)
  holder = @ledger.tellings[story].hearer
  memory = Memory { story, origin: story, author: you, heard_in: story, wording }
  var sent = Message(recipient, is_kind, holder, memory)
  sent.weather(@mind(holder).penguin, @warmth(holder), edit @message_rng)
  @messages.push(sent)
}

// The father that a message has reached tells it to you. Returns the new entry in the ledger.
pub fn Storm.read_back(edit self, at: Size) -> Size {
  message = @messages[at]
  @ledger.pass_on(message.holder, message.memory.heard_in, @turn, message.memory.wording)
}

// Whether an entry in the ledger is your sending a message.
pub fn Storm.is_message(self, entry: Size) -> Bool {
  @messages.any(message => message.memory.origin == entry)
}

// Each message has its turn in the weather, and then moves once at most.
fn carry(
  edit messages: [Message],
  edit ledger: Ledger,
  edit minds: [Mind],
  turn: Turn,
  edit rng: Rng,
) {
  for edit message in messages {
    teller = message.holder
    message.weather(minds[index_of(teller)].penguin, huddle.warmth(teller, turn), edit rng)
    hearer = message.next_holder(turn) else continue
    heard_in = ledger.pass_on(teller, message.memory.heard_in, turn, message.memory.wording)
    message.hand_to(hearer, heard_in, turn)
    if message.has_comforted() {
      minds[index_of(hearer)].be_comforted(message.memory.wording.text)
    }
  }
}
