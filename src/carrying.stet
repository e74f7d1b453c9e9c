// How your messages get about. Their tellings go into the same ledger as the rumours'.
part of storm

// You give the penguin beside you a message for another.
pub fn Storm.send(edit self, recipient: Father, is_kind: Bool, wording: Wording) {
  claim @messages.size == (old @messages).size + 1
  claim @messages.last() is some(added)
    and added.recipient == recipient
    and added.is_kind == is_kind
    and @ledger.tellings[added.memory.origin].wording == wording

  story = @ledger.say(you, @turn, wording)
  holder = @ledger.tellings[story].hearer
  memory = Memory { story, origin: story, author: you, heard_in: story, wording }
  var sent = Message(recipient, is_kind, holder, memory)
  sent.weather(@mind(holder).penguin, @warmth(holder), edit @message_rng)
  @messages.push(sent)
}

// The father that a message has reached tells it to you. Returns the new entry in the ledger.
pub fn Storm.read_back(edit self, at: Size) -> Size {
  proved require at < @messages.size and @messages[at].fate is :arrived(_)
  proved require huddle.neighbour(@messages[at].holder, @turn) == you
  proved require @warmth(@messages[at].holder) is not :wind
  claim was_told(@ledger.tellings, you, Memory { ..@messages[at].memory, heard_in: result }, @turn)

  message = @messages[at]
  @ledger.pass_on(message.holder, message.memory.heard_in, @turn, message.memory.wording)
}

// Whether an entry in the ledger is your sending a message.
pub fn Storm.is_message(self, entry: Size) -> Bool {
  @messages.any(message => message.memory.origin == entry)
}

// Each message has its turn in the weather, and then moves once at most.
fn carry(
  edit messages: [Message],
  edit ledger: Ledger,
  edit minds: [Mind],
  turn: Turn,
  edit rng: Rng,
) {
  proved require minds.size == penguins.size
  proved require every message in messages { is_held(ledger.tellings, minds, message, turn) }
  claim every at, was in old messages {
    is_held(ledger.tellings, minds, messages[at], turn)
      and has_moved_as_due(was, messages[at], turn)
  }

  claim only_adds_retellings((old ledger).tellings, ledger.tellings)
  claim only_arrivals_comfort(old minds, minds, messages, turn)

  for done in 0..messages.size {
    invariant every at, was in old messages {
      is_held(ledger.tellings, minds, messages[at], turn)
        and if at < done { has_moved_as_due(was, messages[at], turn) } else { messages[at] == was }
    }

    carry_one(edit messages[done], edit ledger, edit minds, turn, edit rng)
  }
}

fn carry_one(
  edit message: Message,
  edit ledger: Ledger,
  edit minds: [Mind],
  turn: Turn,
  edit rng: Rng,
) {
  proved require minds.size == penguins.size and is_held(ledger.tellings, minds, message, turn)
  claim is_held(ledger.tellings, minds, message, turn)
  claim has_moved_as_due(old message, message, turn)
  claim only_adds_retellings((old ledger).tellings, ledger.tellings)
  claim only_arrivals_comfort(old minds, minds, [message], turn)

  teller = message.holder
  message.weather(minds[index_of(teller)].penguin, huddle.warmth(teller, turn), edit rng)
  hearer = message.next_holder(turn) else return
  heard_in = ledger.pass_on(teller, message.memory.heard_in, turn, message.memory.wording)
  message.hand_to(hearer, heard_in, turn)
  if message.has_comforted() {
    minds[index_of(hearer)].be_comforted(message.memory.wording.text)
  }
}

// Its holder was told it, and has a kindness if this was one.
spec fn is_held(tellings: [Telling], minds: [Mind], message: Message, turn: Turn) -> Bool {
  if message.holder == you or minds.size != penguins.size { return false }
  was_told(tellings, message.holder, message.memory, turn)
    and (not message.has_comforted() or minds[index_of(message.holder)].kindness is not none)
}

// It has gone to the neighbour that it was due to, if there was one, unless the wind has left it no
// words.
spec fn has_moved_as_due(was: Message, now: Message, turn: Turn) -> Bool {
  if not now.is_later_than(was) { return false }
  if was.fate is not :carried { return true }
  if now.fate is :lost {
    return now.holder == was.holder
      and huddle.warmth(was.holder, turn) is :wind
      and now.memory.wording.words.is_empty()
  }

  if now.holder != was.holder { return was.is_due_to(now.holder, turn) }
  every father: Father { not was.is_due_to(father, turn) }
}

pub spec fn only_adds_retellings(before: [Telling], after: [Telling]) -> Bool {
  before.is_prefix_of(after)
    and every at in before.size..after.size { after[at].source is not none }
}

// Nothing has changed in any mind, except that one with no kindness may have gained one of these
// messages, which arrived in this turn.
spec fn only_arrivals_comfort(
  before: [Mind],
  after: [Mind],
  messages: [Message],
  turn: Turn,
) -> Bool {
  if before.size != penguins.size or after.size != penguins.size { return false }
  every at, father in penguins {
    was = before[at]
    now = after[at]
    now.penguin == was.penguin
      and now.memories == was.memories
      and now.felt == was.felt
      and (now.kindness == was.kindness
        or (was.kindness is none and any message in messages {
          message.fate == :arrived(turn) and is_kindness(message, father, now)
        }))
  }
}

// His kindness is this message, which was kind, was for him, and was never touched by the wind. By
// `was_told`, it then reads just as the ledger has you saying it.
spec fn is_kindness(message: Message, father: Father, his: Mind) -> Bool {
  message.recipient == father
    and message.is_kind
    and not message.memory.is_worn
    and message.memory.mends == 0
    and his.kindness == message.memory.wording.text
}

// If a father has gained a kindness, it's a message that has arrived in one of the turns between.
pub spec fn only_messages_comfort(before: Storm, after: Storm) -> Bool {
  every father in penguins {
    after.mind(father).kindness == before.mind(father).kindness or any message in after.messages {
      message.fate is :arrived(turn)
        and before.turn < turn <= after.turn
        and is_kindness(message, father, after.mind(father))
    }
  }
}
