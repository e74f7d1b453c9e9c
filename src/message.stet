// Word that you send to one father: who has it, what the weather does to it, and where it goes
// next.
import random { Rng }
import ./cast { Penguin }
import ./huddle { Father, Turn, Warmth, you }
import ./mind { Memory }

pub type Fate = carried | lost | arrived(Turn)

// It's kept apart from its holder's memories, so that he can't gossip, confide or murmur it.
pub type Message {
  pub readonly recipient: Father,
  pub readonly is_kind: Bool,
  pub readonly holder: Father,
  pub readonly memory: Memory,  // as its holder has it
  pub readonly fate: Fate = :carried,
}

pub fn Message.new(
  recipient: Father,
  is_kind: Bool,
  holder: Father,
  take memory: Memory,
) -> Message {
  require recipient != you and holder != you and holder != recipient

  Message { recipient, is_kind, holder, memory }
}

// Whether it's kind, and has reached him without the wind ever touching it.
pub fn Message.has_comforted(self) -> Bool {
  @is_kind and @fate is :arrived(_) and @memory.is_word_for_word()
}

// Takes a turn in this weather. `penguin` is its holder.
pub fn Message.weather(edit self, penguin: Penguin, warmth: Warmth, edit rng: Rng) {
  if @fate is :lost { return }
  if warmth is not :wind { return mind.mend(penguin, edit @memory, edit rng) }
  if @fate is :arrived(_) { return }
  mind.wear_down(penguin, edit @memory)
  if @memory.wording.words.is_empty() { @fate = :lost }
}

// Returns the neighbour that its holder gives it to in this turn, or none if it stays where it is.
pub fn Message.next_holder(self, turn: Turn) -> Father? {
  if @fate is not :carried { return none }
  beside = try huddle.neighbour(@holder, turn)
  if beside == you { return none }
  if beside == @recipient { return beside }

  theirs = try huddle.next_meeting(beside, @recipient, turn)
  if huddle.next_meeting(@holder, @recipient, turn) is some(his) and his <= theirs { return none }
  beside
}

// `heard_in` is the entry in the ledger in which the new holder is told it.
pub fn Message.hand_to(edit self, hearer: Father, heard_in: Size, turn: Turn) {
  @holder = hearer
  @memory.heard_in = heard_in
  if hearer == @recipient { @fate = :arrived(turn) }
}
