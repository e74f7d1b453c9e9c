// Word that you send to one father: who has it, what the weather does to it, and where it goes
// next.
import random { Rng }
import ./cast { Penguin }
import ./huddle { Father, Turn, Warmth, you }
import ./mind { Memory }
import ./wind

pub type Fate = carried | lost | arrived(Turn)

// It's kept apart from its holder's memories, so that he can't gossip, confide or murmur it.
pub type Message {
  pub readonly recipient: Father,
  pub readonly is_kind: Bool,
  pub readonly holder: Father,
  pub readonly memory: Memory,  // as its holder has it
  pub readonly fate: Fate = :carried,
}
  // It's never handed to you, and it has arrived just when the father it's for has it.
  claim @holder != you and @recipient != you and (@fate is :arrived(_)) == (@holder == @recipient)
  claim @memory.story == @memory.origin and @memory.author == you
  claim not @memory.is_worn or wind.is_gasp(@memory.wording)
  claim every method { @is_later_than(old self) }

// It's the same message, and if it had arrived or been lost, it has stayed where it was. Once it
// has arrived and is whole, nothing changes it.
pub spec fn Message.is_later_than(self, was: Message) -> Bool {
  @recipient == was.recipient
    and @is_kind == was.is_kind
    and @memory.origin == was.memory.origin
    and (was.fate is :carried or (@fate == was.fate and @holder == was.holder))
    and (was.fate is not :arrived(_) or was.memory.is_worn or @memory == was.memory)
}

// Whether its holder should hand it to this father in this turn.
pub spec fn Message.is_due_to(self, father: Father, turn: Turn) -> Bool {
  father != you
    and huddle.are_side_by_side(@holder, father, turn)
    and (father == @recipient or any later in turn + 1..huddle.turns {
      huddle.are_side_by_side(father, @recipient, later) and every sooner in turn + 1..=later {
        not huddle.are_side_by_side(@holder, @recipient, sooner)
      }
    })
}

pub fn Message.new(
  recipient: Father,
  is_kind: Bool,
  holder: Father,
  take memory: Memory,
) -> Message {
  require recipient != you and holder != you and holder != recipient
  proved require memory.story == memory.origin and memory.author == you and not memory.is_worn

  Message { recipient, is_kind, holder, memory }
}

// Whether it's kind, and has reached him without the wind ever touching it.
pub fn Message.has_comforted(self) -> Bool {
  @is_kind and @fate is :arrived(_) and @memory.is_word_for_word()
}

// Takes a turn in this weather. `penguin` is its holder.
pub fn Message.weather(edit self, penguin: Penguin, warmth: Warmth, edit rng: Rng) {
  claim @holder == old @holder

  // On its way it fares as any memory does. Once it has arrived it can only be mended.
  claim if old @fate is :lost or (old @fate is :arrived(_) and warmth is :wind) {
    @memory == old @memory
  } else {
    mind.is_weathered(penguin, warmth, old @memory, @memory)
  }

  claim if old @fate is :carried {
    @fate == if warmth is :wind and @memory.wording.words.is_empty() { :lost } else { :carried }
  }

  if @fate is :lost { return }
  if warmth is not :wind { return mind.mend(penguin, edit @memory, edit rng) }
  if @fate is :arrived(_) { return }
  mind.wear_down(penguin, edit @memory)
  if @memory.wording.words.is_empty() { @fate = :lost }
}

// Returns the neighbour that its holder gives it to in this turn, or none if it stays where it is.
pub fn Message.next_holder(self, turn: Turn) -> Father? {
  claim every father: Father {
    (result == father) == (@fate is :carried and @is_due_to(father, turn))
  }

  if @fate is not :carried { return none }
  beside = try huddle.neighbour(@holder, turn)
  if beside == you { return none }
  if beside == @recipient { return beside }

  theirs = try huddle.next_meeting(beside, @recipient, turn)
  if huddle.next_meeting(@holder, @recipient, turn) is some(his) and his <= theirs { return none }
  beside
}

// `heard_in` is the entry in the ledger in which the new holder is told it.
pub fn Message.hand_to(edit self, hearer: Father, heard_in: Size, turn: Turn) {
  proved require @fate is :carried
    and hearer != you
    and huddle.are_side_by_side(@holder, hearer, turn)

  @holder = hearer
  @memory.heard_in = heard_in
  if hearer == @recipient { @fate = :arrived(turn) }
}
