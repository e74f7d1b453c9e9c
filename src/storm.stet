// The huddle as the storm goes on: whose turn it is where, and how rumours get about.
import random { Rng }
import ./cast { Penguin }
import ./huddle { Father, Turn, Warmth, you }
import ./ledger { Ledger, Telling }
import ./message { Message }
import ./mind { Memory, Mind }
import ./wind
import ./words { Wording }

part carrying

pub type Storm {
  pub readonly turn: Turn = 0,
  pub readonly ledger: Ledger = Ledger(),
  minds: List<Mind>,
  rng: Rng,
  pub readonly messages: List<Message> = [],  // in the order sent
  message_rng: Rng,  // Mending a message mustn't change how the gossip goes.
  pub readonly has_cleared: ProofOnly<Bool> = proof_only(false),
}
  claim @minds.size == penguins.size
  // Each penguin has had every turn so far, in the weather that the plan gives him.
  claim every at, father in penguins { huddle.follows_plan(father, @minds[at].felt, @turn) }
  // Until it clears, a penguin's memories are all worn while he's in the wind, and only then.
  claim not @has_cleared or @turn == huddle.turns - 1
  claim every at, father in penguins {
    every memory in @minds[at].memories {
      memory.is_worn == (not @has_cleared and huddle.warmth(father, @turn) is :wind)
        and (not memory.is_worn or wind.is_gasp(memory.wording))
    }
  }
  // Nobody remembers a thing that he wasn't told.
  claim every at, father in penguins {
    every memory in @minds[at].memories { was_told(@ledger.tellings, father, memory, @turn) }
  }
  // All that a penguin says of his own is his slip.
  claim every telling in @ledger.tellings {
    if telling.source is none and telling.teller != you {
      is_slip(@minds[index_of(telling.teller)].penguin, telling.wording)
    }
  }
  // Each message is with a father who was told it, and whom it has comforted if it could.
  claim every message in @messages { is_held(@ledger.tellings, @minds, message, @turn) }
  // No father has a rumour that began as a message.
  claim every at, _ in penguins {
    every memory in @minds[at].memories {
      every message in @messages { memory.origin != message.memory.origin }
    }
  }
  // No message is forgotten, and one that has arrived or been lost never moves again.
  claim every method {
    @messages.size >= (old @messages).size
      and every at, was in old @messages { @messages[at].is_later_than(was) }
  }
  claim every method { keeps_kindness(old self, self) }
  claim every method { (old @ledger.tellings).is_prefix_of(@ledger.tellings) }

// The ledger has this father being told it by now, and he has it as he heard it or as the weather
// has left it. If the wind has never touched it, it's word for word what its author said.
pub spec fn was_told(tellings: [Telling], father: Father, memory: Memory, turn: Turn) -> Bool {
  if not memory.origin <= memory.heard_in < tellings.size { return false }
  heard = tellings[memory.heard_in]
  said = tellings[memory.origin]
  heard.hearer == father
    and heard.turn <= turn
    and ledger.is_retelling(heard.wording, memory.wording)
    and said.source is none
    and said.teller == memory.author
    and (memory.is_worn or memory.mends > 0 or memory.wording == said.wording)
}

// It's whole, or as the wind leaves it.
spec fn is_slip(penguin: Penguin, wording: Wording) -> Bool {
  opaque
  if not words.parse(cast.slip(penguin)) returns _ { return false }
  whole = words.parse(cast.slip(penguin))
  wording == whole
    or (wind.scraps(penguin, whole.words) returns _
      and wording == wind.scraps(penguin, whole.words))
}

// Each father is still the same penguin, and still has any kind words that he had.
pub spec fn keeps_kindness(before: Storm, after: Storm) -> Bool {
  every father in penguins {
    was = before.mind(father)
    now = after.mind(father)
    now.penguin == was.penguin and (was.kindness is none or now.kindness == was.kindness)
  }
}

// Everyone but you.
pub const penguins: List<Father> = [0, 1, 2, 3, 5, 6, 7, 8]

pub fn Storm.new(seed: Int) -> Storm {
  claim result.turn == 0

  var rng = random.new(seed), order = Penguin.all.map(penguin => penguin)
  rng.shuffle(edit order)
  var minds = order.map(penguin => Mind(penguin))
  weather(edit minds, 0, edit rng)
  var storm = Storm { minds, rng, message_rng: random.stream(seed, 2) }
  storm.gossip()
  storm
}

// Where a father comes among the penguins.
fn index_of(father: Father) -> Size {
  require father != you

  if father < you { father } else { father - 1 }
}

// Only the storm changes a mind, so that its claims cover all that can happen to one.
pub fn Storm.mind(self, father: Father) -> read Mind { @minds[index_of(father)] }

pub fn Storm.father_of(self, penguin: Penguin) -> Father {
  claim result != you and @mind(result).penguin == penguin

  at = @minds.find_where(each => each.penguin == penguin) else panic("every penguin has a place")
  penguins[at]
}

pub fn Storm.warmth(self, father: Father) -> Warmth { huddle.warmth(father, @turn) }

// Once the wind has stopped, those who were in it have nothing more to pass on.
pub spec fn Storm.can_talk(self, father: Father) -> Bool {
  not @has_cleared or huddle.warmth(father, @turn) is not :wind
}

pub fn Storm.is_last_turn(self) -> Bool { @turn == huddle.turns - 1 }

pub fn Storm.shuffle(edit self) {
  require not @is_last_turn()
  claim before Ledger.say(_, teller, _, _) { teller != you }
  claim @turn == old @turn + 1
  claim @messages.size == (old @messages).size
    and every at, was in old @messages { has_moved_as_due(was, @messages[at], @turn) }
  claim only_messages_comfort(old self, self)

  @turn += 1
  weather(edit @minds, @turn, edit @rng)
  carry(edit @messages, edit @ledger, edit @minds, @turn, edit @message_rng)
  @gossip()
}

fn weather(edit minds: [Mind], turn: Turn, edit rng: Rng) {
  require minds.size == penguins.size
  claim every at, father in penguins {
    was = (old minds)[at]
    minds[at].has_weathered(was.memories, huddle.warmth(father, turn))
      and minds[at].felt == was.felt + [huddle.warmth(father, turn)]
      and minds[at].penguin == was.penguin
      and minds[at].kindness == was.kindness
  }

  for at, father in penguins { minds[at].weather(huddle.warmth(father, turn), edit rng) }
}

// The wind stops, so whoever was in it thaws.
pub fn Storm.clear(edit self) {
  proved require @is_last_turn()
  claim every father in penguins { huddle.is_fair(@mind(father).felt) } by {
    huddle.whole_plan_is_fair(father, @mind(father).felt)
  }

  claim every father in penguins {
    every memory in @mind(father).memories { not memory.is_worn }
  }

  @has_cleared = proof_only(true)
  for edit each in @minds { each.thaw(edit @rng) }
}

// You say something to the penguin beside you.
pub fn Storm.say(edit self, wording: Wording) { @begin_story(you, wording) }

fn Storm.begin_story(edit self, teller: Father, wording: Wording) {
  require not wording.words.is_empty()
  proved require teller == you or is_slip(@mind(teller).penguin, wording)
  proved require teller == you or @warmth(teller) is not :wind or wind.is_gasp(wording)
  proved require @can_talk(teller)

  story = @ledger.say(teller, @turn, wording)
  @deliver(Memory { story, origin: story, author: teller, heard_in: story, wording })
}

// You give the penguin beside you a new version of a story, in your own words.
pub fn Storm.correct(edit self, story: Size, wording: Wording) {
  require not wording.words.is_empty()
  proved require not @is_message(story)

  origin = @ledger.say(you, @turn, wording)
  @deliver(Memory { story, origin, author: you, heard_in: origin, wording })
}

// A penguin passes on a memory to whoever is beside him. Returns the new entry in the ledger.
pub fn Storm.pass_on(edit self, teller: Father, memory: Memory) -> Size {
  proved require teller != you and @mind(teller).memories.has(memory)
  proved require @can_talk(teller)
  claim result == (old @ledger.tellings).size and @ledger.tellings.size == result + 1
  claim @ledger.tellings[result] == Telling {
    turn: @turn,
    teller,
    hearer: @ledger.tellings[result].hearer,
    wording: memory.wording,
    source: memory.heard_in,
  }

  heard_in = @ledger.pass_on(teller, memory.heard_in, @turn, memory.wording)
  @deliver(Memory { ..memory, heard_in })
  heard_in
}

pub fn Storm.comfort(edit self, father: Father, kind_words: Str) {
  claim @mind(father).kindness == ((old self).mind(father).kindness else kind_words)

  @minds[index_of(father)].be_comforted(kind_words)
}

pub fn Storm.drop_version(edit self, father: Father, told: Memory) {
  @minds[index_of(father)].drop_version(told)
}

fn Storm.deliver(edit self, take memory: Memory) {
  proved require memory.heard_in < @ledger.tellings.size
  proved require was_told(@ledger.tellings, @ledger.tellings[memory.heard_in].hearer, memory, @turn)
  proved require @can_talk(@ledger.tellings[memory.heard_in].hearer)
  proved require every message in @messages { memory.origin != message.memory.origin }
  proved require not memory.is_worn
    or (@warmth(@ledger.tellings[memory.heard_in].hearer) is :wind and wind.is_gasp(memory.wording))

  hearer = @ledger.tellings[memory.heard_in].hearer
  warmth = @warmth(hearer)
  if hearer != you { @minds[index_of(hearer)].hear(memory, warmth) }
}

table rumours_per_turn(warmth: Warmth) -> Int {
  :wind     => 1
  :shoulder => 2
  :middle   => 3
}

// Every pair that you're not in talks among themselves.
fn Storm.gossip(edit self) {
  proved require not @has_cleared

  for teller in penguins {
    hearer = huddle.neighbour(teller, @turn) else continue
    if hearer == you { continue }
    @let_slip(teller)
    for _ in 0..rumours_per_turn(@warmth(teller)) {
      memory = @choose_rumour(teller, hearer) else break
      _ = @pass_on(teller, memory)
    }
  }
}

// Each penguin lets slip one thing of his own, to the first penguin that he stands beside.
fn Storm.let_slip(edit self, teller: Father) {
  proved require not @has_cleared
  claim before Ledger.say(_, speaker, _, _) { speaker != you }

  if @ledger.tellings.any(telling => telling.teller == teller and telling.source is none) { return }
  penguin = @mind(teller).penguin
  var wording = words.parse(cast.slip(penguin))
  if @warmth(teller) is :wind { wording = wind.scraps(penguin, wording.words) }
  @begin_story(teller, wording)
}

// He passes on what he's fondest of. You are new to the huddle, so your words are better gossip.
fn Storm.choose_rumour(edit self, teller: Father, hearer: Father) -> Memory? {
  claim if result is some(memory) { @mind(teller).memories.has(memory) }

  var best: Size? = none, best_appeal = -1
  for at in 0..@mind(teller).memories.size {
    whim = @rng.below(6)
    memory = @mind(teller).memories[at]
    told_by = @ledger.tellings[memory.heard_in].teller
    if told_by == hearer or not @mind(hearer).is_news(memory) { continue }

    var appeal = @mind(teller).fondness(memory) + whim
    if memory.mends > 0 { appeal += 3 }
    if memory.author == you { appeal += 7 }
    if memory.is_correction() { appeal += 10 }
    if appeal > best_appeal {
      best = at
      best_appeal = appeal
    }
  }

  @mind(teller).memories[try best]
}
