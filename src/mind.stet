// What one penguin remembers, and what the weather does to it.
import random { Rng }
import ./cast { Penguin }
import ./huddle { Father, Warmth, you }
import ./thaw
import ./wind
import ./words { Wording }

// `story`, `origin` and `heard_in` are entries in the ledger.
pub data Memory {
  story: Size,       // the first telling, which names the story
  origin: Size,      // where this version began, which is the same unless it was corrected
  heard_in: Size,    // the telling that brought it to him
  author: Father,    // who spoke at the origin
  wording: Wording,  // as he has it now
  is_worn: Bool = false,
  mends: Size = 0,  // how often it has been mended on its way
}

pub fn Memory.is_correction(self) -> Bool { @origin != @story }
pub fn Memory.is_first_hand(self) -> Bool { @heard_in == @origin }
pub fn Memory.is_word_for_word(self) -> Bool { not @is_worn and @mends == 0 }

pub type Mind {
  pub readonly penguin: Penguin,
  pub readonly memories: List<Memory> = [],
  pub readonly kindness: Text? = none,  // the first thing that you said to comfort him
  dropped: Map<Size, Size> = Map(),  // the origin of the version that he gave up, for each story
  pub readonly felt: ProofOnly<List<Warmth>> = proof_only([]),  // the weather of each of his turns
}
  // Nothing that happens to him, in the wind or out of it, takes away a word of your kindness.
  claim every method {
    if old @kindness is not none { @kindness == old @kindness }
  }

pub fn Mind.new(penguin: Penguin) -> Mind { Mind { penguin } }

pub fn Mind.memory_of(self, story: Size) -> read Memory? {
  @memories.first_where(memory => memory.story == story)
}

// He keeps one version of each story: the latest correction, or the one that has travelled further.
pub fn Mind.is_news(self, offered: Memory) -> Bool {
  if @dropped.get(offered.story) is some(origin) and offered.origin <= origin { return false }
  known = @memory_of(offered.story) else return true
  if offered.origin != known.origin { return offered.origin > known.origin }
  offered.mends > known.mends and not known.is_first_hand()
}

pub fn Mind.hear(edit self, take memory: Memory, warmth: Warmth) {
  // It takes the place of any other version, and in the wind it's worn as he hears it.
  claim @memories.last() is some(now)
    and @memories == (old @memories).filter(known => known.story != now.story) + [now]
    and if warmth is :wind {
      is_weathered(@penguin, :wind, old memory, now)
    } else {
      now == old memory
    }

  if warmth is :wind { wear_down(@penguin, edit memory) }
  @memories.retain(known => known.story != memory.story)
  @memories.push(memory)
}

// He gives up a version that he told, and won't take the story from anyone again unless it has been
// corrected since.
pub fn Mind.drop_version(edit self, told: Memory) {
  @dropped[told.story] = told.origin
  @memories.retain(known => known.origin != told.origin)
}

pub fn Mind.be_comforted(edit self, kind_words: Str) {
  claim @kindness is not none
  claim if old @kindness is none { @kindness == kind_words }

  if @kindness is none { @kindness = kind_words }
}

// Takes a turn in this weather.
pub fn Mind.weather(edit self, warmth: Warmth, edit rng: Rng) {
  claim @felt == old @felt + [warmth]
  claim @has_weathered(old @memories, warmth)

  @felt = proof_only(@felt + [warmth])
  if warmth is not :wind { return @thaw(edit rng) }
  for edit memory in @memories { wear_down(@penguin, edit memory) }
}

pub fn Mind.thaw(edit self, edit rng: Rng) {
  claim @has_weathered(old @memories, :middle)

  for edit memory in @memories { mend(@penguin, edit memory, edit rng) }
}

// He has all the memories that he had, and each has had a turn in this weather.
pub spec fn Mind.has_weathered(self, had: [Memory], warmth: Warmth) -> Bool {
  @memories.size == had.size
    and every at, was in had { is_weathered(@penguin, warmth, was, @memories[at]) }
}

// One spell in the wind wears a memory once, however many turns it lasts.
pub fn wear_down(penguin: Penguin, edit memory: Memory) {
  claim is_weathered(penguin, :wind, old memory, memory)

  if memory.is_worn { return }
  memory.wording = wind.scraps(penguin, memory.wording.words)
  memory.is_worn = true
}

pub fn mend(penguin: Penguin, edit memory: Memory, edit rng: Rng) {
  claim is_weathered(penguin, :middle, old memory, memory)

  if not memory.is_worn { return }
  memory.wording = thaw.mend(penguin, memory.wording.words, edit rng)
  memory.is_worn = false
  memory.mends += 1
}

// What a turn in this weather does to a memory. The wind leaves him his dearest words of a whole
// one, and out of it he mends a worn one from his own past. Nothing else changes.
pub spec fn is_weathered(penguin: Penguin, warmth: Warmth, was: Memory, now: Memory) -> Bool {
  if was.is_worn == (warmth is :wind) { return now == was }
  now == Memory { ..was, wording: now.wording, is_worn: not was.is_worn, mends: now.mends }
    and words.are_drawn_from(now.wording.words, was.wording.words)
    and if warmth is :wind {
      now.mends == was.mends
        and wind.is_gasp(now.wording)
        and wind.wear(penguin, was.wording.words) returns _
        and now.wording.words == wind.wear(penguin, was.wording.words)
    } else {
      now.mends == was.mends + 1 and thaw.is_mending(penguin, was.wording.words, now.wording)
    }
}

// How much a memory means to him, which is as much as its dearest word.
pub fn Mind.fondness(self, memory: Memory) -> Int {
  memory.wording.words.map(word => @penguin.care_for(word)).max() else 0
}

pub type Murmur = kindness(Text) | rumour(Memory) | own_thought

// What he tells his egg. If he can, he chooses a mended story that isn't among those `taken`.
pub fn Mind.murmur(self, speaks_of_you: Bool, taken: [Size]) -> Murmur {
  claim match result {
    :kindness(kind_words) => @kindness == kind_words
    :rumour(memory) => @memories.has(memory)
    :own_thought => @memories.is_empty()
  }

  if speaks_of_you and @kindness is some(kind_words) { return :kindness(kind_words) }
  dearest = @memories.max_by(memory => {
    (not taken.has(memory.story), memory.mends > 0, memory.author == you, @fondness(memory))
  })

  if dearest is some(memory) { :rumour(memory) } else { :own_thought }
}

test "a memory is whole until the wind, worn in it, and mended after" {
  var mind = Mind(:osk), rng = random.new(1)
  said = words.parse("I miss my sister's kitchen")
  mind.hear(Memory { story: 0, origin: 0, author: you, heard_in: 0, wording: said }, :middle)
  mind.weather(:shoulder, edit rng)
  expect mind.memories[0].wording == said

  for _ in 0..3 { mind.weather(:wind, edit rng) }
  expect mind.memories[0].wording.text == "Miss. Sister."

  mind.weather(:shoulder, edit rng)
  mended = copy mind.memories[0]
  expect mended.wording.text.starts_with("Somebody's sister") and mended.mends == 1
  mind.weather(:middle, edit rng)
  expect mind.memories == [mended]
}

test "with nothing remembered he murmurs his own thought, and otherwise never" {
  var mind = Mind(:osk)
  expect mind.murmur(true, []) == :own_thought

  // Even a story that another father has already murmured will do.
  memory = Memory { story: 0, origin: 0, author: you, heard_in: 0, wording: words.parse("Soup") }
  mind.hear(memory, :middle)
  expect mind.murmur(true, [0]) == :rumour(memory)
}
