// What one penguin remembers, and what the weather does to it.
import random { Rng }
import ./cast { Penguin }
import ./huddle { Father, Warmth, you }
import ./thaw
import ./wind
import ./words { Wording }

// `story`, `origin` and `heard_in` are entries in the ledger.
pub data Memory {
  story: Size,       // the first telling, which names the story
  origin: Size,      // where this version began, which is the same unless it was corrected
  heard_in: Size,    // the telling that brought it to him
  author: Father,    // who spoke at the origin
  wording: Wording,  // as he has it now
  is_worn: Bool = false,
  mends: Int = 0,  // how often it has been mended on its way
}

pub fn Memory.is_correction(self) -> Bool { @origin != @story }

pub type Mind {
  pub readonly penguin: Penguin,
  pub readonly memories: List<Memory> = [],
  pub readonly kindness: Text? = none,  // the first thing that you said to comfort him
  dropped: Map<Size, Size> = Map(),  // the origin of the version that he gave up, for each story
  pub readonly felt: ProofOnly<List<Warmth>> = proof_only([]),  // the weather of each of his turns
}
  // Nothing that happens to him, in the wind or out of it, takes away a word of your kindness.
  claim every method {
    if old @kindness is not none { @kindness == old @kindness }
  }

pub fn Mind.new(penguin: Penguin) -> Mind { Mind { penguin } }

pub fn Mind.memory_of(self, story: Size) -> read Memory? {
  @memories.first_where(memory => memory.story == story)
}

// He keeps one version of each story: the latest correction, or the one that has travelled further.
pub fn Mind.is_news(self, offered: Memory) -> Bool {
  if @dropped.get(offered.story) is some(origin) and offered.origin <= origin { return false }
  known = @memory_of(offered.story) else return true
  if offered.origin != known.origin { return offered.origin > known.origin }
  was_there = known.heard_in == known.origin
  offered.mends > known.mends and not was_there
}

pub fn Mind.hear(edit self, take memory: Memory, warmth: Warmth) {
  if warmth is :wind { wear_down(@penguin, edit memory) }
  @forget(memory.story)
  @memories.push(memory)
}

// He gives up a story, and won't take it from anyone again unless it has been corrected.
pub fn Mind.drop_story(edit self, story: Size) {
  if @memory_of(story)?.origin is some(origin) { @dropped[story] = origin }
  @forget(story)
}

fn Mind.forget(edit self, story: Size) { @memories.retain(known => known.story != story) }

pub fn Mind.be_comforted(edit self, kind_words: Str) {
  claim @kindness is not none
  claim if old @kindness is none { @kindness == kind_words }

  if @kindness is none { @kindness = kind_words }
}

// Takes a turn in this weather.
pub fn Mind.weather(edit self, warmth: Warmth, edit rng: Rng) {
  claim @felt == old @felt + [warmth]
  claim @feels(warmth)

  @felt = proof_only(@felt + [warmth])
  if warmth is not :wind { return @thaw(edit rng) }
  for edit memory in @memories { wear_down(@penguin, edit memory) }
}

// His memories are all worn in the wind, and none is out of it.
pub spec fn Mind.feels(self, warmth: Warmth) -> Bool {
  every memory in @memories { memory.is_worn == (warmth is :wind) }
}

pub fn Mind.thaw(edit self, edit rng: Rng) {
  claim every memory in @memories { not memory.is_worn }

  for edit memory in @memories {
    if not memory.is_worn { continue }
    memory.wording = thaw.mend(@penguin, memory.wording.words, edit rng)
    memory.is_worn = false
    memory.mends += 1
  }
}

// One spell in the wind wears a memory once, however many turns it lasts.
fn wear_down(penguin: Penguin, edit memory: Memory) {
  if memory.is_worn { return }
  kept = wind.wear(penguin, memory.wording.words)
  memory.wording = Wording { text: wind.gasp(kept), words: kept }
  memory.is_worn = true
}

// How much a memory means to him, which is as much as its dearest word.
pub fn Mind.fondness(self, memory: Memory) -> Int {
  memory.wording.words.map(word => @penguin.care_for(word)).max() else 0
}

pub type Murmur = kindness(Text) | rumour(Memory) | own_thought

// What he tells his egg. If he can, he chooses a mended story that isn't among those `taken`.
pub fn Mind.murmur(self, speaks_of_you: Bool, taken: [Size]) -> Murmur {
  claim match result {
    :kindness(kind_words) => @kindness == kind_words
    :rumour(memory) => @memories.has(memory)
    :own_thought => @memories.is_empty()
  }

  if speaks_of_you and @kindness is some(kind_words) { return :kindness(kind_words) }
  dearest = @memories.max_by(memory => {
    (not taken.has(memory.story), memory.mends > 0, memory.author == you, @fondness(memory))
  })

  if dearest is some(memory) { :rumour(memory) } else { :own_thought }
}

test "a memory is whole until the wind, worn in it, and mended after" {
  var mind = Mind(:osk), rng = random.new(1)
  said = words.parse("I miss my sister's kitchen")
  mind.hear(Memory { story: 0, origin: 0, author: you, heard_in: 0, wording: said }, :middle)
  mind.weather(:shoulder, edit rng)
  expect mind.memories[0].wording == said

  for _ in 0..3 { mind.weather(:wind, edit rng) }
  expect mind.memories[0].wording.text == "Miss. Sister."

  mind.weather(:shoulder, edit rng)
  mended = copy mind.memories[0]
  expect mended.wording.text.starts_with("Somebody's sister") and mended.mends == 1
  mind.weather(:middle, edit rng)
  expect mind.memories == [mended]
}
