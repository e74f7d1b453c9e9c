// How a penguin fills the gaps in a worn memory from his own past.
import random { Rng }
import ./cast { Penguin }
import ./lexicon { Kind, Pronoun }
import ./pasts
import ./phrase
import ./words { Word, Wording }

// The parts that the kept words will play in the mended rumour.
data Roles { subject: Word?, others: List<Word>, states: List<Word> }

table prominence(kind: Kind) -> Int {
  :person         => 3
  :creature       => 2
  :food or :thing => 1
  else            => 0
}

fn cast_roles(kept: [Word]) -> Roles {
  var nouns = kept.filter(word => word.is_noun())
  lead = nouns.find_max_by(word => (not word.is_borrowed, prominence(word.meaning.kind)))
  subject: Word? = if lead is some(at) { nouns.remove(at) } else { none }
  Roles { subject, others: nouns, states: kept.filter(word => not word.is_noun()) }
}

// Returns a whole sentence that has every kept word in it.
pub fn mend(penguin: Penguin, kept: [Word], edit rng: Rng) -> Wording {
  claim is_mending(penguin, kept, result)
  claim words.are_drawn_from(result.words, kept)

  past = pasts.of(penguin)
  roles = cast_roles(kept)
  openings = if roles.states.is_empty() { past.fates } else { past.scenes }
  closings = if roles.others.is_empty() {
    past.endings
  } else if roles.others.all(word => word.meaning.kind is :place) {
    past.haunts
  } else {
    past.company
  }

  opening = recall(openings, kept, edit rng)
  closing = recall(closings, kept, edit rng)
  weave(kept, opening, closing)
}

// It's two of this penguin's own memories, woven round these words.
pub spec fn is_mending(penguin: Penguin, kept: [Word], wording: Wording) -> Bool {
  opaque
  past = pasts.of(penguin)
  any opening in past.scenes + past.fates {
    any closing in past.endings + past.haunts + past.company {
      weave(kept, opening, closing) returns _ and wording == weave(kept, opening, closing)
    }
  }
}

fn weave(kept: [Word], opening: Str, closing: Str) -> Wording {
  // All the kept words come first, in order, and any others are marked as his own.
  claim result.words.size >= kept.size
  claim every at, word in result.words {
    if at < kept.size {
      word.meaning == kept[at].meaning and word.is_borrowed == kept[at].is_borrowed
    } else {
      word.is_borrowed
    }
  }

  memory = "{opening}, {closing}"
  var held = kept.map(word => as_mended(word))
  for word in take borrowed_words(memory) {
    if not has_word(held, word) { held.push(word) }
  }

  sentence = fill_roles(memory.replace("[", "").replace("]", ""), cast_roles(kept))
  Wording { text: "{words.capitalised(sentence)}.", words: held }
}

// Picks a memory, and if he can, one that doesn't repeat a kept word.
fn recall(memories: [Text], kept: [Word], edit rng: Rng) -> Text {
  claim memories.has(result)

  fresh = memories.filter(memory => not borrowed_words(memory).any(word => has_word(kept, word)))
  rng.choice(fresh) else rng.choice(memories) else panic("he has memories of every kind")
}

fn has_word(held: [Word], word: Word) -> Bool {
  held.any(each => each.meaning.form == word.meaning.form)
}

fn borrowed_words(memory: Str) -> List<Word> {
  claim every word in result { word.is_borrowed }

  var found = List<Word>()
  for piece in memory.split('[') {
    (marked, some(_)) = piece.cut(']') else continue
    for word in words.parse(marked).words {
      found.push(Word { ..word, article: :the, is_borrowed: true })
    }
  }

  found
}

// "I miss" comes out of the thaw as "is missing", and any "not" has blown away.
fn as_mended(word: Word) -> Word {
  (first, last) = word.meaning.form.cut_last(' ')
  spelling = if word.is_noun() { word.spelling[..] } else { last else first }
  Word { ..word, spelling, is_denied: false }
}

fn fill_roles(memory: Str, roles: Roles) -> Text {
  pronoun: Pronoun = roles.subject.map(word => word.pronoun()) else :they
  is_plural = roles.subject?.is_plural else false
  who = roles.subject.map(word => phrase.noun(word, "somebody's")) else "somebody"
  others = roles.others.map(word => {
    phrase.noun(word, if word.meaning.kind is :person { "somebody's" } else { "the" })
  })

  phrase.fill(memory, [
    ("who", who),
    ("she", pronoun.subject),
    ("her", pronoun.object),
    ("is", if is_plural { "are" } else { "is" }),
    ("was", if is_plural { "were" } else { "was" }),
    ("has", if is_plural { "have" } else { "has" }),
    ("state", phrase.series(roles.states.map(word => word.meaning.form))),
    ("other", phrase.series(others)),
  ])
}
