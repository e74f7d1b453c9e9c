// Picks out the words of a remark that a penguin might hold on to.
import unicode
import ./cast { Penguin }
import ./lexicon { Entry, Kind, Mood, Pronoun }

part names, subjects

// Whether a noun is "somebody's sister", "the sea" or just "Anna".
pub type Article = owned | the | bare

pub data Word {
  spelling: Text,  // as it was heard
  meaning: Entry,
  article: Article = :the,
  is_plural: Bool = false,
  is_denied: Bool = false,    // It came after a "not".
  is_borrowed: Bool = false,  // A penguin supplied it from his own memories.
}

// Something that can be said, with its telling words in the order that they come.
pub data Wording {
  text: Text,
  words: List<Word>,
  unaddressed: Text? = none,  // the text without the name of the father that it was said to
}

// What was said, whoever it was said to.
pub fn Wording.gist(self) -> Str {
  if @unaddressed is some(text) { text } else { @text }
}

// Apart from those that a penguin supplied, these words were all among the earlier ones.
pub spec fn are_drawn_from(later: [Word], earlier: [Word]) -> Bool {
  every word in later {
    word.is_borrowed
      or any said in earlier { not said.is_borrowed and said.meaning == word.meaning }
  }
}

pub fn Word.is_noun(self) -> Bool { @meaning.kind.is_noun() }

pub fn Word.father(self) -> Penguin? { Penguin.from_name(@spelling.lower_ascii()) }

pub fn Word.pronoun(self) -> Pronoun {
  if @is_plural { :they } else { @meaning.pronoun }
}

pub fn Wording.has_mood(self, mood: Mood) -> Bool {
  @words.any(word => word.meaning.mood == mood and not word.is_denied)
}

// What the words so far lead a listener to expect next.
type Cue = opening | anything | my_noun | noun | verb | quality | whereabouts

table cue_after(word: Str) -> Cue? {
  "my" or "our"                    => :my_noun
  "a" or "an" or "the" or "your" or "his" or "her" or "their" => :noun
  "some" or "every"                => :noun
  "i" or "we" or "he" or "she" or "they" or "can" or "could" => :verb
  "will" or "would" or "should" or "must" or "to" => :verb
  "am" or "im" or "feel" or "felt" or "so" or "very" or "too" => :quality
  "in" or "at" or "from" or "near" => :whereabouts
  "not" or "never" or "just" or "always" or "often" or "still" => none
  "do" or "did" or "dont" or "own" or "favourite" or "favorite" => none
  "best" or "first" or "last"      => none
  else                             => :anything
}

// A word as it was typed, with any ending such as the "s" of "sister's" set apart.
data Token { typed: Text, lower: Text, ending: Text }

fn token(typed: Str) -> Token {
  (stem, rest) = typed.cut_last('\'')
  if rest is some(ending) and ending.lower_ascii() is "s" | "t" | "m" | "re" | "ve" | "ll" | "d" {
    return Token { typed: stem, lower: unicode.lower(stem), ending: ending.lower_ascii() }
  }

  Token { typed, lower: unicode.lower(typed), ending: "" }
}

fn is_in_word(c: Char) -> Bool {
  c is '\'' | '-' or not (c.is_space() or unicode.is_punctuation_or_symbol(c))
}

fn ends_clause(c: Char) -> Bool { c is '.' | '!' | '?' | ';' | ':' | ',' }

// An emoji leaves marks and invisible characters behind it, and no word begins with those.
fn trimmed(word: Str) -> Str {
  rest = unicode.split_prefix_where(word, c => only_joins(c) or is_mark(c)).1
  unicode.split_suffix_where(rest, c => only_joins(c)).0
}

fn only_joins(c: Char) -> Bool { c is '\'' | '-' or unicode.is_default_ignorable(c) }
fn is_mark(c: Char) -> Bool { unicode.category(c).label.starts_with("M") }

// Two hyphens are a dash, and don't join words as one does.
fn plainly_spelled(text: Str) -> Text { text.replace("’", "'").replace("--", "—") }

// Splits a text into words, without the punctuation around them.
pub fn split(text: Str) -> List<Text> {
  var found = List<Text>()
  for piece in unicode.split_where(plainly_spelled(text), c => not is_in_word(c)) {
    word = trimmed(piece)
    if not word.is_empty() { found.push(word) }
  }

  found
}

// Returns what comes before the first word, that word as it was typed, and what comes after it.
pub fn cut_word(text: Str) -> (Str, Str, Str) {
  claim text.ends_with(result.2)

  (gap, rest) =
    unicode.split_prefix_where(text, c => not is_in_word(c) or only_joins(c) or is_mark(c))
  var end = 0
  for c in rest.chars {
    if not (is_in_word(c) or c == '’') or rest[end..].starts_with("--") { break }
    end += c.utf8_size()
  }

  word = unicode.split_suffix_where(rest[..end], c => only_joins(c) or c == '’').0
  (gap, word, rest[word.size..])
}

// Returns what follows the first use of a word, less the punctuation after it. A mark that opens
// what follows, as a quotation mark does, belongs to that.
pub fn after(text: Str, word: Str) -> Str? {
  from text
  claim if result is some(later) { text.ends_with(later) }

  var rest = text
  while not rest.is_empty() {
    (_, next, later) = cut_word(rest)
    if next == word {
      gap = unicode.split_prefix_where(later, c => is_gap(c)).0
      return later[unicode.split_suffix_where(gap, c => is_opening(c)).0.size..]
    }

    rest = later
  }

  none
}

fn is_opening(c: Char) -> Bool {
  c is '"' | '\'' | '*' or unicode.category(c).label is "Ps" | "Pi"
}

// Just the words of a text, in lower case and without apostrophes.
pub fn plain(text: Str) -> Text { split(unicode.lower(text)).join(" ").replace("'", "") }

pub fn split_clauses(text: Str) -> List<Str> { unicode.split_where(text, c => ends_clause(c)) }

fn clauses(text: Str) -> List<List<Token>> {
  // Capitals only mark a name if the whole line isn't in them.
  source = if text == unicode.upper(text) { unicode.lower(text) } else { copy text }
  split_clauses(source).map(clause => split(clause).map(typed => token(typed)))
}

// Whether it names something after "my" or "our", as "my poor old dog" does and "my poor dear"
// doesn't. A word's article can't say, since a "dad" is somebody's with or without a "my".
pub fn Wording.names_something_of_yours(self) -> Bool {
  claim if result {
    any tokens in clauses(@gist()) {
      any this in tokens { this.lower is "my" | "our" }
    }
  }

  for tokens in clauses(@gist()) {
    var is_after_my = false
    for this in tokens {
      if this.lower is "my" | "our" {
        is_after_my = true
      } else if lexicon.is_qualifier(this.lower) {
        continue
      } else if lexicon.is_small(this.lower) or this.ending == "t" {
        is_after_my = false
      } else if is_after_my and not is_passed_over(this, :my_noun, none) {
        return true
      }
    }
  }

  false
}

pub fn parse(text: Str) -> Wording {
  var words = List<Word>(), seen = Set<Text>()
  for tokens in clauses(text) {
    for word in take parse_clause(tokens) {
      if seen.has(word.meaning.form) { continue }
      seen.add(word.meaning.form)
      words.push(word)
    }
  }

  Wording { text, words }
}

fn parse_clause(tokens: [Token]) -> List<Word> {
  var words = List<Word>(), cue = Cue.opening, is_denied = false
  for at, this in tokens {
    if this.ending == "t" or this.lower is "not" | "never" | "dont" | "isnt" { is_denied = true }
    if this.ending == "t" { continue }
    next = tokens.get(at + 1)
    if is_passed_over(this, cue, next) {
      cue = if this.ending == "m" { :quality } else { cue_after(this.lower) else cue }
      continue
    }

    word = Word { ..understand(this, cue, next), is_denied }
    is_denied = false

    // An adjective doesn't use up the "my" of "my old dog", unless no noun is coming, as in "the
    // cold froze my feet".
    if word.is_noun() or cue is not (:my_noun | :noun) or opens_with_deed(tokens[at + 1..]) {
      cue = if this.ending == "s" and cue is :my_noun { :my_noun } else { :anything }
    }

    words.push(word)
  }

  words
}

fn opens_with_deed(tokens: [Token]) -> Bool {
  [verb, next, ..] = tokens else return false
  (lexicon.is_verb(verb.lower) or lexicon.irregular_verb(verb.lower) is not none)
    and is_article(next)
}

fn is_article(this: Token) -> Bool { cue_after(this.lower) is some(:my_noun | :noun) }

fn is_passed_over(this: Token, cue: Cue, next: read Token?) -> Bool {
  if this.lower is "like" { return cue is not :verb }
  if lexicon.is_small(this.lower) { return true }
  if not this.lower.ends_with("ly") or lexicon.look_up(this.lower) is not none { return false }

  // It's an adverb, unless it's a name.
  if cue is :opening { not is_name(this, cue, next) } else { not is_capitalised(this.typed) }
}

fn understand(this: Token, cue: Cue, next: read Token?) -> Word {
  if Penguin.from_name(this.lower) is some(father) {
    meaning = Entry { kind: :person, form: father.title, pronoun: :he }
    return Word { spelling: father.title, meaning, article: :bare }
  }

  known = lexicon.look_up(this.lower)
  if (known is none or lexicon.is_also_name(this.lower)) and is_name(this, cue, next) {
    meaning = if cue is :whereabouts | :verb {
      Entry { kind: :place, form: this.typed }
    } else {
      Entry { kind: :person, form: this.typed, pronoun: :they }
    }

    return Word { spelling: this.typed, meaning, article: :bare }
  }

  meaning = known else guess(this.lower, cue, next)
  is_plural = meaning.kind.is_noun() and looks_plural(this.lower) and this.lower != "christmas"
  if is_capitalised(meaning.form) {
    return Word { spelling: capitalised(this.lower), meaning, article: :bare, is_plural }
  }

  article: Article = if this.lower is "home" | "work" {
    :bare
  } else if cue is :my_noun or (meaning.kind is :person and cue is not :noun) {
    :owned
  } else {
    :the
  }

  Word { spelling: this.lower, meaning, article, is_plural }
}

fn is_name(this: Token, cue: Cue, next: read Token?) -> Bool {
  if lexicon.is_verb(this.lower) { return false }
  if not is_capitalised(this.typed) or cue is :my_noun | :noun | :quality { return false }
  if cue is not :opening or this.ending is "s" | "ll" | "d" { return true }

  // Any word may have a capital here, so the next one has to decide.
  if lexicon.is_adverb(this.lower) { return false }
  following = next else return false
  is_unknown = not lexicon.is_known_verb(this.lower) or lexicon.is_also_name(this.lower)
  if is_unknown and lexicon.is_known_verb(following.lower + following.ending) { return true }
  not looks_plural(this.lower)
    and not this.lower.ends_with("ing")
    and (following.lower is "is" | "was" | "has" | "and" or following.lower.ends_with("ed"))
}

// Guesses at an unknown word from its ending and its company. If in doubt it's a thing, since
// anything at all can follow "the".
fn guess(word: Str, cue: Cue, next: read Token?) -> Entry {
  is_after_article = cue is :my_noun | :noun
  is_adjective =
    word.size > 5 and ["ful", "ous", "less", "able", "ible"].any(ending => word.ends_with(ending))
  is_participle = word.size > 4 and (word.ends_with("ing") or word.ends_with("ed"))
  if is_adjective or cue is :quality { return Entry { kind: :state, form: word } }

  has_object = next is some(after) and is_article(after)
  if not is_after_article and lexicon.irregular_verb(word) is some(verb) {
    is_deed = cue is :verb or has_object or not lexicon.is_usually_noun(word)
    return if is_deed { verb } else { Entry { kind: :thing, form: word } }
  }

  if is_participle and not is_after_article {
    // "I mended the fence" leaves something mended, but "I sneezed" leaves somebody sneezing.
    is_active = cue is :verb and not has_object
    return Entry { kind: :state, form: if is_active { with_ing(word) } else { word } }
  }

  if cue is :verb or (lexicon.is_verb(word) and not is_after_article) {
    return Entry { kind: :state, form: with_ing(word) }
  }

  Entry { kind: :thing, form: word }
}

fn with_ing(verb: Str) -> Text {
  if verb.ends_with("ing") and verb.size > 5 { return verb }
  if verb.size == 3 and verb.ends_with("ie") { return "{verb[..1]}ying" }
  if verb.ends_with("ee") or verb.ends_with("eed") or verb.ends_with("ss") { return "{verb}ing" }
  if verb.ends_with("ees") { return "{verb.trim_suffix("s")}ing" }
  for (ending, start) in [("ied", "y"), ("ies", "y"), ("ed", ""), ("es", ""), ("e", "")] {
    if verb.strip_suffix(ending) is some(stem) { return "{stem}{start}ing" }
  }

  // A short verb such as "knit" doubles its last letter.
  stem = verb.trim_suffix("s")
  shape = stem.bytes.map(letter => "aeiou".has(letter))
  is_short = shape.count(is_vowel => is_vowel) == 1 and shape.last_items(2) == [true, false]
  if is_short and stem.last_bytes(1) is "b" | "d" | "g" | "m" | "n" | "p" | "t" {
    return "{stem}{stem.last_bytes(1)}ing"
  }

  "{stem}ing"
}

fn looks_plural(noun: Str) -> Bool {
  if noun is "children" | "people" | "men" | "women" | "feet" | "mice" { return true }
  noun.ends_with("s") and not ["ss", "us", "is"].any(ending => noun.ends_with(ending))
}

fn is_capitalised(word: Str) -> Bool {
  for first in word.chars { return unicode.is_upper(first) }
  false
}

pub fn capitalised(text: Str) -> Text {
  first = unicode.first_graphemes(text, 1)
  unicode.upper(first) + text[first.size..]
}
