// Lines that borrow the words of comfort, and mean the opposite.
part of intent

// These are as kind or as cruel as whatever finishes them.
const open_ended = phrases_of("i hope you, i hope your egg, youll be a, youll be an, youre doing")
const bad_words = """
  die dies dead break breaks broken crack cracks smash smashes shatter shatters freeze freezes drown
  drowns starve starves rot rots choke chokes suffer suffers perish perishes fail fails killed eaten
  bad badly terrible terribly awful horrible horribly dreadful poorly rotten lousy rubbish useless
  hopeless worthless pathetic stupid worse worst wrong failure disaster disgrace burden idiot
  """

// A bad word is about something else after one of these, as in "You're doing well in bad weather".
const turning_words = """
  not no neither nor without but if when while though although because before after until despite
  less good great fine well better best what whats something
  """
const subjects = "i you he she we they"
const reporting_words = "think thinks believe say says said that"
const pointing_words = "the this that these those my your his her our their"

// A "not" reaches across these, as in "I don't think your egg will hatch".
const bridging_words = """
  really even ever at all very so exactly a bit little is will be going gonna want to it he she they the
  your egg {reporting_words}
  """

// One that has a "not" of its own, as "Don't worry" has, is never denied.
const kind_phrases = phrases_of(comforting).filter(phrase => not phrase.has("not"))

// There's nothing unkind in denying these.
const deniable = phrases_of("""
  your fault, anyone would, be sorry, i understand, im sure, im going to be, youre doing this alone,
  youre doing it alone, {not_comforting}
  """)

table spelled_in_full(word: Str) -> Str {
  "im"                              => "i am"
  "ill"                             => "i will"
  "youre"                           => "you are"
  "youll"                           => "you will"
  "its"                             => "it is"
  "itll"                            => "it will"
  "isnt"                            => "is not"
  "arent"                           => "are not"
  "wont"                            => "will not"
  "cant" or "cannot"                => "can not"
  "dont" or "doesnt" or "didnt"     => "not"
  "wasnt" or "wouldnt" or "couldnt" => "not"
  "never" or "nobody" or "nothing"  => "not"
  else                              => word
}

// The words of a text, spelled so that a denied phrase is the phrase itself with a "not" put in.
fn spelled_out(text: Str) -> List<Text> {
  var line = " {words.plain(text)} "
  for denial in [" do not ", " no one ", " no longer "] { line = line.replace(denial, " not ") }
  line.words().list().flat_map(word => spelled_in_full(word).words().map(each => "{each}"))
}

// Leaves out those that are tied to the start of a line.
fn phrases_of(list: Str) -> List<List<Text>> {
  list.split(',').filter(phrase => not phrase.has('^')).map(phrase => spelled_out(phrase))
}

// Whether a line denies a kind phrase, or finishes an open-ended one with a bad word.
fn is_cruel(typed: Str) -> Bool {
  typed.split_in(stops).any(sentence => is_cruel_sentence(sentence))
}

const stops = ascii_set(".!?")

fn is_cruel_sentence(sentence: Str) -> Bool {
  clauses = words.split_clauses(sentence)
  var line = Spelled {}
  for number, clause in clauses {
    line.words.append(spelled_out(clause))
    line.clause_of.grow_to(line.words.size, number)
  }

  line.cruel_clauses().any(number => is_aimed_at_him(clauses[number]))
}

// "Who told you I don't love you?" isn't, and nor is "My dad will never come back".
fn is_aimed_at_him(clause: Str) -> Bool {
  if request_in(clause) is not none { return false }
  is_news = words.parse(clause).words.first() is some(word) and word.article is not :the
  not is_news or has_any(as_phrase(clause), meant_for_him)
}

// A sentence, and the number of each word's clause. A phrase may run across a comma, as comfort's
// do, but a comma ends the reach of a "not", and the search for a bad word.
data Spelled { words: List<Text> = [], clause_of: List<Size> = [] }

fn Spelled.cruel_clauses(self) -> Set<Size> {
  var cruel = Set<Size>(), denial: Size? = none
  for at, word in @words {
    if denial is not none and @starts_afresh(at) { denial = none }
    if @is_cruel_at(at, denial) { cruel.add(@clause_of[at]) }
    if word == "not" {
      denial = if @denies_what_follows(at) { at } else { none }
    } else if denial is not none {
      is_bridge = bridging_words.words().has(word) and @end_of(deniable, at, denial) is none
      if not is_bridge or @ends_clause(at) { denial = none }
    }
  }

  cruel
}

// `denial` is the place of any "not" that reaches this word.
fn Spelled.is_cruel_at(self, at: Size, denial: Size?) -> Bool {
  if denial is none {
    return @end_of(open_ended, at, none) is some(end) and @goes_badly(end)
  }

  if @end_of(deniable, at, denial) is not none { return false }
  if @end_of(open_ended, at, denial) is some(end) { return not @goes_badly(end) }
  @end_of(kind_phrases, at, denial) is not none
}

// The "I" of "Not at all I'm here" does, and that of "I don't think I love you" doesn't.
fn Spelled.starts_afresh(self, at: Size) -> Bool {
  (subjects.words().has(@words[at]) or @words[at] == "it")
    and not reporting_words.words().has(@words[at - 1])
}

// A "not" doesn't in "Why not lean on me" or "It's not that I don't love you".
fn Spelled.denies_what_follows(self, at: Size) -> Bool {
  if @ends_clause(at) { return false }
  lead = @words[..at].last_items(4).join(" ")
  not lead.ends_with("why") and not has_any(lead, "not that i")
}

// Where one of these phrases ends, if it begins at this word, or began just before the denial and
// goes on here.
fn Spelled.end_of(self, phrases: [List<Text>], at: Size, denial: Size?) -> Size? {
  for phrase in phrases {
    if @words[at..].starts_with(phrase) { return at + phrase.size }

    gap = denial else continue
    for cut in 1..phrase.size {
      is_begun = @words[..gap].ends_with(phrase[..cut]) and not @ends_clause(gap - 1)
      if is_begun and @words[at..].starts_with(phrase[cut..]) { return at + phrase.size - cut }
    }
  }

  none
}

// Whether the words from here come to a bad one before they turn to something else.
fn Spelled.goes_badly(self, start: Size) -> Bool {
  for at in start..@words.size {
    word = @words[at]
    if turning_words.words().has(word) or subjects.words().has(word) { return false }
    is_close = at <= start + 1  // "You're doing the wrong thing"
    if bad_words.words().has(word) and (is_close or not @only_names_something(at)) { return true }
    if @ends_clause(at) { return false }
  }

  false
}

// As in "I hope you get through this awful night", or "I hope you get a break".
fn Spelled.only_names_something(self, at: Size) -> Bool {
  previous = @words[at - 1]
  (pointing_words.words().has(previous) and not @ends_clause(at))
    or (previous == "a" and @words[at] == "break")
}

fn Spelled.ends_clause(self, at: Size) -> Bool { @clause_of.get(at + 1) != @clause_of[at] }
