// What you mean by a line.
import ./cast { Penguin }
import ./lexicon
import ./words { Wording }

part cruelty, errands

// A doubt is a line such as "No, she's fine", which only corrects him if he has just told a rumour.
pub type Intent =
  | help
  | look
  | quit
  | shuffle
  | unknown_command
  | incomplete_message
  | message(recipient: Penguin, tone: Tone)
  | silence
  | ask_news
  | ask_source
  | ask_trouble
  | ask_what_you_said
  | comfort
  | correction
  | doubt
  | small_talk(SmallTalk)
  | question
  | remark

pub type SmallTalk = name | egg | whereabouts | insult | hello | goodbye | thanks | wonder

// Each list has phrases in lower case and without apostrophes, separated by commas. A ^ stands for
// the start of the line, and a $ for its end.
const asking_source = """
  ^ who told, who told you, who told him, ^ who said, who said that, ^ who says, says who,
  whos saying, whos been saying, who gave you, from whom,
  from who $, where did you hear, whered you hear, where did you get that, how do you know,
  where did that come from, who did you hear, who did you get, who started, how did you hear,
  ^ who $
  """
const asking_verbs = "started began spread mentioned passed repeated"
const asking_news = """
  any news, the news $, ^ news $, whats new, any gossip, ^ gossip $, the gossip, any rumours,
  any rumors, have you heard $, what have you heard, heard anything, what did you hear,
  tell me something, tell me a story, tell me a rumour, tell me a rumor, what else $, anything else $
  """
const asking_trouble = """
  whats wrong, what is wrong, the matter $, are you ok, are you okay, are you all right,
  are you alright, ^ you ok, ^ you okay, ^ you alright, how are you, how do you feel, on your mind,
  bothering you, troubling you, worrying you, are you worried, are you afraid, are you scared,
  tell me more, tell me about it, tell me about yourself, you can tell me, ^ go on, what happened $,
  what do you mean, ^ why $, why do you ask, talk about it, something wrong, anything wrong
  """
const asking_what_you_said = """
  ^ what did i tell you $, ^ what did i just tell you $, ^ what did i say $, ^ what did i just say $,
  ^ do you remember what i told you $, ^ do you remember what i just told you $,
  ^ do you remember what i said $, ^ do you remember what i just said $
  """
const comforting = """
  there there, its ok, its okay, its alright, its all right, thats ok, thats okay, thats alright,
  it is ok, it is okay, it is all right, it is alright, be ok, be okay, be alright, be all right,
  be fine, dont worry, do not worry, dont be sad, dont be afraid, dont be scared, dont cry,
  dont blame, dont give up, im sorry, i am sorry, ^ sorry $, so sorry, sorry to hear, sorry about,
  sorry for your, im here, i am here, im with you, ive got you, not alone, your fault, ^ hug, ^ hugs,
  a hug, hug you, hugs you, sounds awful, sounds terrible, sounds lonely,
  cuddle, poor you, you poor, poor thing, cheer up, chin up, take heart, hang in there, lean on me,
  youre doing, you are doing, you did your best, you did nothing wrong, youre a good,
  you are a good, youll be a, you will be a, youre brave, you are brave, youre safe, you are safe,
  proud of you, believe in you, i love you, i like you, care about you, i understand, forgive you,
  forgive yourself, must be hard, must be so, must be awful, must hurt, sounds hard, you belong,
  you matter, ill stay, ill be here, never be alone,
  i will stay, ill help, ill stand, well get through, youll make it,
  you can do it, youll find, youll know, youll remember, shell come, hell come, will come back,
  shell know, shell find, will hatch, anyone would, happens to everyone, no shame,
  ^ comfort, im sure he, im sure she, im sure it, im sure you, im sure they, im sure your,
  im sure hes, im sure shes, im sure its, im sure youll, ^ there now, ^ shh, i hope he, i hope she,
  i hope you, i hope your, i hope they
  """
const not_comforting = """
  wont be ok, wont be okay, wont be fine, wont be alright, not be ok, not be fine, never be ok,
  never be okay, ill be ok, ill be okay, ill be fine, ill be alright, i will be fine, comfort food,
  sorry i
  """
const blaming = "its your fault, thats your fault, is your fault, was your fault, all your fault"
const denying = "not, never, none, nobody, no one, nothing, dont, isnt, wasnt"
const meant_for_him = "you, your, youre, youll, yourself, there there, hug, hugs"
const correcting = """
  thats wrong, that is wrong, youre wrong, you are wrong, got it wrong, got that wrong, ^ wrong $,
  not what i said, not what i meant, not how it, not what happened, thats not right, not true,
  isnt true, isnt right, isnt what i, never said that, didnt say that, what i said was, i only said,
  i actually said, you misheard, youre mistaken, ^ correction, thats not it, it mixed up
  """
const doubting = """
  ^ no, ^ nope, ^ nah, ^ actually, ^ well actually, ^ not quite, ^ not exactly, ^ nonsense, i said,
  i meant, shes fine, hes fine, theyre fine, is fine, is alive, shes alive, hes alive, shes not,
  hes not, she isnt, he isnt, she is not, he is not, they arent, theyre not, it wasnt, it isnt,
  i never said, i didnt say, its not, it was my, it was just
  """
const not_doubting = "^ no way, ^ no one, ^ no idea, ^ no wonder, ^ no thanks, ^ no problem"
const asking = """
  ^ do you, ^ did you, ^ are you, ^ have you, ^ can you, ^ would you, ^ will you, ^ what do, ^ what is,
  ^ whats, ^ how do, ^ why do, ^ why are, ^ who is, ^ whos, ^ is it, ^ is there, ^ tell me about,
  ^ where is, ^ wheres
  """
const question_words = """
  ^ what, ^ whats, ^ who, ^ whos, ^ where, ^ wheres, ^ when, ^ why, ^ which, ^ how, ^ hows, ^ is,
  ^ are, ^ was, ^ were, ^ do, ^ does, ^ did, ^ has, ^ have, ^ can, ^ could, ^ will, ^ would,
  ^ should, ^ tell me
  """

table phrases_for(topic: SmallTalk) -> Str {
  :name        => "your name, who are you"
  :egg         => "your egg, hows the egg, how is the egg"
  :whereabouts => "where are we, where am i, why are we here"
  :insult      => "shut up, go away, an idiot $, you idiot, hate you, youre stupid, youre boring, your fault"
  :hello       => "^ hello, ^ hi, ^ hey, ^ good evening, ^ good morning, to meet you, to see you"
  :goodbye     => "^ bye, ^ goodbye, ^ goodnight, ^ good night, ^ see you"
  :thanks      => "^ thanks, ^ thank you"
  :wonder      => "^ wow, ^ oh no, ^ oh dear, ^ no way, ^ really $, ^ how, ^ thats, ^ what a, ^ haha, ^ lol"
}

// What a line means to the father that it's said to, and what he hears in it. His name only
// addresses him, so it's in the wording's text, which gets quoted, and nowhere else.
pub fn said_to(father: Penguin, typed: Str) -> (Intent, Wording) {
  claim typed.ends_with(result.1.text)
  claim typed.has('/') or result.0 is :message(_, _) or result.1.text == typed

  // Nothing is cut off unless it's a message, or a command with or without his name before it.
  claim result.1.text == typed
    or result.0 is :message(_, _)
    or typed.starts_with("/")
    or words.without_name(typed, father).starts_with("/")

  // The words that he hears are read from that text.
  claim result.1.gist() == result.1.text
    or result.1.gist() == words.without_name(result.1.text, father)
  claim result.1.words == words.parse(result.1.gist()).words

  line = words.without_name(typed, father)
  if message_in(father, typed, line) is some((recipient, text)) {
    gist = words.without_name(text, father)
    return (:message(recipient, tone_of(recipient, gist)), heard_as(text, gist))
  }

  if line == typed { return (of(typed), words.parse(spoken(typed))) }
  if typed.starts_with("/") { return command_to(father, typed) }
  if line.starts_with("/") and typed.find('/') is some(at) {
    return command_to(father, typed[at..])
  }

  (of(if line.is_empty() { "Hello" } else { line }), heard_as(typed, line))
}

fn command_to(father: Penguin, typed: Str) -> (Intent, Wording) {
  rest = words.without_name(spoken(typed), father)
  if rest.is_empty() {
    return (of(typed.cut(' ').0.trim_suffix(",")), words.parse(""))
  }

  (of(typed), heard_as(spoken(typed), rest))
}

fn heard_as(text: Str, unaddressed: Str) -> Wording {
  Wording { text, words: words.parse(unaddressed).words, unaddressed }
}

pub fn of(typed: Str) -> Intent {
  if typed.is_empty() { return :silence }
  if typed.strip_prefix("/") is some(command) { return of_command(command.cut(' ').0) }
  of_speech(typed)
}

fn of_speech(typed: Str) -> Intent {
  if is_cruel(typed) { return :small_talk(:insult) }

  line = as_phrase(typed)
  if has_any(line, asking_what_you_said) { return :ask_what_you_said }
  if request_in(typed) is some(request) {
    return if comforts_as_well(typed, request) { :comfort } else { request }
  }

  if is_comfort(typed) { return :comfort }
  if has_any(line, doubting) and not has_any(line, not_doubting) { return :doubt }
  if small_talk_in(typed, line) is some(topic) { return :small_talk(topic) }
  if typed.ends_with("?") or has_any(line, asking) { :question } else { :remark }
}

// What a line wants him to tell you or put right, whether or not it comforts him too.
pub fn request_in(typed: Str) -> Intent? {
  line = as_phrase(typed)
  if has_any(line, asking_source) { return :ask_source }
  if has_any(line, asking_news) { return :ask_news }
  if has_any(line, correcting) { return :correction }
  if has_any(line, asking_trouble) { :ask_trouble } else { none }
}

// The telling words of what you ask who told him about. They follow "about", or else are all that
// follows /who, unless that only finishes the question, as in "/who started that".
pub fn subject_of(question: Str) -> List<Text> {
  named = after_about(question) else (if only_asks(question) { "" } else { question })
  words.subject_words(named).filter(word => word is not ("rumour" | "rumor"))
}

fn only_asks(question: Str) -> Bool {
  asks_source(question)
    or asks_source("who {question}")
    or (words.split(question.lower_ascii()) is [verb, _, ..] and is_asking_verb(verb))
}

pub fn is_asking_verb(word: Str) -> Bool { asking_verbs.words().has(word) }
fn asks_source(text: Str) -> Bool { has_any(as_phrase(text), asking_source) }

// It takes the question's own "about" if there is one, and never that of "I'm sorry about your
// egg".
fn after_about(question: Str) -> Text? {
  clauses = words.split_clauses(question)
  start = try (clauses.find_where(clause => has_about(clause) and asks_source(clause))
    else clauses.find_where(clause => has_about(clause) and not is_comfort(clause)))

  var said = List<Text>()
  for clause in clauses[start..] {
    said.append(words.split(clause.lower_ascii()))
    if not leads_on(said[said.size - 1]) { break }
  }

  " {said.join(" ")} ".cut_text(" about ").1
}

fn has_about(clause: Str) -> Bool { words.split(clause.lower_ascii()).has("about") }

// A subject goes on past a comma after such a word, as in "about, um, my big, old dog".
fn leads_on(word: Str) -> Bool {
  word is "about" | "my" | "our" | "the" | "a" | "um" | "er" | "erm" or lexicon.is_qualifier(word)
}

fn is_comfort(typed: Str) -> Bool {
  line = as_phrase(typed)
  has_any(line, comforting)
    and not has_any(line, not_comforting)
    and not words.split_clauses(typed).any(clause => is_blame(as_phrase(clause)))
}

fn is_blame(clause: Str) -> Bool {
  has_any(clause, blaming) and not has_any(clause.cut_text("your fault").0, denying)
}

// Whether the clauses that make no request are comfort. In talk of a rumour they have to be meant
// for him, since "I'm sorry, that's wrong" is only polite.
fn comforts_as_well(typed: Str, request: Intent) -> Bool {
  rest = words.split_clauses(typed).filter(clause => request_in(clause) is none).join(",")
  is_comfort(rest) and (request is :ask_trouble or has_any(as_phrase(rest), meant_for_him))
}

// A pleasantry with news in it, such as "Hello, I miss my sister", is a remark.
fn small_talk_in(typed: Str, line: Str) -> SmallTalk? {
  topic = try SmallTalk.all.first_where(each => has_any(line, phrases_for(each)))
  if topic is :wonder and line.starts_with("^ how") and typed.ends_with("?") { return none }
  telling = words.parse(typed).words
  has_news = telling.size > 1 or telling.any(word => word.article is not :the)
  is_about_him = topic is :name | :egg | :whereabouts | :insult
  if is_about_him or not has_news { topic } else { none }
}

fn of_command(name: Str) -> Intent {
  match name.lower_ascii() {
    "help" => :help
    "look" => :look
    "quit" => :quit
    "shuffle" => :shuffle
    "comfort" => :comfort
    "correct" => :correction
    "who" => :ask_source
    "tell" => :incomplete_message  // `said_to` finds those that are complete.
    else => :unknown_command
  }
}

// "Where is Pell?" does, and "It was Pell, wasn't it?" doesn't.
pub fn opens_as_question(typed: Str) -> Bool { has_any(as_phrase(typed), question_words) }

// Spells a text as the lists of phrases do.
fn as_phrase(text: Str) -> Text { "^ {words.plain(text)} $" }

fn has_any(line: Str, phrases: Str) -> Bool {
  padded = " {line} "
  phrases.split(',').any(each => padded.contains(" {each.trim()} "))
}

// What you said, without any command in front of it.
pub fn spoken(typed: Str) -> Str {
  if typed.starts_with("/") { typed.cut(' ').1 else "" } else { typed }
}
