// Lines that give him a message for another father.
part of intent

pub type Tone = kind | plain | insulting

const message_openings = ["/tell ", "tell ", "please tell ", "please, tell "]

// Returns who a line sends word to, and the word as you typed it. The carrier's name only addresses
// him, so it goes by `line`, which is what you typed without that name.
fn message_in(carrier: Penguin, typed: Str, line: Str) -> (Penguin, Str)? {
  from typed
  claim if result is some((_, message)) { typed.ends_with(message) }

  is_command = line.starts_with("/")
  if typed.starts_with("/") and not is_command { return none }

  opening = try message_openings.first_where(each => {
    line.first_bytes(each.size).equals_no_case_ascii(each)
  })

  ("", name, _) = words.cut_word(line[opening.size..]) else return none
  recipient = try Penguin.from_name(name.lower_ascii())
  var text = try words.after(typed, name)
  (lead, first, _) = words.cut_word(try words.after(line, name))
  if not is_command and lead.is_empty() and first.equals_no_case_ascii("that") {
    text = try words.after(text, first)
  }

  if words.split(words.without_name(text, carrier)).is_empty() { none } else { (recipient, text) }
}

// How he would take a message, if it were said to his face.
fn tone_of(recipient: Penguin, message: Str) -> Tone {
  match of_speech(to_his_face(words.without_name(message, recipient))) {
    :comfort => :kind
    :small_talk(:insult) => :insulting
    else => :plain
  }
}

// Makes "he is proud of his egg" into "you are proud of your egg".
fn to_his_face(message: Str) -> Text {
  var turned = "", rest = message, is_after_he = false
  while not rest.is_empty() {
    (gap, word, after) = words.cut_word(rest)
    lower = word.lower_ascii().replace("’", "'")
    changed = second_person(lower, is_after_he)
    turned.add(gap)
    turned.add(match changed {
      some(form) => if word == word.upper_ascii() { form.upper_ascii() } else { form }
      none => word
    })

    is_after_he = lower == "he"
    rest = after
  }

  turned
}

// The verbs are those that a kind phrase or an insult has straight after "you".
table second_person(word: Str, is_after_he: Bool) -> Str? {
  "he" or "him"     | _    => "you"
  "his"             | _    => "your"
  "himself"         | _    => "yourself"
  "he's" or "hes"   | _    => "you're"
  "he'll"           | _    => "you'll"
  "he'd"            | _    => "you'd"
  "is"              | true => "are"
  "isn't" or "isnt" | true => "aren't"
  "belongs"         | true => "belong"
  "matters"         | true => "matter"
  _                 | _    => none
}
