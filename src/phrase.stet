// Puts words into written lines.
import ./words { Word }

// Replaces each <slot> with its filler. Fillers aren't searched, so they may hold anything.
pub fn fill(template: Str, fillers: [(Str, Str)]) -> Text {
  var line = ""
  for at, piece in template.split('<').list() {
    if at == 0 {
      line.add(piece)
      continue
    }

    (slot, some(rest)) = piece.cut('>') else panic("a template closes its slots")
    (_, filler) = fillers.first_where(((name, _)) => name == slot)
      else panic("a template only has the slots of its kind")
    line.add("{filler}{rest}")
  }

  line
}

// Puts what somebody said in a template's <words>.
pub fn quote(template: Str, said: Str) -> Text {
  claim result.contains(said)

  (before, some(after)) = template.cut_text("<words>") else panic("it has a place for the words")
  "{before}{with_stop(said)}{after}"
}

pub fn lead_up(lead: Str, said: Str) -> Text {
  claim result.contains(said)

  "{lead} {said}"
}

// `owner` is a word such as "your" or "somebody's".
pub fn noun(word: Word, owner: Str) -> Text {
  match word.article {
    :owned => "{owner} {word.spelling}"
    :the => "the {word.spelling}"
    :bare => word.spelling
  }
}

// Ends a text with a full stop, unless it has an ending of its own.
pub fn with_stop(text: Str) -> Text {
  claim result == text or result == text + "."

  if text.last_bytes(1) is "." | "!" | "?" { text } else { "{text}." }
}

// Joins items as in "a, b and c".
pub fn series(items: [Text]) -> Text {
  if items.size < 2 { return items.join("") }
  "{items[..items.size - 1].join(", ")} and {items[items.size - 1]}"
}

expect fill("<a> and <b>.", [("a", "<b>"), ("b", "c")]) == "<b> and c."
expect series(["a"]) == "a" and series(["a", "b", "c"]) == "a, b and c"
expect quote("You said, '<words>' So.", "<words>") == "You said, '<words>.' So."
