// What the wind does to a memory.
import ./cast { Penguin }
import ./words { Word }

pub const breath = 3  // This many words can be kept, or said, in the wind.

// Returns the words that he still has after a turn in the wind, in the order that he heard them.
pub fn wear(penguin: Penguin, heard: [Word]) -> List<Word> {
  claim result.size <= 3 and result.is_empty() == heard.is_empty()
  claim every kept in result { heard.has(kept) }
  claim every kept in result {
    every word in heard {
      result.has(word) or penguin.care_for(word) <= penguin.care_for(kept)
    }
  }

  // The wind takes something from anything longer than two words.
  room = if heard.size == breath { breath - 1 } else { breath }
  var held = List<Word>()
  for at, word in heard {
    invariant held.size == min(at, room)
    invariant at > room or held == heard[..at]
    invariant every kept in held {
      every other in heard[..at] {
        held.has(other) or penguin.care_for(other) <= penguin.care_for(kept)
      }
    }

    held.push(word)
    if held.size > room { let_go(penguin, edit held) }
  }

  held
}

// Drops the word that he cares least for, or the last of them if there's a tie.
fn let_go(penguin: Penguin, edit held: List<Word>) {
  require not held.is_empty()

  var least = 0
  for at, word in held {
    invariant every other in held[..at] { penguin.care_for(held[least]) <= penguin.care_for(other) }

    if penguin.care_for(word) <= penguin.care_for(held[least]) { least = at }
  }

  _ = held.remove(least)
}

// What he can say of some words in the wind.
pub fn gasp(held: [Word]) -> Text {
  require held.size <= breath

  held.map(word => "{words.capitalised(word.spelling)}.").join(" ")
}
