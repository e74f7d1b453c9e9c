// What the wind does to a memory.
import ./cast { Penguin }
import ./words { Word, Wording }

pub const breath = 3  // This many words can be kept, or said, in the wind.

// Returns the words that he still has after a turn in the wind, in the order that he heard them.
pub fn wear(penguin: Penguin, heard: [Word]) -> List<Word> {
  // The wind spares one word or two, takes one of three, and leaves three of any more.
  claim result.size == if heard.size < 3 { heard.size } else if heard.size == 3 { 2 } else { 3 }
  claim any places: List<Size> {
    are_dearest(penguin, heard, places) and result == places.map(at => heard[at])
  }

  claim every kept in result { heard.has(kept) }
  claim every kept in result {
    every word in heard {
      result.has(word) or penguin.care_for(word) <= penguin.care_for(kept)
    }
  }

  room = if heard.size == breath { breath - 1 } else { breath }
  var held = List<Size>()
  for at in 0..heard.size {
    invariant held.size == min(at, room)
    invariant every place in held { place < at }
    invariant at > room or every other in 0..at { held[other] == other }
    invariant are_dearest(penguin, heard[..at], held)

    held.push(at)
    if held.size > room { _ = held.remove(least_dear(penguin, heard, held)) }
  }

  held.map(at => heard[at])
}

// These places in what he heard are in order, none comes twice, and each beats all the others.
pub spec fn are_dearest(penguin: Penguin, heard: [Word], places: [Size]) -> Bool {
  (every at, place in places {
    place < heard.size and every earlier in places[..at] { earlier < place }
  })
    and every kept in places {
      every lost in 0..heard.size { places.has(lost) or beats(penguin, heard, kept, lost) }
    }
}

// He cares more for one word than for the other, or as much, and heard it first.
spec fn beats(penguin: Penguin, heard: [Word], one: Int, other: Int) -> Bool {
  if not (0 <= one < heard.size and 0 <= other < heard.size) { return false }
  lead = penguin.care_for(heard[one]) - penguin.care_for(heard[other])
  lead > 0 or (lead == 0 and one < other)
}

// Finds the held word that he cares least for, or the last of them if there's a tie.
fn least_dear(penguin: Penguin, heard: [Word], held: [Size]) -> Size {
  require not held.is_empty()
  proved require every place in held { place < heard.size }
  claim result < held.size
  claim every at, place in held {
    lead = penguin.care_for(heard[place]) - penguin.care_for(heard[held[result]])
    lead > 0 or (lead == 0 and at <= result)
  }

  var least = 0
  for at, place in held {
    if penguin.care_for(heard[place]) <= penguin.care_for(heard[held[least]]) { least = at }
  }

  least
}

// What's left of something after a turn in the wind.
pub fn scraps(penguin: Penguin, heard: [Word]) -> Wording {
  claim result.words == wear(penguin, heard) and is_gasp(result)
  claim words.are_drawn_from(result.words, heard)

  kept = wear(penguin, heard)
  Wording { text: gasp(kept), words: kept }
}

// It says its few words, and nothing else.
pub spec fn is_gasp(wording: Wording) -> Bool {
  wording.words.size <= 3 and gasp(wording.words) returns _ and wording.text == gasp(wording.words)
}

// What he can say of some words in the wind.
pub fn gasp(held: [Word]) -> Text {
  require held.size <= breath

  held.map(word => "{words.capitalised(word.spelling)}.").join(" ")
}
