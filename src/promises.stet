// The terms in which the game's claims are written. None of this is built.
part of game

spec fn lines_since(before: Game, after: Game) -> [Line] {
  after.lines[min(before.lines.size, after.lines.size)..]
}

// You're still in the same turn, and have made this many more of your remarks.
spec fn stays(before: Game, after: Game, remarks: Int) -> Bool {
  after.stage is :storm
    and after.storm.turn == before.storm.turn
    and after.meeting.remarks == before.meeting.remarks + remarks
}

spec fn starts_no_dispute(before: Game, after: Game) -> Bool {
  before.meeting.disputed is not none or after.meeting.disputed is none
}

// You go on to the next father, with all your remarks to make, and see each turn on the way there.
// After the last turn, the storm clears.
spec fn moves_on(before: Game, after: Game) -> Bool {
  if before.storm.is_last_turn() { return after.stage is :last_words }
  after.stage is :storm
    and after.storm.turn > before.storm.turn
    and after.meeting.remarks == 0
    and every turn in before.storm.turn + 1..=after.storm.turn {
      shows_turn(lines_since(before, after), turn)
        and (huddle.neighbour(you, turn) is none) == (turn < after.storm.turn)
    }
}

// There's a heading that names the weather that the plan gives you in this turn.
spec fn shows_turn(lines: [Line], turn: Turn) -> Bool {
  any line in lines {
    line is :heading(text) and text.starts_with(scenery.name(huddle.warmth(you, turn)))
  }
}

// If this is all one turn in the wind, no speech in it has more than three words.
spec fn is_short_of_breath(before: Game, after: Game) -> Bool {
  turn = after.storm.turn
  if turn != before.storm.turn or huddle.warmth(you, turn) is not :wind { return true }
  every at in before.lines.size..after.lines.size {
    if after.lines[at] is :speech(_, text) { text.word_list().size <= 3 }
  }
}

// This message is for the father beside you, and he has it.
spec fn Game.has_reached_him(self, at: Size) -> Bool {
  at < @storm.messages.size
    and @storm.messages[at].fate is :arrived(_)
    and @storm.messages[at].recipient == @meeting.neighbour
}

// The ledger has this version beginning as your own words, said to the father beside you.
spec fn Game.had_from_you(self, memory: Memory) -> Bool {
  if memory.origin >= @storm.ledger.tellings.size { return false }
  said = @storm.ledger.tellings[memory.origin]
  said.teller == you and said.hearer == @meeting.neighbour and memory.heard_in == memory.origin
}

// No rumour has begun, and every father and every message is just as it was.
spec fn leaves_minds_alone(before: Game, after: Game) -> Bool {
  storm.only_adds_retellings(before.storm.ledger.tellings, after.storm.ledger.tellings)
    and after.storm.messages == before.storm.messages
    and every father in storm.penguins {
      identical(after.storm.mind(father), before.storm.mind(father))
    }
}

// He says one thing. It has in it the latest of the rumours that he holds and had from you, or else
// says that there's none.
spec fn says_back_news(before: Game, after: Game) -> Bool {
  [:speech(_, text)] = speech_in(lines_since(before, after)) else return false
  held = before.storm.mind(before.meeting.neighbour).memories
  if not held.any(memory => before.had_from_you(memory)) {
    return text == "I've had no news from you." or text == "Nothing. From. You."
  }

  any news in held {
    before.had_from_you(news) and text.contains(news.wording.text) and every other in held {
      not before.had_from_you(other) or other.origin <= news.origin
    }
  }
}

// A bare /comfort has no words of its own.
spec fn as_kindness(text: Str) -> Str {
  if text.is_empty() { "There, there." } else { text }
}

// If you have ever comforted the father who is now beside you, he has just said so.
spec fn brings_up_kindness(before: Game, after: Game) -> Bool {
  kind_words = after.storm.mind(after.meeting.neighbour).kindness else return true
  any line in lines_since(before, after) { is_recalling(after, line, kind_words) }
}

// He quotes you if he has the breath.
spec fn is_recalling(game: Game, line: Line, kind_words: Str) -> Bool {
  :speech(speaker, text) = line else return false
  is_in_wind = huddle.warmth(you, game.storm.turn) is :wind
  speaker == game.storm.mind(game.meeting.neighbour).penguin.title
    and if is_in_wind { text == "You. Were. Kind." } else { text.contains(kind_words) }
}

spec fn speech_in(lines: [Line]) -> [Line] { lines.filter(line => line is :speech(_, _)) }

spec fn is_silent(before: Game, after: Game) -> Bool {
  every at in before.lines.size..after.lines.size { after.lines[at] is not :speech(_, _) }
}

// The storm has just cleared, and all that's been said since is one murmur from each father.
spec fn shows_ending(before: Game, after: Game) -> Bool {
  any at in before.lines.size..after.lines.size {
    after.lines[at] == :heading("The storm clears")
      and are_murmurs(after.storm, storm.penguins, speech_in(after.lines[at..]))
  }
}

spec fn are_murmurs(cleared: Storm, fathers: [Father], speech: [Line]) -> Bool {
  speech.size == fathers.size and every at, father in fathers {
    father != you and is_murmur(cleared.mind(father), speech[at])
  }
}

// It's your kindness, or a rumour that he holds. Only if he holds none may it be his own thought.
spec fn is_murmur(mind: Mind, line: Line) -> Bool {
  :speech(speaker, text) = line else return false
  speaker == mind.penguin.title
    and ((mind.kindness is some(kind_words) and reads(text, kind_words))
      or (any memory in mind.memories { reads(text, memory.wording.text) })
      or (mind.memories.is_empty() and text == cast.slip(mind.penguin)))
}

// A full stop may have been added.
spec fn reads(text: Str, said: Str) -> Bool { text == said or text == said + "." }

// Narration after the murmurs doesn't change them.
proof fn ending_stands(before: Game, cleared: Game, after: Game) {
  require shows_ending(before, cleared), is_silent(cleared, after)
  require cleared.lines.is_prefix_of(after.lines), identical(cleared.storm, after.storm)
  claim shows_ending(before, after)

  added = after.lines[cleared.lines.size..]
  prove speech_in(added) == []
}
