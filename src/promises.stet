// The terms in which the game's claims are written. None of this is built.
part of game

spec fn lines_since(before: Game, after: Game) -> [Line] {
  after.lines[min(before.lines.size, after.lines.size)..]
}

// A bare /comfort has no words of its own.
spec fn as_kindness(text: Str) -> Str {
  if text.is_empty() { "There, there." } else { text }
}

// If you have ever comforted the father who is now beside you, he has just said so.
spec fn brings_up_kindness(before: Game, after: Game) -> Bool {
  kind_words = after.storm.mind(after.meeting.neighbour).kindness else return true
  any line in lines_since(before, after) { is_recalling(after, line, kind_words) }
}

// He quotes you if he has the breath.
spec fn is_recalling(game: Game, line: Line, kind_words: Str) -> Bool {
  :speech(speaker, text) = line else return false
  is_in_wind = huddle.warmth(you, game.storm.turn) is :wind
  speaker == game.storm.mind(game.meeting.neighbour).penguin.title
    and if is_in_wind { text == "You. Were. Kind." } else { text.contains(kind_words) }
}
