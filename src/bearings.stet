// What you notice by yourself.
part of game

fn Game.look_round(edit self) {
  claim is_silent(old self, self)

  for warmth in Warmth.all {
    var groups = List<Text>()
    for spot in 0..=huddle.size / 2 {
      if huddle.warmth_of(spot) != warmth { continue }
      father = huddle.father_at(spot, @storm.turn)
      beside = huddle.neighbour(father, @storm.turn)
      groups.push(match beside {
        some(other) => "{@known_as(father)} beside {@known_as(other)}"
        none => "{@known_as(father)} alone at the front"
      })
    }

    @narrate("{scenery.name(warmth)}: {groups.join("; ")}.")
  }
}

fn Game.known_as(self, father: Father) -> Text {
  if father == you or @met.has(father) { @name(father) } else { "a stranger" }
}

// The wind takes its turn with you too. It leaves the words that you've said most often.
fn Game.stand_alone(edit self) {
  var times_said = Map<Text, Int>(), said = List<Word>()
  for entry, telling in @storm.ledger.tellings {
    if telling.teller != you or @storm.is_message(entry) { continue }
    for word in telling.wording.words {
      if not times_said.has(word.meaning.form) { said.push(word) }
      times_said.increment(word.meaning.form)
    }
  }

  if said.is_empty() { return }
  said.sort_by(word => (-(times_said.get(word.meaning.form) else 0), word.article is not :owned))
  left = wind.gasp(said.first_items(wind.breath))
  @narrate("You go over everything that you've said tonight, and this is all you can find: {left}")
}
