const remarks = ["I miss my sister's kitchen", "My dog hates the rain", "I am so tired", "Soup!"]

// Plays a whole storm in which you say the same few things, and looks at it after every shuffle.
fn play(seed: Int, look: fn(Storm)) -> Storm {
  var storm = Storm(seed)
  loop {
    if huddle.neighbour(you, storm.turn) is not none {
      storm.say(words.parse(remarks[storm.turn % remarks.size]))
    }

    look(storm)
    if storm.is_last_turn() { return storm }
    storm.shuffle()
  }
}

test "every memory was told to its holder, and descends from the words it names" (seed: Int) {
  storm = play(seed, _ => {})
  for father in penguins {
    for memory in storm.mind(father).memories {
      trail = storm.ledger.trail(memory.heard_in)
      origin = trail[trail.size - 1]
      expect trail[0].hearer == father and origin == storm.ledger.tellings[memory.origin]
      expect memory.author == origin.teller

      // Any word that no penguin added is one that was really said.
      for word in memory.wording.words {
        expect word.is_borrowed or origin.wording.words.any(said => said.meaning == word.meaning)
      }
    }
  }
}

test "memories are worn in the wind, and only there" {
  _ = play(each(0..5), storm => {
    for father in penguins {
      for memory in storm.mind(father).memories {
        expect memory.is_worn == (storm.warmth(father) == :wind)
      }
    }
  })
}

test "penguins in the wind tell each other three words at most" {
  for telling in play(each(0..20), _ => {}).ledger.tellings {
    if telling.teller != you and huddle.warmth(telling.teller, telling.turn) is :wind {
      expect telling.wording.text.words().count() <= 3
    }
  }
}

test "your first words get round most of the huddle, and are mended more than once" {
  storm = play(each(0..20), _ => {})
  story = storm.ledger.tellings.find_where(telling => telling.teller == you) else panic("you spoke")
  mends = penguins.filter_map(father => storm.mind(father).memory_of(story)?.mends)
  expect mends.size >= 5 and mends.any(count => count >= 2)
}

test "each penguin lets slip one thing of his own, once" (seed: Int) {
  storm = play(seed, _ => {})
  slips = storm.ledger.tellings.filter(telling => telling.source is none and telling.teller != you)
  expect slips.map(telling => telling.teller).sorted() == penguins
}
