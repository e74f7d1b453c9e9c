const remarks = ["I miss my sister's kitchen", "My dog hates the rain", "I am so tired", "Soup!"]

// Plays a whole storm in which you say the same few things, and looks at it after every shuffle.
fn play(seed: Int, look: fn(Storm)) -> Storm {
  var storm = Storm(seed)
  loop {
    if huddle.neighbour(you, storm.turn) is not none {
      storm.say(words.parse(remarks[storm.turn % remarks.size]))
    }

    look(storm)
    if storm.is_last_turn() { return storm }
    storm.shuffle()
  }
}

test "every memory was told to its holder, and descends from the words it names" (seed: Int) {
  storm = play(seed, _ => {})
  for father in penguins {
    for memory in storm.mind(father).memories {
      trail = storm.ledger.trail(memory.heard_in)
      origin = trail[trail.size - 1]
      expect trail[0].hearer == father and origin == storm.ledger.tellings[memory.origin]
      expect memory.author == origin.teller

      // Any word that no penguin added is one that was really said.
      for word in memory.wording.words {
        expect word.is_borrowed or origin.wording.words.any(said => said.meaning == word.meaning)
      }
    }
  }
}

test "memories are worn in the wind, and only there" {
  _ = play(each(0..5), storm => {
    for father in penguins {
      for memory in storm.mind(father).memories {
        expect memory.is_worn == (storm.warmth(father) == :wind)
      }
    }
  })
}

test "penguins in the wind tell each other three words at most" {
  for telling in play(each(0..20), _ => {}).ledger.tellings {
    if telling.teller != you and huddle.warmth(telling.teller, telling.turn) is :wind {
      expect telling.wording.text.words().count() <= 3
    }
  }
}

test "your first words get round most of the huddle, and are mended more than once" {
  storm = play(each(0..20), _ => {})
  story = storm.ledger.tellings.find_where(telling => telling.teller == you) else panic("you spoke")
  mends = penguins.filter_map(father => storm.mind(father).memory_of(story)?.mends)
  expect mends.size >= 5 and mends.any(count => count >= 2)
}

test "each penguin lets slip one thing of his own, once" (seed: Int) {
  storm = play(seed, _ => {})
  slips = storm.ledger.tellings.filter(telling => telling.source is none and telling.teller != you)
  expect slips.map(telling => telling.teller).sorted() == penguins
}

// What should become of a message, worked out from the places alone.
data Route { steps: List<(Int, Father)>, spells_in_wind: Int, is_lost: Bool = false }

fn turns_till_meeting(one: Father, other: Father, turn: Turn) -> Int {
  var wait = 1
  while turn + wait < 18 {
    if huddle.place(one, turn + wait) + huddle.place(other, turn + wait) == 9 { return wait }
    wait += 1
  }

  1000
}

fn model_route(sent: Turn, recipient: Father, has_words: Bool) -> Route {
  var holder = huddle.father_at(9 - huddle.place(you, sent), sent), was_in_wind = false
  var route = Route { steps: [(sent, holder)], spells_in_wind: 0 }
  for turn in sent..18 {
    spot = huddle.place(holder, turn)
    is_in_wind = spot is 0 | 1 | 8
    if is_in_wind and not has_words { return Route { ..route, is_lost: true } }
    if is_in_wind and not was_in_wind { route.spells_in_wind += 1 }
    was_in_wind = is_in_wind
    if turn == sent or spot == 0 { continue }

    beside = huddle.father_at(9 - spot, turn)
    is_sooner =
      turns_till_meeting(beside, recipient, turn) < turns_till_meeting(holder, recipient, turn)
    if beside == recipient or (beside != you and is_sooner) {
      holder = beside
      route.steps.push((turn, holder))
    }

    if holder == recipient { break }
  }

  route
}

// In every turn, sends these words to each of the other seven.
fn storm_of_messages(seed: Int, said: Wording) -> Storm {
  var storm = Storm(seed)
  loop {
    if huddle.neighbour(you, storm.turn) is some(carrier) {
      for recipient in penguins.filter(father => father != carrier) {
        storm.send(recipient, false, said)
      }
    }

    if storm.is_last_turn() { return storm }
    storm.shuffle()
  }
}

test "from any turn to any father, a message goes as the model says" {
  said = words.parse(each("I miss my sister's kitchen", "Soup.", "There, there"))
  storm = storm_of_messages(each(0..3), said)
  expect storm.messages.size == 16 * 7
  for sent in storm.messages {
    trail = storm.ledger.trail(sent.memory.heard_in).reversed()
    route = model_route(trail[0].turn, sent.recipient, not said.words.is_empty())
    expect trail.map(step => (Int(step.turn), step.hearer)) == route.steps

    last = trail[trail.size - 1]
    expect trail[0].wording == said and sent.holder == last.hearer
    expect (sent.fate is :lost) == route.is_lost
    expect (sent.fate == :arrived(last.turn)) == (last.hearer == sent.recipient)
    if route.is_lost { continue }

    // It's worn and mended once for each spell on its way, and never for one after it arrives.
    expect sent.memory.mends + (if sent.memory.is_worn { 1 } else { 0 }) == route.spells_in_wind
    if sent.fate is :arrived(_) and huddle.warmth(last.hearer, last.turn) is not :wind {
      expect sent.memory.wording == last.wording
    }

    for step in trail[1..] {
      expect huddle.warmth(step.teller, step.turn) is not :wind or step.wording.text.count(" ") < 3
    }
  }
}

test "messages leave the gossip just as it would have been" (seed: Int) {
  busy = storm_of_messages(seed, words.parse("I miss my sister's kitchen"))
  var quiet = Storm(seed)
  while not quiet.is_last_turn() { quiet.shuffle() }
  for father in penguins {
    expect busy.mind(father).memories.map(memory => memory.wording)
      == quiet.mind(father).memories.map(memory => memory.wording)
  }
}
