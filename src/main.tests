// These tests run the real main on a simulated machine.
import server/scenarios { becomes_true, run_command, start_command }
import ./transcript { Scene }

fn with_huddle(scene: fn()) { scenarios.run(main, autostart: false, scene) }

test "the same seed gives the same storm, and another seed another" with scenarios {
  with_huddle(() => {
    input = "I miss my sister's kitchen\n".repeat(10)
    first = run_command("--seed 1", input: input)
    expect first.exit_code == 0 and first.stderr == "" and first.stdout.ends_with("\n")
    expect run_command("--seed 1", input: input) == first
    expect run_command("--seed 2", input: input) != first
  })
}

test "in a terminal, he answers each line as it comes, within the width" with scenarios {
  with_huddle(() => {
    game = start_command("--seed 1", has_terminal: true)
    expect becomes_true(1s, () => game.terminal_output().contains("The warm middle"))
    game.type_text("I miss my sister\n")
    expect becomes_true(1s, () => game.terminal_output().contains("Your sister..."))
    expect game.terminal_output().lines().all(line => line.char_count() < 80)
    game.close_input()
    expect game.wait_for_exit(1s) == 0
  })
}

test "a seed has to be a number" with scenarios {
  with_huddle(() => { expect run_command("--seed warm").exit_code == 2 })
}

// `said` is what it has in it to quote. No line is a bare "no", so all but /look and /shuffle
// count.
table Move | typed: Str                      | said: Str                       | is_comfort: Bool {
  sister   | "I miss my sister's kitchen"    | "I miss my sister's kitchen"    | false
  dog      | "My DOG ate <who> and/or [tea]" | "My DOG ate <who> and/or [tea]" | false
  correct  | "/correct she's in Leeds"       | "she's in Leeds"                | false
  there    | "Don't worry, old <words>"      | "Don't worry, old <words>"      | true
  sympathy | "I'm sorry, my cat died too"    | "I'm sorry, my cat died too"    | true
  soothe   | "/comfort shh now!"             | "shh now!"                      | true
  lean     | "/comfort"                      | "There, there."                 | true
  who      | "Who told you?"                 | ""                              | false
  news     | "Any news?"                     | ""                              | false
  recall   | "What did I tell you?"          | ""                              | false
  quiet    | ""                              | ""                              | false
  look     | "/look"                         | ""                              | false
  shuffle  | "/shuffle"                      | ""                              | false
}

fn moves_in(scene: Scene) -> List<Move> {
  scene.typed.map(
    typed => Move.all.first_where(move => move.typed == typed) else panic("you typed it")
  )
}

fn expect_fair_turns(turns: [Scene]) {
  expect turns.size == 18
  expect turns.count(turn => turn.title.starts_with("The warm middle")) == 8
  expect turns.count(turn => turn.is_windy()) == 6
  for turn in turns {
    moves = moves_in(turn).filter(move => move is not :look)
    if turn.neighbour() is none {
      expect moves.is_empty()
    } else {
      expect moves.size == 3 or (moves.size < 3 and moves.last() == :shuffle)
    }

    for speech in turn.speeches {
      expect speech.speaker == turn.neighbour()
      expect not turn.is_windy() or speech.text.words().count() <= 3
    }
  }
}

fn expect_kindness_remembered(turns: [Scene]) {
  var kindnesses = Map<Text, Text>()
  for turn in turns {
    father = turn.neighbour() else continue
    if kindnesses.get(father) is some(kind_words) {
      expect turn.greeting.contains(
        if turn.is_windy() { "You. Were. Kind." } else { "\"{kind_words}" }
      )
    } else if moves_in(turn).first_where(move => move.is_comfort) is some(comfort) {
      kindnesses[father] = comfort.said
    }
  }
}

fn was_said_to(turns: [Scene], father: Str, quotation: Str) -> Bool {
  turns.any(turn => {
    turn.neighbour() == father and moves_in(turn).any(move => "\"{move.said}\"" == quotation)
  })
}

fn expect_true_quotations(turns: [Scene]) {
  for at, turn in turns {
    for line in turn.narration {
      (father, some(quotation)) = (line.strip_prefix("What you said to ") else continue).cut_text(
        " was: "
      ) else panic("it quotes you")
      expect was_said_to(turns[..=at], father, quotation)
    }

    for speech in turn.speeches {
      quotation = speech.text.strip_prefix("You told me, ") else continue
      expect was_said_to(turns[..=at], speech.speaker, quotation.trim_suffix(".\"") + "\"")
    }
  }
}

// Each journey goes from your lips, by way of whoever was last told, to a murmur.
fn expect_true_journeys(turns: [Scene], ending: Scene, journeys: Scene) {
  var holder = "You", text = ""
  for line in journeys.narration {
    (step, quotation) = line.trim_suffix(" the same.").cut_text(": ")
    (teller, some(hearer)) = step.cut_text(" told ") else panic("each step is a telling")
    expect teller == holder
    if quotation is some(quoted) { text = quoted }
    if teller == "You" { expect was_said_to(turns, hearer, text) }
    if hearer == "his egg" {
      expect ending.speeches.any(speech => speech.speaker == teller and "\"{speech.text}\"" == text)
    }

    holder = if hearer == "his egg" { "You" } else { hearer }
  }

  expect holder == "You"
}

// The claims stop at the game's lines. This holds what's really printed to the same rules.
test "the rules hold in the transcript" (seed: u16, moves: List<Move>) with scenarios {
  set_time_limit(120s)
  round = (moves + [Move.sister]).map(move => "{move.typed}\n").join("")
  with_huddle(() => {
    played = run_command("--seed {seed}", input: round.repeat(49))
    expect played.exit_code == 0 and played.stderr == ""

    scenes = transcript.scenes_of(played.stdout)
    cleared = scenes.find_where(scene => scene.title == "The storm clears") else panic("it clears")
    turns = scenes[..cleared]
    expect_fair_turns(turns)
    expect_kindness_remembered(turns)
    expect_true_quotations(turns)

    fathers = turns.filter_map(turn => turn.neighbour())
    murmurers = scenes[cleared].speeches.map(speech => speech.speaker[..])
    expect murmurers.size == 8 and Set.of(murmurers).size == 8
    expect fathers.sorted() == (murmurers + murmurers).sorted()
    for journeys in scenes[cleared + 1..] { expect_true_journeys(turns, scenes[cleared], journeys) }
  })
}
