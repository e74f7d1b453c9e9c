// Says a line, and returns what follows.
fn Game.reply(edit self, typed: Str) -> List<Line> {
  _ = @take_lines()
  @respond(typed)
  @take_lines()
}

fn Game.skip_to(edit self, turn: Int) {
  while @storm.turn < turn { @respond("/shuffle") }
}

fn speeches(lines: [Line]) -> List<Text> {
  lines.filter_map(line => if line is :speech(_, text) { text } else { none })
}

test "everyone shuffles after three remarks, and a command isn't a remark" {
  var game = Game(1)
  for typed in ["hello", "/help", "", "/nonsense"] { game.respond(typed) }
  expect game.storm.turn == 0
  game.respond("my dog")
  expect game.storm.turn == 1
}

test "the storm clears after you've stood beside everyone twice" {
  var game = Game(1), remarks = 0
  while not game.is_over {
    game.respond("my dog")
    remarks += 1
  }

  expect remarks == 8 * 2 * 3 and game.met.size == 8
}

test "he runs on in the middle, and only gasps in the wind" {
  var game = Game(each(0..8))
  expect speeches(game.reply("I miss my sister's kitchen")).join(" ").words().count() > 20
  game.skip_to(4)
  expect speeches(game.reply("I miss my sister")) == ["Miss. Sister."]
}
