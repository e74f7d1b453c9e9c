test "commands" {
  expect of("") == :silence and of("/QUIT") == :quit and of("quit") == :remark
  expect of("/who sister") == :ask_source and spoken("/who sister") == "sister"
  expect of("/dance") == :unknown_command
}

test "asking who told him" {
  expect of(each("Who told you that?", "says WHO", "Where’d you hear it", "who?")) == :ask_source
}

test "asking for news" {
  expect of(each("Any news?", "what have you heard about Anna")) == :ask_news
}

test "an ordinary remark" {
  expect of(each("I miss my sister's kitchen", "My friend who sails", "The news is bad")) == :remark
}
