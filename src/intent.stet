// What you mean by a line.
import unicode
import ./words

pub type Intent = help | quit | shuffle | unknown_command | silence | ask_news | ask_source | remark

// Each list has phrases in lower case and without apostrophes, separated by commas. A ^ stands for
// the start of the line, and a $ for its end.
const asking_source = """
  who told, who said, who says, says who, whos saying, whos been saying, who gave you, from whom,
  from who $, where did you hear, whered you hear, where did you get that, how do you know,
  where did that come from, who did you hear, who did you get, who started, how did you hear,
  ^ who $
  """
const asking_news = """
  any news, the news $, ^ news $, whats new, any gossip, ^ gossip $, the gossip, any rumours,
  any rumors, have you heard $, what have you heard, heard anything, what did you hear,
  tell me something, tell me a story, tell me a rumour, tell me a rumor, what else $, anything else $
  """

pub fn of(typed: Str) -> Intent {
  if typed.is_empty() { return :silence }
  if typed.strip_prefix("/") is some(command) { return of_command(command.cut(' ').0) }

  line = "^ {words.split(unicode.lower(typed)).join(" ").replace("'", "")} $"
  if has_any(line, asking_source) { return :ask_source }
  if has_any(line, asking_news) { return :ask_news }
  :remark
}

fn of_command(name: Str) -> Intent {
  match name.lower_ascii() {
    "help" => :help
    "quit" => :quit
    "shuffle" => :shuffle
    "who" => :ask_source
    else => :unknown_command
  }
}

fn has_any(line: Str, phrases: Str) -> Bool {
  padded = " {line} "
  phrases.split(',').any(each => padded.contains(" {each.trim()} "))
}

// What you said, without any command in front of it.
pub fn spoken(typed: Str) -> Str {
  if typed.starts_with("/") { typed.cut(' ').1 else "" } else { typed }
}
