// What you mean by a line.
import unicode
import ./words

// A doubt is a line such as "No, she's fine", which only corrects him if he has just told a rumour.
pub type Intent =
  | help
  | quit
  | shuffle
  | unknown_command
  | silence
  | ask_news
  | ask_source
  | correction
  | doubt
  | remark

// Each list has phrases in lower case and without apostrophes, separated by commas. A ^ stands for
// the start of the line, and a $ for its end.
const asking_source = """
  who told, who said, who says, says who, whos saying, whos been saying, who gave you, from whom,
  from who $, where did you hear, whered you hear, where did you get that, how do you know,
  where did that come from, who did you hear, who did you get, who started, how did you hear,
  ^ who $
  """
const asking_news = """
  any news, the news $, ^ news $, whats new, any gossip, ^ gossip $, the gossip, any rumours,
  any rumors, have you heard $, what have you heard, heard anything, what did you hear,
  tell me something, tell me a story, tell me a rumour, tell me a rumor, what else $, anything else $
  """
const correcting = """
  thats wrong, that is wrong, youre wrong, you are wrong, got it wrong, got that wrong, ^ wrong $,
  not what i said, not what i meant, not how it, not what happened, thats not right, not true,
  isnt true, isnt right, isnt what i, i never said, i didnt say, what i said was, i only said,
  i actually said, you misheard, youre mistaken, ^ correction, thats not it, mixed up
  """
const doubting = """
  ^ no, ^ nope, ^ nah, ^ actually, ^ well actually, ^ not quite, ^ not exactly, ^ nonsense, i said,
  i meant, shes fine, hes fine, theyre fine, is fine, is alive, shes alive, hes alive, shes not,
  hes not, she isnt, he isnt, she is not, he is not, they arent, theyre not, it wasnt, it isnt
  """
const not_doubting = "^ no way, ^ no one, ^ no idea, ^ no wonder, ^ no thanks, ^ no problem"

pub fn of(typed: Str) -> Intent {
  if typed.is_empty() { return :silence }
  if typed.strip_prefix("/") is some(command) { return of_command(command.cut(' ').0) }

  line = "^ {words.split(unicode.lower(typed)).join(" ").replace("'", "")} $"
  if has_any(line, asking_source) { return :ask_source }
  if has_any(line, asking_news) { return :ask_news }
  if has_any(line, correcting) { return :correction }
  if has_any(line, doubting) and not has_any(line, not_doubting) { return :doubt }
  :remark
}

fn of_command(name: Str) -> Intent {
  match name.lower_ascii() {
    "help" => :help
    "quit" => :quit
    "shuffle" => :shuffle
    "correct" => :correction
    "who" => :ask_source
    else => :unknown_command
  }
}

fn has_any(line: Str, phrases: Str) -> Bool {
  padded = " {line} "
  phrases.split(',').any(each => padded.contains(" {each.trim()} "))
}

// What you said, without any command in front of it.
pub fn spoken(typed: Str) -> Str {
  if typed.starts_with("/") { typed.cut(' ').1 else "" } else { typed }
}
