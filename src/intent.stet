// What you mean by a line.

pub type Intent = help | quit | shuffle | unknown_command | silence | remark

pub fn of(typed: Str) -> Intent {
  if typed.is_empty() { return :silence }
  command = typed.strip_prefix("/") else return :remark
  match command.lower_ascii() {
    "help" => :help
    "quit" => :quit
    "shuffle" => :shuffle
    else => :unknown_command
  }
}

expect of("") == :silence and of("/QUIT") == :quit and of("quit") == :remark
