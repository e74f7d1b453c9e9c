// huddle [--seed N]
//
// Reads your remarks a line at a time, and prints what the penguins make of them.
import cli
import io
import unix { Terminal }
import ./game { Game }
import ./ledger
import ./mind
import ./screen
import ./storm

// Words only become yours by way of `respond`, and it's only given the line that was just read.
claim never uses ledger.Ledger.say except [Game.respond, storm.Storm.let_slip]
claim never uses mind.Mind.be_comforted except [storm.Storm.comfort, storm.carry]
claim never uses storm.Storm.comfort except [Game.respond]
claim before Game.respond(_, typed) { last screen.clean returned line and line == typed }

// A rumour or a message is only passed on where it's proved that the teller still holds it.
claim never uses ledger.Ledger.pass_on except [
  storm.Storm.pass_on,
  storm.carry,
  storm.Storm.read_back,
]

// There's one game, so nothing that it has kept is lost by starting again.
claim before Game.new(_) { Game.new never called }

const widest = 88  // Longer lines are hard to read.

// Chat with penguins shuffling through a blizzard.
data Options {
  seed: Int?,  // the same seed and the same remarks give the same storm
}

Options is cli.Cli { seed as "--seed N" }

fn width() -> Int? {
  :ok(columns, _) = Terminal.size(:output) else return none
  if columns > 0 { min(columns - 1, widest) } else { widest }
}

fn play(seed: Int) {
  var game = Game(seed), input = io.stdin()
  loop {
    io.write_stdout(screen.render(game.take_lines(), width()))
    if game.is_over() { return }

    io.write_stdout("\n")
    if input.read_line() is some(bytes) {
      typed = screen.clean(bytes)

      // A terminal shows what's typed. Anywhere else, the transcript would be missing your half.
      if not (Terminal.is_terminal(:input) and Terminal.is_terminal(:output)) {
        io.write_stdout("> {typed}\n")
      }

      io.write_stdout("\n")
      game.respond(typed)
    } else {
      game.finish()
    }
  }
}

fn main() -> u8 {
  options = cli.read<Options>("huddle") catch e { return cli.report(e) }
  play(options.seed else Random.below(1 << 32)) catch e { return io.report(1, "huddle: {e}") }
  0
}
