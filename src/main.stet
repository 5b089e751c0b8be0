// The command. This is the only module that reads or writes anything.
import cli
import io
import printf
import ./design
import ./parser { Mistake }
import ./problems { Refusal }

// Turns a scene of blocks into the cuts and folds of a pop-up card.
data Options {
  scene: cli.File,  // a text file that describes the card
}

Options is cli.Cli { scene as "SCENE" }

fn run(options: Options) {
  scene = parser.parse(io.read_text(options.scene.path()))
  planned = design.plan(scene)
  Console.print(printf.replace_control_chars(planned.scene.title))
}

fn complain(exit_code: u8, messages: [Text]) -> u8 {
  for message in messages { io.print_error("popup: {message}") }
  exit_code
}

fn main() -> u8 {
  options = cli.read<Options>("popup") catch e { return cli.report(e) }
  run(options) catch failure {
    return match failure {
      Refusal(refusal) => complain(1, refusal.messages())
      Mistake(mistake) => complain(2, [mistake.message])
      io.Error(e) => complain(3, ["{e.unquoted()}"])
    }
  }

  0
}
