// The command. This is the only module that reads or writes anything.
import cli
import io
import printf
import ./design
import ./parser { Mistake }
import ./preview
import ./problems { Refusal }
import ./summary
import ./template

// Turns a scene of blocks into the cuts and folds of a pop-up card.
data Options {
  scene: cli.File,    // a text file that describes the card
  folder: cli.File?,  // where to save the pictures; without it, the scene is only checked
}

Options is cli.Cli { scene as "SCENE", folder as "FOLDER" }

// A refused scene writes nothing.
claim before io.save(_, _, _) { design.plan returned _ }
claim before io.make_folders(_, _) { design.plan returned _ }
claim never uses files except [io.read_text, io.is_same_file, io.make_folders, io.save]

fn run(options: Options) {
  source = options.scene.path()
  planned = design.plan(parser.parse(io.read_text(source)))
  var report = summary.describe(planned)
  if options.folder?.path() is some(folder) {
    pictures = [("template.svg", template.draw(planned)), ("preview.svg", preview.draw(planned))]
    for (name, _) in pictures {
      if io.is_same_file(source, "{folder}/{name}") {
        fail Mistake { message: "{name} would overwrite the scene" }
      }
    }

    io.make_folders(folder)
    for (name, picture) in pictures {
      io.save("{folder}/{name}", picture)
      report.push("Saved {name}")
    }
  }

  for line in report { Console.print(printf.replace_control_chars(line)) }
}

fn complain(exit_code: u8, messages: [Text]) -> u8 {
  for message in messages {
    io.print_error("popup: {printf.replace_control_chars(message)}")
  }

  exit_code
}

fn main() -> u8 {
  options = cli.read<Options>("popup") catch e { return cli.report(e) }
  run(options) catch failure {
    return match failure {
      Refusal(refusal) => complain(1, refusal.messages())
      Mistake(mistake) => complain(2, [mistake.message])
      io.Error(e) => complain(3, ["{e.unquoted()}"])
    }
  }

  0
}
