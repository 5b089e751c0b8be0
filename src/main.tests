// These tests run the real command on a simulated machine.
import server/scenarios { CommandResult, run_command }

const hut = """
  title Hut
  card width 100 height 80
  block hut width 40 height 30 depth 20

  """

fn with_scene(text: Str, commands: fn()) {
  scenarios.run(main, autostart: false, files: [("scene", text)], commands)
}

test "a good scene is summed up" with scenarios {
  with_scene(hut, () => {
    expect run_command("scene") == CommandResult { stdout: "Hut\n" }
  })
}

test "a mistake in the scene or the options exits with 2" with scenarios {
  with_scene(hut + "block", () => {
    expect run_command("scene")
      == CommandResult { exit_code: 2, stderr: "popup: line 4: a block needs a name\n" }
    expect run_command("").exit_code == 2
  })
}

test "a file that can't be read exits with 3" with scenarios {
  with_scene(hut, () => {
    expect run_command("lost")
      == CommandResult { exit_code: 3, stderr: "popup: lost: no such file or folder\n" }
  })
}

test "a refused scene exits with 1" with scenarios {
  with_scene(hut + "block shed x 45 width 20 height 10 depth 10", () => {
    stderr = "popup: block \"shed\" would stick 5 mm out of the side of the card\n"
    expect run_command("scene") == CommandResult { exit_code: 1, stderr }
  })
}
