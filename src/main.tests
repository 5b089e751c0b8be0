// These tests run the real command on a simulated machine.
import server/scenarios { CommandResult, read_file, run_command, write_file }
import ./helpers { castle, design_of_scene, hall, hut, town_hall }

const hut_scene = """
  title Hut
  card width 100 height 80
  block hut width 40 height 30 depth 20

  """

const hut_summary = """
  Hut: a sheet of 100 x 160 mm
  2 cuts, 1 outward and 4 inward folds

  """

const small_card = "card width 120 height 100\n"

const clock_gable =
  hall + "roof on hall width 40 height 15\nwindow on hall width 12 height 12 round"

const chapel = """
  block nave width 50 height 40 depth 25
  block tower on nave width 18 height 30 depth 14
  window on nave width 14 height 24 arched
  """

const small_hut = "block hut width 16 height 20 depth 15\n"

const readme: [u8] = embed "../README.md"
const readme_scene: [u8] = embed "../examples/chapel.card"

fn with_scene(text: Str, commands: fn()) {
  scenarios.run(main, autostart: false, files: [("scene", text)], commands)
}

// The report on a card that can be made.

test "a good scene is summed up" with scenarios {
  with_scene(hut_scene, () => {
    expect run_command("scene") == CommandResult { stdout: hut_summary }
  })
}

test "a title keeps its #, in the report and the pictures" with scenarios {
  scene = """
    # For June
    title #1 Dad, Flat #3
    card width 120 height 100 # closed
    block hall width 60 height 40 depth 25
    """
  with_scene(scene, () => {
    stdout = "#1 Dad, Flat #3: a sheet of 120 x 200 mm\n2 cuts, 1 outward and 4 inward folds\n"
    expect run_command("scene") == CommandResult { stdout }

    expect run_command("scene out").exit_code == 0
    expect read_file("out/template.svg") is some(page) and page.contains(">#1 Dad, Flat #3</text>")
    expect read_file("out/preview.svg") is some(view) and view.contains("<title>#1 Dad, Flat #3: ")
  })
}

test "a clock may reach up into a gable" with scenarios {
  with_scene("title Clock gable\n{small_card}{clock_gable} up 36", () => {
    stdout = """
      Clock gable: a sheet of 120 x 200 mm
      5 cuts, 2 outward and 4 inward folds
      Saved template.svg
      Saved preview.svg

      """
    expect run_command("scene out") == CommandResult { stdout }
  })
}

test "battlements merge with a flush keep" with scenarios {
  fort = """
    title Castle
    block rampart width 50 height 20 depth 20
    block keep x 35 width 20 height 40 depth 20
    roof on rampart width 6 height 5 across 5 gap 5 square
    """
  with_scene(small_card + fort, () => {
    stdout = "Castle: a sheet of 120 x 200 mm\n16 cuts, 5 outward and 5 inward folds\n"
    expect run_command("scene") == CommandResult { stdout }
  })
}

test "a dome's half circle and its straight sides are a cut each" with scenarios {
  domes = """
    title Domes
    block tower x 30 width 24 height 60 depth 25 mirrored
    roof on tower width 20 height 15 dome
    block shrine width 24 height 20 depth 12
    roof on shrine width 20 height 10 dome
    """
  with_scene(small_card + domes, () => {
    stdout = "Domes: a sheet of 120 x 200 mm\n13 cuts, 6 outward and 10 inward folds\n"
    expect run_command("scene") == CommandResult { stdout }
  })
}

test "a deeper block's cut may carry on from a gable's foot" with scenarios {
  wing = "roof on hall x 10 width 40 height 10\nblock wing x 35 width 10 height 40 depth 40"
  with_scene(small_card + hall + wing, () => {
    stdout = "Pop-up card: a sheet of 120 x 200 mm\n5 cuts, 2 outward and 5 inward folds\n"
    expect run_command("scene") == CommandResult { stdout }
  })
}

test "a grid of windows is cut in both images of a block" with scenarios {
  scene = """
    title Cloisters
    card width 120 height 100 thinnest 1
    block wing x 30 width 40 height 40 depth 20 mirrored
    window on wing x 4 up 5 width 10 height 14 across 2 rows 2 gap 2 pointed
    window on wing x -15 up 1 width 4 height 4
    """
  with_scene(scene, () => {
    stdout = """
      Cloisters: a sheet of 120 x 200 mm
      44 cuts, 2 outward and 7 inward folds
      Saved template.svg
      Saved preview.svg

      """
    expect run_command("scene out") == CommandResult { stdout }
  })
}

test "the report gives the corners' radius, and doesn't count them as cuts" with scenarios {
  (scene, sheet, counts) = each(
    (
      "title Chapel\ncard width 120 height 100 corners 8\n{chapel}",
      "Chapel: a sheet of 120 x 200 mm, with corners rounded to 8 mm",
      "8 cuts, 2 outward and 8 inward folds",
    ),
    (
      "title Chapel\ncard width 120 height 100\n{chapel}",
      "Chapel: a sheet of 120 x 200 mm",
      "8 cuts, 2 outward and 8 inward folds",
    ),
    (
      "title Clock gable\ncard width 120 height 100 corners 12.5\n{clock_gable} up 36",
      "Clock gable: a sheet of 120 x 200 mm, with corners rounded to 12.5 mm",
      "5 cuts, 2 outward and 4 inward folds",
    ),
    (
      "title Round ends\ncard width 80 height 120 corners 40\n{small_hut}",
      "Round ends: a sheet of 80 x 240 mm, with corners rounded to 40 mm",
      "2 cuts, 1 outward and 4 inward folds",
    ),
    (
      "title Hut\ncard width 120 height 100 corners 50\n{small_hut}",
      "Hut: a sheet of 120 x 200 mm, with corners rounded to 50 mm",
      "2 cuts, 1 outward and 4 inward folds",
    ),
  )
  with_scene(scene, () => {
    stdout = "{sheet}\n{counts}\n"
    expect run_command("scene") == CommandResult { stdout }
    expect run_command("scene out")
      == CommandResult { stdout: stdout + "Saved template.svg\nSaved preview.svg\n" }
  })
}

test "the report names blocks that are hidden, but not one that's flush" with scenarios {
  blocks = """
    block hall width 60 height 40 depth 25
    block porch width 20 height 15 depth 8
    block wing x 40 width 20 height 30 depth 25
    block link x 25 width 20 height 10 depth 24.99
    block panel x -20 width 10 height 10 depth 25
    """
  with_scene(small_card + blocks, () => {
    stdout = """
      Pop-up card: a sheet of 120 x 200 mm
      3 cuts, 2 outward and 5 inward folds
      Hidden inside other blocks: "porch", "link"

      """
    expect run_command("scene") == CommandResult { stdout }
  })
}

test "hidden blocks are named after loose ones, and the card is still made" with scenarios {
  blocks = """
    block hall width 60 height 40 depth 25
    block step width 60 height 10 depth 35
    block kiosk x 45 width 10 height 10 depth 8 mirrored
    block annex x 45 width 16 height 20 depth 15
    """
  with_scene(small_card + blocks, () => {
    stdout = """
      Pop-up card: a sheet of 120 x 200 mm
      6 cuts, 4 outward and 11 inward folds
      Only their creases keep these square, so fold them firmly: "hall", "step"
      Hidden inside other blocks: "kiosk"
      Saved template.svg
      Saved preview.svg

      """
    expect run_command("scene out") == CommandResult { stdout }
  })
}

// The pictures.

test "the pictures are saved in the folder" with scenarios {
  with_scene(hut_scene, () => {
    expect run_command("scene out")
      == CommandResult { stdout: hut_summary + "Saved template.svg\nSaved preview.svg\n" }
    expect read_file("out/template.svg") == template.draw(design_of_scene(hut_scene))
    expect read_file("out/preview.svg") == preview.draw(design_of_scene(hut_scene))
  })
}

test "a folded A4 card fits on A4 if it's bare" with scenarios {
  (card, page) = each(
    ("bare width 210 height 148", `width="210mm" height="296mm"`),
    ("width 210 bare height 148", `width="210mm" height="296mm"`),
    ("width 210 height 148 bare", `width="210mm" height="296mm"`),
    ("width 210 height 148", `width="226mm" height="332mm"`),
  )
  with_scene("card {card}\nblock hall width 60 height 40 depth 25", () => {
    stdout = """
      Pop-up card: a sheet of 210 x 296 mm
      2 cuts, 1 outward and 4 inward folds
      Saved template.svg
      Saved preview.svg

      """
    expect run_command("scene out") == CommandResult { stdout }
    expect read_file("out/template.svg") is some(picture) and picture.contains(page)
  })
}

test "the scene is never overwritten" with scenarios {
  with_scene(hut_scene, () => {
    write_file("template.svg", hut_scene)
    expect run_command("template.svg .")
      == CommandResult { exit_code: 2, stderr: "popup: template.svg would overwrite the scene\n" }
    expect read_file("template.svg") == hut_scene
  })
}

// Cards that can't be made.

test "a refused scene exits with 1, and writes nothing" with scenarios {
  with_scene(hut_scene + "block shed x 45 width 20 height 10 depth 10", () => {
    stderr = "popup: block \"shed\" would stick 5 mm out of the side of the card\n"
    expect run_command("scene out") == CommandResult { exit_code: 1, stderr }
    expect read_file("out/template.svg") is none
  })
}

test "a refusal tells just the first round of problems" with scenarios {
  (scene, message) = each(
    (
      small_card + """
        block nave width 50 height 40 depth 25
        block tower on nave width 18 height 50 depth 14
        """,
      `block "tower" would stick 4 mm out of the closed card: make it lower or shallower`,
    ),
    (
      "card width 200 height 100 corners 50\nblock tower x 70 width 20 height 50.01 depth 40",
      `block "tower" would stick 0.009 mm out of the closed card at a corner: move it, or round the corners less`,
    ),
    (
      small_card + hall + """
        block porch width 20 height 10 depth 40
        window on hall up 9 width 10 height 10
        """,
      `block "porch" stands in front of a window from line 4`,
    ),
    (
      """
        card width 200 height 200 thinnest 0.01
        block hall width 100 height 100 depth 20
        window on hall up 5 width 0.01 height 0.01 gap 0.01 across 2500
        window on hall up 10 width 0.01 height 0.01 gap 0.01 rows 2500
        """,
      "the scene is too intricate to work out: use fewer blocks or windows",
    ),
    (
      // The sill is too thin as well.
      small_card + hut + """
        window on hut up 20 width 10 height 10 arched
        block sill width 10 height 10 depth 21
        """,
      "a curved window from line 3 touches a cut or a fold, which leaves paper too thin",
    ),
  )
  with_scene(scene, () => {
    expect run_command("scene out") == CommandResult { exit_code: 1, stderr: "popup: {message}\n" }
    expect read_file("out/template.svg") is none
  })
}

test "a scene's words can't change how the terminal shows a message" with scenarios {
  with_scene(hut_scene + "block \u{1b}[8mshed width 110 height 10 depth 10", () => {
    stderr = "popup: block \"\u{fffd}[8mshed\" would stick 5 mm out of the side of the card\n"
    expect run_command("scene") == CommandResult { exit_code: 1, stderr }
  })
}

test "a bad roof is explained, and nothing is written" with scenarios {
  (scene, exit_code, word) = each(
    (
      "block tower width 24 height 60 depth 25\n" + "roof on tower width 20 height 16 gable",
      1,
      "tower",
    ),
    (
      hall + "block tower on hall width 20 height 20 depth 20\nroof on hall width 40 height 15",
      1,
      "hall",
    ),
    (hall + "roof on hall width 60 height 5 square", 1, "hanging"),
    (clock_gable + " up 36.01", 1, "thin"),
    (hall + "roof on hall x 11 width 40 height 15", 2, "hall"),
  )
  with_scene(small_card + scene, () => {
    ran = run_command("scene out")
    expect ran.exit_code == exit_code and ran.stdout == "" and ran.stderr.contains(word)
    expect read_file("out/template.svg") is none
  })
}

test "a porch can't leave a gable hanging by threads" with scenarios {
  threads = """
    block hall width 60 height 40 depth 20
    roof on hall width 50 height 5
    block porch width 46 height 39.8 depth 30
    """
  with_scene(small_card + threads, () => {
    stderr =
      "popup: block \"porch\" leaves a gable on \"hall\" too thin: 0.588 mm, where it needs 2\n"
    expect run_command("scene out") == CommandResult { exit_code: 1, stderr }
    expect read_file("out/template.svg") is none
  })
}

test "a porch may be just the limit from a gable's slopes, and no nearer" with scenarios {
  porch = """
    block hall width 60 height 40 depth 25
    roof on hall width 48 height 18
    block porch width 44 depth 35 height
    """
  with_scene("{small_card}{porch} 39", () => {
    stdout = "Pop-up card: a sheet of 120 x 200 mm\n6 cuts, 3 outward and 7 inward folds\n"
    expect run_command("scene") == CommandResult { stdout }

    write_file("scene", "{small_card}{porch} 39.01")
    stderr =
      "popup: block \"porch\" leaves a gable on \"hall\" too thin: 1.992 mm, where it needs 2\n"
    expect run_command("scene") == CommandResult { exit_code: 1, stderr }
  })
}

// Mistakes in the scene or the command line.

test "a mistake in the scene or the options exits with 2" with scenarios {
  with_scene(hut_scene + "block", () => {
    expect run_command("scene")
      == CommandResult { exit_code: 2, stderr: "popup: line 4: a block needs a name\n" }
    expect run_command("").exit_code == 2
  })
}

test "a radius that's too large or too small is a mistake in the scene" with scenarios {
  (card, message) = each(
    ("width 80 height 120 corners 40.01", "can't be more than 40 mm"),
    ("width 120 height 100 corners 55", "can't be more than 50 mm"),
    ("width 120 height 100 corners 0", "must be more than 0"),
  )
  with_scene("card {card}\n{small_hut}", () => {
    expect run_command("scene")
      == CommandResult { exit_code: 2, stderr: "popup: line 1: corners {message}\n" }
  })
}

test "a depth that's far below 0 is told that it must be more" with scenarios {
  with_scene("{small_card}block hall width 60 height 40 depth -20000", () => {
    expect run_command("scene")
      == CommandResult { exit_code: 2, stderr: "popup: line 2: depth must be more than 0\n" }
  })
}

test "a file that can't be read exits with 3" with scenarios {
  with_scene(hut_scene, () => {
    expect run_command("lost")
      == CommandResult { exit_code: 3, stderr: "popup: lost: no such file or folder\n" }
  })
}

// The scenes in examples/.

test "README.md shows its first scene, and that scene's report" with scenarios {
  scene = readme_scene.utf8_lossy()
  shown = readme.utf8_lossy().replace("\n    ", "\n")
  with_scene(scene, () => {
    ran = run_command("scene out")
    expect ran.exit_code == 0 and ran.stdout.starts_with("Chapel")
    expect shown.contains("\n\n{scene}\n") and shown.contains("\n\n{ran.stdout}\n")
  })
}

test "the town hall can be made, with every step braced" with scenarios {
  with_scene(town_hall.utf8_lossy(), () => {
    stdout = "Town hall: a sheet of 180 x 240 mm\n221 cuts, 12 outward and 36 inward folds\n"
    expect run_command("scene") == CommandResult { stdout }
  })
}

test "the castle can be made, with all three shapes of roof" {
  planned = design_of_scene(castle.utf8_lossy())
  expect Set.of(planned.scene.roofs.map(roof => roof.shape)).size == 3
  expect planned.loose_blocks == []
}

test "a scene with typos is drawn or explained, and never crashes" (typos: [(u16, u8); 2]) {
  var damaged = copy each(town_hall, castle)
  digits = List.filled_by(damaged.size, i => i).filter(i => damaged[i].is_digit())
  keys = "0123456789.-# \n"
  for (place, key) in typos {
    damaged[digits[Int(place) % digits.size]] = keys[Int(key) % keys.size]
  }

  planned = design_of_scene(damaged.utf8_lossy()) catch failure {
    match failure {
      Refusal(refusal) => expect not refusal.messages().is_empty()
      Mistake(mistake) => expect mistake.message.starts_with("line ")
    }

    return
  }

  expect template.draw(planned).ends_with("</svg>\n")
  expect preview.draw(planned).ends_with("</svg>\n")
}
