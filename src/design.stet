// Works out a whole card from its scene, or refuses it.
import ./attachment
import ./bracing
import ./fit { fits, says_it_sticks_out, stands }
import ./lines { Line }
import ./panels { Panels }
import ./problems { Problem, Refusal }
import ./scenes { Scene, Window }
import ./sheets { Sheet }
import ./strips { Strip, fill_the_sheet, follow_the_blocks }
import ./thinness

pub data Design { scene: Scene, strips: List<Strip>, lines: List<Line>, loose_blocks: List<Text> }

pub fn plan(scene: Scene) -> Design {
  claim every block in scene.blocks {
    if not fits(block, scene.card) {
      fails Refusal { problems: found }
        and any problem in found { says_it_sticks_out(problem, block) }
    }
  }

  claim if succeeds {
    every block in scene.blocks { stands(block, scene.blocks) }
  }

  claim if succeeds { fill_the_sheet(result.strips, scene.card) }
  claim if succeeds { follow_the_blocks(result.strips, scene.blocks) }

  refuse_any(fit.block_problems(scene.blocks, scene.card))
  refuse_any(fit.window_problems(scene.windows, scene.blocks))

  divided = strips.divide(scene.blocks, scene.card)
  sheet = cut_windows(divided, scene.windows)
  pieces = Panels.of(sheet)
  refuse_any(
    attachment.find_problems(pieces, scene.blocks) + thinness.find_problems(sheet, pieces, scene)
  )

  loose_blocks = bracing.loose_blocks(pieces, scene.blocks)
  Design { scene, strips: divided, lines: lines.find(sheet), loose_blocks }
}

fn cut_windows(divided: [Strip], windows: [Window]) -> Sheet {
  var sheet = Sheet(divided, windows), crowded = List<Problem>()
  for window in windows {
    if not sheet.cut_curve(window) { crowded.push(:crowded_curve(window.line)) }
  }

  refuse_any(crowded)
  sheet
}

fn refuse_any(take found: List<Problem>) {
  if not found.is_empty() { fail Refusal { problems: found } }
}
