// Works out a whole card from its scene, or refuses it.
import ./attachment
import ./bracing
import ./caps
import ./corners
import ./fit { fits, roof_fits, says_it_sticks_out, says_roof_sticks_out, stands }
import ./grid { Grid }
import ./hiding
import ./lines { Line }
import ./panels { Panels }
import ./problems { Refusal, refuse_any }
import ./scenes { Scene }
import ./sheets { Cutting, Sheet }
import ./strips { Strip, fill_the_sheet, follow_the_blocks, have_a_top_for }
import ./thinness

// The pictures don't need the sheet, so it's only kept for the claims to speak of.
pub data Design {
  scene: Scene,
  strips: List<Strip>,
  lines: List<Line>,
  loose_blocks: List<Text>,
  hidden_blocks: List<Text>,
  sheet: ProofOnly<Sheet>,
}

pub fn plan(scene: Scene) -> Design {
  claim every block in scene.blocks {
    if not fits(block, scene.card) {
      fails Refusal { problems: found }
        and any problem in found { says_it_sticks_out(problem, block) }
    }
  }

  claim every roof in scene.roofs {
    if not roof_fits(roof, scene.card) {
      fails Refusal { problems: found }
        and any problem in found { says_roof_sticks_out(problem, roof, scene) }
    }
  }

  claim every block in scene.blocks {
    if fits(block, scene.card) and not corners.spare_block(block, scene.card) {
      fails Refusal { problems: found }
        and any problem in found { corners.says_it_shows(problem, block) }
    }
  }

  claim if succeeds {
    every roof in scene.roofs { corners.spare_roof(roof, scene.card) }
  }

  claim if succeeds { thinness.has_room_at_curves(scene, scene.card.thinnest) }

  claim if succeeds {
    every block in scene.blocks { stands(block, scene.blocks) }
  }

  claim if succeeds {
    hiding.name_just_the_hidden(result.hidden_blocks, scene.blocks)
  }

  claim if succeeds { fill_the_sheet(result.strips, scene.card) }
  claim if succeeds { follow_the_blocks(result.strips, scene.blocks) }
  claim if succeeds {
    every roof in scene.roofs { have_a_top_for(result.strips, roof) }
  }

  // The rest is about the sheet once its roofs and windows are cut, and the lines that are drawn on
  // it.
  claim if succeeds { result.scene == scene }
  claim if succeeds { result.sheet.is_made_of(scene, result.strips) }

  claim if succeeds { result.sheet.folds_meet(scene.roofs) }
  claim if succeeds { result.sheet.closes_inside(scene.card) }
  claim if succeeds { lines.trace(result.lines, result.sheet) }
  claim if succeeds { attachment.is_all_attached(result.sheet) }
  claim if succeeds { attachment.has_spine(result.sheet) }
  claim if succeeds { thinness.is_sturdy(result.sheet, scene.card.thinnest) }

  // Problems come in six rounds, and each round counts on the earlier ones having found nothing.
  refuse_any(
    fit.block_problems(scene.blocks, scene.card)
      + fit.roof_problems(scene)
      + corners.fit_problems(scene)
  )
  refuse_any(fit.window_problems(scene.windows, scene.blocks))

  divided = strips.divide(scene.blocks, scene.card)
  prove every roof in scene.roofs { have_a_top_for(divided, roof) } by {
    strips.bare_paper_is_a_top(divided, scene.blocks, roof)
  }

  layout = Grid.of(scene, divided)
  refuse_any(layout.intricacy_problems())

  Cutting { sheet, crowded_curves } = sheets.cut(layout, scene, divided)
  refuse_any(crowded_curves)
  refuse_any(caps.crowding_problems(sheet, scene))

  panels = Panels.of(sheet)
  refuse_any(
    attachment.find_problems(sheet, panels, scene)
      + thinness.find_problems(sheet, panels, scene)
      + caps.thinness_problems(sheet, scene)
  )

  loose_blocks = bracing.loose_blocks(sheet, panels, scene.blocks)
  hidden_blocks = hiding.hidden_blocks(scene, divided)
  Design {
    scene,
    strips: divided,
    lines: lines.find(sheet),
    loose_blocks,
    hidden_blocks,
    sheet: proof_only(sheet),
  }
}
