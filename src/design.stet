// Works out a whole card from its scene, or refuses it.
import ./fit { fits, says_it_sticks_out, stands }
import ./problems { Problem, Refusal }
import ./scenes { Scene }

pub data Design { scene: Scene }

pub fn plan(scene: Scene) -> Design {
  claim every block in scene.blocks {
    if not fits(block, scene.card) {
      fails Refusal { problems: found }
        and any problem in found { says_it_sticks_out(problem, block) }
    }
  }

  claim if succeeds {
    every block in scene.blocks { stands(block, scene.blocks) }
  }

  refuse_any(fit.block_problems(scene.blocks, scene.card))
  Design { scene }
}

fn refuse_any(take found: List<Problem>) {
  if not found.is_empty() { fail Refusal { problems: found } }
}
