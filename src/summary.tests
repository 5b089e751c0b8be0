import random
import ./growth
import ./helpers { design_of, design_of_scene }
import ./pictures { elements }
import ./sketches { Grain, Sketch }
import ./template

test "a notch in the side of the sheet adds just its own three cuts" {
  planned = design_of("""
    block hut x 80 width 40 height 30 depth 20
    window on hut x 15 up 5 width 10 height 5
    """)
  expect describe(planned)[1] == "4 cuts, 1 outward and 3 inward folds"
}

test "the count is of the template's cuts that aren't along the edge of the sheet" (seed: u64) {
  var rng = random.new(seed)
  start = Sketch(:whole, 1, has_roofs: each(false, true))
  for sketch in growth.judged_by_program(start, 40, edit rng).accepted {
    planned = design_of_scene(sketch.text)
    card = planned.scene.card
    cuts = elements(template.draw(planned))
      .filter(each => each.is_in("cut"))
      .flat_map(path => path.figures())
    inside = cuts.count(figure => {
      middle = (figure[0].from.vector() + figure[0].to.vector()).scale(0.5)
      middle.x.abs() < F64(card.width) / 2.0 and middle.y.abs() < F64(card.height)
    })

    // A gable's two slopes are drawn without lifting the pen.
    gables = cuts.count(figure => figure is [_, second] and second.arc is none)
    expect describe(planned)[1].starts_with("{inside + gables} cut")
  }
}

fn hidden_note(planned: Design) -> List<Text> {
  describe(planned).filter(line => line.starts_with("Hidden"))
}

test "the report names just the blocks that the model hides" (seed: u64, grain: Grain) {
  var rng = random.new(seed)
  start = each(Sketch(grain, 1), Sketch.gabled(grain, 1, 2))
  for sketch in growth.judged_by_program(start, 60, edit rng).accepted {
    names = sketch.hidden_names().map(name => "\"{name}\"")
    note: List<Text> = if names.is_empty() {
      []
    } else {
      ["Hidden inside other blocks: {names.join(", ")}"]
    }

    expect hidden_note(design_of_scene(sketch.text)) == note
  }
}
