// Grows a sketch by trying random lines, and keeping each one that a judge accepts.
import random { Rng }
import ./helpers { design_of_scene }
import ./problems { Refusal }
import ./sketches { Sketch }

// Every sketch that was tried, by the judge's verdict. `last` has all of the lines that were kept.
pub data Growth { last: Sketch, accepted: List<Sketch> = [], refused: List<Sketch> = [] }

// The model of cubes is the judge, and the program has no say. Use this to compare the two, since
// it keeps a good scene that the program would wrongly refuse.
pub fn judged_by_model(start: Sketch, tries: Int, edit rng: Rng) -> Growth {
  grow(start, tries, edit rng, sketch => sketch.model.can_be_made())
}

// The program is the judge, and the model has no say. Use this for what has to be true of any card
// that the program accepts, since it keeps a bad scene even if the model would have refused it.
pub fn judged_by_program(start: Sketch, tries: Int, edit rng: Rng) -> Growth {
  grow(start, tries, edit rng, sketch => {
    _ = design_of_scene(sketch.text) catch Refusal(_) { return false }
    true
  })
}

fn grow<E>(
  start: Sketch,
  tries: Int,
  edit rng: Rng,
  accepts: fn(Sketch) -> Bool fails E,
) -> Growth {
  var grown = Growth { last: start }
  for _ in 0..tries {
    larger = grown.last.with_more(edit rng)
    if accepts(larger) {
      grown.accepted.push(larger)
      grown.last = larger
    } else {
      grown.refused.push(larger)
    }
  }

  grown
}
