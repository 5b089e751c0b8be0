// The reasons why a scene can't be made, in the card maker's words.
import ./geometry { Mm, show }

pub type Problem =
  | sticks_out(block: Text, excess: Mm)
  | off_the_side(block: Text, excess: Mm)
  | overhangs(block: Text, x: Mm)
  | roof_sticks_out(block: Text, excess: Mm)
  | past_corner(block: Text, excess: Mm)
  | roof_past_corner(block: Text, excess: Mm)
  | too_shallow(block: Text, lack: Mm)
  | covers_roof(block: Text, other: Text)
  | hides_window(block: Text, line: Int)
  | too_intricate
  | crowded_curve(line: Int)
  | crowded_cap(block: Text)
  | no_spine
  | cut_off(piece: Text, position: Text, cause: Text, lost: Text)
  | too_thin(piece: Text, position: Text, size: Mm, limit: Mm)
  | near_cap(line: Int, block: Text, size: Mm, limit: Mm)
  | near_gable(other: Text, block: Text, size: Mm, limit: Mm)

pub data Refusal { problems: List<Problem> }

pub fn refuse_any(take found: List<Problem>) {
  if not found.is_empty() { fail Refusal { problems: found } }
}

pub fn Problem.message(self) -> Text {
  match self {
    :sticks_out(block, excess) => "block \"{block}\" would stick {show(excess)} mm out of the closed card: make it lower or shallower"
    :off_the_side(block, excess) =>
      "block \"{block}\" would stick {show(excess)} mm out of the side of the card"
    :overhangs(block, x) =>
      "block \"{block}\" is left hanging from x {show(x)}: nothing under it is as deep as it is"
    :roof_sticks_out(block, excess) =>
      "a roof on \"{block}\" would stick {show(excess)} mm out of the closed card: make it lower"
    :past_corner(block, excess) => "block \"{block}\" would stick {show(excess)} mm out of the closed card at a corner: move it, or round the corners less"
    :roof_past_corner(block, excess) => "a roof on \"{block}\" would stick {show(excess)} mm out of the closed card at a corner: move it, or round the corners less"
    :too_shallow(block, lack) =>
      "block \"{block}\" is {show(lack)} mm too shallow for a roof to be cut from its top"
    :covers_roof(block, other) =>
      "a roof on \"{block}\" needs bare paper, but block \"{other}\" is in the way"
    :hides_window(block, line) => "block \"{block}\" stands in front of a window from line {line}"
    :too_intricate => "the scene is too intricate to work out: use fewer blocks or windows"
    :crowded_curve(line) =>
      "a curved window from line {line} touches a cut or a fold, which leaves paper too thin"
    :crowded_cap(block) => "a gable or dome on \"{block}\" meets another roof, a cut or a fold, which leaves paper too thin"
    :no_spine => "the blocks cover the whole spine, so the card wouldn't open: leave room at a side"
    :cut_off(piece, position, cause, lost) =>
      "{piece} is left hanging at {position}: {cause} cut it off from {lost}"
    :too_thin(piece, position, size, limit) =>
      "{piece} is too thin at {position}: {show(size)} mm, where it needs {show(limit)}"
    :near_cap(line, block, size, limit) => "a window from line {line} leaves a roof on \"{block}\" too thin: {show(size)} mm, where it needs {show(limit)}"
    :near_gable(other, block, size, limit) => "block \"{other}\" leaves a gable on \"{block}\" too thin: {show(size)} mm, where it needs {show(limit)}"
  }
}

// Mirrored copies often have the same problem, which is only told once.
pub fn Refusal.messages(self) -> List<Text> {
  Set.of(@problems.map(problem => problem.message())).keys()
}
