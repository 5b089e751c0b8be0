// How high the boxes of some roofs reach at each x, once those that touch or overlap are merged.
import sorted { SortedMap }
import ./geometry { Mm }
import ./grid { Run }
import ./scenes { Roof }

// Each height lasts from its x to the next one. It's 0 where there's no roof.
pub type Skyline { heights: SortedMap<Mm, Mm> }

pub fn Skyline.new() -> Skyline { Skyline { heights: SortedMap.new() } }

// A skyline for each group of roofs that have the same key.
pub fn grouped(roofs: [Roof], key: fn(Roof) -> Mm) -> Map<Mm, Skyline> {
  var groups = Map<Mm, Skyline>()
  for roof in roofs { groups.get_or_insert(key(roof), Skyline()).add(roof) }
  groups
}

pub fn Skyline.add(edit self, roof: Roof) {
  _ = @heights.put(roof.right, @height_at(roof.right))
  for run in @between(roof.left, roof.right) {
    _ = @heights.put(run.start, max(run.value, roof.top))
  }
}

// The height just to the right of `x`.
pub fn Skyline.height_at(self, x: Mm) -> Mm {
  @heights.iter().at_most(x).descending().first()?.value else 0
}

// The height just to the left of `x`.
pub fn Skyline.height_before(self, x: Mm) -> Mm { @height_at(x - 0.001) }

// The level stretches from `left` to `right`, with no gaps between them.
pub fn Skyline.between(self, left: Mm, right: Mm) -> List<Run<Mm>> {
  var found: List<Run<Mm>> = [Run { value: @height_at(left), start: left, end: right }]
  for step in @heights.iter().greater_than(left).less_than(right) {
    found[found.size - 1].end = step.key
    found.push(Run { value: step.value, start: step.key, end: right })
  }

  found
}
