# Notes

## Open questions
- The spec doesn't say how far the card opens. "Opens upright" is taken to mean a right angle, with
  one half of the sheet as the floor and the other, of the same size, as the wall.
- The spec doesn't say what to do about a hanging or thin part. The scene is refused and nothing is
  written, since a template that tears wastes an evening of cutting.
- The spec doesn't say how thin is too thin. It's under 2 mm, unless the scene says otherwise.

## Rules that must always hold
1. Every raised piece stays attached to the sheet, at both the wall and the floor.
2. No patch of paper is used twice.
3. Each step's lengths match exactly, so the card opens upright and closes flat.
4. A block that would stick out of the closed card is refused by name.
5. What rises is the building that I described, with no cut or fold between blocks that are flush.
6. No paper is left too thin to survive.
7. The template is full size, and a refused scene writes nothing.
