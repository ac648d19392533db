// Lays raised and sunken markings on a part's profile. Heights here are in cells.
import ./drawing { Part }
import ./markings { Bump, Coat }
import ./patch { Patch }
import ./profile { bare_height }
import ./spline { window_of }

const bump_height = 0.5

// Each cell's bumps are worked out in full, and only then blended. A blend of heights that are all
// above the ground is above it too, so sunken markings can't cut through where they meet.
pub fn marked_height(patch: Patch, part: Part, coats: [Coat], x: F64, y: F64) -> F64 {
  bare = bare_height(patch, part, x, y)
  if not patch.has_markings { return bare }

  var rises = window_of(0.0)
  for row, letters in patch.letters {
    for column, letter in letters { rises[row][column] = rise(coats[letter].bumps, bare) }
  }

  bare + patch.smooth(rises, x, y)
}

// Returns how far the bumps move the surface of a part that's this thick, away from their edges.
fn rise(bumps: [Bump], bare: F64) -> F64 {
  var thickness = bare
  for bump in bumps {
    match bump {
      :up(puff) => thickness += bump_height * F64(puff) / 100.0
      :down(puff) => thickness -= min(bump_height * F64(puff) / 100.0, thickness / 2.0)
    }
  }

  thickness - bare
}
