// Turns a bulge into a round, flat or creased profile, and presses the crease lines into it.
// Distances and heights here are in cells.
import ./drawing { Part }
import ./patch { Patch }

const flat_thickness = 1.0
const flat_rim_width = 1.5
const creased_slope = 0.8
const deepest_groove = 2.0

// Returns the height that the part would have with no markings.
pub fn bare_height(patch: Patch, part: Part, x: F64, y: F64) -> F64 {
  natural = match part.shape {
    :round => (2.0 * patch.bulge(x, y)).sqrt()  // This makes a disc into half a ball.
    :creased => creased_slope * distance_to_outline(patch, x, y)
    :flat => {
      rim_left = max(1.0 - distance_to_outline(patch, x, y) / flat_rim_width, 0.0)
      flat_thickness * (1.0 - rim_left * rim_left)
    }
  }

  // A groove is shallower in a thin part, so that it never cuts through.
  groove = deepest_groove * natural / (deepest_groove + natural)
  (natural - groove * patch.smooth(patch.creases, x, y)) * F64(part.puff) / 100.0
}

// This is Spalding's estimate from the bulge and its slope. It's exact across a strip, and unlike
// the true distance, it doesn't carry each jag of the outline into the middle.
fn distance_to_outline(patch: Patch, x: F64, y: F64) -> F64 {
  nudge = 1e-6
  bulge = patch.bulge(x, y)
  slope = (patch.bulge(x + nudge, y) - bulge).hypot(patch.bulge(x, y + nudge) - bulge) / nudge
  (bulge + slope * slope / 4.0).sqrt() - slope / 2.0
}
