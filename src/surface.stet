// Turns the membrane's bulge at each cell into a smooth surface, and samples that at each pixel.
// Distances and heights here are in cells, unless a name says otherwise.
import parallel
import vectors { Vec3, vec3 }
import ./drawing { Drawing, Letter, Part, letter_count, part_at }
import ./grid { Grid }
import ./height { Height }
import ./layers { Layers }
import ./markings { Bump, Coat }
import ./membrane { inflate }
import ./patch { Patch }
import ./sheets { Point, Sheets }
import ./spline { window_of }

// How many pixels each cell becomes, across and down.
pub type Scale = Int where 1 <= it <= 32

// One drawn pixel, with the letter of the part that it belongs to. The normal's x points right, its
// y up the picture, and its z at the viewer.
pub data Texel { letter: Letter, height: Height, normal: Vec3<F32> }

pub fn sample(drawing: Drawing, layers: Layers, scale: Scale) -> Grid<Texel?> {
  claim result.width == drawing.cells.width * scale
  claim result.height == drawing.cells.height * scale
  claim every y in 0..result.height, x in 0..result.width {
    result.at(x, y)?.letter == part_at(drawing, x / scale, y / scale)
  }

  cells = drawing.cells_by_part()
  coats = drawing.markings.coats
  sheets = Sheets(cells, layers)
  membranes = parallel.filled_by(letter_count, part => inflate(sheets.places(part)))
  Grid.filled_by(cells.width * scale, cells.height * scale, (x, y) => {
    own = try cells.at(x / scale, y / scale)
    point = Point { x: x / scale, y: y / scale }
    patch = Patch.around(point, own.letter, drawing.cells, sheets, membranes[own.letter])
    (height, normal) =
      sample_pixel(patch, drawing.part(own.letter), coats, x % scale, y % scale, scale)
    Texel { letter: own.letter, height, normal }
  })
}

// Returns the height and the normal of one of the middle cell's pixels.
fn sample_pixel(
  patch: Patch,
  part: Part,
  coats: [Coat],
  column: Int,
  row: Int,
  scale: Scale,
) -> (Height, Vec3<F32>) {
  pixel = 1.0 / F64(scale)
  x = (F64(column) + 0.5) * pixel - 0.5
  y = (F64(row) + 0.5) * pixel - 0.5

  // The slope is taken between the pixel's own edges, so a step to another part doesn't tilt it.
  half = pixel / 2.0
  fall_right =
    marked_height(patch, part, coats, x - half, y) - marked_height(patch, part, coats, x + half, y)
  fall_up =
    marked_height(patch, part, coats, x, y + half) - marked_height(patch, part, coats, x, y - half)
  normal = vec3(fall_right, fall_up, pixel).normalize() else panic("a surface's slope is finite")
  (Height.of_cells(marked_height(patch, part, coats, x, y)), normal.to_f32())
}

const flat_thickness = 1.0
const flat_rim_width = 1.5
const creased_slope = 0.8
const deepest_groove = 2.0
const bump_height = 0.5

// Each cell's bumps are worked out in full, and only then blended. A blend of heights that are all
// above the ground is above it too, so sunken markings can't cut through where they meet.
fn marked_height(patch: Patch, part: Part, coats: [Coat], x: F64, y: F64) -> F64 {
  bare = bare_height(patch, part, x, y)
  if not patch.has_markings { return bare }

  var rises = window_of(0.0)
  for row, letters in patch.letters {
    for column, letter in letters { rises[row][column] = rise(coats[letter].bumps, bare) }
  }

  bare + patch.smooth(rises, x, y)
}

// Returns how far the bumps move the surface of a part that's this thick, away from their edges.
fn rise(bumps: [Bump], bare: F64) -> F64 {
  var thickness = bare
  for bump in bumps {
    match bump {
      :up(puff) => thickness += bump_height * F64(puff) / 100.0
      :down(puff) => thickness -= min(bump_height * F64(puff) / 100.0, thickness / 2.0)
    }
  }

  thickness - bare
}

// Returns the height that the part would have with no markings.
fn bare_height(patch: Patch, part: Part, x: F64, y: F64) -> F64 {
  natural = match part.shape {
    :round => (2.0 * patch.bulge(x, y)).sqrt()  // This makes a disc into half a ball.
    :creased => creased_slope * distance_to_outline(patch, x, y)
    :flat => {
      rim_left = max(1.0 - distance_to_outline(patch, x, y) / flat_rim_width, 0.0)
      flat_thickness * (1.0 - rim_left * rim_left)
    }
  }

  // A groove is shallower in a thin part, so that it never cuts through.
  groove = deepest_groove * natural / (deepest_groove + natural)
  (natural - groove * patch.smooth(patch.creases, x, y)) * F64(part.puff) / 100.0
}

// This is Spalding's estimate from the bulge and its slope. It's exact across a strip, and unlike
// the true distance, it doesn't carry each jag of the outline into the middle.
fn distance_to_outline(patch: Patch, x: F64, y: F64) -> F64 {
  nudge = 1e-6
  bulge = patch.bulge(x, y)
  slope = (patch.bulge(x + nudge, y) - bulge).hypot(patch.bulge(x, y + nudge) - bulge) / nudge
  (bulge + slope * slope / 4.0).sqrt() - slope / 2.0
}
