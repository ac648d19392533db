// Turns the membrane's bulge at each cell into a smooth surface, and samples that at each pixel.
// Distances and heights here are in cells, unless a name says otherwise.
import parallel
import vectors { Vec3, vec3 }
import ./drawing { Cell, Drawing, Letter, Part, letter_count, part_at }
import ./grid { Grid }
import ./height { Height }
import ./layers { Layers }
import ./markings { Bump, Coat }
import ./membrane { Membrane, inflate }
import ./sheets { Place, Point, Sheets }

// How many pixels each cell becomes, across and down.
pub type Scale = Int where 1 <= it <= 32

// One drawn pixel, with the letter of the part that it belongs to. The normal's x points right, its
// y up the picture, and its z at the viewer.
pub data Texel { letter: Letter, height: Height, normal: Vec3<F32> }

pub fn sample(drawing: Drawing, layers: Layers, scale: Scale) -> Grid<Texel?> {
  claim result.width == drawing.cells.width * scale
  claim result.height == drawing.cells.height * scale
  claim every y in 0..result.height, x in 0..result.width {
    result.at(x, y)?.letter == part_at(drawing, x / scale, y / scale)
  }

  cells = drawing.cells_by_part()
  coats = drawing.markings.coats
  sheets = Sheets(cells, layers)
  membranes = parallel.filled_by(letter_count, part => inflate(sheets.places(part)))
  Grid.filled_by(cells.width * scale, cells.height * scale, (x, y) => {
    own = try cells.at(x / scale, y / scale)
    point = Point { x: x / scale, y: y / scale }
    patch = Patch.around(point, own.letter, drawing.cells, sheets, membranes[own.letter])
    (height, normal) = patch.sample(drawing.part(own.letter), coats, x % scale, y % scale, scale)
    Texel { letter: own.letter, height, normal }
  })
}

// The 5 by 5 cells that shape the surface over the middle one. Positions are measured from that
// cell's center.
type Window = [[F64; 5]; 5]

fn place_in_window(center: Place, column: Int, row: Int) -> Place {
  Place { ..center, point: Point { x: center.point.x + column - 2, y: center.point.y + row - 2 } }
}

type Patch {
  bulges: Window = [[0.0; 5]; 5],
  creases: Window = [[0.0; 5]; 5],  // This is 1 on the part's own crease lines.
  known: Window = [[1.0; 5]; 5],  // This is 0 where a part in front hides any creases or markings.
  letters: [[Letter; 5]; 5],  // This is the part's letter, except on its own markings.
  has_markings: Bool = false,
}

// `cells` has the markings in their own letters.
fn Patch.around(
  point: Point,
  part: Letter,
  cells: Grid<Cell?>,
  sheets: Sheets,
  membrane: Membrane,
) -> Patch {
  center = sheets.shown_at(point)
  var found: [[F64?; 5]; 5] = [[none; 5]; 5]
  for row in 0..5 {
    for column in 0..5 {
      found[row][column] = membrane.bulge_at(place_in_window(center, column, row))
    }
  }

  var patch = Patch { letters: [[part; 5]; 5] }
  for row in 0..5 {
    for column in 0..5 {
      bulge = found[row][column] else continue
      if is_across_gap(found, column, row) { continue }
      patch.bulges[row][column] = bulge
      place = place_in_window(center, column, row)
      if sheets.shown_at(place.point) == place
          and cells.at(place.point.x, place.point.y) is some(cell) {
        if cell.is_crease { patch.creases[row][column] = 1.0 }
        patch.letters[row][column] = cell.letter
        if cell.letter != part { patch.has_markings = true }
      } else {
        patch.known[row][column] = 0.0
      }
    }
  }

  patch
}

// Says whether the sheet's outline cuts (x, y) off from the middle of a window, where `found` is
// none outside the sheet. It does unless some cell of the sheet touches both. A corner only counts
// if the sheet runs past one side of it, since the two sides of a slanting tear meet at corners.
fn is_across_gap(found: [[F64?; 5]; 5], x: Int, y: Int) -> Bool {
  for v in max(y, 2) - 1..=min(y, 2) + 1 {
    for u in max(x, 2) - 1..=min(x, 2) + 1 {
      touches_middle = found[2][u] is not none or found[v][2] is not none
      touches_end = found[y][u] is not none or found[v][x] is not none
      if found[v][u] is not none and touches_middle and touches_end { return false }
    }
  }

  true
}

// Returns the height and the normal of one of the middle cell's pixels.
fn Patch.sample(
  self,
  part: Part,
  coats: [Coat],
  column: Int,
  row: Int,
  scale: Scale,
) -> (Height, Vec3<F32>) {
  pixel = 1.0 / F64(scale)
  x = (F64(column) + 0.5) * pixel - 0.5
  y = (F64(row) + 0.5) * pixel - 0.5

  // The slope is taken between the pixel's own edges, so a step to another part doesn't tilt it.
  half = pixel / 2.0
  fall_right = @height(part, coats, x - half, y) - @height(part, coats, x + half, y)
  fall_up = @height(part, coats, x, y + half) - @height(part, coats, x, y - half)
  normal = vec3(fall_right, fall_up, pixel).normalize() else panic("a surface's slope is finite")
  (Height.of_cells(@height(part, coats, x, y)), normal.to_f32())
}

const flat_thickness = 1.0
const flat_rim_width = 1.5
const creased_slope = 0.8
const deepest_groove = 2.0
const bump_height = 0.5

// Each cell's bumps are worked out in full, and only then blended. A blend of heights that are all
// above the ground is above it too, so sunken markings can't cut through where they meet.
fn Patch.height(self, part: Part, coats: [Coat], x: F64, y: F64) -> F64 {
  bare = @bare_height(part, x, y)
  if not @has_markings { return bare }

  var rises: Window = [[0.0; 5]; 5]
  for row, letters in @letters {
    for column, letter in letters { rises[row][column] = rise(coats[letter].bumps, bare) }
  }

  bare + @smooth(rises, x, y)
}

// Returns how far the bumps move the surface of a part that's this thick, away from their edges.
fn rise(bumps: [Bump], bare: F64) -> F64 {
  var thickness = bare
  for bump in bumps {
    match bump {
      :up(puff) => thickness += bump_height * F64(puff) / 100.0
      :down(puff) => thickness -= min(bump_height * F64(puff) / 100.0, thickness / 2.0)
    }
  }

  thickness - bare
}

// Returns the height that the part would have with no markings.
fn Patch.bare_height(self, part: Part, x: F64, y: F64) -> F64 {
  natural = match part.shape {
    :round => (2.0 * @bulge(x, y)).sqrt()  // This makes a disc into half a ball.
    :creased => creased_slope * @distance_to_outline(x, y)
    :flat => {
      rim_left = max(1.0 - @distance_to_outline(x, y) / flat_rim_width, 0.0)
      flat_thickness * (1.0 - rim_left * rim_left)
    }
  }

  // A groove is shallower in a thin part, so that it never cuts through.
  groove = deepest_groove * natural / (deepest_groove + natural)
  (natural - groove * @smooth(@creases, x, y)) * F64(part.puff) / 100.0
}

fn Patch.bulge(self, x: F64, y: F64) -> F64 { blend(@bulges, spline_weights(x), spline_weights(y)) }

// Returns a value between the cells, leaving out those that are hidden.
fn Patch.smooth(self, values: Window, x: F64, y: F64) -> F64 {
  (across, down) = (spline_weights(x), spline_weights(y))
  blend(values, across, down) / blend(@known, across, down)
}

// This is Spalding's estimate from the bulge and its slope. It's exact across a strip, and unlike
// the true distance, it doesn't carry each jag of the outline into the middle.
fn Patch.distance_to_outline(self, x: F64, y: F64) -> F64 {
  nudge = 1e-6
  bulge = @bulge(x, y)
  slope = (@bulge(x + nudge, y) - bulge).hypot(@bulge(x, y + nudge) - bulge) / nudge
  (bulge + slope * slope / 4.0).sqrt() - slope / 2.0
}

// Returns the weights of a cubic B-spline for five cells in a line. None is negative, so a blend of
// bulges never dips below the ground.
fn spline_weights(position: F64) -> [F64; 5] {
  var weights = [0.0; 5]
  for cell in 0..5 {
    distance = (position - F64(cell - 2)).abs()
    weights[cell] =
      (max(2.0 - distance, 0.0).powi(3) - 4.0 * max(1.0 - distance, 0.0).powi(3)) / 6.0
  }

  weights
}

fn blend(values: Window, across: [F64; 5], down: [F64; 5]) -> F64 {
  var total = 0.0
  for row in 0..5 {
    var line = 0.0
    for column in 0..5 { line += across[column] * values[row][column] }
    total += down[row] * line
  }

  total
}
