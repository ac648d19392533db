// Inflates each part, and samples its smooth surface at each pixel, before anything is lifted.
import parallel
import vectors { Vec3, vec3 }
import ./bumps { marked_height }
import ./drawing { Drawing, Letter, letter_count, part_at }
import ./grid { Grid }
import ./height { Height }
import ./layers { Layers }
import ./membrane { inflate }
import ./patch { Patch }
import ./sheets { Point, Sheets }

// How many pixels each cell becomes, across and down.
pub type Scale = Int where 1 <= it <= 32

// One drawn pixel, with the letter of the part that it belongs to. The normal's x points right, its
// y up the picture, and its z at the viewer.
pub data Texel { letter: Letter, height: Height, normal: Vec3<F32> }

pub fn sample(drawing: Drawing, layers: Layers, scale: Scale) -> Grid<Texel?> {
  claim result.width == drawing.cells.width * scale
  claim result.height == drawing.cells.height * scale
  claim every y in 0..result.height, x in 0..result.width {
    result.at(x, y)?.letter == part_at(drawing, x / scale, y / scale)
  }

  cells = drawing.cells_by_part()
  sheets = Sheets(cells, layers)
  membranes = parallel.filled_by(letter_count, part => inflate(sheets.places(part)))
  Grid.filled_by(cells.width * scale, cells.height * scale, (x, y) => {
    own = try cells.at(x / scale, y / scale)
    point = Point { x: x / scale, y: y / scale }
    patch = Patch.around(point, own.letter, drawing.cells, sheets, membranes[own.letter])
    texel_of(patch, drawing, own.letter, x % scale, y % scale, scale)
  })
}

// Returns one of the pixels of the patch's middle cell.
fn texel_of(
  patch: Patch,
  drawing: Drawing,
  letter: Letter,
  column: Int,
  row: Int,
  scale: Scale,
) -> Texel {
  claim result.letter == letter

  part = drawing.part(letter)
  coats = drawing.markings.coats
  pixel = 1.0 / F64(scale)
  x = (F64(column) + 0.5) * pixel - 0.5
  y = (F64(row) + 0.5) * pixel - 0.5

  // The slope is taken between the pixel's own edges, so a step to another part doesn't tilt it.
  half = pixel / 2.0
  fall_right =
    marked_height(patch, part, coats, x - half, y) - marked_height(patch, part, coats, x + half, y)
  fall_up =
    marked_height(patch, part, coats, x, y + half) - marked_height(patch, part, coats, x, y - half)
  normal = vec3(fall_right, fall_up, pixel).normalize() else panic("a surface's slope is finite")
  height = Height.of_cells(marked_height(patch, part, coats, x, y))
  Texel { letter, height, normal: normal.to_f32() }
}
