// Nothing across an empty gap bends a shape.
import ./drawing { Cell, Drawing }
import ./grid { Grid }
import ./maps { Maps, make }
import ./parse { parse }
import ./samples { Doodle, MarkedDoodle, gray_height, is_near, typed }
import ./surface { expect_same_surface, normal_at, surface_of }

test "what's drawn across a gap doesn't change a surface" (doodle: Doodle, other: Doodle) {
  drawing = parse(doodle.text())
  (own, beside) = (drawing.cells, parse(other.text()).cells)
  both = Grid.filled_by(own.width + 1 + beside.width, own.height, (x, y) => {
    if own.has(x, y) { return own.at(x, y) }
    beside_x = x - own.width - 1
    if beside.has(beside_x, y) { beside.at(beside_x, y) } else { none }
  })

  expect_same_surface(surface_of(Drawing { ..drawing, cells: both }, 2), surface_of(drawing, 2))
}

test "no part or marking across a slanting gap changes a surface" (marked: MarkedDoodle) {
  (heading, rows) = marked.halves()
  drawing = parse(heading + rows)
  cells = drawing.cells
  for tear in 1..cells.width + cells.height - 2 {
    torn: Grid<Cell?> = Grid.filled_by(cells.width, cells.height, (x, y) => {
      if x + y == tear { none } else { cells.at(x, y) }
    })

    half: Grid<Cell?> = Grid.filled_by(cells.width, cells.height, (x, y) => {
      if x + y >= tear { none } else { cells.at(x, y) }
    })

    expect_same_surface(
      surface_of(Drawing { ..drawing, cells: torn }, 2),
      surface_of(Drawing { ..drawing, cells: half }, 2),
    )
  }
}

// How many rows the ground drops in three columns.
type Slope = Int where 0 <= it < 4

test "nothing across a gap changes a surface, even if sloping ground in front spans the gap" (
  doodle: Doodle,
  slope: Slope,
) {
  drawing = parse("G: flat\nG in front of A B C D\n{doodle.text()}")
  own = drawing.cells
  surfaces = [false, true].map(has_twin => {
    // The far side is a mirror image, so that each letter at the gap faces more of itself.
    cells: Grid<Cell?> = Grid.filled_by(2 * own.width + 1, 20, (x, y) => {
      if y >= 3 + x * slope / 3 { return Cell { letter: 6, is_crease: false } }
      if x < own.width { return own.at(x, y % own.height) }
      if x > own.width and has_twin { own.at(2 * own.width - x, y % own.height) } else { none }
    })

    surface = surface_of(Drawing { ..drawing, cells }, 2)
    Grid.filled_by(2 * own.width, surface.height, (x, y) => surface.at(x, y))
  })

  expect_same_surface(surfaces[1], surfaces[0])
}

test "a stem's edge faces outward, even with more of its letter across a gap" {
  // With a foot, the stem and the slab are one piece, and the gap is a slit.
  foot = each(".", "A")
  text =
    typed("A: round", 44, 41, (x, y) => if x != 1 { "A" } else if y == 40 { foot } else { "." })
  stem = surface_of(parse(text), 4)
  expect normal_at(stem, 3, 82).x > 0.4
  expect is_near(normal_at(stem, 3, 82).x, -normal_at(stem, 0, 82).x, 0.001)
}

test "a stem isn't bent by its own letter across a gap, just before it goes behind a part" {
  header = "A: round\nC: round\nG: flat\nG in front of A, C"
  normals = ["A", "C"].map(slab => {
    text = typed(header, 32, 31, (x, y) => {
      if y == 30 { "G" } else if x == 0 { "A" } else if x == 1 { "." } else { "{slab}" }
    })

    make(parse(text), 8, gray_height("1")).normal.at(7, 239)
  })

  expect normals[0] == normals[1] and is_near(F64(normals[0][0]), 185.0, 2.0)
}

test "a hidden corner isn't filled in past a gap, to what's on its far side" {
  header =
    "B: round\nC: round\nD: round\nG: flat\nB in front of C\nC in front of D\nG in front of D"
  surfaces = [".", each("C", "D")].map(far => {
    rows = "...B...\n...C...\nGGGDC..\nGGGGGG{far}\nGGGGGGG\nGGGGGGG"
    surface = surface_of(parse("{header}\ngrid\n{rows}"), 2)
    Grid.filled_by(10, 6, (x, y) => if y >= 4 and x < 6 { none } else { surface.at(x, y) })
  })

  expect_same_surface(surfaces[1], surfaces[0])
}

// A square leaf of L with a tear down its diagonal, which stops after `length` rows.
fn torn_leaf(shape: Str, far_half: Str, length: Int) -> Maps {
  text = typed("L: {shape}\nM: {shape}", 21, 21, (x, y) => {
    if x == y and y < length { "." } else if x > y { far_half } else { "L" }
  })

  make(parse(text), 8, gray_height("0.2"))
}

test "a torn leaf falls toward a slanting tear, and faces it" {
  leaf = torn_leaf("creased", "L", 21)
  expect leaf.height.rows[80][74..80].map(pixel => pixel[0]) == [21, 19, 18, 16, 15, 14]
  expect leaf.normal.rows[80][74..80].map(pixel => pixel[0]) == [167, 164, 161, 159, 157, 156]
}

test "no shape climbs toward a tear, even one that leaves the leaf in one piece" {
  leaf = torn_leaf(each("round", "flat", "creased"), "L", each(15, 21))
  for y in 32..96 {
    edge = y / 8 * 8
    for x in edge - 8..edge {
      expect leaf.height.at(x, y)[0] <= leaf.height.at(x - 1, y)[0]
      expect leaf.normal.at(x, y)[0] >= 128
    }
  }
}
