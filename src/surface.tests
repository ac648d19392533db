import ./drawing { Shape, capital }
import ./layers { arrange }
import ./parse { parse }
import ./samples { Doodle, MarkedDoodle, disc, first_marking, is_near, rings, typed }

pub fn surface_of(drawing: Drawing, scale: Scale = 1) -> Grid<Texel?> {
  sample(drawing, arrange(drawing.overlaps), scale)
}

pub fn height_at(surface: Grid<Texel?>, x: Int, y: Int) -> F64 {
  F64(surface.at(x, y)?.height else panic("the pixel is drawn")) / F64(units_per_cell)
}

pub fn normal_at(surface: Grid<Texel?>, x: Int, y: Int) -> Vec3<F64> {
  (surface.at(x, y)?.normal else panic("the pixel is drawn")).to_f64()
}

// Wherever `expected` is drawn, `actual` has its height and its normal.
pub fn expect_same_surface(actual: Grid<Texel?>, expected: Grid<Texel?>) {
  for y in 0..expected.height {
    for x in 0..expected.width {
      if expected.at(x, y) is none { continue }
      expect is_near(height_at(actual, x, y), height_at(expected, x, y), 0.001)
      expect normal_at(actual, x, y).dot(normal_at(expected, x, y)) > 0.9999
    }
  }
}

test "a round disc becomes half a ball" {
  ball = surface_of(disc("round", 15))
  radius = 15.3  // The membrane is pinned a little way past the last drawn cells.
  for y in -12..=12 {
    for x in -12..=12 {
      if x * x + y * y > 144 { continue }
      height = (radius * radius - F64(x * x + y * y)).sqrt()
      expect is_near(height_at(ball, 15 + x, 15 + y), height, 0.3)
      expect normal_at(ball, 15 + x, 15 + y).dot(vec3(F64(x), F64(-y), height)) / radius > 0.999
    }
  }
}

test "an enlarged ball is smooth, with no trace of its cells" {
  ball = surface_of(disc("round", 6), 6)
  for x in 12..66 {
    turn = normal_at(ball, x + 1, 36).x - normal_at(ball, x, 36).x
    expect is_near(turn, 1.0 / 38.0, 0.008)
  }
}

test "a flat part is level inside its rim" {
  plate = surface_of(disc("flat", 10))
  for y in 5..=15 {
    for x in 5..=15 {
      expect height_at(plate, x, y) == 1.0 and normal_at(plate, x, y).z == 1.0
    }
  }

  expect normal_at(plate, 1, 10).x <= 0.0 and normal_at(plate, 0, 10).x < -0.1
}

test "a creased strip has two straight slopes that meet in a ridge" {
  blade = surface_of(parse(typed("A: creased", 10, 61, (_, _) => "A")))
  for x in 2..5 {
    left = normal_at(blade, x, 30)
    right = normal_at(blade, 9 - x, 30)
    expect is_near(left.x / left.z, -0.8, 0.01) and is_near(right.x / right.z, 0.8, 0.01)
  }
}

test "a puff of 50% halves the height" {
  shape = each("round", "flat", "creased")
  full = height_at(surface_of(disc(shape, 4)), 3, 4)
  expect is_near(height_at(surface_of(disc("{shape} 50%", 4)), 3, 4), full / 2.0, 0.001)
}

test "a stem runs level up to the edge of a part in front" {
  header = "A: round\nB: round\nB in front of A"
  stem = surface_of(parse(typed(header, 5, 41, (_, y) => if y == 30 { "B" } else { "A" })))
  expect is_near(height_at(stem, 2, 29), height_at(stem, 2, 22), 0.01)
  expect is_near(normal_at(stem, 2, 29).y, 0.0, 0.01)
}

fn slab(shape: Str, is_crease: fn(Int, Int) -> Bool) -> Grid<Texel?> {
  text = typed("A: {shape}", 15, 15, (x, y) => if is_crease(x, y) { "a" } else { "A" })
  surface_of(parse(text))
}

test "a crease line presses a groove where it's drawn, and leaves the rest alone" {
  shape = each("round", "flat", "creased")
  plain = slab(shape, (_, _) => false)
  grooved = slab(shape, (x, _) => x == 5)
  for y in 0..15 {
    expect 0.0 < height_at(grooved, 5, y) < height_at(plain, 5, y) - 0.2
    expect normal_at(grooved, 4, y).x > normal_at(plain, 4, y).x
    expect normal_at(grooved, 6, y).x < normal_at(plain, 6, y).x
    for x in 0..15 {
      if (x - 5).abs() >= 2 { expect height_at(grooved, x, y) == height_at(plain, x, y) }
    }
  }
}

test "a groove never cuts through, even in the thinnest part at the largest scale" {
  header = "A: {each("round", "flat", "creased")}"
  plain = surface_of(parse("{header}\ngrid\nAAA\nAAA\nAAA"), 32)
  grooved = surface_of(parse("{header}\ngrid\naaa\naaa\naaa"), 32)
  for i in 0..96 {
    expect 0.0 < height_at(grooved, i, i) < height_at(plain, i, i)
  }
}

test "a groove keeps its depth up to the edge of a part in front" {
  header = "A: round\nB: round\nB in front of A"
  stem = surface_of(parse(typed(header, 5, 41, (x, y) => if y == 30 {
    "B"
  } else if x == 2 {
    "a"
  } else {
    "A"
  })))

  expect is_near(height_at(stem, 2, 29), height_at(stem, 2, 22), 0.01)
}

test "a drawing that's mirrored or turned has the same surface, mirrored or turned" (
  doodle: Doodle,
) {
  drawing = parse(doodle.text())
  cells = drawing.cells
  turned = Grid.filled_by(cells.height, cells.width, (x, y) => cells.at(y, cells.height - 1 - x))
  flipped = Grid.filled_by(cells.width, cells.height, (x, y) => cells.at(x, cells.height - 1 - y))
  upright = surface_of(drawing, 2)
  on_its_side = surface_of(Drawing { ..drawing, cells: turned }, 2)
  upside_down = surface_of(Drawing { ..drawing, cells: flipped }, 2)
  for y in 0..upright.height {
    for x in 0..upright.width {
      if upright.at(x, y) is none { continue }
      (height, normal) = (height_at(upright, x, y), normal_at(upright, x, y))
      from_bottom = upright.height - 1 - y
      expect is_near(height_at(on_its_side, from_bottom, x), height, 0.001)
      expect is_near(height_at(upside_down, x, from_bottom), height, 0.001)
      expect normal_at(on_its_side, from_bottom, x).dot(vec3(normal.y, -normal.x, normal.z))
        > 0.9999
      expect normal_at(upside_down, x, from_bottom).dot(vec3(normal.x, -normal.y, normal.z))
        > 0.9999
    }
  }
}

test "a crease doesn't dent the part beside it" {
  plain = surface_of(parse("A: round\nB: round\ngrid\nAABB\nAABB"))
  grooved = surface_of(parse("A: round\nB: round\ngrid\nAaBB\nAaBB"))
  expect grooved.at(2, 0) == plain.at(2, 0) and grooved.at(1, 0) != plain.at(1, 0)
}

test "a body that shows between two wing cases is as tall as if it filled the beetle" {
  header = "B body: round\nW wing cases: round\nW in front of B"
  parted = parse(typed(header, 15, 46, (x, y) => if x == 7 or y >= 40 { "B" } else { "W" }))
  filled = parse(typed(header, 15, 46, (_, _) => "B"))
  expect is_near(height_at(surface_of(parted), 7, 20), height_at(surface_of(filled), 7, 20), 0.001)
}

type Few = Int where 0 <= it < 4

type Position = Int where 0 <= it < 17
type Radius = Int where 0 <= it <= 6

// A part in front of a leaf that's 17 across.
data Blob { x: Position, y: Position, radius: Radius, is_square: Bool }

fn Blob.has(self, x: Int, y: Int) -> Bool {
  (across, down) = ((x - @x).abs(), (y - @y).abs())
  if @is_square {
    max(across, down) <= @radius
  } else {
    across.pow(2) + down.pow(2) <= @radius.pow(2)
  }
}

// The leaf has a margin of 6 around it, and the part in front is left out of the surface.
fn leaf_behind(shape: Shape, is_covered: fn(Int, Int) -> Bool) -> Grid<Texel?> {
  text = typed("A: {shape.name}\nB: round\nB in front of A", 29, 29, (x, y) => {
    if is_covered(x - 6, y - 6) { "B" } else if 6 <= x < 23 and 6 <= y < 23 { "A" } else { "." }
  })

  surface = surface_of(parse(text), 2)
  Grid.filled_by(58, 58, (x, y) => if surface.at(x, y)?.letter == 0 {
    surface.at(x, y)
  } else {
    none
  })
}

test "a leaf keeps its shape around a part of any size that lies on it" (shape: Shape, blob: Blob) {
  covered = leaf_behind(shape, (x, y) => blob.has(x, y) and 0 < x < 16 and 0 < y < 16)
  expect_same_surface(leaf_behind(shape, (_, _) => false), covered)
}

test "a leaf keeps its shape between stems that cross it, and each other" (
  shape: Shape,
  corner: (Position, Position),
  size: (Few, Few),
) {
  covered = leaf_behind(shape, (x, y) => {
    is_stem = 0 <= x - corner.0 % 13 - 1 < size.0 or 0 <= y - corner.1 % 13 - 1 < size.1
    is_stem and 0 <= x < 17 and 0 <= y < 17
  })

  expect_same_surface(leaf_behind(shape, (_, _) => false), covered)
}

fn expect_no_puckers(blobs: [Blob]) {
  creased = leaf_behind(:creased, (x, y) => blobs.any(blob => blob.has(x, y)))
  flat = leaf_behind(:flat, (x, y) => blobs.any(blob => blob.has(x, y)))

  // These pixels are two letters or more inside the leaf's own outline.
  for y in 16..42 {
    for x in 16..42 {
      if flat.at(x, y) is none { continue }
      expect height_at(flat, x, y) == 1.0

      // A creased part's own slope is 0.8, which makes this 0.78. A slope of 1 makes it 0.71.
      expect normal_at(creased, x, y).z > 0.7
    }
  }
}

test "parts in front put no wall, spike or trench into a leaf, even over its edge" (
  blobs: [Blob; 2],
) {
  expect_no_puckers(blobs)
}

test "two parts in front that nearly meet leave no pit between them" {
  (first, second) = each(
    (
      Blob { x: 2, y: 10, radius: 4, is_square: true },
      Blob { x: 11, y: 0, radius: 5, is_square: true },
    ),
    (
      Blob { x: 0, y: 3, radius: 5, is_square: true },
      Blob { x: 10, y: 13, radius: 4, is_square: true },
    ),
    (
      Blob { x: 5, y: 4, radius: 6, is_square: true },
      Blob { x: 16, y: 0, radius: 5, is_square: false },
    ),
    (
      Blob { x: 14, y: 11, radius: 6, is_square: true },
      Blob { x: 4, y: 11, radius: 3, is_square: false },
    ),
  )
  expect_no_puckers([first, second])
}

test "legs don't swell where they end behind a body, however many share their letter" {
  (shape, width) = (each("round", "creased"), each(1..=4))
  header = "L: {shape}\nB: round\nB in front of L"

  // Two legs come from each side, a letter apart, and are long enough to meet under the body.
  legs = surface_of(parse(typed(header, 55, 55, (x, y) => {
    (across, down) = ((x - 27).abs(), (y - 27).abs())
    if max(across, down) <= 7 { "B" } else if 1 <= min(across, down) <= width { "L" } else { "." }
  })))

  for x in 28..28 + width {
    expect is_near(height_at(legs, x, 19), height_at(legs, x, 14), 0.001)
  }
}

// Returns the highest point in columns 16 to 19 of a leg that drops `slope` rows in four columns,
// and goes behind a body at the column `body`.
fn top_of_leg(width: Int, slope: Int, body: Int) -> F64 {
  leg = surface_of(parse(typed("L: round\nB: round\nB in front of L", 41, 45, (x, y) => {
    if x >= body { "B" } else if 0 <= y - x * slope / 4 < width { "L" } else { "." }
  })))

  var top = 0.0
  for x in 16..20 {
    for y in 0..width { top = max(top, height_at(leg, x, x * slope / 4 + y)) }
  }

  top
}

test "a leg that slants in behind a body is no fuller there than a straight one as wide" {
  (width, slope) = (each(2..=4), each(1..=4))
  (free, straight) = (top_of_leg(width, slope, 41), top_of_leg(width, 0, 41))
  expect free <= top_of_leg(width, slope, 20) <= straight
}

test "half a head behind a body is puffed up as a whole one" {
  header = "H: {each("round", "flat", "creased")}\nB: round\nB in front of H"
  heads = [8, 30].map(body => parse(typed(header, 30, 30, (x, y) => {
    is_head = (x - 15).pow(2) + (2 * y - 15).pow(2) / 4 <= 60
    if y >= body { "B" } else if is_head { "H" } else { "." }
  })))

  half = surface_of(heads[0], 2)
  expect_same_surface(surface_of(heads[1], 2), Grid.filled_by(60, 16, (x, y) => half.at(x, y)))
}
