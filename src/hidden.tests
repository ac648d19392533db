// The shape of a part that runs on underneath another. sheets.tests has which cells it runs on
// over.
import ./drawing { Shape }
import ./grid { Grid }
import ./maps { Maps, make }
import ./parse { parse }
import ./samples { gray_height, is_near, typed }
import ./surface { Scale, Texel, expect_same_surface, height_at, normal_at, surface_of }

// The maps of a square leaf with a round part in front of it, and of the whole leaf.
data Leaf { covered: Maps, whole: Maps, shows: Grid<Bool> }

fn Leaf.new(
  shape: Str,
  side: Int,
  scale: Scale,
  gray: Str,
  is_covered: fn(Int, Int) -> Bool,
) -> Leaf {
  header = "L: {shape}\nS: round\nS in front of L"
  covered = parse(typed(header, side, side, (x, y) => if is_covered(x, y) { "S" } else { "L" }))
  whole = parse(typed(header, side, side, (_, _) => "L"))
  Leaf {
    covered: make(covered, scale, gray_height(gray)),
    whole: make(whole, scale, gray_height(gray)),
    shows: Grid.filled_by(side * scale, side * scale, (x, y) => {
      covered.cells.at(x / scale, y / scale) == whole.cells.at(0, 0)
    }),
  }
}

fn Leaf.gray_at(self, x: Int, y: Int) -> Int { @covered.height.at(x, y)[0] }

fn Leaf.expect_whole(self) {
  for y, row in @shows.rows {
    for x, shows in row {
      if not shows { continue }
      expect @covered.height.at(x, y) == @whole.height.at(x, y)
      expect @covered.normal.at(x, y) == @whole.normal.at(x, y)
    }
  }
}

test "a creased leaf has no wall beside a stalk along its edge" {
  leaf = Leaf("creased", 31, 4, "0.4", (x, _) => x < 4)
  expect leaf.gray_at(16, 62) == 36 and leaf.covered.normal.at(16, 62)[0] < 128
  leaf.expect_whole()
}

test "a leaf has no puckers around a beetle" {
  shape = each("creased", "flat", "round")
  leaf = Leaf(shape, 31, 4, "0.4", (x, y) => 4 <= x <= 8 and 13 <= y <= 17)
  if shape == "creased" {
    expect leaf.gray_at(36, 59) == 68 and leaf.gray_at(17, 51) == 38
  }

  if shape == "round" { expect leaf.gray_at(15, 59) == 124 }
  leaf.expect_whole()
}

test "a leaf has no trench beside a thin stem" {
  (shape, stem) = (each("creased", "flat", "round"), each(4, 2))
  leaf = Leaf(shape, 21, 4, "0.2", (x, _) => x == stem)
  if shape == "creased" {
    expect leaf.gray_at(15, 42) == 66 and leaf.covered.normal.at(15, 42)[0] == 57
  }

  leaf.expect_whole()
}

test "a leaf doesn't sink on the smaller side of a stem" {
  shape = each("round", "creased", "flat")
  leaf = Leaf(shape, 21, 1, "0.1", (x, _) => 4 <= x <= 5)
  if shape == "round" {
    expect List.filled_by(4, x => leaf.gray_at(x, 10)) == [53, 72, 85, 95]
  }

  leaf.expect_whole()
}

type StemWidth = Int where 0 <= it < 4
type Position = Int where 0 <= it < 17
type Radius = Int where 0 <= it <= 6

// A part in front of a leaf that's 17 across.
data Blob { x: Position, y: Position, radius: Radius, is_square: Bool }

fn Blob.has(self, x: Int, y: Int) -> Bool {
  (across, down) = ((x - @x).abs(), (y - @y).abs())
  if @is_square {
    max(across, down) <= @radius
  } else {
    across.pow(2) + down.pow(2) <= @radius.pow(2)
  }
}

// The leaf has a margin of 6 around it, and the part in front is left out of the surface.
fn leaf_behind(shape: Shape, is_covered: fn(Int, Int) -> Bool) -> Grid<Texel?> {
  text = typed("A: {shape.name}\nB: round\nB in front of A", 29, 29, (x, y) => {
    if is_covered(x - 6, y - 6) { "B" } else if 6 <= x < 23 and 6 <= y < 23 { "A" } else { "." }
  })

  surface = surface_of(parse(text), 2)
  Grid.filled_by(58, 58, (x, y) => if surface.at(x, y)?.letter == 0 {
    surface.at(x, y)
  } else {
    none
  })
}

test "a leaf keeps its shape around a part of any size that lies on it" (shape: Shape, blob: Blob) {
  covered = leaf_behind(shape, (x, y) => blob.has(x, y) and 0 < x < 16 and 0 < y < 16)
  expect_same_surface(leaf_behind(shape, (_, _) => false), covered)
}

test "a leaf keeps its shape between stems that cross it, and each other" (
  shape: Shape,
  corner: (Position, Position),
  size: (StemWidth, StemWidth),
) {
  covered = leaf_behind(shape, (x, y) => {
    is_stem = 0 <= x - corner.0 % 13 - 1 < size.0 or 0 <= y - corner.1 % 13 - 1 < size.1
    is_stem and 0 <= x < 17 and 0 <= y < 17
  })

  expect_same_surface(leaf_behind(shape, (_, _) => false), covered)
}

fn expect_no_puckers(blobs: [Blob]) {
  creased = leaf_behind(:creased, (x, y) => blobs.any(blob => blob.has(x, y)))
  flat = leaf_behind(:flat, (x, y) => blobs.any(blob => blob.has(x, y)))

  // These pixels are two letters or more inside the leaf's own outline.
  for y in 16..42 {
    for x in 16..42 {
      if flat.at(x, y) is none { continue }
      expect height_at(flat, x, y) == 1.0

      // A creased part's own slope is 0.8, which makes this 0.78. A slope of 1 makes it 0.71.
      expect normal_at(creased, x, y).z > 0.7
    }
  }
}

test "parts in front put no wall, spike or trench into a leaf, even over its edge" (
  blobs: [Blob; 2],
) {
  expect_no_puckers(blobs)
}

test "two parts in front that nearly meet leave no pit between them" {
  (first, second) = each(
    (
      Blob { x: 2, y: 10, radius: 4, is_square: true },
      Blob { x: 11, y: 0, radius: 5, is_square: true },
    ),
    (
      Blob { x: 0, y: 3, radius: 5, is_square: true },
      Blob { x: 10, y: 13, radius: 4, is_square: true },
    ),
    (
      Blob { x: 5, y: 4, radius: 6, is_square: true },
      Blob { x: 16, y: 0, radius: 5, is_square: false },
    ),
    (
      Blob { x: 14, y: 11, radius: 6, is_square: true },
      Blob { x: 4, y: 11, radius: 3, is_square: false },
    ),
  )
  expect_no_puckers([first, second])
}

test "legs don't swell where they end behind a body, however many share their letter" {
  (shape, width) = (each("round", "creased"), each(1..=4))
  header = "L: {shape}\nB: round\nB in front of L"

  // Two legs come from each side, a letter apart, and are long enough to meet under the body.
  legs = surface_of(parse(typed(header, 55, 55, (x, y) => {
    (across, down) = ((x - 27).abs(), (y - 27).abs())
    if max(across, down) <= 7 { "B" } else if 1 <= min(across, down) <= width { "L" } else { "." }
  })))

  for x in 28..28 + width {
    expect is_near(height_at(legs, x, 19), height_at(legs, x, 14), 0.001)
  }
}

// Returns the highest point in columns 16 to 19 of a leg that drops `slope` rows in four columns,
// and goes behind a body at the column `body`.
fn top_of_leg(width: Int, slope: Int, body: Int) -> F64 {
  leg = surface_of(parse(typed("L: round\nB: round\nB in front of L", 41, 45, (x, y) => {
    if x >= body { "B" } else if 0 <= y - x * slope / 4 < width { "L" } else { "." }
  })))

  var top = 0.0
  for x in 16..20 {
    for y in 0..width { top = max(top, height_at(leg, x, x * slope / 4 + y)) }
  }

  top
}

test "a leg that slants in behind a body is no fuller there than a straight one as wide" {
  (width, slope) = (each(2..=4), each(1..=4))
  (free, straight) = (top_of_leg(width, slope, 41), top_of_leg(width, 0, 41))
  expect free <= top_of_leg(width, slope, 20) <= straight
}

test "half a head behind a body is puffed up as a whole one" {
  header = "H: {each("round", "flat", "creased")}\nB: round\nB in front of H"
  heads = [8, 30].map(body => parse(typed(header, 30, 30, (x, y) => {
    is_head = (x - 15).pow(2) + (2 * y - 15).pow(2) / 4 <= 60
    if y >= body { "B" } else if is_head { "H" } else { "." }
  })))

  half = surface_of(heads[0], 2)
  expect_same_surface(surface_of(heads[1], 2), Grid.filled_by(60, 16, (x, y) => half.at(x, y)))
}

test "a stem runs level up to the edge of a part in front" {
  header = "A: round\nB: round\nB in front of A"
  stem = surface_of(parse(typed(header, 5, 41, (_, y) => if y == 30 { "B" } else { "A" })))
  expect is_near(height_at(stem, 2, 29), height_at(stem, 2, 22), 0.01)
  expect is_near(normal_at(stem, 2, 29).y, 0.0, 0.01)
}

test "a groove keeps its depth up to the edge of a part in front" {
  header = "A: round\nB: round\nB in front of A"
  stem = surface_of(parse(typed(header, 5, 41, (x, y) => if y == 30 {
    "B"
  } else if x == 2 {
    "a"
  } else {
    "A"
  })))

  expect is_near(height_at(stem, 2, 29), height_at(stem, 2, 22), 0.01)
}

test "a body that shows between two wing cases is as tall as if it filled the beetle" {
  header = "B body: round\nW wing cases: round\nW in front of B"
  parted = parse(typed(header, 15, 46, (x, y) => if x == 7 or y >= 40 { "B" } else { "W" }))
  filled = parse(typed(header, 15, 46, (_, _) => "B"))
  expect is_near(height_at(surface_of(parted), 7, 20), height_at(surface_of(filled), 7, 20), 0.001)
}
