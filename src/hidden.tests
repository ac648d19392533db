// The shape of a part that runs on underneath another. sheets.tests has where it runs on.
import ./drawing { Drawing, Shape }
import ./grid { Grid }
import ./maps { Maps, make }
import ./parse { parse }
import ./samples { gray_height, is_near, typed }
import ./surface { Scale, Texel, expect_same_surface, height_at, normal_at, surface_of }

// A square leaf with a round part in front of it, and the same leaf with nothing in front.
data Leaf { covered: Drawing, whole: Drawing }

// `is_covered` counts from the leaf's corner. The part in front may hang over into the margin.
fn Leaf.new(shape: Shape, side: Int, margin: Int, is_covered: fn(Int, Int) -> Bool) -> Leaf {
  header = "L: {shape.name}\nS: round\nS in front of L"
  size = side + 2 * margin
  drawings = [true, false].map(has_cover => parse(typed(header, size, size, (column, row) => {
    (x, y) = (column - margin, row - margin)
    if has_cover and is_covered(x, y) { return "S" }
    if 0 <= x < side and 0 <= y < side { "L" } else { "." }
  })))

  Leaf { covered: drawings[0], whole: drawings[1] }
}

// The surface of the covered leaf, with the part in front left out.
fn Leaf.showing(self, scale: Scale = 2) -> Grid<Texel?> {
  texels = surface_of(@covered, scale)
  Grid.filled_by(texels.width, texels.height, (x, y) => {
    if texels.at(x, y)?.letter == 'L' - 'A' { texels.at(x, y) } else { none }
  })
}

fn Leaf.expect_whole_surface(self) { expect_same_surface(surface_of(@whole, 2), @showing()) }

// Wherever the leaf shows, it has just the whole leaf's grays and normals. Returns its maps.
fn Leaf.expect_whole_maps(self, scale: Scale, gray: Str) -> Maps {
  covered = make(@covered, scale, gray_height(gray))
  whole = make(@whole, scale, gray_height(gray))
  for y, row in @showing(scale).rows {
    for x, texel in row {
      if texel is none { continue }
      expect covered.height.at(x, y) == whole.height.at(x, y)
      expect covered.normal.at(x, y) == whole.normal.at(x, y)
    }
  }

  covered
}

test "a creased leaf has no wall beside a stalk along its edge" {
  leaf = Leaf(:creased, 31, 0, (x, _) => x < 4).expect_whole_maps(4, "0.4")
  expect leaf.height.at(16, 62)[0] == 36 and leaf.normal.at(16, 62)[0] < 128
}

test "a leaf has no puckers around a beetle" {
  shape = each(Shape.all)
  leaf = Leaf(shape, 31, 0, (x, y) => 4 <= x <= 8 and 13 <= y <= 17).expect_whole_maps(4, "0.4")
  if shape == :creased {
    expect leaf.height.at(36, 59)[0] == 68 and leaf.height.at(17, 51)[0] == 38
  }

  if shape == :round { expect leaf.height.at(15, 59)[0] == 124 }
}

test "a leaf has no trench beside a thin stem" {
  (shape, stem) = (each(Shape.all), each(4, 2))
  leaf = Leaf(shape, 21, 0, (x, _) => x == stem).expect_whole_maps(4, "0.2")
  if shape == :creased {
    expect leaf.height.at(15, 42)[0] == 66 and leaf.normal.at(15, 42)[0] == 57
  }
}

test "a leaf doesn't sink on the smaller side of a stem" {
  shape = each(Shape.all)
  leaf = Leaf(shape, 21, 0, (x, _) => 4 <= x <= 5).expect_whole_maps(1, "0.1")
  if shape == :round {
    expect List.filled_by(4, x => leaf.height.at(x, 10)[0]) == [53, 72, 85, 95]
  }
}

type StemWidth = Int where 0 <= it < 4
type Position = Int where 0 <= it < 17
type Radius = Int where 0 <= it <= 6

// A part in front of a leaf that's 17 across.
data Blob { x: Position, y: Position, radius: Radius, is_square: Bool }

fn Blob.has(self, x: Int, y: Int) -> Bool {
  (across, down) = ((x - @x).abs(), (y - @y).abs())
  if @is_square {
    max(across, down) <= @radius
  } else {
    across.pow(2) + down.pow(2) <= @radius.pow(2)
  }
}

test "a leaf keeps its shape around a part of any size that lies on it" (shape: Shape, blob: Blob) {
  leaf = Leaf(shape, 17, 6, (x, y) => blob.has(x, y) and 0 < x < 16 and 0 < y < 16)
  leaf.expect_whole_surface()
}

test "a leaf keeps its shape between stems that cross it, and each other" (
  shape: Shape,
  corner: (Position, Position),
  size: (StemWidth, StemWidth),
) {
  leaf = Leaf(shape, 17, 6, (x, y) => {
    is_stem = 0 <= x - corner.0 % 13 - 1 < size.0 or 0 <= y - corner.1 % 13 - 1 < size.1
    is_stem and 0 <= x < 17 and 0 <= y < 17
  })

  leaf.expect_whole_surface()
}

fn expect_no_puckers(blobs: [Blob]) {
  creased = Leaf(:creased, 17, 6, (x, y) => blobs.any(blob => blob.has(x, y))).showing()
  flat = Leaf(:flat, 17, 6, (x, y) => blobs.any(blob => blob.has(x, y))).showing()

  // These pixels are two cells or more inside the leaf's own outline.
  for y in 16..42 {
    for x in 16..42 {
      if flat.at(x, y) is none { continue }
      expect height_at(flat, x, y) == 1.0

      // A creased part's own slope is 0.8, which makes this 0.78. A slope of 1 makes it 0.71.
      expect normal_at(creased, x, y).z > 0.7
    }
  }
}

test "parts in front put no wall, spike or trench into a leaf, even over its edge" (
  blobs: [Blob; 2],
) {
  expect_no_puckers(blobs)
}

test "two parts in front that nearly meet leave no pit between them" {
  (first, second) = each(
    (
      Blob { x: 2, y: 10, radius: 4, is_square: true },
      Blob { x: 11, y: 0, radius: 5, is_square: true },
    ),
    (
      Blob { x: 0, y: 3, radius: 5, is_square: true },
      Blob { x: 10, y: 13, radius: 4, is_square: true },
    ),
    (
      Blob { x: 5, y: 4, radius: 6, is_square: true },
      Blob { x: 16, y: 0, radius: 5, is_square: false },
    ),
    (
      Blob { x: 14, y: 11, radius: 6, is_square: true },
      Blob { x: 4, y: 11, radius: 3, is_square: false },
    ),
  )
  expect_no_puckers([first, second])
}

test "legs don't swell where they end behind a body, however many share their letter" {
  (shape, width) = (each("round", "creased"), each(1..=4))
  header = "L: {shape}\nB: round\nB in front of L"

  // Two legs come from each side, a cell apart, and are long enough to meet under the body.
  legs = surface_of(parse(typed(header, 55, 55, (x, y) => {
    (across, down) = ((x - 27).abs(), (y - 27).abs())
    if max(across, down) <= 7 { "B" } else if 1 <= min(across, down) <= width { "L" } else { "." }
  })))

  for x in 28..28 + width {
    expect is_near(height_at(legs, x, 19), height_at(legs, x, 14), 0.001)
  }
}

// Returns the highest point in columns 16 to 19 of a leg that drops `slope` rows in four columns,
// and goes behind a body at the column `body`.
fn top_of_leg(width: Int, slope: Int, body: Int) -> F64 {
  leg = surface_of(parse(typed("L: round\nB: round\nB in front of L", 41, 45, (x, y) => {
    if x >= body { "B" } else if 0 <= y - x * slope / 4 < width { "L" } else { "." }
  })))

  var top = 0.0
  for x in 16..20 {
    for y in 0..width { top = max(top, height_at(leg, x, x * slope / 4 + y)) }
  }

  top
}

test "a leg that slants in behind a body is no fuller there than a straight one as wide" {
  (width, slope) = (each(2..=4), each(1..=4))
  (free, straight) = (top_of_leg(width, slope, 41), top_of_leg(width, 0, 41))
  expect free <= top_of_leg(width, slope, 20) <= straight
}

test "half a head behind a body is puffed up as a whole one" {
  header = "H: {each("round", "flat", "creased")}\nB: round\nB in front of H"
  heads = [8, 30].map(body => parse(typed(header, 30, 30, (x, y) => {
    is_head = (x - 15).pow(2) + (2 * y - 15).pow(2) / 4 <= 60
    if y >= body { "B" } else if is_head { "H" } else { "." }
  })))

  half = surface_of(heads[0], 2)
  expect_same_surface(surface_of(heads[1], 2), Grid.filled_by(60, 16, (x, y) => half.at(x, y)))
}

test "a stem runs level up to the edge of a part in front" {
  header = "A: round\nB: round\nB in front of A"
  stem = surface_of(parse(typed(header, 5, 41, (_, y) => if y == 30 { "B" } else { "A" })))
  expect is_near(height_at(stem, 2, 29), height_at(stem, 2, 22), 0.01)
  expect is_near(normal_at(stem, 2, 29).y, 0.0, 0.01)
}

test "a groove keeps its depth up to the edge of a part in front" {
  header = "A: round\nB: round\nB in front of A"
  stem = surface_of(parse(typed(header, 5, 41, (x, y) => if y == 30 {
    "B"
  } else if x == 2 {
    "a"
  } else {
    "A"
  })))

  expect is_near(height_at(stem, 2, 29), height_at(stem, 2, 22), 0.01)
}

test "a body that shows between two wing cases is as tall as if it filled the beetle" {
  header = "B body: round\nW wing cases: round\nW in front of B"
  parted = parse(typed(header, 15, 46, (x, y) => if x == 7 or y >= 40 { "B" } else { "W" }))
  filled = parse(typed(header, 15, 46, (_, _) => "B"))
  expect is_near(height_at(surface_of(parted), 7, 20), height_at(surface_of(filled), 7, 20), 0.001)
}
