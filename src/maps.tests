// The silhouette, the order, the grays, the normals and the colors of the finished pictures.
import ./drawing { capital }
import ./parse { parse }
import ./samples { Doodle, SmallScale, disc, is_near, typed }

// Checks the pictures against the rows as they were typed: each is black just at the dots, and a
// part in front is a lighter gray wherever it touches the part behind.
pub fn expect_silhouette_and_order(
  pictures: Maps,
  grid: Str,
  scale: Scale,
  overlaps: [(Int, Int)],
  part_of: fn(Int) -> Int,
) {
  rows = grid.upper_ascii().lines().map(line => "{line}")
  heights = pictures.height
  expect heights.width == rows[0].size * scale and heights.height == rows.size * scale
  for y in 0..heights.height {
    for x in 0..heights.width {
      here = Int(rows[y / scale][x / scale])
      pixels = [
        heights.at(x, y),
        pictures.normal.at(x, y),
        pictures.preview.at(x, y),
        pictures.color.at(x, y),
      ]
      for pixel in pixels { expect (pixel == black) == (here == '.') }
      for step in 0..9 {
        (u, v) = (x + step % 3 - 1, y + step / 3 - 1)
        if not heights.has(u, v) { continue }
        there = Int(rows[v / scale][u / scale])
        if overlaps.has((part_of(here - 'A'), part_of(there - 'A'))) {
          expect heights.at(x, y)[0] > heights.at(u, v)[0]
        }
      }
    }
  }
}

test "the pictures keep the typed silhouette and the declared order" (
  doodle: Doodle,
  scale: SmallScale,
) {
  (heading, grid) = doodle.halves()
  pictures = make(parse(heading + grid), scale)
  expect_silhouette_and_order(pictures, grid, scale, doodle.overlaps(), letter => letter)
}

test "the grays span the height, and say how many pixels that is" {
  ball = make(disc("round", 8), 2)
  [red, green, blue] = ball.height.at(16, 16)
  expect red >= 253 and green == red and blue == red
  expect is_near(F64(red) * ball.pixels_per_gray, 16.6, 0.4)
}

// Returns a pixel's height in cells, as a game would read it from the saved map.
fn Maps.cells_high(self, x: Int, y: Int, scale: Scale) -> F64 {
  F64(@height.at(x, y)[0]) * @pixels_per_gray / F64(scale)
}

test "a part in front clears the part behind by a quarter of a cell, at any scale" {
  scale: Scale = each(1, 4)
  header = "A: flat\nB: flat\nA in front of B"
  plates = make(parse(typed(header, 16, 9, (x, _) => if x < 8 { "A" } else { "B" })), scale)
  border = 8 * scale
  steps = List.filled_by(9 * scale, y => {
    plates.cells_high(border - 1, y, scale) - plates.cells_high(border, y, scale)
  })

  // Each end of a step is rounded to a gray, which here is far less than the gap.
  one_gray = plates.pixels_per_gray / F64(scale)
  expect one_gray < 0.01
  expect steps.all(step => step > 0.25 - one_gray)
}

test "26 layers keep their order beside a part that's far taller" {
  parts =
    List.filled_by(25, i => "{capital(i)}: flat 1%\n{capital(i)} in front of {capital(i + 1)}")
  text = typed("{parts.join("\n")}\nZ: round 1000%", 66, 40, (x, _) => "{capital(min(x, 25))}")
  tower = make(parse(text), 1)
  expect tower.pixels_per_gray > 1.0
  for x in 0..25 {
    expect tower.height.at(x, 20)[0] > tower.height.at(x + 1, 20)[0]
  }
}

test "a ball's normals are red to the right and green at the top" {
  normals = make(disc("round", 10), 1).normal
  expect normals.at(10, 10) == [128, 128, 255]
  expect normals.at(18, 10)[0] > 220 and normals.at(2, 10)[0] < 35
  expect normals.at(10, 2)[1] > 220 and normals.at(10, 18)[1] < 35
}

// Returns how far the normal map says that the surface rises in a step of (right, down) pixels.
fn Maps.rise_at(self, x: Int, y: Int, right: Int, down: Int) -> F64 {
  [red, green, blue] = @normal.at(x, y)
  F64(down * (Int(green) - 128) - right * (Int(red) - 128)) / F64(Int(blue) - 128)
}

// A pixel's slope is taken between its edges, so a sum of slopes gives the mean height of those
// edges, which in a groove is above the pixel's middle. This finds that mean in the height map.
fn Maps.height_of_edges(self, x: Int, y: Int, right: Int, down: Int) -> F64 {
  beside = Int(@height.at(x - right, y - down)[0]) + Int(@height.at(x + right, y + down)[0])
  F64(beside + 6 * Int(@height.at(x, y)[0])) / 8.0 * @pixels_per_gray
}

// Walks across or down a square, adding up the normal map's slopes. Returns how far that strays
// from the height map, as a share of the range of heights on the way.
fn Maps.drift(self, right: Int, down: Int) -> F64 {
  side = @height.width
  var x = side / 8 * right + side / 3 * down, y = side / 8 * down + side / 3 * right
  start = @height_of_edges(x, y, right, down)
  var walked = start, worst = 0.0, lowest = start, highest = start
  for _ in 0..side * 3 / 4 {
    walked += (@rise_at(x, y, right, down) + @rise_at(x + right, y + down, right, down)) / 2.0
    (x, y) = (x + right, y + down)
    actual = @height_of_edges(x, y, right, down)
    worst = max(worst, (walked - actual).abs())
    (lowest, highest) = (min(lowest, actual), max(highest, actual))
  }

  worst / (highest - lowest)
}

test "the normal map's slopes add up to the height map, whatever the shape, puff and scale" {
  header = "A: {each("round", "flat", "creased")} {each(10, 50, 100, 300)}%"

  // At a scale of 1 a groove is one pixel wide, so the heights of its edges are only estimates.
  (side, scale, margin) = each((8, 8, 0.04), (16, 4, 0.04), (24, 1, 0.15))
  slab = make(
    parse(typed(header, side, side, (x, y) => {
      if x == side * 5 / 8 or y == side * 5 / 8 { "a" } else { "A" }
    })),
    scale,
  )
  expect slab.drift(1, 0) < margin and slab.drift(0, 1) < margin
}

test "where parts meet, each one's normals are those of its own shape and puff" {
  grid = "grid\nAAABBB\nAAABBB\nAAABBB"
  mixed = make(parse("A: round 50%\nB: creased 300%\n{grid}"), 2).normal
  all_low = make(parse("A: round 50%\nB: round 50%\n{grid}"), 2).normal
  all_tall = make(parse("A: creased 300%\nB: creased 300%\n{grid}"), 2).normal
  expect all_low.rows != all_tall.rows
  for y in 0..6 {
    expect mixed.rows[y] == all_low.rows[y][..6] + all_tall.rows[y][6..]
  }
}

test "lifting a part doesn't change its normals" {
  grid = "grid\nAAABBBB\nAAABBBB\nAAABBBB"
  apart = make(parse("A: round\nB: round 500%\n{grid}"), 2)
  lifted = make(parse("A: round\nB: round 500%\nA in front of B\n{grid}"), 2)
  expect apart.height.at(5, 3)[0] < apart.height.at(6, 3)[0]
  expect lifted.height.at(5, 3)[0] > lifted.height.at(6, 3)[0]
  for y in 0..6 {
    expect lifted.normal.rows[y][..6] == apart.normal.rows[y][..6]
  }
}

test "each normal has a length of 1" (doodle: Doodle, scale: SmallScale) {
  for row in make(parse(doodle.text()), scale).normal.rows {
    for pixel in row {
      squares = pixel.sum(byte => (Int(byte) - 128).pow(2))
      expect pixel == black or is_near(F64(squares).sqrt(), 127.0, 1.0)
    }
  }
}

test "the color map has each letter's exact color, and only the background is black" {
  text = "A: round #c03020\nB: flat black\nC: creased #000100\nA in front of B\ngrid\nAa.\nBCA"
  expected: [[ppm.Rgb; 3]; 2] = [
    [[192, 48, 32], [192, 48, 32], [0, 0, 0]],
    [[1, 1, 1], [0, 1, 0], [192, 48, 32]],
  ]
  scale: Scale = each(1, 3)
  expect make(parse(text), scale).color.rows
    == Grid.filled_by(3 * scale, 2 * scale, (x, y) => expected[y / scale][x / scale]).rows
}
