// The shapes of round, flat and creased parts, and helpers for any test that reads a surface.
import ./height { units_per_cell }
import ./layers { arrange }
import ./parse { parse }
import ./samples { Doodle, disc, is_near, typed }

pub fn surface_of(drawing: Drawing, scale: Scale = 1) -> Grid<Texel?> {
  sample(drawing, arrange(drawing.overlaps), scale)
}

pub fn height_at(surface: Grid<Texel?>, x: Int, y: Int) -> F64 {
  F64(surface.at(x, y)?.height.units else panic("the pixel is drawn")) / F64(units_per_cell)
}

pub fn normal_at(surface: Grid<Texel?>, x: Int, y: Int) -> Vec3<F64> {
  (surface.at(x, y)?.normal else panic("the pixel is drawn")).to_f64()
}

// Wherever `expected` is drawn, `actual` has its height and its normal.
pub fn expect_same_surface(actual: Grid<Texel?>, expected: Grid<Texel?>) {
  for y in 0..expected.height {
    for x in 0..expected.width {
      if expected.at(x, y) is none { continue }
      expect is_near(height_at(actual, x, y), height_at(expected, x, y), 0.001)
      expect normal_at(actual, x, y).dot(normal_at(expected, x, y)) > 0.9999
    }
  }
}

test "a round disc becomes half a ball" {
  ball = surface_of(disc("round", 15))
  radius = 15.3  // The membrane is pinned a little way past the last drawn cells.
  for y in -12..=12 {
    for x in -12..=12 {
      if x * x + y * y > 144 { continue }
      height = (radius * radius - F64(x * x + y * y)).sqrt()
      expect is_near(height_at(ball, 15 + x, 15 + y), height, 0.3)
      expect normal_at(ball, 15 + x, 15 + y).dot(vec3(F64(x), F64(-y), height)) / radius > 0.999
    }
  }
}

test "an enlarged ball is smooth, with no trace of its cells" {
  ball = surface_of(disc("round", 6), 6)
  for x in 12..66 {
    turn = normal_at(ball, x + 1, 36).x - normal_at(ball, x, 36).x
    expect is_near(turn, 1.0 / 38.0, 0.008)
  }
}

test "a flat part is level inside its rim" {
  plate = surface_of(disc("flat", 10))
  for y in 5..=15 {
    for x in 5..=15 {
      expect height_at(plate, x, y) == 1.0 and normal_at(plate, x, y).z == 1.0
    }
  }

  expect normal_at(plate, 1, 10).x <= 0.0 and normal_at(plate, 0, 10).x < -0.1
}

test "a creased strip has two straight slopes that meet in a ridge" {
  blade = surface_of(parse(typed("A: creased", 10, 61, (_, _) => "A")))
  for x in 2..5 {
    left = normal_at(blade, x, 30)
    right = normal_at(blade, 9 - x, 30)
    expect is_near(left.x / left.z, -0.8, 0.01) and is_near(right.x / right.z, 0.8, 0.01)
  }
}

test "a puff of 50% halves the height" {
  shape = each("round", "flat", "creased")
  full = height_at(surface_of(disc(shape, 4)), 3, 4)
  expect is_near(height_at(surface_of(disc("{shape} 50%", 4)), 3, 4), full / 2.0, 0.001)
}

fn slab(shape: Str, is_crease: fn(Int, Int) -> Bool) -> Grid<Texel?> {
  text = typed("A: {shape}", 15, 15, (x, y) => if is_crease(x, y) { "a" } else { "A" })
  surface_of(parse(text))
}

test "a crease line presses a groove where it's drawn, and leaves the rest alone" {
  shape = each("round", "flat", "creased")
  plain = slab(shape, (_, _) => false)
  grooved = slab(shape, (x, _) => x == 5)
  for y in 0..15 {
    expect 0.0 < height_at(grooved, 5, y) < height_at(plain, 5, y) - 0.2
    expect normal_at(grooved, 4, y).x > normal_at(plain, 4, y).x
    expect normal_at(grooved, 6, y).x < normal_at(plain, 6, y).x
    for x in 0..15 {
      if (x - 5).abs() >= 2 { expect height_at(grooved, x, y) == height_at(plain, x, y) }
    }
  }
}

test "a groove never cuts through, even in the thinnest part at the largest scale" {
  header = "A: {each("round", "flat", "creased")}"
  plain = surface_of(parse("{header}\ngrid\nAAA\nAAA\nAAA"), 32)
  grooved = surface_of(parse("{header}\ngrid\naaa\naaa\naaa"), 32)
  for i in 0..96 {
    expect 0.0 < height_at(grooved, i, i) < height_at(plain, i, i)
  }
}

test "a drawing that's mirrored or turned has the same surface, mirrored or turned" (
  doodle: Doodle,
) {
  drawing = parse(doodle.text())
  cells = drawing.cells
  turned = Grid.filled_by(cells.height, cells.width, (x, y) => cells.at(y, cells.height - 1 - x))
  flipped = Grid.filled_by(cells.width, cells.height, (x, y) => cells.at(x, cells.height - 1 - y))
  upright = surface_of(drawing, 2)
  on_its_side = surface_of(Drawing { ..drawing, cells: turned }, 2)
  upside_down = surface_of(Drawing { ..drawing, cells: flipped }, 2)
  for y in 0..upright.height {
    for x in 0..upright.width {
      if upright.at(x, y) is none { continue }
      (height, normal) = (height_at(upright, x, y), normal_at(upright, x, y))
      from_bottom = upright.height - 1 - y
      expect is_near(height_at(on_its_side, from_bottom, x), height, 0.001)
      expect is_near(height_at(upside_down, x, from_bottom), height, 0.001)
      expect normal_at(on_its_side, from_bottom, x).dot(vec3(normal.y, -normal.x, normal.z))
        > 0.9999
      expect normal_at(upside_down, x, from_bottom).dot(vec3(normal.x, -normal.y, normal.z))
        > 0.9999
    }
  }
}

test "a crease doesn't dent the part beside it" {
  plain = surface_of(parse("A: round\nB: round\ngrid\nAABB\nAABB"))
  grooved = surface_of(parse("A: round\nB: round\ngrid\nAaBB\nAaBB"))
  expect grooved.at(2, 0) == plain.at(2, 0) and grooved.at(1, 0) != plain.at(1, 0)
}
