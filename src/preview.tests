import ./layers { arrange }
import ./maps
import ./parse { parse }
import ./samples { Doodle, SmallScale, disc, rings }
import ./surface { Scale }

fn preview_of(drawing: Drawing, scale: Scale = 1) -> Picture { maps.make(drawing, scale).preview }

// Returns the red of a pixel in the panel that's lit from this side.
fn brightness(picture: Picture, light: Light, x: Int, y: Int) -> Int {
  (across, down) = ((picture.width + gutter) / 3, (picture.height + gutter) / 3)
  picture.at((light.x + 1) * across + x, (light.y + 1) * down + y)[0]
}

fn each_side() -> List<Light> {
  List.filled_by(9, i => Light { x: i % 3 - 1, y: i / 3 - 1 }).filter(it => it.x != 0 or it.y != 0)
}

test "each panel shows a ball bright on the side of its own light" {
  picture = preview_of(disc("round gray", 8))
  for light in each_side() {
    near = brightness(picture, light, 8 + 5 * light.x, 8 + 5 * light.y)
    far = brightness(picture, light, 8 - 5 * light.x, 8 - 5 * light.y)
    expect near > far + 50
  }

  front = Light { x: 0, y: 0 }
  expect brightness(picture, front, 3, 8) == brightness(picture, front, 8, 13)
  expect brightness(picture, front, 8, 8) > brightness(picture, front, 3, 8)
}

test "a part in front casts a shadow away from the light" {
  header = "A: flat gray\nB: flat 400%\nB in front of A"
  picture = preview_of(parse(rings(header, "BBBAAAAAAAA")))
  for light in each_side() {
    near = brightness(picture, light, 10 + 3 * light.x, 10 + 3 * light.y)
    far = brightness(picture, light, 10 - 3 * light.x, 10 - 3 * light.y)
    expect near > far + 30
  }
}

test "a shadow is as many cells long at any scale" {
  scale: Scale = each(1, 3, 5)
  header = "A: flat gray\nB: flat 730%\nB in front of A"
  picture = preview_of(parse(rings(header, "BBBBB" + "A".repeat(16))), scale)
  middle = 20 * scale + scale / 2
  for light in each_side() {
    // The brightness at each cell, from the middle of the block away from the light.
    trail = List.filled_by(18, i => {
      brightness(picture, light, middle - i * scale * light.x, middle - i * scale * light.y)
    })

    // The block's top is 6.3 cells above the plate, and ends about 3 from its middle. So its
    // shadow runs on for 7.9 cells, or 5.6 along a diagonal, and fades between two letters.
    last_in_shadow = trail.find_last_where(red => red < trail[17] - 20)
    expect last_in_shadow == if light.x == 0 or light.y == 0 { 10 } else { 8 }
  }
}

// Follows a ray from the pixel all the way to the light. Returns how far, in cells, the surface
// rises above that ray at most. A ray climbs 4 for every 5 that it goes across.
fn depth_by_ray(relief: Relief, scale: Scale, light: Light, x: Int, y: Int) -> F64 {
  var depth = 0.0
  for steps in 1..max(relief.texels.width, relief.texels.height) {
    (u, v) = (x + steps * light.x, y + steps * light.y)
    if not relief.texels.has(u, v) { break }
    climb = 0.8 * F64(u - x).hypot(F64(v - y)) / F64(scale)
    depth = max(depth, cells_high_at(relief, u, v) - cells_high_at(relief, x, y) - climb)
  }

  depth
}

fn cells_high_at(relief: Relief, x: Int, y: Int) -> F64 {
  texel = relief.texels.at(x, y) else return 0.0
  F64(relief.lifts.units_of(texel)) / F64(units_per_cell)
}

test "each pixel of each panel is shaded as a ray to its light says" (
  doodle: Doodle,
  scale: SmallScale,
) {
  drawing = parse(doodle.text())
  layers = arrange(drawing.overlaps)
  relief = Relief(surface.sample(drawing, layers, scale), layers, scale, none)
  picture = preview_of(drawing, scale)
  for light in each_side() + [Light { x: 0, y: 0 }] {
    for y, row in relief.texels.rows {
      for x, pixel in row {
        texel = pixel else continue
        depth = depth_by_ray(relief, scale, light, x, y)
        color = drawing.color_at(x / scale, y / scale) else panic("the pixel is drawn")
        red = shade(color, texel.normal.to_f64(), light, depth)[0]

        // The sweep adds in single precision, which can round a channel the other way.
        expect (brightness(picture, light, x, y) - red).abs() <= 1
      }
    }
  }
}

test "a part keeps its color, and a black one still shows" {
  [red, green, blue] = preview_of(disc("round green", 4)).at(3, 4)
  expect green > red + 50 and red == blue
  expect preview_of(disc("round black", 4)).at(7, 6)[0] > 10
}

test "each part is painted in its own color" {
  picture = preview_of(parse("R: flat red\nG: flat lime\nB: flat blue\ngrid\nRRRGGGBBB\nRRRGGGBBB"))
  for strongest in 0..3 {
    pixel = picture.at(3 * strongest + 1, 0)
    for other in 0..3 {
      expect other == strongest or pixel[strongest] > pixel[other] + 50
    }
  }
}

test "a ball's glint is on the side of the light" {
  picture = preview_of(disc("round black", 8))
  for light in each_side() {
    near = brightness(picture, light, 8 + 3 * light.x, 8 + 3 * light.y)
    far = brightness(picture, light, 8 - 3 * light.x, 8 - 3 * light.y)
    expect near > far + 50
  }
}

test "a painted cell is lit just as its part would be in that color" {
  spotted = preview_of(parse("A: round red\nS: painted on A black\ngrid\nASA\nAAA"), 2)
  red = preview_of(parse("A: round red\ngrid\nAAA\nAAA"), 2)
  dark = preview_of(parse("A: round black\ngrid\nAAA\nAAA"), 2)
  for y in 0..spotted.height {
    for x in 0..spotted.width {
      is_spot = x % (6 + gutter) / 2 == 1 and y % (4 + gutter) / 2 == 0
      expect spotted.at(x, y) == if is_spot { dark.at(x, y) } else { red.at(x, y) }
    }
  }
}

test "a single raised cell is bright toward the light, and a sunken one away from it" {
  (finish, sign) = each(("raised", 1), ("sunken", -1))
  picture = preview_of(parse(rings("A: flat gray\nM: {finish} on A", "MAAAAAAA")))
  for light in each_side() {
    near = brightness(picture, light, 7 + light.x, 7 + light.y)
    far = brightness(picture, light, 7 - light.x, 7 - light.y)
    expect sign * (near - far) > 5
  }
}

test "a single tall cell casts a shadow on the level plate beyond it" {
  picture = preview_of(parse(rings("A: flat gray\nM: raised on A 1000%", "MAAAAAAA")))
  left = Light { x: -1, y: 0 }
  expect brightness(picture, left, 9, 7) < brightness(picture, left, 5, 7) - 30
}
