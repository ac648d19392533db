import ./layers { arrange }
import ./parse { parse }
import ./samples { disc, typed }

fn sheet_of(drawing: Drawing) -> Picture {
  layers = arrange(drawing.overlaps)
  sheet(drawing, Relief.new(surface.sample(drawing, layers, 1), layers), 1)
}

// Returns the red of a pixel in the panel that's lit from this side.
fn brightness(picture: Picture, light: Light, x: Int, y: Int) -> Int {
  (across, down) = ((picture.width + gutter) / 3, (picture.height + gutter) / 3)
  picture.at((light.x + 1) * across + x, (light.y + 1) * down + y)[0]
}

fn each_side() -> List<Light> {
  List.filled_by(9, i => Light { x: i % 3 - 1, y: i / 3 - 1 }).filter(it => it.x != 0 or it.y != 0)
}

test "each panel shows a ball bright on the side of its own light" {
  picture = sheet_of(disc("round gray", 8))
  for light in each_side() {
    near = brightness(picture, light, 8 + 5 * light.x, 8 + 5 * light.y)
    far = brightness(picture, light, 8 - 5 * light.x, 8 - 5 * light.y)
    expect near > far + 50
  }

  front = Light { x: 0, y: 0 }
  expect brightness(picture, front, 3, 8) == brightness(picture, front, 8, 13)
  expect brightness(picture, front, 8, 8) > brightness(picture, front, 3, 8)
}

test "a part in front casts a shadow away from the light" {
  header = "A: flat gray\nB: flat 400%\nB in front of A"
  picture = sheet_of(parse(typed(header, 21, 21, (x, y) => {
    if 8 <= x <= 12 and 8 <= y <= 12 { "B" } else { "A" }
  })))

  for light in each_side() {
    near = brightness(picture, light, 10 + 3 * light.x, 10 + 3 * light.y)
    far = brightness(picture, light, 10 - 3 * light.x, 10 - 3 * light.y)
    expect near > far + 30
  }
}

test "a part keeps its color, and a black one still shows" {
  [red, green, blue] = sheet_of(disc("round green", 4)).at(3, 4)
  expect green > red + 50 and red == blue
  expect sheet_of(disc("round black", 4)).at(7, 6)[0] > 10
}
