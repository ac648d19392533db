// Lights the relief from eight sides and from the front, in one picture of 3 by 3 panels. Each
// panel's light comes from its own side of the picture.
import colors { Color }
import vectors { Vec3, vec3 }
import ./drawing { Drawing }
import ./grid { Grid }
import ./height { units_per_cell }
import ./ppm { Picture, Rgb, black }
import ./relief { Relief }
import ./surface { Texel }

pub const gutter = 4  // The pixels between panels.

// The way to the light across the picture, where x goes right and y down. (0, 0) is from the front.
data Light { x: Int, y: Int }

const light_slope = 0.8  // How far a ray from the side falls for each cell that it crosses.

pub fn nine_panels(drawing: Drawing, relief: Relief) -> Picture {
  claim result.width == 3 * relief.texels.width + 2 * gutter
  claim result.height == 3 * relief.texels.height + 2 * gutter
  claim every y in 0..result.height, x in 0..result.width {
    (result.at(x, y) == black) == (texel_in_panel(relief.texels, x, y) is none)
  }

  texels = relief.texels
  lights = List.filled_by(9, panel => Light { x: panel % 3 - 1, y: panel / 3 - 1 })
  shadows = lights.map(light => shadow_tops(relief, light))
  (across, down) = (texels.width + gutter, texels.height + gutter)
  Grid.filled_by(3 * across - gutter, 3 * down - gutter, (x, y) => {
    texel = texel_in_panel(texels, x, y) else return black
    panel = 3 * (y / down) + x / across
    depth = shadows[panel].at(x % across, y % down) - cells_high(relief, texel)
    color = drawing.color_at(x % across / relief.scale, y % down / relief.scale)
      else panic("the relief has the drawing's silhouette")
    shade(color, texel.normal.to_f64(), lights[panel], F64(depth))
  })
}

fn texel_in_panel(texels: Grid<Texel?>, x: Int, y: Int) -> Texel? {
  (u, v) = (x % (texels.width + gutter), y % (texels.height + gutter))
  if texels.has(u, v) { texels.at(u, v) } else { none }
}

fn cells_high(relief: Relief, texel: Texel) -> F32 {
  F32(relief.lifts.units_of(texel)) / F32(units_per_cell)
}

// Returns the height, in cells, below which each pixel is in shadow. It sweeps away from the light,
// so the pixel that a ray has just crossed is always done.
fn shadow_tops(relief: Relief, light: Light) -> Grid<F32> {
  texels = relief.texels
  fall = F32(light_slope * F64(light.x).hypot(F64(light.y)) / F64(relief.scale))
  var tops = List.filled(texels.height, List.filled(texels.width, F32(0.0)))
  for row in 0..texels.height {
    y = if light.y > 0 { texels.height - 1 - row } else { row }
    for column in 0..texels.width {
      x = if light.x > 0 { texels.width - 1 - column } else { column }
      own = if texels.at(x, y) is some(texel) { cells_high(relief, texel) } else { 0.0 }
      (u, v) = (x + light.x, y + light.y)
      tops[y][x] = if texels.has(u, v) { max(own, tops[v][u] - fall) } else { own }
    }
  }

  Grid.of_rows(texels.width, tops)
}

// Returns the unit vector toward the light, with y going up as in a normal.
fn Light.direction(self) -> Vec3<F64> {
  rise = if @x == 0 and @y == 0 { 1.0 } else { light_slope * F64(@x).hypot(F64(@y)) }
  vec3(F64(@x), F64(-@y), rise).normalize() else panic("a light is above the picture")
}

const ambient = 0.1
const haze = 0.006  // This lets a black part show against the background.
const gloss = 0.22
const shininess = 64
const shadow_softness = 0.6  // How many cells below a shadow's top it's at its darkest.
const shadow_strength = 0.7  // Some light gets through, so that the relief in a shadow still shows.

fn shade(color: Color, normal: Vec3<F64>, light: Light, shadow_depth: F64) -> Rgb {
  claim result != black

  to_light = light.direction()
  halfway = (to_light + vec3(0.0, 0.0, 1.0)).normalize() else panic("a light is above the picture")
  exposure = 1.0 - shadow_strength * min(shadow_depth / shadow_softness, 1.0)
  diffuse = ambient * (0.5 + 0.5 * normal.z) + exposure * max(normal.dot(to_light), 0.0)
  glint = haze + gloss * exposure.powi(3) * max(normal.dot(halfway), 0.0).powi(shininess)
  [
    lit_channel(color.red(), diffuse, glint),
    lit_channel(color.green(), diffuse, glint),
    lit_channel(color.blue(), diffuse, glint),
  ]
}

fn lit_channel(paint: u8, diffuse: F64, glint: F64) -> u8 {
  amount = colors.srgb_to_linear(F64(paint) / 255.0) * diffuse + glint
  u8((255.0 * colors.linear_to_srgb(amount)).round().to_int_clamped(1, 255))
}
