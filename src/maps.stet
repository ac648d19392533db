// Makes a drawing's pictures. The claims here tie the finished pictures to the drawing.
import ./cut { LostOverlap, check_cut, is_lost }
import ./drawing { Cell, Drawing, Letter, part_at }
import ./gray { GrayHeight }
import ./grid { Grid }
import ./layers {
  Circle, Layers, arrange, chain_carries_through, is_chain, has_no_repeats, is_circle,
}
import ./lift { touch }
import ./ppm { Picture, black }
import ./preview { gutter }
import ./relief { Relief, reaches }
import ./surface { Scale, Texel }

pub data Maps {
  height: Picture,
  normal: Picture,
  preview: Picture,
  color: Picture,
  pixels_per_gray: F64,
  too_tall: Int,  // How many pixels of the height map are cut off at 255.
}

spec fn letter_at(drawing: Drawing, scale: Scale, x: Int, y: Int) -> Letter? {
  if drawing.cells.has(x / scale, y / scale) {
    part_at(drawing, x / scale, y / scale)
  } else {
    none
  }
}

// The picture is the drawing's size, and is black just where nothing was drawn.
spec fn has_silhouette(picture: Picture, drawing: Drawing, scale: Scale) -> Bool {
  picture.width == drawing.cells.width * scale
    and picture.height == drawing.cells.height * scale
    and every y in 0..picture.height, x in 0..picture.width {
      (picture.at(x, y) == black) == (letter_at(drawing, scale, x, y) is none)
    }
}

spec fn has_nine_silhouettes(panels: Picture, drawing: Drawing, scale: Scale) -> Bool {
  across = drawing.cells.width * scale + gutter
  down = drawing.cells.height * scale + gutter
  panels.width == 3 * across - gutter
    and panels.height == 3 * down - gutter
    and every y in 0..panels.height, x in 0..panels.width {
      (panels.at(x, y) == black) == (letter_at(drawing, scale, x % across, y % down) is none)
    }
}

spec fn is_lighter_along_border(
  heights: Picture,
  drawing: Drawing,
  scale: Scale,
  front: Letter,
  back: Letter,
) -> Bool {
  every y in 0..heights.height, x in 0..heights.width {
    every v in 0..heights.height, u in 0..heights.width {
      if touch(x, y, u, v)
          and letter_at(drawing, scale, x, y) == front
          and letter_at(drawing, scale, u, v) == back {
        heights.at(x, y)[0] > heights.at(u, v)[0]
      }
    }
  }
}

// Every picture has the drawing's silhouette, and a part that's declared to be in front is a
// lighter gray all along the shared border.
pub spec fn is_faithful(pictures: Maps, drawing: Drawing, scale: Scale) -> Bool {
  has_silhouette(pictures.height, drawing, scale)
    and has_silhouette(pictures.normal, drawing, scale)
    and has_nine_silhouettes(pictures.preview, drawing, scale)
    and has_silhouette(pictures.color, drawing, scale)
    and every each in drawing.overlaps {
      is_lighter_along_border(pictures.height, drawing, scale, each.front, each.back)
    }
}

// With no `gray`, the grays are fitted to the drawing. Fails with a `layers.Circle` if the
// drawing's overlaps have one, and with a `LostOverlap` if the cut at 255 would hide one of them.
pub fn make(drawing: Drawing, scale: Scale, gray: GrayHeight? = none) -> Maps {
  claim (fails Circle(_)) == (arrange(drawing.overlaps) fails)
  claim if gray is none { fails == (arrange(drawing.overlaps) fails) }
  claim if fails Circle(circle) {
    is_circle(circle.parts, drawing.overlaps) and has_no_repeats(circle.parts)
  }

  claim if succeeds { is_faithful(result, drawing, scale) }

  // The order carries through a chain of claims, from its first part to its last.
  claim every chain: List<Letter> {
    if succeeds and chain.size > 1 and is_chain(chain, drawing.overlaps) {
      is_lighter_along_border(result.height, drawing, scale, chain[0], chain[chain.size - 1])
    }
  }

  // Nothing is refused but an overlap that the cut would really hide.
  claim if fails LostOverlap(lost) {
    order = arrange(drawing.overlaps)
    is_lost(lost, Relief(unpainted_surface(drawing, order, scale), order, scale, gray), order)
  }

  // These depend only on what's under the paint.
  claim if succeeds {
    order = arrange(drawing.overlaps)
    under = Relief(unpainted_surface(drawing, order, scale), order, scale, gray)
    identical(result.height, height_map(under))
      and identical(result.normal, normal_map(unpainted_surface(drawing, order, scale)))
      and identical(result.pixels_per_gray, under.pixels_per_gray())
      and result.too_tall == if gray is none { 0 } else { under.count_too_tall() }
  }

  claim if succeeds { identical(result.color, color_map(drawing, scale)) }

  layers = arrange(drawing.overlaps)
  prove every chain: List<Letter> {
    if chain.size > 1 and is_chain(chain, drawing.overlaps) {
      layers.is_in_front(chain[0], chain[chain.size - 1])
    }
  } by {
    // Each claim in the chain carries the order one part further.
    chain_carries_through(layers, drawing.overlaps, chain, chain.size - 1)
  }

  relief = Relief(unpainted_surface(drawing, layers, scale), layers, scale, gray)
  too_tall = check_cut(relief, layers)
  height = height_map(relief)

  // Only the cut could hide an overlap, and it hides none.
  prove every front: Letter, back: Letter {
    if layers.is_in_front(front, back) {
      is_lighter_along_border(height, drawing, scale, front, back)
    }
  }

  Maps {
    height,
    normal: normal_map(relief.texels),
    preview: preview.nine_panels(drawing, relief),
    color: color_map(drawing, scale),
    pixels_per_gray: relief.pixels_per_gray(),
    too_tall,
  }
}

// `after` is `before` with each cell of one letter retyped in another, small or capital as it was.
spec fn is_retyped(after: Grid<Cell?>, before: Grid<Cell?>, from: Letter, to: Letter) -> Bool {
  after.width == before.width
    and after.height == before.height
    and every y in 0..before.height, x in 0..before.width {
      if before.at(x, y) is some(cell) and cell.letter == from {
        after.at(x, y) == Cell { ..cell, letter: to }
      } else {
        after.at(x, y) == before.at(x, y)
      }
    }
}

pub proof fn paint_keeps_relief(
  drawing: Drawing,
  paint: Letter,
  cells: Grid<Cell?>,
  scale: Scale,
  gray: GrayHeight?,
) {
  require drawing.markings.declared.get(paint) is some(marking)
    and marking.finish == :painted
    and is_retyped(cells, drawing.cells, paint, marking.host)

  spec retyped = Drawing { ..drawing, cells }
  claim if make(drawing, scale, gray) returns painted and make(retyped, scale, gray) returns plain {
    identical(painted.height, plain.height)
      and identical(painted.normal, plain.normal)
      and identical(painted.pixels_per_gray, plain.pixels_per_gray)
  }

  // With the paint off, the two are the same drawing.
  prove identical(drawing.without_paint(), retyped.without_paint())
}

pub proof fn gray_keeps_normals_and_colors(drawing: Drawing, scale: Scale, gray: GrayHeight) {
  claim if make(drawing, scale) returns fitted and make(drawing, scale, gray) returns chosen {
    identical(chosen.normal, fitted.normal) and identical(chosen.color, fitted.color)
  }
}

fn unpainted_surface(drawing: Drawing, layers: Layers, scale: Scale) -> Grid<Texel?> {
  claim result.width == drawing.cells.width * scale
  claim result.height == drawing.cells.height * scale
  claim every y in 0..result.height, x in 0..result.width {
    result.at(x, y)?.letter == letter_at(drawing, scale, x, y)
  }

  claim identical(result, surface.sample(drawing.without_paint(), layers, scale))

  surface.sample(drawing.without_paint(), layers, scale)
}

fn height_map(relief: Relief) -> Picture {
  // Each pixel is a pure gray, and the lifted surface there is within that gray's band of heights.
  claim result.width == relief.texels.width and result.height == relief.texels.height
  claim every y in 0..result.height, x in 0..result.width {
    if relief.texels.at(x, y) is some(texel) and relief.ruler is :fitted(step) {
      [red, green, blue] = result.at(x, y)
      top = red * step
      green == red and blue == red and top - step <= relief.lifts.units_of(texel) < top
    }
  }

  // A chosen gray is 1 more than the whole steps in the pixel's own height, up to 255.
  claim every y in 0..result.height, x in 0..result.width {
    if relief.texels.at(x, y) is some(texel) and relief.ruler is :chosen(gray) {
      [red, green, blue] = result.at(x, y)
      green == red
        and blue == red
        and reaches(relief.lifts, texel, Int(red) - 1, gray, relief.scale)
        and (red == 255 or not reaches(relief.lifts, texel, red, gray, relief.scale))
    }
  }

  Grid.filled_by(relief.texels.width, relief.texels.height, (x, y) => {
    texel = relief.texels.at(x, y) else return black
    [u8(relief.gray_of(texel)); 3]
  })
}

// Red is how far the surface faces right, green up and blue the viewer, as OpenGL has them.
fn normal_map(texels: Grid<Texel?>) -> Picture {
  Grid.filled_by(texels.width, texels.height, (x, y) => {
    texel = texels.at(x, y) else return black

    // A relief never faces away from the viewer, so blue is at least 128, and the pixel isn't
    // black.
    [channel(texel.normal.x, 0), channel(texel.normal.y, 0), channel(texel.normal.z, 128)]
  })
}

// Maps -1 to 1 and 1 to 255. That puts 0 in the middle of 128, so level ground doesn't flicker.
fn channel(component: F32, least: u8) -> u8 {
  u8((128.0 + 127.0 * F64(component)).round().to_int_clamped(least, 255))
}

// The unlit colors. Black is kept for the background, so a black letter gets the next gray up.
fn color_map(drawing: Drawing, scale: Scale) -> Picture {
  claim has_silhouette(result, drawing, scale)

  Grid.filled_by(drawing.cells.width * scale, drawing.cells.height * scale, (x, y) => {
    color = drawing.color_at(x / scale, y / scale) else return black
    rgb = [color.red(), color.green(), color.blue()]
    if rgb == black { [1, 1, 1] } else { rgb }
  })
}
