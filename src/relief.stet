// The surface with its parts lifted into order, and fitted to the 255 grays of a height map.
import ./grid { Grid }
import ./layers { Layers }
import ./lift { Lifts, is_clear, lift, touch }
import ./surface { Texel, units_per_cell }

const gray_count = 255  // Black is kept for the background.
const least_gap = units_per_cell / 4

type Step = Int where it > 0

pub type Relief {
  pub readonly texels: Grid<Texel?>,
  pub readonly lifts: Lifts,
  pub readonly units_per_gray: Step,
}

pub fn Relief.new(take texels: Grid<Texel?>, layers: Layers) -> Relief {
  claim identical(result.texels, old texels)
  claim every y in 0..result.texels.height, x in 0..result.texels.width {
    every v in 0..result.texels.height, u in 0..result.texels.width {
      if touch(x, y, u, v)
          and result.texels.at(x, y) is some(front)
          and result.texels.at(u, v) is some(back)
          and layers.is_in_front(front.letter, back.letter) {
        result.gray_of(front) > result.gray_of(back)
      }
    }
  }

  // A part in front clears the part behind by a quarter of a letter, or by one gray if that's more.
  claim is_clear(
    result.lifts,
    result.texels,
    layers,
    max(units_per_cell / 4, result.units_per_gray),
  )

  // A gap of less than one gray could be rounded away, but widening it makes the relief taller, and
  // so each gray deeper. This soon settles, since at most 25 gaps are stacked in the 255 grays.
  var gap: Size = least_gap
  loop {
    invariant gap >= least_gap

    lifts = lift(texels, layers, gap)
    units_per_gray = highest_point(texels, lifts) / gray_count + 1
    if units_per_gray <= gap { return Relief { texels, lifts, units_per_gray } }
    gap = units_per_gray
  }
}

fn highest_point(texels: Grid<Texel?>, lifts: Lifts) -> Size {
  var highest: Size = 0
  for row in texels.rows {
    for pixel in row {
      if pixel is some(texel) { highest = max(highest, lifts.height_of(texel)) }
    }
  }

  highest
}

// Returns the gray of one of this relief's texels, from 1 to 255.
pub fn Relief.gray_of(self, texel: Texel) -> Int { 1 + @lifts.height_of(texel) / @units_per_gray }

pub fn Relief.cells_per_gray(self) -> F64 { F64(@units_per_gray) / F64(units_per_cell) }
