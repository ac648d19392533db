// The surface with its parts lifted into order, and measured in the 255 grays of a height map.
import ./gray { GrayHeight, Pixels }
import ./grid { Grid }
import ./height { grains_per_unit, units_per_cell }
import ./layers { Layers }
import ./lift { Lifts, is_clear, is_no_higher, lift, touch }
import ./surface { Scale, Texel }

pub const gray_count = 255  // Black is kept for the background.
const least_gap = units_per_cell / 4

// `--gray` has five decimal places, so `gray.pixels.units` is this many to a pixel. The claims
// state that for themselves, and don't take it from the code.
const five_places = 100_000

type Step = Int where it > 0

// How much height one gray stands for.
pub type Ruler =
  | fitted(Step)        // The fewest units that give every height a gray.
  | chosen(GrayHeight)  // The pixels that the artist asked for.

pub type Relief {
  pub readonly texels: Grid<Texel?>,
  pub readonly scale: Scale,
  pub readonly lifts: Lifts,
  pub readonly ruler: Ruler,
}
  claim if @ruler is :fitted(step) { fits(@texels, @lifts, 255 * step - 1) }

// A quarter of a cell, or one gray if that's more.
spec fn clearance(relief: Relief) -> Int {
  max(units_per_cell / 4, relief.ruler.units_per_gray(relief.scale))
}

// Each part in front clears the parts behind by `gap`, and none is lifted further than that takes.
spec fn is_just_clear(lifts: Lifts, texels: Grid<Texel?>, layers: Layers, gap: Int) -> Bool {
  is_clear(lifts, texels, layers, gap) and every other: Lifts {
    if is_clear(other, texels, layers, gap) { is_no_higher(lifts, other) }
  }
}

spec fn fits(texels: Grid<Texel?>, lifts: Lifts, ceiling: Int) -> Bool {
  every row in texels.rows, pixel in row {
    if pixel is some(texel) { lifts.units_of(texel) <= ceiling }
  }
}

spec fn is_finest(step: Int, texels: Grid<Texel?>, lifts: Lifts) -> Bool {
  fits(texels, lifts, 255 * step - 1)
    and (step == 1 or not fits(texels, lifts, 255 * (step - 1) - 1))
}

// The lifted texel stands at least this many steps of `gray` above the ground. Each side is a
// number of pixels, multiplied out so that nothing is rounded.
pub spec fn reaches(
  lifts: Lifts,
  texel: Texel,
  steps: Int,
  gray: GrayHeight,
  scale: Scale,
) -> Bool {
  (lifts.units_of(texel) * grains_per_unit + texel.height.leftover) * scale * five_places
    >= steps * gray.pixels.units * units_per_cell * grains_per_unit
}

// With no `gray`, the grays are fitted to the surface. From here on, the ruler holds that choice.
pub fn Relief.new(
  take texels: Grid<Texel?>,
  layers: Layers,
  scale: Scale,
  gray: GrayHeight?,
) -> Relief {
  claim identical(result.texels, old texels) and result.scale == scale
  claim is_just_clear(result.lifts, result.texels, layers, clearance(result))

  // A chosen gray is kept. Otherwise every height has a gray, and they're as fine as that allows.
  claim if gray is some(chosen) {
    result.ruler == :chosen(chosen)
  } else {
    result.ruler is :fitted(step) and is_finest(step, result.texels, result.lifts)
  }

  // A part in front is lighter, unless a chosen gray's cut at 255 prevents it.
  claim every y in 0..result.texels.height, x in 0..result.texels.width {
    every v in 0..result.texels.height, u in 0..result.texels.width {
      if touch(x, y, u, v)
          and result.texels.at(x, y) is some(front)
          and result.texels.at(u, v) is some(back)
          and layers.is_in_front(front.letter, back.letter)
          and result.gray_of(front) returns above
          and result.gray_of(back) returns below {
        above > below or (gray is not none and below == 255)
      }
    }
  }

  if gray is some(chosen) {
    ruler = Ruler.chosen(chosen)
    lifts = lift(texels, layers, max(least_gap, ruler.units_per_gray(scale)))
    Relief { texels, scale, lifts, ruler }
  } else {
    (lifts, step) = fit_grays(texels, layers)
    Relief { texels, scale, lifts, ruler: :fitted(step) }
  }
}

// Finds the lifts and the height of a gray together, since each depends on the other.
fn fit_grays(texels: Grid<Texel?>, layers: Layers) -> (Lifts, Step) {
  claim is_just_clear(result.0, texels, layers, max(least_gap, result.1))
  claim is_finest(result.1, texels, result.0)

  // A gap of less than one gray could be rounded away, but widening it makes the relief taller, and
  // so each gray deeper. This soon settles, since at most 25 gaps are stacked in the 255 grays.
  var gap: Size = least_gap
  loop {
    invariant gap >= least_gap
    invariant gap == least_gap or every other: Lifts {
      if is_clear(other, texels, layers, gap) { not fits(texels, other, 255 * (gap - 1) - 1) }
    }

    lifts = lift(texels, layers, gap)
    step = highest_point(texels, lifts) / gray_count + 1
    if step <= gap { return (lifts, step) }
    gap = step
  }
}

fn highest_point(texels: Grid<Texel?>, lifts: Lifts) -> Size {
  claim fits(texels, lifts, result)
  claim result == 0 or not fits(texels, lifts, result - 1)

  var highest: Size = 0
  for row in texels.rows {
    for pixel in row {
      if pixel is some(texel) { highest = max(highest, lifts.units_of(texel)) }
    }
  }

  highest
}

// Returns the gray of one of this relief's texels, from 1 to 255.
pub fn Relief.gray_of(self, texel: Texel) -> Int { min(@uncut_gray_of(texel), gray_count) }

fn Relief.uncut_gray_of(self, texel: Texel) -> Int {
  claim if @ruler is :chosen(gray) {
    result >= 1
      and reaches(@lifts, texel, result - 1, gray, @scale)
      and not reaches(@lifts, texel, result, gray, @scale)
  }

  1 + match @ruler {
    :fitted(step) => @lifts.units_of(texel) / step
    :chosen(gray) => {
      grains: Size = @lifts.grains_of(texel)
      grains * @scale / in_grains(gray)
    }
  }
}

// Returns how many pixels are cut off at the top gray.
pub fn Relief.count_too_tall(self) -> Int {
  claim if @ruler is :chosen(gray) {
    result == @texels.rows.sum(row => {
      row.count(pixel => pixel is some(texel) and reaches(@lifts, texel, 255, gray, @scale))
    })
  }

  @texels.rows.sum(row => {
    row.count(pixel => pixel is some(texel) and @uncut_gray_of(texel) > gray_count)
  })
}

// Returns a rise that's sure to reach the next gray. Two pixels' leftovers may take back one unit.
fn Ruler.units_per_gray(self, scale: Scale) -> Int {
  // For a chosen gray, that's at least one unit over its height, and less than two.
  claim if self is :chosen(gray) {
    (result - 2) * scale * five_places
      < gray.pixels.units * units_per_cell
      <= (result - 1) * scale * five_places
  }

  match self {
    :fitted(step) => step
    :chosen(gray) => in_grains(gray).ceil_div(scale * grains_per_unit) + 1
  }
}

// Returns the height of a gray at a scale of 1. There are enough grains for that to be exact.
fn in_grains(gray: GrayHeight) -> Int {
  gray.pixels.units * units_per_cell * grains_per_unit / Pixels(1).units
}

pub fn Relief.pixels_per_gray(self) -> F64 {
  match @ruler {
    :fitted(step) => F64(step) / F64(units_per_cell) * F64(@scale)
    :chosen(gray) => F64(gray.pixels)
  }
}
