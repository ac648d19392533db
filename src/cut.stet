// What the cut at gray 255 costs: the pixels that are too tall, and any overlap that it would hide.
import ./drawing { Letter }
import ./grid { Grid }
import ./layers { Layers }
import ./lift { touch }
import ./relief { Relief, gray_count }
import ./surface { Texel }

// The part behind has the top gray at this pixel, so the part in front that touches it can't be
// shown any higher.
pub data LostOverlap { front: Letter, back: Letter, x: Int, y: Int }

spec fn has_beside(texels: Grid<Texel?>, x: Int, y: Int, letter: Letter) -> Bool {
  any v in 0..texels.height, u in 0..texels.width {
    touch(x, y, u, v) and texels.at(u, v)?.letter == letter
  }
}

spec fn is_uncovered(texels: Grid<Texel?>, layers: Layers, back: Letter, x: Int, y: Int) -> Bool {
  every v in 0..texels.height, u in 0..texels.width {
    if touch(x, y, u, v) and texels.at(u, v) is some(texel) {
      not layers.is_in_front(texel.letter, back)
    }
  }
}

pub spec fn is_lost(lost: LostOverlap, relief: Relief, layers: Layers) -> Bool {
  relief.texels.has(lost.x, lost.y)
    and relief.texels.at(lost.x, lost.y) is some(back)
    and back.letter == lost.back
    and relief.gray_of(back) == 255
    and has_beside(relief.texels, lost.x, lost.y, lost.front)
    and layers.is_in_front(lost.front, lost.back)
}

// Returns how many pixels are cut off, or fails with the first overlap that the cut would hide.
pub fn check_cut(relief: Relief, layers: Layers) -> Int {
  // Fitted grays are never cut, so there's no need to look.
  if relief.ruler is :fitted(_) { return 0 }
  if first_lost_overlap(relief, layers) is some(lost) { fail lost }
  relief.count_too_tall()
}

fn first_lost_overlap(relief: Relief, layers: Layers) -> LostOverlap? {
  claim if result is some(lost) { is_lost(lost, relief, layers) }
  claim if result is none {
    every y in 0..relief.texels.height, x in 0..relief.texels.width {
      if relief.texels.at(x, y) is some(back) and relief.gray_of(back) == 255 {
        is_uncovered(relief.texels, layers, back.letter, x, y)
      }
    }
  }

  for y in 0..relief.texels.height {
    for x in 0..relief.texels.width {
      back = relief.texels.at(x, y) else continue
      if relief.gray_of(back) == gray_count
          and front_beside(relief.texels, layers, back.letter, x, y) is some(front) {
        return LostOverlap { front, back: back.letter, x, y }
      }
    }
  }

  none
}

// Finds a part that's in front of `back`, and touches this pixel.
fn front_beside(texels: Grid<Texel?>, layers: Layers, back: Letter, x: Int, y: Int) -> Letter? {
  claim if result is some(front) {
    has_beside(texels, x, y, front) and layers.is_in_front(front, back)
  }

  claim if result is none { is_uncovered(texels, layers, back, x, y) }

  for v in y - 1..y + 2 {
    for u in x - 1..x + 2 {
      if texels.has(u, v)
          and texels.at(u, v) is some(texel)
          and layers.is_in_front(texel.letter, back) {
        return texel.letter
      }
    }
  }

  none
}
