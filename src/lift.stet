// Lifts whole parts, so that each clears the parts that it's in front of.
import ./drawing { Letter, letter_count }
import ./grid { Grid }
import ./height { grains_per_unit }
import ./layers { Layers }
import ./surface { Texel }

// How far each part is lifted, by its letter.
pub type Lifts { amounts: [Size; letter_count] }

// Returns the lifted texel's height, to the nearest unit.
pub fn Lifts.units_of(self, texel: Texel) -> Int { texel.height.units + @amounts[texel.letter] }

// Returns the lifted texel's height, to the nearest grain.
pub fn Lifts.grains_of(self, texel: Texel) -> Int {
  texel.height.in_grains() + @amounts[texel.letter] * grains_per_unit
}

// A lift moves the whole part by one amount, and never downward.
pub proof fn lifting_keeps_shape(lifts: Lifts, a: Texel, b: Texel) {
  require a.letter == b.letter
  claim lifts.units_of(a) - lifts.units_of(b) == a.height.units - b.height.units
  claim lifts.units_of(a) >= a.height.units
}

// Two pixels touch if they share a side or a corner.
pub spec fn touch(x: Int, y: Int, u: Int, v: Int) -> Bool { -1 <= u - x <= 1 and -1 <= v - y <= 1 }

// Each part is at least `gap` above those behind it, wherever they touch.
pub spec fn is_clear(lifts: Lifts, surface: Grid<Texel?>, layers: Layers, gap: Int) -> Bool {
  every y in 0..surface.height, x in 0..surface.width {
    every v in 0..surface.height, u in 0..surface.width {
      if touch(x, y, u, v)
          and surface.at(x, y) is some(front)
          and surface.at(u, v) is some(back)
          and layers.is_in_front(front.letter, back.letter) {
        lifts.units_of(front) >= lifts.units_of(back) + gap
      }
    }
  }
}

// No part is lifted further by `lifts` than by `other`.
pub spec fn is_no_higher(lifts: Lifts, other: Lifts) -> Bool {
  every letter in 0..letter_count { lifts.amounts[letter] <= other.amounts[letter] }
}

// Returns the least lifts that put each part `gap` above those behind it, wherever they touch.
pub fn lift(surface: Grid<Texel?>, layers: Layers, gap: Size) -> Lifts {
  claim is_clear(result, surface, layers, gap)
  claim every other: Lifts {
    if is_clear(other, surface, layers, gap) { is_no_higher(result, other) }
  }

  stack(measure_borders(surface), layers, gap)
}

// For each two parts that touch, the most that the second stands above the first along their
// border, before either is lifted.
type Rises = [[Int?; letter_count]; letter_count]

spec fn is_measured(rises: Rises, here: Texel?, there: Texel?) -> Bool {
  if here is some(a) and there is some(b) {
    rises[a.letter][b.letter] is some(rise) and rise >= b.height.units - a.height.units
  } else {
    true
  }
}

spec fn is_measured_around(rises: Rises, surface: Grid<Texel?>, x: Int, y: Int) -> Bool {
  every v in 0..surface.height, u in 0..surface.width {
    if surface.has(x, y) and touch(x, y, u, v) {
      is_measured(rises, surface.at(x, y), surface.at(u, v))
    }
  }
}

// Two touching pixels of these parts differ by just this much.
spec fn has_rise(surface: Grid<Texel?>, front: Int, back: Int, rise: Int) -> Bool {
  any y in 0..surface.height, x in 0..surface.width {
    any v in 0..surface.height, u in 0..surface.width {
      touch(x, y, u, v)
        and surface.at(x, y) is some(a)
        and surface.at(u, v) is some(b)
        and a.letter == front
        and b.letter == back
        and rise == b.height.units - a.height.units
    }
  }
}

spec fn are_real(rises: Rises, surface: Grid<Texel?>) -> Bool {
  every a in 0..letter_count, b in 0..letter_count {
    if rises[a][b] is some(rise) { has_rise(surface, a, b, rise) }
  }
}

fn measure_borders(surface: Grid<Texel?>) -> Rises {
  claim are_real(result, surface)
  claim every y in 0..surface.height, x in 0..surface.width {
    is_measured_around(result, surface, x, y)
  }

  var rises: Rises = [[none; letter_count]; letter_count]
  for y in 0..surface.height {
    for x in 0..surface.width { measure_around(edit rises, surface, x, y) }
  }

  rises
}

spec fn has_grown(rises: Rises, before: Rises) -> Bool {
  every a in 0..letter_count, b in 0..letter_count {
    if before[a][b] is some(was) { rises[a][b] is some(now) and now >= was }
  }
}

fn measure_around(edit rises: Rises, surface: Grid<Texel?>, x: Int, y: Int) {
  require surface.has(x, y)
  claim is_measured_around(rises, surface, x, y) and has_grown(rises, old rises)
  claim if are_real(old rises, surface) { are_real(rises, surface) }

  here = surface.at(x, y) else return
  (left, right) = (max(x - 1, 0), min(x + 2, surface.width))
  (top, bottom) = (max(y - 1, 0), min(y + 2, surface.height))
  for v in top..bottom {
    for u in left..right {
      invariant every j in top..v, i in left..right { is_measured(rises, here, surface.at(i, j)) }
      invariant every i in left..u { is_measured(rises, here, surface.at(i, v)) }
      invariant if are_real(old rises, surface) { are_real(rises, surface) }

      there = surface.at(u, v) else continue
      rise = there.height.units - here.height.units
      rises[here.letter][there.letter] = max(rises[here.letter][there.letter] else rise, rise)
    }
  }
}

spec fn clears(
  amounts: [Size; letter_count],
  rises: Rises,
  layers: Layers,
  gap: Int,
  front: Letter,
) -> Bool {
  every back in 0..letter_count {
    if layers.is_in_front(front, back) and rises[front][back] is some(rise) {
      amounts[front] >= amounts[back] + rise + gap
    }
  }
}

spec fn all_clear(lifts: Lifts, rises: Rises, layers: Layers, gap: Int) -> Bool {
  every front: Letter { clears(lifts.amounts, rises, layers, gap, front) }
}

// Working from the back means that a part's lift is settled before anything has to clear it.
fn stack(rises: Rises, layers: Layers, gap: Size) -> Lifts {
  claim every front: Letter { clears(result.amounts, rises, layers, gap, front) }
  claim every other: Lifts {
    if all_clear(other, rises, layers, gap) { is_no_higher(result, other) }
  }

  var amounts: [Size; letter_count] = [0; letter_count]
  for at, front in layers.back_to_front {
    invariant every i in 0..at { clears(amounts, rises, layers, gap, layers.back_to_front[i]) }
    invariant every other: Lifts {
      if all_clear(other, rises, layers, gap) { is_no_higher(Lifts { amounts }, other) }
    }

    var needed = 0
    for back in 0..letter_count {
      invariant every other: Lifts {
        if all_clear(other, rises, layers, gap) { needed <= other.amounts[front] }
      }

      invariant every b in 0..back {
        if layers.is_in_front(front, b) and rises[front][b] is some(rise) {
          needed >= amounts[b] + rise + gap
        }
      }

      if layers.is_in_front(front, back) and rises[front][back] is some(rise) {
        needed = max(needed, amounts[back] + rise + gap)
      }
    }

    amounts[front] = needed
  }

  Lifts { amounts }
}
