import vectors { vec3 }
import ./drawing { Overlap }
import ./height { Height }
import ./layers { arrange }
import ./parse { parse }
import ./samples { Doodle }

fn texel(letter: Letter, units: Size) -> Texel? {
  Texel { letter, height: Height { units }, normal: vec3(0.0, 0.0, 1.0) }
}

// The lifts of parts 0, 1 and 2 with a gap of 10, when each is in front of the next.
fn lifts_of(rows: List<List<Texel?>>) -> [Size; 3] {
  layers = arrange([Overlap { front: 0, back: 1 }, Overlap { front: 1, back: 2 }])
  amounts = lift(Grid.of_rows(rows[0].size, rows), layers, 10).amounts
  [amounts[0], amounts[1], amounts[2]]
}

test "lifts add up from back to front" {
  expect lifts_of([[texel(0, 5), texel(1, 5), texel(2, 50)]]) == [65, 55, 0]
}

test "a part that's already higher, or doesn't touch, stays put" {
  expect lifts_of([[texel(0, 90), texel(1, 5), none, texel(2, 50)]]) == [0, 0, 0]
}

test "a corner counts as a border, and so does one with a part further back" {
  expect lifts_of([[texel(0, 5), none], [none, texel(2, 50)]]) == [55, 0, 0]
}

test "no part is lifted further than it has to be" (doodle: Doodle) {
  drawing = parse(doodle.text())
  layers = arrange(drawing.overlaps)
  texels = surface.sample(drawing, layers, 1)
  lifts = lift(texels, layers, 10)

  var rests_on_another = Set<Int>()
  for y in 0..texels.height {
    for x in 0..texels.width {
      front = texels.at(x, y) else continue
      for step in 0..9 {
        (u, v) = (x + step % 3 - 1, y + step / 3 - 1)
        if texels.has(u, v)
            and texels.at(u, v) is some(back)
            and layers.is_in_front(front.letter, back.letter)
            and lifts.units_of(front) == lifts.units_of(back) + 10 {
          rests_on_another.add(front.letter)
        }
      }
    }
  }

  for letter, amount in lifts.amounts { expect amount == 0 or rests_on_another.has(letter) }
}
