// How raised and sunken markings change their part's surface.
import vectors { vec3 }
import ./drawing { Cell, Drawing, capital }
import ./grid { Grid }
import ./parse { parse }
import ./samples { MarkedDoodle, first_marking, is_near, rings, typed }
import ./surface { height_at, normal_at, surface_of }

test "a marking follows its host's curve by its own amount, whatever the host's puff" {
  (settings, amount) = each(("raised on A", 0.5), ("raised on A 300%", 1.5), ("sunken on A", -0.5))
  header = "A: {each("round 50%", "flat 300%", "creased")}\nM: {settings}"
  plain = surface_of(parse(rings(header, "AAAAAAAA")), 2)
  marked = surface_of(parse(rings(header, "MMMMAAAA")), 2)
  for y in 0..30 {
    for x in 0..30 {
      reach = max((x / 2 - 7).abs(), (y / 2 - 7).abs())
      if reach <= 1 {
        expect height_at(marked, x, y) - height_at(plain, x, y) == amount
      }

      if reach > 5 { expect marked.at(x, y) == plain.at(x, y) }
    }
  }
}

// The height in the middle of M, on a plate that's 1 thick. No other marking is drawn.
fn height_on_plate(markings: Str) -> F64 {
  height_at(surface_of(parse(rings("A: flat\n{markings}", "MMMAAAAA"))), 7, 7)
}

test "bumps add up along a chain, and a sunken one takes at most half of its host" {
  expect height_on_plate("M: sunken on A 50%") == 0.75
  expect height_on_plate("M: sunken on A 1000%") == 0.5
  expect height_on_plate("M: painted on B\nB: raised on A") == 1.5
  expect height_on_plate("M: raised on B\nB: painted on A") == 1.5
  expect height_on_plate("M: raised on B\nB: raised on A 200%") == 2.5
  expect height_on_plate("M: sunken on B 1000%\nB: raised on A 400%") == 1.5
  expect height_on_plate("M: raised on B 400%\nB: sunken on A 1000%") == 2.5
  expect height_on_plate("M: sunken on B\nB: sunken on A") == 0.25
}

test "a single cell tilts the normals all around it" {
  (finish, sign) = each(("raised", 1.0), ("sunken", -1.0))
  dot = surface_of(parse(rings("A: flat\nM: {finish} on A", "MAAAAAAA")))
  expect is_near(height_at(dot, 7, 7), 1.0 + sign * 0.5 * 4.0 / 9.0, 0.001)
  for (x, y) in [(1, 0), (-1, 0), (0, 1), (0, -1)] {
    expect sign * normal_at(dot, 7 + x, 7 + y).dot(vec3(F64(x), F64(-y), 0.0)) > 0.1
  }
}

test "a marking's edge is a smooth slope" {
  boss = surface_of(parse(rings("A: flat\nM: raised on A", "MMMAAAAA")), 8)
  for x in 24..60 {
    expect 0.0 <= height_at(boss, x + 1, 60) - height_at(boss, x, 60) < 0.05
    expect is_near(normal_at(boss, x + 1, 60).x, normal_at(boss, x, 60).x, 0.06)
  }
}

test "a marking doesn't bend another part, or a piece across a gap" {
  header = "A: round\nB: round\nM: {each("raised", "sunken")} on A 1000%"
  overlap = each("", "A in front of B", "B in front of A")
  beside = each("BB", ".A")
  plain = surface_of(parse("{header}\n{overlap}\ngrid\nAA{beside}\nAA{beside}"), 4)
  marked = surface_of(parse("{header}\n{overlap}\ngrid\nAM{beside}\nAM{beside}"), 4)
  for y in 0..8 {
    expect marked.rows[y][8..] == plain.rows[y][8..] and marked.at(7, y) != plain.at(7, y)
  }
}

test "a marking on one leg doesn't bend the next, though both run under the body" {
  header = "L: round\nB: round\nM: raised on L 1000%\nB in front of L\ngrid\nBBBBB"
  plain = surface_of(parse("{header}\nLL.LL\nLL.LL"), 4)
  marked = surface_of(parse("{header}\nLL.ML\nLL.ML"), 4)
  for y in 0..12 { expect marked.rows[y][..8] == plain.rows[y][..8] }
}

test "a rib keeps its height up to the edge of a part in front" {
  header = "A: flat\nB: round\nM: raised on A 1000%\nB in front of A"
  text = typed(header, 11, 21, (x, y) => if y == 12 { "B" } else if x == 5 { "M" } else { "A" })
  leaf = surface_of(parse(text), 4)
  expect height_at(leaf, 22, 47) == height_at(leaf, 22, 30)
}

test "long chains of sunken markings never cut through where they meet" {
  // B and C lie on A, and each later letter on the one two before it.
  chains = List.filled_by(25, i => "{capital(i + 1)}: sunken on {capital(max(i - 1, 0))} 1000%")
  header = "A: flat\n{chains.join("\n")}"
  pits =
    surface_of(parse(typed(header, 4, 9, (x, y) => if (x + y) % 2 == 0 { "Y" } else { "Z" })), 3)
  for y in 0..27 {
    for x in 0..12 { expect height_at(pits, x, y) >= 0.0 }
  }
}

// The height of a cell that's well inside a marking, where its part alone is `bare` thick.
fn full_height(marked: MarkedDoodle, letter: Int, bare: F64) -> F64 {
  if letter < first_marking { return bare }
  host = full_height(marked, marked.host(letter), bare)
  amount = F64(marked.puff(letter)) / 200.0
  match marked.finish(letter) {
    :painted => host
    :raised => host + amount
    :sunken => max(host - amount, host / 2.0)
  }
}

test "each height is between those of its part and of that part's markings nearby" (
  marked: MarkedDoodle,
) {
  (heading, rows) = marked.halves()
  drawing = parse(heading + rows)
  cells = drawing.cells
  unmarked: Grid<Cell?> = Grid.filled_by(cells.width, cells.height, (x, y) => {
    cells.at(x, y).map(cell => Cell { ..cell, letter: marked.part(cell.letter) })
  })

  (actual, plain) = (surface_of(drawing, 2), surface_of(Drawing { ..drawing, cells: unmarked }, 2))
  for y in 0..actual.height {
    for x in 0..actual.width {
      own = unmarked.at(x / 2, y / 2) else continue
      bare = height_at(plain, x, y)
      var lowest = bare, highest = bare
      for step in 0..25 {
        (u, v) = (x / 2 + step % 5 - 2, y / 2 + step / 5 - 2)
        if cells.has(u, v)
            and cells.at(u, v) is some(cell)
            and marked.part(cell.letter) == own.letter {
          full = full_height(marked, cell.letter, bare)
          (lowest, highest) = (min(lowest, full), max(highest, full))
        }
      }

      expect lowest - 0.001 <= height_at(actual, x, y) <= highest + 0.001
    }
  }
}

test "any marking has its full height inside a block of 5 by 5" (marked: MarkedDoodle) {
  (heading, _) = marked.halves()
  for letter in first_marking..first_marking + 4 {
    blocks = [letter, marked.part(letter)].map(ink => {
      surface_of(parse(heading + ("{capital(ink)}".repeat(5) + "\n").repeat(5)), 2)
    })

    full = full_height(marked, letter, height_at(blocks[1], 4, 4))
    expect is_near(height_at(blocks[0], 4, 4), full, 0.001)
  }
}
