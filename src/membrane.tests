import ./drawing { Cell, Drawing, letter_count }
import ./grid { Grid }
import ./layers { arrange }
import ./parse { parse }
import ./samples { Doodle, disc, is_near, rings, typed }
import ./sheets { Point, Sheets }

// The bulge that's seen at each cell, which is 0 where nothing is drawn.
fn bulges_of(drawing: Drawing) -> Grid<F64> {
  sheets = Sheets(drawing.cells, arrange(drawing.overlaps))
  membranes = List.filled_by(letter_count, part => inflate(sheets.places(part)))
  Grid.filled_by(drawing.cells.width, drawing.cells.height, (x, y) => {
    own = drawing.cells.at(x, y) else return 0.0
    membranes[own.letter].bulge_at(sheets.shown_at(Point { x, y }))
      else panic("each drawn cell has a place")
  })
}

test "a long strip bulges as a parabola" {
  bulges = bulges_of(parse(typed("A: round", 7, 61, (_, _) => "A")))
  for x in 0..7 {
    expect is_near(bulges.at(x, 30), F64(16 - (x - 3).pow(2)), 0.001)
  }
}

test "a disc bulges by half its radius squared" {
  bulges = bulges_of(disc("round", 20))
  expect is_near(bulges.at(20, 20), 20.3 * 20.3 / 2.0, 2.0)
  expect bulges.at(0, 0) == 0.0
}

fn crossed_stem(overlap: Str) -> Grid<F64> {
  header = "A: round\nB: round\n{overlap}"
  bulges_of(parse(typed(header, 7, 61, (_, y) => if 28 <= y <= 32 { "B" } else { "A" })))
}

test "a stem keeps its full bulge where it goes behind another, and only there" {
  expect is_near(crossed_stem("B in front of A").at(3, 27), 16.0, 0.001)
  expect crossed_stem("A in front of B").at(3, 27) < 6.0
  expect crossed_stem("").at(3, 27) < 6.0
}

test "a part that's covered all the way round is still held down" {
  // It runs on as a cross with arms that are 3 wide, so past a point a wider ring adds nothing.
  (reach, bulge) = each((1, 2.25), (2, 4.5), (20, 7.078), (40, 7.078))
  text = rings("A: round\nB: round\nB in front of A", "A" + "B".repeat(reach))
  expect is_near(bulges_of(parse(text)).at(reach, reach), bulge, 0.001)
}

test "every drawn cell bulges, and away from overlaps the pull balances the pressure" (
  doodle: Doodle,
) {
  drawing = parse(doodle.text())
  cells = drawing.cells
  bulges = bulges_of(drawing)
  for y in 0..cells.height {
    for x in 0..cells.width {
      expect (bulges.at(x, y) > 0.0) == (cells.at(x, y) is not none)
      own = cells.at(x, y) else continue
      if drawing.overlaps.any(each => each.back == own.letter) { continue }
      var pull = 4.0 * bulges.at(x, y)
      for (i, j) in [(x - 1, y), (x + 1, y), (x, y - 1), (x, y + 1)] {
        if cells.has(i, j) and cells.at(i, j)?.letter == own.letter { pull -= bulges.at(i, j) }
      }

      expect is_near(pull, 2.0, 1e-6)
    }
  }
}

test "no part bulges more than if it were drawn over all the parts in front of it" (
  doodle: Doodle,
) {
  drawing = parse(doodle.text())
  (cells, layers) = (drawing.cells, arrange(drawing.overlaps))
  bulges = bulges_of(drawing)
  for letter in 0..4 {
    redrawn = Grid.filled_by(cells.width, cells.height, (x, y) => {
      cell = cells.at(x, y) else return none
      if layers.is_in_front(cell.letter, letter) { Cell { ..cell, letter } } else { cell }
    })

    uncovered = bulges_of(Drawing { ..drawing, cells: redrawn, overlaps: [] })
    for y, row in cells.rows {
      for x, cell in row {
        if cell?.letter == letter { expect bulges.at(x, y) <= uncovered.at(x, y) + 1e-6 }
      }
    }
  }
}

test "nothing bulges more than an endless strip as wide as the drawing" (doodle: Doodle) {
  bulges = bulges_of(parse(doodle.text()))
  reach = F64(min(bulges.width, bulges.height) + 1) / 2.0
  expect bulges.rows.all(row => row.all(bulge => bulge <= reach * reach + 1e-6))
}
