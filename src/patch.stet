// The window of cells that shape a part's surface over the middle one. An x or a y that's an F64 is
// measured in cells, from that cell's center.
import ./drawing { Cell, Letter }
import ./grid { Grid }
import ./membrane { Membrane }
import ./sheets { Place, Point, Sheets }
import ./spline { Window, blend, middle, weights_at, window_of, window_size }

pub data Patch {
  bulges: Window<F64> = window_of(0.0),
  creases: Window<F64> = window_of(0.0),  // This is 1 on the part's own crease lines.
  uncovered: Window<F64> = window_of(1.0),  // This is 0 where the sheet runs on underneath.
  letters: Window<Letter>,  // This is the part's letter, except on its own markings.
  has_markings: Bool = false,
}

// `cells` has the markings in their own letters.
pub fn Patch.around(
  point: Point,
  part: Letter,
  cells: Grid<Cell?>,
  sheets: Sheets,
  membrane: Membrane,
) -> Patch {
  center = sheets.shown_at(point)
  var sheet_bulges = window_of<F64?>(none)  // This stays none outside the middle cell's sheet.
  for row in 0..window_size {
    for column in 0..window_size {
      sheet_bulges[row][column] = membrane.bulge_at(place_in_window(center, column, row))
    }
  }

  var patch = Patch { letters: window_of(part) }
  for row in 0..window_size {
    for column in 0..window_size {
      bulge = sheet_bulges[row][column] else continue
      if is_across_gap(sheet_bulges, column, row) { continue }
      patch.bulges[row][column] = bulge
      place = place_in_window(center, column, row)
      if sheets.shown_at(place.point) == place
          and cells.at(place.point.x, place.point.y) is some(cell) {
        if cell.is_crease { patch.creases[row][column] = 1.0 }
        patch.letters[row][column] = cell.letter
        if cell.letter != part { patch.has_markings = true }
      } else {
        patch.uncovered[row][column] = 0.0
      }
    }
  }

  patch
}

fn place_in_window(center: Place, column: Int, row: Int) -> Place {
  point = Point { x: center.point.x + column - middle, y: center.point.y + row - middle }
  Place { ..center, point }
}

// Says whether the sheet's outline cuts a cell off from the middle of a window. It does unless some
// cell of the sheet touches both. A corner only counts if the sheet runs past one side of it, since
// the two sides of a slanting tear meet at corners.
fn is_across_gap(sheet: Window<F64?>, column: Int, row: Int) -> Bool {
  for v in max(row, middle) - 1..=min(row, middle) + 1 {
    for u in max(column, middle) - 1..=min(column, middle) + 1 {
      touches_middle = sheet[middle][u] is not none or sheet[v][middle] is not none
      touches_end = sheet[row][u] is not none or sheet[v][column] is not none
      if sheet[v][u] is not none and touches_middle and touches_end { return false }
    }
  }

  true
}

pub fn Patch.bulge(self, x: F64, y: F64) -> F64 { blend(@bulges, weights_at(x), weights_at(y)) }

// Returns a value between the cells. Covered cells are left out, since nobody can tell what creases
// or markings they have.
pub fn Patch.smooth(self, values: Window<F64>, x: F64, y: F64) -> F64 {
  (across, down) = (weights_at(x), weights_at(y))
  blend(values, across, down) / blend(@uncovered, across, down)
}
