// Blends the values in a square of cells into a smooth surface over the middle one.

pub const window_size = 5
pub const middle = window_size / 2  // The row and the column of a window's middle cell.

// A value for each cell of the square, by its row and then its column.
pub type Window<T> = [[T; window_size]; window_size]

pub fn window_of<T: Plain>(value: T) -> Window<T> { [[value; window_size]; window_size] }

type Weights = [F64; window_size]

// Returns the weights of a cubic B-spline for a window's cells in a line, at a position that's
// measured from the middle cell's center. None is negative, so a blend of bulges never dips below
// the ground.
pub fn weights_at(position: F64) -> Weights {
  var weights = [0.0; window_size]
  for cell in 0..window_size {
    distance = (position - F64(cell - middle)).abs()
    weights[cell] =
      (max(2.0 - distance, 0.0).powi(3) - 4.0 * max(1.0 - distance, 0.0).powi(3)) / 6.0
  }

  weights
}

pub fn blend(values: Window<F64>, across: Weights, down: Weights) -> F64 {
  var total = 0.0
  for row in 0..window_size {
    var line = 0.0
    for column in 0..window_size { line += across[column] * values[row][column] }
    total += down[row] * line
  }

  total
}
