// A rectangle of values, with x going right and y going down.
import parallel

pub type Grid<T> {
  pub readonly width: Size,
  pub readonly height: Size,
  pub readonly rows: List<List<T>>,
}
  claim @rows.size == @height and every row in @rows { row.size == @width }

pub fn Grid.of_rows<T>(width: Size, take rows: List<List<T>>) -> Grid<T> {
  require rows.all(row => row.size == width)

  Grid { width, height: rows.size, rows }
}

pub inline fn Grid.filled_by<T>(width: Size, height: Size, f: pure fn(Int, Int) -> T) -> Grid<T> {
  claim result.width == width and result.height == height
  claim every y in 0..height {
    every x in 0..width { identical(result.rows[y][x], f(x, y)) }
  }

  rows = parallel.filled_by(height, y => List.filled_by(width, x => f(x, y)))
  Grid { width, height, rows }
}

pub fn Grid.has<T>(self, x: Int, y: Int) -> Bool { 0 <= x < @width and 0 <= y < @height }

pub fn Grid.at<T: Plain>(self, x: Int, y: Int) -> T { @rows[y][x] }

test "a grid is filled a row at a time" {
  grid = Grid.filled_by(3, 2, (x, y) => 10 * y + x)
  expect grid.rows == [[0, 1, 2], [10, 11, 12]]
  expect grid.at(2, 1) == 12
  expect grid.has(2, 1) and not grid.has(3, 1) and not grid.has(0, 2) and not grid.has(-1, 0)
}
