// Works out where each part runs on underneath the parts in front of it. README.md has the rule.
//
// A sheet is a piece of a part, with any other pieces that it joins underneath, and the hidden
// cells that they run on over. Two sheets can be hidden at the same cell and still be apart, so
// legs that share a letter don't merge under their body.
import graph
import ./drawing { Cell, Letter, letter_count }
import ./grid { Grid }
import ./layers { Layers }

// A cell's position, which may be outside the grid.
pub data Point { x: Int, y: Int }

// One step along a row or a column.
pub data Direction { x: Int, y: Int }

const left = Direction { x: -1, y: 0 }
const right = Direction { x: 1, y: 0 }
const up = Direction { x: 0, y: -1 }
const down = Direction { x: 0, y: 1 }
pub const sides = [left, right, up, down]
const corners = [(left, up), (right, up), (left, down), (right, down)]

fn Direction.reversed(self) -> Direction { Direction { x: -@x, y: -@y } }

fn Point.moved(self, toward: Direction, steps: Int = 1) -> Point {
  Point { x: @x + steps * toward.x, y: @y + steps * toward.y }
}

// One cell of one sheet.
pub data Place { sheet: Int, point: Point }

pub fn Place.moved(self, toward: Direction, steps: Int = 1) -> Place {
  Place { ..self, point: @point.moved(toward, steps) }
}

pub type Sheets {
  views: List<View>,  // One for each letter.
  shown: Grid<Int>,   // The number of the sheet that's seen at each drawn cell.
}

// `cells` has each cell in its part's letter.
pub fn Sheets.new(cells: Grid<Cell?>, layers: Layers) -> Sheets {
  views = List.filled_by(letter_count, own => {
    is_in_front = List.filled_by(letter_count, other => layers.is_in_front(other, own))
    View { cells, own, is_in_front }
  })

  shown = join_pieces(cells, views)
  Sheets { views, shown }
}

// Returns the place that's seen at a drawn cell.
pub fn Sheets.shown_at(self, point: Point) -> Place {
  Place { sheet: @shown.at(point.x, point.y), point }
}

// Returns the places of all of a part's sheets, both those that show and the hidden.
pub fn Sheets.places(self, part: Letter) -> Set<Place> { @views[part].places(@shown) }

// The drawing as one part finds it.
data View { cells: read Grid<Cell?>, own: Letter, is_in_front: List<Bool> }

fn View.letter_at(self, point: Point) -> Letter? {
  if @cells.has(point.x, point.y) { @cells.at(point.x, point.y)?.letter } else { none }
}

fn View.shows(self, point: Point) -> Bool { @letter_at(point) == @own }

fn View.is_covered(self, point: Point) -> Bool {
  @letter_at(point) is some(letter) and @is_in_front[letter]
}

fn View.has_room(self, point: Point) -> Bool { @shows(point) or @is_covered(point) }

// Counts the covered cells that come straight after `from`.
fn View.cover_ahead(self, from: Point, toward: Direction) -> Int {
  var count = 0
  while @is_covered(from.moved(toward, count + 1)) { count += 1 }
  count
}

// Counts the cells straight after `from` where the part shows or could be hidden, up to `most`.
fn View.room_ahead(self, from: Point, toward: Direction, most: Int) -> Int {
  for count in 0..most {
    if not @has_room(from.moved(toward, count + 1)) { return count }
  }

  most
}

// Returns how far the part has come from its outline to reach `end`, up to `most`. That counts
// `end` itself, and any cells on the way that are covered.
fn View.run_up(self, end: Point, toward: Direction, most: Int) -> Int {
  for count in 0..most {
    if not @has_room(end.moved(toward, -count)) { return count }
  }

  most
}

// Pieces whose runs meet head on are one piece. This returns the next cell of the part in this
// direction, if no more is hidden between the two than they have come.
fn View.met_ahead(self, from: Point, toward: Direction) -> Point? {
  cover = @cover_ahead(from, toward)
  far = from.moved(toward, cover + 1)
  if not @shows(far) { return none }
  both_runs = @run_up(from, toward, cover) + @run_up(far, toward.reversed(), cover)
  if both_runs >= cover { far } else { none }
}

// Numbers the drawn cells, so that two have the same number just if they're in the same sheet. An
// empty cell's number means nothing.
fn join_pieces(cells: Grid<Cell?>, views: [View]) -> Grid<Int> {
  width = cells.width
  var joined = graph.UnionFind.new()
  for y, row in cells.rows {
    for x, cell in row {
      own = cell else continue
      view = views[own.letter]
      for toward in [right, down] {
        met = view.met_ahead(Point { x, y }, toward) else continue
        _ = joined.union(y * width + x, met.y * width + met.x)
      }
    }
  }

  numbers = joined.labels(width * cells.height)
  Grid.filled_by(width, cells.height, (x, y) => numbers[y * width + x])
}

// Returns the places that show, then the runs along rows and columns, then the corners between.
fn View.places(self, shown: Grid<Int>) -> Set<Place> {
  var seen = List<Place>()
  for y, row in shown.rows {
    for x, sheet in row {
      point = Point { x, y }
      if @shows(point) { seen.push(Place { sheet, point }) }
    }
  }

  var straight = Set.of(seen)
  for place in seen {
    for toward in sides {
      for steps in 1..=@run_on(shown, place, toward) { straight.add(place.moved(toward, steps)) }
    }
  }

  var cornered = Set<Place>()
  for place in seen {
    for (along_row, along_column) in corners {
      if @is_covered(place.point.moved(along_row))
          and @is_covered(place.point.moved(along_column)) {
        @fill_corner(edit cornered, straight, place, along_row, along_column)
      }
    }
  }

  straight.union(cornered)
}

// Returns how many cells a sheet runs straight on underneath, from a place that shows. It runs
// right under anything that it shows on both sides of. Otherwise it runs on as far again as it has
// come, and stops where the parts in front do.
fn View.run_on(self, shown: Grid<Int>, from: Place, toward: Direction) -> Int {
  cover = @cover_ahead(from.point, toward)
  if cover == 0 { return 0 }
  far = from.point.moved(toward, cover + 1)
  comes_out = @shows(far) and shown.at(far.x, far.y) == from.sheet
  if comes_out { cover } else { @run_up(from.point, toward, cover) }
}

// No row or column runs on diagonally past a hidden corner, which would leave a pit there. So each
// rectangle of `straight` that ends at the corner is reflected through it, as far as there's room.
// That's kept within a square, or a leg's whole length would be reflected alongside its own run.
fn View.fill_corner(
  self,
  edit filled: Set<Place>,
  straight: Set<Place>,
  from: Place,
  along_row: Direction,
  along_column: Direction,
) {
  corner = from.point
  cover = max(@cover_ahead(corner, along_row), @cover_ahead(corner, along_column))
  side = min(@run_up(corner, along_row, cover), @run_up(corner, along_column, cover))

  // There has to be room along the corner's own row and column too, so that no gap is passed.
  var width = @room_ahead(corner, along_row, side)
  for row in 0..@room_ahead(corner, along_column, side) {
    for column in 0..width {
      source = from.moved(along_row, -column).moved(along_column, -row)
      image = from.moved(along_row, column + 1).moved(along_column, row + 1)
      if not @has_room(image.point) or not straight.has(source) {
        width = column
        break
      }

      filled.add(image)
    }
  }
}
