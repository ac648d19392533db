// Works out where each part runs on underneath the parts in front of it. README.md has the rule.
//
// A sheet is a piece of a part, with any other pieces that it joins underneath, and the hidden
// cells that they run on over. Two sheets can be hidden at the same cell and still be apart, so
// legs that share a letter don't merge under their body.
import graph
import parallel
import ./drawing { Cell, Letter, letter_count }
import ./grid { Grid }
import ./layers { Layers }

// One cell of one sheet.
pub data Place { sheet: Int, x: Int, y: Int }

pub fn Place.moved(self, dx: Int, dy: Int) -> Place { Place { ..self, x: @x + dx, y: @y + dy } }

pub const sides = [(-1, 0), (1, 0), (0, -1), (0, 1)]
const corners = [(-1, -1), (1, -1), (-1, 1), (1, 1)]

pub type Sheets {
  shown: Grid<Int>,                       // The number of the sheet that's seen at each drawn cell.
  pub readonly places: List<Set<Place>>,  // For each letter, both those that show and the hidden.
}

// `cells` has each cell in its part's letter.
pub fn Sheets.new(cells: Grid<Cell?>, layers: Layers) -> Sheets {
  views = List.filled_by(letter_count, own => {
    is_in_front = List.filled_by(letter_count, other => layers.is_in_front(other, own))
    View { cells, own, is_in_front }
  })

  shown = join_pieces(cells, views)
  Sheets { shown, places: parallel.filled_by(letter_count, own => views[own].places(shown)) }
}

// Returns the place that's seen at a drawn cell.
pub fn Sheets.shown_at(self, x: Int, y: Int) -> Place { Place { sheet: @shown.at(x, y), x, y } }

// The drawing as one part finds it.
data View { cells: read Grid<Cell?>, own: Letter, is_in_front: List<Bool> }

fn View.shows(self, x: Int, y: Int) -> Bool { @cells.has(x, y) and @cells.at(x, y)?.letter == @own }

fn View.is_covered(self, x: Int, y: Int) -> Bool {
  @cells.has(x, y) and @cells.at(x, y) is some(cell) and @is_in_front[cell.letter]
}

fn View.has_room(self, x: Int, y: Int) -> Bool { @shows(x, y) or @is_covered(x, y) }

// Counts the covered cells that come straight after (x, y).
fn View.cover_ahead(self, x: Int, y: Int, dx: Int, dy: Int) -> Int {
  var count = 0
  while @is_covered(x + (count + 1) * dx, y + (count + 1) * dy) { count += 1 }
  count
}

// Returns how far the part has come from its outline to reach (x, y), counting no more than `most`.
fn View.run_up(self, x: Int, y: Int, dx: Int, dy: Int, most: Int) -> Int {
  for count in 0..most {
    if not @has_room(x - count * dx, y - count * dy) { return count }
  }

  most
}

// Returns the next cell of the part in this direction, if the runs from the two sides meet.
fn View.met_ahead(self, x: Int, y: Int, dx: Int, dy: Int) -> (Int, Int)? {
  cover = @cover_ahead(x, y, dx, dy)
  (u, v) = (x + (cover + 1) * dx, y + (cover + 1) * dy)
  if not @shows(u, v) { return none }
  if @run_up(x, y, dx, dy, cover) + @run_up(u, v, -dx, -dy, cover) >= cover { (u, v) } else { none }
}

// Numbers the cells, so that two have the same number just if they're in the same sheet.
fn join_pieces(cells: Grid<Cell?>, views: [View]) -> Grid<Int> {
  width = cells.width
  var joined = graph.UnionFind.new()
  for y, row in cells.rows {
    for x, cell in row {
      own = cell else continue
      view = views[own.letter]
      for (dx, dy) in [(1, 0), (0, 1)] {
        (u, v) = view.met_ahead(x, y, dx, dy) else continue
        _ = joined.union(y * width + x, v * width + u)
      }
    }
  }

  numbers = joined.labels(width * cells.height)
  Grid.filled_by(width, cells.height, (x, y) => numbers[y * width + x])
}

fn View.places(self, shown: Grid<Int>) -> Set<Place> {
  var seen = List<Place>()
  for y, row in shown.rows {
    for x, sheet in row {
      if @shows(x, y) { seen.push(Place { sheet, x, y }) }
    }
  }

  var straight = Set.of(seen)
  for place in seen {
    for (dx, dy) in sides {
      for step in 1..=@run_on(shown, place, dx, dy) {
        straight.add(place.moved(step * dx, step * dy))
      }
    }
  }

  var cornered = Set<Place>()
  for place in seen {
    for (dx, dy) in corners {
      if @is_covered(place.x + dx, place.y) and @is_covered(place.x, place.y + dy) {
        @fill_corner(edit cornered, straight, place, dx, dy)
      }
    }
  }

  straight.union(cornered)
}

// Returns how many cells a sheet runs straight on underneath, from a place that shows.
fn View.run_on(self, shown: Grid<Int>, from: Place, dx: Int, dy: Int) -> Int {
  cover = @cover_ahead(from.x, from.y, dx, dy)
  far = from.moved((cover + 1) * dx, (cover + 1) * dy)
  comes_out = shown.has(far.x, far.y) and shown.at(far.x, far.y) == from.sheet
  if comes_out { cover } else { @run_up(from.x, from.y, dx, dy, cover) }
}

// No row or column runs on diagonally past a hidden corner, which would leave a pit there. So each
// rectangle of `straight` that ends at the corner is reflected through it, as far as there's room.
// That's kept within a square, or a leg's whole length would be reflected alongside its own run.
fn View.fill_corner(
  self,
  edit filled: Set<Place>,
  straight: Set<Place>,
  from: Place,
  dx: Int,
  dy: Int,
) {
  (x, y) = (from.x, from.y)
  cover = max(@cover_ahead(x, y, dx, 0), @cover_ahead(x, y, 0, dy))
  side = min(@run_up(x, y, dx, 0, cover), @run_up(x, y, 0, dy, cover))

  // There has to be room along the corner's own row and column too, so that no gap is passed.
  var width = @run_up(x + dx, y, -dx, 0, side)
  for row in 0..@run_up(x, y + dy, 0, -dy, side) {
    for column in 0..width {
      image = from.moved((column + 1) * dx, (row + 1) * dy)
      if not @has_room(image.x, image.y) or not straight.has(from.moved(-column * dx, -row * dy)) {
        width = column
        break
      }

      filled.add(image)
    }
  }
}
