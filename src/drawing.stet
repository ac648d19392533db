// A drawing, as the artist typed it.
import colors { Color }
import ./grid { Grid }
import ./markings { Markings }

pub const letter_count = 26

// A part's or a marking's letter, where A is 0.
pub type Letter = Int where 0 <= it < letter_count

pub fn capital(letter: Letter) -> Char { Char(u8('A' + letter)) }

pub type Shape = round | flat | creased

// How far a part is puffed up, as a percentage of its natural height.
pub type Puff = Int where 1 <= it <= 1000

pub data Part { name: Text, shape: Shape, color: Color, puff: Puff }

// The artist's claim that one part lies in front of another.
pub data Overlap { front: Letter, back: Letter }

pub data Cell { letter: Letter, is_crease: Bool }

// `parts` has every letter that `overlaps` uses. Each cell or host is a part or a marking.
pub data Drawing {
  parts: Map<Letter, Part>,
  markings: Markings,
  overlaps: List<Overlap>,
  cells: Grid<Cell?>,
}

pub fn Drawing.part(self, letter: Letter) -> read Part {
  @parts.get(letter) else panic("a drawing declares every letter that it uses")
}

// The part that a cell belongs to, or none if nothing is drawn there.
pub spec fn part_at(drawing: Drawing, x: Int, y: Int) -> Letter? {
  cell = try drawing.cells.at(x, y)
  drawing.markings.coats[cell.letter].part
}

// Returns the grid with every cell in its part's letter.
pub fn Drawing.cells_by_part(self) -> Grid<Cell?> {
  Grid.filled_by(@cells.width, @cells.height, (x, y) => {
    cell = try @cells.at(x, y)
    Cell { ..cell, letter: @markings.coats[cell.letter].part }
  })
}

// Returns the drawing with each painted cell in the letter of what's under the paint.
pub fn Drawing.without_paint(self) -> Drawing {
  claim result.cells.width == @cells.width and result.cells.height == @cells.height
  claim every y in 0..@cells.height, x in 0..@cells.width {
    part_at(result, x, y) == part_at(self, x, y)
  }

  cells: Grid<Cell?> = Grid.filled_by(@cells.width, @cells.height, (x, y) => {
    cell = try @cells.at(x, y)
    Cell { ..cell, letter: @markings.coats[cell.letter].under_paint }
  })

  Drawing { ..self, cells }
}

// Returns a cell's color, or none if nothing is drawn there.
pub fn Drawing.color_at(self, x: Int, y: Int) -> Color? {
  cell = try @cells.at(x, y)
  coat = @markings.coats[cell.letter]
  coat.color else @part(coat.part).color
}

// What messages call a part: its letter, and its name if it has one, as in "W (wings)".
pub spec fn label_of(drawing: Drawing, letter: Letter) -> [u8] {
  initial = [u8('A' + letter)]
  part = drawing.parts.get(letter) else return initial
  if part.name.size == 0 { initial } else { initial + " (" + part.name + ")" }
}

pub fn Drawing.label(self, letter: Letter) -> Text {
  claim result == label_of(self, letter)

  named_letter(letter, @part(letter).name)
}

pub fn named_letter(letter: Letter, name: Str) -> Text {
  if name.is_empty() { "{capital(letter)}" } else { "{capital(letter)} ({name})" }
}
