// A drawing, as the artist typed it.
import colors { Color }
import ./grid { Grid }

pub const letter_count = 26

// A part's letter, where A is 0.
pub type Letter = Int where 0 <= it < letter_count

pub fn capital(letter: Letter) -> Char { Char(u8('A' + letter)) }

pub type Shape = round | flat | creased

// How far a part is puffed up, as a percentage of its natural height.
pub type Puff = Int where 1 <= it <= 1000

pub data Part { name: Text, shape: Shape, color: Color, puff: Puff }

// The artist's claim that one part lies in front of another.
pub data Overlap { front: Letter, back: Letter }

pub data Cell { letter: Letter, is_crease: Bool }

// `parts` has every letter that `overlaps` and `cells` use.
pub data Drawing { parts: Map<Letter, Part>, overlaps: List<Overlap>, cells: Grid<Cell?> }

pub fn Drawing.part(self, letter: Letter) -> read Part {
  @parts.get(letter) else panic("a drawing declares every letter that it uses")
}

// Returns a cell's color, or none if nothing is drawn there.
pub fn Drawing.color_at(self, x: Int, y: Int) -> Color? {
  cell = try @cells.at(x, y)
  @part(cell.letter).color
}

// What messages call a part: its letter, and its name if it has one, as in "W (wings)".
pub spec fn label_of(drawing: Drawing, letter: Letter) -> [u8] {
  initial = [u8('A' + letter)]
  part = drawing.parts.get(letter) else return initial
  if part.name.size == 0 { initial } else { initial + " (" + part.name + ")" }
}

pub fn Drawing.label(self, letter: Letter) -> Text {
  claim result == label_of(self, letter)

  name = @part(letter).name
  if name.is_empty() { "{capital(letter)}" } else { "{capital(letter)} ({name})" }
}
