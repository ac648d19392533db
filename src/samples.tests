// Drawings that several modules' tests use.
import ./drawing { Drawing, Puff, Shape, capital }
import ./gray { GrayHeight }
import ./markings { Finish }
import ./parse { parse }

// Returns a drawing's text, with a grid that has the character `ink(x, y)` in each cell.
pub fn typed(header: Str, width: Int, height: Int, ink: fn(Int, Int) -> Text) -> Text {
  rows = List.filled_by(height, y => List.filled_by(width, x => ink(x, y)).join(""))
  "{header}\ngrid\n{rows.join("\n")}"
}

// A disc of A that fills a square, with its center at (radius, radius).
pub fn disc(settings: Str, radius: Int) -> Drawing {
  parse(typed("A: {settings}", 2 * radius + 1, 2 * radius + 1, (x, y) => {
    if (x - radius).pow(2) + (y - radius).pow(2) <= radius * radius { "A" } else { "." }
  }))
}

// A square of rings, whose letters are given from the middle outward. So "MMA" is 5 across,
// with a block of M that's 3 across.
pub fn rings(header: Str, letters: Str) -> Text {
  middle = letters.size - 1
  typed(header, 2 * middle + 1, 2 * middle + 1, (x, y) => {
    "{Char(letters[max((x - middle).abs(), (y - middle).abs())])}"
  })
}

pub type SmallScale = Int where 1 <= it <= 3

pub fn gray_height(text: Str) -> GrayHeight { GrayHeight.read(text) else panic("that's a height") }

table Ink     | text: Str {
  blank       | "."
  a           | "A"
  b           | "B"
  c           | "C"
  d           | "D"
  crease_in_a | "a"
  crease_in_b | "b"
}

type FourLetters = Int where 0 <= it < 4
type Side = Int where 1 <= it <= 7

// What a test generates to get a small drawing of four parts, with no circle in its overlaps.
pub type Doodle {
  width: Side,
  height: Side,
  inks: [Ink; 49],
  shapes: [Shape; 4],
  is_tall: [Bool; 4],
  depths: [FourLetters; 4],
  pairs: List<(FourLetters, FourLetters)>,
}

// Returns the overlaps that the doodle declares, as (front, back).
pub fn Doodle.overlaps(self) -> List<(Int, Int)> {
  var overlaps = List<(Int, Int)>()
  for (a, b) in @pairs {
    if a == b { continue }
    overlaps.push(if (@depths[a], a) < (@depths[b], b) { (a, b) } else { (b, a) })
  }

  overlaps
}

// The first cell is never blank, since a drawing with no letters is refused.
pub fn Doodle.text(self) -> Text {
  names = ["A", "B", "C", "D"]
  parts = List.filled_by(4, i => {
    "{names[i]}: {@shapes[i].name} {if @is_tall[i] { 1000 } else { 100 }}%"
  })

  claims = @overlaps().map(((front, back)) => "{names[front]} in front of {names[back]}")
  typed((parts + claims).join("\n"), @width, @height, (x, y) => {
    ink = @inks[7 * y + x]
    if x + y == 0 and ink == :blank { "A" } else { ink.text }
  })
}

// Returns the text down to the `grid` line, and the rows after it.
pub fn Doodle.halves(self) -> (Text, Text) {
  text = @text()
  (heading, some(grid)) = text.cut_text("grid\n") else panic("a doodle has a grid")
  ("{heading}grid\n", "{grid}")
}

// Any letter before the marking's own can be its host, so there's no circle.
data Mark { finish: Finish, puff: Puff, host_choice: u8 }

// What a test generates to get a doodle with four markings, E to H, on some of its drawn cells.
pub type MarkedDoodle { pub doodle: Doodle, marks: [Mark; 4], marked: [FourLetters?; 49] }

pub const first_marking = 4

pub fn MarkedDoodle.host(self, letter: Int) -> Int {
  Int(@marks[letter - first_marking].host_choice) % letter
}

pub fn MarkedDoodle.finish(self, letter: Int) -> Finish { @marks[letter - first_marking].finish }

pub fn MarkedDoodle.puff(self, letter: Int) -> Puff { @marks[letter - first_marking].puff }

pub fn MarkedDoodle.part(self, letter: Int) -> Int {
  if letter < first_marking { letter } else { @part(@host(letter)) }
}

// Returns the text down to the `grid` line, and the rows after it.
pub fn MarkedDoodle.halves(self) -> (Text, Text) {
  var markings = ""
  for letter in [6, 4, 7, 5] {
    finish = @finish(letter)
    puff = if finish == :painted { "" } else { "{@puff(letter)}%" }
    markings.add("{capital(letter)}: {finish.name} on {capital(@host(letter))} {puff}\n")
  }

  (heading, grid) = @doodle.halves()
  var rows = ""
  for y, row in grid.lines() {
    for x, ink in row.bytes {
      if ink != '.' and @marked[7 * y + x] is some(mark) {
        rows.push_char(Char(u8(mark + if ink is 'a'..='z' { 'e' } else { 'E' })))
      } else {
        rows.push_char(Char(ink))
      }
    }

    rows.push('\n')
  }

  (markings + heading, rows)
}

pub fn is_near(actual: F64, expected: F64, margin: F64) -> Bool {
  (actual - expected).abs() <= margin
}
