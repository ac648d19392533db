// Drawings that several modules' tests use.
import ./drawing { Drawing, Shape }
import ./parse { parse }

// Returns a drawing's text, with a grid that has the character `ink(x, y)` in each cell.
pub fn typed(header: Str, width: Int, height: Int, ink: fn(Int, Int) -> Text) -> Text {
  rows = List.filled_by(height, y => List.filled_by(width, x => ink(x, y)).join(""))
  "{header}\ngrid\n{rows.join("\n")}"
}

// A disc of A that fills a square, with its center at (radius, radius).
pub fn disc(settings: Str, radius: Int) -> Drawing {
  parse(typed("A: {settings}", 2 * radius + 1, 2 * radius + 1, (x, y) => {
    if (x - radius).pow(2) + (y - radius).pow(2) <= radius * radius { "A" } else { "." }
  }))
}

table Ink     | text: Str {
  blank       | "."
  a           | "A"
  b           | "B"
  c           | "C"
  d           | "D"
  crease_in_a | "a"
  crease_in_b | "b"
}

type FourLetters = Int where 0 <= it < 4
type Side = Int where 1 <= it <= 7

// What a test generates to get a small drawing of four parts, with no circle in its overlaps.
pub type Doodle {
  width: Side,
  height: Side,
  inks: [Ink; 49],
  shapes: [Shape; 4],
  is_tall: [Bool; 4],
  depths: [FourLetters; 4],
  pairs: List<(FourLetters, FourLetters)>,
}

// Returns the overlaps that the doodle declares, as (front, back).
pub fn Doodle.overlaps(self) -> List<(Int, Int)> {
  var overlaps = List<(Int, Int)>()
  for (a, b) in @pairs {
    if a == b { continue }
    overlaps.push(if (@depths[a], a) < (@depths[b], b) { (a, b) } else { (b, a) })
  }

  overlaps
}

// The first cell is never blank, since a drawing with no letters is refused.
pub fn Doodle.text(self) -> Text {
  names = ["A", "B", "C", "D"]
  parts = List.filled_by(4, i => {
    "{names[i]}: {@shapes[i].name} {if @is_tall[i] { 1000 } else { 100 }}%"
  })

  claims = @overlaps().map(((front, back)) => "{names[front]} in front of {names[back]}")
  typed((parts + claims).join("\n"), @width, @height, (x, y) => {
    ink = @inks[7 * y + x]
    if x + y == 0 and ink == :blank { "A" } else { ink.text }
  })
}

pub fn is_near(actual: F64, expected: F64, margin: F64) -> Bool {
  (actual - expected).abs() <= margin
}
