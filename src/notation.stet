// What a drawing's text says, for the claims to use. It's written from README.md's account of the
// format, and shares nothing with the parser that it judges.
import ./drawing { Cell }

// The lines that aren't blank.
pub spec fn filled_lines(text: Str) -> [Str] {
  text.trim_prefix("\u{feff}").lines().filter(line => not line.is_blank())
}

// Which of the filled lines is the first to say `grid`.
pub spec fn grid_line(text: Str) -> Int? {
  filled_lines(text).find_where(line => line.trim() == "grid")
}

// The rows of the grid, without their indentation.
pub spec fn typed_rows(text: Str) -> [[u8]] {
  at = grid_line(text) else return []
  filled_lines(text)[at + 1..].map(line => line.trim())
}

// A dot is empty, a capital belongs to its part, and a small letter is a crease in that part.
pub spec fn is_typed_as(cell: Cell?, ink: u8) -> Bool {
  drawn = cell else return ink == '.'
  ink == drawn.letter + if drawn.is_crease { 'a' } else { 'A' }
}

pub spec fn is_typed_row(row: [Cell?], inks: [u8]) -> Bool {
  row.size == inks.size and every x in 0..row.size { is_typed_as(row[x], inks[x]) }
}

pub spec fn has_typed_cells(rows: [[Cell?]], text: Str) -> Bool {
  rows.size == typed_rows(text).size
    and every y in 0..rows.size { is_typed_row(rows[y], typed_rows(text)[y]) }
}
