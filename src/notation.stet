// What a drawing's text says, for the claims to use. It's written from README.md's account of the
// format, and calls no function of the parser that it judges.
import ./drawing { Cell, Drawing, Letter, Overlap }
import ./markings { Marking }

pub spec fn all_lines(text: Str) -> [Str] { text.trim_prefix("\u{feff}").lines() }

// The lines that aren't blank.
pub spec fn filled_lines(text: Str) -> [Str] { all_lines(text).filter(line => not line.is_blank()) }

// Which of the filled lines is the first to say `grid`.
pub spec fn grid_line(text: Str) -> Int? {
  filled_lines(text).find_where(line => line.trim() == "grid")
}

// The rows of the grid, without their indentation.
pub spec fn typed_rows(text: Str) -> [[u8]] {
  at = grid_line(text) else return []
  filled_lines(text)[at + 1..].map(line => line.trim())
}

pub spec fn margin(line: Str) -> [u8] { line.bytes[..line.size - line.trim_start().size] }

// Below `grid`, every line from one row down to another is a row too, with the same margin. So
// leaving out the margins and the blank lines moves no letter against another.
pub spec fn has_aligned_rows(text: Str) -> Bool {
  lines = all_lines(text)
  every at in 0..lines.size, top in at + 1..lines.size, bottom in top..lines.size {
    if lines[at].trim() == "grid" and not lines[top].is_blank() and not lines[bottom].is_blank() {
      every y in top..=bottom {
        not lines[y].is_blank() and margin(lines[y]) == margin(lines[top])
      }
    }
  }
}

// A dot is empty, a capital belongs to its part, and a small letter is a crease in that part.
pub spec fn is_typed_as(cell: Cell?, ink: u8) -> Bool {
  drawn = cell else return ink == '.'
  ink == drawn.letter + if drawn.is_crease { 'a' } else { 'A' }
}

pub spec fn is_typed_row(row: [Cell?], inks: [u8]) -> Bool {
  row.size == inks.size and every x in 0..row.size { is_typed_as(row[x], inks[x]) }
}

pub spec fn has_typed_cells(rows: [[Cell?]], text: Str) -> Bool {
  rows.size == typed_rows(text).size
    and every y in 0..rows.size { is_typed_row(rows[y], typed_rows(text)[y]) }
}

// The lines above `grid`.
pub spec fn heading(text: Str) -> [Str] { filled_lines(text)[..grid_line(text) else 0] }

pub spec fn is_word_for(word: [u8], letter: Letter) -> Bool {
  word.size == 1 and word[0] == 'A' + letter
}

pub spec fn mentions(words: [[u8]], letter: Letter) -> Bool {
  any word in words { is_word_for(word, letter) }
}

pub spec fn words_after_colon(line: [u8]) -> [[u8]] {
  settings = line.cut(':').1 else return []
  settings.word_list()
}

pub spec fn starts_with_finish(words: [[u8]]) -> Bool {
  words.size > 0 and (words[0] == "painted" or words[0] == "raised" or words[0] == "sunken")
}

// The marking's letter starts the line, and any capital after the colon is its host.
pub spec fn lays_on(line: [u8], marking: Letter, host: Letter) -> Bool {
  title = line.cut(':').0.word_list()
  starts_with_finish(words_after_colon(line))
    and title.size > 0
    and is_word_for(title[0], marking)
    and mentions(words_after_colon(line), host)
}

// These are all the markings that were typed outside comments, each with its one host.
pub spec fn has_typed_hosts(declared: Map<Letter, Marking>, text: Str) -> Bool {
  every marking: Letter, host: Letter {
    (declared.get(marking)?.host == host) == any line in heading(text) {
      not line.trim().starts_with("#") and lays_on(line, marking, host)
    }
  }
}

// An overlap may be anywhere on a line, except after a marking's colon, where a capital is a host.
pub spec fn room_for_overlap(line: [u8]) -> [u8] {
  if starts_with_finish(words_after_colon(line)) { line.cut(':').0 } else { line }
}

// One letter comes before the words "in front of", and the other after them. A comma or a colon is
// a space.
pub spec fn puts_in_front(line: [u8], front: Letter, back: Letter) -> Bool {
  words = room_for_overlap(line).replace(",", " ").replace(":", " ").word_list()
  any at in 0..words.size - 2 {
    words[at] == "in"
      and words[at + 1] == "front"
      and words[at + 2] == "of"
      and mentions(words[..at], front)
      and mentions(words[at + 3..], back)
  }
}

// Any line that says so counts, unless it's a comment.
pub spec fn is_typed_in_front(text: Str, front: Letter, back: Letter) -> Bool {
  any line in heading(text) {
    not line.trim().starts_with("#") and puts_in_front(line, front, back)
  }
}

// These are all the overlaps that were typed, and no others.
pub spec fn has_typed_overlaps(overlaps: [Overlap], text: Str) -> Bool {
  every front: Letter, back: Letter {
    overlaps.has(Overlap { front, back }) == is_typed_in_front(text, front, back)
  }
}

pub spec fn is_read_from(drawing: Drawing, text: Str) -> Bool {
  has_typed_cells(drawing.cells.rows, text)
    and has_aligned_rows(text)
    and has_typed_overlaps(drawing.overlaps, text)
    and has_typed_hosts(drawing.markings.declared, text)
}
