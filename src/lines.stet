// Numbers a drawing's lines and drops the blank ones. The parser reads the text in no other way.
import ./notation { all_lines, filled_lines, has_aligned_rows, margin }

pub data Line { number: Int, text: Str }

// These are the filled lines among the first `count` of `all`, in order, each with its own number.
pub spec fn are_numbered(lines: [Line], all: [Str], count: Int) -> Bool {
  count <= all.size
    and every line in lines {
      1 <= line.number <= count
        and identical(line.text, all[line.number - 1])
        and not line.text.is_blank()
    }
    and every j in 0..lines.size, i in 0..j { lines[i].number < lines[j].number }
    and every at in 0..count {
      all[at].is_blank() or any i in 0..lines.size { lines[i].number == at + 1 }
    }
}

// Returns the lines that aren't blank.
pub fn number_lines(text: Str) -> List<Line> {
  claim result.map(line => line.text) == filled_lines(text)
  claim are_numbered(result, all_lines(text), all_lines(text).size)

  all = text.trim_prefix("\u{feff}").lines()
  var lines = List<Line>()
  for index, line in all {
    invariant lines.map(each => each.text) == all[..index].filter(each => not each.is_blank())
    invariant are_numbered(lines, all, index)

    if not line.is_blank() { lines.push(Line { number: index + 1, text: line }) }
  }

  lines
}

pub spec fn are_aligned(rows: [Line]) -> Bool {
  every y in 0..rows.size {
    rows[y].number == rows[0].number + y and margin(rows[y].text) == margin(rows[0].text)
  }
}

// The numbered rows are aligned just when the typed ones are, though the blank lines are gone.
pub proof fn numbers_show_alignment(text: Str, lines: [Line], grid_at: Int) {
  require are_numbered(lines, all_lines(text), all_lines(text).size)
  require 0 <= grid_at < lines.size and lines[grid_at].text.trim() == "grid"
  require every i in 0..grid_at { lines[i].text.trim() != "grid" }
  claim are_aligned(lines[grid_at + 1..]) == has_aligned_rows(text)

  all = all_lines(text)
  rows = lines[grid_at + 1..]
  if are_aligned(rows) {
    // No earlier line says `grid`, since it wouldn't have been dropped.
    prove every at in 0..all.size {
      if all[at].trim() == "grid" { at + 1 >= lines[grid_at].number }
    } by {
      prove not all[at].is_blank()
    }

    // Every line from the first row to the last is one of the rows.
    if rows.size > 0 {
      top = rows[0].number - 1
      prove every at in top..top + rows.size {
        at < all.size and not all[at].is_blank() and margin(all[at]) == margin(rows[0].text)
      } by {
        prove rows[at - top].number == at + 1
      }
    }
  } else if has_aligned_rows(text) {
    prove every y in 0..rows.size {
      rows[y].number == rows[0].number + y and margin(rows[y].text) == margin(rows[0].text)
    } by {
      row_follows_on(text, lines, grid_at, grid_at + 1 + y)
    }
  }
}

proof fn row_follows_on(text: Str, lines: [Line], grid_at: Int, at: Int) {
  require are_numbered(lines, all_lines(text), all_lines(text).size) and has_aligned_rows(text)
  require 0 <= grid_at < at < lines.size and lines[grid_at].text.trim() == "grid"
  claim lines[at].number == lines[grid_at + 1].number + at - (grid_at + 1)
  claim margin(lines[at].text) == margin(lines[grid_at + 1].text)
  decreases at

  if at > grid_at + 1 {
    row_follows_on(text, lines, grid_at, at - 1)
    all = all_lines(text)
    (grid, top, bottom) =
      (lines[grid_at].number - 1, lines[grid_at + 1].number - 1, lines[at].number - 1)
    prove 0 <= grid < top < lines[at - 1].number <= bottom < all.size

    // The line after the row above isn't blank, so it's this row.
    prove not all[lines[at - 1].number].is_blank()
  }
}
