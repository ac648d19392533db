// Reads a drawing's text. README.md describes the format.
import colors { Color }
import ./drawing { Cell, Drawing, Letter, Overlap, Part, Puff, Shape, capital, named_letter }
import ./grid { Grid }
import ./lines { Line, are_aligned, number_lines, numbers_show_alignment }
import ./markings { Finish, Marking, Markings }
import ./notation {
  heading, has_typed_overlaps, is_word_for, mentions, puts_in_front, grid_line, has_typed_cells,
  is_typed_as, is_typed_row, has_typed_hosts, lays_on, room_for_overlap, starts_with_finish,
  has_aligned_rows, is_typed_in_front,
}

pub type Problem =
  | unknown_line
  | not_a_capital(Text)
  | declared_twice(Letter)
  | no_shape
  | bad_setting(Text)
  | set_twice(Text)
  | no_host
  | several_hosts
  | undeclared_host(Letter)
  | puffed_paint
  | host_circle(labels: List<Text>)
  | marking_in_overlap(marking: Text, part: Text)
  | overlap_with_colon
  | undeclared(Letter)
  | bad_cell(Char)
  | ragged(width: Int, expected: Int)
  | uneven_indent
  | blank_row
  | no_grid
  | nothing_drawn

pub fn Problem.message(self) -> Text {
  match self {
    :unknown_line => "expected a part (`W wings: round`), an overlap (`W in front of L`) or `grid`"
    :not_a_capital(word) => "expected a part's letter, from A to Z, but found `{word}`"
    :declared_twice(letter) => "part {capital(letter)} is declared twice"
    :no_shape => "expected round, flat or creased after the colon, or painted, raised or sunken"
    :bad_setting(word) => "`{word}` is neither a solid color nor a puff from 1% to 1000%"
    :set_twice(word) => "`{word}` is this part's second color or second puff"
    :no_host => "expected `on` and then the host's capital letter, as in `painted on W`"
    :several_hosts => "a marking has just one host, which comes right after `on`"
    :undeclared_host(letter) => "host {capital(letter)} isn't declared"
    :puffed_paint => "a painted marking has no height, so it can't have a percentage"
    :host_circle(labels) =>
      "the markings go round in a circle: {labels.join(" on ")} on {labels[0]}"
    :marking_in_overlap(marking, part) => "{marking} is a marking, so use its part {part} instead"
    :overlap_with_colon => "an overlap needs a line of its own, with no colon"
    :undeclared(letter) => "part {capital(letter)} isn't declared"
    :bad_cell(char) => "expected a letter or a dot, but found `{char}`"
    :ragged(width, expected) => "this row is {width} wide, but the first is {expected} wide"
    :uneven_indent => "this row isn't indented just as the first is, and empty cells are dots"
    :blank_row => "this line between two rows is blank, but empty cells are dots"
    :no_grid => "the drawing ends with no `grid` line"
    :nothing_drawn => "the grid has no letters in it"
  }
}

// Lines and columns count from 1. Only a mistake in one cell of the grid has a column.
pub data Mistake { line: Int, column: Int? = none, problem: Problem }

pub fn Mistake.message(self) -> Text {
  place = if @column is some(column) { "line {@line}, column {column}" } else { "line {@line}" }
  "{place}: {@problem.message()}"
}

fn mistake_on(line: Line, take problem: Problem) -> Mistake {
  Mistake { line: line.number, problem }
}

pub fn parse(text: Str) -> Drawing {
  claim if succeeds { has_typed_cells(result.cells.rows, text) }
  claim if succeeds { has_aligned_rows(text) }
  claim if succeeds { has_typed_overlaps(result.overlaps, text) }
  claim if succeeds { has_typed_hosts(result.markings.declared, text) }

  lines = number_lines(text)
  grid_at = lines.find_where(line => line.text.trim() == "grid")
    else fail Mistake { line: lines.last()?.number else 1, problem: :no_grid }
  prove grid_line(text) == grid_at
  statements = lines[..grid_at].filter(line => not line.text.trim().starts_with("#"))

  // The letters are read first, so that an overlap may come before the parts that it names.
  (legend, overlap_lines) = parse_legend(statements)
  overlaps = parse_overlap_lines(overlap_lines, legend)
  prove heading(text) == lines[..grid_at].map(line => line.text)

  // The statements are the heading's lines, less its comments.
  prove has_typed_hosts(legend.markings.declared, text)
  prove every front: Letter, back: Letter {
    has_overlap(statements, front, back) == is_typed_in_front(text, front, back)
  } by {
    prove every i in 0..grid_at {
      line = heading(text)[i]
      if not line.trim().starts_with("#") and puts_in_front(line, front, back) {
        has_overlap(statements, front, back)
      }
    } by {
      prove statements.has(lines[i])
    }
  }

  rows = lines[grid_at + 1..]
  check_alignment(rows)
  proof numbers_show_alignment(text, lines, grid_at)
  cells = parse_grid(rows, legend)
  if cells.rows.all(row => row.all(cell => cell is none)) {
    fail mistake_on(lines[grid_at], :nothing_drawn)
  }

  Drawing { parts: legend.parts, markings: legend.markings, overlaps, cells }
}

fn parse_letter(word: Str) -> Letter {
  claim if succeeds { is_word_for(word, result) }

  if word.size == 1 and Letter.of(Int(word[0]) - 'A') is some(letter) { return letter }
  fail Problem.not_a_capital(word)
}

// All the letters that a drawing declares.
data Legend { parts: Map<Letter, Part>, markings: Markings }

fn Legend.has(self, letter: Letter) -> Bool { @parts.has(letter) or @markings.declared.has(letter) }

type Declaration = part(Part) | marking(Marking)

spec fn has_overlap(lines: [Line], front: Letter, back: Letter) -> Bool {
  any line in lines { puts_in_front(line.text, front, back) }
}

// Reads the declarations, and sets aside the lines that are meant as overlaps. A declaration that
// reads like one is among those, so that it's refused in its turn.
fn parse_legend(statements: [Line]) -> (Legend, List<Line>) {
  claim if succeeds {
    every front: Letter, back: Letter {
      has_overlap(result.1, front, back) == has_overlap(statements, front, back)
    }
  }

  claim if succeeds {
    every letter: Letter, host: Letter {
      (result.0.markings.declared.get(letter)?.host == host)
        == any line in statements { lays_on(line.text, letter, host) }
    }
  }

  var parts = Map<Letter, Part>(), markings = Map<Letter, Marking>(), lines = Map<Letter, Int>()
  var overlap_lines = List<Line>()
  for at, line in statements {
    invariant every front: Letter, back: Letter {
      has_overlap(overlap_lines, front, back)
        == any i in 0..at { puts_in_front(statements[i].text, front, back) }
    }

    invariant every letter: Letter {
      if markings.has(letter) { lines.has(letter) }
    }

    invariant every letter: Letter, host: Letter {
      (markings.get(letter)?.host == host)
        == any i in 0..at { lays_on(statements[i].text, letter, host) }
    }

    (title, some(settings)) = line.text.cut(':') else {
      overlap_lines.push(line)
      continue
    }

    (letter, declaration) = parse_declaration(title, settings) catch e { fail mistake_on(line, e) }
    if lines.has(letter) { fail mistake_on(line, :declared_twice(letter)) }
    lines[letter] = line.number

    // The host in "S spot in front of the eye: painted on W" isn't the end of an overlap.
    room = if declaration is :marking(_) { title } else { line.text }
    prove room == room_for_overlap(line.text)
    if ends_like_overlap(room) { overlap_lines.push(line) }
    match declaration {
      :part(part) => parts[letter] = part
      :marking(marking) => markings[letter] = marking
    }
  }

  (Legend { parts, markings: follow_hosts(markings, lines) }, overlap_lines)
}

// `lines` has the line number of each letter's declaration.
fn follow_hosts(markings: Map<Letter, Marking>, lines: Map<Letter, Int>) -> Markings {
  claim if succeeds { identical(result.declared, markings) }

  for letter, marking in markings {
    if not lines.has(marking.host) {
      fail Mistake { line: lines[letter], problem: :undeclared_host(marking.host) }
    }
  }

  Markings.new(markings) catch circle {
    labels = circle.letters.map(letter => named_letter(letter, markings[letter].name))
    fail Mistake { line: lines[circle.letters[0]], problem: :host_circle(labels) }
  }
}

// Reads the two sides of a line such as "W wings: round crimson 80%" or "S spots: painted on W".
fn parse_declaration(title: Str, settings: Str) -> (Letter, Declaration) {
  claim if succeeds {
    title.bytes.word_list().size > 0 and is_word_for(title.bytes.word_list()[0], result.0)
  }

  claim if succeeds {
    (result.1 is :marking(_)) == starts_with_finish(settings.bytes.word_list())
  }

  claim if succeeds and result.1 is :marking(marking) {
    every host: Letter {
      mentions(settings.bytes.word_list(), host) == (host == marking.host)
    }
  }

  title_words = title.words().list()
  [initial, ..] = title_words else fail Problem.unknown_line
  letter = parse_letter(initial)
  name = title_words[1..].join(" ")

  words = settings.words().list()
  [first, ..] = words else fail Problem.no_shape
  if Finish.from_name(first) is some(finish) {
    return (letter, :marking(parse_marking(name, finish, words[1..])))
  }

  shape = Shape.from_name(first) else fail Problem.no_shape
  (color, puff) = parse_settings(words[1..])
  clay = colors.rgb(200, 170, 140)
  (letter, :part(Part { name, shape, color: color else clay, puff: puff else 100 }))
}

// Reads words such as "on W black".
fn parse_marking(name: Str, finish: Finish, words: [Str]) -> Marking {
  claim if succeeds {
    every letter: Letter { mentions(words, letter) == (letter == result.host) }
  }

  ["on", host, ..] = words else fail Problem.no_host
  if words[2..].any(is_capital) { fail Problem.several_hosts }
  if not is_capital(host) { fail Problem.no_host }

  (color, puff) = parse_settings(words[2..])
  if finish == :painted and puff is not none { fail Problem.puffed_paint }
  Marking { name, finish, host: parse_letter(host), color, puff: puff else 100 }
}

fn is_capital(word: Str) -> Bool { word.size == 1 and word[0] is 'A'..='Z' }

// Reads a color and a percentage, in either order. Either may be left out.
fn parse_settings(words: [Str]) -> (Color?, Puff?) {
  var color: Color? = none, puff: Puff? = none
  for word in words {
    if parse_puff(word) is some(percent) {
      if puff is not none { fail Problem.set_twice(word) }
      puff = percent
    } else if colors.parse(word) is some(parsed) and parsed.alpha() == 255 {
      if color is not none { fail Problem.set_twice(word) }
      color = parsed
    } else {
      fail Problem.bad_setting(word)
    }
  }

  (color, puff)
}

fn parse_puff(word: Str) -> Puff? {
  digits = try word.strip_suffix("%")
  Puff.of(try digits.parse_digits(10))
}

fn parse_overlap_lines(lines: [Line], legend: Legend) -> List<Overlap> {
  claim if succeeds {
    every front: Letter, back: Letter {
      result.has(Overlap { front, back }) == has_overlap(lines, front, back)
    }
  }

  var overlaps = List<Overlap>()
  for line in lines {
    overlaps.append(parse_overlaps(line.text, legend) catch e { fail mistake_on(line, e) })
  }

  overlaps
}

// Reads a line such as "W H in front of L, A".
fn parse_overlaps(line: Str, legend: Legend) -> List<Overlap> {
  claim if succeeds {
    every front: Letter, back: Letter {
      result.has(Overlap { front, back }) == puts_in_front(line, front, back)
    }
  }

  if line.has(':') { fail Problem.overlap_with_colon }
  plain = without_punctuation(line)
  words = plain.words().list()
  at = find_in_front_of(words) else fail Problem.unknown_line
  fronts = parse_declared_letters(words[..at], legend)
  backs = parse_declared_letters(words[at + 3..], legend)
  prove every i in 0..words.size { i == at or words[i] != "in" }
  fronts.flat_map(front => backs.map(back => Overlap { front, back }))
}

fn without_punctuation(text: Str) -> Text { text.replace(",", " ").replace(":", " ") }

// A part may be named "horn in front of the head", but "horn in front of H" was meant as an
// overlap.
fn ends_like_overlap(text: Str) -> Bool {
  claim every line: Text, front: Letter, back: Letter {
    if text == room_for_overlap(line) and puts_in_front(line, front, back) { result }
  }

  plain = without_punctuation(text)
  words = plain.words().list()
  at = find_in_front_of(words) else return false
  words[at + 3..].any(is_capital)
}

// Returns where the words first say "in front of", with something on each side.
fn find_in_front_of(words: [Str]) -> Int? {
  for at in 1..words.size - 3 {
    if words[at] == "in" and words[at + 1] == "front" and words[at + 2] == "of" { return at }
  }

  none
}

fn parse_declared_letters(words: [Str], legend: Legend) -> List<Letter> {
  claim if succeeds {
    every letter: Letter { result.has(letter) == mentions(words, letter) }
  }

  claim if succeeds {
    every word in words { word.size == 1 }
  }

  var letters = List<Letter>()
  for word in words {
    letter = parse_letter(word)
    if legend.markings.declared.get(letter) is some(marking) {
      part = legend.markings.coats[letter].part
      part_label = named_letter(part, legend.parts[part].name)
      fail Problem.marking_in_overlap(named_letter(letter, marking.name), part_label)
    }

    if not legend.parts.has(letter) { fail Problem.undeclared(letter) }
    letters.push_unique(letter)
  }

  letters
}

fn indentation(line: Str) -> Str { line[..line.size - line.trim_start().size] }

// The rows are read without their indentation or any blank lines, so this refuses a grid whose
// silhouette that would change. A blank line shows as a jump in the rows' numbers.
fn check_alignment(rows: [Line]) {
  claim succeeds == are_aligned(rows)

  for y, row in rows {
    expected = rows[0].number + y
    if row.number != expected { fail Mistake { line: expected, problem: :blank_row } }
    if indentation(row.text) != indentation(rows[0].text) { fail mistake_on(row, :uneven_indent) }
  }
}

fn parse_grid(lines: [Line], legend: Legend) -> Grid<Cell?> {
  claim if succeeds {
    result.height == lines.size
      and every y in 0..lines.size { is_typed_row(result.rows[y], lines[y].text.trim()) }
  }

  var rows = List<List<Cell?>>()
  for line in lines {
    row = parse_row(line, legend)
    if rows.first() is some(first) and row.size != first.size {
      fail mistake_on(line, :ragged(row.size, first.size))
    }

    rows.push(row)
  }

  width = rows.first()?.size else 0
  Grid.of_rows(width, rows)
}

fn parse_row(line: Line, legend: Legend) -> List<Cell?> {
  claim if succeeds { is_typed_row(result, line.text.trim()) }

  indent = indentation(line.text).size
  inks = line.text.trim()
  var row = List<Cell?>()
  for char in inks.chars {
    invariant row.size <= inks.size and _rest == inks.bytes[row.size..]

    cell = parse_cell(char, legend) catch problem {
      fail Mistake { line: line.number, column: indent + row.size + 1, problem }
    }

    row.push(cell)
  }

  row
}

fn parse_cell(char: Char, legend: Legend) -> Cell? {
  claim if succeeds { Int(char) < 128 and is_typed_as(result, u8(Int(char))) }

  if char == '.' { return none }
  letter = Letter.of(Int(char.lower_ascii()) - 'a') else fail Problem.bad_cell(char)
  if not legend.has(letter) { fail Problem.undeclared(letter) }
  Cell { letter, is_crease: char != capital(letter) }
}
