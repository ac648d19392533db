const sample = """
  # A comment: it may have a colon.
  W B in front of L, A
  W wing cases: round #c03020 80%
  B: flat
  L legs: creased 150% black
  A: round
  D dots: painted on P white
  P pits: sunken on W 50%

  grid
    .Ww.
    LBBA
  """

test "every part of the format is read" {
  read = parse(sample)
  expect read.part(22)
    == Part { name: "wing cases", shape: :round, color: colors.rgb(192, 48, 32), puff: 80 }
  expect read.part(11)
    == Part { name: "legs", shape: :creased, color: colors.rgb(0, 0, 0), puff: 150 }
  expect read.part(1).shape == :flat and read.part(1).puff == 100
  expect read.part(1).color == colors.rgb(200, 170, 140)
  expect read.label(22) == "W (wing cases)" and read.label(1) == "B"
  expect read.overlaps.map(each => "{capital(each.front)}{capital(each.back)}")
    == ["WL", "WA", "BL", "BA"]
  expect read.cells.width == 4 and read.cells.height == 2
  expect read.cells.at(0, 0) is none
  expect read.cells.at(1, 0) == Cell { letter: 22, is_crease: false }
  expect read.cells.at(2, 0) == Cell { letter: 22, is_crease: true }
}

test "a file from Windows reads the same" {
  expect parse("\u{feff}" + sample.replace("\n", "\r\n")).cells.rows == parse(sample).cells.rows
}

fn complaint(text: Str) -> Text {
  _ = parse(text) catch mistake { return mistake.message() }
  "accepted"
}

test complaint {
  ""                               => "line 1: the drawing ends with no `grid` line"
  "A: round\nAA"                   => "line 2: the drawing ends with no `grid` line"
  "A: round\ngrid"                 => "line 2: the grid has no letters in it"
  "A: round\ngrid\n.."             => "line 2: the grid has no letters in it"
  "a: round\ngrid"                 => "line 1: expected a part's letter, from A to Z, but found `a`"
  "AB: round\ngrid"                => "line 1: expected a part's letter, from A to Z, but found `AB`"
  "A: round\n\nA: flat\ngrid"      => "line 3: part A is declared twice"
  "A:\ngrid"                       => "line 1: expected round, flat or creased after the colon, or painted, raised or sunken"
  "A: bumpy\ngrid"                 => "line 1: expected round, flat or creased after the colon, or painted, raised or sunken"
  "A: flat 0%\ngrid"               => "line 1: `0%` is neither a solid color nor a puff from 1% to 1000%"
  "A: flat 1001%\ngrid"            => "line 1: `1001%` is neither a solid color nor a puff from 1% to 1000%"
  "A: flat #0008\ngrid"            => "line 1: `#0008` is neither a solid color nor a puff from 1% to 1000%"
  "A: flat red tan\ngrid"          => "line 1: `tan` is this part's second color or second puff"
  "A: flat 5% 6%\ngrid"            => "line 1: `6%` is this part's second color or second puff"
  "A: flat\nA in front of B\ngrid" => "line 2: part B isn't declared"
  "A: flat\ngrid\n  AAb"           => "line 3, column 5: part B isn't declared"
  "A: flat\ngrid\nA A"             => "line 3, column 2: expected a letter or a dot, but found ` `"
  "A: flat\ngrid\nAé"              => "line 3, column 2: expected a letter or a dot, but found `é`"
  "A: flat\ngrid\n#A"              => "line 3, column 1: expected a letter or a dot, but found `#`"
  "A: flat\ngrid\nAA\nA"           => "line 4: this row is 1 wide, but the first is 2 wide"
  "A: flat\ngrid\n\nA\nA\nAA"      => "line 6: this row is 2 wide, but the first is 1 wide"
  "A: flat\ngrid\nA\nA\n\nAA"      => "line 5: this line between two rows is blank, but empty cells are dots"
  "A: flat\ngrid\n A\nAAA"         => "line 4: this row isn't indented just as the first is, and empty cells are dots"
  "\n#\nA: flat\n\ngrid\n."        => "line 5: the grid has no letters in it"
  "A: flat 1000%\ngrid\na"         => "accepted"
}

// These lines start at line 2.
fn marking_complaint(lines: Str) -> Text { complaint("W wings: round\n{lines}\ngrid\nW") }

test marking_complaint {
  "S: painted on X"                  => "line 2: host X isn't declared"
  "D: painted on S\nS: painted on X" => "line 3: host X isn't declared"
  "S: painted on"                    => "line 2: expected `on` and then the host's capital letter, as in `painted on W`"
  "S: painted on W W"                => "line 2: a marking has just one host, which comes right after `on`"
  "S: painted on W 100%"             => "line 2: a painted marking has no height, so it can't have a percentage"
  "S: painted on W red tan"          => "line 2: `tan` is this part's second color or second puff"
  "S: raised on W 0%"                => "line 2: `0%` is neither a solid color nor a puff from 1% to 1000%"
  "S: sunken on W 1001%"             => "line 2: `1001%` is neither a solid color nor a puff from 1% to 1000%"
  "W: painted on W"                  => "line 2: part W is declared twice"
  "S: painted on W\nS: flat"         => "line 3: part S is declared twice"
  "S spot: painted on S"             => "line 2: the markings go round in a circle: S (spot) on S (spot)"
  "B: painted on A\nA: painted on B" => "line 2: the markings go round in a circle: B on A on B"
  "W in front of S\nS: painted on W" => "line 2: S is a marking, so use its part W (wings) instead"
  "D: painted on S\nS: painted on W" => "accepted"
}

test "a marking's percentage may come before or after its color" {
  finish: Finish = each(:raised, :sunken)
  settings = each("150% yellow", "yellow 150%")
  read = parse("R mid rib: {finish.name} on L {settings}\nL: flat\ngrid\nr")
  expect read.markings.declared[17]
    == Marking { name: "mid rib", finish, host: 11, color: colors.rgb(255, 255, 0), puff: 150 }
  expect read.cells.at(0, 0) == Cell { letter: 17, is_crease: true }
}

test "a marking needs a host" {
  settings = each("painted", "painted W", "painted on black", "painted on w", "painted on WL")
  expect parse("W: flat\nL: flat\nS: {settings}\ngrid\nW") fails Mistake {
    line: 3,
    problem: :no_host,
    ..,
  }
}

test "a marking has only one host" {
  hosts = each("W L", "W, L", "W and L", "W red on L")
  expect parse("W: flat\nL: flat\nS: painted on {hosts}\ngrid\nW") fails Mistake {
    line: 3,
    problem: :several_hosts,
    ..,
  }
}

test "a line that's neither a part nor an overlap is refused" {
  line = each(
    "A behind A",
    "A in front of",
    "in front of A",
    "A in front A",
    "A, in front of ,",
    ": round",
  )
  expect parse("A: flat\n{line}\ngrid\nA") fails Mistake { line: 2, problem: :unknown_line, .. }
}

test "an overlap may be spaced in any way, and one in a comment doesn't count" {
  line = each("A in front of B", "\tA,in  front\tof,B,", "A A in front of B B")
  read = parse("A: flat\nB: flat\n  # B in front of A\n{line}\ngrid\nAB")
  expect read.overlaps == [Overlap { front: 0, back: 1 }]
}

test "a part's name may say what it's in front of, but not by that part's letter" {
  read = parse("A: flat\nB horn in front of a head: flat\ngrid\nAB")
  expect read.part(1).name == "horn in front of a head" and read.overlaps.is_empty()
  title = each("B in front of A", "B horn in front of A head ", "B in front of the head,Z")
  expect parse("A: flat\n{title}: flat\ngrid\nAB") fails Mistake {
    line: 2,
    problem: :overlap_with_colon,
    ..,
  }
}

test "a marking's name may say what it's in front of, though its host's letter follows" {
  read = parse("A: flat\nB spot in front of the eye: painted on A\ngrid\nAB")
  expect read.markings.declared[1].name == "spot in front of the eye" and read.overlaps.is_empty()
  expect parse("A: flat\nB in front of A: raised on A\ngrid\nAB") fails Mistake {
    line: 2,
    problem: :overlap_with_colon,
    ..,
  }

  ending = each("in front of A", "in front of C", "in front of C,")
  expect parse("A: flat\nB: raised on A {ending}\nC: flat\ngrid\nAB") fails Mistake { line: 2, .. }
}

test "the declarations' mistakes are reported first, and then the overlaps' from the top" {
  (named, unknown) = ("B in front of A: flat", "A in front of Z")
  (lines, expected) = each(
    ("{named}\nC: bumpy", "line 3: expected round"),
    ("{named}\nC: painted on Z", "line 3: host Z"),
    ("{unknown}\n{named}", "line 2: part Z"),
    ("{named}\n{unknown}", "line 2: an overlap needs"),
  )
  expect complaint("A: flat\n{lines}\ngrid\nA").starts_with(expected)
}

table Margin | text: Str {
  flush      | ""
  space      | " "
  two_spaces | "  "
  tab        | "\t"
  space_tab  | " \t"
  tab_space  | "\t "
}

data GridLine { margin: Margin, is_row: Bool }

test "a grid is refused at the first line that puts its rows out of line" (lines: [GridLine; 4]) {
  top = lines.find_where(line => line.is_row) else return
  bottom = lines.find_last_where(line => line.is_row) else return
  typed = lines.map(line => "{line.margin.text}{if line.is_row { "A." } else { "" }}\n")
  verdict = complaint("A: flat\ngrid\n{typed.join("")}")
  if lines[top..bottom + 1].find_where(line => line != lines[top]) is some(stray) {
    expect verdict.starts_with("line {3 + top + stray}: ") and verdict.ends_with("are dots")
  } else {
    expect verdict == "accepted"
  }
}

test "damaged text is read or refused" (position: u16, new_byte: u8?) {
  var input = copy sample.bytes
  index = Int(position) % input.size
  if new_byte is some(byte) { input[index] = byte } else { input.truncate(index) }
  verdict = complaint(input.utf8_lossy())
  expect verdict == "accepted" or verdict.starts_with("line ")
}

type Few = Int where 0 <= it <= 2
type Row = [Cell?; 3]

// How one line is set out, in ways that shouldn't change what it says.
data Spacing { blank_lines: Few, indent: Few, has_trailing_space: Bool, has_return: Bool }

data Settings { shape: Shape, puff: Puff, rgb: [u8; 3], is_named: Bool }

// What a test generates to get a drawing with any letters, in any layout.
data Draft {
  settings: [Settings; 3],
  overlaps: List<Overlap>,
  first_row: Row,
  more_rows: List<Row>,
  spacings: [Spacing; 5],
}

fn Draft.part(self, letter: Letter) -> Part {
  settings = @settings[letter % 3]
  [red, green, blue] = settings.rgb
  name = if settings.is_named { "the é of {capital(letter)}" } else { "" }
  Part { name, shape: settings.shape, color: colors.rgb(red, green, blue), puff: settings.puff }
}

// The last row is never empty, since a drawing with no letters is refused.
fn Draft.rows(self) -> List<List<Cell?>> {
  last: Row = [none, Cell { letter: 25, is_crease: false }, none]
  ([@first_row] + @more_rows + [last]).map(row => copy row[..])
}

fn ink_of(cell: Cell?) -> Text {
  drawn = cell else return "."
  "{Char(u8(drawn.letter + if drawn.is_crease { 97 } else { 65 }))}"
}

// The parts come first, from A to Z, and then the overlaps, `grid` and the rows.
fn Draft.lines(self) -> List<Text> {
  parts = List.filled_by(26, letter => {
    part = @part(letter)
    hex = @settings[letter % 3].rgb.map(byte => Int(byte).hex(2)).join("")
    "{capital(letter)} {part.name}: {part.shape.name} {part.puff}% #{hex}"
  })

  claims = @overlaps.map(each => "{capital(each.front)} in front of {capital(each.back)}")
  parts + claims + ["grid"] + @rows().map(row => row.map(ink_of).join(""))
}

// The rows all have the first one's indent, with no blank lines between them.
fn Draft.set_out(self, lines: [Text]) -> Text {
  top = lines.size - @rows().size
  var text = ""
  for index, line in lines {
    spacing = @spacings[index % 5]
    if index <= top { text.add(" \n".repeat(spacing.blank_lines)) }
    text.add(" ".repeat(@spacings[min(index, top) % 5].indent) + line)
    if spacing.has_trailing_space { text.add("\t") }
    text.add(if spacing.has_return { "\r\n" } else { "\n" })
  }

  text + " \n".repeat(@spacings[0].blank_lines)
}

test "a sound drawing is accepted, and reads as it was typed" (draft: Draft) {
  read = parse(draft.set_out(draft.lines()))
  for letter in 0..26 { expect read.part(letter) == draft.part(letter) }
  expect read.overlaps == draft.overlaps
  expect read.cells.rows == draft.rows()
}

test "a stray mark on any line is refused with its place" (draft: Draft, choice: u16, column: Few) {
  var lines = draft.lines()
  grid_at = 26 + draft.overlaps.size
  for at in [Int(choice) % grid_at, grid_at + 1 + Int(choice) % draft.rows().size] {
    sound = lines[at]
    lines[at] = if at < grid_at { "{sound} ?" } else { "{sound[..column]}?{sound[column + 1..]}" }
    text = draft.set_out(lines)
    lines[at] = sound

    above = text.cut('?').0
    line = above.count("\n") + 1
    place = if at < grid_at {
      "line {line}: "
    } else {
      "line {line}, column {(above.cut_last('\n').1 else above).size + 1}: "
    }

    expect complaint(text).starts_with(place)
  }
}
