const sample = """
  # A comment: it may have a colon.
  W B in front of L, A
  W wing cases: round #c03020 80%
  B: flat
  L legs: creased 150% black
  A: round

  grid
    .Ww.
    LBBA
  """

test "every part of the format is read" {
  read = parse(sample)
  expect read.part(22)
    == Part { name: "wing cases", shape: :round, color: colors.rgb(192, 48, 32), puff: 80 }
  expect read.part(11)
    == Part { name: "legs", shape: :creased, color: colors.rgb(0, 0, 0), puff: 150 }
  expect read.part(1).shape == :flat and read.part(1).puff == 100
  expect read.label(22) == "W (wing cases)" and read.label(1) == "B"
  expect read.overlaps.map(each => "{capital(each.front)}{capital(each.back)}")
    == ["WL", "WA", "BL", "BA"]
  expect read.cells.width == 4 and read.cells.height == 2
  expect read.cells.at(0, 0) is none
  expect read.cells.at(1, 0) == Cell { letter: 22, is_crease: false }
  expect read.cells.at(2, 0) == Cell { letter: 22, is_crease: true }
}

test "a file from Windows reads the same" {
  expect parse("\u{feff}" + sample.replace("\n", "\r\n")).cells.rows == parse(sample).cells.rows
}

fn complaint(text: Str) -> Text {
  _ = parse(text) catch mistake { return mistake.message() }
  "accepted"
}

test complaint {
  ""                               => "line 1: the drawing ends with no `grid` line"
  "A: round\nAA"                   => "line 2: the drawing ends with no `grid` line"
  "A: round\ngrid"                 => "line 2: the grid has no letters in it"
  "A: round\ngrid\n.."             => "line 2: the grid has no letters in it"
  "a: round\ngrid"                 => "line 1: expected a part's letter, from A to Z, but found `a`"
  "AB: round\ngrid"                => "line 1: expected a part's letter, from A to Z, but found `AB`"
  "A: round\n\nA: flat\ngrid"      => "line 3: part A is declared twice"
  "A:\ngrid"                       => "line 1: expected round, flat or creased after the colon"
  "A: bumpy\ngrid"                 => "line 1: expected round, flat or creased after the colon"
  "A: flat 0%\ngrid"               => "line 1: `0%` is neither a solid color nor a puff from 1% to 1000%"
  "A: flat 1001%\ngrid"            => "line 1: `1001%` is neither a solid color nor a puff from 1% to 1000%"
  "A: flat #0008\ngrid"            => "line 1: `#0008` is neither a solid color nor a puff from 1% to 1000%"
  "A: flat red tan\ngrid"          => "line 1: `tan` is this part's second color or second puff"
  "A: flat 5% 6%\ngrid"            => "line 1: `6%` is this part's second color or second puff"
  "A: flat\nA in front of B\ngrid" => "line 2: part B isn't declared"
  "A: flat\ngrid\n  AAb"           => "line 3, column 5: part B isn't declared"
  "A: flat\ngrid\nA A"             => "line 3, column 2: expected a letter or a dot, but found ` `"
  "A: flat\ngrid\nAé"              => "line 3, column 2: expected a letter or a dot, but found `é`"
  "A: flat\ngrid\n#A"              => "line 3, column 1: expected a letter or a dot, but found `#`"
  "A: flat\ngrid\nAA\nA"           => "line 4: this row is 1 wide, but the first is 2 wide"
  "A: flat 1000%\ngrid\na"         => "accepted"
}

test "a line that's neither a part nor an overlap is refused" {
  line = each(
    "A behind A",
    "A in front of",
    "in front of A",
    "A in front A",
    "A, in front of ,",
    ": round",
  )
  expect parse("A: flat\n{line}\ngrid\nA") fails Mistake { line: 2, problem: :unknown_line, .. }
}

test "an overlap may be spaced in any way, and one in a comment or a name doesn't count" {
  line = each("A in front of B", "\tA,in  front\tof,B,", "A A in front of B B")
  read = parse("A: flat\nB in front of A: flat\n  # B in front of A\n{line}\ngrid\nAB")
  expect read.overlaps == [Overlap { front: 0, back: 1 }]
}

test "damaged text is read or refused" (position: u16, new_byte: u8?) {
  var input = copy sample.bytes
  index = Int(position) % input.size
  if new_byte is some(byte) { input[index] = byte } else { input.truncate(index) }
  verdict = complaint(input.utf8_lossy())
  expect verdict == "accepted" or verdict.starts_with("line ")
}
