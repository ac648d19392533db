// These tests run the real main on a simulated machine.
import server/scenarios { CommandResult, read_file, read_file_bytes, run_command, write_file }
import ./drawing { capital }
import ./samples { rings }

// Runs a test's commands on a machine that has this drawing in the file "in".
fn with_drawing(text: Str, scene: fn()) {
  scenarios.run(main, autostart: false, files: [("in", text)], scene)
}

const pebble = "A: flat\ngrid\nA."

test "a drawing's maps are saved, at any scale" with scenarios {
  with_drawing(pebble, () => {
    stdout = "2 by 1 pixels, with 0.00220 pixels of height to a gray\n"
    expect run_command("in out") == CommandResult { stdout }
    expect read_file_bytes("out/height.ppm") == concat(["P6\n2 1\n255\n", [242, 242, 242, 0, 0, 0]])
    expect read_file_bytes("out/normal.ppm") == concat(["P6\n2 1\n255\n", [128, 128, 255, 0, 0, 0]])
    expect read_file_bytes("out/preview.ppm")?.starts_with("P6\n14 11\n") == true
    expect read_file_bytes("out/color.ppm") == concat(["P6\n2 1\n255\n", [200, 170, 140, 0, 0, 0]])
    enlarged = "6 by 3 pixels, with 0.00659 pixels of height to a gray\n"
    expect run_command("in out --scale 3") == CommandResult { stdout: enlarged }
    expect read_file_bytes("out/height.ppm")?.starts_with("P6\n6 3\n") == true
  })
}

test "a drawing from Windows is accepted, with blank lines around its rows" with scenarios {
  with_drawing(
    "\u{feff}# A pebble\r\n\r\n  A: round\r\n grid \r\n\r\n\t.Aa \r\n\tAA.\r\n \r\n",
    () => {
      stdout = "6 by 4 pixels, with 0.50000 pixels of height to a gray\n"
      expect run_command("in out -s 2 --gray 0.5") == CommandResult { stdout }
    },
  )
}

test "wrong options and files each have their exit code" with scenarios {
  with_drawing(pebble, () => {
    expect run_command("--help").stdout.contains("usage")
    expect run_command("in").exit_code == 2
    expect run_command("in out --scale 0").exit_code == 2
    expect run_command("in out --scale 33").exit_code == 2
    expect run_command("x out")
      == CommandResult { exit_code: 2, stderr: "puff: \"x\": no such file or folder\n" }
    write_file("latin1", concat(["A b", [0xe9], "b: flat\ngrid\nA"]))
    expect run_command("latin1 out")
      == CommandResult { exit_code: 2, stderr: "puff: \"latin1\": it isn't UTF-8 text\n" }
  })
}

test "a file that has the folder's name is reported, and left alone" with scenarios {
  contents = each("", "not a folder\n")
  with_drawing("A: round\ngrid\nAA\n", () => {
    write_file("taken", contents)
    failed = run_command("in taken")
    expect failed.exit_code == 3 and failed.stdout == "" and failed.stderr.contains("taken")
    expect read_file("taken") == contents
  })
}

const picture_names = ["height.ppm", "normal.ppm", "preview.ppm", "color.ppm"]

fn is_nothing_saved() -> Bool {
  picture_names.all(name => read_file_bytes("out/{name}") is none)
}

test "the drawing is never overwritten, and nothing is saved beside it" with scenarios {
  name = picture_names[each(0..4)]
  with_drawing(pebble, () => {
    write_file("art/{name}", pebble)
    stderr = "puff: saving {name} would overwrite the drawing\n"
    for folder in ["art", "./art/", "art/../art"] {
      expect run_command("art/{name} {folder}") == CommandResult { exit_code: 2, stderr }
    }

    for other in picture_names {
      expect read_file("art/{other}") == if other == name { pebble } else { none }
    }

    // The name alone is no reason to refuse.
    expect run_command("art/{name} out").exit_code == 0
  })
}

test "a refusal leaves all the earlier pictures as they were" with scenarios {
  refused = each("A: round\ngrid\nAB", circular)
  with_drawing(pebble, () => {
    expect run_command("in out").exit_code == 0
    earlier = picture_names.map(name => read_file_bytes("out/{name}"))
    write_file("in", refused)
    expect run_command("in out --scale 2").exit_code == 1
    expect picture_names.map(name => read_file_bytes("out/{name}")) == earlier
  })
}

test "a full disk is reported, and leaves the earlier pictures whole" with scenarios {
  with_drawing(pebble, () => {
    expect run_command("in out").exit_code == 0
    earlier = picture_names.map(name => read_file_bytes("out/{name}"))
    scenarios.main_host().edit_disk(disk => { disk.free_bytes = 0 })
    failed = run_command("in out --scale 2")
    expect failed.exit_code == 3 and failed.stdout == "" and failed.stderr.contains("height.ppm")
    expect picture_names.map(name => read_file_bytes("out/{name}")) == earlier
  })
}

test "a disk that fills partway is reported, and leaves each picture old or new" with scenarios {
  with_drawing(pebble, () => {
    expect run_command("in fresh --scale 32").exit_code == 0
    expect run_command("in out").exit_code == 0
    earlier = picture_names[2..].map(name => read_file_bytes("out/{name}"))

    // The two maps take 6 KB each, and the previews 61 KB.
    scenarios.main_host().edit_disk(disk => { disk.free_bytes = 40_000 })
    failed = run_command("in out --scale 32")
    expect failed.exit_code == 3 and failed.stdout == "" and failed.stderr.contains("preview.ppm")
    expect picture_names[2..].map(name => read_file_bytes("out/{name}")) == earlier
    for name in picture_names[..2] {
      expect read_file_bytes("out/{name}") == read_file_bytes("fresh/{name}")
    }
  })
}

test "a mistake is reported with its place" with scenarios {
  with_drawing("A: round\ngrid\nAB", () => {
    stderr = "puff: in: line 3, column 2: part B isn't declared\n"
    expect run_command("in out") == CommandResult { exit_code: 1, stderr }
    expect is_nothing_saved()
  })
}

test "rows that don't line up as they were typed are refused, and nothing is saved" with scenarios {
  (text, message) = each(
    (
      "A stem: round\ngrid\n   AA\n  AA\n AA\nAA\n",
      "line 4: this row isn't indented just as the first is, and empty cells are dots",
    ),
    (
      "A blocks: round\ngrid\n  AA\n  AA\n\n  AA\n  AA\n",
      "line 5: this line between two rows is blank, but empty cells are dots",
    ),
    (
      // The stray mark and the ragged row come earlier, but the indent is reported first.
      "# A stem\n\nA: round\ngrid\n\n  A?\n  AAA\n\tAA\n",
      "line 8: this row isn't indented just as the first is, and empty cells are dots",
    ),
  )
  with_drawing(text, () => {
    expect run_command("in out") == CommandResult { exit_code: 1, stderr: "puff: in: {message}\n" }
    expect is_nothing_saved()
  })
}

const circular = """
  A antennae: round
  H head: round
  L: flat
  W wings: round
  A in front of H
  H in front of W
  W in front of L
  L in front of H
  grid
  AHLW
  """

test "a circle is refused, and its parts are named" with scenarios {
  with_drawing(circular, () => {
    stderr = "puff: in: the overlaps go round in a circle: "
      + "H (head) in front of W (wings) in front of L in front of H (head)\n"
    expect run_command("in out") == CommandResult { exit_code: 1, stderr }
    expect is_nothing_saved()
  })
}

test "a circle of any length is named in full" with scenarios {
  size = each(1, 2, 4, 26)
  letters = List.filled_by(size + 1, i => capital(i % size))
  parts = letters[..size].map(letter => "{letter} part {letter}: round\n").join("")
  claims = List.filled_by(size, i => "{letters[i]} in front of {letters[i + 1]}\n").join("")
  with_drawing("{parts}{claims}grid\nA", () => {
    var stderr = "puff: in: the overlaps go round in a circle: "
    for letter in letters[..size] { stderr.add("{letter} (part {letter}) in front of ") }
    stderr.add("A (part A)\n")
    expect run_command("in out") == CommandResult { exit_code: 1, stderr }
  })
}

test "a circle of markings is named before a circle of overlaps" with scenarios {
  with_drawing("A: round\nA in front of A\nS spot: painted on S\ngrid\nAA\n", () => {
    stderr = "puff: in: line 3: the markings go round in a circle: S (spot) on S (spot)\n"
    expect run_command("in out") == CommandResult { exit_code: 1, stderr }
    expect is_nothing_saved()
  })
}

test "an overlap that's typed into a part's name is refused, and not dropped" with scenarios {
  with_drawing("A: flat\nB in front of A: flat 50%\ngrid\nAABB", () => {
    stderr = "puff: in: line 2: an overlap needs a line of its own, with no colon\n"
    expect run_command("in out") == CommandResult { exit_code: 1, stderr }
  })
}

const ladybird_heading = """
  D dots: painted on S white
  S spots: painted on W black
  W wings: round crimson
  H head: round
  W in front of H
  """

const ladybird_grid = """
  ...HHH...
  ..WWwWW..
  .WSSwSSW.
  SWSDwDSWS
  SWWWsWWWS
  .WWSsSWW.
  ..WWwWW..
  """

test "painted spots change the colors, and nothing else" with scenarios {
  with_drawing("{ladybird_heading}\ngrid\n{ladybird_grid}", () => {
    plain = ladybird_grid.replace("D", "W").replace("S", "W").replace("s", "w")
    write_file("plain", "W: round crimson\nH: round\nW in front of H\ngrid\n{plain}")
    stdout = "36 by 28 pixels, with 0.05859 pixels of height to a gray\n"
    expect run_command("in out --scale 4") == CommandResult { stdout }
    expect run_command("plain bare --scale 4") == CommandResult { stdout }
    same =
      picture_names.filter(name => read_file_bytes("out/{name}") == read_file_bytes("bare/{name}"))
    expect same == ["height.ppm", "normal.ppm"]
  })
}

test "raised and sunken markings count toward the height of a gray" with scenarios {
  boss = "P plate: flat 300%\nB boss: raised on P"
  knob =
    "P plate: flat\nB boss: raised on P 200% gold\nK knob: raised on B\nT tip: painted on K red"
  dish = "P plate: flat\nD dish: sunken on P 1000%\nN pin: raised on D gray 400%"
  (text, scale, size, gray) = each(
    (rings(boss, "BBBPPPP"), 1, 13, "0.01392"),
    (rings(knob, "TTKBBPPPP"), 2, 34, "0.02002"),
    (rings(dish, "NNNDDDPPP"), 1, 17, "0.01001"),
  )
  with_drawing(text, () => {
    stdout = "{size} by {size} pixels, with {gray} pixels of height to a gray\n"
    expect run_command("in out --scale {scale}") == CommandResult { stdout }
  })
}

test "a mistake with a marking is refused with its line, and nothing is saved" with scenarios {
  (text, message) = each(
    (
      "W wings: round\nS spots: painted on W black 50%\ngrid\nWSW",
      "line 2: a painted marking has no height, so it can't have a percentage",
    ),
    (
      "W wings: round\nL leaf: flat\nS spots: painted on W\nD dots: raised on S\nD in front of L\ngrid\nWSDL",
      "line 5: D (dots) is a marking, so use its part W (wings) instead",
    ),
    (
      "W: round\nC speck: painted on B\nA ring: painted on B\nB dot: raised on A\ngrid\nWW",
      "line 3: the markings go round in a circle: A (ring) on B (dot) on A (ring)",
    ),
  )
  with_drawing(text, () => {
    expect run_command("in out") == CommandResult { exit_code: 1, stderr: "puff: in: {message}\n" }
    expect is_nothing_saved()
  })
}

// Returns the gray of a pixel in out/height.ppm, given the picture's size.
fn saved_gray(width: Int, height: Int, x: Int, y: Int) -> Int {
  file = read_file_bytes("out/height.ppm") else panic("the height map was saved")
  file[file.size - 3 * width * height + 3 * (width * y + x)]
}

test "an overlap carries through a part that isn't drawn" with scenarios {
  parts = "A tile: flat\nB not drawn: round\nC slab: flat 300%"
  with_drawing(rings("{parts}\nA in front of B\nB in front of C", "AAAACCCC"), () => {
    stdout = "15 by 15 pixels, with 0.01416 pixels of height to a gray\n"
    expect run_command("in out") == CommandResult { stdout }
    expect saved_gray(15, 15, 4, 7) > saved_gray(15, 15, 3, 7)
  })
}

test "with --gray, a plate is the same gray alone and beside a ball" with scenarios {
  (header, row) =
    each(("P plate: flat", "PPPPPPP\n"), ("P plate: flat\nA ball: round", "PPPPPPP.AAAAAAA\n"))
  width = row.size - 1
  with_drawing("{header}\ngrid\n{row.repeat(7)}", () => {
    stdout = "{width} by 7 pixels, with 0.03000 pixels of height to a gray\n"
    expect run_command("in out --gray 0.03") == CommandResult { stdout }
    expect saved_gray(width, 7, 3, 3) == 34
  })
}

test "the pixels that are too tall are counted, if there are any" with scenarios {
  (options, size, gray, second_line) = each(
    ("--gray 0.0135", 13, "0.01350", "pixels too tall for the grays: 9\n"),
    ("--scale 4 --gray 0.055", 52, "0.05500", ""),
    ("--gray 0.052 --scale 4", 52, "0.05200", "pixels too tall for the grays: 320\n"),
    ("--gray=1000", 13, "1000.00000", ""),
    ("--gray 0.00001", 13, "0.00001", "pixels too tall for the grays: 169\n"),
  )
  with_drawing(rings("P plate: flat 300%\nB boss: raised on P", "BBBPPPP"), () => {
    stdout = "{size} by {size} pixels, with {gray} pixels of height to a gray\n{second_line}"
    expect run_command("in out {options}") == CommandResult { stdout }
  })
}

test "a height of just 255 steps is too tall, since the ground is gray 1" with scenarios {
  with_drawing(rings("P plate: flat 663%", "PPPP"), () => {
    stdout = "7 by 7 pixels, with 0.02600 pixels of height to a gray\n"
      + "pixels too tall for the grays: 21\n"
    expect run_command("in out --gray 0.026") == CommandResult { stdout }
  })
}

const winged = "W wings: round\nH head: round\nW in front of H\ngrid\n.HHH.\nWWWWW\nWWWWW\n.WWW."

test "an overlap is kept with --gray, or else refused with no file touched" with scenarios {
  with_drawing(winged, () => {
    stdout = "20 by 16 pixels, with 0.05000 pixels of height to a gray\n"
    expect run_command("in out --scale 4 --gray 0.05") == CommandResult { stdout }
    for x in 4..16 { expect saved_gray(20, 16, x, 4) > saved_gray(20, 16, x, 3) }

    earlier = picture_names.map(name => read_file_bytes("out/{name}"))
    stderr = "puff: in: W (wings) can't be shown in front of H (head), which reaches gray 255 at "
      + "row 1, column 2 of the grid, so choose a larger --gray\n"
    expect run_command("in out --scale 3 --gray 0.001") == CommandResult { exit_code: 1, stderr }
    expect picture_names.map(name => read_file_bytes("out/{name}")) == earlier
  })
}

test "an overlap that's lost at a corner is refused with its place in the grid" with scenarios {
  with_drawing("W wings: round\nH head: round\nW in front of H\ngrid\nW..\n.HH\n", () => {
    stderr = "puff: in: W (wings) can't be shown in front of H (head), which reaches gray 255 at "
      + "row 2, column 2 of the grid, so choose a larger --gray\n"
    expect run_command("in out --scale 3 --gray 0.001") == CommandResult { exit_code: 1, stderr }
    expect is_nothing_saved()
  })
}

test "a wrong --gray is named, and nothing is saved" with scenarios {
  value = each("0", "0.123456", "1000.00001", "-1", "1e2", "tall", "")
  with_drawing(pebble, () => {
    refused = run_command("in out --gray {value}")
    expect refused.exit_code == 2 and refused.stdout == "" and refused.stderr.contains("--gray")
    expect is_nothing_saved()
  })
}
