// With a chosen gray, what's too tall is cut off at 255, unless that would hide an overlap.
import ./maps { make }
import ./parse { parse }
import ./samples { disc, gray_height, typed }

test "a pixel is too tall only above 255" {
  plate = parse(typed("P: flat", 7, 7, (_, _) => "P"))

  // The plate is 253.8, 254.5 and 255.1 steps high.
  (height, expected, is_cut) =
    each(("0.00394", 254, false), ("0.00393", 255, false), ("0.00392", 255, true))
  pictures = make(plate, 1, gray_height(height))
  expect pictures.height.at(3, 3)[0] == expected
  expect (pictures.too_tall > 0) == is_cut
}

test "a tall shell is cut off flat, in the height map alone" {
  ball = disc("round", 8)
  fitted = make(ball, 2)
  whole = make(ball, 2, gray_height("0.1"))
  cut = make(ball, 2, gray_height("0.05"))
  expect fitted.too_tall == 0 and whole.too_tall == 0
  expect cut.preview.rows == fitted.preview.rows and cut.normal.rows == fitted.normal.rows

  // Half the height of a gray splits each gray in two, so 129 and up would be past 255.
  var surely_cut = 0, at_top = 0
  for y, row in whole.height.rows {
    for x, pixel in row {
      (coarse, fine) = (Int(pixel[0]), Int(cut.height.at(x, y)[0]))
      expect min(2 * coarse - 1, 255) <= fine <= 2 * coarse
      if coarse > 128 { surely_cut += 1 }
      if fine == 255 { at_top += 1 }
    }
  }

  expect 0 < surely_cut <= cut.too_tall <= at_top
}

test "an overlap is lost only once the part behind reaches 255 at the border" {
  text = typed("A: flat\nB: flat\nA in front of B", 12, 9, (x, y) => {
    if 4 <= x < 8 and y == 4 { "A" } else { "B" }
  })

  // B is 253.8 steps high, and then 254.5.
  kept = make(parse(text), 1, gray_height("0.00394"))
  expect kept.height.at(4, 3)[0] == 254 and kept.height.at(4, 4)[0] == 255 and kept.too_tall == 4
  expect make(parse(text), 1, gray_height("0.00393")) fails LostOverlap { front: 0, back: 1, .. }
}

test "an overlap can be lost at a corner, through a chain, or under a marking" {
  heading = "A: flat\nB: flat\nC: flat\nM: raised on C\nA in front of B\nB in front of C"
  drawing = parse("{heading}\ngrid\n{each("A.\n.C", ".A\n.C", "AA\nAM")}")
  expect make(drawing, 1, gray_height("0.001")) fails LostOverlap { front: 0, back: 2, x: 1, y: 1 }
}

test "parts with no overlap between them may both be cut off where they meet" {
  cut = make(parse("A: flat\nB: flat\ngrid\nAB"), 1, gray_height("0.001"))
  expect cut.height.rows == [[[255; 3], [255; 3]]] and cut.too_tall == 2
}
