// What a chosen gray does to the pictures. cut.tests has what happens above gray 255.
import ./cut { LostOverlap }
import ./drawing { capital }
import ./maps { expect_silhouette_and_order, make }
import ./parse { parse }
import ./samples { MarkedDoodle, SmallScale, gray_height, rings, typed }
import ./surface { Scale }

test "a plate has the gray that was asked for, whatever is beside it" {
  beside = each(".", "A")
  (scale, height, expected) =
    each((1, "0.03", 34), (4, "0.1", 41), (4, "0.10001", 40), (3, "0.12", 26), (1, "1000", 1))
  text = typed("P: flat\nA: round 1000%", 15, 7, (x, _) => {
    if x < 7 { "P" } else if x == 7 { "." } else { beside }
  })

  pictures = make(parse(text), scale, gray_height(height))
  expect pictures.height.at(7 * scale / 2, 7 * scale / 2) == [u8(expected); 3]
  expect pictures.pixels_per_gray == height.to_float()
}

test "a height of just so many steps gets all of them, and one a hair less doesn't" {
  percent = each(1..=254)
  plate = parse(typed("P: flat {percent}%", 7, 7, (_, _) => "P"))
  for (scale, just, over) in [(1, "0.01", "0.01001"), (3, "0.03", "0.03001")] {
    middle = 7 * scale / 2
    expect make(plate, scale, gray_height(just)).height.at(middle, middle)[0] == percent + 1
    expect make(plate, scale, gray_height(over)).height.at(middle, middle)[0] == percent
  }
}

test "raised and sunken markings count toward a chosen gray" {
  (marking, expected) = each(("raised on P 40%", 49), ("sunken on P 60%", 29), ("painted on P", 41))
  text = rings("P: flat\nM: {marking}", "MMMPPPP")
  expect make(parse(text), 4, gray_height("0.1")).height.at(26, 26)[0] == expected
}

test "a part in front is one gray clear, however coarse the grays are" {
  parts = List.filled_by(25, i => "{capital(i)}: flat\n{capital(i)} in front of {capital(i + 1)}")
  text = typed("{parts.join("\n")}\nZ: flat", 26, 1, (x, _) => "{capital(x)}")
  scale: Scale = each(1, 3)
  stairs = make(parse(text), scale, gray_height(each("100", "333.33333", "1000"))).height
  for x in 0..26 { expect stairs.at(x * scale, 0)[0] == 26 - x }
}

// With these, a doodle may be cut off everywhere, in places or nowhere, or be under one gray.
const sample_heights = ["0.00001", "0.003", "0.01", "0.03", "0.25", "2", "1000"]
type SampleHeight = Int where 0 <= it < 7

test "a chosen gray keeps the silhouette, the order, the normals and the colors" (
  marked: MarkedDoodle,
  scale: SmallScale,
  choice: SampleHeight,
) {
  (heading, grid) = marked.halves()
  rows = grid.upper_ascii().lines().map(line => "{line}")
  drawing = parse(heading + grid)
  fitted = make(drawing, scale)
  chosen = make(drawing, scale, gray_height(sample_heights[choice])) catch LostOverlap(lost) {
    // The part behind is really there, and the grays are too fine for the whole drawing.
    expect marked.part(Int(rows[lost.y / scale][lost.x / scale]) - 'A') == lost.back
    expect F64(gray_height(sample_heights[choice]).pixels) < fitted.pixels_per_gray * 1.01
    return
  }

  expect chosen.normal.rows == fitted.normal.rows and chosen.color.rows == fitted.color.rows
  expect_silhouette_and_order(chosen, grid, scale, marked.doodle.overlaps(), it => marked.part(it))
}
