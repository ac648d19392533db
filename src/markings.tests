// Chains of hosts, and what paint does. bumps.tests has the shapes of raised and sunken markings.
import ./drawing { capital }
import ./maps { expect_silhouette_and_order, make }
import ./parse { parse }
import ./samples { MarkedDoodle, SmallScale, first_marking }

fn paint(host: Letter, color: Color? = none) -> Marking {
  Marking { name: "", finish: :painted, host, color, puff: 100 }
}

// "AB BC" declares A on B, and then B on C.
fn hosted(text: Str) -> Map<Letter, Marking> {
  var declared = Map<Letter, Marking>()
  for word in text.words() { declared[Int(word[0]) - 'A'] = paint(Int(word[1]) - 'A') }

  declared
}

// Returns the parts that A, B, C and D belong to, or the circle.
fn parts_in(text: Str) -> Text {
  markings = Markings.new(hosted(text)) catch circle {
    return "circle {circle.letters.map(letter => "{capital(letter)}").join("")}"
  }

  markings.coats[..4].map(coat => "{capital(coat.part)}").join("")
}

test parts_in {
  ""            => "ABCD"
  "AB DC"       => "BBCC"
  "AB BC CD"    => "DDDD"
  "CD AB BC"    => "DDDD"
  "DA CA AZ"    => "ZBZZ"
  "AA"          => "circle A"
  "BA AB"       => "circle BA"
  "AB DB CD BC" => "circle DBC"  // A lies on the circle, but isn't in it.
}

test "a marking has the nearest color down its chain" {
  var declared = hosted("AB BC CD DE")
  (red, blue) = (colors.rgb(255, 0, 0), colors.rgb(0, 0, 255))
  declared[1] = paint(2, red)
  declared[2] = paint(3, blue)
  expect Markings.new(declared).coats[..5].map(coat => coat.color) == [red, red, blue, none, none]
}

test "a marking has its own color, or else its host's" {
  header = "A: flat red\nB: painted on A\nC: painted on B black\nD: painted on C"
  expect make(parse("{header}\ngrid\nABcD"), 1).color.rows
    == [[[255, 0, 0], [255, 0, 0], [1, 1, 1], [1, 1, 1]]]
}

test "retyping paint in its host's letter changes no relief" (
  marked: MarkedDoodle,
  scale: SmallScale,
) {
  (heading, rows) = marked.halves()
  painted = make(parse(heading + rows), scale)
  for letter in first_marking..first_marking + 4 {
    if marked.finish(letter) != :painted { continue }
    (own, host) = ("{capital(letter)}", "{capital(marked.host(letter))}")
    retyped = rows.replace(own, host).replace(own.lower_ascii(), host.lower_ascii())
    bare = make(parse(heading + retyped), scale)
    expect painted.height.rows == bare.height.rows and painted.normal.rows == bare.normal.rows
    expect painted.pixels_per_gray == bare.pixels_per_gray
  }
}

test "markings keep the silhouette, and share their parts' overlaps" (
  marked: MarkedDoodle,
  scale: SmallScale,
) {
  (heading, grid) = marked.halves()
  pictures = make(parse(heading + grid), scale)
  expect_silhouette_and_order(
    pictures,
    grid,
    scale,
    marked.doodle.overlaps(),
    it => marked.part(it),
  )
}
