import ./drawing { capital }

fn paint(host: Letter, color: Color? = none) -> Marking {
  Marking { name: "", finish: :painted, host, color, puff: 100 }
}

// "AB BC" declares A on B, and then B on C.
fn hosted(text: Str) -> Map<Letter, Marking> {
  var declared = Map<Letter, Marking>()
  for word in text.words() { declared[Int(word[0]) - 'A'] = paint(Int(word[1]) - 'A') }

  declared
}

// Returns the parts that A, B, C and D belong to, or the circle.
fn parts_in(text: Str) -> Text {
  markings = Markings.new(hosted(text)) catch circle {
    return "circle {circle.letters.map(letter => "{capital(letter)}").join("")}"
  }

  markings.coats[..4].map(coat => "{capital(coat.part)}").join("")
}

test parts_in {
  ""            => "ABCD"
  "AB DC"       => "BBCC"
  "AB BC CD"    => "DDDD"
  "CD AB BC"    => "DDDD"
  "DA CA AZ"    => "ZBZZ"
  "AA"          => "circle A"
  "BA AB"       => "circle BA"
  "AB DB CD BC" => "circle DBC"  // A lies on the circle, but isn't in it.
}

test "a marking has the nearest color down its chain" {
  var declared = hosted("AB BC CD DE")
  (red, blue) = (colors.rgb(255, 0, 0), colors.rgb(0, 0, 255))
  declared[1] = paint(2, red)
  declared[2] = paint(3, blue)
  expect Markings.new(declared).coats[..5].map(coat => coat.color) == [red, red, blue, none, none]
}
