import ./drawing { capital }

// "AB BC" declares A on B, and then B on C.
fn hosted(text: Str) -> Map<Letter, Marking> {
  var declared = Map<Letter, Marking>()
  for word in text.words() {
    declared[Int(word[0]) - 'A'] = Marking { name: "", host: Int(word[1]) - 'A', color: none }
  }

  declared
}

// Returns the parts that A, B, C and D belong to, or the circle.
fn parts_in(text: Str) -> Text {
  markings = Markings.new(hosted(text)) catch circle {
    return "circle {circle.letters.map(letter => "{capital(letter)}").join("")}"
  }

  markings.coats[..4].map(coat => "{capital(coat.part)}").join("")
}

test parts_in {
  ""            => "ABCD"
  "AB DC"       => "BBCC"
  "AB BC CD"    => "DDDD"
  "CD AB BC"    => "DDDD"
  "DA CA AZ"    => "ZBZZ"
  "AA"          => "circle A"
  "BA AB"       => "circle BA"
  "AB DB CD BC" => "circle DBC"  // A lies on the circle, but isn't in it.
}

test "a marking has the nearest color down its chain" {
  var declared = hosted("AB BC CD DE")
  (red, blue) = (colors.rgb(255, 0, 0), colors.rgb(0, 0, 255))
  declared[1] = Marking { name: "", host: 2, color: red }
  declared[2] = Marking { name: "", host: 3, color: blue }
  expect Markings.new(declared).coats[..5].map(coat => coat.color) == [red, red, blue, none, none]
}
