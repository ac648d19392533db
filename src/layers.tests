import ./drawing { capital }

// "AB BC" says that A is in front of B, and B in front of C.
fn claims(text: Str) -> List<Overlap> {
  text.words().map(word => Overlap { front: Int(word[0]) - 'A', back: Int(word[1]) - 'A' })
}

fn circle_in(text: Str) -> Text {
  _ = arrange(claims(text)) catch circle {
    return circle.parts.map(letter => "{capital(letter)}").join("")
  }

  "none"
}

test circle_in {
  ""               => "none"
  "AB AB"          => "none"
  "AB AC BD CD"    => "none"
  "AA"             => "A"
  "AB BA"          => "AB"
  "AB BC CD DB DE" => "BCD"  // A leads into the circle and E out of it, but neither is in it.
  "AB ZY YX XZ"    => "XZY"
}

test "a chain of all the letters carries through to its end" {
  layers = arrange(List.filled_by(25, i => Overlap { front: i, back: i + 1 }))
  expect layers.is_in_front(0, 25) and not layers.is_in_front(25, 0)
  expect layers.back_to_front == List.filled_by(26, i => 25 - i)
}

type FewLetters = Int where 0 <= it < 6

fn is_reached(pairs: [(FewLetters, FewLetters)], from: Int, to: Int) -> Bool {
  var reached = Set<Int>()
  for _ in 0..6 {
    for (front, back) in pairs {
      if front == from or reached.has(front) { reached.add(back) }
    }
  }

  reached.has(to)
}

test "a part is in front of just those that the claims lead to" (
  pairs: List<(FewLetters, FewLetters)>,
) {
  layers = arrange(pairs.map(((front, back)) => Overlap { front, back })) catch circle {
    expect circle.parts.all(letter => is_reached(pairs, letter, letter))
    expect Set.of(circle.parts).size == circle.parts.size
    return
  }

  for front in 0..6 {
    expect not is_reached(pairs, front, front)
    for back in 0..6 {
      expect layers.is_in_front(front, back) == is_reached(pairs, front, back)
    }
  }
}
