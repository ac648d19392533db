// Follows each marking's chain of hosts down to its part, or finds a circle that prevents it.
import colors { Color }
import ./drawing { Letter, Overlap, Puff, letter_count }
import ./layers { Circle, arrange, circles_are_refused, has_no_repeats }

pub type Finish = painted | raised | sunken

pub data Marking { name: Text, finish: Finish, host: Letter, color: Color?, puff: Puff }

// What a marking that isn't paint does to its host's surface.
pub type Bump = up(Puff) | down(Puff)

// What a letter's whole chain of hosts comes to. A part's own letter has a chain of one.
pub data Coat {
  part: Letter,
  under_paint: Letter,     // The first letter down the chain that isn't paint.
  color: Color? = none,    // This is none if the part's own color shows.
  bumps: List<Bump> = [],  // From the one on the part to the one on top.
}

pub type Markings {
  pub readonly declared: Map<Letter, Marking>,
  pub readonly coats: List<Coat>,  // One for each letter.
}
  claim @coats.size == letter_count
    and every letter: Letter { follows_host(@coats, @declared, letter) }
  claim every letter: Letter {
    @coats[@coats[letter].under_paint].part == @coats[letter].part
  }
  claim every letters: List<Letter> { not is_host_circle(letters, @declared) }

// A marking belongs to its host's part, and any other letter to itself. Taking off the paint leaves
// the same letter for a painted marking as for its host.
spec fn follows_host(coats: [Coat], declared: Map<Letter, Marking>, letter: Letter) -> Bool {
  if coats.size != letter_count { return false }
  coat = coats[letter]
  marking = declared.get(letter) else return coat.part == letter
  host = coats[marking.host]
  coat.part == host.part and (marking.finish != :painted or coat.under_paint == host.under_paint)
}

// Each of these markings lies on the next, and the last on the first.
pub data HostCircle { letters: List<Letter> }

spec fn is_host_circle(letters: [Letter], declared: Map<Letter, Marking>) -> Bool {
  letters.size > 0
    and declared.get(letters[letters.size - 1])?.host == letters[0]
    and every i in 1..letters.size { declared.get(letters[i - 1])?.host == letters[i] }
}

// `declared` is in the order of the drawing's lines, and a circle starts with the earliest in it.
pub fn Markings.new(take declared: Map<Letter, Marking>) -> Markings {
  claim if succeeds { identical(result.declared, old declared) }
  claim if fails HostCircle(circle) {
    is_host_circle(circle.letters, old declared) and has_no_repeats(circle.letters)
  }

  // A marking comes after its host, just as a part comes after those behind it.
  links = declared.map((letter, marking) => Overlap { front: letter, back: marking.host })
  prove every front: Letter, back: Letter {
    links.has(Overlap { front, back }) == (declared.get(front)?.host == back)
  }

  order = arrange(links) catch circle { fail from_first_declared(circle, declared.keys()) }
  prove every letters: List<Letter> { not is_host_circle(letters, declared) } by {
    if is_host_circle(letters, declared) { circles_are_refused(links, letters) }
  }

  var coats = List.filled_by(letter_count, letter => Coat { part: letter, under_paint: letter })
  for at, letter in order.back_to_front {
    invariant coats.size == letter_count
    invariant every i in 0..at { follows_host(coats, declared, order.back_to_front[i]) }
    invariant every other: Letter {
      if not declared.has(other) { coats[other].part == other }
    }

    invariant every other: Letter {
      below = coats[other].under_paint
      coats[below].part == coats[other].part and (below == other or order.is_in_front(other, below))
    }

    invariant every other: Letter {
      coats[other].under_paint == other or any i in 0..at { order.back_to_front[i] == other }
    }

    marking = declared.get(letter) else continue
    prove order.is_in_front(letter, marking.host)
    prove every i in 0..at { not order.is_in_front(order.back_to_front[i], letter) }
    prove every i in 0..=at { declared.get(order.back_to_front[i])?.host != letter }
    coats[letter] = coats[marking.host].with_marking(letter, marking)
  }

  Markings { declared, coats }
}

// Returns the coat that results from laying a marking on this one.
fn Coat.with_marking(self, letter: Letter, marking: Marking) -> Coat {
  (under_paint, bumps) = match marking.finish {
    :painted => (@under_paint, @bumps)
    :raised => (letter, @bumps + [:up(marking.puff)])
    :sunken => (letter, @bumps + [:down(marking.puff)])
  }

  Coat { part: @part, under_paint, color: marking.color else @color, bumps }
}

fn from_first_declared(circle: Circle, letters: [Letter]) -> HostCircle {
  for letter in letters {
    at = circle.parts.find(letter) else continue
    return HostCircle { letters: circle.parts[at..] + circle.parts[..at] }
  }

  panic("only markings can be in a circle of hosts")
}
