// Follows each marking's chain of hosts down to its part, or finds a circle that prevents it.
import colors { Color }
import ./drawing { Letter, Overlap, Puff, letter_count }
import ./layers { Circle, arrange }

pub type Finish = painted | raised | sunken

pub data Marking { name: Text, finish: Finish, host: Letter, color: Color?, puff: Puff }

// What a marking that isn't paint does to its host's surface.
pub type Bump = up(Puff) | down(Puff)

// What a letter's whole chain of hosts comes to. A part's own letter has a chain of one.
pub data Coat {
  part: Letter,
  under_paint: Letter,     // The first letter down the chain that isn't paint.
  color: Color? = none,    // This is none if the part's own color shows.
  bumps: List<Bump> = [],  // From the one on the part to the one on top.
}

pub type Markings {
  pub readonly declared: Map<Letter, Marking>,
  pub readonly coats: List<Coat>,  // One for each letter.
}

// Each of these markings lies on the next, and the last on the first.
pub data HostCircle { letters: List<Letter> }

// `declared` is in the order of the drawing's lines, and a circle starts with the earliest in it.
pub fn Markings.new(take declared: Map<Letter, Marking>) -> Markings {
  // A marking comes after its host, just as a part comes after those behind it.
  links = declared.map((letter, marking) => Overlap { front: letter, back: marking.host })
  order = arrange(links) catch circle { fail from_first_declared(circle, declared.keys()) }

  var coats = List.filled_by(letter_count, letter => Coat { part: letter, under_paint: letter })
  for letter in order.back_to_front {
    marking = declared.get(letter) else continue
    coats[letter] = coats[marking.host].under(letter, marking)
  }

  Markings { declared, coats }
}

// Returns the coat that results from laying a marking on this one.
fn Coat.under(self, letter: Letter, marking: Marking) -> Coat {
  (under_paint, bumps) = match marking.finish {
    :painted => (@under_paint, @bumps)
    :raised => (letter, @bumps + [:up(marking.puff)])
    :sunken => (letter, @bumps + [:down(marking.puff)])
  }

  Coat { part: @part, under_paint, color: marking.color else @color, bumps }
}

fn from_first_declared(circle: Circle, letters: [Letter]) -> HostCircle {
  for letter in letters {
    at = circle.parts.find(letter) else continue
    return HostCircle { letters: circle.parts[at..] + circle.parts[..at] }
  }

  panic("only markings can be in a circle of hosts")
}
