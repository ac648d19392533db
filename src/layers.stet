// Puts the parts in order from back to front, or finds a circle of claims that prevents it.
import ./drawing { Letter, Overlap, letter_count }

pub type Layers {
  pub readonly back_to_front: List<Letter>,
  overlaps: Set<Overlap>,  // Those that were declared, and those that follow from them.
}
  claim every letter: Letter { @back_to_front.has(letter) }
  claim is_stacked(@back_to_front, @overlaps)
  claim every a: Letter, b: Letter, c: Letter { not lacks_shortcut(@overlaps, a, b, c) }

// Each of these parts is declared to be in front of the next, and the last in front of the first.
pub data Circle { parts: List<Letter> }

spec fn is_stacked(order: [Letter], overlaps: Set<Overlap>) -> Bool {
  every i in 0..order.size {
    every j in i..order.size {
      not overlaps.has(Overlap { front: order[i], back: order[j] })
    }
  }
}

pub spec fn is_chain(parts: [Letter], declared: [Overlap]) -> Bool {
  every i in 1..parts.size {
    declared.has(Overlap { front: parts[i - 1], back: parts[i] })
  }
}

pub spec fn is_circle(parts: [Letter], declared: [Overlap]) -> Bool {
  parts.size > 0
    and is_chain(parts, declared)
    and declared.has(Overlap { front: parts[parts.size - 1], back: parts[0] })
}

pub spec fn has_no_repeats(parts: [Letter]) -> Bool {
  every j in 0..parts.size, i in 0..j { parts[i] != parts[j] }
}

pub fn Layers.is_in_front(self, front: Letter, back: Letter) -> Bool {
  @overlaps.has(Overlap { front, back })
}

pub spec fn obeys(layers: Layers, declared: [Overlap]) -> Bool {
  every each in declared { layers.is_in_front(each.front, each.back) }
}

pub fn arrange(declared: [Overlap]) -> Layers {
  claim if succeeds { obeys(result, declared) }

  // No overlap is made up: each is one that every way of obeying the claims has to have.
  claim every other: Layers, front: Letter, back: Letter {
    if succeeds and obeys(other, declared) and result.is_in_front(front, back) {
      other.is_in_front(front, back)
    }
  }

  claim if fails Circle(circle) {
    is_circle(circle.parts, declared) and has_no_repeats(circle.parts)
  }

  back_to_front = sort_parts(declared)
  var overlaps = Set.of(declared)
  while missing_shortcut(overlaps) is some((front, middle, back)) {
    invariant is_stacked(back_to_front, overlaps)
    invariant every each in declared { overlaps.has(each) }
    invariant every other: Layers, a: Letter, b: Letter {
      if obeys(other, declared) and overlaps.has(Overlap { front: a, back: b }) {
        other.is_in_front(a, b)
      }
    }

    prove back_to_front.has(middle)
    overlaps.add(Overlap { front, back })
  }

  Layers { back_to_front, overlaps }
}

fn sort_parts(declared: [Overlap]) -> List<Letter> {
  claim if succeeds {
    every letter: Letter { result.has(letter) }
  }

  claim if succeeds { is_stacked(result, Set.of(declared)) }
  claim if fails Circle(circle) {
    is_circle(circle.parts, declared) and has_no_repeats(circle.parts)
  }

  var placed = List<Letter>()
  loop {
    invariant every each in declared {
      if placed.has(each.front) { placed.has(each.back) }
    }

    start = first_missing(placed) else return placed
    placed.push(next_to_place(start, placed, declared))
  }
}

fn first_missing(placed: [Letter]) -> Letter? {
  claim if result is some(letter) { not placed.has(letter) }
  claim if result is none {
    every letter: Letter { placed.has(letter) }
  }

  for letter in 0..letter_count {
    if not placed.has(letter) { return letter }
  }

  none
}

// Walks back from `start`, through parts that aren't placed yet, to one with none left behind it.
fn next_to_place(start: Letter, placed: [Letter], declared: [Overlap]) -> Letter {
  proved require not placed.has(start)
  claim if succeeds { not placed.has(result) }
  claim if succeeds {
    every each in declared {
      if each.front == result { placed.has(each.back) }
    }
  }

  claim if fails Circle(circle) {
    is_circle(circle.parts, declared) and has_no_repeats(circle.parts)
  }

  var path: List<Letter> = [start]
  loop {
    invariant path.size > 0 and is_chain(path, declared) and not placed.has(path[path.size - 1])
    invariant has_no_repeats(path)

    here = path[path.size - 1]
    step = declared.first_where(each => each.front == here and not placed.has(each.back))
      else return here
    if path.find(step.back) is some(at) { fail Circle { parts: path[at..] } }
    path.push(step.back)
  }
}

// Finds three parts where the first is in front of the second and the second in front of the third,
// but the set doesn't yet say that the first is in front of the third.
fn missing_shortcut(overlaps: Set<Overlap>) -> (Letter, Letter, Letter)? {
  claim if result is some((a, b, c)) { lacks_shortcut(overlaps, a, b, c) }
  claim if result is none {
    every a: Letter, b: Letter, c: Letter { not lacks_shortcut(overlaps, a, b, c) }
  }

  for a in 0..letter_count {
    for b in 0..letter_count {
      invariant every j in 0..b, k: Letter { not lacks_shortcut(overlaps, a, j, k) }

      for c in 0..letter_count {
        invariant every k in 0..c { not lacks_shortcut(overlaps, a, b, k) }

        if lacks_shortcut(overlaps, a, b, c) { return (a, b, c) }
      }
    }
  }

  none
}

fn lacks_shortcut(overlaps: Set<Overlap>, a: Letter, b: Letter, c: Letter) -> Bool {
  overlaps.has(Overlap { front: a, back: b })
    and overlaps.has(Overlap { front: b, back: c })
    and not overlaps.has(Overlap { front: a, back: c })
}

// What `arrange` accepts has no circle in it.
pub proof fn circles_are_refused(declared: [Overlap], parts: [Letter]) {
  require is_circle(parts, declared)
  claim arrange(declared) fails

  if arrange(declared) succeeds {
    layers = arrange(declared)
    chain_carries_through(layers, declared, parts, parts.size - 1)

    // The circle would put its first part in front of itself, which the stacking rules out.
    prove layers.is_in_front(parts[0], parts[0]) and layers.back_to_front.has(parts[0])
  }
}

pub proof fn chain_carries_through(layers: Layers, declared: [Overlap], parts: [Letter], end: Int) {
  require obeys(layers, declared)
  require is_chain(parts, declared) and 0 <= end < parts.size
  claim end == 0 or layers.is_in_front(parts[0], parts[end])

  if end > 0 { chain_carries_through(layers, declared, parts, end - 1) }
}
