// Blows air under a part, as if each of its sheets were a membrane that's pinned down all around.
//
// The membrane's bulge u solves Poisson's equation, -∇²u = 2, with distances in cells. So across a
// long strip that reaches r to each side of its middle, u = r² - x².
import ./sheets { Place, sides }

const pressure = 2.0
const tolerance = 1e-7

// One place. A side that's pinned links to the node itself, which exerts no pull.
data Node { links: [Int; 4], pinned_sides: F64 = 0.0 }

// One part, inflated. The bulges are in the order of the places, which saves building a Map.
pub type Membrane { places: Set<Place>, bulges: List<F64> }

// Returns the bulge, which is always positive, or none if the place isn't in the membrane.
pub fn Membrane.bulge_at(self, place: Place) -> F64? { @bulges[try @places.position(place)] }

pub fn inflate(take places: Set<Place>) -> Membrane {
  var nodes = List<Node>()
  for place in places {
    var node = Node { links: [nodes.size; 4] }
    for side, toward in sides {
      if places.position(place.moved(toward)) is some(next) {
        node.links[side] = next
      } else {
        node.pinned_sides += 1.0
      }
    }

    nodes.push(node)
  }

  Membrane { places, bulges: solve(nodes) }
}

// Balances the pressure against the pull on each node, by the conjugate gradient method. That
// converges because the links are mutual and every sheet is pinned somewhere.
fn solve(nodes: [Node]) -> List<F64> {
  var bulges = List.filled(nodes.size, 0.0), pulls = List.filled(nodes.size, 0.0)
  var residuals = List.filled(nodes.size, pressure), direction = List.filled(nodes.size, pressure)
  var error = pressure * pressure * F64(nodes.size)
  while error > tolerance * tolerance {
    var curvature = 0.0
    for i, node in nodes {
      [left, right, up, down] = node.links
      around = direction[left] + direction[right] + direction[up] + direction[down]
      pulls[i] = (4.0 + node.pinned_sides) * direction[i] - around
      curvature += direction[i] * pulls[i]
    }

    step = error / curvature
    var next_error = 0.0
    for i in 0..nodes.size {
      bulges[i] += step * direction[i]
      residuals[i] -= step * pulls[i]
      next_error += residuals[i] * residuals[i]
    }

    kept = next_error / error
    for i in 0..nodes.size { direction[i] = residuals[i] + kept * direction[i] }
    error = next_error
  }

  bulges
}
