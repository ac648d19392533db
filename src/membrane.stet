// Blows air under each part, as if it were a membrane that's pinned down around its outline.
//
// The membrane's bulge u solves Poisson's equation, -∇²u = 2, with distances in cells. So across a
// long strip that reaches r to each side of its middle, u = r² - x².
import graph
import parallel
import ./drawing { Cell, Letter, letter_count }
import ./grid { Grid }
import ./layers { Layers }

const pressure = 2.0
const tolerance = 1e-7

// What a part's membrane does at another cell.
pub type Neighbor =
  | joined   // The cell is the part's own.
  | covered  // The cell is in front, so the membrane runs on underneath it.
  | pinned   // The cell is past the part's outline.

pub fn neighbor(cells: Grid<Cell?>, layers: Layers, own: Cell, x: Int, y: Int) -> Neighbor {
  if not cells.has(x, y) { return :pinned }
  other = cells.at(x, y) else return :pinned
  if other.letter == own.letter { return :joined }
  if layers.is_in_front(other.letter, own.letter) { :covered } else { :pinned }
}

// One drawn cell. A side that isn't joined links to the node itself, which exerts no pull.
data Node { links: [Int; 4], pinned_sides: F64 = 0.0, covered_sides: F64 = 0.0 }

// Returns the bulge, which is positive at each drawn cell and 0 elsewhere.
pub fn inflate(cells: Grid<Cell?>, layers: Layers) -> Grid<F64> {
  indexes = number_drawn_cells(cells)
  nodes = link_nodes(cells, layers, indexes)
  var anchors = anchor_strengths(nodes)
  hold_below(edit anchors, nodes, find_ceilings(cells, layers, indexes, nodes))
  bulges = solve(nodes, anchors)
  Grid.filled_by(cells.width, cells.height, (x, y) => {
    if cells.at(x, y) is none { 0.0 } else { bulges[indexes.at(x, y)] }
  })
}

// Returns how many drawn cells come before each cell.
fn number_drawn_cells(cells: Grid<Cell?>) -> Grid<Int> {
  var rows = List<List<Int>>(), count = 0
  for row in cells.rows {
    var indexes = List<Int>()
    for cell in row {
      indexes.push(count)
      if cell is not none { count += 1 }
    }

    rows.push(indexes)
  }

  Grid.of_rows(cells.width, rows)
}

fn link_nodes(cells: Grid<Cell?>, layers: Layers, indexes: Grid<Int>) -> List<Node> {
  var nodes = List<Node>()
  for y in 0..cells.height {
    for x in 0..cells.width {
      own = cells.at(x, y) else continue
      var node = Node { links: [nodes.size; 4] }
      for side, (next_x, next_y) in [(x - 1, y), (x + 1, y), (x, y - 1), (x, y + 1)] {
        match neighbor(cells, layers, own, next_x, next_y) {
          :joined => node.links[side] = indexes.at(next_x, next_y)
          :covered => node.covered_sides += 1.0
          :pinned => node.pinned_sides += 1.0
        }
      }

      nodes.push(node)
    }
  }

  nodes
}

// A piece whose outline is nearly all covered has little to hold it down, and would rise without
// limit. So its covered sides pull too, as if at least this share of its outline were pinned.
const least_pinned_share = 0.125

// Returns how strongly each node is pulled toward the ground.
fn anchor_strengths(nodes: [Node]) -> List<F64> {
  var pieces = graph.UnionFind.new()
  for index, node in nodes {
    for link in node.links { _ = pieces.union(index, link) }
  }

  var pinned = List.filled(nodes.size, 0.0), covered = List.filled(nodes.size, 0.0)
  for index, node in nodes {
    piece = pieces.find(index)
    pinned[piece] += node.pinned_sides
    covered[piece] += node.covered_sides
  }

  List.filled_by(nodes.size, index => {
    node = nodes[index]
    piece = pieces.find(index)
    lacking = least_pinned_share * (pinned[piece] + covered[piece]) - pinned[piece]
    if lacking <= 0.0 { return node.pinned_sides }
    node.pinned_sides + lacking * node.covered_sides / covered[piece]
  })
}

// For each node of a part that's partly covered, returns the bulge that it would have if its part
// filled all the room under those in front. Other parts need no ceiling, and get 0.
fn find_ceilings(
  cells: Grid<Cell?>,
  layers: Layers,
  indexes: Grid<Int>,
  nodes: [Node],
) -> List<F64> {
  var covered = Set<Letter>()
  for y, row in cells.rows {
    for x, cell in row {
      if cell is some(own) and nodes[indexes.at(x, y)].covered_sides > 0.0 {
        covered.add(own.letter)
      }
    }
  }

  // A room is all one part, so nothing in it is covered, and this recurses no further.
  fullest: List<Grid<F64>?> = parallel.filled_by(letter_count, letter => {
    if covered.has(letter) { inflate(room_for(letter, cells, layers), layers) } else { none }
  })

  var ceilings = List<F64>()
  for y, row in cells.rows {
    for x, cell in row {
      if cell is some(own) { ceilings.push(fullest[own.letter]?.at(x, y) else 0.0) }
    }
  }

  ceilings
}

// Draws just one part, over its own cells and those of the parts in front of it.
fn room_for(letter: Letter, cells: Grid<Cell?>, layers: Layers) -> Grid<Cell?> {
  Grid.filled_by(cells.width, cells.height, (x, y) => {
    cell = cells.at(x, y) else return none
    is_room = cell.letter == letter or layers.is_in_front(cell.letter, letter)
    if is_room { Cell { ..cell, letter } } else { none }
  })
}

// A seam between two parts in front is held only at its ends, so the longer it is, the higher it
// would rise. This strengthens each covered node's anchor, where it has to, until the pull at the
// ceiling is at least the pressure. Then no node can settle above its ceiling.
fn hold_below(edit anchors: [F64], nodes: [Node], ceilings: [F64]) {
  for i, node in nodes {
    if node.covered_sides == 0.0 { continue }
    pull_of_links = node.links.sum(link => ceilings[i] - ceilings[link])
    anchors[i] = max(anchors[i], (pressure - pull_of_links) / ceilings[i])
  }
}

// Balances the pressure against the pull on each node, by the conjugate gradient method. That
// converges because the links are mutual and every piece has an anchor.
fn solve(nodes: [Node], anchors: [F64]) -> List<F64> {
  var bulges = List.filled(nodes.size, 0.0), pulls = List.filled(nodes.size, 0.0)
  var residuals = List.filled(nodes.size, pressure), direction = List.filled(nodes.size, pressure)
  var error = pressure * pressure * F64(nodes.size)
  while error > tolerance * tolerance {
    var curvature = 0.0
    for i, node in nodes {
      [left, right, up, down] = node.links
      around = direction[left] + direction[right] + direction[up] + direction[down]
      pulls[i] = (4.0 + anchors[i]) * direction[i] - around
      curvature += direction[i] * pulls[i]
    }

    step = error / curvature
    var next_error = 0.0
    for i in 0..nodes.size {
      bulges[i] += step * direction[i]
      residuals[i] -= step * pulls[i]
      next_error += residuals[i] * residuals[i]
    }

    kept = next_error / error
    for i in 0..nodes.size { direction[i] = residuals[i] + kept * direction[i] }
    error = next_error
  }

  bulges
}
