// Finds the corners of the region of acceptable weights, by the double description method.
//
// It starts with the corners that put all the weight on one criterion, and cuts the region with one
// row at a time. A cut drops the corners on its wrong side, and adds one on each edge that it
// crosses.
import bitset { BitSet }
import ./fraction { integer }
import ./scorecard { Scorecard, rows_of }
import ./weights { Row, Weights, add_multiple, constant_row, in_lowest_terms }

// `walls` has the limits that the corner lies exactly on. Wall i, for each criterion i, is where
// that weight is zero, and the rows are numbered after those.
data Corner { weights: Weights, walls: BitSet }

fn lone_criterion(size: Size, criterion: Int) -> Corner {
  var walls = BitSet.new().complement(size)
  walls.remove(criterion)
  parts = List.filled_by(size, at => integer(if at == criterion { 1 } else { 0 }))
  Corner { weights: in_lowest_terms(parts), walls }
}

// Two corners are the ends of an edge if no third one lies on all the walls that they share.
fn is_edge(corners: [Corner], shared: BitSet) -> Bool {
  corners.count(corner => corner.walls.has_all(shared)) == 2
}

// Returns the point between two weightings where a row's total passes through zero.
fn crossing(row: Row, inside: Weights, outside: Weights) -> Weights {
  zeros = constant_row(row.size, integer(0))
  from_inside = add_multiple(zeros, outside.weigh(row).neg(), inside.parts)
  in_lowest_terms(add_multiple(from_inside, inside.weigh(row), outside.parts))
}

// Returns the corners that are left when the row's total can't be negative.
fn cut(corners: [Corner], row: Row, wall: Size) -> List<Corner> {
  var inside = List<Corner>(), outside = List<Corner>(), on_wall = List<Corner>()
  for corner in corners {
    side = corner.weights.weigh(row).sign()
    edit group = if side > 0 { inside } else if side < 0 { outside } else { on_wall }
    group.push(corner)
  }

  for near in inside {
    for far in outside {
      // An edge lies on at least this many walls, which rules out most pairs cheaply.
      if near.walls.count_shared(far.walls) < row.size - 2 { continue }
      var shared = copy near.walls
      shared.retain_all(far.walls)
      if is_edge(corners, shared) {
        on_wall.push(Corner { weights: crossing(row, near.weights, far.weights), walls: shared })
      }
    }
  }

  for edit corner in on_wall { corner.walls.add(wall) }
  inside + on_wall
}

// Orders by the weight of the first criterion, highest first, then by the second, and so on.
fn comes_before(a: Weights, b: Weights) -> Bool {
  for at, part in a.parts {
    order = part.mul(b.whole).compare(b.parts[at].mul(a.whole))
    if order != 0 { return order > 0 }
  }

  false
}

// Returns none at all if the preferences are contradictory.
pub fn find_corners(card: Scorecard) -> List<Weights> {
  size = card.criteria.size
  var corners = List.filled_by(size, criterion => lone_criterion(size, criterion))
  for at, row in rows_of(card.preferences) { corners = cut(corners, row, size + at) }

  var found = corners.map(corner => corner.weights)
  found.sort_with(comes_before)
  found
}
