// Finds the corners of the region of acceptable weights, by the double description method.
//
// It starts with the corners that put all the weight on one criterion, and cuts the region with one
// row at a time. A cut drops the corners on its wrong side, and adds one on each edge that it
// crosses.
part proofs/corners

import big { Integer }
import bitset { BitSet }
import ./fraction { integer }
import ./region {
  Region, heights_blend, heights_of_weights, holds_if_acceptable, positive_blend, total_of_weights,
  vector_of,
}
import ./scorecard { Scorecard, rows_of }
import ./weights {
  Row, Weights, add_multiple, constant_row, entry, in_lowest_terms, is_divided, weighed,
}

// `walls` has the limits that the corner lies exactly on, as region.stet numbers them.
data Corner { weights: Weights, walls: BitSet }

spec fn Corner.height(self, region: Region, wall: Int) -> Int {
  region.height(wall, vector_of(@weights))
}

// The corner is on the right side of the first `count` walls, and knows which of them it's on.
spec fn Corner.fits(self, region: Region, count: Int) -> Bool {
  @weights.parts.size == region.size
    and region.holds(count, vector_of(@weights))
    and every wall: Int {
      @walls.has(wall) == (0 <= wall < count and @height(region, wall) == 0)
    }
}

fn lone_criterion(region: Region, criterion: Int) -> Corner {
  proved require 0 <= criterion < region.size
  claim result.fits(region, region.size)
  claim every wall in 0..region.size { result.walls.has(wall) == (wall != criterion) }

  var walls = BitSet.new().complement(region.size)
  walls.remove(criterion)
  parts = List.filled_by(region.size, at => integer(if at == criterion { 1 } else { 0 }))
  weights = Weights.from_parts(parts) else panic("one of these parts is positive")
  proof heights_of_weights(region, weights)
  Corner { weights, walls }
}

// Two corners are the ends of an edge if no third one lies on all the walls that they share.
fn is_edge(corners: [Corner], shared: BitSet) -> Bool {
  corners.count(corner => corner.walls.has_all(shared)) == 2
}

// Returns the corner where the wall crosses the line between two others.
fn crossing(region: Region, wall: Size, inside: Corner, outside: Corner) -> Corner {
  proved require region.size <= wall < region.wall_count()
  proved require inside.fits(region, wall) and inside.height(region, wall) > 0
  proved require outside.fits(region, wall) and outside.height(region, wall) < 0
  claim result.fits(region, wall + 1)
  claim every other: Int {
    result.walls.has(other)
      == (other == wall or (inside.walls.has(other) and outside.walls.has(other)))
  }

  row = region.rows[wall - region.size]
  (above, below) = (inside.weights.weigh(row), outside.weights.weigh(row).neg())
  from_inside = add_multiple(constant_row(region.size, integer(0)), below, inside.weights.parts)
  parts = add_multiple(from_inside, above, outside.weights.parts)
  weights = in_lowest_terms(parts)
  proof crossing_heights(region, wall, inside.weights, outside.weights, parts, weights)

  var walls = copy inside.walls
  walls.retain_all(outside.walls)
  walls.add(wall)
  Corner { weights, walls }
}

// Returns the corners that are left once the wall is in place.
fn cut(region: Region, wall: Size, corners: [Corner]) -> List<Corner> {
  proved require region.size <= wall < region.wall_count()
  proved require every corner in corners { corner.fits(region, wall) }
  claim every corner in result { corner.fits(region, wall + 1) }

  var inside = List<Corner>(), outside = List<Corner>(), left = List<Corner>()
  for corner in corners {
    invariant every near in inside { near.fits(region, wall) and near.height(region, wall) > 0 }
    invariant every far in outside { far.fits(region, wall) and far.height(region, wall) < 0 }
    invariant every each in left { each.fits(region, wall + 1) }

    proof heights_of_weights(region, corner.weights)
    side = corner.weights.weigh(region.rows[wall - region.size]).compare(integer(0))
    prove corner.height(region, wall) == weighed(region.rows[wall - region.size], corner.weights)
    if side < 0 {
      outside.push(corner)
      continue
    }

    var kept = copy corner
    if side > 0 { inside.push(corner) } else { kept.walls.add(wall) }
    left.push(kept)
  }

  for near in inside {
    invariant every each in left { each.fits(region, wall + 1) }

    for far in outside {
      invariant every each in left { each.fits(region, wall + 1) }

      // An edge lies on at least this many walls, which rules out most pairs cheaply.
      if near.walls.count_shared(far.walls) < region.size - 2 { continue }
      var shared = copy near.walls
      shared.retain_all(far.walls)
      if is_edge(corners, shared) { left.push(crossing(region, wall, near, far)) }
    }
  }

  left
}

// Orders by the weight of the first criterion, highest first, then by the second, and so on.
fn comes_before(a: Weights, b: Weights) -> Bool {
  for at, part in a.parts {
    order = part.mul(b.whole).compare(b.parts[at].mul(a.whole))
    if order != 0 { return order > 0 }
  }

  false
}

// Returns none at all if the preferences are contradictory.
pub fn find_corners(card: Scorecard) -> List<Weights> {
  claim every corner in result { card.accepts(corner) }

  region = Region { size: card.criteria.size, rows: rows_of(card.preferences) }
  var corners = List.filled_by(region.size, criterion => lone_criterion(region, criterion))
  for wall in region.size..region.size + region.rows.size {
    invariant every corner in corners { corner.fits(region, wall) }

    corners = cut(region, wall, corners)
  }

  prove every corner in corners { card.accepts(corner.weights) } by {
    holds_if_acceptable(region, corner.weights)
  }

  var found = corners.map(corner => corner.weights)
  found.sort_with(comes_before)
  found
}
