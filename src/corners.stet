// Finds the corners of the region of acceptable weights, by the double description method.
//
// It starts with the corners that put all the weight on one criterion, and cuts the region with one
// row at a time. A cut drops the corners on its wrong side, and adds one on each edge that it
// crosses. A row that would drop none is passed over.
part proofs/corners, proofs/complete, proofs/listed

import big { Integer }
import ./cut_order { tightest_first }
import ./fraction { integer }
import ./region {
  Region, Vector, heights_blend, heights_of_weights, holds_if_acceptable, less_slack, point_or_zero,
  same_heights, total_of_weights, totals_blend, vector_of, weights_are_point,
}
import ./repeats { without_repeats }
import ./scorecard { Scorecard, rows_of }
import ./search { none_negative }
import ./walls { Walls }
import ./weights {
  Row, Weights, add_multiple, constant_row, entry, in_lowest_terms, is_divided, weighed,
}

// `walls` has the limits that the corner lies exactly on, as region.stet numbers them.
data Corner { weights: Weights, walls: Walls }

fn lone_criterion(region: Region, criterion: Int) -> Corner {
  proved require 0 <= criterion < region.size
  claim result.fits(region, region.size)
  claim every wall in 0..region.size { result.walls.has(wall) == (wall != criterion) }

  var walls = Walls()
  for wall in 0..region.size {
    invariant every other: Int {
      walls.has(other) == (0 <= other < wall and other != criterion)
    }

    if wall != criterion { walls.add(wall) }
  }

  parts = List.filled_by(region.size, at => integer(if at == criterion { 1 } else { 0 }))
  weights = Weights.from_parts(parts) else panic("one of these parts is positive")
  proof heights_of_weights(region, weights)
  Corner { weights, walls }
}

// Where a corner comes from, after a cut. The numbers are positions in the list before it.
type Source = kept(Size) | crossed(inside: Size, outside: Size)

// Two corners are the ends of an edge if no third one lies on all the walls that they share.
fn is_edge(corners: [Corner], near: Size, far: Size) -> Bool {
  claim result == are_neighbors(corners, near, far)

  shared = corners[near].walls.shared_with(corners[far].walls)
  for at, corner in corners {
    if corner.walls.has_all(shared) and at != near and at != far { return false }
  }

  true
}

// Returns the edges from one corner to any of those that are outside.
fn edges_from(region: Region, corners: [Corner], near: Size, outside: [Size]) -> List<Source> {
  proved require has_no_repeats(outside)
  claim has_no_repeats(result)
  claim every source in result {
    source is :crossed(start, far)
      and start == near
      and outside.has(far)
      and are_neighbors(corners, near, far)
  }

  claim every wall: Size {
    every far in outside {
      if are_neighbors(corners, near, far) and shares_enough(region, wall, corners, near, far) {
        result.has(:crossed(near, far))
      }
    }
  }

  var edges = List<Source>()
  walls = corners[near].walls
  for at, far in outside {
    invariant every source in edges {
      source is :crossed(start, end)
        and start == near
        and outside[..at].has(end)
        and are_neighbors(corners, near, end)
    }

    // An edge lies on at least this many walls, which rules out most pairs cheaply.
    if walls.count_shared(corners[far].walls) < region.size - 2 { continue }
    if is_edge(corners, near, far) { edges.push(:crossed(near, far)) }
  }

  edges
}

// Returns 1 if the corner is inside the wall, 0 if it's on it, and -1 if it's outside.
fn Corner.side(self, region: Region, wall: Size) -> Int {
  proved require region.size <= wall < region.wall_count() and @weights.parts.size == region.size
  claim (result > 0) == (@height(region, wall) > 0) and (result < 0) == (@height(region, wall) < 0)

  row = region.rows[wall - region.size]
  proof total_of_weights(region, row, @weights)
  @weights.weigh(row).compare(integer(0))
}

// Returns the corners that the wall doesn't cut off, and the edges that it crosses.
fn find_sources(region: Region, wall: Size, corners: [Corner]) -> List<Source> {
  proved require region.size <= wall < region.wall_count()
  proved require every corner in corners { corner.fits(region, wall) }
  claim has_no_repeats(result)
  claim every source in result { is_source(region, wall, corners, source) }
  claim every source: Source {
    if is_sought(region, wall, corners, source) { result.has(source) }
  }

  var sources = List<Source>(), inside = List<Size>(), outside = List<Size>()
  for at, corner in corners {
    invariant has_no_repeats(sources) and has_no_repeats(inside) and has_no_repeats(outside)
    invariant every near in inside { near < at and corners[near].height(region, wall) > 0 }
    invariant every far in outside { far < at and corners[far].height(region, wall) < 0 }
    invariant every source in sources {
      source is :kept(done) and done < at and corners[done].height(region, wall) >= 0
    }

    invariant every done in 0..at {
      if corners[done].height(region, wall) < 0 {
        outside.has(done)
      } else {
        sources.has(:kept(done))
      }
    }

    invariant every done in 0..at {
      if corners[done].height(region, wall) > 0 { inside.has(done) }
    }

    side = corner.side(region, wall)
    if side > 0 { inside.push(at) }
    if side < 0 { outside.push(at) } else { sources.push(:kept(at)) }
  }

  for at, near in inside {
    invariant every source in sources {
      if source is :crossed(start, _) { inside[..at].has(start) }
    }

    invariant every source: Source {
      if is_sought(region, wall, corners, source) {
        sources.has(source) or (source is :crossed(start, _) and inside[at..].has(start))
      }
    }

    sources.append(edges_from(region, corners, near, outside))
  }

  sources
}

// Returns the corner where the wall crosses the line between two others.
fn crossing(region: Region, wall: Size, inside: Corner, outside: Corner) -> Corner {
  proved require region.size <= wall < region.wall_count()
  proved require inside.fits(region, wall) and inside.height(region, wall) > 0
  proved require outside.fits(region, wall) and outside.height(region, wall) < 0
  claim result.fits(region, wall + 1)
  claim every other: Int {
    result.walls.has(other)
      == (other == wall or (inside.walls.has(other) and outside.walls.has(other)))
  }

  row = region.rows[wall - region.size]
  (above, below) = (inside.weights.weigh(row), outside.weights.weigh(row).neg())
  from_inside = add_multiple(constant_row(region.size, integer(0)), below, inside.weights.parts)
  parts = add_multiple(from_inside, above, outside.weights.parts)
  weights = in_lowest_terms(parts)
  proof crossing_heights(region, wall, inside.weights, outside.weights, parts, weights)

  var walls = inside.walls.shared_with(outside.walls)
  walls.add(wall)
  Corner { weights, walls }
}

fn corner_from(region: Region, wall: Size, corners: [Corner], source: Source) -> Corner {
  proved require region.size <= wall < region.wall_count()
  proved require every corner in corners { corner.fits(region, wall) }
  proved require is_source(region, wall, corners, source)
  claim result.fits(region, wall + 1) and result.comes_from(region, wall, corners, source)

  match source {
    :crossed(near, far) => crossing(region, wall, corners[near], corners[far])
    :kept(at) => {
      var corner = corners[at]
      if corner.side(region, wall) == 0 { corner.walls.add(wall) }
      corner
    }
  }
}

// Returns the corners that are left once the wall is in place.
fn cut(region: Region, wall: Size, corners: [Corner]) -> List<Corner> {
  proved require wall < region.wall_count() and are_corners(region, wall, corners)

  // A wall that cuts nothing off would still slow every later cut, since corners that share it look
  // more like the ends of an edge.
  proved require any corner in corners { corner.height(region, wall) < 0 }
  claim are_corners(region, wall + 1, result)

  sources = find_sources(region, wall, corners)
  left = sources.map(source => corner_from(region, wall, corners, source))
  prove every i in 0..left.size {
    every j in 0..left.size {
      if left[i].is_on_all(left[j]) { sources[i] == sources[j] }
    }
  } by {
    stay_apart(region, wall, corners, sources[i], left[i], sources[j], left[j])
  }

  prove every point: Vector {
    if region.is_point(wall + 1, point) {
      any corner in left { region.is_within(wall + 1, corner.vector(), point) }
    }
  } by {
    cut_reaches(region, wall, corners, sources, left, point)
  }

  left
}

fn cuts_any_off(row: Row, corners: [Corner]) -> Bool {
  claim result == any corner in corners { weighed(row, corner.weights) < 0 }

  for corner in corners {
    if corner.weights.weigh(row).compare(integer(0)) < 0 { return true }
  }

  false
}

// Orders by the weight of the first criterion, highest first, then by the second, and so on.
fn comes_before(a: Weights, b: Weights) -> Bool {
  for at, part in a.parts {
    order = part.mul(b.whole).compare(b.parts[at].mul(a.whole))
    if order != 0 { return order > 0 }
  }

  false
}

spec fn are_same(a: Weights, b: Weights) -> Bool {
  a.parts.size == b.parts.size and every i in 0..a.parts.size {
    entry(a.parts, i) * b.whole.value() == entry(b.parts, i) * a.whole.value()
  }
}

spec fn are_all_different(corners: [Weights]) -> Bool {
  every i, a in corners {
    every j, b in corners { i == j or not are_same(a, b) }
  }
}

// Wherever `weights` has a zero or meets a preference with nothing to spare, so does `other`.
spec fn is_at_same_limits(card: Scorecard, weights: Weights, other: Weights) -> Bool {
  every i in 0..card.criteria.size {
    if entry(weights.parts, i) == 0 { entry(other.parts, i) == 0 }
  }
    and every preference in card.preferences {
      every row in preference.rows {
        if weighed(row, weights) == 0 { weighed(row, other) == 0 }
      }
    }
}

// A corner is acceptable, and is pinned down by the limits that it's at.
spec fn is_corner(card: Scorecard, weights: Weights) -> Bool {
  card.accepts(weights) and every other: Weights {
    if card.accepts(other) and is_at_same_limits(card, weights, other) { are_same(weights, other) }
  }
}

// The list has every corner once, and nothing else.
pub spec fn are_true_corners(card: Scorecard, listed: [Weights]) -> Bool {
  every corner in listed { is_corner(card, corner) }
    and are_all_different(listed)
    and every weights: Weights {
      if is_corner(card, weights) {
        any corner in listed { are_same(weights, corner) }
      }
    }
}

// A team that only looks at the corners misses nothing: no acceptable weights break a limit that
// they all meet.
pub spec fn hide_nothing(card: Scorecard, listed: [Weights]) -> Bool {
  every limit: Row {
    every weights: Weights {
      if card.accepts(weights) and weighed(limit, weights) < 0 {
        any corner in listed { weighed(limit, corner) < 0 }
      }
    }
  }
}

// Returns none at all if the preferences are contradictory.
pub fn find_corners(card: Scorecard) -> List<Weights> {
  claim are_true_corners(card, result)
  claim hide_nothing(card, result)

  var region = Region { size: card.criteria.size, rows: [] }
  var corners = List.filled_by(region.size, criterion => lone_criterion(region, criterion))
  proof first_corners(region, corners)
  rows = tightest_first(rows_of(without_repeats(card.preferences)))
  for at, row in rows {
    // These are the corners of the region that the walls so far enclose.
    invariant are_corners(region, region.wall_count(), corners)
    invariant region.size == card.criteria.size and stands_for(region, rows[..at])

    if not cuts_any_off(row, corners) {
      proof met_at_corners(region, corners, row)
      continue
    }

    spec before = region
    wall = region.size + region.rows.size
    region.rows.push(row)
    proof before_cut(before, region, row, corners)
    corners = cut(region, wall, corners)
  }

  var found = corners.map(corner => corner.weights)
  proof last_corners(card, region, corners, found)
  found.sort_with(comes_before)
  found
}
