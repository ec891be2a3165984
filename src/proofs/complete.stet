// Why no corner is missed, and none is spare.
part of corners

// Every face of the region has one of the corners on it.
spec fn reach_every_face(region: Region, count: Int, corners: [Corner]) -> Bool {
  every point: Vector {
    if region.is_point(count, point) {
      any corner in corners { region.is_within(count, corner.vector(), point) }
    }
  }
}

// This is what each cut keeps true.
spec fn are_corners(region: Region, count: Int, corners: [Corner]) -> Bool {
  region.size <= count <= region.wall_count()
    and every corner in corners { corner.fits(region, count) }
    and are_apart(corners)
    and reach_every_face(region, count, corners)
}

spec fn corner_within(region: Region, count: Int, corners: [Corner], point: Vector) -> Int {
  opaque

  require are_corners(region, count, corners), region.is_point(count, point)
  claim 0 <= result < corners.size and region.is_within(count, corners[result].vector(), point)

  corners.find_where(corner => region.is_within(count, corner.vector(), point)) else -1
}

spec fn have_same_sign(a: Int, b: Int) -> Bool { (a > 0 and b > 0) or (a < 0 and b < 0) }

// Finds a corner on the point's face that's on the same side of the row. Sliding away from a corner
// that isn't only takes the point farther to that side.
spec fn corner_beside(
  region: Region,
  count: Int,
  corners: [Corner],
  row: [Integer],
  point: Vector,
) -> Int {
  opaque

  require are_corners(region, count, corners), region.is_point(count, point)
  require region.total(row, point) != 0
  claim 0 <= result < corners.size and region.is_within(count, corners[result].vector(), point)
  claim have_same_sign(region.total(row, corners[result].vector()), region.total(row, point))
  decreases region.slack(count, point)

  at = corner_within(region, count, corners, point)
  corner = corners[at].vector()
  if have_same_sign(region.total(row, corner), region.total(row, point)) { return at }

  proof weights_are_point(region, count, corners[at].weights)
  next = region.slide_away(count, row, point, corner)
  corner_beside(region, count, corners, row, next)
}

// The search only looks at pairs that share this many walls.
spec fn shares_enough(region: Region, count: Int, corners: [Corner], near: Int, far: Int) -> Bool {
  0 <= near < corners.size
    and 0 <= far < corners.size
    and corners[near].walls.shared_below(corners[far].walls, count) >= region.size - 2
}

spec fn is_sought(region: Region, wall: Int, corners: [Corner], source: Source) -> Bool {
  is_source(region, wall, corners, source)
    and (if source is :crossed(near, far) { shares_enough(region, wall, corners, near, far) })
}

// The corner that comes from the source is on the point's face.
spec fn leads_within(
  region: Region,
  wall: Int,
  corners: [Corner],
  source: Source,
  point: Vector,
) -> Bool {
  match source {
    :kept(at) => at < corners.size and region.is_within(wall + 1, corners[at].vector(), point)
    :crossed(near, far) => near < corners.size
      and far < corners.size
      and region.is_within(wall, corners[near].vector(), point)
      and region.is_within(wall, corners[far].vector(), point)
  }
}

// Finds a source for a point on the new wall. Its face has a corner on that wall, or else one on
// each side. If those aren't the ends of an edge, the point can slide to a smaller face.
spec fn source_on_wall(region: Region, wall: Int, corners: [Corner], point: Vector) -> Source {
  opaque

  require are_corners(region, wall, corners), wall < region.wall_count(), corners.size <= 1 << 48
  require region.is_point(wall, point), region.height(wall, point) == 0
  claim is_sought(region, wall, corners, result)
    and leads_within(region, wall, corners, result, point)
  decreases region.slack(wall, point)

  on_wall = corners.find_where(corner => region.is_within(wall + 1, corner.vector(), point))
  if on_wall is some(at) { return :kept(at) }

  row = region.rows[wall - region.size]
  first = corner_within(region, wall, corners, point)
  proof weights_are_point(region, wall, corners[first].weights)
  prove corners[first].height(region, wall) != 0
  prove region.total(row, point) == 0 and region.total(row, corners[first].vector()) != 0
  second = corner_beside(
    region,
    wall,
    corners,
    row,
    region.slide_away(wall, row, point, corners[first].vector()),
  )
  proof weights_are_point(region, wall, corners[second].weights)
  (near, far) = if corners[first].height(region, wall) > 0 {
    (first, second)
  } else {
    (second, first)
  }

  prove corners[near].height(region, wall) > 0 and corners[far].height(region, wall) < 0
  if are_neighbors(corners, near, far) and shares_enough(region, wall, corners, near, far) {
    return :crossed(near, far)
  }

  lower = below_crossing(region, wall, corners, near, far, point)
  source_on_wall(region, wall, corners, lower)
}

spec fn below_crossing(
  region: Region,
  wall: Int,
  corners: [Corner],
  near: Int,
  far: Int,
  point: Vector,
) -> Vector {
  opaque

  require are_corners(region, wall, corners), wall < region.wall_count()
  require 0 <= near < corners.size, corners[near].height(region, wall) > 0
  require 0 <= far < corners.size, corners[far].height(region, wall) < 0
  require region.is_within(wall, corners[near].vector(), point)
  require region.is_within(wall, corners[far].vector(), point)
  require every corner in corners {
    if region.is_within(wall, corner.vector(), point) { corner.height(region, wall) != 0 }
  }

  require not (are_neighbors(corners, near, far)
    and shares_enough(region, wall, corners, near, far))
  claim region.is_lower(wall, result, point)

  (u, v) = (corners[near].vector(), corners[far].vector())
  proof weights_are_point(region, wall, corners[near].weights)
  proof weights_are_point(region, wall, corners[far].weights)
  if not shares_enough(region, wall, corners, near, far) {
    middle = region.crossing(wall, u, v)
    proof less_slack(region, wall, middle, point)
    proof shared_or_slack(region, wall, corners[near].walls, corners[far].walls, middle)
    return region.slide_along_wall(wall, middle)
  }

  third = range_list(0, corners.size).first_where(at => {
    at != near and at != far and corners[at].is_on_shared(corners[near], corners[far])
  }) else -1

  prove 0 <= third < corners.size
  w = corners[third].vector()
  proof weights_are_point(region, wall, corners[third].weights)
  prove region.is_within(wall, w, point)
  prove region.height(wall, w) != 0

  (same, opposite) = if region.height(wall, w) > 0 { (near, far) } else { (far, near) }
  prove not corners[same].is_on_all(corners[third]) and not corners[third].is_on_all(corners[same])
  prove not region.is_within(wall, corners[same].vector(), w)
  prove not region.is_within(wall, w, corners[same].vector())
  middle = region.crossing(wall, corners[same].vector(), corners[opposite].vector())
  proof less_slack(region, wall, middle, point)
  region.slide_from_third(wall, corners[same].vector(), corners[opposite].vector(), w)
}

proof fn shared_or_slack(region: Region, count: Int, a: Walls, b: Walls, point: Vector) {
  require count >= 0
  require every wall in 0..count {
    (a.has(wall) and b.has(wall)) == (region.height(wall, point) == 0)
  }

  claim a.shared_below(b, count) == count - region.slack(count, point)

  if count > 0 { shared_or_slack(region, count - 1, a, b, point) }
}

proof fn cut_reaches(
  region: Region,
  wall: Int,
  corners: [Corner],
  sources: [Source],
  left: [Corner],
  point: Vector,
) {
  require are_corners(region, wall, corners), wall < region.wall_count(), corners.size <= 1 << 48
  require every source: Source {
    if is_sought(region, wall, corners, source) { sources.has(source) }
  }

  require left.size == sources.size and every at, corner in left {
    corner.fits(region, wall + 1) and corner.comes_from(region, wall, corners, sources[at])
  }

  require region.is_point(wall + 1, point)
  claim any corner in left { region.is_within(wall + 1, corner.vector(), point) }

  spec source: Source = if region.height(wall, point) == 0 {
    source_on_wall(region, wall, corners, point)
  } else {
    :kept(corner_beside(region, wall, corners, region.rows[wall - region.size], point))
  }

  prove is_sought(region, wall, corners, source)
    and leads_within(region, wall, corners, source, point)
  spec at = sources.find(source) else -1
  prove 0 <= at < left.size and region.is_within(wall + 1, left[at].vector(), point)
}

// This is where the cuts start: a point that weights a criterion has that one's corner on its face.
proof fn first_corners(region: Region, corners: [Corner]) {
  require corners.size == region.size and every at, corner in corners {
    corner.fits(region, region.size)
      and every wall in 0..region.size { corner.walls.has(wall) == (wall != at) }
  }

  claim are_corners(region, region.size, corners)

  prove every point: Vector {
    every axis in 0..region.size {
      if region.height(axis, point) > 0 {
        region.is_within(region.size, corners[axis].vector(), point)
      }
    }
  }
}

// A row that every corner meets is met in the whole region.
proof fn met_at_points(region: Region, corners: [Corner], row: [Integer], point: Vector) {
  spec count = region.wall_count()

  require are_corners(region, count, corners), region.holds(count, point)
  require every corner in corners { weighed(row, corner.weights) >= 0 }

  claim region.total(row, point) >= 0

  if not region.is_point(count, point) {
    point_or_zero(region, count, row, point)
  } else if region.total(row, point) < 0 {
    spec at = corner_beside(region, count, corners, row, point)
    total_of_weights(region, row, corners[at].weights)
  }
}

proof fn met_at_corners(region: Region, corners: [Corner], row: [Integer]) {
  require are_corners(region, region.wall_count(), corners)
  require every corner in corners { weighed(row, corner.weights) >= 0 }
  claim every weights: Weights {
    if weights.parts.size == region.size and none_negative(region.rows, weights) {
      weighed(row, weights) >= 0
    }
  } by {
    total_of_weights(region, row, weights)
    met_at_points(region, corners, row, vector_of(weights))
  }
}

// Adding a row changes nothing about the walls before it.
proof fn before_cut(before: Region, region: Region, row: Row, corners: [Corner]) {
  spec wall = before.wall_count()

  require region.size == before.size, region.rows == before.rows + [row]
  require are_corners(before, wall, corners)

  claim are_corners(region, wall, corners)
  claim every corner in corners { corner.height(region, wall) == weighed(row, corner.weights) } by {
    heights_of_weights(region, corner.weights)
  }

  same_heights(before, region, row)
}
