// Why each cut keeps the list of corners right.
part of corners

spec fn Corner.vector(self) -> Vector { vector_of(@weights) }

spec fn Corner.height(self, region: Region, wall: Int) -> Int {
  region.height(wall, vector_of(@weights))
}

// The corner is on the right side of the first `count` walls, and knows which of them it's on.
spec fn Corner.fits(self, region: Region, count: Int) -> Bool {
  @weights.parts.size == region.size
    and region.holds(count, vector_of(@weights))
    and every wall: Int {
      @walls.has(wall) == (0 <= wall < count and @height(region, wall) == 0)
    }
}

// It lies on every wall that the other does.
spec fn Corner.is_on_all(self, other: Corner) -> Bool {
  every wall: Int {
    if other.walls.has(wall) { @walls.has(wall) }
  }
}

spec fn Corner.is_on_shared(self, a: Corner, b: Corner) -> Bool {
  every wall: Int {
    if a.walls.has(wall) and b.walls.has(wall) { @walls.has(wall) }
  }
}

// Of any two corners, each lies on a wall that the other doesn't.
spec fn are_apart(corners: [Corner]) -> Bool {
  every i, a in corners {
    every j, b in corners { i == j or not a.is_on_all(b) }
  }
}

spec fn are_neighbors(corners: [Corner], near: Int, far: Int) -> Bool {
  0 <= near < corners.size and 0 <= far < corners.size and every at, corner in corners {
    at == near or at == far or not corner.is_on_shared(corners[near], corners[far])
  }
}

spec fn has_no_repeats<T: Exact + Equal>(items: [T]) -> Bool {
  every i, a in items {
    every j, b in items { i == j or a != b }
  }
}

spec fn is_source(region: Region, wall: Int, corners: [Corner], source: Source) -> Bool {
  match source {
    :kept(at) => at < corners.size and corners[at].height(region, wall) >= 0
    :crossed(near, far) => are_neighbors(corners, near, far)
      and corners[near].height(region, wall) > 0
      and corners[far].height(region, wall) < 0
  }
}

// The corner is on just the walls that its source gives it.
spec fn Corner.comes_from(
  self,
  region: Region,
  wall: Int,
  corners: [Corner],
  source: Source,
) -> Bool {
  match source {
    :kept(at) => at < corners.size and every other: Int {
      @walls.has(other)
        == if other == wall {
          corners[at].height(region, wall) == 0
        } else {
          corners[at].walls.has(other)
        }
    }
    :crossed(near, far) => near < corners.size and far < corners.size and every other: Int {
      @walls.has(other)
        == (other == wall or (corners[near].walls.has(other) and corners[far].walls.has(other)))
    }
  }
}

// A blend of weights on either side of a wall, in the proportions that cancel there, lies on that
// wall and on just those others that they share.
proof fn crossing_heights(
  region: Region,
  wall: Int,
  inside: Weights,
  outside: Weights,
  parts: [Integer],
  blend: Weights,
) {
  spec row = region.rows[wall - region.size]
  spec (u, v, w) = (vector_of(inside), vector_of(outside), vector_of(blend))

  require region.size <= wall < region.wall_count()
  require inside.parts.size == region.size, outside.parts.size == region.size
  require parts.size == region.size, blend.parts.size == region.size
  require region.holds(wall, u) and region.height(wall, u) > 0
  require region.holds(wall, v) and region.height(wall, v) < 0
  require every i in 0..region.size {
    entry(parts, i)
      == -weighed(row, outside) * entry(inside.parts, i)
        + weighed(row, inside) * entry(outside.parts, i)
  }

  require any divisor: Integer { is_divided(parts, divisor.value(), blend) }

  claim region.is_between(wall, w, u, v) and region.height(wall, w) == 0

  total_of_weights(region, row, outside)
  spec (a, b) = (-region.height(wall, v), region.height(wall, u))
  prove every divisor: Integer {
    if is_divided(parts, divisor.value(), blend) {
      region.is_between(wall, w, u, v) and region.height(wall, w) == 0
    }
  } by {
    heights_blend(region, divisor.value(), w, a, u, b, v)
  }
}

proof fn stay_apart(
  region: Region,
  wall: Size,
  corners: [Corner],
  source: Source,
  corner: Corner,
  other_source: Source,
  other: Corner,
) {
  require are_apart(corners), every each in corners { not each.walls.has(wall) }
  require is_source(region, wall, corners, source), corner.comes_from(region, wall, corners, source)
  require is_source(region, wall, corners, other_source),
    other.comes_from(region, wall, corners, other_source)
  require corner.is_on_all(other)
  claim source == other_source

  // In each case, different sources would mean that two earlier corners weren't apart, or that an
  // edge had a third corner.
  match (source, other_source) {
    (:kept(at), :kept(other_at)) => { prove corners[at].is_on_all(corners[other_at]) }
    (:kept(at), :crossed(near, far)) => {
      prove corner.walls.has(wall)
      prove corners[at].is_on_shared(corners[near], corners[far])
    }
    (:crossed(near, far), :kept(at)) => {
      prove corners[near].is_on_all(corners[at]) and corners[far].is_on_all(corners[at])
    }
    (:crossed(near, far), :crossed(other_near, other_far)) => {
      prove corners[near].is_on_shared(corners[other_near], corners[other_far])
      prove corners[far].is_on_shared(corners[other_near], corners[other_far])
    }
  }
}
