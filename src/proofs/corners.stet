// Why each cut keeps the list of corners right.
part of corners

// A blend of weights on either side of a wall, in the proportions that cancel there, lies on that
// wall and on just those others that they share.
proof fn crossing_heights(
  region: Region,
  wall: Int,
  inside: Weights,
  outside: Weights,
  parts: [Integer],
  blend: Weights,
) {
  spec row = region.rows[wall - region.size]
  spec (u, v, w) = (vector_of(inside), vector_of(outside), vector_of(blend))

  require region.size <= wall < region.wall_count()
  require inside.parts.size == region.size, outside.parts.size == region.size
  require parts.size == region.size, blend.parts.size == region.size
  require region.holds(wall, u) and region.height(wall, u) > 0
  require region.holds(wall, v) and region.height(wall, v) < 0
  require every i in 0..region.size {
    entry(parts, i)
      == -weighed(row, outside) * entry(inside.parts, i)
        + weighed(row, inside) * entry(outside.parts, i)
  }

  require any divisor: Integer { is_divided(parts, divisor.value(), blend) }

  claim region.is_between(wall, w, u, v) and region.height(wall, w) == 0

  total_of_weights(region, row, inside)
  total_of_weights(region, row, outside)
  spec (a, b) = (-region.height(wall, v), region.height(wall, u))
  prove a == -weighed(row, outside) and b == weighed(row, inside)
  prove every divisor: Integer {
    if is_divided(parts, divisor.value(), blend) {
      region.is_between(wall, w, u, v) and region.height(wall, w) == 0
    }
  } by {
    heights_blend(region, divisor.value(), w, a, u, b, v)
    positive_blend(region, wall, divisor.value(), w, a, u, b, v)
    prove divisor.value() * region.height(wall, w) == 0
  }
}
