// From what the cuts keep true to what `find_corners` claims.
part of corners

// The region has some of these rows, and weights that meet those meet them all.
spec fn stands_for(region: Region, rows: [Row]) -> Bool {
  every row in region.rows { rows.has(row) } and every weights: Weights {
    if weights.parts.size == region.size and none_negative(region.rows, weights) {
      none_negative(rows, weights)
    }
  }
}

spec fn is_region_of(card: Scorecard, region: Region) -> Bool {
  region.size == card.criteria.size
    and every row in region.rows {
      any preference in card.preferences { preference.rows.has(row) }
    }
    and every weights: Weights {
      if weights.parts.size == region.size and none_negative(region.rows, weights) {
        card.accepts(weights)
      }
    }
}

proof fn accepts_points(card: Scorecard, region: Region, weights: Weights) {
  require is_region_of(card, region), weights.parts.size == region.size
  claim card.accepts(weights) == region.holds(region.wall_count(), vector_of(weights))
  claim if card.accepts(weights) { region.is_point(region.wall_count(), vector_of(weights)) }

  holds_if_acceptable(region, weights)
}

proof fn limits_are_walls(card: Scorecard, region: Region, weights: Weights, other: Weights) {
  require is_region_of(card, region),
    weights.parts.size == region.size,
    other.parts.size == region.size
  require is_at_same_limits(card, weights, other)
  claim region.is_within(region.wall_count(), vector_of(other), vector_of(weights))

  heights_of_weights(region, weights)
  heights_of_weights(region, other)
  prove every wall in region.size..region.wall_count() {
    region.height(wall, vector_of(weights)) == weighed(region.rows[wall - region.size], weights)
      and region.height(wall, vector_of(other)) == weighed(region.rows[wall - region.size], other)
  }
}

// This covers the rows that were passed over too. If the weights only just met one and the other
// weights did better, sliding away from those would break it without leaving the region.
proof fn walls_are_limits(
  card: Scorecard,
  region: Region,
  corners: [Corner],
  weights: Weights,
  other: Weights,
) {
  spec count = region.wall_count()

  require is_region_of(card, region), are_corners(region, count, corners)
  require card.accepts(weights), card.accepts(other)
  require every corner in corners { card.accepts(corner.weights) }
  require region.is_within(count, vector_of(other), vector_of(weights))

  claim is_at_same_limits(card, weights, other)

  accepts_points(card, region, weights)
  accepts_points(card, region, other)
  heights_of_weights(region, other)
  spec (u, v) = (vector_of(weights), vector_of(other))
  spec slide = region.slide(count, u, v)
  prove every preference in card.preferences {
    every row in preference.rows {
      if weighed(row, weights) == 0 { weighed(row, other) == 0 }
    }
  } by {
    total_of_weights(region, row, weights)
    total_of_weights(region, row, other)
    totals_blend(region, row, 1, slide.end, slide.keep, u, -slide.away, v)
    met_at_points(region, corners, row, slide.end)
  }
}

proof fn same_walls(region: Region, a: Corner, b: Corner) {
  require a.fits(region, region.wall_count()), b.fits(region, region.wall_count())
  require are_same(a.weights, b.weights)
  claim a.is_on_all(b)

  heights_blend(
    region,
    b.weights.whole.value(),
    vector_of(a.weights),
    a.weights.whole.value(),
    vector_of(b.weights),
    0,
    vector_of(b.weights),
  )
}

// Sliding away from other weights on a corner's walls can't reach a point, since the corner on that
// point's face wouldn't be apart from this one. So it reaches zero, and they're the same weights.
proof fn is_pinned(region: Region, corners: [Corner], at: Int, other: Weights) {
  spec count = region.wall_count()

  require are_corners(region, count, corners), 0 <= at < corners.size
  require other.parts.size == region.size, region.is_point(count, vector_of(other))
  require region.is_within(count, vector_of(other), corners[at].vector())

  claim are_same(corners[at].weights, other)

  spec slide = region.slide(count, corners[at].vector(), vector_of(other))
  if region.is_point(count, slide.end) {
    spec lower = corner_within(region, count, corners, slide.end)
    prove corners[lower].is_on_all(corners[at])

    // That corner is on more walls than this one, so this can't happen.
    prove false
  }

  proportional(slide.keep, corners[at].weights, slide.away, other)
}

proof fn proportional(a_times: Int, a: Weights, b_times: Int, b: Weights) {
  require a_times > 0, a.parts.size == b.parts.size
  require every i in 0..a.parts.size { a_times * entry(a.parts, i) == b_times * entry(b.parts, i) }
  claim are_same(a, b)

  proportional_sums(a_times, a, b_times, b, a.parts.size)
}

proof fn proportional_sums(a_times: Int, a: Weights, b_times: Int, b: Weights, count: Int) {
  require count >= 0
  require every i in 0..count { a_times * entry(a.parts, i) == b_times * entry(b.parts, i) }
  claim a_times * range_list(0, count).sum(i => entry(a.parts, i))
    == b_times * range_list(0, count).sum(i => entry(b.parts, i))

  if count > 0 { proportional_sums(a_times, a, b_times, b, count - 1) }
}

proof fn last_corners(card: Scorecard, region: Region, corners: [Corner], listed: [Weights]) {
  spec count = region.wall_count()

  require is_region_of(card, region), are_corners(region, count, corners)
  require listed.size == corners.size
    and every at, corner in corners { listed[at] == corner.weights }

  claim are_true_corners(card, listed) and hide_nothing(card, listed)

  prove every at, corner in listed { is_corner(card, corner) } by {
    prove every other: Weights {
      if card.accepts(other) and is_at_same_limits(card, corner, other) { are_same(corner, other) }
    } by {
      accepts_points(card, region, other)
      limits_are_walls(card, region, corner, other)
      is_pinned(region, corners, at, other)
    }
  }

  prove every i, a in listed {
    every j, b in listed {
      if are_same(a, b) { i == j }
    }
  } by {
    same_walls(region, corners[i], corners[j])
  }

  prove every weights: Weights {
    if is_corner(card, weights) {
      any corner in listed { are_same(weights, corner) }
    }
  } by {
    spec at = corner_within(region, count, corners, vector_of(weights))
    walls_are_limits(card, region, corners, weights, listed[at])
  }

  prove every limit: Row {
    every weights: Weights {
      if card.accepts(weights) and weighed(limit, weights) < 0 {
        any corner in listed { weighed(limit, corner) < 0 }
      }
    }
  } by {
    accepts_points(card, region, weights)
    total_of_weights(region, limit, weights)
    spec at = corner_beside(region, count, corners, limit, vector_of(weights))
    total_of_weights(region, limit, listed[at])
  }
}
