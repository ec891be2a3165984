// How to get from a point of the region to one that's on more walls.
part of region

// Weights of the region, in any proportions.
pub spec fn Region.is_point(self, count: Int, v: Vector) -> Bool {
  @holds(count, v) and any axis in 0..@size { @height(axis, v) > 0 }
}

// `v` lies on every wall that `face` does.
pub spec fn Region.is_within(self, count: Int, v: Vector, face: Vector) -> Bool {
  every wall in 0..count {
    if @height(wall, face) == 0 { @height(wall, v) == 0 }
  }
}

// How many walls the vector isn't on. Each recursion here makes it smaller.
pub spec fn Region.slack(self, count: Int, v: Vector) -> Int {
  range_list(0, count).count(wall => @height(wall, v) != 0)
}

pub proof fn less_slack(region: Region, count: Int, v: Vector, face: Vector) {
  require region.is_within(count, v, face)
  claim region.slack(count, v) <= region.slack(count, face)
  claim region.is_within(count, face, v) or region.slack(count, v) < region.slack(count, face)

  if count > 0 { less_slack(region, count - 1, v, face) }
}

// A vector of the region that isn't a point is all zeros.
pub proof fn point_or_zero(region: Region, count: Int, row: [Integer], v: Vector) {
  require region.size <= count <= region.wall_count(), region.holds(count, v)
  require not region.is_point(count, v)
  claim region.total(row, v) == 0
  claim every wall in 0..region.wall_count() { region.height(wall, v) == 0 }

  heights_blend(region, 1, v, 0, v, 0, v)
}

pub spec fn Region.blend(self, a: Int, u: Vector, b: Int, v: Vector) -> Vector {
  opaque

  claim @is_blend(1, result, a, u, b, v)

  Vector { parts: range_list(0, @size).map(i => a * u.at(i) + b * v.at(i)) }
}

// The first wall that's met in moving from `start` against `direction`, or -1 if there's none.
spec fn Region.first_wall(self, count: Int, start: Vector, direction: Vector) -> Int {
  opaque

  claim result == -1 or (0 <= result < count and @height(result, direction) > 0)
  claim every wall in 0..count {
    if @height(wall, direction) > 0 {
      result >= 0
        and @height(result, start) * @height(wall, direction)
          <= @height(wall, start) * @height(result, direction)
    }
  }

  if count <= 0 { return -1 }
  (best, last) = (@first_wall(count - 1, start, direction), count - 1)
  if @height(last, direction) <= 0 { return best }
  if best == -1 { return last }
  if @height(best, start) * @height(last, direction)
      <= @height(last, start) * @height(best, direction) {
    return best
  }

  prove every wall in 0..last {
    if @height(wall, direction) > 0 {
      @height(last, start) * @height(wall, direction)
        <= @height(wall, start) * @height(last, direction)
    }
  } by {
    ratios_in_order(
      @height(last, start),
      @height(last, direction),
      @height(best, start),
      @height(best, direction),
      @height(wall, start),
      @height(wall, direction),
    )
  }

  last
}

proof fn ratios_in_order(a: Int, a_below: Int, b: Int, b_below: Int, c: Int, c_below: Int) {
  require a_below > 0, b_below > 0, c_below > 0
  require a * b_below <= b * a_below, b * c_below <= c * b_below
  claim a * c_below <= c * a_below
}

// `end` is `keep * start - away * direction`.
pub spec data Slide { keep: Int, away: Int, end: Vector }

// Moves from `start` against `direction`, until it meets another wall.
pub spec fn Region.slide(self, count: Int, start: Vector, direction: Vector) -> Slide {
  opaque

  require count <= @wall_count(), @holds(count, start), @is_within(count, direction, start)
  require any wall in 0..count { @height(wall, direction) > 0 }
  claim result.keep > 0 and result.away > 0
  claim @is_blend(1, result.end, result.keep, start, -result.away, direction)
  claim @holds(count, result.end) and @is_within(count, result.end, start)
  claim not @is_within(count, start, result.end)
  claim @slack(count, result.end) < @slack(count, start)

  met = @first_wall(count, start, direction)
  (keep, away) = (@height(met, direction), @height(met, start))
  end = @blend(keep, start, -away, direction)
  proof heights_blend(self, 1, end, keep, start, -away, direction)
  prove @height(met, end) == 0 and away > 0
  prove every wall in 0..count { @height(wall, end) >= 0 } by { cases @height(wall, direction) > 0 }
  proof less_slack(self, count, end, start)
  Slide { keep, away, end }
}

pub proof fn weights_are_point(region: Region, count: Int, weights: Weights) {
  require weights.parts.size == region.size, region.holds(count, vector_of(weights))
  claim region.is_point(count, vector_of(weights))

  heights_of_weights(region, weights)
}

// Slides away from `other`, which takes the point to the other side of the row from it.
pub spec fn Region.slide_away(
  self,
  count: Int,
  row: [Integer],
  start: Vector,
  other: Vector,
) -> Vector {
  opaque

  require @size <= count <= @wall_count(), @is_point(count, start), @is_point(count, other)
  require @is_within(count, other, start)
  require @total(row, start) != @total(row, other)
  require (@total(row, start) >= 0 >= @total(row, other))
    or (@total(row, start) <= 0 <= @total(row, other))
  claim @is_point(count, result) and @is_within(count, result, start)
  claim @slack(count, result) < @slack(count, start)
  claim if @total(row, start) > @total(row, other) {
    @total(row, result) > 0
  } else {
    @total(row, result) < 0
  }

  slide = @slide(count, start, other)
  proof totals_blend(self, row, 1, slide.end, slide.keep, start, -slide.away, other)
  prove @total(row, slide.end) != 0
  prove @is_point(count, slide.end) by {
    if not @is_point(count, slide.end) { point_or_zero(self, count, row, slide.end) }
  }

  slide.end
}

pub spec fn Region.are_opposite(self, wall: Int, u: Vector, v: Vector) -> Bool {
  (@height(wall, u) > 0 > @height(wall, v)) or (@height(wall, u) < 0 < @height(wall, v))
}

spec fn Region.distance(self, wall: Int, v: Vector) -> Int {
  max(@height(wall, v), -@height(wall, v))
}

// Where the wall crosses the line between two points.
pub spec fn Region.crossing(self, wall: Int, u: Vector, v: Vector) -> Vector {
  opaque

  require @size <= wall < @wall_count(),
    @is_point(wall, u),
    @is_point(wall, v),
    @are_opposite(wall, u, v)
  claim @is_blend(1, result, @distance(wall, v), u, @distance(wall, u), v)
  claim @is_point(wall, result) and @is_between(wall, result, u, v) and @height(wall, result) == 0

  (a, b) = (@distance(wall, v), @distance(wall, u))
  middle = @blend(a, u, b, v)
  proof heights_blend(self, 1, middle, a, u, b, v)
  proof positive_blend(self, wall, 1, middle, a, u, b, v)
  middle
}

// A third corner on the face of `same` and `opposite` makes a second crossing, to slide away from.
pub spec fn Region.slide_from_third(
  self,
  wall: Int,
  same: Vector,
  opposite: Vector,
  third: Vector,
) -> Vector {
  opaque

  require @size <= wall < @wall_count()
  require @is_point(wall, same), @is_point(wall, opposite), @is_point(wall, third)
  require @are_opposite(wall, same, opposite), @are_opposite(wall, third, opposite)
  require @is_within(wall, third, @crossing(wall, same, opposite))
  require not @is_within(wall, same, third), not @is_within(wall, third, same)
  claim @is_lower(wall, result, @crossing(wall, same, opposite))

  (first, second) = (@crossing(wall, same, opposite), @crossing(wall, third, opposite))
  slide = @slide(wall, first, second)
  (a, b, c) = (@distance(wall, opposite), @distance(wall, same), @distance(wall, third))
  proof heights_blend(self, 1, slide.end, slide.keep, first, -slide.away, second)
  proof heights_blend(self, 1, first, a, same, b, opposite)
  proof heights_blend(self, 1, second, a, third, c, opposite)

  // The end isn't all zeros: it's off a wall that just one of the two corners is on.
  (on, off) = if slide.keep * b >= slide.away * c { (third, same) } else { (same, third) }
  other = range_list(0, wall)
      .first_where(each => @height(each, on) == 0 and @height(each, off) != 0)
    else -1
  prove 0 <= other < wall and @height(other, on) == 0 and @height(other, off) > 0
  proof leaves_wall(
    slide.keep,
    slide.away,
    a,
    b,
    c,
    @height(other, same),
    @height(other, opposite),
    @height(other, third),
  )
  prove @height(other, slide.end) != 0
  prove @is_point(wall, slide.end) by {
    if not @is_point(wall, slide.end) { point_or_zero(self, wall, [], slide.end) }
  }

  slide.end
}

proof fn leaves_wall(
  keep: Int,
  away: Int,
  a: Int,
  b: Int,
  c: Int,
  same: Int,
  opposite: Int,
  third: Int,
) {
  require keep > 0, away > 0, a > 0, opposite >= 0
  require if keep * b >= away * c { third == 0 and same > 0 } else { same == 0 and third > 0 }
  claim keep * (a * same + b * opposite) != away * (a * third + c * opposite)
}
