// A point that's on few walls can move along them in several directions. This is Gaussian
// elimination: there's a direction for each criterion at first, and each wall takes away at most
// one.
part of region

// The direction changes the weight of `axis`, which the others in its list leave alone.
spec data Direction { axis: Int, vector: Vector }

spec fn Region.are_independent(self, directions: [Direction]) -> Bool {
  every i, a in directions {
    0 <= a.axis < @size
      and every j, b in directions { (@height(a.axis, b.vector) != 0) == (i == j) }
  }
}

spec fn Region.unit(self, axis: Int) -> Vector {
  opaque

  claim every i in 0..@size { (@height(i, result) != 0) == (i == axis) }

  Vector { parts: range_list(0, @size).map(i => if i == axis { 1 } else { 0 }) }
}

// Adds enough of `pivot` to the vector to put it on the wall.
spec fn Region.flattened(self, wall: Int, pivot: Vector, v: Vector) -> Vector {
  opaque

  require 0 <= wall < @wall_count(), @height(wall, pivot) != 0
  claim @height(wall, result) == 0
  claim every other in 0..@wall_count() {
    if @height(other, pivot) == 0 { (@height(other, result) == 0) == (@height(other, v) == 0) }
  }

  flat = @blend(@height(wall, pivot), v, -@height(wall, v), pivot)
  proof heights_blend(self, 1, flat, @height(wall, pivot), v, -@height(wall, v), pivot)
  flat
}

// Directions that stay on every wall that the point is on.
spec fn Region.directions_at(self, count: Int, point: Vector) -> [Direction] {
  opaque

  require 0 <= count <= @wall_count()
  claim result.size >= @size - (count - @slack(count, point))
  claim @are_independent(result)
  claim every each in result { @is_within(count, each.vector, point) }

  if count == 0 {
    return range_list(0, @size).map(axis => Direction { axis, vector: @unit(axis) })
  }

  (wall, before) = (count - 1, @directions_at(count - 1, point))
  if @height(wall, point) != 0 { return before }
  at = before.find_where(each => @height(wall, each.vector) != 0) else return before
  @eliminate(wall, point, before, at)
}

spec fn Region.eliminate(
  self,
  wall: Int,
  point: Vector,
  before: [Direction],
  at: Int,
) -> [Direction] {
  opaque

  require 0 <= wall < @wall_count(), 0 <= at < before.size, @height(wall, before[at].vector) != 0
  require @are_independent(before), every each in before { @is_within(wall, each.vector, point) }
  claim result.size == before.size - 1 and @are_independent(result)
  claim every each in result { @is_within(wall + 1, each.vector, point) }

  (pivot, rest) = (before[at].vector, before.without(at))
  prove @are_independent(rest)
  prove every each in rest {
    @height(each.axis, pivot) == 0 and @is_within(wall, each.vector, point)
  }

  rest.map(each => Direction { axis: each.axis, vector: @flattened(wall, pivot, each.vector) })
}

// `point` is on the wall `count`, and so is `lower`, which is on more of the walls before it.
pub spec fn Region.is_lower(self, count: Int, lower: Vector, point: Vector) -> Bool {
  @is_point(count, lower)
    and @height(count, lower) == 0
    and @is_within(count, lower, point)
    and @slack(count, lower) < @slack(count, point)
}

// Where the wall `count` crosses a face that's wider than an edge, there's room to slide along it.
pub spec fn Region.slide_along_wall(self, count: Int, point: Vector) -> Vector {
  opaque

  require @size <= count < @wall_count(), @is_point(count, point), @height(count, point) == 0
  require count - @slack(count, point) < @size - 2
  claim @is_lower(count, result, point)

  directions = @directions_at(count + 1, point)
  prove directions.size >= 2
  (fixed, free) = (directions[0], directions[1])
  prove @height(fixed.axis, point) > 0 and @height(fixed.axis, free.vector) == 0

  // This turns the direction around if that's what it takes to meet a wall.
  sign = if @height(free.axis, free.vector) > 0 { 1 } else { -1 }
  direction = @blend(sign, free.vector, 0, point)
  proof heights_blend(self, 1, direction, sign, free.vector, 0, point)
  prove @height(free.axis, direction) > 0 and @is_within(count + 1, direction, point)

  slide = @slide(count, point, direction)
  proof heights_blend(self, 1, slide.end, slide.keep, point, -slide.away, direction)
  prove @height(fixed.axis, slide.end) > 0
  slide.end
}
