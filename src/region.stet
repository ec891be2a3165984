// The terms in which the corners are proved.
//
// The region is bounded by walls. Wall i, for each criterion i, is where that weight is zero, and
// the rows are numbered after those. A `count` means that only the walls below it are in place yet.
part proofs/sliding, proofs/directions

import big { Integer }
import ./search { none_negative }
import ./weights { Row, Weights, entry, weighed }

pub data Region { size: Size, rows: List<Row> }

pub spec fn Region.wall_count(self) -> Int { @size + @rows.size }

// Parts of any size and any sign. It may be a weighting, or a direction to move in.
pub spec data Vector { parts: List<Int> }

pub spec fn Vector.at(self, i: Int) -> Int {
  if 0 <= i < @parts.size { @parts[i] } else { 0 }
}

pub spec fn vector_of(weights: Weights) -> Vector {
  opaque

  claim every i in 0..weights.parts.size { result.at(i) == entry(weights.parts, i) }

  Vector { parts: weights.parts.map(part => part.value()) }
}

pub spec fn Region.total(self, row: [Integer], v: Vector) -> Int {
  opaque
  range_list(0, @size).sum(i => entry(row, i) * v.at(i))
}

// How far the vector is on the wall's acceptable side. It's zero on the wall.
pub spec fn Region.height(self, wall: Int, v: Vector) -> Int {
  opaque
  if @size <= wall < @wall_count() { @total(@rows[wall - @size], v) } else { v.at(wall) }
}

pub spec fn Region.holds(self, count: Int, v: Vector) -> Bool {
  every wall in 0..count { @height(wall, v) >= 0 }
}

// `scale * w` is `a * u + b * v`.
pub spec fn Region.is_blend(
  self,
  scale: Int,
  w: Vector,
  a: Int,
  u: Vector,
  b: Int,
  v: Vector,
) -> Bool {
  every i in 0..@size { scale * w.at(i) == a * u.at(i) + b * v.at(i) }
}

pub proof fn totals_blend(
  region: Region,
  row: [Integer],
  scale: Int,
  w: Vector,
  a: Int,
  u: Vector,
  b: Int,
  v: Vector,
) {
  require region.is_blend(scale, w, a, u, b, v)
  claim scale * region.total(row, w) == a * region.total(row, u) + b * region.total(row, v)

  sums_blend(row, scale, w, a, u, b, v, region.size)
}

proof fn sums_blend(
  row: [Integer],
  scale: Int,
  w: Vector,
  a: Int,
  u: Vector,
  b: Int,
  v: Vector,
  size: Int,
) {
  require size >= 0
  require every i in 0..size { scale * w.at(i) == a * u.at(i) + b * v.at(i) }
  claim scale * range_list(0, size).sum(i => entry(row, i) * w.at(i))
    == a * range_list(0, size).sum(i => entry(row, i) * u.at(i))
      + b * range_list(0, size).sum(i => entry(row, i) * v.at(i))

  if size > 0 {
    sums_blend(row, scale, w, a, u, b, v, size - 1)
    spec last = size - 1
    prove entry(row, last) * (scale * w.at(last))
      == entry(row, last) * (a * u.at(last) + b * v.at(last))
  }
}

pub proof fn heights_blend(
  region: Region,
  scale: Int,
  w: Vector,
  a: Int,
  u: Vector,
  b: Int,
  v: Vector,
) {
  require region.is_blend(scale, w, a, u, b, v)
  claim every wall in 0..region.wall_count() {
    scale * region.height(wall, w) == a * region.height(wall, u) + b * region.height(wall, v)
  } by {
    if wall >= region.size {
      totals_blend(region, region.rows[wall - region.size], scale, w, a, u, b, v)
    }
  }
}

pub proof fn total_of_weights(region: Region, row: [Integer], weights: Weights) {
  require weights.parts.size == region.size
  claim region.total(row, vector_of(weights)) == weighed(row, weights)
}

pub proof fn heights_of_weights(region: Region, weights: Weights) {
  require weights.parts.size == region.size
  claim every i in 0..region.size {
    region.height(i, vector_of(weights)) == entry(weights.parts, i)
  }

  claim every at, row in region.rows {
    region.height(region.size + at, vector_of(weights)) == weighed(row, weights)
  }
}

pub proof fn same_heights(before: Region, region: Region, row: Row) {
  require region.size == before.size, region.rows == before.rows + [row]
  claim every v: Vector {
    every wall in 0..before.wall_count() { region.height(wall, v) == before.height(wall, v) }
  }
}

pub proof fn holds_if_acceptable(region: Region, weights: Weights) {
  require weights.parts.size == region.size
  claim region.holds(region.wall_count(), vector_of(weights)) == none_negative(region.rows, weights)

  heights_of_weights(region, weights)
}

// `w` is on the right side of every wall, and on just the walls that `u` and `v` share.
pub spec fn Region.is_between(self, count: Int, w: Vector, u: Vector, v: Vector) -> Bool {
  @holds(count, w) and every wall in 0..count {
    (@height(wall, w) == 0) == (@height(wall, u) == 0 and @height(wall, v) == 0)
  }
}

pub proof fn positive_blend(
  region: Region,
  count: Int,
  scale: Int,
  w: Vector,
  a: Int,
  u: Vector,
  b: Int,
  v: Vector,
) {
  require count <= region.wall_count(), region.holds(count, u), region.holds(count, v)
  require scale > 0, a > 0, b > 0, region.is_blend(scale, w, a, u, b, v)
  claim region.is_between(count, w, u, v)

  heights_blend(region, scale, w, a, u, b, v)
}
