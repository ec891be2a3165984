import random
import ./helpers { Sketch, card_of, weights_of }
import ./model
import ./reader
import ./scorecard
import ./search
import ./simplex { Constraint }

fn corners_of(agreed: Str) -> List<Weights> { find_corners(card_of("Acme, 1, 2, 3", agreed)) }

test "with nothing agreed, each corner is one criterion" {
  expect corners_of("") == [weights_of([1, 0, 0]), weights_of([0, 1, 0]), weights_of([0, 0, 1])]
}

test "an order of importance has the well-known corners" {
  corners = corners_of("a >= b >= c")
  expect corners == [weights_of([1, 0, 0]), weights_of([1, 1, 0]), weights_of([1, 1, 1])]
}

test "the region may be a line, a point or empty" {
  expect corners_of("c = 2 * a") == [weights_of([1, 0, 2]), weights_of([0, 1, 0])]
  expect corners_of("a = b = c\na = b") == [weights_of([1, 1, 1])]
  expect corners_of("a >= 60%\nb >= 60%") == []
}

test "a region may have more sides than a word has bits" {
  // Each line touches a curve, so each adds a side to the triangle's three.
  agreed =
    List.filled_by(140, at => "a + {(at + 1) * (at + 1)} * c >= {2 * (at + 1)} * b").join("\n")
  rows = List.filled_by(140, at => [1, -2 * (at + 1), (at + 1) * (at + 1)])
  (found, expected) = (corners_of(agreed), model.crossings(rows).map(point => weights_of(point)))
  expect found.size == 143 and expected.size == 143 and expected.all(corner => found.has(corner))
}

test "finds the same corners as the model" (sketch: Sketch) {
  found = find_corners(sketch.card())
  expected = model.crossings(model.agreed_rows(sketch)).map(point => weights_of(point))
  expect found.size == expected.size and expected.all(corner => found.has(corner))
}

// Whether some blend of the corners is the point.
fn is_blend(point: Weights, corners: [Weights]) -> Bool {
  var constraints = List<Constraint>()
  for at, part in point.parts {
    row = corners.map(corner => corner.parts[at])
    constraints.push(Constraint { row, at_least: part })
    constraints.push(Constraint { row: row.map(number => number.neg()), at_least: part.neg() })
  }

  simplex.minimize(corners.map(_ => integer(1)), constraints) is :optimal(_)
}

type Lean = Int where -1 <= it <= 2

data Space { agreed: List<[Lean; 5]>, aim: [i8; 5] } where agreed.size <= 7

// The model is flat, so with five criteria the corners are compared with the simplex method.
test "with five criteria, no corner is missing or spare" (space: Space) {
  agreed = space.agreed.map(row => helpers.row_of(row.map(number => Int(number))))
  var card = reader.read("[scores]\nname, a, b, c, d, e\nAcme, 1, 1, 1, 1, 1")
  card.preferences = [scorecard.Preference { line: 1, text: "", rows: agreed }]
  corners = find_corners(card)
  for corner in corners {
    expect agreed.all(row => not corner.weigh(row).negative)
    expect corners.count(other => other == corner) == 1
    expect not is_blend(corner, corners.filter(other => other != corner))
  }

  // The acceptable weights that go farthest in any direction are a blend of the corners.
  aim = helpers.row_of(space.aim.map(number => Int(number) + 200))
  farthest = search.find_weights(5, agreed, [aim])
  expect (farthest is none) == corners.is_empty()
  if farthest is some(point) { expect is_blend(point, corners) }
}

// The criteria are c0, c1 and so on.
fn wide_corners(size: Size, agreed: [Text]) -> List<Weights> {
  (headings, scores) = (List.filled_by(size, at => ", c{at}").join(""), ", 1".repeat(size))
  find_corners(reader.read("[scores]\nname{headings}\nAcme{scores}\n[agreed]\n{agreed.join("\n")}"))
}

// If this takes too long, the cuts went through the 102,960 corners that the ranges alone have.
test "a range for each of 16 criteria, and then their order, has few corners and is quick" {
  ranges = List.filled_by(16, at => "2% <= c{at} <= 10%")
  order = List.filled_by(15, at => "c{at} >= c{at + 1}")
  expect wide_corners(16, ranges + order).size == 72
}

// Ways to narrow 18 criteria down to a few corners.
type Narrowing = order | ratios | equal_thirds | fixed_weights | high_floors

fn Narrowing.lines(self) -> List<Text> {
  match self {
    :order => List.filled_by(17, at => "c{at} >= c{at + 1}")
    :ratios => List.filled_by(17, at => "c{at} >= 1.05 * c{at + 1}")
    :equal_thirds => List.filled_by(15, at => "c{at} = c{at + 3}")
    :fixed_weights => List.filled_by(13, at => "c{at} = 5.5%")
    :high_floors => List.filled_by(18, at => "c{at} >= 5.4%")
  }
}

test "few corners are found quickly, in whatever order the lines are written" {
  narrow = each(Narrowing.all).lines()
  broad = List.filled_by(18, at => "2% <= c{at} <= 9%")
  var lines = broad + narrow
  if each(none, 1, 2) is some(seed) {
    var rng = random.new(seed)
    rng.shuffle(edit lines)
  }

  corners = wide_corners(18, lines)
  expect corners.size > 0 and corners == wide_corners(18, narrow + broad)
}
