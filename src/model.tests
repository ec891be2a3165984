// A slow, plain model for three criteria, which shares no code with the program.
//
// The weightings form a triangle, and each question is about a polygon inside it whose sides lie on
// known lines. So it's enough to try every point where two of those lines cross.
import ./helpers { Sketch }
import ./weights { Weights }

// Three numbers: a row, or weights that are still to be divided by their sum.
pub type Triple = [Int; 3]

pub fn dot(a: Triple, b: Triple) -> Int { a[0] * b[0] + a[1] * b[1] + a[2] * b[2] }

// Returns the smallest numbers that have the same proportions and signs.
pub fn reduced(a: Triple) -> Triple {
  divisor = max(a[0].abs().gcd(a[1].abs()).gcd(a[2].abs()), 1)
  [a[0] / divisor, a[1] / divisor, a[2] / divisor]
}

pub fn agreed_rows(sketch: Sketch) -> List<Triple> {
  sketch.agreed.map(row => [row[0], row[1], row[2]])
}

// Returns the weights in lowest terms that give both rows a total of zero, if there's just one.
fn crossing(a: Triple, b: Triple) -> Triple? {
  (x, y, z) = (a[1] * b[2] - a[2] * b[1], a[2] * b[0] - a[0] * b[2], a[0] * b[1] - a[1] * b[0])
  if x + y + z == 0 { return none }
  divisor = x.abs().gcd(y.abs()).gcd(z.abs()) * (x + y + z).sign()
  [x / divisor, y / divisor, z / divisor]
}

// Returns the acceptable weights where two lines cross, among the region's sides and `more_lines`.
pub fn crossings(agreed: [Triple], more_lines: [Triple] = []) -> List<Triple> {
  var sides: List<Triple> = [[1, 0, 0], [0, 1, 0], [0, 0, 1]]
  sides.extend(agreed)
  var lines = copy sides, points = List<Triple>()
  lines.extend(more_lines)
  for at, a in lines {
    for b in lines[..at] {
      point = crossing(a, b) else continue
      if sides.all(side => dot(side, point) >= 0) { _ = points.push_unique(point) }
    }
  }

  points
}

pub fn score_rows(sketch: Sketch) -> List<Triple> {
  sketch.scores().map(row => [row[0], row[1], row[2]])
}

pub fn minus(a: Triple, b: Triple) -> Triple { [a[0] - b[0], a[1] - b[1], a[2] - b[2]] }

pub fn triple_of(weights: Weights) -> Triple {
  parts = weights.parts.map(part => part.to_int() else panic("the model's numbers are small"))
  [parts[0], parts[1], parts[2]]
}

pub fn is_acceptable(sketch: Sketch, point: Triple) -> Bool {
  point.all(part => part >= 0)
    and point.sum() > 0
    and agreed_rows(sketch).all(row => dot(row, point) >= 0)
}

// Returns the corners of the acceptable weights under which none of these rivals beats the option.
pub fn keeping_up(sketch: Sketch, option: Int, rivals: [Size]) -> List<Triple> {
  scores = score_rows(sketch)
  crossings(agreed_rows(sketch) + rivals.map(rival => minus(scores[option], scores[rival])))
}

// The weight that changes hands, which is half of all the rises and falls, as a fraction.
pub fn distance(start: Triple, end: Triple) -> (Int, Int) {
  changes = [0, 1, 2].sum(at => (end[at] * start.sum() - start[at] * end.sum()).abs())
  (changes, 2 * start.sum() * end.sum())
}

// Returns the corners of the pieces of a region in which the distance from `start` is linear. The
// nearest point is one of them.
pub fn nearest_candidates(start: Triple, region: [Triple]) -> List<Triple> {
  unchanged = List.filled_by(3, criterion => {
    var line: Triple = [-start[criterion]; 3]
    line[criterion] += start.sum()
    line
  })

  crossings(region, unchanged)
}

pub fn is_at_most(a: (Int, Int), b: (Int, Int)) -> Bool { a.0 * b.1 <= b.0 * a.1 }

// Rounds any number of weights down, and adds a percent to as many as it takes, by what they lost.
pub fn whole_percents(parts: [Int]) -> List<Int> {
  whole = parts.sum()
  var percents = parts.map(part => 100 * part / whole)
  by_loss = List.filled_by(parts.size, at => at).sorted_by(at => (-(100 * parts[at] % whole), at))
  for at in by_loss[..100 - percents.sum()] { percents[at] += 1 }
  percents
}
