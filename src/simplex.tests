import ./helpers { Small, row_of }

fn at_least(bound: Int, row: [Int]) -> Constraint {
  Constraint { row: row_of(row), at_least: integer(bound) }
}

fn small(number: Integer) -> Int { number.to_int() else panic("the tests use small numbers") }

fn dot(a: [Integer], b: [Integer]) -> Int {
  var total = 0
  for at, number in a { total += small(number) * small(b[at]) }
  total
}

test "finds an optimum that isn't whole" {
  expect minimize(row_of([1, 1]), [at_least(1, [2, 1]), at_least(1, [1, 3])])
    == :optimal(Optimum { values: row_of([2, 1]), prices: row_of([2, 1]), denominator: integer(5) })
}

test "explains why there's no solution" {
  expect minimize(row_of([1]), [at_least(0, [1]), at_least(3, [1]), at_least(-4, [-2])])
    == :infeasible(row_of([0, 2, 1]))
}

type Cost = Int where 0 <= it <= 2

test "every answer's evidence holds" (prices: [Cost; 4], rows: List<([Small; 4], Small)>) {
  costs = prices.map(price => integer(price))
  constraints = rows.map(((row, bound)) => at_least(bound, row.map(number => Int(number))))
  bounds = constraints.map(each => each.at_least)
  columns = List.filled_by(4, at => constraints.map(each => each.row[at]))
  match minimize(costs, constraints) {
    :optimal(best) => {
      scale = small(best.denominator)
      expect scale > 0 and (best.values + best.prices).all(number => not number.negative)
      expect constraints.all(each => dot(each.row, best.values) >= small(each.at_least) * scale)
      for at, column in columns { expect dot(column, best.prices) <= small(costs[at]) * scale }
      expect dot(costs, best.values) == dot(bounds, best.prices)
    }
    :infeasible(multipliers) => {
      expect multipliers.all(number => not number.negative)
      expect columns.all(column => dot(column, multipliers) <= 0)
      expect dot(bounds, multipliers) > 0
    }
  }
}
