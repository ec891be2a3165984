// An exact solver for linear programs, by the dual simplex method.
//
// Nothing here is proved. Each answer comes with evidence, which its callers check.
import big { Integer }
import ./fraction { divide_exactly, integer }
import ./weights { Row }

// The variables, each multiplied by its number in the row, have to add up to `at_least` or more.
pub data Constraint { row: Row, at_least: Integer }

// `values` has one for each variable. `prices` has one for each constraint, and says how fast the
// cost rises with its `at_least`. All of them are to be divided by `denominator`.
pub data Optimum { values: Row, prices: Row, denominator: Integer }

// If there's no solution, each constraint gets a multiplier. The constraints then add up to one
// whose row has no positive number, and whose `at_least` is positive.
pub type Solution = optimal(Optimum) | infeasible(multipliers: Row)

// Gives one variable in terms of those that are currently zero:
// denominator * variable = constant + the sum of coefficients[i] * zeroed[i]
data Equation { constant: Integer, coefficients: Row }

// The problem's own variables are numbered first, and then each constraint's surplus. Every number
// is kept multiplied by one denominator, so pivoting needs neither fractions nor common divisors.
type Tableau {
  equations: List<Equation>,
  cost: Equation,
  solved: List<Size>,  // The variable that each equation gives.
  zeroed: List<Size>,  // The variable that each column stands for.
  denominator: Integer,
}

fn Tableau.new(costs: [Integer], constraints: [Constraint]) -> Tableau {
  Tableau {
    equations: constraints.map(each => Equation {
      constant: each.at_least.neg(),
      coefficients: each.row,
    }),
    cost: Equation { constant: integer(0), coefficients: costs },
    solved: List.filled_by(constraints.size, i => Size(costs.size + i)),
    zeroed: List.filled_by(costs.size, i => Size(i)),
    denominator: integer(1),
  }
}

// Chooses an equation whose variable is negative. The most negative one usually gets there soonest,
// but while the cost is stalled, only taking the lowest variable (Bland's rule) rules out a cycle.
fn Tableau.broken_equation(self, is_stalled: Bool) -> Size? {
  var chosen: Size? = none
  for at, equation in @equations {
    if not equation.constant.negative { continue }
    is_better = match chosen {
      none => true
      some(best) if is_stalled => @solved[at] < @solved[best]
      some(best) => equation.constant.compare(@equations[best].constant) < 0
    }

    if is_better { chosen = at }
  }

  chosen
}

// Chooses the column that mends the equation at the least cost, and the lowest variable in a tie.
fn Tableau.cheapest_column(self, equation: Equation) -> Size? {
  var chosen: Size? = none
  for at, gain in equation.coefficients {
    if gain.sign() <= 0 { continue }
    if chosen is some(best) {
      order = @cost.coefficients[at].mul(equation.coefficients[best])
        .compare(@cost.coefficients[best].mul(gain))
      if order > 0 or (order == 0 and @zeroed[at] > @zeroed[best]) { continue }
    }

    chosen = at
  }

  chosen
}

// Rewrites the equation without the column's variable, which `source` is about to give.
fn Equation.substitute(edit self, source: Equation, column: Size, denominator: Integer) {
  pivot = source.coefficients[column]
  factor = copy @coefficients[column]
  @constant = divide_exactly(@constant.mul(pivot).sub(factor.mul(source.constant)), denominator)
  for at, edit number in @coefficients {
    if at == column { continue }
    number = divide_exactly(number.mul(pivot).sub(factor.mul(source.coefficients[at])), denominator)
  }
}

// Swaps the roles of an equation's variable and a column's.
fn Tableau.pivot(edit self, row: Size, column: Size) {
  source = copy @equations[row]
  @cost.substitute(source, column, @denominator)
  for at, edit equation in @equations {
    if at != row { equation.substitute(source, column, @denominator) }
  }

  @equations[row] = Equation {
    constant: source.constant.neg(),
    coefficients: source.coefficients.map(number => number.neg()),
  }

  @equations[row].coefficients[column] = @denominator
  @denominator = source.coefficients[column]
  swap(edit @solved[row], edit @zeroed[column])
}

// Lists a number for each variable, from those for the columns. The other variables get 0.
fn Tableau.by_variable(self, by_column: [Integer]) -> Row {
  var numbers = List.filled(@zeroed.size + @solved.size, integer(0))
  for at, variable in @zeroed { numbers[variable] = by_column[at] }
  numbers
}

fn Tableau.optimum(self) -> Optimum {
  var values = List.filled(@zeroed.size, integer(0))
  for at, variable in @solved {
    if variable < values.size { values[variable] = @equations[at].constant }
  }

  prices = @by_variable(@cost.coefficients)
  Optimum { values, prices: prices[@zeroed.size..], denominator: @denominator }
}

// Returns the multipliers that show why no column can mend this equation.
fn Tableau.refutation(self, row: Size) -> Row {
  var multipliers = @by_variable(@equations[row].coefficients.map(number => number.neg()))
  multipliers[@solved[row]] = @denominator
  multipliers.split_off(@zeroed.size)
}

// Finds the cheapest values that meet every constraint. Neither a value nor a cost can be negative,
// which lets the search start from all zeros.
pub fn minimize(costs: [Integer], constraints: [Constraint]) -> Solution {
  require costs.all(cost => not cost.negative)
  require constraints.all(each => each.row.size == costs.size)

  var tableau = Tableau(costs, constraints), is_stalled = false
  while tableau.broken_equation(is_stalled) is some(row) {
    column = tableau.cheapest_column(tableau.equations[row])
      else return :infeasible(tableau.refutation(row))
    is_stalled = tableau.cost.coefficients[column].is_zero()
    tableau.pivot(row, column)
  }

  :optimal(tableau.optimum())
}
