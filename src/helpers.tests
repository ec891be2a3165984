// Helpers that several modules' tests share.
import ./fraction { integer }
import ./weights { Row, Weights }

pub fn row_of(numbers: [Int]) -> Row { numbers.map(integer) }

pub fn weights_of(parts: [Int]) -> Weights {
  Weights.from_parts(row_of(parts)) else panic("these parts aren't weights")
}
