// These are on both sides of the ends of words.
const numbers: List<Size> = [0, 1, 62, 63, 64, 65, 127, 128, 200]

type Pick = Int where 0 <= it <= 8

fn walls_of(picks: [Pick]) -> Walls {
  var walls = Walls()
  for pick in picks { walls.add(numbers[pick]) }
  walls
}

test "agrees with a plain set" (a: List<Pick>, b: List<Pick>) {
  shared = Set.of(a).intersection(Set.of(b)).keys()
  expect walls_of(a).has_all(walls_of(b)) == b.all(pick => a.has(pick))
  expect walls_of(a).count_shared(walls_of(b)) == shared.size

  both = walls_of(a).shared_with(walls_of(b))
  expect both.has_all(walls_of(shared)) and walls_of(shared).has_all(both)
}
