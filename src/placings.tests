import ./fixtures { Few }

fn votes(low: Int, likely: Int, high: Int) -> Rounded {
  Rounded { tallied: 0, low, likely, high, exact_likely: likely }
}

fn range(low: Int, high: Int) -> Rounded { votes(low, (low + high) / 2, high) }

fn places(projected: [Rounded]) -> List<(Int, Int)> {
  List.filled_by(projected.size, at => placing(projected, at)).map(each => (each.best, each.worst))
}

test "ranges that are a vote apart are called, and ones that touch aren't" {
  expect places([range(0, 9), range(10, 20)]) == [(2, 2), (1, 1)]
  expect places([range(0, 10), range(10, 20)]) == [(1, 2), (1, 2)]
}

test "a dead heat is never called" {
  expect places([range(7, 7), range(7, 7), range(6, 6)]) == [(1, 2), (1, 2), (3, 3)]
}

test "one wide range leaves every placing that it spans uncertain" {
  projected = [range(50, 51), range(40, 41), range(0, 50), range(60, 70)]
  expect places(projected) == [(2, 3), (3, 4), (2, 4), (1, 1)]
  expect contests(projected) == [
    Contest { places: Placing { best: 1, worst: 1 }, candidates: [3] },
    Contest { places: Placing { best: 2, worst: 4 }, candidates: [0, 1, 2] },
  ]
}

test "everyone is in one contest, and alone in it only if called" (ends: List<(Few, Few, Few)>) {
  projected =
    ends.map(((low, below, above)) => { votes(low * 4, low * 4 + below, low * 4 + below + above) })

  found = contests(projected)
  expect found.flat_map(contest => contest.candidates) == likely_order(projected)
  for contest in found {
    for candidate in contest.candidates {
      own = placing(projected, candidate)
      expect contest.places.best <= own.best <= own.worst <= contest.places.worst
      expect contest.places.is_called() == own.is_called()
    }
  }
}
