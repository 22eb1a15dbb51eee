import vectors { Vec2 }

fn profile_through(pairs: [(F64, F64)]) -> Profile {
  Profile.unsmoothed(Boundary.new(pairs.map(((x, y)) => Vec2 { x, y })))
}

fn turns_in_degrees(pairs: [(F64, F64)]) -> List<F64> {
  profile_through(pairs).corners().map(corner => corner.turn.to_degrees().round())
}

test "a rectangle has a step for each side, however many vertices are on it" {
  plate = profile_through([(0, 0), (1, 0), (3, 0), (3, 1), (0, 1)])
  expect plate.steps.cuts.map(cut => F64(cut) / F64(lap)) == [0.0, 0.375, 0.5, 0.875, 1.0]
  expect plate.headings == [0.0, 0.5 * pi, pi, 1.5 * pi]
}

test "a clockwise outline is followed counterclockwise" {
  bracket: List<(F64, F64)> = [(0, 0), (0, 2), (1, 2), (1, 1), (2, 1), (2, 0)]
  expect turns_in_degrees(bracket) == [90.0, 90.0, 90.0, -90.0, 90.0, 90.0]
}

test "the tip of a spike turns left, however thin it is" {
  // The third corner turns by less than an F64 can show, so it only starts a step if it's first.
  sliver: List<(F64, F64)> = [(0, 0), (4e15, 4e15 + 1.0), (2e15, 2e15 + 1.0)]
  expect turns_in_degrees(sliver) == [180.0, 180.0]
  expect turns_in_degrees(sliver.reversed()) == [0.0, 180.0, 180.0]
}
