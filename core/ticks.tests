test "shares wrap around" {
  expect from_share(each(0.25, 1.25, -0.75)) == lap / 4
  expect from_share(each(0.0, 1.0, -1e-300, 1e300)) == 0
}

test "an empty part has no tick" {
  parts = Partition.proportional_to([0, 1, 0, 3, 0])
  expect parts.cuts == [0, 0, lap / 4, lap / 4, lap, lap]
  expect [0, lap / 4 - 1, lap / 4, lap - 1].map(tick => parts.part_at(tick)) == [1, 1, 3, 3]
}
