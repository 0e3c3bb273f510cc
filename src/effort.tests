test "a search earns 4,000 steps for each opening, or fewer if that would pass the limit in all" {
  expect usual_limit.effort(each(0, 1, 32_000)) == :thorough(21_333_333, 4000)
  expect usual_limit.effort(32_001) == :thorough(21_333_333, 3999)
  expect usual_limit.effort(1_000_000) == :thorough(21_333_333, 128)
}

test "sections share the steps that a search starts with, and each earns its own" {
  effort = usual_limit.effort(1000).shared_among(4)
  expect not effort.is_spent(5_373_333, 10) and effort.is_spent(5_373_334, 10)
}

test "a simple search never runs out of steps" (steps: Int, begun: Size) {
  expect not Effort.simple.shared_among(4).is_spent(steps, begun)
}
